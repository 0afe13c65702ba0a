// Every draw so far.
import icons { Icon }
import ../../share/wording
import ../../src/draws
import ../../src/summary { Summary }
import ./layout { Shell }

view DrawsScreen() at "/draws" in Shell {
  live summaries = await Server.draws.list()

  <title>"Draws"</title>
  <header>
    <hgroup>
      <h1>"Draws"</h1>
      <p>
        "Each week is shown as it stands now. Its draw is kept just as it came out, for anyone to replay."
      </p>
    </hgroup>
  </header>
  if @summaries.is_empty() { <p class="empty">"No week has been drawn yet."</p> }
  <ul class="draws">
    for summary in @summaries key summary.week.monday { <DrawCard summary={summary}/> }
  </ul>
}

view DrawCard(summary: Summary) {
  live monday = summary.week.monday

  <li class="card">
    <h2>"{wording.week(@monday)}, {@monday.year}"</h2>
    <p class="muted">
      "{summary.placed.with_noun("entry", "entries")} placed with {wording.kilos(summary.kilos)}, and {summary.waiting} waiting"
    </p>
    match summary.mine?.standing {
      some(:pressing(slot, _)) => <span class="badge primary">
        "You: {slot.day.label}, {wording.how_got(slot.origin)}"
      </span>
      some(:on_the_list(_, _)) => <span class="badge warning">"You're on the waiting list"</span>
      some(:waits_for_another_week(:gave_back(day))) => <span class="badge warning">
        "You gave back {day.label}"
      </span>
      some(:waits_for_another_week(_)) => <span class="badge warning">"You waited"</span>
      some(:too_small) => <span class="badge warning">"You had too little for a batch"</span>
      some(:removed(_)) => <span class="badge warning">"Your harvest was removed"</span>
      none => <span class="badge">"You didn't enter"</span>
    }
    <div class="row">
      <a class="button" href="/draws/{@monday}" aria-label="Replay {wording.week(@monday)}">
        <Icon name={icons.play}/>"Replay"
      </a>
      <a
        class="button ghost"
        href="/draws/{@monday}?show=timetable"
        aria-label="Timetable for {wording.week(@monday)}"
      >
        "Timetable"
      </a>
    </div>
  </li>
}
