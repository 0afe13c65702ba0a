// Every draw so far.
import ../../src/draws { Summary }
import ./layout { Shell }
import ./wording

view DrawsScreen() at "/draws" in Shell {
  live summaries = await Server.draws.list()

  <title>"Draws"</title>
  <header>
    <hgroup>
      <h1>"Draws"</h1><p>"Each is kept just as it came out, for anyone to replay."</p>
    </hgroup>
  </header>
  if @summaries.is_empty() { <p class="empty">"No week has been drawn yet."</p> }
  <ul class="list">
    for summary in @summaries key summary.week.monday { <DrawRow summary={summary}/> }
  </ul>
}

view DrawRow(summary: Summary) {
  live monday = summary.week.monday

  <li>
    <div>
      <a href="/draws/{@monday}">"{wording.week(@monday)}, {@monday.year}"</a>
      <small>
        "{summary.placed} placed with {wording.kilos(summary.kilos)}, {summary.waiting} waiting"
      </small>
    </div>
    match summary.mine?.placing {
      some(:placed(slot)) => <span class="badge success">
        "You: {slot.day.label}, {wording.ordinal(slot.choice)} choice"
      </span>
      some(_) => <span class="badge warning">"You waited"</span>
      none => <small class="muted">"You didn't enter"</small>
    }
  </li>
}
