// Who comes to the mill when. It's laid out to be printed and pinned to the door.
import locale
import ../../share/draw { Draw }
import ../../share/entry { Entry }
import ../../share/placing
import ../../share/week { Weekday }
import ./wording

pub view Timetable(draw: Draw, my_id: Str) {
  live waiting = draw.turns.filter(turn => turn.day is none).map(turn => turn.entry)

  <div class="timetable">
    for day in Weekday.all if draw.capacities[Int(day)] > 0 key day {
      <DayCard draw={draw} day={day} my_id={my_id}/>
    }
    <Unplaced title="Waiting for another week" entries={@waiting} my_id={my_id}/>
    <Unplaced title="Too little for a batch" entries={draw.left_out} my_id={my_id}/>
  </div>
}

view DayCard(draw: Draw, day: Weekday, my_id: Str) {
  live load = placing.load(draw.turns, day)

  <section class="card" aria-label={day.label}>
    <h3>{wording.day(draw.week, day)}</h3>
    <small class="muted">
      "{@load.with_commas()} of {wording.kilos(draw.capacities[Int(day)])}"
    </small>
    <ul>
      for at, turn in draw.turns if turn.day == day key at {
        arrival = draw.arrival(at) else continue
        <EntryLine entry={turn.entry} my_id={my_id}><time>{locale.time(arrival)}</time></EntryLine>
      }
    </ul>
    if @load == 0 { <p class="muted">"Nobody presses."</p> }
  </section>
}

view Unplaced(title: Str, entries: List<Entry>, my_id: Str) {
  if entries.is_empty() { return }
  <section class="card unplaced" aria-label={title}>
    <h3>{title}</h3>
    <ul>
      for at, entry in entries key at { <EntryLine entry={entry} my_id={my_id}/> }
    </ul>
  </section>
}

view EntryLine(entry: Entry, my_id: Str, children: view()) {
  <li class.mine={entry.has_grower(my_id)}>
    children()
    <span class="names">{wording.entry(entry)}</span>
    <span class="muted kilos">{wording.kilos(entry.kilos())}</span>
  </li>
}
