// Who comes to the mill when. It's laid out to be printed and pinned to the door.
import locale
import ../../share/draw { Draw }
import ../../share/entry { Entry }
import ../../share/week { Week }
import ../../share/wording
import ../../src/timetables
import ../../src/timetables { Period, PressingDay, Waiter }

pub view Timetable(draw: Draw, timetable: timetables.Timetable, my_id: Str) {
  <div class="timetable">
    for pressing in timetable.days {
      <DayCard week={draw.week} pressing={pressing} my_id={my_id}/>
    }
    <WaitingList waiting={timetable.waiting} my_id={my_id}/>
    <LeftOut entries={draw.left_out} my_id={my_id}/>
  </div>
}

view DayCard(week: Week, pressing: PressingDay, my_id: Str) {
  live load = pressing.periods.sum(period => period.entry?.kilos() else 0)

  <section class="card" aria-label={pressing.day.label}>
    <h3>{wording.day(week, pressing.day)}</h3>
    <small class="muted">"{@load.with_commas()} of {wording.kilos(pressing.capacity)}"</small>
    <ul>
      for at, period in pressing.periods key at {
        if period.entry is some(entry) {
          <EntryLine entry={entry} my_id={my_id}><time>{locale.time(period.from)}</time></EntryLine>
        } else {
          <FreeLine period={period}/>
        }
      }
    </ul>
    if @load == 0 { <p class="muted">"Nobody presses."</p> }
  </section>
}

view FreeLine(period: Period) {
  <li class="free muted">
    <time>{locale.time(period.from)}</time>
    <span class="names">
      // A few kilos can begin and end in the same quarter of an hour.
      if period.to == period.from { "Free" } else { "Free until {locale.time(period.to)}" }
    </span>
    <span class="kilos">{wording.kilos(period.kilos)}</span>
  </li>
}

view WaitingList(waiting: List<Waiter>, my_id: Str) {
  if waiting.is_empty() { return }
  <section class="card unplaced" aria-label="Waiting list">
    <h3>"Waiting list"</h3>
    <ol>
      for at, waiter in waiting key at {
        <EntryLine entry={waiter.entry} my_id={my_id}>
          <span class="place">{wording.ordinal(at + 1)}</span>
          view below() {
            <small class="muted">
              if waiter.spare_days.is_empty() {
                "No spare days"
              } else {
                "Spare days: {wording.days(waiter.spare_days)}"
              }
            </small>
          }
        </EntryLine>
      }
    </ol>
  </section>
}

view LeftOut(entries: List<Entry>, my_id: Str) {
  if entries.is_empty() { return }
  <section class="card unplaced" aria-label="Too little for a batch">
    <h3>"Too little for a batch"</h3>
    <ul>
      for at, entry in entries key at { <EntryLine entry={entry} my_id={my_id}/> }
    </ul>
  </section>
}

view EntryLine(entry: Entry, my_id: Str, children: view(), below: view()) {
  <li class.mine={entry.has_grower(my_id)}>
    children()
    <span class="names">{wording.entry(entry)}</span>
    <span class="muted kilos">{wording.kilos(entry.kilos())}</span>
    below()
  </li>
}
