// One finished draw.
import locale
import time { Date }
import widgets/tabs
import ../../share/wording
import ../../src/account
import ../../src/draws
import ../../src/timetables
import ./layout { Shell }
import ./outcome_card { OutcomeCard }
import ./replay { Replay }
import ./timetable { Timetable }
import ./turns_table { TurnsTable }
import ./week_history { WeekHistory }

table Part  | label: Str {
  replay    | "Replay"
  timetable | "Timetable"
  order     | "Order of the draw"
}

// With `play`, the replay starts by itself.
view DrawScreen(
  monday: Date,
  edit show: Part = :replay,
  play: Bool = false,
) at "/draws/{monday}" in Shell {
  live draw = await Server.draws.one(monday)
  live timetable = await Server.timetables.one(monday)
  live me = await Server.account.me()

  <title>{wording.week(monday)}</title>
  <header>
    <hgroup>
      <h1>{wording.week(monday)}</h1>
      <p>"Drawn by {wording.name(@draw.drawn_by)} on {locale.date_time(@draw.drawn_at)}"</p>
    </hgroup>
  </header>
  if not @draw.removed.is_empty() {
    <ul class="alert warning removed" aria-label="Removed harvests">
      for harvest in @draw.removed {
        <li>
          "{wording.name(harvest.name)}'s {wording.kilos(harvest.kilos)} were removed by {wording.name(harvest.removed_by)}."
        </li>
      }
    </ul>
  }
  <tabs.Tabs
    id="parts"
    aria-label="Parts of the draw"
    items={Part.all}
    selected={@show}
    on.select={@show = value}
  >
    view label(part) { {part.label} }
  </tabs.Tabs>
  <tabs.Panel id="parts" class="stack">
    match @show {
      :replay => <Replay draw={@draw} my_id={@me.id} starts_playing={play}/>
      :order => <TurnsTable draw={@draw}/>
      :timetable => {
        <OutcomeCard summary={@timetable.summary}/>
        <Timetable draw={@draw} timetable={@timetable} my_id={@me.id}/>
        <WeekHistory week={@draw.week} history={@timetable.history}/>
      }
    }
  </tabs.Panel>
}
