// One finished draw.
import locale
import time { Date }
import ../../src/account
import ../../src/draws
import ./layout { Shell }
import ./outcome_card { OutcomeCard }
import ./timetable { Timetable }
import ./wording

view DrawScreen(monday: Date) at "/draws/{monday}" in Shell {
  live draw = await Server.draws.one(monday)
  live me = await Server.account.me()

  <title>{wording.week(monday)}</title>
  <header>
    <hgroup>
      <h1>{wording.week(monday)}</h1>
      <p>"Drawn by {@draw.drawn_by} on {locale.date_time(@draw.drawn_at)}"</p>
    </hgroup>
  </header>
  if @draw.outcome_for(@me.id) is some(outcome) {
    <OutcomeCard week={@draw.week} outcome={outcome}/>
  }
  <Timetable draw={@draw} my_id={@me.id}/>
}
