// Where the manager opens a week, and looks after it until it's drawn.
import calls
import form_state
import router
import widgets/dialog
import ../../share/entrant { Party }
import ../../share/week { Week, Weekday }
import ../../share/wording
import ../../src/account
import ../../src/draws
import ../../src/entries
import ../../src/sample
import ../../src/waiting_list
import ../../src/weeks { OpenWeek }
import ./hand_out_card { HandOutCard }
import ./jar_panel { JarPanel }
import ./layout { Shell }
import ./plan_forms { NewWeekForm, PlanEditor }

view MillScreen() at "/mill" in Shell {
  live calendar = await Server.weeks.calendar()
  live current = await Server.weeks.current()
  live me = await Server.account.me()
  live parties = await Server.entries.list()
  live may_load_sample = await Server.sample.may_load()
  live prospects = await Server.waiting_list.prospects()
  live is_mail_set_up = await Server.waiting_list.is_mail_set_up()

  <title>"Run the mill"</title>
  for prospect in @prospects {
    <HandOutCard prospect={prospect} is_mail_set_up={@is_mail_set_up}/>
  }
  if @current is some(open) {
    <OpenWeekPanel open={open} parties={@parties} my_id={@me.id} key={open.week.monday}/>
  } else {
    <header>
      <hgroup>
        <h1>"Open a week"</h1>
        <p>"Say how much the mill can press. Growers can then enter until you draw."</p>
      </hgroup>
      if @may_load_sample { <SampleButton/> }
    </header>
    if @calendar.suggestion is some(suggestion) {
      <NewWeekForm mondays={@calendar.mondays} suggestion={suggestion}/>
    } else {
      <p class="empty">"All of the coming weeks have been drawn."</p>
    }
  }
}

view SampleButton() {
  <button
    on.click={
      detail = "It has 21 made-up growers, two past draws and an open week. Draws can never be removed, so use this to try the app, and not in your real mill."
      if await dialog.confirm("Load a sample cooperative?", detail, "Load the sample") {
        await Server.sample.load()
        router.push("/")
      }
    }
  >
    "Try it with sample growers"
  </button>
}

view OpenWeekPanel(open: OpenWeek, parties: List<Party>, my_id: Str) {
  <header>
    <hgroup><h1>{wording.week(open.week.monday)}</h1><p>"Entries are open."</p></hgroup>
    <CancelButton week={open.week}/>
  </header>
  <div class="two-columns">
    <div class="stack">
      <CloseEntriesCard open={open} parties={parties}/>
      <PlanEditor week={open.week}/>
    </div>
    <JarPanel open={open} parties={parties} my_id={my_id}/>
  </div>
}

view CloseEntriesCard(open: OpenWeek, parties: List<Party>) {
  live decision = calls.deciding_on(open.week)
  live in_jar = parties.count(party => party.is_in_jar(open.week.plan))
  live short = parties.filter(party => not party.is_in_jar(open.week.plan))

  // The draw follows the saved plan and can't be undone, so PlanEditor mustn't be showing another.
  live is_plan_unsaved = form_state.is_dirty("plan")

  <section class="card stack">
    <h2>"{@in_jar.with_noun("entry is", "entries are")} ready"</h2>
    if not @short.is_empty() {
      <p class="alert warning">
        "Short of a batch, and left out if you draw now: {@short.map(wording.party).join("; ")}."
      </p>
    }
    if @is_plan_unsaved {
      <p class="alert warning">"Save or discard your changes to the plan before you draw."</p>
    }
    <div class="row">
      <button
        class="primary"
        disabled={@in_jar == 0 or @is_plan_unsaved}
        on.click={
          // The screen may have been open since before midnight, so this asks again.
          lost = (await Server.weeks.current())?.offer.lost_days() else []
          if await dialog.confirm("Close entries and draw?", warning(lost), "Draw now", "Not yet") {
            await Server.draws.make(@decision.seen, lost)
            router.push("/draws/{open.week.monday}?play=true")
          }
        }
      >
        "Close entries and draw"
      </button>
      if open.week.last_date_to_draw() is some(last) {
        verb = if open.offer.lost_days().is_empty() { "is" } else { "was" }
        <small class="muted">
          "{wording.long_date(last)} {verb} the last date for giving out every pressing day."
        </small>
      }
    </div>
  </section>
}

fn warning(lost_days: [Weekday]) -> Text {
  is_final = "A week is drawn once. Nobody can rerun it or change the result, not even you."
  if lost_days.is_empty() { return is_final }
  them = if lost_days.size == 1 { "that" } else { "those" }
  "It's too late to pick for {wording.any_of(lost_days)}, so this draw won't give {them} out. {is_final}"
}

view CancelButton(week: Week) {
  live decision = calls.deciding_on(week)

  <button
    class="ghost"
    on.click={
      is_sure = await dialog.confirm(
        "Cancel this week?",
        detail: "Every entry will be thrown away. Nobody gains or loses an olive.",
        accept: "Cancel the week",
        decline: "Keep it open",
        is_destructive: true,
      )

      if is_sure { await Server.weeks.cancel(@decision.seen) }
    }
  >
    "Cancel this week"
  </button>
}
