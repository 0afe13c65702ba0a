// Where the manager opens a week, and looks after it until it's drawn.
import calls
import router
import widgets/dialog
import ../../share/week { Week }
import ../../src/sample
import ../../src/weeks
import ./layout { Shell }
import ./plan_forms { NewWeekForm, PlanEditor }
import ./wording

view MillScreen() at "/mill" in Shell {
  live calendar = await Server.weeks.calendar()
  live current = await Server.weeks.current()
  live may_load_sample = await Server.sample.may_load()

  <title>"Run the mill"</title>
  if @current is some(open) {
    <OpenWeekPanel week={open.week} key={open.week.monday}/>
  } else {
    <header>
      <hgroup>
        <h1>"Open a week"</h1>
        <p>"Say how much the mill can press. Growers can then enter until you draw."</p>
      </hgroup>
      if @may_load_sample { <SampleButton/> }
    </header>
    if @calendar.suggestion is some(suggestion) {
      <NewWeekForm mondays={@calendar.mondays} suggestion={suggestion}/>
    } else {
      <p class="empty">"All of the coming weeks have been drawn."</p>
    }
  }
}

view SampleButton() {
  <button
    on.click={
      detail = "It has 21 made-up growers, two past draws and an open week. Draws can never be removed, so use this to try the app, and not in your real mill."
      if await dialog.confirm("Load a sample cooperative?", detail, "Load the sample") {
        await Server.sample.load()
        router.push("/")
      }
    }
  >
    "Try it with sample growers"
  </button>
}

view OpenWeekPanel(week: Week) {
  live decision = calls.deciding_on(week)

  <header>
    <hgroup><h1>{wording.week(week.monday)}</h1><p>"Entries are open."</p></hgroup>
    <button
      class="ghost"
      on.click={
        is_sure = await dialog.confirm(
          "Cancel this week?",
          detail: "Every entry will be thrown away. Nobody gains or loses an olive.",
          accept: "Cancel the week",
          decline: "Keep it open",
          is_destructive: true,
        )

        if is_sure { await Server.weeks.cancel(@decision.seen) }
      }
    >
      "Cancel this week"
    </button>
  </header>
  <section>
    <h2>"The plan"</h2>
    <PlanEditor week={week}/>
  </section>
}
