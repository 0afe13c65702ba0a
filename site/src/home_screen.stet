// The first screen, with the week that's open for entries.
import ../../src/weeks
import ./layout { Shell }
import ./wording

view HomeScreen() at "/" in Shell {
  live current = await Server.weeks.current()

  if @current is some(open) {
    <h1>{wording.week(open.week.monday)}</h1>
  } else {
    <h1>"No week is open"</h1>
  }
}
