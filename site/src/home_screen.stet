// The first screen, with the week that's open for entries.
import locale
import ../../src/weeks
import ./layout { Shell }

view HomeScreen() at "/" in Shell {
  live current = await Server.weeks.current()

  if @current is some(open) {
    <h1>"Week of {locale.date(open.week.monday, :month_and_day)}"</h1>
  } else {
    <h1>"No week is open"</h1>
  }
}
