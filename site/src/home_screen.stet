// The first screen, with the week that's open for entries.
import locale
import ../../src/weeks
import ./layout { Layout }

view HomeScreen() at "/" in Layout {
  live current = await Server.weeks.current()

  if @current is some(open) {
    <h1>"Week of {locale.date(open.week.monday, :month_and_day)}"</h1>
  } else {
    <h1>"No week is open"</h1>
  }
  <button on.click={Server.sign_out("/")}>"Sign out"</button>
}
