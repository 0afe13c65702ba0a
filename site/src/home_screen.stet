// The first screen, with the week that's open for entries.
import icons { Icon }
import ../../src/account
import ../../src/harvests
import ../../src/weeks
import ./harvest_card { HarvestCard }
import ./layout { Shell }
import ./wording

view HomeScreen() at "/" in Shell {
  live me = await Server.account.me()
  live current = await Server.weeks.current()
  live estimate = await Server.harvests.mine()

  if @current is some(open) {
    <header>
      <hgroup>
        <h1>{wording.week(open.week.monday)}</h1>
        <p>"Entries are open until the manager draws."</p>
      </hgroup>
    </header>
    if not open.week.plan.notice.is_blank() {
      <p class="notice"><Icon name={icons.megaphone}/>{open.week.plan.notice}</p>
    }
    <HarvestCard open={open} saved={@estimate} key={open.week.monday}/>
  } else {
    <NoOpenWeek is_manager={@me.role is :manager}/>
  }
}

view NoOpenWeek(is_manager: Bool) {
  <div class="empty">
    <h1>"The jar is resting"</h1>
    <p>"No week is open for entries. The next one will appear here as soon as it is."</p>
    if is_manager { <a class="button primary" href="/mill">"Open a week"</a> }
  </div>
}
