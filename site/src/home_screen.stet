// The first screen, with the week that's open for entries.
import icons { Icon }
import ../../share/wording
import ../../src/account
import ../../src/draws
import ../../src/entries
import ../../src/harvests
import ../../src/partners
import ../../src/summary { Summary }
import ../../src/weeks
import ./harvest_card { HarvestCard }
import ./jar_panel { JarPanel, PartyList }
import ./layout { Shell }
import ./outcome_card { OutcomeCard }
import ./painted_jar { PaintedJar }
import ./partners_card { PartnersCard }
import ./spare_days_card { SpareDaysCard }

view HomeScreen() at "/" in Shell {
  live me = await Server.account.me()
  live current = await Server.weeks.current()
  live estimate = await Server.harvests.mine()
  live removed_kilos = await Server.harvests.removed_kilos()
  live parties = await Server.entries.list()
  live partnership = await Server.partners.mine()
  live misses = await Server.entries.my_misses()
  live news = await Server.draws.current()

  for summary in @news key summary.week.monday { <DrawNews summary={summary}/> }
  if @current is some(open) {
    <header>
      <hgroup>
        <h1>{wording.week(open.week.monday)}</h1>
        <p>"Entries are open until the manager draws."</p>
      </hgroup>
    </header>
    if not open.week.plan.notice.is_blank() {
      <p class="notice"><Icon name={icons.megaphone}/>{open.week.plan.notice}</p>
    }
    <div class="two-columns">
      <div class="stack">
        if @removed_kilos is some(kilos) {
          <p class="alert warning">
            "A manager removed your harvest of {wording.kilos(kilos)}. You can enter again until the draw."
          </p>
        }
        <HarvestCard open={open} saved={@estimate} key={open.week.monday}/>
        if @partnership is some(partnership) {
          <PartnersCard open={open} partnership={partnership} my_id={@me.id}/>
        }
        <HowItWorks misses={@misses}/>
      </div>
      <JarPanel open={open} parties={@parties} my_id={@me.id}/>
    </div>
    <PartyList open={open} parties={@parties} my_id={@me.id}/>
  } else {
    <NoOpenWeek is_manager={@me.role is :manager}/>
    <HowItWorks misses={@misses}/>
  }
}

view DrawNews(summary: Summary) {
  live monday = summary.week.monday

  if summary.mine is some(mine) {
    <OutcomeCard summary={summary}>
      <a class="button" href="/draws/{@monday}?show=timetable">"Timetable and waiting list"</a>
      <a class="button primary" href="/draws/{@monday}?play=true">
        <Icon name={icons.play}/>"Watch the draw"
      </a>
    </OutcomeCard>
    if mine.standing is :on_the_list(_, place) {
      <SpareDaysCard
        week={summary.week}
        place={place}
        has_partners={not mine.outcome.partners.is_empty()}
      />
    }
  } else {
    <p class="notice">
      <Icon name={icons.play}/>
      <span>
        "{wording.week(@monday)} has been drawn. "
        <a href="/draws/{@monday}?play=true">"Watch the draw"</a>
      </span>
    </p>
  }
}

view NoOpenWeek(is_manager: Bool) {
  <div class="interlude">
    <PaintedJar holdings={[]} label="An empty painted jar"/>
    <h1>"The jar is resting"</h1>
    <p class="muted">"No week is open for entries yet. The next one will appear here."</p>
    if is_manager { <a class="button primary" href="/mill">"Open a week"</a> }
  </div>
}

view HowItWorks(misses: Int) {
  if misses > 0 {
    <p class="note extra-olives">
      <Icon name={icons.clover}/>
      "You've earned {misses.with_noun("extra olive", "extra olives")} by missing your best possible day."
    </p>
  }
  <details>
    <summary>"How the draw works"</summary>
    <ol>
      <li>
        "Each entry has one olive in the jar, and one more for each draw in a row in which it missed its best possible day. Partners have their average."
      </li>
      <li>"When the manager closes entries, the olives come out one by one, at random."</li>
      <li>
        "Each entry takes the best of its days that still has room for all its fruit. If none has, it joins the waiting list, in the order that it came out."
      </li>
      <li>
        "An entry's best possible day is the one that it would have taken had its olive come out first. So it's never a day that's too small for the batch, shut, or too late to pick for. Getting that day takes its growers back to one olive, and missing it adds one. With no possible day, their olives don't change."
      </li>
      <li>"A week is drawn once. Nobody can rerun it, and everybody can replay it."</li>
      <li>
        "On the waiting list, you can rank spare days, even ones that are full. Partners' days combine as they do in the draw."
      </li>
      <li>
        "If you can't use your day, you can give it back until it begins, and join the end of the list. Partners all have to say so."
      </li>
      <li>
        "Free room only goes out when the manager hands it out, so nobody gains by clicking first. She goes down the list, and each entry takes the best of its spare days that's still on offer and has a free stretch for all its fruit. Nobody is moved to make room, and nobody's olives change."
      </li>
    </ol>
  </details>
}
