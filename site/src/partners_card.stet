// For a grower with too little for a batch: their partners, and others whom they could join.
import calls
import icons { Icon }
import locale
import widgets/dialog
import ../../share/entrant { Party }
import ../../share/offer { Obstacle }
import ../../share/week { Week, Weekday }
import ../../share/wording
import ../../src/partners { Candidate, Partnership }
import ../../src/weeks { OpenWeek }

pub view PartnersCard(open: OpenWeek, partnership: Partnership, my_id: Str) {
  live week = open.week
  live party = partnership.party
  live partners = @party.growers.filter(grower => grower.id != my_id)
  live shortfall = @week.plan.smallest_batch - @party.kilos()

  <section class="card stack" aria-label="Partners">
    <header class="row">
      if @partners.is_empty() {
        <h2>"Find partners"</h2>
      } else {
        <h2>"Pressing with {wording.names(@partners.map(grower => grower.name))}"</h2>
        <LeaveButton week={@week}/>
      }
    </header>
    if @shortfall > 0 {
      <p class="alert warning">
        "You're {wording.kilos(@shortfall)} short of a batch, so you aren't in the jar yet."
      </p>
    } else {
      <p>
        "Together you have {wording.kilos(@party.kilos())} and {wording.olives(@party.olives())}. You'll be placed together or wait together."
      </p>
    }
    if not @partners.is_empty() { <SharedDays open={open} partnership={partnership}/> }
    <Candidates week={@week} partnership={partnership} my_id={my_id} is_short={@shortfall > 0}/>
  </section>
}

view LeaveButton(week: Week) {
  <button
    class="ghost end"
    on.click={
      detail = "Your harvest stays entered, but it will need new partners to get into the jar."
      if await dialog.confirm("Leave your partners?", detail, "Leave the batch") {
        await Server.partners.leave(week.monday)
      }
    }
  >
    "Leave"
  </button>
}

view SharedDays(open: OpenWeek, partnership: Partnership) {
  live possible = days_with(none, open, partnership)

  if not @possible.is_empty() {
    <h3>"The days you share"</h3>
    <ul class="shared-days" aria-label="Shared days">
      for day in @possible key day { <li class="badge">{wording.day(open.week, day)}</li> }
    </ul>
    <p class="muted">
      "The draw tries the day that you like best between you first. Nobody sees that order until then."
    </p>
  }
  for obstacle in [Obstacle.too_late, :shut, :too_small] key obstacle {
    days = days_with(obstacle, open, partnership)
    if not days.is_empty() { <p class="alert warning">{why_out(obstacle, days)}</p> }
  }
  if @possible.is_empty() {
    which = if partnership.shared_days.is_empty() { "day" } else { "other day" }
    <p class="alert danger">
      "You have no {which} in common, so you can't be placed. Talk it over, and add a day that suits you all."
    </p>
  }
}

// The shared days that would have this obstacle in a draw made today.
fn days_with(obstacle: Obstacle?, open: OpenWeek, partnership: Partnership) -> List<Weekday> {
  kilos = partnership.party.kilos()
  partnership.shared_days.filter(day => open.offer.obstacle(kilos, day) == obstacle)
}

fn why_out(obstacle: Obstacle, days: [Weekday]) -> Text {
  match obstacle {
    :too_late => "It's too late to pick for {wording.any_of(days)}."
    :shut => "The mill is shut on {locale.list(days.map(day => Text(day.label)))}."
    :too_small => "Your batch won't fit on {wording.any_of(days)}."
  }
}

view Candidates(week: Week, partnership: Partnership, my_id: Str, is_short: Bool) {
  // Those with a request under way come first.
  live candidates = partnership.candidates.sorted_by(other => {
    (other.agreed.is_empty(), other.party.growers.map(grower => grower.name))
  })

  if not @candidates.is_empty() {
    <h3>
      if is_short { "Other small harvests" } else { "Others who could join you" }
    </h3>
    <p class="note muted">
      <Icon name={icons.eye}/>
      "Partners enter as one, so they can learn which days the others chose, but never their order before the draw."
    </p>
    <ul class="list" aria-label="Possible partners">
      for other in @candidates key other.party.id() {
        <CandidateRow week={week} own={partnership.party} other={other} my_id={my_id}/>
      }
    </ul>
  } else if is_short {
    <p class="muted">
      "There's no other small harvest to join yet. Any that's entered will show here."
    </p>
  }
}

view CandidateRow(week: Week, own: Party, other: Candidate, my_id: Str) {
  live decision = calls.deciding_on(other.party)
  live names = wording.party(other.party)
  live together = Party { growers: own.growers + other.party.growers }
  live undecided = @together.growers.filter(grower => not other.agreed.has(grower.id))
  live is_asked = not other.agreed.is_empty()

  <li>
    <div>
      "{@names} "
      if @is_asked and not other.agreed.has(my_id) {
        <span class="badge primary">"Your answer is needed"</span>
      }
      <small>
        "{wording.kilos(other.party.kilos())}. Together you'd have {wording.kilos(@together.kilos())} and {wording.olives(@together.olives())}."
      </small>
    </div>
    if other.agreed.has(my_id) {
      <span class="status warning">
        "Waiting for {wording.names(@undecided.map(grower => grower.name))}"
      </span>
    } else {
      <button
        class="small"
        class.primary={@is_asked}
        aria-label={if @is_asked { "Agree to press with {@names}" } else { "Ask {@names}" }}
        on.click={await Server.partners.agree(week.monday, @decision.seen)}
      >
        if @is_asked { "Agree" } else { "Ask" }
      </button>
    }
    if @is_asked {
      <button
        class="small ghost"
        aria-label="Don't press with {@names}"
        on.click={await Server.partners.decline(week.monday, other.party.id())}
      >
        if other.agreed.has(my_id) { "Take back" } else { "No thanks" }
      </button>
    }
  </li>
}
