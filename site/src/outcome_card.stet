// What a draw meant for the reader: when to pick and when to come, or why they wait.
import icons { Icon }
import locale
import ../../share/draw { Outcome, Slot }
import ../../share/week { Week }
import ../../share/wording
import ../../src/summary { Summary }
import ./give_back { GiveBackButton, WhoHasSaid }

pub view OutcomeCard(summary: Summary, children: view()) {
  week = summary.week
  outcome = summary.mine else return

  <section class="outcome" class.placed={outcome.placing is :placed(_)} aria-label="Your result">
    <hgroup>
      <p>{wording.week(week.monday)}</p>
      <h2>{headline(summary, outcome)}</h2>
    </hgroup>
    match outcome.placing {
      :placed(slot) => <Instructions week={week} slot={slot} outcome={outcome}/>
      :waiting => <p>"None of your days had room for your fruit when your olive came out."</p>
      :no_shared_day => <p>"You and your partners had no day in common."</p>
      :gave_back(day) => <p>"You gave back {wording.day(week, day)}."</p>
      :too_small => <p>"You had too little for a batch, so you weren't in the jar."</p>
      :removed(manager) => <p>
        "{wording.name(manager)} removed your {wording.kilos(outcome.kilos)} before the draw, so you weren't in the jar."
      </p>
    }
    if summary.giving_back is some(giving_back) { <WhoHasSaid giving_back={giving_back}/> }
    if summary.may_be_same_fruit {
      <p class="alert warning">
        "You've also entered the week that's open. If that's the same fruit, withdraw it there."
      </p>
    }
    for choice in outcome.impossible_days key choice.day {
      <p>"{choice.day.label} {wording.never_possible(choice.obstacle, "your")}."</p>
    }
    <footer class="row">
      <p>
        "{if is_as_drawn(outcome) { "That" } else { "The draw" }} left you with {(outcome.misses + 1).with_noun("olive", "olives")} for your next draw."
      </p>
      <div class="row">
        if outcome.placing is :placed(slot) and summary.giving_back is some(giving_back) {
          <GiveBackButton week={week} slot={slot} giving_back={giving_back}/>
        }
        children()
      </div>
    </footer>
  </section>
}

fn is_as_drawn(outcome: Outcome) -> Bool {
  match outcome.placing {
    :placed(slot) => slot.choice is not none
    :gave_back(_) => false
    else => true
  }
}

fn headline(summary: Summary, outcome: Outcome) -> Text {
  if outcome.placing is :removed(_) { return "Your harvest was removed" }
  if summary.waiting_place is some(place) {
    return "You're {wording.ordinal(place.number)} on the waiting list"
  }

  :placed(slot) = outcome.placing else return "You wait for another week"
  whose = if slot.choice is none { "" } else { "your " }
  "You press on {wording.day(summary.week, slot.day)}, {whose}{wording.how_got(slot)}"
}

view Instructions(week: Week, slot: Slot, outcome: Outcome) {
  <dl>
    <div>
      <dt><Icon name={icons.leaf}/>"Pick on"</dt>
      <dd>{wording.long_date(week.picking_date(slot.day))}</dd>
    </div>
    <div>
      <dt><Icon name={icons.clock}/>"Be at the mill"</dt>
      <dd>"{slot.day.label} at {locale.time(slot.arrival)}"</dd>
    </div>
    <div>
      <dt><Icon name={icons.weight}/>"Bring up to"</dt>
      <dd>{wording.kilos(outcome.kilos)}</dd>
    </div>
    if not outcome.partners.is_empty() {
      <div>
        <dt><Icon name={icons.users}/>"Pressing with"</dt>
        <dd>{wording.names(outcome.partners)}</dd>
      </div>
    }
  </dl>
}
