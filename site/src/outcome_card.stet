// What a draw meant for the reader: when to pick and when to come, or why they wait.
import icons { Icon }
import locale
import ../../share/draw { Outcome }
import ../../share/slot { Slot }
import ../../share/week { Week }
import ../../share/wording
import ../../src/standing { Setback, Standing }
import ../../src/summary { Summary }
import ./give_back { GiveBackButton, WhoHasSaid }

pub view OutcomeCard(summary: Summary, children: view()) {
  week = summary.week
  mine = summary.mine else return
  (outcome, standing) = (mine.outcome, mine.standing)

  <section class="outcome" class.placed={standing is :pressing(_, _)} aria-label="Your result">
    <hgroup>
      <p>{wording.week(week.monday)}</p>
      <h2>{headline(week, standing)}</h2>
    </hgroup>
    match standing {
      :pressing(slot, giving_back) => {
        <Instructions week={week} slot={slot} outcome={outcome}/>
        if giving_back is some(answers) { <WhoHasSaid giving_back={answers}/> }
      }
      :on_the_list(setback, _) | :waits_for_another_week(setback) => <p>
        {why_no_day(week, setback)}
      </p>
      :too_small => <p>"You had too little for a batch, so you weren't in the jar."</p>
      :removed(manager) => <p>
        "{wording.name(manager)} removed your {wording.kilos(outcome.kilos)} before the draw, so you weren't in the jar."
      </p>
    }
    if mine.may_be_same_fruit {
      <p class="alert warning">
        "You've also entered the week that's open. If that's the same fruit, withdraw it there."
      </p>
    }
    for choice in outcome.impossible_days key choice.day {
      <p>"{choice.day.label} {wording.never_possible(choice.obstacle, "your")}."</p>
    }
    <footer class="row">
      <p>
        "{if has_moved(standing) { "The draw" } else { "That" }} left you with {(outcome.misses + 1).with_noun("olive", "olives")} for your next draw."
      </p>
      <div class="row">
        if standing is :pressing(slot, some(giving_back)) {
          <GiveBackButton week={week} slot={slot} giving_back={giving_back}/>
        }
        children()
      </div>
    </footer>
  </section>
}

fn headline(week: Week, standing: Standing) -> Text {
  match standing {
    :pressing(slot, _) => {
      whose = if slot.origin is :draw(_) { "your " } else { "" }
      "You press on {wording.day(week, slot.day)}, {whose}{wording.how_got(slot.origin)}"
    }
    :on_the_list(_, place) => "You're {wording.ordinal(place.number)} on the waiting list"
    :waits_for_another_week(_) | :too_small => "You wait for another week"
    :removed(_) => "Your harvest was removed"
  }
}

fn why_no_day(week: Week, setback: Setback) -> Text {
  match setback {
    :no_room => "None of your days had room for your fruit when your olive came out."
    :no_shared_day => "You and your partners had no day in common."
    :gave_back(day) => "You gave back {wording.day(week, day)}."
  }
}

// Whether a giving back or a hand-out has moved them since the draw.
fn has_moved(standing: Standing) -> Bool {
  match standing {
    :pressing(slot, _) => slot.origin is :waiting_list
    :on_the_list(setback, _) | :waits_for_another_week(setback) => setback is :gave_back(_)
    :too_small | :removed(_) => false
  }
}

view Instructions(week: Week, slot: Slot, outcome: Outcome) {
  <dl>
    <div>
      <dt><Icon name={icons.leaf}/>"Pick on"</dt>
      <dd>{wording.long_date(week.picking_date(slot.day))}</dd>
    </div>
    <div>
      <dt><Icon name={icons.clock}/>"Be at the mill"</dt>
      <dd>"{slot.day.label} at {locale.time(slot.arrival)}"</dd>
    </div>
    <div>
      <dt><Icon name={icons.weight}/>"Bring up to"</dt>
      <dd>{wording.kilos(outcome.kilos)}</dd>
    </div>
    if not outcome.partners.is_empty() {
      <div>
        <dt><Icon name={icons.users}/>"Pressing with"</dt>
        <dd>{wording.names(outcome.partners)}</dd>
      </div>
    }
  </dl>
}
