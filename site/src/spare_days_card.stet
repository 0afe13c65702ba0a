// For a grower on the waiting list: their spare days, or the form for ranking them.
import calls { Edit }
import editing { Draft }
import ../../share/week { Week }
import ../../share/wording
import ../../src/standing { WaitingPlace }
import ../../src/waiting_list { SpareDays }
import ./day_picker { DayPicker, RankedDays }

pub view SpareDaysCard(week: Week, place: WaitingPlace, has_partners: Bool) {
  var is_editing = false

  <section class="card stack" aria-label="Spare days">
    <h2>"Spare days for the {wording.week(week.monday).replace("Week", "week")}"</h2>
    if @is_editing {
      <SpareDaysForm week={week} place={place} on.close={@is_editing = false}/>
    } else if place.own_days is some(own) {
      <Ranked
        week={week}
        place={place}
        own={own}
        has_partners={has_partners}
        on.change={@is_editing = true}
      />
    } else {
      <p>
        "Rank the days that you could still come. When the manager hands out free room, she goes down the list in order, so there's no race to click."
      </p>
      <div class="row"><button on.click={@is_editing = true}>"Rank spare days"</button></div>
    }
  </section>
}

view Ranked(week: Week, place: WaitingPlace, own: SpareDays, has_partners: Bool, on.change) {
  lost_days = own.days.filter(day => not place.offered.has(day))

  <RankedDays week={week} days={own.days} label="Your spare days"/>
  if not lost_days.is_empty() {
    <p class="alert warning">"It's too late to pick for {wording.any_of(lost_days)}."</p>
  }
  if has_partners { <Together place={place}/> }
  <div class="row">
    <button on.click={on.change()}>"Change spare days"</button>
    <button
      class="ghost"
      on.click={_ = await Server.waiting_list.rank(week.monday, Edit.of(place.own_days, none))}
    >
      "Clear spare days"
    </button>
  </div>
}

view Together(place: WaitingPlace) {
  live possible = place.entry_days.filter(day => place.offered.has(day))

  if not place.yet_to_rank.is_empty() {
    <p class="alert warning">
      "Waiting for {wording.names(place.yet_to_rank)} to rank too. You can only be given a day that you've all ranked."
    </p>
  } else if @possible.is_empty() {
    on_offer = if place.entry_days.is_empty() { "" } else { " that's still on offer" }
    <p class="alert danger">
      "You and your partners have no spare day in common{on_offer}, so you can't be given one."
    </p>
  } else {
    <p>"Together, your spare days are {wording.days(@possible)}."</p>
  }
}

view SpareDaysForm(week: Week, place: WaitingPlace, on.close) {
  var draft = Draft.of(place.own_days)

  <form
    edits={edit @draft}
    key={week.monday}
    on.submit={
      await Server.waiting_list.rank(week.monday, form)
      on.close()
    }
  >
    <DayPicker week={week} offered={place.offered} days={edit @draft.days}>
      view room(day) {
        kilos = place.largest_free[Int(day)]
        if kilos == 0 { "Full" } else { "Largest free stretch: {wording.kilos(kilos)}" }
      }
    </DayPicker>
    <p class="muted">
      "A day that's full now may be given back. Every grower can see your entry's spare days."
    </p>
    <footer>
      <button type="button" on.click={on.close()}>"Cancel"</button>
      <button class="primary">"Save spare days"</button>
    </footer>
  </form>
}
