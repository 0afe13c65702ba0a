// A grower's own harvest: what they've entered, or the form for entering it.
import calls
import editing { Draft }
import icons { Icon }
import widgets/dialog
import ../../share/wording
import ../../src/harvests { Estimate }
import ../../src/weeks { OpenWeek }
import ./day_picker { DayPicker, RankedDays }

pub view HarvestCard(open: OpenWeek, saved: Estimate?) {
  var is_editing = false

  <section class="card stack" aria-label="Your harvest">
    if saved is some(estimate) and not @is_editing {
      <SavedHarvest open={open} estimate={estimate} on.change={@is_editing = true}/>
    } else {
      <HarvestForm open={open} saved={saved} on.close={@is_editing = false}/>
    }
  </section>
}

view SavedHarvest(open: OpenWeek, estimate: Estimate, on.change) {
  live week = open.week

  // Time may have passed since they entered, or the manager may have changed the plan.
  live impossible = estimate.days.filter(day => not open.offer.can_take(estimate.kilos, day))

  live decision = calls.deciding_on(estimate)

  <h2>"You're bringing {wording.kilos(estimate.kilos)}"</h2>
  <RankedDays week={@week} days={estimate.days} label="Your days"/>
  if not @impossible.is_empty() {
    <p class="alert warning">
      "The mill can no longer take your fruit on {wording.any_of(@impossible)}, so check your days."
    </p>
  }
  <PrivacyNote/>
  <div class="row">
    <button on.click={on.change()}>"Change"</button>
    <button
      class="ghost"
      on.click={
        detail = "You'll keep your olives for the next draw that you enter."
        if await dialog.confirm("Withdraw from this week?", detail, "Withdraw my harvest") {
          await Server.harvests.withdraw(@week.monday, @decision.seen)
        }
      }
    >
      "Withdraw"
    </button>
  </div>
}

view HarvestForm(open: OpenWeek, saved: Estimate?, on.close) {
  var draft = Draft.of(saved)
  live week = open.week

  <h2>
    if saved is none { "Enter your harvest" } else { "Change your harvest" }
  </h2>
  <form
    edits={edit @draft}
    key={@week.monday}
    on.submit={
      await Server.harvests.save(@week.monday, form)
      on.close()
    }
  >
    <div>
      <label class="kilos">
        "Kilos you expect to pick"
        <input inputmode="numeric" required value={edit @draft.kilos}/>
      </label>
      <small class="muted">
        "The smallest batch is {wording.kilos(@week.plan.smallest_batch)}. With less, enter anyway and then find partners."
      </small>
    </div>
    <DayPicker week={@week} offered={open.offer.days()} days={edit @draft.days}>
      view room(day) { "The mill takes {wording.kilos(open.offer.capacity(day))}" }
    </DayPicker>
    <PrivacyNote/>
    <footer>
      if saved is not none {
        <button type="button" on.click={on.close()}>"Cancel"</button>
      }
      <button class="primary">
        if saved is none { "Enter the draw" } else { "Save" }
      </button>
    </footer>
  </form>
}

view PrivacyNote() {
  <p class="note muted">
    <Icon name={icons.lock}/>
    "Until the draw, your ranking is hidden from everyone, even the manager. Partners can find out which days you chose, but not their order."
  </p>
}
