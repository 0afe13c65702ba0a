// The manager's forms for a new week and for the open one.
import editing { Draft }
import form_state
import time { Date }
import widgets/toasts
import ../../share/week { Plan, Week, Weekday }
import ../../share/wording
import ../../src/weeks
import ./layout { Field }

pub view NewWeekForm(mondays: List<Date>, suggestion: Week) {
  var draft = Draft<Week>.blank().preset((edit new) => new.set(suggestion))
  live week = Week { ..suggestion, monday: @draft.monday.value() else suggestion.monday }

  <form class="card" edits={edit @draft} key={1} on.submit={await Server.weeks.open(form)}>
    <label class="short-form">
      "Week"
      <select value={edit @draft.monday}>
        for monday in mondays key monday {
          <option value="{monday}">{wording.week(monday)}</option>
        }
      </select>
    </label>
    <PlanFields plan={edit @draft.plan} week={@week}/>
    <footer><button class="primary">"Open entries"</button></footer>
  </form>
}

pub view PlanEditor(week: Week) {
  var draft = Draft.of(week.plan)

  <form
    id="plan"
    class="card"
    edits={edit @draft}
    key={week.monday}
    on.submit={
      await Server.weeks.change_plan(week.monday, form)
      toasts.show("The plan is saved.", kind: :success)
    }
  >
    <h2>"The plan"</h2>
    <PlanFields plan={edit @draft} week={week}/>
    <footer>
      if form_state.is_dirty("plan") {
        <button type="button" class="ghost" on.click={form.reset()}>"Discard changes"</button>
      }
      <button>"Save the plan"</button>
    </footer>
  </form>
}

// `week` only supplies the days' dates.
view PlanFields(edit plan: Draft<Plan>, week: Week) {
  live total = @plan.capacities.sum(capacity => Int(capacity.value() else 0))

  <fieldset>
    <legend>"Kilos that the mill can press each day, or 0 if it's shut"</legend>
    <div class="days">
      for day in Weekday.all key day {
        <Field
          label={wording.day(week, day)}
          inputmode="numeric"
          required
          value={edit @plan.capacities[Int(day)]}
        />
      }
    </div>
    <output class="muted">"{wording.kilos(@total)} in all"</output>
  </fieldset>
  <div class="days">
    <Field
      label="Smallest batch, kg"
      inputmode="numeric"
      required
      value={edit @plan.smallest_batch}
    />
    <Field label="Mill opens" type="time" required value={edit @plan.opens}/>
    <Field label="Mill closes" type="time" required value={edit @plan.closes}/>
  </div>
  <label>
    "Notice to growers"
    <textarea
      placeholder="I'll draw on Friday at 8 in the evening."
      value={edit @plan.notice}
    ></textarea>
  </label>
}
