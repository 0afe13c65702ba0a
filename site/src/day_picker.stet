// Choosing days and putting them in order.
import editing { Draft }
import icons { Icon }
import extra/sortable { Sortable }
import ../../share/entry { Ranking }
import ../../share/week { Week, Weekday }
import ../../share/wording

// `room` says how much fruit a day could take.
pub view DayPicker(
  week: Week,
  offered: List<Weekday>,
  edit days: Draft<Ranking>,
  room: view(Weekday),
) {
  live chosen = @days.filter_map(day => day.value())
  live others = offered.filter(day => not @chosen.has(day))

  <fieldset class="stack" form-part={edit @days}>
    <legend>"Days you could bring freshly picked fruit, best first"</legend>
    if @chosen.is_empty() {
      <p class="muted">
        "Start with your first choice. The more days you add, the less likely you are to wait."
      </p>
    }
    <Sortable
      items={@chosen}
      id={day => Int(day)}
      name={day => Text(day.label)}
      label="Your days"
      on.move={
        moved = @days.remove(value.from.index)
        @days.insert(value.to.index, moved)
      }
    >
      view row(day) {
        <div class="chosen">
          <span class="place">{wording.ordinal((@chosen.find(day) else 0) + 1)}</span>
          <span>{wording.day(week, day)}</span>
          if not offered.has(day) {
            <span class="badge warning">"No longer on offer"</span>
          }
          <button
            type="button"
            class="icon ghost small end"
            aria-label="Remove {day.label}"
            on.click={@days.retain(other => other.value() != day)}
          >
            <Icon name={icons.x}/>
          </button>
        </div>
      }
    </Sortable>
    <div class="offers">
      for day in @others key day {
        <button type="button" aria-label="Add {day.label}" on.click={@days.push(Draft.of(day))}>
          <span><Icon name={icons.plus}/>{wording.day(week, day)}</span>
          <small class="muted">room(day)</small>
        </button>
      }
    </div>
  </fieldset>
}

pub view RankedDays(week: Week, days: List<Weekday>, label: Str) {
  <ol class="ranked" aria-label={label}>
    for at, day in days key day {
      <li><span class="place">{wording.ordinal(at + 1)}</span> " {wording.day(week, day)}"</li>
    }
  </ol>
}
