// A bar for each day, which fills as the replay goes on.
import ../../share/draw { Draw }
import ../../share/placing
import ../../share/wording

pub view DayLoads(draw: Draw, shown: Int, my_id: Str) {
  live turns = draw.turns[..shown].map(turn => turn)
  live waiting = @turns.filter(turn => turn.day is none).map(turn => wording.entry(turn.entry))

  <div class="days">
    for day in draw.offered().days() key day {
      capacity = draw.capacities[Int(day)]
      <div class="day" role="group" aria-label={day.label}>
        <b>{day.label}</b>
        <div class="track" style.width="{percent(capacity, draw.capacities.max() else capacity)}%">
          for at, turn in @turns if turn.day == day key at {
            <div
              class="batch"
              class.mine={turn.entry.has_grower(my_id)}
              class.latest={at == shown - 1}
              style.width="{percent(turn.entry.kilos(), capacity)}%"
              data-tip="{wording.entry(turn.entry)}, {wording.kilos(turn.entry.kilos())}"
            >
              {wording.entry(turn.entry)}
            </div>
          }
        </div>
        <small class="muted">
          "{wording.kilos(placing.room_left(draw.capacities, @turns, day))} left"
        </small>
      </div>
    }
    if not @waiting.is_empty() {
      <div class="day waiting"><b>"Waiting"</b><span>{@waiting.join("; ")}</span></div>
    }
  </div>
}

fn percent(part: Int, whole: Int) -> F64 { 100.0 * F64(part) / F64(whole) }
