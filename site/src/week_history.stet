// Each giving back and hand-out since the draw, from the earliest to the latest.
import locale
import ../../share/history { Event }
import ../../share/week { Week }
import ../../share/wording

pub view WeekHistory(week: Week, history: List<Event>) {
  <section aria-label="History">
    <h2>"Since the draw"</h2>
    if history.is_empty() {
      <p class="muted">"No day has been given back or handed out."</p>
    }
    <ol>
      for at, happening in history key at {
        <li>
          <time class="muted">{locale.date_time(happening.at)}</time>
          match happening.deed {
            :gave_back(move) => <b>
              "{wording.entry(move.entry)} gave back {wording.day(week, move.day)}."
            </b>
            :handed_out(hand_out) => {
              <b>"{wording.name(hand_out.by)} handed out free room."</b>
              for place, move in hand_out.placed key place {
                <span>"{wording.entry(move.entry)} got {wording.day(week, move.day)}."</span>
              }
            }
          }
        </li>
      }
    </ol>
  </section>
}
