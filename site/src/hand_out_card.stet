// Where the manager hands a drawn week's free room to those who wait.
import widgets/toasts
import ../../share/wording
import ../../src/waiting_list { Prospect }

pub view HandOutCard(prospect: Prospect, is_mail_set_up: Bool) {
  live title = wording.week(prospect.monday)

  <section class="card stack" aria-label="Waiting list: {@title}">
    <h2>"Waiting list: {@title}"</h2>
    if prospect.waiting == 0 {
      <p>"Nobody is waiting."</p>
    } else {
      <p>
        "{prospect.waiting.with_noun("entry is", "entries are")} waiting. A hand-out would place {entries(prospect.would_place)}."
      </p>
    }
    if not is_mail_set_up {
      <p class="alert warning">
        "The mill has no mail set up, so you have to tell people yourself when a hand-out gives them a day."
      </p>
    }
    <div class="row">
      <button
        aria-label="Hand out free room: {@title}"
        disabled={prospect.would_place == 0}
        on.click={
          placed = await Server.waiting_list.hand_out(prospect.monday)
          toasts.show("The hand-out placed {entries(placed)}.", kind: :success)
        }
      >
        "Hand out free room"
      </button>
      <a class="button ghost" href="/draws/{prospect.monday}?show=timetable">
        "Timetable and waiting list"
      </a>
    </div>
  </section>
}

fn entries(count: Int) -> Text {
  if count == 0 { "nobody" } else { count.with_noun("entry", "entries") }
}
