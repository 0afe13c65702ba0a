// What becomes of a hand-out and its mail when mail can't go out.
import test_tabs
import server/scenarios {
  Behavior, PeerResponse, checkpoint, kill, set_peer, set_peer_behavior, start, wait, listen_at,
  write_bytes,
}
import ../share/week { Weekday, march, week_of }
import ./helpers/accounts { disable, id_of }
import ./helpers/cast { Cast, after_the_draw, rank_for_partners }
import ./helpers/drawn_week { give_back, hand_out, rank_spare }
import ./helpers/entering { draw_week, enter }
import ./helpers/mailboxes { mails }
import ./helpers/screens { card }
import ./waiting_list
import ./weeks

with scenarios, test_tabs

const cys_mail: Text = "cy: Tuesday, Mar 9 at 8:00 AM"
const dis_mail: Text = "di: Wednesday, Mar 10 at 8:00 AM"

fn rank_for_cy_and_di(cast: Cast) {
  rank_spare(cast.cy, [:tuesday])
  rank_spare(cast.di, [:wednesday])
}

// The time is in UTC.
fn wait_until(day: Int, time: Duration) { wait(march(day).start_of_day() + time - Clock.now()) }

test "a hand-out doesn't wait for mail, which goes after a restart unless its day was given back" {
  after_the_draw(cast => {
    rank_for_cy_and_di(cast)
    set_peer("smtp", each(PeerResponse.down, :status(451), :status(550)))
    (since, began) = (checkpoint(), Clock.now())
    expect hand_out(cast.manager) == 2 and Clock.now() - began < 100ms
    give_back(cast.di)
    kill()
    start([])
    wait(1h)
    expect mails(since).is_empty()

    set_peer("smtp", :ok)
    wait(15m)
    expect mails(since) == [cys_mail]
  })
}

test "a mail is dropped once its day begins, and the day still stands" {
  after_the_draw(cast => {
    wait_until(6, 20h)
    set_peer("smtp", :down)
    rank_for_cy_and_di(cast)
    since = checkpoint()
    expect hand_out(cast.manager) == 2
    wait_until(9, 10m)
    set_peer("smtp", :ok)
    wait(15m)
    expect mails(since) == [dis_mail] and card(cast.gus, "Tuesday")[0] == "8:00 AM|cy|600 kg"
    wait(72h)
    expect mails(since) == [dis_mail]
  })
}

test "mail is tried for over a week, until the day begins in the mill's time zone" {
  zone = each("JST-9", "EST5")
  after_the_draw(cast => {
    start(["TZ={zone}"])
    set_peer("smtp", :down)
    rank_for_cy_and_di(cast)
    since = checkpoint()
    expect hand_out(cast.manager) == 2

    // It's then 00:10 on Tuesday in the east, or 23:30 on Monday in the west.
    if zone == "JST-9" { wait_until(8, 15h + 10m) } else { wait_until(9, 4h + 30m) }
    set_peer("smtp", :ok)
    wait(15m)
    expect mails(since) == if zone == "JST-9" { [dis_mail] } else { [cys_mail, dis_mail] }
  })
}

test "a mailbox that refuses holds up nobody, not even a partner, and is tried again" {
  after_the_draw(cast => {
    rank_for_cy_and_di(cast)
    rank_for_partners(cast)
    refusal: PeerResponse = :status(each(421, 450, 451, 452, 550, 552, 553, 554))
    for name in ["cy", "ed"] {
      set_peer_behavior("smtp", Behavior { response: refusal, path: "{name}@example.com" })
    }

    since = checkpoint()
    expect hand_out(cast.manager) == 3
    flos_mail: Text = "flo: Tuesday, Mar 9 at 2:00 PM"
    expect mails(since) == [dis_mail, flos_mail]

    // Nor does it hold up a later hand-out's mail.
    wait(96h)
    give_back(cast.bo)
    rank_spare(cast.bo, [:monday])
    expect hand_out(cast.manager) == 1
    bos_mail: Text = "bo: Monday, Mar 8 at 12:00 PM"
    expect mails(since) == [bos_mail, dis_mail, flos_mail]

    set_peer_behavior("smtp", Behavior { path: "cy@example.com" })
    wait(15m)
    expect mails(since) == [bos_mail, cys_mail, dis_mail, flos_mail]
  })
}

test "an entry that's placed twice in an outage only hears of the second time" {
  after_the_draw(cast => {
    set_peer("smtp", :down)
    since = checkpoint()
    rank_spare(cast.di, [:tuesday])
    expect hand_out(cast.manager) == 1
    give_back(cast.di)

    // Di has Tuesday again, either at the same time or after the partners.
    is_later = each(false, true)
    if is_later { rank_for_partners(cast) }
    rank_spare(cast.di, [:tuesday])
    _ = hand_out(cast.manager)
    wait(1m)
    set_peer("smtp", :ok)
    wait(15m)
    expect mails(since).filter(mail => mail.starts_with("di"))
      == ["di: Tuesday, Mar 9 at {if is_later { "12:00 PM" } else { "8:00 AM" }}"]
  })
}

test "a mail that's waiting still goes if only one partner gives back, or its account is disabled" {
  after_the_draw(cast => {
    set_peer("smtp", :down)
    rank_for_partners(cast)
    since = checkpoint()
    expect hand_out(cast.manager) == 1
    give_back(cast.ed)
    disable(cast.manager, id_of(cast.manager, "flo"))
    set_peer("smtp", :ok)
    wait(15m)
    expect mails(since) == ["ed: Tuesday, Mar 9 at 8:00 AM", "flo: Tuesday, Mar 9 at 8:00 AM"]
  })
}

test "a hand-out doesn't wait for a relay that hangs" {
  after_the_draw(cast => {
    set_peer("smtp", :stall)
    for (grower, day) in [(copy cast.cy, Weekday.tuesday), (copy cast.di, Weekday.wednesday)] {
      rank_spare(grower, [day])
      began = Clock.now()
      expect hand_out(cast.manager) == 1 and Clock.now() - began < 100ms
      wait(1s)
    }
  })
}

// The fake relay is only ever slow once it has the whole mail, so this plays one by hand.
test "a day that's given back while the relay is slow to greet isn't mailed" {
  after_the_draw(cast => {
    listen_at("relay", 2525)
    start(["SMTP=127.0.0.1:2525"])
    rank_spare(cast.di, [:wednesday])
    expect hand_out(cast.manager) == 1
    wait(5s)
    is_given_back = each(false, true)
    if is_given_back { give_back(cast.di) }

    replies = ["220 relay", "250 relay", "250 ok", "250 ok", "354 go on"]
    heard = replies.flat_map(reply => write_bytes("relay", "{reply}\r\n", 1s).bytes())
    expect heard.contains("RCPT TO:<di@example.com>")
    expect heard.ends_with("\r\n.\r\n") == not is_given_back
  })
}

test "each grower is mailed their own day, even if the server crashes or its disk fails" {
  after_the_draw(cast => {
    rank_for_cy_and_di(cast)
    (since, same_call) = (checkpoint(), cast.manager.with_header("idempotency-key", "the-hand-out"))
    simulate(() => {
      _ = same_call.post_call(Server.waiting_list.hand_out(march(8)))
      wait(1s)
    })

    expect hand_out(same_call) == 2
    wait(15m)
    expect Set.of(mails(since)) == Set.of([cys_mail, dis_mail])

    // A crash just as the relay takes a mail repeats it, under an id that lets a mailbox hide that.
    expect Set.of(since.outgoing_calls("MAIL").map(call => call.header("message-id"))).size == 2
  })
}

const tell_them = "The mill has no mail set up, so you have to tell people yourself when a hand-out gives them a day."

test "without mail the manager is told to tell people herself, and her hand-out stands" {
  settings = each("SMTP= MAIL_FROM= SITE_URL=", "SMTP=log", "SMTP=", "MAIL_FROM=", "SITE_URL=")
  after_the_draw(cast => {
    start(settings.words().list().map(setting => Text(setting)))
    rank_for_cy_and_di(cast)
    (since, office) = (checkpoint(), cast.manager.open_tab("/mill"))
    expect office.is_visible(tell_them)
    office.click("Hand out free room: Week of March 8")
    expect office.is_visible("The hand-out placed 2 entries.") and office.is_visible(tell_them)
    expect mails(since).is_empty() and card(cast.gus, "Tuesday")[0] == "8:00 AM|cy|600 kg"
  })
}

test "once mail is set up, the warning goes, and so does the mail that's still due" {
  after_the_draw(cast => {
    start(["SMTP="])
    rank_for_cy_and_di(cast)
    since = checkpoint()
    expect hand_out(cast.manager) == 2
    wait_until(9, 10m)
    start(["SMTP={scenarios.mail_relay_address("smtp")}"])
    expect mails(since) == [dis_mail]

    // Only a week with a day on offer has a card for the warning to be on.
    cast.manager.send(Server.weeks.open(week_of(15)))
    enter(cast.ann, 400, [:monday])
    _ = draw_week(cast.manager, 15)
    office = cast.manager.open_tab("/mill")
    expect office.is_visible("Nobody is waiting.") and not office.is_visible(tell_them)
  })
}
