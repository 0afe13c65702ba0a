// Who is mailed after a hand-out, and what they're told.
import calls { Seen }
import test_tabs
import server/scenarios { checkpoint, kill, start, wait }
import ./draws
import ./helpers/accounts { disable, enable, id_of, rename, signed_in }
import ./helpers/cast { after_the_draw, rank_for_partners }
import ./helpers/drawn_week { give_back, hand_out, nobody_to_place, rank_spare }
import ./helpers/entering { agree_with, draw_week, entered, new_partners, open_usual_week }
import ./helpers/mailboxes { mail_to, mails }
import ./main { play }
import ./sample
import ./weeks

with scenarios, test_tabs

const link = "To see your day, or to give it back: https://app.example/"

test "a hand-out mails those that it places, once, and nobody else" {
  after_the_draw(cast => {
    since = checkpoint()
    rank_spare(cast.cy, [:tuesday])
    rank_spare(cast.di, [:tuesday, :wednesday])
    expect mails(since).is_empty() and hand_out(cast.manager) == 2
    expect mail_to("cy", since) == [
      "You press on Tuesday, Mar 9",
      "You press on Tuesday, Mar 9. This day is from the waiting list.",
      "",
      "Pick on: Monday, Mar 8",
      "Be at the mill: Tuesday at 8:00 AM",
      "Bring up to: 600 kg",
      "",
      link,
    ]
    expect mail_to("di", since)[3..6]
      == ["Pick on: Tuesday, Mar 9", "Be at the mill: Wednesday at 8:00 AM", "Bring up to: 480 kg"]

    expect hand_out(cast.manager) fails e and e.message == nobody_to_place
    if each(false, true) { kill() }
    start([])
    wait(1h)
    expect mails(since) == ["cy: Tuesday, Mar 9 at 8:00 AM", "di: Wednesday, Mar 10 at 8:00 AM"]
  })
}

test "giving back mails nobody, and a grower who is placed again has a second mail" {
  after_the_draw(cast => {
    since = checkpoint()
    give_back(cast.bo)
    rank_spare(cast.cy, [:monday])
    expect mails(since).is_empty() and hand_out(cast.manager) == 1
    expect mail_to("cy", since)[3] == "Pick on: Sunday, Mar 7"

    give_back(cast.cy)
    rank_spare(cast.cy, [:tuesday])
    expect hand_out(cast.manager) == 1
    expect mails(since) == ["cy: Monday, Mar 8 at 12:00 PM", "cy: Tuesday, Mar 9 at 8:00 AM"]
  })
}

test "partners get the same message, which names them but doesn't show the other's address" {
  after_the_draw(cast => {
    rank_spare(cast.di, [:tuesday])
    rank_for_partners(cast)
    since = checkpoint()
    expect hand_out(cast.manager) == 2
    expect mail_to("ed", since)[4..] == [
      "Be at the mill: Tuesday at 12:45 PM",
      "Bring up to: 400 kg between you",
      "",
      link,
      "",
      "This message goes to ed and flo.",
    ]
    expect mail_to("flo", since) == mail_to("ed", since)
    for name in ["ed", "flo"] {
      expect since.places_reached("{name}@example.com") == [:mail("{name}@example.com")]
    }
  })
}

test "someone who is disabled at the hand-out isn't mailed, even once they're enabled" {
  after_the_draw(cast => {
    rank_spare(cast.cy, [:tuesday])
    rank_spare(cast.di, [:wednesday])
    disable(cast.manager, id_of(cast.manager, "cy"))
    since = checkpoint()
    expect hand_out(cast.manager) == 2
    enable(cast.manager, id_of(cast.manager, "cy"))
    wait(1h)
    expect mails(since) == ["di: Wednesday, Mar 10 at 8:00 AM"]
  })
}

test "a partner can tell that a disabled one wasn't mailed" {
  after_the_draw(cast => {
    rank_for_partners(cast)
    disable(cast.manager, id_of(cast.manager, "flo"))
    since = checkpoint()
    expect hand_out(cast.manager) == 1 and mails(since) == ["ed: Tuesday, Mar 9 at 8:00 AM"]
    expect mail_to("ed", since).last() == "This message goes to ed."
  })
}

test "a sample grower isn't mailed, though their kilos count" {
  play(() => {
    manager = signed_in("manager")
    manager.send(Server.sample.load())
    ann = entered("ann", 100, [:saturday])
    agree_with(ann, "Ugo Pellegrini")
    week = manager.send(Server.weeks.current())?.week else panic("the sample opens a week")
    since = checkpoint()
    manager.send(Server.draws.make(Seen.of(week)))
    rank_spare(ann, [:saturday])
    expect hand_out(manager) == 1
    expect mails(since) == ["ann: Saturday, Mar 13 at 8:00 AM"]
    expect mail_to("ann", since)[5..]
      == ["Bring up to: 320 kg between you", "", link, "", "This message goes to ann."]
  })
}

test "a partner's name can't add a line to the mail, or stop it" {
  (name, shown) = each(
    ("bo\r\n.\r\nPick on: Friday", "bo . Pick on: Friday"),
    ("bo\u{2028}Inês", "bo Inês"),
    ("bo\u{0}\u{1b}\u{7f}x", "bo x"),
    ("حسن \n\tمنصور", "\u{2068}حسن منصور\u{2069}"),
  )

  play(() => {
    manager = open_usual_week()
    (ann, bo) = new_partners("ann", [:monday], "bo", [:tuesday])
    rename(bo, name)
    _ = draw_week(manager)
    for grower in [copy ann, copy bo] { rank_spare(grower, [:tuesday]) }
    since = checkpoint()
    expect hand_out(manager) == 1
    expect mail_to("ann", since)[8..] == ["", "This message goes to ann and {shown}."]
  })
}
