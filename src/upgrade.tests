// Runs this version on data that earlier versions saved. Each folder in test/ has the files that
// were in data/ at the end of a scene.
import test_tabs { css }
import server/scenarios { Checkpoint, wait }
import ../share/week { march, week_of }
import ./account
import ./draws
import ./helpers/accounts {
  Dismissal, accept, asked_to, id_of, is_taken, put_out, rename, signed_in,
}
import ./helpers/cast { Cast, place_cy_and_di }
import ./helpers/drawn_week { give_back, hand_out, list_seen_by, rank_spare }
import ./helpers/entering { draw_week, enter, olives_of }
import ./helpers/mailboxes { mails }
import ./helpers/screens { card, expect_a_readable_record, replay_of, result_of }
import ./main { play_on }
import ./people
import ./weeks

with scenarios, test_tabs

fn play_on_folder(folder: [(Str, [u8])], scene: fn()) {
  paths = folder.map(((name, _)) => "data/{name}")
  play_on(List.filled_by(paths.size, at => (paths[at][..], folder[at].1)), () => {
    // Every scene numbers its requests alike, so the server has to forget the old scene's first.
    wait(48h)
    scene()
  })
}

// The last version that went by first choices saved this. Ann and Bo were partners with 200 kg
// each, and ranked a 300 kg Saturday and then Monday. They were the only entry in three draws, and
// the last was for March 8's week. Cy and Di were both named Upper Grove.
const old_data = embed "../test/old_data/"

test "an older draw still says what it did, and everyone keeps their olives" {
  play_on_folder(old_data, () => {
    (ann, bo) = (signed_in("ann"), signed_in("bo"))
    expect olives_of(ann) == 4 and olives_of(bo) == 4
    expect result_of(ann) == [
      "You press on Monday, Mar 8, your 2nd choice",
      "Sunday, Mar 7",
      "Monday at 8:00 AM",
      "200 kg",
      "bo",
      "That left you with 4 olives for your next draw.",
    ]
    expect replay_of(bo) == [
      "1st choice, Saturday: only 300 kg left",
      "2nd choice, Monday: fits in the 2,400 kg left",
      "Presses on Monday, Mar 8, and gets an extra olive next time.",
    ]
  })
}

test "accounts that already share a name keep working, but can't take it back once they've left it" {
  play_on_folder(old_data, () => {
    (manager, cy, di) = (signed_in("manager"), signed_in("cy"), signed_in("di"))
    manager.send(Server.weeks.open(week_of(29)))
    for grower in [copy cy, copy di] {
      rename(grower, "Upper Grove")
      enter(grower, 400, [:monday])
    }

    expect draw_week(manager, 29).turns.size == 2
    rename(di, "Lower Grove")
    expect rename(di, "Upper Grove") fails e and is_taken(e)
  })
}

test "a day from a draw that went by first choices can be given back, and had again" {
  play_on_folder(old_data, () => {
    (ann, bo) = (signed_in("ann"), signed_in("bo"))
    for grower in [copy ann, copy bo] { give_back(grower) }
    for grower in [copy ann, copy bo] { rank_spare(grower, [:tuesday]) }
    expect hand_out(signed_in("manager")) == 1
    expect card(ann, "Tuesday")[0] == "8:00 AM|ann and bo|400 kg" and olives_of(ann) == 4
  })
}

// The last version that had no waiting lists saved this, by playing `after_the_draw`.
const drawn_before_lists = embed "../test/drawn_before_lists/"

test "a week that was drawn before there were waiting lists has one" {
  play_on_folder(drawn_before_lists, () => {
    cast = Cast {
      manager: signed_in("manager"),
      ann: signed_in("ann"),
      bo: signed_in("bo"),
      cy: signed_in("cy"),
      di: signed_in("di"),
      ed: signed_in("ed"),
      flo: signed_in("flo"),
      gus: signed_in("gus"),
    }

    expect list_seen_by(cast.gus) == ["cy:", "di:", "ed flo:"]
    place_cy_and_di(cast)
  })
}

// The last version that mailed no days saved this, by handing Cy Tuesday in `after_the_draw`.
const handed_out_before_mail = embed "../test/handed_out_before_mail/"

test "a hand-out that an earlier version made mails nobody, even at the next one" {
  play_on_folder(handed_out_before_mail, () => {
    since = Checkpoint {}  // the scene's start, which is before `play_on_folder` waited
    di = signed_in("di")
    expect card(di, "Tuesday")[0] == "8:00 AM|cy|600 kg"
    rank_spare(di, [:wednesday])
    expect mails(since).is_empty()
    expect hand_out(signed_in("manager")) == 1
    expect mails(since) == ["di: Wednesday, Mar 10 at 8:00 AM"]
  })
}

// The last version that didn't note who sent an invitation saved this. Max is a second manager, and
// Rosa has been invited as a third. Cy is named "Elif Aydın", and Di "ELIF AYDIN". Ann, named
// "حسن منصور", and Bo, whose name ends in U+202E, got March 8 in a draw, and Bo gave it back.
const invited_before_senders = embed "../test/invited_before_senders/"
const rosas_code = "e4d7220e7fce462552717c636365878n"

test "an invitation with no known sender still works, even once a grower is disabled" {
  play_on_folder(invited_before_senders, () => {
    manager = signed_in("manager")
    expect not asked_to(:disable, "cy").has_text(css("dialog"), "invitation")
    put_out(manager, id_of(manager, "cy"), each(:disable, :demote))
    expect accept(rosas_code) and signed_in("rosa").send(Server.account.me()).role is :manager
  })
}

test "an invitation with no known sender goes when any manager is put out" {
  play_on_folder(invited_before_senders, () => {
    (manager, how) = (signed_in("manager"), each(Dismissal.disable, :demote))
    expect asked_to(how, "max").has_text(css("dialog"), "1 invitation will be withdrawn")
    put_out(manager, id_of(manager, "max"), how)
    expect not accept(rosas_code)
  })
}

test "an invitation with no known sender belongs to whoever sends it again" {
  play_on_folder(invited_before_senders, () => {
    manager = signed_in("manager")
    manager.send(Server.people.invite("rosa", "rosa@example.com", :manager))
    put_out(manager, id_of(manager, "max"), :disable)
    expect manager.send(Server.people.list()).any(person => person.name == "rosa")
  })
}

test "a draw that was saved earlier reads in order beside its names, and keeps them as they were" {
  play_on_folder(invited_before_senders, () => {
    cy = signed_in("cy")
    expect_a_readable_record(cy)
    expect cy.send(Server.draws.one(march(8))).turns[1].entry.shares[0].name == "Bo\u{202e}"
  })
}

test "accounts whose names now count as the same keep them, until one leaves hers" {
  play_on_folder(invited_before_senders, () => {
    (manager, cy, di) = (signed_in("manager"), signed_in("cy"), signed_in("di"))
    manager.send(Server.weeks.open(week_of(15)))
    for grower in [copy cy, copy di] { enter(grower, 400, [:monday]) }
    expect draw_week(manager, 15).turns.map(turn => turn.entry.shares[0].name).sorted()
      == ["ELIF AYDIN", "Elif Aydın"]

    rename(di, "ELIF AYDIN")
    rename(di, "Elif B")
    expect rename(di, "ELIF AYDIN") fails e and is_taken(e)
  })
}
