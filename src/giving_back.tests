// Giving back a day, and what then becomes of its room.
import calls { ExportCall, Seen }
import test_tabs
import server/scenarios { TestClient, kill, start, wait }
import ../share/week { march }
import ./earning { olives_of }
import ./hand_outs { hand_out, history_seen_by, place_cy_and_di }
import ./timetables { Cast, after_the_draw, card }
import ./waiting_list { list_seen_by, rank_spare }

with scenarios, test_tabs

// The call that gives back the day which `owner` has now.
pub fn giving_back(owner: TestClient) -> ExportCall<()> {
  placing = owner.send(Server.timetables.one(march(8))).summary.mine?.placing
  some(:placed(slot)) = placing else panic("they have no day")
  Server.waiting_list.give_back(march(8), Seen.of(slot))
}

pub fn give_back(grower: TestClient) { grower.send(giving_back(grower)) }

// Ed and Flo get Tuesday at 14:00, after Cy.
fn place_the_partners(cast: Cast) {
  place_cy_and_di(cast)
  rank_spare(cast.ed, [:monday, :tuesday])
  rank_spare(cast.flo, [:tuesday])
  _ = hand_out(cast)
}

test "partners keep their day until both have said so, and either can change their mind" {
  after_the_draw(cast => {
    place_the_partners(cast)
    for _ in 0..2 { give_back(cast.ed) }
    cast.ed.send(Server.waiting_list.keep_day(march(8)))
    give_back(cast.flo)
    expect card(cast.gus, "Tuesday")[1] == "2:00 PM|ed and flo|400 kg"

    give_back(cast.ed)
    expect card(cast.gus, "Tuesday") == ["8:00 AM|cy|600 kg", "2:00 PM|Free until 6:00 PM|400 kg"]
    expect list_seen_by(cast.gus) == ["ed flo:"]
    expect cast.flo.send(Server.waiting_list.keep_day(march(8))) fails e
      and e.message.starts_with("You have no day")

    // Flo's yes was for the day that has gone, and doesn't count for the next.
    for grower in [copy cast.ed, copy cast.flo] { rank_spare(grower, [:tuesday]) }
    _ = hand_out(cast)
    give_back(cast.ed)
    expect list_seen_by(cast.gus).is_empty()
  })
}

test "a batch isn't split between two free stretches, and nobody is moved to make room" {
  after_the_draw(cast => {
    give_back(cast.ann)
    expect card(cast.gus, "Monday") == [
      "8:00 AM|Free until 12:00 PM|400 kg",
      "12:00 PM|bo|300 kg",
      "3:00 PM|Free until 6:00 PM|300 kg",
    ]
    for grower in [copy cast.cy, copy cast.di, copy cast.ed, copy cast.flo] {
      rank_spare(grower, [:monday])
    }

    expect hand_out(cast) == 1
    expect card(cast.gus, "Monday")[..2] == ["8:00 AM|ed and flo|400 kg", "12:00 PM|bo|300 kg"]
    expect list_seen_by(cast.gus) == ["cy: Mon", "di: Mon", "ann:"]
  })
}

test "free stretches that touch are one, and the history lasts through a restart" {
  after_the_draw(cast => {
    give_back(cast.bo)
    rank_spare(cast.bo, [:monday])
    rank_spare(cast.cy, [:monday])
    expect hand_out(cast) == 1
    if each(false, true) {
      kill()
      start([])
    }

    expect card(cast.gus, "Monday") == ["8:00 AM|ann|400 kg", "12:00 PM|cy|600 kg"]
    expect list_seen_by(cast.gus) == ["di:", "ed flo:", "bo: Mon"] and olives_of(cast.bo) == 1
    expect history_seen_by(cast.gus) == [
      "bo gave back Monday, Mar 8.",
      "Mill manager handed out free room.",
      "cy got Monday, Mar 8.",
    ]
  })
}

// It's then 23:50 on Saturday, March 6, at the mill, which is in the east, in the west or on UTC.
fn until_saturday_night(cast: Cast) {
  (zone, hours_ahead) = each(("UTC0", 0), ("EEE-3", 3), ("WWW+5", -5))
  start(["TZ={zone}"])
  wait(24h)
  give_back(cast.bo)
  rank_spare(cast.cy, [:monday, :tuesday])
  wait((4 * 24 + 14 - hours_ahead) * 1h + 50m)
}

test "a day that was given back is handed out until its picking day begins at the mill" {
  after_the_draw(cast => {
    until_saturday_night(cast)
    (delay, day, arrival) = each((0m, "Monday", "12:00 PM"), (20m, "Tuesday", "8:00 AM"))
    wait(delay)
    expect hand_out(cast) == 1 and card(cast.gus, day).has("{arrival}|cy|600 kg")
  })
}

test "a day can be given back until it begins at the mill" {
  after_the_draw(cast => {
    until_saturday_night(cast)
    wait(24h)
    if each(true, false) {
      give_back(cast.ann)
      expect list_seen_by(cast.gus).last() == "ann:"
    } else {
      wait(20m)
      expect give_back(cast.ann) fails e
        and e.message == "Monday has begun, so it's too late to give it back."
    }
  })
}

test "nobody gives back a day that isn't theirs, not even the manager" {
  after_the_draw(cast => {
    anns_call = giving_back(cast.ann)
    expect cast.cy.send(anns_call) fails e and e.message.starts_with("You have no day")
    expect cast.manager.send(anns_call) fails e and e.message.starts_with("You weren't in")
    expect cast.bo.send(anns_call) fails e and e.code == "changed_elsewhere"
    expect card(cast.gus, "Monday")[..2] == ["8:00 AM|ann|400 kg", "12:00 PM|bo|300 kg"]
  })
}

test "an old screen doesn't give back a day that it never showed" {
  after_the_draw(cast => {
    old_call = giving_back(cast.ann)
    give_back(cast.ann)
    rank_spare(cast.ann, [:tuesday])
    _ = hand_out(cast)
    expect cast.ann.send(old_call) fails e and e.code == "changed_elsewhere"
  })
}
