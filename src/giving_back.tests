// Giving back a day, and what then becomes of its room.
import calls { Seen }
import test_tabs { css }
import server/scenarios { becomes_true, kill, start, wait }
import ../share/week { march }
import ./draws
import ./helpers/accounts { signed_in }
import ./helpers/cast { Cast, after_the_draw, place_the_partners }
import ./helpers/drawn_week {
  give_back, giving_back, hand_out, list_seen_by, nobody_to_place, rank_spare,
}
import ./helpers/entering { agree_with, entered, olives_of }
import ./helpers/screens { card, history_seen_by, result_of }
import ./main { play }
import ./sample
import ./timetables
import ./waiting_list
import ./weeks

with scenarios, test_tabs

test "partners keep their day until both have said so, and either can change their mind" {
  after_the_draw(cast => {
    place_the_partners(cast)
    for _ in 0..2 { give_back(cast.ed) }
    cast.ed.send(Server.waiting_list.keep_day(march(8)))
    give_back(cast.flo)
    expect card(cast.gus, "Tuesday")[1] == "2:00 PM|ed and flo|400 kg"

    give_back(cast.ed)
    expect card(cast.gus, "Tuesday") == ["8:00 AM|cy|600 kg", "2:00 PM|Free until 6:00 PM|400 kg"]
    expect list_seen_by(cast.gus) == ["ed flo:"]
    expect cast.flo.send(Server.waiting_list.keep_day(march(8))) fails e
      and e.message.starts_with("You have no day")

    // Flo's yes was for the day that has gone, and doesn't count for the next.
    for grower in [copy cast.ed, copy cast.flo] { rank_spare(grower, [:tuesday]) }
    _ = hand_out(cast.manager)
    give_back(cast.ed)
    expect list_seen_by(cast.gus).is_empty()
  })
}

test "a batch isn't split between two free stretches, and nobody is moved to make room" {
  after_the_draw(cast => {
    give_back(cast.ann)
    expect card(cast.gus, "Monday") == [
      "8:00 AM|Free until 12:00 PM|400 kg",
      "12:00 PM|bo|300 kg",
      "3:00 PM|Free until 6:00 PM|300 kg",
    ]
    for grower in [copy cast.cy, copy cast.di, copy cast.ed, copy cast.flo] {
      rank_spare(grower, [:monday])
    }

    expect hand_out(cast.manager) == 1
    expect card(cast.gus, "Monday")[..2] == ["8:00 AM|ed and flo|400 kg", "12:00 PM|bo|300 kg"]
    expect list_seen_by(cast.gus) == ["cy: Mon", "di: Mon", "ann:"]
  })
}

test "free stretches that touch are one, and the history lasts through a restart" {
  after_the_draw(cast => {
    give_back(cast.bo)
    rank_spare(cast.bo, [:monday])
    rank_spare(cast.cy, [:monday])
    expect hand_out(cast.manager) == 1
    if each(false, true) {
      kill()
      start([])
    }

    expect card(cast.gus, "Monday") == ["8:00 AM|ann|400 kg", "12:00 PM|cy|600 kg"]
    expect list_seen_by(cast.gus) == ["di:", "ed flo:", "bo: Mon"] and olives_of(cast.bo) == 1
    expect history_seen_by(cast.gus) == [
      "bo gave back Monday, Mar 8.",
      "Mill manager handed out free room.",
      "cy got Monday, Mar 8.",
    ]
  })
}

// It's then 23:50 on Saturday, March 6, at the mill, which is in the east, in the west or on UTC.
fn until_saturday_night(cast: Cast) {
  (zone, hours_ahead) = each(("UTC0", 0), ("EEE-3", 3), ("WWW+5", -5))
  start(["TZ={zone}"])
  wait(24h)
  give_back(cast.bo)
  rank_spare(cast.cy, [:monday, :tuesday])
  wait((4 * 24 + 14 - hours_ahead) * 1h + 50m)
}

test "a day that was given back is handed out until its picking day begins at the mill" {
  after_the_draw(cast => {
    until_saturday_night(cast)
    (delay, day, arrival) = each((0m, "Monday", "12:00 PM"), (20m, "Tuesday", "8:00 AM"))
    wait(delay)
    expect hand_out(cast.manager) == 1 and card(cast.gus, day).has("{arrival}|cy|600 kg")
  })
}

test "room before someone else's stretch isn't handed out once its picking day has begun" {
  after_the_draw(cast => {
    give_back(cast.ann)
    for grower in [copy cast.ed, copy cast.flo] { rank_spare(grower, [:monday]) }
    wait(6 * 24h)
    expect hand_out(cast.manager) fails e and e.message == nobody_to_place
  })
}

test "a day can be given back until it begins at the mill" {
  after_the_draw(cast => {
    until_saturday_night(cast)
    wait(24h)
    if each(true, false) {
      give_back(cast.ann)
      expect list_seen_by(cast.gus).last() == "ann:"
    } else {
      wait(20m)
      expect give_back(cast.ann) fails e
        and e.message == "Monday has begun, so it's too late to give it back."
    }
  })
}

test "nobody gives back a day that isn't theirs, not even the manager" {
  after_the_draw(cast => {
    anns_call = giving_back(cast.ann)
    expect cast.cy.send(anns_call) fails e and e.message.starts_with("You have no day")
    expect cast.manager.send(anns_call) fails e and e.message.starts_with("You weren't in")
    expect cast.bo.send(anns_call) fails e and e.code == "changed_elsewhere"
    expect card(cast.gus, "Monday")[..2] == ["8:00 AM|ann|400 kg", "12:00 PM|bo|300 kg"]
  })
}

test "an old screen doesn't give back a day that it never showed" {
  after_the_draw(cast => {
    old_call = giving_back(cast.ann)
    give_back(cast.ann)
    rank_spare(cast.ann, [:tuesday])
    _ = hand_out(cast.manager)
    expect cast.ann.send(old_call) fails e and e.code == "changed_elsewhere"
  })
}

test "a grower gives back their day after confirming, and every screen then shows them waiting" {
  after_the_draw(cast => {
    tab = cast.bo.open_tab("/")
    for button in ["Give back Monday, Mar 8", "Not now"] { tab.click(button) }
    expect list_seen_by(cast.gus).size == 3
    for button in ["Give back Monday, Mar 8", "Give it back"] { tab.click(button) }
    expect tab.is_visible("Rank spare days") and not tab.is_visible("Give back Monday, Mar 8")
    expect result_of(cast.bo) == [
      "You're 4th on the waiting list",
      "You gave back Monday, Mar 8.",
      "The draw left you with 1 olive for your next draw.",
    ]
    tab.click("Draws")
    expect tab.texts(css("main li :is(p, span)"))
      == ["1 entry placed with 400 kg, and 4 waiting", "You're on the waiting list"]
  })
}

test "a day that has begun has no button, and a week that's over says who gave theirs back" {
  after_the_draw(cast => {
    give_back(cast.bo)
    wait(7 * 24h)
    tab = cast.ann.open_tab("/")
    expect tab.is_visible("Watch the draw") and not tab.is_visible("Give back Monday, Mar 8")
    tab.close()
    wait(24h)
    expect cast.bo.open_tab("/draws").is_visible("You gave back Monday")
  })
}

test "partners see who wants to give their day back, and nobody else does" {
  after_the_draw(cast => {
    place_the_partners(cast)
    (eds, flos) = (cast.ed.open_tab("/"), cast.flo.open_tab("/"))
    seen_by_gus = cast.gus.send(Server.timetables.one(march(8)))
    eds.click("Give back Tuesday, Mar 9")
    expect eds.has_text(css("dialog"), "as soon as there's a yes from flo too")
    eds.click("Give it back")
    expect eds.is_visible(
      "You want to give this day back. It only goes once there's a yes from flo."
    )
    eds_wish = "ed wants to give this day back. It only goes once there's a yes from you."
    expect becomes_true(15s, () => flos.is_visible(eds_wish))
    expect cast.gus.send(Server.timetables.one(march(8))) == seen_by_gus

    eds.click("Keep Tuesday, Mar 9")
    expect becomes_true(15s, () => not flos.is_visible(eds_wish))
    give_back(cast.ed)
    expect becomes_true(15s, () => flos.is_visible(eds_wish))
    for button in ["Give back Tuesday, Mar 9", "Give it back"] { flos.click(button) }
    expect history_seen_by(cast.gus).last() == "ed and flo gave back Tuesday, Mar 9."
    flos.click("Timetable and waiting list")
    expect flos.is_visible("600 of 1,000 kg") and flos.is_visible("No spare days")
  })
}

test "sample growers go along with a real partner who gives back a day and ranks another" {
  play(() => {
    manager = signed_in("manager")
    manager.send(Server.sample.load())
    ann = entered("ann", 100, [:saturday])
    agree_with(ann, "Ugo Pellegrini")
    week = manager.send(Server.weeks.current())?.week else panic("the sample opens a week")
    manager.send(Server.draws.make(Seen.of(week)))

    // No sample grower ranks Saturday for the draw, so she and Ugo wait, and it stays free.
    rank_spare(ann, [:saturday])
    expect hand_out(manager) == 1
    give_back(ann)
    expect list_seen_by(manager).last() == "ann Ugo Pellegrini:"
  })
}

test "the first screen explains the waiting list" {
  after_the_draw(cast => {
    tab = cast.gus.open_tab("/")
    tab.click("How the draw works")
    for words in ["joins the waiting list", "rank spare days", "give it back", "hands it out"] {
      expect tab.has_text(css("details"), words)
    }
  })
}
