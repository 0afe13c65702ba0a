// What partners are told about the days that they have in common.
import calls { Edit, Seen }
import test_tabs { BrowserTab, css }
import server/scenarios { wait }
import ../share/week { Capacities, Capacity, Plan, Weekday, march, usual_plan }
import ./draws
import ./helpers/accounts { signed_in }
import ./helpers/cast { after_the_draw }
import ./helpers/drawn_week { rank_spare }
import ./helpers/entering { day_of, draw_week, enter, new_partners, open_usual_week }
import ./helpers/screens { result_of }
import ./main { play }
import ./weeks

with scenarios, test_tabs

fn change_capacities(capacities: Capacities) {
  change = Edit.of(usual_plan(), Plan { ..usual_plan(), capacities })
  _ = signed_in("manager").send(Server.weeks.change_plan(march(8), change))
}

fn days_on(tab: BrowserTab) -> List<Text> { tab.texts(css(`[aria-label="Shared days"] li`)) }
fn warnings_on(tab: BrowserTab) -> List<Text> { tab.texts(css(`[aria-label="Partners"] .alert`)) }

const monday_is_lost = "It's too late to pick for Monday."
const none_is_left = "You have no other day in common, so you can't be placed. Talk it over, and add a day that suits you all."

test "partners are warned once their only shared day is lost, and can add another" {
  play(() => {
    _ = open_usual_week()
    (ed, flo) = new_partners("ed", [:monday, :tuesday], "flo", [:monday, :wednesday])
    wait(5 * 24h + 14h + 59m)
    tabs = [ed.open_tab("/"), flo.open_tab("/")]
    for tab in tabs {
      expect days_on(tab) == ["Monday, Mar 8"] and warnings_on(tab).is_empty()
    }

    wait(2m)
    for tab in tabs {
      expect days_on(tab).is_empty() and warnings_on(tab) == [monday_is_lost, none_is_left]
      expect not tab.has_text(css(`[aria-label="Partners"]`), "The draw tries")
    }

    enter(flo, 200, [:wednesday, :tuesday])
    wait(5s)
    for tab in tabs {
      expect days_on(tab) == ["Tuesday, Mar 9"] and warnings_on(tab).is_empty()
    }

    _ = draw_week(signed_in("manager"))
    expect result_of(ed)[2] == "Tuesday at 8:00 AM"
  })
}

test "partners are told why each shared day is out, and only warned when none is left" {
  play(() => {
    _ = open_usual_week()
    (ed, _) = new_partners("ed", [:monday, :tuesday], "flo", [:monday, :tuesday])
    wait(6 * 24h)
    tab = ed.open_tab("/")
    expect days_on(tab) == ["Tuesday, Mar 9"] and warnings_on(tab) == [monday_is_lost]

    (kilos, reason) =
      each((0, "The mill is shut on Tuesday."), (300, "Your batch won't fit on Tuesday."))
    change_capacities([1_000, kilos, 600, 0, 0, 0, 0])
    wait(5s)
    expect days_on(tab).is_empty() and warnings_on(tab) == [monday_is_lost, reason, none_is_left]
  })
}

test "partners on the waiting list aren't promised a spare day that's lost" {
  after_the_draw(cast => {
    rank_spare(cast.ed, [:monday, :tuesday, :wednesday])
    rank_spare(cast.flo, [:monday, :tuesday])
    wait(6 * 24h)
    tab = cast.ed.open_tab("/")
    expect tab.is_visible("Together, your spare days are Tue.")

    wait(24h)
    expect tab.texts(css(`[aria-label="Spare days"] .alert`)) == [
      "It's too late to pick for Monday or Tuesday.",
      "You and your partners have no spare day in common that's still on offer, so you can't be given one.",
    ]
  })
}

// What the manager leaves of a day, for a batch of 400 kg.
table Room | kilos: Capacity {
  shut     | 0
  short    | 399
  exact    | 400
  ample    | 1_000
}

// Ed ranks Monday to Wednesday, and Flo leaves out one of them at most. Nobody else enters.
test "the card gives just the shared days that the draw can, and says why not the rest" (
  rooms: [Room; 3],
  left_out: Weekday,
  days_later: u8,
) {
  set_time_limit(3m)
  play(() => {
    eds_days: List<Weekday> = [:wednesday, :monday, :tuesday]
    _ = open_usual_week()
    (ed, _) = new_partners("ed", eds_days, "flo", eds_days.filter(day => day != left_out))
    change_capacities(rooms.map(room => room.kilos) + [0, 0, 0, 1_000])
    today = 6 + Int(days_later) % 4
    wait((today - 1) * 24h, jumps: 1)

    tab = ed.open_tab("/")
    (listed, warnings) = (days_on(tab), warnings_on(tab))
    for at, room in rooms {
      day = Weekday.all[at]
      reason = match room {
        _ if day == left_out => none
        :shut => some("shut")
        _ if 8 + at - 1 <= today => some("too late")
        :short => some("won't fit")
        else => none
      }

      told = warnings.filter(text => text.contains(day.label))
      expect if reason is some(why) {
        told.size == 1 and told[0].contains(why)
      } else {
        told.is_empty()
      }

      expect listed.has("{day.label}, Mar {8 + at}") == (day != left_out and reason is none)
    }

    manager = signed_in("manager")
    open = manager.send(Server.weeks.current()) else panic("it's open")
    manager.send(Server.draws.make(Seen.of(open.week), open.offer.lost_days()))
    given = day_of(manager.send(Server.draws.one(march(8))), "ed")
    expect warnings.any(text => text.contains("can't be placed")) == (given is none)
    expect if given is some(day) {
      listed.any(text => text.starts_with(day.label))
    } else {
      listed.is_empty()
    }
  })
}
