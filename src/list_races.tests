// What happens after the draw when several people act at once, or the server fails.
import calls { Edit }
import tasks
import test_tabs
import server/scenarios
import ../share/week { march }
import ./helpers/accounts { invited }
import ./helpers/cast { Cast, after_the_draw, place_the_partners }
import ./helpers/drawn_week { give_back, giving_back, hand_out, list_seen_by, rank_spare }
import ./timetables
import ./waiting_list { SpareDays }

with scenarios, test_tabs

fn events(cast: Cast) -> Int { cast.gus.send(Server.timetables.one(march(8))).history.size }

test "two managers who hand out at once make one hand-out, which goes by the list that it found" {
  after_the_draw(cast => {
    managers = [cast.manager, invited("second", :manager).0]
    rank_spare(cast.di, [:tuesday])
    ranking =
      Server.waiting_list.rank(march(8), Edit.of(none, some(SpareDays { days: [:tuesday] })))
    statuses = simulate(only: [], () => tasks.map_index(3, i => match managers.get(i) {
      some(manager) => manager.post_call(Server.waiting_list.hand_out(march(8))).status()
      none => cast.cy.post_call(ranking).status()
    }))

    // Tuesday can only hold one of them.
    expect statuses[..2].sorted() == [200, 400] and statuses[2] == 200 and events(cast) == 1
    list = list_seen_by(cast.gus)
    expect list == ["cy: Tue", "ed flo:"] or list == ["di: Tue", "ed flo:"]
  })
}

test "partners who say so at once give back their day once" {
  after_the_draw(cast => {
    place_the_partners(cast)
    call = giving_back(cast.ed)
    statuses = simulate(
      only: [],
      () => tasks.map([cast.ed, cast.flo], grower => grower.post_call(call).status()),
    )
    expect statuses == [200, 200] and list_seen_by(cast.gus) == ["ed flo:"] and events(cast) == 3
  })
}

test "a partner who changes their mind at the last second keeps the day, or is told that it's gone" {
  after_the_draw(cast => {
    place_the_partners(cast)
    give_back(cast.ed)
    both = [(cast.ed, Server.waiting_list.keep_day(march(8))), (cast.flo, giving_back(cast.flo))]
    statuses =
      simulate(only: [], () => tasks.map(both, ((grower, call)) => grower.post_call(call).status()))
    expect statuses == [if list_seen_by(cast.gus).is_empty() { 200 } else { 400 }, 200]
  })
}

test "a hand-out is saved whole and once, even if the server crashes or its disk fails" {
  after_the_draw(cast => {
    rank_spare(cast.cy, [:tuesday])
    rank_spare(cast.di, [:wednesday])
    same_call = cast.manager.with_header("idempotency-key", "the-hand-out")
    _ = simulate(() => same_call.post_call(Server.waiting_list.hand_out(march(8))))
    expect hand_out(same_call) == 2
    expect list_seen_by(cast.gus) == ["ed flo:"] and events(cast) == 1
  })
}
