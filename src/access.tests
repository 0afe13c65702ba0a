import calls { Edit, Seen }
import server/access_test { Customer }
import server/scenarios { anonymous }
import server/two_worlds
import ../share/week { Weekday, march, week_of }
import ./draws
import ./helpers/accounts { invited, joined, signed_in }
import ./helpers/drawn_week { giving_back }
import ./helpers/entering { agree_with, enter, entered, open_usual_week, team_up }
import ./main { play }
import ./people
import ./waiting_list { SpareDays }
import ./weeks

// This fails if a user can see or change what's another's, or use what's only for a manager. It
// finds each export by itself. The list has what the cooperative is meant to share.
test "each route keeps users apart" with scenarios {
  set_time_limit(5m)
  access_test.run(play_after_two_draws, set_up_users, [
    :shared("/_calls/account/join"),
    :shared("/_calls/reset/*"),
    :shared("/_calls/weeks/current"),
    :shared("/_calls/draws/one"),
    :shared("/_calls/draws/list"),
    :shared("/_calls/draws/current"),
    :shared("/_calls/timetables/one"),
    :shared("/_calls/entries/list"),
    :shared("/_calls/partners/*"),
  ])
}

// The test above lets a `:shared` route send anything. This one plays a scene twice, changing only
// a secret, and fails if any route then sends an outsider something different.
test "only a manager can tell what a member's email address is" with scenarios {
  set_time_limit(5m)
  two_worlds.run(play, worlds => {
    (manager, (bo, _)) = (signed_in("manager"), invited("bo"))
    _ = worlds.secretly_either(
      owner: manager,
      outsiders: [bo, anonymous()],
      () => manager.post_call(Server.people.invite("Ann", "ann@example.com", :grower)),
      () => manager.post_call(Server.people.invite("Ann", "amy@example.com", :grower)),
    )
  })
}

// This lists what a newcomer may use, so that a route that's added later is refused too.
const only_for_growers = """
  /_calls/* except /_calls/account/* /_calls/reset/* /_calls/session /_calls/sign_out
  """

const only_for_managers: List<Text> = [
  "/_calls/people/*",
  "/_calls/draws/make",
  "/_calls/sample/*",
  "/_calls/waiting_list/prospects",
  "/_calls/waiting_list/is_mail_set_up",
  "/_calls/waiting_list/hand_out",
  "/_calls/weeks/calendar",
  "/_calls/weeks/open",
  "/_calls/weeks/change_plan",
  "/_calls/weeks/cancel",
]

// Each of the two users has a partner in two draws. They have a day in the week of March 15, and
// wait in that of March 22, where they had no day in common.
fn play_after_two_draws(scene: fn()) {
  play(() => {
    manager = signed_in("manager")
    pairs = access_test.names.map(name => (invited(name).0, invited("kin-{name}").0))
    for (monday, partners_day) in [(15, Weekday.monday), (22, Weekday.tuesday)] {
      manager.send(Server.weeks.open(week_of(monday)))
      for (grower, partner) in pairs {
        enter(grower, 200, [:monday])
        enter(partner, 200, [partners_day])
        team_up(grower, partner)
      }

      manager.send(Server.draws.make(Seen.of(week_of(monday))))
    }

    _ = open_usual_week()
    scene()
  })
}

// This is called for each of two users, on one server.
fn set_up_users(name: Str) -> Customer {
  (grower, newcomer, manager) = (signed_in(name), joined("new-{name}"), signed_in("manager"))
  signed_out = joined("old-{name}")
  expect signed_out.post("/_calls/sign_out", "").status() == 204
  (leaver, leaver_id) = invited("left-{name}", :manager)
  manager.send(Server.people.invite("late-{name}", "late-{name}@example.com", :grower))
  _ = entered("mate-{name}", 100)
  grower.send(giving_back(grower, monday: 15))
  grower.send(Server.waiting_list.keep_day(march(15)))
  _ = grower.send(
    Server.waiting_list.rank(march(22), Edit.of(none, some(SpareDays { days: [:tuesday] })))
  )
  enter(grower, 200, [:monday])
  agree_with(grower, "mate-{name}")
  Customer {
    people: [grower],
    staff: [copy manager],
    staff_only: only_for_managers,
    refused: [(signed_out, "/_calls/account/me"), (newcomer, only_for_growers)],
    leavers: [(leaver, manager.new_call(Server.people.set_disabled(leaver_id, true)))],
  }
}
