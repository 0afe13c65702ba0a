// Plays a scene twice, changing only Ann's email address, and fails if Bo is sent anything
// different. He makes every call about harvests and partners, and is refused for things that she
// has done.
import calls { Seen }
import server/scenarios { Reply, as_user }
import server/two_worlds
import ../share/week { march }
import ./harvests { Estimate }
import ./helpers/accounts { accept, disable, invite, post_sign_in, signed_in }
import ./helpers/drawn_week { give_back, hand_out, rank_spare }
import ./helpers/entering { agree_with, draw_week, enter, entered, open_usual_week, team_up }
import ./main { play }
import ./partners
import ./timetables
import ./waiting_list

with scenarios

// Returns the reply with which she signs in.
fn ann_at(mailbox: Str) -> Reply {
  expect accept(invite(signed_in("manager"), "Ann", mailbox: mailbox))
  post_sign_in(mailbox)
}

test "nothing that a grower is sent depends on another's email address" {
  set_time_limit(5m)

  // Otherwise Bo would be given Ann's own address and password to try.
  two_worlds.run(play, except: ["POST /_calls/account/sign_in"], worlds => {
    (manager, bo) = (open_usual_week(), entered("bo", 200))
    login = worlds.secretly_either(
      owner: manager,
      outsiders: [bo],
      () => ann_at("ann"),
      () => ann_at("amy"),
    )
    ann = as_user("Ann").with_login(login)
    enter(ann, 200, [:monday])
    shown = bo.send(Server.partners.mine())?.candidates.first()?.party else panic("Ann is listed")
    asking = Server.partners.agree(march(8), Seen.of(shown))
    declining = Server.partners.decline(march(8), shown.id())

    ann.send(Server.harvests.withdraw(march(8), Seen.of(Estimate { kilos: 200, days: [:monday] })))
    expect bo.send(asking) fails e and e.message.starts_with("They aren't entered any more.")
    bo.send(declining)

    enter(ann, 300, [:monday])
    expect bo.send(asking) fails e and e.code == "changed_elsewhere"
    expect agree_with(bo, "Ann") fails e and e.message.starts_with("Only harvests that are too")

    enter(ann, 200, [:monday])
    bo.send(asking)
    bo.send(declining)
    agree_with(ann, "bo")
    _ = bo.send(Server.partners.mine())
    bo.send(asking)

    expect agree_with(bo, "Ann") fails e and e.message.starts_with("You're already pressing")
    expect bo.send(declining) fails e and e.message.starts_with("You're already pressing")
    expect enter(bo, 300, [:monday]) fails e and e.message.starts_with("That's enough for a batch")
    enter(bo, 250, [:monday, :tuesday])
    _ = bo.send(Server.partners.mine())
    bo.send(Server.partners.leave(march(8)))
    bo.send(
      Server.harvests.withdraw(
        march(8),
        Seen.of(Estimate { kilos: 250, days: [:monday, :tuesday] }),
      )
    )
    expect bo.send(asking) fails e and e.message.starts_with("Enter your own harvest first.")

    enter(bo, 400, [:monday])
    disable(manager, shown.id())
    expect draw_week(manager).removed.size == 1
  })
}

test "nothing that a grower is sent after the draw depends on his partner's email address" {
  set_time_limit(5m)
  two_worlds.run(play, except: ["POST /_calls/account/sign_in"], worlds => {
    (manager, bo) = (open_usual_week(), entered("bo", 200))
    login = worlds.secretly_either(
      owner: manager,
      outsiders: [bo],
      () => ann_at("ann"),
      () => ann_at("amy"),
    )
    ann = as_user("Ann").with_login(login)
    enter(ann, 200, [:monday])
    team_up(ann, bo)
    _ = draw_week(manager)

    give_back(ann)
    bo.send(Server.waiting_list.keep_day(march(8)))
    give_back(bo)
    for grower in [copy bo, copy ann] { rank_spare(grower, [:tuesday]) }
    expect hand_out(manager) == 1
    expect bo.send(Server.timetables.one(march(8))).history.size == 2
  })
}
