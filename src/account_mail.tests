import server/scenarios { anonymous, start }
import ./helpers/accounts { invite, invited, joining, name_of, signed_in }
import ./main { play }
import ./people
import ./reset

test "with no SITE_URL nobody joins, is invited or resets a password, but growers sign in"
    with scenarios {
  play(() => {
    (manager, _) = (signed_in("manager"), invited("ann"))
    start(["SITE_URL="])
    no_mail = "This site can't send email yet."
    expect anonymous().send(joining("bo", none)) fails e and e.message == no_mail
    expect invite(manager, "cy") fails e and e.message == no_mail
    expect anonymous().send(Server.reset.send_link("ann@example.com")) fails e
      and e.message == no_mail
    expect manager.send(Server.people.list()).size == 2 and name_of(signed_in("ann")) == "ann"
  })
}
