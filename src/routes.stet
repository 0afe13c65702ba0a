// The server's routes.
import server/backend
import server/http
import server/members
import ./account
import ./account_mail
import ./draws
import ./entries
import ./harvests
import ./late_mail
import ./partners
import ./people
import ./reset
import ./sample
import ./state { database }
import ./timetables
import ./waiting_list
import ./weeks

pub fn config() -> http.Config {
  http.Config {
    logged_params: ["id"],  // The log shows each mutation's id, so it mustn't be a secret.
  }
}

// A file's add_routes serves its queries and mutations.
pub fn add(edit router: backend.Router) {
  account.add_routes(edit router)
  people.add_routes(edit router)
  reset.add_routes(edit router)
  add_mill_routes(edit router)
  backend.add_sign_out(edit router, database)
  router.background(() => account_mail.send_codes(database))
  router.background(() => account_mail.send_links(database))
  router.background(() => late_mail.send_letters())
}

// Email addresses are kept with the accounts. None of these exports can look one up, so none can
// put one in a reply or a refusal, or save a copy. A hand-out only learns whether one is enabled.
fn add_mill_routes(edit router: backend.Router) {
  claim never uses members.Members.get except [late_mail.has_enabled_account]
  claim never uses members.Members.list
  claim never uses members.Members.by_name
  claim never uses members.Members.any_by_name

  draws.add_routes(edit router)
  entries.add_routes(edit router)
  harvests.add_routes(edit router)
  partners.add_routes(edit router)
  sample.add_routes(edit router)
  timetables.add_routes(edit router)
  waiting_list.add_routes(edit router)
  weeks.add_routes(edit router)
}

// Says who sent each request.
pub fn identify(request: backend.Credentials) -> backend.Identity {
  backend.identify(request, database.members())
}
