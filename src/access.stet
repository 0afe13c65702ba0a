// Who may see and do what. Queries and mutations ask these functions, and don't test the user
// themselves. What only a manager may do takes `Staff`.
import calls
import server/backend { User }
import ./roles { Role }

// A caller who has been let in. Only this module can make one.
pub check Grower { pub readonly id: Text }

pub fn grower(user: User) -> Grower {
  claim succeeds == (user.role >= Role.grower.rank())
  claim if succeeds { result.id == user.id }

  if user.role < Role.grower.rank() {
    fail calls.forbidden("The manager hasn't let you in yet.").with_code("not_let_in")
  }

  Grower { id: user.id }
}
