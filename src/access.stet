// Who may see and do what. Queries and mutations ask these functions, and don't test the user
// themselves. Those that are only for the owner take `Staff` instead.
import calls
import server/backend { User }
import ./roles
import ./roles { Role }

// A caller who has been let in. Only this module can make one, so an export can't skip the check.
pub check Viewer { pub readonly id: Text, pub readonly role: Role }

pub fn viewer(user: User) -> Viewer {
  role = roles.with_rank(user.role)
  if role is :waiting {
    fail calls.forbidden("You've joined. The calendar will open once its owner has let you in.")
  }

  Viewer { id: user.id, role }
}
