// The terms on which interpreters work.
import time
import server/backend { Now, User }
import ../share/terms { Terms }
import ./access
import ./state { State }

export query terms(user: User, db: State, now: Now) -> Terms {
  _ = access.viewer(user)
  db.terms_on(time.date(now))
}
