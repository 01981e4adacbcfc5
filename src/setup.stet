// The terms on which interpreters work.
import time
import server/backend { Now, User }
import ../share/terms { Terms }
import ./state { State }

export query terms(_: User, db: State, now: Now) -> Terms { db.terms_on(time.date(now)) }
