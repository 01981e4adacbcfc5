// Each person's own list of what others have changed.
import server/backend { Tx, User }
import ../share/news { News }
import ./access
import ./state { State, Update }
import ./update_mail

const kept_for = 24h * 90

// Nobody is told of their own change.
pub fn tell(edit db: State, edit tx: Tx, person: Str, news: News) {
  if person == tx.user_id { return }
  while db.updates.all().under(person).limit(1).keys() is [key] {
    if db.updates.get(key) is some(update) and update.at + kept_for > tx.now { break }
    db.updates.remove(key)
  }

  id = tx.new_id()
  db.updates.insert((person, id), Update { news, at: tx.now })
  update_mail.add(edit tx, person, id)
}

pub fn tell_owner(edit db: State, edit tx: Tx, news: News) {
  owner_id = copy db.owner_id
  tell(edit db, edit tx, owner_id, news)
}

pub data ShownUpdate { key id: Text, news: News, at: Moment, is_read: Bool }

// The newest comes first.
export query list(user: User, db: State) -> List<ShownUpdate> {
  db.updates.all().under(access.viewer(user).id).reversed().map(row => {
    Update { news, at, is_read } = row.value()
    ShownUpdate { id: row.key().1, news, at, is_read }
  })
}

export query unread_count(user: User, db: State) -> Int {
  db.updates.all().under(user.id).values().count(update => not update.is_read)
}

// This takes the ids that were on the screen, so one that has just arrived stays unread.
export mutation mark_read(edit db: State, edit tx: Tx, ids: List<Text>) {
  viewer = access.writer(tx)
  for id in ids {
    _ = db.updates.update((viewer.id, id), update => { update.is_read = true })
  }
}
