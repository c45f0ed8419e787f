// Whether someone wants an email each time that a shift is posted.
import server/backend { Tx, User }
import ./access
import ./state { State }

export query are_on(user: User, db: State) -> Bool {
  access.check_on_team(user)
  db.subscribers.has(user.id)
}

export mutation switch(user: User, edit db: State, edit tx: Tx, is_on: Bool) {
  access.check_on_team(user)
  if is_on { db.subscribers.put(user.id, tx.now) } else { db.subscribers.remove(user.id) }
}
