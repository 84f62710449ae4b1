// Each person's own notices, which they read and dismiss. src/outbox.stet sends them.
import time { Date }
import server/backend { Tx, User }
import ./access
import ./state { Notice, State }

pub data Shown { key id: Text, sent_on: Date, heading: Text, lines: List<Text> }

// The newest is first.
export query mine(user: User, db: State) -> List<Shown> {
  claim succeeds
    and every notice in result { db.notices.row((user.id, notice.id))?.owner == user.id }

  var shown = List<Shown>()
  for row in db.notices.all().under(user.id).reversed() {
    stored = row.value()
    Notice { sent_on, heading, lines } = access.own(user, stored) else continue
    shown.push(Shown { id: row.key().1, sent_on, heading, lines })
  }

  shown
}

// A notice never changes, so its id is all that this needs.
export mutation dismiss(edit db: State, edit tx: Tx, id: Text) {
  // It's never refused, so it can't show whether someone else has a notice with this id.
  claim succeeds and db.notices.row((tx.user_id, id)) is none

  db.notices.remove((tx.user_id, id))
}
