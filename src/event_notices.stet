// What people are told when a secretary does something to an event.
import server/backend { Tx }
import ../share/terms { Plan }
import ../share/wording
import ./access
import ./clashes
import ./notices
import ./state { State }

pub fn booked(plan: Plan) -> Text { "The office booked {wording.plan(plan)}." }

// Sends one notice to each teacher whose lessons it has affected, apart from whoever did it.
// `before` is the book without the act.
pub fn send(edit db: State, edit tx: Tx, before: State, heading: Text) {
  today = access.school(db).local_time(tx.now).date
  var news = Map<Text, List<Text>>()
  for id in clashes.begun(before, db, today) {
    notices.about_lesson(edit news, db, id, "now clashes, and needs another period.")
  }

  _ = news.swap_remove(tx.user_id)
  notices.send_each(edit db, edit tx, heading, news)
}
