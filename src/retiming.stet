// What new period times or a new time zone do to the book. If the calendar changes with them,
// `renumbering.save` is used in place of this.
import server/backend { Tx }
import ../share/terms { LessonId, PlaceId }
import ./book
import ./book_rules { is_sound }
import ./event_notices { is_displaced }
import ./event_periods { is_retimed }
import ./outbox { News }
import ./school { School }
import ./state { State }

pub fn save(edit db: State, edit tx: Tx, school: School, heading: Text) {
  spec local = school.local_time((old tx).now)
  proved require db.school is some(saved) and identical(saved.calendar, school.calendar)
  proved require if is_sound(db) { book_rules.has_every_slot(db, school) }
  claim if succeeds { is_retimed(old db, db, school, local) }
  claim if fails {
    any key: PlaceId { event_periods.is_contested(old db, school, local, key) }
  }

  claim if succeeds { outbox.tells_only_others_once(old db, db, (old tx).user_id) }

  // The rest are what `State.rules` needs.
  claim if succeeds {
    identical(db, State {
      ..old db,
      school,
      dated: db.dated,
      latest_change: db.latest_change,
      notices: db.notices,
      letter_counts: db.letter_counts,
    })
  }

  claim if succeeds and is_sound(old db) { is_sound(db) }
  claim if succeeds {
    book_rules.spares_other_lessons(old db, db, (old tx).user_id)
  }

  claim if succeeds { book_rules.makes_no_marked_clash(old db, db) }
  claim if succeeds and is_sound(old db) {
    book_rules.tells_of_lost_rooms(old db, db, (old tx).user_id)
  }

  claim if succeeds { book_rules.settles_no_clash_too_late(old db, db, local) }
  claim if succeeds and is_sound(old db) {
    book_rules.tells_of_ended_clashes(old db, db, (old tx).user_id, local.date)
  }

  now = school.local_time(tx.now)
  db.unmark_ended_clashes()
  before = copy db
  event_periods.retime(edit db, school, now)
  db.school = school
  db.unmark_lessons_put_out(before)
  var news = News(heading)
  event_notices.about_new_times(edit news, before, db, now.date)
  spec retimed = db
  outbox.send_to_others(edit db, edit tx, news)

  // Only an event's taking or giving up its period can have changed where a lesson stands.
  prove every id: LessonId {
    (if book_rules.loses_its_room(old db, db, id) { is_displaced(before, retimed, id) })
      and (if book_rules.period_regained(old db, db, id) is not none {
        is_displaced(retimed, before, id)
      })
  } by {
    book.a_lesson_follows_its_period(before, retimed, id)
  }
}
