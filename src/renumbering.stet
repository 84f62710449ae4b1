// What a change to the calendar does to the book. Every such change is saved through here.
import time { Date }
import server/backend { Tx }
import ../share/terms { LessonId, MoveId, Place }
import ./access
import ./book { is_clash }
import ./book_rules { is_sound, marks_the_new_clashes, tells_their_teachers }
import ./calendar { Calendar }
import ./clashes
import ./notices
import ./school { School }
import ./state { CalendarChange, State }

// These leave out the days that have passed.
pub data Effects {
  new_clashes: List<LessonId>,
  ended_clashes: List<LessonId>,
  dropped_moves: List<LessonId>,  // lessons that were moved or skipped on a date that they've left
  stranded: List<Place>,          // dated reservations whose day no longer has school
  restored: List<Place>,          // and those whose day has school again
}

pub fn effects(db: State, after: Calendar, today: Date) -> Effects {
  claim if succeeds and is_sound(db) and db.school is some(saved) {
    every id: LessonId {
      result.new_clashes.has(id)
        == (id.date >= today and is_clash(db, after, id) and not is_clash(db, saved.calendar, id))
    }
  }

  before = access.school(db).calendar
  old_clashes = clashes.unsettled(db, before, today)
  clashes_after = clashes.unsettled(db, after, today)
  moved = db.moves.all().keys().filter_map(LessonId.with_move_id).filter(id => id.date >= today)
  places = db.dated.all().keys().filter_map(Place.with_id).filter(place => place.date >= today)
  Effects {
    new_clashes: clashes_after.filter(id => not old_clashes.has(id)),
    ended_clashes: old_clashes.filter(id => not clashes_after.has(id)),
    dropped_moves: moved.filter(id => after.cycle_day(id.date) != id.slot.cycle_day),
    stranded: places.filter(
      it => before.is_school_day(it.date) and not after.is_school_day(it.date)
    ),
    restored: places.filter(
      it => after.is_school_day(it.date) and not before.is_school_day(it.date)
    ),
  }
}

// Returns how many new clashes there are.
pub fn save(edit db: State, edit tx: Tx, school: School, summary: Text) -> Int {
  claim if succeeds { db.school is some(saved) and identical(saved, school) }
  claim identical(db.rotating, (old db).rotating) and identical(db.dated, (old db).dated)

  // Just the moves are dropped whose dates get another number, or none.
  claim if succeeds {
    every id: MoveId {
      db.moves.row(id)
        == if school.calendar.cycle_day(id.0) == id.1 { (old db).moves.row(id) } else { none }
    }
  }

  claim if succeeds and is_sound(old db) {
    marks_the_new_clashes(old db, db, school.local_time((old tx).now).date)
  }

  claim if succeeds and is_sound(old db) {
    tells_their_teachers(old db, db, school.local_time((old tx).now).date)
  }

  claim if succeeds { db.latest_change?.new_clashes.size == result }

  found = effects(db, school.calendar, school.local_time(tx.now).date)
  news = notices.lines_for(db, found)
  for holder_id, lines in news {
    invariant every user_id: Text {
      is_told = news.has(user_id) and not _rest.has(user_id)
      db.notices.count_in(:under(user_id))
        == (old db).notices.count_in(:under(user_id)) + if is_told { 1 } else { 0 }
    }

    invariant every key: (Text, Text) {
      identical(db.notices.row(key), (old db).notices.row(key))
        or ((old db).notices.row(key) is none and db.notices.row(key)?.owner == key.0)
    }

    notices.send(edit db, edit tx, holder_id, summary, lines)
  }

  // If a stale move were kept, a later shift could bring it back to a period that's taken by then.
  db.drop_moves(((date, cycle_day, _, _)) => school.calendar.cycle_day(date) != cycle_day)
  db.school = school
  db.latest_change = CalendarChange { summary, new_clashes: found.new_clashes }
  prove every id: LessonId {
    is_clash(db, school.calendar, id) == is_clash(old db, school.calendar, id)
  } by {
    book.other_moves_are_ignored(db, old db, school.calendar, id)
  }

  found.new_clashes.size
}
