// Single lessons of a rotating reservation: where one stands, and moving or skipping it.
import calls { Seen }
import time { Date }
import zone { LocalTime }
import server/backend { Now, Tx, User }
import ../share/terms { Label, LessonId, Period, Place, Standing }
import ./access
import ./account
import ./book { RoomDay }
import ./book_rules
import ./clashes
import ./free_periods { Offer }
import ./reservation_notices
import ./roles
import ./school
import ./state { Move, State }

pub data Lesson {
  key id: LessonId,
  label: Label,
  standing: Standing,
  rival: Label?,         // what has the room in `rival_period`, if that's something else
  rival_period: Period,  // its usual period, or the one that it was moved to if it clashes there
  may_move: Bool,
  offers: List<Offer>,  // This is empty unless `may_move`.
}

// This is none if the lesson isn't on that date, whether or not the date has passed.
export query one(user: User, db: State, now: Now, id: LessonId) -> Lesson? {
  claim if db.school is some(saved) {
    succeeds and result?.standing == book.standing_under(db, saved.calendar, id)
  }

  school = access.school(db)
  if school.calendar.cycle_day(id.date) != id.slot.cycle_day { return none }
  describe(db, user, school.local_time(now), RoomDay.of_lesson(id), id.slot.period)
}

pub fn describe(db: State, user: User, local: LocalTime, day: RoomDay, usual: Period) -> Lesson? {
  claim if succeeds { result?.standing == book.standing(db, day, usual) }
  claim if succeeds and result is some(lesson) { lesson.id == day.lesson_id(usual) }
  claim if succeeds and result is some(lesson) { offers_a_way_out(db, user, local, lesson) }

  label = try access.rotating_label(db, user, day.slot(usual))
  teacher_id = try db.rotating.get(day.slot(usual).id())?.holder_id
  may_move = access.may_move(user, label) and not is_over(db, local, day, usual)
  is_in_place = book.period_held(db, day, usual) == usual
  rival_period = book.blocked_move(db, day.lesson_id(usual)) else usual
  Lesson {
    id: day.lesson_id(usual),
    label,
    standing: try book.standing(db, day, usual),
    rival: if is_in_place { none } else { keeper_label(db, user, day, rival_period) },
    rival_period,
    may_move,
    offers: if may_move { free_periods.offers(db, teacher_id, local, day) } else { [] },
  }
}

// Its teacher or a secretary may move a clashing lesson until its day has passed. Whoever may move
// a lesson is offered just the periods that can be had in its room on its date.
pub spec fn offers_a_way_out(db: State, user: User, local: LocalTime, lesson: Lesson) -> Bool {
  LessonId { date, slot } = lesson.id
  is_theirs = db.rotating.row(slot.id())?.holder_id == user.id or roles.is_secretary(user.role)
  if not lesson.may_move {
    return not (is_theirs and lesson.standing is :clash and date >= local.date)
  }

  if db.school is some(school) and school.calendar.cycle_day(date) == slot.cycle_day {
    every period: Period {
      lesson.offers.any(offer => offer.period == period)
        == book.is_available(db, Place { date, room: slot.room, period }, local)
    }
  }
}

fn keeper_label(db: State, user: User, day: RoomDay, period: Period) -> Label? {
  match try book.keeper(db, day, period) {
    :dated => access.dated_label(db, user, day.place(period))
    :lesson(usual) => access.rotating_label(db, user, day.slot(usual))
  }
}

// A lesson that lost its room wasn't taught, so it can still be given a later period that day.
fn is_over(db: State, local: LocalTime, day: RoomDay, usual: Period) -> Bool {
  period = book.period_held(db, day, usual) else return day.date < local.date
  access.school(db).is_over(day.date, period, local)
}

// Moves one lesson to another period of its day, or skips it if `to` is none.
export mutation move(edit db: State, edit tx: Tx, id: LessonId, seen: Seen<Standing>, to: Period?) {
  claim identical(db, State {
    ..old db,
    moves: db.moves,
    latest_change: db.latest_change,
    notices: db.notices,
    letter_counts: db.letter_counts,
  })

  claim db.moves.differs_only_at((old db).moves, id.move_id())
  claim if succeeds {
    book.period_held(db, RoomDay.of_lesson(id), id.slot.period) == to
  }

  // Its teacher or a secretary who sees a clash can take any period that's offered, or skip the
  // lesson.
  claim if (old db).school is some(school)
      and book.is_clash(old db, school.calendar, id)
      and ((old db).rotating.row(id.slot.id())?.holder_id == (old tx).user_id
        or roles.is_secretary((old tx).role))
      and seen.value is :clash
      and id.date >= school.local_time((old tx).now).date
      and (if to is some(period) {
        book.is_available(
          old db,
          RoomDay.of_lesson(id).place(period),
          school.local_time((old tx).now),
        )
      }) {
    succeeds
  }

  // The harm would be that a colleague's lesson loses its room.
  claim every other: Period {
    if other != id.slot.period
        and book.period_held(old db, RoomDay.of_lesson(id), other) is some(period) {
      book.period_held(db, RoomDay.of_lesson(id), other) == period
    }
  }

  // A colleague's lesson can only gain the period that this one gives up, which hasn't ended.
  claim every other: Period {
    day = RoomDay.of_lesson(id)
    if other != id.slot.period and book.period_held(db, day, other) is some(period) {
      book.period_held(old db, day, other) == period
        or book.period_held(old db, day, id.slot.period) == period
    }
  }

  claim if succeeds and (old db).school is some(school) {
    book_rules.settles_no_clash_too_late(old db, db, school.local_time((old tx).now))
  }

  claim if succeeds and book_rules.is_sound(old db) {
    holder_id = (old db).rotating.row(id.slot.id())?.holder_id
    reservation_notices.tells_those_affected(old db, db, old tx, user_id => holder_id == user_id)
  }

  claim if succeeds {
    book_rules.spares_other_lessons(old db, db, (old tx).user_id)
  }

  LessonId { date, slot } = id
  saved = access.rotating(db, tx, slot, :move)
  seen.check_unchanged(movable_standing(db, id, tx.now))
  if to is some(period) {
    free_periods.check_available(db, Place { date, room: slot.room, period }, tx.now)
  }

  db.unmark_ended_clashes()
  before = copy db
  put_lesson(edit db, id, to)
  prove book_rules.spares_other_lessons(old db, db, (old tx).user_id)
  ended = clashes.ended_in(before, db, RoomDay.of_lesson(id)).filter(other => other != id)
  news = reservation_notices.moved(saved, id, to, account.name_of(db, tx.user_id))
  reservation_notices.send(edit db, edit tx, before, news, ended)

  // Dropping the old marks ended nobody's clash.
  prove every user_id: Text {
    every since: Date {
      book_rules.ends_a_clash_of(old db, db, user_id, since)
        == book_rules.ends_a_clash_of(before, db, user_id, since)
    }
  }

  prove if book_rules.is_sound(old db) {
    reservation_notices.tells_those_affected(
      before,
      db,
      old tx,
      user_id => user_id == saved.holder_id,
    )
  }
}

fn put_lesson(edit db: State, id: LessonId, to: Period?) {
  spec day = RoomDay.of_lesson(id)
  proved require book.lesson(db, RoomDay.of_lesson(id), id.slot.period) is not none
  proved require if to is some(period) { book.keeper(db, RoomDay.of_lesson(id), period) is none }
  claim book.period_held(db, day, id.slot.period) == to

  // Another lesson stays as it was, unless it had no period and gains the one that this gives up.
  claim every other: LessonId {
    had = book.period_held(old db, RoomDay.of_lesson(other), other.slot.period)
    has = book.period_held(db, RoomDay.of_lesson(other), other.slot.period)
    other == id
      or has == had
      or (RoomDay.of_lesson(other) == day
        and had is none
        and has == book.period_held(old db, day, id.slot.period))
  }

  if to == id.slot.period {
    db.moves.remove(id.move_id())
  } else {
    db.moves.put(id.move_id(), Move { to })
  }
}

// Fails unless the lesson is on that date, and is still to come.
fn movable_standing(db: State, id: LessonId, now: Moment) -> Standing {
  LessonId { date, slot } = id
  school = access.school(db)
  if school.calendar.cycle_day(date) != slot.cycle_day {
    fail calls.invalid("The calendar has changed, so that date is no longer Day {slot.cycle_day}.")
  }

  day = RoomDay.of_lesson(id)
  if is_over(db, school.local_time(now), day, slot.period) {
    fail calls.invalid("That lesson is already over.")
  }

  book.standing(db, day, slot.period) else fail calls.not_found("There's no such lesson.")
}
