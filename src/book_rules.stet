// What each change to the book has to be like. `State.rules` names these, and has them proved.
import time { Date }
import zone { LocalTime }
import server/saved_state { Tx }
import ../share/terms { LessonId, MoveId, Period, Place, PlaceId, Slot, SlotId, Span }
import ./book { RoomDay }
import ./clashes
import ./roles
import ./school { School }
import ./state { Dated, State }

pub fn only_secretary_changes_school(before: State, after: State, tx: Tx) -> Bool {
  roles.is_secretary(tx.role)
    or (after.school == before.school
      and (after.latest_change == before.latest_change
        or after.latest_change == before.without_ended_marks()))
}

pub fn has_new_times(before: State, after: State) -> Bool {
  before.school is some(was) and after.school is some(school) and not school.has_times_of(was)
}

// This covers a closure and every setting, since `db.school` has them all. Only new times may make
// an event take or give up a period. A dated reservation's key is its date, room and period, so to
// move it is to change a row.
pub fn school_change_leaves_reservations(before: State, after: State) -> Bool {
  after.school == before.school
    or (after.dated.all_changes(
      before.dated,
      (_, old_row, new_row) => is_retiming(before, after, old_row, new_row),
    )
      and after.events.all_changes(before.events, (_, _, _) => false)
      and after.rotating.all_changes(before.rotating, (_, _, _) => false))
}

// A move that comes back is dropped if a dated reservation has its period, or the day doesn't.
pub fn school_change_leaves_moves(before: State, after: State) -> Bool {
  after.school == before.school or after.moves.all_changes(before.moves, (id, old_move, move) => {
    (date, _, room, _) = id
    move is none
      and book.is_set_aside(before, id)
      and not book.is_set_aside(after, id)
      and old_move?.to is some(period)
      and (book.is_ordinary_dated(after, (date, room, period))
        or period > (after.school?.bells.size else 0))
  })
}

pub fn only_own_rotating(before: State, after: State, tx: Tx) -> Bool {
  after.rotating.all_changes(before.rotating, (_, old_row, new_row) => {
    may_change(tx, old_row?.holder_id, new_row?.holder_id)
  })
}

pub fn only_own_dated(before: State, after: State, tx: Tx) -> Bool {
  after.dated.all_changes(before.dated, (_, old_row, new_row) => {
    is_events(old_row)
      or is_events(new_row)
      or may_change(tx, old_row?.holder_id, new_row?.holder_id)
  })
}

fn is_events(row: Dated?) -> Bool { row?.event_id is not none }

fn is_retiming(before: State, after: State, old_row: Dated?, new_row: Dated?) -> Bool {
  has_new_times(before, after)
    and (old_row is none or is_events(old_row))
    and (new_row is none or is_events(new_row))
}

pub fn only_secretary_changes_events(before: State, after: State, tx: Tx) -> Bool {
  roles.is_secretary(tx.role)
    or (after.events.all_changes(before.events, (_, _, _) => false)
      and after.dated.all_changes(
        before.dated,
        (_, old_row, new_row) => not is_events(old_row) and not is_events(new_row),
      ))
}

pub fn events_keep_their_holders(before: State, after: State, tx: Tx) -> Bool {
  after.events.all_changes(before.events, (_, old_event, new_event) => {
    holder_id = old_event?.holder_id else return new_event?.holder_id == tx.user_id
    (new_event is none or new_event?.holder_id == holder_id)
      and (holder_id == tx.user_id
        or after.notices.count_under(holder_id) > before.notices.count_under(holder_id))
  })
}

// With new times, one event may take a period in the same change as another gives it up.
pub fn events_keep_apart(before: State, after: State) -> Bool {
  after.dated.all_changes(before.dated, (_, old_row, new_row) => {
    old_row is none
      or new_row is none
      or old_row?.event_id == new_row?.event_id
      or is_retiming(before, after, old_row, new_row)
  })
}

// A reservation is made and edited only by its holder, and canceled by them or a secretary.
fn may_change(tx: Tx, old_holder: Text?, new_holder: Text?) -> Bool {
  was_own = old_holder is none or old_holder == tx.user_id
  if new_holder is none { return was_own or roles.is_secretary(tx.role) }
  was_own and new_holder == tx.user_id
}

// What a closure or a setting may do is in `school_change_leaves_moves`.
pub fn only_own_lessons(before: State, after: State, tx: Tx) -> Bool {
  after.school != before.school or after.moves.all_changes(before.moves, (id, _, _) => {
    (_, cycle_day, room, period) = id
    teacher_id = before.rotating.get((cycle_day, room, period))?.holder_id else return false
    teacher_id == tx.user_id
      or (roles.is_secretary(tx.role)
        and after.notices.count_under(teacher_id) > before.notices.count_under(teacher_id))
  })
}

pub fn dated_takes_free_period(before: State, after: State) -> Bool {
  after.dated.all_changes(
    before.dated,
    (id, old_row, new_row) => old_row is not none or is_events(new_row) or is_free(before, id),
  )
}

// A lesson whose move is removed goes back to its usual period, so that has to be free too.
// Only a lesson that's on its date is moved or skipped.
pub fn move_takes_free_period(before: State, after: State) -> Bool {
  after.school != before.school or after.moves.all_changes(before.moves, (id, _, move) => {
    (date, _, room, usual) = id
    if move is none {
      return not has_reservation(after, id) or is_free(before, (date, room, usual))
    }

    if book.is_set_aside(before, id) { return false }
    period = move?.to else return true
    is_free(before, (date, room, period))
  })
}

fn is_free(db: State, id: PlaceId) -> Bool {
  Place.with_id(id) is some(place) and book.is_free(db, place)
}

pub fn only_own_notices(before: State, after: State, tx: Tx) -> Bool {
  after.notices.all_changes(before.notices, ((user_id, _), old_row, new_row) => {
    if old_row is none { return new_row?.owner == user_id }

    user_id == tx.user_id and new_row is none
  })
}

// A secretary is told what their own change to the calendar has done to their reservations.
pub fn nobody_is_told_of_own_act(before: State, after: State, tx: Tx) -> Bool {
  after.school?.calendar != before.school?.calendar
    or after.notices.all_changes(
      before.notices,
      ((user_id, _), _, row) => row is none or user_id != tx.user_id,
    )
}

pub fn teachers_only_tell_of_ended_clashes(before: State, after: State, tx: Tx) -> Bool {
  roles.is_secretary(tx.role)
    or after.notices.all_changes(
      before.notices,
      ((user_id, _), _, row) => row is none or has_ended_clash(before, after, user_id),
    )
}

fn has_ended_clash(before: State, after: State, user_id: Text) -> Bool {
  claim every since: Date {
    if is_sound(before) and ends_a_clash_of(before, after, user_id, since) { result }
  }

  school = before.school else return false
  ended = clashes.ended(before, after, school.calendar.first_day) catch _ { return false }
  ended.any(id => after.rotating.get(id.slot.id())?.holder_id == user_id)
}

// ## What's true of the saved rows
// `State.invariants` guards this by the three functions below, which only walk a whole table if the
// change could affect all of its rows.

pub spec fn is_sound(db: State) -> Bool {
  has_no_stray_move = every id: MoveId { db.moves.row(id) is none or has_reservation(db, id) }
  has_no_blocked_move = every id: MoveId { not is_blocked(db, id) }
  has_no_lost_slot = every id: SlotId { db.rotating.row(id) is none or has_slot(db, id) }
  has_no_stray_move and has_no_blocked_move and has_no_lost_slot
}

// Whether this school has the day and the period of each rotating reservation.
pub spec fn has_every_slot(db: State, school: School) -> Bool {
  every id: SlotId {
    db.rotating.row(id) is none or (Slot.with_id(id) is some(slot) and school.has_slot(slot))
  }
}

pub proof fn an_empty_book_is_sound() { claim is_sound(State {}) }

pub fn moves_have_reservations(before: State, after: State) -> Bool {
  if after.rotating.all_old_rows(before.rotating, _ => false) {
    return after.moves.all_changes(
      before.moves,
      (id, _, move) => move is none or has_reservation(after, id),
    )
  }

  after.moves.all().keys().all(id => has_reservation(after, id))
}

pub fn moves_avoid_dated(before: State, after: State) -> Bool {
  if after.school == before.school {
    return after.moves.all_changes(before.moves, (id, _, _) => not is_blocked(after, id))
      and after.dated.all_changes(before.dated, ((date, _, _), _, _) => {
        after.moves.all().under(date).keys().all(id => not is_blocked(after, id))
      })
  }

  after.moves.all().keys().all(id => not is_blocked(after, id))
}

pub fn slots_exist(before: State, after: State) -> Bool {
  if after.school == before.school {
    return after.rotating.all_changes(
      before.rotating,
      (id, _, row) => row is none or has_slot(after, id),
    )
  }

  after.rotating.all().keys().all(id => has_slot(after, id))
}

// Whether a reservation has had the slot since that date or earlier.
fn has_reservation(db: State, id: MoveId) -> Bool {
  (date, cycle_day, room, period) = id
  db.rotating.get((cycle_day, room, period)) is some(saved) and saved.since <= date
}

fn is_blocked(db: State, id: MoveId) -> Bool {
  (date, _, room, _) = id
  db.moves.get(id)?.to is some(period)
    and book.is_ordinary_dated(db, (date, room, period))
    and not book.is_set_aside(db, id)
}

fn has_slot(db: State, id: SlotId) -> Bool {
  db.school is some(school) and Slot.with_id(id) is some(slot) and school.has_slot(slot)
}

// ## What a change does to one lesson

pub spec fn stays_on_its_date(before: State, after: State, id: LessonId) -> Bool {
  before.school?.calendar.cycle_day(id.date) == id.slot.cycle_day
    and after.school?.calendar.cycle_day(id.date) == id.slot.cycle_day
}

// It stays on its date, where it had a period and is now a clash.
pub spec fn loses_its_room(before: State, after: State, id: LessonId) -> Bool {
  stays_on_its_date(before, after, id)
    and book.has_a_period(before, id)
    and book.standing(after, RoomDay.of_lesson(id), id.slot.period) == some(:clash)
}

// It stays on its date, where it was a clash and now has a period.
pub spec fn regains_its_room(before: State, after: State, id: LessonId) -> Bool {
  stays_on_its_date(before, after, id)
    and book.standing(before, RoomDay.of_lesson(id), id.slot.period) == some(:clash)
    and book.has_a_period(after, id)
}

// The period that a lesson has if it regains its room, and the whole calendar is as it was.
pub spec fn period_regained(before: State, after: State, id: LessonId) -> Period? {
  school = try before.school
  if not keeps_the_calendar(before, after) { return none }
  if not book.is_clash(before, school.calendar, id) { return none }
  book.period_held(after, RoomDay.of_lesson(id), id.slot.period)
}

pub spec fn keeps_the_calendar(before: State, after: State) -> Bool {
  before.school is some(was)
    and after.school is some(school)
    and identical(school.calendar, was.calendar)
}

// ## What a change to the calendar has to leave behind

// It's a clash now, on a day that hasn't passed at the school, and it wasn't one before.
pub spec fn is_new_clash(before: State, after: State, today: Date, id: LessonId) -> Bool {
  before.school is some(was)
    and after.school is some(school)
    and id.date >= today
    and book.is_clash(after, school.calendar, id)
    and not book.is_clash(before, was.calendar, id)
}

// A clash isn't the calendar's doing if new times in the same change gave an event its period.
pub spec fn marks_the_new_clashes(before: State, after: State, today: Date) -> Bool {
  after.latest_change is some(change) and every id: LessonId {
    is_due_to_the_times = has_new_times(before, after) and loses_its_room(before, after, id)
    change.new_clashes.has(id)
      == (is_new_clash(before, after, today, id) and not is_due_to_the_times)
  }
}

pub spec fn tells_their_teachers(before: State, after: State, today: Date) -> Bool {
  every id: LessonId {
    if is_new_clash(before, after, today, id) {
      after.rotating.row(id.slot.id()) is some(saved) and is_told(before, after, saved.holder_id)
    }
  }
}

pub spec fn is_told(before: State, after: State, user_id: Text) -> Bool {
  after.notices.count_in(:under(user_id)) > before.notices.count_in(:under(user_id))
}

// ## The harm that the rules are there to prevent

// Unless the calendar changes, nobody's change takes a room from someone else's lesson. Only
// canceling its reservation can, a secretary's moving or skipping that very lesson, or an event.
pub spec fn spares_other_lessons(before: State, after: State, user_id: Str) -> Bool {
  every id: LessonId {
    (day, usual) = (RoomDay.of_lesson(id), id.slot.period)
    if before.school is some(was)
        and after.school is some(school)
        and identical(school.calendar, was.calendar)
        and was.calendar.cycle_day(id.date) == id.slot.cycle_day
        and before.rotating.row(id.slot.id())?.holder_id != user_id
        and after.rotating.row(id.slot.id()) is not none
        and after.moves.row(id.move_id()) == before.moves.row(id.move_id())
        and book.period_held(before, day, usual) is some(period) {
      book.period_held(after, day, usual) == period
        or after.dated.row(day.place(period).id())?.event_id is not none
    }
  }
}

// Only a change to the calendar makes a clash that's marked new. Any other leaves just the marked
// ones that there were already.
pub spec fn makes_no_marked_clash(before: State, after: State) -> Bool {
  every id: LessonId {
    if is_marked_clash(after, id) { is_marked_clash(before, id) }
  }
}

pub spec fn is_marked_clash(db: State, id: LessonId) -> Bool {
  db.latest_change is some(change) and change.new_clashes.has(id) and book.has_rival(db, id)
}

// A lesson that has lost its room today is never handed a period that has already ended. It would
// count as taught, and its teacher could no longer give it a later one.
pub spec fn settles_no_clash_too_late(before: State, after: State, local: LocalTime) -> Bool {
  every id: LessonId {
    if id.date == local.date and period_regained(before, after, id) is some(period) {
      after.school is some(school)
        and school.bells.get(period - 1) is some(bell)
        and local.time < bell.ends
    }
  }
}

// Nobody is left to think that their lesson needs a period, once someone else has given it one.
pub spec fn tells_of_ended_clashes(before: State, after: State, user_id: Str, today: Date) -> Bool {
  every id: LessonId {
    if id.date >= today and period_regained(before, after, id) is not none {
      after.rotating.row(id.slot.id()) is some(saved)
        and (saved.holder_id == user_id or is_told(before, after, saved.holder_id))
    }
  }
}

pub spec fn ends_a_clash_of(before: State, after: State, user_id: Text, since: Date) -> Bool {
  any id: LessonId {
    id.date >= since
      and period_regained(before, after, id) is not none
      and after.rotating.row(id.slot.id())?.holder_id == user_id
  }
}

pub spec fn settles_a_clash(before: State, after: State) -> Bool {
  any id: LessonId { period_regained(before, after, id) is not none }
}

// No teacher brings a class to a room that an event has taken, and no closure is blamed for it.
pub spec fn tells_of_lost_rooms(before: State, after: State, user_id: Str) -> Bool {
  every id: LessonId {
    if keeps_the_calendar(before, after) and loses_its_room(before, after, id) {
      after.rotating.row(id.slot.id()) is some(saved)
        and (saved.holder_id == user_id or is_told(before, after, saved.holder_id))
        and not (after.latest_change is some(change) and change.new_clashes.has(id))
    }
  }
}

pub spec fn changes_hands(before: State, after: State, id: PlaceId) -> Bool {
  before.dated.row(id)?.event_id != after.dated.row(id)?.event_id
}

// What an event had or didn't have in a period that has ended is never rewritten.
pub spec fn events_spare_the_past(before: State, after: State, local: LocalTime) -> Bool {
  every id: PlaceId {
    (date, _, period) = id
    if changes_hands(before, after, id) {
      after.school is some(school)
        and school.bells.get(period - 1) is some(bell)
        and (local.date < date or (local.date == date and local.time < bell.ends))
    }
  }
}

// Of the periods that haven't ended, an event has just those that it lists, and a canceled one has
// none. The harms would be two people who both expect a room, and a room that nobody can free.
pub spec fn events_have_their_periods(db: State, local: LocalTime) -> Bool {
  every key: PlaceId {
    (date, _, period) = key
    if db.school is some(school)
        and school.bells.get(period - 1) is some(bell)
        and (local.date < date or (local.date == date and local.time < bell.ends)) {
      every id: Text {
        (db.dated.row(key)?.event_id == id)
          == (db.events.row(id) is some(event) and is_listed(event.plan.span, key))
      }
    }
  }
}

spec fn is_listed(span: Span, key: PlaceId) -> Bool {
  (date, room, period) = key
  span.first <= date <= span.last
    and date.weekday() <= 5
    and room == span.room.name
    and span.periods.has(period)
}

pub spec fn touches_an_event(before: State, after: State) -> Bool {
  (any id: Text { after.events.row(id) != before.events.row(id) })
    or (any key: PlaceId { changes_hands(before, after, key) })
}
