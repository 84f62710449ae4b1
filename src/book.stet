// Who has a room in each period of a school day. Clashes are never saved, but are worked out here
// from the reservations and the day's number, so they can't fall behind the calendar.
import time { Date }
import zone { LocalTime }
import ../share/terms {
  CycleDay, LessonId, MoveId, Period, Place, PlaceId, Room, Slot, Standing, max_periods,
}
import ./calendar { Calendar }
import ./state { Rotating, State }

// One room on one school day.
pub data RoomDay { date: Date, cycle_day: CycleDay, room: Room }

pub fn RoomDay.on(calendar: Calendar, date: Date, room: Room) -> RoomDay? {
  RoomDay { date, cycle_day: try calendar.cycle_day(date), room }
}

pub fn RoomDay.of_lesson(id: LessonId) -> RoomDay {
  RoomDay { date: id.date, cycle_day: id.slot.cycle_day, room: id.slot.room }
}

pub fn RoomDay.place(self, period: Period) -> Place { Place { date: @date, room: @room, period } }

pub fn RoomDay.slot(self, period: Period) -> Slot {
  Slot { cycle_day: @cycle_day, room: @room, period }
}

pub fn RoomDay.lesson_id(self, usual: Period) -> LessonId {
  LessonId { date: @date, slot: @slot(usual) }
}

// A day's lessons are known by their usual periods.
pub type Keeper = dated | lesson(Period)

// The rotating reservation that has a lesson on this day, usually in this period.
pub fn lesson(db: State, day: RoomDay, usual: Period) -> Rotating? {
  saved = try db.rotating.get(day.slot(usual).id())
  if saved.since <= day.date { saved } else { none }
}

// Whether a move's lesson is off its date. A RoomDay has the date's number, so it never finds such
// a move.
pub fn is_set_aside(db: State, id: MoveId) -> Bool {
  (date, cycle_day, _, _) = id
  db.school?.calendar.cycle_day(date) != cycle_day
}

// The period that a lesson would have if nothing were in its way.
fn wanted_period(db: State, day: RoomDay, usual: Period) -> Period? {
  if lesson(db, day, usual) is none { return none }
  match db.moves.get(day.lesson_id(usual).move_id()) {
    some(move) => move.to
    none => usual
  }
}

// Who has the room, or none if it's free. A dated reservation or an event comes first. A lesson
// that was moved here comes next, since the period was free then, and so was promised to it.
pub fn keeper(db: State, day: RoomDay, period: Period) -> Keeper? {
  spec is_dated = db.dated.row(day.place(period).id()) is not none
  claim (result == some(:dated)) == is_dated
  claim if result is some(:lesson(usual)) { wanted_period(db, day, usual) == period }
  claim every moved: Period {
    if not is_dated and moved != period and wanted_period(db, day, moved) == period {
      result is some(:lesson(usual)) and usual != period and usual <= moved
    }
  }

  claim (result is none)
    == (not is_dated and every usual: Period { wanted_period(db, day, usual) != period })

  if db.dated.has(day.place(period).id()) { return :dated }
  for usual in 1..=max_periods {
    if usual != period and wanted_period(db, day, usual) == period { return :lesson(usual) }
  }

  if wanted_period(db, day, period) == period { :lesson(period) } else { none }
}

// This is none if there's no such lesson.
pub fn standing(db: State, day: RoomDay, usual: Period) -> Standing? {
  if lesson(db, day, usual) is none { return none }
  wanted = wanted_period(db, day, usual) else return :skipped
  if keeper(db, day, wanted) != some(:lesson(usual)) { return :clash }
  if wanted == usual { :as_usual } else { :moved(wanted) }
}

// The period in which a lesson has the room, if it has it.
pub fn period_held(db: State, day: RoomDay, usual: Period) -> Period? {
  match try standing(db, day, usual) {
    :as_usual => usual
    :moved(period) => period
    :skipped | :clash => none
  }
}

pub fn has_a_period(db: State, id: LessonId) -> Bool {
  period_held(db, RoomDay.of_lesson(id), id.slot.period) is not none
}

// Whether a dated reservation that's no part of an event has this place. A move can wait for an
// event to give up its period, but not for one of these.
pub fn is_ordinary_dated(db: State, id: PlaceId) -> Bool {
  db.dated.get(id) is some(saved) and saved.event_id is none
}

// The period that a lesson was moved to, if an event has it now.
pub fn blocked_move(db: State, id: LessonId) -> Period? {
  period = try db.moves.get(id.move_id())?.to
  if db.dated.has(RoomDay.of_lesson(id).place(period).id()) { period } else { none }
}

// The event that has the period that a clashing lesson wants.
pub fn event_in_the_way(db: State, id: LessonId) -> Text? {
  period = blocked_move(db, id) else id.slot.period
  db.dated.get(RoomDay.of_lesson(id).place(period).id())?.event_id
}

// Whether something else has a lesson's usual period, or the one that it was moved to. It then
// clashes, or was moved or skipped.
pub fn has_rival(db: State, id: LessonId) -> Bool {
  (day, usual) = (RoomDay.of_lesson(id), id.slot.period)
  lesson(db, day, usual) is not none
    and ((keeper(db, day, usual) is some(holder) and holder != :lesson(usual))
      or blocked_move(db, id) is not none)
}

// Whether this is a period of a school day in which nobody has the room.
pub fn is_free(db: State, place: Place) -> Bool {
  // The rules and the mutations both call this, so only this claim would notice a mistake in it.
  claim result
    == (db.dated.row(place.id()) is none
      and db.school is some(saved)
      and place.period <= saved.bells.size
      and saved.calendar.cycle_day(place.date) is some(cycle_day)
      and every usual: Period {
        period_held(db, RoomDay { date: place.date, cycle_day, room: place.room }, usual)
          != place.period
      })

  school = db.school else return false
  day = RoomDay.on(school.calendar, place.date, place.room) else return false
  place.period <= school.bells.size and keeper(db, day, place.period) is none
}

// Whether a period can be had: it's free, and it hasn't ended by the school's clock.
pub spec fn is_available(db: State, place: Place, local: LocalTime) -> Bool {
  is_free(db, place)
    and db.school is some(school)
    and school.bells.get(place.period - 1) is some(bell)
    and (local.date < place.date or (local.date == place.date and local.time < bell.ends))
}

// ## What's proved of any reservations at all

// The harm would be two classes at one door.
pub proof fn a_room_never_has_two_classes(db: State, day: RoomDay, a: Period, b: Period) {
  claim if period_held(db, day, a) is some(period) {
    db.dated.row(day.place(period).id()) is none and (a == b or period_held(db, day, b) != period)
  }
}

// A lesson that its teacher has left alone clashes if a dated reservation has its place on that
// very date. On any other date it keeps the room, unless another lesson had been moved there first.
pub proof fn a_dated_reservation_wins_that_day_only(db: State, day: RoomDay, usual: Period) {
  require db.rotating.row(day.slot(usual).id()) is some(saved) and saved.since <= day.date
  require db.moves.row(day.lesson_id(usual).move_id()) is none

  spec is_dated = db.dated.row(day.place(usual).id()) is not none
  spec has_guest = any other: Period { db.moves.row(day.lesson_id(other).move_id())?.to == usual }
  claim if is_dated { standing(db, day, usual) == some(:clash) }
  claim if not is_dated and not has_guest { standing(db, day, usual) == some(:as_usual) }
}

// Where a lesson stands under this calendar, which is none if it doesn't put the lesson on that
// date.
pub spec fn standing_under(db: State, calendar: Calendar, id: LessonId) -> Standing? {
  if calendar.cycle_day(id.date) != id.slot.cycle_day { return none }
  standing(db, RoomDay.of_lesson(id), id.slot.period)
}

pub spec fn is_clash(db: State, calendar: Calendar, id: LessonId) -> Bool {
  standing_under(db, calendar, id) == some(:clash)
}

// The harm would be a class with nowhere to go, which the book doesn't call a clash.
pub proof fn a_clash_is_a_lesson_with_no_room(db: State, calendar: Calendar, id: LessonId) {
  spec is_due = calendar.cycle_day(id.date) == id.slot.cycle_day
    and db.rotating.row(id.slot.id()) is some(saved)
    and saved.since <= id.date
  spec is_skipped = db.moves.row(id.move_id()) is some(move) and move.to is none
  spec has_room = any period: Period {
    keeper(db, RoomDay.of_lesson(id), period) == some(:lesson(id.slot.period))
  }

  claim is_clash(db, calendar, id) == (is_due and not is_skipped and not has_room)
}

// A move that's set aside holds no period: no lesson's standing depends on it.
pub proof fn other_moves_are_ignored(a: State, b: State, calendar: Calendar, id: LessonId) {
  require identical(a.rotating, b.rotating) and identical(a.dated, b.dated)
  require every move: MoveId {
    if calendar.cycle_day(move.0) == move.1 { a.moves.row(move) == b.moves.row(move) }
  }

  claim standing_under(a, calendar, id) == standing_under(b, calendar, id)

  day = RoomDay.of_lesson(id)
  if calendar.cycle_day(id.date) == id.slot.cycle_day {
    prove every usual: Period { wanted_period(a, day, usual) == wanted_period(b, day, usual) }
    prove every period: Period { keeper(a, day, period) == keeper(b, day, period) }
  }
}

// If the rotating reservations and its day's moves are as they were, a lesson stands where it did,
// unless the period that it wants is taken or given up.
pub proof fn a_lesson_follows_its_period(before: State, after: State, id: LessonId) {
  spec day = RoomDay.of_lesson(id)

  require identical(before.rotating, after.rotating)
  require every usual: Period {
    key = RoomDay.of_lesson(id).lesson_id(usual).move_id()
    before.moves.row(key) == after.moves.row(key)
  }

  spec was = standing(before, day, id.slot.period)
  spec stands = standing(after, day, id.slot.period)
  claim if period_held(before, day, id.slot.period) is some(period) {
    stands == if after.dated.row(day.place(period).id()) is none { was } else { some(:clash) }
  }

  claim if period_held(after, day, id.slot.period) is some(period) {
    was == if before.dated.row(day.place(period).id()) is none { stands } else { some(:clash) }
  }

  claim stands == was or has_a_period(before, id) or has_a_period(after, id)

  prove every usual: Period {
    wanted_period(before, day, usual) == wanted_period(after, day, usual)
  }

  prove every period: Period {
    key = day.place(period).id()
    if (before.dated.row(key) is none) == (after.dated.row(key) is none) {
      keeper(before, day, period) == keeper(after, day, period)
    }
  }
}
