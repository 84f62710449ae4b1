// Which periods an event takes and gives up. Nothing here tells anyone, so a preview can do it to
// a copy of the book.
import calls
import time { Date }
import zone { LocalTime }
import ../share/terms { LessonId, Place, PlaceId, Span }
import ../share/wording
import ./access
import ./account
import ./book { RoomDay }
import ./school { School }
import ./state { Dated, Event, State }

// Saves the event. Of the periods that haven't ended, it then has just those of its plan.
pub fn put(edit db: State, id: Text, event: Event, local: LocalTime) {
  claim succeeds == can_be_had(old db, id, event.plan.span, local)
  claim if succeeds { is_replanned(old db, db, id, event, local) }

  places = checked_places(db, id, event.plan.span, local)
  give_up(edit db, id, local)

  // What it still holds has ended, and only takes the new title.
  row = row_for(id, event)
  put_each(edit db, held_by(db, id), row)
  put_each(edit db, places, row)
  db.events.put(id, event)
}

pub fn row_for(id: Text, event: Event) -> Dated {
  Dated { holder_id: event.holder_id, title: event.plan.title, event_id: id }
}

pub fn remove(edit db: State, id: Text, local: LocalTime) {
  claim succeeds == ((old db).school is not none)
  claim if succeeds { is_replanned(old db, db, id, none, local) }

  give_up(edit db, id, local)
  db.events.remove(id)
}

pub fn put_each(edit db: State, keys: [PlaceId], row: Dated) {
  claim every key: PlaceId {
    db.dated.row(key) == if keys.has(key) { some(row) } else { (old db).dated.row(key) }
  }

  for done, next in keys {
    invariant every key: PlaceId {
      db.dated.row(key) == if keys[..done].has(key) { some(row) } else { (old db).dated.row(key) }
    }

    db.dated.put(next, row)
  }
}

fn give_up(edit db: State, id: Text, local: LocalTime) {
  claim if succeeds and db.school is some(saved) {
    every key: PlaceId {
      was = (old db).dated.row(key)
      db.dated.row(key)
        == if was?.event_id == id and not saved.is_over(key.0, key.2, local) { none } else { was }
    }
  }

  school = access.school(db)
  keys = held_by(db, id).filter(((date, _, period)) => not school.is_over(date, period, local))
  remove_each(edit db, keys)
}

pub fn remove_each(edit db: State, keys: [PlaceId]) {
  claim every key: PlaceId {
    db.dated.row(key) == if keys.has(key) { none } else { (old db).dated.row(key) }
  }

  for done, next in keys {
    invariant every key: PlaceId {
      db.dated.row(key) == if keys[..done].has(key) { none } else { (old db).dated.row(key) }
    }

    db.dated.remove(next)
  }
}

fn held_by(db: State, id: Text) -> List<PlaceId> {
  claim every key: PlaceId { result.has(key) == (db.dated.row(key)?.event_id == id) }

  db.dated.all().keys().filter(key => db.dated.get(key)?.event_id == id)
}

// The places that this event would have from now on. It fails if the event can't have them.
pub fn checked_places(db: State, id: Text, span: Span, local: LocalTime) -> List<PlaceId> {
  claim succeeds == can_be_had(db, id, span, local)
  claim if succeeds and db.school is some(saved) {
    every key: PlaceId { result.has(key) == would_take(saved, span, local, key) }
  }

  school = access.school(db)
  check_dates_and_periods(school, span)
  places = places_listed(school, span, local)
  if not places.any(((date, _, _)) => school.calendar.is_school_day(date)) {
    fail calls.invalid("An event needs a period that's still to come on a school day.")
  }

  if first_obstacle(db, id, places) is some(other) {
    fail calls.invalid("{other.name} already has {other.place}.")
  }

  places
}

fn check_dates_and_periods(school: School, span: Span) {
  Span { first, last, periods, .. } = span
  if last < first {
    fail calls.invalid("The last day can't be before the first.")
  }

  if first < school.calendar.first_day or last > school.calendar.last_day {
    fail calls.invalid("An event has to be within the school year.")
  }

  if periods.is_empty() { fail calls.invalid("Choose at least one period.") }
  if periods.first_where(period => period > school.bells.size) is some(period) {
    fail calls.invalid("The school has no period {period}.")
  }
}

// These include the closed days' periods, since such a day may be reopened.
pub fn places_listed(school: School, span: Span, local: LocalTime) -> List<PlaceId> {
  claim every key: PlaceId { result.has(key) == would_take(school, span, local, key) }

  weekdays(span).flat_map(date => places_on(school, span, local, date))
}

fn weekdays(span: Span) -> List<Date> {
  claim every date: Date {
    result.has(date) == (span.first <= date <= span.last and date.weekday() <= 5)
  }

  span.first.through(span.last).filter(date => date.weekday() <= 5)
}

fn places_on(school: School, span: Span, local: LocalTime, date: Date) -> List<PlaceId> {
  claim every key: PlaceId {
    result.has(key)
      == (key.0 == date
        and key.1 == span.room.name
        and span.periods.has(key.2)
        and not school.is_over(date, key.2, local))
  }

  school.periods()
    .filter(period => span.periods.has(period) and not school.is_over(date, period, local))
    .map(period => Place { date, room: span.room, period }.id())
}

// What's in an event's way and where, in the words of a refusal.
pub data Obstacle { name: Text, place: Text }

// The first of these places that a dated reservation or another event has.
pub fn first_obstacle(db: State, id: Text, places: [PlaceId]) -> Obstacle? {
  claim (result is none) == every key in places { is_open_to(db, id, key) }

  for key in places {
    if db.dated.get(key) is some(other) and other.event_id != id {
      (date, room, period) = key
      return Obstacle {
        name: "{other.title} ({account.name_of(db, other.holder_id)})",
        place: "the {room} on {wording.short_date(date)}, in period {period}",
      }
    }
  }

  none
}

// The lessons that are moved or skipped, and whose usual periods an event has just left free.
pub fn free_to_return(before: State, after: State, today: Date) -> List<LessonId> {
  after.moves.all().keys().filter_map(LessonId.with_move_id).filter(id => {
    usual = RoomDay.of_lesson(id).place(id.slot.period)
    id.date >= today
      and before.dated.has(usual.id())
      and not after.dated.has(usual.id())
      and not book.is_set_aside(after, id.move_id())
      and book.keeper(after, RoomDay.of_lesson(id), usual.period) is none
  })
}

// ## What's proved

// An event takes its periods on every weekday of its dates, apart from those that have ended.
pub spec fn would_take(school: School, span: Span, local: LocalTime, key: PlaceId) -> Bool {
  (date, room, period) = key
  span.first <= date <= span.last
    and date.weekday() <= 5
    and room == span.room.name
    and span.periods.has(period)
    and school.bells.get(period - 1) is some(bell)
    and (local.date < date or (local.date == date and local.time < bell.ends))
}

spec fn suits_the_school(school: School, span: Span, local: LocalTime) -> Bool {
  has_a_school_day = any key: PlaceId {
    would_take(school, span, local, key) and school.calendar.is_school_day(key.0)
  }

  has_a_school_day
    and school.calendar.first_day <= span.first
    and span.last <= school.calendar.last_day
    and every period in span.periods { period <= school.bells.size }
}

pub spec fn is_open_to(db: State, id: Text, key: PlaceId) -> Bool {
  db.dated.row(key) is none or db.dated.row(key)?.event_id == id
}

pub spec fn can_be_had(db: State, id: Text, span: Span, local: LocalTime) -> Bool {
  db.school is some(school) and suits_the_school(school, span, local) and every key: PlaceId {
    if would_take(school, span, local, key) { is_open_to(db, id, key) }
  }
}

// The event has the periods that it would take, those of its own that have ended, and no others.
// Every other reservation, event and move is as it was. `event` is none if it's been canceled.
pub spec fn is_replanned(
  before: State,
  after: State,
  id: Text,
  event: Event?,
  local: LocalTime,
) -> Bool {
  has_its_periods = before.school is some(school) and every key: PlaceId {
    was = before.dated.row(key)
    is_kept = was?.event_id == id and school.is_over(key.0, key.2, local)
    if event is some(wanted) and (is_kept or would_take(school, wanted.plan.span, local, key)) {
      is_open_to(before, id, key)
        and after.dated.row(key)
          == Dated { holder_id: wanted.holder_id, title: wanted.plan.title, event_id: id }
    } else {
      after.dated.row(key) == if was?.event_id == id and not is_kept { none } else { was }
    }
  }

  has_its_periods
    and after.events.row(id) == event
    and after.events.differs_only_at(before.events, id)
    and identical(after.school, before.school)
    and identical(after.rotating, before.rotating)
    and identical(after.moves, before.moves)
}

// The harm would be an event that's booked by mistake, and costs teachers their work.
pub proof fn an_event_that_is_taken_back_loses_nothing(
  start: State,
  booked: State,
  canceled: State,
  id: Text,
  event: Event,
  local: LocalTime,
  lesson: LessonId,
) {
  require every key: PlaceId { start.dated.row(key)?.event_id != id }  // No id is used twice.
  require is_replanned(start, booked, id, event, local)
    and is_replanned(booked, canceled, id, none, local)
  claim every key: PlaceId { canceled.dated.row(key) == start.dated.row(key) }
  claim book.standing(canceled, RoomDay.of_lesson(lesson), lesson.slot.period)
    == book.standing(start, RoomDay.of_lesson(lesson), lesson.slot.period)

  prove every key: PlaceId { canceled.dated.row(key) == start.dated.row(key) }

  book.a_lesson_follows_its_period(start, canceled, lesson)
}
