// Which periods an event takes and gives up. Nothing here tells anyone, so a preview can do it to
// a copy of the book.
import calls
import time { Date }
import zone { LocalTime }
import ../share/terms { LessonId, Place, PlaceId, Span }
import ../share/wording
import ./access
import ./account
import ./book { RoomDay }
import ./school { School }
import ./state { Dated, Event, State }

// Saves the event. Of the periods that haven't ended, it then has just those of its plan.
pub fn put(edit db: State, id: Text, event: Event, now: LocalTime) {
  claim succeeds == can_be_had(old db, id, event.plan.span, now)
  claim if succeeds { is_replanned(old db, db, id, event, now) }

  places = checked_places(db, id, event.plan.span, now)
  give_up(edit db, id, now)

  // What it still holds has ended, and only takes the new title.
  row = row_for(id, event)
  put_each(edit db, held_by(db, id), row)
  put_each(edit db, places, row)
  db.events.put(id, event)
}

fn row_for(id: Text, event: Event) -> Dated {
  Dated { holder_id: event.holder_id, title: event.plan.title, event_id: id }
}

pub fn remove(edit db: State, id: Text, now: LocalTime) {
  claim succeeds == ((old db).school is not none)
  claim if succeeds { is_replanned(old db, db, id, none, now) }

  give_up(edit db, id, now)
  db.events.remove(id)
}

fn put_each(edit db: State, keys: [PlaceId], row: Dated) {
  claim every key: PlaceId {
    db.dated.row(key) == if keys.has(key) { some(row) } else { (old db).dated.row(key) }
  }

  for done, next in keys {
    invariant every key: PlaceId {
      db.dated.row(key) == if keys[..done].has(key) { some(row) } else { (old db).dated.row(key) }
    }

    db.dated.put(next, row)
  }
}

fn give_up(edit db: State, id: Text, now: LocalTime) {
  claim if succeeds and db.school is some(saved) {
    every key: PlaceId {
      was = (old db).dated.row(key)
      db.dated.row(key)
        == if was?.event_id == id and not saved.is_over(key.0, key.2, now) { none } else { was }
    }
  }

  school = access.school(db)
  keys = held_by(db, id).filter(((date, _, period)) => not school.is_over(date, period, now))
  remove_each(edit db, keys)
}

fn remove_each(edit db: State, keys: [PlaceId]) {
  claim every key: PlaceId {
    db.dated.row(key) == if keys.has(key) { none } else { (old db).dated.row(key) }
  }

  for done, next in keys {
    invariant every key: PlaceId {
      db.dated.row(key) == if keys[..done].has(key) { none } else { (old db).dated.row(key) }
    }

    db.dated.remove(next)
  }
}

fn held_by(db: State, id: Text) -> List<PlaceId> {
  claim every key: PlaceId { result.has(key) == (db.dated.row(key)?.event_id == id) }

  db.dated.all().keys().filter(key => db.dated.get(key)?.event_id == id)
}

// The places that this event would have from now on. It fails if the event can't have them.
pub fn checked_places(db: State, id: Text, span: Span, now: LocalTime) -> List<PlaceId> {
  claim succeeds == can_be_had(db, id, span, now)
  claim if succeeds and db.school is some(saved) {
    every key: PlaceId { result.has(key) == would_take(saved, span, now, key) }
  }

  school = access.school(db)
  check_within_the_year(school, span)
  places = places_listed(school, span, now)
  if not places.any(((date, _, _)) => school.calendar.is_school_day(date)) {
    fail calls.invalid("An event needs a period that's still to come on a school day.")
  }

  if first_held_by_another(db, id, places) is some((key, other)) {
    fail calls.invalid("{name_of(db, other)} already has {place_name(key)}.")
  }

  places
}

fn check_within_the_year(school: School, span: Span) {
  Span { first, last, periods, .. } = span
  if last < first {
    fail calls.invalid("The last day can't be before the first.")
  }

  if first < school.calendar.first_day or last > school.calendar.last_day {
    fail calls.invalid("An event has to be within the school year.")
  }

  if periods.is_empty() { fail calls.invalid("Choose at least one period.") }
  if periods.first_where(period => period > school.bells.size) is some(period) {
    fail calls.invalid("The school has no period {period}.")
  }
}

// These include the closed days' periods, since such a day may be reopened.
fn places_listed(school: School, span: Span, now: LocalTime) -> List<PlaceId> {
  claim every key: PlaceId { result.has(key) == would_take(school, span, now, key) }

  weekdays(span).flat_map(date => places_on(school, span, now, date))
}

fn weekdays(span: Span) -> List<Date> {
  claim every date: Date {
    result.has(date) == (span.first <= date <= span.last and date.weekday() <= 5)
  }

  span.first.through(span.last).filter(date => date.weekday() <= 5)
}

fn places_on(school: School, span: Span, now: LocalTime, date: Date) -> List<PlaceId> {
  claim every key: PlaceId {
    result.has(key)
      == (key.0 == date
        and key.1 == span.room.name
        and span.periods.has(key.2)
        and not school.is_over(date, key.2, now))
  }

  school.periods()
    .filter(period => span.periods.has(period) and not school.is_over(date, period, now))
    .map(period => Place { date, room: span.room, period }.id())
}

fn first_held_by_another(db: State, id: Text, places: [PlaceId]) -> (PlaceId, Dated)? {
  claim (result is none) == every key in places { is_open_to(db, id, key) }

  for key in places {
    if db.dated.get(key) is some(other) and other.event_id != id { return (key, other) }
  }

  none
}

fn name_of(db: State, row: Dated) -> Text { "{row.title} ({account.name_of(db, row.holder_id)})" }

fn place_name(key: PlaceId) -> Text {
  (date, room, period) = key
  "the {room} on {wording.short_date(date)}, in period {period}"
}

// ## New period times, or a new time zone

// A period that had ended may be one that's still to come by this school's times. Of those that
// are, each event then has just the ones that it lists. It fails if an event can't have one.
pub fn retime(edit db: State, school: School, now: LocalTime) {
  claim identical(db, State { ..old db, dated: db.dated })
  claim if succeeds { is_retimed(old db, db, school, now) }
  claim if fails {
    any key: PlaceId { is_contested(old db, school, now, key) }
  }

  left_over = db.dated.all().keys().filter(key => is_left_over(db, school, now, key))
  remove_each(edit db, left_over)
  spec cleared = db
  ids = db.events.all().keys()
  for done, id in ids {
    invariant identical(db, State { ..old db, dated: db.dated })
    invariant every key: PlaceId {
      row = db.dated.row(key)
      row == cleared.dated.row(key)
        or (cleared.dated.row(key) is none and is_wanted_row(old db, school, now, key, row))
    }

    invariant every key: PlaceId {
      every earlier in ids[..done] {
        if wants(old db, earlier, school, now, key) { db.dated.row(key)?.event_id == earlier }
      }
    }

    take_listed(edit db, id, school, now)
  }
}

// Whether this period is still to come, and is held by an event that's canceled or doesn't list it.
fn is_left_over(db: State, school: School, now: LocalTime, key: PlaceId) -> Bool {
  claim result
    == (db.dated.row(key)?.event_id is some(id)
      and not school.is_over(key.0, key.2, now)
      and not wants(db, id, school, now, key))

  (date, room, period) = key
  id = db.dated.get(key)?.event_id else return false
  if school.is_over(date, period, now) { return false }
  span = db.events.get(id)?.plan.span else return true
  is_its_day = span.first <= date <= span.last and date.weekday() <= 5
  not (is_its_day and room == span.room.name and span.periods.has(period))
}

fn take_listed(edit db: State, id: Text, school: School, now: LocalTime) {
  claim identical(db, State { ..old db, dated: db.dated })
  claim succeeds == every key: PlaceId {
    if wants(old db, id, school, now, key) { is_open_to(old db, id, key) }
  }

  claim if succeeds and db.events.row(id) is some(saved) {
    every key: PlaceId {
      was = (old db).dated.row(key)
      is_taken = was is none and wants(old db, id, school, now, key)
      db.dated.row(key) == if is_taken { some(row_for(id, saved)) } else { was }
    }
  }

  event = db.events.get(id) else panic("the ids are those of saved events")
  places = places_listed(school, event.plan.span, now)
  if first_held_by_another(db, id, places) is some((key, other)) {
    fail calls.invalid(
      "With these times, {event.plan.title} and {name_of(db, other)} would both need {place_name(key)}."
    )
  }

  put_each(edit db, places.filter(key => not db.dated.has(key)), row_for(id, event))
}

// ## What's proved

// An event takes its periods on every weekday of its dates, apart from those that have ended.
spec fn would_take(school: School, span: Span, now: LocalTime, key: PlaceId) -> Bool {
  (date, room, period) = key
  span.first <= date <= span.last
    and date.weekday() <= 5
    and room == span.room.name
    and span.periods.has(period)
    and school.bells.get(period - 1) is some(bell)
    and (now.date < date or (now.date == date and now.time < bell.ends))
}

spec fn suits_the_year(school: School, span: Span, now: LocalTime) -> Bool {
  has_a_school_day = any key: PlaceId {
    would_take(school, span, now, key) and school.calendar.is_school_day(key.0)
  }

  has_a_school_day
    and school.calendar.first_day <= span.first
    and span.last <= school.calendar.last_day
    and every period in span.periods { period <= school.bells.size }
}

spec fn is_open_to(db: State, id: Text, key: PlaceId) -> Bool {
  db.dated.row(key) is none or db.dated.row(key)?.event_id == id
}

pub spec fn can_be_had(db: State, id: Text, span: Span, now: LocalTime) -> Bool {
  db.school is some(school) and suits_the_year(school, span, now) and every key: PlaceId {
    if would_take(school, span, now, key) { is_open_to(db, id, key) }
  }
}

// The event has the periods that it would take, those of its own that have ended, and no others.
// Every other reservation, event and move is as it was. `event` is none if it's been canceled.
pub spec fn is_replanned(
  before: State,
  after: State,
  id: Text,
  event: Event?,
  now: LocalTime,
) -> Bool {
  has_its_periods = before.school is some(school) and every key: PlaceId {
    was = before.dated.row(key)
    is_kept = was?.event_id == id and school.is_over(key.0, key.2, now)
    if event is some(wanted) and (is_kept or would_take(school, wanted.plan.span, now, key)) {
      is_open_to(before, id, key)
        and after.dated.row(key)
          == Dated { holder_id: wanted.holder_id, title: wanted.plan.title, event_id: id }
    } else {
      after.dated.row(key) == if was?.event_id == id and not is_kept { none } else { was }
    }
  }

  has_its_periods
    and after.events.row(id) == event
    and after.events.differs_only_at(before.events, id)
    and identical(after.school, before.school)
    and identical(after.rotating, before.rotating)
    and identical(after.moves, before.moves)
}

spec fn wants(db: State, id: Text, school: School, now: LocalTime, key: PlaceId) -> Bool {
  db.events.row(id) is some(event) and would_take(school, event.plan.span, now, key)
}

spec fn is_wanted_row(
  db: State,
  school: School,
  now: LocalTime,
  key: PlaceId,
  row: Dated?,
) -> Bool {
  row?.event_id is some(id)
    and db.events.row(id) is some(event)
    and would_take(school, event.plan.span, now, key)
    and row == Dated { holder_id: event.holder_id, title: event.plan.title, event_id: id }
}

// An event wants this period, and a dated reservation has it or another event wants it too.
pub spec fn is_contested(db: State, school: School, now: LocalTime, key: PlaceId) -> Bool {
  any id: Text {
    wants(db, id, school, now, key)
      and (book.is_ordinary_dated(db, key)
        or any other: Text { other != id and wants(db, other, school, now, key) })
  }
}

// Each event has every period that it wants. Any other that's still to come is no event's, and the
// rest are as they were.
pub spec fn is_retimed(before: State, after: State, school: School, now: LocalTime) -> Bool {
  every key: PlaceId {
    (was, row) = (before.dated.row(key), after.dated.row(key))
    is_fixed = school.is_over(key.0, key.2, now) or book.is_ordinary_dated(before, key)
    (row == was or (not is_fixed and (row is none or is_wanted_row(before, school, now, key, row))))
      and (school.is_over(key.0, key.2, now)
        or every id: Text { (row?.event_id == id) == wants(before, id, school, now, key) })
  }
}

// The harm would be an event that's booked by mistake, and costs teachers their work.
pub proof fn an_event_that_is_taken_back_loses_nothing(
  start: State,
  booked: State,
  canceled: State,
  id: Text,
  event: Event,
  now: LocalTime,
  lesson: LessonId,
) {
  require every key: PlaceId { start.dated.row(key)?.event_id != id }  // No id is used twice.
  require is_replanned(start, booked, id, event, now)
    and is_replanned(booked, canceled, id, none, now)
  claim every key: PlaceId { canceled.dated.row(key) == start.dated.row(key) }
  claim book.standing(canceled, RoomDay.of_lesson(lesson), lesson.slot.period)
    == book.standing(start, RoomDay.of_lesson(lesson), lesson.slot.period)

  prove every key: PlaceId { canceled.dated.row(key) == start.dated.row(key) }

  book.a_lesson_follows_its_period(start, canceled, lesson)
}
