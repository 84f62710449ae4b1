// Which periods an event takes and gives up. Nothing here tells anyone, so a preview can do it to
// a copy of the book.
import calls
import zone { LocalTime }
import ../share/terms { Place, PlaceId, Span }
import ../share/wording
import ./access
import ./account
import ./school { School }
import ./state { Dated, Event, State }

// Saves the event. Of the periods that haven't ended, it then has just those of its plan.
pub fn put(edit db: State, id: Text, event: Event, now: LocalTime) {
  places = checked_places(db, id, event.plan.span, now)
  give_up(edit db, id, now)

  // What it still holds has ended, and only takes the new title.
  row = Dated { holder_id: event.holder_id, title: event.plan.title, event_id: id }
  for key in held_by(db, id) + places.map(place => place.id()) { db.dated.put(key, row) }
  db.events.put(id, event)
}

pub fn remove(edit db: State, id: Text, now: LocalTime) {
  give_up(edit db, id, now)
  db.events.remove(id)
}

fn give_up(edit db: State, id: Text, now: LocalTime) {
  school = access.school(db)
  for key in held_by(db, id) {
    (date, _, period) = key
    if not school.is_over(date, period, now) { db.dated.remove(key) }
  }
}

fn held_by(db: State, id: Text) -> List<PlaceId> {
  db.dated.all().keys().filter(key => db.dated.get(key)?.event_id == id)
}

// The places that this event would have from now on. It fails if the event can't have them.
pub fn checked_places(db: State, id: Text, span: Span, now: LocalTime) -> List<Place> {
  places = places_to_take(access.school(db), span, now)
  check_nobody_else_has(db, id, places)
  places
}

// These include the closed days' periods, since such a day may be reopened.
fn places_to_take(school: School, span: Span, now: LocalTime) -> List<Place> {
  Span { room, first, last, periods } = span
  calendar = school.calendar
  if last < first {
    fail calls.invalid("The last day can't be before the first.")
  }

  if first < calendar.first_day or last > calendar.last_day {
    fail calls.invalid("An event has to be within the school year.")
  }

  if periods.is_empty() { fail calls.invalid("Choose at least one period.") }
  if periods.first_where(period => period > school.bells.size) is some(period) {
    fail calls.invalid("The school has no period {period}.")
  }

  chosen = school.periods().filter(period => periods.has(period))
  places = calendar.session_dates(first, last)
    .flat_map(date => chosen.map(period => Place { date, room, period }))
    .filter(place => not school.is_over(place.date, place.period, now))
  if not places.any(place => calendar.is_school_day(place.date)) {
    fail calls.invalid("An event needs a period that's still to come on a school day.")
  }

  places
}

fn check_nobody_else_has(db: State, id: Text, places: [Place]) {
  for place in places {
    if db.dated.get(place.id()) is some(other) and other.event_id != id {
      holder = account.name_of(db, other.holder_id)
      fail calls.invalid(
        "{other.title} ({holder}) already has the {place.room.name} on {wording.short_date(place.date)}, in period {place.period}."
      )
    }
  }
}
