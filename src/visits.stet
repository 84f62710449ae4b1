// Giving a visit a new date. A visit isn't saved as such: it's all of one person's dated
// reservations that have the same title, room and date.
import calls { Seen }
import time { Date }
import server/backend { Now, Tx, User }
import ../share/terms { Period, Periods, Place, Title, max_periods }
import ./access
import ./account
import ./book
import ./clashes
import ./dated
import ./notices
import ./state { Dated, State }

// `place` is the reservation that its holder opened, and `periods` includes that one's.
pub data Visit { place: Place, title: Title, periods: List<Period> }

// This is none unless the place has a reservation whose date this person may change.
export query at(user: User, db: State, place: Place) -> Visit? {
  label = try access.dated_label(db, user, place)
  if not label.is_mine or label.event_id is not none { return none }
  visit_of(db, place, try db.dated.get(place.id()))
}

pub type Offer = refused(Text) | free(List<Period>)

// The periods of `date` that a visit at this place could have.
export query offer(_: User, db: State, now: Now, place: Place, date: Date) -> Offer {
  school = access.school(db)
  local = school.local_time(now)
  if date == place.date { return :refused(same_date) }
  if not school.calendar.is_school_day(date) { return :refused("There's no school that day.") }
  if date < local.date { return :refused("That day has passed.") }
  free = school.periods().filter(period => {
    book.is_free(db, Place { date, room: place.room, period })
      and not school.is_over(date, period, local)
  })

  if free.is_empty() {
    return :refused("The {place.room.name} has no free period left that day.")
  }

  :free(free)
}

const same_date = "It's on that date already. Choose another day."

// The visit then has just these periods of this date.
export mutation change_date(
  edit db: State,
  edit tx: Tx,
  seen: Seen<Visit>,
  date: Date,
  periods: Periods,
) {
  place = seen.value.place
  saved = access.dated(db, tx, place, :change)
  visit = visit_of(db, place, saved)
  seen.check_unchanged(visit)
  if date == place.date { fail calls.invalid(same_date) }

  before = copy db
  dated.reserve_each(edit db, date, place.room, periods, saved, tx.now)
  give_up(edit db, visit)
  now = access.school(db).local_time(tx.now)
  ended = clashes.ended_in_time(before, db, now, "Change the date")
  deed = notices.redated(saved, date, account.name_of(db, tx.user_id))
  notices.send_news(edit db, edit tx, before, deed, ended, ended_heading: deed.heading)
}

// A visit that has passed may have a period that the day has lost since.
fn visit_of(db: State, place: Place, saved: Dated) -> Visit {
  periods = List
    .filled_by(max_periods, i => Period(i + 1))
    .filter(period => db.dated.get(Place { ..place, period }.id()) == saved)
  Visit { place, title: saved.title, periods }
}

fn give_up(edit db: State, visit: Visit) {
  for period in visit.periods { db.dated.remove(Place { ..visit.place, period }.id()) }
}
