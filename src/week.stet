// One room's week, with the rotation laid over the real dates.
import time { Date }
import zone { LocalTime }
import server/backend { Now, User }
import ../share/terms { Bell, Day, Label, Period, Place, Room }
import ./access
import ./book { RoomDay }
import ./free_periods { Offer }
import ./lessons { Lesson }
import ./state { State }

pub data Cell {
  key place: Place,
  dated: Label?,
  lesson: Lesson?,  // the lesson that has the room, which may have been moved here
  absent: Lesson?,  // the lesson that's usually here, if it clashes or was moved or skipped
  is_over: Bool,
}

// `offers` has the periods that whoever is asking could reserve.
pub data Column { day: Day, cells: List<Cell>, offers: List<Offer> }

// `previous` and `next` are dates in the neighboring weeks, if the book goes that far.
pub data Week {
  today: Day,
  monday: Date,
  friday: Date,
  bells: List<Bell>,
  columns: List<Column>,
  previous: Date?,
  next: Date?,
}

// Without a date, this gives the week that's under way, or on a weekend the one that's coming.
// It stops at the year's last week.
export query around(user: User, db: State, now: Now, room: Room, date: Date?) -> Week {
  school = access.school(db)
  calendar = school.calendar
  local = school.local_time(now)
  (first, last) = span(db, local.date)
  usual = min(max(local.date, calendar.first_day), last_weekday(calendar.last_day))
  wanted = min(max(date else usual, first), last)
  monday = days_after(wanted, 2).monday()
  weekdays = List.filled_by(5, i => days_after(monday, i))
  columns = weekdays.map(day => column(db, user, local, day, room))
  Week {
    today: calendar.day(local.date),
    monday,
    friday: days_after(monday, 4),
    bells: school.bells,
    columns,
    previous: if days_after(monday, -3) >= first { days_after(monday, -3) } else { none },
    next: if days_after(monday, 7) <= last { days_after(monday, 7) } else { none },
  }
}

// The first and last dates that can be looked at. A change to the school year can leave a
// reservation outside it, and its week is where it's canceled.
fn span(db: State, today: Date) -> (Date, Date) {
  calendar = access.school(db).calendar
  var first = calendar.first_day, last = last_weekday(calendar.last_day)
  for (date, _, _) in db.dated.all().keys() {
    if date >= today { (first, last) = (min(first, date), max(last, date)) }
  }

  (first, last)
}

// A weekend counts with the week that follows, so a year that ends on one is taken to end on
// Friday.
fn last_weekday(through: Date) -> Date { min(through, days_after(through.monday(), 4)) }

fn days_after(date: Date, days: Int) -> Date { date.plus_days(days) else date }

fn column(db: State, user: User, local: LocalTime, date: Date, room: Room) -> Column {
  school = access.school(db)
  open_day = RoomDay.on(school.calendar, date, room)
  cells = school.periods().map(period => {
    place = Place { date, room, period }
    Cell {
      place,
      dated: access.dated_label(db, user, place),
      lesson: if open_day is some(day) { lesson_in(db, user, local, day, period) } else { none },
      absent: if open_day is some(day) { absent_from(db, user, local, day, period) } else { none },
      is_over: school.is_over(date, period, local),
    }
  })

  offers = if open_day is some(day) { free_periods.offers(db, user.id, local, day) } else { [] }
  Column { day: school.calendar.day(date), cells, offers }
}

fn lesson_in(db: State, user: User, local: LocalTime, day: RoomDay, period: Period) -> Lesson? {
  some(:lesson(usual)) = book.keeper(db, day, period) else return none
  lessons.describe(db, user, local, day, usual)
}

fn absent_from(db: State, user: User, local: LocalTime, day: RoomDay, period: Period) -> Lesson? {
  if book.period_held(db, day, period) == period { return none }
  lessons.describe(db, user, local, day, period)
}
