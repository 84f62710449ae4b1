// The periods of a day that can still be had, whether for a moved lesson, a dated reservation or a
// visit's new date. Each public function is proved to agree with `book.is_available`.
import calls
import zone { LocalTime }
import ../share/terms { Bell, LessonId, Period, Place, Room, Title }
import ./access
import ./book { RoomDay }
import ./school { School }
import ./state { State }

// A free period that someone can take. `busy_with` is what they have in the other room then.
pub data Offer { key period: Period, bell: Bell, busy_with: Title? }

pub fn offers(db: State, taker_id: Str, local: LocalTime, day: RoomDay) -> List<Offer> {
  claim if succeeds
      and db.school is some(saved)
      and saved.calendar.cycle_day(day.date) == day.cycle_day {
    every period: Period {
      result.any(offer => offer.period == period) == book.is_available(db, day.place(period), local)
    }
  }

  school = access.school(db)
  school.periods()
    .filter(period => is_offered(db, school, local, day, period))
    .map(period => Offer {
      period,
      bell: school.bells[period - 1],
      busy_with: busy_with(db, taker_id, day, period),
    })
}

// Whether a lesson would be offered no period.
pub fn is_stuck(db: State, school: School, local: LocalTime, id: LessonId) -> Bool {
  claim if db.school is some(saved)
      and identical(saved, school)
      and school.calendar.cycle_day(id.date) == id.slot.cycle_day {
    result == every period: Period {
      not book.is_available(db, RoomDay.of_lesson(id).place(period), local)
    }
  }

  not school.periods().any(period => is_offered(db, school, local, RoomDay.of_lesson(id), period))
}

fn is_offered(db: State, school: School, local: LocalTime, day: RoomDay, period: Period) -> Bool {
  book.keeper(db, day, period) is none and not school.is_over(day.date, period, local)
}

fn busy_with(db: State, taker_id: Str, day: RoomDay, period: Period) -> Title? {
  for room in Room.all {
    there = RoomDay { ..day, room }
    match book.keeper(db, there, period) {
      some(:dated) => if db.dated.get(there.place(period).id()) is some(saved)
          and saved.holder_id == taker_id {
        return saved.title
      }
      some(:lesson(usual)) => if book.lesson(db, there, usual) is some(lesson)
          and lesson.holder_id == taker_id {
        return lesson.title
      }
      none => {}
    }
  }

  none
}

// Fails with the reason unless this place can be had.
pub fn check_available(db: State, place: Place, now: Moment) {
  claim if succeeds { book.is_free(db, place) }
  claim succeeds
    == (db.school is some(saved) and book.is_available(db, place, saved.local_time(now)))

  school = access.school(db)
  if not school.calendar.is_school_day(place.date) {
    fail calls.invalid("There's no school that day.")
  }

  if place.period > school.bells.size {
    fail calls.invalid("The school has no period {place.period}.")
  }

  if school.is_over(place.date, place.period, school.local_time(now)) {
    fail calls.invalid("Period {place.period} of that day is already over.")
  }

  if not book.is_free(db, place) {
    fail calls.invalid("The {place.room.name} is already taken in period {place.period} that day.")
  }
}
