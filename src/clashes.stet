// The clashes that are still to come, across both rooms and the rest of the year.
import calls
import time { Date }
import zone { LocalTime }
import server/backend { Now, User }
import ../share/terms { LessonId, Period, Room, Standing }
import ./access
import ./book { RoomDay, has_a_period, is_clash, standing_under }
import ./book_rules {
  is_sound, loses_its_room, period_regained, regains_its_room, settles_no_clash_too_late,
}
import ./calendar { Calendar }
import ./lessons { Lesson }
import ./state { State }

// Which lessons to list. One that clashes, or was moved or skipped, is unusual.
type Choice = clashing | unusual

table Choice.has(self, standing: Standing?) -> Bool {
  _        | some(:clash)                      => true
  :unusual | some(:moved(_)) or some(:skipped) => true
  _        | _                                 => false
}

// The lessons from `since` on that have lost their room, in the order of their dates. The calendar
// may be one that the secretary is only considering.
pub fn unsettled(db: State, calendar: Calendar, since: Date) -> List<LessonId> {
  claim if succeeds {
    every id in result { is_clash(db, calendar, id) }
  }

  claim if succeeds and is_sound(db) {
    every id: LessonId {
      result.has(id) == (id.date >= since and is_clash(db, calendar, id))
    }
  }

  find(db, calendar, since, :clashing)
}

// The lessons from `since` on that clashed, and have a period now. If the calendar has changed,
// some may have left their dates.
pub fn ended(before: State, after: State, since: Date) -> List<LessonId> {
  claim succeeds == (before.school is not none)
  claim if succeeds and is_sound(before) and book_rules.keeps_the_calendar(before, after) {
    every id: LessonId {
      result.has(id) == (id.date >= since and period_regained(before, after, id) is not none)
    }
  }

  claim if succeeds and is_sound(before) {
    every id: LessonId {
      if book_rules.stays_on_its_date(before, after, id) {
        result.has(id) == (id.date >= since and regains_its_room(before, after, id))
      }
    }
  }

  unsettled(before, access.school(before).calendar, since).filter(id => has_a_period(after, id))
}

// The same for one room on one day, which is all that a move can affect.
pub fn ended_in(before: State, after: State, day: RoomDay) -> List<LessonId> {
  claim succeeds == (before.school is not none)
  claim if succeeds
      and is_sound(before)
      and identical(after.school, before.school)
      and before.school?.calendar.cycle_day(day.date) == day.cycle_day {
    every id: LessonId {
      result.has(id)
        == (RoomDay.of_lesson(id) == day and period_regained(before, after, id) is not none)
    }
  }

  find_in(before, day, access.school(before).periods(), :clashing)
    .filter(id => has_a_period(after, id))
}

// The lessons from `since` on that had a period, and clash now. If the calendar has changed, some
// may only just have come to their dates.
pub fn begun(before: State, after: State, since: Date) -> List<LessonId> {
  claim succeeds == (after.school is not none)
  claim if succeeds and is_sound(after) {
    every id: LessonId {
      if identical(after.school, before.school) or book_rules.stays_on_its_date(before, after, id) {
        result.has(id) == (id.date >= since and loses_its_room(before, after, id))
      }
    }
  }

  unsettled(after, access.school(after).calendar, since).filter(id => has_a_period(before, id))
}

// Returns the clashes that a cancellation or a visit's new date ends. It's refused if it hands a
// lesson a period that has ended. The lesson would count as taught, so its teacher could no longer
// give it a later one. `act` is what the refusal tells them to do later, such as "Cancel it".
pub fn ended_in_time(before: State, after: State, local: LocalTime, act: Str) -> List<LessonId> {
  claim if fails
      and is_sound(before)
      and before.school is some(saved)
      and identical(after.school, before.school) {
    any id: LessonId {
      id.date >= local.date
        and is_clash(before, saved.calendar, id)
        and book.period_held(after, RoomDay.of_lesson(id), id.slot.period) is some(period)
        and saved.is_over(id.date, period, local)
    }
  }

  claim if succeeds and is_sound(before) and identical(after.school, before.school) {
    settles_no_clash_too_late(before, after, local)
  }

  claim if succeeds and is_sound(before) and identical(after.school, before.school) {
    every id: LessonId {
      result.has(id) == (id.date >= local.date and period_regained(before, after, id) is not none)
    }
  }

  school = access.school(before)
  ids = ended(before, after, local.date)
  for id in ids {
    period = book.period_held(after, RoomDay.of_lesson(id), id.slot.period) else continue
    if school.is_over(id.date, period, local) {
      lesson = after.rotating.get(id.slot.id()) else panic("a lesson has a reservation")
      fail calls.invalid(
        "{lesson.title} lost its period to this today. {act} tomorrow, or once that lesson is moved or skipped."
      )
    }
  }

  ids
}

fn find(db: State, calendar: Calendar, since: Date, choice: Choice) -> List<LessonId> {
  claim if db.school is not none { succeeds }
  claim if succeeds {
    every id in result { choice.has(standing_under(db, calendar, id)) }
  }

  claim if succeeds and is_sound(db) {
    every id: LessonId {
      result.has(id) == (id.date >= since and choice.has(standing_under(db, calendar, id)))
    }
  }

  periods = access.school(db).periods()
  dates = calendar.session_dates(since, calendar.last_day)
  prove every id: LessonId {
    if is_sound(db) and id.date >= since and standing_under(db, calendar, id) is not none {
      dates.has(id.date) and periods.has(id.slot.period)
    }
  }

  dates.flat_map(date => find_on(db, calendar, date, periods, choice))
}

fn find_on(
  db: State,
  calendar: Calendar,
  date: Date,
  periods: [Period],
  choice: Choice,
) -> List<LessonId> {
  claim every id: LessonId {
    result.has(id)
      == (id.date == date
        and periods.has(id.slot.period)
        and choice.has(standing_under(db, calendar, id)))
  }

  // Rotating reservations can't get in each other's way, so most dates need no closer look.
  if db.dated.count_under(date) == 0 and db.moves.count_under(date) == 0 { return [] }
  cycle_day = calendar.cycle_day(date) else return []
  Room.all.flat_map(room => find_in(db, RoomDay { date, cycle_day, room }, periods, choice))
}

fn find_in(db: State, day: RoomDay, periods: [Period], choice: Choice) -> List<LessonId> {
  claim every id: LessonId {
    result.has(id)
      == (RoomDay.of_lesson(id) == day
        and periods.has(id.slot.period)
        and choice.has(book.standing(db, day, id.slot.period)))
  }

  periods
    .filter(usual => choice.has(book.standing(db, day, usual)))
    .map(usual => day.lesson_id(usual))
}

pub fn describe_all(db: State, user: User, local: LocalTime, ids: [LessonId]) -> List<Lesson> {
  claim if db.school is not none { succeeds }
  claim if succeeds {
    every lesson in result {
      ids.has(lesson.id)
        and book.standing(db, RoomDay.of_lesson(lesson.id), lesson.id.slot.period)
          == lesson.standing
    }
  }

  claim if succeeds {
    every id in ids {
      book.standing(db, RoomDay.of_lesson(id), id.slot.period) is none
        or result.any(lesson => lesson.id == id)
    }
  }

  claim if succeeds {
    every lesson in result { lessons.offers_a_way_out(db, user, local, lesson) }
  }

  ids.filter_map(id => lessons.describe(db, user, local, RoomDay.of_lesson(id), id.slot.period))
}

// `is_new` means that the latest change to the calendar caused it.
pub data Clash { lesson: Lesson, is_new: Bool }

pub data Report { latest_change: Text?, clashes: List<Clash> }

// A clash stays listed once its lesson is moved or skipped, so the secretary can see who has acted.
export query report(user: User, db: State, now: Now) -> Report {
  claim succeeds == (db.school is not none)

  // No lesson loses its room without being listed, until its day has passed at the school.
  claim if succeeds and is_sound(db) and db.school is some(saved) {
    every id: LessonId {
      if id.date >= saved.local_time(now).date and is_clash(db, saved.calendar, id) {
        result.clashes.any(it => it.lesson.id == id)
      }
    }
  }

  claim if succeeds and is_sound(db) and db.school is some(saved) {
    every it in result.clashes {
      it.lesson.id.date >= saved.local_time(now).date
        and standing_under(db, saved.calendar, it.lesson.id) == it.lesson.standing
        and it.is_new == (db.latest_change is some(change) and change.new_clashes.has(it.lesson.id))
    }
  }

  school = access.school(db)
  local = school.local_time(now)
  ids = find(db, school.calendar, local.date, :unusual)
  listed = describe_all(db, user, local, ids)
    .filter(lesson => lesson.standing is :clash or lesson.rival is not none)
  prove if is_sound(db) {
    every id: LessonId {
      if id.date >= local.date and is_clash(db, school.calendar, id) {
        listed.any(lesson => lesson.id == id)
      }
    }
  }

  prove if is_sound(db) {
    every lesson in listed {
      lesson.id.date >= local.date
        and standing_under(db, school.calendar, lesson.id) == lesson.standing
    }
  }

  new_ids = db.latest_change?.new_clashes else []
  Report {
    latest_change: db.latest_change?.summary,
    clashes: listed.map(lesson => Clash { lesson, is_new: new_ids.has(lesson.id) }),
  }
}
