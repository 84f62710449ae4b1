// The clashes that are still to come, across both rooms and the rest of the year.
import time { Date }
import zone { LocalTime }
import server/backend { Now, User }
import ../share/terms { LessonId, Room, Standing }
import ./access
import ./book { RoomDay }
import ./calendar { Calendar }
import ./lessons { Lesson }
import ./state { State }

// The lessons from `since` on that clash, or were moved or skipped, in the order of their dates.
// The calendar may be one that the secretary is only considering.
pub fn unusual_lessons(db: State, calendar: Calendar, since: Date) -> List<(LessonId, Standing)> {
  var found = List<(LessonId, Standing)>()
  periods = access.school(db).periods()
  for date in calendar.session_dates(since, calendar.last_day) {
    // Rotating reservations can't get in each other's way, so most dates need no closer look.
    if db.dated.count_under(date) == 0 and db.moves.count_under(date) == 0 { continue }
    for room in Room.all {
      day = RoomDay.on(calendar, date, room) else continue
      for usual in periods {
        standing = book.standing(db, day, usual) else continue
        if standing is not :as_usual { found.push((day.lesson_id(usual), standing)) }
      }
    }
  }

  found
}

pub fn unsettled(db: State, calendar: Calendar, since: Date) -> List<LessonId> {
  unusual_lessons(db, calendar, since).filter(it => it.1 is :clash).map(it => it.0)
}

pub fn describe_all(db: State, user: User, now: LocalTime, ids: [LessonId]) -> List<Lesson> {
  ids.filter_map(id => lessons.describe(db, user, now, RoomDay.of_lesson(id), id.slot.period))
}

// `is_new` means that the latest change to the calendar caused it.
pub data Clash { lesson: Lesson, is_new: Bool }

pub data Report { latest_change: Text?, clashes: List<Clash> }

// A clash stays listed once its lesson is moved or skipped, so the secretary can see who has acted.
export query report(user: User, db: State, now: Now) -> Report {
  school = access.school(db)
  local = school.local_time(now)
  ids = unusual_lessons(db, school.calendar, local.date).map(it => it.0)
  new_ids = db.latest_change?.new_clashes else []
  Report {
    latest_change: db.latest_change?.summary,
    clashes: describe_all(db, user, local, ids)
      .filter(lesson => lesson.standing is :clash or lesson.rival is not none)
      .map(lesson => Clash { lesson, is_new: new_ids.has(lesson.id) }),
  }
}
