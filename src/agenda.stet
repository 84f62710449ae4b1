// One person's part of the book: their clashes, what they have next, and all that they hold.
import time { Date }
import zone { LocalTime }
import server/backend { Now, User }
import ../share/terms {
  Bell, CycleDay, Label, LessonId, Period, Place, Plan, Room, Slot, Standing, Title,
}
import ./access
import ./book { RoomDay, is_clash }
import ./book_rules { is_sound }
import ./calendar { Calendar }
import ./clashes
import ./event_list
import ./lessons { Lesson }
import ./rotation
import ./state { State }

// `standing` is none for a dated reservation or an event. A moved lesson's `place` is the one that
// it was moved to.
pub data Entry { place: Place, bell: Bell, title: Title, standing: Standing?, is_event: Bool }
pub data AgendaDay { key date: Date, cycle_day: CycleDay, entries: List<Entry> }
pub data FixedDate { key place: Place, title: Title, has_school: Bool }
pub data OwnEvent { key id: Text, plan: Plan, has_school: Bool }

pub data Agenda {
  clashes: List<Lesson>,
  days: List<AgendaDay>,  // one turn of the cycle, without the days on which they have nothing
  rotating: List<rotation.Reservation>,
  dated: List<FixedDate>,
  events: List<OwnEvent>,
}

export query mine(user: User, db: State, now: Now) -> Agenda {
  claim succeeds == (db.school is not none)

  // A teacher is shown each of their own clashes, and no one else's.
  claim if succeeds and is_sound(db) and db.school is some(saved) {
    every id: LessonId {
      result.clashes.any(lesson => lesson.id == id)
        == (id.date >= saved.local_time(now).date and is_own_clash(db, saved.calendar, user, id))
    }
  }

  // With each, they're offered just the periods that can be had in that room on that date.
  claim if succeeds and is_sound(db) and db.school is some(saved) {
    every lesson in result.clashes {
      lesson.may_move and every period: Period {
        lesson.offers.any(offer => offer.period == period) == book.is_available(
          db,
          RoomDay.of_lesson(lesson.id).place(period),
          saved.local_time(now),
        )
      }
    }
  }

  local = access.school(db).local_time(now)
  Agenda {
    clashes: clashes.describe_all(db, user, local, own_clashes(db, user, local.date)),
    days: next_turn(db, user, local.date),
    rotating: own_rotating(db, user),
    dated: own_dated(db, user, local.date),
    events: own_events(db, user, local),
  }
}

// The frame shows this on every screen, even before the school is set up.
export query clash_count(user: User, db: State, now: Now) -> Int {
  school = db.school else return 0
  own_clashes(db, user, school.local_time(now).date).size
}

spec fn is_own_clash(db: State, calendar: Calendar, user: User, id: LessonId) -> Bool {
  is_clash(db, calendar, id) and db.rotating.row(id.slot.id())?.holder_id == user.id
}

fn own_clashes(db: State, user: User, today: Date) -> List<LessonId> {
  claim if succeeds and is_sound(db) and db.school is some(saved) {
    every id: LessonId {
      result.has(id) == (id.date >= today and is_own_clash(db, saved.calendar, user, id))
    }
  }

  clashes.unsettled(db, access.school(db).calendar, today)
    .filter(id => access.rotating_label(db, user, id.slot)?.is_mine == true)
}

fn next_turn(db: State, user: User, today: Date) -> List<AgendaDay> {
  claim if db.school is not none { succeeds }

  calendar = access.school(db).calendar
  var dates =
    calendar.session_dates(today, calendar.last_day).filter(date => calendar.is_school_day(date))
  dates.truncate(calendar.cycle_length)
  dates.filter_map(date => own_day(db, user, calendar, date))
}

fn own_day(db: State, user: User, calendar: Calendar, date: Date) -> AgendaDay? {
  claim if db.school is not none { succeeds }

  cycle_day = try calendar.cycle_day(date)
  entries = Room.all.flat_map(room => own_entries(db, user, RoomDay { date, cycle_day, room }))
  if entries.is_empty() { return none }
  AgendaDay { date, cycle_day, entries: entries.sorted_by(entry => entry.place.period) }
}

fn own_entries(db: State, user: User, day: RoomDay) -> List<Entry> {
  claim if db.school is not none { succeeds }

  periods = access.school(db).periods()
  periods.filter_map(period => own_dated_entry(db, user, day.place(period)))
    + periods.filter_map(usual => own_lesson_entry(db, user, day, usual))
}

fn own_dated_entry(db: State, user: User, place: Place) -> Entry? {
  own_entry(db, try access.dated_label(db, user, place), place, none)
}

fn own_lesson_entry(db: State, user: User, day: RoomDay, usual: Period) -> Entry? {
  standing = try book.standing(db, day, usual)
  blocked = book.blocked_move(db, day.lesson_id(usual))
  place = day.place(book.period_held(db, day, usual) else blocked else usual)
  own_entry(db, try access.rotating_label(db, user, day.slot(usual)), place, standing)
}

fn own_entry(db: State, label: Label, place: Place, standing: Standing?) -> Entry? {
  if not label.is_mine { return none }
  Entry {
    place,
    bell: try access.school(db).bells.get(place.period - 1),
    title: label.title,
    standing,
    is_event: label.event_id is not none,
  }
}

fn own_rotating(db: State, user: User) -> List<rotation.Reservation> {
  db.rotating.all().keys().filter_map(id => {
    slot = try Slot.with_id(id)
    label = try access.rotating_label(db, user, slot)
    if label.is_mine { rotation.Reservation { slot, label } } else { none }
  })
}

fn own_dated(db: State, user: User, today: Date) -> List<FixedDate> {
  calendar = access.school(db).calendar
  db.dated.all().keys().filter_map(id => {
    place = try Place.with_id(id)
    label = try access.dated_label(db, user, place)
    if not label.is_mine or label.event_id is not none or place.date < today { return none }
    FixedDate { place, title: label.title, has_school: calendar.is_school_day(place.date) }
  })
}

fn own_events(db: State, user: User, local: LocalTime) -> List<OwnEvent> {
  outlooks = event_list.outlooks(db, local)
  outlooks.keys().filter_map(id => {
    event = try db.events.get(id)
    if event.holder_id != user.id { return none }
    OwnEvent { id, plan: event.plan, has_school: outlooks.get(id) == some(:coming) }
  })
}
