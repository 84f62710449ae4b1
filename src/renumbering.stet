// What a change to the calendar does to the book. Every such change is saved through here.
import time { Date }
import server/backend { Tx }
import ../share/terms { CycleDay, LessonId, MoveId, Place }
import ./access
import ./book
import ./book_rules {
  has_every_slot, is_new_clash, is_sound, loses_its_room, marks_the_new_clashes,
  tells_their_teachers,
}
import ./calendar { Calendar }
import ./calendar_notices
import ./clashes
import ./outbox
import ./retiming
import ./school { School }
import ./state { CalendarChange, State }

// What the new calendar does to the lessons that it brings to a date or takes off one, and to the
// dated reservations, from today on. An event has at most one place in each list.
pub data Effects {
  new_clashes: List<LessonId>,
  ended_clashes: List<LessonId>,
  set_aside: List<LessonId>,     // lessons that were moved or skipped on a date that they've left
  brought_back: List<LessonId>,  // those that are on it again, and have their move or skip back
  dropped: List<LessonId>,       // and those whose move can't come back
  stranded: List<Place>,         // dated reservations whose day no longer has school
  restored: List<Place>,         // and those whose day has school again
}

// Gives the book this calendar and these periods, and tells nobody. A preview does it to a copy.
pub fn renumber(edit db: State, school: School, today: Date) {
  claim identical(db, State { ..old db, school, moves: db.moves })
  claim is_renumbered(old db, db, today)
  claim if is_sound(old db) and has_every_slot(old db, school) { is_sound(db) }

  before = copy db
  db.drop_moves(id => cannot_come_back(before, school, today, id))
  db.school = school
}

// A day that has passed keeps its moves if its periods are cut, whether or not they're set aside.
fn cannot_come_back(db: State, school: School, today: Date, id: MoveId) -> Bool {
  (date, cycle_day, room, _) = id
  period = db.moves.get(id)?.to else return false
  is_gone = book.is_ordinary_dated(db, (date, room, period))
    or (date >= today and period > school.bells.size)
  is_gone and book.is_set_aside(db, id) and school.calendar.cycle_day(date) == cycle_day
}

pub fn effects(before: State, after: State, today: Date) -> Effects {
  claim if succeeds and is_sound(after) and is_renumbered(before, after, today) {
    every id: LessonId {
      result.new_clashes.has(id)
        == (is_new_clash(before, after, today, id) and not loses_its_room(before, after, id))
    }
  }

  // The harm would be that someone looks for a new date that they don't need.
  claim if succeeds and before.school is some(earlier) and after.school is some(later) {
    (every place in result.stranded {
      loses_its_day(after, place, earlier.calendar, later.calendar)
    })
      and (every place in result.restored {
        loses_its_day(after, place, later.calendar, earlier.calendar)
      })
  }

  (was, calendar) = (access.school(before).calendar, access.school(after).calendar)
  (old_numbers, numbers) = (was.numbers(), calendar.numbers())
  moved = before.moves.all().keys().filter_map(LessonId.with_move_id).filter(id => id.date >= today)
  returning =
    moved.filter(id => is_on_its_date(numbers, id) and not is_on_its_date(old_numbers, id))
  places = after.dated.all().keys().filter_map(Place.with_id).filter(place => place.date >= today)
  prove every id: LessonId {
    if is_renumbered(before, after, today) and is_new_clash(before, after, today, id) {
      is_on_its_date(old_numbers, id) == loses_its_room(before, after, id)
    }
  } by {
    a_lesson_that_stays_is_left_alone(before, after, today, id)
  }

  Effects {
    new_clashes: clashes.unsettled(after, calendar, today)
      .filter(id => not is_on_its_date(old_numbers, id)),
    ended_clashes: clashes.unsettled(before, was, today)
      .filter(id => not is_on_its_date(numbers, id)),
    set_aside: moved.filter(
      id => is_on_its_date(old_numbers, id) and not is_on_its_date(numbers, id)
    ),
    brought_back: returning.filter(id => after.moves.has(id.move_id())),
    dropped: returning.filter(id => not after.moves.has(id.move_id())),
    stranded: left_without_school(after, places, was, calendar),
    restored: left_without_school(after, places, calendar, was),
  }
}

// What has this place is planned for its date, which is a school day in just the first calendar.
spec fn loses_its_day(db: State, place: Place, open: Calendar, shut: Calendar) -> Bool {
  open.is_school_day(place.date)
    and not shut.is_school_day(place.date)
    and db.dated.row(place.id()) is some(saved)
    and if saved.event_id is some(id) {
      db.events.row(id) is some(event)
        and event.plan.span.first <= place.date <= event.plan.span.last
    }
}

// An event has just its first such place. The periods that it keeps on a date that it has left, or
// once it's canceled, don't count.
fn left_without_school(db: State, places: [Place], open: Calendar, shut: Calendar) -> List<Place> {
  claim every place in result { loses_its_day(db, place, open, shut) }

  var kept = List<Place>(), seen = Set<Text>()
  for place in places {
    if not open.is_school_day(place.date) or shut.is_school_day(place.date) { continue }
    saved = db.dated.get(place.id()) else panic("these places are reserved")
    if saved.event_id is some(event_id) {
      span = db.events.get(event_id)?.plan.span else continue
      if seen.has(event_id) or place.date < span.first or place.date > span.last { continue }
      _ = seen.add(event_id)
    }

    kept.push(place)
  }

  kept
}

fn is_on_its_date(numbers: Map<Date, CycleDay>, id: LessonId) -> Bool {
  numbers.get(id.date) == id.slot.cycle_day
}

// Returns how many new clashes there are. The school may have new times too.
pub fn save(edit db: State, edit tx: Tx, school: School, summary: Text) -> Int {
  proved require db.school is not none
  proved require if is_sound(db) { has_every_slot(db, school) }
  claim if succeeds { db.school is some(saved) and identical(saved, school) }
  claim identical(db.rotating, (old db).rotating)
  claim if succeeds and (old db).school is some(was) {
    if school.has_times_of(was) {
      identical(db.dated, (old db).dated)
    } else {
      retiming.is_retimed(old db, db, school, school.local_time((old tx).now))
    }
  }

  claim if succeeds {
    is_renumbered(old db, db, school.local_time((old tx).now).date)
  }

  claim if succeeds and is_sound(old db) {
    marks_the_new_clashes(old db, db, school.local_time((old tx).now).date)
  }

  claim if succeeds and is_sound(old db) {
    tells_their_teachers(old db, db, school.local_time((old tx).now).date)
  }

  claim if succeeds { db.latest_change?.new_clashes.size == result }

  local = school.local_time(tx.now)
  today = local.date
  before = copy db
  renumber(edit db, school, today)
  retimed = retiming.apply(edit db, before, local)
  spec renumbered = db
  found = effects(before, db, today)
  var news = calendar_notices.changed(db, summary, found)
  retiming.add_news(edit news, before, db, retimed)
  prove every id: LessonId {
    if loses_its_room(before, db, id) { book_rules.has_new_times(before, db) }
  } by {
    a_lesson_that_stays_is_left_alone(before, db, today, id)
  }

  // Each new clash is the calendar's doing or the times', and its teacher hears of it either way.
  prove every id: LessonId {
    if is_sound(before) and is_new_clash(before, db, today, id) {
      found.new_clashes.has(id) or retimed.lost_room.has(id)
    }
  }

  outbox.send_to_all(edit db, edit tx, news)
  db.latest_change = CalendarChange { summary, new_clashes: found.new_clashes }
  prove every id: LessonId {
    is_new_clash(before, db, today, id) == is_new_clash(before, renumbered, today, id)
  } by {
    book.other_moves_are_ignored(db, renumbered, school.calendar, id)
  }

  found.new_clashes.size
}

// Each rotating reservation is as it was, and so is each move and skip, unless it can't come back.
spec fn is_renumbered(before: State, after: State, today: Date) -> Bool {
  identical(after.rotating, before.rotating) and after.school is some(school) and every id: MoveId {
    after.moves.row(id)
      == if cannot_come_back(before, school, today, id) { none } else { before.moves.row(id) }
  }
}

// A lesson that stays on its date only comes to clash if something takes the period that it had.
proof fn a_lesson_that_stays_is_left_alone(before: State, after: State, today: Date, id: LessonId) {
  spec stays =
    is_renumbered(before, after, today) and book_rules.stays_on_its_date(before, after, id)
  claim if stays and is_new_clash(before, after, today, id) { loses_its_room(before, after, id) }
  claim if stays and identical(after.dated, before.dated) { not loses_its_room(before, after, id) }

  if stays { book.a_lesson_follows_its_period(before, after, id) }
}

// The harm would be a closure that's entered by mistake, and costs teachers their work. Whatever
// change is made to the calendar, one that restores its numbers puts each lesson back where it was.
pub proof fn a_change_that_is_taken_back_loses_nothing(
  start: State,
  changed: State,
  restored: State,
  first_today: Date,
  second_today: Date,
  id: LessonId,
) {
  require is_sound(start)
  require is_renumbered(start, changed, first_today)
    and is_renumbered(changed, restored, second_today)

  // Only new times can make this false.
  require identical(changed.dated, start.dated) and identical(restored.dated, start.dated)
  require start.school is some(was) and restored.school is some(school) and every date: Date {
    school.calendar.cycle_day(date) == was.calendar.cycle_day(date)
  }

  // `setup.update` sees to this, if the periods are as they were.
  require restored.school is some(school) and every move: MoveId {
    if move.0 >= second_today
        and not book.is_set_aside(start, move)
        and start.moves.row(move)?.to is some(period) {
      period <= school.bells.size
    }
  }

  claim start.school is some(was)
    and restored.school is some(school)
    and book.standing_under(restored, school.calendar, id)
      == book.standing_under(start, was.calendar, id)

  if start.school is some(was) {
    book.other_moves_are_ignored(start, restored, was.calendar, id)
  }
}
