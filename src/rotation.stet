// Rotating reservations, which hold a room for one period on every date that has their number.
import calls { Edit, Seen }
import time { Date }
import server/backend { Now, Tx, User }
import ../share/terms { Bell, CycleDay, Label, LessonId, Place, Room, Slot, Title }
import ../share/wording
import ./access
import ./account
import ./book { RoomDay }
import ./book_rules
import ./clashes
import ./reservation_notices
import ./school { School }
import ./state { Rotating, State }

pub data Reservation { key slot: Slot, label: Label }

// `next_date` is today or later, and is none once the year has no more days with this number.
pub data Column { key cycle_day: CycleDay, next_date: Date?, cells: List<Cell> }
pub data Cell { key slot: Slot, label: Label? }
pub data Board { bells: List<Bell>, columns: List<Column> }

export query board(user: User, db: State, now: Now, room: Room) -> Board {
  school = access.school(db)
  today = school.local_time(now).date
  columns = List.filled_by(school.calendar.cycle_length, i => {
    cycle_day = CycleDay(i + 1)
    Column {
      cycle_day,
      next_date: school.calendar.dates_numbered(cycle_day, today).first(),
      cells: school.periods().map(period => cell(db, user, Slot { cycle_day, room, period })),
    }
  })

  Board { bells: school.bells, columns }
}

fn cell(db: State, user: User, slot: Slot) -> Cell {
  Cell { slot, label: access.rotating_label(db, user, slot) }
}

// The dates that a new reservation's lessons would have, and those on which the room is taken.
// `holder` is whoever has the slot already.
pub data Outlook { holder: Text?, dates: List<Date>, taken: List<Date> }

export query outlook(user: User, db: State, now: Now, slot: Slot) -> Outlook {
  school = access.school(db)
  check_exists(school, slot)
  dates = school.calendar.dates_numbered(slot.cycle_day, starting_date(school, slot, now))
  taken =
    dates.filter(date => not book.is_free(db, Place { date, room: slot.room, period: slot.period }))
  Outlook { holder: access.rotating_label(db, user, slot)?.holder, dates, taken }
}

fn check_exists(school: School, slot: Slot) {
  if not school.has_slot(slot) { fail calls.invalid("The school has no such day or period.") }
}

// If today's period is over, the first lesson mustn't be one that never took place.
fn starting_date(school: School, slot: Slot, now: Moment) -> Date {
  local = school.local_time(now)
  tomorrow = local.date.plus_days(1) else local.date
  if school.is_over(local.date, slot.period, local) { tomorrow } else { local.date }
}

export mutation reserve(edit db: State, edit tx: Tx, slot: Slot, title: Title) {
  claim succeeds
    == ((old db).school is some(saved)
      and slot.cycle_day <= saved.calendar.cycle_length
      and slot.period <= saved.bells.size
      and (old db).rotating.row(slot.id()) is none)
  claim identical(db, State { ..old db, rotating: db.rotating, latest_change: db.latest_change })
  claim db.rotating.differs_only_at((old db).rotating, slot.id())
  claim if succeeds {
    db.rotating.row(slot.id()) is some(row) and row.holder_id == tx.user_id and row.title == title
  }

  claim if book_rules.is_sound(old db) { not book_rules.settles_a_clash(old db, db) }

  school = access.school(db)
  check_exists(school, slot)
  if db.rotating.get(slot.id()) is some(other) {
    holder = account.name_of(db, other.holder_id)
    fail calls.invalid("{holder} already has that period every Day {slot.cycle_day}.")
  }

  since = starting_date(school, slot, tx.now)
  db.unmark_ended_clashes()
  db.rotating.insert(slot.id(), Rotating { holder_id: tx.user_id, title, since })
}

export mutation rename(edit db: State, edit tx: Tx, slot: Slot, title: Edit<Title>) -> Title {
  claim db.rotating.differs_only_at((old db).rotating, slot.id())
  claim if succeeds {
    (old db).rotating.row(slot.id()) is some(was)
      and db.rotating.row(slot.id()) == Rotating { ..was, title: result }
  }

  saved = access.rotating(db, tx, slot, :change)
  new_title = title.over(saved.title)
  db.rotating.put(slot.id(), Rotating { ..saved, title: new_title })
  new_title
}

export mutation cancel(user: User, edit db: State, edit tx: Tx, seen: Seen<Reservation>) {
  claim db.rotating.differs_only_at((old db).rotating, seen.value.slot.id())
  claim if succeeds { db.rotating.row(seen.value.slot.id()) is none }
  claim if succeeds and book_rules.is_sound(old db) {
    holder_id = (old db).rotating.row(seen.value.slot.id())?.holder_id
    reservation_notices.tells_those_affected(old db, db, old tx, user_id => holder_id == user_id)
  }

  claim if succeeds {
    book_rules.spares_other_lessons(old db, db, (old tx).user_id)
  }

  claim if succeeds { book_rules.makes_no_marked_clash(old db, db) }

  slot = seen.value.slot
  saved = access.rotating(db, tx, slot, :cancel)
  label = access.label(db, user, saved.holder_id, saved.title)
  seen.check_unchanged(Reservation { slot, label })
  before = copy db
  remove_with_moves(edit db, slot)
  ended = clashes.ended_in_time(before, db, access.school(db).local_time(tx.now), "Cancel it")
  news = reservation_notices.canceled(saved.holder_id, saved.title, wording.slot(slot))
  reservation_notices.send(edit db, edit tx, before, news, ended)
}

// The moves that are set aside go too.
fn remove_with_moves(edit db: State, slot: Slot) {
  claim every id: LessonId {
    (day, usual) = (RoomDay.of_lesson(id), id.slot.period)
    if id.slot != slot and book.period_held(old db, day, usual) is some(period) {
      book.period_held(db, day, usual) == period
    }
  }

  claim every id: LessonId {
    if book.has_rival(db, id) { book.has_rival(old db, id) }
  }

  db.rotating.remove(slot.id())
  db.drop_moves(((_, cycle_day, room, period)) => (cycle_day, room, period) == slot.id())
}
