// Giving a visit a new date. A visit isn't saved as such: it's all of one person's dated
// reservations that have the same title, room and date. Spaces at a title's ends don't count.
import calls { Seen }
import time { Date }
import unicode
import zone { LocalTime }
import server/backend { Now, Tx, User }
import ../share/terms {
  LessonId, Period, Periods, Place, PlaceId, Title, max_periods, periods_through,
}
import ./access
import ./account
import ./book { RoomDay }
import ./book_rules { is_sound }
import ./clashes
import ./dated
import ./free_periods { Offer }
import ./reservation_notices
import ./state { Dated, State }

// `place` is the reservation that its holder opened, and `periods` includes that one's.
pub data Visit { place: Place, title: Title, periods: List<Period> }

// This is none unless the place has a reservation whose date this person may change.
export query at(user: User, db: State, place: Place) -> Visit? {
  label = try access.dated_label(db, user, place)
  if not label.is_mine or label.event_id is not none { return none }
  visit_of(db, place, try db.dated.get(place.id()))
}

// What a date has for a visit: the periods that it could take, or why there are none.
pub type Availability = refused(Text) | free(List<Offer>)

// The periods of `date` that a visit at this place could have.
export query offer(user: User, db: State, now: Now, place: Place, date: Date) -> Availability {
  claim if db.school is some(saved) {
    succeeds and every period: Period {
      (result is :free(offers) and offers.any(it => it.period == period))
        == can_take(db, place, date, period, saved.local_time(now))
    }
  }

  school = access.school(db)
  local = school.local_time(now)
  if date == place.date { return :refused(same_date) }
  day = RoomDay.on(school.calendar, date, place.room)
    else return :refused("There's no school that day.")
  if date < local.date { return :refused("That day has passed.") }
  free = free_periods.offers(db, user.id, local, day)
  if free.is_empty() {
    return :refused("The {place.room.name} has no free period left that day.")
  }

  :free(free)
}

const same_date = "It's on that date already. Choose another day."

// The visit then has just these periods of this date.
export mutation change_date(
  edit db: State,
  edit tx: Tx,
  seen: Seen<Visit>,
  date: Date,
  periods: Periods,
) {
  spec opened = seen.value.place
  spec was = (old db).dated.row(opened.id())
  spec is_fair = (old db).school is some(school)
    and was is some(own)
    and own.holder_id == (old tx).user_id
    and own.event_id is none
    and not periods.is_empty()
    and every period in periods {
      can_take(old db, opened, date, period, school.local_time((old tx).now))
    }

  claim if succeeds { is_fair }

  // If its holder has seen it as it is, only a lesson that it has kept out today can stop them.
  claim if is_fair
      and is_sound(old db)
      and was is some(own)
      and seen.value == visit_of(old db, opened, own)
      and (old db).school is some(school)
      and not has_cost_a_period_today(old db, opened, school.local_time((old tx).now)) {
    succeeds
  }

  claim if succeeds {
    every id: PlaceId {
      db.dated.row(id)
        == if id.0 == date and id.1 == opened.room.name and periods.has(id.2) {
          was
        } else if goes_with(old db, opened, id) {
          none
        } else {
          (old db).dated.row(id)
        }
    }
  }

  claim identical(db, State {
    ..old db,
    dated: db.dated,
    latest_change: db.latest_change,
    notices: db.notices,
    letter_counts: db.letter_counts,
  })

  // The harms would be a visit that's lost or on both dates, and a change to someone else's.
  claim if succeeds {
    periods.first() is some(first)
      and db.dated.row((date, opened.room.name, first)) == was
      and every period: Period {
        if db.dated.row((opened.date, opened.room.name, period)) is some(left)
            and was is some(own) {
          left.holder_id != own.holder_id
            or left.event_id is not none
            or unicode.trim(left.title) != unicode.trim(own.title)
        }
      }
  }

  claim if succeeds {
    every id: PlaceId {
      if (old db).dated.row(id) is some(other)
          and (other.holder_id != (old tx).user_id or other.event_id is not none) {
        db.dated.row(id) == other
      }
    }
  }

  claim if succeeds and is_sound(old db) {
    reservation_notices.tells_those_affected(old db, db, old tx, _ => false)
  }

  place = seen.value.place
  saved = access.dated(db, tx, place, :change)
  visit = visit_of(db, place, saved)
  seen.check_unchanged(visit)
  if date == place.date { fail calls.invalid(same_date) }

  before = copy db
  put_on(edit db, visit, saved, date, periods, tx.now)
  local = access.school(db).local_time(tx.now)
  ended = clashes.ended_in_time(before, db, local, "Change the date")
  news = reservation_notices.redated(saved, date, account.name_of(db, tx.user_id))
  reservation_notices.send(edit db, edit tx, before, news, ended)
}

// A visit that has passed may have a period that the day has lost since.
fn visit_of(db: State, place: Place, saved: Dated) -> Visit {
  claim result.place == place
  claim if db.dated.row(place.id()) == saved and saved.event_id is none {
    every period: Period {
      result.periods.has(period) == goes_with(db, place, (place.date, place.room.name, period))
    }
  }

  periods = periods_through(max_periods)
    .filter(period => is_same_visit(saved, db.dated.get(Place { ..place, period }.id())))
  Visit { place, title: saved.title, periods }
}

// Titles are saved as they were typed.
fn is_same_visit(saved: Dated, row: Dated?) -> Bool {
  row is some(other)
    and (other.holder_id, other.event_id) == (saved.holder_id, saved.event_id)
    and unicode.trim(other.title) == unicode.trim(saved.title)
}

fn put_on(edit db: State, visit: Visit, saved: Dated, date: Date, periods: Periods, now: Moment) {
  spec place = visit.place
  proved require date != visit.place.date
  proved require every period in visit.periods {
    goes_with(db, visit.place, (visit.place.date, visit.place.room.name, period))
  }

  claim succeeds
    == ((old db).school is some(school) and not periods.is_empty() and every period in periods {
      can_take(old db, place, date, period, school.local_time(now))
    })

  claim if succeeds {
    every id: PlaceId {
      db.dated.row(id)
        == if id.0 == date and id.1 == place.room.name and periods.has(id.2) {
          some(saved)
        } else if id.0 == place.date and id.1 == place.room.name and visit.periods.has(id.2) {
          none
        } else {
          (old db).dated.row(id)
        }
    }
  }

  claim if succeeds {
    every id: LessonId {
      (day, usual) = (RoomDay.of_lesson(id), id.slot.period)
      if (old db).school?.calendar.cycle_day(id.date) == id.slot.cycle_day
          and book.period_held(old db, day, usual) is some(period) {
        book.period_held(db, day, usual) == period
      }
    }
  }

  // A clash that this ends was in one of the visit's periods, and hadn't been moved there.
  claim if succeeds and is_sound(old db) {
    every id: LessonId {
      if book_rules.period_regained(old db, db, id) is some(period) {
        period == id.slot.period
          and period <= (db.school?.bells.size else 0)
          and goes_with(old db, place, (id.date, id.slot.room.name, period))
      }
    }
  }

  claim if succeeds and is_sound(old db) { is_sound(db) }

  dated.reserve_each(edit db, date, visit.place.room, periods, saved, now)
  give_up(edit db, visit)
}

fn give_up(edit db: State, visit: Visit) {
  claim every id: PlaceId {
    is_gone = id.0 == visit.place.date and id.1 == visit.place.room.name and visit.periods.has(id.2)
    db.dated.row(id) == if is_gone { none } else { (old db).dated.row(id) }
  }

  for done, period in visit.periods {
    invariant every id: PlaceId {
      is_gone = id.0 == visit.place.date
        and id.1 == visit.place.room.name
        and visit.periods[..done].has(id.2)
      db.dated.row(id) == if is_gone { none } else { (old db).dated.row(id) }
    }

    db.dated.remove(Place { ..visit.place, period }.id())
  }
}

// ## What's proved

// It's the same person's reservation as the one at `place`, with the same title, room and date.
spec fn goes_with(db: State, place: Place, id: PlaceId) -> Bool {
  db.dated.row(place.id()) is some(opened)
    and db.dated.row(id) is some(other)
    and (id.0, id.1) == (place.date, place.room.name)
    and other.holder_id == opened.holder_id
    and unicode.trim(other.title) == unicode.trim(opened.title)
    and other.event_id is none
}

spec fn can_take(db: State, place: Place, date: Date, period: Period, local: LocalTime) -> Bool {
  date != place.date and book.is_available(db, Place { date, room: place.room, period }, local)
}

// Whether the visit is today, and has kept a clashing lesson out of a period that has ended.
spec fn has_cost_a_period_today(db: State, place: Place, local: LocalTime) -> Bool {
  db.school is some(school) and any id: LessonId {
    id.date == local.date
      and book.is_clash(db, school.calendar, id)
      and goes_with(db, place, (id.date, id.slot.room.name, id.slot.period))
      and school.is_over(id.date, id.slot.period, local)
  }
}
