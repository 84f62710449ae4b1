// Dated reservations, which hold a room for one period of one date, whatever the cycle does.
import calls { Edit, Seen }
import time { Date }
import server/backend { Tx, User }
import ../share/terms { Label, LessonId, Periods, Place, PlaceId, Room, Title }
import ../share/wording
import ./access
import ./book
import ./book_rules
import ./clashes
import ./free_periods
import ./reservation_notices
import ./state { Dated, State }

pub data Reservation { key place: Place, label: Label }

// This is none if it has gone, even if an event has taken its place.
export query at(user: User, db: State, place: Place) -> Label? {
  claim succeeds and (result is not none) == book.is_ordinary_dated(db, place.id())

  label = try access.dated_label(db, user, place)
  if label.event_id is none { label } else { none }
}

// Reserves all of the periods or none of them.
export mutation reserve(
  edit db: State,
  edit tx: Tx,
  date: Date,
  room: Room,
  periods: Periods,
  title: Title,
) {
  claim succeeds
    == ((old db).school is some(school) and not periods.is_empty() and every period in periods {
      book.is_available(old db, Place { date, room, period }, school.local_time((old tx).now))
    })

  // Just the places that were asked for are reserved, in the caller's name.
  claim identical(db, State { ..old db, dated: db.dated, latest_change: db.latest_change })
  claim if succeeds {
    every place: Place {
      if place.date == date and place.room == room and periods.has(place.period) {
        db.dated.row(place.id()) == Dated { holder_id: tx.user_id, title }
      } else {
        db.dated.row(place.id()) == (old db).dated.row(place.id())
      }
    }
  }

  claim if book_rules.is_sound(old db) { not book_rules.settles_a_clash(old db, db) }

  reserve_each(edit db, date, room, periods, Dated { holder_id: tx.user_id, title }, tx.now)
}

pub fn reserve_each(
  edit db: State,
  date: Date,
  room: Room,
  periods: Periods,
  reservation: Dated,
  now: Moment,
) {
  claim succeeds
    == ((old db).school is some(school) and not periods.is_empty() and every period in periods {
      book.is_available(old db, Place { date, room, period }, school.local_time(now))
    })

  claim if succeeds {
    every id: PlaceId {
      is_added = id.0 == date and id.1 == room.name and periods.has(id.2)
      db.dated.row(id) == if is_added { some(reservation) } else { (old db).dated.row(id) }
    }
  }

  if periods.is_empty() { fail calls.invalid("Choose at least one period.") }

  for checked, period in periods {
    invariant every earlier in periods[..checked] {
      db.school is some(school)
        and book.is_available(db, Place { date, room, period: earlier }, school.local_time(now))
    }

    free_periods.check_available(db, Place { date, room, period }, now)
  }

  db.unmark_ended_clashes()
  for done, period in periods {
    invariant every id: PlaceId {
      is_added = id.0 == date and id.1 == room.name and periods[..done].has(id.2)
      db.dated.row(id) == if is_added { some(reservation) } else { (old db).dated.row(id) }
    }

    db.dated.put(Place { date, room, period }.id(), reservation)
  }
}

export mutation rename(edit db: State, edit tx: Tx, place: Place, title: Edit<Title>) -> Title {
  claim db.dated.differs_only_at((old db).dated, place.id())
  claim if succeeds { db.dated.row(place.id())?.title == result }

  saved = access.dated(db, tx, place, :change)
  new_title = title.over(saved.title)
  db.dated.put(place.id(), Dated { ..saved, title: new_title })
  new_title
}

export mutation cancel(user: User, edit db: State, edit tx: Tx, seen: Seen<Reservation>) {
  claim db.dated.differs_only_at((old db).dated, seen.value.place.id())
  claim if succeeds { db.dated.row(seen.value.place.id()) is none }
  claim if succeeds and book_rules.is_sound(old db) {
    holder_id = (old db).dated.row(seen.value.place.id())?.holder_id
    reservation_notices.tells_those_affected(old db, db, old tx, user_id => holder_id == user_id)
  }

  claim if succeeds { book_rules.makes_no_marked_clash(old db, db) }

  place = seen.value.place
  saved = access.dated(db, tx, place, :cancel)
  label = access.label(db, user, saved.holder_id, saved.title)
  seen.check_unchanged(Reservation { place, label })
  before = copy db
  remove(edit db, place)
  ended = clashes.ended_in_time(before, db, access.school(db).local_time(tx.now), "Cancel it")
  news = reservation_notices.canceled(saved.holder_id, saved.title, wording.place(place))
  reservation_notices.send(edit db, edit tx, before, news, ended)
}

fn remove(edit db: State, place: Place) {
  claim every id: LessonId {
    if book.has_rival(db, id) { book.has_rival(old db, id) }
  }

  claim every id: LessonId {
    if book.has_a_period(old db, id) { book.has_a_period(db, id) }
  }

  db.dated.remove(place.id())
}
