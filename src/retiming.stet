// What new period times or a new time zone do to the book: events take and give up the periods that
// are to come again, and the teachers whose lessons that affects are told.
import calls
import zone { LocalTime }
import server/backend { Tx }
import ../share/terms { LessonId, Place, PlaceId }
import ./access
import ./book { RoomDay }
import ./book_rules { is_sound, loses_its_room, regains_its_room }
import ./clashes
import ./event_periods { is_open_to, would_take }
import ./lesson_wording
import ./outbox { News }
import ./school { School }
import ./state { Dated, State }

// What that has done to the lessons that stay on their dates, from today on.
pub data Effects {
  lost_room: List<LessonId> = [],
  regained_room: List<LessonId> = [],
  free_to_return: List<LessonId> = [],  // moved or skipped, and their usual periods are free again
}

// Saves a school that has new times and the same calendar. `renumbering.save` saves a new calendar,
// and takes the same two steps, `apply` and `add_news`, for any new times that come with it.
pub fn save(edit db: State, edit tx: Tx, school: School, heading: Text) {
  spec local = school.local_time((old tx).now)
  proved require db.school is some(saved)
    and identical(saved.calendar, school.calendar)
    and not school.has_times_of(saved)
  proved require if is_sound(db) { book_rules.has_every_slot(db, school) }
  claim if succeeds { is_retimed(old db, db, school, local) }
  claim if fails {
    any key: PlaceId { is_contested(old db, school, local, key) }
  }

  claim if succeeds { outbox.tells_only_others_once(old db, db, (old tx).user_id) }

  // The rest are what `State.rules` needs.
  claim if succeeds {
    identical(db, State {
      ..old db,
      school,
      dated: db.dated,
      latest_change: db.latest_change,
      notices: db.notices,
      letter_counts: db.letter_counts,
    })
  }

  claim if succeeds and is_sound(old db) { is_sound(db) }
  claim if succeeds {
    book_rules.spares_other_lessons(old db, db, (old tx).user_id)
  }

  claim if succeeds { book_rules.makes_no_marked_clash(old db, db) }
  claim if succeeds and is_sound(old db) {
    book_rules.tells_of_lost_rooms(old db, db, (old tx).user_id)
  }

  claim if succeeds { book_rules.settles_no_clash_too_late(old db, db, local) }
  claim if succeeds and is_sound(old db) {
    book_rules.tells_of_ended_clashes(old db, db, (old tx).user_id, local.date)
  }

  db.unmark_ended_clashes()
  before = copy db
  db.school = school
  found = apply(edit db, before, school.local_time(tx.now))
  db.unmark_lessons_put_out(before)
  var news = News(heading)
  add_news(edit news, before, db, found)
  spec retimed = db
  outbox.send_to_others(edit db, edit tx, news)

  // Only an event's taking or giving up its period can have changed where a lesson stands.
  prove every id: LessonId {
    (if loses_its_room(old db, db, id) { loses_its_room(before, retimed, id) })
      and (if book_rules.period_regained(old db, db, id) is not none {
        regains_its_room(before, retimed, id)
      })
  } by {
    book.a_lesson_follows_its_period(before, retimed, id)
  }
}

// ## The periods that events take and give up

// `db` has just been given its school, and `before` is the book as it was. If the times are the
// same in both, this does nothing. It fails if an event can't have a period.
pub fn apply(edit db: State, before: State, local: LocalTime) -> Effects {
  proved require before.school is not none and db.school is not none
  claim identical(db, State { ..old db, dated: db.dated })
  claim if db.school is some(saved) {
    if not book_rules.has_new_times(before, old db) {
      succeeds and identical(db, old db)
    } else if succeeds {
      is_retimed(old db, db, saved, local)
    } else {
      any key: PlaceId { is_contested(old db, saved, local, key) }
    }
  }

  claim if succeeds
      and book_rules.has_new_times(before, old db)
      and is_sound(before)
      and is_sound(db) {
    every id: LessonId {
      result.lost_room.has(id) == (id.date >= local.date and loses_its_room(before, db, id))
        and result.regained_room.has(id)
          == (id.date >= local.date and regains_its_room(before, db, id))
    }
  }

  school = access.school(db)
  if school.has_times_of(access.school(before)) { return Effects {} }

  retime(edit db, school, local)
  Effects {
    lost_room: staying(before, db, clashes.begun(before, db, local.date)),
    regained_room: staying(before, db, clashes.ended(before, db, local.date)),
    free_to_return: staying(before, db, event_periods.free_to_return(before, db, local.date)),
  }
}

// A lesson that the same save brings to a date, or takes off one, is left to `renumbering.effects`.
fn staying(before: State, after: State, ids: [LessonId]) -> List<LessonId> {
  claim every id: LessonId {
    result.has(id) == (ids.has(id) and book_rules.stays_on_its_date(before, after, id))
  }

  ids.filter(
    id => not book.is_set_aside(before, id.move_id()) and not book.is_set_aside(after, id.move_id())
  )
}

// A period that had ended may be one that's still to come by this school's times. Of those that
// are, each event then has just the ones that it lists. It fails if an event can't have one.
fn retime(edit db: State, school: School, local: LocalTime) {
  claim identical(db, State { ..old db, dated: db.dated })
  claim if succeeds { is_retimed(old db, db, school, local) }
  claim if fails {
    any key: PlaceId { is_contested(old db, school, local, key) }
  }

  left_over = db.dated.all().keys().filter(key => is_left_over(db, school, local, key))
  event_periods.remove_each(edit db, left_over)
  spec cleared = db
  ids = db.events.all().keys()
  for done, id in ids {
    invariant identical(db, State { ..old db, dated: db.dated })
    invariant every key: PlaceId {
      row = db.dated.row(key)
      row == cleared.dated.row(key)
        or (cleared.dated.row(key) is none and is_wanted_row(old db, school, local, key, row))
    }

    invariant every key: PlaceId {
      every earlier in ids[..done] {
        if wants(old db, earlier, school, local, key) { db.dated.row(key)?.event_id == earlier }
      }
    }

    take_listed(edit db, id, school, local)
  }
}

// Whether this period is still to come, and is held by an event that's canceled or doesn't list it.
fn is_left_over(db: State, school: School, local: LocalTime, key: PlaceId) -> Bool {
  claim result
    == (db.dated.row(key)?.event_id is some(id)
      and not school.is_over(key.0, key.2, local)
      and not wants(db, id, school, local, key))

  (date, room, period) = key
  id = db.dated.get(key)?.event_id else return false
  if school.is_over(date, period, local) { return false }
  span = db.events.get(id)?.plan.span else return true
  is_its_day = span.first <= date <= span.last and date.weekday() <= 5
  not (is_its_day and room == span.room.name and span.periods.has(period))
}

fn take_listed(edit db: State, id: Text, school: School, local: LocalTime) {
  claim identical(db, State { ..old db, dated: db.dated })
  claim succeeds == every key: PlaceId {
    if wants(old db, id, school, local, key) { is_open_to(old db, id, key) }
  }

  claim if succeeds and db.events.row(id) is some(saved) {
    every key: PlaceId {
      was = (old db).dated.row(key)
      is_taken = was is none and wants(old db, id, school, local, key)
      db.dated.row(key) == if is_taken { some(event_periods.row_for(id, saved)) } else { was }
    }
  }

  event = db.events.get(id) else panic("the ids are those of saved events")
  places = event_periods.places_listed(school, event.plan.span, local)
  if event_periods.first_obstacle(db, id, places) is some(other) {
    fail calls.invalid(
      "With these times, {event.plan.title} and {other.name} would both need {other.place}."
    )
  }

  event_periods.put_each(
    edit db,
    places.filter(key => not db.dated.has(key)),
    event_periods.row_for(id, event),
  )
}

// ## What teachers are told

// More than one event may have taken or given up a period, so each line names its own.
pub fn add_news(edit news: News, before: State, after: State, effects: Effects) {
  claim every user_id: Text {
    if (old news).is_for(user_id) { news.is_for(user_id) }
  }

  claim every id: LessonId {
    if effects.lost_room.has(id) or effects.regained_room.has(id) {
      after.rotating.row(id.slot.id()) is some(saved) and news.is_for(saved.holder_id)
    }
  }

  news.about_each(after, effects.lost_room, id => {
    taker = event_title(after, place_held(before, id))
    "{lesson_wording.clash_begun(after, id)} {taker} has taken that period."
  })

  news.about_each(after, effects.regained_room, id => {
    giver = event_title(before, place_held(after, id))
    "{lesson_wording.clash_ended(after, id)} {giver} has given up that period."
  })

  news.about_each(after, effects.free_to_return, id => {
    giver = event_title(before, RoomDay.of_lesson(id).place(id.slot.period))
    "{lesson_wording.still_away(after, id)} {giver} has given up that period."
  })
}

fn place_held(db: State, id: LessonId) -> Place {
  day = RoomDay.of_lesson(id)
  day.place(book.period_held(db, day, id.slot.period) else panic("the lesson has a period"))
}

fn event_title(db: State, place: Place) -> Text {
  db.dated.get(place.id())?.title else panic("an event has that period")
}

// ## What's proved

spec fn wants(db: State, id: Text, school: School, local: LocalTime, key: PlaceId) -> Bool {
  db.events.row(id) is some(event) and would_take(school, event.plan.span, local, key)
}

spec fn is_wanted_row(
  db: State,
  school: School,
  local: LocalTime,
  key: PlaceId,
  row: Dated?,
) -> Bool {
  row?.event_id is some(id)
    and db.events.row(id) is some(event)
    and would_take(school, event.plan.span, local, key)
    and row == Dated { holder_id: event.holder_id, title: event.plan.title, event_id: id }
}

// An event wants this period, and a dated reservation has it or another event wants it too.
pub spec fn is_contested(db: State, school: School, local: LocalTime, key: PlaceId) -> Bool {
  any id: Text {
    wants(db, id, school, local, key)
      and (book.is_ordinary_dated(db, key)
        or any other: Text { other != id and wants(db, other, school, local, key) })
  }
}

// Each event has every period that it wants. Any other that's still to come is no event's, and the
// rest are as they were.
pub spec fn is_retimed(before: State, after: State, school: School, local: LocalTime) -> Bool {
  every key: PlaceId {
    (was, row) = (before.dated.row(key), after.dated.row(key))
    is_fixed = school.is_over(key.0, key.2, local) or book.is_ordinary_dated(before, key)
    (row == was
        or (not is_fixed and (row is none or is_wanted_row(before, school, local, key, row))))
      and (school.is_over(key.0, key.2, local) or every id: Text {
        (row?.event_id == id) == wants(before, id, school, local, key)
      })
  }
}
