// School events, which a secretary books over lessons. Each is one thing, whatever its periods.
import calls { Edit, Seen }
import zone { LocalTime }
import server/backend { Staff, Tx }
import ../share/terms {
  LessonId, MoveId, Period, Periods, Plan, Span, max_periods, periods_through,
}
import ./access
import ./account
import ./book { RoomDay }
import ./book_rules { is_sound }
import ./clashes
import ./event_notices
import ./event_periods { can_be_had, is_replanned }
import ./free_periods
import ./outbox { News }
import ./state { Event, Move, State }

// Returns the event's id.
export mutation reserve(_: Staff, edit db: State, edit tx: Tx, plan: Plan) -> Text {
  claim if succeeds {
    is_saved_as(old db, db, result, (old tx).user_id, plan, (old tx).now)
  }

  // No lesson is a reason to refuse it.
  claim if (old db).school is some(school)
      and (every any_id: Text {
        can_be_had(old db, any_id, plan.span, school.local_time((old tx).now))
      }) {
    succeeds
  }

  (id, event) = (tx.new_id(), Event { holder_id: tx.user_id, plan: in_order(plan) })
  if db.events.has(id) { panic("a new id isn't in use") }
  save(edit db, edit tx, id, event, event_notices.booked(event.plan))
  id
}

export mutation change(_: Staff, edit db: State, edit tx: Tx, id: Text, plan: Edit<Plan>) -> Plan {
  claim if succeeds {
    (old db).events.row(id) is some(was)
      and if result == was.plan {
        identical(db, old db)
      } else {
        is_saved_as(old db, db, id, was.holder_id, result, (old tx).now)
      }
  }

  saved = access.event(db, id)
  event = Event { ..saved, plan: in_order(plan.over(saved.plan)) }
  if event == saved {
    // There's nothing to save or tell, but it's refused if its preview is.
    _ = event_periods.checked_places(db, id, saved.plan.span, access.school(db).local_time(tx.now))
  } else {
    news = event_notices.changed(saved, event.plan, account.name_of(db, tx.user_id))
    save(edit db, edit tx, id, event, news)
  }

  event.plan
}

// What a secretary has seen when they cancel an event.
pub data Booking { id: Text, plan: Plan }

export mutation cancel(_: Staff, edit db: State, edit tx: Tx, seen: Seen<Booking>) {
  claim if succeeds {
    db.school is some(school)
      and is_replanned(old db, db, seen.value.id, none, school.local_time((old tx).now))
  }

  id = seen.value.id
  saved = access.event(db, id)
  seen.check_unchanged(Booking { id, plan: saved.plan })
  save(edit db, edit tx, id, none, event_notices.canceled(saved, account.name_of(db, tx.user_id)))
}

// How many of an event's clashes a secretary has seen to have no free period on their days.
pub data Stuck { event_id: Text, count: Int }

// Skips those lessons. None of them has a period, so this ends nobody else's clash.
export mutation skip_stuck(_: Staff, edit db: State, edit tx: Tx, seen: Seen<Stuck>) {
  claim identical(db, State {
    ..old db,
    moves: db.moves,
    notices: db.notices,
    letter_counts: db.letter_counts,
  })

  claim if succeeds and is_sound(old db) and db.school is some(school) {
    every id: LessonId {
      if is_stuck_behind(old db, seen.value.event_id, school.local_time((old tx).now), id) {
        db.moves.row(id.move_id()) == Move { to: none }
      } else {
        db.moves.row(id.move_id()) == (old db).moves.row(id.move_id())
      }
    }
  }

  claim every day: RoomDay {
    every usual: Period {
      book.period_held(db, day, usual) == book.period_held(old db, day, usual)
    }
  }

  // The rest are what `State.rules` needs.
  claim every key: MoveId {
    db.moves.row(key) == (old db).moves.row(key)
      or (db.moves.row(key) == Move { to: none } and not book.is_set_aside(old db, key))
  }

  claim not book_rules.settles_a_clash(old db, db)
  claim every id: LessonId { not book_rules.loses_its_room(old db, db, id) }
  claim book_rules.makes_no_marked_clash(old db, db)

  event_id = seen.value.event_id
  event = access.event(db, event_id)
  ids = stuck_behind(db, event_id, access.school(db).local_time(tx.now))
  seen.check_unchanged(Stuck { event_id, count: ids.size })
  skip_each(edit db, ids)
  event_notices.send_skipped(edit db, edit tx, event.plan, ids)
}

// It's a clash with this event, its day hasn't passed, and no period of that day can be had.
spec fn is_stuck_behind(db: State, event_id: Text, local: LocalTime, id: LessonId) -> Bool {
  db.school is some(school)
    and id.date >= local.date
    and book.is_clash(db, school.calendar, id)
    and book.event_in_the_way(db, id) == event_id
    and every period: Period {
      not book.is_available(db, RoomDay.of_lesson(id).place(period), local)
    }
}

fn stuck_behind(db: State, event_id: Text, local: LocalTime) -> List<LessonId> {
  claim if succeeds and db.school is some(school) {
    every id in result { book.is_clash(db, school.calendar, id) }
  }

  claim if succeeds and is_sound(db) {
    every id: LessonId { result.has(id) == is_stuck_behind(db, event_id, local, id) }
  }

  school = access.school(db)
  clashes.unsettled(db, school.calendar, local.date).filter(
    id => book.event_in_the_way(db, id) == event_id and free_periods.is_stuck(db, school, local, id)
  )
}

fn skip_each(edit db: State, ids: [LessonId]) {
  proved require every id in ids {
    book.standing(db, RoomDay.of_lesson(id), id.slot.period) == some(:clash)
  }

  claim identical(db, State { ..old db, moves: db.moves })
  claim skips_just(old db, db, ids)
  claim every id: LessonId {
    if book.has_rival(db, id) { book.has_rival(old db, id) }
  }

  claim every day: RoomDay {
    every period: Period {
      book.keeper(db, day, period) == book.keeper(old db, day, period)
    }
  }

  claim every day: RoomDay {
    every usual: Period {
      book.period_held(db, day, usual) == book.period_held(old db, day, usual)
    }
  }

  for done, id in ids {
    invariant skips_just(old db, db, ids[..done])

    db.moves.put(id.move_id(), Move { to: none })
  }
}

spec fn skips_just(before: State, after: State, ids: [LessonId]) -> Bool {
  every key: MoveId {
    is_skipped = LessonId.with_move_id(key) is some(id) and ids.has(id)
    after.moves.row(key) == if is_skipped { some(Move { to: none }) } else { before.moves.row(key) }
  }
}

// Books or changes the event, or cancels it if it's none, and tells those who are affected.
fn save(edit db: State, edit tx: Tx, id: Text, event: Event?, news: News) {
  claim succeeds
    == ((old db).school is some(school)
      and (if event is some(wanted) {
        can_be_had(old db, id, wanted.plan.span, school.local_time((old tx).now))
      }))

  claim if succeeds and db.school is some(school) {
    is_replanned(old db, db, id, event, school.local_time((old tx).now))
  }

  claim if succeeds { outbox.tells_only_others_once(old db, db, (old tx).user_id) }

  claim if succeeds {
    every user_id: Text {
      if news.is_for(user_id) and user_id != (old tx).user_id {
        book_rules.is_told(old db, db, user_id)
      }
    }
  }

  // The rest are what `State.rules` needs of each route that calls this.
  claim if succeeds and is_sound(old db) { is_sound(db) }
  claim if succeeds {
    book_rules.spares_other_lessons(old db, db, (old tx).user_id)
  }

  claim if succeeds { book_rules.makes_no_marked_clash(old db, db) }
  claim if succeeds and is_sound(old db) {
    book_rules.tells_of_lost_rooms(old db, db, (old tx).user_id)
  }

  claim if succeeds and db.school is some(school) {
    book_rules.settles_no_clash_too_late(old db, db, school.local_time((old tx).now))
  }

  claim if succeeds and is_sound(old db) and db.school is some(school) {
    book_rules.tells_of_ended_clashes(
      old db,
      db,
      (old tx).user_id,
      school.local_time((old tx).now).date,
    )
  }

  local = access.school(db).local_time(tx.now)
  db.unmark_ended_clashes()
  before = copy db
  match event {
    some(wanted) => event_periods.put(edit db, id, wanted, local)
    none => event_periods.remove(edit db, id, local)
  }

  db.unmark_lessons_put_out(before)
  event_notices.send(edit db, edit tx, before, news)
}

// A form sends the periods in the order in which they were ticked.
fn in_order(plan: Plan) -> Plan {
  claim is_same_plan(result, plan)

  periods = periods_through(max_periods).filter(it => plan.span.periods.has(it))
  Plan { ..plan, span: Span { ..plan.span, periods: Periods(periods) } }
}

spec fn is_same_plan(a: Plan, b: Plan) -> Bool {
  a.title == b.title
    and (a.span.room, a.span.first, a.span.last) == (b.span.room, b.span.first, b.span.last)
    and every period: Period { a.span.periods.has(period) == b.span.periods.has(period) }
}

spec fn is_saved_as(
  before: State,
  after: State,
  id: Text,
  holder_id: Text,
  plan: Plan,
  now: Moment,
) -> Bool {
  before.school is some(school)
    and after.events.row(id) is some(event)
    and event.holder_id == holder_id
    and is_same_plan(event.plan, plan)
    and can_be_had(before, id, event.plan.span, school.local_time(now))
    and is_replanned(before, after, id, event, school.local_time(now))
}
