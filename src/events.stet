// School events, which a secretary books over lessons. Each is one thing, whatever its periods.
import calls { Edit, Seen }
import server/backend { Staff, Tx }
import ../share/terms { Period, Periods, Plan, Span, max_periods }
import ./access
import ./account
import ./book
import ./clashes
import ./event_notices
import ./event_periods
import ./lessons
import ./notices { Deed }
import ./state { Event, Move, State }

// Returns the event's id.
export mutation reserve(_: Staff, edit db: State, edit tx: Tx, plan: Plan) -> Text {
  (id, event) = (tx.new_id(), Event { holder_id: tx.user_id, plan: in_order(plan) })
  save(edit db, edit tx, id, event, event_notices.booked(event))
  id
}

export mutation change(_: Staff, edit db: State, edit tx: Tx, id: Text, plan: Edit<Plan>) -> Plan {
  saved = access.event(db, id)
  event = Event { ..saved, plan: in_order(plan.over(saved.plan)) }
  if event == saved {
    // There's nothing to save or tell, but it's refused if its preview is.
    _ = event_periods.checked_places(db, id, saved.plan.span, access.school(db).local_time(tx.now))
  } else {
    deed = event_notices.changed(saved, event.plan, account.name_of(db, tx.user_id))
    save(edit db, edit tx, id, event, deed)
  }

  event.plan
}

// What a secretary has seen when they cancel an event.
pub data Booking { id: Text, plan: Plan }

export mutation cancel(_: Staff, edit db: State, edit tx: Tx, seen: Seen<Booking>) {
  id = seen.value.id
  saved = access.event(db, id)
  seen.check_unchanged(Booking { id, plan: saved.plan })
  save(edit db, edit tx, id, none, event_notices.canceled(saved, account.name_of(db, tx.user_id)))
}

// How many of an event's clashes a secretary has seen to have no free period on their days.
pub data Stuck { event_id: Text, count: Int }

// Skips those lessons. None of them has a period, so this ends nobody else's clash.
export mutation skip_stuck(_: Staff, edit db: State, edit tx: Tx, seen: Seen<Stuck>) {
  event_id = seen.value.event_id
  event = access.event(db, event_id)
  school = access.school(db)
  now = school.local_time(tx.now)
  ids = clashes.unsettled(db, school.calendar, now.date)
    .filter(id => book.event_in_the_way(db, id) == event_id and lessons.is_stuck(db, now, id))
  seen.check_unchanged(Stuck { event_id, count: ids.size })
  for id in ids { db.moves.put(id.move_id(), Move { to: none }) }
  event_notices.send_skipped(edit db, edit tx, event.plan, ids)
}

// Books or changes the event, or cancels it if it's none, and tells those who are affected.
fn save(edit db: State, edit tx: Tx, id: Text, event: Event?, deed: Deed) {
  now = access.school(db).local_time(tx.now)
  db.unmark_ended_clashes()
  before = copy db
  match event {
    some(wanted) => event_periods.put(edit db, id, wanted, now)
    none => event_periods.remove(edit db, id, now)
  }

  db.unmark_lessons_put_out(before)
  event_notices.send(edit db, edit tx, before, deed)
}

// A form sends the periods in the order in which they were ticked.
fn in_order(plan: Plan) -> Plan {
  periods = List.filled_by(max_periods, i => Period(i + 1)).filter(it => plan.span.periods.has(it))
  Plan { ..plan, span: Span { ..plan.span, periods: Periods(periods) } }
}
