// School events, which a secretary books over lessons. Each is one thing, whatever its periods.
import server/backend { Staff, Tx }
import ../share/terms { Period, Periods, Plan, Span, max_periods }
import ./access
import ./event_notices
import ./event_periods
import ./state { Event, State }

// Returns the event's id.
export mutation reserve(_: Staff, edit db: State, edit tx: Tx, plan: Plan) -> Text {
  now = access.school(db).local_time(tx.now)
  (id, event) = (tx.new_id(), Event { holder_id: tx.user_id, plan: in_order(plan) })
  db.unmark_ended_clashes()
  before = copy db
  event_periods.put(edit db, id, event, now)
  db.unmark_lessons_put_out(before)
  event_notices.send(edit db, edit tx, before, event_notices.booked(event.plan))
  id
}

// A form sends the periods in the order in which they were ticked.
fn in_order(plan: Plan) -> Plan {
  periods = List.filled_by(max_periods, i => Period(i + 1)).filter(it => plan.span.periods.has(it))
  Plan { ..plan, span: Span { ..plan.span, periods: Periods(periods) } }
}
