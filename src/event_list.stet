// The events, as everyone sees them.
import zone { LocalTime }
import server/backend { Now, User }
import ../share/terms { Plan }
import ./access
import ./account
import ./book
import ./clashes
import ./free_periods
import ./state { Event, State }

// An event that's `stranded` has periods still to come, but none on a school day.
pub type Outlook = over | stranded | coming

pub data Entry {
  key id: Text,
  plan: Plan,
  holder: Text,
  outlook: Outlook,
  unsettled: Int,
  stuck: Int,  // those of its unsettled clashes whose days have no free period
  may_change: Bool,
}

// The events that have a period still to come, with the earliest first.
export query coming(user: User, db: State, now: Now) -> List<Entry> {
  summary = Summary(db, access.school(db).local_time(now))
  summary.outlooks.keys()
    .filter_map(id => summary.entry(db, user, id, try db.events.get(id)))
    .sorted_by(entry => (entry.plan.span.first, entry.plan.span.periods.first() else 0))
}

// The week also shows events that are over. This is none if it has been canceled.
export query one(user: User, db: State, now: Now, id: Text) -> Entry? {
  event = try db.events.get(id)
  Summary(db, access.school(db).local_time(now)).entry(db, user, id, event)
}

// What one pass over the book finds, by each event's id.
data Summary { outlooks: Map<Text, Outlook>, unsettled: Map<Text, Int>, stuck: Map<Text, Int> }

fn Summary.new(db: State, local: LocalTime) -> Summary {
  school = access.school(db)
  var unsettled = Map<Text, Int>(), stuck = Map<Text, Int>()
  for id in clashes.unsettled(db, school.calendar, local.date) {
    event_id = book.event_in_the_way(db, id) else continue
    unsettled.get_or_insert(event_id, 0) += 1
    if free_periods.is_stuck(db, school, local, id) { stuck.get_or_insert(event_id, 0) += 1 }
  }

  Summary { outlooks: outlooks(db, local), unsettled, stuck }
}

// This leaves out the events that are over.
pub fn outlooks(db: State, local: LocalTime) -> Map<Text, Outlook> {
  school = access.school(db)
  var found = Map<Text, Outlook>()
  for row in db.dated.all().from(local.date) {
    (date, _, period) = row.key()
    event_id = row.value().event_id else continue
    if school.is_over(date, period, local) { continue }
    edit outlook = found.get_or_insert(event_id, :stranded)
    if school.calendar.is_school_day(date) { outlook = :coming }
  }

  found
}

fn Summary.entry(self, db: State, user: User, id: Text, event: Event) -> Entry {
  Entry {
    id,
    plan: event.plan,
    holder: account.name_of(db, event.holder_id),
    outlook: @outlooks.get(id) else :over,
    unsettled: @unsettled.get(id) else 0,
    stuck: @stuck.get(id) else 0,
    may_change: access.may_change_events(user),
  }
}
