// What the secretary is shown before closing or reopening days, or booking or changing an event.
// Nothing is saved.
import time { Date }
import server/backend { Now, Staff, User }
import ../share/terms { Day, Label, Place, Plan, Span }
import ./access
import ./calendar { Calendar }
import ./clashes
import ./closures { Closure }
import ./event_periods
import ./lessons { Lesson }
import ./renumbering
import ./school { School }
import ./state { Event, State }

pub data Shift { before: Day, after: Day }
pub data Stranded { key place: Place, label: Label }

pub data Preview {
  shifts: List<Shift>,  // the first few dates that change, from today on
  new_clashes: List<Lesson>,
  stranded: List<Stranded>,
  ended_clashes: Int,
  moves_set_aside: Int,  // This and the next count skips too.
  moves_brought_back: Int,
  dropped_moves: Int,
}

const shifts_shown = 5

export query closing(staff: Staff, db: State, now: Now, first: Date, last: Date) -> Preview {
  after = access.school(db).calendar.with_closed(first, last, "Closed")
  compare(db, User.of_staff(staff), now, after)
}

export query reopening(staff: Staff, db: State, now: Now, closure: Closure) -> Preview {
  after = access.school(db).calendar.with_reopened(closure.first, closure.last)
  compare(db, User.of_staff(staff), now, after)
}

fn compare(db: State, user: User, now: Moment, after: Calendar) -> Preview {
  school = access.school(db)
  local = school.local_time(now)
  var trial = without_notices(db)

  // allow(lost-edit): a preview saves nothing.
  renumbering.renumber(edit trial, School { ..school, calendar: after }, local.date)
  effects = renumbering.effects(db, trial, local.date)
  var shifts = after.session_dates(local.date, after.last_day)
    .map(date => Shift { before: school.calendar.day(date), after: after.day(date) })
  shifts.retain(shift => shift.before != shift.after)
  shifts.truncate(shifts_shown)
  Preview {
    shifts,
    new_clashes: clashes.describe_all(trial, user, local, effects.new_clashes),
    stranded: effects.stranded.filter_map(place => {
      Stranded { place, label: try access.dated_label(db, user, place) }
    }),
    ended_clashes: effects.ended_clashes.size,
    moves_set_aside: effects.set_aside.size,
    moves_brought_back: effects.brought_back.size,
    dropped_moves: effects.dropped.size,
  }
}

// The lessons are as the event would leave them, so each has the offers that it would have.
pub type EventPreview = refused(Text) | puts_out(List<Lesson>)

// `id` is the event that's being changed, or none for a new one.
export query event(staff: Staff, db: State, now: Now, id: Text?, span: Span) -> EventPreview {
  (user, local) = (User.of_staff(staff), access.school(db).local_time(now))
  proposed = Event { holder_id: user.id, plan: Plan { title: "Event", span } }
  var trial = without_notices(db)

  // allow(lost-edit): a preview saves nothing.
  event_periods.put(edit trial, id else "new", proposed, local) catch e {
    return :refused(e.message)
  }

  :puts_out(clashes.describe_all(trial, user, local, clashes.begun(db, trial, local.date)))
}

// A copy to try the change on. Without the notices in it, the preview can't depend on them.
fn without_notices(db: State) -> State {
  State {
    names: copy db.names,
    school: db.school,
    rotating: copy db.rotating,
    dated: copy db.dated,
    events: copy db.events,
    moves: copy db.moves,
  }
}
