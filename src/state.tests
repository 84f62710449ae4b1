// These tests break each rule in `State.rules` on purpose. The mutations never do, so nothing else
// would notice if a rule were weakened or removed.
import ../share/terms { LessonId, Place, Slot }
import ./school { march, sample_school }

const day_four = Slot { cycle_day: 4, room: :gym, period: 2 }

fn lessons_for(holder_id: Str) -> Rotating { Rotating { holder_id, title: "PE", since: march(1) } }

fn gym_on(day: Int, period: Int) -> PlaceId { Place { date: march(day), room: :gym, period }.id() }

fn event_for(holder_id: Str) -> Dated { Dated { holder_id, title: "Picture day" } }

fn notice_for(user_id: Str) -> Private<Notice> {
  Private(user_id, Notice { sent_on: march(1), heading: "Snow", lines: [] })
}

// Ann has the gym in period 2 of Day 4, which March 4 is. Bo has it in period 3 of that date.
fn sample_state() -> State {
  var sample = State { school: sample_school() }
  sample.rotating.put(day_four.id(), lessons_for("ann"))
  sample.dated.put(gym_on(4, 3), event_for("bo"))
  sample.notices.put(("ann", "1"), notice_for("ann"))
  sample
}

// Returns whether the rules let this user make this edit. "office" is the secretary.
fn is_allowed(user_id: Str, make_edit: fn(edit State)) -> Bool {
  before = sample_state()
  role: Role = if user_id == "office" { :secretary } else { :teacher }
  var after = copy before, tx = saved_state.fake_tx(user_id, Moment.epoch(), role.rank())
  make_edit(edit after)
  saved_state.run_rules(before, after, edit tx)
  tx.broken_rule is none
}

const anns_lesson = LessonId { date: march(4), slot: day_four }.move_id()

test "only a secretary sets someone else's name" {
  expect is_allowed(each("ann", "office"), current => current.names.put("ann", "Ann"))
  expect not is_allowed("bo", current => current.names.put("ann", "Ann"))
}

test "only a secretary changes the calendar or the periods" {
  var changed = sample_school()
  changed.calendar.cycle_length = 5
  expect is_allowed("office", current => { current.school = changed })
  expect not is_allowed(each("ann", ""), current => { current.school = changed })
}

test "a rotating reservation is its holder's" {
  free = Slot { ..day_four, period: 3 }
  expect is_allowed("bo", current => current.rotating.put(free.id(), lessons_for("bo")))
  expect not is_allowed(
    each("bo", "office"),
    current => current.rotating.put(free.id(), lessons_for("ann")),
  )
  expect not is_allowed(
    "office",
    current => current.rotating.put(day_four.id(), lessons_for("office")),
  )
  expect is_allowed(each("ann", "office"), current => current.rotating.remove(day_four.id()))
  expect not is_allowed("bo", current => current.rotating.remove(day_four.id()))
}

test "a dated reservation is its holder's" {
  expect is_allowed("ann", current => current.dated.put(gym_on(5, 1), event_for("ann")))
  expect not is_allowed("ann", current => current.dated.put(gym_on(5, 1), event_for("bo")))
  expect not is_allowed("ann", current => current.dated.put(gym_on(4, 3), event_for("ann")))
  expect is_allowed(each("bo", "office"), current => current.dated.remove(gym_on(4, 3)))
  expect not is_allowed("ann", current => current.dated.remove(gym_on(4, 3)))
}

test "dated reservations never move with the cycle" {
  var snowed_in = sample_school()
  snowed_in.calendar.closures[march(4)] = "Snow day"
  expect not is_allowed("office", current => {
    current.school = snowed_in
    current.dated.remove(gym_on(4, 3))
  })
}

test "a dated reservation only takes a free period" {
  // These are Ann's lesson, a Saturday, and a period that the school doesn't have.
  id = each(gym_on(4, 2), gym_on(6, 1), gym_on(4, 5))
  expect not is_allowed("office", current => current.dated.put(id, event_for("office")))
}

test "only its teacher moves a lesson" {
  move = Move { to: each(some(Period(4)), none) }
  expect is_allowed("ann", current => current.moves.put(anns_lesson, move))
  expect not is_allowed(each("bo", "office"), current => current.moves.put(anns_lesson, move))
}

test "a lesson only moves to a free period" {
  expect not is_allowed("ann", current => current.moves.put(anns_lesson, Move { to: 3 }))
}

test "only a secretary sends a notice, and only its reader dismisses it" {
  expect is_allowed("office", current => current.notices.put(("bo", "2"), notice_for("bo")))
  expect not is_allowed("ann", current => current.notices.put(("bo", "2"), notice_for("bo")))
  expect is_allowed("ann", current => current.notices.remove(("ann", "1")))
  expect not is_allowed(each("bo", "office"), current => current.notices.remove(("ann", "1")))
}
