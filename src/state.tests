// These tests break each rule in `State.rules` on purpose. The mutations never do, so nothing else
// would notice if a rule were weakened or removed.
import ../share/terms { LessonId, Place, Slot, Span }
import ./school
import ./testing/sample { bell, gym_on, march, sample_school }

const day_four = Slot { cycle_day: 4, room: :gym, period: 2 }

fn lessons_for(holder_id: Str) -> Rotating { Rotating { holder_id, title: "PE", since: march(1) } }

fn gym_key(day: Int, period: Int) -> PlaceId { gym_on(day, period).id() }

fn dated_for(holder_id: Str) -> Dated { Dated { holder_id, title: "Picture day" } }

fn notice_for(user_id: Str) -> Private<Notice> {
  Private(user_id, Notice { sent_on: march(1), heading: "Snow", lines: [] })
}

fn snowed_in(day: Int) -> School {
  var school = sample_school()
  school.calendar.closures[march(day)] = "Snow day"
  school
}

// Ann has the gym in period 2 of Day 4, which March 4 is. Bo has it in period 3 of that date.
fn sample_state() -> State {
  var sample = State { school: sample_school() }
  sample.rotating.put(day_four.id(), lessons_for("ann"))
  sample.dated.put(gym_key(4, 3), dated_for("bo"))
  sample.notices.put(("ann", "1"), notice_for("ann"))
  sample
}

// The name of the first rule that this user's edit breaks. "office" is the secretary. A test
// expects its own rule's name, so that another rule's refusal can't stand in for it.
fn broken_rule(user_id: Str, make_edit: fn(edit State)) -> Text? {
  broken_rule_from(sample_state(), user_id, make_edit)
}

fn broken_rule_from(before: State, user_id: Str, make_edit: fn(edit State)) -> Text? {
  role: Role = if user_id == "office" { :secretary } else { :teacher }
  var after = copy before, tx = saved_state.fake_tx(user_id, Moment.epoch(), role.rank())
  make_edit(edit after)
  saved_state.run_rules(before, after, edit tx)
  tx.broken_rule.map(error => Text(error.text()))
}

fn is_allowed(user_id: Str, make_edit: fn(edit State)) -> Bool {
  broken_rule(user_id, make_edit) is none
}

const anns_lesson = LessonId { date: march(4), slot: day_four }.move_id()
const free_slot = Slot { ..day_four, period: 4 }

test "only a secretary sets someone else's name" {
  rule = "only a secretary sets someone else's name"
  expect is_allowed(each("ann", "office"), db => db.names.put("ann", "Ann"))
  expect broken_rule("bo", db => db.names.put("ann", "Ann")) == rule
}

test "only a secretary changes the calendar or the periods" {
  rule = "only a secretary changes the calendar or the periods"
  var shorter_cycle = sample_school(), shorter_day = sample_school()
  shorter_cycle.calendar.cycle_length = 5
  shorter_day.bells = [bell("08:00", "09:00"), bell("09:00", "10:00"), bell("10:00", "11:00")]
  for changed in [shorter_cycle, shorter_day, snowed_in(9)] {
    expect is_allowed("office", db => { db.school = changed })
    expect broken_rule(each("ann", ""), db => { db.school = changed }) == rule
  }

  // This says which clashes are new.
  change = CalendarChange { summary: "Snow", new_clashes: [] }
  expect is_allowed("office", db => { db.latest_change = change })
  expect broken_rule("ann", db => { db.latest_change = change }) == rule
}

test "a teacher's change only unmarks a clash that has ended" {
  marked = CalendarChange {
    summary: "Snow",
    new_clashes: [LessonId { date: march(4), slot: day_four }],
  }

  unmarked = CalendarChange { ..marked, new_clashes: [] }
  var before = State { ..sample_state(), latest_change: marked }
  expect broken_rule_from(before, "ann", db => { db.latest_change = unmarked }) is none
  before.dated.put(gym_key(4, 2), dated_for("bo"))
  expect broken_rule_from(before, "ann", db => { db.latest_change = unmarked })
    == "only a secretary changes the calendar or the periods"
}

test "a rotating reservation is its holder's" {
  rule = "a rotating reservation is its holder's"
  (held, free, other) = (day_four.id(), free_slot.id(), each("bo", "office"))
  expect is_allowed("bo", db => db.rotating.put(free, lessons_for("bo")))
  expect broken_rule(other, db => db.rotating.put(free, lessons_for("ann"))) == rule
  expect broken_rule(other, db => db.rotating.put(held, lessons_for(other))) == rule
  expect broken_rule("ann", db => db.rotating.put(held, lessons_for("bo"))) == rule

  renamed = Rotating { ..lessons_for("ann"), title: "Dance" }
  expect is_allowed("ann", db => db.rotating.put(held, renamed))
  expect broken_rule(other, db => db.rotating.put(held, renamed)) == rule
  expect is_allowed(each("ann", "office"), db => db.rotating.remove(held))
  expect broken_rule("bo", db => db.rotating.remove(held)) == rule
}

test "a dated reservation is its holder's" {
  rule = "a dated reservation is its holder's"
  (held, free, other) = (gym_key(4, 3), gym_key(5, 1), each("ann", "office"))
  expect is_allowed("ann", db => db.dated.put(free, dated_for("ann")))
  expect broken_rule(other, db => db.dated.put(free, dated_for("bo"))) == rule
  expect broken_rule(other, db => db.dated.put(held, dated_for(other))) == rule
  expect broken_rule("bo", db => db.dated.put(held, dated_for("ann"))) == rule

  renamed = Dated { ..dated_for("bo"), title: "Retakes" }
  expect is_allowed("bo", db => db.dated.put(held, renamed))
  expect broken_rule(other, db => db.dated.put(held, renamed)) == rule
  expect is_allowed(each("bo", "office"), db => db.dated.remove(held))
  expect broken_rule("ann", db => db.dated.remove(held)) == rule
}

const leaves_reservations =
  "closures and settings alter no reservation, but new times may change an event's periods"

// The secretary may make this edit by itself, but not in a change to the calendar.
fn expect_refused_in_snow(make_edit: fn(edit State)) {
  expect is_allowed("office", make_edit)
  with_snow = broken_rule("office", db => {
    db.school = snowed_in(9)
    make_edit(edit db)
  })

  expect with_snow == leaves_reservations
}

test "a change to the calendar neither adds nor removes a dated reservation" {
  expect_refused_in_snow(db => db.dated.remove(gym_key(4, 3)))
  expect_refused_in_snow(db => db.dated.put(gym_key(5, 3), dated_for("office")))
}

test "a change to the calendar neither adds nor removes a rotating reservation" {
  expect_refused_in_snow(db => db.rotating.remove(day_four.id()))
  expect_refused_in_snow(db => db.rotating.put(free_slot.id(), lessons_for("office")))
}

test "a change to the calendar alters no reservation of either kind" {
  renamings = [true, false].map(is_dated => broken_rule("office", db => {
    db.school = snowed_in(9)
    if is_dated {
      db.dated.put(gym_key(4, 3), Dated { ..dated_for("bo"), title: "Retakes" })
    } else {
      db.rotating.put(day_four.id(), Rotating { ..lessons_for("ann"), since: march(5) })
    }
  }))

  expect renamings.all(it => it == leaves_reservations)
}

test "a dated reservation only takes a free period" {
  // These are Ann's lesson, a Saturday, and a period that the school doesn't have.
  id = each(gym_key(4, 2), gym_key(6, 1), gym_key(4, 5))
  expect broken_rule("office", db => db.dated.put(id, dated_for("office")))
    == "a dated reservation only takes a free period"

  library = Place { date: march(4), room: :library, period: 2 }
  expect is_allowed("office", db => db.dated.put(library.id(), dated_for("office")))
}

test "only its teacher moves a lesson, or a secretary who tells them" {
  rule = "only its teacher moves a lesson, or a secretary who tells them"
  move = Move { to: each(some(Period(4)), none) }
  expect is_allowed("ann", db => db.moves.put(anns_lesson, move))
  expect broken_rule(each("bo", "office"), db => db.moves.put(anns_lesson, move)) == rule
  expect moving_and_telling("office", move, "ann") is none
  expect moving_and_telling("office", move, "bo") == rule
  expect moving_and_telling("bo", move, "ann") == rule
}

fn moving_and_telling(user_id: Str, move: Move, told_id: Text) -> Text? {
  broken_rule(user_id, db => {
    db.moves.put(anns_lesson, move)
    tell(edit db, told_id)
  })
}

test "a lesson only moves to a free period" {
  // Bo has the one, and the school doesn't have the other.
  expect broken_rule("ann", db => db.moves.put(anns_lesson, Move { to: each(3, 5) }))
    == "a lesson only moves to a free period"
}

test "a lesson is only moved or skipped on a date that it's on" {
  on_day_five = LessonId { date: march(5), slot: day_four }.move_id()
  expect broken_rule("ann", db => db.moves.put(on_day_five, Move {
    to: each(some(Period(4)), none),
  })) == "a lesson only moves to a free period"
}

// Ann has moved her lesson of March 4 to period 4.
fn after_anns_move() -> State {
  var sample = sample_state()
  sample.moves.put(anns_lesson, Move { to: 4 })
  sample
}

test "a secretary who drops a move tells its teacher" {
  (before, rule) =
    (after_anns_move(), "only its teacher moves a lesson, or a secretary who tells them")
  expect broken_rule_from(before, each("bo", "office"), db => db.moves.remove(anns_lesson)) == rule

  canceling = broken_rule_from(before, "office", db => {
    db.rotating.remove(day_four.id())
    db.moves.remove(anns_lesson)
    tell(edit db, "ann")
  })

  expect canceling is none
}

// A snow day on March 2 has taken Day 4 off March 4.
fn with_move_set_aside() -> State { State { ..after_anns_move(), school: snowed_in(2) } }

fn dropping_the_move(before: State, school: School) -> Text? {
  broken_rule_from(before, "office", db => {
    db.school = school
    db.moves.remove(anns_lesson)
  })
}

test "closures and settings only drop a move that can't come back" {
  rule = "closures and settings only drop a move that can't come back"
  expect dropping_the_move(after_anns_move(), snowed_in(each(2, 9))) == rule
  expect dropping_the_move(with_move_set_aside(), sample_school()) == rule

  var shorter_day = sample_school(), taken = with_move_set_aside()
  shorter_day.bells = shorter_day.bells[..3]
  taken.dated.put(gym_key(4, 4), dated_for("bo"))
  expect dropping_the_move(with_move_set_aside(), shorter_day) is none
  expect dropping_the_move(taken, sample_school()) is none

  // In these the move isn't coming back.
  expect dropping_the_move(after_anns_move(), shorter_day) == rule
  expect dropping_the_move(taken, snowed_in(3)) == rule

  skipping = broken_rule_from(taken, "office", db => {
    db.school = sample_school()
    db.moves.put(anns_lesson, Move { to: none })
  })

  expect skipping == rule
}

test "a move to a dated reservation's period is set aside" {
  var taken = with_move_set_aside()
  expect broken_rule_from(taken, "bo", db => db.dated.put(gym_key(4, 4), dated_for("bo"))) is none
  taken.dated.put(gym_key(4, 4), dated_for("bo"))
  expect broken_rule_from(taken, "office", db => { db.school = sample_school() })
    == "a move to a dated reservation's period is set aside"
}

test "a lesson only moves back if its usual period is free" {
  var before = after_anns_move()
  expect broken_rule_from(before, "ann", db => db.moves.remove(anns_lesson)) is none
  before.dated.put(gym_key(4, 2), dated_for("bo"))
  expect broken_rule_from(before, "ann", db => db.moves.remove(anns_lesson))
    == "a lesson only moves to a free period"
}

test "every move belongs to a rotating reservation" {
  before = each(after_anns_move(), with_move_set_aside())
  rule = "every move belongs to a rotating reservation"
  starts_later = Rotating { ..lessons_for("ann"), since: march(5) }
  expect broken_rule_from(before, "office", db => db.rotating.remove(day_four.id())) == rule
  expect broken_rule_from(before, "ann", db => db.rotating.put(day_four.id(), starts_later)) == rule
  expect broken_rule_from(before, "office", db => { db.school = snowed_in(each(2, 4, 9)) }) is none
}

test "every rotating reservation has a day and a period that the school has" {
  rule = "every rotating reservation has a day and a period that the school has"
  id: SlotId = each((7, "gym", 1), (1, "gym", 5), (1, "pool", 1))
  expect broken_rule("bo", db => db.rotating.put(id, lessons_for("bo"))) == rule

  var shorter_cycle = sample_school(), shorter_day = sample_school()
  shorter_cycle.calendar.cycle_length = 3
  shorter_day.bells = [bell("08:00", "09:00")]
  for changed in [shorter_cycle, shorter_day] {
    expect broken_rule("office", db => { db.school = changed }) == rule
  }
}

test "a notice is for its reader alone, and only they dismiss it" {
  rule = "a notice is for its reader alone, and only they dismiss it"
  expect is_allowed("office", db => db.notices.put(("bo", "2"), notice_for("bo")))
  expect broken_rule("office", db => db.notices.put(("bo", "2"), notice_for("ann"))) == rule
  expect broken_rule(each("ann", "office"), db => db.notices.put(("ann", "1"), notice_for("bo")))
    == rule
  expect is_allowed("ann", db => db.notices.remove(("ann", "1")))
  expect broken_rule(each("bo", "office"), db => db.notices.remove(("ann", "1"))) == rule
}

fn tell(edit db: State, user_id: Text) { db.notices.put((user_id, "2"), notice_for(user_id)) }

test "nobody is told of their own act, unless it changes the calendar" {
  user_id: Text = each("ann", "office")
  expect broken_rule(user_id, db => tell(edit db, user_id))
    == "nobody is told of their own act, unless it changes the calendar"
  expect is_allowed("office", db => {
    db.school = snowed_in(9)
    tell(edit db, "office")
  })
}

// Bo has Ann's period on March 4. He cancels that or another reservation, and someone is told.
fn canceling_and_telling(period: Int, user_id: Text) -> Text? {
  var before = sample_state()
  before.dated.put(gym_key(4, 2), dated_for("bo"))
  broken_rule_from(before, "bo", db => {
    db.dated.remove(gym_key(4, period))
    tell(edit db, user_id)
  })
}

test "a teacher only sends a notice to someone whose clash they've ended" {
  rule = "a teacher only sends a notice to someone whose clash they've ended"
  expect broken_rule("ann", db => tell(edit db, "bo")) == rule
  expect canceling_and_telling(2, "ann") is none
  expect canceling_and_telling(3, "ann") == rule and canceling_and_telling(2, "cy") == rule
}

// ## Events

const picture_day = Event {
  holder_id: "office",
  plan: Plan {
    title: "Picture day",
    span: Span { room: :gym, first: march(4), last: march(4), periods: [2] },
  },
}

fn period_of(event_id: Text) -> Dated { Dated { ..dated_for("office"), event_id } }

// Picture day has taken Ann's period on March 4.
fn with_picture_day() -> State {
  var sample = sample_state()
  sample.events.put("1", picture_day)
  sample.dated.put(gym_key(4, 2), period_of("1"))
  sample
}

test "only a secretary books, changes or cancels an event" {
  rule = "only a secretary books, changes or cancels an event"
  expect is_allowed("office", db => { db = with_picture_day() })
  expect broken_rule("ann", db => db.events.put("1", Event { ..picture_day, holder_id: "ann" }))
    == rule
  expect broken_rule("ann", db => db.dated.put(gym_key(4, 1), period_of("1"))) == rule
  expect broken_rule_from(with_picture_day(), "ann", db => db.events.remove("1")) == rule
  expect broken_rule_from(with_picture_day(), "ann", db => db.dated.remove(gym_key(4, 2))) == rule
}

test "only new times pass a period between events, and none passes to or from a dated reservation" {
  (period, row) = each((3, period_of("1")), (2, period_of("2")), (2, dated_for("office")))
  expect broken_rule_from(with_picture_day(), "office", db => db.dated.put(gym_key(4, period), row))
    == "only new times pass a period between events, and none passes to or from a dated reservation"
}

test "a change to the calendar adds no event" {
  expect_refused_in_snow(db => db.events.put("1", picture_day))
}

test "an event stays with whoever booked it, who is told if someone else changes it" {
  rule = "an event stays with whoever booked it, who is told if someone else changes it"
  cys = Event { ..picture_day, holder_id: "cy" }
  expect broken_rule("office", db => db.events.put("1", cys)) == rule

  var before = with_picture_day()
  before.events.put("1", cys)
  renamed = Event { ..cys, plan: Plan { ..cys.plan, title: "Retakes" } }
  expect broken_rule_from(before, "office", db => db.events.remove("1")) == rule
  expect broken_rule_from(before, "office", db => db.events.put("1", renamed)) == rule
  for event in [renamed, picture_day] {
    with_notice = broken_rule_from(before, "office", db => {
      db.events.put("1", event)
      tell(edit db, "cy")
    })

    expect with_notice == if event == renamed { none } else { some(rule) }
  }
}

test "new times only change an event's periods" {
  var late = sample_school()
  late.bells[0] = bell("08:20", "09:05")
  if each(false, true) { late.calendar.cycle_length = 5 }

  edits: List<(PlaceId, Dated?)> = [
    (gym_key(4, 1), some(period_of("1"))),
    (gym_key(4, 2), some(period_of("2"))),
    (gym_key(4, 2), none),
    (gym_key(4, 1), some(dated_for("office"))),
    (gym_key(4, 2), some(dated_for("office"))),
    (gym_key(4, 3), some(period_of("1"))),
    (gym_key(4, 3), none),
  ]

  with_new_times = edits.map(((key, row)) => broken_rule_from(with_picture_day(), "office", db => {
    db.school = late
    if row is some(new_row) { db.dated.put(key, new_row) } else { db.dated.remove(key) }
  }))

  expect with_new_times[..3].all(it => it is none)
  expect with_new_times[3..].all(it => it == leaves_reservations)
}

test "a change to the calendar alone gives an event no period" {
  expect_refused_in_snow(db => db.dated.put(gym_key(4, 1), period_of("1")))
}

test "a secretary isn't told of their own change to the times" {
  var late = sample_school()
  late.bells[0] = bell("08:20", "09:05")
  telling = broken_rule("office", db => {
    db.school = late
    tell(edit db, "office")
  })

  expect telling == "nobody is told of their own act, unless it changes the calendar"
}
