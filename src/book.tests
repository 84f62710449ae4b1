// Random and chosen terms, each played against both the server and the paper book.
import server/scenarios { TestClient }
import ./main { play }
import ./testing/acts { book_event, cancel_event, snow_day, undo_snow_day }
import ./testing/paper_book { Hours, MarchDay, Row, Step, Which, Wish }
import ./testing/paper_driver { after_steps, play_term, span_of }
import ./testing/sample { march }
import ./week

test "the server agrees with a paper book" (steps: [Step; 24]) with scenarios {
  set_time_limit(5m)
  play_term(steps)
}

// A quick run draws few terms, so this one reaches each kind of notice in the library.
test "the server agrees with a paper book through a snowy week" with scenarios {
  play_term([
    :toggle_closure(3),
    :let_time_pass,
    :let_time_pass,
    :let_time_pass,
    :move(:library, 4, 4, 3),
    :move(:library, 9, 2, none),
    :let_time_pass,
    :let_time_pass,
    :toggle_closure(3),
    :toggle_closure(3),
    :toggle_closure(4),
    :toggle_closure(4),
    :toggle_cycle_length,
    :toggle_dated(:office, :library, 9, 2),
    :toggle_rotating(:office, :library, 1, 4),
  ])
}

test "the server agrees with a paper book about moves that come back, or can't" with scenarios {
  // While Ann's move is set aside, a lesson takes its period, and the next time a visit does.
  shift = Step.toggle_closure(3)
  play_term([
    :move(:gym, 9, 2, none),
    shift,
    :toggle_rotating(:bo, :library, 2, 3),
    shift,
    :move_for_teacher(:bo, :library, 8, 2, 4),
    :move_for_teacher(:office, :library, 8, 2, 4),
    :move_for_teacher(:office, :library, 8, 3, none),
    :move(:library, 8, 2, 3),
    shift,
    :toggle_dated(:bo, :library, 8, 3),
    shift,
  ])
}

test "the server agrees with a paper book about a late cancellation" with scenarios {
  // The snow day puts Bo's lesson under Ann's visit on March 4. She cancels that evening, and again
  // the next morning.
  until_evening = List.filled(5, Step.let_time_pass)
  cancel = Step.toggle_dated(:ann, :library, 4, 4)
  play_term([Step.toggle_closure(3)] + until_evening + [cancel, :let_time_pass, cancel])
}

test "the server agrees with a paper book about events over moved lessons" with scenarios {
  // Ann's library lesson of March 8 has been moved from period 2 to period 3.
  monday = Wish { room: :library, day: 8, extra_days: 0, hours: :middle }
  shift = Step.toggle_closure(3)
  play_term([
    :plan_event(:first, monday),
    shift,
    shift,
    :plan_event(:first, Wish { ..monday, hours: :but_one }),
    :plan_event(:second, monday),
    :cancel_event(:first),
    :plan_event(:second, Wish { ..monday, hours: :all_day }),
    :toggle_closure(8),
    :toggle_closure(8),
    :skip_stuck(:second),
    :plan_event(:first, Wish { room: :gym, day: 3, extra_days: 1, hours: :all_day }),
    :let_time_pass,
    :plan_event(:first, Wish { room: :gym, day: 3, extra_days: 0, hours: :middle }),
    :cancel_event(:first),
    :cancel_event(:second),
  ])
}

test "the server agrees with a paper book about visits that change their dates" with scenarios {
  // Ann's library visit grows to two periods, and the snow day puts Bo's lesson under it on
  // March 4. She tries to leave that evening, and again the next morning. Then Bo's visit frees her
  // lesson.
  until_evening = List.filled(5, Step.let_time_pass)
  leave = Step.change_date(none, 2, 8, :early)
  play_term(
    [
      Step.change_date(:office, 2, 5, :early),
      :change_date(none, 2, 5, :early),
      :change_date(none, 3, 4, :late),
      :toggle_closure(3),
    ]
      + until_evening
      + [leave, :let_time_pass, leave, :change_date(none, 1, 9, :early)]
  )
}

test "the server agrees with a paper book about closing a day that an event was on" (wish: Wish)
    with scenarios {
  set_time_limit(5m)
  today = Wish { room: :gym, day: 3, extra_days: 1, hours: :early }
  closures = [Step.toggle_closure(3), :toggle_closure(4), :toggle_closure(3), :toggle_closure(4)]
  play_term([Step.plan_event(:first, today), :let_time_pass, :plan_event(:first, wish)] + closures)
}

// At recess, periods 1 and 2 have ended unless school starts late. The steps are kept to that day,
// March 3, on which Ann has the gym in period 2.
type LateStep =
  | plan(Which, is_tomorrow: Bool, Hours)
  | cancel(Which)
  | move(Row?)
  | reserve(Row)
  | toggle_times(with_cycle: Bool)

fn LateStep.step(self) -> Step {
  match self {
    :plan(which, is_tomorrow, hours) => {
      :plan_event(which, Wish {
        room: :gym,
        day: if is_tomorrow { 4 } else { 3 },
        extra_days: 0,
        hours,
      })
    }
    :cancel(which) => :cancel_event(which)
    :move(to) => :move(:gym, 3, 2, to)
    :reserve(period) => :toggle_dated(:bo, :gym, 3, period)
    :toggle_times(with_cycle) => :toggle_late_start(with_cycle)
  }
}

test "the server agrees with a paper book through any late starts" (
  early: [LateStep; 3],
  later: [(LateStep, LateStep); 3],
) with scenarios {
  set_time_limit(5m)
  toggle = Step.toggle_late_start(false)
  rounds = later.flat_map(((first, second)) => [first.step(), second.step(), toggle, toggle])
  play_term(early.map(it => it.step()) + [Step.let_time_pass] + rounds)
}

test "the server agrees with a paper book about new times that come with a new cycle"
    with scenarios {
  // March 3 is Day 1 or Day 3, and March 5 is Day 1 or Day 2. March 8 is Day 2 or Day 3.
  // March 9 is Day 1 either way.
  day = MarchDay(each(3, 5, 9))
  wish = Wish { room: :gym, day, extra_days: 0, hours: :but_one }
  (wait_for_recess, both) =
    (List.filled((day - 3) * 3 + 1, Step.let_time_pass), Step.toggle_late_start(true))
  (booking, cancel) = (Step.plan_event(:first, wish), Step.cancel_event(:first))
  play_term(
    [Step.toggle_rotating(:office, :gym, 2, 2)]
      + wait_for_recess
      + [booking, both, both, cancel, both]
  )
}

// ## A closure or an event that's taken back
// These compare the server with itself, so they would notice a mistake that the paper book shared.

fn timetables(user: TestClient) -> List<week.Week> {
  Room.all.flat_map(room => [1, 8].map(day => user.send(Server.week.around(room, march(day)))))
}

test "closing days and reopening them leaves every lesson where it was" (
  steps: [Step; 12],
  days: [MarchDay; 3],
  reopens_in_reverse: Bool,
) with scenarios {
  set_time_limit(5m)
  play(() => {
    (office, paper) = after_steps(steps)
    as_it_was = timetables(office)
    var closed = List<Int>()
    for day in days {
      if paper.number(day) == 0 or closed.has(day) { continue }
      snow_day(office, day)
      closed.push(day)
    }

    if reopens_in_reverse { closed.reverse() }
    for day in closed { undo_snow_day(office, day) }
    expect timetables(office) == as_it_was
  })
}

test "booking an event and canceling it at once leaves every lesson where it was" (
  steps: [Step; 12],
  wishes: [Wish; 4],
) with scenarios {
  set_time_limit(5m)
  play(() => {
    (office, _) = after_steps(steps)
    as_it_was = timetables(office)
    for wish in wishes[..] + [Wish { room: :library, day: 8, extra_days: 0, hours: :all_day }] {
      event = book_event(office, "Mistake", span_of(wish)) catch _ { continue }
      expect timetables(office) != as_it_was
      cancel_event(office, event)
      expect timetables(office) == as_it_was
    }
  })
}
