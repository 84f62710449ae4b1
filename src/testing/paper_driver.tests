// Takes each step on the real server and in the paper book. The two then have to agree on what was
// refused, who has each room, what clashes, which periods are offered, and what each person has
// been told.
import calls
import server/scenarios { TestClient, wait }
import ../../share/terms { CycleLength, Period, Place, Room, Slot, Span, Title }
import ../agenda
import ../clashes { Clash }
import ../events
import ../main { play }
import ../preview
import ../setup { Settings }
import ../visits { Visit }
import ../week
import ./accounts { invited }
import ./acts {
  book_event, cancel_event, cancel_every, cancel_once, change_event, change_to, move_lesson, redate,
  reserve_every, reserve_once, skip_stuck_clashes, snow_day, undo_snow_day,
}
import ./paper_book { Paper, Person, Spot, Step, Which, Wish }
import ./readings { listed_events, notice_lines }
import ./sample { chicago, chicago_settings, late_bells, march }
import ./staffrooms { open_school }

fn settings_with(cycle_length: CycleLength, starts_late: Bool) -> Settings {
  usual = Settings { ..chicago_settings(), cycle_length }
  if starts_late { Settings { ..usual, bells: late_bells() } } else { usual }
}

pub fn span_of(wish: Wish) -> Span {
  Wish { room, day, extra_days, hours } = wish
  Span { room, first: march(day), last: march(day + extra_days), periods: hours.periods }
}

// The events that the server has been given. One that's been canceled stays until it's replaced.
type Booked = Map<Which, events.Booking>

// `paper` is as it was before the step, and `clients` are in the order of Person.
fn send_step(clients: [TestClient], edit booked: Booked, paper: Paper, step: Step, title: Text) {
  office = clients[Int(Person.office)]
  match step {
    :toggle_closure(day) => if paper.closed.has(day) {
      undo_snow_day(office, day)
    } else {
      snow_day(office, day)
    }
    :toggle_cycle_length =>
      change_to(office, settings_with(5 - paper.cycle_length, paper.starts_late))
    :toggle_late_start(with_cycle) => {
      cycle_length = if with_cycle { 5 - paper.cycle_length } else { paper.cycle_length }
      change_to(office, settings_with(cycle_length, not paper.starts_late))
    }
    :toggle_rotating(who, room, number, period) => {
      slot = Slot { cycle_day: number, room, period }
      if paper.rotating.has((room, number, period)) {
        cancel_every(clients[Int(who)], slot)
      } else {
        reserve_every(clients[Int(who)], slot, title)
      }
    }
    :toggle_dated(who, room, day, period) => {
      place = Place { date: march(day), room, period }
      if paper.dated.has((room, day, period)) {
        cancel_once(clients[Int(who)], place)
      } else {
        reserve_once(clients[Int(who)], place, title)
      }
    }
    :move(room, day, usual, to) => {
      teacher = paper.teacher_of(paper.lesson_id(room, day, usual))
      send_step(
        clients,
        edit booked,
        paper,
        :move_for_teacher(teacher, room, day, usual, to),
        title,
      )
    }
    :move_for_teacher(who, room, day, usual, to) => {
      (id, seen) = (paper.lesson_id(room, day, usual), paper.standing(room, day, usual))
      move_lesson(clients[Int(who)], id, seen, to.map(it => Period(it)))
    }
    :change_date(who, pick, day, hours) => {
      spot = paper.picked(pick) else fail calls.not_found()
      holder = paper.dated[spot].holder
      visit = expect_same_form(clients[Int(holder)], paper, spot, day)
      redate(clients[Int(who else holder)], visit, march(day), hours.periods)
    }
    :plan_event(which, wish) => {
      booked[which] = if paper.events.has(which) {
        change_event(office, booked[which], span_of(wish), title: Title(title))
      } else {
        book_event(office, title, span_of(wish))
      }
    }
    :cancel_event(which) => cancel_event(office, booked.get(which) else fail calls.not_found())
    :skip_stuck(which) => skip_stuck_clashes(office, booked.get(which) else fail calls.not_found())
    :let_time_pass => wait(1m * paper.hour.minutes_to_next)
  }
}

// Returns the visit, as its holder is shown it.
fn expect_same_form(holder: TestClient, paper: Paper, spot: Spot, day: Int) -> Visit {
  place = Place { date: march(spot.1), room: spot.0, period: spot.2 }
  match holder.send(Server.visits.offer(place, march(day))) {
    :free(offers) => expect offers.map(it => Int(it.period)) == paper.offered(spot, day)
    :refused(_) => expect paper.offered(spot, day).is_empty()
  }

  visit = holder.send(Server.visits.at(place)) else panic("its holder is shown a visit")
  expect visit.periods.map(it => Int(it)) == paper.visit_periods(spot)
  visit
}

// `after` is the paper book with the event, or none if that's refused.
fn expect_same_preview(office: TestClient, id: Text?, wish: Wish, before: Paper, after: Paper?) {
  match (office.send(Server.preview.event(id, span_of(wish))), after) {
    (:puts_out(lessons), some(paper)) => {
      put_out = paper.clashes().filter(lesson => not before.clashes().has(lesson))
      expect lessons.map(it => (it.id, it.offers.is_empty()))
        == put_out.map(it => (it, paper.is_stuck(it)))
    }
    (preview, _) => expect preview is :refused(_) and after is none
  }
}

fn expect_same_weeks(office: TestClient, paper: Paper, room: Room) {
  for column in [1, 8].flat_map(day => office.send(Server.week.around(room, march(day))).columns) {
    page = paper.page(room, column.day.date.day)
    for cell in column.cells {
      expect cell.dated is none or cell.lesson is none
      shown: Text = cell.dated?.title else cell.lesson?.label.title else ""
      expect shown == (page.bookings.get(cell.place.period)?.title else "")
    }
  }
}

fn expect_same_report(listed: [Clash], paper: Paper) {
  expect listed
      .filter(it => it.lesson.standing is :clash)
      .map(clash => (clash.lesson.id, clash.is_new))
    == paper.clashes().map(id => (id, paper.new_clashes.has(id)))
  expect listed.all(it => it.is_new == paper.new_clashes.has(it.lesson.id))
}

fn expect_same_news(client: TestClient, who: Person, paper: Paper, for_office: [Clash]) {
  expect notice_lines(client).sorted()
    == paper.notices.filter(it => it.0 == who).map(it => it.1).sorted()
  own = client.send(Server.agenda.mine()).clashes
  expect own.map(lesson => lesson.id) == paper.clashes().filter(id => paper.teacher_of(id) == who)
  for lesson in own {
    // The secretary is offered just what the teacher is.
    expect for_office.any(it => it.lesson.id == lesson.id and it.lesson.offers == lesson.offers)

    (room, day) = (lesson.id.slot.room, lesson.id.date.day)
    wanted = paper.wanted(room, day, lesson.id.slot.period)
    expect lesson.rival_period == wanted
    expect lesson.rival?.title == paper.page(room, day).bookings.get(wanted)?.title
    expect lesson.offers.map(offer => Int(offer.period)) == paper.free_periods(lesson.id)

    other_room = paper.page(if room is :gym { :library } else { :gym }, day)
    for offer in lesson.offers {
      there = other_room.bookings.get(offer.period)
      expect offer.busy_with == if there?.holder == who { there?.title } else { none }
    }
  }
}

// Each term starts with a moved lesson, and with clashes about to happen in both rooms.
const opening: List<Step> = [
  :toggle_rotating(:ann, :gym, 1, 2),
  :toggle_rotating(:bo, :gym, 2, 3),
  :toggle_rotating(:bo, :library, 1, 4),
  :toggle_rotating(:ann, :library, 2, 2),
  :toggle_dated(:office, :gym, 5, 3),
  :toggle_dated(:bo, :gym, 8, 2),
  :toggle_dated(:ann, :library, 4, 4),
  :toggle_dated(:bo, :library, 9, 2),
  :move(:library, 8, 2, 3),
]

// Returns the clients, at 7:00 on March 3.
fn start_term() -> List<TestClient> {
  clients = [open_school(zone: chicago), invited("Ann").0, invited("Bo").0]
  change_to(clients[0], settings_with(2, false))
  wait(52h)
  clients
}

pub fn play_term(steps: [Step]) {
  play(() => {
    clients = start_term()
    var paper = Paper {}, booked = Booked()
    for i, step in opening + steps {
      before = copy paper
      is_accepted = paper.apply(step, "Step {i}")
      if step is :plan_event(which, wish) {
        id = if before.events.has(which) { some(booked[which].id) } else { none }
        expect_same_preview(clients[0], id, wish, before, if is_accepted { paper } else { none })
      }

      expect is_accepted != (send_step(clients, edit booked, before, step, "Step {i}") fails _)
      expect listed_events(clients[0]).sorted() == paper.listed_events().sorted()
      for room in Room.all { expect_same_weeks(clients[0], paper, room) }
      listed = clients[0].send(Server.clashes.report()).clashes
      expect_same_report(listed, paper)
      for who in Person.all { expect_same_news(clients[Int(who)], who, paper, listed) }
    }
  })
}

// Returns the secretary, and the paper book that the steps leave.
pub fn after_steps(steps: [Step]) -> (TestClient, Paper) {
  clients = start_term()
  var paper = Paper {}, booked = Booked()
  for step in opening + [Step.move(:gym, 9, 2, none)] + steps {
    before = copy paper
    expect paper.apply(step, "Class")
      != (send_step(clients, edit booked, before, step, "Class") fails _)
  }

  (copy clients[Int(Person.office)], paper)
}
