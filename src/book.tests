// Plays random terms against the real server and against a paper book, which shares no code with
// it. After each step the two have to agree on what was refused, who has each room, what clashes,
// which periods are offered, and what each person has been told.
import calls { Seen }
import server/scenarios { TestClient, wait }
import ../share/terms { CycleLength }
import ./agenda
import ./clashes { Clash }
import ./closures { snow_day, undo_snow_day }
import ./dated { cancel_once, reserve_once }
import ./lessons { move_lesson }
import ./main { play }
import ./notices { told }
import ./people { invited }
import ./rotation { cancel_every, reserve_every }
import ./school { march }
import ./setup { Settings, change_to, open_school, sample_settings }
import ./week

// The book is small, so that steps often run into each other. March 6 and 7 are a weekend.
type MarchDay = Int where 3 <= it <= 9
type Number = Int where 1 <= it <= 2
type Row = Int where 2 <= it <= 4
type Person = office | ann | bo

// A toggle cancels what's there, and otherwise reserves. A plain move is its own teacher's.
type Step =
  | toggle_closure(MarchDay)
  | toggle_cycle_length
  | toggle_rotating(Person, Room, Number, Row)
  | toggle_dated(Person, Room, MarchDay, Row)
  | move(Room, MarchDay, Row, Row?)
  | move_for_teacher(Person, Room, MarchDay, Row, Row?)
  | let_time_pass

// The school is in Chicago, so by the evening it's tomorrow in UTC.
table Hour | periods_over: Int | minutes_to_next: Int {
  morning  | 0                 | 185  // 7:00
  recess   | 2                 | 535  // 10:05
  evening  | 4                 | 720  // 19:00
}

data Booking { holder: Person, title: Text, since: Int = 1 }

// A room, a day of March and a period. For a lesson, that's its usual period.
type Spot = (Room, Int, Int)

data Paper {
  today: Int = 3,
  hour: Hour = :morning,
  cycle_length: CycleLength = 2,
  closed: Set<Int> = Set(),
  rotating: Map<(Room, Int, Int), Booking> = Map(),  // by room, number and period
  dated: Map<Spot, Booking> = Map(),
  moves: Map<Spot, Int?> = Map(),
  drawer: Map<(Spot, Int), Int?> = Map(),  // moves that are set aside, with the number they need
  new_clashes: List<LessonId> = [],
  notices: List<(Person, Text)> = [],
}

// One room's day: what's in each period, and the usual periods of the lessons that didn't fit.
data Page { bookings: Map<Int, Booking> = Map(), clashes: List<Int> = [] }

fn is_weekend(day: Int) -> Bool { day % 7 == 6 or day % 7 == 0 }

// This is 0 if there's no school.
fn Paper.number(self, day: Int) -> Int {
  if is_weekend(day) or @closed.has(day) { return 0 }
  var number = 0
  for earlier in 1..=day {
    if is_weekend(earlier) or @closed.has(earlier) { continue }
    number = if number == @cycle_length { 1 } else { number + 1 }
  }

  number
}

fn Paper.is_over(self, day: Int, period: Int) -> Bool {
  day < @today or (day == @today and period <= @hour.periods_over)
}

fn Paper.lesson(self, room: Room, day: Int, usual: Int) -> Booking? {
  booking = try @rotating.get((room, @number(day), usual))
  if day < booking.since { none } else { booking }
}

// Dated reservations are inked in first, then the moved lessons, and then the rest where they fit.
fn Paper.page(self, room: Room, day: Int) -> Page {
  var page = Page {}
  for period in 2..=4 {
    if @dated.get((room, day, period)) is some(booking) { page.bookings[period] = booking }
  }

  for is_moved in [true, false] {
    for usual in 2..=4 {
      booking = @lesson(room, day, usual) else continue
      if @moves.has((room, day, usual)) != is_moved { continue }
      period = (if is_moved { @moves[(room, day, usual)] } else { some(usual) }) else continue
      if page.bookings.has(period) {
        page.clashes.push(usual)
      } else {
        page.bookings[period] = booking
      }
    }
  }

  page
}

fn Paper.can_have(self, room: Room, day: Int, period: Int) -> Bool {
  @number(day) != 0 and not @is_over(day, period) and not @page(room, day).bookings.has(period)
}

fn Paper.standing(self, room: Room, day: Int, usual: Int) -> Standing {
  if @page(room, day).clashes.has(usual) { return :clash }
  match @moves.get((room, day, usual)) {
    none => :as_usual
    some(none) => :skipped
    some(some(period)) => :moved(period)
  }
}

fn Paper.lesson_id(self, room: Room, day: Int, usual: Int) -> LessonId {
  LessonId { date: march(day), slot: Slot { cycle_day: max(1, @number(day)), room, period: usual } }
}

fn Paper.clashes(self) -> List<LessonId> {
  var found = List<LessonId>()
  for day in @today..10 {
    for room in Room.all {
      for usual in @page(room, day).clashes.sorted() { found.push(@lesson_id(room, day, usual)) }
    }
  }

  found
}

fn Paper.teacher_of(self, id: LessonId) -> Person {
  @lesson(id.slot.room, id.date.day, id.slot.period)?.holder else :office
}

// ## Steps on paper

// Returns false if the step should be refused.
fn Paper.apply(edit self, step: Step, title: Text) -> Bool {
  before = copy self
  match step {
    :toggle_closure(day) => {
      if is_weekend(day) { return false }
      if @closed.has(day) { _ = @closed.swap_remove(day) } else { _ = @closed.add(day) }
      @renumber(before)
    }
    :toggle_cycle_length => {
      @cycle_length = if @cycle_length == 2 { 3 } else { 2 }
      @renumber(before)
    }
    :toggle_rotating(who, room, number, period) => {
      key: (Room, Int, Int) = (room, number, period)
      if before.rotating.get(key) is some(booking) {
        if not @cancel(who, booking, "{room_name(room)}, every Day {number}, period {period}") {
          return false
        }

        _ = @rotating.swap_remove(key)
        @moves.retain((spot, _) => (spot.0, before.number(spot.1), spot.2) != key)
        @drawer.retain(((spot, needed), _) => (spot.0, needed, spot.2) != key)
      } else {
        since = if @is_over(@today, period) { @today + 1 } else { @today }
        @rotating[key] = Booking { holder: who, title, since }
      }
    }
    :toggle_dated(who, room, day, period) => {
      spot: Spot = (room, day, period)
      if before.dated.get(spot) is some(booking) {
        if not @cancel(who, booking, spot_name(spot)) { return false }
        _ = @dated.swap_remove(spot)
      } else {
        if not @can_have(room, day, period) { return false }
        @dated[spot] = Booking { holder: who, title }
      }
    }
    :move(room, day, usual, to) => {
      teacher = @teacher_of(@lesson_id(room, day, usual))
      return @apply(:move_for_teacher(teacher, room, day, usual, to), title)
    }
    :move_for_teacher(who, room, day, usual, to) => {
      if not @move(who, room, day, usual, to.map(it => Int(it))) { return false }
      @tell_of_ended_clashes(before, who)
    }
    :let_time_pass => {
      if @hour is :evening { @today += 1 }
      @hour = Hour.all[(Int(@hour) + 1) % 3]
    }
  }

  // Nothing but the calendar gives a lesson back a period that it has already missed.
  if step is :toggle_rotating(who, _, _, _) | :toggle_dated(who, _, _, _) {
    missed = before.clashes().filter(id => before.is_over(id.date.day, id.slot.period))
    if missed.any(id => @has_its_room(id)) {
      self = before
      return false
    }

    @tell_of_ended_clashes(before, who)
  }

  // A clash is no longer new once its lesson has gone, or nothing else has its period.
  after = copy self
  @new_clashes.retain(id => after.is_kept_out(id))
  true
}

fn Paper.is_kept_out(self, id: LessonId) -> Bool {
  (room, day, usual) = (id.slot.room, id.date.day, Int(id.slot.period))
  @lesson(room, day, usual) is not none
    and @standing(room, day, usual) is not :as_usual
    and @page(room, day).bookings.has(usual)
}

fn Paper.tell_of_ended_clashes(edit self, before: Paper, who: Person) {
  for id in before.clashes() {
    (room, day, usual) = (id.slot.room, id.date.day, Int(id.slot.period))
    lesson = @lesson(room, day, usual) else continue
    if lesson.holder != who and @standing(room, day, usual) is :as_usual {
      @tell(lesson, (room, day, usual), "has its period back, so its clash is gone.")
    }
  }
}

fn Paper.has_its_room(self, id: LessonId) -> Bool {
  @lesson(id.slot.room, id.date.day, id.slot.period) is not none and not @clashes().has(id)
}

fn Paper.move(edit self, who: Person, room: Room, day: Int, usual: Int, to: Int?) -> Bool {
  lesson = @lesson(room, day, usual) else return false
  if who != lesson.holder and who is not :office { return false }
  is_taught = match @standing(room, day, usual) {
    :as_usual => @is_over(day, usual)
    :moved(period) => @is_over(day, period)
    :clash | :skipped => day < @today
  }

  if is_taught or (to is some(period) and not @can_have(room, day, period)) { return false }
  if to == usual {
    _ = @moves.swap_remove((room, day, usual))
  } else {
    @moves[(room, day, usual)] = to
  }

  if who != lesson.holder {
    back: Str = if to == usual { " back" } else { "" }
    what: Text = if to is some(period) { "moved{back} to period {period}" } else { "skipped" }
    @tell(lesson, (room, day, usual), "was {what} by School office.")
  }

  true
}

// Returns whether they may, and tells the holder if it's the office's doing.
fn Paper.cancel(edit self, who: Person, booking: Booking, what: Str) -> Bool {
  if who == booking.holder { return true }
  if who is :office { @notices.push((booking.holder, "{booking.title} ({what})")) }
  who is :office
}

fn Paper.renumber(edit self, before: Paper) {
  after = copy self
  for spot, to in before.moves {
    if after.number(spot.1) == before.number(spot.1) { continue }
    _ = @moves.swap_remove(spot)
    @drawer[(spot, before.number(spot.1))] = to
  }

  for key, to in before.drawer {
    (spot, needed) = key
    if after.number(spot.1) != needed { continue }
    _ = @drawer.swap_remove(key)
    is_taken = to is some(period) and @dated.has((spot.0, spot.1, period))
    if not is_taken { @moves[spot] = to }
  }

  @new_clashes = @clashes().filter(id => not before.clashes().has(id))
  for day in after.today..10 {
    if after.number(day) == before.number(day) { continue }
    for room in Room.all {
      for period in 2..=4 { @tell_of_new_number(before, room, day, period) }
    }
  }
}

fn Paper.tell_of_new_number(edit self, before: Paper, room: Room, day: Int, period: Int) {
  spot = (room, day, period)
  if @lesson(room, day, period) is some(lesson) and @standing(room, day, period) is :clash {
    @tell(lesson, spot, "now clashes, and needs another period.")
  }

  if @lesson(room, day, period) is some(lesson) and before.drawer.has((spot, @number(day))) {
    dropped = "but the period that you moved it to is gone, so your move is dropped."
    news: Text = match @standing(room, day, period) {
      :moved(to) => "so your move to period {to} is back."
      :skipped => "so your skip is back."
      :as_usual => "{dropped} It has its usual period."
      :clash => dropped
    }

    @tell(lesson, spot, "is on that date again, {news}")
  }

  if before.lesson(room, day, period) is some(lesson) {
    if before.standing(room, day, period) is :clash {
      @tell(lesson, spot, "is no longer on that date, so its clash is gone.")
    } else if before.moves.has(spot) {
      @tell(lesson, spot, "is no longer on that date, so your move or skip is set aside.")
    }
  }

  event = before.dated.get(spot) else return
  if @number(day) == 0 {
    @tell(event, spot, "is on a day with no school. It hasn't moved, so pick another date.")
  } else if before.number(day) == 0 {
    @tell(event, spot, "is on a school day again.")
  }
}

fn Paper.tell(edit self, booking: Booking, spot: Spot, news: Str) {
  @notices.push((booking.holder, "{booking.title} ({spot_name(spot)}) {news}"))
}

fn room_name(room: Room) -> Text {
  if room is :gym { "Gym" } else { "Library" }
}

fn spot_name(spot: Spot) -> Text {
  (room, day, period) = spot
  weekdays: [Str] = ["Sun", "Mon", "Tue", "Wed", "Thu", "Fri", "Sat"]
  "{room_name(room)}, {weekdays[day % 7]}, Mar {day}, period {period}"
}

// ## The same steps on the server

const chicago = "America/Chicago"

fn settings_with(cycle_length: CycleLength) -> Settings {
  Settings { ..sample_settings(), zone: chicago, cycle_length }
}

// `paper` is as it was before the step, and `clients` are in the order of Person.
fn send_step(clients: [TestClient], paper: Paper, step: Step, title: Text) {
  office = clients[Int(Person.office)]
  match step {
    :toggle_closure(day) => if paper.closed.has(day) {
      undo_snow_day(office, day)
    } else {
      snow_day(office, day)
    }
    :toggle_cycle_length => change_to(office, settings_with(5 - paper.cycle_length))
    :toggle_rotating(who, room, number, period) => {
      slot = Slot { cycle_day: number, room, period }
      if paper.rotating.has((room, number, period)) {
        cancel_every(clients[Int(who)], slot)
      } else {
        reserve_every(clients[Int(who)], slot, title)
      }
    }
    :toggle_dated(who, room, day, period) => {
      place = Place { date: march(day), room, period }
      if paper.dated.has((room, day, period)) {
        cancel_once(clients[Int(who)], place)
      } else {
        reserve_once(clients[Int(who)], place, title)
      }
    }
    :move(room, day, usual, to) => {
      teacher = paper.teacher_of(paper.lesson_id(room, day, usual))
      send_step(clients, paper, :move_for_teacher(teacher, room, day, usual, to), title)
    }
    :move_for_teacher(who, room, day, usual, to) => {
      (id, seen) = (paper.lesson_id(room, day, usual), paper.standing(room, day, usual))
      move_lesson(clients[Int(who)], id, seen, to.map(it => Period(it)))
    }
    :let_time_pass => wait(1m * paper.hour.minutes_to_next)
  }
}

fn expect_same_weeks(office: TestClient, paper: Paper, room: Room) {
  for column in [1, 8].flat_map(day => office.send(Server.week.around(room, march(day))).columns) {
    page = paper.page(room, column.day.date.day)
    for cell in column.cells {
      expect cell.dated is none or cell.lesson is none
      shown: Text = cell.dated?.title else cell.lesson?.label.title else ""
      expect shown == (page.bookings.get(cell.place.period)?.title else "")
    }
  }
}

fn expect_same_report(listed: [Clash], paper: Paper) {
  expect listed
      .filter(it => it.lesson.standing is :clash)
      .map(clash => (clash.lesson.id, clash.is_new))
    == paper.clashes().map(id => (id, paper.new_clashes.has(id)))
  expect listed.all(it => it.is_new == paper.new_clashes.has(it.lesson.id))
}

fn expect_same_news(client: TestClient, who: Person, paper: Paper, for_office: [Clash]) {
  expect told(client).sorted() == paper.notices.filter(it => it.0 == who).map(it => it.1).sorted()
  own = client.send(Server.agenda.mine()).clashes
  expect own.map(lesson => lesson.id) == paper.clashes().filter(id => paper.teacher_of(id) == who)
  for lesson in own {
    // The secretary is offered just what the teacher is.
    expect for_office.any(it => it.lesson.id == lesson.id and it.lesson.offers == lesson.offers)

    (room, day) = (lesson.id.slot.room, lesson.id.date.day)
    expect lesson.rival?.title == paper.page(room, day).bookings.get(lesson.id.slot.period)?.title
    expect lesson.offers.map(offer => Int(offer.period))
      == [1, 2, 3, 4].filter(period => paper.can_have(room, day, period))

    other_room = paper.page(if room is :gym { :library } else { :gym }, day)
    for offer in lesson.offers {
      there = other_room.bookings.get(offer.period)
      expect offer.busy_with == if there?.holder == who { there?.title } else { none }
    }
  }
}

// Each term starts with a moved lesson, and with clashes about to happen in both rooms.
const opening: List<Step> = [
  :toggle_rotating(:ann, :gym, 1, 2),
  :toggle_rotating(:bo, :gym, 2, 3),
  :toggle_rotating(:bo, :library, 1, 4),
  :toggle_rotating(:ann, :library, 2, 2),
  :toggle_dated(:office, :gym, 5, 3),
  :toggle_dated(:bo, :gym, 8, 2),
  :toggle_dated(:ann, :library, 4, 4),
  :toggle_dated(:bo, :library, 9, 2),
  :move(:library, 8, 2, 3),
]

// Returns the clients, at 7:00 on March 3.
fn start_term() -> List<TestClient> {
  clients = [open_school(zone: chicago), invited("Ann").0, invited("Bo").0]
  change_to(clients[0], settings_with(2))
  wait(52h)
  clients
}

fn play_term(steps: [Step]) {
  play(() => {
    clients = start_term()
    var paper = Paper {}
    for i, step in opening + steps {
      before = copy paper
      is_accepted = paper.apply(step, "Step {i}")
      expect is_accepted != (send_step(clients, before, step, "Step {i}") fails _)
      for room in Room.all { expect_same_weeks(clients[0], paper, room) }
      listed = clients[0].send(Server.clashes.report()).clashes
      expect_same_report(listed, paper)
      for who in Person.all { expect_same_news(clients[Int(who)], who, paper, listed) }
    }
  })
}

test "the server agrees with a paper book" (steps: [Step; 18]) with scenarios {
  set_time_limit(5m)
  play_term(steps)
}

// A quick run draws few terms, so this one reaches each kind of notice in the library.
test "the server agrees with a paper book through a snowy week" with scenarios {
  play_term([
    :toggle_closure(3),
    :let_time_pass,
    :let_time_pass,
    :let_time_pass,
    :move(:library, 4, 4, 3),
    :move(:library, 9, 2, none),
    :let_time_pass,
    :let_time_pass,
    :toggle_closure(3),
    :toggle_closure(3),
    :toggle_closure(4),
    :toggle_closure(4),
    :toggle_cycle_length,
    :toggle_dated(:office, :library, 9, 2),
    :toggle_rotating(:office, :library, 1, 4),
  ])
}

test "the server agrees with a paper book about moves that come back, or can't" with scenarios {
  // While Ann's move is set aside, a lesson takes its period, and the next time an event does.
  shift = Step.toggle_closure(3)
  play_term([
    :move(:gym, 9, 2, none),
    shift,
    :toggle_rotating(:bo, :library, 2, 3),
    shift,
    :move_for_teacher(:bo, :library, 8, 2, 4),
    :move_for_teacher(:office, :library, 8, 2, 4),
    :move_for_teacher(:office, :library, 8, 3, none),
    :move(:library, 8, 2, 3),
    shift,
    :toggle_dated(:bo, :library, 8, 3),
    shift,
  ])
}

test "the server agrees with a paper book about a late cancellation" with scenarios {
  // The snow day puts Bo's lesson under Ann's event on March 4. She cancels that evening, and again
  // the next morning.
  until_evening = List.filled(5, Step.let_time_pass)
  cancel = Step.toggle_dated(:ann, :library, 4, 4)
  play_term([Step.toggle_closure(3)] + until_evening + [cancel, :let_time_pass, cancel])
}

// ## A closure that's taken back
// This compares the server with itself, so it would notice a mistake that the paper book shared.

fn timetables(user: TestClient) -> List<week.Week> {
  Room.all.flat_map(room => [1, 8].map(day => user.send(Server.week.around(room, march(day)))))
}

test "closing days and reopening them leaves every lesson where it was" (
  steps: [Step; 12],
  days: [MarchDay; 3],
  reopens_in_reverse: Bool,
) with scenarios {
  set_time_limit(5m)
  play(() => {
    clients = start_term()
    var paper = Paper {}
    for step in opening + [Step.move(:gym, 9, 2, none)] + steps {
      before = copy paper
      expect paper.apply(step, "Class") != (send_step(clients, before, step, "Class") fails _)
    }

    office = clients[Int(Person.office)]
    as_it_was = timetables(office)
    var closed = List<Int>()
    for day in days {
      if paper.number(day) == 0 or closed.has(day) { continue }
      snow_day(office, day)
      closed.push(day)
    }

    if reopens_in_reverse { closed.reverse() }
    for day in closed { undo_snow_day(office, day) }
    expect timetables(office) == as_it_was
  })
}
