// Plays random terms against the real server and against a paper book, which shares no code with
// it. After each step the two have to agree on what was refused, who has the gym, and what clashes.
import calls { Seen }
import server/scenarios { TestClient }
import ./account { signed_in }
import ./agenda
import ./clashes
import ./closures { snow_day, undo_snow_day }
import ./dated { cancel_once, gym_on, reserve_once }
import ./lessons { move_lesson }
import ./main { play }
import ./rotation { cancel_every, gym_every, reserve_every }
import ./school { march }
import ./setup { Settings, sample_settings }
import ./week

// The book is small, so that steps often run into each other. March 6 and 7 are a weekend.
type MarchDay = Int where 3 <= it <= 9
type Number = Int where 1 <= it <= 2
type Row = Int where 2 <= it <= 4

type Step =
  | toggle_closure(MarchDay)
  | toggle_rotating(Number, Row)
  | toggle_dated(MarchDay, Row)
  | move(MarchDay, Row, Row?)

data Paper {
  closed: Set<Int> = Set(),
  rotating: Map<(Int, Int), Text> = Map(),  // titles, by number and period
  dated: Map<(Int, Int), Text> = Map(),     // titles, by day and period
  moves: Map<(Int, Int), Int?> = Map(),     // new periods, by day and usual period
}

// One day's page: the title in each period, and the usual periods of the lessons that didn't fit.
data Page { titles: Map<Int, Text> = Map(), clashes: List<Int> = [] }

fn is_weekend(day: Int) -> Bool { day % 7 == 6 or day % 7 == 0 }

// This is 0 if there's no school.
fn Paper.number(self, day: Int) -> Int {
  if is_weekend(day) or @closed.has(day) { return 0 }
  var number = 2
  for earlier in 1..=day {
    if not is_weekend(earlier) and not @closed.has(earlier) { number = 3 - number }
  }

  number
}

// Dated reservations are inked in first, then the moved lessons, and then the rest where they fit.
fn Paper.page(self, day: Int) -> Page {
  var page = Page {}
  for period in 2..=4 {
    if @dated.get((day, period)) is some(title) { page.titles[period] = title }
  }

  for is_moved in [true, false] {
    for usual in 2..=4 {
      title = @rotating.get((@number(day), usual)) else continue
      if @moves.has((day, usual)) != is_moved { continue }
      period = (if is_moved { @moves[(day, usual)] } else { some(usual) }) else continue
      if page.titles.has(period) { page.clashes.push(usual) } else { page.titles[period] = title }
    }
  }

  page
}

fn Paper.is_free(self, day: Int, period: Int) -> Bool {
  @number(day) != 0 and not @page(day).titles.has(period)
}

// Returns false if the step should be refused.
fn Paper.apply(edit self, step: Step, title: Text) -> Bool {
  before = copy self
  match step {
    :toggle_closure(day) => {
      if is_weekend(day) { return false }
      if @closed.has(day) { _ = @closed.swap_remove(day) } else { _ = @closed.add(day) }
      after = copy self
      @moves.retain((key, _) => after.number(key.0) == before.number(key.0))
    }
    :toggle_rotating(number, period) => {
      if @rotating.swap_remove((number, period)) is none { @rotating[(number, period)] = title }
      @moves.retain((key, _) => before.number(key.0) != number or key.1 != period)
    }
    :toggle_dated(day, period) => {
      if @dated.swap_remove((day, period)) is not none { return true }
      if not @is_free(day, period) { return false }
      @dated[(day, period)] = title
    }
    :move(day, usual, to) => {
      if not @rotating.has((@number(day), usual)) { return false }
      if to is some(period) and not @is_free(day, period) { return false }
      if to == usual {
        _ = @moves.swap_remove((day, usual))
      } else {
        @moves[(day, usual)] = to.map(it => Int(it))
      }
    }
  }

  true
}

// `paper` is as it was before the step.
fn send_step(user: TestClient, paper: Paper, step: Step, title: Text) {
  match step {
    :toggle_closure(day) => if paper.closed.has(day) {
      undo_snow_day(user, day)
    } else {
      snow_day(user, day)
    }
    :toggle_rotating(number, period) => {
      slot = gym_every(number, period)
      if paper.rotating.has((number, period)) {
        cancel_every(user, slot)
      } else {
        reserve_every(user, slot, title)
      }
    }
    :toggle_dated(day, period) => {
      place = gym_on(day, period)
      if paper.dated.has((day, period)) {
        cancel_once(user, place)
      } else {
        reserve_once(user, place, title)
      }
    }
    :move(day, usual, to) => {
      id = LessonId { date: march(day), slot: gym_every(max(1, paper.number(day)), usual) }
      move_lesson(user, id, standing_on_paper(paper, day, usual), to.map(it => Period(it)))
    }
  }
}

fn standing_on_paper(paper: Paper, day: Int, usual: Int) -> Standing {
  if paper.page(day).clashes.has(usual) { return :clash }
  match paper.moves.get((day, usual)) {
    none => :as_usual
    some(none) => :skipped
    some(some(period)) => :moved(period)
  }
}

fn Paper.clashes(self) -> List<LessonId> {
  var found = List<LessonId>()
  for day in 3..=9 {
    for usual in @page(day).clashes.sorted() {
      found.push(LessonId { date: march(day), slot: gym_every(@number(day), usual) })
    }
  }

  found
}

fn expect_agreement(user: TestClient, paper: Paper) {
  for column in [1, 8].flat_map(day => user.send(Server.week.around(:gym, march(day))).columns) {
    page = paper.page(column.day.date.day)
    for cell in column.cells {
      expect cell.dated is none or cell.lesson is none
      shown: Text = cell.dated?.title else cell.lesson?.label.title else ""
      expect shown == (page.titles.get(cell.place.period) else "")
    }
  }

  own = user.send(Server.agenda.mine()).clashes
  expect own.map(lesson => lesson.id) == paper.clashes()
  for lesson in own {
    free = [1, 2, 3, 4].filter(period => paper.is_free(lesson.id.date.day, period))
    expect lesson.offers.map(offer => Int(offer.period)) == free
  }
}

fn expect_new_clashes(user: TestClient, before: Paper, after: Paper) {
  listed = user.send(Server.clashes.report()).clashes.filter(clash => clash.is_new)
  expect listed.map(clash => clash.lesson.id)
    == after.clashes().filter(id => not before.clashes().has(id))
}

// Each term starts with a clash or two about to happen.
const opening: List<Step> = [
  :toggle_rotating(1, 2),
  :toggle_rotating(2, 3),
  :toggle_dated(5, 3),
  :toggle_dated(8, 2),
]

test "the server agrees with a paper book" (steps: [Step; 14]) with scenarios {
  set_time_limit(3m)
  play(() => {
    office = signed_in("office")
    office.send(Server.setup.start(Settings { ..sample_settings(), cycle_length: 2 }))
    var paper = Paper {}
    for i, step in opening + steps.map(it => it) {
      before = copy paper
      is_accepted = paper.apply(step, "Step {i}")
      expect is_accepted != (send_step(office, before, step, "Step {i}") fails _)
      expect_agreement(office, paper)
      if is_accepted and step is :toggle_closure(_) { expect_new_clashes(office, before, paper) }
    }
  })
}
