// The room book as a secretary would keep it on paper. It calls none of the server's code or its
// wording, and only borrows plain types, so that one slip can't change both.
import ../../share/terms { CycleLength, LessonId, Periods, Room, Slot, Standing }
import ./sample { march }

// The book is small, so that steps often run into each other. March 6 and 7 are a weekend.
pub type MarchDay = Int where 3 <= it <= 9
pub type Number = Int where 1 <= it <= 2
pub type Row = Int where 2 <= it <= 4
pub type Person = office | ann | bo

// There are up to two events at a time, each of which lasts for up to three days.
pub type Which = first | second
pub type ExtraDays = Int where 0 <= it <= 2

pub table Hours | periods: Periods | words: Str {
  all_day       | [1, 2, 3, 4]     | "periods 1 to 4"
  early         | [1, 2]           | "periods 1 and 2"
  middle        | [3]              | "period 3"
  late          | [3, 4]           | "periods 3 and 4"
  but_one       | [1, 2, 4]        | "periods 1, 2 and 4"
}

// One of the dated reservations that there are, counting round them in the order of their spots.
pub type Pick = Int where 0 <= it <= 5

pub data Wish { room: Room, day: MarchDay, extra_days: ExtraDays, hours: Hours }

// A toggle cancels what's there, and otherwise reserves. A plain move is its own teacher's. To plan
// an event is to book it, or to change it if it's been booked. The office does all that.
// A visit's date is changed by its holder, unless the step names someone. A late start may be
// saved together with a new cycle length.
pub type Step =
  | toggle_closure(MarchDay)
  | toggle_cycle_length
  | toggle_late_start(with_cycle: Bool)
  | toggle_rotating(Person, Room, Number, Row)
  | toggle_dated(Person, Room, MarchDay, Row)
  | move(Room, MarchDay, Row, Row?)
  | move_for_teacher(Person, Room, MarchDay, Row, Row?)
  | change_date(Person?, Pick, MarchDay, Hours)
  | plan_event(Which, Wish)
  | cancel_event(Which)
  | skip_stuck(Which)
  | let_time_pass

// The school is in Chicago, so by the evening it's tomorrow in UTC.
pub table Hour | periods_over: Int | late_periods_over: Int | minutes_to_next: Int {
  morning      | 0                 | 0                      | 185  // 7:00
  recess       | 2                 | 0                      | 535  // 10:05
  evening      | 4                 | 4                      | 720  // 19:00
}

pub data Booking { holder: Person, title: Text, since: Int = 1 }

// A room, a day of March and a period. For a lesson, that's its usual period.
pub type Spot = (Room, Int, Int)

// `spots` has all that it holds, even what has ended.
pub data Happening { title: Text, wish: Wish, spots: List<Spot> }

pub data Paper {
  today: Int = 3,
  hour: Hour = :morning,
  starts_late: Bool = false,
  cycle_length: CycleLength = 2,
  closed: Set<Int> = Set(),
  rotating: Map<(Room, Int, Int), Booking> = Map(),  // by room, number and period
  dated: Map<Spot, Booking> = Map(),
  events: Map<Which, Happening> = Map(),
  canceled_events: List<Happening> = [],
  moves: Map<Spot, Int?> = Map(),
  drawer: Map<(Spot, Int), Int?> = Map(),  // moves that are set aside, with the number they need
  new_clashes: List<LessonId> = [],
  notices: List<(Person, Text)> = [],
}

// One room's day: what's in each period, and the usual periods of the lessons that didn't fit.
pub data Page { bookings: Map<Int, Booking> = Map(), clashes: List<Int> = [] }

fn is_weekend(day: Int) -> Bool { day % 7 == 6 or day % 7 == 0 }

// This is 0 if there's no school.
pub fn Paper.number(self, day: Int) -> Int {
  if is_weekend(day) or @closed.has(day) { return 0 }
  var number = 0
  for earlier in 1..=day {
    if is_weekend(earlier) or @closed.has(earlier) { continue }
    number = if number == @cycle_length { 1 } else { number + 1 }
  }

  number
}

fn Paper.is_over(self, day: Int, period: Int) -> Bool {
  periods_over = if @starts_late { @hour.late_periods_over } else { @hour.periods_over }
  day < @today or (day == @today and period <= periods_over)
}

fn Paper.lesson(self, room: Room, day: Int, usual: Int) -> Booking? {
  booking = try @rotating.get((room, @number(day), usual))
  if day < booking.since { none } else { booking }
}

// Dated reservations and events are inked in first, then the moved lessons, and then the rest where
// they fit.
pub fn Paper.page(self, room: Room, day: Int) -> Page {
  var page = Page {}
  for period in 1..=4 {
    if @dated.get((room, day, period)) is some(booking) { page.bookings[period] = booking }
  }

  for event in @events.values() + @canceled_events {
    for spot in event.spots {
      if (spot.0, spot.1) != (room, day) { continue }
      expect not page.bookings.has(spot.2)
      page.bookings[spot.2] = Booking { holder: :office, title: event.title }
    }
  }

  for is_moved in [true, false] {
    for usual in 2..=4 {
      booking = @lesson(room, day, usual) else continue
      if @moves.has((room, day, usual)) != is_moved { continue }
      period = (if is_moved { @moves[(room, day, usual)] } else { some(usual) }) else continue
      if page.bookings.has(period) {
        page.clashes.push(usual)
      } else {
        page.bookings[period] = booking
      }
    }
  }

  page
}

fn Paper.can_have(self, room: Room, day: Int, period: Int) -> Bool {
  @number(day) != 0 and not @is_over(day, period) and not @page(room, day).bookings.has(period)
}

pub fn Paper.standing(self, room: Room, day: Int, usual: Int) -> Standing {
  if @page(room, day).clashes.has(usual) { return :clash }
  match @moves.get((room, day, usual)) {
    none => :as_usual
    some(none) => :skipped
    some(some(period)) => :moved(period)
  }
}

// The period that a lesson would have if nothing were in its way.
pub fn Paper.wanted(self, room: Room, day: Int, usual: Int) -> Int {
  if @moves.get((room, day, usual)) is some(some(period)) { period } else { usual }
}

pub fn Paper.lesson_id(self, room: Room, day: Int, usual: Int) -> LessonId {
  LessonId { date: march(day), slot: Slot { cycle_day: max(1, @number(day)), room, period: usual } }
}

pub fn Paper.clashes(self) -> List<LessonId> {
  var found = List<LessonId>()
  for day in @today..12 {
    for room in Room.all {
      for usual in @page(room, day).clashes.sorted() { found.push(@lesson_id(room, day, usual)) }
    }
  }

  found
}

pub fn Paper.teacher_of(self, id: LessonId) -> Person {
  @lesson(id.slot.room, id.date.day, id.slot.period)?.holder else :office
}

// ## Steps on paper

// Returns false if the step should be refused, and then changes nothing.
pub fn Paper.apply(edit self, step: Step, title: Text) -> Bool {
  before = copy self
  if not @attempt(before, step, title) {
    self = before
    return false
  }

  // A clash is no longer new once its lesson has gone, or nothing else has its period.
  after = copy self
  @new_clashes.retain(id => after.is_kept_out(id))
  true
}

// Each of these returns whether the step is allowed, and may leave one that isn't half done.
fn Paper.attempt(edit self, before: Paper, step: Step, title: Text) -> Bool {
  match step {
    :toggle_closure(day) => @toggle_closure(before, day)
    :toggle_cycle_length => @toggle_cycle_length(before)
    :toggle_late_start(with_cycle) => @toggle_late_start(before, with_cycle)
    :toggle_rotating(who, room, number, period) =>
      @toggle_rotating(before, who, (room, number, period), title)
    :toggle_dated(who, room, day, period) => @toggle_dated(before, who, (room, day, period), title)
    :move(room, day, usual, to) => {
      teacher = @teacher_of(@lesson_id(room, day, usual))
      @attempt(before, :move_for_teacher(teacher, room, day, usual, to), title)
    }
    :move_for_teacher(who, room, day, usual, to) =>
      @move(before, who, (room, day, usual), to.map(it => Int(it)))
    :change_date(who, pick, day, hours) => @change_date(before, who, pick, day, hours)
    :plan_event(which, wish) => @plan_event(before, which, wish, title)
    :cancel_event(which) => @cancel_event(before, which)
    :skip_stuck(which) => @skip_stuck(before, which)
    :let_time_pass => @let_time_pass()
  }
}

fn Paper.is_kept_out(self, id: LessonId) -> Bool {
  (room, day, usual) = (id.slot.room, id.date.day, Int(id.slot.period))
  @lesson(room, day, usual) is not none
    and @standing(room, day, usual) is not :as_usual
    and (@page(room, day).bookings.has(usual) or @standing(room, day, usual) is :clash)
}

fn Paper.let_time_pass(edit self) -> Bool {
  if @hour is :evening { @today += 1 }
  @hour = Hour.all[(Int(@hour) + 1) % 3]
  true
}

// ## Reservations and moves on paper

fn Paper.toggle_rotating(
  edit self,
  before: Paper,
  who: Person,
  key: (Room, Int, Int),
  title: Text,
) -> Bool {
  (room, number, period) = key
  if before.rotating.get(key) is some(booking) {
    if not @cancel(who, booking, "{room_name(room)}, every Day {number}, period {period}") {
      return false
    }

    _ = @rotating.swap_remove(key)
    @moves.retain((spot, _) => (spot.0, before.number(spot.1), spot.2) != key)
    @drawer.retain(((spot, needed), _) => (spot.0, needed, spot.2) != key)
  } else {
    since = if @is_over(@today, period) { @today + 1 } else { @today }
    @rotating[key] = Booking { holder: who, title, since }
  }

  @end_clashes_in_time(before, who)
}

fn Paper.toggle_dated(edit self, before: Paper, who: Person, spot: Spot, title: Text) -> Bool {
  if before.dated.get(spot) is some(booking) {
    if not @cancel(who, booking, spot_name(spot)) { return false }
    _ = @dated.swap_remove(spot)
  } else {
    if not @can_have(spot.0, spot.1, spot.2) { return false }
    @dated[spot] = Booking { holder: who, title }
  }

  @end_clashes_in_time(before, who)
}

// Returns whether they may, and tells the holder if it's the office's doing.
fn Paper.cancel(edit self, who: Person, booking: Booking, what: Str) -> Bool {
  if who == booking.holder { return true }
  if who is :office { @notices.push((booking.holder, "{booking.title} ({what})")) }
  who is :office
}

fn Paper.move(edit self, before: Paper, who: Person, spot: Spot, to: Int?) -> Bool {
  (room, day, usual) = spot
  lesson = @lesson(room, day, usual) else return false
  if who != lesson.holder and who is not :office { return false }
  is_taught = match @standing(room, day, usual) {
    :as_usual => @is_over(day, usual)
    :moved(period) => @is_over(day, period)
    :clash | :skipped => day < @today
  }

  if is_taught or (to is some(period) and not @can_have(room, day, period)) { return false }
  if to == usual { _ = @moves.swap_remove(spot) } else { @moves[spot] = to }

  if who != lesson.holder {
    back: Str = if to == usual { " back" } else { "" }
    what: Text = if to is some(period) { "moved{back} to period {period}" } else { "skipped" }
    @tell(lesson, spot, "was {what} by School office.")
  }

  @tell_of_ended_clashes(before, who)
  true
}

// Nothing but the calendar gives a lesson back a period that it has already missed.
fn Paper.end_clashes_in_time(edit self, before: Paper, who: Person) -> Bool {
  missed = before.clashes().filter(id => before.is_over(id.date.day, id.slot.period))
  if missed.any(id => @has_its_room(id)) { return false }
  @tell_of_ended_clashes(before, who)
  true
}

fn Paper.has_its_room(self, id: LessonId) -> Bool {
  @lesson(id.slot.room, id.date.day, id.slot.period) is not none and not @clashes().has(id)
}

fn Paper.tell_of_ended_clashes(edit self, before: Paper, who: Person) {
  for id in before.clashes() {
    (room, day, usual) = (id.slot.room, id.date.day, Int(id.slot.period))
    lesson = @lesson(room, day, usual) else continue
    if lesson.holder != who and @standing(room, day, usual) is :as_usual {
      @tell(lesson, (room, day, usual), "has its period back, so its clash is gone.")
    }
  }
}

// ## Visits on paper

pub fn Paper.picked(self, pick: Pick) -> Spot? {
  if @dated.is_empty() { return none }
  @dated.keys().sorted_by(spot => (Int(spot.0), spot.1, spot.2))[pick % @dated.size]
}

pub fn Paper.visit_periods(self, spot: Spot) -> List<Int> {
  Booking { holder, title, .. } = @dated[spot]
  [1, 2, 3, 4].filter(period => {
    @dated.get((spot.0, spot.1, period)) is some(other)
      and (other.holder, other.title) == (holder, title)
  })
}

pub fn Paper.offered(self, spot: Spot, day: Int) -> List<Int> {
  [1, 2, 3, 4].filter(period => day != spot.1 and @can_have(spot.0, day, period))
}

fn Paper.change_date(
  edit self,
  before: Paper,
  who: Person?,
  pick: Pick,
  day: Int,
  hours: Hours,
) -> Bool {
  spot = @picked(pick) else return false
  booking = before.dated[spot]
  if who is some(asker) and asker != booking.holder { return false }
  if not hours.periods.all(period => @offered(spot, day).has(period)) { return false }
  for period in @visit_periods(spot) { _ = @dated.swap_remove((spot.0, spot.1, period)) }
  for period in hours.periods { @dated[(spot.0, day, period)] = booking }
  @end_clashes_in_time(before, booking.holder)
}

// ## Events on paper

fn Paper.spots_to_come(self, wish: Wish) -> List<Spot> {
  var wanted = List<Spot>()
  for day in wish.day..=wish.day + wish.extra_days {
    for period in wish.hours.periods {
      if not is_weekend(day) and not @is_over(day, period) { wanted.push((wish.room, day, period)) }
    }
  }

  wanted
}

fn Paper.plan_event(edit self, before: Paper, which: Which, wish: Wish, title: Text) -> Bool {
  wanted = @spots_to_come(wish)
  is_taken = wanted.any(spot => {
    @dated.has(spot) or @events.any((other, event) => other != which and event.spots.has(spot))
  })

  if is_taken or wanted.all(spot => @number(spot.1) == 0) { return false }
  ended = (@events.get(which)?.spots else []).filter(spot => @is_over(spot.1, spot.2))
  @events[which] = Happening { title, wish, spots: ended + wanted }
  @tell_of_event(before)
  true
}

fn Paper.cancel_event(edit self, before: Paper, which: Which) -> Bool {
  event = @events.swap_remove(which) else return false
  spots = event.spots.filter(spot => before.is_over(spot.1, spot.2))
  @canceled_events.push(Happening { ..event, spots })
  @tell_of_event(before)
  true
}

fn Paper.skip_stuck(edit self, before: Paper, which: Which) -> Bool {
  event = before.events.get(which) else return false
  for id in before.clashes_with(event).filter(id => before.is_stuck(id)) {
    spot = (id.slot.room, id.date.day, Int(id.slot.period))
    @moves[spot] = none
    @tell_teacher(spot, "was skipped by School office, since its day has no free period.")
  }

  true
}

fn Paper.clashes_with(self, event: Happening) -> List<LessonId> {
  @clashes().filter(id => {
    (room, day) = (id.slot.room, id.date.day)
    event.spots.has((room, day, @wanted(room, day, id.slot.period)))
  })
}

pub fn Paper.free_periods(self, id: LessonId) -> List<Int> {
  [1, 2, 3, 4].filter(period => @can_have(id.slot.room, id.date.day, period))
}

pub fn Paper.is_stuck(self, id: LessonId) -> Bool { @free_periods(id).is_empty() }

fn Paper.tell_of_event(edit self, before: Paper) {
  after = copy self
  for id in after.clashes().filter(id => not before.clashes().has(id)) {
    spot = (id.slot.room, id.date.day, Int(id.slot.period))
    @tell_teacher(spot, after.clash_words(spot))
    @new_clashes.retain(marked => marked != id)
  }

  for id in before.clashes().filter(id => not after.clashes().has(id)) {
    spot = (id.slot.room, id.date.day, Int(id.slot.period))
    @tell_teacher(spot, after.ended_words(spot))
  }

  for spot, _ in after.moves {
    (room, day, usual) = spot
    if after.can_have(room, day, usual) and not before.can_have(room, day, usual) {
      @tell_teacher(spot, after.away_words(spot))
    }
  }
}

fn Paper.ended_words(self, spot: Spot) -> Text {
  match @moves.get(spot) {
    some(some(period)) => "has period {period} back, where it was moved, so its clash is gone."
    else => "has its period back, so its clash is gone."
  }
}

fn Paper.away_words(self, spot: Spot) -> Text {
  what: Text = if @moves[spot] is some(period) { "moved to period {period}" } else { "skipped" }
  "is still {what}, but its usual period is free again."
}

fn Paper.clash_words(self, spot: Spot) -> Text {
  if @moves.get(spot) is some(some(period)) {
    return "now clashes in period {period}, where it was moved, and needs another period."
  }

  "now clashes, and needs another period."
}

// The office isn't told of its own act.
fn Paper.tell_teacher(edit self, spot: Spot, news: Str) {
  lesson = @lesson(spot.0, spot.1, spot.2) else panic("there's no such lesson")
  if lesson.holder is not :office { @tell(lesson, spot, news) }
}

fn Paper.tell_of_events_days(edit self, before: Paper) {
  for event in @events.values() {
    (first, last) = (max(event.wish.day, before.today), event.wish.day + event.wish.extra_days)
    days = event.spots.map(spot => spot.1).filter(day => first <= day <= last)
    name = event_name(event)
    if days.any(day => before.number(day) != 0 and @number(day) == 0) {
      @notices.push(
        (:office, "{name} is on a day with no school. It hasn't moved, so check its dates.")
      )
    } else if days.any(day => before.number(day) == 0 and @number(day) != 0) {
      @notices.push((:office, "{name} is on a school day again."))
    }
  }
}

// As `readings.listed_events` writes them.
pub fn Paper.listed_events(self) -> List<Text> {
  @events.values().filter_map(event => {
    left = event.spots.filter(spot => not @is_over(spot.1, spot.2))
    if left.is_empty() { return none }
    outlook: Str = if left.all(spot => @number(spot.1) == 0) { "stranded" } else { "coming" }
    ids = @clashes_with(event)
    "{event.title}: {outlook}, {ids.size} unsettled, {ids.count(id => @is_stuck(id))} stuck"
  })
}

// ## New times on paper

fn Paper.toggle_late_start(edit self, before: Paper, with_cycle: Bool) -> Bool {
  @starts_late = not @starts_late
  if not @redraw_events() { return false }
  if with_cycle { _ = @toggle_cycle_length(before) }
  @tell_of_new_times(before, tells_the_office: with_cycle)
  true
}

// Rubs out all that events have still to come, and inks in what they list. Returns false if one
// would share a period.
fn Paper.redraw_events(edit self) -> Bool {
  was = copy self
  for edit event in @canceled_events { event.spots.retain(spot => was.is_over(spot.1, spot.2)) }

  var taken = @dated.keys()
  for which, event in was.events {
    wanted = was.spots_to_come(event.wish)
    if wanted.any(spot => taken.has(spot)) { return false }
    taken += wanted
    ended = event.spots.filter(spot => was.is_over(spot.1, spot.2))
    @events[which] = Happening { ..event, spots: ended + wanted }
  }

  true
}

fn Paper.event_at(self, spot: Spot) -> Text? {
  (@events.values() + @canceled_events).first_where(event => event.spots.has(spot))?.title
}

// A day that has a new number is left to `renumber`.
fn Paper.tell_of_new_times(edit self, before: Paper, tells_the_office: Bool = false) {
  after = copy self
  for day in after.today..12 {
    if after.number(day) != before.number(day) { continue }
    for room in Room.all {
      for usual in 2..=4 {
        lesson = after.lesson(room, day, usual) else continue
        news = after.news_of_new_times(before, (room, day, usual))
        if lesson.holder is not :office or tells_the_office {
          for line in news { @tell(lesson, (room, day, usual), line) }
        }

        if after.standing(room, day, usual) is :clash
            and before.standing(room, day, usual) is not :clash {
          @new_clashes.retain(marked => marked != after.lesson_id(room, day, usual))
        }
      }
    }
  }
}

fn Paper.news_of_new_times(self, before: Paper, spot: Spot) -> List<Text> {
  (room, day, usual) = spot
  wanted = (room, day, @wanted(room, day, usual))
  (clashed, clashes) =
    (before.standing(room, day, usual) is :clash, @standing(room, day, usual) is :clash)
  var news = List<Text>()
  if clashes and not clashed {
    news.push("{@clash_words(spot)} {@event_at(wanted) else "?"} has taken that period.")
  } else if clashed and not clashes {
    news.push("{@ended_words(spot)} {before.event_at(wanted) else "?"} has given up that period.")
  }

  if @moves.has(spot) and before.event_at(spot) is some(title) and @can_have(room, day, usual) {
    news.push("{@away_words(spot)} {title} has given up that period.")
  }

  news
}

// ## The calendar on paper

fn Paper.toggle_closure(edit self, before: Paper, day: Int) -> Bool {
  if is_weekend(day) { return false }
  if @closed.has(day) { _ = @closed.swap_remove(day) } else { _ = @closed.add(day) }
  @renumber(before)
  true
}

fn Paper.toggle_cycle_length(edit self, before: Paper) -> Bool {
  @cycle_length = if @cycle_length == 2 { 3 } else { 2 }
  @renumber(before)
  true
}

fn Paper.renumber(edit self, before: Paper) {
  after = copy self
  for spot, to in before.moves {
    if after.number(spot.1) == before.number(spot.1) { continue }
    _ = @moves.swap_remove(spot)
    @drawer[(spot, before.number(spot.1))] = to
  }

  for key, to in before.drawer {
    (spot, needed) = key
    if after.number(spot.1) != needed { continue }
    _ = @drawer.swap_remove(key)
    is_taken = to is some(period) and @dated.has((spot.0, spot.1, period))
    if not is_taken { @moves[spot] = to }
  }

  @new_clashes = @clashes().filter(id => not before.clashes().has(id))
  @tell_of_events_days(before)
  for day in after.today..12 {
    if after.number(day) == before.number(day) { continue }
    for room in Room.all {
      for period in 1..=4 { @tell_of_new_number(before, room, day, period) }
    }
  }
}

fn Paper.tell_of_new_number(edit self, before: Paper, room: Room, day: Int, period: Int) {
  spot = (room, day, period)
  if @lesson(room, day, period) is some(lesson) and @standing(room, day, period) is :clash {
    @tell(lesson, spot, @clash_words(spot))
  }

  if @lesson(room, day, period) is some(lesson) and before.drawer.has((spot, @number(day))) {
    dropped = "but the period that you moved it to is gone, so your move is dropped."
    news: Text = match @standing(room, day, period) {
      :moved(to) => "so your move to period {to} is back."
      :skipped => "so your skip is back."
      :as_usual => "{dropped} It has its usual period."
      :clash if @moves.has(spot) => "so your move to period {@wanted(room, day, period)} is back."
      :clash => dropped
    }

    @tell(lesson, spot, "is on that date again, {news}")
  }

  if before.lesson(room, day, period) is some(lesson) {
    if before.standing(room, day, period) is :clash {
      @tell(lesson, spot, "is no longer on that date, so its clash is gone.")
    }

    if before.moves.has(spot) {
      @tell(lesson, spot, "is no longer on that date, so your move or skip is set aside.")
    }
  }

  visit = before.dated.get(spot) else return
  if @number(day) == 0 {
    @tell(visit, spot, "is on a day with no school. It hasn't moved, so pick another date.")
  } else if before.number(day) == 0 {
    @tell(visit, spot, "is on a school day again.")
  }
}

fn Paper.tell(edit self, booking: Booking, spot: Spot, news: Str) {
  @notices.push((booking.holder, "{booking.title} ({spot_name(spot)}) {news}"))
}

// ## Names on paper

fn room_name(room: Room) -> Text {
  if room is :gym { "Gym" } else { "Library" }
}

fn day_name(day: Int) -> Text {
  weekdays: [Str] = ["Sun", "Mon", "Tue", "Wed", "Thu", "Fri", "Sat"]
  "{weekdays[day % 7]}, Mar {day}"
}

fn spot_name(spot: Spot) -> Text {
  (room, day, period) = spot
  "{room_name(room)}, {day_name(day)}, period {period}"
}

fn event_name(event: Happening) -> Text {
  Wish { room, day, extra_days, hours } = event.wish
  until: Text = if extra_days == 0 { "" } else { " to {day_name(day + extra_days)}" }
  "{event.title} ({room_name(room)}, {day_name(day)}{until}, {hours.words})"
}
