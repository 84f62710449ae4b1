// Which dates are school days, and which number in the cycle each one has. No number is ever saved
// with a date, so a closure renumbers the following days just by being here.
import time { Date, DayNumber }
import ../share/terms { CycleDay, CycleLength, Day, Reason }

pub data Calendar {
  first_day: Date,
  last_day: Date,
  cycle_length: CycleLength,
  closures: Map<Date, Reason> = Map(),
}

// Whether there would be school on this date if it weren't for closures.
pub fn Calendar.is_in_session(self, date: Date) -> Bool {
  @first_day <= date <= @last_day and date.weekday() <= 5
}

pub fn Calendar.is_school_day(self, date: Date) -> Bool {
  @is_in_session(date) and not @closures.has(date)
}

pub fn Calendar.cycle_day(self, date: Date) -> CycleDay? {
  claim (result is none)
    == (@closures.has(date) or date.weekday() > 5 or date < @first_day or date > @last_day)
  claim if result is some(number) { number <= @cycle_length }

  if not @is_school_day(date) { return none }
  @school_days_before(date.day_number()) % @cycle_length + 1
}

// Every school day's number. `cycle_day` counts from the year's start, so this is far quicker for
// many dates.
pub fn Calendar.numbers(self) -> Map<Date, CycleDay> {
  claim every date: Date { result.get(date) == @cycle_day(date) }

  var numbers = Map<Date, CycleDay>(), count = 0
  for day in @first_day.day_number()..=@last_day.day_number() {
    invariant count == count_before(self, day)
    invariant every date: Date {
      numbers.get(date) == if date.day_number() < day { @cycle_day(date) } else { none }
    }

    next = Date.from_day_number(day)
    if not @is_school_day(next) { continue }
    numbers[next] = count % @cycle_length + 1
    count += 1
  }

  numbers
}

pub fn Calendar.day(self, date: Date) -> Day {
  if @cycle_day(date) is some(number) { return Day { date, kind: :school(number) } }
  if @is_in_session(date) and @closures.get(date) is some(reason) {
    return Day { date, kind: :closed(reason) }
  }

  Day { date, kind: :no_school }
}

// The weekdays of the school year from `first` through `last`, whether they're open or closed.
pub fn Calendar.session_dates(self, first: Date, last: Date) -> List<Date> {
  claim every date: Date {
    result.has(date) == (first <= date <= last and @is_in_session(date))
  }

  max(first, @first_day).through(min(last, @last_day)).filter(date => @is_in_session(date))
}

pub fn Calendar.all_session_dates(self) -> List<Date> { @session_dates(@first_day, @last_day) }

pub fn Calendar.dates_numbered(self, number: CycleDay, since: Date) -> List<Date> {
  @session_dates(since, @last_day).filter(date => @cycle_day(date) == number)
}

// Days in the range that are already closed keep their own reasons.
pub fn Calendar.with_closed(self, first: Date, last: Date, reason: Reason) -> Calendar {
  claim closes_just(self, result, first, last, reason)

  var closures = @closures
  dates = @session_dates(first, last)
  for done, date in dates {
    invariant every day: Date {
      is_added = dates[..done].has(day) and not @closures.has(day)
      closures.get(day) == if is_added { some(reason) } else { @closures.get(day) }
    }

    if not closures.has(date) { closures[date] = reason }
  }

  Calendar { ..self, closures }
}

pub fn Calendar.with_reopened(self, first: Date, last: Date) -> Calendar {
  claim reopens_just(self, result, first, last)

  var closures = @closures
  closures.retain((date, _) => date < first or date > last)
  Calendar { ..self, closures }
}

fn Calendar.school_days_before(self, end: DayNumber) -> Size {
  claim result == count_before(self, end)

  var count = 0
  for day in @first_day.day_number()..end {
    invariant count == count_before(self, day)

    if @is_school_day(Date.from_day_number(day)) { count += 1 }
  }

  count
}

// ## What's proved of the numbers
// Together, these two fix the number of every school day.

pub proof fn the_first_school_day_is_day_one(calendar: Calendar, date: Date) {
  require calendar.is_school_day(date)
  require every earlier: Date {
    if earlier < date { not calendar.is_school_day(earlier) }
  }

  claim calendar.cycle_day(date) == some(1)

  nothing_is_counted(calendar, calendar.first_day.day_number(), date.day_number())
}

// However many closures and weekends lie between two school days, the second has the next number.
pub proof fn closed_days_use_up_no_number(calendar: Calendar, date: Date, next: Date) {
  require date < next and calendar.is_school_day(date) and calendar.is_school_day(next)
  require every between: Date {
    if date < between < next { not calendar.is_school_day(between) }
  }

  claim calendar.cycle_day(date) is some(number)
    and calendar.cycle_day(next)
      == some(if number == calendar.cycle_length { 1 } else { number + 1 })

  nothing_is_counted(calendar, date.day_number() + 1, next.day_number())
}

// The harm would be a snow day that changes what has already been taught.
pub proof fn earlier_days_keep_their_numbers(before: Calendar, after: Calendar, date: Date) {
  require (before.first_day, before.last_day) == (after.first_day, after.last_day)
  require before.cycle_length == after.cycle_length
  require every day: Date {
    if day <= date { before.closures.has(day) == after.closures.has(day) }
  }

  claim before.cycle_day(date) == after.cycle_day(date)

  counts_agree(before, after, date.day_number())
}

// ## What closing and reopening do to the numbers

// Each school day from `first` through `last` is closed for this reason, and nothing else differs.
pub spec fn closes_just(
  before: Calendar,
  after: Calendar,
  first: Date,
  last: Date,
  reason: Reason,
) -> Bool {
  have_one_year(before, after) and every date: Date {
    if first <= date <= last and before.cycle_day(date) is not none {
      after.closures.get(date) == reason
    } else {
      after.closures.get(date) == before.closures.get(date)
    }
  }
}

// No day from `first` through `last` is closed, and nothing else differs.
pub spec fn reopens_just(before: Calendar, after: Calendar, first: Date, last: Date) -> Bool {
  have_one_year(before, after) and every date: Date {
    if first <= date <= last {
      not after.closures.has(date)
    } else {
      after.closures.get(date) == before.closures.get(date)
    }
  }
}

spec fn have_one_year(a: Calendar, b: Calendar) -> Bool {
  a.first_day == b.first_day and a.last_day == b.last_day and a.cycle_length == b.cycle_length
}

pub proof fn closing_takes_just_those_numbers(
  before: Calendar,
  after: Calendar,
  first: Date,
  last: Date,
  reason: Reason,
  date: Date,
) {
  require closes_just(before, after, first, last, reason)
  claim (after.cycle_day(date) is none) == (first <= date <= last or before.cycle_day(date) is none)
  claim if date < first { after.cycle_day(date) == before.cycle_day(date) }

  if date < first { earlier_days_keep_their_numbers(before, after, date) }
}

pub proof fn reopening_numbers_just_those_days(
  before: Calendar,
  after: Calendar,
  first: Date,
  last: Date,
  date: Date,
) {
  require reopens_just(before, after, first, last)
  claim (after.cycle_day(date) is not none)
    == if first <= date <= last { before.is_in_session(date) } else { before.is_school_day(date) }
  claim if date < first { after.cycle_day(date) == before.cycle_day(date) }

  if date < first { earlier_days_keep_their_numbers(before, after, date) }
}

pub proof fn reopening_restores_every_number(
  before: Calendar,
  closed: Calendar,
  after: Calendar,
  first: Date,
  last: Date,
  reason: Reason,
  date: Date,
) {
  require every day: Date {
    if first <= day <= last { not before.closures.has(day) }
  }

  require closes_just(before, closed, first, last, reason)
    and reopens_just(closed, after, first, last)
  claim after.cycle_day(date) == before.cycle_day(date)

  earlier_days_keep_their_numbers(before, after, date)
}

pub proof fn a_snow_day_puts_each_later_day_one_back(
  before: Calendar,
  after: Calendar,
  snow_day: Date,
  reason: Reason,
  date: Date,
) {
  require before.is_school_day(snow_day) and closes_just(before, after, snow_day, snow_day, reason)
  require snow_day < date
  claim if before.cycle_day(date) is some(number) {
    after.cycle_day(date) == some(if number == 1 { before.cycle_length } else { number - 1 })
  }

  counts_differ_by_one(before, after, snow_day.day_number(), date.day_number())
}

// ## The lemmas behind those

spec fn is_counted(calendar: Calendar, day: Int) -> Bool {
  calendar.is_school_day(time.date_of_epoch_day(day))
}

spec fn count_before(calendar: Calendar, end: Int) -> Int {
  decreases max(0, end - time.epoch_day(calendar.first_day))

  if end <= time.epoch_day(calendar.first_day) { return 0 }
  count_before(calendar, end - 1) + if is_counted(calendar, end - 1) { 1 } else { 0 }
}

proof fn nothing_is_counted(calendar: Calendar, start: Int, end: Int) {
  require start <= end and every day in start..end { not is_counted(calendar, day) }
  claim count_before(calendar, end) == count_before(calendar, start)
  decreases end - start

  if start < end { nothing_is_counted(calendar, start, end - 1) }
}

proof fn counts_agree(a: Calendar, b: Calendar, end: Int) {
  require a.first_day == b.first_day
  require every day in time.epoch_day(a.first_day)..end { is_counted(a, day) == is_counted(b, day) }
  claim count_before(a, end) == count_before(b, end)
  decreases max(0, end - time.epoch_day(a.first_day))

  if end > time.epoch_day(a.first_day) { counts_agree(a, b, end - 1) }
}

proof fn counts_differ_by_one(a: Calendar, b: Calendar, closed: Int, end: Int) {
  require a.first_day == b.first_day and time.epoch_day(a.first_day) <= closed < end
  require is_counted(a, closed) and not is_counted(b, closed)
  require every day in time.epoch_day(a.first_day)..end {
    day == closed or is_counted(a, day) == is_counted(b, day)
  }

  claim count_before(a, end) == count_before(b, end) + 1
  decreases end - closed

  if end > closed + 1 {
    counts_differ_by_one(a, b, closed, end - 1)
  } else {
    counts_agree(a, b, closed)
  }
}
