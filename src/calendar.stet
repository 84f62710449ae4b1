// Which dates are school days, and which number in the cycle each one has. No number is ever saved
// with a date, so a closure renumbers the following days just by being here.
import time { Date, DayNumber }
import ../share/terms { CycleDay, CycleLength, Day, Reason }

pub data Calendar {
  first_day: Date,
  last_day: Date,
  cycle_length: CycleLength,
  closures: Map<Date, Reason> = Map(),
}

// Whether there would be school on this date if it weren't for closures.
pub fn Calendar.is_in_session(self, date: Date) -> Bool {
  @first_day <= date <= @last_day and date.weekday() <= 5
}

pub fn Calendar.is_school_day(self, date: Date) -> Bool {
  @is_in_session(date) and not @closures.has(date)
}

pub fn Calendar.cycle_day(self, date: Date) -> CycleDay? {
  claim (result is none)
    == (@closures.has(date) or date.weekday() > 5 or date < @first_day or date > @last_day)
  claim if result is some(number) { number <= @cycle_length }

  if not @is_school_day(date) { return none }
  @school_days_before(date.day_number()) % @cycle_length + 1
}

pub fn Calendar.day(self, date: Date) -> Day {
  if @cycle_day(date) is some(number) { return Day { date, kind: :school(number) } }
  if @is_in_session(date) and @closures.get(date) is some(reason) {
    return Day { date, kind: :closed(reason) }
  }

  Day { date, kind: :no_school }
}

// The weekdays of the school year from `first` through `last`, whether they're open or closed.
pub fn Calendar.session_dates(self, first: Date, last: Date) -> List<Date> {
  max(first, @first_day).through(min(last, @last_day)).filter(date => @is_in_session(date))
}

pub fn Calendar.all_session_dates(self) -> List<Date> { @session_dates(@first_day, @last_day) }

pub fn Calendar.dates_numbered(self, number: CycleDay, since: Date) -> List<Date> {
  @session_dates(since, @last_day).filter(date => @cycle_day(date) == number)
}

// Days in the range that are already closed keep their own reasons.
pub fn Calendar.with_closed(self, first: Date, last: Date, reason: Reason) -> Calendar {
  var closures = @closures
  for date in @session_dates(first, last) {
    if not closures.has(date) { closures[date] = reason }
  }

  Calendar { ..self, closures }
}

pub fn Calendar.with_reopened(self, first: Date, last: Date) -> Calendar {
  var closures = @closures
  closures.retain((date, _) => date < first or date > last)
  Calendar { ..self, closures }
}

fn Calendar.school_days_before(self, end: DayNumber) -> Size {
  claim result == count_before(self, end)

  var count = 0
  for day in @first_day.day_number()..end {
    invariant count == count_before(self, day)

    if @is_school_day(Date.from_day_number(day)) { count += 1 }
  }

  count
}

// ## What's proved of the numbers
// Together, these two fix the number of every school day.

pub proof fn the_first_school_day_is_day_one(calendar: Calendar, date: Date) {
  require calendar.is_school_day(date)
  require every earlier: Date {
    if earlier < date { not calendar.is_school_day(earlier) }
  }

  claim calendar.cycle_day(date) == some(1)

  nothing_is_counted(calendar, calendar.first_day.day_number(), date.day_number())
}

// However many closures and weekends lie between two school days, the second has the next number.
pub proof fn closed_days_use_up_no_number(calendar: Calendar, date: Date, next: Date) {
  require date < next and calendar.is_school_day(date) and calendar.is_school_day(next)
  require every between: Date {
    if date < between < next { not calendar.is_school_day(between) }
  }

  claim calendar.cycle_day(date) is some(number)
    and calendar.cycle_day(next)
      == some(if number == calendar.cycle_length { 1 } else { number + 1 })

  nothing_is_counted(calendar, date.day_number() + 1, next.day_number())
}

// The harm would be a snow day that changes what has already been taught.
pub proof fn earlier_days_keep_their_numbers(before: Calendar, after: Calendar, date: Date) {
  require (before.first_day, before.last_day) == (after.first_day, after.last_day)
  require before.cycle_length == after.cycle_length
  require every day: Date {
    if day <= date { before.closures.has(day) == after.closures.has(day) }
  }

  claim before.cycle_day(date) == after.cycle_day(date)

  counts_agree(before, after, date.day_number())
}

spec fn is_counted(calendar: Calendar, day: Int) -> Bool {
  calendar.is_school_day(time.date_of_epoch_day(day))
}

spec fn count_before(calendar: Calendar, end: Int) -> Int {
  decreases max(0, end - time.epoch_day(calendar.first_day))

  if end <= time.epoch_day(calendar.first_day) { return 0 }
  count_before(calendar, end - 1) + if is_counted(calendar, end - 1) { 1 } else { 0 }
}

proof fn nothing_is_counted(calendar: Calendar, start: Int, end: Int) {
  require start <= end and every day in start..end { not is_counted(calendar, day) }
  claim count_before(calendar, end) == count_before(calendar, start)
  decreases end - start

  if start < end { nothing_is_counted(calendar, start, end - 1) }
}

proof fn counts_agree(a: Calendar, b: Calendar, end: Int) {
  require a.first_day == b.first_day
  require every day in time.epoch_day(a.first_day)..end { is_counted(a, day) == is_counted(b, day) }
  claim count_before(a, end) == count_before(b, end)
  decreases max(0, end - time.epoch_day(a.first_day))

  if end > time.epoch_day(a.first_day) { counts_agree(a, b, end - 1) }
}
