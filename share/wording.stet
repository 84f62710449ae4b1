// How dates and times are written, so that the screens and the server's messages agree.
import time { Date, TimeOfDay }
import ./terms { Bell, Day, Place, Slot }

const weekdays: [Str; 7] = [
  "Monday", "Tuesday", "Wednesday", "Thursday", "Friday", "Saturday", "Sunday",
]

pub fn weekday(date: Date) -> Text { weekdays[date.weekday() - 1] }
pub fn short_weekday(date: Date) -> Text { weekday(date).first_bytes(3) }
pub fn month(date: Date) -> Text { time.month_names[date.month - 1] }

// Mar 4
pub fn month_and_day(date: Date) -> Text { "{month(date).first_bytes(3)} {date.day}" }

// Thu, Mar 4
pub fn short_date(date: Date) -> Text { "{short_weekday(date)}, {month_and_day(date)}" }

// Thursday, March 4
pub fn long_date(date: Date) -> Text { "{weekday(date)}, {month(date)} {date.day}" }

pub fn date_range(first: Date, last: Date) -> Text {
  if first == last { short_date(first) } else { "{short_date(first)} to {short_date(last)}" }
}

pub fn day_name(day: Day) -> Text {
  if day.kind is :school(number) { "Day {number}" } else { "closed" }
}

// 1:05. A school day is short enough to need no AM or PM.
pub fn clock(at: TimeOfDay) -> Text { "{(at.hour + 11) % 12 + 1}:{at.minute.zero_pad(2)}" }

pub fn bell(times: Bell) -> Text { "{clock(times.starts)}–{clock(times.ends)}" }

// Gym, every Day 4, period 2
pub fn slot(held: Slot) -> Text {
  "{held.room.label}, every Day {held.cycle_day}, period {held.period}"
}

// Gym, Thu, Mar 4, period 2
pub fn place(held: Place) -> Text {
  "{held.room.label}, {short_date(held.date)}, period {held.period}"
}
