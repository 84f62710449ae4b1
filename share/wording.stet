// How dates and times are written, so that the screens and the server's messages agree.
import time { Date, TimeOfDay }
import ./terms { Bell, Day, Period, Place, Plan, Slot, Span }

const weekdays: [Str; 7] = [
  "Monday", "Tuesday", "Wednesday", "Thursday", "Friday", "Saturday", "Sunday",
]

pub fn weekday(date: Date) -> Text { weekdays[date.weekday() - 1] }
pub fn short_weekday(date: Date) -> Text { weekday(date).first_bytes(3) }
pub fn month(date: Date) -> Text { time.month_names[date.month - 1] }

// Mar 4
pub fn month_and_day(date: Date) -> Text { "{month(date).first_bytes(3)} {date.day}" }

// Thu, Mar 4
pub fn short_date(date: Date) -> Text { "{short_weekday(date)}, {month_and_day(date)}" }

// Thursday, March 4
pub fn long_date(date: Date) -> Text { "{weekday(date)}, {month(date)} {date.day}" }

pub fn date_range(first: Date, last: Date) -> Text {
  if first == last { short_date(first) } else { "{short_date(first)} to {short_date(last)}" }
}

pub fn day_name(day: Day) -> Text {
  if day.kind is :school(number) { "Day {number}" } else { "closed" }
}

// 1:05. A school day is short enough to need no AM or PM.
pub fn clock(at: TimeOfDay) -> Text { "{(at.hour + 11) % 12 + 1}:{at.minute.zero_pad(2)}" }

pub fn bell(times: Bell) -> Text { "{clock(times.starts)}–{clock(times.ends)}" }

// Gym, every Day 4, period 2
pub fn slot(held: Slot) -> Text {
  "{held.room.label}, every Day {held.cycle_day}, period {held.period}"
}

// Gym, Thu, Mar 4, period 2
pub fn place(held: Place) -> Text {
  "{held.room.label}, {short_date(held.date)}, period {held.period}"
}

// period 2, periods 1 to 4, or periods 1, 2 and 4. They have to be in order.
pub fn periods(chosen: [Period]) -> Text {
  (some(first), some(last)) = (chosen.first(), chosen.last()) else return "no periods"
  if chosen.size == 1 { return "period {first}" }
  if chosen.size > 2 and last - first + 1 == chosen.size { return "periods {first} to {last}" }
  "periods {chosen[..chosen.size - 1].map(period => "{period}").join(", ")} and {last}"
}

// Gym, Thu, Mar 4 to Mon, Mar 8, periods 1 to 4
pub fn span(held: Span) -> Text {
  "{held.room.label}, {date_range(held.first, held.last)}, {periods(held.periods)}"
}

// Picture day (Gym, Thu, Mar 4, periods 1 to 4)
pub fn plan(event: Plan) -> Text { "{event.title} ({span(event.span)})" }
