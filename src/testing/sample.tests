// The school that most tests use, and short ways to name its dates and periods.
import time { Date, TimeOfDay }
import ../../share/terms { Bell, LessonId, Periods, Place, Room, Slot, Span }
import ../calendar { Calendar }
import ../school { School }
import ../setup { Settings }

pub fn march(day: Int) -> Date { Date.of(2027, 3, day) else panic("March has no day {day}") }

pub fn bell(starts: Str, ends: Str) -> Bell {
  Bell { starts: TimeOfDay.parse(starts) else never, ends: TimeOfDay.parse(ends) else never }
}

// Most tests use this school. Scenes start on March 1, when its period 1 has just ended.
//
//     March    Mon Tue Wed Thu Fri
//      1 to  5   1   2   3   4   5
//      8 to 12   6   1   2   3   4
//     15 to 19   5   6   1   2   3
//     22 to 26   4   5   6   1   2
//     29 to 31   3   4   5
pub fn sample_school() -> School {
  School {
    name: "Maple Street Elementary",
    zone: "UTC",
    bells: [
      bell("08:15", "09:00"), bell("09:15", "10:00"), bell("10:15", "11:00"),
      bell("13:00", "13:45"),
    ],
    calendar: Calendar { first_day: march(1), last_day: march(31), cycle_length: 6 },
  }
}

pub fn sample_settings() -> Settings {
  School { name, zone, bells, calendar } = sample_school()
  Calendar { first_day, last_day, cycle_length, .. } = calendar
  Settings { name, zone, first_day, last_day, cycle_length, bells }
}

pub const chicago = "America/Chicago"

pub fn chicago_settings() -> Settings { Settings { ..sample_settings(), zone: chicago } }

// These settings, without the last period.
pub fn shortened(settings: Settings) -> Settings {
  Settings { ..settings, bells: settings.bells[..3] }
}

// After a late start, period 1 ends at 11:00.
pub fn late_bells() -> List<Bell> {
  [bell("10:15", "11:00"), bell("11:15", "12:00"), bell("12:15", "13:00"), bell("13:00", "13:45")]
}

pub fn gym_on(day: Int, period: Int) -> Place { Place { date: march(day), room: :gym, period } }

pub fn gym_every(cycle_day: Int, period: Int) -> Slot { Slot { cycle_day, room: :gym, period } }

pub fn days(first: Int, last: Int, periods: Periods = [1, 2, 3, 4], room: Room = :gym) -> Span {
  Span { room, first: march(first), last: march(last), periods }
}

pub fn anns_lesson(day: Int) -> LessonId { LessonId { date: march(day), slot: gym_every(4, 2) } }
