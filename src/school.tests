import time { Date, TimeOfDay }

pub fn march(day: Int) -> Date { Date.of(2027, 3, day) else panic("March has no day {day}") }

pub fn bell(starts: Str, ends: Str) -> Bell {
  Bell { starts: TimeOfDay.parse(starts) else never, ends: TimeOfDay.parse(ends) else never }
}

// Most tests use this school. Scenes start on March 1, when its period 1 has just ended.
//
//     March    Mon Tue Wed Thu Fri
//      1 to  5   1   2   3   4   5
//      8 to 12   6   1   2   3   4
//     15 to 19   5   6   1   2   3
//     22 to 26   4   5   6   1   2
//     29 to 31   3   4   5
pub fn sample_school() -> School {
  School {
    name: "Maple Street Elementary",
    zone: "UTC",
    bells: [
      bell("08:15", "09:00"), bell("09:15", "10:00"), bell("10:15", "11:00"),
      bell("13:00", "13:45"),
    ],
    calendar: Calendar { first_day: march(1), last_day: march(31), cycle_length: 6 },
  }
}
