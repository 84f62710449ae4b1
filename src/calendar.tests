import ./testing/sample { march, sample_school }

fn closed_on(days: [Int]) -> Calendar {
  Calendar { ..sample_school().calendar, closures: Map.of(days, day => (march(day), "Snow day")) }
}

// The numbers from March 1 to 12, with 0 for a day that has none.
fn numbers(calendar: Calendar) -> List<Int> {
  march(1).through(march(12)).map(date => Int(calendar.cycle_day(date) else 0))
}

expect numbers(closed_on([])) == [1, 2, 3, 4, 5, 0, 0, 6, 1, 2, 3, 4]
expect numbers(closed_on([3])) == [1, 2, 0, 3, 4, 0, 0, 5, 6, 1, 2, 3]
expect numbers(closed_on([1, 5, 8])) == [0, 1, 2, 3, 0, 0, 0, 0, 4, 5, 6, 1]

// A closure on a Saturday shifts nothing.
expect numbers(closed_on([6])) == numbers(closed_on([]))

test "the year's first and last days have numbers, and the days outside it don't" {
  calendar = Calendar { ..closed_on([]), first_day: march(3), last_day: march(10) }
  expect numbers(calendar) == [0, 0, 1, 2, 3, 0, 0, 4, 5, 6, 0, 0]
}

type MarchDay = Int where 1 <= it <= 31

test "the numbers are those that a secretary would write on a paper calendar" (
  closed: List<MarchDay>,
  cycle_length: CycleLength,
) {
  calendar = Calendar { ..closed_on(closed.map(day => Int(day))), cycle_length }
  var next = 1
  for day in 1..=31 {
    is_weekend = day % 7 == 6 or day % 7 == 0
    if is_weekend or closed.any(it => it == day) {
      expect calendar.cycle_day(march(day)) is none
    } else {
      expect calendar.cycle_day(march(day)) is some(number) and number == next
      next = if next == cycle_length { 1 } else { next + 1 }
    }
  }
}
