// The secretary's settings: the school year, the cycle and the periods.
import calls
import time { Date }
import tzdata
import server/backend { Staff }
import ../share/terms { Bell, CycleLength, SchoolName }
import ./calendar { Calendar }
import ./school { Bells, School }
import ./state { State }

pub data Settings {
  name: SchoolName,
  zone: Text?,
  first_day: Date,
  last_day: Date,
  cycle_length: CycleLength,
  bells: List<Bell>,
}

export query zone_names(_: Staff) -> List<Text> { tzdata.names() }

export mutation start(_: Staff, edit db: State, settings: Settings) {
  if db.school is not none { fail calls.invalid("The room book has already been set up.") }
  db.school = checked_school(settings)
}

fn checked_school(settings: Settings) -> School {
  Settings { name, first_day, last_day, cycle_length, .. } = settings
  if last_day < first_day {
    fail calls.invalid("The last day can't be before the first.", field: "last_day")
  }

  if time.days_between(first_day, last_day) > 365 {
    fail calls.invalid("A school year can't be longer than a year.", field: "last_day")
  }

  zone = settings.zone else ""
  if tzdata.load(zone) is none { fail calls.invalid("Choose a time zone.", field: "zone") }

  calendar = Calendar { first_day, last_day, cycle_length }
  School { name, zone, bells: checked_bells(settings.bells), calendar }
}

fn checked_bells(bells: [Bell]) -> Bells {
  for i, bell in bells {
    if bell.ends <= bell.starts {
      fail calls.invalid("Period {i + 1} has to end after it starts.")
    }

    if i > 0 and bell.starts < bells[i - 1].ends {
      fail calls.invalid("Period {i + 1} starts before period {i} has ended.")
    }
  }

  Bells.of(bells) else fail calls.invalid("A day has 1 to 12 periods.")
}
