// The secretary's settings: the school year, the cycle and the periods.
import calls { Edit }
import time { Date }
import tzdata
import server/backend { Staff, Tx }
import ../share/terms { Bell, CycleLength, Place, SchoolName, Slot, SlotId }
import ../share/wording
import ./access
import ./book
import ./calendar { Calendar }
import ./renumbering
import ./retiming
import ./school { Bells, School }
import ./state { State }

pub data Settings {
  name: SchoolName,
  zone: Text?,
  first_day: Date,
  last_day: Date,
  cycle_length: CycleLength,
  bells: List<Bell>,
}

fn Settings.new(school: School) -> Settings {
  School { name, zone, bells, calendar } = school
  Calendar { first_day, last_day, cycle_length, .. } = calendar
  Settings { name, zone, first_day, last_day, cycle_length, bells }
}

export query current(_: Staff, db: State) -> Settings? { db.school.map(school => Settings(school)) }

export query zone_names(_: Staff) -> List<Text> { tzdata.names() }

export mutation start(_: Staff, edit db: State, settings: Settings) {
  if db.school is not none { fail calls.invalid("The room book has already been set up.") }
  db.school = checked_school(settings)
}

export mutation update(
  _: Staff,
  edit db: State,
  edit tx: Tx,
  settings: Edit<Settings>,
) -> Settings {
  // No setting closes or reopens a day.
  claim if succeeds {
    db.school?.calendar.closures == (old db).school?.calendar.closures
  }

  saved = access.school(db)
  var school = checked_school(settings.over(Settings(saved)))
  school.calendar.closures = saved.calendar.closures
  check_reservations_fit(db, school, school.local_time(tx.now).date)
  if school.calendar != saved.calendar {
    _ = renumbering.save(edit db, edit tx, school, "The school year or its cycle has changed.")
  } else if school.zone != saved.zone {
    retiming.save(edit db, edit tx, school, "The school's time zone has changed.")
  } else if school.bells != saved.bells {
    retiming.save(edit db, edit tx, school, "The period times have changed.")
  } else {
    db.school = school
  }

  Settings(school)
}

// A shorter cycle or day mustn't make a reservation vanish.
fn check_reservations_fit(db: State, school: School, today: Date) {
  claim if succeeds {
    every id: SlotId {
      if db.rotating.row(id) is not none and Slot.with_id(id) is some(slot) {
        school.has_slot(slot)
      }
    }
  }

  slots = db.rotating.all().keys().filter_map(Slot.with_id)
  if slots.first_where(slot => not school.has_slot(slot)) is some(slot) {
    fail calls.invalid("A reservation would be lost ({wording.slot(slot)}). Cancel it first.")
  }

  places = db.dated.all().keys().filter_map(Place.with_id)
  if places.first_where(it => it.date >= today and it.period > school.bells.size) is some(place) {
    if db.dated.get(place.id()) is some(saved) and saved.event_id is not none {
      fail calls.invalid(
        "{saved.title} would lose a period ({wording.place(place)}). Change that event first, or wait until the day has passed."
      )
    }

    fail calls.invalid("A reservation would be lost ({wording.place(place)}). Cancel it first.")
  }

  for row in db.moves.all() {
    date = row.key().0
    if date >= today and row.value().to is some(period) and period > school.bells.size {
      if book.is_set_aside(db, row.key()) { continue }
      fail calls.invalid(
        "A lesson has been moved to period {period} on {wording.short_date(date)}."
      )
    }
  }
}

fn checked_school(settings: Settings) -> School {
  Settings { name, first_day, last_day, cycle_length, .. } = settings
  if last_day < first_day {
    fail calls.invalid("The last day can't be before the first.", field: "last_day")
  }

  if time.days_between(first_day, last_day) > 365 {
    fail calls.invalid("A school year can't be longer than a year.", field: "last_day")
  }

  zone = settings.zone else ""
  if tzdata.load(zone) is none { fail calls.invalid("Choose a time zone.", field: "zone") }

  calendar = Calendar { first_day, last_day, cycle_length }
  School { name, zone, bells: checked_bells(settings.bells), calendar }
}

fn checked_bells(bells: [Bell]) -> Bells {
  for i, bell in bells {
    if bell.ends <= bell.starts {
      fail calls.invalid("Period {i + 1} has to end after it starts.")
    }

    if i > 0 and bell.starts < bells[i - 1].ends {
      fail calls.invalid("Period {i + 1} starts before period {i} has ended.")
    }
  }

  Bells.of(bells) else fail calls.invalid("A day has 1 to 12 periods.")
}
