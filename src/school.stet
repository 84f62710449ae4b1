// The school's own facts: its name, its clock, its periods and its calendar.
import time { Date }
import tzdata
import zone { LocalTime }
import ../share/terms { Bell, Period, SchoolName, Slot, max_periods, periods_through }
import ./calendar { Calendar }

pub type Bells = List<Bell> where 1 <= it.size <= max_periods

pub data School {
  name: SchoolName,
  zone: Text,    // such as America/Chicago
  bells: Bells,  // Period 1 is first.
  calendar: Calendar,
}

// What the school's clock and calendar show at this moment.
pub fn School.local_time(self, moment: Moment) -> LocalTime {
  claim tzdata.load(@zone) is some(rules) and result == rules.to_local(moment)

  (tzdata.load(@zone) else panic("the zone was checked when it was saved")).to_local(moment)
}

pub fn School.periods(self) -> List<Period> {
  claim every period: Period { result.has(period) == (period <= @bells.size) }

  periods_through(@bells.size)
}

pub fn School.has_slot(self, slot: Slot) -> Bool {
  slot.cycle_day <= @calendar.cycle_length and slot.period <= @bells.size
}

// Whether each period ends at the same moment in both.
pub fn School.has_times_of(self, other: School) -> Bool {
  @zone == other.zone and @bells == other.bells
}

// A period that has been taken off the day counts as over.
pub fn School.is_over(self, date: Date, period: Period, local: LocalTime) -> Bool {
  bell = @bells.get(period - 1) else return true
  (date, bell.ends) <= (local.date, local.time)
}
