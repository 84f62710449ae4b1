// The year's calendar, and the secretary's closing and reopening of days.
import calls { Seen }
import time { Date }
import server/backend { Now, Staff, Tx, User }
import ../share/terms { Day, Reason }
import ../share/wording
import ./access
import ./calendar { Calendar, closes_just, reopens_just }
import ./renumbering
import ./roles
import ./school { School }
import ./state { State }

// A run of days that are closed for the same reason.
pub data Closure { key first: Date, last: Date, reason: Reason }

pub data Year { today: Date, days: List<Day>, closures: List<Closure>, may_change: Bool }

export query year(user: User, db: State, now: Now) -> Year {
  school = access.school(db)
  days = school.calendar.all_session_dates().map(date => school.calendar.day(date))
  Year {
    today: school.local_time(now).date,
    closures: closures_among(days),
    days,
    may_change: roles.is_secretary(user.role),
  }
}

// A weekend doesn't end a run, since it isn't among the days.
fn closures_among(days: [Day]) -> List<Closure> {
  var closures = List<Closure>()
  for i, day in days {
    :closed(reason) = day.kind else continue
    if i > 0 and days[i - 1].kind == day.kind {
      closures[closures.size - 1].last = day.date
    } else {
      closures.push(Closure { first: day.date, last: day.date, reason })
    }
  }

  closures
}

// Without `last`, this closes one day. It returns how many new clashes there are.
export mutation close(
  _: Staff,
  edit db: State,
  edit tx: Tx,
  first: Date,
  last: Date?,
  reason: Reason,
) -> Int {
  claim if succeeds {
    (old db).school is some(before)
      and db.school is some(after)
      and identical(after, School { ..before, calendar: after.calendar })
      and closes_just(before.calendar, after.calendar, first, last else first, reason)
  }

  (school, through) = (access.school(db), last else first)
  check_can_close(school.calendar, first, through)
  calendar = school.calendar.with_closed(first, through, reason)
  prove calendar.closures != school.calendar.closures  // so the rules for a calendar change apply
  summary = "School is closed {wording.date_range(first, through)} ({reason})."
  renumbering.save(edit db, edit tx, School { ..school, calendar }, summary)
}

fn check_can_close(calendar: Calendar, first: Date, last: Date) {
  // A closure is refused only if it would close nothing.
  claim succeeds == any date: Date { first <= date <= last and calendar.is_school_day(date) }

  if last < first {
    fail calls.invalid("The last day can't be before the first.", field: "last")
  }

  dates = calendar.session_dates(first, last)
  if dates.is_empty() {
    fail calls.invalid("There's no school then anyway: it's a weekend, or outside the school year.")
  }

  if dates.all(date => calendar.closures.has(date)) {
    fail calls.invalid("School is already closed then.")
  }
}

// This takes a whole closure or any part of one, and returns how many new clashes there are.
export mutation reopen(_: Staff, edit db: State, edit tx: Tx, seen: Seen<Closure>) -> Int {
  claim if succeeds {
    (old db).school is some(before)
      and db.school is some(after)
      and identical(after, School { ..before, calendar: after.calendar })
      and reopens_just(before.calendar, after.calendar, seen.value.first, seen.value.last)
  }

  school = access.school(db)
  Closure { first, last, reason } = seen.value
  dates = school.calendar.session_dates(first, last)
  if dates.is_empty() or dates.any(date => school.calendar.closures.get(date) != reason) {
    fail calls.invalid("That closure has changed since you saw it. Check the calendar again.")
  }

  calendar = school.calendar.with_reopened(first, last)

  // The calendar does change, so the rules for that apply.
  prove calendar.closures.get(dates[0]) != school.calendar.closures.get(dates[0])
  summary = "School is open after all {wording.date_range(first, last)}."
  renumbering.save(edit db, edit tx, School { ..school, calendar }, summary)
}
