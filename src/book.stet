// Who has a room in each period of a school day. Clashes are never saved, but are worked out here
// from the reservations and the day's number, so they can't fall behind the calendar.
import time { Date }
import ../share/terms { CycleDay, Period, Place, Room, Slot }
import ./calendar { Calendar }
import ./state { Rotating, State }

// One room on one school day.
pub data RoomDay { date: Date, cycle_day: CycleDay, room: Room }

pub fn RoomDay.on(calendar: Calendar, date: Date, room: Room) -> RoomDay? {
  RoomDay { date, cycle_day: try calendar.cycle_day(date), room }
}

pub fn RoomDay.place(self, period: Period) -> Place { Place { date: @date, room: @room, period } }

pub fn RoomDay.slot(self, period: Period) -> Slot {
  Slot { cycle_day: @cycle_day, room: @room, period }
}

// A day's lessons are known by their usual periods.
pub type Keeper = dated | lesson(Period)

// The rotating reservation that has a lesson on this day, usually in this period.
pub fn lesson(db: State, day: RoomDay, usual: Period) -> Rotating? {
  saved = try db.rotating.get(day.slot(usual).id())
  if saved.since <= day.date { saved } else { none }
}

// Who has the room, or none if it's free.
pub fn keeper(db: State, day: RoomDay, period: Period) -> Keeper? {
  claim (result == some(:dated)) == (db.dated.row(day.place(period).id()) is not none)

  if db.dated.has(day.place(period).id()) { return :dated }
  if lesson(db, day, period) is not none { :lesson(period) } else { none }
}

// Whether this is a period of a school day in which nobody has the room.
pub fn is_free(db: State, place: Place) -> Bool {
  school = db.school else return false
  day = RoomDay.on(school.calendar, place.date, place.room) else return false
  place.period <= school.bells.size and keeper(db, day, place.period) is none
}
