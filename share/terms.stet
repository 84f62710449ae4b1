// The words of the room book, for both the server and the page. A form shows the message that
// follows each `where`.
import time { Date, TimeOfDay }

pub const max_cycle_length = 10
pub const max_periods = 12

pub type CycleLength = Int where 2 <= it <= max_cycle_length, "A cycle has 2 to 10 days."

pub type CycleDay = Int where 1 <= it <= max_cycle_length

pub type Period = Int where 1 <= it <= max_periods

pub type Periods = List<Period> where it.size <= max_periods, "Choose up to 12 periods."

// The periods from 1 through `last`, in order.
pub fn periods_through(last: Int) -> List<Period> {
  require 0 <= last <= max_periods
  claim every period: Period { result.has(period) == (period <= last) }

  List.filled_by(last, i => Period(i + 1))
}

pub table Room | label: Str {
  gym          | "Gym"
  library      | "Library"
}

// What a rotating reservation holds, such as the gym in period 2 of every Day 4.
pub data Slot { cycle_day: CycleDay, room: Room, period: Period }

// A table's key can't hold a variant, so it has the room's name.
pub type SlotId = (CycleDay, Text, Period)

pub fn Slot.id(self) -> SlotId { (@cycle_day, @room.name, @period) }

pub fn Slot.with_id(id: SlotId) -> Slot? {
  Slot { cycle_day: id.0, room: try Room.from_name(id.1), period: id.2 }
}

// What a dated reservation holds, such as the library in period 3 on March 9.
pub data Place { date: Date, room: Room, period: Period }

pub type PlaceId = (Date, Text, Period)

pub fn Place.id(self) -> PlaceId {
  claim Place.with_id(result) == self

  (@date, @room.name, @period)
}

pub fn Place.with_id(id: PlaceId) -> Place? {
  Place { date: id.0, room: try Room.from_name(id.1), period: id.2 }
}

// One lesson of a rotating reservation.
pub data LessonId { date: Date, slot: Slot }

pub type MoveId = (Date, CycleDay, Text, Period)

pub fn LessonId.move_id(self) -> MoveId { (@date, @slot.cycle_day, @slot.room.name, @slot.period) }

pub fn LessonId.with_move_id(id: MoveId) -> LessonId? {
  (date, cycle_day, room, period) = id
  LessonId { date, slot: try Slot.with_id((cycle_day, room, period)) }
}

// Where a lesson is. In a clash it has no room, until its teacher moves or skips it.
pub type Standing = as_usual | moved(Period) | skipped | clash

pub type Title = Text
  where not it.is_blank() and it.char_count() <= 60, "Say what it's for, in up to 60 characters."

pub type Reason = Text
  where not it.is_blank() and it.char_count() <= 60, "Give a reason of up to 60 characters."

pub type SchoolName = Text
  where not it.is_blank() and it.char_count() <= 80, "Enter a name of up to 80 characters."

// When one period starts and ends.
pub data Bell { starts: TimeOfDay, ends: TimeOfDay }

// What a date is to the school. `no_school` is a weekend, or a date outside the school year.
pub type DayKind = school(CycleDay) | closed(Reason) | no_school

pub data Day { key date: Date, kind: DayKind }

// What an event asks for: these periods, on each weekday from `first` through `last`.
pub data Span { room: Room, first: Date, last: Date, periods: Periods }

pub data Plan { title: Title, span: Span }

// Who has a reservation and what for, as one person sees it.
pub data Label {
  title: Title,
  holder: Text,
  is_mine: Bool,
  may_cancel: Bool,
  event_id: Text? = none,  // if it's one of an event's periods
}
