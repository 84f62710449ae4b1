// What a notice says of a lesson, whichever kind of change it tells of.
import ../share/terms { LessonId }
import ../share/wording
import ./book { RoomDay }
import ./state { Rotating, State }

// 2B PE (Gym, Thu, Mar 4, period 2)
pub fn name(lesson: Rotating, id: LessonId) -> Text {
  "{lesson.title} ({wording.place(RoomDay.of_lesson(id).place(id.slot.period))})"
}

// A lesson is named by its usual period, so these two say if it has been moved to another.
pub fn clash_begun(db: State, id: LessonId) -> Text {
  period = db.moves.get(id.move_id())?.to else return "now clashes, and needs another period."
  "now clashes in period {period}, where it was moved, and needs another period."
}

pub fn clash_ended(db: State, id: LessonId) -> Text {
  period = db.moves.get(id.move_id())?.to else return "has its period back, so its clash is gone."
  "has period {period} back, where it was moved, so its clash is gone."
}

pub fn still_away(db: State, id: LessonId) -> Text {
  to = db.moves.get(id.move_id())?.to
  what: Text = if to is some(period) { "moved to period {period}" } else { "skipped" }
  "is still {what}, but its usual period is free again."
}
