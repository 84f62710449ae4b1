// What people are told when a closure, a reopening or a new school year changes the calendar.
import ../share/terms { Place }
import ../share/wording
import ./book { RoomDay }
import ./lesson_wording
import ./outbox
import ./renumbering { Effects }
import ./state { State }

// What to tell each person whom a change to the calendar affects, by their id. `db` is the book as
// the change leaves it.
pub fn lines_for(db: State, effects: Effects) -> Map<Text, List<Text>> {
  claim every id in effects.new_clashes {
    db.rotating.row(id.slot.id()) is some(saved) and result.has(saved.holder_id)
  }

  var lines = Map<Text, List<Text>>()
  for id in effects.dropped {
    is_in_place = book.standing(db, RoomDay.of_lesson(id), id.slot.period) == some(:as_usual)
    outcome: Str = if is_in_place { " It has its usual period." } else { "" }
    news =
      "is on that date again, but the period that you moved it to is gone, so your move is dropped."
    outbox.about_lesson(edit lines, db, id, "{news}{outcome}")
  }

  for id in effects.new_clashes {
    outbox.about_lesson(edit lines, db, id, lesson_wording.clash_begun(db, id))
  }

  for id in effects.ended_clashes {
    outbox.about_lesson(edit lines, db, id, "is no longer on that date, so its clash is gone.")
  }

  for id in effects.set_aside {
    outbox.about_lesson(
      edit lines,
      db,
      id,
      "is no longer on that date, so your move or skip is set aside.",
    )
  }

  for id in effects.brought_back {
    to = db.moves.get(id.move_id())?.to
    what: Text = if to is some(period) { "move to period {period}" } else { "skip" }
    outbox.about_lesson(edit lines, db, id, "is on that date again, so your {what} is back.")
  }

  for place in effects.stranded {
    is_event = not book.is_ordinary_dated(db, place.id())
    advice: Str = if is_event { "check its dates" } else { "pick another date" }
    about_dated(edit lines, db, place, "is on a day with no school. It hasn't moved, so {advice}.")
  }

  for place in effects.restored {
    about_dated(edit lines, db, place, "is on a school day again.")
  }

  lines
}

fn about_dated(edit lines: Map<Text, List<Text>>, db: State, place: Place, news: Str) {
  saved = db.dated.get(place.id()) else panic("the effects only list saved reservations")
  name: Text = match saved.event_id {
    some(id) => wording.plan(db.events.get(id)?.plan else panic("they list no canceled event"))
    none => "{saved.title} ({wording.place(place)})"
  }

  lines.get_or_insert(saved.holder_id, []).push("{name} {news}")
}
