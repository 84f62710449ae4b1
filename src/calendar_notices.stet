// What people are told when a closure, a reopening or a new school year changes the calendar.
import ../share/terms { LessonId, Place }
import ../share/wording
import ./book { RoomDay }
import ./lesson_wording
import ./outbox { News }
import ./renumbering { Effects }
import ./state { State }

// `db` is the book as the change leaves it.
pub fn changed(db: State, summary: Text, effects: Effects) -> News {
  claim every id in effects.new_clashes {
    db.rotating.row(id.slot.id()) is some(saved) and result.is_for(saved.holder_id)
  }

  var news = News(summary)
  news.about_each(db, effects.dropped, id => move_dropped(db, id))
  news.about_each(db, effects.new_clashes, id => lesson_wording.clash_begun(db, id))
  news.about_each(db, effects.ended_clashes, _ => "{has_left}, so its clash is gone.")
  news.about_each(db, effects.set_aside, _ => "{has_left}, so your move or skip is set aside.")
  news.about_each(db, effects.brought_back, id => move_back(db, id))
  about_dated(edit news, db, effects.stranded, place => day_lost(db, place))
  about_dated(edit news, db, effects.restored, _ => "is on a school day again.")
  news
}

const has_left = "is no longer on that date"
const has_returned = "is on that date again"

fn move_dropped(db: State, id: LessonId) -> Text {
  is_in_place = book.standing(db, RoomDay.of_lesson(id), id.slot.period) == some(:as_usual)
  outcome: Str = if is_in_place { " It has its usual period." } else { "" }
  "{has_returned}, but the period that you moved it to is gone, so your move is dropped.{outcome}"
}

fn move_back(db: State, id: LessonId) -> Text {
  to = db.moves.get(id.move_id())?.to
  what: Text = if to is some(period) { "move to period {period}" } else { "skip" }
  "{has_returned}, so your {what} is back."
}

fn day_lost(db: State, place: Place) -> Text {
  is_event = not book.is_ordinary_dated(db, place.id())
  advice: Str = if is_event { "check its dates" } else { "pick another date" }
  "is on a day with no school. It hasn't moved, so {advice}."
}

// Adds a line about each of these dated reservations or events for its holder.
fn about_dated(edit news: News, db: State, places: [Place], words: fn(Place) -> Text) {
  claim every user_id: Text {
    if (old news).is_for(user_id) { news.is_for(user_id) }
  }

  for place in places {
    invariant every user_id: Text {
      if (old news).is_for(user_id) { news.is_for(user_id) }
    }

    saved = db.dated.get(place.id()) else panic("the effects only list saved reservations")
    name: Text = match saved.event_id {
      some(id) => wording.plan(db.events.get(id)?.plan else panic("they list no canceled event"))
      none => "{saved.title} ({wording.place(place)})"
    }

    news.add(saved.holder_id, "{name} {words(place)}")
  }
}
