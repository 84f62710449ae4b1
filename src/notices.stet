// Messages that tell a teacher what other people's changes have done to their reservations.
import time { Date }
import server/backend { Tx, User }
import server/private_rows { Private }
import ../share/terms { LessonId, Period, Place }
import ../share/wording
import ./access
import ./book { RoomDay }
import ./notice_mail
import ./renumbering { Effects }
import ./state { Notice, Rotating, State }

pub data Shown { key id: Text, sent_on: Date, heading: Text, lines: List<Text> }

// The newest is first.
export query mine(user: User, db: State) -> List<Shown> {
  claim succeeds
    and every notice in result { db.notices.row((user.id, notice.id))?.owner == user.id }

  var shown = List<Shown>()
  for row in db.notices.all().under(user.id).reversed() {
    stored = row.value()
    Notice { sent_on, heading, lines } = access.own(user, stored) else continue
    shown.push(Shown { id: row.key().1, sent_on, heading, lines })
  }

  shown
}

// A notice never changes, so its id is all that this needs.
export mutation dismiss(edit db: State, edit tx: Tx, id: Text) {
  // It's never refused, so it can't show whether someone else has a notice with this id.
  claim succeeds and db.notices.row((tx.user_id, id)) is none

  db.notices.remove((tx.user_id, id))
}

fn send(edit db: State, edit tx: Tx, to: Text, heading: Text, lines: List<Text>) {
  claim if succeeds {
    every user_id: Text {
      db.notices.count_in(:under(user_id))
        == (old db).notices.count_in(:under(user_id)) + if user_id == to { 1 } else { 0 }
    }
  }

  sent_on = access.school(db).local_time(tx.now).date
  notice = Notice { sent_on, heading, lines }
  notice_mail.enqueue(edit db, edit tx, to, notice)
  db.notices.insert((to, tx.new_id()), Private(to, notice))
}

// Sends each person their own lines, by their id.
pub fn send_each(edit db: State, edit tx: Tx, heading: Text, news: Map<Text, List<Text>>) {
  claim if succeeds {
    every user_id: Text {
      db.notices.count_in(:under(user_id))
        == (old db).notices.count_in(:under(user_id)) + if news.has(user_id) { 1 } else { 0 }
    }
  }

  for holder_id, lines in news {
    invariant every user_id: Text {
      is_told = news.has(user_id) and not _rest.has(user_id)
      db.notices.count_in(:under(user_id))
        == (old db).notices.count_in(:under(user_id)) + if is_told { 1 } else { 0 }
    }

    invariant every key: (Text, Text) {
      identical(db.notices.row(key), (old db).notices.row(key))
        or ((old db).notices.row(key) is none
          and db.notices.row(key)?.owner == key.0
          and news.has(key.0))
    }

    send(edit db, edit tx, holder_id, heading, lines)
  }
}

// What was done to someone's reservation or lesson, as they'd be told of it.
pub data Deed { holder_id: Text, heading: Text, line: Text }

pub fn canceled(holder_id: Text, title: Str, time: Str) -> Deed {
  Deed {
    holder_id,
    heading: "The office canceled a reservation of yours.",
    line: "{title} ({time})",
  }
}

pub fn moved(lesson: Rotating, id: LessonId, to: Period?, by_whom: Str) -> Deed {
  what: Text = match to {
    some(period) if period == id.slot.period => "moved back to period {period}"
    some(period) => "moved to period {period}"
    none => "skipped"
  }

  Deed {
    holder_id: lesson.holder_id,
    heading: "The office changed a lesson of yours.",
    line: "{lesson_name(lesson, id)} was {what} by {by_whom}.",
  }
}

// Tells the holder of the deed, and the teachers of the clashes that it has ended. Each gets one
// notice, apart from whoever did it.
pub fn send_news(edit db: State, edit tx: Tx, deed: Deed, ended: [LessonId]) {
  var news = Map<Text, List<Text>>()
  for id in ended {
    about_lesson(edit news, db, id, "has its period back, so its clash is gone.")
  }

  _ = news.swap_remove(tx.user_id)
  if deed.holder_id != tx.user_id {
    also = news.swap_remove(deed.holder_id) else []
    send(edit db, edit tx, deed.holder_id, deed.heading, [deed.line] + also)
  }

  send_each(edit db, edit tx, "A clash of yours has ended.", news)
}

// What to tell each person whom a change to the calendar affects, by their id. `db` is the book as
// the change leaves it.
pub fn lines_for(db: State, effects: Effects) -> Map<Text, List<Text>> {
  claim every id in effects.new_clashes {
    db.rotating.row(id.slot.id()) is some(saved) and result.has(saved.holder_id)
  }

  var lines = Map<Text, List<Text>>()
  for id in effects.dropped {
    is_in_place = book.standing(db, RoomDay.of_lesson(id), id.slot.period) == some(:as_usual)
    outcome: Str = if is_in_place { " It has its usual period." } else { "" }
    news =
      "is on that date again, but the period that you moved it to is gone, so your move is dropped."
    about_lesson(edit lines, db, id, "{news}{outcome}")
  }

  for id in effects.new_clashes {
    about_lesson(edit lines, db, id, "now clashes, and needs another period.")
  }

  for id in effects.ended_clashes {
    about_lesson(edit lines, db, id, "is no longer on that date, so its clash is gone.")
  }

  for id in effects.set_aside {
    about_lesson(
      edit lines,
      db,
      id,
      "is no longer on that date, so your move or skip is set aside.",
    )
  }

  for id in effects.brought_back {
    to = db.moves.get(id.move_id())?.to
    what: Text = if to is some(period) { "move to period {period}" } else { "skip" }
    about_lesson(edit lines, db, id, "is on that date again, so your {what} is back.")
  }

  for place in effects.stranded {
    about_event(
      edit lines,
      db,
      place,
      "is on a day with no school. It hasn't moved, so pick another date.",
    )
  }

  for place in effects.restored {
    about_event(edit lines, db, place, "is on a school day again.")
  }

  lines
}

fn about_lesson(edit lines: Map<Text, List<Text>>, db: State, id: LessonId, news: Str) {
  saved = db.rotating.get(id.slot.id()) else panic("a lesson has a reservation")
  lines.get_or_insert(saved.holder_id, []).push("{lesson_name(saved, id)} {news}")
}

fn lesson_name(lesson: Rotating, id: LessonId) -> Text {
  "{lesson.title} ({wording.place(RoomDay.of_lesson(id).place(id.slot.period))})"
}

fn about_event(edit lines: Map<Text, List<Text>>, db: State, place: Place, news: Str) {
  saved = db.dated.get(place.id()) else panic("the effects only list saved reservations")
  lines.get_or_insert(saved.holder_id, []).push("{saved.title} ({wording.place(place)}) {news}")
}
