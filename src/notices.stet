// Messages that tell a teacher what other people's changes have done to their reservations.
import time { Date }
import server/backend { Tx, User }
import server/private_rows { Private }
import ../share/terms { LessonId, Period, Place }
import ../share/wording
import ./access
import ./book { RoomDay }
import ./book_rules
import ./notice_mail
import ./renumbering { Effects }
import ./state { Dated, Notice, Rotating, State }

pub data Shown { key id: Text, sent_on: Date, heading: Text, lines: List<Text> }

// The newest is first.
export query mine(user: User, db: State) -> List<Shown> {
  claim succeeds
    and every notice in result { db.notices.row((user.id, notice.id))?.owner == user.id }

  var shown = List<Shown>()
  for row in db.notices.all().under(user.id).reversed() {
    stored = row.value()
    Notice { sent_on, heading, lines } = access.own(user, stored) else continue
    shown.push(Shown { id: row.key().1, sent_on, heading, lines })
  }

  shown
}

// A notice never changes, so its id is all that this needs.
export mutation dismiss(edit db: State, edit tx: Tx, id: Text) {
  // It's never refused, so it can't show whether someone else has a notice with this id.
  claim succeeds and db.notices.row((tx.user_id, id)) is none

  db.notices.remove((tx.user_id, id))
}

// Just these people have one more notice each, and no other notice is touched.
pub spec fn tells_just(before: State, after: State, is_told: fn(Text) -> Bool) -> Bool {
  counts_match = every user_id: Text {
    after.notices.count_in(:under(user_id))
      == before.notices.count_in(:under(user_id)) + if is_told(user_id) { 1 } else { 0 }
  }

  counts_match and every key: (Text, Text) {
    identical(after.notices.row(key), before.notices.row(key))
      or (before.notices.row(key) is none
        and after.notices.row(key)?.owner == key.0
        and is_told(key.0))
  }
}

// Nobody gets two notices, and whoever did it gets none.
pub spec fn tells_only_others_once(before: State, after: State, doer_id: Text) -> Bool {
  tells_just(
    before,
    after,
    user_id => user_id != doer_id and book_rules.is_told(before, after, user_id),
  )
}

// One notice goes to the holder, and one to each teacher whose clash has ended, from today on. None
// goes to whoever did it.
pub spec fn tells_those_affected(before: State, after: State, tx: Tx, holder_id: Text?) -> Bool {
  before.school is some(school) and tells_just(before, after, user_id => {
    user_id != tx.user_id
      and (holder_id == user_id
        or book_rules.ends_a_clash_of(before, after, user_id, school.local_time(tx.now).date))
  })
}

fn send(edit db: State, edit tx: Tx, to: Text, heading: Text, lines: List<Text>) {
  claim if (old db).school is not none { succeeds }
  claim if succeeds { tells_just(old db, db, user_id => user_id == to) }

  sent_on = access.school(db).local_time(tx.now).date
  notice = Notice { sent_on, heading, lines }
  notice_mail.enqueue(edit db, edit tx, to, notice)
  db.notices.insert((to, tx.new_id()), Private(to, notice))
}

// Sends each person their own lines, by their id.
pub fn send_each(edit db: State, edit tx: Tx, heading: Text, news: Map<Text, List<Text>>) {
  claim if (old db).school is not none { succeeds }
  claim if succeeds { tells_just(old db, db, user_id => news.has(user_id)) }

  for holder_id, lines in news {
    invariant tells_just(old db, db, user_id => news.has(user_id) and not _rest.has(user_id))

    send(edit db, edit tx, holder_id, heading, lines)
  }
}

// What was done to someone's reservation or lesson, as they'd be told of it.
pub data Deed { holder_id: Text, heading: Text, line: Text }

pub fn canceled(holder_id: Text, title: Str, time: Str) -> Deed {
  Deed {
    holder_id,
    heading: "The office canceled a reservation of yours.",
    line: "{title} ({time})",
  }
}

pub fn moved(lesson: Rotating, id: LessonId, to: Period?, by_whom: Str) -> Deed {
  what: Text = match to {
    some(period) if period == id.slot.period => "moved back to period {period}"
    some(period) => "moved to period {period}"
    none => "skipped"
  }

  Deed {
    holder_id: lesson.holder_id,
    heading: "The office changed a lesson of yours.",
    line: "{lesson_name(lesson, id)} was {what} by {by_whom}.",
  }
}

pub fn redated(visit: Dated, to: Date, by_whom: Str) -> Deed {
  Deed {
    holder_id: visit.holder_id,
    heading: "{by_whom} changed the date of {visit.title} to {wording.short_date(to)}.",
    line: "",  // Its holder is whoever did it.
  }
}

// Tells the holder of the deed, and the teachers of the clashes that it has ended. Each gets one
// notice, apart from whoever did it. `before` is the book without the deed, for the claims.
pub fn send_news(
  edit db: State,
  edit tx: Tx,
  before: State,
  deed: Deed,
  ended: [LessonId],
  ended_heading: Text = "A clash of yours has ended.",
) {
  proved require before.school is not none and identical(db.school, before.school)
  proved require identical(db.notices, before.notices)
  proved require if book_rules.is_sound(before) and before.school is some(school) {
    every id: LessonId {
      if db.rotating.row(id.slot.id())?.holder_id != deed.holder_id {
        ended.has(id)
          == (id.date >= school.local_time(tx.now).date
            and book_rules.period_regained(before, db, id) is not none)
      }
    }
  }

  claim succeeds
  claim every day: RoomDay {
    every usual: Period {
      book.period_held(db, day, usual) == book.period_held(old db, day, usual)
    }
  }

  claim if book_rules.is_sound(before) { tells_those_affected(before, db, old tx, deed.holder_id) }

  var news = Map<Text, List<Text>>()
  about_each(edit news, db, ended, id => clash_ended(db, id))
  _ = news.swap_remove(tx.user_id)
  if deed.holder_id != tx.user_id {
    also = news.swap_remove(deed.holder_id) else []
    send(edit db, edit tx, deed.holder_id, deed.heading, [deed.line] + also)
  }

  send_each(edit db, edit tx, ended_heading, news)
  prove every id: LessonId {
    book_rules.period_regained(before, db, id) == book_rules.period_regained(before, old db, id)
  }

  prove if book_rules.is_sound(before) and before.school is some(school) {
    every user_id: Text {
      user_id == deed.holder_id
        or teaches_any(old db, user_id, ended)
          == book_rules.ends_a_clash_of(before, db, user_id, school.local_time((old tx).now).date)
    }
  }
}

// A lesson is named by its usual period, so these two say if it has been moved to another.
pub fn clash_begun(db: State, id: LessonId) -> Text {
  period = db.moves.get(id.move_id())?.to else return "now clashes, and needs another period."
  "now clashes in period {period}, where it was moved, and needs another period."
}

pub fn clash_ended(db: State, id: LessonId) -> Text {
  period = db.moves.get(id.move_id())?.to else return "has its period back, so its clash is gone."
  "has period {period} back, where it was moved, so its clash is gone."
}

// Adds a line about each of these lessons to its teacher's.
pub fn about_each(
  edit lines: Map<Text, List<Text>>,
  db: State,
  ids: [LessonId],
  news: fn(LessonId) -> Text,
) {
  claim every user_id: Text {
    lines.has(user_id) == ((old lines).has(user_id) or teaches_any(db, user_id, ids))
  }

  for done, id in ids {
    invariant every user_id: Text {
      lines.has(user_id) == ((old lines).has(user_id) or teaches_any(db, user_id, ids[..done]))
    }

    about_lesson(edit lines, db, id, news(id))
  }
}

pub spec fn teaches_any(db: State, user_id: Text, ids: [LessonId]) -> Bool {
  any id in ids { db.rotating.row(id.slot.id())?.holder_id == user_id }
}

// What to tell each person whom a change to the calendar affects, by their id. `db` is the book as
// the change leaves it.
pub fn lines_for(db: State, effects: Effects) -> Map<Text, List<Text>> {
  claim every id in effects.new_clashes {
    db.rotating.row(id.slot.id()) is some(saved) and result.has(saved.holder_id)
  }

  var lines = Map<Text, List<Text>>()
  for id in effects.dropped {
    is_in_place = book.standing(db, RoomDay.of_lesson(id), id.slot.period) == some(:as_usual)
    outcome: Str = if is_in_place { " It has its usual period." } else { "" }
    news =
      "is on that date again, but the period that you moved it to is gone, so your move is dropped."
    about_lesson(edit lines, db, id, "{news}{outcome}")
  }

  for id in effects.new_clashes { about_lesson(edit lines, db, id, clash_begun(db, id)) }

  for id in effects.ended_clashes {
    about_lesson(edit lines, db, id, "is no longer on that date, so its clash is gone.")
  }

  for id in effects.set_aside {
    about_lesson(
      edit lines,
      db,
      id,
      "is no longer on that date, so your move or skip is set aside.",
    )
  }

  for id in effects.brought_back {
    to = db.moves.get(id.move_id())?.to
    what: Text = if to is some(period) { "move to period {period}" } else { "skip" }
    about_lesson(edit lines, db, id, "is on that date again, so your {what} is back.")
  }

  for place in effects.stranded {
    is_event = not book.is_ordinary_dated(db, place.id())
    advice: Str = if is_event { "check its dates" } else { "pick another date" }
    about_dated(edit lines, db, place, "is on a day with no school. It hasn't moved, so {advice}.")
  }

  for place in effects.restored {
    about_dated(edit lines, db, place, "is on a school day again.")
  }

  lines
}

fn about_lesson(edit lines: Map<Text, List<Text>>, db: State, id: LessonId, news: Str) {
  saved = db.rotating.get(id.slot.id()) else panic("a lesson has a reservation")
  lines.get_or_insert(saved.holder_id, []).push("{lesson_name(saved, id)} {news}")
}

fn lesson_name(lesson: Rotating, id: LessonId) -> Text {
  "{lesson.title} ({wording.place(RoomDay.of_lesson(id).place(id.slot.period))})"
}

fn about_dated(edit lines: Map<Text, List<Text>>, db: State, place: Place, news: Str) {
  saved = db.dated.get(place.id()) else panic("the effects only list saved reservations")
  name: Text = match saved.event_id {
    some(id) => wording.plan(db.events.get(id)?.plan else panic("they list no canceled event"))
    none => "{saved.title} ({wording.place(place)})"
  }

  lines.get_or_insert(saved.holder_id, []).push("{name} {news}")
}
