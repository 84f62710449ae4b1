// What people are told when a reservation is canceled or given a new date, or a lesson is moved.
import time { Date }
import server/backend { Tx }
import ../share/terms { LessonId, Period }
import ../share/wording
import ./book { RoomDay }
import ./book_rules
import ./lesson_wording
import ./outbox
import ./state { Dated, Rotating, State }

// One notice goes to the holder, and one to each teacher whose clash has ended, from today on. None
// goes to whoever did it.
pub spec fn tells_those_affected(
  before: State,
  after: State,
  tx: Tx,
  holder_id: Text?,
) -> Bool {
  before.school is some(school) and outbox.tells_just(before, after, user_id => {
    user_id != tx.user_id
      and (holder_id == user_id
        or book_rules.ends_a_clash_of(before, after, user_id, school.local_time(tx.now).date))
  })
}

// What was done to someone's reservation or lesson, as they'd be told of it.
pub data Deed { holder_id: Text, heading: Text, line: Text }

pub fn canceled(holder_id: Text, title: Str, time: Str) -> Deed {
  Deed {
    holder_id,
    heading: "The office canceled a reservation of yours.",
    line: "{title} ({time})",
  }
}

pub fn moved(lesson: Rotating, id: LessonId, to: Period?, by_whom: Str) -> Deed {
  what: Text = match to {
    some(period) if period == id.slot.period => "moved back to period {period}"
    some(period) => "moved to period {period}"
    none => "skipped"
  }

  Deed {
    holder_id: lesson.holder_id,
    heading: "The office changed a lesson of yours.",
    line: "{lesson_wording.lesson_name(lesson, id)} was {what} by {by_whom}.",
  }
}

pub fn redated(visit: Dated, to: Date, by_whom: Str) -> Deed {
  Deed {
    holder_id: visit.holder_id,
    heading: "{by_whom} changed the date of {visit.title} to {wording.short_date(to)}.",
    line: "",  // Its holder is whoever did it.
  }
}

// Tells the holder of the deed, and the teachers of the clashes that it has ended. Each gets one
// notice, apart from whoever did it. `before` is the book without the deed, for the claims.
pub fn send_news(
  edit db: State,
  edit tx: Tx,
  before: State,
  deed: Deed,
  ended: [LessonId],
  ended_heading: Text = "A clash of yours has ended.",
) {
  proved require before.school is not none and identical(db.school, before.school)
  proved require identical(db.notices, before.notices)
  proved require if book_rules.is_sound(before) and before.school is some(school) {
    every id: LessonId {
      if db.rotating.row(id.slot.id())?.holder_id != deed.holder_id {
        ended.has(id)
          == (id.date >= school.local_time(tx.now).date
            and book_rules.period_regained(before, db, id) is not none)
      }
    }
  }

  claim succeeds
  claim every day: RoomDay {
    every usual: Period {
      book.period_held(db, day, usual) == book.period_held(old db, day, usual)
    }
  }

  claim if book_rules.is_sound(before) { tells_those_affected(before, db, old tx, deed.holder_id) }

  var news = Map<Text, List<Text>>()
  outbox.about_each(edit news, db, ended, id => lesson_wording.clash_ended(db, id))
  _ = news.swap_remove(tx.user_id)
  if deed.holder_id != tx.user_id {
    also = news.swap_remove(deed.holder_id) else []
    outbox.send(edit db, edit tx, deed.holder_id, deed.heading, [deed.line] + also)
  }

  outbox.send_each(edit db, edit tx, ended_heading, news)
  prove every id: LessonId {
    book_rules.period_regained(before, db, id) == book_rules.period_regained(before, old db, id)
  }

  prove if book_rules.is_sound(before) and before.school is some(school) {
    every user_id: Text {
      user_id == deed.holder_id
        or outbox.teaches_any(old db, user_id, ended)
          == book_rules.ends_a_clash_of(before, db, user_id, school.local_time((old tx).now).date)
    }
  }
}
