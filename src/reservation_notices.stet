// What people are told when a reservation is canceled or given a new date, or a lesson is moved.
import time { Date }
import server/backend { Tx }
import ../share/terms { LessonId, Period }
import ../share/wording
import ./book { RoomDay }
import ./book_rules
import ./lesson_wording
import ./outbox { News }
import ./state { Dated, Rotating, State }

pub fn canceled(holder_id: Text, title: Str, time: Str) -> News {
  for_holder(holder_id, "The office canceled a reservation of yours.", "{title} ({time})")
}

pub fn moved(lesson: Rotating, id: LessonId, to: Period?, by_whom: Str) -> News {
  claim every user_id: Text { result.is_for(user_id) == (user_id == lesson.holder_id) }

  what: Text = match to {
    some(period) if period == id.slot.period => "moved back to period {period}"
    some(period) => "moved to period {period}"
    none => "skipped"
  }

  line = "{lesson_wording.name(lesson, id)} was {what} by {by_whom}."
  for_holder(lesson.holder_id, "The office changed a lesson of yours.", line)
}

// The holder hears what was done. Anyone else only hears that it has ended their clash.
fn for_holder(holder_id: Text, heading: Text, line: Text) -> News {
  claim every user_id: Text { result.is_for(user_id) == (user_id == holder_id) }

  var news = News("A clash of yours has ended.")
  news.set_own_heading(holder_id, heading)
  news.add(holder_id, line)
  news
}

pub fn redated(visit: Dated, to: Date, by_whom: Str) -> News {
  News("{by_whom} changed the date of {visit.title} to {wording.short_date(to)}.")
}

// Sends the news of an act, with a line for each clash that it has ended. `before` is the book
// without the act, for the claims.
pub fn send(edit db: State, edit tx: Tx, before: State, act: News, ended: [LessonId]) {
  proved require before.school is not none and identical(db.school, before.school)
  proved require identical(db.notices, before.notices)
  proved require if book_rules.is_sound(before) and before.school is some(school) {
    every id: LessonId {
      if not (db.rotating.row(id.slot.id()) is some(saved) and act.is_for(saved.holder_id)) {
        ended.has(id)
          == (id.date >= school.local_time(tx.now).date
            and book_rules.period_regained(before, db, id) is not none)
      }
    }
  }

  claim succeeds
  claim every day: RoomDay {
    every usual: Period {
      book.period_held(db, day, usual) == book.period_held(old db, day, usual)
    }
  }

  claim if book_rules.is_sound(before) {
    tells_those_affected(before, db, old tx, user_id => act.is_for(user_id))
  }

  var news = act
  news.about_each(db, ended, id => lesson_wording.clash_ended(db, id))
  outbox.send_to_others(edit db, edit tx, news)
  prove every id: LessonId {
    book_rules.period_regained(before, db, id) == book_rules.period_regained(before, old db, id)
  }

  prove if book_rules.is_sound(before) and before.school is some(school) {
    every user_id: Text {
      act.is_for(user_id)
        or outbox.teaches_any(old db, user_id, ended)
          == book_rules.ends_a_clash_of(before, db, user_id, school.local_time((old tx).now).date)
    }
  }
}

// One notice goes to the holder, and one to each teacher whose clash has ended, from today on. None
// goes to whoever did it.
pub spec fn tells_those_affected(
  before: State,
  after: State,
  tx: Tx,
  is_holder: fn(Text) -> Bool,
) -> Bool {
  before.school is some(school) and outbox.tells_just(before, after, user_id => {
    user_id != tx.user_id
      and (is_holder(user_id)
        or book_rules.ends_a_clash_of(before, after, user_id, school.local_time(tx.now).date))
  })
}
