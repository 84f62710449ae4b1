// What people are told when a secretary does something to an event. Each notice names the event.
import time { Date }
import server/backend { Tx }
import ../share/terms { LessonId, Period, Plan }
import ../share/wording
import ./access
import ./account
import ./book { RoomDay }
import ./book_rules { is_sound, loses_its_room, period_regained }
import ./clashes
import ./lesson_wording
import ./outbox { News }
import ./state { Event, State }

pub fn booked(plan: Plan) -> News { News("The office booked {wording.plan(plan)}.") }

pub fn changed(was: Event, plan: Plan, by_whom: Str) -> News {
  now: Text = if plan.title == was.plan.title {
    wording.span(plan.span)
  } else {
    wording.plan(plan)
  }

  for_holder(was, "The office changed {was.plan.title} to {now}.", "changed by {by_whom}")
}

pub fn canceled(was: Event, by_whom: Str) -> News {
  for_holder(was, "The office canceled {wording.plan(was.plan)}.", "canceled by {by_whom}")
}

fn for_holder(was: Event, heading: Text, what: Str) -> News {
  claim result.is_for(was.holder_id)

  var news = News(heading)
  news.add(was.holder_id, "{wording.plan(was.plan)}, which you booked, was {what}.")
  news
}

// Sends the news of an act, with a line for each lesson that it has affected. `before` is the book
// without the act.
pub fn send(edit db: State, edit tx: Tx, before: State, act: News) {
  proved require before.school is not none and identical(db.school, before.school)
  proved require identical(db.notices, before.notices)
  claim succeeds
  claim identical(db, State { ..old db, notices: db.notices, letter_counts: db.letter_counts })
  claim outbox.tells_only_others_once(before, db, (old tx).user_id)
  claim every user_id: Text {
    if act.is_for(user_id) and user_id != (old tx).user_id {
      book_rules.is_told(before, db, user_id)
    }
  }

  claim if is_sound(before) and is_sound(old db) and before.school is some(school) {
    every id: LessonId {
      if id.date >= school.local_time((old tx).now).date
          and (loses_its_room(before, old db, id)
            or period_regained(before, old db, id) is not none) {
        db.rotating.row(id.slot.id()) is some(saved)
          and (saved.holder_id == (old tx).user_id
            or book_rules.is_told(before, db, saved.holder_id))
      }
    }
  }

  today = access.school(db).local_time(tx.now).date
  var news = act
  news.about_each(db, clashes.begun(before, db, today), id => lesson_wording.clash_begun(db, id))
  news.about_each(db, clashes.ended(before, db, today), id => lesson_wording.clash_ended(db, id))
  news.about_each(db, free_to_return(before, db, today), id => lesson_wording.still_away(db, id))
  outbox.send_to_others(edit db, edit tx, news)
}

pub fn send_skipped(edit db: State, edit tx: Tx, plan: Plan, ids: [LessonId]) {
  claim if (old db).school is not none { succeeds }
  claim identical(db, State { ..old db, notices: db.notices, letter_counts: db.letter_counts })
  claim if succeeds {
    outbox.tells_just(
      old db,
      db,
      user_id => user_id != (old tx).user_id and outbox.teaches_any(old db, user_id, ids),
    )
  }

  by_whom = account.name_of(db, tx.user_id)
  var news = News("The office skipped lessons for {wording.plan(plan)}.")
  news.about_each(db, ids, _ => "was skipped by {by_whom}, since its day has no free period.")
  outbox.send_to_others(edit db, edit tx, news)
}

// Adds a line about each lesson whose period an event has taken or given up because of new times.
// That may be more than one event, so each line names its own. A lesson that the same change has
// put on another date is left to `calendar_notices.changed`.
pub fn about_new_times(edit news: News, before: State, after: State, today: Date) {
  claim if before.school is not none and after.school is not none { succeeds }
  claim every user_id: Text {
    if (old news).is_for(user_id) { news.is_for(user_id) }
  }

  claim if succeeds and is_sound(before) and is_sound(after) {
    every id: LessonId {
      if id.date >= today and (is_displaced(before, after, id) or is_displaced(after, before, id)) {
        after.rotating.row(id.slot.id()) is some(saved) and news.is_for(saved.holder_id)
      }
    }
  }

  news.about_each(after, displaced(before, after, today), id => {
    title = title_at(after, id, book.period_lost(before, after, id))
    "{lesson_wording.clash_begun(after, id)} {title} has taken that period."
  })

  news.about_each(after, displaced(after, before, today), id => {
    title = title_at(before, id, book.period_lost(after, before, id))
    "{lesson_wording.clash_ended(after, id)} {title} has given up that period."
  })

  away =
    free_to_return(before, after, today).filter(id => not book.is_set_aside(before, id.move_id()))
  news.about_each(after, away, id => {
    "{lesson_wording.still_away(after, id)} {title_at(before, id, id.slot.period)} has given up that period."
  })
}

// It has a period in one book, and in the other it clashes with what has that period.
pub spec fn is_displaced(db: State, other: State, id: LessonId) -> Bool {
  other.school is some(school)
    and book.is_clash(other, school.calendar, id)
    and book.period_lost(db, other, id) is not none
}

fn displaced(db: State, other: State, today: Date) -> List<LessonId> {
  claim succeeds == (other.school is not none)
  claim if succeeds and is_sound(other) {
    every id: LessonId {
      result.has(id) == (id.date >= today and is_displaced(db, other, id))
    }
  }

  clashes.unsettled(other, access.school(other).calendar, today)
    .filter(id => book.period_lost(db, other, id) is not none)
}

fn title_at(db: State, id: LessonId, period: Period?) -> Text {
  place = RoomDay.of_lesson(id).place(period else panic("the lesson has lost a period"))
  db.dated.get(place.id())?.title else panic("an event has that period")
}

// The lessons that are moved or skipped, and whose usual periods the event has just left free.
fn free_to_return(before: State, after: State, today: Date) -> List<LessonId> {
  after.moves.all().keys().filter_map(LessonId.with_move_id).filter(id => {
    usual = RoomDay.of_lesson(id).place(id.slot.period)
    id.date >= today
      and before.dated.has(usual.id())
      and not after.dated.has(usual.id())
      and not book.is_set_aside(after, id.move_id())
      and book.keeper(after, RoomDay.of_lesson(id), usual.period) is none
  })
}
