// What people are told when a secretary does something to an event. Each notice names the event.
import time { Date }
import server/backend { Tx }
import ../share/terms { LessonId, Period, Plan }
import ../share/wording
import ./access
import ./account
import ./book { RoomDay }
import ./book_rules { is_sound, loses_its_room, period_regained }
import ./clashes
import ./lesson_wording
import ./outbox
import ./reservation_notices
import ./state { Event, State }

pub fn booked(event: Event) -> reservation_notices.Deed {
  reservation_notices.Deed {
    holder_id: event.holder_id,
    heading: "The office booked {wording.plan(event.plan)}.",
    line: "",  // Its holder is whoever did it.
  }
}

pub fn changed(was: Event, plan: Plan, by_whom: Str) -> reservation_notices.Deed {
  now: Text = if plan.title == was.plan.title {
    wording.span(plan.span)
  } else {
    wording.plan(plan)
  }

  reservation_notices.Deed {
    holder_id: was.holder_id,
    heading: "The office changed {was.plan.title} to {now}.",
    line: "{wording.plan(was.plan)}, which you booked, was changed by {by_whom}.",
  }
}

pub fn canceled(was: Event, by_whom: Str) -> reservation_notices.Deed {
  reservation_notices.Deed {
    holder_id: was.holder_id,
    heading: "The office canceled {wording.plan(was.plan)}.",
    line: "{wording.plan(was.plan)}, which you booked, was canceled by {by_whom}.",
  }
}

// Sends one notice to the event's holder, and to each teacher whose lessons the deed has affected,
// apart from whoever did it. `before` is the book without the deed.
pub fn send(edit db: State, edit tx: Tx, before: State, deed: reservation_notices.Deed) {
  proved require before.school is not none and identical(db.school, before.school)
  proved require identical(db.notices, before.notices)
  claim succeeds
  claim identical(db, State { ..old db, notices: db.notices, letter_counts: db.letter_counts })
  claim outbox.tells_only_others_once(before, db, (old tx).user_id)
  claim deed.holder_id == (old tx).user_id or book_rules.is_told(before, db, deed.holder_id)
  claim if is_sound(before) and is_sound(old db) and before.school is some(school) {
    every id: LessonId {
      if id.date >= school.local_time((old tx).now).date
          and (loses_its_room(before, old db, id)
            or period_regained(before, old db, id) is not none) {
        db.rotating.row(id.slot.id()) is some(saved)
          and (saved.holder_id == (old tx).user_id
            or book_rules.is_told(before, db, saved.holder_id))
      }
    }
  }

  today = access.school(db).local_time(tx.now).date
  var news = Map<Text, List<Text>>()
  news[deed.holder_id] = [deed.line]
  outbox.about_each(
    edit news,
    db,
    clashes.begun(before, db, today),
    id => lesson_wording.clash_begun(db, id),
  )
  outbox.about_each(
    edit news,
    db,
    clashes.ended(before, db, today),
    id => lesson_wording.clash_ended(db, id),
  )
  outbox.about_each(
    edit news,
    db,
    free_to_return(before, db, today),
    id => lesson_wording.still_away(db, id),
  )
  _ = news.swap_remove(tx.user_id)
  outbox.send_each(edit db, edit tx, deed.heading, news)
}

pub fn send_skipped(edit db: State, edit tx: Tx, plan: Plan, ids: [LessonId]) {
  claim if (old db).school is not none { succeeds }
  claim identical(db, State { ..old db, notices: db.notices, letter_counts: db.letter_counts })
  claim if succeeds {
    outbox.tells_just(
      old db,
      db,
      user_id => user_id != (old tx).user_id and outbox.teaches_any(old db, user_id, ids),
    )
  }

  by_whom = account.name_of(db, tx.user_id)
  var news = Map<Text, List<Text>>()
  outbox.about_each(
    edit news,
    db,
    ids,
    _ => "was skipped by {by_whom}, since its day has no free period.",
  )
  _ = news.swap_remove(tx.user_id)
  outbox.send_each(edit db, edit tx, "The office skipped lessons for {wording.plan(plan)}.", news)
}

// Adds a line about each lesson whose period an event has taken or given up because of new times.
// That may be more than one event, so each line names its own. A lesson that the same change has
// put on another date is left to `calendar_notices.lines_for`.
pub fn about_new_times(edit news: Map<Text, List<Text>>, before: State, after: State, today: Date) {
  claim if before.school is not none and after.school is not none { succeeds }
  claim every user_id: Text {
    if (old news).has(user_id) { news.has(user_id) }
  }

  claim if succeeds and is_sound(before) and is_sound(after) {
    every id: LessonId {
      if id.date >= today and (is_displaced(before, after, id) or is_displaced(after, before, id)) {
        after.rotating.row(id.slot.id()) is some(saved) and news.has(saved.holder_id)
      }
    }
  }

  outbox.about_each(edit news, after, displaced(before, after, today), id => {
    title = title_at(after, id, book.period_lost(before, after, id))
    "{lesson_wording.clash_begun(after, id)} {title} has taken that period."
  })

  outbox.about_each(edit news, after, displaced(after, before, today), id => {
    title = title_at(before, id, book.period_lost(after, before, id))
    "{lesson_wording.clash_ended(after, id)} {title} has given up that period."
  })

  away =
    free_to_return(before, after, today).filter(id => not book.is_set_aside(before, id.move_id()))
  outbox.about_each(edit news, after, away, id => {
    "{lesson_wording.still_away(after, id)} {title_at(before, id, id.slot.period)} has given up that period."
  })
}

// It has a period in one book, and in the other it clashes with what has that period.
pub spec fn is_displaced(db: State, other: State, id: LessonId) -> Bool {
  other.school is some(school)
    and book.is_clash(other, school.calendar, id)
    and book.period_lost(db, other, id) is not none
}

fn displaced(db: State, other: State, today: Date) -> List<LessonId> {
  claim succeeds == (other.school is not none)
  claim if succeeds and is_sound(other) {
    every id: LessonId {
      result.has(id) == (id.date >= today and is_displaced(db, other, id))
    }
  }

  clashes.unsettled(other, access.school(other).calendar, today)
    .filter(id => book.period_lost(db, other, id) is not none)
}

fn title_at(db: State, id: LessonId, period: Period?) -> Text {
  place = RoomDay.of_lesson(id).place(period else panic("the lesson has lost a period"))
  db.dated.get(place.id())?.title else panic("an event has that period")
}

// The lessons that are moved or skipped, and whose usual periods the event has just left free.
fn free_to_return(before: State, after: State, today: Date) -> List<LessonId> {
  after.moves.all().keys().filter_map(LessonId.with_move_id).filter(id => {
    usual = RoomDay.of_lesson(id).place(id.slot.period)
    id.date >= today
      and before.dated.has(usual.id())
      and not after.dated.has(usual.id())
      and not book.is_set_aside(after, id.move_id())
      and book.keeper(after, RoomDay.of_lesson(id), usual.period) is none
  })
}
