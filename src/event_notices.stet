// What people are told when a secretary does something to an event. Each notice names the event.
import server/backend { Tx }
import ../share/terms { LessonId, Plan }
import ../share/wording
import ./access
import ./account
import ./book_rules { is_sound, loses_its_room, period_regained }
import ./clashes
import ./event_periods
import ./lesson_wording
import ./outbox { News }
import ./state { Event, State }

pub fn booked(plan: Plan) -> News { News("The office booked {wording.plan(plan)}.") }

pub fn changed(was: Event, plan: Plan, by_whom: Str) -> News {
  new_plan: Text = if plan.title == was.plan.title {
    wording.span(plan.span)
  } else {
    wording.plan(plan)
  }

  for_holder(was, "The office changed {was.plan.title} to {new_plan}.", "changed by {by_whom}")
}

pub fn canceled(was: Event, by_whom: Str) -> News {
  for_holder(was, "The office canceled {wording.plan(was.plan)}.", "canceled by {by_whom}")
}

fn for_holder(was: Event, heading: Text, what: Str) -> News {
  claim result.is_for(was.holder_id)

  var news = News(heading)
  news.add(was.holder_id, "{wording.plan(was.plan)}, which you booked, was {what}.")
  news
}

// Sends the news of an act, with a line for each lesson that it has affected. `before` is the book
// without the act.
pub fn send(edit db: State, edit tx: Tx, before: State, act: News) {
  proved require before.school is not none and identical(db.school, before.school)
  proved require identical(db.notices, before.notices)
  claim succeeds
  claim identical(db, State { ..old db, notices: db.notices, letter_counts: db.letter_counts })
  claim outbox.tells_only_others_once(before, db, (old tx).user_id)
  claim every user_id: Text {
    if act.is_for(user_id) and user_id != (old tx).user_id {
      book_rules.is_told(before, db, user_id)
    }
  }

  claim if is_sound(before) and is_sound(old db) and before.school is some(school) {
    every id: LessonId {
      if id.date >= school.local_time((old tx).now).date
          and (loses_its_room(before, old db, id)
            or period_regained(before, old db, id) is not none) {
        db.rotating.row(id.slot.id()) is some(saved)
          and (saved.holder_id == (old tx).user_id
            or book_rules.is_told(before, db, saved.holder_id))
      }
    }
  }

  today = access.school(db).local_time(tx.now).date
  var news = act
  news.about_each(db, clashes.begun(before, db, today), id => lesson_wording.clash_begun(db, id))
  news.about_each(db, clashes.ended(before, db, today), id => lesson_wording.clash_ended(db, id))
  news.about_each(
    db,
    event_periods.free_to_return(before, db, today),
    id => lesson_wording.still_away(db, id),
  )
  outbox.send_to_others(edit db, edit tx, news)
}

pub fn send_skipped(edit db: State, edit tx: Tx, plan: Plan, ids: [LessonId]) {
  claim if (old db).school is not none { succeeds }
  claim identical(db, State { ..old db, notices: db.notices, letter_counts: db.letter_counts })
  claim if succeeds {
    outbox.tells_just(
      old db,
      db,
      user_id => user_id != (old tx).user_id and outbox.teaches_any(old db, user_id, ids),
    )
  }

  by_whom = account.name_of(db, tx.user_id)
  var news = News("The office skipped lessons for {wording.plan(plan)}.")
  news.about_each(db, ids, _ => "was skipped by {by_whom}, since its day has no free period.")
  outbox.send_to_others(edit db, edit tx, news)
}
