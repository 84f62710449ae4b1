// Where one lesson stands, and the free periods that its teacher or a secretary can move it to.
import calls
import widgets/toasts
import ../../share/terms { Period }
import ../../share/wording
import ../../src/lessons { Lesson }

// The mover in a dialog. It takes the focus, so that a stray Enter doesn't move the lesson.
pub view ThisLesson(lesson: Lesson, on.done) {
  <div class="this-lesson stack" tabindex="-1" autofocus>
    <h3>{wording.long_date(lesson.id.date)}</h3>
    <LessonMover lesson={lesson} on.done={await on.done()}/>
  </div>
}

pub view LessonMover(lesson: Lesson, on.done) {
  live decision = calls.deciding_on(lesson.standing)
  live subject = "{lesson.label.title} on {wording.short_date(lesson.id.date)}"
  live teacher_has: Text = if lesson.label.is_mine {
    "You have"
  } else {
    "{lesson.label.holder} has"
  }

  fn move_to(period: Period?) {
    outcome: Text = if period is some(to) { "is now in period {to}" } else { "is skipped" }
    message = "{@subject} {outcome}."
    await Server.lessons.move(lesson.id, @decision.seen, period)
    toasts.show(message, kind: :success)
    await on.done()
  }

  <p>{situation(lesson)}</p>
  if lesson.may_move {
    <p class="muted">
      if lesson.offers.is_empty() {
        "The {lesson.id.slot.room.name} has no free period left that day."
      } else {
        "Move just this lesson to a free period:"
      }
    </p>
    <div class="offers" tabindex="-1">
      for offer in lesson.offers {
        <button
          class="offer"
          aria-label="Move {@subject} to period {offer.period}"
          aria-description={offer.busy_with.map(title => "{@teacher_has} {title}")}
          on.click={await move_to(offer.period)}
        >
          <b>"Period {offer.period}"</b>
          <small>{wording.bell(offer.bell)}</small>
          if offer.busy_with is some(title) {
            <small class="warning">"{@teacher_has} {title}"</small>
          }
        </button>
      }
      if lesson.standing is not :skipped {
        <button class="ghost" aria-label="Skip {@subject}" on.click={await move_to(none)}>
          "Skip this lesson"
        </button>
      }
    </div>
  }
}

fn situation(lesson: Lesson) -> Text {
  slot = lesson.id.slot
  rival: Text = match lesson.rival {
    some(other) => "{other.title} ({other.holder}) has the {slot.room.name} in period {lesson.rival_period} that day."
    none => "Period {slot.period} is free."
  }

  match lesson.standing {
    :as_usual => "It has the {slot.room.name} in period {slot.period}, as usual."
    :clash if lesson.rival_period != slot.period =>
      "It was moved to period {lesson.rival_period}. {rival}"
    :clash => rival
    :moved(period) => "Moved to period {period}. {rival}"
    :skipped => "Skipped. {rival}"
  }
}
