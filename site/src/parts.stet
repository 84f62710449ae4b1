// Small pieces that several screens show.
import ../../share/terms { CycleDay, Period, Place }
import ../../share/wording
import ../../src/free_periods { Offer }
import ../../src/lessons { Lesson }

// Each day of the cycle has its own color everywhere, so that a shift is easy to see.
pub view DayBadge(number: CycleDay) {
  <span class="day-badge cycle-{number}">"Day {number}"</span>
}

// What follows a period's checkbox, so that the warning is part of its name.
pub view OfferedPeriod(period: Period, offers: List<Offer>) {
  <span>
    "Period {period}"
    if offers.first_where(offer => offer.period == period)?.busy_with is some(title) {
      " " <small class="warning">"You have {title}"</small>
    }
  </span>
}

// Where a clashing lesson would have been.
pub fn lost_place(lesson: Lesson) -> Text {
  wording.place(Place {
    date: lesson.id.date,
    room: lesson.id.slot.room,
    period: lesson.rival_period,
  })
}
