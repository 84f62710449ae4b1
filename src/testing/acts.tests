// What people do in a scene, by the calls that the page would make.
import calls { CallError, Edit, Seen }
import time { Date }
import server/scenarios { TestClient, wait }
import ../../share/terms { LessonId, Period, Periods, Place, Plan, Slot, Span, Standing, Title }
import ../closures { Closure }
import ../dated
import ../event_list
import ../events { Booking, Stuck }
import ../lessons
import ../rotation
import ../setup { Settings }
import ../visits { Visit }
import ./readings { reservation_at, reservation_in }
import ./sample { march }

// This takes the school's own offset from UTC, as in "2027-03-05T19:00:00-06:00".
pub fn wait_until(moment: Str) { wait((time.parse(moment) else never) - Clock.now()) }

// What the server says when it refuses this, or "accepted".
pub fn refusal<T>(act: fn() -> T fails CallError) -> Text {
  _ = act() catch e { return e.message }
  "accepted"
}

// ## The calendar and the settings

pub fn snow_day(office: TestClient, day: Int) {
  _ = office.send(Server.closures.close(march(day), none, "Snow day"))
}

pub fn undo_snow_day(office: TestClient, day: Int) {
  _ = office.send(Server.closures.reopen(Seen.of(snow_on(day))))
}

pub fn snow_on(day: Int) -> Closure {
  Closure { first: march(day), last: march(day), reason: "Snow day" }
}

pub fn change_to(office: TestClient, settings: Settings) {
  current = office.send(Server.setup.current()) else panic("it's set up")
  _ = office.send(Server.setup.update(Edit.of(current, settings)))
}

// ## Reservations and lessons

pub fn reserve_every(teacher: TestClient, slot: Slot, title: Title) {
  teacher.send(Server.rotation.reserve(slot, title))
}

pub fn cancel_every(user: TestClient, slot: Slot) {
  user.send(Server.rotation.cancel(Seen.of(reservation_in(user, slot))))
}

pub fn reserve_once(teacher: TestClient, place: Place, title: Title) {
  teacher.send(Server.dated.reserve(place.date, place.room, [place.period], title))
}

pub fn cancel_once(user: TestClient, place: Place) {
  user.send(Server.dated.cancel(Seen.of(reservation_at(user, place))))
}

pub fn redate(user: TestClient, visit: Visit, date: Date, periods: Periods) {
  user.send(Server.visits.change_date(Seen.of(visit), date, periods))
}

pub fn move_lesson(teacher: TestClient, id: LessonId, seen: Standing, to: Period?) {
  teacher.send(Server.lessons.move(id, Seen.of(seen), to))
}

// ## Events

pub fn book_event(office: TestClient, title: Title, span: Span) -> Booking {
  plan = Plan { title, span }
  Booking { id: office.send(Server.events.reserve(plan)), plan }
}

pub fn change_event(
  office: TestClient,
  event: Booking,
  span: Span,
  title: Title? = none,
) -> Booking {
  plan = Plan { title: title else event.plan.title, span }
  Booking { ..event, plan: office.send(Server.events.change(event.id, Edit.of(event.plan, plan))) }
}

pub fn cancel_event(office: TestClient, event: Booking) {
  office.send(Server.events.cancel(Seen.of(event)))
}

pub fn skip_stuck_clashes(office: TestClient, event: Booking) {
  entry = office.send(Server.event_list.one(event.id)) else fail calls.not_found()
  office.send(Server.events.skip_stuck(Seen.of(Stuck { event_id: event.id, count: entry.stuck })))
}
