import calls { Edit }
import server/access_test { Customer }
import server/request_search
import server/scenarios { TestClient, anonymous }
import server/two_worlds
import ../share/terms { LessonId, Place, Room, Slot }
import ./clashes
import ./closures
import ./dated
import ./event_list
import ./lessons
import ./main { play }
import ./notices
import ./people
import ./rotation
import ./testing/accounts { invited, signed_in }
import ./testing/acts {
  book_event, cancel_event, cancel_every, cancel_once, change_event, move_lesson, redate,
  reserve_every, reserve_once, skip_stuck_clashes,
}
import ./testing/sample { days, gym_on, march }
import ./testing/staffrooms { Staffroom, after_the_snow, open_school }
import ./visits { Visit }
import ./week

// This fails if a teacher can see or change what's another's, or use what's only for a secretary.
// It finds each export by itself. The book is there for every teacher to read, so those reads are
// listed as shared.
test "each route keeps users apart" with scenarios {
  set_time_limit(5m)
  access_test.run(play_in_open_school, set_up_users, [
    :shared("/_calls/reset/*"),
    :shared("/_calls/clashes/report"),
    :shared("/_calls/closures/year"),
    :shared("/_calls/dated/at"),
    :shared("/_calls/event_list/*"),
    :shared("/_calls/lessons/one"),
    :shared("/_calls/rotation/board"),
    :shared("/_calls/rotation/outlook"),
    :shared("/_calls/visits/offer"),
    :shared("/_calls/week/around"),
    :shared("/_calls/dated/reserve"),  // Whoever comes first has a free period.
    // A refusal names a reservation's holder, as the timetable does.
    :shared_reply("/_calls/dated/cancel"),
    :shared_reply("/_calls/dated/rename"),
    :shared_reply("/_calls/lessons/move"),
    :shared_reply("/_calls/rotation/*"),
    :shared_reply("/_calls/visits/change_date"),
  ])
}

test "a visitor can't read what the teachers share, or reserve anything" with scenarios {
  play_in_open_school(() => {
    (visitor, slot) = (anonymous(), Slot { cycle_day: 4, room: :gym, period: 2 })
    for call in [
      visitor.new_call(Server.clashes.report()),
      visitor.new_call(Server.closures.year()),
      visitor.new_call(Server.dated.at(gym_on(5, 2))),
      visitor.new_call(Server.event_list.coming()),
      visitor.new_call(Server.event_list.one("1")),
      visitor.new_call(Server.lessons.one(LessonId { date: march(4), slot })),
      visitor.new_call(Server.rotation.board(:gym)),
      visitor.new_call(Server.rotation.outlook(slot)),
      visitor.new_call(Server.visits.offer(gym_on(5, 2), march(9))),
      visitor.new_call(Server.week.around(:gym, none)),
      visitor.new_call(Server.rotation.reserve(slot, "Party")),
      visitor.new_call(Server.dated.reserve(march(9), :gym, [2], "Party")),
    ] {
      expect call.send().status() == 401
    }
  })
}

test "no request breaks a rule or panics" (seed: request_search.Seed) with scenarios {
  set_time_limit(10m)
  request_search.run(play_in_open_school, seed, set_up_users)
}

// The test above lets a `:shared` route send anything. This one plays a scene twice, changing only
// a secret, and fails if any route then sends an outsider something different.
test "only a secretary can tell what someone's email address is" with scenarios {
  set_time_limit(5m)
  two_worlds.run(play, worlds => {
    (office, (bo, _)) = (signed_in("office"), invited("bo"))
    _ = worlds.secretly_either(
      owner: office,
      outsiders: [bo, anonymous()],
      () => office.post_call(Server.people.invite("Ann", "ann@example.com", :teacher)),
      () => office.post_call(Server.people.invite("Ann", "amy@example.com", :teacher)),
    )
  })
}

// The reservation is gone by the end, so only Ann's notice has its title.
test "a colleague can't tell what a notice says" with scenarios {
  set_time_limit(5m)
  two_worlds.run(play_in_open_school, worlds => {
    (office, (ann, _), (bo, _)) = (signed_in("office"), invited("ann"), invited("bo"))
    place = Place { date: march(9), room: :library, period: 2 }
    _ = worlds.secretly_either(
      owner: ann,
      outsiders: [bo, anonymous()],
      () => ann.post_call(Server.dated.reserve(place.date, place.room, [2], "Poet")),
      () => ann.post_call(Server.dated.reserve(place.date, place.room, [2], "Play")),
    )

    cancel_once(office, place)
  })
}

test "nobody else can tell whether a notice has been dismissed" with scenarios {
  set_time_limit(5m)
  two_worlds.run(play, worlds => {
    Staffroom { office, ann, bo } = after_the_snow()
    id = ann.send(Server.notices.mine())[0].id
    _ = worlds.secretly(
      owner: ann,
      outsiders: [bo, office, anonymous()],
      () => ann.post_call(Server.notices.dismiss(id)),
    )
  })
}

fn play_in_open_school(scene: fn()) {
  play(() => {
    _ = open_school()
    scene()
  })
}

// This is called for each of two teachers, on one server.
fn set_up_users(name: Str) -> Customer {
  ((teacher, _), (signed_out, _)) = (invited(name), invited("old-{name}"))
  use_the_book(teacher, name)
  expect signed_out.post("/_calls/sign_out", "").status() == 204
  (office, (leaver, leaver_id)) = (signed_in("office"), invited("left-{name}", :secretary))
  hold_events(office, name)
  Customer {
    people: [teacher],
    staff: [copy office],
    staff_only: [
      "/_calls/people/*", "/_calls/setup/*", "/_calls/preview/*", "/_calls/closures/close",
      "/_calls/closures/reopen", "/_calls/events/*",
    ],
    refused: [(signed_out, "/_calls/account/me")],
    leavers: [(leaver, office.new_call(Server.people.set_disabled(leaver_id, true)))],
  }
}

fn room_of(name: Str) -> Room {
  if name == access_test.names[0] { :gym } else { :library }
}

// The tests copy these requests. An event that they made up could take a period from the next
// teacher's set-up.
fn hold_events(office: TestClient, name: Str) {
  room = room_of(name)
  skip_stuck_clashes(office, book_event(office, "Book fair", days(12, 12, room: room)))
  picture_day = book_event(office, "Picture day", days(22, 22, periods: [1], room: room))
  _ = change_event(office, picture_day, days(22, 22, periods: [2], room: room))
  cancel_event(office, book_event(office, "Assembly", days(30, 30, room: room)))
}

// Each teacher uses one room, and ends up with a reservation of each kind, a move and a notice.
fn use_the_book(teacher: TestClient, name: Str) {
  room = room_of(name)
  for period in [1, 2] {
    reserve_every(teacher, Slot { cycle_day: 4, room, period }, "{name}'s class")
    reserve_once(teacher, Place { date: march(3), room, period }, "{name}'s visit")
  }

  cancel_every(teacher, Slot { cycle_day: 4, room, period: 1 })
  cancel_once(teacher, Place { date: march(3), room, period: 1 })

  (slot, place) =
    (Slot { cycle_day: 4, room, period: 2 }, Place { date: march(3), room, period: 2 })
  _ = teacher.send(Server.rotation.rename(slot, Edit.of("{name}'s class", "{name}'s lesson")))
  _ = teacher.send(Server.dated.rename(place, Edit.of("{name}'s visit", "{name}'s guest")))
  move_lesson(teacher, LessonId { date: march(4), slot }, :as_usual, 3)

  reserve_once(teacher, Place { ..place, period: 3 }, "{name}'s party")
  cancel_once(signed_in("office"), Place { ..place, period: 3 })

  poet = Visit { place: Place { ..place, period: 4 }, title: "{name}'s poet", periods: [4] }
  reserve_once(teacher, poet.place, poet.title)
  redate(teacher, poet, march(2), [4])
}
