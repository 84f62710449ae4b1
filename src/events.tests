import calls
import server/scenarios { TestClient, checkpoint, wait }
import ../share/terms { LessonId, Place, Room, Title }
import ./agenda
import ./clashes
import ./closures { snow_day, undo_snow_day }
import ./dated { cancel_once, gym_on, reserve_once }
import ./lessons { Staffroom, anns_lesson, move_lesson }
import ./main { play }
import ./notices { told }
import ./people { invited }
import ./rotation { gym_every, reserve_every }
import ./school { chicago, march, wait_until }
import ./setup { open_school }
import ./week { gym_day }

// It's before school on March 1. In the gym, Ann has period 2 of Day 4, which is March 4, and
// period 1 of Day 5. Bo has period 3 of Day 4, and period 4 of March 9.
pub fn busy_gym() -> Staffroom {
  people = Staffroom {
    office: open_school(zone: chicago),
    ann: invited("Ann").0,
    bo: invited("Bo").0,
  }

  reserve_every(people.ann, gym_every(4, 2), "2B PE")
  reserve_every(people.ann, gym_every(5, 1), "2B dance")
  reserve_every(people.bo, gym_every(4, 3), "4A PE")
  reserve_once(people.bo, gym_on(9, 4), "Rehearsal")
  people
}

pub fn days(first: Int, last: Int, periods: Periods = [1, 2, 3, 4], room: Room = :gym) -> Span {
  Span { room, first: march(first), last: march(last), periods }
}

pub fn book_event(office: TestClient, title: Title, span: Span) -> Text {
  office.send(Server.events.reserve(Plan { title, span }))
}

fn refusal(office: TestClient, span: Span) -> Text {
  _ = book_event(office, "Play", span) catch e { return e.message }
  "accepted"
}

// Each of a teacher's clashes, with the periods that it offers.
pub fn own_clashes(teacher: TestClient) -> List<Text> {
  teacher.send(Server.agenda.mine()).clashes.map(lesson => {
    offers = lesson.offers.map(offer => "{offer.period}").join(" ")
    "{lesson.label.title} on {lesson.id.date.day}: [{offers}]"
  })
}

// Whether each lesson in the list of clashes is marked new.
pub fn marks(user: TestClient) -> List<Bool> {
  user.send(Server.clashes.report()).clashes.map(clash => clash.is_new)
}

// ## Booking

test "an event takes a lesson's period, as an ordinary reservation can't" with scenarios {
  play(() => {
    Staffroom { office, ann, bo } = busy_gym()
    expect reserve_once(office, gym_on(4, 2), "Assembly") fails e and e.message.contains("taken")
    expect book_event(bo, "Party", days(4, 4)) fails e and e.kind is :forbidden

    since = checkpoint()
    _ = book_event(office, "Assembly", days(4, 4, periods: [2, 1, 2]))
    expect gym_day(bo, 4) == ["Assembly", "Assembly", "4A PE", ""]
    expect own_clashes(ann) == ["2B PE on 4: [4]"] and marks(ann) == [false]
    expect ann.send(Server.notices.mine()).map(it => it.heading)
      == ["The office booked Assembly (Gym, Thu, Mar 4, periods 1 and 2)."]
    expect told(ann) == ["2B PE (Gym, Thu, Mar 4, period 2) now clashes, and needs another period."]
    expect told(bo) == [] and told(office) == []
    wait(5m)
    expect since.outgoing_calls("MAIL ann@example.com").size == 1
    expect since.outgoing_calls("MAIL bo@example.com").is_empty()
  })
}

test "an event is refused whole if a dated reservation or another event has a period of it"
    with scenarios {
  play(() => {
    Staffroom { office, ann, bo } = busy_gym()
    if each(true, false) { snow_day(office, 9) }
    expect refusal(office, days(4, 9))
      == "Rehearsal (Bo) already has the gym on Tue, Mar 9, in period 4."
    expect gym_day(bo, 4) == ["", "2B PE", "4A PE", ""] and told(ann) == []

    _ = book_event(office, "Book fair", days(4, 8))
    expect [3, 4, 5, 8, 9].map(day => gym_day(bo, day).count(it => it == "Book fair"))
      == [0, 4, 4, 4, 0]
    expect ann.send(Server.notices.mine()).map(it => it.lines.size) == [2]
    expect refusal(office, days(8, 8, periods: [1]))
      == "Book fair (School office) already has the gym on Mon, Mar 8, in period 1."
    expect refusal(office, days(8, 8, periods: [1], room: :library)) == "accepted"
    expect reserve_once(bo, gym_on(8, 1), "Yoga") fails e and e.message.contains("already taken")
  })
}

test "an event needs a school day in the year, and has a closed one if it's reopened"
    with scenarios {
  play(() => {
    Staffroom { office, ann, .. } = busy_gym()
    snow_day(office, 3)
    for span in [days(3, 3), days(6, 7)] {
      expect refusal(office, span)
        == "An event needs a period that's still to come on a school day."
    }

    expect refusal(office, days(4, 2)) == "The last day can't be before the first."
    (february, april) = (march(1).plus_days(-1) else never, march(31).plus_days(1) else never)
    for span in [Span { ..days(31, 31), last: april }, Span { ..days(1, 1), first: february }] {
      expect refusal(office, span) == "An event has to be within the school year."
    }

    expect refusal(office, days(4, 4, periods: [])) == "Choose at least one period."
    expect refusal(office, days(4, 4, periods: [1, 5])) == "The school has no period 5."

    _ = book_event(office, "Vision tests", days(2, 4, periods: [2]))
    expect marks(office) == []
    undo_snow_day(office, 3)
    expect gym_day(ann, 3) == ["", "Vision tests", "", ""]
    expect own_clashes(ann) == ["2B PE on 4: [1 4]"] and marks(office) == [true]
  })
}

test "an event takes the period that's under way, and none that has ended" with scenarios {
  play(() => {
    Staffroom { office, ann, bo } = busy_gym()
    reserve_once(bo, gym_on(4, 1), "Yoga")
    wait_until("2027-03-04T10:30:00-06:00")
    expect refusal(office, days(4, 4, periods: [1, 2]))
      == "An event needs a period that's still to come on a school day."
    _ = book_event(office, "Fire drill", days(3, 4))
    expect gym_day(bo, 3) == ["", "", "", ""]
    expect gym_day(bo, 4) == ["Yoga", "2B PE", "Fire drill", "Fire drill"]
    expect told(ann) == [] and own_clashes(bo) == ["4A PE on 4: []"]
  })
}

test "one period of an event can't be canceled or renamed by itself" with scenarios {
  play(() => {
    Staffroom { office, .. } = busy_gym()
    _ = book_event(office, "Picture day", days(4, 4))
    renaming = Server.dated.rename(gym_on(4, 1), calls.Edit.of("Picture day", "Retakes"))
    expect office.send(renaming) fails e and e.message.contains("part of an event")
    expect cancel_once(office, gym_on(4, 1)) fails e and e.message.contains("part of an event")
  })
}

test "a secretary isn't told that their own event has put out their own lesson" with scenarios {
  play(() => {
    Staffroom { office, .. } = busy_gym()
    reserve_every(office, gym_every(4, 4), "Staff yoga")
    _ = book_event(office, "Picture day", days(4, 4))
    expect own_clashes(office) == ["Staff yoga on 4: []"] and told(office) == []
  })
}
