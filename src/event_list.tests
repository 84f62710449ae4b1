import server/scenarios { TestClient }
import ./closures { snow_day }
import ./dated { gym_on, reserve_once }
import ./events { book_event, busy_gym, cancel_event, change_event, days }
import ./lessons { Staffroom, anns_lesson, move_lesson }
import ./main { play }
import ./school { wait_until }

pub fn listed(user: TestClient) -> List<Text> {
  user.send(Server.event_list.coming())
    .map(it => "{it.plan.title}: {it.outlook.name}, {it.unsettled} unsettled, {it.stuck} stuck")
}

test "each event counts just its own unsettled clashes, even a moved lesson's" with scenarios {
  play(() => {
    Staffroom { office, ann, bo } = busy_gym()
    reserve_once(bo, gym_on(5, 3), "Yoga")
    snow_day(office, 2)  // Day 4 is now March 5, where Bo's lesson clashes with his yoga.
    move_lesson(ann, anns_lesson(5), :as_usual, 4)
    _ = book_event(office, "Late", days(5, 5, periods: [4]))
    _ = book_event(office, "Early", days(5, 5, periods: [2]))
    expect listed(bo)
      == ["Early: coming, 0 unsettled, 0 stuck", "Late: coming, 1 unsettled, 0 stuck"]
    move_lesson(ann, anns_lesson(5), :clash, 1)
    expect listed(bo)[1] == "Late: coming, 0 unsettled, 0 stuck"
  })
}

test "an event is listed until its last period ends, and can then still be given a new date"
    with scenarios {
  play(() => {
    Staffroom { office, bo, .. } = busy_gym()
    event = book_event(office, "Fair", days(2, 3, periods: [1, 2]))
    snow_day(office, 3)
    wait_until("2027-03-02T09:55:00-06:00")
    expect listed(bo) == ["Fair: coming, 0 unsettled, 0 stuck"]
    wait_until("2027-03-02T10:05:00-06:00")
    expect listed(bo) == ["Fair: stranded, 0 unsettled, 0 stuck"]
    wait_until("2027-03-03T10:05:00-06:00")
    expect listed(bo) == [] and bo.send(Server.event_list.one(event.id))?.outlook == some(:over)

    later = change_event(office, event, days(10, 10))
    expect listed(bo) == ["Fair: coming, 0 unsettled, 0 stuck"]
    cancel_event(office, later)
    expect bo.send(Server.event_list.one(event.id)) is none
  })
}
