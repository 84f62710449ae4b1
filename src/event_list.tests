import test_tabs { BrowserTab, css }
import server/scenarios { TestClient, becomes_true }
import ./closures { snow_day }
import ./dated { gym_on, reserve_once }
import ./events { book_event, busy_gym, cancel_event, change_event, days }
import ./lessons { Staffroom, anns_lesson, move_lesson }
import ./main { play }
import ./school { wait_until }

pub fn listed(user: TestClient) -> List<Text> {
  user.send(Server.event_list.coming())
    .map(it => "{it.plan.title}: {it.outlook.name}, {it.unsettled} unsettled, {it.stuck} stuck")
}

test "each event counts just its own unsettled clashes, even a moved lesson's" with scenarios {
  play(() => {
    Staffroom { office, ann, bo } = busy_gym()
    reserve_once(bo, gym_on(5, 3), "Yoga")
    snow_day(office, 2)  // Day 4 is now March 5, where Bo's lesson clashes with his yoga.
    move_lesson(ann, anns_lesson(5), :as_usual, 4)
    _ = book_event(office, "Late", days(5, 5, periods: [4]))
    _ = book_event(office, "Early", days(5, 5, periods: [2]))
    expect listed(bo)
      == ["Early: coming, 0 unsettled, 0 stuck", "Late: coming, 1 unsettled, 0 stuck"]
    move_lesson(ann, anns_lesson(5), :clash, 1)
    expect listed(bo)[1] == "Late: coming, 0 unsettled, 0 stuck"
  })
}

test "an event is listed until its last period ends, and can then still be given a new date"
    with scenarios {
  play(() => {
    Staffroom { office, bo, .. } = busy_gym()
    event = book_event(office, "Fair", days(2, 3, periods: [1, 2]))
    snow_day(office, 3)
    wait_until("2027-03-02T09:55:00-06:00")
    expect listed(bo) == ["Fair: coming, 0 unsettled, 0 stuck"]
    wait_until("2027-03-02T10:05:00-06:00")
    expect listed(bo) == ["Fair: stranded, 0 unsettled, 0 stuck"]
    wait_until("2027-03-03T10:05:00-06:00")
    expect listed(bo) == [] and bo.send(Server.event_list.one(event.id))?.outlook == some(:over)

    later = change_event(office, event, days(10, 10))
    expect listed(bo) == ["Fair: coming, 0 unsettled, 0 stuck"]
    cancel_event(office, later)
    expect bo.send(Server.event_list.one(event.id)) is none
  })
}

// ## On the screen

fn rows(tab: BrowserTab) -> List<Text> { tab.texts(css("tbody tr")) }

fn previewed(tab: BrowserTab) -> List<Text> { tab.texts(css(".consequences li")) }

test "the secretary previews an event and books it, and everyone sees it listed once"
    with scenarios, test_tabs {
  play(() => {
    Staffroom { office, bo, .. } = busy_gym()
    (tab, bos_tab) = (office.open_tab("/"), bo.open_tab("/events"))
    expect bos_tab.is_visible("There are no events to come.")
      and not bos_tab.is_visible("Book an event")
    tab.click("Events")
    tab.click("Book an event")
    tab.type("First day", "2027-03-04")
    tab.click("Period 3")
    tab.click("Period 4")
    expect previewed(tab) == ["2B PE (Ann) Has a free period Gym, Thu, Mar 4, period 2"]

    tab.click("Period 4")
    tab.click("Period 3")
    tab.type("Last day", "2027-03-09")
    expect tab.is_visible("Rehearsal (Bo) already has the gym on Tue, Mar 9, in period 4.")
    tab.type("Last day", "2027-03-08")
    expect previewed(tab) == [
      "2B PE (Ann) No free period Gym, Thu, Mar 4, period 2",
      "4A PE (Bo) No free period Gym, Thu, Mar 4, period 3",
      "2B dance (Ann) No free period Gym, Fri, Mar 5, period 1",
    ]
    expect listed(bo) == []

    tab.type("What's the event?", "Book fair")
    tab.click("Book the event")
    expect becomes_true(
      15s,
      () => rows(bos_tab) == [
        "Book fair School office Gym Thu, Mar 4 to Mon, Mar 8 periods 1 to 4 3 unsettled clashes",
      ],
    )
  })
}

test "the list warns of an event that has no school day left" with scenarios, test_tabs {
  play(() => {
    Staffroom { office, bo, .. } = busy_gym()
    _ = book_event(office, "Picture day", days(5, 8))
    snow_day(office, 5)
    tab = bo.open_tab("/events")
    expect not tab.is_visible("No school day left")
    snow_day(office, 8)
    expect becomes_true(15s, () => tab.is_visible("No school day left"))
  })
}
