import test_tabs { BrowserTab, css }
import server/scenarios { becomes_true }
import ../share/terms { Title }
import ./events { Booking }
import ./main { play }
import ./testing/acts {
  book_event, cancel_event, change_event, move_lesson, reserve_once, snow_day, wait_until,
}
import ./testing/readings { consequences, gym_day, listed_events }
import ./testing/sample { anns_lesson, days, gym_on }
import ./testing/staffrooms { Staffroom, busy_gym }

test "each event counts just its own unsettled clashes, even a moved lesson's" with scenarios {
  play(() => {
    Staffroom { office, ann, bo } = busy_gym()
    reserve_once(bo, gym_on(5, 3), "Yoga")
    snow_day(office, 2)  // Day 4 is now March 5, where Bo's lesson clashes with his yoga.
    move_lesson(ann, anns_lesson(5), :as_usual, 4)
    _ = book_event(office, "Late", days(5, 5, periods: [4]))
    _ = book_event(office, "Early", days(5, 5, periods: [2]))
    expect listed_events(bo)
      == ["Early: coming, 0 unsettled, 0 stuck", "Late: coming, 1 unsettled, 0 stuck"]
    move_lesson(ann, anns_lesson(5), :clash, 1)
    expect listed_events(bo)[1] == "Late: coming, 0 unsettled, 0 stuck"
  })
}

test "an event is listed until its last period ends, and can then still be given a new date"
    with scenarios {
  play(() => {
    Staffroom { office, bo, .. } = busy_gym()
    event = book_event(office, "Fair", days(2, 3, periods: [1, 2]))
    snow_day(office, 3)
    wait_until("2027-03-02T09:55:00-06:00")
    expect listed_events(bo) == ["Fair: coming, 0 unsettled, 0 stuck"]
    wait_until("2027-03-02T10:05:00-06:00")
    expect listed_events(bo) == ["Fair: stranded, 0 unsettled, 0 stuck"]
    wait_until("2027-03-03T10:05:00-06:00")
    expect listed_events(bo) == []
      and bo.send(Server.event_list.one(event.id))?.outlook == some(:over)

    later = change_event(office, event, days(10, 10))
    expect listed_events(bo) == ["Fair: coming, 0 unsettled, 0 stuck"]
    cancel_event(office, later)
    expect bo.send(Server.event_list.one(event.id)) is none
  })
}

// ## On the screen

fn rows(tab: BrowserTab) -> List<Text> { tab.texts(css("tbody tr")) }

test "the secretary previews an event and books it, and everyone sees it listed once"
    with scenarios, test_tabs {
  play(() => {
    Staffroom { office, bo, .. } = busy_gym()
    (tab, bos_tab) = (office.open_tab("/"), bo.open_tab("/events"))
    expect bos_tab.is_visible("There are no events to come.")
      and not bos_tab.is_visible("Book an event")
    tab.click("Events")
    tab.click("Book an event")
    tab.type("First day", "2027-03-04")
    tab.click("Period 3")
    tab.click("Period 4")
    expect consequences(tab) == ["2B PE (Ann) Has a free period Gym, Thu, Mar 4, period 2"]

    tab.click("Period 4")
    tab.click("Period 3")
    tab.type("Last day", "2027-03-09")
    expect tab.is_visible("Rehearsal (Bo) already has the gym on Tue, Mar 9, in period 4.")
    tab.type("Last day", "2027-03-08")
    expect consequences(tab) == [
      "2B PE (Ann) No free period Gym, Thu, Mar 4, period 2",
      "4A PE (Bo) No free period Gym, Thu, Mar 4, period 3",
      "2B dance (Ann) No free period Gym, Fri, Mar 5, period 1",
    ]
    expect listed_events(bo) == []

    tab.type("What's the event?", "Book fair")
    tab.click("Book the event")
    expect becomes_true(
      15s,
      () => rows(bos_tab) == [
        "Book fair School office Thu, Mar 4 to Mon, Mar 8 Gym, periods 1 to 4 3 unsettled clashes",
      ],
    )
  })
}

test "the list warns of an event that has no school day left" with scenarios, test_tabs {
  play(() => {
    Staffroom { office, bo, .. } = busy_gym()
    _ = book_event(office, "Picture day", days(5, 8))
    snow_day(office, 5)
    tab = bo.open_tab("/events")
    expect not tab.is_visible("No school day left")
    snow_day(office, 8)
    expect becomes_true(15s, () => tab.is_visible("No school day left"))
  })
}

test "the secretary skips an event's clashes, changes it and cancels it from the list"
    with scenarios, test_tabs {
  play(() => {
    Staffroom { office, bo, .. } = busy_gym()
    _ = book_event(office, "Testing", days(4, 5, periods: [1, 2, 4]))
    expect bo.open_tab("/events").count(css("tbody button")) == 0
    tab = office.open_tab("/events")
    tab.click("Skip 1 with no free period, for Testing")
    expect tab.texts(css("tbody .status")) == ["1 unsettled clash"]
    expect not tab.has_text(css("tbody"), "Skip")

    tab.click("Change Testing")
    tab.click("Period 3")
    expect consequences(tab) == ["4A PE (Bo) No free period Gym, Thu, Mar 4, period 3"]
    tab.type("Last day", "2027-03-09")
    tab.click("Save the change")
    expect tab.has_text(css("dialog"), "Rehearsal (Bo) already has the gym")
    tab.type("Room", "library")
    tab.type("What's the event?", "Exams")
    tab.click("Save the change")
    expect rows(tab)[0]
      .starts_with("Exams School office Thu, Mar 4 to Tue, Mar 9 Library, periods 1 to 4 0 ")

    tab.click("Cancel Exams")
    tab.click("Yes, cancel it")
    expect tab.is_visible("There are no events to come.")
  })
}

test "the week shows an event as one, and a secretary moves it to an earlier day from there"
    with scenarios, test_tabs {
  play(() => {
    Staffroom { office, bo, .. } = busy_gym()
    event = book_event(office, "Picture day", days(4, 4, periods: [1, 2]))
    reserve_once(bo, gym_on(4, 4), "Yoga")
    (tab, bos_tab, tile) =
      (office.open_tab("/"), bo.open_tab("/"), "Thu, Mar 4, period 2: Picture day, School office")
    expect bos_tab.texts(css(".tile.event .tag")) == ["School event", "School event"]
    expect bos_tab.texts(css(".tile.dated b")) == ["Yoga"]
    bos_tab.click(tile)
    expect bos_tab.is_visible("Gym, Thu, Mar 4, periods 1 and 2")
      and bos_tab.is_visible("1 unsettled clash")
    expect bos_tab.texts(css("dialog .stack button")) == []

    tab.click(tile)
    tab.click("Change Picture day")
    tab.type("First day", "2027-03-03")
    expect tab.is_visible("No lesson would lose its room")
    tab.click("Save the change")
    expect gym_day(bo, 3) == ["Picture day", "Picture day", "", ""]
    expect gym_day(bo, 4) == ["", "2B PE", "4A PE", "Yoga"]
    tab.click("My lessons")
    expect tab.texts(css(".coming-day .badge")) == ["School event", "School event"]

    cancel_event(office, Booking {
      ..event,
      plan: Plan { ..event.plan, span: days(3, 3, periods: [1, 2]) },
    })

    expect becomes_true(15s, () => bos_tab.has_text(css("dialog"), "This event has been canceled."))
  })
}

test "the list of events and its dialogs fit a phone" with scenarios, test_tabs {
  play(() => {
    Staffroom { office, .. } = busy_gym()
    title = "W".repeat(60)
    _ = book_event(office, Title(title), days(4, 8))
    tab = office.open_tab("/events")
    tab.resize(360, 740)
    expect not tab.overflows_horizontally(css("html"))
      and not tab.overflows_horizontally(css("nav[aria-label=Main]"))
    expect tab.bounding_boxes(css("tbody button"))
      .all(box => box.x >= 0.0 and box.x + box.width <= 360.0)
    tab.click("Change {title}")
    tab.type("Last day", "2027-03-05")
    expect not tab.overflows_horizontally(css("dialog"))
  })
}
