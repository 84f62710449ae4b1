import tasks
import test_tabs { css }
import server/scenarios { checkpoint, kill, start, wait }
import ../share/terms { LessonId }
import ./agenda
import ./clashes
import ./dated
import ./event_list
import ./main { play }
import ./notices
import ./people
import ./testing/accounts { invited }
import ./testing/acts {
  book_event, cancel_event, cancel_once, change_event, change_to, move_lesson, refusal,
  reserve_every, reserve_once, skip_stuck_clashes, snow_day, undo_snow_day, wait_until,
}
import ./testing/readings {
  consequences, gym_day, listed_events, marks, notice_lines, notices_of, own_clashes,
}
import ./testing/sample {
  anns_lesson, chicago, chicago_settings, days, gym_every, gym_on, march, shortened,
}
import ./testing/staffrooms { Staffroom, busy_gym, dance_on_friday, open_school }
import ./week

// ## Booking

test "an event takes a lesson's period, as an ordinary reservation can't" with scenarios {
  play(() => {
    Staffroom { office, ann, bo } = busy_gym()
    expect reserve_once(office, gym_on(4, 2), "Assembly") fails e and e.message.contains("taken")
    expect book_event(bo, "Party", days(4, 4)) fails e and e.kind is :forbidden

    since = checkpoint()
    _ = book_event(office, "Assembly", days(4, 4, periods: [2, 1, 2]))
    expect gym_day(bo, 4) == ["Assembly", "Assembly", "4A PE", ""]
    expect own_clashes(ann) == ["2B PE on 4: [4]"] and marks(ann) == [("2B PE", false)]
    expect ann.send(Server.notices.mine()).map(it => it.heading)
      == ["The office booked Assembly (Gym, Thu, Mar 4, periods 1 and 2)."]
    expect notice_lines(ann)
      == ["2B PE (Gym, Thu, Mar 4, period 2) now clashes, and needs another period."]
    expect notice_lines(bo) == [] and notice_lines(office) == []
    wait(5m)
    expect since.outgoing_calls("MAIL ann@example.com").size == 1
    expect since.outgoing_calls("MAIL bo@example.com").is_empty()
  })
}

test "an event is refused whole if a dated reservation or another event has a period of it"
    with scenarios {
  play(() => {
    Staffroom { office, ann, bo } = busy_gym()
    if each(true, false) { snow_day(office, 9) }
    expect refusal(() => book_event(office, "Play", days(4, 9)))
      == "Rehearsal (Bo) already has the gym on Tue, Mar 9, in period 4."
    expect gym_day(bo, 4) == ["", "2B PE", "4A PE", ""] and notice_lines(ann) == []

    _ = book_event(office, "Book fair", days(4, 8))
    expect [3, 4, 5, 8, 9].map(day => gym_day(bo, day).count(it => it == "Book fair"))
      == [0, 4, 4, 4, 0]
    expect ann.send(Server.notices.mine()).map(it => it.lines.size) == [2]
    expect refusal(() => book_event(office, "Play", days(8, 8, periods: [1])))
      == "Book fair (School office) already has the gym on Mon, Mar 8, in period 1."
    expect refusal(() => book_event(office, "Play", days(8, 8, periods: [1], room: :library)))
      == "accepted"
    expect reserve_once(bo, gym_on(8, 1), "Yoga") fails e and e.message.contains("already taken")
  })
}

test "an event needs a school day in the year, and has a closed one if it's reopened"
    with scenarios {
  play(() => {
    Staffroom { office, ann, .. } = busy_gym()
    snow_day(office, 3)
    for span in [days(3, 3), days(6, 7)] {
      expect refusal(() => book_event(office, "Play", span))
        == "An event needs a period that's still to come on a school day."
    }

    expect refusal(() => book_event(office, "Play", days(4, 2)))
      == "The last day can't be before the first."
    (february, april) = (march(1).plus_days(-1) else never, march(31).plus_days(1) else never)
    for span in [Span { ..days(31, 31), last: april }, Span { ..days(1, 1), first: february }] {
      expect refusal(() => book_event(office, "Play", span))
        == "An event has to be within the school year."
    }

    expect refusal(() => book_event(office, "Play", days(4, 4, periods: [])))
      == "Choose at least one period."
    expect refusal(() => book_event(office, "Play", days(4, 4, periods: [1, 5])))
      == "The school has no period 5."

    _ = book_event(office, "Vision tests", days(2, 4, periods: [2]))
    expect marks(office) == []
    undo_snow_day(office, 3)
    expect gym_day(ann, 3) == ["", "Vision tests", "", ""]
    expect own_clashes(ann) == ["2B PE on 4: [1 4]"] and marks(office) == [("2B PE", true)]
  })
}

test "an event takes the period that's under way, and none that has ended" with scenarios {
  play(() => {
    Staffroom { office, ann, bo } = busy_gym()
    reserve_once(bo, gym_on(4, 1), "Yoga")
    wait_until("2027-03-04T10:30:00-06:00")
    expect refusal(() => book_event(office, "Play", days(4, 4, periods: [1, 2])))
      == "An event needs a period that's still to come on a school day."
    _ = book_event(office, "Fire drill", days(3, 4))
    expect gym_day(bo, 3) == ["", "", "", ""]
    expect gym_day(bo, 4) == ["Yoga", "2B PE", "Fire drill", "Fire drill"]
    expect notice_lines(ann) == [] and own_clashes(bo) == ["4A PE on 4: []"]
  })
}

test "one period of an event can't be canceled or renamed by itself" with scenarios {
  play(() => {
    Staffroom { office, .. } = busy_gym()
    _ = book_event(office, "Picture day", days(4, 4))
    renaming = Server.dated.rename(gym_on(4, 1), Edit.of("Picture day", "Retakes"))
    expect office.send(renaming) fails e and e.message.contains("part of an event")
    expect cancel_once(office, gym_on(4, 1)) fails e and e.message.contains("part of an event")
  })
}

test "a secretary isn't told that their own event has put out their own lesson" with scenarios {
  play(() => {
    Staffroom { office, .. } = busy_gym()
    reserve_every(office, gym_every(4, 4), "Staff yoga")
    _ = book_event(office, "Picture day", days(4, 4))
    expect own_clashes(office) == ["Staff yoga on 4: []"] and notice_lines(office) == []
  })
}

// ## Changing and canceling

test "only a secretary changes or cancels an event, and its lesson then has its period back"
    with scenarios {
  play(() => {
    Staffroom { office, ann, bo } = busy_gym()
    assembly = book_event(office, "Assembly", days(4, 4, periods: [1, 2]))
    expect change_event(bo, assembly, days(5, 5)) fails e and e.kind is :forbidden
    expect cancel_event(bo, assembly) fails e and e.kind is :forbidden

    cancel_event(office, assembly)
    expect gym_day(ann, 4) == ["", "2B PE", "4A PE", ""] and marks(ann) == []
    expect notices_of(ann).size == 2 and notices_of(bo) == [] and notices_of(office) == []
    expect notices_of(ann)[0] == [
      "The office canceled Assembly (Gym, Thu, Mar 4, periods 1 and 2).",
      "2B PE (Gym, Thu, Mar 4, period 2) has its period back, so its clash is gone.",
    ]
    expect change_event(office, assembly, days(5, 5)) fails e and e.kind is :not_found
  })
}

test "a second secretary changes an event in one step, and each person gets one notice"
    with scenarios {
  play(() => {
    (Staffroom { office, ann, bo }, (cy, _)) = (busy_gym(), invited("Cy", :secretary))
    first = book_event(office, "Picture day", days(4, 4))
    wait(5m)
    since = checkpoint()
    second = change_event(cy, first, days(5, 5))
    heading = "The office changed Picture day to Gym, Fri, Mar 5, periods 1 to 4."
    expect notices_of(ann)[0] == [
      heading,
      "2B dance (Gym, Fri, Mar 5, period 1) now clashes, and needs another period.",
      "2B PE (Gym, Thu, Mar 4, period 2) has its period back, so its clash is gone.",
    ]
    expect notices_of(office) == [
      [
        heading,
        "Picture day (Gym, Thu, Mar 4, periods 1 to 4), which you booked, was changed by Cy.",
      ],
    ]
    wait(5m)
    expect ["ann", "bo", "office", "cy"].map(
      it => since.outgoing_calls("MAIL {it}@example.com").size
    ) == [1, 1, 1, 0]

    expect change_event(cy, second, days(9, 9)) fails e and e.message.starts_with("Rehearsal (Bo)")
    expect gym_day(bo, 5) == List.filled(4, Text("Picture day"))
    third = change_event(cy, second, days(5, 5, periods: [1, 2]))
    expect own_clashes(ann) == ["2B dance on 5: [3 4]"]
    _ = change_event(cy, third, days(5, 5, periods: [2, 1]))  // This changes nothing.
    expect [ann, bo, office, cy].map(it => notices_of(it).size) == [2, 2, 2, 0]

    expect cancel_event(cy, second) fails e and e.code == "changed_elsewhere"
    expect change_event(office, second, days(8, 8)) fails e and e.code == "changed_elsewhere"
    cancel_event(cy, third)
    expect notice_lines(office)[0]
      == "Picture day (Gym, Fri, Mar 5, periods 1 and 2), which you booked, was canceled by Cy."
  })
}

test "an event stays a former secretary's, who can't cancel it and is told once when it's canceled"
    with scenarios {
  play(() => {
    (Staffroom { office, .. }, (cy, cy_id)) = (dance_on_friday(), invited("Cy", :secretary))
    reserve_every(cy, gym_every(5, 2), "5C PE")
    event = book_event(cy, "Picture day", days(5, 5))
    expect notices_of(cy) == []

    office.send(Server.people.set_role(cy_id, :teacher))
    expect cy.send(Server.event_list.coming()).map(it => (it.holder, it.may_change))
      == [("Cy", false)]
    expect cancel_event(cy, event) fails e and e.kind is :forbidden

    cancel_event(office, event)
    name = "Picture day (Gym, Fri, Mar 5, periods 1 to 4)"
    expect notices_of(cy) == [
      [
        "The office canceled {name}.",
        "{name}, which you booked, was canceled by School office.",
        "5C PE (Gym, Fri, Mar 5, period 2) has its period back, so its clash is gone.",
      ],
    ]
  })
}

test "a lesson that was moved or skipped stays so, and its teacher hears that its period is free"
    with scenarios {
  play(() => {
    Staffroom { office, ann, bo } = busy_gym()
    event = book_event(office, "Assembly", days(4, 4, periods: [2, 3]))
    move_lesson(ann, anns_lesson(4), :clash, 4)
    move_lesson(bo, LessonId { date: march(4), slot: gym_every(4, 3) }, :clash, none)
    shorter = change_event(office, event, days(4, 4, periods: [3]))
    expect notice_lines(ann)[0]
      == "2B PE (Gym, Thu, Mar 4, period 2) is still moved to period 4, but its usual period is free again."
    expect notices_of(bo).size == 1

    cancel_event(office, shorter)
    expect notice_lines(bo)[0]
      == "4A PE (Gym, Thu, Mar 4, period 3) is still skipped, but its usual period is free again."
    expect notices_of(ann).size == 2 and gym_day(ann, 4) == ["", "", "", "2B PE"]
  })
}

test "an event that's canceled while it's under way keeps the periods that have ended"
    with scenarios {
  play(() => {
    Staffroom { office, ann, bo } = busy_gym()
    fair = book_event(office, "Book fair", days(4, 5))
    wait_until("2027-03-04T10:30:00-06:00")
    cancel_event(office, fair)
    expect gym_day(bo, 4) == ["Book fair", "Book fair", "4A PE", ""]
    expect gym_day(bo, 5) == ["2B dance", "", "", ""] and own_clashes(ann) == ["2B PE on 4: [4]"]

    expect refusal(() => book_event(office, "Play", days(4, 4, periods: [1], room: :library)))
      .contains("still to come")
    _ = book_event(office, "Poet", days(4, 4, room: :library))
    cells = copy bo.send(Server.week.around(:library, none)).columns[3].cells
    expect cells.map(cell => cell.dated is not none) == [false, false, true, true]
  })
}

test "an event that's changed while it's under way keeps them too, with its new title"
    with scenarios {
  play(() => {
    Staffroom { office, bo, .. } = busy_gym()
    fair = book_event(office, "Book fair", days(4, 5, periods: [2, 3]))
    wait_until("2027-03-04T10:30:00-06:00")
    _ = change_event(office, fair, days(4, 4, room: :library), title: "Book sale")
    expect gym_day(bo, 4) == ["", "Book sale", "4A PE", ""]
    expect gym_day(bo, 5) == ["2B dance", "", "", ""]
    cells = copy bo.send(Server.week.around(:library, none)).columns[3].cells
    expect cells.map(cell => cell.dated is not none) == [false, false, true, true]
  })
}

test "two events and a dated reservation race for one period, and exactly one gets it"
    with scenarios {
  play(() => {
    (Staffroom { office, bo, .. }, (cy, _)) = (busy_gym(), invited("Cy", :secretary))
    Booking { id, plan } = book_event(office, "Picture day", days(3, 3))
    attempts = [
      office.new_call(Server.events.change(id, Edit.of(plan, Plan { ..plan, span: days(5, 5) }))),
      cy.new_call(Server.events.reserve(Plan { title: "Book fair", span: days(4, 5) })),
      bo.new_call(Server.dated.reserve(march(5), :gym, [4], "Yoga")),
    ]
    replies = simulate(only: [], () => tasks.map_index(3, i => attempts[i].send()))
    expect replies.count(reply => reply.status() == 200) == 1
    expect (gym_day(bo, 3)[0] == "") == (replies[0].status() == 200)
    expect (gym_day(bo, 4)[0] == "Book fair") == (replies[1].status() == 200)
  })
}

// ## Lessons that were moved

test "a lesson that was moved into an event's period clashes, and keeps its move" with scenarios {
  play(() => {
    Staffroom { office, ann, .. } = busy_gym()
    move_lesson(ann, anns_lesson(4), :as_usual, 4)
    event = book_event(office, "Assembly", days(4, 4, periods: [4]))
    lesson = "2B PE (Gym, Thu, Mar 4, period 2)"
    expect own_clashes(ann) == ["2B PE on 4: [1 2]"] and marks(ann) == [("2B PE", false)]
    expect notice_lines(ann)
      == ["{lesson} now clashes in period 4, where it was moved, and needs another period."]

    snow_day(office, 2)
    undo_snow_day(office, 2)
    expect own_clashes(ann) == ["2B PE on 4: [1 2]"] and marks(ann) == [("2B PE", true)]
    reserve_once(ann, gym_on(10, 1), "Play")  // This drops the marks of clashes that have ended.
    expect marks(ann) == [("2B PE", true)]

    cancel_event(office, event)
    expect gym_day(ann, 4) == ["", "", "4A PE", "2B PE"] and marks(ann) == []
    expect notice_lines(ann)[0]
      == "{lesson} has period 4 back, where it was moved, so its clash is gone."
  })
}

test "a move that comes back to an event's period is a new clash, and isn't dropped"
    with scenarios {
  play(() => {
    Staffroom { office, ann, .. } = busy_gym()
    move_lesson(ann, anns_lesson(4), :as_usual, 4)
    snow_day(office, 2)
    event = book_event(office, "Assembly", days(4, 4, periods: [4]))
    undo_snow_day(office, 2)
    expect own_clashes(ann) == ["2B PE on 4: [1 2]"] and marks(ann) == [("2B PE", true)]
    cancel_event(office, event)
    expect gym_day(ann, 4) == ["", "", "4A PE", "2B PE"]
  })
}

test "a clash that an event causes doesn't inherit the mark of one that was settled"
    with scenarios {
  play(() => {
    Staffroom { office, ann, bo } = busy_gym()
    reserve_once(bo, gym_on(5, 2), "Yoga")
    snow_day(office, 2)
    move_lesson(ann, anns_lesson(5), :clash, 4)
    expect marks(ann) == [("2B PE", true)]
    _ = book_event(office, "Assembly", days(5, 5, periods: [4]))
    expect own_clashes(ann) == ["2B PE on 5: [1]"] and marks(ann) == [("2B PE", false)]
  })
}

test "each screen says which period a moved lesson has lost, and to what"
    with scenarios, test_tabs {
  play(() => {
    Staffroom { office, ann, .. } = busy_gym()
    move_lesson(ann, anns_lesson(4), :as_usual, 4)
    _ = book_event(office, "Assembly", days(4, 4, periods: [4]))
    tab = ann.open_tab("/clashes")
    expect tab.has_text(css("tbody"), "Gym, period 4 (moved from 2)")
    expect tab.has_text(css("tbody"), "Assembly")
    tab.visit("/mine")
    expect tab.texts(css(".coming-day li"))[0] == "2B PE Gym, period 4, 1:00–1:45 Clash"
    tab.click("Week")
    tab.click("Clash in period 4: 2B PE")
    expect tab.is_visible(
      "It was moved to period 4. Assembly (School office) has the gym in period 4 that day."
    )
    tab.click("Move 2B PE on Thu, Mar 4 to period 2")
    expect gym_day(ann, 4) == ["", "2B PE", "4A PE", "Assembly"]
  })
}

// ## Skipping what has nowhere to go

test "a fair's clashes are skipped at once after a restart, and stay so when it's canceled"
    with scenarios {
  play(() => {
    Staffroom { office, ann, bo } = busy_gym()
    fair = book_event(office, "Book fair", days(4, 8))
    expect listed_events(bo) == ["Book fair: coming, 3 unsettled, 3 stuck"]
    kill()
    start([])
    skip_stuck_clashes(office, fair)
    expect listed_events(bo) == ["Book fair: coming, 0 unsettled, 0 stuck"]
    expect notices_of(bo)[0] == [
      "The office skipped lessons for Book fair (Gym, Thu, Mar 4 to Mon, Mar 8, periods 1 to 4).",
      "4A PE (Gym, Thu, Mar 4, period 3) was skipped by School office, since its day has no free period.",
    ]

    cancel_event(office, fair)
    expect [4, 5].all(day => gym_day(bo, day) == ["", "", "", ""]) and listed_events(bo) == []
    expect notices_of(ann).map(it => it.size - 1) == [2, 2, 2] and notices_of(bo).size == 3
    expect notices_of(ann)[0][1..] == [
      "2B PE (Gym, Thu, Mar 4, period 2) is still skipped, but its usual period is free again.",
      "2B dance (Gym, Fri, Mar 5, period 1) is still skipped, but its usual period is free again.",
    ]
    expect notice_lines(bo)[0].ends_with("its usual period is free again.")
  })
}

test "the one button skips just this event's clashes whose days have no free period"
    with scenarios {
  play(() => {
    Staffroom { office, ann, bo } = busy_gym()
    event = book_event(office, "Testing", days(4, 5, periods: [1, 2, 4]))
    _ = book_event(office, "Picture day", days(15, 15))
    skipping = Server.events.skip_stuck(Seen.of(Stuck { event_id: event.id, count: 2 }))
    expect bo.send(skipping) fails e and e.kind is :forbidden
    expect office.send(skipping) fails e and e.code == "changed_elsewhere"

    skip_stuck_clashes(office, event)
    expect own_clashes(ann) == ["2B dance on 5: [3]", "2B dance on 15: []"]
      and notice_lines(bo) == []
    expect listed_events(ann)
      == ["Testing: coming, 1 unsettled, 0 stuck", "Picture day: coming, 1 unsettled, 1 stuck"]
  })
}

test "the one button tells neither the secretary who pressed it nor whoever booked the event"
    with scenarios {
  play(() => {
    (Staffroom { office, ann, .. }, (cy, _)) = (dance_on_friday(), invited("Cy", :secretary))
    reserve_every(office, gym_every(5, 2), "Staff yoga")
    event = book_event(cy, "Picture day", days(5, 5))
    expect [ann, office, cy].map(it => notices_of(it).size) == [1, 1, 0]

    skip_stuck_clashes(office, event)
    listed_lessons = office.send(Server.clashes.report()).clashes.map(it => it.lesson)
    expect listed_lessons.map(it => (it.label.title, it.standing))
      == [("2B dance", :skipped), ("Staff yoga", :skipped)]
    expect [ann, office, cy].map(it => notices_of(it).size) == [2, 1, 0]
    expect notices_of(ann)[0][0]
      == "The office skipped lessons for Picture day (Gym, Fri, Mar 5, periods 1 to 4)."
  })
}

// ## When the calendar changes

test "an event stays through closures, which name it once, until it's given another date"
    with scenarios, test_tabs {
  play(() => {
    Staffroom { office, ann, bo } = busy_gym()
    event = book_event(office, "Picture day", days(5, 5))
    tab = office.open_tab("/calendar")
    tab.click("Tuesday, March 2: Day 2")
    expect consequences(tab) == [
      "Picture day (School office) keeps the room from 2 lessons 2B PE (Ann): Gym, Fri, Mar 5, period 2 4A PE (Bo): Gym, Fri, Mar 5, period 3",
      "1 clash goes away",
    ]
    tab.click("Close school")
    expect own_clashes(ann) + own_clashes(bo) == ["2B PE on 5: []", "4A PE on 5: []"]
    expect marks(office) == [("2B PE", true), ("4A PE", true)]

    tab.click("Calendar")
    tab.click("Friday, March 5: Day 4")
    expect consequences(tab)
      == ["Picture day (School office) stays on a closed day", "2 clashes go away"]
    tab.click("Close school")
    name = "Picture day (Gym, Fri, Mar 5, periods 1 to 4)"
    expect notice_lines(office)
      == ["{name} is on a day with no school. It hasn't moved, so check its dates."]
    expect listed_events(bo) == ["Picture day: stranded, 0 unsettled, 0 stuck"]
    tab.click("My lessons")
    expect tab.texts(css(".own-events li"))
      == ["Picture day Gym, Fri, Mar 5, periods 1 to 4 No school"]
    expect bo.send(Server.agenda.mine()).events.is_empty()

    if each(false, true) {
      undo_snow_day(office, 5)
      expect notices_of(office)[0][1..] == ["{name} is on a school day again."]
      return
    }

    _ = change_event(office, event, days(8, 8))
    expect own_clashes(ann) + own_clashes(bo) == ["2B PE on 8: []", "4A PE on 8: []"]
    expect marks(office) == [("2B PE", false), ("4A PE", false)]
  })
}

test "an event with no school day left is refused even if it's saved unchanged" with scenarios {
  play(() => {
    Staffroom { office, .. } = busy_gym()
    event = book_event(office, "Picture day", days(3, 3))
    snow_day(office, 3)
    expect change_event(office, event, days(3, 3)) fails e and e.message.contains("still to come")
  })
}

test "closing a day doesn't bring up an event that was canceled during it" with scenarios {
  play(() => {
    Staffroom { office, .. } = busy_gym()
    fair = book_event(office, "Book fair", days(3, 3))
    wait_until("2027-03-03T10:30:00-06:00")
    cancel_event(office, fair)
    snow_day(office, 3)
    expect notice_lines(office) == []
  })
}

test "closing and reopening a day doesn't bring up an event that has left it for another"
    with scenarios, test_tabs {
  play(() => {
    office = open_school(zone: chicago)
    ann = invited("Ann").0
    reserve_every(ann, gym_every(5, 1), "2B dance")
    event = book_event(office, "Picture day", days(4, 4))
    wait_until("2027-03-04T09:05:00-06:00")
    _ = change_event(office, event, days(10, 10))

    tab = office.open_tab("/calendar")
    for (tile, button) in [("Day 4", "Close school"), ("Snow day", "Reopen school")] {
      tab.click("Thursday, March 4: {tile}")
      expect tab.has_text(css("dialog"), "This makes no new clashes")
      expect consequences(tab) == []
      tab.click(button)
      expect notices_of(office) == [] and notices_of(ann) == []
    }

    tab.click("Wednesday, March 10: Day 2")
    expect consequences(tab) == ["Picture day (School office) stays on a closed day"]
    tab.click("Close school")
    expect notice_lines(office) == [
      "Picture day (Gym, Wed, Mar 10, periods 1 to 4) is on a day with no school. It hasn't moved, so check its dates.",
    ]
  })
}

test "the day can't be shortened from under an event" with scenarios {
  play(() => {
    Staffroom { office, bo, .. } = busy_gym()
    cancel_once(bo, gym_on(9, 4))
    event = book_event(office, "Book fair", days(3, 3))
    usual = chicago_settings()
    shorter_day = shortened(usual)
    expect change_to(office, shorter_day) fails e
      and e.message.starts_with("Book fair would lose a period (Gym, Wed, Mar 3, period 4).")
    _ = change_event(office, event, days(3, 3, periods: [1, 2, 3]))
    change_to(office, shorter_day)
  })
}
