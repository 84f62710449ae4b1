import tasks
import test_tabs { css }
import server/scenarios { checkpoint, last_as_reply, wait }
import ../share/terms { DayKind, LessonId, Plan }
import ./agenda
import ./clashes
import ./closures
import ./events
import ./main { play }
import ./notices
import ./preview
import ./testing/accounts { invited, signed_in }
import ./testing/acts {
  book_event, cancel_event, change_event, change_to, move_lesson, reserve_every, reserve_once,
  wait_until,
}
import ./testing/readings { gym_day, marks, notices_of, own_clashes }
import ./testing/sample {
  anns_lesson, bell, chicago_settings, days, gym_every, gym_on, late_bells, march, sample_settings,
  shortened,
}
import ./testing/staffrooms { Staffroom, after_the_snow, before_the_snow, dance_on_friday }
import ./week

test "the secretary sets up the school, while a teacher waits" with scenarios, test_tabs {
  play(() => {
    teacher = invited("Ann").0.open_tab("/calendar")
    expect teacher.is_visible("The room book isn't open yet")
      and not teacher.is_visible("Set it up")

    tab = signed_in("office").open_tab("/calendar")
    tab.click("Set it up")
    tab.type("School's name", "Birch Lane")
    tab.type("First day", "2027-03-01")
    tab.type("Last day", "2027-02-01")
    tab.click("Open the room book")
    expect tab.is_visible("The last day can't be before the first.")
    tab.type("Last day", "2027-06-18")
    tab.click("Open the room book")
    expect tab.has_text(css(".brand"), "Birch Lane")
  })
}

test "settings that make no sense are refused, with the reason" with scenarios {
  play(() => {
    (office, good) = (signed_in("office"), sample_settings())
    mistakes: List<(Settings, Text)> = [
      (Settings { ..good, zone: "Mars/Olympus" }, "Choose a time zone."),
      (Settings { ..good, bells: [] }, "A day has 1 to 12 periods."),
      (
        Settings { ..good, bells: [bell("09:00", "09:00")] },
        "Period 1 has to end after it starts.",
      ),
      (
        Settings { ..good, bells: [bell("09:00", "10:00"), bell("09:59", "11:00")] },
        "Period 2 starts before period 1 has ended.",
      ),
      (
        Settings { ..good, last_day: march(1).plus_days(366) else never },
        "A school year can't be longer than a year.",
      ),
    ]

    for (settings, reason) in mistakes {
      expect office.send(Server.setup.start(settings)) fails e and e.message == reason
    }

    expect invited("Ann").0.send(Server.setup.start(good)) fails e and e.kind is :forbidden
    office.send(Server.setup.start(good))
    expect office.send(Server.setup.start(good)) fails e and e.message.contains("already")
  })
}

test "a later first day renumbers the year, as a closure does" with scenarios, test_tabs {
  play(() => {
    Staffroom { office, ann, .. } = before_the_snow()
    tab = office.open_tab("/settings")
    tab.type("First day", "2027-03-02")
    tab.click("Save settings")
    expect ann.send(Server.agenda.mine()).clashes.map(lesson => lesson.id) == [anns_lesson(5)]
    expect ann.send(Server.notices.mine()).size == 1
  })
}

test "a new period keeps the closures and the latest change's new clashes"
    with scenarios, test_tabs {
  play(() => {
    Staffroom { office, ann, .. } = after_the_snow()
    tab = office.open_tab("/settings")
    tab.click("Add a period")
    tab.type("Period 5 starts", "14:00")
    tab.type("Period 5 ends", "14:45")
    tab.click("Save settings")
    clash = copy ann.send(Server.clashes.report()).clashes[0]
    expect clash.is_new and clash.lesson.offers.map(offer => Int(offer.period)) == [1, 3, 4, 5]
  })
}

test "the cycle and the day can't be shortened from under a reservation" with scenarios {
  play(() => {
    Staffroom { office, ann, bo } = after_the_snow()
    good = sample_settings()
    expect change_to(ann, good) fails e and e.kind is :forbidden
    expect change_to(office, Settings { ..good, cycle_length: 3 }) fails e
      and e.message == "A reservation would be lost (Gym, every Day 4, period 2). Cancel it first."

    shorter_day = shortened(good)
    move_lesson(ann, anns_lesson(5), :clash, 4)
    expect change_to(office, shorter_day) fails e and e.message.contains("moved to period 4")
    move_lesson(ann, anns_lesson(5), :moved(4), 3)
    reserve_once(bo, gym_on(1, 4), "Assembly")
    expect change_to(office, shorter_day) fails e and e.message.contains("Mon, Mar 1, period 4")
    scenarios.wait(24h)
    change_to(office, Settings { ..shorter_day, cycle_length: 4 })
  })
}

test "the day can't be shortened from under a lesson that was moved today" with scenarios {
  play(() => {
    Staffroom { office, ann, .. } = after_the_snow()
    shorter_day = shortened(sample_settings())
    scenarios.wait(24h * 4)
    move_lesson(ann, anns_lesson(5), :clash, 4)
    expect change_to(office, shorter_day) fails e and e.message.contains("moved to period 4")
    scenarios.wait(24h)
    change_to(office, shorter_day)
  })
}

test "a closure that runs past the year's end doesn't close the days that a longer year adds"
    with scenarios {
  play(() => {
    Staffroom { office, .. } = dance_on_friday()
    april = List.filled_by(9, i => Date.of(2027, 4, i + 1) else never)
    _ = office.send(Server.closures.close(march(29), april[1], "Break"))
    change_to(office, Settings { ..chicago_settings(), last_day: april[8] })
    shown = office.send(Server.closures.year()).days.filter(it => march(26) <= it.date <= april[1])
    closed = DayKind.closed("Break")
    expect shown.map(it => it.kind) == [:school(2), closed, closed, closed, :school(3), :school(4)]
  })
}

test "next year's dates take the rotating reservations along, and tell nobody" with scenarios {
  play(() => {
    Staffroom { office, ann, .. } = dance_on_friday()
    (first_day, last_day) = (Date.of(2027, 9, 1) else never, Date.of(2028, 6, 1) else never)
    change_to(office, Settings { ..chicago_settings(), first_day, last_day })
    first_week = ann.send(Server.week.around(:gym, none))
    expect first_week.monday == Date.of(2027, 8, 30)

    tuesday = copy ann.send(Server.week.around(:gym, first_week.next)).columns[1]
    expect tuesday.day.date == Date.of(2027, 9, 7) and tuesday.day.kind == :school(5)
    expect tuesday.cells[0].lesson?.label.title == "2B dance" and notices_of(ann) == []
  })
}

// ## A late start
// New times can make a period that had ended one that's still to come.

fn late_start() -> Settings { Settings { ..chicago_settings(), bells: late_bells() } }

const after_first_period = "2027-03-05T09:05:00-06:00"
const dance = "2B dance (Gym, Fri, Mar 5, period 1)"
const pictures = "Picture day"
const new_times = "The period times have changed."

test "after a late start, an event takes a period that it lists, and the teacher is told once"
    with scenarios {
  play(() => {
    Staffroom { office, ann, bo } = dance_on_friday()
    wait_until(after_first_period)
    event = book_event(office, pictures, days(5, 5))
    since = checkpoint()
    change_to(office, late_start())
    expect gym_day(bo, 5) == [pictures, pictures, pictures, pictures]
    expect own_clashes(ann) == ["2B dance on 5: []"] and marks(ann) == [("2B dance", false)]

    expect office.send(Server.preview.event(event.id, days(5, 5))) == :puts_out([])
    _ = change_event(office, event, days(5, 5))
    wait_until("2027-03-05T14:00:00-06:00")
    change_to(office, chicago_settings())
    expect gym_day(bo, 5) == [pictures, pictures, pictures, pictures]

    line = "{dance} now clashes, and needs another period. Picture day has taken that period."
    expect notices_of(ann) == [[new_times, line]]
      and notices_of(bo) == []
      and notices_of(office) == []
    expect since.outgoing_calls("MAIL").size == 1
    expect last_as_reply(since.outgoing_calls("MAIL ann@example.com")).contains(line)
  })
}

test "after a late start, an event that was canceled or given another date frees its period"
    with scenarios {
  (is_canceled, is_moved) = (each(true, false), each(false, true))
  play(() => {
    Staffroom { office, ann, .. } = dance_on_friday()
    event = book_event(office, pictures, days(5, 5))
    wait_until(after_first_period)
    if is_canceled {
      cancel_event(office, event)
    } else {
      _ = change_event(office, event, days(10, 10))
    }

    if is_moved {
      move_lesson(ann, LessonId { date: march(5), slot: gym_every(5, 1) }, :clash, 3)
    }

    since = checkpoint()
    change_to(office, late_start())
    expect gym_day(ann, 5)
      == if is_moved { ["", "", "2B dance", ""] } else { ["2B dance", "", "", ""] }
    expect own_clashes(ann) == [] and notices_of(ann).size == 2

    news: Str = if is_moved {
      "is still moved to period 3, but its usual period is free again."
    } else {
      "has its period back, so its clash is gone."
    }

    line = "{dance} {news} Picture day has given up that period."
    expect notices_of(ann)[0] == [new_times, line]
    wait(5m)
    expect since.outgoing_calls("MAIL").size == 1
    expect last_as_reply(since.outgoing_calls("MAIL ann@example.com")).contains(line)
  })
}

test "a late start is refused whole if an event would need a dated reservation's period"
    with scenarios, test_tabs {
  play(() => {
    Staffroom { office, bo, .. } = dance_on_friday()
    reserve_once(bo, gym_on(8, 1), "Rehearsal")
    wait_until("2027-03-08T09:05:00-06:00")
    event = book_event(office, pictures, days(8, 8))
    tab = office.open_tab("/settings")
    for i, times in late_bells() {
      tab.type("Period {i + 1} starts", "{times.starts}".first_bytes(5))
      tab.type("Period {i + 1} ends", "{times.ends}".first_bytes(5))
    }

    tab.click("Save settings")
    expect tab.is_visible(
      "With these times, Picture day and Rehearsal (Bo) would both need the gym on Mon, Mar 8, in period 1."
    )
    expect office.send(Server.setup.current()) == chicago_settings()

    _ = change_event(office, event, days(8, 8, periods: [2, 3, 4]))
    tab.click("Save settings")
    expect office.send(Server.setup.current()) == late_start()
    expect gym_day(bo, 8) == ["Rehearsal", pictures, pictures, pictures] and notices_of(bo) == []
  })
}

test "a late start is refused if two events list a period, and hands it over once one doesn't"
    with scenarios {
  play(() => {
    Staffroom { office, ann, .. } = dance_on_friday()
    if each(false, true) { wait_until(after_first_period) }

    first = book_event(office, "Assembly", days(5, 5, periods: [1, 2]))
    wait_until("2027-03-05T09:10:00-06:00")
    _ = book_event(office, pictures, days(5, 5, periods: [1, 3]))
    as_it_was = (gym_day(ann, 5), notices_of(ann))
    expect change_to(office, late_start()) fails e
      and e.message.starts_with("With these times, Picture day and Assembly (School office) would")
    expect (gym_day(ann, 5), notices_of(ann)) == as_it_was

    // Ann hears of her clash once, whichever event first causes it.
    cancel_event(office, first)
    change_to(office, late_start())
    expect gym_day(ann, 5) == [pictures, "", pictures, ""] and notices_of(ann).size == 1
  })
}

test "new times leave alone the periods that have ended by them" with scenarios {
  play(() => {
    Staffroom { office, ann, .. } = dance_on_friday()
    fair = book_event(office, "Book fair", days(5, 5, periods: [1, 2, 3]))
    wait_until("2027-03-05T10:30:00-06:00")
    cancel_event(office, fair)
    wait_until("2027-03-05T11:00:00-06:00")
    _ = book_event(office, pictures, days(5, 5, periods: [1, 3, 4]))
    change_to(office, late_start())
    expect gym_day(ann, 5) == ["Book fair", "", pictures, pictures] and notices_of(ann).size == 1
  })
}

test "a new time zone can bring back yesterday, and one notice names each event" with scenarios {
  play(() => {
    Staffroom { office, ann, .. } = dance_on_friday()
    reserve_every(ann, Slot { cycle_day: 4, room: :library, period: 4 }, "2B reading")
    change_to(office, Settings { ..chicago_settings(), zone: "Pacific/Auckland" })
    fair = book_event(office, "Book fair", days(4, 5, room: :library))

    // It's 9:05 on March 5 in Auckland, and 10:05 on March 4 in Honolulu.
    wait_until("2027-03-05T09:05:00+13:00")
    cancel_event(office, fair)
    _ = book_event(office, pictures, days(4, 5))
    change_to(office, Settings { ..chicago_settings(), zone: "Pacific/Honolulu" })
    expect gym_day(ann, 4) == ["", "", pictures, pictures]
    expect gym_day(ann, 5) == [pictures, pictures, pictures, pictures]
    expect notices_of(ann).size == 2
      and notices_of(ann)[0] == [
        "The school's time zone has changed.",
        "{dance} now clashes, and needs another period. Picture day has taken that period.",
        "2B reading (Library, Thu, Mar 4, period 4) has its period back, so its clash is gone. Book fair has given up that period.",
      ]
  })
}

test "a new zone that's saved with new times heads the notice, and marks no clash" with scenarios {
  play(() => {
    Staffroom { office, ann, .. } = dance_on_friday()
    wait_until(after_first_period)
    _ = book_event(office, pictures, days(5, 5))
    change_to(office, Settings { ..late_start(), zone: "America/Denver" })
    expect notices_of(ann) == [
      [
        "The school's time zone has changed.",
        "{dance} now clashes, and needs another period. Picture day has taken that period.",
      ],
    ]
    expect marks(ann) == [("2B dance", false)]
  })
}

test "a late start that's saved with a new cycle sends one notice, and marks just the cycle's clash"
    with scenarios {
  play(() => {
    Staffroom { office, ann, bo } = dance_on_friday()
    reserve_every(ann, gym_every(1, 2), "2B PE")
    reserve_once(bo, gym_on(8, 2), "Rehearsal")
    wait_until(after_first_period)
    _ = book_event(office, pictures, days(5, 5))
    change_to(office, Settings { ..late_start(), cycle_length: 5 })
    expect notices_of(ann) == [
      [
        "The school year or its cycle has changed.",
        "2B PE (Gym, Mon, Mar 8, period 2) now clashes, and needs another period.",
        "{dance} now clashes, and needs another period. Picture day has taken that period.",
      ],
    ]
    expect marks(ann) == [("2B dance", false), ("2B PE", true)]
  })
}

test "a late start that also takes the day out of the year just ends its clash" with scenarios {
  play(() => {
    Staffroom { office, ann, .. } = dance_on_friday()
    event = book_event(office, pictures, days(5, 5))
    wait_until(after_first_period)
    _ = change_event(office, event, days(10, 10))
    change_to(office, Settings { ..late_start(), first_day: march(8) })
    expect notices_of(ann)[0][1..] == ["{dance} is no longer on that date, so its clash is gone."]
    expect gym_day(ann, 10)[0] == pictures
      and notices_of(ann).size == 2
      and notices_of(office) == []
  })
}

test "a late start and a booking race, and the event has all of its periods either way"
    with scenarios {
  play(() => {
    (Staffroom { office, ann, .. }, (cy, _)) = (dance_on_friday(), invited("Cy", :secretary))
    wait_until(after_first_period)
    attempts = [
      office.new_call(Server.setup.update(Edit.of(chicago_settings(), late_start()))),
      cy.new_call(Server.events.reserve(Plan { title: pictures, span: days(5, 5) })),
    ]
    expect simulate(only: [], () => tasks.map_index(2, i => attempts[i].send().status()))
      == [200, 200]
    expect gym_day(ann, 5) == [pictures, pictures, pictures, pictures] and notices_of(ann).size == 1
  })
}
