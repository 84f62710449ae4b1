// New times, as for a late start, can make a period that had ended one that's still to come.
import calls { Edit }
import tasks
import test_tabs
import server/scenarios { checkpoint, last_as_reply, wait }
import ../share/terms { Plan, Slot }
import ./events
import ./main { play }
import ./preview
import ./setup { Settings }
import ./testing/accounts { invited }
import ./testing/acts {
  book_event, cancel_event, change_event, change_to, move_lesson, reserve_every, reserve_once,
  wait_until,
}
import ./testing/readings { gym_day, marks, notices_of, own_clashes }
import ./testing/sample { chicago_settings, days, gym_every, gym_on, late_bells, march }
import ./testing/staffrooms { Staffroom, dance_on_friday }

fn late_start() -> Settings { Settings { ..chicago_settings(), bells: late_bells() } }

const after_first_period = "2027-03-05T09:05:00-06:00"
const dance = "2B dance (Gym, Fri, Mar 5, period 1)"
const pictures = "Picture day"
const new_times = "The period times have changed."

test "after a late start, an event takes a period that it lists, and the teacher is told once"
    with scenarios {
  play(() => {
    Staffroom { office, ann, bo } = dance_on_friday()
    wait_until(after_first_period)
    event = book_event(office, pictures, days(5, 5))
    since = checkpoint()
    change_to(office, late_start())
    expect gym_day(bo, 5) == [pictures, pictures, pictures, pictures]
    expect own_clashes(ann) == ["2B dance on 5: []"] and marks(ann) == [("2B dance", false)]

    expect office.send(Server.preview.event(event.id, days(5, 5))) == :puts_out([])
    _ = change_event(office, event, days(5, 5))
    wait_until("2027-03-05T14:00:00-06:00")
    change_to(office, chicago_settings())
    expect gym_day(bo, 5) == [pictures, pictures, pictures, pictures]

    line = "{dance} now clashes, and needs another period. Picture day has taken that period."
    expect notices_of(ann) == [[new_times, line]]
      and notices_of(bo) == []
      and notices_of(office) == []
    expect since.outgoing_calls("MAIL").size == 1
    expect last_as_reply(since.outgoing_calls("MAIL ann@example.com")).contains(line)
  })
}

test "after a late start, an event that was canceled or given another date frees its period"
    with scenarios {
  (is_canceled, is_moved) = (each(true, false), each(false, true))
  play(() => {
    Staffroom { office, ann, .. } = dance_on_friday()
    event = book_event(office, pictures, days(5, 5))
    wait_until(after_first_period)
    if is_canceled {
      cancel_event(office, event)
    } else {
      _ = change_event(office, event, days(10, 10))
    }

    if is_moved {
      move_lesson(ann, LessonId { date: march(5), slot: gym_every(5, 1) }, :clash, 3)
    }

    since = checkpoint()
    change_to(office, late_start())
    expect gym_day(ann, 5)
      == if is_moved { ["", "", "2B dance", ""] } else { ["2B dance", "", "", ""] }
    expect own_clashes(ann) == [] and notices_of(ann).size == 2

    news: Str = if is_moved {
      "is still moved to period 3, but its usual period is free again."
    } else {
      "has its period back, so its clash is gone."
    }

    line = "{dance} {news} Picture day has given up that period."
    expect notices_of(ann)[0] == [new_times, line]
    wait(5m)
    expect since.outgoing_calls("MAIL").size == 1
    expect last_as_reply(since.outgoing_calls("MAIL ann@example.com")).contains(line)
  })
}

test "a late start is refused whole if an event would need a dated reservation's period"
    with scenarios, test_tabs {
  play(() => {
    Staffroom { office, bo, .. } = dance_on_friday()
    reserve_once(bo, gym_on(8, 1), "Rehearsal")
    wait_until("2027-03-08T09:05:00-06:00")
    event = book_event(office, pictures, days(8, 8))
    tab = office.open_tab("/settings")
    for i, times in late_bells() {
      tab.type("Period {i + 1} starts", "{times.starts}".first_bytes(5))
      tab.type("Period {i + 1} ends", "{times.ends}".first_bytes(5))
    }

    tab.click("Save settings")
    expect tab.is_visible(
      "With these times, Picture day and Rehearsal (Bo) would both need the gym on Mon, Mar 8, in period 1."
    )
    expect office.send(Server.setup.current()) == chicago_settings()

    _ = change_event(office, event, days(8, 8, periods: [2, 3, 4]))
    tab.click("Save settings")
    expect office.send(Server.setup.current()) == late_start()
    expect gym_day(bo, 8) == ["Rehearsal", pictures, pictures, pictures] and notices_of(bo) == []
  })
}

test "a late start is refused if two events list a period, and hands it over once one doesn't"
    with scenarios {
  play(() => {
    Staffroom { office, ann, .. } = dance_on_friday()
    if each(false, true) { wait_until(after_first_period) }

    first = book_event(office, "Assembly", days(5, 5, periods: [1, 2]))
    wait_until("2027-03-05T09:10:00-06:00")
    _ = book_event(office, pictures, days(5, 5, periods: [1, 3]))
    as_it_was = (gym_day(ann, 5), notices_of(ann))
    expect change_to(office, late_start()) fails e
      and e.message.starts_with("With these times, Picture day and Assembly (School office) would")
    expect (gym_day(ann, 5), notices_of(ann)) == as_it_was

    // Ann hears of her clash once, whichever event first causes it.
    cancel_event(office, first)
    change_to(office, late_start())
    expect gym_day(ann, 5) == [pictures, "", pictures, ""] and notices_of(ann).size == 1
  })
}

test "new times leave alone the periods that have ended by them" with scenarios {
  play(() => {
    Staffroom { office, ann, .. } = dance_on_friday()
    fair = book_event(office, "Book fair", days(5, 5, periods: [1, 2, 3]))
    wait_until("2027-03-05T10:30:00-06:00")
    cancel_event(office, fair)
    wait_until("2027-03-05T11:00:00-06:00")
    _ = book_event(office, pictures, days(5, 5, periods: [1, 3, 4]))
    change_to(office, late_start())
    expect gym_day(ann, 5) == ["Book fair", "", pictures, pictures] and notices_of(ann).size == 1
  })
}

test "a new time zone can bring back yesterday, and one notice names each event" with scenarios {
  play(() => {
    Staffroom { office, ann, .. } = dance_on_friday()
    reserve_every(ann, Slot { cycle_day: 4, room: :library, period: 4 }, "2B reading")
    change_to(office, Settings { ..chicago_settings(), zone: "Pacific/Auckland" })
    fair = book_event(office, "Book fair", days(4, 5, room: :library))

    // It's 9:05 on March 5 in Auckland, and 10:05 on March 4 in Honolulu.
    wait_until("2027-03-05T09:05:00+13:00")
    cancel_event(office, fair)
    _ = book_event(office, pictures, days(4, 5))
    change_to(office, Settings { ..chicago_settings(), zone: "Pacific/Honolulu" })
    expect gym_day(ann, 4) == ["", "", pictures, pictures]
    expect gym_day(ann, 5) == [pictures, pictures, pictures, pictures]
    expect notices_of(ann).size == 2
      and notices_of(ann)[0] == [
        "The school's time zone has changed.",
        "{dance} now clashes, and needs another period. Picture day has taken that period.",
        "2B reading (Library, Thu, Mar 4, period 4) has its period back, so its clash is gone. Book fair has given up that period.",
      ]
  })
}

test "a new zone that's saved with new times heads the notice, and marks no clash" with scenarios {
  play(() => {
    Staffroom { office, ann, .. } = dance_on_friday()
    wait_until(after_first_period)
    _ = book_event(office, pictures, days(5, 5))
    change_to(office, Settings { ..late_start(), zone: "America/Denver" })
    expect notices_of(ann) == [
      [
        "The school's time zone has changed.",
        "{dance} now clashes, and needs another period. Picture day has taken that period.",
      ],
    ]
    expect marks(ann) == [("2B dance", false)]
  })
}

test "a late start that's saved with a new cycle sends one notice, and marks just the cycle's clash"
    with scenarios {
  play(() => {
    Staffroom { office, ann, bo } = dance_on_friday()
    reserve_every(ann, gym_every(1, 2), "2B PE")
    reserve_once(bo, gym_on(8, 2), "Rehearsal")
    wait_until(after_first_period)
    _ = book_event(office, pictures, days(5, 5))
    change_to(office, Settings { ..late_start(), cycle_length: 5 })
    expect notices_of(ann) == [
      [
        "The school year or its cycle has changed.",
        "2B PE (Gym, Mon, Mar 8, period 2) now clashes, and needs another period.",
        "{dance} now clashes, and needs another period. Picture day has taken that period.",
      ],
    ]
    expect marks(ann) == [("2B dance", false), ("2B PE", true)]
  })
}

test "a late start that also takes the day out of the year just ends its clash" with scenarios {
  play(() => {
    Staffroom { office, ann, .. } = dance_on_friday()
    event = book_event(office, pictures, days(5, 5))
    wait_until(after_first_period)
    _ = change_event(office, event, days(10, 10))
    change_to(office, Settings { ..late_start(), first_day: march(8) })
    expect notices_of(ann)[0][1..] == ["{dance} is no longer on that date, so its clash is gone."]
    expect gym_day(ann, 10)[0] == pictures
      and notices_of(ann).size == 2
      and notices_of(office) == []
  })
}

test "a late start and a booking race, and the event has all of its periods either way"
    with scenarios {
  play(() => {
    (Staffroom { office, ann, .. }, (cy, _)) = (dance_on_friday(), invited("Cy", :secretary))
    wait_until(after_first_period)
    attempts = [
      office.new_call(Server.setup.update(Edit.of(chicago_settings(), late_start()))),
      cy.new_call(Server.events.reserve(Plan { title: pictures, span: days(5, 5) })),
    ]
    expect simulate(only: [], () => tasks.map_index(2, i => attempts[i].send().status()))
      == [200, 200]
    expect gym_day(ann, 5) == [pictures, pictures, pictures, pictures] and notices_of(ann).size == 1
  })
}
