import test_tabs { css }
import server/scenarios
import ../share/terms { DayKind }
import ./agenda
import ./clashes
import ./closures
import ./main { play }
import ./notices
import ./testing/accounts { invited, signed_in }
import ./testing/acts { change_to, move_lesson, reserve_once }
import ./testing/readings { notices_of }
import ./testing/sample {
  anns_lesson, bell, chicago_settings, gym_on, march, sample_settings, shortened,
}
import ./testing/staffrooms { Staffroom, after_the_snow, before_the_snow, dance_on_friday }
import ./week

test "the secretary sets up the school, while a teacher waits" with scenarios, test_tabs {
  play(() => {
    teacher = invited("Ann").0.open_tab("/calendar")
    expect teacher.is_visible("The room book isn't open yet")
      and not teacher.is_visible("Set it up")

    tab = signed_in("office").open_tab("/calendar")
    tab.click("Set it up")
    tab.type("School's name", "Birch Lane")
    tab.type("First day", "2027-03-01")
    tab.type("Last day", "2027-02-01")
    tab.click("Open the room book")
    expect tab.is_visible("The last day can't be before the first.")
    tab.type("Last day", "2027-06-18")
    tab.click("Open the room book")
    expect tab.has_text(css(".brand"), "Birch Lane")
  })
}

test "settings that make no sense are refused, with the reason" with scenarios {
  play(() => {
    (office, good) = (signed_in("office"), sample_settings())
    mistakes: List<(Settings, Text)> = [
      (Settings { ..good, zone: "Mars/Olympus" }, "Choose a time zone."),
      (Settings { ..good, bells: [] }, "A day has 1 to 12 periods."),
      (
        Settings { ..good, bells: [bell("09:00", "09:00")] },
        "Period 1 has to end after it starts.",
      ),
      (
        Settings { ..good, bells: [bell("09:00", "10:00"), bell("09:59", "11:00")] },
        "Period 2 starts before period 1 has ended.",
      ),
      (
        Settings { ..good, last_day: march(1).plus_days(366) else never },
        "A school year can't be longer than a year.",
      ),
    ]

    for (settings, reason) in mistakes {
      expect office.send(Server.setup.start(settings)) fails e and e.message == reason
    }

    expect invited("Ann").0.send(Server.setup.start(good)) fails e and e.kind is :forbidden
    office.send(Server.setup.start(good))
    expect office.send(Server.setup.start(good)) fails e and e.message.contains("already")
  })
}

test "a later first day renumbers the year, as a closure does" with scenarios, test_tabs {
  play(() => {
    Staffroom { office, ann, .. } = before_the_snow()
    tab = office.open_tab("/settings")
    tab.type("First day", "2027-03-02")
    tab.click("Save settings")
    expect ann.send(Server.agenda.mine()).clashes.map(lesson => lesson.id) == [anns_lesson(5)]
    expect ann.send(Server.notices.mine()).size == 1
  })
}

test "a new period keeps the closures and the latest change's new clashes"
    with scenarios, test_tabs {
  play(() => {
    Staffroom { office, ann, .. } = after_the_snow()
    tab = office.open_tab("/settings")
    tab.click("Add a period")
    tab.type("Period 5 starts", "14:00")
    tab.type("Period 5 ends", "14:45")
    tab.click("Save settings")
    clash = copy ann.send(Server.clashes.report()).clashes[0]
    expect clash.is_new and clash.lesson.offers.map(offer => Int(offer.period)) == [1, 3, 4, 5]
  })
}

test "the cycle and the day can't be shortened from under a reservation" with scenarios {
  play(() => {
    Staffroom { office, ann, bo } = after_the_snow()
    good = sample_settings()
    expect change_to(ann, good) fails e and e.kind is :forbidden
    expect change_to(office, Settings { ..good, cycle_length: 3 }) fails e
      and e.message == "A reservation would be lost (Gym, every Day 4, period 2). Cancel it first."

    shorter_day = shortened(good)
    move_lesson(ann, anns_lesson(5), :clash, 4)
    expect change_to(office, shorter_day) fails e and e.message.contains("moved to period 4")
    move_lesson(ann, anns_lesson(5), :moved(4), 3)
    reserve_once(bo, gym_on(1, 4), "Assembly")
    expect change_to(office, shorter_day) fails e and e.message.contains("Mon, Mar 1, period 4")
    scenarios.wait(24h)
    change_to(office, Settings { ..shorter_day, cycle_length: 4 })
  })
}

test "the day can't be shortened from under a lesson that was moved today" with scenarios {
  play(() => {
    Staffroom { office, ann, .. } = after_the_snow()
    shorter_day = shortened(sample_settings())
    scenarios.wait(24h * 4)
    move_lesson(ann, anns_lesson(5), :clash, 4)
    expect change_to(office, shorter_day) fails e and e.message.contains("moved to period 4")
    scenarios.wait(24h)
    change_to(office, shorter_day)
  })
}

test "a closure that runs past the year's end doesn't close the days that a longer year adds"
    with scenarios {
  play(() => {
    Staffroom { office, .. } = dance_on_friday()
    april = List.filled_by(9, i => Date.of(2027, 4, i + 1) else never)
    _ = office.send(Server.closures.close(march(29), april[1], "Break"))
    change_to(office, Settings { ..chicago_settings(), last_day: april[8] })
    shown = office.send(Server.closures.year()).days.filter(it => march(26) <= it.date <= april[1])
    closed = DayKind.closed("Break")
    expect shown.map(it => it.kind) == [:school(2), closed, closed, closed, :school(3), :school(4)]
  })
}

test "next year's dates take the rotating reservations along, and tell nobody" with scenarios {
  play(() => {
    Staffroom { office, ann, .. } = dance_on_friday()
    (first_day, last_day) = (Date.of(2027, 9, 1) else never, Date.of(2028, 6, 1) else never)
    change_to(office, Settings { ..chicago_settings(), first_day, last_day })
    first_week = ann.send(Server.week.around(:gym, none))
    expect first_week.monday == Date.of(2027, 8, 30)

    tuesday = copy ann.send(Server.week.around(:gym, first_week.next)).columns[1]
    expect tuesday.day.date == Date.of(2027, 9, 7) and tuesday.day.kind == :school(5)
    expect tuesday.cells[0].lesson?.label.title == "2B dance" and notices_of(ann) == []
  })
}
