import test_tabs { css }
import server/scenarios { TestClient }
import ./account { signed_in }
import ./dated { gym_on, reserve_once }
import ./lessons { Staffroom, after_the_snow, anns_lesson, before_the_snow, move_lesson }
import ./main { play }
import ./people { invited }
import ./school { bell, march, sample_school }
import ./agenda
import ./notices
import ./clashes

pub fn sample_settings() -> Settings { Settings(sample_school()) }

// Sets up the sample school, and returns its secretary.
pub fn open_school(zone: Str = "UTC") -> TestClient {
  office = signed_in("office")
  office.send(Server.setup.start(Settings { ..sample_settings(), zone: Text(zone) }))
  office
}

test "the secretary sets up the school, while a teacher waits" with scenarios, test_tabs {
  play(() => {
    teacher = invited("Ann").0.open_tab("/calendar")
    expect teacher.is_visible("The room book isn't open yet")
      and not teacher.is_visible("Set it up")

    tab = signed_in("office").open_tab("/calendar")
    tab.click("Set it up")
    tab.type("School's name", "Birch Lane")
    tab.type("First day", "2027-03-01")
    tab.type("Last day", "2027-02-01")
    tab.click("Open the room book")
    expect tab.is_visible("The last day can't be before the first.")
    tab.type("Last day", "2027-06-18")
    tab.click("Open the room book")
    expect tab.has_text(css(".brand"), "Birch Lane")
  })
}

test "settings that make no sense are refused, with the reason" with scenarios {
  play(() => {
    (office, good) = (signed_in("office"), sample_settings())
    mistakes: List<(Settings, Text)> = [
      (Settings { ..good, zone: "Mars/Olympus" }, "Choose a time zone."),
      (Settings { ..good, bells: [] }, "A day has 1 to 12 periods."),
      (
        Settings { ..good, bells: [bell("09:00", "09:00")] },
        "Period 1 has to end after it starts.",
      ),
      (
        Settings { ..good, bells: [bell("09:00", "10:00"), bell("09:59", "11:00")] },
        "Period 2 starts before period 1 has ended.",
      ),
      (
        Settings { ..good, last_day: march(1).plus_days(366) else never },
        "A school year can't be longer than a year.",
      ),
    ]

    for (settings, reason) in mistakes {
      expect office.send(Server.setup.start(settings)) fails e and e.message == reason
    }

    expect invited("Ann").0.send(Server.setup.start(good)) fails e and e.kind is :forbidden
    office.send(Server.setup.start(good))
    expect office.send(Server.setup.start(good)) fails e and e.message.contains("already")
  })
}

pub fn change_to(office: TestClient, settings: Settings) {
  current = office.send(Server.setup.current()) else panic("it's set up")
  _ = office.send(Server.setup.update(Edit.of(current, settings)))
}

test "a later first day renumbers the year, as a closure does" with scenarios, test_tabs {
  play(() => {
    Staffroom { office, ann, .. } = before_the_snow()
    tab = office.open_tab("/settings")
    tab.type("First day", "2027-03-02")
    tab.click("Save settings")
    expect ann.send(Server.agenda.mine()).clashes.map(lesson => lesson.id) == [anns_lesson(5)]
    expect ann.send(Server.notices.mine()).size == 1
  })
}

test "a new period keeps the closures and the latest change's new clashes"
    with scenarios, test_tabs {
  play(() => {
    Staffroom { office, ann, .. } = after_the_snow()
    tab = office.open_tab("/settings")
    tab.click("Add a period")
    tab.type("Period 5 starts", "14:00")
    tab.type("Period 5 ends", "14:45")
    tab.click("Save settings")
    clash = copy ann.send(Server.clashes.report()).clashes[0]
    expect clash.is_new and clash.lesson.offers.map(offer => Int(offer.period)) == [1, 3, 4, 5]
  })
}

test "the cycle and the day can't be shortened from under a reservation" with scenarios {
  play(() => {
    Staffroom { office, ann, bo } = after_the_snow()
    good = sample_settings()
    expect change_to(ann, good) fails e and e.kind is :forbidden
    expect change_to(office, Settings { ..good, cycle_length: 3 }) fails e
      and e.message == "A reservation would be lost (Gym, every Day 4, period 2). Cancel it first."

    shorter_day = Settings { ..good, bells: good.bells[..3] }
    move_lesson(ann, anns_lesson(5), :clash, 4)
    expect change_to(office, shorter_day) fails e and e.message.contains("moved to period 4")
    move_lesson(ann, anns_lesson(5), :moved(4), 3)
    reserve_once(bo, gym_on(1, 4), "Assembly")
    expect change_to(office, shorter_day) fails e and e.message.contains("Mon, Mar 1, period 4")
    scenarios.wait(24h)
    change_to(office, Settings { ..shorter_day, cycle_length: 4 })
  })
}

test "the day can't be shortened from under a lesson that was moved today" with scenarios {
  play(() => {
    Staffroom { office, ann, .. } = after_the_snow()
    shorter_day = Settings { ..sample_settings(), bells: sample_settings().bells[..3] }
    scenarios.wait(24h * 4)
    move_lesson(ann, anns_lesson(5), :clash, 4)
    expect change_to(office, shorter_day) fails e and e.message.contains("moved to period 4")
    scenarios.wait(24h)
    change_to(office, shorter_day)
  })
}
