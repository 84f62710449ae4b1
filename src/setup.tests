import test_tabs { css }
import server/scenarios { TestClient }
import ./account { signed_in }
import ./main { play }
import ./people { invited }
import ./school { bell, march, sample_school }

pub fn sample_settings() -> Settings {
  School { name, zone, bells, calendar } = sample_school()
  Calendar { first_day, last_day, cycle_length, .. } = calendar
  Settings { name, zone, first_day, last_day, cycle_length, bells }
}

// Sets up the sample school, and returns its secretary.
pub fn open_school() -> TestClient {
  office = signed_in("office")
  office.send(Server.setup.start(sample_settings()))
  office
}

test "the secretary sets up the school, while a teacher waits" with scenarios, test_tabs {
  play(() => {
    teacher = invited("Ann").0.open_tab("/calendar")
    expect teacher.is_visible("The room book isn't open yet")
      and not teacher.is_visible("Set it up")

    tab = signed_in("office").open_tab("/calendar")
    tab.click("Set it up")
    tab.type("School's name", "Birch Lane")
    tab.type("First day", "2027-03-01")
    tab.type("Last day", "2027-02-01")
    tab.click("Open the room book")
    expect tab.is_visible("The last day can't be before the first.")
    tab.type("Last day", "2027-06-18")
    tab.click("Open the room book")
    expect tab.has_text(css(".brand"), "Birch Lane")
  })
}

test "settings that make no sense are refused, with the reason" with scenarios {
  play(() => {
    (office, good) = (signed_in("office"), sample_settings())
    mistakes: List<(Settings, Text)> = [
      (Settings { ..good, zone: "Mars/Olympus" }, "Choose a time zone."),
      (Settings { ..good, bells: [] }, "A day has 1 to 12 periods."),
      (
        Settings { ..good, bells: [bell("09:00", "09:00")] },
        "Period 1 has to end after it starts.",
      ),
      (
        Settings { ..good, bells: [bell("09:00", "10:00"), bell("09:59", "11:00")] },
        "Period 2 starts before period 1 has ended.",
      ),
      (
        Settings { ..good, last_day: march(1).plus_days(366) else never },
        "A school year can't be longer than a year.",
      ),
    ]

    for (settings, reason) in mistakes {
      expect office.send(Server.setup.start(settings)) fails e and e.message == reason
    }

    expect invited("Ann").0.send(Server.setup.start(good)) fails e and e.kind is :forbidden
    office.send(Server.setup.start(good))
    expect office.send(Server.setup.start(good)) fails e and e.message.contains("already")
  })
}
