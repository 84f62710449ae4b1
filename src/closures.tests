import test_tabs { BrowserTab, css }
import server/scenarios { anonymous, becomes_true, kill, start, wait }
import ./main { play }
import ./setup { Settings }
import ./testing/accounts { invited, signed_in }
import ./testing/acts { snow_day, snow_on, undo_snow_day }
import ./testing/sample { march, sample_settings }
import ./testing/staffrooms { open_school }

// What the calendar shows for the first two weeks.
fn shown_days(tab: BrowserTab) -> Text { tab.texts(css(".date-tile b"))[..10].join(", ") }

test "a snow day renumbers everyone's calendar, and reopening it undoes that"
    with scenarios, test_tabs {
  play(() => {
    (office, teacher) =
      (open_school().open_tab("/calendar"), invited("Ann").0.open_tab("/calendar"))
    usual = "Day 1, Day 2, Day 3, Day 4, Day 5, Day 6, Day 1, Day 2, Day 3, Day 4"
    expect shown_days(teacher) == usual and teacher.is_visible("There are none this year.")

    office.click("Wednesday, March 3: Day 3")
    office.click("Close school")
    shifted = "Day 1, Day 2, Closed, Day 3, Day 4, Day 5, Day 6, Day 1, Day 2, Day 3"
    expect becomes_true(15s, () => shown_days(teacher) == shifted)
    expect teacher.has_text(css("hgroup"), "22 school days, 1 closed.")

    office.visit("/calendar")
    office.click("Reopen Wed, Mar 3")
    office.click("Reopen school")
    expect becomes_true(15s, () => shown_days(teacher) == usual)
  })
}

test "a break is listed once across its weekend, and one day of it can be reopened"
    with scenarios, test_tabs {
  play(() => {
    office = open_school()
    snow_day(office, 4)
    tab = office.open_tab("/calendar")
    tab.click("Enter a closure")
    tab.type("Reason", "Spring break")
    tab.type("Date", "2027-03-04")
    tab.type("Through (optional)", "2027-03-10")
    tab.click("Close school")
    tab.visit("/calendar")
    expect tab.texts(css(".closures li small")) == ["Thu, Mar 4", "Fri, Mar 5 to Wed, Mar 10"]

    tab.click("Tuesday, March 9: Spring break")
    tab.click("Reopen school")
    tab.visit("/calendar")
    expect tab.texts(css(".closures li small"))
      == ["Thu, Mar 4", "Fri, Mar 5 to Mon, Mar 8", "Wed, Mar 10"]
    expect shown_days(tab)
      == "Day 1, Day 2, Day 3, Closed, Closed, Closed, Day 4, Closed, Day 5, Day 6"
  })
}

test "only the secretary changes closures" with scenarios, test_tabs {
  play(() => {
    (office, (ann, _)) = (open_school(), invited("Ann"))
    snow_day(office, 3)
    tab = ann.open_tab("/calendar")
    expect not tab.is_visible("Enter a closure") and not tab.is_visible("Reopen Wed, Mar 3")
    tab.click("Tuesday, March 16: Day 5")
    expect tab.is_visible("Mar 15 – Mar 19") and tab.count(css("dialog")) == 0

    expect snow_day(ann, 4) fails e and e.kind is :forbidden
    expect undo_snow_day(ann, 3) fails e and e.kind is :forbidden
    expect snow_day(anonymous(), 4) fails e and e.kind is :signed_out
    expect ann.send(Server.closures.year()).closures == [snow_on(3)]
  })
}

test "a closure that would change nothing is refused, with the reason" with scenarios {
  play(() => {
    office = open_school()
    snow_day(office, 3)
    expect snow_day(office, 3) fails e and e.message == "School is already closed then."
    expect snow_day(office, 6) fails e and e.message.contains("no school then anyway")
    expect undo_snow_day(office, 4) fails e and e.message.contains("has changed since you saw it")
    expect office.send(Server.closures.close(march(9), march(8), "Flood")) fails e
      and e.message == "The last day can't be before the first."
  })
}

test "a screen that's out of date can't reopen a day that's now closed for another reason"
    with scenarios {
  play(() => {
    office = open_school()
    snow_day(office, 3)
    undo_snow_day(office, 3)
    _ = office.send(Server.closures.close(march(3), none, "Flood"))
    expect undo_snow_day(office, 3) fails e and e.message.contains("has changed since you saw it")
  })
}

test "a snow day can be entered afterward, and lasts through a restart" with scenarios {
  play(() => {
    office = open_school()
    wait(48h)
    snow_day(office, 2)
    kill()
    start([])
    year = office.send(Server.closures.year())
    expect year.today == march(3) and year.days[2].kind == :school(2)
  })
}

test "the calendar begins with this month, and has each date under its weekday"
    with scenarios, test_tabs {
  play(() => {
    office = signed_in("office")
    (first_day, last_day) = (Date.of(2027, 2, 24) else never, Date.of(2027, 4, 2) else never)
    office.send(Server.setup.start(Settings { ..sample_settings(), first_day, last_day }))
    tab = office.open_tab("/calendar")
    expect tab.texts(css(".month h2")) == ["March 2027", "April 2027"]
    expect tab.texts(css(".weekday-4 span")) == ["4", "11", "18", "25", "1"]
    tab.click("Show earlier months")
    expect tab.texts(css(".month h2")) == ["February 2027", "March 2027", "April 2027"]
  })
}
