import test_tabs { BrowserTab, css }
import server/scenarios { becomes_true, wait }
import ./closures { snow_day }
import ./dated { gym_on, reserve_once }
import ./lessons { Staffroom, after_the_snow, anns_lesson, before_the_snow, move_lesson }
import ./main { play }
import ./rotation { gym_every, reserve_every }
import ./setup { open_school }

fn headings(tab: BrowserTab) -> Text { tab.texts(css(".day h2 > :last-child")).join(", ") }

test "a snow day shifts a lesson, while the dated reservation stays and keeps the room"
    with scenarios, test_tabs {
  play(() => {
    Staffroom { office, ann, .. } = before_the_snow()
    tab = ann.open_tab("/")
    expect tab.texts(css("h1")) == ["Today is Day 1"]
    expect headings(tab) == "Day 1, Day 2, Day 3, Day 4, Day 5"
    expect tab.is_visible("Thu, Mar 4, period 2: 2B PE, Ann")
    expect tab.is_visible("Fri, Mar 5, period 2: Picture day, Bo")
      and tab.count(css(".absent")) == 0

    snow_day(office, 2)
    expect becomes_true(15s, () => headings(tab) == "Day 1, Snow day, Day 2, Day 3, Day 4")
    expect tab.is_visible("Reserve Thu, Mar 4, period 2")
    expect tab.is_visible("Fri, Mar 5, period 2: Picture day, Bo")
    expect tab.texts(css(".day:last-child .absent")) == ["Clash: 2B PE"]

    // The next Day 4 is Ann's again.
    tab.click("Next week")
    tab.click("Next week")
    expect tab.is_visible("Mon, Mar 15, period 2: 2B PE, Ann") and tab.count(css(".absent")) == 0
    tab.click("Library")
    expect tab.is_visible("Mar 15 – Mar 19") and tab.count(css(".held")) == 0
  })
}

test "a moved lesson shows in its new period, with a note in its usual one"
    with scenarios, test_tabs {
  play(() => {
    Staffroom { ann, bo, .. } = after_the_snow()
    move_lesson(ann, anns_lesson(5), :clash, 4)
    tab = bo.open_tab("/")
    expect tab.is_visible("Fri, Mar 5, period 4: 2B PE, Ann") and tab.is_visible("From period 2")
    expect tab.texts(css(".absent")) == ["2B PE moved to period 4"]
  })
}

test "a dated reservation stays on a day that's closed" with scenarios, test_tabs {
  play(() => {
    office = open_school()
    reserve_once(office, gym_on(2, 3), "Assembly")
    snow_day(office, 2)
    wait(24h)
    tab = office.open_tab("/")
    expect tab.texts(css("h1")) == ["Closed today: Snow day"]
    expect tab.is_visible("Tue, Mar 2, period 3: Assembly, School office")
      and tab.is_visible("School is closed")
    expect tab.count(css(".free")) == 12  // Wednesday to Friday
  })
}

test "a new rotating reservation has no lessons in the past" with scenarios, test_tabs {
  play(() => {
    office = open_school()
    reserve_every(office, gym_every(1, 1), "Over")
    reserve_every(office, gym_every(1, 2), "To come")
    tab = office.open_tab("/")
    expect tab.texts(css(".held b")) == ["To come"]
    tab.click("Next week")
    expect tab.texts(css(".held b")) == ["Over", "To come"]
  })
}

test "a weekend shows the coming week, and the weeks end with the year" with scenarios, test_tabs {
  play(() => {
    office = open_school()
    wait(24h * 5)
    tab = office.open_tab("/")
    expect tab.texts(css("h1")) == ["No school today"] and tab.is_visible("Mar 8 – Mar 12")
    tab.click("Previous week")
    expect tab.is_visible("Mar 1 – Mar 5") and tab.is_disabled("Previous week")
    tab.visit("/?date=9999-12-31")
    expect headings(tab) == "Day 3, Day 4, Day 5, No school, No school"
      and tab.is_disabled("Next week")
  })
}
