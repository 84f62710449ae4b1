import test_tabs { css }
import server/scenarios { becomes_true, kill, start, wait }
import ./main { play }
import ./rotation
import ./testing/acts { reserve_every, reserve_once, snow_day }
import ./testing/readings { consequences }
import ./testing/sample { gym_every, gym_on, march }
import ./testing/staffrooms { Staffroom, after_the_snow, before_the_snow }

test "a teacher is shown their clash, and moves that one lesson" with scenarios, test_tabs {
  play(() => {
    Staffroom { office, ann, bo } = before_the_snow()
    (tab, other) = (ann.open_tab("/"), bo.open_tab("/mine"))
    snow_day(office, 2)
    expect becomes_true(15s, () => tab.texts(css(".count")) == ["1"])
    tab.click("Settle your 1 clash")
    expect tab.is_visible("Picture day (Bo) has the gym in period 2 that day.")
    expect tab.texts(css(".offer b")) == ["Period 1", "Period 3", "Period 4"]
    expect other.is_visible("You have no clashes.") and other.count(css(".count")) == 0

    tab.click("Move 2B PE on Fri, Mar 5 to period 4")
    kill()
    start([])
    tab.reload()
    expect tab.is_visible("You have no clashes.") and tab.count(css(".count")) == 0
    expect tab.texts(css(".coming-day li")) == ["2B PE Gym, period 4, 1:00–1:45 Moved"]
    expect tab.texts(css(".own-rotating li")) == ["2B PE Gym, period 2 Day 4"]
  })
}

test "with no free period left, the lesson can still be skipped" with scenarios, test_tabs {
  play(() => {
    Staffroom { ann, bo, .. } = after_the_snow()
    for period in [1, 3, 4] { reserve_once(bo, gym_on(5, period), "Picture day") }
    tab = ann.open_tab("/mine")
    expect tab.is_visible("The gym has no free period left that day.")
    tab.click("Skip 2B PE on Fri, Mar 5")
    expect tab.texts(css(".coming-day .badge")) == ["Skipped"]
      and tab.is_visible("You have no clashes.")
  })
}

test "of two teachers who pick the same free period, the second is told why not"
    with scenarios, test_tabs {
  play(() => {
    Staffroom { ann, bo, .. } = after_the_snow()
    tab = ann.open_tab("/mine")
    tab.set_network(:late_request(2s))
    tab.click("Move 2B PE on Fri, Mar 5 to period 3")
    reserve_once(bo, gym_on(5, 3), "Retakes")
    expect becomes_true(
      15s,
      () => tab.has_text(css("body"), "The gym is already taken in period 3 that day."),
    )
    expect becomes_true(15s, () => tab.texts(css(".offer b")) == ["Period 1", "Period 4"])
  })
}

test "what's coming up is one turn of the cycle, in both rooms, and only one's own"
    with scenarios, test_tabs {
  play(() => {
    Staffroom { office, bo, .. } = before_the_snow()
    reserve_every(bo, gym_every(6, 3), "4A PE")
    reserve_every(bo, Slot { ..gym_every(6, 1), room: :library }, "4A reading")
    reserve_once(bo, gym_on(2, 1), "Yoga")
    reserve_once(bo, gym_on(10, 1), "Dance")
    snow_day(office, 2)
    tab = bo.open_tab("/mine")
    expect tab.texts(css(".coming-day h3 > *")) == ["Fri, Mar 5", "Day 4", "Tue, Mar 9", "Day 6"]
    expect tab.texts(css(".coming-day a")) == ["Picture day", "4A reading", "4A PE"]
    expect tab.texts(css(".own-events li")) == [
      "Yoga Gym, Tue, Mar 2, period 1 No school",
      "Picture day Gym, Fri, Mar 5, period 2",
      "Dance Gym, Wed, Mar 10, period 1",
    ]
  })
}

test "as the day goes on, only the periods that haven't ended are offered"
    with scenarios, test_tabs {
  play(() => {
    Staffroom { ann, bo, .. } = after_the_snow()
    reserve_once(bo, Place { ..gym_on(5, 4), room: :library }, "Book club")
    wait(24h * 4 + 2h + 30m)  // It's 11:30 on March 5.
    tab = ann.open_tab("/mine")

    // There's no warning about the library, since it's Bo who has that.
    expect tab.texts(css(".offer > *")) == ["Period 4", "1:00–1:45"]
    tab.click("Move 2B PE on Fri, Mar 5 to period 4")
    wait(3h)
    tab.visit("/")
    tab.click("Fri, Mar 5, period 4: 2B PE, Ann")
    expect tab.is_visible("Friday, March 5") and tab.count(css(".offers")) == 0

    expect bo.send(Server.agenda.mine()).dated.size == 2
    wait(24h)
    expect bo.send(Server.agenda.mine()).dated.is_empty()
  })
}

test "a library clash is previewed, listed and settled as the library's" with scenarios, test_tabs {
  play(() => {
    // The gym is busy in periods 2 and 3 of March 5, and the library in periods 1 and 4.
    Staffroom { office, ann, bo } = before_the_snow()
    reading = Slot { ..gym_every(4, 1), room: :library }
    reserve_every(bo, reading, "4A reading")
    reserve_once(office, gym_on(5, 3), "Assembly")
    for period in [1, 4] {
      reserve_once(ann, Place { ..gym_on(5, period), room: :library }, "Author's visit")
    }

    desk = office.open_tab("/calendar")
    desk.click("Tuesday, March 2: Day 2")
    expect consequences(desk)[1]
      == "4A reading (Bo) gives way to Author's visit Library, Fri, Mar 5, period 1"
    desk.click("Close school")
    expect desk.is_visible("Library, period 1") and desk.is_visible("Gym, period 2")
    expect office.send(Server.rotation.outlook(Slot { ..reading, period: 4 })).taken == [march(5)]
    expect office.send(Server.rotation.outlook(Slot { ..reading, period: 3 })).taken.is_empty()

    tab = bo.open_tab("/mine")
    expect tab.is_visible("Author's visit (Ann) has the library in period 1 that day.")
    expect tab.texts(css(".offer b")) == ["Period 2", "Period 3"]
    expect tab.texts(css(".offer .warning")) == ["You have Picture day"]
    tab.click("Move 4A reading on Fri, Mar 5 to period 3")
    expect tab.texts(css(".coming-day li")) == [
      "Picture day Gym, period 2, 9:15–10:00 This date only",
      "4A reading Library, period 3, 10:15–11:00 Moved",
    ]
  })
}
