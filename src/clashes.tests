import test_tabs { BrowserTab, css }
import server/scenarios { TestClient, becomes_true, checkpoint, wait }
import ./main { play }
import ./people
import ./testing/accounts { id_of }
import ./testing/acts {
  cancel_every, cancel_once, move_lesson, reserve_every, reserve_once, snow_day, undo_snow_day,
}
import ./testing/readings { mailed, marks, notice_lines }
import ./testing/sample { anns_lesson, gym_every, gym_on, march }
import ./testing/staffrooms { Staffroom, after_the_snow, before_the_snow }

// How many are new, how many still need a period, and how many are settled.
fn figures(tab: BrowserTab) -> Text { tab.texts(css(".stats dd")).join(" ") }

fn standings(user: TestClient) -> List<(LessonId, Standing)> {
  user.send(Server.clashes.report()).clashes.map(clash => (clash.lesson.id, clash.lesson.standing))
}

test "the secretary sees which clashes are new, and who has dealt with theirs"
    with scenarios, test_tabs {
  play(() => {
    Staffroom { office, ann, bo } = before_the_snow()
    tab = office.open_tab("/clashes")
    expect figures(tab) == "0 0 0"
      and tab.is_visible("There are no clashes. Every lesson has its room.")

    // Bo's Day 1 clashes on March 1, before the snow day, so that clash isn't new.
    reserve_once(office, gym_on(1, 4), "Assembly")
    reserve_every(bo, gym_every(1, 4), "4A PE")
    snow_day(office, 2)
    expect becomes_true(15s, () => figures(tab) == "1 2 0")
    expect tab.is_visible("Latest change: School is closed Tue, Mar 2 (Snow day).")
    expect tab.texts(css("td .two-lines > *"))
      == ["4A PE", "Bo", "Assembly", "School office", "2B PE", "Ann", "Picture day", "Bo"]
    expect tab.is_visible("Fri, Mar 5 New") and tab.is_visible("Gym, period 2")

    move_lesson(ann, anns_lesson(5), :clash, 4)
    expect becomes_true(15s, () => figures(tab) == "1 1 1")
    expect tab.texts(css("td .status")) == ["Needs a period", "Moved to period 4"]
  })
}

test "a clash is listed until its day has passed" with scenarios {
  play(() => {
    Staffroom { ann, .. } = after_the_snow()
    wait(24h * 4 + 12h)
    expect standings(ann) == [(anns_lesson(5), :clash)]
    wait(12h)
    expect standings(ann) == []
  })
}

test "a move lasts through a later closure, but not through one that shifts its day"
    with scenarios {
  play(() => {
    Staffroom { office, ann, bo } = after_the_snow()
    move_lesson(ann, anns_lesson(5), :clash, 4)
    snow_day(office, 8)
    expect standings(ann) == [(anns_lesson(5), :moved(4))]

    snow_day(office, 3)
    expect standings(ann) == []
    reserve_once(bo, gym_on(5, 4), "Retakes")
    undo_snow_day(office, 3)
    expect standings(ann) == [(anns_lesson(5), :clash)]
    move_lesson(ann, anns_lesson(5), :clash, 3)
  })
}

test "a moved lesson keeps its period when someone reserves that period for every cycle"
    with scenarios {
  play(() => {
    Staffroom { ann, bo, .. } = after_the_snow()
    move_lesson(ann, anns_lesson(5), :clash, 4)
    reserve_every(bo, gym_every(4, 4), "4A PE")
    bos_lesson = LessonId { ..anns_lesson(5), slot: gym_every(4, 4) }
    expect standings(ann) == [(anns_lesson(5), :moved(4)), (bos_lesson, :clash)]
  })
}

test "a lesson that's moved with nothing in its way isn't a clash" with scenarios {
  play(() => {
    Staffroom { ann, .. } = before_the_snow()
    move_lesson(ann, anns_lesson(4), :as_usual, 3)
    expect standings(ann) == []
  })
}

test "a clash that's settled by skipping stays listed" with scenarios {
  play(() => {
    Staffroom { ann, .. } = after_the_snow()
    move_lesson(ann, anns_lesson(5), :clash, none)
    expect standings(ann) == [(anns_lesson(5), :skipped)]
  })
}

// ## Which clashes are new

test "a slot's next holder doesn't inherit the mark on the last one's clash" with scenarios {
  play(() => {
    Staffroom { ann, bo, .. } = after_the_snow()
    expect marks(bo) == [("2B PE", true)]
    cancel_every(ann, gym_every(4, 2))
    reserve_every(bo, gym_every(4, 2), "4A PE")
    expect marks(bo) == [("4A PE", false)]
  })
}

test "a mark lasts while its clash is listed, and doesn't return with the lesson's next rival"
    with scenarios {
  play(() => {
    Staffroom { ann, bo, .. } = after_the_snow()
    move_lesson(ann, anns_lesson(5), :clash, 4)
    reserve_every(bo, gym_every(4, 1), "4A PE")
    expect marks(bo) == [("2B PE", true)]

    cancel_once(bo, gym_on(5, 2))
    if each(true, false) {
      reserve_once(bo, gym_on(5, 2), "Retakes")
    } else {
      move_lesson(bo, LessonId { date: march(5), slot: gym_every(4, 1) }, :as_usual, 2)
    }

    expect marks(bo) == [("2B PE", false)]
  })
}

// ## Settling a clash from the list

const settle = "Settle 2B PE, Fri, Mar 5, Gym, period 2"

test "the secretary settles a teacher's clash from the list, and the teacher can still change it"
    with scenarios, test_tabs {
  play(() => {
    Staffroom { office, ann, bo } = after_the_snow()
    expect not bo.open_tab("/clashes").is_visible(settle)
    wait(5m)
    (tab, since) = (office.open_tab("/clashes"), checkpoint())
    tab.click(settle)
    expect tab.texts(css(".offer b")) == ["Period 1", "Period 3", "Period 4"]
    tab.click("Move 2B PE on Fri, Mar 5 to period 3")
    expect tab.texts(css("td .status")) == ["Moved to period 3"] and tab.count(css("dialog")) == 0
    wait(5m)

    news = "2B PE (Gym, Fri, Mar 5, period 2) was moved to period 3 by School office."
    expect notice_lines(ann)[0] == news
      and notice_lines(ann).size == 2
      and mailed(since, "ann") == [news]
    expect since.outgoing_calls("MAIL").size == 1
    move_lesson(ann, anns_lesson(5), :moved(3), 1)
    expect standings(ann) == [(anns_lesson(5), :moved(1))] and notice_lines(ann).size == 2
  })
}

test "the secretary settles a disabled teacher's clash, and no mail goes to them"
    with scenarios, test_tabs {
  play(() => {
    Staffroom { office, .. } = after_the_snow()
    wait(5m)
    office.send(Server.people.set_disabled(id_of(office, "Ann"), true))
    (tab, since) = (office.open_tab("/clashes"), checkpoint())
    tab.click(settle)
    tab.click("Move 2B PE on Fri, Mar 5 to period 3")
    expect standings(office) == [(anns_lesson(5), :moved(3))]
    tab.click("Change 2B PE, Fri, Mar 5, Gym, period 2")
    tab.click("Skip 2B PE on Fri, Mar 5")
    wait(5m)
    expect standings(office) == [(anns_lesson(5), :skipped)]
    expect since.outgoing_calls("MAIL").is_empty()
  })
}

test "a clash that ends while its dialog is open offers nothing more" with scenarios, test_tabs {
  play(() => {
    Staffroom { office, bo, .. } = after_the_snow()
    tab = office.open_tab("/clashes")
    tab.click(settle)
    cancel_once(bo, gym_on(5, 2))
    expect becomes_true(15s, () => tab.is_visible("This clash is gone."))
    expect tab.count(css(".offers")) == 0
  })
}

// ## Searching the list

// The list has a new clash on March 5, and two older ones, of which one is skipped.
fn open_list_of_three() -> BrowserTab {
  Staffroom { office, ann, bo } = after_the_snow()
  for (day, number) in [(9, 6), (10, 1)] {
    reserve_once(ann, gym_on(day, 4), "Book fair")
    reserve_every(bo, gym_every(number, 4), "Dance")
  }

  move_lesson(bo, LessonId { date: march(10), slot: gym_every(1, 4) }, :clash, none)
  office.open_tab("/clashes")
}

fn dates_found(tab: BrowserTab, words: Str) -> List<Text> {
  tab.type(css("input[type=search]"), words)
  wait(2s)
  tab.texts(css("tbody a"))
}

test "a clash can be found by its period, or by its date as that's shown"
    with scenarios, test_tabs {
  play(() => {
    tab = open_list_of_three()
    expect dates_found(tab, "period 4") == ["Tue, Mar 9", "Wed, Mar 10"]
    expect dates_found(tab, "Tue, Mar 9") == ["Tue, Mar 9"]
  })
}

test "whatever a cell of the list says, searching for that finds its row"
    with scenarios, test_tabs {
  play(() => {
    tab = open_list_of_three()
    (dates, cells) = (tab.texts(css("tbody a")), tab.texts(css("tbody tr > *")))
    expect dates.size == 3
    var missed = List<Text>()
    for i, cell in cells {
      if not dates_found(tab, cell).has(dates[i * dates.size / cells.size]) { missed.push(cell) }
    }

    expect missed == []
  })
}
