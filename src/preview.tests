import calls { Seen }
import test_tabs { css }
import server/scenarios { TestClient, becomes_true, wait }
import ./main { play }
import ./testing/acts { book_event, move_lesson, reserve_once }
import ./testing/readings { consequences, listed_events, notice_lines }
import ./testing/sample { anns_lesson, days, gym_on, march }
import ./testing/staffrooms { Staffroom, after_the_snow, before_the_snow, busy_gym }

test "the secretary sees what a snow day would do, and then gets the list of clashes"
    with scenarios, test_tabs {
  play(() => {
    Staffroom { office, ann, bo } = before_the_snow()
    reserve_once(bo, gym_on(2, 1), "Yoga")
    tab = office.open_tab("/calendar")
    tab.click("Tuesday, March 2: Day 2")
    expect tab.texts(css(".shifts li > :nth-child(2)"))
      == ["Closed", "Day 2", "Day 3", "Day 4", "Day 5"]
    expect tab.texts(css(".shifts .muted"))
      == ["was Day 2", "was Day 3", "was Day 4", "was Day 5", "was Day 6"]
    expect tab.is_visible("This makes 1 new clash")
    expect consequences(tab) == [
      "2B PE (Ann) gives way to Picture day Gym, Fri, Mar 5, period 2",
      "Yoga (Bo) stays on a closed day Gym, Tue, Mar 2, period 1",
    ]
    expect ann.send(Server.closures.year()).closures.is_empty()

    // A second day would take Day 4 past the picture day.
    tab.type("Through (optional)", "2027-03-03")
    expect tab.is_visible("This makes no new clashes")
    tab.type("Through (optional)", "")
    tab.click("Close school")
    expect tab.address() == "/clashes"
      and tab.is_visible("The calendar is updated, with 1 new clash.")
  })
}

test "reopening a day is previewed too, with the clashes that it would end and the moves that it would set aside"
    with scenarios, test_tabs {
  play(() => {
    Staffroom { office, ann, .. } = after_the_snow()
    tab = office.open_tab("/calendar")
    tab.click("Reopen Tue, Mar 2")
    expect consequences(tab) == ["1 clash goes away"]
    move_lesson(ann, anns_lesson(5), :clash, 4)
    expect becomes_true(15s, () => consequences(tab) == ["1 move or skip is set aside"])
    expect ann.send(Server.preview.closing(march(3), march(3))) fails e and e.kind is :forbidden
  })
}

test "a closure in the past is previewed from today on" with scenarios {
  play(() => {
    Staffroom { office, .. } = before_the_snow()
    wait(24h * 7)
    shift = copy office.send(Server.preview.closing(march(3), march(3))).shifts[0]
    expect shift.before == Day { date: march(8), kind: :school(6) }
      and shift.after.kind == :school(5)
  })
}

test "reopening a break is previewed with all of its days, as it's then saved" with scenarios {
  play(() => {
    // The break puts Day 4 on March 9, and with only its first day reopened, on March 8.
    Staffroom { office, ann, bo } = before_the_snow()
    _ = office.send(Server.closures.close(march(2), march(4), "Break"))
    reserve_once(bo, gym_on(12, 2), "Book fair")
    closure = copy ann.send(Server.closures.year()).closures[0]
    preview = office.send(Server.preview.reopening(closure))
    expect preview.shifts.map(shift => shift.after.kind)[..3]
      == [:school(2), :school(3), :school(4)]
    expect preview.new_clashes.map(lesson => lesson.id) == [anns_lesson(12)]
    expect office.send(Server.closures.reopen(Seen.of(closure))) == 1
  })
}

// ## Events

// Each lesson that would lose its room, with its teacher and how many free periods it would have.
fn losses(office: TestClient, id: Text?, span: Span) -> List<Text> {
  match office.send(Server.preview.event(id, span)) {
    :refused(why) => [why]
    :puts_out(lessons) =>
      lessons.map(it => "{it.label.title} ({it.label.holder}): {it.offers.size}")
  }
}

test "an event's preview lists the lessons that it would put out, and saves nothing"
    with scenarios {
  play(() => {
    Staffroom { office, ann, bo } = busy_gym()
    expect losses(office, none, days(4, 4, periods: [1, 2])) == ["2B PE (Ann): 1"]
    expect losses(office, none, days(4, 5, periods: [1, 2, 4]))
      == ["2B PE (Ann): 0", "2B dance (Ann): 1"]
    expect losses(office, none, days(4, 9))[0].starts_with("Rehearsal (Bo) already has")
    expect listed_events(ann) == [] and notice_lines(ann) == []
    expect losses(bo, none, days(4, 4)) fails e and e.kind is :forbidden
  })
}

test "a change's preview counts the periods given up as free, and leaves out the old clashes"
    with scenarios {
  play(() => {
    Staffroom { office, .. } = busy_gym()
    event = book_event(office, "Assembly", days(4, 4, periods: [1, 2, 4]))
    expect losses(office, event.id, days(4, 4, periods: [2, 3])) == ["4A PE (Bo): 2"]
    expect losses(office, none, days(4, 4, periods: [2, 3]))[0]
      .starts_with("Assembly (School office)")
  })
}
