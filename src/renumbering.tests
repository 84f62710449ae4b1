// What becomes of moves and skips when the calendar changes, and changes back.
import test_tabs
import server/scenarios { TestClient, kill, start, wait }
import ../share/terms { Period }
import ./agenda
import ./closures { Closure }
import ./main { play }
import ./notices
import ./preview
import ./setup { Settings }
import ./testing/acts {
  cancel_every, cancel_once, change_to, move_lesson, reserve_every, reserve_once, snow_day,
  undo_snow_day,
}
import ./testing/readings { consequences, gym_day, marks, notice_lines, own_clashes }
import ./testing/sample { anns_lesson, gym_every, gym_on, march, sample_settings, shortened }
import ./testing/staffrooms { Staffroom, after_the_snow }
import ./week

const lesson = "2B PE (Gym, Fri, Mar 5, period 2)"

// Ann has settled her clash on March 5, and a second snow day has then taken her lesson to March 8.
fn after_a_second_snow_day(to: Period? = 4) -> Staffroom {
  people = after_the_snow()
  move_lesson(people.ann, anns_lesson(5), :clash, to)
  snow_day(people.office, 3)
  people
}

fn preview_reopening(office: TestClient) -> preview.Preview {
  closure = Closure { first: march(3), last: march(3), reason: "Snow day" }
  office.send(Server.preview.reopening(closure))
}

test "a move or a skip comes back when its closure is taken back, even after a restart"
    with scenarios {
  (to, period_four, news) = each(
    (some(Period(4)), "2B PE", "your move to period 4 is back."),
    (none, "", "your skip is back."),
  )
  play(() => {
    Staffroom { office, ann, bo } = after_a_second_snow_day(to: to)
    expect gym_day(bo, 5) == ["", "Picture day", "", ""] and gym_day(bo, 8) == ["", "2B PE", "", ""]
    kill()
    start([])

    expect preview_reopening(office).new_clashes.is_empty()
    undo_snow_day(office, 3)
    expect gym_day(bo, 5) == ["", "Picture day", "", period_four]
    expect [ann, bo].all(it => it.send(Server.agenda.clash_count()) == 0)
    expect ann.send(Server.notices.mine()).map(it => it.lines) == [
      ["{lesson} is on that date again, so {news}"],
      ["{lesson} is no longer on that date, so your move or skip is set aside."],
      ["{lesson} now clashes, and needs another period."],
    ]
  })
}

const dropped =
  "is on that date again, but the period that you moved it to is gone, so your move is dropped."

test "a move whose period a dated reservation has taken is dropped for good" with scenarios {
  play(() => {
    Staffroom { office, ann, bo } = after_a_second_snow_day()
    reserve_once(bo, gym_on(5, 4), "Retakes")
    expect preview_reopening(office).new_clashes.map(it => it.id) == [anns_lesson(5)]
    undo_snow_day(office, 3)
    expect gym_day(bo, 5) == ["", "Picture day", "", "Retakes"]
    expect own_clashes(ann) == ["2B PE on 5: [1 3]"] and marks(ann) == [("2B PE", true)]
    expect ann.send(Server.notices.mine())[0].lines
      == ["{lesson} {dropped}", "{lesson} now clashes, and needs another period."]

    kill()
    start([])
    cancel_once(bo, gym_on(5, 4))
    snow_day(office, 3)
    undo_snow_day(office, 3)
    expect own_clashes(ann) == ["2B PE on 5: [1 3 4]"] and marks(ann) == [("2B PE", true)]
  })
}

test "a lesson whose move is dropped has its usual period if that's free, as the preview says"
    with scenarios, test_tabs {
  play(() => {
    Staffroom { office, ann, bo } = after_a_second_snow_day()
    tab = office.open_tab("/calendar")
    tab.click("Wednesday, March 3: Snow day")
    expect consequences(tab) == ["1 move or skip comes back"]

    reserve_once(bo, gym_on(5, 4), "Retakes")
    cancel_once(bo, gym_on(5, 2))
    wait(15s)
    expect tab.is_visible("This makes no new clashes")
    expect consequences(tab) == ["1 move loses its period for good"]
    tab.click("Reopen school")
    expect gym_day(bo, 5) == ["", "2B PE", "", "Retakes"]
    expect notice_lines(ann)[0] == "{lesson} {dropped} It has its usual period."
  })
}

test "a move that comes back keeps its period against a lesson that usually has it" with scenarios {
  play(() => {
    Staffroom { office, ann, bo } = after_a_second_snow_day()
    reserve_every(bo, gym_every(4, 4), "4A PE")
    expect preview_reopening(office).new_clashes.map(it => (it.label.title, it.rival?.title))
      == [("4A PE", some("2B PE"))]
    undo_snow_day(office, 3)
    expect gym_day(bo, 5) == ["", "Picture day", "", "2B PE"]
    expect own_clashes(ann) == [] and own_clashes(bo) == ["4A PE on 5: [1 3]"]
    expect marks(bo) == [("2B PE", false), ("4A PE", true)]
    expect notice_lines(bo)
      == ["4A PE (Gym, Fri, Mar 5, period 4) now clashes, and needs another period."]
    expect notice_lines(ann).size == 3
  })
}

test "canceling a rotating reservation drops what was set aside for it" with scenarios {
  play(() => {
    Staffroom { office, ann, .. } = after_a_second_snow_day()
    cancel_every(ann, gym_every(4, 2))
    reserve_every(ann, gym_every(4, 2), "2B PE")
    undo_snow_day(office, 3)
    expect own_clashes(ann) == ["2B PE on 5: [1 3 4]"] and marks(ann) == [("2B PE", true)]
  })
}

test "a move that's set aside doesn't stop the day being shortened, and is then dropped"
    with scenarios {
  play(() => {
    Staffroom { office, ann, .. } = after_a_second_snow_day()
    if each(true, false) {
      change_to(office, shortened(sample_settings()))
      undo_snow_day(office, 3)
    } else {
      // Starting the year a day earlier, on Friday, brings the lesson back in the same change.
      change_to(office, Settings {
        ..shortened(sample_settings()),
        first_day: march(1).plus_days(-3) else never,
      })
    }

    expect own_clashes(ann) == ["2B PE on 5: [1 3]"] and marks(ann) == [("2B PE", true)]
    expect notice_lines(ann)[0] == "{lesson} {dropped}"
  })
}

test "a move comes back when a change to the year is taken back" with scenarios {
  play(() => {
    Staffroom { office, ann, .. } = after_the_snow()
    move_lesson(ann, anns_lesson(5), :clash, 4)
    change_to(office, Settings { ..sample_settings(), first_day: march(22) })
    change_to(office, sample_settings())
    expect gym_day(ann, 5) == ["", "Picture day", "", "2B PE"]
  })
}

test "a past move comes back untold, even if the day has since lost its period" with scenarios {
  play(() => {
    Staffroom { office, ann, .. } = after_the_snow()
    move_lesson(ann, anns_lesson(5), :clash, 4)
    wait(24h * 7)
    change_to(office, shortened(sample_settings()))
    snow_day(office, 3)
    undo_snow_day(office, 3)
    cell = copy ann.send(Server.week.around(:gym, march(5))).columns[4].cells[1]
    expect cell.absent?.standing == some(:moved(4)) and notice_lines(ann).size == 1
  })
}
