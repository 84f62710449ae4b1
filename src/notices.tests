import test_tabs { css }
import server/scenarios { checkpoint, wait }
import ../share/terms { Period }
import ./main { play }
import ./testing/acts {
  cancel_every, cancel_once, move_lesson, reserve_every, reserve_once, snow_day, undo_snow_day,
}
import ./testing/readings { gym_day, mailed, notice_lines, notices_of }
import ./testing/sample { anns_lesson, gym_every, gym_on }
import ./testing/staffrooms { Staffroom, after_the_snow, before_the_snow }

test "a teacher is told when a clash comes and goes, and when their move is set aside"
    with scenarios {
  play(() => {
    Staffroom { office, ann, bo } = after_the_snow()
    undo_snow_day(office, 2)
    snow_day(office, 3)
    move_lesson(ann, anns_lesson(5), :clash, 4)
    snow_day(office, 9)  // This changes nothing of theirs that they'd have to act on.
    snow_day(office, 4)
    lesson = "2B PE (Gym, Fri, Mar 5, period 2)"
    expect notice_lines(ann) == [
      "{lesson} is no longer on that date, so your move or skip is set aside.",
      "{lesson} now clashes, and needs another period.",
      "{lesson} is no longer on that date, so its clash is gone.",
      "{lesson} now clashes, and needs another period.",
    ]
    expect notice_lines(bo) == [] and notice_lines(office) == []
  })
}

test "the holder of a dated reservation is told when its day closes and reopens"
    with scenarios, test_tabs {
  play(() => {
    Staffroom { office, bo, .. } = before_the_snow()
    snow_day(office, 5)
    undo_snow_day(office, 5)
    tab = bo.open_tab("/")
    tab.click("Read 2 notices")
    expect tab.texts(css(".notice li")) == [
      "Picture day (Gym, Fri, Mar 5, period 2) is on a school day again.",
      "Picture day (Gym, Fri, Mar 5, period 2) is on a day with no school. It hasn't moved, so pick another date.",
    ]
    tab.click("Dismiss: School is closed Fri, Mar 5 (Snow day).")
    expect tab.texts(css(".notice b")) == ["School is open after all Fri, Mar 5."]
  })
}

test "a holder is told if the office cancels their reservation, but not if they do" with scenarios {
  play(() => {
    Staffroom { office, ann, bo } = before_the_snow()
    cancel_every(office, gym_every(4, 2))
    cancel_once(bo, gym_on(5, 2))
    expect notice_lines(ann) == ["2B PE (Gym, every Day 4, period 2)"] and notice_lines(bo) == []
    reserve_once(bo, gym_on(9, 1), "Yoga")
    cancel_once(office, gym_on(9, 1))
    expect notice_lines(bo) == ["Yoga (Gym, Tue, Mar 9, period 1)"]
  })
}

test "nobody dismisses someone else's notice" with scenarios {
  play(() => {
    Staffroom { office, ann, bo } = after_the_snow()
    id = ann.send(Server.notices.mine())[0].id
    for other in [copy bo, office] { other.send(Server.notices.dismiss(id)) }
    expect notice_lines(ann).size == 1
  })
}

test "a snow day that's entered late tells nobody about days that have passed" with scenarios {
  play(() => {
    Staffroom { office, ann, bo } = before_the_snow()
    move_lesson(ann, anns_lesson(4), :as_usual, 3)
    reserve_once(bo, gym_on(3, 1), "Yoga")
    wait(24h * 7)
    snow_day(office, 3)
    expect notice_lines(ann) == [] and notice_lines(bo) == []
  })
}

// ## A clash that has ended

const period_back = "has its period back, so its clash is gone."

test "a teacher is told when a cancellation ends their clash, unless they had settled it"
    with scenarios {
  has_moved = each(false, true)
  play(() => {
    Staffroom { office, ann, bo } = after_the_snow()
    if has_moved { move_lesson(ann, anns_lesson(5), :clash, 4) }
    wait(5m)
    since = checkpoint()
    cancel_once(bo, gym_on(5, 2))
    wait(5m)

    news: List<Text> = if has_moved {
      []
    } else {
      ["2B PE (Gym, Fri, Mar 5, period 2) {period_back}"]
    }

    expect notice_lines(ann).reversed()[1..] == news and mailed(since, "ann") == news
    expect since.outgoing_calls("MAIL ann@example.com").size == news.size
    expect gym_day(ann, 5) == if has_moved { ["", "", "", "2B PE"] } else { ["", "2B PE", "", ""] }
    expect notice_lines(bo) == [] and notice_lines(office) == []
  })
}

test "a teacher is told when a colleague moves or skips the lesson that had their period"
    with scenarios {
  play(() => {
    Staffroom { office, ann, bo } = after_the_snow()
    move_lesson(ann, anns_lesson(5), :clash, 4)
    snow_day(office, 3)
    reserve_every(bo, gym_every(4, 4), "4A PE")
    undo_snow_day(office, 3)
    wait(5m)
    since = checkpoint()
    move_lesson(ann, anns_lesson(5), :moved(4), each(none, some(Period(1))))
    wait(5m)

    news = "4A PE (Gym, Fri, Mar 5, period 4) {period_back}"
    expect gym_day(bo, 5)[3] == "4A PE"
      and notice_lines(bo).size == 2
      and notice_lines(ann).size == 3
    expect notices_of(bo)[0] == ["A clash of yours has ended.", news]
      and mailed(since, "bo") == [news]
    expect since.outgoing_calls("MAIL").size == 1
  })
}

test "one notice names each lesson that has its period back" with scenarios {
  play(() => {
    Staffroom { office, ann, bo } = before_the_snow()
    for day in [4, 12] { move_lesson(ann, anns_lesson(day), :as_usual, 3) }
    reserve_every(bo, gym_every(4, 3), "4A PE")
    cancel_every(if each(true, false) { ann } else { office }, gym_every(4, 2))
    expect bo.send(Server.notices.mine()).map(it => it.lines) == [
      [
        "4A PE (Gym, Thu, Mar 4, period 3) {period_back}",
        "4A PE (Gym, Fri, Mar 12, period 3) {period_back}",
      ],
    ]
  })
}

test "someone whose own event was in their way is told once if the office cancels it, and else not"
    with scenarios {
  play(() => {
    Staffroom { office, bo, .. } = before_the_snow()
    reserve_once(bo, gym_on(15, 2), "Retakes")
    reserve_every(bo, gym_every(5, 2), "4A PE")
    cancel_once(bo, gym_on(15, 2))
    cancel_once(office, gym_on(5, 2))
    expect bo.send(Server.notices.mine()).map(it => it.lines) == [
      [
        "Picture day (Gym, Fri, Mar 5, period 2)",
        "4A PE (Gym, Fri, Mar 5, period 2) {period_back}",
      ],
    ]
  })
}

test "nobody is told of a clash that ends after its day has passed" with scenarios {
  play(() => {
    Staffroom { ann, bo, .. } = after_the_snow()
    wait(24h * 5)
    cancel_once(bo, gym_on(5, 2))
    expect notice_lines(ann).size == 1
  })
}
