import tasks
import test_tabs { css }
import server/scenarios { wait }
import ./agenda
import ./dated
import ./main { play }
import ./notices
import ./testing/acts {
  cancel_every, cancel_once, move_lesson, reserve_every, reserve_once, snow_day,
}
import ./testing/readings { notice_lines }
import ./testing/sample { anns_lesson, gym_every, gym_on, march }
import ./testing/staffrooms { Staffroom, after_the_snow, before_the_snow }

test "a colleague can't move a lesson, and its teacher or a secretary only to a free period"
    with scenarios {
  play(() => {
    Staffroom { office, ann, bo } = after_the_snow()
    reserve_every(bo, gym_every(4, 3), "4A PE")
    for to in [some(Period(4)), none] {
      expect move_lesson(bo, anns_lesson(5), :clash, to) fails e and e.kind is :forbidden
    }

    mover = if each(true, false) { ann } else { office }
    expect move_lesson(mover, anns_lesson(5), :clash, 2) fails e
      and e.message.contains("already taken")
    expect move_lesson(mover, anns_lesson(5), :clash, 3) fails e
      and e.message.contains("already taken")
    move_lesson(mover, anns_lesson(5), :clash, 4)
    expect reserve_once(bo, gym_on(5, 4), "Retakes") fails e and e.message.contains("already taken")
  })
}

test "a screen that's out of date can't move a lesson" with scenarios {
  play(() => {
    Staffroom { office, ann, .. } = after_the_snow()
    move_lesson(ann, anns_lesson(5), :clash, 4)
    expect move_lesson(ann, anns_lesson(5), :clash, none) fails e and e.code == "changed_elsewhere"
    snow_day(office, 3)
    expect move_lesson(ann, anns_lesson(5), :moved(4), 3) fails e
      and e.message == "The calendar has changed, so that date is no longer Day 4."
  })
}

test "skipping a lesson frees its period, and it can't then be put back over someone"
    with scenarios {
  play(() => {
    Staffroom { ann, bo, .. } = before_the_snow()
    move_lesson(ann, anns_lesson(4), :as_usual, none)
    move_lesson(ann, anns_lesson(4), :skipped, 2)
    move_lesson(ann, anns_lesson(4), :as_usual, none)
    reserve_once(bo, gym_on(4, 2), "Science fair")
    expect move_lesson(ann, anns_lesson(4), :skipped, 2) fails e
      and e.message.contains("already taken")
    expect reserve_once(bo, gym_on(12, 2), "Science fair") fails e
      and e.message.contains("already taken")
  })
}

test "a lesson that lost its room can move later that day, but one that was taught can't"
    with scenarios {
  play(() => {
    Staffroom { ann, .. } = after_the_snow()
    wait(24h * 4 + 2h + 30m)  // It's 11:30 on March 5.
    expect move_lesson(ann, anns_lesson(5), :clash, 3) fails e
      and e.message.contains("already over")
    move_lesson(ann, anns_lesson(5), :clash, 4)
    wait(3h)
    expect move_lesson(ann, anns_lesson(5), :moved(4), none) fails e
      and e.message == "That lesson is already over."
  })
}

test "a cancellation that comes too late to help doesn't end a clash" with scenarios {
  play(() => {
    Staffroom { office, ann, bo } = after_the_snow()
    wait(24h * 4 + 2h + 30m)  // It's 11:30 on March 5, and period 2 ended at 10:00.
    for who in [office, copy bo] {
      expect cancel_once(who, gym_on(5, 2)) fails e
        and e.message.starts_with("2B PE lost its period to this today")
    }

    move_lesson(ann, anns_lesson(5), :clash, 4)
    cancel_once(bo, gym_on(5, 2))
  })
}

test "a cancellation while the period lasts gives the lesson its room back" with scenarios {
  play(() => {
    Staffroom { ann, bo, .. } = after_the_snow()
    wait(24h * 4 + 55m)  // It's 9:55 on March 5.
    cancel_once(bo, gym_on(5, 2))
    expect move_lesson(ann, anns_lesson(5), :as_usual, 4) succeeds
  })
}

test "a moved lesson that kept another out can be canceled once that day has passed"
    with scenarios {
  play(() => {
    Staffroom { ann, bo, .. } = after_the_snow()
    move_lesson(ann, anns_lesson(5), :clash, 3)
    reserve_every(bo, gym_every(4, 3), "4A PE")
    wait(24h * 4 + 2h + 30m)
    expect cancel_every(ann, gym_every(4, 2)) fails e
      and e.message.starts_with("4A PE lost its period to this today")
    wait(13h)
    cancel_every(ann, gym_every(4, 2))
  })
}

test "a slot's next holder doesn't inherit the last one's moves" with scenarios {
  play(() => {
    Staffroom { office, ann, bo } = before_the_snow()
    move_lesson(ann, anns_lesson(4), :as_usual, none)
    cancel_every(office, gym_every(4, 2))
    reserve_every(bo, gym_every(4, 2), "4A PE")
    expect reserve_once(ann, gym_on(4, 2), "Play") fails e and e.message.contains("already taken")
  })
}

test "two moves and a dated reservation race for one period, and exactly one gets it"
    with scenarios {
  play(() => {
    Staffroom { office, ann, bo } = after_the_snow()
    reserve_every(bo, gym_every(4, 3), "4A PE")
    bos_lesson = LessonId { date: march(5), slot: gym_every(4, 3) }
    attempts = [
      ann.new_call(Server.lessons.move(anns_lesson(5), Seen.of(Standing.clash), 4)),
      bo.new_call(Server.lessons.move(bos_lesson, Seen.of(Standing.as_usual), 4)),
      office.new_call(Server.dated.reserve(march(5), :gym, [4], "Assembly")),
    ]
    replies = simulate(only: [], () => tasks.map_index(3, i => attempts[i].send()))
    expect replies.count(reply => reply.status() == 200) == 1
  })
}

// ## A secretary acts for a teacher

test "the secretary moves, skips and moves back a lesson from the week, and its teacher is told"
    with scenarios, test_tabs {
  play(() => {
    Staffroom { office, ann, .. } = before_the_snow()
    reserve_once(ann, Place { ..gym_on(4, 3), room: :library }, "Story time")
    reserve_once(office, Place { ..gym_on(4, 4), room: :library }, "Staff meeting")
    tab = office.open_tab("/")
    tab.click("Thu, Mar 4, period 2: 2B PE, Ann")
    expect tab.texts(css(".offer b")) == ["Period 1", "Period 3", "Period 4"]
    expect tab.texts(css(".offer .warning")) == ["Ann has Story time"]
    expect not tab.is_visible("Rename")
    tab.click("Move 2B PE on Thu, Mar 4 to period 4")
    tab.click("2B PE moved to period 4")
    tab.click("Skip 2B PE on Thu, Mar 4")
    tab.click("2B PE skipped")
    tab.click("Move 2B PE on Thu, Mar 4 to period 2")
    expect tab.is_visible("Thu, Mar 4, period 2: 2B PE, Ann") and notice_lines(office) == []

    lesson = "2B PE (Gym, Thu, Mar 4, period 2)"
    expect ann.send(Server.notices.mine()).map(it => it.lines) == [
      ["{lesson} was moved back to period 2 by School office."],
      ["{lesson} was skipped by School office."],
      ["{lesson} was moved to period 4 by School office."],
    ]
  })
}

test "a secretary's own list and count have nobody else's clash" with scenarios {
  play(() => {
    Staffroom { office, .. } = after_the_snow()
    expect office.send(Server.agenda.mine()).clashes.is_empty()
    expect office.send(Server.agenda.clash_count()) == 0
  })
}

test "a secretary's move that frees a teacher's other lesson is one notice" with scenarios {
  play(() => {
    Staffroom { office, ann, .. } = before_the_snow()
    move_lesson(ann, anns_lesson(4), :as_usual, 3)
    reserve_every(ann, gym_every(4, 3), "2B dance")
    move_lesson(office, anns_lesson(4), :moved(3), 4)
    expect ann.send(Server.notices.mine()).map(it => it.lines) == [
      [
        "2B PE (Gym, Thu, Mar 4, period 2) was moved to period 4 by School office.",
        "2B dance (Gym, Thu, Mar 4, period 3) has its period back, so its clash is gone.",
      ],
    ]
  })
}

test "a teacher and the secretary race to settle one clash, and exactly one does" with scenarios {
  play(() => {
    Staffroom { office, ann, .. } = after_the_snow()
    attempts = [
      ann.new_call(Server.lessons.move(anns_lesson(5), Seen.of(Standing.clash), 4)),
      office.new_call(Server.lessons.move(anns_lesson(5), Seen.of(Standing.clash), 3)),
    ]
    replies = simulate(only: [], () => tasks.map_index(2, i => attempts[i].send()))
    expect replies.count(reply => reply.status() == 200) == 1
    expect notice_lines(ann).size == if replies[1].status() == 200 { 2 } else { 1 }
  })
}
