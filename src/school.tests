import server/scenarios
import ../share/terms { LessonId }
import ./agenda
import ./clashes
import ./closures
import ./main { play }
import ./notices
import ./preview
import ./rotation
import ./testing/acts { change_to, move_lesson, reserve_every, reserve_once, wait_until }
import ./testing/readings { notice_lines }
import ./testing/sample {
  anns_lesson, chicago, chicago_settings, gym_every, gym_on, march, shortened,
}
import ./testing/staffrooms { Staffroom, before_the_snow, open_school }
import ./week

// ## Today is the school's date
// UTC is already a day ahead in a Chicago evening, and still a day behind in an Auckland morning.

const auckland = "Pacific/Auckland"

test "in an American evening, today's clash is still previewed, listed and told" with scenarios {
  play(() => {
    Staffroom { office, ann, bo } = before_the_snow(zone: chicago)
    wait_until("2027-03-05T23:50:00-06:00")
    preview = office.send(Server.preview.closing(march(2), march(2)))
    expect preview.new_clashes.map(lesson => lesson.id) == [anns_lesson(5)]
    expect preview.shifts[0].after.date == march(5)

    expect office.send(Server.closures.close(march(2), none, "Snow day")) == 1
    expect office.send(Server.clashes.report()).clashes.map(it => (it.lesson.id, it.is_new))
      == [(anns_lesson(5), true)]
    expect notice_lines(ann)
      == ["2B PE (Gym, Fri, Mar 5, period 2) now clashes, and needs another period."]
    expect ann.send(Server.notices.mine())[0].sent_on == march(5)
    expect ann.send(Server.agenda.clash_count()) == 1
    agenda = ann.send(Server.agenda.mine())
    expect agenda.clashes.map(lesson => lesson.may_move) == [true]
    expect agenda.days[0].date == march(5) and bo.send(Server.agenda.mine()).dated.size == 1
    move_lesson(ann, anns_lesson(5), :clash, none)

    wait_until("2027-03-06T00:10:00-06:00")
    expect office.send(Server.clashes.report()).clashes.is_empty()
  })
}

test "in a New Zealand morning, yesterday's clash is past" with scenarios {
  play(() => {
    Staffroom { office, ann, bo } = before_the_snow(zone: auckland)
    wait_until("2027-03-06T00:10:00+13:00")
    expect office.send(Server.preview.closing(march(2), march(2))).new_clashes.is_empty()
    expect office.send(Server.closures.close(march(2), none, "Snow day")) == 0
    expect office.send(Server.clashes.report()).clashes.is_empty() and notice_lines(ann) == []
    expect ann.send(Server.agenda.clash_count()) == 0
    expect ann.send(Server.agenda.mine()).clashes.is_empty()
    expect bo.send(Server.agenda.mine()).dated.is_empty()
    expect move_lesson(ann, anns_lesson(5), :clash, none) fails e
      and e.message == "That lesson is already over."
  })
}

test "the calendar, the week and the rotation all show the school's date" with scenarios {
  (zone, moment) =
    each((chicago, "2027-03-05T19:00:00-06:00"), (auckland, "2027-03-05T07:00:00+13:00"))
  play(() => {
    office = open_school(zone: zone)
    wait_until(moment)
    expect office.send(Server.closures.year()).today == march(5)
    week = office.send(Server.week.around(:gym, none))
    expect week.today.date == march(5) and week.monday == march(1)
    columns = office.send(Server.rotation.board(:gym)).columns
    expect columns[3].next_date == march(12) and columns[4].next_date == march(5)
  })
}

test "periods end by the school's clock, even after it has gone forward" with scenarios {
  play(() => {
    office = open_school(zone: chicago)

    // The clocks changed on March 14. March 15 is Day 5, and its period 2 has just ended.
    wait_until("2027-03-15T10:01:00-05:00")
    cells = copy office.send(Server.week.around(:gym, none)).columns[0].cells
    expect cells.map(cell => cell.is_over) == [true, true, false, false]
    expect reserve_once(office, gym_on(15, 2), "Play") fails e and e.message.contains("over")
    expect office.send(Server.rotation.outlook(gym_every(5, 2))).dates[0] == march(23)
    reserve_every(office, gym_every(5, 2), "Over")
    reserve_every(office, gym_every(5, 3), "To come")
    today = copy office.send(Server.agenda.mine()).days[0]
    expect today.date == march(15) and today.entries.map(entry => entry.title) == ["To come"]
    move_lesson(office, LessonId { date: march(15), slot: gym_every(5, 3) }, :as_usual, 4)
  })
}

test "in an American evening, the day can't be shortened from under today's reservation"
    with scenarios {
  play(() => {
    office = open_school(zone: chicago)
    reserve_once(office, gym_on(1, 4), "Assembly")
    usual = chicago_settings()
    shorter_day = shortened(usual)
    wait_until("2027-03-01T23:50:00-06:00")
    expect change_to(office, shorter_day) fails e and e.message.contains("would be lost")
    wait_until("2027-03-02T00:10:00-06:00")
    change_to(office, shorter_day)
  })
}
