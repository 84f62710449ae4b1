import calls { Edit }
import tasks
import test_tabs { BrowserTab, css }
import server/scenarios { TestClient, becomes_true, checkpoint, kill, last_as_reply, start, wait }
import ../share/terms { Slot }
import ./agenda
import ./dated
import ./main { play }
import ./setup { Settings }
import ./testing/accounts { invited }
import ./testing/acts {
  book_event, cancel_once, change_to, move_lesson, redate, refusal, reserve_every, reserve_once,
  snow_day, undo_snow_day, wait_until,
}
import ./testing/readings { gym_day, marks, notices_of, own_clashes }
import ./testing/sample {
  anns_lesson, bell, chicago, chicago_settings, days, gym_every, gym_on, march, sample_settings,
  shortened,
}
import ./testing/staffrooms { Staffroom, author, author_expected, dance_on_friday, open_school }
import ./week

const free_day: List<Text> = ["", "", "", ""]

fn bos_visit() -> Visit {
  Visit { place: gym_on(5, 2), title: author, periods: [2, 3] }
}

test "a snowed-out visit takes its new date quietly, and keeps it through a restart"
    with scenarios {
  play(() => {
    Staffroom { office, ann, bo } = author_expected()
    snow_day(office, 5)
    notices_before = [office, ann, bo].map(user => notices_of(user))
    redate(bo, Visit { ..bos_visit(), place: gym_on(5, each(2, 3)) }, march(9), [2, 3])
    expect [office, ann, bo].map(user => notices_of(user)) == notices_before

    kill()
    start([])
    undo_snow_day(office, 5)
    expect gym_day(bo, 5) == free_day and gym_day(bo, 9) == ["", author, author, ""]
    expect bo.send(Server.agenda.mine()).dated.map(it => it.place) == [gym_on(9, 2), gym_on(9, 3)]
  })
}

test "a visit takes any free periods of its new date, and no lesson's" with scenarios {
  play(() => {
    Staffroom { bo, .. } = author_expected()
    expect refusal(() => redate(bo, bos_visit(), march(4), [2, 3]))
      == "The gym is already taken in period 2 that day."
    expect gym_day(bo, 5) == ["", author, author, ""] and gym_day(bo, 4) == ["", "2B PE", "", ""]
    redate(bo, bos_visit(), march(4), [4, 1, 3, 1])
    expect gym_day(bo, 5) == free_day and gym_day(bo, 4) == [author, "2B PE", author, author]
  })
}

test "only the holder's reservations with that title, room and date go along" with scenarios {
  play(() => {
    Staffroom { ann, bo, .. } = author_expected()
    in_library = Place { ..gym_on(5, 2), room: :library }
    reserve_once(bo, gym_on(5, 4), "Rehearsal")
    reserve_once(bo, in_library, author)
    reserve_once(bo, gym_on(8, 2), author)
    reserve_once(ann, gym_on(5, 1), author)
    redate(bo, bos_visit(), march(9), [1])
    expect gym_day(bo, 5) == [author, "", "", "Rehearsal"]
    expect bo.send(Server.agenda.mine()).dated.map(it => it.place)
      == [gym_on(5, 4), in_library, gym_on(8, 2), gym_on(9, 1)]
    expect ann.send(Server.agenda.mine()).dated.map(it => it.place) == [gym_on(5, 1)]
  })
}

test "a namesake's reservation is no part of a visit" with scenarios {
  play(() => {
    Staffroom { ann, bo, .. } = dance_on_friday()
    reserve_once(bo, gym_on(8, 2), author)
    reserve_once(ann, gym_on(8, 3), author)
    _ = ann.send(Server.account.rename(Edit.of("Ann", "Bo")))

    visit = Visit { place: gym_on(8, 2), title: author, periods: [2] }
    expect bo.send(Server.visits.at(visit.place)) == visit
    redate(bo, visit, march(9), [2])
    expect gym_day(bo, 8) == ["", "", author, ""] and gym_day(bo, 9) == ["", author, "", ""]
  })
}

table Gap  | text: Str {
  nothing  | ""
  space    | " "
  several  | " \t "
  no_break | "\u{a0}"
  wide     | "\u{3000}"
}

table Words | text: Str {
  plain     | "Book fair"
  spread    | "Book  fair"
  capitals  | "Book Fair"
}

test "a visit is just the titles that look the same but for their ends" (
  titles: [(Gap, Words, Gap); 4],
) with scenarios {
  set_time_limit(5m)
  play(() => {
    office = open_school()
    typed = titles.map(((start, words, end)) => "{start.text}{words.text}{end.text}")
    for i, title in typed { reserve_once(office, gym_on(5, i + 1), Title(title)) }

    visit = office.send(Server.visits.at(gym_on(5, 1))) else panic("it's reserved")
    redate(office, visit, march(9), [1])
    for i, left in gym_day(office, 5) {
      goes_along = titles[i].1 == titles[0].1
      expect visit.periods.has(i + 1) == goes_along
      expect left == if goes_along { "" } else { typed[i] }
    }
  })
}

test "a visit is refused any date or period that can't be had, and stays where it was"
    with scenarios {
  play(() => {
    Staffroom { office, bo, .. } = author_expected()
    snow_day(office, 8)
    _ = book_event(office, "Assembly", days(10, 10, periods: [2]))
    expect refusal(() => redate(bo, bos_visit(), march(5), [1]))
      == "It's on that date already. Choose another day."
    for date in [march(6), march(8), march(31).plus_days(1) else never] {
      expect refusal(() => redate(bo, bos_visit(), date, [2, 3])) == "There's no school that day."
    }

    expect refusal(() => redate(bo, bos_visit(), march(9), [])) == "Choose at least one period."
    expect refusal(() => redate(bo, bos_visit(), march(9), [2, 5])) == "The school has no period 5."
    expect refusal(() => redate(bo, bos_visit(), march(10), [3, 2]))
      == "The gym is already taken in period 2 that day."
    expect bo.send(Server.agenda.mine()).dated.map(it => it.place) == [gym_on(5, 2), gym_on(5, 3)]
  })
}

test "nobody else changes a visit's date, and an event is no visit" with scenarios {
  play(() => {
    Staffroom { office, ann, .. } = author_expected()
    for user in [ann, office] {
      expect refusal(() => redate(user, bos_visit(), march(9), [2, 3]))
        == "That reservation belongs to Bo."
    }

    _ = book_event(office, "Assembly", days(10, 10, periods: [2]))
    event = Visit { place: gym_on(10, 2), title: "Assembly", periods: [2] }
    expect redate(office, event, march(9), [2]) fails e and e.kind is :forbidden

    // Its holder's reservation beside it goes alone, though they have one title.
    reserve_once(office, gym_on(10, 3), "Assembly")
    redate(office, Visit { ..event, place: gym_on(10, 3), periods: [3] }, march(9), [1])
    expect gym_day(ann, 10) == ["", "Assembly", "", ""]
    expect gym_day(ann, 9) == ["Assembly", "", "", ""]
    expect gym_day(ann, 5) == ["", author, author, ""]
  })
}

test "a visit that has been canceled or changed since it was shown isn't given a date"
    with scenarios {
  play(() => {
    Staffroom { office, bo, .. } = author_expected()
    _ = bo.send(Server.dated.rename(gym_on(5, 3), Edit.of(author, "Signing")))
    expect redate(bo, bos_visit(), march(9), [2, 3]) fails e and e.code == "changed_elsewhere"
    for period in [2, 3] { cancel_once(office, gym_on(5, period)) }
    expect redate(bo, bos_visit(), march(9), [2, 3]) fails e and e.kind is :not_found
    expect gym_day(bo, 9) == free_day
  })
}

test "a visit that has passed goes whole, even with a period that the day has lost since"
    with scenarios {
  play(() => {
    Staffroom { office, bo, .. } = author_expected()
    reserve_once(bo, gym_on(5, 4), author)
    wait_until("2027-03-08T09:30:00-06:00")
    usual = chicago_settings()
    change_to(office, shortened(usual))
    visit = Visit { ..bos_visit(), periods: [2, 3, 4] }
    expect refusal(() => redate(bo, visit, march(3), [2]))
      == "Period 2 of that day is already over."
    expect refusal(() => redate(bo, visit, march(8), [1, 2]))
      == "Period 1 of that day is already over."
    redate(bo, visit, march(8), [2, 3])
    change_to(office, usual)
    expect gym_day(bo, 5) == free_day and gym_day(bo, 8) == ["", author, author, ""]
  })
}

test "two changes of one visit and a colleague race, and the visit ends up on one date"
    with scenarios {
  play(() => {
    Staffroom { ann, bo, .. } = author_expected()
    attempts = [
      bo.new_call(Server.visits.change_date(Seen.of(bos_visit()), march(9), [2, 3])),
      bo.new_call(Server.visits.change_date(Seen.of(bos_visit()), march(10), [2, 3])),
      ann.new_call(Server.dated.reserve(march(9), :gym, [3], "Play")),
    ]
    won = simulate(only: [], () => tasks.map_index(3, i => attempts[i].send().status() == 200))
    expect won[0] != won[1] and won[0] != won[2]
    day = if won[0] { 9 } else { 10 }
    expect bo.send(Server.agenda.mine()).dated.map(it => it.place)
      == [gym_on(day, 2), gym_on(day, 3)]
  })
}

// ## The lessons that it had kept out

test "a lesson that the visit kept out has its period back, and its teacher is told why, once"
    with scenarios {
  play(() => {
    Staffroom { office, ann, bo } = author_expected()
    reserve_every(ann, gym_every(4, 3), "2B dance")
    snow_day(office, 2)
    wait(5m)
    since = checkpoint()
    redate(bo, bos_visit(), march(9), [2, 3])
    expect gym_day(ann, 5) == ["", "2B PE", "2B dance", ""] and own_clashes(ann) == []
    heading = "Bo changed the date of Author's visit to Tue, Mar 9."
    expect notices_of(ann).size == 2 and notices_of(bo) == [] and notices_of(office) == []
    expect notices_of(ann)[0] == [
      heading,
      "2B PE (Gym, Fri, Mar 5, period 2) has its period back, so its clash is gone.",
      "2B dance (Gym, Fri, Mar 5, period 3) has its period back, so its clash is gone.",
    ]
    wait(5m)
    expect since.outgoing_calls("MAIL").size == 1
    expect last_as_reply(since.outgoing_calls("MAIL ann@example.com")).contains(heading)
  })
}

test "a lesson that was moved or skipped meanwhile stays so, and nobody hears of their own act"
    with scenarios {
  play(() => {
    Staffroom { office, ann, bo } = author_expected()
    reserve_every(bo, gym_every(4, 3), "4A PE")
    snow_day(office, 2)
    is_moved = each(true, false)
    move_lesson(ann, anns_lesson(5), :clash, if is_moved { 4 } else { none })
    wait(5m)
    since = checkpoint()
    redate(bo, bos_visit(), march(9), [2, 3])
    expect gym_day(ann, 5) == ["", "", "4A PE", if is_moved { "2B PE" } else { "" }]
    wait(5m)
    expect notices_of(ann).size == 1 and notices_of(bo).size == 1  // These are about the snow day.
    expect since.outgoing_calls("MAIL").is_empty()
  })
}

test "a visit that comes back to a settled clash's period doesn't bring back its mark"
    with scenarios {
  play(() => {
    Staffroom { office, ann, bo } = author_expected()
    snow_day(office, 2)
    move_lesson(ann, anns_lesson(5), :clash, 4)
    redate(bo, bos_visit(), march(9), [2, 3])
    redate(bo, Visit { ..bos_visit(), place: gym_on(9, 2) }, march(5), [2, 3])
    expect marks(office) == [("2B PE", false)]
  })
}

test "a visit doesn't hand a lesson a period that ended earlier today" with scenarios {
  play(() => {
    Staffroom { office, ann, bo } = author_expected()
    snow_day(office, 2)
    wait_until("2027-03-05T10:05:00-06:00")
    expect refusal(() => redate(bo, bos_visit(), march(9), [2, 3]))
      == "2B PE lost its period to this today. Change the date tomorrow, or once that lesson is moved or skipped."
    expect gym_day(bo, 5) == ["", author, author, ""] and gym_day(bo, 9) == free_day

    waits_a_day = each(true, false)
    if waits_a_day { wait(24h) } else { move_lesson(ann, anns_lesson(5), :clash, 4) }
    redate(bo, bos_visit(), march(9), [2, 3])
    expect gym_day(bo, 5) == if waits_a_day { ["", "2B PE", "", ""] } else { ["", "", "", "2B PE"] }
    expect notices_of(ann).size == 1  // This is about the snow day.
  })
}

// ## On the screen

fn open_form(bo: TestClient, period: Int = 2) -> BrowserTab {
  tab = bo.open_tab("/?date=2027-03-05")
  tab.click("Fri, Mar 5, period {period}: {author}, Bo")
  tab.click("Change the date")
  tab
}

// The periods that the form offers, with a star on those that are ticked.
fn boxes(tab: BrowserTab) -> Text {
  tab.texts(css(".periods label"))
    .map(label => label.replace("Period ", "") + if tab.is_checked(label) { "*" } else { "" })
    .join(" ")
}

test "from either of its periods, a snowed-out visit gets a new date" with scenarios, test_tabs {
  play(() => {
    Staffroom { office, bo, .. } = author_expected()
    reserve_once(bo, gym_on(5, 4), "Rehearsal")
    snow_day(office, 5)
    tab = open_form(bo, period: each(2, 3))
    expect tab.is_visible("This gives up periods 2 and 3 of Friday, March 5.")
      and tab.is_focused("New date")
    tab.type("New date", "2027-03-09")
    expect boxes(tab) == "1 2* 3* 4"
    tab.set_network(each(:ok, :lost_reply(1)))
    tab.click("Save the new date")
    expect becomes_true(45s, () => tab.is_visible("Author's visit is now on Tue, Mar 9."))
    expect tab.count(css("dialog")) == 0
    expect gym_day(bo, 5) == ["", "", "", "Rehearsal"]
    expect gym_day(bo, 9) == ["", author, author, ""]
  })
}

test "a space at a title's end doesn't split a visit" with scenarios, test_tabs {
  play(() => {
    _ = open_school(zone: chicago)
    bo = invited("Bo").0
    reserve_once(bo, gym_on(5, 2), author)
    reserve_once(bo, gym_on(5, 3), "Author's visit ")
    reserve_once(bo, gym_on(5, 4), "Signing")

    // Titles are saved as they were typed, as in every earlier book.
    expect gym_day(bo, 5) == ["", author, "Author's visit ", "Signing"]
    tab = open_form(bo)
    expect tab.is_visible("This gives up periods 2 and 3 of Friday, March 5.")
    tab.type("New date", "2027-03-09")
    tab.click("Save the new date")
    expect gym_day(bo, 5) == ["", "", "", "Signing"] and gym_day(bo, 9) == ["", author, author, ""]
  })
}

test "each date offers just its free periods, with the old ones ticked" with scenarios, test_tabs {
  play(() => {
    Staffroom { bo, .. } = author_expected()
    tab = open_form(bo)
    tab.type("New date", "2027-03-09")
    tab.click("Period 3")
    tab.click("Period 4")
    tab.type("New date", "2027-03-04")
    expect boxes(tab) == "1 3* 4"
    tab.click("Period 1")
    tab.click("Period 4")
    tab.click("Save the new date")
    expect gym_day(bo, 4) == [author, "2B PE", author, author] and gym_day(bo, 5) == free_day
  })
}

test "both forms say in which period someone has the other room, which they can still choose"
    with scenarios, test_tabs {
  play(() => {
    Staffroom { ann, bo, .. } = author_expected()
    reserve_every(bo, Slot { cycle_day: 1, room: :library, period: 2 }, "4A reading")
    warned: List<Text> = ["Period 1", "Period 2 You have 4A reading", "Period 3", "Period 4"]
    plain: List<Text> = ["Period 1", "Period 2", "Period 3", "Period 4"]
    for (user, labels) in [(bo, warned), (ann, plain)] {
      reserving = user.open_tab("/?date=2027-03-09")
      reserving.click("Reserve Tue, Mar 9, period 1")
      expect reserving.texts(css(".periods label")) == labels
      expect labels.map(label => reserving.is_checked(label)) == [true, false, false, false]
      reserving.close()
    }

    tab = open_form(bo)
    tab.type("New date", "2027-03-09")
    expect boxes(tab) == "1 2 You have 4A reading* 3* 4"
    tab.click("Save the new date")
    expect gym_day(bo, 9) == ["", author, author, ""]
  })
}

type Row = Int where 1 <= it <= 4

// These change who has the library on March 9, which is Day 1, or Day 6 after a snow day.
type LibraryStep =
  | every_cycle(is_bos: Bool, is_day_one: Bool, Row)
  | once(is_bos: Bool, Row)
  | move(Row, Row?)
  | event(Row)
  | snow

fn take_step(people: Staffroom, step: LibraryStep, title: Title) {
  match step {
    :every_cycle(is_bos, is_day_one, period) => {
      slot = Slot { cycle_day: if is_day_one { 1 } else { 6 }, room: :library, period }
      reserve_every(if is_bos { people.bo } else { people.ann }, slot, title)
    }
    :once(is_bos, period) => {
      place = Place { date: march(9), room: :library, period }
      reserve_once(if is_bos { people.bo } else { people.ann }, place, title)
    }
    :move(period, to) => if library_cells(people.office)[period - 1].lesson is some(lesson) {
      move_lesson(people.office, lesson.id, lesson.standing, to.map(it => Period(it)))
    }
    :event(period) => {
      _ = book_event(people.office, title, days(9, 9, periods: [period], room: :library))
    }
    :snow => snow_day(people.office, 2)
  }
}

fn library_cells(user: TestClient) -> List<week.Cell> {
  user.send(Server.week.around(:library, march(9))).columns[1].cells
}

test "whoever has the other room, each open form that offers periods says just what's theirs" (
  steps: [LibraryStep; 6],
) with scenarios, test_tabs {
  set_time_limit(5m)
  play(() => {
    people = author_expected()
    (changing, reserving) = (open_form(people.bo), people.bo.open_tab("/?date=2027-03-09"))
    changing.type("New date", "2027-03-09")
    reserving.click("Reserve Tue, Mar 9, period 1")
    for i, step in steps {
      // A step that makes no sense, such as taking a period twice, is refused.
      _ = take_step(people, step, Title("Class {i}")) catch e { expect e.kind is :invalid }
      wait(15s)
      labels = library_cells(people.bo).map(cell => {
        held = cell.dated else cell.lesson?.label
        warning: Text = if held is some(label) and label.is_mine {
          " You have {label.title}"
        } else {
          ""
        }

        "Period {cell.place.period}{warning}"
      })

      for tab in [changing, reserving] { expect tab.texts(css(".periods label")) == labels }
    }
  })
}

test "the form says why a date can't be had" with scenarios, test_tabs {
  play(() => {
    Staffroom { office, bo, .. } = author_expected()
    snow_day(office, 8)
    _ = book_event(office, "Book fair", days(10, 10))
    tab = open_form(bo)
    for (date, why) in [
      ("2027-03-05", "It's on that date already. Choose another day."),
      ("2027-03-06", "There's no school that day."),
      ("2027-03-08", "There's no school that day."),
      ("2027-04-01", "There's no school that day."),
      ("2027-03-10", "The gym has no free period left that day."),
    ] {
      tab.type("New date", date)
      expect tab.is_visible(why) and boxes(tab) == "" and tab.is_disabled("Save the new date")
    }

    tab.type("New date", "2027-03-09")
    tab.click("Period 2")
    tab.click("Period 3")
    tab.click("Save the new date")
    expect tab.is_visible("Choose at least one period.")
    expect gym_day(bo, 5) == ["", author, author, ""]
  })
}

test "only its holder is offered a new date, and never for an event" with scenarios, test_tabs {
  play(() => {
    Staffroom { office, ann, .. } = author_expected()
    _ = book_event(office, "Assembly", days(3, 3, periods: [2]))
    for user in [ann, office] {
      tab = user.open_tab("/")
      for tile in [
        "Fri, Mar 5, period 2: {author}, Bo",
        "Wed, Mar 3, period 2: Assembly, School office",
      ] {
        tab.click(tile)
        expect tab.count(css("dialog")) == 1 and not tab.is_visible("Change the date")
        tab.click("Close")
      }

      expect [gym_on(5, 2), gym_on(3, 2)].all(place => user.send(Server.visits.at(place)) is none)
    }
  })
}

test "last week's visit can take the period that's under way" with scenarios, test_tabs {
  play(() => {
    Staffroom { office, bo, .. } = author_expected()
    snow_day(office, 5)
    wait_until("2027-03-08T09:30:00-06:00")
    tab = bo.open_tab("/")
    tab.click("Previous week")
    tab.click("Fri, Mar 5, period 2: {author}, Bo")
    tab.click("Change the date")
    tab.type("New date", "2027-03-03")
    expect tab.is_visible("That day has passed.") and boxes(tab) == ""
    tab.type("New date", "2027-03-08")
    expect boxes(tab) == "2* 3* 4"
    tab.click("Save the new date")
    expect gym_day(bo, 8) == ["", author, author, ""] and gym_day(bo, 5) == free_day
  })
}

test "a ticked period that's taken while the form is open is refused, and isn't left out"
    with scenarios, test_tabs {
  play(() => {
    Staffroom { ann, bo, .. } = author_expected()
    tab = open_form(bo)
    tab.type("New date", "2027-03-09")
    reserve_once(ann, gym_on(9, 3), "Play")
    wait(15s)
    tab.click("Save the new date")
    expect tab.is_visible("The gym is already taken in period 3 that day.")
    expect gym_day(bo, 5) == ["", author, author, ""] and gym_day(bo, 9) == ["", "", "Play", ""]
    tab.click("Period 3")
    expect boxes(tab) == "1 2* 4"

    // A period that becomes free is offered, but isn't ticked unasked.
    cancel_once(ann, gym_on(9, 3))
    expect becomes_true(15s, () => boxes(tab) == "1 2* 3 4")
    tab.click("Save the new date")
    expect gym_day(bo, 5) == free_day and gym_day(bo, 9) == ["", author, "", ""]
  })
}

test "an open form stops a press if the visit has lost a period, and goes if it's canceled"
    with scenarios, test_tabs {
  play(() => {
    Staffroom { office, bo, .. } = author_expected()
    tab = open_form(bo)
    tab.type("New date", "2027-03-09")
    cancel_once(office, gym_on(5, 3))
    expect becomes_true(15s, () => tab.is_visible("This gives up period 2 of Friday, March 5."))
    tab.click("Save the new date")
    expect tab.count(css(".form-error")) == 1 and gym_day(bo, 5) == ["", author, "", ""]

    cancel_once(office, gym_on(5, 2))
    expect becomes_true(15s, () => tab.count(css("dialog form")) == 0)
    expect tab.is_visible("This reservation has been canceled, or given a new date.")
    expect gym_day(bo, 9) == free_day
  })
}

test "the form fits a phone, with the longest title and day" with scenarios, test_tabs {
  play(() => {
    (office, title) = (open_school(), "W".repeat(60))
    bells = List.filled_by(12, i => bell("{10 + i}:00", "{10 + i}:45"))
    change_to(office, Settings { ..sample_settings(), bells })
    office.send(Server.dated.reserve(march(5), :gym, [1, 2, 4, 5, 7, 8, 10, 12], Title(title)))
    reserve_once(office, Place { date: march(10), room: :library, period: 3 }, Title(title))
    tab = office.open_tab("/")
    tab.resize(360, 740)
    tab.click("Fri, Mar 5, period 1: {title}, School office")
    expect not tab.overflows_horizontally(css("dialog"))
    tab.click("Change the date")
    tab.type("New date", "2027-03-10")
    expect not tab.overflows_horizontally(css("dialog"))
    controls = tab.bounding_boxes(css("dialog form label, dialog form button"))
    expect controls.size == 14 and controls.all(box => box.x >= 0.0 and box.x + box.width <= 360.0)
  })
}
