import calls { Edit }
import test_tabs { BrowserTab, css }
import server/scenarios { becomes_true, wait }
import ../share/terms { CycleLength }
import ./agenda
import ./closures
import ./dated
import ./main { play }
import ./setup { Settings }
import ./testing/accounts { invited }
import ./testing/acts {
  book_event, cancel_every, cancel_once, change_to, move_lesson, reserve_every, reserve_once,
  snow_day, undo_snow_day, wait_until,
}
import ./testing/readings { gym_day }
import ./testing/sample { anns_lesson, days, gym_every, gym_on, march, sample_settings, shortened }
import ./testing/staffrooms {
  Staffroom, after_the_snow, before_the_snow, dance_on_friday, open_school,
}

fn headings(tab: BrowserTab) -> Text { tab.texts(css(".day h2 > :last-child")).join(", ") }

test "a snow day shifts a lesson, while the dated reservation stays and keeps the room"
    with scenarios, test_tabs {
  play(() => {
    Staffroom { office, ann, .. } = before_the_snow()
    tab = ann.open_tab("/")
    expect tab.texts(css("h1")) == ["Today is Day 1"]
    expect headings(tab) == "Day 1, Day 2, Day 3, Day 4, Day 5"
    expect tab.is_visible("Thu, Mar 4, period 2: 2B PE, Ann")
    expect tab.is_visible("Fri, Mar 5, period 2: Picture day, Bo")
      and tab.count(css(".absent")) == 0

    snow_day(office, 2)
    expect becomes_true(15s, () => headings(tab) == "Day 1, Snow day, Day 2, Day 3, Day 4")
    expect tab.is_visible("Reserve Thu, Mar 4, period 2")
    expect tab.is_visible("Fri, Mar 5, period 2: Picture day, Bo")
    expect tab.texts(css(".day:last-child .absent")) == ["Clash: 2B PE"]

    // The next Day 4 is Ann's again.
    tab.click("Next week")
    tab.click("Next week")
    expect tab.is_visible("Mon, Mar 15, period 2: 2B PE, Ann") and tab.count(css(".absent")) == 0
    tab.click("Library")
    expect tab.is_visible("Mar 15 – Mar 19") and tab.count(css(".held")) == 0
  })
}

test "a moved lesson shows in its new period, with a note in its usual one"
    with scenarios, test_tabs {
  play(() => {
    Staffroom { ann, bo, .. } = after_the_snow()
    move_lesson(ann, anns_lesson(5), :clash, 4)
    tab = bo.open_tab("/")
    expect tab.is_visible("Fri, Mar 5, period 4: 2B PE, Ann") and tab.is_visible("From period 2")
    expect tab.texts(css(".absent")) == ["2B PE moved to period 4"]
  })
}

test "a dated reservation stays on a day that's closed" with scenarios, test_tabs {
  play(() => {
    office = open_school()
    reserve_once(office, gym_on(2, 3), "Assembly")
    snow_day(office, 2)
    wait(24h)
    tab = office.open_tab("/")
    expect tab.texts(css("h1")) == ["Closed today: Snow day"]
    expect tab.is_visible("Tue, Mar 2, period 3: Assembly, School office")
      and tab.is_visible("School is closed")
    expect tab.count(css(".free")) == 12  // Wednesday to Friday
  })
}

test "a new rotating reservation has no lessons in the past" with scenarios, test_tabs {
  play(() => {
    office = open_school()
    reserve_every(office, gym_every(1, 1), "Over")
    reserve_every(office, gym_every(1, 2), "To come")
    tab = office.open_tab("/")
    expect tab.texts(css(".held b")) == ["To come"]
    tab.click("Next week")
    expect tab.texts(css(".held b")) == ["Over", "To come"]
  })
}

test "a weekend shows the coming week, and the weeks end with the year" with scenarios, test_tabs {
  play(() => {
    office = open_school()
    wait(24h * 5)
    tab = office.open_tab("/")
    expect tab.texts(css("h1")) == ["No school today"] and tab.is_visible("Mar 8 – Mar 12")
    tab.click("Previous week")
    expect tab.is_visible("Mar 1 – Mar 5") and tab.is_disabled("Previous week")
    tab.visit("/?date=9999-12-31")
    expect headings(tab) == "Day 3, Day 4, Day 5, No school, No school"
      and tab.is_disabled("Next week")
  })
}

test "a year that ended on a Saturday opens on its last week" with scenarios, test_tabs {
  play(() => {
    Staffroom { office, ann, .. } = after_the_snow()
    change_to(office, Settings { ..sample_settings(), last_day: march(6) })
    wait(24h * 8)
    tab = ann.open_tab("/")
    expect tab.is_visible("Tuesday, March 9") and tab.is_visible("Mar 1 – Mar 5")
    expect tab.is_disabled("Next week")
  })
}

test "a dated reservation that a shorter year leaves outside it can still be canceled"
    with scenarios, test_tabs {
  play(() => {
    Staffroom { office, bo, .. } = before_the_snow()
    reserve_once(bo, gym_on(30, 4), "Field day")
    change_to(office, Settings { ..sample_settings(), last_day: march(26) })
    tab = bo.open_tab("/mine")
    tab.click("Field day")
    expect tab.is_visible("Mar 29 – Apr 2")
    tab.click("Tue, Mar 30, period 4: Field day, Bo")
    tab.click("Cancel this reservation")
    tab.click("Yes, cancel it")
    tab.click("My lessons")
    expect tab.texts(css(".own-events a")) == ["Picture day"]
  })
}

type MarchDay = Int where 2 <= it <= 31

// The weeks that the arrows lead to from the first screen.
fn weeks_reached(user: scenarios.TestClient, room: Room) -> List<Week> {
  var weeks: List<Week> = [user.send(Server.week.around(room, none))]
  while weeks[0].previous is some(date) {
    weeks.insert(0, user.send(Server.week.around(room, date)))
  }

  while weeks.last()?.next is some(date) { weeks.push(user.send(Server.week.around(room, date))) }
  weeks
}

test "wherever the year begins and ends, the arrows reach its weeks and every reservation to come" (
  ends: [MarchDay; 2],
  days: [MarchDay; 3],
  room: Room,
) with scenarios {
  set_time_limit(5m)
  play(() => {
    office = open_school()
    dates = march(2).through(march(31)).filter(date => date.weekday() <= 5)
    reserved = dates.filter(date => days.any(day => day == date.day))
    for date in reserved {
      reserve_once(office, Place { date, room, period: 2 }, "Fair")
    }

    (first_day, last_day) = (march(min(ends[0], ends[1])), march(max(ends[0], ends[1])))
    change_to(office, Settings { ..sample_settings(), first_day, last_day })

    columns = weeks_reached(office, room).flat_map(week => week.columns)
    cells = columns.flat_map(it => it.cells)
    expect cells.filter(cell => cell.dated is not none).map(cell => cell.place.date) == reserved
    expect columns.filter(it => it.day.kind is :school(_)).map(it => it.day.date)
      == dates.filter(date => first_day <= date <= last_day)
  })
}

test "whatever the day, the book opens on the year's next weekday, or else on its last"
    with scenarios {
  (first_day, last_day) = (march(each(5, 6, 7, 8)), march(each(12, 13, 14, 15)))
  set_time_limit(5m)
  play(() => {
    office = open_school()
    change_to(office, Settings { ..sample_settings(), first_day, last_day })
    weekdays = first_day.through(last_day).filter(date => date.weekday() <= 5)
    for today in march(1).through(march(23)) {
      wanted = weekdays.first_where(date => date >= today) else weekdays[weekdays.size - 1]
      expect office.send(Server.week.around(:gym, none)).monday == wanted.monday()
      wait(24h)
    }

    // A link to a later date leads there too.
    expect office.send(Server.week.around(:gym, march(31))).monday == weekdays.last()?.monday()
  })
}

// ## The dialogs

test "a teacher reserves two periods of one date, renames one and cancels the other"
    with scenarios, test_tabs {
  play(() => {
    _ = open_school()
    tab = invited("Ann").0.open_tab("/?room=library")
    tab.click("Reserve Wed, Mar 3, period 2")
    tab.type("What's it for?", "Author")
    tab.click("Period 3")
    tab.click("Reserve Mar 3")
    tab.click("Wed, Mar 3, period 2: Author, Ann")
    tab.type("What's it for?", "Poet")
    tab.click("Rename")
    tab.click("Close")
    expect tab.texts(css(".held b")) == ["Poet", "Author"]

    tab.click("Wed, Mar 3, period 3: Author, Ann")
    tab.click("Cancel this reservation")
    tab.click("Yes, cancel it")
    expect tab.texts(css(".held b")) == ["Poet"] and tab.count(css("dialog")) == 0
  })
}

test "either kind of reservation is renamed twice running, and a rename stops a cancellation once"
    with scenarios, test_tabs {
  (tile, cancel_button) = each(
    ("period 1: 2B dance", "Cancel every Day 5"),
    ("period 2: Poet", "Cancel this reservation"),
  )
  play(() => {
    Staffroom { office, ann, .. } = dance_on_friday()
    reserve_once(ann, gym_on(5, 2), "Poet")
    (tab, desk) = (ann.open_tab("/"), office.open_tab("/"))
    for it in [tab, desk] { it.click("Fri, Mar 5, {tile}, Ann") }
    desk.click(cancel_button)
    for title in ["Choir", "Band"] {
      tab.type("What's it for?", title)
      tab.click("Rename")
      expect tab.texts(css("dialog h2")) == [title] and tab.count(css(".form-error")) == 0
    }

    wait(15s)
    desk.click("Yes, cancel it")
    expect gym_day(ann, 5).has("Band")
    desk.click(cancel_button)
    desk.click("Yes, cancel it")
    expect not gym_day(ann, 5).has("Band") and desk.count(css("dialog")) == 0
  })
}

test "a rotating reservation is offered with its dates, and those that are taken"
    with scenarios, test_tabs {
  play(() => {
    office = open_school()
    reserve_once(office, gym_on(12, 2), "Picture day")
    tab = invited("Ann").0.open_tab("/")
    tab.click("Reserve Thu, Mar 4, period 2")
    tab.type("What's it for?", "2B PE")
    tab.click("Every Day 4")
    expect tab.has_text(css("dialog"), "4 lessons this year, from Thu, Mar 4.")
    expect tab.has_text(css("dialog"), "The room is already taken on Mar 12.")
    tab.click("Reserve every Day 4")
    tab.click("Next week")
    expect tab.texts(css(".held b")) == ["Picture day"] and tab.is_visible("Clash: 2B PE")
  })
}

test "the teacher in a clash is offered that day's free periods, and a colleague isn't"
    with scenarios, test_tabs {
  play(() => {
    Staffroom { ann, bo, .. } = after_the_snow()
    reserve_every(bo, gym_every(4, 1), "4A PE")
    reserve_once(ann, Place { ..gym_on(5, 3), room: :library }, "Story time")
    (tab, other) = (ann.open_tab("/"), bo.open_tab("/"))
    other.click("Clash: 2B PE")
    expect other.is_visible("Picture day (Bo) has the gym in period 2 that day.")
    expect other.count(css(".offers")) == 0

    tab.click("Clash: 2B PE")
    expect tab.texts(css(".offer b")) == ["Period 3", "Period 4"]
    expect tab.texts(css(".offer small")) == ["10:15–11:00", "You have Story time", "1:00–1:45"]
    expect tab.attribute("Move 2B PE on Fri, Mar 5 to period 3", "aria-description")
      == "You have Story time"
    tab.click("Move 2B PE on Fri, Mar 5 to period 4")
    expect tab.is_visible("Fri, Mar 5, period 4: 2B PE, Ann") and tab.count(css("dialog")) == 0
  })
}

test "a period that's taken while the form is open is refused, and the typing stays"
    with scenarios, test_tabs {
  play(() => {
    office = open_school()
    tab = invited("Ann").0.open_tab("/")
    tab.click("Reserve Wed, Mar 3, period 2")
    tab.type("What's it for?", "Play")
    reserve_once(office, gym_on(3, 2), "Assembly")
    wait(15s)
    tab.click("Reserve Mar 3")
    expect tab.is_visible("The gym is already taken in period 2 that day.")
    expect tab.value("What's it for?") == "Play"
  })
}

test "a reservation whose request or reply is lost is made once, with no refusal"
    with scenarios, test_tabs {
  play(() => {
    tab = open_school().open_tab("/")
    tab.click("Reserve Wed, Mar 3, period 2")
    tab.type("What's it for?", "Play")
    tab.set_network(each(:lost_request(1), :lost_reply(1), :repeat(5s)))
    tab.click("Reserve Mar 3")
    wait(45s)
    expect tab.texts(css(".held b")) == ["Play"] and tab.count(css("dialog")) == 0
  })
}

test "a colleague can't rename or cancel a dated reservation, but the secretary can cancel it"
    with scenarios, test_tabs {
  play(() => {
    Staffroom { office, ann, .. } = after_the_snow()
    tab = ann.open_tab("/")
    tab.click("Fri, Mar 5, period 2: Picture day, Bo")
    expect not tab.is_visible("Rename") and not tab.is_visible("Cancel this reservation")

    place = gym_on(5, 2)
    expect ann.send(Server.dated.rename(place, Edit.of("Picture day", "PE"))) fails e
      and e.kind is :forbidden
    expect cancel_once(ann, place) fails e and e.message == "That reservation belongs to Bo."
    cancel_once(office, place)
    expect becomes_true(
      15s,
      () => tab.is_visible("This reservation has been canceled, or given a new date."),
    )
    tab.click("Close")
    expect tab.is_visible("Fri, Mar 5, period 2: 2B PE, Ann")
  })
}

test "a screen that's left open overnight moves on to the new day" with scenarios, test_tabs {
  play(() => {
    office = open_school()
    wait(14h + 50m)
    tab = office.open_tab("/")
    expect tab.texts(css("h1")) == ["Today is Day 1"]
    wait(20m)
    expect tab.texts(css("h1")) == ["Today is Day 2"]
  })
}

test "a skipped lesson's period is offered for that date, but not for every cycle"
    with scenarios, test_tabs {
  play(() => {
    Staffroom { ann, bo, .. } = before_the_snow()
    move_lesson(ann, anns_lesson(4), :as_usual, none)
    tab = bo.open_tab("/")
    expect tab.texts(css(".absent")) == ["2B PE skipped"]
    tab.click("Reserve Thu, Mar 4, period 2")
    tab.click("Every Day 4")
    expect tab.is_visible("Ann already has this period every Day 4.")
  })
}

// ## A dialog, while the screen behind it moves on

test "after the browser's Back, a dialog still shows its visit or lesson, until that has gone"
    with scenarios, test_tabs {
  play(() => {
    Staffroom { office, ann, bo } = dance_on_friday()
    bo.send(Server.dated.reserve(march(5), :gym, [2, 3], "Author's visit"))
    (visit, lesson) = (bo.open_tab("/"), ann.open_tab("/"))
    for (tab, tile) in [(visit, "2: Author's visit, Bo"), (lesson, "1: 2B dance, Ann")] {
      tab.click("Next week")
      tab.click("Week")
      tab.click("Fri, Mar 5, period {tile}")
      tab.back()
      expect tab.has_text(css(".week-picker"), "Mar 8 – Mar 12")
    }

    expect visit.texts(css("dialog h2")) == ["Author's visit"]
      and visit.is_visible("Change the date")
    expect lesson.is_visible("It has the gym in period 1, as usual.")

    cancel_once(office, gym_on(5, 2))
    snow_day(office, 2)
    wait(15s)
    expect visit.is_visible("This reservation has been canceled, or given a new date.")
    expect lesson.is_visible("This lesson is no longer on Friday, March 5.")
  })
}

test "each dialog has its own words for what has gone, even if an event has its place"
    with scenarios, test_tabs {
  play(() => {
    Staffroom { office, ann, bo } = dance_on_friday()
    reserve_once(bo, gym_on(5, 2), "Author's visit")
    (visit, rotating, lesson) = (bo.open_tab("/"), ann.open_tab("/rotation"), ann.open_tab("/"))
    visit.click("Fri, Mar 5, period 2: Author's visit, Bo")
    rotating.click("Day 5, period 1: 2B dance, Ann")
    lesson.click("Fri, Mar 5, period 1: 2B dance, Ann")

    cancel_once(office, gym_on(5, 2))
    _ = book_event(office, "Picture day", days(5, 5))
    cancel_every(office, gym_every(5, 1))
    wait(15s)
    expect visit.is_visible("This reservation has been canceled, or given a new date.")
    expect rotating.is_visible("This reservation has been canceled.")
    expect lesson.is_visible("This lesson is no longer on Friday, March 5.")
    expect [visit, rotating, lesson].flat_map(tab => tab.texts(css("dialog h2")))
      == ["Reservation", "Reservation", "Lesson"]
  })
}

test "a half-filled form for a visit's date lasts through Friday's midnight"
    with scenarios, test_tabs {
  play(() => {
    Staffroom { office, bo, .. } = dance_on_friday()
    bo.send(Server.dated.reserve(march(5), :gym, [2, 3], "Author's visit"))
    snow_day(office, 5)
    wait_until("2027-03-05T23:58:00-06:00")
    tab = bo.open_tab("/")
    tab.click("Fri, Mar 5, period 2: Author's visit, Bo")
    tab.click("Change the date")
    tab.type("New date", "2027-03-09")
    wait(5m + 10s)
    expect tab.has_text(css(".week-picker"), "Mar 8 – Mar 12")
    expect tab.is_visible("New date") and tab.value("New date") == "2027-03-09"
    tab.click("Save the new date")
    expect gym_day(bo, 9) == ["", "Author's visit", "Author's visit", ""]
    expect gym_day(bo, 5) == ["", "", "", ""]
  })
}

// Each kind of dialog that can say that its subject has gone. It's opened from the screen that
// `link` leads to, and Back leads to another part of that screen, at `earlier`.
table Subject | earlier: Href            | link: Str  | opener: Str                                 | words: Str {
  visit       | "/?date=2027-03-08"      | "Week"     | "Fri, Mar 5, period 4: Poet, Bo"            | "Reserved by Bo"
  lesson      | "/?room=library"         | "Week"     | "Fri, Mar 5, period 1: 2B dance, Ann"       | "Reserved by Ann"
  event       | "/?room=library"         | "Week"     | "Fri, Mar 5, period 2: Fair, School office" | "Booked by School office"
  rotating    | "/rotation?room=library" | "Rotation" | "Day 5, period 1: 2B dance, Ann"            | "Reserved by Ann"
  clash       | "/clashes?q=PE"          | "Clashes"  | "Settle 2B PE, Fri, Mar 5, Gym, period 2"   | "Fair (School office) has the gym"
}

// Returns the secretary of a school whose March 5 has each of those.
fn crowded_friday() -> scenarios.TestClient {
  Staffroom { office, ann, bo } = dance_on_friday()
  reserve_every(ann, gym_every(5, 2), "2B PE")
  reserve_once(bo, gym_on(5, 4), "Poet")
  _ = book_event(office, "Fair", days(5, 5, periods: [2]))
  office
}

test "until the server has answered, each dialog shows what its screen had"
    with scenarios, test_tabs {
  subject = each(Subject.visit, Subject.lesson, Subject.rotating, Subject.clash)
  play(() => {
    tab = crowded_friday().open_tab(subject.earlier)
    tab.click(css("nav a", text: subject.link))
    tab.set_network(:offline)
    tab.click(subject.opener)
    expect tab.has_text(css("dialog"), subject.words)
  })
}

// None of these cancels anything, but the calendar may take a lesson off March 5.
type Upset = back | midnight | shorter_day | calendar(CalendarStep)

fn upset_a_dialog(subject: Subject, upsets: [Upset]) {
  play(() => {
    office = crowded_friday()
    wait_until("2027-03-05T23:56:00-06:00")
    tab = office.open_tab(subject.earlier)
    tab.click(css("nav a", text: subject.link))
    tab.click(subject.opener)
    for i, upset in upsets {
      settings = office.send(Server.setup.current()) else panic("it's set up")
      _ = match upset {
        :back => if not upsets[..i].has(:back) { tab.back() }
        :midnight => wait(6m)
        :shorter_day => change_to(office, shortened(settings))
        :calendar(step) => take_step(office, step)
      } catch e {
        expect e.kind is :invalid
      }

      wait(15s)
      friday = office.send(Server.closures.year()).days.first_where(it => it.date == march(5))
      has_gone = subject is :lesson | :clash and friday?.kind != some(:school(5))
      expect tab.has_text(css("dialog"), subject.words) != has_gone
    }
  })
}

test "whatever happens behind a dialog, it only says that its subject has gone if it has" (
  subject: Subject,
  upsets: [Upset; 3],
) with scenarios, test_tabs {
  set_time_limit(5m)
  upset_a_dialog(subject, upsets)
}

// A quick run draws few cases, and the last two steps here leave March 5 out of every week.
test "each kind of dialog lasts through midnight, Back, a shorter day and a later year"
    with scenarios, test_tabs {
  set_time_limit(5m)
  upset_a_dialog(Subject.all[each(0..5)], [
    :midnight, :back, :shorter_day, :calendar(:start_on(15)),
  ])
}

// ## The reserve dialog, while the calendar changes

fn start_reserving(user: scenarios.TestClient) -> BrowserTab {
  tab = user.open_tab("/")
  tab.click("Reserve Fri, Mar 5, period 3")
  tab.click("Every Day 4")
  tab.type("What's it for?", "2B dance")
  tab
}

test "an open reserve dialog follows its date's number, and keeps what was typed"
    with scenarios, test_tabs {
  play(() => {
    Staffroom { office, ann, .. } = after_the_snow()
    tab = start_reserving(ann)
    snow_day(office, 3)
    wait(15s)
    expect tab.is_visible("Every Day 3") and not tab.is_visible("Every Day 4")
    expect tab.value("What's it for?") == "2B dance"
    tab.click("Reserve every Day 3")
    expect ann.send(Server.agenda.mine()).rotating.map(it => (it.slot, it.label.title))
      == [(gym_every(3, 3), "2B dance"), (gym_every(4, 2), "2B PE")]
  })
}

test "an open reserve dialog offers nothing while its date has no school"
    with scenarios, test_tabs {
  play(() => {
    Staffroom { office, ann, .. } = after_the_snow()
    tab = start_reserving(ann)
    snow_day(office, 5)
    wait(15s)
    expect tab.is_visible("There's no school that day.")
    expect tab.count(css("dialog form")) == 0 and tab.count(css("dialog .kinds")) == 0

    undo_snow_day(office, 5)
    wait(15s)
    expect tab.is_visible("Reserve every Day 4") and tab.value("What's it for?") == "2B dance"
  })
}

type CalendarStep = close(MarchDay) | start_on(MarchDay) | end_on(MarchDay) | cycle(CycleLength)

fn take_step(office: scenarios.TestClient, step: CalendarStep) {
  settings = office.send(Server.setup.current()) else panic("it's set up")
  match step {
    :close(day) => snow_day(office, day)
    :start_on(day) => change_to(office, Settings { ..settings, first_day: march(day) })
    :end_on(day) => change_to(office, Settings { ..settings, last_day: march(day) })
    :cycle(cycle_length) => change_to(office, Settings { ..settings, cycle_length })
  }
}

test "however the calendar changes, an open reserve dialog says what its date is now" (
  steps: [CalendarStep; 4],
) with scenarios, test_tabs {
  set_time_limit(5m)
  play(() => {
    office = open_school()
    tab = office.open_tab("/?date=2027-03-17")
    tab.click("Reserve Wed, Mar 17, period 3")
    tab.type("What's it for?", "Play")
    for step in steps {
      // A step that makes no sense, such as closing a Saturday, is refused.
      _ = take_step(office, step) catch e { expect e.kind is :invalid }
      wait(15s)
      day = office.send(Server.closures.year()).days.first_where(it => it.date == march(17))
      if day?.kind is some(:school(number)) {
        expect tab.texts(css(".kinds button")) == ["This date only", "Every Day {number}"]
        expect tab.value("What's it for?") == "Play"
      } else {
        expect tab.is_visible("There's no school that day.") and tab.count(css("dialog form")) == 0
      }
    }
  })
}

test "on a phone, what's out of view doesn't stretch the week's rows" with scenarios, test_tabs {
  play(() => {
    Staffroom { office, bo, .. } = before_the_snow()
    tab = office.open_tab("/")
    tab.resize(390, 800)
    heights = tab.bounding_boxes(css(".today > *")).map(box => box.height)

    // Friday gets a clash and a long title, and Thursday a long reason.
    reserve_once(bo, gym_on(5, 4), "A visit from the author of several very long picture books")
    _ = office.send(
      Server.closures.close(march(4), none, "Parent and teacher conferences, all day")
    )
    expect becomes_true(15s, () => tab.count(css(".absent")) == 1)
    expect tab.bounding_boxes(css(".today > *")).map(box => box.height) == heights
    expect heights.size == 5 and not tab.overflows_horizontally(css("html"))
  })
}
