// What people see in a scene, in a form that a test can compare.
import test_tabs { BrowserTab, css }
import server/scenarios { Checkpoint, TestClient }
import ../../share/terms { Place, Slot }
import ../agenda
import ../clashes
import ../dated
import ../event_list
import ../notices
import ../rotation
import ../week
import ./sample { march }

// The title of what has the gym in each period of this day of March, or "" where it's free.
pub fn gym_day(user: TestClient, day: Int) -> List<Text> {
  week = user.send(Server.week.around(:gym, march(day)))
  week.columns[march(day).weekday() - 1].cells.map(
    cell => cell.dated?.title else cell.lesson?.label.title else ""
  )
}

pub fn reservation_in(user: TestClient, slot: Slot) -> rotation.Reservation {
  columns = user.send(Server.rotation.board(slot.room)).columns
  rotation.Reservation {
    slot,
    label: columns[slot.cycle_day - 1].cells[slot.period - 1].label else panic("it's free"),
  }
}

pub fn reservation_at(user: TestClient, place: Place) -> dated.Reservation {
  columns = user.send(Server.week.around(place.room, place.date)).columns
  label = columns[place.date.weekday() - 1].cells[place.period - 1].dated else panic("it's free")
  dated.Reservation { place, label }
}

pub fn listed_events(user: TestClient) -> List<Text> {
  user.send(Server.event_list.coming())
    .map(it => "{it.plan.title}: {it.outlook.name}, {it.unsettled} unsettled, {it.stuck} stuck")
}

// ## Clashes

// Each of a teacher's clashes, with the periods that it offers. Their own list and everyone's have
// to agree on those.
pub fn own_clashes(teacher: TestClient) -> List<Text> {
  own = teacher.send(Server.agenda.mine()).clashes
  everyones = teacher.send(Server.clashes.report()).clashes.map(clash => clash.lesson)
  expect own == everyones.filter(lesson => lesson.label.is_mine and lesson.standing is :clash)
  own.map(lesson => {
    offers = lesson.offers.map(offer => "{offer.period}").join(" ")
    "{lesson.label.title} on {lesson.id.date.day}: [{offers}]"
  })
}

// The title of each lesson in the list of clashes, and whether it's marked new.
pub fn marks(user: TestClient) -> List<(Text, Bool)> {
  user.send(Server.clashes.report()).clashes.map(it => (it.lesson.label.title, it.is_new))
}

// What a preview says would happen.
pub fn consequences(tab: BrowserTab) -> List<Text> { tab.texts(css(".consequences li")) }

// ## Notices and mail

// The heading and then the lines of each of someone's notices, newest first.
pub fn notices_of(user: TestClient) -> List<List<Text>> {
  user.send(Server.notices.mine()).map(notice => [notice.heading] + notice.lines)
}

// Just their lines, in one list.
pub fn notice_lines(user: TestClient) -> List<Text> { notices_of(user).flat_map(it => it[1..]) }

// The first line of each mail to them. A restart may send one twice running, which counts once.
pub fn mailed(since: Checkpoint, name: Str) -> List<Text> {
  var lines = List<Text>()
  for sent in since.outgoing_calls("MAIL {name}@example.com") {
    line = Text(sent.body.lines()[0])
    if lines.last() != line { lines.push(line) }
  }

  lines
}
