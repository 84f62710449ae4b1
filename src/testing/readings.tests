// What people see in a scene, in a form that a test can compare.
import server/scenarios { Checkpoint, TestClient }
import ../../share/terms { Place, Slot }
import ../agenda
import ../clashes
import ../dated
import ../event_list
import ../notices
import ../rotation
import ../week
import ./sample { march }

// The title of what has the gym in each period of this day of March, or "" where it's free.
pub fn gym_day(user: TestClient, day: Int) -> List<Text> {
  week = user.send(Server.week.around(:gym, march(day)))
  week.columns[march(day).weekday() - 1].cells.map(
    cell => cell.dated?.title else cell.lesson?.label.title else ""
  )
}

pub fn reservation_in(user: TestClient, slot: Slot) -> rotation.Reservation {
  columns = user.send(Server.rotation.board(slot.room)).columns
  rotation.Reservation {
    slot,
    label: columns[slot.cycle_day - 1].cells[slot.period - 1].label else panic("it's free"),
  }
}

pub fn reservation_at(user: TestClient, place: Place) -> dated.Reservation {
  columns = user.send(Server.week.around(place.room, place.date)).columns
  label = columns[place.date.weekday() - 1].cells[place.period - 1].dated else panic("it's free")
  dated.Reservation { place, label }
}

pub fn listed_events(user: TestClient) -> List<Text> {
  user.send(Server.event_list.coming())
    .map(it => "{it.plan.title}: {it.outlook.name}, {it.unsettled} unsettled, {it.stuck} stuck")
}

// ## Clashes

// Each of a teacher's clashes, with the periods that it offers.
pub fn own_clashes(teacher: TestClient) -> List<Text> {
  teacher.send(Server.agenda.mine()).clashes.map(lesson => {
    offers = lesson.offers.map(offer => "{offer.period}").join(" ")
    "{lesson.label.title} on {lesson.id.date.day}: [{offers}]"
  })
}

// Whether each lesson in the list of clashes is marked new.
pub fn marks(user: TestClient) -> List<Bool> {
  user.send(Server.clashes.report()).clashes.map(clash => clash.is_new)
}

// ## Notices and mail

// The heading and the lines of each of someone's notices, newest first.
pub fn letters(user: TestClient) -> List<List<Text>> {
  user.send(Server.notices.mine()).map(notice => [notice.heading] + notice.lines)
}

// The lines of all of someone's notices, newest first.
pub fn told(user: TestClient) -> List<Text> {
  user.send(Server.notices.mine()).flat_map(it => it.lines)
}

// The first line of each mail to them. A restart may send one twice running, which counts once.
pub fn mailed(since: Checkpoint, name: Str) -> List<Text> {
  var lines = List<Text>()
  for sent in since.outgoing_calls("MAIL {name}@example.com") {
    line = Text(sent.body.lines()[0])
    if lines.last() != line { lines.push(line) }
  }

  lines
}
