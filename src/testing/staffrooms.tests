// The schools that scenes start from. Each has its secretary, and most have two teachers.
import server/scenarios { TestClient }
import ../dated
import ../setup { Settings }
import ./accounts { invited, signed_in }
import ./acts { reserve_every, reserve_once, snow_day }
import ./sample { chicago, gym_every, gym_on, march, sample_settings }

// Sets up the sample school, and returns its secretary.
pub fn open_school(zone: Str = "UTC") -> TestClient {
  office = signed_in("office")
  office.send(Server.setup.start(Settings { ..sample_settings(), zone: Text(zone) }))
  office
}

pub data Staffroom { office: TestClient, ann: TestClient, bo: TestClient }

// The book is empty.
fn staffroom(zone: Str) -> Staffroom {
  Staffroom { office: open_school(zone: zone), ann: invited("Ann").0, bo: invited("Bo").0 }
}

// Ann has the gym in period 2 of Day 4, which is March 4. Bo has it in that period on March 5.
pub fn before_the_snow(zone: Str = "UTC") -> Staffroom {
  people = staffroom(zone)
  reserve_every(people.ann, gym_every(4, 2), "2B PE")
  reserve_once(people.bo, gym_on(5, 2), "Picture day")
  people
}

// A snow day on March 2 has put Ann's lesson on March 5, where it clashes with Bo's picture day.
pub fn after_the_snow() -> Staffroom {
  people = before_the_snow()
  snow_day(people.office, 2)
  people
}

// It's before school on March 1. In the gym, Ann has period 2 of Day 4, which is March 4, and
// period 1 of Day 5. Bo has period 3 of Day 4, and period 4 of March 9.
pub fn busy_gym() -> Staffroom {
  people = staffroom(chicago)
  reserve_every(people.ann, gym_every(4, 2), "2B PE")
  reserve_every(people.ann, gym_every(5, 1), "2B dance")
  reserve_every(people.bo, gym_every(4, 3), "4A PE")
  reserve_once(people.bo, gym_on(9, 4), "Rehearsal")
  people
}

// It's before school on March 1. In the gym, Ann has period 1 of Day 5, which is March 5.
pub fn dance_on_friday() -> Staffroom {
  people = staffroom(chicago)
  reserve_every(people.ann, gym_every(5, 1), "2B dance")
  people
}

pub const author = "Author's visit"

// It's before school on March 1. In the gym, Ann has period 2 of Day 4, which is March 4, and Bo's
// visit has periods 2 and 3 of March 5.
pub fn author_expected() -> Staffroom {
  people = staffroom(chicago)
  reserve_every(people.ann, gym_every(4, 2), "2B PE")
  people.bo.send(Server.dated.reserve(march(5), :gym, [2, 3], author))
  people
}
