// Proves that the book's queries give away nothing about anyone's notices, even by a count or a
// refusal. Nothing calls this. Add each new query that takes the State, apart from `notices.mine`.
import time { Date }
import server/backend { Now, Staff, User }
import server/private_rows { Private }
import server/store
import ../share/terms { LessonId, Place, Room, Slot, Span }
import ./account
import ./agenda
import ./clashes
import ./closures { Closure }
import ./dated
import ./event_list
import ./lessons
import ./preview
import ./rotation
import ./setup
import ./state { Notice, State }
import ./visits
import ./week

pub type Notices = store.Table<(Text, Text), Private<Notice>>

// Asks the same thing before and after all the notices are replaced by any others.
fn is_same_reply<T: Owned, E: Owned>(
  edit db: State,
  others: Notices,
  ask: fn(State) -> T fails E,
) -> ProofOnly<Bool> {
  before = outcome(() => ask(db))
  db.notices = copy others
  db.letter_counts = store.Table()  // These say how many notices each person has had.
  after = outcome(() => ask(db))
  proof_only(identical(before, after))
}

type Outcome<T, E> = replied(T) | refused(E)

fn outcome<T, E>(ask: fn() -> T fails E) -> Outcome<T, E> {
  :replied(ask() catch failure { return :refused(failure) })
}

pub fn me_hides_notices(edit db: State, others: Notices, user: User) -> ProofOnly<Bool>
    fails nothing {
  claim result

  is_same_reply(edit db, others, it => account.me(user, it))
}

pub fn agenda_hides_notices(
  edit db: State,
  others: Notices,
  user: User,
  now: Now,
) -> ProofOnly<Bool> fails nothing {
  claim result

  is_same_reply(edit db, others, it => agenda.mine(user, it, now))
}

pub fn clash_count_hides_notices(
  edit db: State,
  others: Notices,
  user: User,
  now: Now,
) -> ProofOnly<Bool> fails nothing {
  claim result

  is_same_reply(edit db, others, it => agenda.clash_count(user, it, now))
}

pub fn report_hides_notices(
  edit db: State,
  others: Notices,
  user: User,
  now: Now,
) -> ProofOnly<Bool> fails nothing {
  claim result

  is_same_reply(edit db, others, it => clashes.report(user, it, now))
}

pub fn year_hides_notices(edit db: State, others: Notices, user: User, now: Now) -> ProofOnly<Bool>
    fails nothing {
  claim result

  is_same_reply(edit db, others, it => closures.year(user, it, now))
}

pub fn board_hides_notices(
  edit db: State,
  others: Notices,
  user: User,
  now: Now,
  room: Room,
) -> ProofOnly<Bool> fails nothing {
  claim result

  is_same_reply(edit db, others, it => rotation.board(user, it, now, room))
}

pub fn outlook_hides_notices(
  edit db: State,
  others: Notices,
  user: User,
  now: Now,
  slot: Slot,
) -> ProofOnly<Bool> fails nothing {
  claim result

  is_same_reply(edit db, others, it => rotation.outlook(user, it, now, slot))
}

pub fn week_hides_notices(
  edit db: State,
  others: Notices,
  user: User,
  now: Now,
  room: Room,
  date: Date?,
) -> ProofOnly<Bool> fails nothing {
  claim result

  is_same_reply(edit db, others, it => week.around(user, it, now, room, date))
}

pub fn dated_hides_notices(
  edit db: State,
  others: Notices,
  user: User,
  place: Place,
) -> ProofOnly<Bool> fails nothing {
  claim result

  is_same_reply(edit db, others, it => dated.at(user, it, place))
}

pub fn lesson_hides_notices(
  edit db: State,
  others: Notices,
  user: User,
  now: Now,
  id: LessonId,
) -> ProofOnly<Bool> fails nothing {
  claim result

  is_same_reply(edit db, others, it => lessons.one(user, it, now, id))
}

pub fn visit_hides_notices(
  edit db: State,
  others: Notices,
  user: User,
  place: Place,
) -> ProofOnly<Bool> fails nothing {
  claim result

  is_same_reply(edit db, others, it => visits.at(user, it, place))
}

pub fn offer_hides_notices(
  edit db: State,
  others: Notices,
  user: User,
  now: Now,
  place: Place,
  date: Date,
) -> ProofOnly<Bool> fails nothing {
  claim result

  is_same_reply(edit db, others, it => visits.offer(user, it, now, place, date))
}

pub fn events_hide_notices(edit db: State, others: Notices, user: User, now: Now) -> ProofOnly<Bool>
    fails nothing {
  claim result

  is_same_reply(edit db, others, it => event_list.coming(user, it, now))
}

pub fn event_hides_notices(
  edit db: State,
  others: Notices,
  user: User,
  now: Now,
  id: Text,
) -> ProofOnly<Bool> fails nothing {
  claim result

  is_same_reply(edit db, others, it => event_list.one(user, it, now, id))
}

pub fn settings_hides_notices(edit db: State, others: Notices, staff: Staff) -> ProofOnly<Bool>
    fails nothing {
  claim result

  is_same_reply(edit db, others, it => setup.current(staff, it))
}

pub fn closing_hides_notices(
  edit db: State,
  others: Notices,
  staff: Staff,
  now: Now,
  first: Date,
  last: Date,
) -> ProofOnly<Bool> fails nothing {
  claim result

  is_same_reply(edit db, others, it => preview.closing(staff, it, now, first, last))
}

pub fn reopening_hides_notices(
  edit db: State,
  others: Notices,
  staff: Staff,
  now: Now,
  closure: Closure,
) -> ProofOnly<Bool> fails nothing {
  claim result

  is_same_reply(edit db, others, it => preview.reopening(staff, it, now, closure))
}

pub fn event_preview_hides_notices(
  edit db: State,
  others: Notices,
  staff: Staff,
  now: Now,
  id: Text?,
  span: Span,
) -> ProofOnly<Bool> fails nothing {
  claim result

  is_same_reply(edit db, others, it => preview.event(staff, it, now, id, span))
}
