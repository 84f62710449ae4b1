// What the server saves, and the rules that every change has to follow. Rows are held in memory,
// and each change is synced to a log on disk before the reply is sent.
import time { Date }
import server/members
import server/private_rows { Private }
import server/saved_state
import server/store
import ../share/terms { LessonId, MoveId, Period, Place, PlaceId, SlotId, Title }
import ./book
import ./roles { Role }
import ./school { School }

// A form shows the message that follows the `where`.
pub type UserName = Text
  where not it.is_blank() and it.char_count() <= 100, "Enter a name of up to 100 characters."

// It has a lesson on each date from `since` on that has its slot's number.
pub data Rotating { holder_id: Text, title: Title, since: Date }

pub data Dated { holder_id: Text, title: Title }

// A change to one lesson. It's skipped if `to` is none.
pub data Move { to: Period? }

pub data CalendarChange { summary: Text, new_clashes: List<LessonId> }

pub data Notice { sent_on: Date, heading: Text, lines: List<Text> }

pub type State {
  // By user id. Show these to others, and not email addresses.
  pub names: store.Table<Text, UserName> = store.Table(),
  pub school: School? = none,  // This is none until the secretary has set it up.
  pub latest_change: CalendarChange? = none,
  pub rotating: store.Table<SlotId, Rotating> = store.Table(),
  pub dated: store.Table<PlaceId, Dated> = store.Table(),
  pub moves: store.Table<MoveId, Move> = store.Table(),
  pub notices: store.Table<(Text, Text), Private<Notice>> = store.Table(),  // by user and id
}

pub State is store.Tables

pub fn State.drop_moves(edit self, is_stale: fn(MoveId) -> Bool) {
  for id in @moves.all().keys() {
    invariant every other: MoveId {
      @moves.row(other) == (old @moves).row(other)
        or (is_stale(other) and @moves.row(other) is none)
    }

    if is_stale(id) { @moves.remove(id) }
  }
}

pub const database = saved_state.Database<State>.new()

// Users sign in with an email address that they've shown is theirs. Their session is in a cookie.
pub const store_options: saved_state.Options = saved_state.Options {
  members: members.Options {
    token_transport: :cookie,
    names: :confirmed_emails,
    top_role: Role.secretary.rank(),  // so that a secretary who leaves can be removed by another
  },
}

pub State is saved_state.Stored {
  keeps_members = true
  keeps_jobs = true
  staff_role = Role.secretary.rank()

  // This runs after every change. If a rule is broken, nothing is saved.
  fn rules(before: State, after: State, edit tx: saved_state.Tx) {
    State { names, school, latest_change, rotating, dated, moves, notices } = after
    is_secretary = roles.is_secretary(tx.role)

    only_own_name = names.all_changes(before.names, (member_id, _, _) => member_id == tx.user_id)
    tx.guard_rule("only a secretary sets someone else's name", only_own_name or is_secretary)

    kept_school = tx.keeps_rule(
      "only a secretary changes the calendar or the periods",
      is_secretary or (school == before.school and latest_change == before.latest_change),
    )
    proved require kept_school

    only_own_rotating = rotating.all_changes(before.rotating, (_, old_row, new_row) => {
      may_change(tx, old_row?.holder_id, new_row?.holder_id)
    })

    kept_own_rotating = tx.keeps_rule("a rotating reservation is its holder's", only_own_rotating)
    proved require kept_own_rotating

    only_own_dated = dated.all_changes(before.dated, (_, old_row, new_row) => {
      may_change(tx, old_row?.holder_id, new_row?.holder_id)
    })

    kept_own_dated = tx.keeps_rule("a dated reservation is its holder's", only_own_dated)
    proved require kept_own_dated

    // A dated reservation's key is its date, room and period, so to move it is to change a row.
    is_untouched = dated.all_changes(before.dated, (_, _, _) => false)
    kept_dates = tx.keeps_rule(
      "dated reservations never move with the cycle",
      school == before.school or is_untouched,
    )
    proved require kept_dates

    takes_free_period = dated.all_changes(before.dated, (id, old_row, _) => {
      old_row is not none or (Place.with_id(id) is some(place) and book.is_free(before, place))
    })

    kept_free_period =
      tx.keeps_rule("a dated reservation only takes a free period", takes_free_period)
    proved require kept_free_period

    // A secretary's change can drop a move, by taking away its lesson.
    only_own_lessons = moves.all_changes(before.moves, (id, _, move) => {
      (_, cycle_day, room, period) = id
      before.rotating.get((cycle_day, room, period))?.holder_id == tx.user_id
        or (move is none and is_secretary)
    })

    kept_own_lessons = tx.keeps_rule("only its teacher moves a lesson", only_own_lessons)
    proved require kept_own_lessons

    moves_to_free_period = moves.all_changes(before.moves, (id, _, move) => {
      (date, _, room, _) = id
      period = move?.to else return true
      Place.with_id((date, room, period)) is some(place) and book.is_free(before, place)
    })

    kept_free_moves = tx.keeps_rule("a lesson only moves to a free period", moves_to_free_period)
    proved require kept_free_moves

    only_own_notices = notices.all_changes(before.notices, ((user_id, _), old_row, new_row) => {
      if old_row is none {
        is_secretary and new_row?.owner == user_id
      } else {
        user_id == tx.user_id and new_row is none
      }
    })

    tx.guard_rule(
      "only a secretary sends a notice, and only its reader dismisses it",
      only_own_notices,
    )
  }
}

// A reservation is made and edited only by its holder, and canceled by them or a secretary.
fn may_change(tx: saved_state.Tx, old_holder: Text?, new_holder: Text?) -> Bool {
  was_own = old_holder is none or old_holder == tx.user_id
  if new_holder is none {
    was_own or roles.is_secretary(tx.role)
  } else {
    was_own and new_holder == tx.user_id
  }
}
