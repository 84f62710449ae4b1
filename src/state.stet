// What the server saves, and the rules that every change has to follow. Rows are held in memory,
// and each change is synced to a log on disk before the reply is sent.
import time { Date }
import server/members
import server/private_rows { Private }
import server/saved_state
import server/store
import ../share/terms { LessonId, MoveId, Period, PlaceId, Plan, SlotId, Title }
import ./book { RoomDay }
import ./book_rules
import ./roles { Role }
import ./school { School }

// A form shows the message that follows the `where`.
pub type UserName = Text
  where not it.is_blank() and it.char_count() <= 100, "Enter a name of up to 100 characters."

// It has a lesson on each date from `since` on that has its slot's number.
pub data Rotating { holder_id: Text, title: Title, since: Date }

// Each of an event's periods is one of these too, so nothing can share it. Those that have ended
// stay when the event is changed or canceled.
pub data Dated { holder_id: Text, title: Title, event_id: Text? = none }

// `holder_id` is whoever booked it.
pub data Event { holder_id: Text, plan: Plan }

// A change to one lesson. It's skipped if `to` is none. Its key has the number that its date had,
// so it's set aside just by the date's getting another, and comes back with that number.
pub data Move { to: Period? }

pub data CalendarChange { summary: Text, new_clashes: List<LessonId> }

pub data Notice { sent_on: Date, heading: Text, lines: List<Text> }

pub type State {
  // By user id. Show these to others, and not email addresses.
  pub names: store.Table<Text, UserName> = store.Table(),
  pub school: School? = none,  // This is none until the secretary has set it up.
  pub latest_change: CalendarChange? = none,
  pub rotating: store.Table<SlotId, Rotating> = store.Table(),
  pub dated: store.Table<PlaceId, Dated> = store.Table(),
  pub events: store.Table<Text, Event> = store.Table(),  // by id
  pub moves: store.Table<MoveId, Move> = store.Table(),
  pub notices: store.Table<(Text, Text), Private<Notice>> = store.Table(),  // by user and id
  pub letter_counts: store.Table<Text, Int> = store.Table(),  // by user id, to keep mail in order
}

pub State is store.Tables

pub fn State.drop_moves(edit self, is_stale: fn(MoveId) -> Bool) {
  ids = @moves.all().keys()
  for done, id in ids {
    invariant every other: MoveId {
      is_dropped = ids[..done].has(other) and is_stale(other)
      @moves.row(other) == if is_dropped { none } else { (old @moves).row(other) }
    }

    if is_stale(id) { @moves.remove(id) }
  }
}

// A clash that has ended isn't listed, so its mark does no harm until something takes its slot or
// its period. Call this before that, or the mark would be inherited.
pub fn State.unmark_ended_clashes(edit self) {
  claim identical(self, State { ..old self, latest_change: (old self).without_ended_marks() })

  @latest_change = @without_ended_marks()
}

// A clash that was settled keeps its mark, which mustn't pass to one that an event then causes.
pub fn State.unmark_lessons_put_out(edit self, before: State) {
  claim identical(self, State { ..old self, latest_change: @latest_change })
  claim every id: LessonId {
    (@latest_change is some(kept) and kept.new_clashes.has(id))
      == (old @latest_change is some(was)
        and was.new_clashes.has(id)
        and not is_put_out(before, old self, id))
  }

  change = @latest_change else return
  @latest_change = CalendarChange {
    ..change,
    new_clashes: change.new_clashes.filter(id => not is_put_out(before, self, id)),
  }
}

// A marked lesson is always on its date, so this needn't ask.
fn is_put_out(before: State, after: State, id: LessonId) -> Bool {
  claim if book_rules.stays_on_its_date(before, after, id) {
    result == book_rules.loses_its_room(before, after, id)
  }

  book.has_a_period(before, id)
    and book.standing(after, RoomDay.of_lesson(id), id.slot.period) == some(:clash)
}

pub fn State.without_ended_marks(self) -> CalendarChange? {
  claim every id: LessonId {
    (result is some(kept) and kept.new_clashes.has(id)) == book_rules.is_marked_clash(self, id)
  }

  change = try @latest_change
  CalendarChange {
    ..change,
    new_clashes: change.new_clashes.filter(id => book.has_rival(self, id)),
  }
}

pub const database = saved_state.Database<State>.new()

// Users sign in with an email address that they've shown is theirs. Their session is in a cookie.
pub const store_options: saved_state.Options = saved_state.Options {
  members: members.Options {
    token_transport: :cookie,
    names: :confirmed_emails,
    top_role: Role.secretary.rank(),  // so that a secretary who leaves can be removed by another
  },
}

pub State is saved_state.Stored {
  keeps_members = true
  keeps_jobs = true
  staff_role = Role.secretary.rank()

  // This runs after every change. If a rule is broken, nothing is saved.
  fn rules(before: State, after: State, edit tx: saved_state.Tx) {
    // A new table won't compile until it's listed here. The others' rules are in book_rules.stet.
    State {
      names,
      school: _,
      latest_change: _,
      rotating: _,
      dated: _,
      events: _,
      moves: _,
      notices: _,
      letter_counts: _,
    } = after

    only_own_name = names.all_changes(before.names, (member_id, _, _) => member_id == tx.user_id)
    tx.guard_rule(
      "only a secretary sets someone else's name",
      only_own_name or roles.is_secretary(tx.role),
    )

    kept_school = tx.keeps_rule(
      "only a secretary changes the calendar or the periods",
      book_rules.only_secretary_changes_school(before, after, tx),
    )
    proved require kept_school

    kept_reservations = tx.keeps_rule(
      "closures and settings alter no reservation, but new times may change an event's periods",
      book_rules.school_change_leaves_reservations(before, after),
    )
    proved require kept_reservations

    kept_moves = tx.keeps_rule(
      "closures and settings only drop a move that can't come back",
      book_rules.school_change_leaves_moves(before, after),
    )
    proved require kept_moves

    kept_own_rotating = tx.keeps_rule(
      "a rotating reservation is its holder's",
      book_rules.only_own_rotating(before, after, tx),
    )
    proved require kept_own_rotating

    kept_own_dated = tx.keeps_rule(
      "a dated reservation is its holder's",
      book_rules.only_own_dated(before, after, tx),
    )
    proved require kept_own_dated

    kept_events = tx.keeps_rule(
      "only a secretary books, changes or cancels an event",
      book_rules.only_secretary_changes_events(before, after, tx),
    )
    proved require kept_events

    kept_holders = tx.keeps_rule(
      "an event stays with whoever booked it, who is told if someone else changes it",
      book_rules.events_keep_their_holders(before, after, tx),
    )
    proved require kept_holders

    kept_apart = tx.keeps_rule(
      "only new times pass a period between events, and none passes to or from a dated reservation",
      book_rules.events_keep_apart(before, after),
    )
    proved require kept_apart

    kept_own_lessons = tx.keeps_rule(
      "only its teacher moves a lesson, or a secretary who tells them",
      book_rules.only_own_lessons(before, after, tx),
    )
    proved require kept_own_lessons

    kept_free_dated = tx.keeps_rule(
      "a dated reservation only takes a free period",
      book_rules.dated_takes_free_period(before, after),
    )
    proved require kept_free_dated

    kept_free_moves = tx.keeps_rule(
      "a lesson only moves to a free period",
      book_rules.move_takes_free_period(before, after),
    )
    proved require kept_free_moves

    kept_own_notices = tx.keeps_rule(
      "a notice is for its reader alone, and only they dismiss it",
      book_rules.only_own_notices(before, after, tx),
    )
    proved require kept_own_notices

    kept_quiet = tx.keeps_rule(
      "nobody is told of their own act, unless it changes the calendar",
      book_rules.nobody_is_told_of_own_act(before, after, tx),
    )
    proved require kept_quiet

    has_cause = book_rules.teachers_only_tell_of_ended_clashes(before, after, tx)
    tx.guard_rule("a teacher only sends a notice to someone whose clash they've ended", has_cause)

    // These are proved of every change, and never run.
    if not tx.skips_proof {
      // No change can trip the guards in `invariants`.
      proved require if book_rules.is_sound(before) { book_rules.is_sound(after) }

      proved require if book_rules.is_sound(before) { has_cause }

      proved require if book_rules.is_sound(before) {
        book_rules.spares_other_lessons(before, after, tx.user_id)
      }

      // A proof can only read the school's clock if the change did, as any that settles a clash
      // must.
      proved require if book_rules.is_sound(before)
          and after.school is some(school)
          and book_rules.settles_a_clash(before, after) {
        book_rules.settles_no_clash_too_late(before, after, school.local_time(tx.now))
      }

      proved require if book_rules.is_sound(before)
          and after.school is some(school)
          and book_rules.settles_a_clash(before, after) {
        book_rules.tells_of_ended_clashes(before, after, tx.user_id, school.local_time(tx.now).date)
      }

      proved require if book_rules.is_sound(before) {
        book_rules.tells_of_lost_rooms(before, after, tx.user_id)
      }

      proved require if after.school is some(school)
          and (any id: PlaceId { book_rules.changes_hands(before, after, id) }) {
        book_rules.events_spare_the_past(before, after, school.local_time(tx.now))
      }

      // Only new times or a change to an event could leave one with the wrong periods.
      proved require if after.school is some(school) and book_rules.has_new_times(before, after) {
        book_rules.events_have_their_periods(after, school.local_time(tx.now))
      }

      proved require if after.school is some(school)
          and book_rules.touches_an_event(before, after) {
        local = school.local_time(tx.now)
        not book_rules.events_have_their_periods(before, local)
          or book_rules.events_have_their_periods(after, local)
      }

      proved require if after.school?.calendar == before.school?.calendar {
        book_rules.makes_no_marked_clash(before, after)
      }

      // Whichever route changes the calendar, just the clashes that it causes are marked new, and
      // each one's teacher gets a notice.
      proved require if book_rules.is_sound(before)
          and before.school is some(was)
          and after.school is some(school)
          and school.calendar != was.calendar {
        today = school.local_time(tx.now).date
        book_rules.marks_the_new_clashes(before, after, today)
          and book_rules.tells_their_teachers(before, after, today)
      }
    }
  }

  // This runs after every change too, and on all the rows when another build has saved them.
  fn invariants(before: State, after: State, edit checks: saved_state.Checks) {
    checks.guard_rule(
      "every move belongs to a rotating reservation",
      book_rules.moves_have_reservations(before, after),
    )

    checks.guard_rule(
      "a move to a dated reservation's period is set aside",
      book_rules.moves_avoid_dated(before, after),
    )

    checks.guard_rule(
      "every rotating reservation has a day and a period that the school has",
      book_rules.slots_exist(before, after),
    )

    // So a proof may take any book that's being served to be sound.
    proved require if book_rules.is_sound(before) and checks.have_passed() {
      book_rules.is_sound(after)
    }
  }
}
