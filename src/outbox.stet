// Sends notices, each of which is saved for its reader and mailed to them.
import server/backend { Tx }
import server/private_rows { Private }
import ../share/terms { LessonId }
import ./access
import ./book_rules
import ./lesson_wording
import ./notice_mail
import ./state { Notice, State }

// Just these people have one more notice each, and no other notice is touched.
pub spec fn tells_just(before: State, after: State, is_told: fn(Text) -> Bool) -> Bool {
  counts_match = every user_id: Text {
    after.notices.count_in(:under(user_id))
      == before.notices.count_in(:under(user_id)) + if is_told(user_id) { 1 } else { 0 }
  }

  counts_match and every key: (Text, Text) {
    identical(after.notices.row(key), before.notices.row(key))
      or (before.notices.row(key) is none
        and after.notices.row(key)?.owner == key.0
        and is_told(key.0))
  }
}

// Nobody gets two notices, and whoever did it gets none.
pub spec fn tells_only_others_once(before: State, after: State, doer_id: Text) -> Bool {
  tells_just(
    before,
    after,
    user_id => user_id != doer_id and book_rules.is_told(before, after, user_id),
  )
}

pub fn send(edit db: State, edit tx: Tx, to: Text, heading: Text, lines: List<Text>) {
  claim if (old db).school is not none { succeeds }
  claim if succeeds { tells_just(old db, db, user_id => user_id == to) }

  sent_on = access.school(db).local_time(tx.now).date
  notice = Notice { sent_on, heading, lines }
  notice_mail.enqueue(edit db, edit tx, to, notice)
  db.notices.insert((to, tx.new_id()), Private(to, notice))
}

// Sends each person their own lines, by their id.
pub fn send_each(
  edit db: State,
  edit tx: Tx,
  heading: Text,
  news: Map<Text, List<Text>>,
) {
  claim if (old db).school is not none { succeeds }
  claim if succeeds { tells_just(old db, db, user_id => news.has(user_id)) }

  for holder_id, lines in news {
    invariant tells_just(old db, db, user_id => news.has(user_id) and not _rest.has(user_id))

    send(edit db, edit tx, holder_id, heading, lines)
  }
}

// Adds a line about each of these lessons to its teacher's.
pub fn about_each(
  edit lines: Map<Text, List<Text>>,
  db: State,
  ids: [LessonId],
  news: fn(LessonId) -> Text,
) {
  claim every user_id: Text {
    lines.has(user_id) == ((old lines).has(user_id) or teaches_any(db, user_id, ids))
  }

  for done, id in ids {
    invariant every user_id: Text {
      lines.has(user_id) == ((old lines).has(user_id) or teaches_any(db, user_id, ids[..done]))
    }

    about_lesson(edit lines, db, id, news(id))
  }
}

pub spec fn teaches_any(db: State, user_id: Text, ids: [LessonId]) -> Bool {
  any id in ids { db.rotating.row(id.slot.id())?.holder_id == user_id }
}

pub fn about_lesson(
  edit lines: Map<Text, List<Text>>,
  db: State,
  id: LessonId,
  news: Str,
) {
  saved = db.rotating.get(id.slot.id()) else panic("a lesson has a reservation")
  lines.get_or_insert(saved.holder_id, []).push("{lesson_wording.lesson_name(saved, id)} {news}")
}
