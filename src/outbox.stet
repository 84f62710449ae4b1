// Every notice is put together here, as part of one change's `News`, and is then saved and mailed.
import server/backend { Tx }
import server/private_rows { Private }
import ../share/terms { LessonId }
import ./access
import ./book_rules
import ./lesson_wording
import ./notice_mail
import ./state { Notice, State }

// All that one change has to tell. Each person's lines go out together, as one notice.
pub type News {
  heading: Text,
  lines: Map<Text, List<Text>> = Map(),   // by their reader's id
  own_headings: Map<Text, Text> = Map(),  // for the readers who don't get `heading`
}

pub fn News.new(heading: Text) -> News { News { heading } }

pub fn News.is_for(self, user_id: Text) -> Bool { @lines.has(user_id) }

pub fn News.add(edit self, reader_id: Text, line: Text) {
  @lines.get_or_insert(reader_id, []).push(line)
}

pub fn News.set_own_heading(edit self, reader_id: Text, heading: Text) {
  @own_headings[reader_id] = heading
}

// Adds a line about each of these lessons for its teacher. The lesson's name comes before `words`.
pub fn News.about_each(edit self, db: State, ids: [LessonId], words: fn(LessonId) -> Text) {
  claim every user_id: Text {
    @is_for(user_id) == ((old self).is_for(user_id) or teaches_any(db, user_id, ids))
  }

  claim every id in ids {
    db.rotating.row(id.slot.id()) is some(saved) and @is_for(saved.holder_id)
  }

  for done, id in ids {
    invariant every earlier in ids[..done] { db.rotating.row(earlier.slot.id()) is not none }
    invariant every user_id: Text {
      @is_for(user_id) == ((old self).is_for(user_id) or teaches_any(db, user_id, ids[..done]))
    }

    lesson = db.rotating.get(id.slot.id()) else panic("a lesson has a reservation")
    @add(lesson.holder_id, "{lesson_wording.name(lesson, id)} {words(id)}")
  }
}

// Nobody is told of their own act, so this leaves out whoever is making the change.
pub fn send_to_others(edit db: State, edit tx: Tx, news: News) {
  doer_id = copy tx.user_id
  send(edit db, edit tx, news, left_out: doer_id)
}

// Only a change to the calendar is told to whoever made it too.
pub fn send_to_all(edit db: State, edit tx: Tx, news: News) { send(edit db, edit tx, news) }

fn send(edit db: State, edit tx: Tx, news: News, left_out: Text? = none) {
  claim if (old db).school is not none { succeeds }
  claim if succeeds {
    tells_just(old db, db, user_id => left_out != user_id and news.is_for(user_id))
  }

  for reader_id, lines in news.lines {
    invariant tells_just(
      old db,
      db,
      user_id => left_out != user_id and news.is_for(user_id) and not _rest.has(user_id),
    )

    if left_out == reader_id { continue }
    heading = news.own_headings.get(reader_id) else news.heading
    send_one(edit db, edit tx, reader_id, heading, lines)
  }
}

fn send_one(edit db: State, edit tx: Tx, to: Text, heading: Text, lines: List<Text>) {
  claim if (old db).school is not none { succeeds }
  claim if succeeds { tells_just(old db, db, user_id => user_id == to) }

  sent_on = access.school(db).local_time(tx.now).date
  notice = Notice { sent_on, heading, lines }
  notice_mail.enqueue(edit db, edit tx, to, notice)
  db.notices.insert((to, tx.new_id()), Private(to, notice))
}

// ## What's proved

// Just these people have one more notice each, and no other notice is touched.
pub spec fn tells_just(before: State, after: State, is_told: fn(Text) -> Bool) -> Bool {
  counts_match = every user_id: Text {
    after.notices.count_in(:under(user_id))
      == before.notices.count_in(:under(user_id)) + if is_told(user_id) { 1 } else { 0 }
  }

  counts_match and every key: (Text, Text) {
    identical(after.notices.row(key), before.notices.row(key))
      or (before.notices.row(key) is none
        and after.notices.row(key)?.owner == key.0
        and is_told(key.0))
  }
}

// Nobody gets two notices, and whoever did it gets none.
pub spec fn tells_only_others_once(before: State, after: State, doer_id: Text) -> Bool {
  tells_just(
    before,
    after,
    user_id => user_id != doer_id and book_rules.is_told(before, after, user_id),
  )
}

pub spec fn teaches_any(db: State, user_id: Text, ids: [LessonId]) -> Bool {
  any id in ids { db.rotating.row(id.slot.id())?.holder_id == user_id }
}
