// Mails each notice too, since a teacher may not open the room book before their lesson.
import json { Json }
import logging
import smtp
import server/backend { Tx }
import server/jobs
import server/mail
import server/rules
import ./mail_settings { Mailer }
import ./state { database, Notice, State }

// The address is looked up at each try, so that someone who has been disabled gets nothing.
data Letter {
  user_id: Text,
  subject: Text,
  text: Text,
  number: Int? = none,  // among that person's letters. One that an older build saved has none.
}

Letter is Json { is_saved = true }

data Letters {}

Letters is jobs.Queue {
  name = "notice_mail"
  Value = Letter
}

// The job is saved in the same change as the notice, so a crash can't lose just one of them.
pub fn enqueue(edit db: State, edit tx: Tx, user_id: Text, notice: Notice) {
  number = (db.letter_counts.get(user_id) else 0) + 1
  db.letter_counts.put(user_id, number)
  Letters {}.add(edit tx, user_id, Letter {
    user_id,
    subject: notice.heading,
    text: notice.lines.join("\n\n"),
    number,
  })
}

// Sends the letters until the server stops.
pub fn send_all() {
  (mailer, site_url) = (mail_settings.mailer(), mail_settings.site_url()) catch e {
    logging.warn("notices only show in the app, since mail can't be sent: {e}")
    return
  }

  Letters {}.run_calls(database, :one_peer, job => deliver(mailer, site_url, job))
}

// If this fails, it's called again later.
fn deliver(mailer: Mailer, site_url: Href, job: jobs.Job<Letter>) {
  member = database.members().get(job.value.user_id) else return
  if member.disabled { return }

  address = smtp.Address.parse_international(member.name) else return
  if not is_next(job.value) { fail jobs.again_in(30s) }

  link: Href = "{site_url}/mine"
  message = smtp.Mail {
    sender: smtp.Mailbox { name: "Room book", address: mailer.sender },
    to: [smtp.Mailbox { name: "", address }],
    subject: job.value.subject,
    text: "{job.value.text}\n\nSee your lessons, and the free periods for any clash:\n{link}\n",
  }

  with mail.Transport = mailer.relay {
    jobs.require_sent(mail.try_send(job.idempotency_key, message))
  }
}

// A queue tries its jobs in any order, but a later notice may take back an earlier one. So a letter
// waits until that person's earlier ones have been sent or given up.
fn is_next(letter: Letter) -> Bool {
  number = letter.number else return true

  // This edits nothing, but only a change can count one person's jobs.
  database.change(rules.no_caller(), (db, tx) => {
    written = db.letter_counts.get(letter.user_id) else panic("a numbered letter was counted")
    this_and_later = written - number + 1
    Letters {}.count_for(tx, letter.user_id) <= this_and_later
  })
}
