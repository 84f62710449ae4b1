# Day Four in the Gym

An elementary school's room book for its gym and library. Teachers reserve a period for a day of the rotating cycle, or for one date. When the secretary enters a snow day, the following days are renumbered and the new clashes are listed. The dated reservation keeps the room, and the lesson's teacher is mailed, sees that day's free periods, and moves that one lesson. NOTES.md has the rules in full, and the open questions.

## Starting it
    ADMIN_EMAIL=office@example.com ADMIN_PASSWORD=choose-one stet run --watch

Open http://127.0.0.1:8081 and sign in with those, as the secretary. Enter the school year, and invite teachers under People. `stet run` prints the mail that it would send, with each invitation's link. It needs Node 22.15 or later. With no settings the server starts too, but has no accounts.

    stet prove            # proves the claims
    stet test --scripts   # runs the tests, and the scripts that use the built server
    stet accept           # records the saved types, after they change
    stet release          # writes the server, with the page in it, to out/

## What's proved
Of the numbering (src/calendar.stet):
- Closed days, weekends and dates outside the year have no number. The first school day is Day 1, and each later one has the next number in the cycle, however many closed days lie between.
- A closure never changes an earlier day's number.

Of the functions that decide who has a room on a day with a given number (src/book.stet):
- No two lessons have one period, and no lesson has a dated reservation's.
- A lesson that hasn't been moved or skipped clashes on a date when a dated reservation has its period. On any other date it keeps the room, unless another lesson was moved there.

Of every change that the server can save (src/state.stet):
- Only a secretary changes closures, the year, the cycle or the periods, and such a change leaves every reservation as it was.
- Only its holder makes or edits a reservation, and only they or a secretary cancel it.
- A dated reservation, or a lesson that's moved, only takes a period of a school day that nobody has.
- Only its teacher moves or skips a lesson. A secretary's change can only drop a move.

Of moving a lesson (src/lessons.stet): if it's accepted, the lesson has the period that was asked for, nothing else in the book is edited, and no other lesson in that room that day loses its period.

## What's only tested
- That a fair request is accepted, and that periods that are over are refused.
- Gathering the clashes into lists, marking the new ones, offering the free periods, and dropping the moves that a shift leaves behind. These are compared with an independent paper book over random terms (src/book.tests).
- The preview of a closure, notices and mail, accounts, who sees what, and everything on the page. Who may send or dismiss a notice, or set a name, is also checked at every save.
- Races for one period, stale screens, lost replies and restarts.

## Finding your way
- share/ has the words that both sides use. src/ is the server: start with calendar, book, renumbering and state. src/access.stet says who may do what.
- site/src/ is the page, with a file for each screen. The lists of clashes and people are extra/data_table. The timetables and the month grids aren't: their cells are buttons in a fixed order, with nothing to sort or filter, and rows that became cards on a phone would split up each day.
- package.stet limits what the server and the page can access.

## Putting it online
Stet's pages are experimental, and `stet doc KNOWN.pages` lists their known bugs.

For a hosting service, run `stet release --verify --target x86_64-linux-gnu` and then `stet deploy docker`, which adds a Dockerfile and out/backup. Ship everything in out/, and give it these settings. `stet doc DEPLOY BACKUPS` has the rest.
- HOST=0.0.0.0 serves other machines, and PORT is 8080 by default. HOSTS lists the names that people call it by, separated by commas, such as notes.example.com or a router's nas.lan or nas.fritz.box. The server refuses any other, apart from an address or a local name such as localhost.
- STET_BEHIND_PROXY=https says that a proxy in front of it handles TLS. With no proxy, as on a local network, set it to `none`. Passwords and cookies then travel unencrypted.
- DATA is the folder that it saves in, which has to be on a disk that lasts. After the first start, set DATA_THERE=1, so that it won't start empty if that disk is missing. Back it up with `out/backup --from FOLDER --to NEW_FOLDER`, and never with cp.
- ADMIN_EMAIL and ADMIN_PASSWORD add a secretary. Use an address that's yours, since its mail can reset the password. If no secretary can sign in, a new address adds another. Any secretary can demote or disable the others.
- SMTP is the mail relay's HOST:PORT, and SMTP_LOGIN is user:password@HOST if it needs a login. MAIL_FROM is the sender's address, and SITE_URL is where a mail's links lead. Without these, nobody can be invited, and notices only show in the app.
