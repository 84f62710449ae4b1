# Day Four in the Gym

An elementary school's room book for its gym and library. Teachers reserve a period for a day of the rotating cycle, or for one date. When the secretary enters a snow day, the following days are renumbered and the new clashes are listed. The dated reservation keeps the room, and the lesson's teacher is mailed, sees that day's free periods, and moves that one lesson, or the secretary does it for them. If a later change shifts that lesson away, its move is set aside until the lesson is back. A secretary can also book an event, such as picture day, over lessons, which then become clashes in the same way. If a visit is snowed out, its holder gives all of its periods a new date in one step. NOTES.md has the rules in full, and the open questions.

## Starting it
    ADMIN_EMAIL=office@example.com ADMIN_PASSWORD=choose-one stet run --watch

Open http://127.0.0.1:8081 and sign in with those, as the secretary. Enter the school year, and invite teachers under People. `stet run` prints the mail that it would send, with each invitation's link. It needs Node 22.15 or later. With no settings the server starts too, but has no accounts.

**There's one school year at a time. Entering the next year's dates ends this one at once,** with no preview, so wait until its last day has passed.

    stet prove            # proves the claims
    stet test --scripts   # runs the tests, and the scripts that use the built server
    stet accept           # records the saved types, after they change
    stet release          # writes the server, with the page in it, to out/

## What's proved
Of the numbering (src/calendar.stet, src/closures.stet):
- Closed days, weekends and dates outside the year have no number. The first school day is Day 1, and each later one has the next number in the cycle, however many closed days lie between.
- Closing or reopening changes just the days that were asked for, and leaves the rest of the calendar and the settings alone. Changing the settings closes and reopens nothing.
- Closing or reopening never changes an earlier day's number, and one snow day puts each later school day one number back.
- Closing days that were open and then reopening them gives every date its number back.

Of who has a room on a day with a given number (src/book.stet):
- No two lessons have one period, and no lesson has a dated reservation's or an event's.
- A lesson that hasn't been moved or skipped clashes on a date when a dated reservation or an event has its period. On any other date it keeps the room, unless another lesson was moved there.
- A clash is exactly a lesson that's due, isn't skipped, and has no period.

Of a change to the calendar that's taken back (src/renumbering.stet):
- If a second change gives every date its number back, with nothing done between, every lesson is where it was, moved and skipped ones included. This supposes that the day has the period of every lesson that's been moved from today on, which is only tested.

Of events (src/event_periods.stet, src/events.stet):
- An event is only booked, or changed to something else, if it's within the year, asks for periods that the day has, has one still to come on a school day, and no dated reservation or other event has any that are still to come. A booking like that is accepted, whatever lessons are in its way.
- It then has just those periods on every weekday of its dates, apart from any that have ended, and keeps those of its own that have. Canceling it gives up just the ones that haven't. No other reservation or event is touched, and no move or skip.
- Booking an event and canceling it at once leaves every lesson where it was, moved and skipped ones included. This supposes that no period ends in between, and takes Stet's word that an id is never used twice.
- The one button skips just those of the event's clashes, from today on, whose days have no period that can be had, and no lesson gains or loses a period by it. Finding which event a clash is with is only tested.
- None of these acts sends anyone two notices, or any to whoever did it.

Of every change that the server can save, by any route (src/state.stet):
- Only a secretary changes closures, the year, the cycle or the periods, and such a change leaves every reservation and event as it was.
- Only its holder makes or edits a reservation, and only they or a secretary cancel it.
- Only a secretary books, changes or cancels an event, or any of its periods. It stays the event of whoever booked it, who gets a notice if someone else changes or cancels it.
- No period passes straight between an event and a dated reservation or another event, and no event takes or gives up a period that has ended.
- When a lesson that had the room becomes a clash, and the calendar and the settings are left alone, it isn't marked new, and its teacher gets a notice unless they did it.
- A dated reservation, or a lesson that's moved or moved back, only takes a period of a school day that nobody has. Unless the calendar changes, its reservation is canceled, a secretary moves or skips it or an event takes its period, no lesson loses its period by someone else's change.
- Unless the calendar or the settings change, a lesson that has lost its room today is never handed a period that has already ended.
- Only its teacher or a secretary moves or skips a lesson, and if it isn't the teacher, they get a notice in the same change.
- A change to the calendar keeps every move and skip, apart from a move that would come back to a period that a dated reservation has, or that the day doesn't. No move comes back to a dated reservation's period. An event's period is no reason to drop one.
- Every saved move belongs to a rotating reservation, and every rotating reservation has a day and a period that the school has.
- A change to the calendar marks as new just the clashes that it causes, from today on, and gives each one's teacher a notice. No other change makes a clash that's marked new.
- When someone else's change gives a clashing lesson a period, from today on, and leaves the calendar and the settings alone, its teacher gets a notice.
- A teacher only causes a notice to someone whose clash they've ended. Nobody is told of their own act, unless it changes the calendar or the settings. Only its reader dismisses a notice.

Of what the server answers (src/clashes.stet, src/agenda.stet, src/privacy.stet):
- The list of clashes has every lesson that has lost its room, from today on. Each entry says truly where its lesson stands, and is marked new just if the latest change marked it.
- A teacher's own list has just their clashes. Each offers just the periods of that room and date that are free and haven't ended.
- Once the school is set up, neither list is ever refused to someone who is signed in.
- No query about the book depends on anyone's notices, even by a count or a refusal. Only one function can look inside a saved notice, and only for its owner. That doesn't cover the copy that's mailed.

Of teachers' and secretaries' requests (src/dated.stet, src/rotation.stet, src/lessons.stet):
- A dated reservation is accepted just when it asks for periods that are all free and haven't ended, and a rotating one just when its slot exists and nobody has it. What's saved is what was asked for.
- Renaming or canceling a reservation leaves the others of its kind alone.
- In a clash, its teacher or a secretary can take any period that's free and hasn't ended, or skip the lesson.
- If a move is accepted, the lesson has the period that was asked for, no reservation or other move is edited, and no other lesson in that room that day loses its period.
- A reservation's cancellation, or one lesson's move or skip, sends just one notice to the holder, and to each teacher whose clash it ends from today on. It sends none to whoever did it, or to anyone else.

Of changing a visit's date (src/visits.stet):
- It's only accepted from the holder, never for an event, and only for periods of a different school day that are all free and haven't ended. The periods that are offered are just those.
- Such a request is accepted if the visit is as its holder saw it, unless it's today and has kept a lesson that still clashes out of a period that has ended.
- The visit then has the chosen periods, of which there's at least one, with the same title, room and holder, and nothing on its old date. No other reservation, event, move or skip is touched, and no lesson loses its period. That a refusal saves nothing is the store's promise.
- Just one notice goes to each other teacher whose clash it ends from today on, and none to anyone else.

### Where the proofs stop
- They end at the functions that the page calls, and don't cover the page, the network or the mail. They take Stet's word for its store, its sign-in and its time zones.
- "Today" is the date that the school's zone gives for the moment of the request.
- The proofs about lists say what's in them, and not in what order, or that nothing is there twice.
- Those about clashes rely on every move having its reservation, no moved lesson wanting an ordinary dated reservation's period, and every slot existing. For rows that another build saved, that's checked when the server starts, which it refuses to do if it's false.
- src/privacy.stet lists the queries one by one, so a new one has to be added. It doesn't cover mutations, or how long a reply takes.

## What's checked at every save
The rules about who may change what and who may cause a notice, about free periods, and about moves and slots are checked as well as proved. That only a secretary sets someone else's name is checked, and isn't proved.

## What's only tested
- Random terms are compared with an independent paper book (src/book.tests), which has both rooms, three people, two events at a time, and a clock in Chicago. That covers what's refused, the week's timetable, the order of the lists, who has taken a lesson's period, and the words of every notice. That a change to the calendar tells of anything but a new clash is only tested, and so is that a teacher is shown the notices that were saved for them.
- The list of events, with its counts and its warning, an event's preview, and which reservation its refusal names. That a fair change or cancellation of an event is accepted, and that the new plan is the one that was typed. That a teacher is told when an event leaves a moved or skipped lesson's usual period free, that nobody else hears of an event, and that a closure names an event once.
- Which periods the form for a visit's date names and ticks, the reasons that it gives, and that a notice says which visit was given a new date.
- That a move is dropped if the day no longer has its period, that one that's set aside doesn't stop the day being shortened, and that a secretary is shown the same offers as the teacher.
- That the secretary's other fair requests, and fair renames, cancellations and moves of a lesson that doesn't clash, are accepted. That a lesson that's over can't be moved, when a rotating reservation starts, and that the day can't be shortened from under a dated reservation or a moved lesson.
- Which settled clashes stay listed or marked new, and the count of clashes in the frame.
- That the other screens use the school's date, in Chicago and in Auckland (src/school.tests). package.stet also forbids `time.date`, which gives the date in UTC.
- That no mutation gives away a notice, and that only a secretary can learn an email address (src/access.tests).
- Which week the book opens on, and that the weeks reach every dated reservation that's still to come, even outside the school year.
- The preview of a closure, mail and its order, accounts, what a visitor sees, and everything on the page. The tests that it fits a phone need Chromium.
- Races for one period, stale screens, lost replies and restarts.

## Finding your way
- share/ has the words that both sides use. src/ is the server: start with calendar, book, renumbering, events and state. src/access.stet says who may do what.
- site/src/ is the page, with a file for each screen. The lists of clashes, events and people are extra/data_table. The timetables and the month grids aren't: their cells are buttons in a fixed order, with nothing to sort or filter, and rows that became cards on a phone would split up each day.
- package.stet limits what the server and the page can access.

## Putting it online
Stet's pages are experimental, and `stet doc KNOWN.pages` lists their known bugs.

For a hosting service, run `stet release --verify --target x86_64-linux-gnu` and then `stet deploy docker`, which adds a Dockerfile and out/backup. Ship everything in out/, and give it these settings. `stet doc DEPLOY BACKUPS` has the rest.
- HOST=0.0.0.0 serves other machines, and PORT is 8080 by default. HOSTS lists the names that people call it by, separated by commas, such as notes.example.com or a router's nas.lan or nas.fritz.box. The server refuses any other, apart from an address or a local name such as localhost.
- STET_BEHIND_PROXY=https says that a proxy in front of it handles TLS. With no proxy, as on a local network, set it to `none`. Passwords and cookies then travel unencrypted.
- DATA is the folder that it saves in, which has to be on a disk that lasts. After the first start, set DATA_THERE=1, so that it won't start empty if that disk is missing. Back it up with `out/backup --from FOLDER --to NEW_FOLDER`, and never with cp.
- ADMIN_EMAIL and ADMIN_PASSWORD add a secretary. Use an address that's yours, since its mail can reset the password. If no secretary can sign in, a new address adds another. Any secretary can demote or disable the others.
- SMTP is the mail relay's HOST:PORT, and SMTP_LOGIN is user:password@HOST if it needs a login. MAIL_FROM is the sender's address, and SITE_URL is where a mail's links lead. Without these, nobody can be invited, and notices only show in the app.
