# Day Four in the Gym

An elementary school's room book for its gym and library. Teachers reserve a period for a day of the rotating cycle, or for one date. When the secretary enters a snow day, the following days are renumbered and the new clashes are listed. The dated reservation keeps the room, and the lesson's teacher is mailed, sees that day's free periods, and moves that one lesson, or the secretary does it for them. If a later change shifts that lesson away, its move is set aside until the lesson is back. A secretary can also book an event, such as picture day, over lessons, which then become clashes in the same way. If a visit is snowed out, its holder gives all of its periods a new date in one step. After a late start, events take or give up the periods that are to come again. NOTES.md has the rules in full.

## Starting it
    ADMIN_EMAIL=office@example.com ADMIN_PASSWORD=choose-one stet run --watch

Open http://127.0.0.1:8081 and sign in with those, as the secretary. Enter the school year, and invite teachers under People. `stet run` prints the mail that it would send, with each invitation's link. It needs Node 22.15 or later. With no settings the server starts too, but has no accounts.

**There's one school year at a time. Entering the next year's dates ends this one at once,** with no preview, so wait until its last day has passed.

    stet prove            # proves the claims
    stet test --scripts   # runs the tests, and the scripts that use the built server
    stet accept           # records the saved types, after they change
    stet release          # writes the server, with the page in it, to out/

## What's proved
A *lesson* is one date of a rotating reservation. The *calendar* is the year's dates, the cycle's length and the closures. A period is *available* if it's on a school day, nobody has it, and it hasn't ended.

Of the numbering (src/calendar.stet, src/closures.stet):
- Closed days, weekends and dates outside the year have no number. The first school day is Day 1, and each later one has the next number in the cycle, however many closed days lie between.
- Closing or reopening changes just the days that were asked for, and never an earlier day's number. Changing the settings closes and reopens nothing.
- One snow day puts each later school day one number back.
- Closing days that were open and then reopening them gives every date its number back.

Of who has a room (src/book.stet):
- No two lessons have one period, and no lesson has a dated reservation's or an event's.
- A lesson that hasn't been moved or skipped clashes on a date when a dated reservation or an event has its period. On any other date it keeps the room, unless another lesson was moved there.
- A clash is exactly a lesson that's due, isn't skipped, and has no period.

Of who may do what, by any route (src/state.stet):
- Only a secretary changes the calendar or the periods.
- Only its holder makes or edits a reservation, and only they or a secretary cancel it.
- Only its teacher or a secretary moves or skips a lesson. If it isn't the teacher, the teacher gets a notice.
- Only a secretary books, changes or cancels an event. It stays the event of whoever booked it, who gets a notice if someone else changes or cancels it.
- A teacher only causes a notice to someone whose clash they've ended. Only its reader dismisses a notice.

Of every change to the calendar (src/state.stet, src/renumbering.stet):
- It leaves every reservation and event as it was, and so does a change to the periods. The one exception is that new times, below, may make an event take or give up a period.
- It marks as new just the clashes that it causes, from today on, and each one's teacher gets a notice. No other change makes a clash that's marked new.
- A dated reservation or an event is only listed, for the preview and the notices, as having lost or regained a school day if one of its present dates has.
- It keeps every move and skip, with one exception. When a lesson returns to a date on which it had been moved, the move is dropped if a dated reservation has taken that period, and may be if the day no longer has it. An event is no reason to drop one.
- If it's taken back with nothing done between, so that every date has its number again and no event has taken or given up a period, every lesson is where it was, moved and skipped ones included.

Of new period times or a new time zone, even if the calendar changes with them (src/state.stet, src/event_periods.stet):
- Of the periods that haven't ended by the new times, each event then has just those that it lists, and a canceled one has none. Every other change keeps that true.
- No period that has ended by the new times is taken or given up, and no dated reservation is touched.
- Events only stop the change if one would need a period that a dated reservation has, or that another event lists too.
- The teacher of each lesson that loses its room, from today on, gets a notice, unless they did it.

Of every change that leaves the calendar alone, even one to the times (src/state.stet):
- A dated reservation, or a lesson that's moved or moved back, only takes a period of a school day that nobody has.
- An event never takes a period from a dated reservation, and never takes or gives up one that has ended. It only takes one from another event if new times make that one give it up.
- Someone else can only take a lesson's period in three ways: a secretary cancels its reservation, moves or skips it, or puts an event there.
- A teacher gets a notice when someone else makes their lesson clash. They also get one when someone else gives a clashing lesson a period, from today on.
- A lesson that has lost its room today is never handed a period that has already ended.
- Nobody is told of their own act.

Of reserving, canceling and moving (src/dated.stet, src/rotation.stet, src/lessons.stet):
- A dated reservation is accepted just when all of its periods are available, and a rotating one just when the school has that day and period and nobody holds it. What's saved is what was asked for.
- Renaming or canceling a reservation leaves the others of its kind alone.
- Until a clash's day has passed, its teacher or a secretary can move the lesson to any available period, or skip it.
- A lesson that's moved has the period that was asked for. No reservation or other move is edited, and no other lesson loses its period.
- A cancellation, a move or a skip sends one notice to the holder, and one to each teacher whose clash it ends from today on. None goes to whoever did it, or to anyone else.

Of changing a visit's date, where titles that differ only by spaces at their ends count as the same (src/visits.stet):
- It's only accepted from the holder, never for an event, and only for one or more available periods of a different day. Just those periods are offered.
- Such a request is always accepted, with two exceptions. The visit may have changed since its holder saw it. Or it may be today's, and a lesson still clashes with it in a period that has ended.
- The visit then has the chosen periods, with the same title, room and holder, and nothing on its old date. No other reservation, event, move or skip is touched, and no lesson loses its period.
- One notice goes to each other teacher whose clash it ends from today on, and none to anyone else.

Of events (src/event_periods.stet, src/events.stet):
- A booking is accepted just when it's within the year, the day has its periods, one of them is still to come on a school day, and no dated reservation or other event is in the way of any that are still to come. Lessons never stop it. A change has to meet the same conditions.
- The event then has its periods on every weekday of its dates. Booking, changing or canceling it only takes or gives up periods that haven't ended, and touches no other reservation, event, move or skip.
- Booking an event and canceling it before any period ends leaves every lesson where it was, moved and skipped ones included.
- The button that skips an event's clashes skips just those, from today on, whose days have no available period. No lesson gains or loses a period by it. Finding which event a clash is with is only tested.
- The code that sends an event's notices gives each person at most one. That each act runs it just once is only tested.

Of what people are shown (src/clashes.stet, src/agenda.stet, src/privacy.stet):
- The list of clashes has every lesson that has lost its room, from today on. Each entry says truly whether its lesson still clashes, was moved or was skipped, and whether it's marked new.
- A teacher's own list has just their clashes. Each offers just the available periods of that room and date.
- When a dialog asks for a dated reservation or a lesson, the server says that it has gone just when it has (src/dated.stet, src/lessons.stet). What the dialog then says is only tested.
- Once the school is set up, neither list is ever refused to someone who is signed in.
- Nothing that the server shows of the book gives away anyone's notices, even by a count or a refusal. A saved notice is only opened for its owner, though a copy is mailed.

### Where the proofs stop
- They don't cover the page, the network or the mail. They take Stet's word for its sign-in, its time zones, its ids and its store, including that a refused change saves nothing.
- **That the Week, Calendar and Rotation screens are given the right day numbers and lessons is only tested.** So is every preview.
- **They say who gets a notice, and not what it says.**
- Which accounts count as secretaries is only tested.
- They suppose that the day isn't shortened from under a dated reservation, an event or a moved lesson. The server refuses that, but the refusal is only tested. For a rotating reservation's usual period, it's proved.
- That an event has just the periods that it lists is proved of each change, at the moment that it's made, and supposes that the clock doesn't go back. The server doesn't check it in data that another build saved, but any change to the times makes it true.
- "Today" is the date that the school's zone gives for the moment of the request.
- The proofs about lists say what's in them, and not in what order, or that nothing is there twice.
- Those about clashes rely on three things, which every change is proved to keep. Each move belongs to a rotating reservation, no lesson has been moved to a dated reservation's period, and the school has each rotating reservation's day and period. The server checks them in data that another build saved, and won't start if one is false.
- src/privacy.stet lists the queries one by one, so a new one has to be added. It doesn't cover mutations, or how long a reply takes.

## What's checked at every save
The rules about who may change what and who may cause a notice, about free periods, and about moves and slots are checked as well as proved. That only a secretary sets someone else's name is checked, and isn't proved.

## What's only tested
- Random terms are compared with an independent paper book (src/book.tests), which has both rooms, three people, two events at a time, late starts, and a clock in Chicago. That covers what's refused, the week's timetable, the order of the lists, who has taken a lesson's period, and the words of every notice. That a change to the calendar tells of anything but a new clash is only tested, and so is that a teacher is shown the notices that were saved for them.
- The list of events, with its counts and its warning, an event's preview, and which reservation its refusal names. That a fair change or cancellation of an event is accepted, and that the new plan is the one that was typed. That a teacher is told when an event leaves a moved or skipped lesson's usual period free, that nobody else hears of an event, and that a closure names an event once.
- What the refusal of new times names, and that their notices name each event. If the calendar changes in the same save, that a teacher hears of a period that's back, and gets just one notice.
- That an offered period says what its taker has in the other room, and that each dialog lasts through Back and midnight.
- Which periods the form for a visit's date names and ticks, the reasons that it gives, and that a notice says which visit was given a new date.
- That a move is dropped if the day no longer has its period, that one that's set aside doesn't stop the day being shortened, and that a secretary is shown the same offers as the teacher.
- That the secretary's other fair requests, and fair renames, cancellations and moves of a lesson that doesn't clash, are accepted. That a lesson that's over can't be moved, when a rotating reservation starts, and that the day can't be shortened from under a dated reservation or a moved lesson.
- Which settled clashes stay listed or marked new, and the count of clashes in the frame.
- That the other screens use the school's date, in Chicago and in Auckland (src/school.tests). package.stet also forbids `time.date`, which gives the date in UTC.
- That no mutation gives away a notice, and that only a secretary can learn an email address (src/access.tests).
- Which week the book opens on, and that the weeks reach every dated reservation that's still to come, even outside the school year.
- The preview of a closure, mail and its order, accounts, what a visitor sees, and everything on the page. The tests that it fits a phone need Chromium.
- Races for one period, stale screens, lost replies and restarts.

## Finding your way
- share/ has the words that both sides use. src/ is the server: start with calendar, book, renumbering, events, retiming and state. src/access.stet says who may do what.
- site/src/ is the page, with a file for each screen. The lists of clashes, events and people are extra/data_table. The timetables and the month grids aren't: their cells are buttons in a fixed order, with nothing to sort or filter, and rows that became cards on a phone would split up each day.
- package.stet limits what the server and the page can access.

## Putting it online
Stet's pages are experimental, and `stet doc KNOWN.pages` lists their known bugs.

For a hosting service, run `stet release --verify --target x86_64-linux-gnu` and then `stet deploy docker`, which adds a Dockerfile and out/backup. Ship everything in out/, and give it these settings. `stet doc DEPLOY BACKUPS` has the rest.
- HOST=0.0.0.0 serves other machines, and PORT is 8080 by default. HOSTS lists the names that people call it by, separated by commas, such as notes.example.com or a router's nas.lan or nas.fritz.box. The server refuses any other, apart from an address or a local name such as localhost.
- STET_BEHIND_PROXY=https says that a proxy in front of it handles TLS. With no proxy, as on a local network, set it to `none`. Passwords and cookies then travel unencrypted.
- DATA is the folder that it saves in, which has to be on a disk that lasts. After the first start, set DATA_THERE=1, so that it won't start empty if that disk is missing. Back it up with `out/backup --from FOLDER --to NEW_FOLDER`, and never with cp.
- ADMIN_EMAIL and ADMIN_PASSWORD add a secretary. Use an address that's yours, since its mail can reset the password. If no secretary can sign in, a new address adds another. Any secretary can demote or disable the others.
- SMTP is the mail relay's HOST:PORT, and SMTP_LOGIN is user:password@HOST if it needs a login. MAIL_FROM is the sender's address, and SITE_URL is where a mail's links lead. Without these, nobody can be invited, and notices only show in the app.
