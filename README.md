# Day Four in the Gym

This is an elementary school's room book for its gym and library. The school runs on a cycle of numbered days, so a snow day pushes every later lesson to another date, while an author's visit stays where it was. The room book finds the clashes that this causes, tells each teacher, and lets them move that one lesson to a free period.

A teacher makes a *rotating reservation* for a day of the cycle, or a *dated reservation* for one date. A *lesson* is one date of a rotating reservation. A secretary keeps the *calendar*, which is the year's dates, the cycle's length and the closures, and can also book an *event*, such as picture day, over lessons. SPEC.md is the brief, and NOTES.md has the rules.

## A snow day, from start to finish
You need Stet, and Node 22.15 or later. Start the server from this folder:

    ADMIN_EMAIL=office@example.com ADMIN_PASSWORD=choose-one stet run

1. **Set up the school.** Open http://127.0.0.1:8080, and sign in as office@example.com with the password `choose-one`. Press "Set it up", and give the school a name. Enter March 1, 2032 as the first day and March 31, 2032 as the last, so that every period is still to come. Press "Open the room book".
2. **Invite a teacher.** Under People, press "Invite someone", and invite Ann at ann@example.com. The server prints the mail that it would send. Open its link in a private window, choose a password, and sign in there as Ann.
3. **Reserve a day of the cycle.** In Ann's window, press period 2 of Thursday, March 4. Type "2B PE", choose "Every Day 4", and press "Reserve every Day 4".
4. **Reserve one date.** In the office's window, go to Week and press period 2 of Friday, March 5. Type "Author's visit", and press "Reserve Mar 5".
5. **Enter the snow day.** Still as the office, go to Calendar and press March 2. The preview says "This makes 1 new clash", since Day 4 will now fall on March 5. Press "Close school". The Clashes screen shows that 2B PE needs a period, and the server prints the mail to Ann.
6. **Move the lesson.** In Ann's window, press "Settle your 1 clash", and then "Period 3". Under Week, March 5 now has the author in period 2 and 2B PE in period 3. Her later lessons are still in period 2.

src/main.tests follows those steps too. These are the other commands that you'll need:

    stet run --watch      # serves the page at port 8081, and follows your edits
    stet prove            # proves the claims
    stet test --scripts   # runs the tests, and the scripts that use the built server
    stet accept           # records the saved types, after they change
    stet release          # writes the server, with the page in it, to out/

Under `--watch`, a printed mail's link still has port 8080, so change that to 8081.

## Known limits
- **There's one school year at a time. Entering the next year's dates ends this one at once,** with no preview, and a teacher who only has ordinary lessons isn't told. So wait until the last day has passed.
- A closure stops at the year's end, and nothing says so. If the year is then made longer, the added days are open. A slip in its last date, such as the wrong year, closes the rest of the school year, and the preview shows only five days of that. It can be reopened.
- After a snow day, a reserve dialog that was already open shows its date's new number, but still lists the old day's free periods. Opening it again mends that.
- If a snow day is entered after it has passed, whoever had a visit or an event that day isn't told. They have to find it in that week, since it leaves Events and My lessons once its time has passed. No screen has it if the year has since been made to start after that week, or if the day has lost its period.
- Renaming one period of a visit splits the visit, so "Change the date" leaves its other periods behind.
- A visit that has kept a lesson out of a period that ended today can't change its date until that lesson is moved or skipped, even if the visitor never came. If it's done on a later day, the week shows the lesson as if it had had the room.
- Nobody is warned when they reserve the period of a move that a closure has set aside. If the closure is then taken back, that move is dropped for good.
- An invitation that no longer works, after a week or after Disable and Enable, still reads "Invited". Inviting the address again mends it.
- On a phone, pressing a clash's date opens its week, but may leave that day off to the side.

## What's proved
Stet proves these of the server, for every request and every book. `stet prove --list-claims` prints the exact claims.

**The days are numbered rightly.** The first school day is Day 1, and each later one has the next number, however many closed days lie between. Closing or reopening changes just the days that were asked for, and never an earlier day's number.

**A room is never given to two classes.** A dated reservation or a moved lesson only takes a period that nobody has. Only an event takes a period that's in use, and never from a dated reservation. In a clash, the dated reservation or the event keeps the room for that day only.

**No clash goes unnoticed.** Every lesson that has lost its room is listed until its day has passed, and its teacher's own list offers just the periods that can still be had. The teacher or a secretary can then always move it to one of those, or skip it, and no other lesson loses its period by that. A change to the calendar marks as new just the clashes that it causes, and sends each of their teachers a notice.

**A mistake can be taken back.** A change to the calendar that leaves the periods' times as they are alters no reservation or event. If it's taken back with nothing done between, every lesson is where it was, moved and skipped ones included. The same goes for an event that's canceled before any period has ended.

**People get what they asked for.** A new reservation or event is accepted just when its periods can be had, and what's saved is what was asked for. A visit that's given a new date has the chosen periods there and nothing on its old date, and nobody else's reservation is touched. Of the periods that haven't ended, an event has just those that it lists, even after a late start, and it never takes or gives up one that has ended.

**People only change what's theirs.** By any route, only a secretary changes the calendar, the periods or an event. Only its holder edits a reservation, only they or a secretary cancel it, and only its teacher or a secretary moves a lesson. The server also checks these rules at every save.

**The right people are told, and only they can read it.** When someone else cancels your reservation, changes your event, moves your lesson, or takes its room or gives it back, you get a notice. Unless the calendar changes, nobody is told of their own act. Nothing that the server shows of the book gives away anyone's notices, even by a count or a refusal.

### Where the proofs stop
- They don't cover the page, the network or the mail. They take Stet's word for its sign-in, its time zones, its ids and its store, including that a refused change saves nothing.
- **They say who gets a notice, and not what it says.** Those about lessons only speak of days that haven't passed, and not of a clash that a change to the calendar ends.
- They say what's in a list, and not in what order, or that nothing is there twice.
- They suppose that the clock doesn't go back, and that the day isn't shortened from under a dated reservation, an event or a moved lesson. The server refuses that, but the refusal is only tested.
- Those about clashes rely on the saved rows being sound, which every change is proved to keep. The server checks that in data that another build saved, and won't start if it's false. It doesn't check there that each event has its periods, but any change to the times makes that true.
- The proof about reading notices covers the queries that src/privacy.stet lists. It doesn't cover mutations, or how long a reply takes.

## What's only tested
**It's only tested that the Week, Calendar and Rotation screens show the right day numbers and lessons.** So are every preview, the list of events, the words of each notice and refusal, and which settled clashes stay listed. For these, random terms are played against both the server and an independent paper book (src/book.tests). It has both rooms, three people, events, visits, late starts and a clock in Chicago.

That a change to the calendar tells of anything but a new clash, and sends each person just one notice, is tested in the same way. So is that a fair cancellation, a change to an event or a move of a lesson that doesn't clash is accepted.

Scenes test everything on the page, by running it against the real server. They also test accounts and who counts as a secretary, mail and its order, the school's time zone, races for one period, stale screens, lost replies and restarts. src/access.tests tries every route for a leak of a notice or an email address, and test/full_year.py runs the largest books through the built server. The tests that the page fits a phone need Chromium.

## Finding your way
- share/ has the words that both sides use. src/ is the server: start with calendar, book, renumbering and state. src/access.stet says who may do what, and AGENTS.md has what to know before you change anything.
- site/src/ is the page, with a file for each screen. The lists of clashes, events and people are extra/data_table. The timetables and the month grids aren't: their cells are buttons in a fixed order, with nothing to sort or filter, and rows that became cards on a phone would split up each day.
- Each file's tests are beside it, and src/testing/ has the helpers that they share.
- package.stet limits what the server and the page can access.

## Putting it online
Stet's pages are experimental, and `stet doc KNOWN.pages` lists their known bugs.

For a hosting service, run `stet release --verify --target x86_64-linux-gnu` and then `stet deploy docker`, which adds a Dockerfile and out/backup. Ship everything in out/, and give it these settings. `stet doc DEPLOY BACKUPS` has the rest.
- HOST=0.0.0.0 serves other machines, and PORT is 8080 by default. HOSTS lists the names that people call it by, separated by commas, such as notes.example.com or a router's nas.lan or nas.fritz.box. The server refuses any other, apart from an address or a local name such as localhost.
- STET_BEHIND_PROXY=https says that a proxy in front of it handles TLS. With no proxy, as on a local network, set it to `none`. Passwords and cookies then travel unencrypted.
- DATA is the folder that it saves in, which has to be on a disk that lasts. After the first start, set DATA_THERE=1, so that it won't start empty if that disk is missing. Back it up with `out/backup --from FOLDER --to NEW_FOLDER`, and never with cp.
- ADMIN_EMAIL and ADMIN_PASSWORD add a secretary. Use an address that's yours, since its mail can reset the password. If no secretary can sign in, a new address adds another. Any secretary can demote or disable the others.
- SMTP is the mail relay's HOST:PORT, and SMTP_LOGIN is user:password@HOST if it needs a login. MAIL_FROM is the sender's address, and SITE_URL is where a mail's links lead. Without these, nobody can be invited. Notices still show in the app, and their mails wait, to be sent once mail is set up.
