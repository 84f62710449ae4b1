# Notes

## Open questions about the spec
- **May a dated reservation be made on top of someone's lesson?** The brief only says who wins a *new* clash. Here it's refused, even for the secretary, since anyone could otherwise take a colleague's period. The teacher can move or skip that one lesson to make room.
- **What becomes of a moved lesson when the days shift again?** Here the move is dropped if its date gets another number, since the lesson is no longer on that date. Its teacher is told. So a snow day that's entered by mistake and reopened at once still drops every later move and skip, and nothing brings them back. They could instead be kept, and restored where their periods are still free.
- **What becomes of a dated reservation on a day that's closed?** Here it stays on its date, and its holder is told. It counts again if the day is reopened.
- **Who settles the clash of a teacher who is away or disabled?** Here nobody else can. The secretary can only cancel one of the two reservations, and a rotating one then goes for the whole year. The secretary could instead be allowed to move or skip a lesson.
- **Should a teacher be told when a cancellation ends their clash?** Here they aren't, so their last email still says that the lesson needs another period.
- **May two people have the same name?** Here anyone may take any name, even "School office", and teachers see nothing else of who holds a reservation. Names could instead be unique, or set only by the secretary.
- **May next year be entered before this one ends?** Here there's one year at a time, so entering the next ends this one at once, with no preview, and drops its moves.

## Rules that always hold
### Who may see and do what
- A visitor sees only the sign-in form. Nobody joins without the secretary's invitation.
- Everyone who is signed in sees the calendar, both rooms' reservations, who holds them, and the clashes.
- Only a secretary changes closures, the school year, the cycle or the periods.
- Only a secretary invites people, gives roles, disables accounts or sees email addresses.
- Teachers and secretaries reserve only in their own names.
- Only its holder renames a reservation, or moves or skips one of its lessons. Its holder or a secretary may cancel it.
- Only you see or dismiss your notices.

### The book
- Closed days never use up a cycle number. The first school day is Day 1, and each school day has the number after the last one's.
- Dated reservations never move with the cycle. No change to the calendar adds, removes or alters any reservation.
- A room never has two classes in one period.
- Nobody takes a period that someone else already has, whether by reserving it or by moving a lesson there.
- In a clash, the dated reservation keeps the room, for that day only. The rotating reservation keeps all its other days.
- No lesson loses its room without being listed as a clash.
- A lesson that has lost its room today is never handed a period that has already ended, unless the calendar changes.
- Moving a lesson changes that one lesson, to a free period of the same room on the same day.
- Every saved move belongs to a lesson that's on that date. Only its teacher undoes a move, unless its lesson has gone.
- Every rotating reservation has a day and a period that the school has.
- Closing or reopening changes just the days that were asked for.

## Other rules that a user would notice
- Saturdays and Sundays are never school days. A school year is at most a year long, a cycle has 2 to 10 days, and a day has 1 to 12 periods.
- "Today" is the date in the school's time zone. A period can be reserved, or a lesson moved into or out of it, until it ends. A dated reservation may take several periods at once, and each is then renamed or canceled by itself.
- The secretary may close or reopen a day that has passed, since a snow day is often entered afterward. A clash is listed until its day has passed, so a lesson that lost its morning period can still take an afternoon one.
- A rotating reservation starts with the next period that it fits, and lasts until it's canceled, even into the next school year. Canceling it takes it off past weeks too.
- A rotating reservation may be made although some of its dates are taken. Those dates are shown first, and become its holder's clashes.
- A teacher may move or skip any of their lessons, and not only one that clashes. That frees its usual period for that date.
- If a reservation has kept a lesson out of a period that ended earlier today, it can't be canceled until that lesson is moved or skipped, or the day has passed.
- A moved lesson stays moved if the dated reservation is canceled. Its teacher can move it back.
- A lesson that was moved into a free period keeps it if someone later reserves that period for every cycle. The newcomer has the clash.
- A teacher gets a notice and an email when a calendar change gives them a clash, ends one, drops their move, or closes or reopens the day of their dated reservation. They also get one when the secretary cancels their reservation.
- Each person's emails are sent in the order of their notices, so one that's held up holds up their later ones.
- A clash is marked new until the next change to the calendar.
- Closing a range of days keeps the reasons of those that were already closed.
- A new first day or cycle length renumbers the year as a closure does, but with no preview.
- The weeks run from the year's first day to its last, and further if a dated reservation that's still to come was left outside the year.
- One person may hold both rooms at once. The free periods that they're offered say when they have the other room.
- The cycle or the day can't be shortened while a reservation needs the part that would go.
- A disabled person's reservations stay until the secretary cancels them.
