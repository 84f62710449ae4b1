# Notes

## Rules that always hold
### Who may see and do what
- A visitor sees only the sign-in form. Nobody joins without a secretary's invitation.
- Everyone who is signed in sees the calendar, both rooms' reservations and events, who holds them, and the clashes.
- Only a secretary changes closures, the school year, the cycle or the periods.
- Only a secretary invites people, gives roles, disables accounts or sees email addresses.
- Teachers and secretaries reserve only in their own names.
- Only its holder renames a reservation or changes a visit's date. Its holder or a secretary may cancel it.
- Only a secretary books, changes or cancels an event, and any secretary may. It stays the event of whoever booked it, even once they're no longer a secretary.
- Only its teacher or a secretary moves or skips a lesson.

### The calendar
- Closed days never use up a cycle number. The first school day is Day 1, and each school day has the number after the last one's.
- Closing or reopening changes just the days that were asked for.
- Dated reservations and events never move with the cycle. No change to the calendar adds, removes or alters any reservation or event.
- Closing days and reopening them, or booking an event and canceling it, with nothing done between, leaves every lesson where it was, moved and skipped ones included.

### Who has a room
- A room is never given to two lessons, dated reservations or events in one period.
- Nobody takes a period that someone else already has, whether by reserving it or by moving a lesson there. Only an event may, and only from a lesson.
- In a clash, the dated reservation or the event keeps the room, for that day only. The rotating reservation keeps all its other days.
- No lesson loses its room without being listed as a clash.
- A lesson that has lost its room today is never handed a period that has already ended, unless the calendar changes. So a cancellation or a visit's new date that would do that is refused, with the reason, until the lesson is moved or skipped, or the day has passed.
- Moving a lesson changes that one lesson, to a free period of the same room on the same day.
- A visit changes its date whole or not at all, and no other reservation is altered by that. It's never lost, and never on both dates.
- Of the periods that haven't ended, an event has just those that it lists, and a canceled one has none.
- An event never takes or gives up a period that has ended. When the times change, that's by the new ones.
- Every saved move or skip belongs to a rotating reservation. Canceling that drops them all, even those that are set aside.
- Every rotating reservation has a day and a period that the school has.

### Notices
- One change sends each person at most one notice and one email, which name all that it did to them.
- Nobody is told of their own act. The one exception is that a secretary is told what their own change to the calendar, with any new times in it, does to their reservations.
- A teacher is told when someone else moves or skips their lesson, or puts it out with an event.
- The only notice that a teacher can cause says that a colleague's clashing lesson has its period back.
- Nobody is told that a reservation, lesson or event has gone, or has lost its school day, unless it has.
- Only you see or dismiss your notices.

## Other rules that a user would notice
### The year and the day
- Saturdays and Sundays are never school days. A school year is at most a year long, a cycle has 2 to 10 days, and a day has 1 to 12 periods.
- "Today" is the date in the school's time zone. A period can be reserved, or a lesson moved into or out of it, until it ends.
- The secretary may close or reopen a day that has passed, since a snow day is often entered afterward.
- Closing a range of days keeps the reasons of those that were already closed.
- A new first day or cycle length renumbers the year as a closure does, but with no preview.
- The cycle or the day can't be shortened while a reservation or an event needs the part that would go.

### Reservations
- A dated reservation may take several periods at once, and each is then renamed or canceled by itself.
- A dated reservation on a closed day stays on its date, and counts again if the day is reopened.
- A rotating reservation starts with the next period that it fits, and lasts until it's canceled, even into the next school year. Canceling it takes it off past weeks too.
- A rotating reservation may be made although some of its dates are taken. Those dates are shown first, and become its holder's clashes.
- One person may hold both rooms at once. The free periods that they're offered, for a lesson, a visit's new date or a new dated reservation, say what they have in the other room.
- A reservation belongs to an account, and two accounts may have the same name. A disabled person's reservations stay until a secretary cancels them.

### Clashes, moves and skips
- A clash is listed until its day has passed, so a lesson that lost its morning period can still take an afternoon one.
- A clash that a change to the calendar causes is marked new until the next such change, even once it's settled. The mark goes for good if the lesson's reservation is canceled, if nothing else has its period any more, or if an event puts the lesson out, even from the period that it was moved to.
- A teacher may move or skip any of their lessons, and not only one that clashes. That frees its usual period for that date.
- A secretary may move, skip or move back anyone's lesson, with the same offers and limits as its teacher, who can still change it. A secretary's own list and count have only their own lessons.
- A lesson that was moved or skipped stays so when a dated reservation or an event gives up its usual period. Its teacher can move it back.
- A lesson that was moved into a free period keeps it if someone later reserves that period for every cycle. The newcomer has the clash.
- When a change to the calendar takes a moved or skipped lesson off its date, the move or skip is set aside. It holds no period and blocks nothing, not even a shorter day.
- When a later change puts that lesson back on that date, the move or skip comes back. A move keeps its period against a lesson that usually has it, which then has a new clash.
- But if an ordinary dated reservation has that period by then, or the day no longer has it, the move is dropped for good. The lesson is then at its usual period, or is a new clash. A move on a date that has passed comes back even if the day has lost that period.

### Changing a visit's date
- A visit is all of one person's dated reservations that have the same title, room and date. Spaces at a title's ends don't count, but any other difference does. An event's periods are never part of one.
- The details of any of them offer its holder "Change the date", and the form names the visit's periods. Its date needn't be closed, and may have passed.
- They pick a different school day, and one or more of the room's periods that are free then and haven't ended. Those of the old periods that can be had start ticked.
- The visit then has just the chosen periods, with the title, room and holder of the reservation that was opened.
- If it can't be done, the form says why. A period that's taken while the form is open stays ticked, and is refused. If the visit has been renamed meanwhile, or has gained or lost a period, the first press is stopped. If the reservation that was opened has gone, the dialog says so in place of the form.

### Events
- An event has a title, a room, a first and last date in the school year, and some or all of the periods. It has those on every weekday of its dates, even a closed one, which counts if it's reopened. In all else it counts as a dated reservation of whoever booked it.
- It's refused whole if a dated reservation or another event has any of its periods that haven't ended, and the refusal names the first. It needs a period still to come on a school day, and one that's under way counts.
- A preview lists each lesson that would lose its room, with its teacher, and whether its day would have a free period. Those clashes aren't marked new.
- A lesson that was moved into an event's period is a clash, but keeps its move, and has that period back if the event gives it up. So does a move that comes back to an event's period. Once it's moved again or skipped, it only stays in the list of clashes if something else has its usual period.
- An event is changed or canceled as a whole, and a change has the same preview and refusals. Its periods that have ended stay on the week, even once it's canceled, and take any new title.
- An event that's over can be given a new date, from the week. One that has been canceled can't.
- One button skips all of an event's clashes whose days have no free period that's still to come. Clashes that would have to share one free period aren't skipped.
- An event is listed until its last period has ended, with how many of its clashes are unsettled, and a warning if it has no school day left.
- A closure's preview, its notices, and the fixed dates under My lessons name an event once. It's only said to have lost or regained a school day if that's one of its present dates.

### New period times, or a new time zone
- They can make a period that had ended one that's still to come. An event that lists it then takes it at once, and one that's canceled or no longer lists it gives it up. Lessons lose or regain the room as when an event is changed.
- The settings are refused whole if an event would need a period that a dated reservation has, or that another event lists too. The refusal names both.
- If the same save changes the year or the cycle, a lesson that stays on its date and loses the room to an event isn't marked new. One that comes to a new date is told of and marked as after any change to the calendar.

### What people are told
- A change to the calendar tells you when it gives you a clash or ends one, sets aside, brings back or drops your move or skip, or closes or reopens the day of your dated reservation.
- You're told when a secretary cancels your reservation, or changes or cancels an event that you booked. A save that changes nothing tells nobody. A notice of a move or a skip names the secretary.
- You're told when a cancellation, a move, a skip or a visit's new date gives your clashing lesson its period back. For a visit, the notice says who gave which visit a new date. You aren't told if the lesson had been moved or skipped meanwhile.
- A notice about an event names it, and each of your lessons that lost its room, got it back, was skipped by the one button, or is still moved or skipped though the event has just left its usual period free.
- After new times, each line names its own event. A lesson whose period passes straight from one event to another is still a clash, so its teacher isn't told again.
- Nobody is told what a change to the calendar, or an ended clash, does to a day that has passed.
- Each person's emails are sent in the order of their notices, so one that's held up holds up their later ones.

### The screens
- The book opens on the week that's under way, or on a weekend the coming one. Before the year has begun, it opens on the year's first week, and once it's over, on its last.
- The weeks run from the year's first day to its last, and further if a dated reservation that's still to come was left outside the year.
- An open reserve dialog follows its date's number and keeps its title. While the date has no school, it says so and offers nothing.
- An open dialog stays on its reservation, lesson or clash, with what was entered, when Back or midnight changes the screen behind it.
- On a phone the week's rows are all one height, so long titles and reasons are cut short there.
