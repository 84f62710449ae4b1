# Notes

## Open questions about the spec
There are none.

## Rules that always hold
### Who may see and do what
- A visitor sees only the sign-in form. Nobody joins without the secretary's invitation.
- Everyone who is signed in sees the calendar, both rooms' reservations and events, who holds them, and the clashes.
- Only a secretary changes closures, the school year, the cycle or the periods.
- Only a secretary invites people, gives roles, disables accounts or sees email addresses.
- Teachers and secretaries reserve only in their own names.
- Only its holder renames a reservation. Its holder or a secretary may cancel it.
- Only its holder changes a visit's date, and no other reservation is altered by that.
- Only a secretary books, changes or cancels an event, and any secretary may. It stays the event of whoever booked it, even once they're no longer a secretary.
- Only its teacher or a secretary moves or skips a lesson, and the teacher is always told when someone else does.
- The only notice that a teacher can cause says that a colleague's clashing lesson has its period back.
- Only you see or dismiss your notices.

### The book
- Closed days never use up a cycle number. The first school day is Day 1, and each school day has the number after the last one's.
- Dated reservations and events never move with the cycle. No change to the calendar adds, removes or alters any reservation or event.
- A visit changes its date whole or not at all. It's never lost, and never on both dates.
- A room never has two classes in one period, and a move that comes back never takes a dated reservation's.
- Closing days and reopening them, with nothing done between, leaves every lesson where it was, moved and skipped ones included.
- Nobody takes a period that someone else already has, whether by reserving it or by moving a lesson there. Only an event may, and only from a lesson.
- An event never shares a period with a lesson, a dated reservation or another event.
- Each lesson that an event puts out is listed as a clash, and its teacher is told, unless they did it.
- Booking an event and canceling it at once leaves every lesson where it was, moved and skipped ones included.
- Of the periods that haven't ended, an event has just those that it lists, and a canceled one has none.
- An event never takes or gives up a period that has ended. When the times change, that's by the new ones.
- In a clash, the dated reservation or the event keeps the room, for that day only. The rotating reservation keeps all its other days.
- No lesson loses its room without being listed as a clash.
- Nobody is told that a reservation, lesson or event has gone, or has lost its school day, unless it has.
- A lesson that has lost its room today is never handed a period that has already ended, unless the calendar changes.
- Moving a lesson changes that one lesson, to a free period of the same room on the same day.
- Every saved move or skip belongs to a rotating reservation. Canceling that drops them all, even those that are set aside.
- Every rotating reservation has a day and a period that the school has.
- Closing or reopening changes just the days that were asked for.

## Other rules that a user would notice
- Saturdays and Sundays are never school days. A school year is at most a year long, a cycle has 2 to 10 days, and a day has 1 to 12 periods.
- "Today" is the date in the school's time zone. A period can be reserved, or a lesson moved into or out of it, until it ends. A dated reservation may take several periods at once, and each is then renamed or canceled by itself.
- The secretary may close or reopen a day that has passed, since a snow day is often entered afterward. A clash is listed until its day has passed, so a lesson that lost its morning period can still take an afternoon one.
- There's one school year at a time, so entering the next ends this one.
- A dated reservation on top of a lesson is refused, even for a secretary. The lesson can be moved or skipped to make room, or a secretary can book an event over it.
- A dated reservation on a closed day stays on its date, and counts again if the day is reopened.
- Two people may have the same name.
- A rotating reservation starts with the next period that it fits, and lasts until it's canceled, even into the next school year. Canceling it takes it off past weeks too.
- A rotating reservation may be made although some of its dates are taken. Those dates are shown first, and become its holder's clashes.
- A teacher may move or skip any of their lessons, and not only one that clashes. That frees its usual period for that date.
- A secretary may move, skip or move back anyone's lesson, with the same offers and limits as its teacher, who can still change it. A secretary's own list and count have only their own lessons.
- When a change to the calendar takes a moved or skipped lesson off its date, the move or skip is set aside. It holds no period and blocks nothing, not even a shorter day.
- When a later change puts that lesson back on that date, the move or skip comes back. A move keeps its period against a lesson that usually has it, which then has a new clash.
- But if an ordinary dated reservation has that period by then, or the day no longer has it, the move is dropped for good. The lesson is then at its usual period, or is a new clash.
- A move on a date that has passed comes back even if the day has lost that period.
- If a reservation has kept a lesson out of a period that ended earlier today, it can't be canceled until that lesson is moved or skipped, or the day has passed. An event can, since it keeps that period.
- A moved lesson stays moved if the dated reservation is canceled. Its teacher can move it back.
- A lesson that was moved into a free period keeps it if someone later reserves that period for every cycle. The newcomer has the clash.
- A teacher gets a notice and an email when a calendar change gives them a clash or ends one, sets aside, brings back or drops their move or skip, or closes or reopens the day of their dated reservation. Days that have passed are left out. A secretary is told what their own change to the calendar does to their reservations.
- They also get one when a secretary cancels their reservation, when a secretary moves or skips their lesson, which names that secretary, and when someone else's cancellation, move or skip gives their clashing lesson its period back. Nobody is told of their own cancellation, move or skip.
- One change sends each person at most one notice and one email, which name all that it did to them.
- Each person's emails are sent in the order of their notices, so one that's held up holds up their later ones.
- A clash that a change to the calendar causes is marked new until the next such change, even once it's settled. The mark goes for good if the lesson's reservation is canceled, if nothing else has its period any more, or if an event puts the lesson out, even from the period that it was moved to.
- Closing a range of days keeps the reasons of those that were already closed.
- A new first day or cycle length renumbers the year as a closure does, but with no preview.
- The book opens on the week that's under way, or on a weekend the coming one. Once the year is over, it opens on the year's last week.
- The weeks run from the year's first day to its last, and further if a dated reservation that's still to come was left outside the year.
- An open reserve dialog follows its date's number and keeps its title. While the date has no school, it says so and offers nothing.
- An open dialog stays on its reservation, lesson or clash, with what was entered, when Back or midnight changes the screen behind it.
- One person may hold both rooms at once. The free periods that they're offered, for a lesson, a visit's new date or a new dated reservation, say what they have in the other room. Such a period can still be chosen, and starts ticked if it would have anyway.
- The cycle or the day can't be shortened while a reservation or an event needs the part that would go.
- On a phone the week's rows are all one height, so long titles and reasons are cut short there.
- A disabled person's reservations stay until the secretary cancels them.

### Changing a visit's date
- A visit is all of one person's dated reservations that have the same title, room and date. Spaces at a title's ends don't count, but any other difference does. An event's periods are never part of one.
- The details of any of them offer its holder "Change the date", and the form names the visit's periods. Its date needn't be closed, and may have passed.
- They pick a different school day, and one or more of the room's periods that are free then and haven't ended. Those of the old periods that can be had start ticked.
- The visit then has just the chosen periods, with the title, room and holder of the reservation that was opened, and nothing on its old date.
- If it can't be done, nothing changes, and the form says why. A period that's taken while the form is open stays ticked, and is refused. If the visit has been renamed meanwhile, or has gained or lost a period, the first press is stopped. If the reservation that was opened has gone, the dialog says so in place of the form.
- A visit that has kept a lesson out of a period that ended today can't change its date until that lesson is moved or skipped, or the day has passed. The form says so.
- Nobody is told when a visit leaves a day that has passed. The week then shows the lesson that it kept out in its usual place.
- A lesson that the visit had kept out has its period back. Its teacher gets one notice and one email, which say who gave which visit a new date, unless they did it. A lesson that was moved or skipped meanwhile stays so, and its teacher isn't told.

### Events
- An event has a title, a room, a first and last date in the school year, and some or all of the periods. It has those on every weekday of its dates, even a closed one, which counts if it's reopened.
- It's refused whole if a dated reservation or another event has any of its periods that haven't ended, and the refusal names the first. It needs a period still to come on a school day, and one that's under way counts.
- A preview lists each lesson that would lose its room, with its teacher, and whether its day would have a free period. Those clashes aren't marked new.
- A lesson that was moved into an event's period is a clash, but keeps its move, and has that period back if the event gives it up. So does a move that comes back to an event's period. Once it's moved again or skipped, it only stays in the list of clashes if something else has its usual period.
- An event is changed or canceled as a whole, and a change has the same preview and refusals. Its periods that have ended stay on the week, even once it's canceled, and take any new title.
- An event that's over can be given a new date, from the week. One that has been canceled can't.
- When it gives up a period, a lesson that was moved or skipped meanwhile stays so.
- One button skips all of an event's clashes whose days have no free period that's still to come. Clashes that would have to share one free period aren't skipped.
- For each booking, change, cancellation or use of that button, a teacher gets one notice and one email. It names the event, and each of their lessons that lost its room, got it back, was skipped, or is still moved or skipped though the event has just left its usual period free.
- Whoever booked it is told if another secretary changes or cancels it. Nobody is told of their own act, or of a save that changes nothing.
- An event is listed until its last period has ended, with how many of its clashes are unsettled, and a warning if it has no school day left.
- A closure's preview, its notices, and the fixed dates under My lessons name an event once. It's only said to have lost or regained a school day if that's one of its present dates.
- In all else it counts as a dated reservation of whoever booked it.

### New period times, or a new time zone
- They can make a period that had ended one that's still to come. An event that lists it then takes it at once, and one that's canceled or no longer lists it gives it up.
- Lessons lose or regain the room as when an event is changed. Each teacher gets one notice and one email, in which each line names its event. A lesson whose period passes straight from one event to another is still a clash, so its teacher isn't told again.
- The settings are refused whole if an event would need a period that a dated reservation has, or that another event lists too. The refusal names both.
- If the same save changes the year or the cycle, each person still gets one notice, and so does the secretary who saved it. A lesson that stays on its date and loses the room to an event isn't marked new. One that comes to a new date is told of and marked as after any change to the calendar.
