# Reviews

## January 9, 2027, at 90c9648

### What was tried
- **The built server,** with two teachers, two secretaries and a mail relay, late on a school day. It got 3,000 random acts, including changes to the settings, and then 900 more from six callers at once. None gave a 500. After each of the 3,000, the week, the list of clashes and each person's count agreed, and a visit had changed its date whole or not at all. The book was the same after a kill and a restart. In a shorter run, every notice was mailed, though a backlog of 100 for one person took five minutes.
- A stranger, a teacher asking for a secretary's acts, a repeated request, the years 0 and 9999, and titles with line breaks, control characters, markup and 60 emoji, which reach a mail's subject.
- **The page,** in scenes and in Chromium: Back, midnight, outages and reloads with a form open, two secretaries changing one event, double clicks, and a phone.

No lost reservation, double booking of a room or way past a permission was found. The bugs are all in what people are told.

### Bugs, worst first
Each starts on March 1, 2027, in a year of March 1 to 31 with a cycle of 6 days. There are 4 periods, and the first ends at 9:00.

1. **A closure says that an event on another date has no school.**
   - Input: the secretary books "Picture day" in the gym for all of March 4. At 9:05 that day, they change it to March 10, and then close March 4 for snow.
   - Right: nothing says that Picture day needs new dates. It's on March 10, which is a school day.
   - Seen: the preview says that Picture day "stays on a closed day". Whoever booked it gets a notice and an email: "Picture day (Gym, Wed, Mar 10, periods 1 to 4) is on a day with no school. It hasn't moved, so check its dates." Reopening March 4 then says that the event on March 10 "is on a school day again".
2. **A dialog says that a reservation has been canceled when it hasn't.**
   - Input: Bo has "Author's visit" in periods 2 and 3 of March 5. He presses "Next week" and then "Week", opens the visit, and presses the browser's Back. Or March 5 is closed, and he has "Change the date" open on the first screen as that Friday passes midnight.
   - Right: the dialog closes, or goes on showing the visit, which nobody has touched. NOTES.md keeps that message for a reservation that has gone.
   - Seen: "This reservation has been canceled, or given a new date." At midnight it replaces the half-filled form. After the same Back, Ann's lesson on March 4 reads "This lesson is no longer on Thursday, March 4", though it is.
3. **A visit is offered a period in which its holder has the other room, with no word of that.**
   - Input: Bo has that visit in the gym, and also the library in period 2 of every Day 1. He presses "Change the date" and picks March 9, which is Day 1.
   - Right: period 2 says that he has the library then. NOTES.md says, "The free periods that they're offered say when they have the other room", and a lesson's offers do.
   - Seen: period 2 starts ticked with no remark, and is saved. The form for a new dated reservation has no such remark either. If the rule is only meant for lessons, it's NOTES.md that's wrong.
4. **After a snow day, an open reserve dialog lists the old day's free periods.**
   - Input: in the gym, Ann has period 2 of Day 4 and period 4 of Day 3. Bo opens "Reserve" on period 1 of March 4. The secretary closes March 2, which makes March 4 Day 3.
   - Right: "Free periods that day" has 1, 2 and 3, since NOTES.md says that the dialog follows its date's number.
   - Seen: it says "Every Day 3", but ten minutes later still lists 1, 3 and 4. Period 2 is free and can't be chosen, and period 4 is refused on saving.

### For the owner to decide
Each of these is as README.md or NOTES.md describes it. They were tried, and could hurt someone.
- **Renaming splits a visit.** "Rename" changes only the period that was opened, and a space at the end is enough. "Change the date" then leaves the other period on the old date. The only sign is that the form names one period.
- **If the snow day is entered after it has passed, the visit's holder isn't told,** and the visit is no longer under My lessons. They have to find it in the earlier week. If the year's first day has since been put after that week, it can't be reached at all.
- **Entering next year's dates in spring empties the rest of this year's timetable,** with no preview. A teacher who has only rotating lessons, and no clash or move, gets no notice.
- **A visit can take the period of a move that's set aside,** with no warning to its holder. If the closure is then taken back, the move is dropped for good, and its teacher may have a new clash.
- **NOTES.md's two open questions.** An author who fails to come can't be given a new date that day, once a lesson has lost an ended period to the visit. If it's done on a later day, the week shows that lesson as if it had had the room, and its teacher isn't told.

## January 9, 2027, a second review, at e2f1ba5
The code is as it was, so the four bugs above still stand. This review looked where that one didn't.

### What was tried
- **Accounts:** inviting an address that's taken or odd, inviting again, withdrawing, disabling and enabling, for both roles. Two secretaries demoted each other at once 150 times, and one was always left. A session ended under an open form, and Back was pressed after signing out.
- **Settings:** new period times and a shorter day in mid-year, a shorter and a longer year, two secretaries editing at once, and the first set-up from browsers in three time zones.
- **The saved data:** an upgrade from the build at 4c2c29a, going back to that build once there's an event, two servers on one folder, and each file cut in half or removed. The server either came back with the book or refused to start.
- **The page:** dates typed key by key in Chromium, a reservation or an event that changes behind its "Cancel?" question, the clash list's filter and pages, and 36 scenes of up to 150 random steps. A full school's screens were opened at three widths. With 609 clashes, each screen's query that was timed took under 20 ms.

No lost data, double booking of a room or way past a permission was found. Backups and `stet deploy` weren't tried.

### Bugs, worst first
Each starts on March 1, 2027, in a year of March 1 to 31 with a cycle of 6 days. The periods end at 9:00, 10:00, 11:00 and 1:45. In the gym, Ann has "2B dance" in period 1 of Day 5, which is March 5. For a *late start*, the secretary changes periods 1 to 3 under Settings to 10:15–11:00, 11:15–12:00 and 12:15–1:00.

1. **After a late start, a canceled event keeps a lesson out of a period that's still to come.**
   - Input: "Picture day" has the gym for all of March 5. At 9:05 that day the secretary cancels it, and then enters a late start.
   - Right: Ann has the gym at 10:15, or else the secretary can free it. NOTES.md lets a canceled event keep only its periods that have ended, and this one hasn't begun.
   - Seen: Ann's lesson is a clash, since "Picture day (School office) has the gym in period 1 that day". The event isn't listed, and its tile says only that it has been canceled, and "keeps the periods that had already ended". A request to cancel that period is refused, and so is a new event over it. If Picture day is changed to March 10 in place of being canceled, it keeps that period too.
2. **After a late start, an event lacks a period that it lists, and saving it doesn't do what the preview says.**
   - Input: at 9:05 on March 5, the secretary books "Picture day" in the gym for periods 1 to 4 of that day, and then enters a late start. They press "Change", and save the event as it is.
   - Right: the event has period 1, and Ann is told of her clash, at least once it's saved. NOTES.md says that an event has its periods on every weekday of its dates, and that a preview lists each lesson that would lose its room.
   - Seen: the preview says that 2B dance "would lose its room", and the page then says "The event is changed". Events lists it for "periods 1 to 4", with no clashes. But the week still gives Ann the gym at 10:15, and she gets no notice, so both expect the room.
3. **A screen reader isn't given the warning that a teacher has the other room.**
   - Input: Ann's lesson clashes on March 5, and she has "2B reading" in the library in period 3 of that day. She tabs through the offers under My lessons.
   - Right: period 3 says that she has 2B reading then, as NOTES.md promises, and as the button does to the eye.
   - Seen: in Chromium's accessibility tree, its name is just "Move … on Fri, Mar 5 to period 3", like the others', and it has no description. No real screen reader was tried.

### For the owner to decide
Each of these was tried, and could hurt someone.
- **A closure that runs past the year's end is cut short, with no word of that.** In this year, closing March 29 to April 2 is announced as "School is closed Mon, Mar 29 to Fri, Apr 2". If the year is then made longer, April 1 and 2 are school days, and use up two numbers.
- **A slip in a closure's year closes the rest of the school year.** March 4 through March 5, 2028 closes 20 days. The preview shows five of them and no total, and the notices say "Thu, Mar 4 to Sun, Mar 5". It can be reopened.
- **A shorter day can hide a snowed-out visit.** Bo has just period 4 of March 9, which is closed. On March 10 the day is cut to 3 periods, which is allowed. No screen then has his visit, so he can't change its date as the ticket offers.
- **A snowed-out event leaves Events and My lessons when its last period would have ended,** though it never took place. If the snow day is entered on a later day, whoever booked it isn't told either.
- **An invitation that no longer works still reads "Invited".** That's after a week, or after Disable and Enable. Inviting the address again mends it, but the list gives no sign that it's needed.
- **Notices from while mail wasn't set up are mailed once it is.** README.md says that they only show in the app.
- **On a phone, a clash's date doesn't lead to that day.** Pressing "Fri, Mar 5" under Clashes, for a week that hasn't begun, shows Monday and Tuesday. Friday is off to the side.
