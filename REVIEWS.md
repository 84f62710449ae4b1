# Reviews

## January 9, 2027, at 90c9648

### What was tried
- **The built server,** with two teachers, two secretaries and a mail relay, late on a school day. It got 3,000 random acts, including changes to the settings, and then 900 more from six callers at once. None gave a 500. After each of the 3,000, the week, the list of clashes and each person's count agreed, and a visit had changed its date whole or not at all. The book was the same after a kill and a restart. In a shorter run, every notice was mailed, though a backlog of 100 for one person took five minutes.
- A stranger, a teacher asking for a secretary's acts, a repeated request, the years 0 and 9999, and titles with line breaks, control characters, markup and 60 emoji, which reach a mail's subject.
- **The page,** in scenes and in Chromium: Back, midnight, outages and reloads with a form open, two secretaries changing one event, double clicks, and a phone.

No lost reservation, double booking of a room or way past a permission was found. The bugs are all in what people are told.

### Bugs, worst first
Each starts on March 1, 2027, in a year of March 1 to 31 with a cycle of 6 days. There are 4 periods, and the first ends at 9:00.

1. **A closure says that an event on another date has no school.**
   - Input: the secretary books "Picture day" in the gym for all of March 4. At 9:05 that day, they change it to March 10, and then close March 4 for snow.
   - Right: nothing says that Picture day needs new dates. It's on March 10, which is a school day.
   - Seen: the preview says that Picture day "stays on a closed day". Whoever booked it gets a notice and an email: "Picture day (Gym, Wed, Mar 10, periods 1 to 4) is on a day with no school. It hasn't moved, so check its dates." Reopening March 4 then says that the event on March 10 "is on a school day again".
2. **A dialog says that a reservation has been canceled when it hasn't.**
   - Input: Bo has "Author's visit" in periods 2 and 3 of March 5. He presses "Next week" and then "Week", opens the visit, and presses the browser's Back. Or March 5 is closed, and he has "Change the date" open on the first screen as that Friday passes midnight.
   - Right: the dialog closes, or goes on showing the visit, which nobody has touched. NOTES.md keeps that message for a reservation that has gone.
   - Seen: "This reservation has been canceled, or given a new date." At midnight it replaces the half-filled form. After the same Back, Ann's lesson on March 4 reads "This lesson is no longer on Thursday, March 4", though it is.
3. **A visit is offered a period in which its holder has the other room, with no word of that.**
   - Input: Bo has that visit in the gym, and also the library in period 2 of every Day 1. He presses "Change the date" and picks March 9, which is Day 1.
   - Right: period 2 says that he has the library then. NOTES.md says, "The free periods that they're offered say when they have the other room", and a lesson's offers do.
   - Seen: period 2 starts ticked with no remark, and is saved. The form for a new dated reservation has no such remark either. If the rule is only meant for lessons, it's NOTES.md that's wrong.
4. **After a snow day, an open reserve dialog lists the old day's free periods.**
   - Input: in the gym, Ann has period 2 of Day 4 and period 4 of Day 3. Bo opens "Reserve" on period 1 of March 4. The secretary closes March 2, which makes March 4 Day 3.
   - Right: "Free periods that day" has 1, 2 and 3, since NOTES.md says that the dialog follows its date's number.
   - Seen: it says "Every Day 3", but ten minutes later still lists 1, 3 and 4. Period 2 is free and can't be chosen, and period 4 is refused on saving.

### For the owner to decide
Each of these is as README.md or NOTES.md describes it. They were tried, and could hurt someone.
- **Renaming splits a visit.** "Rename" changes only the period that was opened, and a space at the end is enough. "Change the date" then leaves the other period on the old date. The only sign is that the form names one period.
- **If the snow day is entered after it has passed, the visit's holder isn't told,** and the visit is no longer under My lessons. They have to find it in the earlier week. If the year's first day has since been put after that week, it can't be reached at all.
- **Entering next year's dates in spring empties the rest of this year's timetable,** with no preview. A teacher who has only rotating lessons, and no clash or move, gets no notice.
- **A visit can take the period of a move that's set aside,** with no warning to its holder. If the closure is then taken back, the move is dropped for good, and its teacher may have a new clash.
- **NOTES.md's two open questions.** An author who fails to come can't be given a new date that day, once a lesson has lost an ended period to the visit. If it's done on a later day, the week shows that lesson as if it had had the room, and its teacher isn't told.
