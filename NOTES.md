# Notes

## Open questions
There are none.

## Rules that always hold

### Who sees and does what
- A visitor sees only the sign-in form.
- Anyone who confirms an email address can join as a student, with no invitation, and then sees nothing but announcements.
- A student sees what has been announced, with every change to it. They learn nothing else about the center: not a plan, a flag, a test that hasn't been announced, or even a batch's name.
- Once a test has been announced for a batch, it never leaves the screen of a student who has picked that batch.
- Nobody changes someone else's pick of batch, not even the head.
- A teacher sees the syllabus, every plan and every test, and changes only the plans that the head has given them.
- The head can't change a teacher's plan, but can hand it to another teacher or take it over. The faculty see whose it is now, and no history is kept of who has had it or changed it.
- Nobody reads a teacher's reason but the head and that teacher, even after the course changes hands. It's shown with the name of whoever gave it. One that was saved without a name is shown only to the head, as from an unnamed teacher.
- Only the academic head changes the syllabus, the batches, the holidays, who teaches what, the tests and who sits them, the announcements and people's roles. Only the head sees email addresses.

### Who sits a test
- Until it's announced, a test is for all batches, including later ones, unless the head picks some, at least one.
- An announcement names its batches. A batch that's added to the center later doesn't sit that test.
- Who sits an announced test changes only by an announcement that says why, even if nothing else changes.
- A batch can't be removed while it's announced as sitting a coming test that isn't canceled. The refusal names the test. An unannounced test just loses the batch, and if it's left with none, nothing qualifies until the head picks again.
- A test that was announced before the upgrade is for all batches, including later ones, until its next announcement points out who sits it. Every student sees it, both before and after that.
- Such a test doesn't stop a batch from being removed, since it names none. The batch then leaves it without a word to students.
- Verdicts, counts, a test's table, flags, swaps and previews go by the test's batches alone. Another batch holds nothing back, gets no flag or swap for that test, and owes it no reason.

### Chapters and tests
Here "every batch" means every batch that sits the test.
- A chapter qualifies for a test, and can be announced, only if the test has batches, and every batch is expected to finish it before the test day. Finishing on the day is too late.
- A batch that hasn't planned a chapter holds it back.
- On the day of a test, only chapters that are marked as taught qualify.
- Every chapter on a list qualifies at the moment that the list is announced.
- An announcement is never edited or removed. A change of chapters, batches, name or date, or a cancellation, is a new announcement that says why, and students see them all.
- Nothing is announced for a test once its day has passed.
- When an announced chapter stops qualifying, the list stays as it is. The slip is flagged for the head and for the teacher of each batch that isn't expected to finish it in time, until it's put right or the test is over.
- The head may leave a slipped chapter on a list, where it stays flagged. But any new announcement for that test has to drop the chapter or the late batch, or move the test late enough.
- A suggested swap is two chapters in one plan, neither of which has begun. A chapter has begun once its planned first day has come, even if it's still waiting for an overdue chapter or a holiday.
- A suggested swap never makes an announced chapter late by its expected day. It may need a reason, if it rescues one announced chapter, and another that's already flagged becomes late by its planned day too. The preview says so.
- No suggested swap puts a chapter ahead of one that the syllabus says it builds on. Only direct links count, so a chain is broken by a chapter that isn't in the plan. A teacher may still choose that order.

### Picking in a form
- Picking a batch or a chapter in a form never saves or announces anything. Enter in a box that picks them, including a tick box, doesn't send the form.

### Putting off tests
- Only the head can put off tests.
- Every test on or after the first day moves, whether it's announced or not, and whichever batches sit it. A canceled test stays where it is.
- Either all of those tests move, each by just that many calendar days, or none does.
- One opening of the form moves the tests once at most, however often it's pressed, and whatever is typed in between. When the page learns that a try was saved, the form closes and says so. If no try got through, pressing again works.
- Each keeps its name, chapters and batches. No plan or holiday changes.
- Each announced test that moves gets one new announcement, with the head's reason, and every rule for announcements applies to it.
- No test is put off if an announced chapter would still be late on its test's new day. The refusal names the test, the chapter and the batches.
- The head sees each test that would move, with both days. If those tests or their days have changed by the time that it's sent, it's refused, and they can try again.

### The first screen
- A teacher's has the next three tests that any of their batches sits, and the swaps for those. The head's has the center's next three, even if they teach, and so does that of a teacher with no batches.

### Expected days
Verdicts, announcing, flags, swaps and previews all judge a chapter that isn't marked as taught by its expected last day.
- A chapter gets its number of class days when it's added or other dates are typed for it. Holidays that are added, changed or removed later don't alter that number, and it keeps it when moved. In a plan that an older release saved, it has the class days that its dates gave it at the upgrade.
- While it's in a plan, that number falls only if its teacher types other dates, finishes it, or gives days up. Saving "Change dates" with both dates as they were changes nothing.
- If a later holiday leaves it too few, it's expected to run on until it has them all.
- If that day has passed, it's overdue, and counts as finishing today. The next chapter then starts no earlier than the first class day that's today or later.
- After any other chapter that's expected later than planned, the next starts no earlier than the class day after it ends.
- A chapter that's delayed needs all of its class days from its new start. A gap in the plan takes up a delay.
- No chapter is expected earlier than planned.
- A holiday's days count alike whether they've gone or are to come.
- Neither a holiday nor a passing day changes a plan's saved dates, a taught chapter or an announced list.
- A change needs a reason if it makes an announced chapter late by its expected day. It also needs one if it makes it late by its planned day, even where it's already flagged.

### Marking chapters
- A chapter is due on its planned last day, or on the day that a holiday has pushed it to, whether the holiday took its own days or those of a chapter before it. Waiting for an overdue chapter doesn't put that day off.
- It isn't called overdue, or asked to be marked, until that day has passed. "Finish" suggests that day, or today if that's earlier.
- "All taught as planned" stops short of a chapter that a holiday has delayed, even once it's overdue.

### Reordering a plan
- No drag, swap or taking out moves a chapter whose first day is today or later onto a day that has gone.
- Reordering never changes a chapter that has been taught, or any chapter's number of class days.
- What a teacher sees before saving is what gets saved, including which chapters are marked as taught. If midnight or a new holiday has altered the dates by the time that a change arrives, it's refused, and they can try again.

## Other rules that people will notice
- Days are Kota's (UTC+5:30), wherever the reader is.
- A day that isn't in Kota's present year has its year wherever it's shown, even in an old announcement. The calendar leaf beside a test's full date has only the month and the day.
- Classes meet from Monday to Saturday, except on holidays. A chapter that's typed wholly on days off is expected as typed, and needs one class day if it's moved or delayed.
- A holiday lasts from 1 to 60 days. The head can change its last day, to an earlier or a later one, but not its first day or its name.
- A holiday is listed, and can be added, changed or removed, until its last day is more than 60 days ago. Its last day can't be changed to one that long ago.
- A holiday that was added before the upgrade delays nothing in a plan that was saved then.
- A plan's lists and previews show the expected last day beside the planned one where they differ. A test's table has only the expected one. The chart has only planned days, and the first screen's cards have the planned first day and the day that the chapter is due.
- A flag gives the expected day, and says if a holiday or an overdue chapter, which it names, is behind it. On the test day, the overdue chapter's own flag says that it hasn't been marked as taught.
- "Change dates" offers to give up lost days while both dates are the saved ones, and holidays have left them too few class days. The chapter then has the class days that those dates give it, which may be none. A chapter with none is listed with the one day that it would need if it moved.
- That form's preview gives the old and the new number of class days of each chapter whose number it alters. Until a date is typed, it follows the saved dates.
- Marking a chapter as finished on a day counts as typing its dates, so if it's reopened, it has the class days that it really took.
- A batch is taught one chapter of a subject at a time, though one may start on the day that another ends. Chapters are marked as taught in order, and only the latest can be reopened.
- When a chapter's last day changes, those that follow straight on from it move too, earlier or later. A gap in the plan takes up a delay.
- A chapter that reordering gives new dates gets back any days that a holiday took, which delays those after it.
- If reordering would put a chapter that's still to start before today, it starts on the first class day that's today or later. The chapters after it are delayed, each with all of its class days, even one that was under way. Dragging it back doesn't bring back the earlier dates.
- A drag shows its new dates and asks first if it costs a test a chapter, needs a reason, or delays a chapter that has begun, even an overdue one, so that it ends today or later. Any other is saved at once.
- If the reply to a change of plan is lost, its form closes once the plan is seen to be what it showed.
- Chapters whose first day has passed can be reordered among past days, so that a teacher who joins mid-term can record what happened. A date that's typed, to add, change or finish a chapter, can put that chapter and those after it in the past.
- A date that's typed has to be within two years of today, which here and for a test's new day means 731 days. A subject has at most 100 chapters.
- A teacher who is disabled or made a student loses their courses, and doesn't get them back by being restored. The plans stay, for the next teacher.
- Removing a batch removes its plans. A chapter can't be removed while it's in a plan or on the list for a coming test, nor a subject while it has chapters.
- The head chooses which of the qualifying chapters to announce, and has to choose at least one. A list can be announced or changed on the test day itself. A cancellation is final.
- Tests are put off by 1 to 60 days, from today or a later first day. It needs a reason only if an announced test moves, and no reason is kept for the others. It's refused if there's no test to move, or if a new day is more than two years from today.
- If the page learns without a reply that tests were put off, its message stays until it's dismissed. Reloading the page, or closing the form and opening it again, starts a new opening.
- That form's first day follows today, even past midnight, until the head types one.
- A test that's renamed or first announced while that form is open counts as changed. One whose chapters or batches change doesn't, and moves with its new ones.
- Putting off an announced test counts as its next announcement. So it points out any new name of a batch, a chapter or a subject, and names the center's present batches for a test from before the upgrade.
- A test's card and screen say who sits it. While setting or announcing a test, the head sees what would qualify as the choice of batches changes.
- In a box for batches or chapters, spaces around what's typed are ignored. Enter adds the option that's highlighted, and does nothing if there's none.
- While the form for announcing is open, its day, its batches and its ticks stay as the head left them. It says so if that day or those batches are no longer the test's. A chapter counts as tested before only if one of the form's batches sat that test.
- A plan's screen, with its chart, has only the tests that its batch sits.
- Students read which batches sit each test, and which were added or dropped by each change. They read the name that a batch was announced with, until that test's next announcement points out its new one. A cancellation keeps the names as they were.
- A student starts by seeing all announced tests. They may pick a batch from those that any announcement of a coming test has named, even a test that's canceled or has dropped it, and may change or clear that. The pick is saved with their account, lasts until they change it, and always shows on their screen.
- A batch is offered under the name that it was last announced with, for any test. If two have the same name, each says which coming tests it sits.
- With a batch picked, a student sees just the tests that have ever been announced for it. One that has dropped their batch says so in place of its chapters, and still shows every change.
- A list keeps the names that it was announced with. Renaming a chapter or a subject reaches students only with that test's next announcement, which points it out. Each announcement has its chapters in the syllabus's order at the time, and a new order isn't pointed out.
- A teacher may make an announced chapter late, but has to give a reason, which the flag shows. A reason is for that one slip, so it isn't shown again once the chapter is back on time or the test has a new announcement. The oldest releases didn't save which announcement a reason was for, so for a test that has been announced more than once, theirs are shown only before its day, and only while the chapter's planned day is late.
- A swap is suggested if it adds a chapter to a test and costs that test none, or if it puts an announced chapter back on time. If it costs a chapter that hasn't been announced, for any test, it says so. Each suggestion stands alone, so making one may rule out another.
- Swaps and previews give the date beside the name of a test if another coming test has that name, in any capitals.
- The first screen leaves out the swaps that would just lengthen a list that has gone out. A test's screen and a plan's have them all.
- If two batches both hold back a chapter that hasn't been announced, no swap is suggested for it, even if they have the same teacher.
