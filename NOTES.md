# Notes

## Open questions
There are none.

## Rules that always hold

### Who sees and does what
- A visitor sees only the sign-in form. Anyone who confirms an email address can join as a student, with no invitation.
- A student sees what has been announced, with every change to it. They learn nothing else about the center: not a plan, a flag, a test that hasn't been announced, or even a batch's name.
- Once a test has been announced for a batch, it never leaves the screen of a student who has picked that batch. Nobody changes someone else's pick, not even the head.
- A teacher sees the syllabus, every plan and every test, and changes only the plans that the head has given them. The head can't change a teacher's plan, but can hand it to another teacher or take it over. No history is kept of who has had it or changed it.
- Nobody reads a teacher's reason but the head and that teacher, even after the course changes hands. It's shown with the name of whoever gave it. One that was saved without a name is shown only to the head, as from an unnamed teacher.
- Only the academic head changes the syllabus, the batches, the holidays, who teaches what, the tests, the announcements and people's roles, or puts tests off. Only the head sees email addresses.
- A teacher's first screen has the next three tests that any of their batches sits, and the swaps for those. The head's has the center's next three, even if they teach, and so does that of a teacher with no batches.

### Who sits a test
- Until it's announced, a test is for all batches, including later ones, unless the head picks some, at least one. It loses a batch that's removed, and if it's left with none, nothing qualifies until the head picks again.
- An announcement names its batches, so a batch that's added to the center later doesn't sit that test. A batch can't be removed while it's announced as sitting a coming test that isn't canceled, and the refusal names the test.
- Only a test's own batches count for it, in verdicts, counts, its table, flags, swaps, previews and a plan's screen and chart. Another batch holds nothing back, and owes it no reason.
- A test that was announced before the release in which announcements began to name batches (saved/0004) is for all batches, including later ones, until its next announcement points out who sits it. Until then, a batch that's removed leaves it without a word to students. Every student sees such a test, both before and after that announcement.

### Qualifying and announcing
- A chapter qualifies for a test only if the test has batches, and each is expected to finish it before the test day. Finishing on the day is too late, and a batch that hasn't planned it holds it back. On the test day, only chapters that are marked as taught qualify.
- Every chapter on a list qualifies at the moment that the list is announced.
- An announcement is never edited or removed. A change of chapters, batches, name or date, or a cancellation, is a new announcement that says why. Nothing is announced for a test once its day has passed, or it's canceled.
- When an announced chapter stops qualifying, the list stays as it is. The slip is flagged for the head and for the teacher of each late batch, until it's put right or the test is over. Any new announcement for that test has to drop the chapter or the late batch, or move the test late enough.
- Picking a batch or a chapter in a form never saves or announces anything. Enter in a box that picks them, including a tick box, doesn't send the form.

### Putting off tests
- Every test on or after the first day moves by just that many calendar days, or none does. That's so whether it's announced or not, and whichever batches sit it, but a canceled test stays where it is. Each keeps its name, chapters and batches, and no plan or holiday changes.
- Each announced test that moves gets one new announcement, with the head's reason, and every rule for announcements applies to it. So it points out any new names, and names the present batches if the test had named none. If a chapter would still be late on the new day, no test moves, and the refusal names the test, the chapter and the batches.
- The head sees each test that would move, with both days. If those tests, their names, their days or whether they're announced have changed by the time that it's sent, it's refused, and they can try again. A test whose chapters or batches have changed moves with its new ones.
- One opening of the form moves the tests once at most, however often it's pressed, and whatever is typed in between. If no try got through, pressing again works. When the page learns that a try was saved, the form closes and says so, and if it learned that without a reply, the message stays until it's dismissed. Reloading the page, or opening the form again, starts a new opening.

### Class days and holidays
- Classes meet from Monday to Saturday, except on holidays. A holiday's days count alike whether they've gone or are to come.
- A chapter gets its number of class days when it's added, or when other dates are typed for it. Finishing it counts as typing its dates, so if it's reopened, it has the class days that it really took.
- That number falls only if its teacher types other dates, finishes it or gives days up. No reordering or change of holidays alters it, and saving "Change dates" with both dates as they were changes nothing.
- Neither a holiday nor a passing day changes a plan's saved dates, a taught chapter or an announced list.
- In a plan from before the release that began to save those numbers (saved/0003), a chapter has the class days that its dates gave it when that release was installed. So a holiday that was added before then delays nothing in it.

### Expected days
- Verdicts, announcing, flags, swaps and previews all judge a chapter that isn't marked as taught by its expected last day, which is never earlier than planned.
- If a later holiday leaves a chapter too few class days, it's expected to run on until it has them all.
- If its expected day has passed, it counts as finishing today, and the next chapter starts no earlier than the first class day that's today or later. After any other chapter that's expected later than planned, the next starts no earlier than the class day after it ends.
- A chapter that's delayed needs all of its class days from its new start. A gap in the plan takes up a delay.
- A chapter is due on its planned last day, or on the day that a holiday has pushed it to, whether the holiday took its own days or those of a chapter before it. Waiting for an overdue chapter doesn't put that day off.
- It isn't called overdue, or asked to be marked, until its due day has passed. "Finish" suggests that day, or today if that's earlier. "All taught as planned" stops short of a chapter that a holiday has delayed, even once it's overdue.

### Changing a plan
- A teacher may make an announced chapter late, but has to give a reason. That's so if it becomes late by its expected day, and also if it becomes late by its planned day, even where it's already flagged.
- No drag, swap or taking out changes a chapter that has been taught, or moves one whose first day is today or later onto a day that has gone.
- What a teacher sees before saving is what gets saved, including which chapters are marked as taught. If midnight or a new holiday has altered the dates by the time that a change arrives, it's refused, and they can try again.

### Suggested swaps
- A swap is two chapters in one plan, neither of which has begun. A chapter has begun once its planned first day has come, even if it's still waiting for an overdue chapter or a holiday.
- It never makes an announced chapter late by its expected day. It may need a reason, if it rescues one announced chapter, and another that's already flagged becomes late by its planned day too. The preview says so.
- It never puts a chapter ahead of one that the syllabus says it builds on, though a teacher may choose that order. Only direct links count, so a chain is broken by a chapter that isn't in the plan.

## Other rules that people will notice

### Dates and limits
- Days are Kota's (UTC+5:30), wherever the reader is.
- A day that isn't in Kota's present year has its year wherever it's shown, even in an old announcement, apart from on the calendar leaf beside a test's full date.
- A date that's typed, and the new day of a test that's put off, have to be within two years of today, which means 731 days. A subject has at most 100 chapters.
- A holiday lasts from 1 to 60 days. It's listed, and can be added, changed or removed, until its last day is more than 60 days ago. The head can move its last day either way within those limits, but can't change its first day or its name.
- Tests are put off by 1 to 60 days, and there has to be one to move. The first day is today, even past midnight, unless the head types a later one. A reason is needed, and kept, only for announced tests.

### The center
- A teacher who is disabled or made a student loses their courses, and doesn't get them back by being restored. The plans stay, for the next teacher.
- Removing a batch removes its plans. A chapter can't be removed while it's in a plan or on the list for a coming test, nor a subject while it has chapters.
- In a box for batches or chapters, spaces around what's typed are ignored. Enter adds the option that's highlighted, and does nothing if there's none.

### Plans
- A batch is taught one chapter of a subject at a time, though one may start on the day that another ends. Chapters are marked as taught in order, and only the latest can be reopened.
- When a chapter's last day changes, those that follow straight on from it move too, earlier or later, as far as a gap that takes up the difference.
- A chapter that reordering gives new dates gets back any days that a holiday took, which delays those after it.
- If reordering would put a chapter that's still to start before today, it starts on the first class day that's today or later. The chapters after it are delayed, even one that was under way. Dragging it back doesn't bring back the earlier dates.
- Chapters whose first day has passed can be reordered among past days, so that a teacher who joins mid-term can record what happened. A date that's typed, to add, change or finish a chapter, can put that chapter and those after it in the past.
- A drag shows its new dates and asks first if it costs a test a chapter, needs a reason, or delays a chapter that has begun, even an overdue one, so that it ends today or later. Any other is saved at once.
- "Change dates" follows the saved dates until one is typed, and its preview has the old and the new number of class days of each chapter whose number it alters. While both dates are the saved ones, it offers to give up any days that holidays took, which leaves the chapter with the class days that those dates have.
- A chapter has no class days if it's typed wholly on days off, or gives them all up. It's then expected as planned, and is listed with the one day that it needs if it's moved or delayed.
- A plan's lists and previews show the expected last day beside the planned one where they differ. A test's table has only the expected one, the chart has only planned days, and the first screen's cards have the planned first day and the due day.
- If the reply to a change of plan is lost, its form closes once the plan is seen to be what it showed.

### Flags and swaps
- A flag gives the expected day, and says if a holiday or an overdue chapter, which it names, is behind it. On the test day, the overdue chapter's own flag says that it hasn't been marked as taught.
- A flag shows the teacher's reason. That's for the one slip, so it isn't shown again once the chapter is back on time or the test has a new announcement.
- A reason from before the release that began to save which announcement it was for (saved/0002) is a special case. If its test has been announced more than once, it's shown only before the test day, and only while the chapter's planned day is late.
- A swap is suggested if it adds a chapter to a test and costs that test none, or if it puts an announced chapter back on time. None is suggested for an unannounced chapter that two batches hold back, even if they have the same teacher.
- A swap says so if it costs any test a chapter that hasn't been announced. Each stands alone, so making one may rule out another.
- The first screen leaves out the swaps that would just lengthen a list that has gone out. A test's screen and a plan's have them all.
- Swaps and previews give the date beside the name of a test if another coming test has that name, in any capitals.

### Setting and announcing a test
- A test's card and screen say who sits it. While setting or announcing one, the head sees what would qualify as the choice of batches changes.
- The head chooses which of the qualifying chapters to announce, and has to choose at least one. A list can be announced or changed on the test day itself.
- While the form for announcing is open, its day, its batches and its ticks stay as the head left them. It says so if that day or those batches are no longer the test's. A chapter counts as tested before only if one of the form's batches sat that test.

### What students read
- Students read which batches sit each test, and which were added or dropped by each change.
- A test keeps the names of the chapters, subjects and batches that it was announced with, even through a cancellation, until its next announcement points out the new ones. Each announcement has its chapters in the syllabus's order at the time, and a new order isn't pointed out.
- A student starts by seeing all announced tests. They may pick a batch from those that any announcement of a coming test has named, even a test that's canceled or has dropped it. The pick is saved with their account, lasts until they change or clear it, and always shows on their screen.
- A batch is offered under the name that it was last announced with, for any test. If two have the same name, each says which coming tests it sits.
- With a batch picked, a student sees just the tests that have ever been announced for it. One that has dropped their batch says so in place of its chapters, and still shows every change.
