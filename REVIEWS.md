# Reviews

## 9 January 2027, of e7766ec
I found one bug, in how dates are shown, and no wrong verdict, leak or lost data. Every case starts from the ticket's center on Monday 1 March 2027 (`center_with_series` in src/center.tests).

### What I tried
- **Putting off tests:** lost and late replies, going offline, pressing again, odd numbers and years, and doing it while another head has a test's form open.
- **On the built server:** a stranger, a post from another site, eight callers at once, and the same request again after a kill. The tests moved once.
- **Plans and people:** a week's closure, leaving a plan during a slow drag, signing out with a reason typed, inviting an address that's taken, joining while invited, an invitation that has expired, names in Hindi, and random steps on two screens.
- **Size:** with 20 batches, 90 chapters and 70 tests, the queries of the five busiest screens each took under half a second.

### The bug
**1. A day in another year is shown as if it were this year's, so a flag contradicts itself, and a year's move reads as a week's.** Dates up to two years away are allowed.
- **Input:** Verma opens "Change dates" for Optics, types 2028-03-20 as its last day, and gives a reason.
- **Right answer:** the head can tell that Optics finishes a year after Major 1. NOTES.md says that a flag gives the expected day, and the head goes by that to drop the chapter or move the test.
- **What it did:** the flag says "It's on Major 1, Sun 21 Mar, but it finishes on Mon 20 Mar", which reads as the day before the test. The test's table has Arjuna's "Mon 20 Mar" as too late for Optics, just below Bhima's "Sat 20 Mar" as in time for Vectors. The preview and the plan say "Mon 15 Mar – Mon 20 Mar", so once it's saved, only the weekday and "319 class days" hint at the year.
- **Likewise:** in "Announce a change" for Major 1, the head types 2028-03-28. The form says "Moving from Sun 21 Mar to Tue 28 Mar", and students read "Moved from Sun 21 Mar to Tue 28 Mar", which can never be edited. Only the card's heading has the year. "Put off tests" does give it.

### For the owner to decide
Each of these follows the notes, or is a gap that they or the README name, but could hurt someone.
1. **Saving "Change dates" untouched gives up the days that a holiday took.** With a holiday on 8–13 March, Arjuna's Vectors is expected on 20 March, and its Optics is flagged. Verma opens "Change dates" for Vectors and presses Save, typing nothing. Vectors now has no class day at all, yet counts as finished on 13 March, and the head's flag goes. The preview says "Back on time for Major 1: Optics", and not that six class days are lost. The plan then says "1 class day".
2. **After lost replies, a third press puts the tests off again.** In case 1 with every reply lost, the first press is saved. The second says "Your earlier try may have been saved… try again if you still need to". The form stays filled in, with the new days as its old ones, and once the network is back, a third press leaves Minor 1 on 21 March, with two announcements. That's so even if the second said "was saved". Tests can only be brought back one at a time.
3. **One flagged chapter stops the whole series from moving,** which is the open question in NOTES.md. Verma runs Optics to 29 March, and a heat wave closes 2–8 March. Putting off by 7 days is refused for Major 1, so Minor 1 too stays on 7 March, when the center is closed. The form gives no warning until it's sent.
4. **Putting off can tell students that chapters changed, without the head knowing.** Rename Units to "Units and Errors", and do case 1. The form shows only days, but students read "Removed: Units (Physics)" and "Added: Units and Errors (Physics)", with the reason "Heat wave".
5. **The head can change a teacher's plan and leave no trace.** They give themselves Arjuna's physics, swap Vectors and Optics, and hand it back. Verma's screen has the new order, and no word of it.
6. **A batch leaves a test from before the upgrade silently.** After the head removes Bhima, a student's screen is just as it was, with the test still for all batches.
7. **A plan's screen is slow at the limits.** With one batch, 100 chapters in a subject and 100 weekly tests, it took 8 s, and 14 s once the tests were announced and a holiday had delayed the plan. With 40 chapters and 80 tests, it took about 1 s.

## 9 January 2027, a second review, of b1e6e1e
The code is the same, so the bug above is still open. I found two more, both on the page, and no leak, panic or verdict that breaks the notes. Each case starts on Monday 1 March 2027, from the center in src/center.tests that it names.

### What I tried
- **In Chromium, on the built server:** typing dates and batches key by key, another time zone, ten tabs at once, and a pasted syllabus with blank lines and HTML.
- **In scenes:** a phone's width, screens left open past midnight, a test renamed under an open form, two teachers reviewing opposite swaps, and random steps from six of the head's screens. One random run, with two tabs and long waits, stopped with "more than 1000 requests with no time passing". I couldn't make that happen again, so I don't count it.
- **Dates:** 200,000 drawn plans with gaps, shared days and changed holidays. No added holiday or passing day brought a chapter forward, and marking one on the suggested day delayed no other.
- **Heads and data:** two heads demoting each other at once, a second server on the same data, a linked folder, and a log that's damaged, missing or cut short. I didn't try the backup tool, or a real mail relay.
- **Size:** 40 batches, 320 announced tests put off three times, and 3,000 invited students. Nothing that I timed took over a quarter of a second.

### The bugs
**1. Pressing Enter to add a batch can announce the test, without that batch.**
- **Input:** in `phased_center`, set a test on 9 April for Arjuna and Bhima, and open "Announce…". In the box that says "Add a batch", type "Nakula " with a space after it, or misspell it, and press Enter.
- **Right answer:** Nakula is added, or the form stays open. Enter is how that box adds a batch, as it does for "Nakula" with no space, and NOTES.md says that an announcement is never edited or removed.
- **What it did:** the box said "No matches", and Enter announced the test at once, "For Arjuna and Bhima", with every qualifying chapter, since those start ticked. The head can now only announce a change or cancel it, and students read either. It's the same in Chromium on the built server, where typing a batch that's already chosen does it too.
- **Likewise, with less harm:** in a chapter's "Builds on", typing "Waves " and pressing Enter closes the dialog, and the chapter doesn't build on Waves.

**2. A plan's chart hides a test that's on the same day as another, or just before it.** This one is small, since the Tests screen has them all.
- **Input:** in `center_with_series`, set "Quiz" on 8 March and "Major 1 Paper 2" on 21 March, and look at Verma's plan, 1280 pixels wide.
- **Right answer:** each of the five coming tests can be read, since the chart is where a teacher sees which chapters fall before which test.
- **What it did:** it names Quiz, Minor 2 and Major 1 Paper 2. The two announced tests are covered up: Major 1 leaves no trace, and Minor 1 is a line with part of one letter. With a test every Sunday, "Weekly Test 11" to "Weekly Test 19" all read "Weekly Tes".

### For the owner to decide
These add to the seven above.
1. **A closure can't be cut short, or recorded afterward.** In `center_with_series`, a heat wave closes 2–8 March, and the center reopens on the 6th. The head can only remove the holiday, and adding 2–5 March is then refused with "That's already over", which the notes don't mention. All four flags go, and Units counts as ready for the next day's test, with two of its six class days. A holiday that was entered by mistake also leaves the list once it's over, so it can't be removed, though its flags stay.
2. **"Reopen" doesn't undo a mistaken "Finish".** In `phased_center`, Nakula starts on 15 March. On 1 March, Rao finishes Units with the suggested day, and reopens it. Units now has one class day, on 1 March, and the others are on 2–15 March. So Vectors and Optics, which Nakula held back, qualify for a test on 21 March. The old dates aren't shown anywhere.
3. **A chapter that was never started can be announced for tomorrow.** In `one_batch_center`, Units is still running on 13 March, so Vectors is expected on the 19th. Verma drags Vectors above it, meaning to teach that first. Vectors gets 1–6 March, counts as finishing today, and can be announced for 14 March. The notes allow this so that a teacher can record the past, but the form doesn't ask which is meant.
4. **A head who is disabled can come back.** Before that, they invite a second address of their own as a head. The link still works afterward, and signs them up as a head. The invitation is among those on People, but disabling doesn't point it out.
5. **Two teachers with one name look the same** in the list from which the head gives out a course, and any teacher can take another's name.
6. **After a kill, a log that's been cut short still opens.** With half of it gone, the server started with 7 of 30 batches, and said so only in its log. After a clean stop it refuses. That's the store's own way, and the README already says not to copy the folder by hand.
