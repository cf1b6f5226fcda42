# Reviews

## 9 January 2027, of e7766ec
I found one bug, in how dates are shown, and no wrong verdict, leak or lost data. Every case starts from the ticket's center on Monday 1 March 2027 (`center_with_series` in src/center.tests).

### What I tried
- **Putting off tests:** lost and late replies, going offline, pressing again, odd numbers and years, and doing it while another head has a test's form open.
- **On the built server:** a stranger, a post from another site, eight callers at once, and the same request again after a kill. The tests moved once.
- **Plans and people:** a week's closure, leaving a plan during a slow drag, signing out with a reason typed, inviting an address that's taken, joining while invited, an invitation that has expired, names in Hindi, and random steps on two screens.
- **Size:** with 20 batches, 90 chapters and 70 tests, the queries of the five busiest screens each took under half a second.

### The bug
**1. A day in another year is shown as if it were this year's, so a flag contradicts itself, and a year's move reads as a week's.** Dates up to two years away are allowed.
- **Input:** Verma opens "Change dates" for Optics, types 2028-03-20 as its last day, and gives a reason.
- **Right answer:** the head can tell that Optics finishes a year after Major 1. NOTES.md says that a flag gives the expected day, and the head goes by that to drop the chapter or move the test.
- **What it did:** the flag says "It's on Major 1, Sun 21 Mar, but it finishes on Mon 20 Mar", which reads as the day before the test. The test's table has Arjuna's "Mon 20 Mar" as too late for Optics, just below Bhima's "Sat 20 Mar" as in time for Vectors. The preview and the plan say "Mon 15 Mar – Mon 20 Mar", so once it's saved, only the weekday and "319 class days" hint at the year.
- **Likewise:** in "Announce a change" for Major 1, the head types 2028-03-28. The form says "Moving from Sun 21 Mar to Tue 28 Mar", and students read "Moved from Sun 21 Mar to Tue 28 Mar", which can never be edited. Only the card's heading has the year. "Put off tests" does give it.

### For the owner to decide
Each of these follows the notes, or is a gap that they or the README name, but could hurt someone.
1. **Saving "Change dates" untouched gives up the days that a holiday took.** With a holiday on 8–13 March, Arjuna's Vectors is expected on 20 March, and its Optics is flagged. Verma opens "Change dates" for Vectors and presses Save, typing nothing. Vectors now has no class day at all, yet counts as finished on 13 March, and the head's flag goes. The preview says "Back on time for Major 1: Optics", and not that six class days are lost. The plan then says "1 class day".
2. **After lost replies, a third press puts the tests off again.** In case 1 with every reply lost, the first press is saved. The second says "Your earlier try may have been saved… try again if you still need to". The form stays filled in, with the new days as its old ones, and once the network is back, a third press leaves Minor 1 on 21 March, with two announcements. That's so even if the second said "was saved". Tests can only be brought back one at a time.
3. **One flagged chapter stops the whole series from moving,** which is the open question in NOTES.md. Verma runs Optics to 29 March, and a heat wave closes 2–8 March. Putting off by 7 days is refused for Major 1, so Minor 1 too stays on 7 March, when the center is closed. The form gives no warning until it's sent.
4. **Putting off can tell students that chapters changed, without the head knowing.** Rename Units to "Units and Errors", and do case 1. The form shows only days, but students read "Removed: Units (Physics)" and "Added: Units and Errors (Physics)", with the reason "Heat wave".
5. **The head can change a teacher's plan and leave no trace.** They give themselves Arjuna's physics, swap Vectors and Optics, and hand it back. Verma's screen has the new order, and no word of it.
6. **A batch leaves a test from before the upgrade silently.** After the head removes Bhima, a student's screen is just as it was, with the test still for all batches.
7. **A plan's screen is slow at the limits.** With one batch, 100 chapters in a subject and 100 weekly tests, it took 8 s, and 14 s once the tests were announced and a holiday had delayed the plan. With 40 chapters and 80 tests, it took about 1 s.
