# Taught in Every Batch

This is a web app for a coaching center that teaches one syllabus to several batches, or classes, which sit common tests. It works out which chapters can fairly go on a test, which batch is holding each of the others back, and where one teacher's swap would add another.

- **The academic head** keeps the syllabus, the batches and the holidays, sets the tests, and announces each one's chapters.
- **Teachers** order and date the chapters for their own batches, and see what a change would cost each test before they save it.
- **Students** read the announced lists, with every change and its reason.

A chapter qualifies for a test if every batch that sits the test is expected to finish it before the test day. If a holiday or a delay makes an announced chapter late, the list stays as it is, and the head and that batch's teacher get a flag. NOTES.md has the rules in full.

## Running it
You need Stet, and Node 22.15 or later. Run this in the project's folder:

    ADMIN_EMAIL=you@example.com ADMIN_PASSWORD=a-long-password stet run --watch

Open http://127.0.0.1:8081, and sign in with that address and password. You're now the academic head.

### An example
This starts from an empty center. You teach both batches yourself, so you don't have to invite anyone.

1. On **Syllabus**, add the subject Physics. Press "Add chapters", enter Units, Vectors and Optics on three lines, give them 3 class days each, and press "Add".
2. On **Batches**, add Arjuna and Bhima. For each, press "Choose a teacher" and pick "Academic head", which is you.
3. Open Physics in Arjuna, press "Plan all 3", start on next Monday, and press "Add". Do the same in Bhima, and there drag Optics above Vectors. In that week, both batches now finish Units, but Arjuna goes on to Vectors and Bhima to Optics.
4. On **Tests**, press "Set a test". Call it Minor 1, choose the Sunday at the end of that week, and press "Set test". Units qualifies, Vectors is held back by Bhima, and Optics is held back by Arjuna.
5. One of the two suggestions says "Vectors would qualify for Minor 1 if you swap Optics with Vectors in Bhima." Press "Open the plan" beside it, then "Review the swap", and then "Swap them".
6. On **Tests**, open Minor 1. Press "Announce…", and then "Announce 2 chapters". Under "What students see", the list has Units and Vectors.

In a real center, you invite the teachers on **People**, and students create their own accounts. Both need mail, which `stet run` prints instead of sending. To admit only people who are invited, see share/joining.stet. There can be several heads, and they can demote or disable each other.

## What's proved
These hold for every input. They take on trust that Stet's store keeps and finds rows as it says, and that sign-in finds the right person. Each covers just what it says, and the next section has the jobs around it that are only tested. "Finishes", "late" and "in time" go by a chapter's expected last day, given the saved plan and holidays.

**What can be saved.** No call to the server, now or added later, can do any of the following. The server also checks each at every save.
- It can't announce a test without naming at least one of the center's batches, each by its present name. A cancellation keeps the batches that the test had.
- It can't announce a chapter unless every batch that's named finishes it before the test day. On that day, each has to have marked it as taught.
- It can't edit or remove an announcement, add a later one without a reason, or announce anything for a test that's over or canceled.
- It can't announce a chapter that isn't in the syllabus. Nor can it remove a chapter from the syllabus, or a batch from the center, while the latest announcement of a coming test names it, unless that test is canceled.
- It can't change the chapters, dates or marks in a plan that isn't the caller's own, or add a reason to it, except by removing its batch or its subject. The head can make any plan their own.
- It can't change or remove a plan so that a chapter that's announced for its batch becomes late, by its expected day or its planned one, unless the plan then holds a reason for that chapter, given under that test's latest announcement. Removing a batch needs no reason.
- It can't leave a plan with a chapter twice, with chapters that overlap, or with one that's marked as taught out of turn. Only this rule is also checked at start, on data that another release saved.
- It can't change the holidays along with any list, or any plan's chapters, dates or marks.
- It can't change the syllabus, batches, holidays, teachers, tests or announcements unless the caller is the head, and it can't change someone else's pick of batch.

**Expected days.** These go by the number of class days that's saved for a chapter, which can be none.
- No chapter is expected earlier than planned, or before today unless it's been taught.
- One that's still to teach has all of its class days between its planned first day and its expected last. If the chapter before it hasn't been taught either, it has them all from today on.
- No chapter is called overdue until its planned last day, and all of its class days, have gone. "All taught as planned" never marks one whose dates have too few class days.

**Verdicts and swaps.** These are proved of the working out itself. It starts from a snapshot that's proved to have every subject, every batch's saved plan, and every test as it was last announced.
- A chapter qualifies exactly when the test has batches and each finishes it before the test day, whatever any other batch has planned. A later test day never costs it a chapter.
- A suggested swap names two chapters that haven't begun, in the plan of a batch that sits the test. Making it brings into time a chapter that's announced for the test, or that none of the test's other batches holds back.
- A swap makes no announced chapter late for any test that the batch sits, and puts no chapter ahead of one that it builds on, unless it already was. Before a test is announced, a swap for it costs it nothing.

**Changing a plan.**
- A change that's accepted leaves the chapters in just the order that was asked for, so none is dropped or repeated.
- No drag, swap or taking out moves a chapter whose first day is today or later to before today, or changes a chapter that's been taught. Each chapter that stays needs as many class days as it did, and any new dates give it just that many.
- No change lowers a chapter's number of class days, unless it gives that chapter other dates, finishes it, or gives up its days.
- If the page sends the plan that it showed the teacher, a change gives that plan or is refused. The list that the preview is drawn from has each chapter that the change adds or alters.

**Putting off tests.**
- When a request is first accepted, every test on or after its first day that isn't canceled moves by just that many days. No other test changes, nor any plan, holiday, batch or subject.
- An announced test gets one new announcement, with the head's reason, and an unannounced one has only its day changed.
- Each opening of the form has a number. Once a request with that number has been accepted, no other with it changes anything, and no call can make the server forget it.

**What people are sent.** These go from the saved rows to the server's reply.
- The first screen has a flag for each batch that's late with a chapter that's announced for it on a coming test. It goes to the head and to that batch's teacher, and there's no other flag. A test's screen and a plan's each have all of their own flags, and no false one.
- A reason on one of those flags goes only to the head or to the teacher it was saved under, and has that teacher's name if it was saved with one.
- A student who has picked a batch gets just the tests that were ever announced for it, or for all batches, and any other student gets every announced test. Each has the name, date, batches and chapters of its latest announcement, whether it's canceled, and whether it has dropped their batch.
- A student gets each change, with its reason, any old name or date, any new name of a subject or of a batch that stays, and just the chapters and batches that it added or removed. A renamed chapter counts as removed and added.
- A student's first screen depends on nothing but the announcements, their own pick and the time. An announcement does carry the ids of its test and batches, which show when each was created. The eight queries that are for teachers refuse a student, in the same words whatever is saved.

The compiler also checks that only src/access.stet and the rules can open a saved plan or an unannounced test, and that no change skips the rules' proofs.

## What's only tested
Two rules aren't proved, but are checked at every save: a removed batch leaves no plans or teachers, and a change of holidays alters no chapter's number of class days. The rest of these have only tests.

- **That a valid request is accepted.** A server that refused everything would keep most of the rules above. So src/term.tests plays drawn runs of a term, and compares the refusals, the flags, the overdue chapters and the students' board with a plain model.
- **The calendar and the dates.** The tests cover which day it is in Kota, which days are class days, and how many a chapter is given. They also cover just which dates it gets, which day it's expected or due, what a delay is put down to, and that saving the same dates changes nothing.
- **The rest of verdicts and swaps.** The tests check that the working out is given the right plans and tests, including an unannounced test's day and batches, and that its answers are what gets shown. src/every_swap.tests makes every swap in turn in drawn centers, to check that none is missed and that the gains and costs are right. Other tests cover choosing the best.
- **What goes into an announcement.** The proofs go by ids, so it's tests that show that it has every batch and chapter that the head chose, under the right names.
- **The rest of putting off.** The tests check that an announced test keeps its name, chapters and batches, that a refusal moves nothing, that the head was shown just those tests, and the limit of two years.
- **The rest of what people are sent.** The tests cover which three tests are on a first screen, the count of flags, and which batches a student is offered. They check that a student's changes are in order, dated and never made up, and that a student learns nothing from any other call. They also check that a reason is saved under whoever gave it, that the right one is shown, and that nothing else sends one.
- **People and the syllabus.** The tests check that only the head sees email addresses or changes roles, that someone who stops teaching loses their courses, and that a chapter stays in the syllabus while it's in a plan.
- **Everything that the page draws or sends.** That includes the previews, the words on a flag, the year beside a day, when a drag asks first, and the example above. It also includes that a form sends the plan or the number of its opening, and that no key in a box that picks batches or chapters sends its form.
- **Things going wrong.** The tests cover stale screens, lost replies, pressing again, people acting at once, crashes and restarts. They also start on data from before tests had batches, which is in src/old_release/.
- **Speed.** With 20 batches, 160 chapters and 12 tests, the busiest screens and putting off every test each answer within five seconds.

To run the proofs and the tests, which also need Python 3 and Chromium:

    stet prove --thorough
    stet test --thorough --scripts

## Known limits
- A plan's chart covers up a test that's on the same day as another, or just before it.
- "Reopen" doesn't bring back the dates from before a mistaken "Finish".
- A chapter that's dragged above an overdue one takes its past days, and can count as finishing today.
- A disabled head's earlier invitations still work.
- Two teachers with one name look the same to the head.
- A plan's screen is slow with 100 chapters and 100 tests.
- After the server is killed, a data log that's been cut short still opens, without the changes that were cut off.

## Reading the code
The server is in src/, the page is in site/src/, and what both use is in share/. The code calls a test an exam, since `test` is one of Stet's own words.

- Start with share/plan.stet and share/forecast.stet, which say when a chapter is expected to end and when it qualifies. share/changes.stet makes a teacher's changes.
- src/state.stet and src/rules.stet have the saved data and its rules, and src/access.stet says who may see what.
- src/snapshot.stet gathers what's saved. From that, coverage.stet works out the verdicts, slips.stet the flags, and at_stake.stet and swap_search.stet the swaps. notices.stet and picks.stet have what students see.
- Claims stand on the code that they're about. The spec functions and lemmas that they use are in share/specs/ and src/specs/, under the module's name. src/privacy.stet is only proofs.
- The tests' shared helpers are in src/center.tests, which builds and changes a small center, and in src/replies.tests and src/screens.tests, which read it.

The page uses Stet's look, data table, sortable list, dialogs, menus, tabs, toasts, tooltips and combobox, whose MultiSelect picks a test's batches and what a chapter builds on. It leaves out extra/diff_view, since a change to a list is a few names that read better as a sentence, and extra/zoomable, since the chart of batches is text that only needs to scroll sideways. The tests that would be put off are a plain list, as a plan's new dates are, and not a data table, since there's nothing to sort or select.

## Putting it online
Stet's pages are experimental. For a hosting service, run `stet release --verify --target x86_64-linux-gnu` and then `stet deploy docker`, which adds a Dockerfile and out/backup. Ship everything in out/, and give it these settings.
- HOST=0.0.0.0 serves other machines, and PORT is 8080 by default. HOSTS lists the names that people call it by, separated by commas, such as notes.example.com or a router's nas.lan or nas.fritz.box. The server refuses any other, apart from an address or a local name such as localhost.
- STET_BEHIND_PROXY=https says that a proxy in front of it handles TLS. With no proxy, as on a local network, set it to `none`. Passwords and cookies then travel unencrypted.
- DATA is the folder that it saves in, which has to be on a disk that lasts. After the first start, set DATA_THERE=1, so that it won't start empty if that disk is missing. Back it up with `out/backup --from FOLDER --to NEW_FOLDER`, and never with cp. Do that before each deploy, since an older release refuses data that has a newer one's fields.
- ADMIN_EMAIL and ADMIN_PASSWORD add an academic head. Use an address that's yours, since its mail can reset the password. If no head can sign in, a new address adds another.
- SMTP is the mail relay's HOST:PORT, and SMTP_LOGIN is user:password@HOST if it needs a login. MAIL_FROM is the sender's address, and SITE_URL is where a mail's links lead.
