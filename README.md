# Taught in Every Batch

A coaching center's teaching plan. It works out which chapters can fairly go on a common test, which batch is holding each of the others back, and where one teacher's swap would add another.

- **The academic head** keeps the syllabus, the batches and the holidays, sets the tests and who sits them, and announces each one's chapters and batches. They can put off all of the coming tests in one go.
- **Teachers** order and date the chapters for their own batches, and see what a change would cost each test before they save it.
- **Students** see the announced lists, with every change and its reason. They may pick their batch, to see just its tests.

Only the batches that sit a test count for it. Chapters are judged by the day that they're expected to end, which an overdue chapter or a new holiday can put off. If an announced chapter slips, the list stays as it is, and the head and that batch's teacher get a flag. NOTES.md has the rules in full.

## Starting it

    ADMIN_EMAIL=you@example.com ADMIN_PASSWORD=… stet run --watch

Open http://127.0.0.1:8081 and sign in with those, as the academic head. The first screen leads you through setting up, and offers a Class 11 JEE syllabus to start from. Invitations and students' codes go by mail, which `stet run` prints. It needs Node 22.15 or later. Heads can demote or disable each other. To admit only people who are invited, see share/joining.stet.

    stet prove --thorough
    stet test --thorough --scripts    # the scripts also need Python 3 and Chromium

## What's proved
The proofs take on trust that Stet's store keeps and finds rows as it says, and that sign-in finds the right person. Which day it is in Kota, which days are class days, and all that the page draws, are only tested. Below, "finishes", "late" and "in time" go by a chapter's expected last day, given the saved plan and holidays.

**What's expected.** No chapter is expected earlier than planned, or before today unless it's been taught. One that's still to teach has all of its class days between its planned first day and its expected last. If the chapter before it hasn't been taught either, it has them all from today on. No chapter is called overdue until its planned last day, and all of its class days, have gone. "All taught as planned" never marks one whose dates have too few class days. These go by the number of class days that's saved for a chapter, which can be none if its dates were typed on days off. Only tested: that number, just which day a chapter is expected, what a delay is put down to, the day that "Finish" suggests, and that a holiday in an earlier chapter also puts off calling it overdue or marking it.

**What's saved.** No call to the server, now or added later, can do any of these. The server also checks them at every save.
- Announce a test without naming at least one of the center's batches, each by its present name. A cancellation keeps the batches that the test had.
- Announce a chapter unless every batch that's named finishes it before the test day. On that day, each has to have marked it as taught.
- Remove a batch that the latest announcement of a coming test names, unless that test is canceled.
- Edit or remove an announcement, add a later one without a reason, or announce anything for a test that's over or canceled.
- Announce a chapter that isn't in the syllabus, or take one out of the syllabus while it's on the list for a coming test.
- Change the chapters, dates or marks in a plan that isn't the caller's own, or add a reason to it, except by removing its batch or its subject. The head can make any plan their own.
- Change the holidays along with any list, or any plan's chapters, dates or marks.
- Change or remove a plan so that a chapter that's announced for its batch becomes late, by either its expected day or its planned one, unless the plan then holds a reason for that chapter, given under that test's latest announcement. Removing a batch needs no reason.
- Leave a plan with a chapter twice, with chapters that overlap, or with one that's marked as taught out of turn. This is the only rule that's also checked at start, on data that another release saved.
- Change the syllabus, batches, holidays, teachers, tests or announcements, unless the caller is the head.
- Change someone else's pick of batch.

**Putting off tests.** When it's first accepted, every test on or after the first day that isn't canceled moves by just that many days. No other test changes, nor any plan, holiday, batch or subject. An announced test gets one new announcement, with the head's reason, and an unannounced one has only its day changed. Each opening of the form has a number. Once a request with that number has been accepted, no other with it changes anything, and no call can make the server forget it. Only tested: that the form sends the same number with every press and closes once it's saved, that an announced test keeps its name, chapters and batches, that a refusal moves nothing, that the head was shown just those tests, and the limit of two years.

**What people are sent.** These go from the saved rows to the server's reply.
- The first screen has a flag for each batch that's late with a chapter that's announced for it on a coming test. It's shown to the head and to that batch's teacher, and there's no other flag. A test's screen and a plan's each have all of their own flags, and no false one. The words on a flag, and the count in the badge, are only tested.
- A reason on one of those flags goes only to the head or to the teacher it was saved under, and has that teacher's name, if it was saved with one. That it's saved under whoever gave it, that the right reason is shown, and that nothing else sends one, are only tested.
- A student who has picked a batch gets just the tests that were ever announced for it, which include any that were announced before tests had batches. Any other student gets every announced test. Each has the name, the date, the batches and just the chapters of its latest announcement, whether it's canceled, and whether it has dropped their batch.
- They get each change, with its reason, any old name or date, any new name of a subject or of a batch that stays, and just the chapters and batches that it added or removed. A renamed chapter counts as removed and added. No chapter, heading or batch differs from the last list without a mention. The order of these, the day that each was announced, that no change is made up, and which batches are offered under which names, are only tested.
- A student's first screen depends on nothing but the announcements, their own pick and the time. An announcement does carry the ids of its test and batches, which show when each was created. The eight queries that are for teachers refuse a student, in the same words whatever is saved. That a student learns nothing from any other call, such as picking a batch or one of the head's, is only tested.

**What's worked out.** Verdicts and swaps are worked out from every subject, every batch's saved plan and every test, with the day, the batches and the list of its latest announcement. The day and the batches of an unannounced test are only tested. The rules below are proved of the working out itself. That it's given the right plans and tests, and that its answers are what gets shown or saved, is only tested.
- A chapter is said to qualify exactly when the test has batches and each finishes it before the test day, whatever any other batch has planned. On that day, each has to have marked it as taught. A later test day never costs it a chapter.
- A suggested swap names two chapters in the plan of a batch that sits the test, neither of which has begun. Swapping those two finishes in time a chapter that's announced for the test, or that none of its other batches holds back. It makes no announced chapter late for any test that the batch sits, and puts no chapter ahead of one that it builds on, unless it already was. Before a test is announced, it costs that test nothing. Finding every such swap, choosing the best, and the gains and costs that it lists, are only tested.
- A change that's accepted leaves a plan's chapters in just the order that was asked for, so none is dropped or repeated. No drag, swap or taking out puts a chapter whose first day is today or later before today. None changes a chapter that's been taught, or the number of class days of one that stays in the plan, and any new dates give a chapter just that many. Just which dates each chapter gets is only tested.
- No change to a plan lowers a chapter's number of class days, unless it gives that chapter other dates, finishes it, or gives up its days. That the form sends those only when the teacher asks, that its preview has both numbers, and that the same dates change nothing at all, are only tested.
- If the page sends the plan that it showed the teacher, a change gives that plan or is refused. The preview has each chapter that the change adds, gives new dates, marks as taught or reopens. That the page always draws these, and sends that plan, is only tested.

The compiler checks that only src/access.stet and the rules can open a saved plan or a test that hasn't been announced, and that no change skips the rules' proofs.

## What's only checked or tested
That a removed batch leaves no plans or teachers, and that a change of holidays alters no chapter's number of class days, are checked at every save, and aren't proved. Besides what's named above, these are only tested:
- That a valid request is accepted, since a server that refused everything would keep the rules too. src/term.tests plays drawn runs of announcements for chosen batches, putting off tests, changes of plan, new batches, a student's picks, holidays that are added, recorded afterward, changed or removed, exchanged courses, passing days and restarts, and compares the refusals, the flags, the overdue chapters and the students' board with a plain model.
- That an announcement has every batch that the head chose, and every chapter, under its name in the syllabus. The proofs go by ids. src/announcing_form.tests changes things while the form is open, and compares what it shows with what students get.
- That every swap is found. src/every_swap.tests makes each swap in turn, in drawn centers that have announced chapters, tests for chosen batches, prerequisites, gaps, shared days, and holidays that came or went after the planning.
- That a chapter gets the right number of class days when it's added, its dates are typed or it gives days up, and that a drag asks first if it delays the chapter under way.
- That no key in a box that picks batches or chapters sends its form. src/form_keys.tests presses drawn keys in each.
- That a day in another year is shown with its year. src/years.tests reads the screens and refusals before and after a new year.
- Which three tests are on a first screen.
- That only the head sees email addresses or changes roles, that someone who stops teaching loses their courses, and that a chapter stays in the syllabus while it's in a plan.
- That data from before tests had batches still opens, and means what it did. The scenes for that start on files that the old release wrote, which are in src/old_release/.
- The screens, and what happens with stale screens, lost replies, people acting at once, crashes and restarts. src/pressing_again.tests keeps pressing "Put off" and "Swap them" on each kind of bad network.
- That the busiest screens, and putting off every test, answer within five seconds, with 20 batches, 160 chapters and 12 tests, even when every batch has slipped and the holidays have changed.

## Reading the code
Start with share/plan.stet and share/forecast.stet, which say when a chapter is expected to end, and when it qualifies. share/ has the planning that both the server and the page use. In src/, state.stet and rules.stet have the data and its rules, announced.stet reads the announcements, and access.stet says who may see what. notices.stet and picks.stet have what students see, and postponing.stet puts off tests. privacy.stet and proofs/ are only proofs. coverage.stet, slips.stet and swap_search.stet work out the answers. The screens are in site/src/. The code calls a test an exam, since `test` is one of Stet's own words.

The page uses Stet's look, data table, sortable list, dialogs, menus, tabs, toasts, tooltips and combobox, whose MultiSelect picks a test's batches and what a chapter builds on. It leaves out extra/diff_view, since a change to a list is a few names that read better as a sentence, and extra/zoomable, since the chart of batches is text that only needs to scroll sideways. The tests that would be put off are a plain list, as a plan's new dates are, and not a data table, since there's nothing to sort or select.

## Putting it online
Stet's pages are experimental, and `stet doc KNOWN.pages` lists their known bugs.

For a hosting service, run `stet release --verify --target x86_64-linux-gnu` and then `stet deploy docker`, which adds a Dockerfile and out/backup. Ship everything in out/, and give it these settings. `stet doc DEPLOY BACKUPS` has the rest.
- HOST=0.0.0.0 serves other machines, and PORT is 8080 by default. HOSTS lists the names that people call it by, separated by commas, such as notes.example.com or a router's nas.lan or nas.fritz.box. The server refuses any other, apart from an address or a local name such as localhost.
- STET_BEHIND_PROXY=https says that a proxy in front of it handles TLS. With no proxy, as on a local network, set it to `none`. Passwords and cookies then travel unencrypted.
- DATA is the folder that it saves in, which has to be on a disk that lasts. After the first start, set DATA_THERE=1, so that it won't start empty if that disk is missing. Back it up with `out/backup --from FOLDER --to NEW_FOLDER`, and never with cp. Do that before each deploy, since an older release refuses data that has a newer one's fields.
- ADMIN_EMAIL and ADMIN_PASSWORD add an academic head. Use an address that's yours, since its mail can reset the password. If no head can sign in, a new address adds another.
- SMTP is the mail relay's HOST:PORT, and SMTP_LOGIN is user:password@HOST if it needs a login. MAIL_FROM is the sender's address, and SITE_URL is where a mail's links lead.
