# Taught in Every Batch

A coaching center's teaching plan. It works out which chapters can fairly go on a common test, which batch is holding each of the others back, and where one teacher's swap would add another.

- **The academic head** keeps the syllabus, the batches and the holidays, sets the tests, and announces each one's chapters.
- **Teachers** order and date the chapters for their own batches, and see what a change would cost each test before they save it.
- **Students** see the announced lists, with every change and its reason.

If an announced chapter slips, the list stays as it is, and the head and that batch's teacher get a flag. NOTES.md has the rules in full.

## Starting it

    ADMIN_EMAIL=you@example.com ADMIN_PASSWORD=… stet run --watch

Open http://127.0.0.1:8081 and sign in with those, as the academic head. The first screen leads you through setting up, and offers a Class 11 JEE syllabus to start from. Invitations and students' codes go by mail, which `stet run` prints. It needs Node 22.15 or later. Heads can demote or disable each other. To admit only people who are invited, see share/joining.stet.

    stet prove --thorough
    stet test --thorough --scripts    # the scripts also need Python 3 and Chromium

## What's proved
No call to the server, now or added later, can do any of these. The server also checks them at every save.
- Announce a chapter unless every batch's plan ends it before the test day.
- Edit or remove an announcement, add a later one without a reason, or announce anything for a test that's over or canceled.
- Change a plan that isn't the caller's own, except by removing its batch or its subject.
- Change the syllabus, batches, holidays, teachers, tests or announcements, unless the caller is the head.

These are proved of the functions that work things out. Gathering the plans that they're given, and drawing their answers, are only tested.
- A chapter is said to qualify exactly when there are batches and each finishes it before the test day. On that day, each has to have marked it as taught. Postponing a test never costs it a chapter.
- Each announced chapter that a batch is late with gets a flag, for the head and for that batch's teacher. That there are no false flags is only tested.
- The plan that a suggested swap leads to finishes in time a chapter that the test was waiting for, and makes no announced chapter late for any test. Before a test is announced, it costs that test nothing. Working out that plan's dates, and finding every such swap, are only tested.
- No drag, swap or taking out puts a chapter whose first day is today or later before today. None changes a chapter that's been taught, or the number of class days of one that stays in the plan. Which days are class days, and that no other chapter drops out, are only tested.

The compiler checks that only src/access.stet and the rules can open a saved plan or a test that hasn't been announced.

## What's only tested
- Just which dates a change gives each chapter, around Sundays, holidays and gaps. That a plan stays in order is checked at every save.
- That students learn nothing of drafts or slips, and that only the head sees email addresses.
- That a teacher has to give a reason for a slip, and that no swap puts a chapter ahead of one that it builds on.
- That a change is saved with the dates that its teacher was shown, which the server checks whenever the page saves one.
- The screens, and what happens with stale screens, lost replies, people acting at once, crashes and restarts.
- That the busiest screens answer within five seconds, with 20 batches, 160 chapters and 12 tests.

## Reading the code
Start with share/plan.stet, which says when a chapter qualifies. share/ has the planning that both the server and the page use. In src/, state.stet and rules.stet have the data and its rules, and access.stet says who may see what. coverage.stet, slips.stet and swap_search.stet work out the answers. The screens are in site/src/. The code calls a test an exam, since `test` is one of Stet's own words.

The page uses Stet's look, data table, sortable list, dialogs, menus, tabs, toasts, tooltips and combobox. It leaves out extra/diff_view, since a change to a list is a few names that read better as a sentence, and extra/zoomable, since the chart of batches is text that only needs to scroll sideways.

## Putting it online
Stet's pages are experimental, and `stet doc KNOWN.pages` lists their known bugs.

For a hosting service, run `stet release --verify --target x86_64-linux-gnu` and then `stet deploy docker`, which adds a Dockerfile and out/backup. Ship everything in out/, and give it these settings. `stet doc DEPLOY BACKUPS` has the rest.
- HOST=0.0.0.0 serves other machines, and PORT is 8080 by default. HOSTS lists the names that people call it by, separated by commas, such as notes.example.com or a router's nas.lan or nas.fritz.box. The server refuses any other, apart from an address or a local name such as localhost.
- STET_BEHIND_PROXY=https says that a proxy in front of it handles TLS. With no proxy, as on a local network, set it to `none`. Passwords and cookies then travel unencrypted.
- DATA is the folder that it saves in, which has to be on a disk that lasts. After the first start, set DATA_THERE=1, so that it won't start empty if that disk is missing. Back it up with `out/backup --from FOLDER --to NEW_FOLDER`, and never with cp.
- ADMIN_EMAIL and ADMIN_PASSWORD add an academic head. Use an address that's yours, since its mail can reset the password. If no head can sign in, a new address adds another.
- SMTP is the mail relay's HOST:PORT, and SMTP_LOGIN is user:password@HOST if it needs a login. MAIL_FROM is the sender's address, and SITE_URL is where a mail's links lead.
