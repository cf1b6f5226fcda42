@import "stet/look";

@palette { color: #3f3fb5; gray: warm }

/* Layout that several screens share */
.cards { display: grid; gap: 1rem; align-items: start; grid-template-columns: repeat(auto-fill, minmax(min(20rem, 100%), 1fr)) }
.spread { justify-content: space-between }
.account { display: flex; text-decoration: none }

/* Signing in */
.lobby, .refusal { padding-top: 8vh }
.refusal { max-width: 40rem; margin-inline: auto; padding-inline: 1rem }
.welcome { max-width: 24rem; margin-inline: auto; text-align: center }
.welcome svg { width: 3rem; height: 3rem; margin-inline: auto; color: var(--primary-text) }
.sign-in { width: 100%; max-width: 24rem; margin-inline: auto }
.signed-out { visibility: hidden }
.sign-in-again { width: 26rem; border: 0; background: none; box-shadow: none }
.sign-in-again[open] { display: grid; gap: 1rem }
.sign-in-again > .row { order: -1 }
.sign-in-again::backdrop { background: var(--background) }
fieldset[name=code] { display: contents }

/* The syllabus */
.chapter-row { display: flex; flex: 1; gap: .5rem; align-items: center; min-width: 0 }
.chapter-row > :first-child { flex: 1; min-width: 0 }
.chapter-row small { white-space: nowrap; color: var(--muted-foreground) }
.chapter-row .builds-on { display: block; white-space: normal; font-size: .75rem }
.field { display: grid; gap: .375rem }

/* A course's progress */
.course { display: grid; gap: .375rem }
.course > * { margin: 0 }
.course a { font-weight: 600 }
.course .teacher { width: auto }
.progress { display: flex; height: .375rem; overflow: hidden; border-radius: 1rem; background: var(--muted) }
.progress .taught { background: var(--primary) }
.progress .planned { background: color-mix(in oklab, var(--primary) 28%, transparent) }
.course p { display: flex; flex-wrap: wrap; gap: .25rem .5rem; align-items: center; font-size: .875rem }

/* A plan */
.slot { display: flex; flex: 1; gap: .5rem; align-items: center; min-width: 0 }
.slot-facts { display: flex; flex: 1; flex-wrap: wrap; gap: .25rem .5rem; align-items: center; min-width: 0 }
.slot-facts > :first-child { flex: 1 1 14rem; min-width: 0 }
.slot .badge { white-space: normal }
.slot b { display: block; font-weight: 600 }
.slot small { white-space: normal; color: var(--muted-foreground) }
.taught-slots .slot b { font-weight: 400 }
.card:has(> .unplanned) { margin-top: 1.5rem }
.pair { display: grid; grid-template-columns: 1fr 1fr; gap: 1rem }
.change-dialog { width: 34rem }
.preview { display: grid; grid-template-columns: minmax(0, 1fr); gap: .5rem; font-size: .875rem }
.preview .alert { max-width: none; margin: 0 }
.new-dates { display: grid; gap: .125rem; margin: 0; padding: .5rem .75rem; list-style: none; border-radius: var(--radius); background: var(--muted); max-height: 11rem; overflow: auto }
.new-dates li { display: flex; flex-wrap: wrap; gap: 0 1rem; justify-content: space-between; margin: 0 }
.new-dates li > :last-child { margin-inline-start: auto; text-align: end; text-wrap: balance }

/* Tests */
.date-tile { flex: none; width: 3.25rem; overflow: hidden; text-align: center; border: 1px solid var(--border); border-radius: var(--radius); background: var(--card) }
.date-tile small { display: block; font-size: .6875rem; font-weight: 600; letter-spacing: .06em; text-transform: uppercase; color: var(--primary-foreground); background: var(--primary) }
.date-tile b { display: block; font: 600 1.375rem/1.6 var(--font-heading) }
.titled { display: flex; gap: 1rem; align-items: center; min-width: 0 }
.exam-card { position: relative; display: flex; flex-wrap: wrap; gap: .75rem 1rem; align-items: center; justify-content: space-between }
.exam-card > * { margin: 0 }
.exam-card:hover { border-color: var(--primary) }
.exam-card h3 a { color: inherit; text-decoration: none }
.exam-card h3 a::after { content: ""; position: absolute; inset: 0 }
.sat-by { overflow-wrap: anywhere }
.outlook { display: grid; gap: .25rem; align-content: start; height: 6.5rem; padding: .5rem .75rem; overflow: auto; border-radius: var(--radius); background: var(--muted); font-size: .875rem }
.outlook p { margin: 0 }
.figures { --gap: .375rem }

/* The table of chapters and batches */
.finish { display: inline-flex; gap: .3rem; align-items: center; white-space: nowrap; font-variant-numeric: tabular-nums; color: var(--muted-foreground); text-decoration: none }
a.finish:hover { text-decoration: underline }
.finish svg { width: .875rem; height: .875rem }
.finish.late { margin-inline: -.4rem; padding: .1rem .4rem; border-radius: .3rem; font-weight: 600; color: var(--warning); background: color-mix(in oklab, #e8a200 18%, transparent) }
.legend { --gap: .25rem 1.25rem; font-size: .8125rem }
.tab-count { white-space: pre; gap: 0 }
/* On a phone each chapter is a card, which lists only the batches that are late. */
@media (max-width: 40rem) {
  .coverage td:has(.finish:not(.late)), .legend { display: none }
  .verdict { white-space: normal }
}

/* Announcements */
.topics { display: grid; gap: 1rem 2rem; grid-template-columns: repeat(auto-fit, minmax(min(15rem, 100%), 1fr)) }
.topics:empty { display: none }
.topics h3 { padding-bottom: .375rem; border-bottom: 1px solid var(--border); color: var(--primary-text) }
.topics ol { margin: .5rem 0 0; padding-inline-start: 1.5rem; list-style: decimal; line-height: 1.75 }
.topics li::marker { color: var(--muted-foreground); font-size: .8125rem }
.sitters { margin: 0; font-weight: 600; overflow-wrap: anywhere }
.own-batch { width: fit-content; max-width: 100%; height: auto; white-space: normal; overflow-wrap: anywhere }
.dropped { max-width: none; margin: 0; overflow-wrap: anywhere }
.canceled h2 { text-decoration: line-through }
.update { --tone: #e8a200; display: flex; gap: .75rem; padding: .75rem 1rem; border-radius: var(--radius); background: color-mix(in oklab, var(--tone) 14%, transparent); overflow-wrap: anywhere }
.update.cancellation { --tone: var(--destructive) }
.update > svg { flex: none; width: 1.125rem; height: 1.125rem; margin-top: .125rem }
.update p { margin: 0 }
.update q { color: var(--muted-foreground) }
.candidates { --gap: .5rem; align-content: start }
.candidates small { display: block }
.announce { max-width: none }
.differences:empty { position: absolute }
.announce .pair, .announce > .field { max-width: 36rem }

/* Flags, and other things to act on */
.flag-count { display: inline-block; margin-inline-start: .375rem; min-width: 1.125rem; padding-inline: .3rem; border-radius: 1rem; font-size: .75rem; font-weight: 600; line-height: 1.125rem; text-align: center; color: var(--background); background: var(--destructive) }
.slips { border-color: color-mix(in oklab, var(--destructive) 45%, transparent); background: color-mix(in oklab, var(--destructive) 4%, var(--card)) }
.slips h2, .swaps h2 { display: flex; gap: .5rem; align-items: center }
.slips h2 { color: var(--destructive) }
.swaps h2 { color: var(--primary-text) }
.swaps i { font-style: normal; padding: .05rem .35rem; border-radius: .3rem; background: var(--muted); -webkit-box-decoration-break: clone; box-decoration-break: clone }
.finding { flex-wrap: wrap }
.finding > :first-child { flex: 1 1 18rem }
.finding > .row { flex: 0 1 auto }
.finding b { font-weight: 600 }
.steps svg { flex: none; align-self: center; color: var(--muted-foreground) }
.steps .done svg { color: var(--success) }

/* The chart of a subject in every batch */
.timeline { overflow-x: auto }
.lanes { position: relative; display: grid; grid-template-columns: 7rem 1fr; gap: .25rem 0; align-items: center; min-width: 52rem; padding-block: 2.5rem 1.5rem }
.lane-name { overflow: hidden; padding-inline-end: .5rem; text-overflow: ellipsis; white-space: nowrap; text-decoration: none; color: var(--muted-foreground) }
.lane-name[aria-current] { font-weight: 600; color: var(--foreground) }
.lane { position: relative; height: 1.875rem }
.bar { position: absolute; inset-block: 0; justify-content: start; min-width: 0; height: auto; padding-inline: .375rem; overflow: hidden; border-inline-end: 2px solid var(--background); font-size: .75rem }
.bar > span { overflow: hidden; text-overflow: ellipsis }
.marks { position: absolute; inset: 0 0 0 7rem; pointer-events: none }
.mark { position: absolute; inset-block: 0 1.25rem; border-inline-start: 2px solid var(--foreground); font-size: .75rem; line-height: 1.3 }
.mark > span { position: absolute; padding-inline-start: .375rem; white-space: nowrap; color: var(--muted-foreground); background: var(--background) }
.mark b { display: block; color: var(--foreground) }
/* A year goes on a line of its own, since next week's test would cover it. */
.lanes.has-years { padding-top: 3.5rem }
.has-years .mark b + span { display: block; width: 4.5rem; white-space: normal }
.has-years .mark.today { top: 3.25rem }
.mark.today { inset-block: 2.25rem 0; border-inline-start: 1px dashed var(--muted-foreground) }
.mark.today > span { bottom: 0 }
