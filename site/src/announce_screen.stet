// Where the head chooses a test's chapters and announces them, or announces a change.
import calls
import router
import time { Date }
import widgets/toasts
import ../../share/calendar { day_text }
import ../../share/exam { ExamDetails }
import ../../share/sitting { sits }
import ../../share/texts { Name, Reason }
import ../../src/announcing { Candidate, Choices, Proposal }
import ../../src/exams
import ./layout { Shell }
import ./parts { Field }
import ./pickers { BatchSelect, keep_form_unsent }
import ./words { chapter_count, names_text }

view AnnounceScreen(id: Text) at "/tests/{id}/announce" in Shell {
  live choices = await Server.announcing.choices(id)
  live exam = @choices.exam
  live title = if @exam.status is :draft { "Announce" } else { "Announce a change to" }

  <title>"{@title} {@exam.details.name}"</title>
  <hgroup>
    <h1>"{@title} {@exam.details.name}"</h1>
    <p>
      "Students see this at once. It's kept, along with any later change and the reason for it."
    </p>
  </hgroup>
  <ProposalForm key={id} choices={@choices}/>
}

view ProposalForm(choices: Choices) {
  live exam = choices.exam
  live decision = calls.deciding_on(@exam)
  live chapters = choices.subjects.flat_map(subject => subject.chapters)
  var day: Date? = choices.exam.details.date
  live test_day = @day else @exam.details.date

  // An announcement names its batches, so one that's added while the form is open isn't among them.
  var picked =
    choices.batches.map(it => it.id).filter(id => sits(id, choices.exam.details.batch_ids))
  live batch_ids = choices.batches.map(it => it.id).filter(id => @picked.has(id))

  // A chapter that stops qualifying stays ticked, so that only the head ever takes one off. One
  // that leaves the syllabus has no box, and so isn't chosen.
  var ticked = first_choice(choices)
  live chosen = @chapters.map(it => it.id).filter(id => @ticked.has(id))
  live latest = Server.exams.qualifying(@test_day, @batch_ids)
  live qualifying = calls.keep_previous(@latest)
  live ready = @qualifying.value else @chapters.filter(it => it.qualifies).map(it => it.id)
  live late = @chapters.filter(it => @chosen.has(it.id) and not @ready.has(it.id))

  action announce(name: Name, reason: Reason?) {
    skip if running

    date = @day else return
    details = ExamDetails { name, date, batch_ids: @batch_ids }
    proposal = Proposal { details, chapters: @chosen, reason: reason else "" }
    await Server.announcing.announce(@decision.seen, proposal)
    toasts.show("Students can see it now.", kind: :success)
    router.push("/tests/{@exam.id}")
  }

  <form class="announce" data-never-store="" on.submit={announce(form)}>
    <div class="pair">
      <Field label="Name" name="name" value={@exam.details.name} required/>
      <Field label="Test day" type="date" value={edit @day} required/>
    </div>
    <BatchSelect batches={choices.batches} chosen={@batch_ids} on.change={@picked = value}/>
    <div class="row">
      <button type="button" class="small" on.click={@ticked = @ready}>
        "Tick all that qualify"
      </button>
      <button
        type="button"
        class="small"
        on.click={
          @ticked = @chapters
            .filter(it => @ready.has(it.id) and last_test_before(it, @test_day, @batch_ids) is none)
            .map(it => it.id)
        }
      >
        "Tick only those not tested before"
      </button>
    </div>
    <div class="cards">
      for subject in choices.subjects {
        offered = subject.chapters.filter(it => @ready.has(it.id) or @chosen.has(it.id))
        <fieldset class="card stack candidates">
          <legend class="sr-only">{subject.name}</legend>
          <h2 aria-hidden="true">{subject.name}</h2>
          if offered.is_empty() { <p class="muted">"No chapter qualifies."</p> }
          for chapter in offered {
            <Choice
              chapter={chapter}
              last_test={last_test_before(chapter, @test_day, @batch_ids)}
              is_ready={@ready.has(chapter.id)}
              ticked={edit @ticked}
            />
          }
        </fieldset>
      }
    </div>
    <Differences choices={choices} chosen={@chosen} day={@day} batch_ids={@batch_ids}/>
    if @exam.status is not :draft {
      <Field
        label="Why it's changing"
        name="reason"
        placeholder="Students will read this"
        required
      />
    }
    if @batch_ids.is_empty() {
      <p class="alert danger">"Choose at least one batch."</p>
    } else if not @late.is_empty() {
      <LateAlert chapters={@late} day={@test_day} batch_ids={@batch_ids}/>
    }
    <footer>
      <button type="button" on.click={router.push("/tests/{@exam.id}")}>"Cancel"</button>
      <button
        class="primary"
        disabled={@batch_ids.is_empty() or @chosen.is_empty() or not @late.is_empty()}
      >
        "Announce {chapter_count(@chosen.size)}"
      </button>
    </footer>
  </form>
}

fn first_choice(choices: Choices) -> List<Text> {
  if choices.exam.status is not :draft { return choices.exam.listed }
  choices.subjects.flat_map(it => it.chapters).filter(it => it.qualifies).map(it => it.id)
}

// A test that none of these batches sat doesn't count.
fn last_test_before(chapter: Candidate, day: Date, batch_ids: [Text]) -> ExamDetails? {
  chapter.other_tests.last_where(
    it => it.date < day and batch_ids.any(id => sits(id, it.batch_ids))
  )
}

view LateAlert(chapters: [Candidate], day: Date, batch_ids: List<Text>) {
  live late = Server.announcing.late_batches(day, batch_ids, chapters.map(it => it.id))

  <p class="alert danger">
    "Not every batch finishes {chapters.map(it => it.name).join("; ")} in time. "
    if @late is some(names) and not names.is_empty() { "It's held back by {names_text(names)}. " }
    "Untick that, drop a batch, or choose a later day."
  </p>
}

view Choice(chapter: Candidate, last_test: ExamDetails?, is_ready: Bool, edit ticked: List<Text>) {
  <label>
    <input
      type="checkbox"
      aria-label={chapter.name}
      checked={@ticked.has(chapter.id)}
      on.keydown={keep_form_unsent(event)}
      on.change={
        @ticked.retain(id => id != chapter.id)
        if checked { @ticked.push(chapter.id) }
      }
    />
    <span>
      "{chapter.name} "
      if not is_ready {
        <small class="danger">"Doesn't qualify"</small>
      } else if last_test is some(earlier) {
        <small class="muted">"Was on {earlier.name}"</small>
      }
    </span>
  </label>
}

// What the form would change about the test as it's saved now, which may be newer than the form.
view Differences(choices: Choices, chosen: [Text], day: Date?, batch_ids: [Text]) {
  live exam = choices.exam
  live chapters = choices.subjects.flat_map(subject => subject.chapters)
  live removed = @chapters.filter(it => @exam.listed.has(it.id) and not chosen.has(it.id))
  live added = @chapters.filter(it => chosen.has(it.id) and not @exam.listed.has(it.id))

  <div class="differences" role="status">
    if day is some(new_day) and new_day != @exam.details.date {
      <p>
        <b>"Moving "</b>
        "from {day_text(@exam.details.date, choices.today)} to {day_text(new_day, choices.today)}"
      </p>
    }
    for batch in choices.batches
        if batch_ids.has(batch.id) != sits(batch.id, @exam.details.batch_ids) {
      <p>
        <b>
          {if batch_ids.has(batch.id) { "Adding " } else { "Dropping " }}
        </b>
        "the batch {batch.name}"
      </p>
    }
    if not @removed.is_empty() {
      <p><b>"Removing "</b>{@removed.map(it => it.name).join("; ")}</p>
    }
    if @exam.status is not :draft and not @added.is_empty() {
      <p><b>"Adding "</b>{@added.map(it => it.name).join("; ")}</p>
    }
  </div>
}
