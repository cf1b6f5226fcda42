// The announced tests, as students see them.
import icons { Icon }
import time { Date }
import widgets/menus
import ../../share/calendar { day_text }
import ../../src/notices { BatchUpdate, Board, Notice, Update }
import ../../src/picks
import ./parts { DateTile }
import ./words { names_text, sitters_text, when_text }

pub view NoticeBoard(board: Board) {
  <hgroup>
    <h1>"What's on your tests"</h1>
    <p>
      "Every batch that sits a test gets the same list. If one changes, you'll see here what changed and why."
    </p>
  </hgroup>
  if not board.choices.is_empty() { <BatchPicker board={board}/> }
  if board.upcoming.is_empty() {
    <p class="empty">
      "No coming test has been announced {if board.pick is none { "yet" } else { "for your batch" }}."
    </p>
  }
  for notice in board.upcoming { <NoticeCard notice={notice} today={board.today}/> }
  if not board.past.is_empty() {
    <section>
      <h2>"Past tests"</h2>
      for notice in board.past {
        <details>
          <summary>"{notice.name}, {day_text(notice.date, board.today)}"</summary>
          <div class="stack"><NoticeBody notice={notice} today={board.today}/></div>
        </details>
      }
    </section>
  }
}

view BatchPicker(board: Board) {
  live own = board.choices.first_where(it => it.id == board.pick)

  action pick(batch_id: Text?) {
    queue if running

    await Server.picks.set(batch_id)
  }

  <menus.Select class="own-batch">
    view label() {
      {@own.map(it => "Your batch: {it.name}") else "Pick your batch"}
    }
    for batch in board.choices {
      <menus.Option selected={board.pick == batch.id} on.click={pick(batch.id)}>
        {batch.name}
      </menus.Option>
    }
    <menus.Option selected={board.pick is none} on.click={pick(none)}>
      "Show every test"
    </menus.Option>
  </menus.Select>
}

view NoticeCard(notice: Notice, today: Date) {
  <article class="card stack notice" class.canceled={notice.is_canceled}>
    <div class="titled">
      <DateTile day={notice.date}/>
      <hgroup>
        <h2>{notice.name}</h2>
        <p>{when_text(notice.date, today)}</p>
      </hgroup>
    </div>
    <NoticeBody notice={notice} today={today}/>
  </article>
}

// Every change is shown, and above the list, since a student may have missed any of them.
pub view NoticeBody(notice: Notice, today: Date) {
  <p class="sitters">{sitters_text(notice.batches)}</p>
  for update in notice.updates { <UpdateNote update={update} today={today}/> }
  if notice.dropped is some(batch) {
    <p class="alert dropped">"{batch} no longer sits this test."</p>
  } else {
    <div class="topics">
      for listed in notice.subjects key listed.subject {
        <div>
          <h3>{listed.subject}</h3>
          <ol>
            for chapter in listed.chapters { <li>{chapter}</li> }
          </ol>
        </div>
      }
    </div>
  }
  <small class="muted">"First announced on {day_text(notice.announced_on, today)}"</small>
}

view UpdateNote(update: Update, today: Date) {
  <div class="update" class.cancellation={update.is_cancellation}>
    <Icon name={icons.megaphone}/>
    <div>
      what = if update.is_cancellation { "Canceled" } else { "Changed" }
      <b>"{what} on {day_text(update.on, today)}"</b>
      if update.moved is some((from, to)) {
        <p>"Moved from {day_text(from, today)} to {day_text(to, today)}"</p>
      }
      if update.old_name is some(name) { <p>"It used to be called {name}"</p> }
      <BatchChanges update={update.batches}/>
      for (was, now) in update.renamed_subjects key (was, now) {
        <p>"{was} is now called {now}"</p>
      }
      if not update.removed.is_empty() { <p>"Removed: {update.removed.join("; ")}"</p> }
      if not update.added.is_empty() { <p>"Added: {update.added.join("; ")}"</p> }
      <p><q>{update.reason}</q></p>
    </div>
  </div>
}

view BatchChanges(update: BatchUpdate) {
  if not update.now_for.is_empty() { <p>"It's now for {names_text(update.now_for)}"</p> }
  for (was, now) in update.renamed key (was, now) { <p>"{was} is now called {now}"</p> }
  for at, name in update.dropped key at { <p>"{name} was dropped from the test"</p> }
  for at, name in update.added key at { <p>"{name} was added to the test"</p> }
}
