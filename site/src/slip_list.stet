// The flags on announced chapters that a batch is no longer expected to finish in time.
import icons { Icon }
import time { Date }
import ../../share/calendar { day_text }
import ../../src/slips { Slip }

pub view SlipList(slips: [Slip], today: Date, may_manage: Bool, links_to_plan: Bool = true) {
  if not slips.is_empty() {
    <section class="card stack slips">
      <hgroup>
        <h2><Icon name={icons.flag}/>"Announced, but slipping"</h2>
        <p>
          if may_manage {
            "Students still see the list as it was. Have the batch catch up, or announce a change."
          } else {
            "Students still see the list as it was, and both the teacher and the head see this flag."
          }
        </p>
      </hgroup>
      <ul class="list">
        for slip in slips key (slip.exam_id, slip.chapter_id, slip.batch_id) {
          <SlipRow slip={slip} today={today} may_manage={may_manage} links_to_plan={links_to_plan}/>
        }
      </ul>
    </section>
  }
}

view SlipRow(slip: Slip, today: Date, may_manage: Bool, links_to_plan: Bool) {
  <li class="finding">
    <div>
      <b>"{slip.chapter} in {slip.batch} ({slip.teacher else "no teacher"})"</b>
      <p>"It's on {slip.exam}, {day_text(slip.test_day, today)}, but {cause_text(slip, today)}."</p>
      if slip.reason is some(reason) {
        <div class="reason muted">
          "{giver_text(slip.reason_by)}: " <q>{reason}</q>
        </div>
      }
    </div>
    <div class="row">
      if links_to_plan {
        <a class="button small" href="/batches/{slip.batch_id}/{slip.subject_id}">
          "Open the plan"
        </a>
      }
      if may_manage {
        <a class="button small" href="/tests/{slip.exam_id}/announce">"Change the list or date"</a>
      }
    </div>
  </li>
}

fn giver_text(name: Text?) -> Text { name else "An unnamed teacher" }

// No scene can save a reason without a name, as older releases did.
expect giver_text(none) == "An unnamed teacher"

fn cause_text(slip: Slip, today: Date) -> Text {
  match slip.cause {
    :finishes_on(day) if day == slip.test_day => "it only finishes on that day"
    :finishes_on(day) => "it finishes on {day_text(day, today)}"
    :delayed(day, overdue, by_holiday) =>
      "it's expected on {day_text(day, today)}, {why_delayed(overdue, by_holiday)}"
    :unmarked => "it hasn't been marked as taught"
    :unplanned => "it isn't in the plan"
  }
}

fn why_delayed(overdue: Text?, by_holiday: Bool) -> Text {
  chapter = overdue else return "because of a holiday"
  if by_holiday {
    "because of a holiday and because {chapter} is overdue"
  } else {
    "because {chapter} is overdue"
  }
}
