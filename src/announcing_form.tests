// Changes things, in drawn ways, while the head has the form for announcing open. What the form
// then says has to be true of the center as it is now, and what it shows has to be what students
// get.
import test_tabs { BrowserTab, css }
import server/scenarios { wait }
import ../share/calendar { day_text, march }
import ./center { Center, planned_center }
import ./exams
import ./main { play }
import ./syllabus

with scenarios, test_tabs

// Units qualifies on all of these days. It's announced for an earlier test on the 14th.
type Day = Int where 7 <= it <= 28
type Topic = vectors | optics | waves
type Event = type_day(Day) | move_test(Day) | drop(Topic) | put_off(Topic)

fn chapter_id(center: Center, name: Str) -> Text? {
  chapters = center.head.send(Server.syllabus.list()).subjects[0].chapters
  chapters.first_where(it => it.details.name.equals_no_case_ascii(name))?.id
}

// The chapters that have a box, by name.
fn offered(tab: BrowserTab) -> List<Text> {
  tab.texts(css(".candidates label")).map(label => Text(label.cut(' ').0))
}

test "the form is true of the center as it is now, and students get what it shows" (
  events: [Event; 3],
) {
  set_time_limit(2m)
  play(() => {
    center = planned_center()
    _ = center.announced("Minor 1", 14, [center.units])
    id = center.add_exam("Major 1", 21)
    tab = center.head.open_tab("/tests/{id}/announce")
    var typed = 21, saved = 21
    for event in events {
      match event {
        :type_day(day) => {
          tab.type("Test day", "{march(day)}")
          typed = day
        }
        :move_test(day) => {
          center.move_draft(id, day)
          saved = day
        }
        :drop(topic) => center.drop_from_syllabus(chapter_id(center, topic.name) else continue)
        :put_off(topic) =>
          center.iyer.change(:move(chapter_id(center, topic.name) else continue, none))
      }
    }

    wait(15s)
    moving: Text =
      "Moving from {day_text(march(saved), march(1))} to {day_text(march(typed), march(1))}"
    expect tab.texts(css(".differences p")) == [moving].filter(_ => typed != saved)
    expect tab.is_visible("Was on Minor 1") == (typed > 14)

    qualifying = center.head.send(Server.exams.qualifying(march(typed)))
    for name in offered(tab) {
      if not qualifying.has(chapter_id(center, name) else never) { tab.click(name) }
    }

    ticked = offered(tab).filter(name => tab.is_checked(name))
    button = css("form .primary", text: "Announce {ticked.size.with_noun("chapter", "chapters")}")
    tab.click(button)
    if events.any(it => it is :move_test(_)) and center.exam(id).status is :draft {
      tab.click(button)  // The first press is stopped if the test has changed.
    }

    expect tab.texts(css(".topics li")) == ticked and center.exam(id).details.date == march(typed)
  })
}
