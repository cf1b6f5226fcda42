// What scenes do on the page, and read from it. A helper that only one file needs stays there.
import test_tabs { BrowserTab, css }
import server/scenarios { TestClient }
import ./center { Center, Teaching }

// ## Flags

// Each flag on this screen has two lines: its chapter and batch, and then why it's late.
pub fn flag_lines(tab: BrowserTab) -> List<Text> {
  tab.texts(css(".slips .finding b, .slips .finding p"))
}

// The same, on a first screen that's opened just to read them.
pub fn first_screen_flag_lines(person: TestClient) -> List<Text> {
  tab = person.open_tab("/")
  lines = flag_lines(tab)
  tab.close()
  lines
}

// ## A plan

pub fn names_ahead(tab: BrowserTab) -> List<Text> { tab.texts(css(".slots-ahead b")) }
pub fn dates_ahead(tab: BrowserTab) -> List<Text> { tab.texts(css(".slots-ahead small")) }

// Opens the teacher's plan, and then "Change dates" for the chapter that has this name.
pub fn open_dates(teacher: Teaching, chapter: Str) -> BrowserTab {
  tab = teacher.open_plan()
  tab.click("Manage {chapter}")
  tab.click("Change dates")
  tab
}

// Drags a chapter one place "up" or "down".
pub fn nudge(tab: BrowserTab, chapter: Str, direction: Str) {
  tab.press_in("Move {chapter}", "space")
  tab.press(direction)
  tab.press("space")
}

// ## The head's forms

// Picks one more batch to sit the test whose form is open.
pub fn choose_sitter(tab: BrowserTab, batch: Str) {
  tab.type("Batches that sit it", batch)
  tab.click(css("[role=option]", text: batch))
}

// The head has asked for 7 days, from today, and hasn't yet pressed "Put off".
pub fn filled_put_off_form(center: Center) -> BrowserTab {
  tab = center.head.open_tab("/tests")
  tab.click("Put off tests")
  tab.type("Days later", "7")
  tab.type("Reason", "Heat wave")
  tab
}

// ## A student's board

// What a student reads of one coming test: each change and its reason, and then its chapters.
pub fn notice_lines(student: TestClient, name: Str) -> List<Text> {
  tab = student.open_tab("/")
  at = tab.texts(css(".notice h2")).find(name) else panic("it isn't on the board")
  notice: Text = ".notice:nth-of-type({at + 1})"
  tab.texts(css("{notice} .update p, {notice} .topics li"))
}
