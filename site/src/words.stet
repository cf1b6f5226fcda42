// Phrases that several screens use.
import time { Date }
import ../../share/calendar { day_text }

pub fn class_days(count: Int) -> Text { count.with_noun("class day", "class days") }
pub fn chapter_count(count: Int) -> Text { count.with_noun("chapter", "chapters") }

pub fn span_text(first: Date, last: Date) -> Text {
  if first == last { day_text(first) } else { "{day_text(first)} – {day_text(last)}" }
}
