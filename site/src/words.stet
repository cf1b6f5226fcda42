// Phrases that several screens use.
import time { Date }
import zone
import ../../share/calendar { day_text }
import ../../share/forecast { Forecast }
import ../../share/plan { Slot }

pub fn class_days(count: Int) -> Text { count.with_noun("class day", "class days") }
pub fn chapter_count(count: Int) -> Text { count.with_noun("chapter", "chapters") }

// As in "Sunday 14 March 2027".
pub fn long_day_text(day: Date) -> Text { zone.format("%A %-d %B %Y", day.start_of_day()) }

// As in "Sunday 14 March 2027, in 13 days".
pub fn when_text(day: Date, today: Date) -> Text {
  match time.days_between(today, day) {
    0 => "{long_day_text(day)}, today"
    1 => "{long_day_text(day)}, tomorrow"
    days if days > 1 => "{long_day_text(day)}, in {days} days"
    else => long_day_text(day)
  }
}

pub fn span_text(first: Date, last: Date, today: Date) -> Text {
  if first == last {
    day_text(first, today)
  } else {
    "{day_text(first, today)} – {day_text(last, today)}"
  }
}

// As in "Mon 8 Mar – Sat 13 Mar (expected Mon 15 Mar)", where the last day differs from the plan's.
pub fn dates_text(slot: Slot, forecast: Forecast, today: Date) -> Text {
  planned = span_text(slot.starts, slot.ends, today)
  match forecast.of_chapter(slot.chapter)?.ends {
    some(day) if day != slot.ends => "{planned} (expected {day_text(day, today)})"
    else => planned
  }
}

// As in "Arjuna, Bhima and Nakula".
pub fn names_text(names: [Text]) -> Text {
  if names.size < 2 { return names.join("") }
  "{names[..names.size - 1].join(", ")} and {names[names.size - 1]}"
}

// Who sits a test. `batches` is none if they all do.
pub fn sitters_text(batches: List<Text>?) -> Text {
  names = batches else return "For all batches"
  if names.is_empty() { "It has no batches" } else { "For {names_text(names)}" }
}
