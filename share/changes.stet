// The changes that a teacher can make to a plan. The server makes them, and the page uses the same
// code to show what one would do before it's saved.
import calls
import time { Date }
import ./calendar { Calendar, day_text, is_within_two_years }
import ./plan { Plan, Slot }

pub type ClassDays = Int where 1 <= it <= 90, "Enter from 1 to 90 class days."

// The search for swaps tries every pair of a subject's chapters, so their number needs a limit.
pub const max_chapters = 100

pub data Addition { chapter: Text, days: ClassDays }

pub type Change =
  | add(chapters: List<Addition>, from: Date)  // They go at the end, one after another.
  | move(chapter: Text, before: Text?)
  | swap(first: Text, second: Text)
  | reschedule(chapter: Text, starts: Date, ends: Date)
  | finish(chapter: Text, on: Date)
  | finish_overdue  // Every chapter whose last day has passed was taught as planned.
  | reopen(chapter: Text)
  | remove(chapter: Text)

// Returns the plan as the change leaves it, or fails with the reason for refusing.
pub fn apply(plan: Plan, change: Change, calendar: Calendar, today: Date) -> Plan {
  // Only a date that the teacher types can put a chapter that's still to start on a past day.
  claim if succeeds and plan.is_in_order() and not has_typed_date(change) {
    every was in plan.slots {
      every now in result.slots {
        if now.chapter == was.chapter and was.starts >= today { now.starts >= today }
      }
    }
  }

  // Reordering leaves what's been taught as it is, and every chapter its number of class days.
  claim if succeeds and plan.is_in_order() and change is :move(_, _) | :swap(_, _) | :remove(_) {
    every at, was in plan.slots {
      (not was.is_taught or result.slots.get(at) == was) and every now in result.slots {
        if now.chapter == was.chapter { length_of(now, calendar) == length_of(was, calendar) }
      }
    }
  }

  var editor = Editor { slots: plan.slots, calendar, today }
  match change {
    :add(chapters, from) => editor.add(chapters, from)
    :move(chapter, before) => editor.move(chapter, before)
    :swap(first, second) => editor.swap(first, second)
    :reschedule(chapter, starts, ends) => editor.reschedule(chapter, starts, ends)
    :finish(chapter, on) => editor.finish(chapter, on)
    :finish_overdue => editor.finish_overdue()
    :reopen(chapter) => editor.reopen(chapter)
    :remove(chapter) => editor.remove(chapter)
  }

  Plan { slots: editor.slots }
}

spec fn has_typed_date(change: Change) -> Bool {
  change is :add(_, _) | :reschedule(_, _, _) | :finish(_, _)
}

// A chapter that falls wholly on days off still needs a day when it's moved.
pub fn length_of(slot: Slot, calendar: Calendar) -> Int {
  max(1, calendar.count(slot.starts, slot.ends))
}

type Editor { slots: List<Slot>, calendar: Calendar, today: Date }

fn Editor.add(edit self, chapters: [Addition], from: Date) {
  if @slots.size + chapters.size > max_chapters {
    fail calls.invalid("A plan can have up to {max_chapters} chapters.")
  }

  @check_start(@slots.size, from)
  var start = @calendar.first_from(from)
  for Addition { chapter, days } in chapters {
    if @slots.any(slot => slot.chapter == chapter) {
      fail calls.invalid("One of those chapters is already in the plan.")
    }

    @slots.push(@place(chapter, start, days))
    start += days
  }
}

fn Editor.move(edit self, chapter: Str, before: Text?) {
  from = @untaught(chapter)
  to = if before is some(next) { @untaught(next) } else { @slots.size }
  var order = copy @slots
  slot = order.remove(from)
  order.insert(if to > from { to - 1 } else { to }, slot)
  @rearrange(order)
}

fn Editor.swap(edit self, first: Str, second: Str) {
  var order = copy @slots
  order.swap(@untaught(first), @untaught(second))
  @rearrange(order)
}

fn Editor.reschedule(edit self, chapter: Str, starts: Date, ends: Date) {
  at = @untaught(chapter)
  @check_start(at, starts)
  @check_year(ends)
  if ends < starts {
    fail calls.invalid("A chapter can't finish before it starts.")
  }

  @replace(at, Slot { chapter, starts, ends })
}

fn Editor.finish(edit self, chapter: Str, on: Date) {
  at = @untaught(chapter)
  if on > @today { fail calls.invalid("That day hasn't come yet.") }
  @check_year(on)
  if at > 0 and not @slots[at - 1].is_taught {
    fail calls.invalid("Mark the earlier chapters as taught first, or move this one up.")
  }

  if at > 0 and on < @slots[at - 1].ends {
    fail calls.invalid("The chapter before it ran until {day_text(@slots[at - 1].ends)}.")
  }

  @replace(at, Slot { chapter, starts: min(@slots[at].starts, on), ends: on, is_taught: true })
}

fn Editor.finish_overdue(edit self) {
  for edit slot in @slots {
    if slot.is_overdue(@today) { slot.is_taught = true }
  }
}

fn Editor.reopen(edit self, chapter: Str) {
  at = @position(chapter)
  if @slots.find_last_where(slot => slot.is_taught) != at {
    fail calls.invalid("Only the last chapter that was taught can be reopened.")
  }

  @slots[at].is_taught = false
}

// Moving it to the end first closes the gap that it leaves.
fn Editor.remove(edit self, chapter: Str) {
  @move(chapter, none)
  _ = @slots.pop()
}

// ## Working out dates

// Whether it's the same chapter, with as many class days.
spec fn is_moved_whole(now: Slot, was: Slot, calendar: Calendar) -> Bool {
  now.chapter == was.chapter and length_of(now, calendar) == length_of(was, calendar)
}

// Whether the chapters that have been taught come first, without overlapping, and `order` leaves
// them there.
spec fn leaves_taught(order: [Slot], slots: [Slot]) -> Bool {
  every at, slot in slots {
    if slot.is_taught {
      order[at] == slot
        and (at == 0 or (slots[at - 1].is_taught and slots[at - 1].ends <= slot.starts))
    }
  }
}

fn Editor.place(self, chapter: Str, start: Int, days: Int) -> Slot {
  claim result.chapter == chapter and @calendar.count(result.starts, result.ends) == days
  claim @calendar.first_after(result.starts) == start + 1

  Slot { chapter, starts: @calendar.date_of(start), ends: @calendar.date_of(start + days - 1) }
}

// Puts the chapters in a new order. Each keeps its number of class days.
fn Editor.rearrange(edit self, order: [Slot]) {
  proved require order.size == @slots.size

  @lay_out(order)
  @wait_for_today(order)
}

// Starts where the plan did. A gap after the third chapter is still after the third.
fn Editor.lay_out(edit self, order: [Slot]) {
  proved require order.size == @slots.size
  claim @slots.size == order.size
  claim every at, moved in order { is_moved_whole(@slots[at], moved, @calendar) }
  claim if leaves_taught(order, old @slots) {
    every at, was in old @slots {
      if was.is_taught { @slots[at] == was }
    }
  }

  var shift = 0  // How many more class days the chapters so far take than those that they replace.
  for at, moved in order {
    invariant every i in 0..at { is_moved_whole(@slots[i], order[i], @calendar) }
    invariant if leaves_taught(order, old @slots)
        and at < order.size
        and (old @slots)[at].is_taught {
      shift == 0
    }

    replaced = copy @slots[at]
    is_clear = at == 0 or @slots[at - 1].ends <= replaced.starts
    if moved == replaced and shift == 0 and is_clear { continue }

    var start = @calendar.first_from(replaced.starts) + shift
    if at > 0 {
      start = max(start, @calendar.first_after(@slots[at - 1].ends))
    }

    days = length_of(moved, @calendar)
    @slots[at] = @place(moved.chapter, start, days)
    shift += days - length_of(replaced, @calendar)
  }
}

// A chapter that was still to start can't be taught on days that have gone. So it waits for today,
// which delays those after it.
fn Editor.wait_for_today(edit self, order: [Slot]) {
  proved require order.size == @slots.size
  proved require every at, moved in order { is_moved_whole(@slots[at], moved, @calendar) }
  claim @slots.size == order.size
  claim every at, moved in order { is_moved_whole(@slots[at], moved, @calendar) }
  claim every at, moved in order {
    if moved.starts >= @today { @slots[at].starts >= @today }
  }

  // Nothing happens to the chapters before the first one that has moved.
  claim every at in 0..order.size {
    if every i in 0..=at { (old @slots)[i] == order[i] } { @slots[at] == order[at] }
  }

  for at, moved in order {
    invariant every i in 0..order.size { is_moved_whole(@slots[i], order[i], @calendar) }
    invariant every i in 0..at {
      if order[i].starts >= @today { @slots[i].starts >= @today }
    }

    if @slots[at].starts < @today <= moved.starts {
      @replace(at, @place(moved.chapter, @calendar.first_from(@today), length_of(moved, @calendar)))
      proof calendar.numbers_rise(@calendar, @slots[at].starts, @today)
    }
  }
}

// Gives a chapter new dates. Those that follow straight on from it move with its last day, earlier
// or later. A gap in the plan stops that, unless the delay is longer than the gap.
fn Editor.replace(edit self, at: Size, take slot: Slot) {
  claim @slots.size == old @slots.size and @slots[at] == old slot
  claim every i in 0..at { @slots[i] == (old @slots)[i] }
  claim every i in at + 1..@slots.size { is_moved_whole(@slots[i], (old @slots)[i], @calendar) }

  var old_end = @slots[at].ends
  @slots[at] = slot
  for next in at + 1..@slots.size {
    invariant every i in 0..at { @slots[i] == (old @slots)[i] }
    invariant every i in at + 1..@slots.size {
      is_moved_whole(@slots[i], (old @slots)[i], @calendar)
    }

    (new_end, follower) = (@slots[next - 1].ends, copy @slots[next])
    had_gap = @calendar.first_after(old_end) < @calendar.first_from(follower.starts)
    if new_end == old_end or (had_gap and new_end < follower.starts) { return }

    start = @calendar.first_after(new_end)
    @slots[next] = @place(follower.chapter, start, length_of(follower, @calendar))
    old_end = follower.ends
  }
}

// ## Refusals

fn Editor.position(self, chapter: Str) -> Size {
  @slots.find_where(slot => slot.chapter == chapter)
    else fail calls.invalid("That chapter isn't in the plan.")
}

fn Editor.untaught(self, chapter: Str) -> Size {
  at = @position(chapter)
  if @slots[at].is_taught {
    fail calls.invalid("That would change a chapter that's been taught.")
  }

  at
}

fn Editor.check_start(self, at: Size, starts: Date) {
  @check_year(starts)
  if at > 0 and starts < @slots[at - 1].ends {
    fail calls.invalid("The chapter before it runs until {day_text(@slots[at - 1].ends)}.")
  }
}

fn Editor.check_year(self, day: Date) {
  if not is_within_two_years(day, @today) {
    fail calls.invalid("Choose a day within two years of today.")
  }
}
