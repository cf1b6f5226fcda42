// The changes that a teacher can make to a plan. The server makes them, and the page uses the same
// code to show what one would do before it's saved.
part specs/changes

import calls
import time { Date }
import ./calendar { Calendar, check_within_two_years, day_text }
import ./plan { are_in_order, has_no_overlap, has_no_repeats, length_of, Plan, Slot }

pub type ClassDays = Int where 1 <= it <= 90, "Enter from 1 to 90 class days."

// The search for swaps tries every pair of a subject's chapters, so their number needs a limit.
pub const max_chapters = 100

pub data Addition { chapter: Text, days: ClassDays }

pub type Change =
  | add(chapters: List<Addition>, from: Date)  // They go at the end, one after another.
  | move(chapter: Text, before: Text?)
  | swap(first: Text, second: Text)
  | reschedule(chapter: Text, starts: Date, ends: Date)
  | give_up_days(chapter: Text)  // It keeps its dates, and does without what holidays took.
  | finish(chapter: Text, on: Date)
  | finish_overdue  // The overdue chapters went as planned, up to any that a holiday delayed.
  | reopen(chapter: Text)
  | remove(chapter: Text)

// Returns the plan as the change leaves it, or fails with the reason for refusing.
pub fn apply(plan: Plan, change: Change, calendar: Calendar, today: Date) -> Plan {
  // Only a date that the teacher types can put a chapter that's still to start on a past day.
  claim if succeeds and are_in_order(plan.slots) and not has_typed_date(change) {
    every was in plan.slots {
      every now in result.slots {
        if now.chapter == was.chapter and was.starts >= today { now.starts >= today }
      }
    }
  }

  // Reordering leaves what's been taught as it is, and every chapter its number of class days.
  claim if succeeds
      and are_in_order(plan.slots)
      and change is :move(_, _) | :swap(_, _) | :remove(_) {
    every at, was in plan.slots {
      (not was.is_taught or result.slots.get(at) == was) and every now in result.slots {
        if now.chapter == was.chapter { keeps_length(now, was, calendar) }
      }
    }
  }

  // A chapter's number of class days falls only if its teacher asks for that.
  claim if succeeds and are_in_order(plan.slots) {
    shortens_only_as_asked(result.slots, plan.slots, change, calendar)
  }

  // Catching up never records a chapter as taught in fewer class days than it needs.
  claim if succeeds and change is :finish_overdue {
    are_marked_fairly(result.slots, plan.slots, calendar, today)
  }

  // No change makes chapters overlap or repeat, or has one taught out of turn.
  claim if succeeds and are_in_order(plan.slots) { are_in_order(result.slots) }

  // No chapter is dropped, repeated or moved, unless that's what was asked for.
  claim if succeeds {
    has_asked_order(chapters_of(result.slots), chapters_of(plan.slots), change)
  }

  var editor = Editor { slots: plan.slots, calendar, today }
  match change {
    :add(chapters, from) => editor.add(chapters, from)
    :move(chapter, before) => editor.move(chapter, before)
    :swap(first, second) => editor.swap(first, second)
    :reschedule(chapter, starts, ends) => editor.reschedule(chapter, starts, ends)
    :give_up_days(chapter) => editor.give_up_days(chapter)
    :finish(chapter, on) => editor.finish(chapter, on)
    :finish_overdue => editor.finish_overdue()
    :reopen(chapter) => editor.reopen(chapter)
    :remove(chapter) => editor.remove(chapter)
  }

  Plan { slots: editor.slots }
}

type Editor { slots: List<Slot>, calendar: Calendar, today: Date }

fn Editor.add(edit self, chapters: [Addition], from: Date) {
  claim if succeeds and are_in_order(old @slots) { are_in_order(@slots) }
  claim if succeeds {
    chapters_of(@slots) == chapters_of(old @slots) + chapters.map(it => it.chapter)
  }

  if @slots.size + chapters.size > max_chapters {
    fail calls.invalid("A plan can have up to {max_chapters} chapters.")
  }

  @check_start(@slots.size, from)
  var start = @calendar.first_from(from)
  proof if @slots.last() is some(last) { calendar.numbers_rise(@calendar, last.ends, from) }
  for at, Addition { chapter, days } in chapters {
    invariant chapters_of(@slots) == chapters_of(old @slots) + chapters[..at].map(it => it.chapter)
    invariant if are_in_order(old @slots) { are_in_order(@slots) }
    invariant if @slots.last() is some(last) { @calendar.first_from(last.ends) <= start }

    if @slots.any(slot => slot.chapter == chapter) {
      fail calls.invalid("One of those chapters is already in the plan.")
    }

    @slots.push(@place(chapter, start, days))
    start += days
  }
}

fn Editor.move(edit self, chapter: Str, before: Text?) {
  claim if succeeds {
    is_moved(chapters_of(@slots), chapters_of(old @slots), chapter, before)
  }

  claim if succeeds and are_in_order(old @slots) {
    are_in_order(@slots) and is_reordered(@slots, old @slots, @calendar, @today)
  }

  from = @untaught(chapter)
  to = if before is some(next) { @untaught(next) } else { @slots.size }
  var order = copy @slots
  slot = order.remove(from)
  order.insert(if to > from { to - 1 } else { to }, slot)
  @rearrange(order)
}

fn Editor.swap(edit self, first: Str, second: Str) {
  claim if succeeds {
    is_swapped(chapters_of(@slots), chapters_of(old @slots), first, second)
  }

  claim if succeeds and are_in_order(old @slots) {
    are_in_order(@slots) and is_reordered(@slots, old @slots, @calendar, @today)
  }

  var order = copy @slots
  order.swap(@untaught(first), @untaught(second))
  @rearrange(order)
}

fn Editor.reschedule(edit self, chapter: Str, starts: Date, ends: Date) {
  claim if succeeds and are_in_order(old @slots) { are_in_order(@slots) }
  claim chapters_of(@slots) == chapters_of(old @slots)
  claim if succeeds and are_in_order(old @slots) {
    shortens_only_as_asked(@slots, old @slots, :reschedule(chapter, starts, ends), @calendar)
  }

  at = @untaught(chapter)
  if (starts, ends) == (@slots[at].starts, @slots[at].ends) { return }

  @check_start(at, starts)
  check_within_two_years(ends, @today)
  if ends < starts {
    fail calls.invalid("A chapter can't finish before it starts.")
  }

  @replace(at, @as_typed(chapter, starts, ends))
}

fn Editor.give_up_days(edit self, chapter: Str) {
  claim if succeeds and are_in_order(old @slots) { are_in_order(@slots) }
  claim chapters_of(@slots) == chapters_of(old @slots)

  at = @untaught(chapter)
  if not @slots[at].has_lost_days(@calendar) {
    fail calls.invalid("That chapter has no lost days to give up.")
  }

  @slots[at].days = @calendar.count(@slots[at].starts, @slots[at].ends)
}

fn Editor.finish(edit self, chapter: Str, on: Date) {
  claim if succeeds and are_in_order(old @slots) { are_in_order(@slots) }
  claim chapters_of(@slots) == chapters_of(old @slots)
  claim if succeeds and are_in_order(old @slots) {
    shortens_only_as_asked(@slots, old @slots, :finish(chapter, on), @calendar)
  }

  at = @untaught(chapter)
  if on > @today { fail calls.invalid("That day hasn't come yet.") }
  check_within_two_years(on, @today)
  if at > 0 and not @slots[at - 1].is_taught {
    fail calls.invalid("Mark the earlier chapters as taught first, or move this one up.")
  }

  if at > 0 and on < @slots[at - 1].ends {
    fail calls.invalid("The chapter before it ran until {day_text(@slots[at - 1].ends, @today)}.")
  }

  @replace(at, Slot { ..@as_typed(chapter, min(@slots[at].starts, on), on), is_taught: true })

  // These let the proof that it's still in order go through without the longer search.
  prove if are_in_order(old @slots) { has_no_repeats(@slots) }
  prove if are_in_order(old @slots) {
    every i, slot in @slots { slot.is_taught == (i <= at) }
  }
}

fn Editor.finish_overdue(edit self) {
  claim if are_in_order(old @slots) { are_in_order(@slots) }
  claim chapters_of(@slots) == chapters_of(old @slots)
  claim are_marked_fairly(@slots, old @slots, @calendar, @today)

  for edit slot in @slots {
    if not slot.is_taught and not slot.may_have_gone_to_plan(@calendar, @today) { return }
    slot.is_taught = true
  }
}

fn Editor.reopen(edit self, chapter: Str) {
  claim if succeeds and are_in_order(old @slots) { are_in_order(@slots) }

  at = @position(chapter)
  if @slots.find_last_where(slot => slot.is_taught) != at {
    fail calls.invalid("Only the last chapter that was taught can be reopened.")
  }

  @slots[at].is_taught = false
}

// Moving it to the end first closes the gap that it leaves.
fn Editor.remove(edit self, chapter: Str) {
  claim if succeeds {
    is_removed(chapters_of(@slots), chapters_of(old @slots), chapter)
  }

  claim if succeeds and are_in_order(old @slots) {
    are_in_order(@slots) and is_reordered(@slots, old @slots, @calendar, @today)
  }

  @move(chapter, none)
  prove @slots.size == old @slots.size and @slots[@slots.size - 1].chapter == chapter
  prove not (old @slots)[@slots.size - 1].is_taught or not are_in_order(old @slots)
  spec moved = @slots
  _ = @slots.pop()
  prove every now in @slots { moved.has(now) }
}

// ## Working out dates

fn Editor.as_typed(self, chapter: Str, starts: Date, ends: Date) -> Slot {
  Slot { chapter, starts, ends, days: @calendar.count(starts, ends) }
}

fn Editor.place(self, chapter: Str, start: Int, days: Int) -> Slot {
  claim result.chapter == chapter and @calendar.count(result.starts, result.ends) == days
  claim result.days == days
  claim @calendar.first_after(result.starts) == start + 1
  claim @calendar.first_from(result.ends) == start + days - 1 and not result.is_taught
  claim every day: Date {
    if @calendar.first_from(day) <= start { day <= result.starts }
  } by {
    calendar.numbers_rise(@calendar, result.starts, day)
  }

  claim every day: Date {
    if @calendar.first_after(day) <= start { day <= result.starts }
  } by {
    calendar.numbers_rise(@calendar, day, day)
  }

  Slot {
    chapter,
    starts: @calendar.date_of(start),
    ends: @calendar.date_of(start + days - 1),
    days,
  }
}

// Puts the chapters in a new order. Each keeps its number of class days.
fn Editor.rearrange(edit self, order: [Slot]) {
  proved require is_permutation(order, @slots)
  proved require if are_in_order(@slots) { leaves_taught(order, @slots) }
  claim chapters_of(@slots) == chapters_of(order)
  claim if are_in_order(old @slots) {
    are_in_order(@slots) and is_reordered(@slots, old @slots, @calendar, @today)
  }

  @lay_out(order)
  @wait_for_today(order)
  proof if are_in_order(old @slots) {
    new_dates_reorder(@slots, order, old @slots, @calendar, @today)
  }
}

// Starts where the plan did. A gap after the third chapter is still after the third.
fn Editor.lay_out(edit self, order: [Slot]) {
  proved require order.size == @slots.size
  claim @slots.size == order.size
  claim every at, moved in order { is_moved_whole(@slots[at], moved, @calendar) }
  claim has_no_overlap(@slots)
  claim if leaves_taught(order, old @slots) {
    every at, was in old @slots {
      if was.is_taught { @slots[at] == was }
    }
  }

  var shift = 0  // How many more class days the chapters so far take than those that they replace.
  var has_grown = false  // Whether any of them has got back days that a holiday took.
  var old_end = @today  // Where the chapter before used to end.
  for at, moved in order {
    invariant every i in 0..at { is_moved_whole(@slots[i], order[i], @calendar) }
    invariant every i in 1..at { @slots[i - 1].ends <= @slots[i].starts }
    invariant if leaves_taught(order, old @slots)
        and at < order.size
        and (old @slots)[at].is_taught {
      shift == 0
    }

    invariant at == 0 or old_end == (old @slots)[at - 1].ends

    replaced = copy @slots[at]
    is_clear = at == 0 or leaves_clear(@slots[at - 1].ends, old_end, replaced.starts, has_grown)
    old_end = replaced.ends
    if moved == replaced and shift == 0 and is_clear { continue }

    var start = @calendar.first_from(replaced.starts) + shift
    if at > 0 {
      start = max(start, @calendar.first_after(@slots[at - 1].ends))
    }

    days = length_of(moved, @calendar)
    @slots[at] = @place(moved.chapter, start, days)
    shift += days - length_of(replaced, @calendar)
    has_grown = has_grown or replaced.has_lost_days(@calendar)
  }
}

// Whether the next chapter can keep its first day. Two chapters may share a day, but not as a way
// to win back one that a holiday took.
//
// Say that A is on 1-3 March, B on 4-6 and C on 8-10, and then the 2nd becomes a holiday. Swapping
// A and B gives the first place its three class days again, so `has_grown` is true. B is on 1-4,
// and A is on 5-8, where that place used to end on the 6th. C can't share the 8th, and gets 9-11.
//
// With no holiday, say that A is on 1-3, B on 3-5 and C on 6-9. The same swap puts A on 4-6.
// Nothing has grown, and the day that was shared has only moved along, so C keeps the 6th.
fn leaves_clear(new_end: Date, old_end: Date, next_start: Date, has_grown: Bool) -> Bool {
  new_end < next_start or (new_end == next_start and (new_end == old_end or not has_grown))
}

// A chapter that was still to start can't be taught on days that have gone. So it waits for today,
// which delays those after it.
fn Editor.wait_for_today(edit self, order: [Slot]) {
  proved require order.size == @slots.size
  proved require every at, moved in order { is_moved_whole(@slots[at], moved, @calendar) }
  claim @slots.size == order.size
  claim every at, moved in order { is_moved_whole(@slots[at], moved, @calendar) }
  claim every at, moved in order {
    if moved.starts >= @today { @slots[at].starts >= @today }
  }

  claim if has_no_overlap(old @slots) { has_no_overlap(@slots) }

  // Nothing happens to the chapters before the first one that has moved.
  claim every at in 0..order.size {
    if every i in 0..=at { (old @slots)[i] == order[i] } { @slots[at] == order[at] }
  }

  for at, moved in order {
    invariant every i in 0..order.size { is_moved_whole(@slots[i], order[i], @calendar) }
    invariant if has_no_overlap(old @slots) { has_no_overlap(@slots) }
    invariant every i in 0..at {
      if order[i].starts >= @today { @slots[i].starts >= @today }
    }

    if @slots[at].starts < @today <= moved.starts {
      @replace(at, @place(moved.chapter, @calendar.first_from(@today), length_of(moved, @calendar)))
      proof calendar.numbers_rise(@calendar, @slots[at].starts, @today)
    }
  }
}

// Gives a chapter new dates. Those that follow straight on from it move with its last day, earlier
// or later. A gap in the plan stops that, unless the delay is longer than the gap.
fn Editor.replace(edit self, at: Size, take slot: Slot) {
  claim @slots.size == old @slots.size and @slots[at] == old slot
  claim every i in 0..at { @slots[i] == (old @slots)[i] }
  claim every i in at + 1..@slots.size { is_moved_whole(@slots[i], (old @slots)[i], @calendar) }
  spec fits =
    has_no_overlap(old @slots) and (at == 0 or (old @slots)[at - 1].ends <= (old slot).starts)
  claim if fits { has_no_overlap(@slots) }

  var old_end = @slots[at].ends
  @slots[at] = slot
  for next in at + 1..@slots.size {
    invariant every i in 0..at { @slots[i] == (old @slots)[i] }
    invariant every i in next..@slots.size { @slots[i] == (old @slots)[i] }
    invariant old_end == (old @slots)[next - 1].ends
    invariant if fits {
      every i in 1..next { @slots[i - 1].ends <= @slots[i].starts }
    }

    invariant every i in at + 1..@slots.size {
      is_moved_whole(@slots[i], (old @slots)[i], @calendar)
    }

    (new_end, follower) = (@slots[next - 1].ends, copy @slots[next])
    had_gap = @calendar.first_after(old_end) < @calendar.first_from(follower.starts)
    if new_end == old_end or (had_gap and new_end < follower.starts) { return }

    start = @calendar.first_after(new_end)
    @slots[next] = @place(follower.chapter, start, length_of(follower, @calendar))
    old_end = follower.ends
  }
}

// ## Refusals

fn Editor.position(self, chapter: Str) -> Size {
  claim if succeeds { chapters_of(@slots).find(chapter) == result }

  @slots.find_where(slot => slot.chapter == chapter)
    else fail calls.invalid("That chapter isn't in the plan.")
}

fn Editor.untaught(self, chapter: Str) -> Size {
  at = @position(chapter)
  if @slots[at].is_taught {
    fail calls.invalid("That would change a chapter that's been taught.")
  }

  at
}

fn Editor.check_start(self, at: Size, starts: Date) {
  check_within_two_years(starts, @today)
  if at > 0 and starts < @slots[at - 1].ends {
    fail calls.invalid("The chapter before it runs until {day_text(@slots[at - 1].ends, @today)}.")
  }
}
