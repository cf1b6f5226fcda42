// What the claims about a change to a plan mean.
part of changes

// ## The order of the chapters

spec fn chapters_of(slots: [Slot]) -> [Text] { slots.map(slot => slot.chapter) }

// Whether `now` has the chapters of `was` in the order that the change asks for.
spec fn has_asked_order(now: [Text], was: [Text], change: Change) -> Bool {
  match change {
    :add(chapters, _) => now == was + chapters.map(it => it.chapter)
    :move(chapter, before) => is_moved(now, was, chapter, before)
    :swap(first, second) => is_swapped(now, was, first, second)
    :remove(chapter) => is_removed(now, was, chapter)
    else => now == was
  }
}

spec fn is_moved(now: [Text], was: [Text], chapter: Text, before: Text?) -> Bool {
  from = was.find(chapter) else return false
  place = if before is some(next) { was.find(next) } else { some(was.size) }
  to = place else return false
  if to <= from {
    now == was[..to] + [chapter] + was[to..from] + was[from + 1..]
  } else {
    now == was[..from] + was[from + 1..to] + [chapter] + was[to..]
  }
}

spec fn is_swapped(now: [Text], was: [Text], first: Text, second: Text) -> Bool {
  i = was.find(first) else return false
  j = was.find(second) else return false
  now.size == was.size and every at, chapter in was {
    now[at] == if at == i { second } else if at == j { first } else { chapter }
  }
}

spec fn is_removed(now: [Text], was: [Text], chapter: Text) -> Bool {
  was.find(chapter) is some(at) and now == was[..at] + was[at + 1..]
}

// ## Their marks, dates and class days

spec fn are_marked_fairly(
  slots: [Slot],
  old_slots: [Slot],
  calendar: Calendar,
  today: Date,
) -> Bool {
  slots.size == old_slots.size and every at, was in old_slots {
    slots[at] == was
      or (slots[at] == Slot { ..was, is_taught: true }
        and was.ends < today
        and calendar.count(was.starts, was.ends) >= was.class_days(calendar))
  }
}

spec fn shortens_only_as_asked(
  slots: [Slot],
  old_slots: [Slot],
  change: Change,
  calendar: Calendar,
) -> Bool {
  every was in old_slots {
    every now in slots {
      if now.chapter == was.chapter and now.class_days(calendar) < was.class_days(calendar) {
        may_shorten(change, was)
      }
    }
  }
}

spec fn may_shorten(change: Change, slot: Slot) -> Bool {
  match change {
    :reschedule(chapter, starts, ends) =>
      chapter == slot.chapter and (starts, ends) != (slot.starts, slot.ends)
    :give_up_days(chapter) | :finish(chapter, _) => chapter == slot.chapter
    else => false
  }
}

spec fn has_typed_date(change: Change) -> Bool {
  change is :add(_, _) | :reschedule(_, _, _) | :finish(_, _)
}

// ## Reordering

// It has as many class days as it had, and any new dates give it just that many.
spec fn keeps_length(now: Slot, was: Slot, calendar: Calendar) -> Bool {
  length_of(now, calendar) == length_of(was, calendar)
    and now.class_days(calendar) >= was.class_days(calendar)
    and (now == was or calendar.count(now.starts, now.ends) == length_of(was, calendar))
}

// Whether it's the same chapter, with as many class days, and hasn't become taught.
spec fn is_moved_whole(now: Slot, was: Slot, calendar: Calendar) -> Bool {
  now.chapter == was.chapter
    and keeps_length(now, was, calendar)
    and (was.is_taught or not now.is_taught)
}

// What every drag, swap and taking out has in common.
spec fn is_reordered(slots: [Slot], old_slots: [Slot], calendar: Calendar, today: Date) -> Bool {
  every at, was in old_slots {
    (not was.is_taught or slots.get(at) == was) and every now in slots {
      if now.chapter == was.chapter {
        keeps_length(now, was, calendar) and (was.starts < today or now.starts >= today)
      }
    }
  }
}

// Whether `slots` are in order, and `order` leaves those that have been taught where they are.
spec fn leaves_taught(order: [Slot], slots: [Slot]) -> Bool {
  are_in_order(slots) and every at, slot in slots {
    if slot.is_taught or order[at].is_taught { order[at] == slot }
  }
}

// ## Lemmas

// Goes from what's known of each place in the new order to what's known of each chapter.
proof fn new_dates_reorder(
  slots: [Slot],
  order: [Slot],
  old_slots: [Slot],
  calendar: Calendar,
  today: Date,
) {
  require is_permutation(order, old_slots), leaves_taught(order, old_slots)
  require slots.size == order.size, has_no_overlap(slots)
  require every at, moved in order { is_moved_whole(slots[at], moved, calendar) }
  require every at, moved in order { moved.starts < today or slots[at].starts >= today }
  require every at, was in old_slots { not was.is_taught or slots[at] == was }
  claim are_in_order(slots)
  claim is_reordered(slots, old_slots, calendar, today)

  permutation_distinct(order, old_slots, slot => slot.chapter)
}
