// What the search's claims mean.
part of swap_search

// Whether `after` is what swapping the two named chapters really gives, and neither has begun.
pub spec fn Trial.is_swap_in(self, situation: Situation) -> Bool {
  opaque
  (plan, today) = (situation.plan, situation.today)
  changes.apply(plan, :swap(@put_off, @brought_up), situation.calendar, today) returns swapped
    and identical(swapped, @after)
    and identical(Forecast.of(swapped, situation.calendar, today), some(@forecast))
    and (not are_in_order(plan.slots)
      or (@put_off != @brought_up
        and is_to_come(plan, @put_off, today)
        and is_to_come(plan, @brought_up, today)))
}

pub spec fn is_to_come(plan: Plan, chapter: Str, today: Date) -> Bool {
  every slot in plan.slots {
    if slot.chapter == chapter { not slot.is_taught and today < slot.starts }
  }
}

pub spec fn keeps_prerequisites(situation: Situation, after: Plan) -> Bool {
  every (basis, chapter) in situation.prerequisites {
    if is_ahead(after, chapter, basis) { is_ahead(situation.plan, chapter, basis) }
  }
}

pub spec fn is_ahead(plan: Plan, chapter: Str, other: Str) -> Bool {
  any i, first in plan.slots {
    any j, second in plan.slots {
      i <= j and first.chapter == chapter and second.chapter == other
    }
  }
}
