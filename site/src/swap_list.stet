// The swaps that would add a chapter to a test.
import icons { Icon }
import ../../src/swaps { Swap }

const shown_at_first = 4

// `button` draws what can be done about each one. It's a link to the plan unless it's given.
pub view SwapList(swaps: [Swap], button: view(Swap) = PlanLink) {
  var shows_all = false
  live count = if @shows_all { swaps.size } else { min(shown_at_first, swaps.size) }

  if not swaps.is_empty() {
    <section class="card stack swaps">
      <h2><Icon name={icons.arrow_left_right}/>"One swap away"</h2>
      <ul class="list">
        for swap in swaps[..@count]
            key (swap.exam_id, swap.batch_id, swap.put_off.id, swap.brought_up.id) {
          <li class="finding">
            <div><SwapText swap={swap}/></div>
            button(swap)
          </li>
        }
      </ul>
      if @count < swaps.size {
        <button class="link" on.click={@shows_all = true}>"Show all {swaps.size}"</button>
      }
    </section>
  }
}

view SwapText(swap: Swap) {
  live who = if swap.is_mine { "you swap" } else { "{swap.teacher else "its teacher"} swaps" }

  <b>
    if swap.rescues.is_empty() {
      "{swap.adds.join(" and ")} would qualify for {swap.exam}"
    } else {
      "{swap.rescues.join(" and ")} would be back on time for {swap.exam}"
    }
  </b>
  <p>
    "if {@who} "
    <i>{swap.put_off.name}</i>
    " with "
    <i>{swap.brought_up.name}</i>
    " in {swap.batch}."
  </p>
  for at, (chapter, exam) in swap.costs key at {
    <p class="warning">"But {chapter} would no longer qualify for {exam}."</p>
  }
}

view PlanLink(swap: Swap) {
  <a class="button small" href="/batches/{swap.batch_id}/{swap.subject_id}">"Open the plan"</a>
}
