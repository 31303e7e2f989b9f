// Chooses the tables that are worth storing, so that they're spread evenly through the tree.
import ./plan { Plan, Step }

// The bytes that the stored tables may take in all.
pub type Budget = Int where it >= 0

// The tasks whose tables should be stored, in ascending order, and the sum of their outputs.
pub data Picks { ids: List<Int> = [], bytes: Int = 0 }

// They're tasks of the plan, in ascending order, and their outputs add up to their bytes and fit.
pub spec fn Picks.fit(self, plan: Plan, budget: Int) -> Bool {
  (every id in @ids { plan.layout.has(id) })
    and (every at in 1..@ids.size { @ids[at - 1] <= @ids[at] })
    and @bytes == @ids.sum(id => plan.layout.output(id))
    and @bytes <= budget
}

// A wider spacing may take more bytes than a narrower one, so each is tried in turn. One that's
// wider than the tree picks nothing, which always fits.
pub fn within_budget(plan: Plan, budget: Budget) -> Picks {
  claim result.fit(plan, budget)

  var spacing = 1
  loop {
    if take at_spacing(plan, spacing, budget) is some(picks) { return picks }
    spacing *= 2
  }
}

// Returns none if the picks don't fit the budget.
fn at_spacing(plan: Plan, spacing: Int, budget: Budget) -> Picks? {
  claim if result is some(found) { found.fit(plan, budget) }

  // What each task adds to its parent's cost. A task's children are the last few at its turn.
  var shares = List<Int>(), picks = Picks {}
  for position in 0..plan.task_count() {
    invariant picks.bytes == picks.ids.sum(id => plan.layout.output(id)), picks.bytes <= budget

    Step { id, child_count, output, .. } = plan.step(position)
    first_child = shares.size - child_count
    cost = 1 + shares[first_child..].sum()
    shares.truncate(first_child)
    if cost < spacing {
      shares.push(cost)
      continue
    }

    if output > budget - picks.bytes { return none }
    shares.push(1)
    picks.ids.push(id)
    picks.bytes += output
  }

  picks.ids.sort_by_int(id => id)
  picks
}
