import random
import ./tests/model
import ./tests/samples
import ./tree { Task }

test "a smaller budget picks tasks that are further apart" {
  plan = Plan(samples.seven_tasks())
  expect within_budget(plan, 70) == Picks { ids: [0, 1, 2, 3, 4, 5, 6], bytes: 70 }
  expect within_budget(plan, each(69, 30)) == Picks { ids: [0, 1, 2], bytes: 30 }
  expect within_budget(plan, each(29, 10)) == Picks { ids: [0], bytes: 10 }
  expect within_budget(plan, each(9, 0)) == Picks { ids: [], bytes: 0 }
}

// Each task is the parent of the next.
fn path(outputs: [Size]) -> Plan {
  Plan(List.filled_by(outputs.size, id => Task {
    parent: if id == 0 { none } else { id - 1 },
    output: outputs[id],
  }))
}

test "the smallest spacing that fits is used, though the next one doesn't fit" {
  plan = path([100, 1, 1, 1, 1, 1, 1, 1])
  expect within_budget(plan, 106) == Picks { ids: [0, 1, 2, 3, 4, 5, 6], bytes: 106 }
  expect within_budget(plan, each(105, 2)) == Picks { ids: [1, 4], bytes: 2 }
  expect within_budget(plan, 1) == Picks { ids: [], bytes: 0 }
}

test "tables that add up to more than an Int can count don't fit any budget" {
  picks = within_budget(path(List.filled(200, Size(1 << 56))), Int.max_value())
  expect picks.ids.size == 66 and picks.bytes == 66 << 56
}

test "the picks are those that the rule gives, for any tree and budget" (seed: u32) {
  var rng = random.new(seed)
  tasks = samples.random_tree(edit rng, 60)
  budget = rng.below(2 + (tasks.sum(task => Int(task.output)) >> rng.below(6)))
  picks = within_budget(Plan(tasks), budget)
  expect picks.ids == model.picks(tasks, budget)
  expect picks.bytes == picks.ids.sum(id => Int(tasks[id].output)) and picks.bytes <= budget
}
