import random
import ./tests/model
import ./tests/samples

test "the child that gives back the most goes first, even if another peaks higher" {
  plan = Plan([
    Task { output: 1 },
    Task { parent: 0, output: 90, scratch: 10 },
    Task { parent: 0, output: 5, scratch: 75 },
  ])
  expect plan.order() == [2, 1, 0] and plan.needed_bytes == 105
  expect plan.children(0) == [1, 2]
}

test "a lone task needs its table and its scratch" {
  expect Plan([Task { output: 3, scratch: 4 }]).needed_bytes == 7
}

test "the order is depth first, and no such order needs less" (seed: u32) {
  var rng = random.new(seed)
  tasks = samples.random_tree(edit rng, 9)
  root = try tasks.find_where(task => task.parent is none)
  orders = model.depth_first_orders(tasks, [root])

  plan = Plan(tasks)
  expect orders.has(plan.order())
  expect plan.needed_bytes == model.sequential_peak(tasks, plan.order())
  expect orders.all(order => model.sequential_peak(tasks, order) >= plan.needed_bytes)
}

test "a tree is refused only when its bytes don't fit in an Int" {
  largest = 1 << 56
  leaves = List.filled(127, Task { parent: 127, output: largest })
  expect Plan(leaves + [Task { output: largest - 1 }]).needed_bytes == Int.max_value()
  expect Plan(leaves + [Task { output: largest }]) fails :too_many_bytes(127)

  with_scratch = leaves.map(leaf => Task { ..leaf, scratch: largest })
  expect Plan(with_scratch + [Task { output: 0 }]) fails :too_many_bytes(127)
}
