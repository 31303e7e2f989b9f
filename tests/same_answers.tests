import random
import treetasks { Plan, Task }
import ./compare
import ./plain { PlainPlan }
import ./samples

// Compares everything, or else the reasons for refusing the tasks.
fn compare_all(tasks: [Task], edit rng: random.Rng) {
  plain = PlainPlan(tasks) catch expected {
    _ = Plan(tasks) catch refusal {
      expect refusal == expected
      return
    }

    panic("only the plain version refused")
  }

  plan = Plan(tasks)
  expect compare.plans(plan, plain) succeeds
  ceiling = plan.needed_bytes.checked_mul([1, 2, 10, 1000][rng.below(4)]) else Int.max_value()
  expect compare.schedules(
    plan,
    plain,
    ceiling,
    1 + rng.below(1 << rng.below(9)),
    edit rng,
  ) succeeds
}

// Renumbers the tasks, so that `ids[new]` becomes `new`.
fn renumbered(tasks: [Task], ids: [Int]) -> List<Task> {
  var new_ids = List.filled(ids.size, 0)
  for new, id in ids { new_ids[id] = new }
  ids.map(id => Task { ..tasks[id], parent: tasks[id].parent.map(parent => new_ids[parent]) })
}

// The ids are shuffled, or else children all come first, or else parents do.
fn any_tree(edit rng: random.Rng, max_count: Int) -> List<Task> {
  tasks = samples.random_tree(edit rng, max_count)
  order = PlainPlan(tasks).order
  match rng.below(3) {
    0 => tasks
    1 => renumbered(tasks, order)
    else => renumbered(tasks, order.reversed())
  }
}

test "any tree gets the plain version's answers" (seed: u32) {
  var rng = random.new(seed)
  for max_count in [8, 400] {
    tasks = any_tree(edit rng, max_count)
    compare_all(tasks, edit rng)
  }
}

test "so does one with huge sizes, which may be too much to count" (seed: u32) {
  var rng = random.new(seed), tasks = any_tree(edit rng, 30)
  bits = [31, 32, 33, 56][rng.below(4)]
  for edit task in tasks {
    if rng.below(3) == 0 { task.output = (1 << bits) - rng.below(2) }
    if rng.below(3) == 0 { task.scratch = rng.below(1 << bits) }
  }

  for _ in 0..rng.below(4) {
    tasks += List.filled(120 + rng.below(16), Task {
      parent: rng.below(tasks.size),
      output: 1 << bits,
    })
  }

  compare_all(tasks, edit rng)
}

test "so does a list with some wrong parents" (seed: u32) {
  var rng = random.new(seed)
  for _ in 0..10 {
    var tasks = any_tree(edit rng, 12)
    for _ in 0..=rng.below(3) {
      parent: Int? = if rng.below(5) == 0 { none } else { rng.below(tasks.size + 2) - 1 }
      tasks[rng.below(tasks.size)].parent = parent
    }

    compare_all(tasks, edit rng)
  }
}
