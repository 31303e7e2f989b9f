// Times picking and replanning for a million tasks in each of several shapes.
//
//     stet build slow/million_reused.stet -o tmp/million_reused && tmp/million_reused
import random
import treetasks { Replanner, Task }
import ../tests/shapes { Shape, tree_of }
import ../tests/timing { check_time }

// Picks tables under several budgets, and then plans the work that's left once some tasks change.
fn check(name: Str, tasks: [Task], edit rng: random.Rng) {
  plan = timing.plan(name, tasks)
  setup_start = Clock.monotonic()
  replanner = Replanner(plan)
  check_time("{name}, making a replanner", setup_start)

  all_bytes = tasks.sum(task => Int(task.output))
  for percent in [0, 1, 100] {
    start = Clock.monotonic()
    picks = treetasks.pick(plan, all_bytes * percent / 100)
    check_time("{name}, picking {percent}%", start)

    for change_count in [1, tasks.size] {
      changed = List.filled_by(change_count, _ => rng.below(tasks.size))
      replan_start = Clock.monotonic()
      left = replanner.work_left(picks.ids, changed)
      check_time("{name}, replanning {percent}% after {change_count} changes", replan_start)
      if left.needed_bytes > plan.needed_bytes { panic("reuse needs more memory") }
    }
  }
}

fn main() {
  var rng = random.new(1)
  for shape in Shape.all {
    tasks = tree_of(shape, edit rng)
    check("{shape}", tasks, edit rng)
    check("shuffled {shape}", shapes.shuffled(tasks, edit rng), edit rng)
  }
}
