// Times a million tasks in each of several shapes, with their ids in order and shuffled.
import random
import treetasks { Plan, Scheduler, Task }
import ../tests/shapes { Shape, task_count, tree_of }
import ../tests/timing

fn check(name: Str, tasks: [Task], edit rng: random.Rng) {
  plan = timing.plan(name, tasks)
  for (ceiling, threads) in [(plan.needed_bytes, 64), (Int.max_value(), task_count)] {
    _ = timing.schedule(name, tasks, Scheduler(plan, ceiling, threads), :any, edit rng)
  }

  for threads in [1, 4] { timing.run(name, plan, threads) }
}

fn main() {
  var rng = random.new(1)
  for shape in Shape.all {
    tasks = tree_of(shape, edit rng)
    check("{shape}", tasks, edit rng)
    check("shuffled {shape}", shapes.shuffled(tasks, edit rng), edit rng)
  }
}
