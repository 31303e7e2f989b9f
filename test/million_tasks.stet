// Times a million tasks in each of several shapes, with their ids in order and shuffled.
import random
import treetasks { Plan, Scheduler, Task }
import ../tests/timing

const task_count = 1_000_000

// A caterpillar is a path with a leaf on each task, and a broom is a path that ends in a star.
type Shape = balanced | path | star | caterpillar | broom | bushy | stringy

fn parent_in(shape: Shape, id: Int, edit rng: random.Rng) -> Int {
  match shape {
    :balanced => (id - 1) / 2
    :path => id - 1
    :star => 0
    :caterpillar => (id - 1) / 2 * 2
    :broom => min(id - 1, task_count / 2)
    :bushy => rng.below(id)
    :stringy => id - 1 - rng.below(min(id, 50))
  }
}

fn tree_of(shape: Shape, edit rng: random.Rng) -> List<Task> {
  List.filled_by(task_count, id => Task {
    parent: if id == 0 { none } else { parent_in(shape, id, edit rng) },
    output: 1 + rng.below(1 << 20),
    scratch: rng.below(1 << 22),
  })
}

fn check(name: Str, tasks: [Task], edit rng: random.Rng) {
  plan = timing.plan(name, tasks)
  for (ceiling, threads) in [(plan.needed_bytes, 64), (Int.max_value(), task_count)] {
    _ = timing.schedule(name, tasks, Scheduler(plan, ceiling, threads), :any, edit rng)
  }

  for threads in [1, 4] { timing.run(name, plan, threads) }
  timing.reuse(name, tasks, plan, edit rng)
}

fn main() {
  var rng = random.new(1)
  for shape in Shape.all {
    tasks = tree_of(shape, edit rng)
    check("{shape}", tasks, edit rng)
    check("shuffled {shape}", timing.shuffled(tasks, edit rng), edit rng)
  }
}
