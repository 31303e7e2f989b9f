// Times trees of a million tasks that are built to make the ledger's walks and searches long.
//
// Each is a long *spine* with *legs* on it. Only the legs' leaves take any bytes, so whatever a
// leaf frees is offered to every ancestor. One more leaf comes after the whole spine, so that all
// of those ancestors are booked while every leaf runs.
import random
import treetasks { Scheduler, Task }
import ../tests/shapes
import ../tests/timing { Finisher }

const task_count = 1_000_000

// A leg is one leaf, or else a task with a leaf for each of its toes. 33 toes give it a chain.
table Shape   | toes: Int {
  // The legs are all at the bottom, so their bytes pass the whole spine.
  broom       | 0
  // The top of the spine needs every byte, so a search for surplus finds none all the way down.
  dry_comb    | 0
  // A task that continued its last child's chain would cut the spine into many.
  spine_first | 33
  // So would one that continued its first child's.
  legs_first  | 33
}

fn tree_of(shape: Shape) -> List<Task> {
  var tasks: List<Task> = [
    Task { output: 0 },
    Task { parent: 0, output: 0 },
    Task { parent: 0, output: 0, scratch: if shape == :dry_comb { task_count } else { 0 } },
  ]

  var spine = 2
  while tasks.size < task_count {
    if shape != :broom or tasks.size < task_count / 2 {
      tasks.push(Task { parent: spine, output: 0 })
      spine = tasks.size - 1
      if shape == :broom { continue }
    }

    add_leg(edit tasks, spine, shape)
  }

  tasks
}

fn add_leg(edit tasks: List<Task>, spine: Int, shape: Shape) {
  // The branch with the most scratch goes first.
  scratch = if shape == :legs_first { task_count - tasks.size } else { 1 + shape.toes * tasks.size }
  if shape.toes == 0 {
    return tasks.push(Task { parent: spine, output: 0, scratch })
  }

  leg = tasks.size
  tasks.push(Task { parent: spine, output: 0 })
  tasks.grow_by(shape.toes, Task { parent: leg, output: 0, scratch })
}

fn main() {
  var rng = random.new(1)
  for shape in Shape.all {
    tasks = shapes.shuffled(tree_of(shape), edit rng)
    plan = timing.plan("{shape}", tasks)
    leaf_count = 1 + tasks.count(task => task.scratch > 0) - Int(shape == :dry_comb)
    for finisher in Finisher.all {
      scheduler = Scheduler(plan, Int.max_value(), task_count)
      report = timing.schedule("{shape}", tasks, scheduler, finisher, edit rng)
      if report.peak_running != leaf_count { panic("the leaves didn't all run at once") }
    }
  }
}
