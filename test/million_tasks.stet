// Schedules a million tasks in each of several shapes, checks the memory rules, and prints the
// times.
import random
import treetasks { Plan, Report, Scheduler, Task }

const task_count = 1_000_000

// Each takes well under a second. Passing bytes up one ancestor at a time would take many minutes.
const time_limit = 20s

// A caterpillar is a path with a leaf on each task, and a broom is a path that ends in a star.
type Shape = balanced | path | star | caterpillar | broom | bushy | stringy

fn parent_in(shape: Shape, id: Int, edit rng: random.Rng) -> Int {
  match shape {
    :balanced => (id - 1) / 2
    :path => id - 1
    :star => 0
    :caterpillar => (id - 1) / 2 * 2
    :broom => min(id - 1, task_count / 2)
    :bushy => rng.below(id)
    :stringy => id - 1 - rng.below(min(id, 50))
  }
}

fn tree_of(shape: Shape, edit rng: random.Rng) -> List<Task> {
  List.filled_by(task_count, id => Task {
    parent: if id == 0 { none } else { parent_in(shape, id, edit rng) },
    output: 1 + rng.below(1 << 20),
    scratch: rng.below(1 << 22),
  })
}

// Starts all the tasks that it can, and finishes them in a random order.
fn schedule(tasks: [Task], take scheduler: Scheduler, edit rng: random.Rng) -> Report {
  var running = List<Int>(), used = 0
  loop {
    while scheduler.next() is :start(id) {
      running.push(id)
      used += tasks[id].output + tasks[id].scratch
    }

    if not used <= scheduler.booked_bytes() <= scheduler.ceiling() { panic("memory is overdrawn") }
    if running.is_empty() { return scheduler.report }
    id = running.swap_remove(rng.below(running.size))
    used -= tasks[id].scratch
    scheduler.finish(id, child => { used -= tasks[child].output })
  }
}

fn check_time(what: Str, start: MonotonicTime) {
  elapsed = Clock.monotonic() - start
  Console.print("{what}: {elapsed.ms()} ms")
  if elapsed > time_limit { panic("that took too long") }
}

fn main() {
  var rng = random.new(1)
  for shape in Shape.all {
    tasks = tree_of(shape, edit rng)
    var start = Clock.monotonic()
    plan = Plan(tasks)
    check_time("{shape}, planning", start)

    for (ceiling, threads) in [(plan.needed_bytes, 64), (Int.max_value(), task_count)] {
      start = Clock.monotonic()
      report = schedule(tasks, Scheduler(plan, ceiling, threads), edit rng)
      if report.finished_tasks != task_count { panic("a branch was stranded") }
      check_time("{shape}, up to {report.peak_running} at once", start)
    }
  }
}
