// Checks runs on real threads, since a test only simulates them.
import cores
import tasks
import treetasks { Plan, Run, Task }
import ../tests/digest { digest }
import ../tests/shapes { balanced_tree }
import ../tests/tally { Tally }

locked port Jobs = Run<Int>

data Diverged { id: Int }

fn plain_digest(task_count: Size) -> Int {
  var digests = List.filled(task_count, 0)
  for id in reverse 0..task_count {
    digests[id] = digest(id, digests[min(2 * id + 1, task_count)..].first_items(2))
  }

  digests[0]
}

fn check_a_million_tasks() {
  plan = Plan(balanced_tree(1_000_000))
  expected = plain_digest(1_000_000)
  unlimited = Int.max_value()
  for (ceiling, threads) in [
    (plan.needed_bytes, 1),
    (plan.needed_bytes, 4),
    (unlimited, 4),
    (unlimited, 16),
  ] {
    start = Clock.monotonic()
    outcome = with Jobs = Run<Int>.new(plan, ceiling, threads) {
      cores.each(threads, _ => treetasks.work(Jobs, digest))
      Jobs.take_outcome()
    }

    Console.print("{outcome.report}\nin {(Clock.monotonic() - start).ms()} ms\n")
    if outcome.table != expected { panic("the root's table is wrong") }
  }
}

fn diverge(id: Int, inputs: [Int]) -> Int {
  if id == 700 { fail Diverged { id } }
  if id == 349 { panic("the failed task's parent ran") }
  digest(id, inputs)
}

fn check_a_failure() {
  with Jobs = Run<Int>.new(Plan(balanced_tree(10_000)), 1000, 4) {
    cores.each(4, _ => treetasks.work(Jobs, diverge)) catch Diverged { id: 700 } { return }
  }

  panic("the failure was lost")
}

// The other threads are waiting for the task that panics, by the time that it does.
fn check_a_panic() {
  for threads in [1, 4] {
    with Jobs = Run<Int>.new(Plan(balanced_tree(10_000)), 1000, threads) {
      cores.each(
        4,
        _ => tasks.isolated(() => treetasks.work(Jobs, panic_at_700)) catch tasks.StopReport(_) {},
      )

      _ = Jobs.take_outcome() catch treetasks.NoOutcome(_) { continue }
      panic("a run that lost a task has an outcome")
    }
  }
}

fn panic_at_700(id: Int, inputs: [Int]) -> Int {
  if id != 700 { return digest(id, inputs) }
  _ = tasks.sleep(100ms)
  panic("this panic is meant, and its thread survives it")
}

locked port Progress = Tally

// One leaf among many tiny ones can't end until the other threads have finished all the rest.
fn check_a_straggler() {
  leaf_count = 200_000
  plan = Plan([Task { output: 8 }] + List.filled(leaf_count, Task { parent: 0, output: 8 }))
  outcome = with Jobs = Run<Int>.new(plan, plan.needed_bytes, 4), Progress = Tally() {
    cores.each(4, _ => treetasks.work(Jobs, (id, inputs) => {
      deadline = Clock.monotonic() + 60s
      while id == leaf_count / 2 and Progress.count() < leaf_count - 1 {
        if tasks.sleep(1ms) is not :woke or Clock.monotonic() > deadline {
          panic("a slow task held up the others")
        }
      }

      Progress.add()
      digest(id, inputs)
    }))

    Jobs.take_outcome()
  }

  if outcome.table != digest(0, List.filled_by(leaf_count, leaf => leaf + 1)) {
    panic("the root's table is wrong")
  }
}

// The slow tasks make the run change between one thread and several, many times over.
fn check_mixed_tasks() {
  plan = Plan(balanced_tree(300_000))
  outcome = with Jobs = Run<Int>.new(plan, 2 * plan.needed_bytes, 4) {
    cores.each(4, _ => treetasks.work(Jobs, (id, inputs) => {
      if id % 1999 == 0 { _ = tasks.sleep(2ms) }
      digest(id, inputs)
    }))

    Jobs.take_outcome()
  }

  if outcome.table != plain_digest(300_000) { panic("the root's table is wrong") }
  if outcome.report.finished_tasks != 300_000 { panic("some tasks weren't counted") }
}

fn main() {
  check_a_million_tasks()
  check_a_straggler()
  check_mixed_tasks()
  check_a_failure()
  check_a_panic()
}
