// Changes the ceiling and the target on real threads, and after each of a million tasks.
import cores
import random
import tasks
import treetasks { CeilingTooLow, Plan, Run, Scheduler, TargetTooLow, Task }
import ../bench/families { Shape }
import ../tests/tally { Tally }
import ../tests/timing

locked port Jobs = Run<Int>

locked port Started = Tally
locked port Finished = Tally

// It spins as a real calculation would, so its thread can't help to wake the others.
fn spin_until_started(count: Int) {
  deadline = Clock.monotonic() + 60s
  while Started.count() < count {
    if Clock.monotonic() > deadline { panic("a task that fits never started") }
  }
}

fn raise_once_the_others_wait() {
  spin_until_started(1)
  _ = tasks.sleep(50ms)
  if Started.count() > 1 { panic("a task started before there was room") }
  Jobs.set_ceiling(400)
}

// Task 1 can't end until the other three leaves have started. Unless they wait too, one of them may
// end before the next thread is awake.
fn check_a_raise(is_from_inside: Bool, do_all_wait: Bool) {
  plan = Plan([Task { output: 10 }] + List.filled(4, Task { parent: 0, output: 10, scratch: 90 }))
  outcome = with Jobs = Run<Int>.new(plan, 130, 4), Started = Tally() {
    cores.each(if is_from_inside { 4 } else { 5 }, thread => {
      if thread == 4 { return raise_once_the_others_wait() }
      treetasks.work(Jobs, (id, inputs) => {
        Started.add()
        if id == 1 and is_from_inside { raise_once_the_others_wait() }
        if id == 1 or do_all_wait { spin_until_started(4) }
        id + inputs.sum()
      })
    })

    Jobs.take_outcome()
  }

  if outcome.table != 1 + 2 + 3 + 4 { panic("the root's table is wrong") }
  if do_all_wait and outcome.report.peak_running != 4 { panic("the leaves didn't all run at once") }
}

fn give_memory_back(bytes: Int) {
  Jobs.set_target(bytes)
  before = Finished.count()
  while tasks.sleep(1ms) is :woke {
    finished = Finished.count() - before
    Jobs.set_ceiling(bytes) catch CeilingTooLow(_) {
      if finished >= 20 { panic("the cut was still refused after 20 more tasks") }
      continue
    }

    return Console.print("the cut was accepted after {finished} more tasks")
  }
}

// Each leaf is a little smaller than the last, so it would fit the bytes that the last one frees.
fn check_a_cut() {
  leaves =
    List.filled_by(1000, nth => Task { parent: 0, output: 8, scratch: 1_000_000 - 100 * nth })
  plan = Plan([Task { output: 8 }] + leaves)
  outcome = with Jobs = Run<Int>.new(plan, 4_100_000, 4), Finished = Tally() {
    cores.each(5, thread => {
      if thread == 4 {
        _ = tasks.sleep(50ms)
        return give_memory_back(2_100_000)
      }

      treetasks.work(Jobs, (id, inputs) => {
        _ = tasks.sleep(10ms)
        Finished.add()
        id + inputs.sum()
      })
    })

    Jobs.take_outcome()
  }

  if outcome.table != 1000 * 1001 / 2 { panic("the root's table is wrong") }
  if outcome.report.ceiling != 2_100_000 { panic("the cut was lost") }
}

fn check_a_million_raises(shape: Shape, plan: Plan, edit rng: random.Rng) {
  start = Clock.monotonic()
  var scheduler = Scheduler(plan, plan.needed_bytes, 64), running = List<Int>()
  loop {
    while scheduler.next() is :start(id) { running.push(id) }
    if running.is_empty() { break }
    scheduler.finish(running.swap_remove(rng.below(running.size)), _ => {})
    scheduler.set_ceiling(scheduler.ceiling() + 1)
  }

  timing.check_time("{shape}, a scheduler that's raised after each finish", start)
  if scheduler.report.highest_ceiling() != plan.needed_bytes + plan.order().size {
    panic("a task or a raise was lost")
  }
}

type Limit = ceiling | target

fn check_a_million_changes(shape: Shape, plan: Plan, limit: Limit) {
  start = Clock.monotonic()
  outcome = with Jobs = Run<Int>.new(plan, plan.needed_bytes, 4) {
    cores.each(4, _ => treetasks.work(Jobs, (id, counts) => {
      bytes = plan.needed_bytes * (id % 4)
      match limit {
        :ceiling => Jobs.set_ceiling(bytes) catch CeilingTooLow(_) {}
        :target => Jobs.set_target(bytes) catch TargetTooLow(_) {}
      }

      1 + counts.sum()
    }))

    Jobs.take_outcome()
  }

  timing.check_time("{shape}, a run whose tasks each change the {limit}", start)
  if outcome.table != plan.order().size { panic("the root's table is wrong") }
}

fn main() {
  for is_from_inside in [true, false] {
    for do_all_wait in [false, true] { check_a_raise(is_from_inside, do_all_wait) }
  }

  check_a_cut()

  var rng = random.new(1)
  for shape in Shape.all {
    plan = Plan(families.family_tree(shape, 500_000, edit rng))
    check_a_million_raises(shape, plan, edit rng)
    for limit in Limit.all { check_a_million_changes(shape, plan, limit) }
  }
}
