// Plans, schedules and runs huge trees for the scripts. Each prints its time, and has a limit.
import cores
import random
import treetasks { Plan, Report, Run, Scheduler, Task, ThreadCount }

// Each takes a second or less. Work that's quadratic in a million tasks would take minutes.
const time_limit = 20s

// Which of the running tasks finishes next.
pub type Finisher = oldest | newest | any

locked port Jobs = Run<Int>

pub fn plan(name: Str, tasks: [Task]) -> Plan {
  start = Clock.monotonic()
  planned = Plan(tasks)
  check_time("{name}, planning", start)
  planned
}

// Starts all the tasks that it can before it finishes one, and checks the memory rules.
pub fn schedule(
  name: Str,
  tasks: [Task],
  take scheduler: Scheduler,
  finisher: Finisher,
  edit rng: random.Rng,
) -> Report {
  start = Clock.monotonic()
  var running = Deque<Int>(), used = 0
  for finished in 0..tasks.size {
    while scheduler.next() is :start(id) {
      running.push_back(id)
      used += tasks[id].output + tasks[id].scratch
    }

    if not used <= scheduler.booked_bytes() <= scheduler.ceiling() { panic("memory is overdrawn") }
    if finished % 1024 == 0 { stop_if_late(name, start) }
    id = pop(edit running, finisher, edit rng) else panic("a branch was stranded")
    used -= tasks[id].scratch
    scheduler.finish(id, child => { used -= tasks[child].output })
  }

  if scheduler.next() != :done { panic("it isn't done after its last task") }
  check_time("{name}, up to {scheduler.report.peak_running} at once, {finisher} first", start)
  scheduler.report
}

// Runs a plan on real threads, under the smallest ceiling, without a clock and then with one.
pub fn run(name: Str, planned: Plan, threads: ThreadCount) {
  run_with("{name}, a run on {threads}", planned, threads, treetasks.no_clock)
  run_with("{name}, a timed run on {threads}", planned, threads, Clock.monotonic)
}

fn run_with(
  what: Str,
  planned: Plan,
  threads: ThreadCount,
  clock: concurrent nonblocking fn() -> MonotonicTime?,
) {
  start = Clock.monotonic()
  outcome = with Jobs = Run<Int>.new(planned, planned.needed_bytes, threads) {
    cores.each(threads, _ => treetasks.work(Jobs, (_, counts) => 1 + counts.sum(), clock))
    Jobs.take_outcome()
  }

  check_time(what, start)
  if outcome.table != planned.order().size { panic("the root's table is wrong") }
}

fn pop(edit running: Deque<Int>, finisher: Finisher, edit rng: random.Rng) -> Int? {
  if finisher == :oldest { return running.pop_front() }
  newest = try running.pop_back()
  at = if finisher == :any { rng.below(running.size + 1) } else { running.size }
  if at < running.size { replace(edit running[at], newest) } else { newest }
}

pub fn check_time(what: Str, start: MonotonicTime) {
  Console.print("{what}: {(Clock.monotonic() - start).ms()} ms")
  stop_if_late(what, start)
}

fn stop_if_late(what: Str, start: MonotonicTime) {
  if Clock.monotonic() - start > time_limit { panic("{what} took too long") }
}
