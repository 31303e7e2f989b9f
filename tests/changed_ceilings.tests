// Changes a scheduler's ceiling or its target while its work is under way.
import treetasks { CeilingTooLow, Plan, Replanner, Report, Scheduler, TargetTooLow, Task }
import ./rescoring { counts_in }
import ./samples

fn scheduler_under(ceiling: Int) -> Scheduler { Scheduler(Plan(samples.four_leaves()), ceiling, 4) }

fn start_all(edit scheduler: Scheduler) -> List<Int> {
  var started = List<Int>()
  while scheduler.next() is :start(id) { started.push(id) }
  started
}

fn finish_all(edit scheduler: Scheduler, ids: [Int]) {
  for id in ids {
    scheduler.finish(id, _ => {})
  }
}

fn run_root(edit scheduler: Scheduler) {
  expect scheduler.next() == :start(0)
  scheduler.finish(0, _ => {})
  expect scheduler.next() == :done
}

fn ceilings_in(report: Report) -> (Int, Int) { (report.ceiling, report.highest_ceiling()) }

test "a raise lets a waiting task start as soon as it fits" {
  var scheduler = scheduler_under(130)
  expect start_all(edit scheduler) == [1] and scheduler.next() == :wait(:memory)
  scheduler.set_ceiling(199)
  expect scheduler.next() == :wait(:memory)
  scheduler.set_ceiling(200)
  expect start_all(edit scheduler) == [2] and scheduler.next() == :wait(:memory)
  scheduler.set_ceiling(400)
  expect start_all(edit scheduler) == [3, 4] and ceilings_in(scheduler.report) == (400, 400)
  expect "{scheduler.report}".lines()[1] == "ceiling  400 bytes, where one thread needs 130"
}

test "a lower ceiling holds tasks back, and the report shows the highest too" {
  var scheduler = scheduler_under(400)
  expect scheduler.next() == :start(1)
  scheduler.set_ceiling(250)
  expect start_all(edit scheduler) == [2] and scheduler.next() == :wait(:memory)
  for id in [1, 2] {
    scheduler.finish(id, _ => {})
    expect start_all(edit scheduler) == [id + 2]
  }

  finish_all(edit scheduler, [3, 4])
  run_root(edit scheduler)
  expect ceilings_in(scheduler.report) == (250, 400)
  expect "{scheduler.report}" == """
    tasks    5 finished, up to 2 at once
    ceiling  250 bytes (400 at its highest), where one thread needs 130
    peak     220 booked, 220 in use
    threads  4, with 1.60 busy on average and 0.60 idle for lack of memory
    time     not supplied, so the averages are over tasks
    """
}

test "a ceiling below the order's need is refused, even once the tasks that needed it finish" {
  var scheduler = scheduler_under(400)
  for ceiling in [129, 0, -1, Int.min_value()] {
    expect scheduler.set_ceiling(ceiling) fails CeilingTooLow { ceiling, needed_bytes: 130 }
  }

  expect scheduler.ceiling() == 400 and start_all(edit scheduler) == [1, 2, 3, 4]
  finish_all(edit scheduler, [1, 2, 3, 4])
  expect scheduler.set_ceiling(129) fails CeilingTooLow { ceiling: 129, needed_bytes: 130 }
  scheduler.set_ceiling(130)
  run_root(edit scheduler)
  expect ceilings_in(scheduler.report) == (130, 400) and scheduler.report.peak_booked_bytes == 400
}

test "a ceiling below the booked bytes is refused, naming them, until enough tasks finish" {
  var scheduler = scheduler_under(500)
  expect start_all(edit scheduler) == [1, 2, 3, 4]
  for ceiling in [399, 250, 129] {
    expect scheduler.set_ceiling(ceiling) fails CeilingTooLow { ceiling, needed_bytes: 400 }
  }

  expect ceilings_in(scheduler.report) == (500, 500)
  expect scheduler.set_ceiling(400) succeeds
  finish_all(edit scheduler, [1, 2])
  expect scheduler.set_ceiling(250) succeeds
}

// Tasks 2 and 3 are running, and 100 bytes are set aside for task 1, which is the parent of task 2.
fn scheduler_with_a_booked_parent() -> Scheduler {
  tasks = [
    Task { output: 0 },
    Task { parent: 0, output: 0, scratch: 100 },
    Task { parent: 1, output: 0 },
    Task { parent: 0, output: 50 },
  ]

  var scheduler = Scheduler(Plan(tasks), 200, 2)
  expect start_all(edit scheduler) == [2, 3]
  scheduler
}

test "bytes that are set aside for a parent can't be given back either" {
  var scheduler = scheduler_with_a_booked_parent()
  expect scheduler.report.needed_bytes == 100 and scheduler.report.peak_used_bytes == 50

  // Under less than 150, task 3's table would leave task 1 stranded.
  expect scheduler.set_ceiling(149) fails CeilingTooLow { ceiling: 149, needed_bytes: 150 }
}

test "the highest ceiling outlasts later changes, and isn't shown once it's back in force" {
  var scheduler = scheduler_under(200)
  for ceiling in [Int.max_value(), 130, 300] { scheduler.set_ceiling(ceiling) }
  expect ceilings_in(scheduler.report) == (300, Int.max_value())
  scheduler.set_ceiling(Int.max_value())
  expect scheduler.report == scheduler_under(Int.max_value()).report
}

test "threads that lacked memory are still blamed at a finish, if nothing asked after the raise" {
  var scheduler = scheduler_under(130)
  expect start_all(edit scheduler) == [1]
  scheduler.set_ceiling(400)
  scheduler.finish(1, _ => {})
  expect scheduler.report.starved_samples == 3
}

test "resumed work can be lowered to what the work that's left needs" {
  left = Replanner(Plan(samples.four_leaves())).work_left([1, 2, 3], [])
  var scheduler = Scheduler.resume(left, 400, 4)
  expect scheduler.set_ceiling(99) fails CeilingTooLow { ceiling: 99, needed_bytes: 100 }
  scheduler.set_ceiling(100)
  expect scheduler.next_action() == :calculate(4) and scheduler.next_action() == :wait(:memory)
  scheduler.finish(4, _ => {})
  for id in [1, 2, 3] { expect scheduler.next_action() == :load(id) }
  finish_all(edit scheduler, [1, 2, 3])
  expect scheduler.next_action() == :calculate(0)
  scheduler.finish(0, _ => {})
  expect scheduler.next_action() == :done and counts_in(scheduler.report) == [2, 3, 0]
}

test "a refused cut doesn't call the booked bytes the tree's need, or the cut the ceiling" {
  var scheduler = scheduler_under(400)
  expect start_all(edit scheduler) == [1, 2, 3, 4]
  refusal = CeilingTooLow { ceiling: 250, needed_bytes: 400 }
  expect scheduler.set_ceiling(250) fails CeilingTooLow { ceiling: 250, needed_bytes: 400 }
  expect "{refusal}" == "a ceiling of 250 bytes is too low: the least possible for now is 400"
}

// Tasks 2 to 4 are running, and task 5 would fit the ceiling of 420 but not the target of 250.
fn held_back_scheduler() -> Scheduler {
  var scheduler = Scheduler(Plan(samples.six_leaves()), 420, 4)
  expect start_all(edit scheduler) == [1, 2, 3, 4]
  scheduler.set_target(250)
  scheduler.finish(1, _ => {})
  expect scheduler.next() == :wait(:memory) and ceilings_in(scheduler.report) == (420, 420)
  scheduler
}

test "a target holds tasks back, and outlasts a refused ceiling, until the cut is accepted" {
  var scheduler = held_back_scheduler()
  expect scheduler.set_ceiling(250) fails CeilingTooLow { ceiling: 250, needed_bytes: 310 }
  scheduler.finish(2, _ => {})
  expect scheduler.next() == :wait(:memory)
  expect scheduler.set_ceiling(250) succeeds
  for id in [3, 4] {
    scheduler.finish(id, _ => {})
    expect start_all(edit scheduler) == [id + 2]
  }

  finish_all(edit scheduler, [5, 6])
  run_root(edit scheduler)
  expect ceilings_in(scheduler.report) == (250, 420) and scheduler.report.peak_booked_bytes == 400
}

test "a target outlasts a refused one, but not a new one or an accepted ceiling" {
  var scheduler = held_back_scheduler()
  for target in [149, 0, Int.min_value()] {
    expect scheduler.set_target(target) fails TargetTooLow { target, needed_bytes: 150 }
  }

  expect scheduler.next() == :wait(:memory) and ceilings_in(scheduler.report) == (420, 420)
  if each(true, false) { scheduler.set_target(1000) } else { scheduler.set_ceiling(420) }
  expect scheduler.next() == :start(5) and scheduler.booked_bytes() == 410
  expect scheduler.ceiling() == 420 and ceilings_in(scheduler.report) == (420, 420)
}

test "a target above the ceiling doesn't raise it" {
  var scheduler = scheduler_under(200)
  scheduler.set_target(Int.max_value())
  expect start_all(edit scheduler) == [1, 2] and scheduler.next() == :wait(:memory)
}

test "while the booked bytes are above a target, even a task that would add none waits" {
  var scheduler = Scheduler(Plan(samples.scratch_only()), 200, 4)
  expect scheduler.next() == :start(1) and scheduler.next() == :start(2)
  scheduler.set_target(100)
  expect scheduler.next() == :wait(:memory)
  scheduler.finish(1, _ => {})
  expect scheduler.next() == :start(3) and scheduler.booked_bytes() == 100
}

test "a task that was booked before a target still starts, and the cut waits for it" {
  var scheduler = scheduler_with_a_booked_parent()
  scheduler.set_target(100)
  scheduler.finish(2, _ => {})
  expect scheduler.next() == :start(1) and scheduler.booked_bytes() == 150
  expect scheduler.set_ceiling(100) fails CeilingTooLow { ceiling: 100, needed_bytes: 150 }
  scheduler.finish(1, _ => {})
  expect scheduler.set_ceiling(100) succeeds
}
