// Drives schedulers through the work that's left.
import random
import sim
import tasks
import treetasks {
  CeilingTooLow, NotRunning, Plan, Replanner, Report, Scheduler, Task, TimedScheduler,
}
import ./made_up_time { Driver, at }
import ./model { Stage }
import ./rescoring { Rescoring, counts_in }
import ./samples { left_of_seven }

fn released_by(edit scheduler: Scheduler, id: Int) -> List<Int> {
  var released = List<Int>()
  scheduler.finish(id, child => released.push(child))
  released
}

test "a ceiling is refused only if it's below what the work that's left needs" {
  left = left_of_seven([3, 1, 3], [])
  expect Scheduler.resume(left, 59, 1) fails CeilingTooLow { ceiling: 59, needed_bytes: 60 }
  expect TimedScheduler.resume(left, 59, 1) fails CeilingTooLow { ceiling: 59, needed_bytes: 60 }
  expect Scheduler.resume(left, 60, 1) succeeds
}

test "a load releases nothing, its parent releases it, and a skipped task can't finish" {
  var scheduler = Scheduler.resume(left_of_seven([3, 1, 3], []), 60, 1)
  for id in [5, 6, 2] {
    expect scheduler.next_action() == :calculate(id)
    expect released_by(edit scheduler, 3) fails NotRunning { id: 3 }
    _ = released_by(edit scheduler, id)
  }

  expect scheduler.next_action() == :load(1)
  expect "{scheduler.report}".ends_with("\nreuse    3 calculated, 0 loaded and 2 skipped")
  expect released_by(edit scheduler, 1) == []
  expect scheduler.next_action() == :calculate(0)
  expect released_by(edit scheduler, 0) == [1, 2]
  expect scheduler.next_action() == :done
  expect "{scheduler.report}" == """
    tasks    5 finished, up to 1 at once
    ceiling  60 bytes, where one thread needs 60
    peak     60 booked, 60 in use
    threads  1, with 1.00 busy on average and none ever short of memory
    time     not supplied, so the averages are over tasks
    reuse    4 calculated, 1 loaded and 2 skipped
    """
}

test "with nothing to load, a scheduler does and says what the whole tree's does" {
  var resumed = Scheduler.resume(left_of_seven([1], [3]), 110, 2)
  var whole = Scheduler(Plan(samples.seven_tasks()), 110, 2)
  for id in [3, 4, 1, 5, 6, 2, 0] {
    expect resumed.next() == :start(id) and whole.next_action() == :calculate(id)
    expect released_by(edit resumed, id) == released_by(edit whole, id)
  }

  expect "{resumed.report}" == "{whole.report}" and counts_in(resumed.report) == [7, 0, 0]
}

test "a caller that doesn't ask about loads is never handed one" {
  sim.allow_panics(2)
  left = left_of_seven([0], [])
  expect tasks.isolated(() => {
    var scheduler = Scheduler.resume(left, 10, 1)
    scheduler.next()
  }) fails tasks.StopReport(_)

  expect tasks.isolated(() => {
    var scheduler = TimedScheduler.resume(left, 10, 1)
    scheduler.next(at(0s))
  }) fails tasks.StopReport(_)
}

// Task 5 takes 10 s, the load of task 1 takes 3 s, and the rest 1 s each.
fn timed_report(ceiling: Int) -> Report {
  scheduler = TimedScheduler.resume(left_of_seven([3, 1, 3], []), ceiling, 2)
  var driver = Driver(scheduler, [1s, 3s, 1s, 1s, 1s, 10s, 1s])
  driver.report_after(5)
}

test "a load's time counts as any task's does" {
  tight = timed_report(60)
  expect tight.timing?.elapsed == 14s and counts_in(tight) == [4, 1, 2]
  expect tight.mean_busy() == 16.0 / 14.0 and tight.mean_starved() == 10.0 / 14.0

  roomy = timed_report(80)
  expect roomy.timing?.elapsed == 12s
  expect roomy.mean_busy() == 16.0 / 12.0 and not roomy.was_limited_by_memory()
}

test "a target holds back isolated loads, which keep the scratch for their copies" {
  plan = Plan([Task { output: 1 }] + List.filled(4, Task { parent: 0, output: 100, scratch: 170 }))
  left = Replanner(plan, are_loads_isolated: true).work_left([1, 2, 3], [3])
  expect left.stale == [3] and left.order() == [3, 4, 1, 2, 0] and left.needed_bytes == 500

  var scheduler = TimedScheduler.resume(left, 1000, 4)
  scheduler.set_target(500)
  var driver = Driver(scheduler, List.filled(5, 10s))
  report = driver.report_after(5)
  expect report.timing?.elapsed == 50s and counts_in(report) == [3, 2, 0]
  expect report.mean_busy() == 1.0 and report.mean_starved() == 1.2
  expect report.peak_booked_bytes == 500 and report.ceiling == 1000
}

test "in any order of events, the work that's left finishes within its ceiling" (seed: u32) {
  var rng = random.new(seed)
  sample = Rescoring(edit rng, 60)
  (sizes, order) = (sample.sizes(), sample.order())
  plan = Plan(sample.tasks)
  left = Replanner(plan).work_left(sample.stored, sample.changed)
  ceiling = each(sample.needed_bytes(), plan.needed_bytes)
  var scheduler = Scheduler.resume(left, ceiling, 1 + rng.below(8))
  var stages = List.filled(sizes.size, Stage.waiting), running = List<Int>()
  loop {
    action = scheduler.next_action()
    match action {
      :calculate(id) | :load(id) => {
        expect model.ready_among(sizes, stages, order).first() == id
        expect sample.fates[id] == if action is :load(_) { :loaded } else { :calculated }
        stages[id] = :running
        running.push(id)
      }
      :wait(_) => expect not running.is_empty()
      :done => break
    }

    expect model.bytes_in_use(sizes, stages) <= scheduler.booked_bytes() <= ceiling
    other = rng.below(sizes.size + 2) - 1
    if not running.has(other) {
      expect released_by(edit scheduler, other) fails NotRunning(_)
    }

    if action is :wait(_) or rng.below(4) == 0 {
      id = running.swap_remove(rng.below(running.size))
      expect released_by(edit scheduler, id) == sample.inputs(id)
      stages[id] = :finished
    }
  }

  expect order.all(id => stages[id] == :finished) and counts_in(scheduler.report) == sample.counts()
}
