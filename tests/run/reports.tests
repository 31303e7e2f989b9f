// Checks what a run's report says of its threads, with a clock and without one.
import cores
import random
import tasks
import ../../treetasks { Outcome, Plan, Report, Run, Task, work }
import ../model { Timesheet }
import ../pause { pause }
import ../samples
import ./helpers {
  Jobs, Setup, is_near, outline, paced_run, run, scratch_star, slow_after_100, take_an_hour,
  test_pace,
}

locked port Timesheets = Timesheet { advance, means }

// Returns the report of a run whose tasks sleep for as long as `durations` says.
fn timed_report(sizes: [Task], durations: [Duration], ceiling: Int) -> Report {
  run(Plan(sizes), ceiling, 4, (id, _) => {
    if durations[id] > 0s { _ = tasks.sleep(durations[id]) }
    ""
  }, clock: Clock.monotonic).report
}

fn erratic_clock() -> MonotonicTime? {
  MonotonicTime.distant_past() + 1us * Random.below(1 << Random.below(62))
}

test "a thread that's left waiting is blamed on memory, though nothing wakes it" {
  outcome = run(Plan(samples.four_leaves()), 130, 4, (id, _) => {
    _ = tasks.sleep(1s)
    "{id}"
  })

  expect outcome.report.busy_samples == 5 and outcome.report.starved_samples == 3 + 2 + 1
}

test "memory is blamed before the first trial, even if a thread comes late" {
  plan = scratch_star(100)
  with Jobs = paced_run(plan, 10, 2, test_pace()) {
    cores.each(2, thread => {
      _ = tasks.sleep(20ms * thread)
      work(Jobs, slow_after_100)
    })

    // The blame stops when the waiting thread is woken to keep time.
    expect 4 <= Jobs.take_outcome().report.starved_samples <= 6
  }
}

test "a few large, slow tasks among many quick ones are blamed for the time that they cost" {
  sizes = [Task { output: 1 }]
    + List.filled(8, Task { parent: 0, output: 1, scratch: 1_000_000 })
    + List.filled(1000, Task { parent: 0, output: 1 })
  durations = sizes.map(task => if task.scratch > 0 { 1000s } else { 1s })

  tight = timed_report(sizes, durations, 1_010_000)
  expect is_near(tight.mean_busy(), 1.12) and is_near(tight.mean_starved(), 2.62)

  roomy = timed_report(sizes, durations, 4_100_000)
  expect is_near(roomy.mean_busy(), 4.0) and not roomy.was_limited_by_memory()
}

test "however long its tasks take, a run reports how its threads spent their time" (seed: u32) {
  var rng = random.new(seed)
  setup = Setup(edit rng, 40)
  Setup { sizes, plan, ceiling, threads, .. } = setup

  // Quick tasks let a thread work alone, and slow ones outweigh the naps and a simulation's delays.
  var durations = sizes.map(_ => if rng.below(4) == 0 { 1h * (1 + rng.below(50)) } else { 1ms })
  durations[rng.below(sizes.size)] = 24h
  simulate(only: [], () => with Timesheets = Timesheet(sizes, plan.order(), ceiling, threads) {
    report = setup.run_to_end((id, _) => {
      Timesheets.advance(id, :running, Clock.monotonic())
      _ = tasks.sleep(durations[id])
      Timesheets.advance(id, :finished, Clock.monotonic())
      ""
    }, Clock.monotonic).report

    (busy, starved) = Timesheets.means()
    expect is_near(report.mean_busy(), busy) and is_near(report.mean_starved(), starved)
  })
}

test "memory is blamed for a slow task that a lone thread runs into, but not for tiny ones" {
  large = Task { parent: 0, output: 1, scratch: 1_000_000 }
  leaves = List.filled(5000, Task { parent: 1, output: 0 })
  plan = Plan([Task { output: 1 }, large, large, large] + leaves)
  (slow, busy, starved) = each((1h, 1.0, 1.0), (1ms, 1.0, 0.0))
  report = run(plan, 1_000_003, 4, (id, _) => {
    _ = tasks.sleep(if id is 1..=3 { slow } else { 1ms })
    ""
  }, test_pace(), Clock.monotonic).report

  expect is_near(report.mean_busy(), busy) and is_near(report.mean_starved(), starved)
}

test "threads that a trial idles aren't blamed, even if memory is short" {
  plan = scratch_star(2000)
  report = run(plan, 10, 4, (_, _) => {
    _ = tasks.sleep(1ms)
    ""
  }, test_pace(), Clock.monotonic).report

  expect report.was_limited_by_memory() and is_near(report.mean_starved(), 0.0)
}

test "a run's time is from its first start to its root's finish, whenever threads come and go" {
  with Jobs = Run<Text>.new(Plan(samples.four_leaves()), 130, 4) {
    cores.each(3, thread => {
      _ = tasks.sleep([1h, 1h, 10h][thread])
      if thread != 1 { return work(Jobs, take_an_hour, Clock.monotonic) }

      // This is the only thread that ever waits for memory, and it does so for half an hour.
      _ = tasks.sleep(1m)
      expect tasks.limit_waits(
        30m,
        () => work(Jobs, take_an_hour, Clock.monotonic),
      ) fails tasks.CancelReason(_)
    })

    report = Jobs.take_outcome().report
    expect report.timing?.elapsed is some(elapsed) and 5h <= elapsed < 5h + 1s
    expect is_near(report.mean_busy(), 1.0) and is_near(report.mean_starved(), 0.1)
  }
}

test "a run is over tasks unless every thread supplies the time" {
  untimed = each(0..2)
  with Jobs = Run<Text>.new(Plan(samples.four_leaves()), 130, 2) {
    cores.each(2, thread => {
      if thread == untimed {
        work(Jobs, take_an_hour)
      } else {
        work(Jobs, take_an_hour, Clock.monotonic)
      }
    })

    expect Jobs.take_outcome().report.timing is none
  }
}

test "no clock changes a run's table, or accounts for more threads than there are" (seed: u32) {
  var rng = random.new(seed)
  setup = Setup(edit rng, 40)
  simulate(only: [], () => {
    Outcome { table, report } = setup.run_to_end((id, inputs) => {
      pause()
      outline(id, inputs)
    }, erratic_clock)

    expect table == setup.root_outline()
    expect report.mean_busy() + report.mean_starved() <= F64(setup.threads)
  })
}
