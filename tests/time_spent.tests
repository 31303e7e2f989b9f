// Drives a scheduler with made-up times, and checks what its report says of them.
import random
import treetasks {
  CeilingTooLow, NotRunning, Plan, Report, Scheduler, TargetTooLow, Task, TimedScheduler,
}
import ./made_up_time { Driver, at }
import ./model { Timesheet }
import ./samples

// A root with four leaves, of which the first two are large and slow. It needs 102 bytes.
fn two_large_leaves() -> Plan {
  leaves = [100, 100, 0, 0].map(scratch => Task { parent: 0, output: 1, scratch: Size(scratch) })
  Plan([Task { output: 1 }] + leaves)
}

// Begins `two_large_leaves`. The large ones take 10 s, and the other tasks 1 s.
fn drive(ceiling: Int, threads: Int, start: Duration = 0s) -> Driver {
  Driver(TimedScheduler(two_large_leaves(), ceiling, threads), [1s, 10s, 10s, 1s, 1s], start)
}

fn figures(report: Report) -> (Duration?, F64, F64) {
  (report.timing?.elapsed, report.mean_busy(), report.mean_starved())
}

test "the averages are over the time from the first start, whatever the clock then says" {
  var driver = drive(102, 2, start: each(0s, 5000s))
  expect figures(driver.report_after(2)) == (20s, 1.0, 1.0)

  report = driver.report_after(5)
  expect figures(report) == (22s, 23.0 / 22.0, 20.0 / 22.0)
  expect "{report}" == """
    tasks    5 finished, up to 2 at once
    ceiling  102 bytes, where one thread needs 102
    peak     102 booked, 102 in use
    threads  2, with 1.05 busy on average and 0.91 idle for lack of memory
    time     22s elapsed, and the averages are over time
    """
}

test "without the time, the averages are over tasks, and the text says so" {
  var scheduler = Scheduler(two_large_leaves(), 102, 2)
  for id in [1, 2, 3, 4, 0] {
    while scheduler.next() is :start(_) {}
    scheduler.finish(id, _ => {})
  }

  expect figures(scheduler.report) == (none, 1.2, 0.4)
  expect "{scheduler.report}".ends_with("the averages are over tasks")
}

test "spare threads are blamed on memory only as far as there are tasks ready for them" {
  var driver = drive(102, 8)
  expect figures(driver.report_after(5)) == (22s, 23.0 / 22.0, 50.0 / 22.0)
}

test "a ceiling that fits both slow tasks isn't blamed" {
  var driver = drive(202, 2)
  report = driver.report_after(5)
  expect figures(report) == (12s, 23.0 / 12.0, 0.0)
  expect "{report}".contains("1.92 busy on average and none ever short of memory")
}

test "a refused finish doesn't move the time on" {
  var driver = drive(102, 2)
  expect driver.scheduler.finish(4, at(500s), _ => {}) fails NotRunning { id: 4 }
  expect figures(driver.report_after(5)) == (22s, 23.0 / 22.0, 20.0 / 22.0)
}

test "a time that's earlier than the latest counts as the latest" {
  var driver = drive(102, 2)
  expect driver.report_after(4).timing?.elapsed == 21s
  driver.scheduler.finish(0, at(15s), _ => {})
  expect figures(driver.scheduler.report()) == (21s, 22.0 / 21.0, 20.0 / 21.0)
}

test "if no time elapses, both averages are 0" {
  var scheduler = TimedScheduler(two_large_leaves(), 102, 2)
  expect figures(scheduler.report()) == (0s, 0.0, 0.0)
  for id in [1, 2, 3, 4, 0] {
    while scheduler.next(at(0s)) is :start(_) {}
    scheduler.finish(id, at(0s), _ => {})
  }

  expect figures(scheduler.report()) == (0s, 0.0, 0.0)
}

test "asking in vain doesn't extend the report, but its time is the latest" {
  var driver = drive(102, 2)
  expect driver.scheduler.next(at(15s)) == :wait(:memory)
  expect figures(driver.scheduler.report()) == (0s, 0.0, 0.0)
  expect figures(driver.report_after(1)) == (15s, 1.0, 1.0)

  finished = driver.report_after(5)
  expect driver.scheduler.next(at(1h)) == :done and driver.scheduler.report() == finished
}

test "memory isn't blamed for a caller that's slow to ask" {
  var driver = drive(102, 2)
  driver.scheduler.finish(1, at(10s), _ => {})
  expect driver.scheduler.next(at(40s)) == :start(2)
  expect figures(driver.scheduler.report()) == (40s, 0.25, 0.25)
}

test "a thousand threads can be busy for a year, or for as long as a clock can count" {
  time = each(24h * 365, MonotonicTime.distant_future() - MonotonicTime.distant_past())
  plan = Plan([Task { output: 0 }] + List.filled(1000, Task { parent: 0, output: 0 }))
  var scheduler = TimedScheduler(plan, 0, 1000)
  for id in 1..=1000 { expect scheduler.next(at(0s)) == :start(id) }
  for id in 1..=1000 {
    scheduler.finish(id, at(time), _ => {})
  }

  expect scheduler.next(at(time)) == :start(0)
  scheduler.finish(0, at(time), _ => {})
  expect figures(scheduler.report()) == (time, 1000.0, 0.0)
  expect "{scheduler.report()}".contains("1000.00 busy on average and none ever short of memory")
}

test "after each start and finish, the report says how the threads spent their time" (seed: u32) {
  var rng = random.new(seed)
  tasks = samples.random_tree(edit rng, 60)
  plan = Plan(tasks)
  ceiling = plan.needed_bytes + rng.below(3) * plan.needed_bytes / 2
  threads = 1 + rng.below(12)
  var scheduler = TimedScheduler(plan, ceiling, threads), running = List<Int>()
  var sheet = Timesheet(tasks, plan.order(), ceiling, threads), now = at(1s * rng.below(10_000))
  loop {
    while scheduler.next(now) is :start(id) {
      running.push(id)
      sheet.advance(id, :running, now)
      expect (scheduler.report().mean_busy(), scheduler.report().mean_starved()) == sheet.means()
    }

    if running.is_empty() { break }
    now += 1us * rng.below(1 << rng.below(30))
    id = running.swap_remove(rng.below(running.size))
    scheduler.finish(id, now, _ => {})
    sheet.advance(id, :finished, now)
    expect (scheduler.report().mean_busy(), scheduler.report().mean_starved()) == sheet.means()
  }
}

// Mostly these go forward, by anything from a microsecond to thousands of years.
fn odd_time(edit rng: random.Rng, previous: MonotonicTime) -> MonotonicTime {
  step = 1us * rng.below(1 << rng.below(59))
  match rng.below(40) {
    0 => MonotonicTime.distant_past()
    1 => MonotonicTime.distant_future()
    2..=10 => previous - step
    else => previous + step
  }
}

test "no times change a decision, or account for more threads than there are" (seed: u32) {
  var rng = random.new(seed)
  for _ in 0..20 {
    tasks = samples.random_tree(edit rng, 30)
    plan = Plan(tasks)
    ceiling = plan.needed_bytes + rng.below(3) * plan.needed_bytes / 2
    threads = 1 + rng.below(7)
    var timed = TimedScheduler(plan, ceiling, threads), plain = Scheduler(plan, ceiling, threads)
    var running = List<Int>(), now = at(0s)
    while plain.report.finished_tasks < tasks.size {
      if rng.below(3) == 0 { now = odd_time(edit rng, now) }
      if running.is_empty() or rng.below(4) > 0 {
        next = timed.next(now)
        expect next == plain.next()
        if next is :start(id) { running.push(id) }
      } else {
        id = running.swap_remove(rng.below(running.size))
        var released = List<Int>()
        timed.finish(id, now, child => released.push(child))
        plain.finish(id, _ => {})
        expect released == model.children(tasks, id)
      }

      report = timed.report()
      expect timed.booked_bytes() == plain.booked_bytes() and timed.ceiling() == ceiling
      expect Report { ..report, timing: none } == plain.report
      expect report.mean_busy() >= 0.0 and report.mean_starved() >= 0.0
      expect report.mean_busy() + report.mean_starved() <= F64(threads)
    }
  }
}

// Starts the first of four leaves, with no room for another. Every task takes 10 s.
fn starved_driver() -> Driver {
  scheduler = TimedScheduler(Plan(samples.four_leaves()), 130, 4)
  var driver = Driver(scheduler, List.filled(5, 10s))
  expect driver.running() == [1] and driver.scheduler.next(at(0s)) == :wait(:memory)
  driver
}

test "the averages cover the time before a raise and after it" {
  var driver = starved_driver()
  driver.scheduler.set_ceiling(400)
  expect driver.scheduler.ceiling() == 400 and driver.scheduler.report().ceiling == 400
  driver.start_all(5s)
  expect figures(driver.report_after(5)) == (25s, 2.0, 0.6)
}

test "without the raise it takes twice as long, and a refused ceiling alters nothing" {
  var driver = starved_driver()
  if each(false, true) {
    expect driver.scheduler.set_ceiling(129) fails CeilingTooLow { ceiling: 129, needed_bytes: 130 }
  }

  driver.start_all(5s)
  expect figures(driver.report_after(5)) == (50s, 1.0, 1.2)
}

test "if nothing asks after a raise, memory is blamed until the next finish" {
  var driver = starved_driver()
  driver.scheduler.set_ceiling(400)
  driver.scheduler.finish(1, at(10s), _ => {})
  expect driver.scheduler.next(at(20s)) == :start(2)
  expect figures(driver.scheduler.report()) == (20s, 0.5, 1.5)
}

test "threads that a target holds back are idle for lack of memory" {
  var scheduler = TimedScheduler(Plan(samples.six_leaves()), 420, 4), now = 0s
  scheduler.set_target(150)
  expect scheduler.set_target(149) fails TargetTooLow { target: 149, needed_bytes: 150 }
  while scheduler.next(at(now)) is :start(id) {
    expect scheduler.next(at(now)) is :wait(_)
    now += 10s
    scheduler.finish(id, at(now), _ => {})
  }

  report = scheduler.report()
  expect figures(report) == (70s, 1.0, 12.0 / 7.0)
  expect report.ceiling == 420 and report.highest_ceiling() == 420
}

// Runs `scratch_only` to its end, on two threads. Task 2 waits 7 s for task 1's memory.
fn finished_scheduler() -> TimedScheduler {
  var driver = Driver(TimedScheduler(Plan(samples.scratch_only()), 100, 2), [0s, 7s, 1s, 1s])
  expect driver.report_after(4).timing?.elapsed == 8s
  driver.scheduler
}

test "the text rounds each average by itself" {
  text = "{finished_scheduler().report()}"
  expect text.contains("1.13 busy on average and 0.88 idle for lack of memory")
}

test "once the work is done, a new ceiling is still reported, and refusals are as before" {
  var scheduler = finished_scheduler()
  before = "{scheduler.report()}"
  for ceiling in [900, 300] { scheduler.set_ceiling(ceiling) }
  expect before.lines()[1] == "ceiling  100 bytes, where one thread needs 100"
  expect "{scheduler.report()}" == before.replace("100 bytes", "300 bytes (900 at its highest)")

  expect scheduler.set_target(99) fails TargetTooLow { target: 99, needed_bytes: 100 }
  refusal = TargetTooLow { target: 99, needed_bytes: 100 }
  expect "{refusal}" == "a target of 99 bytes is too low: the order needs 100"

  expect scheduler.finish(0, at(8s), _ => {}) fails NotRunning { id: 0 }
  expect "{NotRunning { id: 0 }}" == "task 0 isn't running"
}
