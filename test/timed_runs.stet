// Checks timed reports on real threads, against figures that were worked out by hand.
import cores
import tasks
import treetasks { Plan, Report, Run, Task }

locked port Jobs = Run<Int>

// The seconds are none where they depend on how many cores there are.
data Figures { seconds: F64?, busy: F64, starved: F64 }

// A sleep is too coarse for a quick task.
fn spend(time: Duration) {
  if time >= 1ms { _ = tasks.sleep(time) } else if time > 0s { spin(time) }
}

fn spin(time: Duration) {
  end = Clock.monotonic() + time
  while Clock.monotonic() < end {}
}

fn run(plan: Plan, ceiling: Int, durations: [Duration]) -> Report {
  with Jobs = Run<Int>.new(plan, ceiling, 4) {
    cores.each(
      4,
      _ => treetasks.work(Jobs, (id, _) => {
        spend(durations[id])
        id
      }, Clock.monotonic),
    )

    Jobs.take_outcome().report
  }
}

fn is_near(actual: F64, expected: F64) -> Bool { (actual - expected).abs() <= 0.1 * expected }

// The other scripts run beside this one, and really do change how its threads spend their time. So
// it tries again until the machine is quiet.
fn check(plan: Plan, ceiling: Int, durations: [Duration], expected: Figures) {
  deadline = Clock.monotonic() + 2m
  while Clock.monotonic() < deadline {
    report = run(plan, ceiling, durations)
    Console.print("{report}\n")
    timing = report.timing else panic("the report isn't over time")
    seconds = timing.elapsed.float_seconds()
    if is_near(seconds, expected.seconds else seconds)
        and is_near(report.mean_busy(), expected.busy)
        and is_near(report.mean_starved(), expected.starved) {
      return
    }
  }

  panic("no report came within a tenth of the expected figures")
}

fn check_large_tasks_among_quick_ones() {
  sizes = [Task { output: 1 }]
    + List.filled(8, Task { parent: 0, output: 1, scratch: 1_000_000 })
    + List.filled(1000, Task { parent: 0, output: 1 })
  durations = sizes.map(task => if task.scratch > 0 { 100ms } else { 100us })
  check(Plan(sizes), 1_010_000, durations, Figures { seconds: 0.8, busy: 1.12, starved: 2.62 })
  check(Plan(sizes), 4_100_000, durations, Figures { seconds: none, busy: 4.0, starved: 0.0 })
}

// One thread is working alone on the tiny tasks when it comes to the first large one.
fn check_large_tasks_after_tiny_ones() {
  sizes = [Task { output: 1 }]
    + List.filled(3, Task { parent: 0, output: 1, scratch: 1_000_000 })
    + List.filled(50_000, Task { parent: 1, output: 0 })
  durations = sizes.map(task => if task.scratch > 0 { 300ms } else { 0s })
  check(Plan(sizes), 1_000_003, durations, Figures { seconds: 0.9, busy: 1.0, starved: 1.0 })
}

fn main() {
  check_large_tasks_among_quick_ones()
  check_large_tasks_after_tiny_ones()
}
