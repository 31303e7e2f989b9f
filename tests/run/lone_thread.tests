// Checks when a run leaves its tasks to one thread, and when it goes back to sharing them.
import random
import tasks
import ../../pace { Pace }
import ../../treetasks { Outcome, Report, Run, work }
import ./helpers { Jobs, Setup, outline, random_pace, run, slow_after_100, star, test_pace }
import ./watcher { Watched, Watcher, watched_outline }

test "with room for one task at a time, a run follows the plan's order" (seed: u32) {
  var rng = random.new(seed)
  setup = Setup(edit rng, 60)
  Setup { sizes, plan, .. } = setup
  var started = List<Int>()
  outcome = with Jobs = Run<Text>.new(plan, 2 * plan.needed_bytes, 1) {
    work(Jobs, (id, inputs) => {
      started.push(id)
      outline(id, inputs)
    })

    Jobs.take_outcome()
  }

  expect started == plan.order() and outcome.table == setup.root_outline()
  expect outcome.report == Report {
    ceiling: 2 * plan.needed_bytes,
    needed_bytes: plan.needed_bytes,
    threads: 1,
    finished_tasks: sizes.size,
    peak_booked_bytes: plan.needed_bytes,
    peak_used_bytes: plan.needed_bytes,
    peak_running: 1,
    busy_samples: sizes.size,
  }
}

test "a run that keeps changing between one thread and several is still right" (seed: u32) {
  var rng = random.new(seed)
  pace = random_pace(edit rng, max_gap: 2)
  setup = Setup { ..Setup(edit rng, 60), threads: 3, pace }
  simulate(only: [], () => with Watcher = Watched(setup.sizes) {
    Outcome { table, report } = setup.run_to_end(watched_outline)
    expect table == setup.root_outline() and report.finished_tasks == setup.sizes.size
    expect Watcher.peak() <= report.peak_used_bytes <= report.peak_booked_bytes <= setup.ceiling
  })
}

test "tiny tasks run on one thread, but long ones after them still overlap" {
  start = Clock.monotonic()
  outcome = run(star(104), 1000, 4, slow_after_100, test_pace())

  expect outcome.report.mean_busy() < 1.5
  expect 1m < Clock.monotonic() - start < 1m + 150ms
}

test "the choice of one thread goes by the average task, and not by the longest" {
  // This pace keeps to one thread while the average is under 2 ms.
  pace = Pace(shortest_gap: 20, quota: 50, nap: 100ms)
  (every_eleventh, is_shared) = each((12ms, false), (40ms, true))
  outcome = run(star(1100), 2000, 4, (id, _) => {
    if id % 11 == 0 { _ = tasks.sleep(every_eleventh) }
    "{id}"
  }, pace)

  busy = outcome.report.mean_busy()
  expect if is_shared { busy > 3.0 } else { busy < 1.2 }
}

test "long tasks keep every thread busy through trials" {
  start = Clock.monotonic()
  _ = run(star(100), 1000, 4, (id, _) => {
    _ = tasks.sleep(1s)
    "{id}"
  }, test_pace())

  expect 26s <= Clock.monotonic() - start < 26s + 100ms
}
