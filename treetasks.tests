// The basics of a run. Each other subject has a file in tests/run/.
import random
import sim
import ./tests/samples
import ./tests/run/helpers { Setup, outline, run }
import ./tests/run/watcher { Watched, Watcher, watch_task }

// A program can't choose a run's pace, but a test has to, since real trials are far apart.
pub fn with_pace<T: Owned>(take jobs: Run<T>, take pace: Pace) -> Run<T> { Run<T> { ..jobs, pace } }

test "however its threads interleave, a run stays under its ceiling and is right" (seed: u32) {
  var rng = random.new(seed)
  setup = Setup { ..Setup(edit rng, 40), threads: 3, pace: Pace() }
  simulate(only: [], () => with Watcher = Watched(setup.sizes) {
    Outcome { table, report } = setup.run_to_end((id, inputs) => {
      watch_task(id, () => { _ = tasks.sleep(1ms * Sim.below(20)) })
      outline(id, inputs)
    })

    expect table == setup.root_outline() and report.finished_tasks == setup.sizes.size
    expect Watcher.peak() <= setup.ceiling
  })
}

test "tasks overlap if the ceiling has room for them" {
  (ceiling, overlap) = each((130, 1), (210, 2))
  outcome = run(Plan(samples.four_leaves()), ceiling, 2, (id, _) => {
    _ = tasks.sleep(1s)
    "{id}"
  })

  expect outcome.report.peak_running == overlap
}

test "a ceiling that's too low is refused before any task runs" {
  plan = Plan(samples.four_leaves())
  expect run(plan, 129, 4, never_called) fails CeilingTooLow { ceiling: 129, needed_bytes: 130 }
}

fn never_called(_id: Int, _inputs: [Text]) -> Text { panic("no task should run") }

test "a refusal's message says what to change" {
  too_low = CeilingTooLow { ceiling: 129, needed_bytes: 130 }
  expect "{too_low}" == "a ceiling of 129 bytes is too low: the least possible for now is 130"
  expect "{InvalidTree.unknown_parent(7)}" == "the parent of task 7 isn't in the list"
}
