// Runs just the work that's left, and loads the stored tables that it needs.
import cores
import random
import ../../treetasks { CeilingTooLow, Outcome, Plan, Replanner, Run, Task, with_pace, work }
import ../model
import ../pause { pause }
import ../rescoring { Rescoring, counts_in }
import ../samples { left_of_seven }
import ./helpers { Jobs, outline, random_pace }
import ./watcher { Watched, Watcher, watch_task }

// A changed task's table has a mark, which its ancestors' then show too.
fn marked(id: Int, inputs: [Text], changed: [Int]) -> Text {
  outline(id, inputs) + if changed.has(id) { "*" } else { "" }
}

fn plain_marked(sizes: [Task], id: Int, changed: [Int]) -> Text {
  marked(id, model.children(sizes, id).map(child => plain_marked(sizes, child, changed)), changed)
}

fn recalculate(sample: Rescoring, id: Int, inputs: [Text]) -> Text {
  expect sample.fates[id] == :calculated
  watch_task(id, pause)
  marked(id, inputs, sample.changed)
}

fn reload(sample: Rescoring, id: Int) -> Text {
  expect sample.fates[id] == :loaded
  watch_task(id, pause)
  plain_marked(sample.tasks, id, changed: [])
}

test "a resumed run passes a loaded table to its parent, under the lower ceiling that it needs" {
  left = left_of_seven([3, 1, 3], [])
  threads = each(1, 3)
  expect Run<Text>.resume(left, 59, threads) fails CeilingTooLow { ceiling: 59, needed_bytes: 60 }
  with Jobs = Run<Text>.resume(left, 60, threads) {
    cores.each(threads, _ => work(Jobs, outline, load: id => "stored {id}"))
    Outcome { table, report } = Jobs.take_outcome()
    expect table == "0(stored 1 2(5() 6()))"
    expect counts_in(report) == [4, 1, 2] and report.finished_tasks == 5
  }
}

test "a loaded root is the outcome" {
  with Jobs = Run<Text>.resume(left_of_seven([0, 1, 2, 3, 4, 5, 6], []), 10, each(1, 3)) {
    cores.each(3, _ => work(Jobs, outline, Clock.monotonic, id => "stored {id}"))
    Outcome { table, report } = Jobs.take_outcome()
    expect table == "stored 0" and counts_in(report) == [0, 1, 6] and report.timing is not none
  }
}

test "however its threads interleave, a rescoring gives a full run's table" (seed: u32) {
  var rng = random.new(seed)
  sample = Rescoring(edit rng, 60)
  plan = Plan(sample.tasks)
  left = Replanner(plan).work_left(sample.stored, sample.changed)
  ceiling = [left.needed_bytes, plan.needed_bytes][rng.below(2)]
  threads = 1 + rng.below(4)
  pace = random_pace(edit rng, max_gap: 4)
  expected = plain_marked(sample.tasks, plan.root(), sample.changed)
  simulate(only: [], () => {
    jobs = with_pace(Run<Text>.resume(left, ceiling, threads), pace)
    with Jobs = jobs, Watcher = Watched(sample.sizes()) {
      cores.each(threads, _ => {
        work(Jobs, (id, inputs) => recalculate(sample, id, inputs), load: id => reload(sample, id))
      })

      Outcome { table, report } = Jobs.take_outcome()
      expect table == expected and counts_in(report) == sample.counts()
      expect Watcher.peak() <= report.peak_used_bytes <= report.peak_booked_bytes <= ceiling
    }
  })
}
