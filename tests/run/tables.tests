// Checks that a run never copies a table, and frees each one once.
import cores
import random
import system { FakeLog }
import ../../pace { Pace }
import ../../treetasks {
  CeilingTooLow, NoOutcome, Outcome, Plan, Replanner, Run, ThreadCount, with_pace, work,
}
import ../lifetimes { Table }
import ../rescoring { Rescoring, counts_in }
import ../samples
import ./helpers { Setup }

unique type Count { task_count: Int }

locked port Counts = Run<Count>

locked port TracedJobs = Run<Table>

fn change_and_compute(ceiling: Int, id: Int, inputs: [Table]) -> Table {
  TracedJobs.set_ceiling(ceiling) catch CeilingTooLow(_) {}
  lifetimes.compute(id, inputs)
}

test "tables are never copied, so they can be of a unique type" {
  with Counts = Run<Count>.new(Plan(samples.four_leaves()), 130, 4) {
    work(Counts, (_, inputs) => Count { task_count: 1 + inputs.sum(input => input.task_count) })
    expect Counts.take_outcome().table.task_count == 5
    expect Counts.take_outcome() fails NoOutcome {}
  }
}

test "a run frees each table once, before its bytes go to another task" (seed: u32) {
  var rng = random.new(seed)
  Setup { sizes, plan, ceiling, .. } = Setup(edit rng, 40)

  // The tables are all on a stack, or all in the map, or else they move between the two.
  (threads, pace) = each((1, Pace()), (3, Pace()), (3, Pace(shortest_gap: 1, quota: 2, nap: 20ms)))
  simulate(only: [], () => with Log = FakeLog.new() {
    with TracedJobs = with_pace(Run<Table>.new(plan, ceiling, ThreadCount(threads)), pace) {
      cores.each(threads, _ => work(TracedJobs, lifetimes.compute))
      expect lifetimes.live_tables(Log.lines, sizes, ceiling) == [plan.root()]
      expect TracedJobs.take_outcome().table.id == plan.root()
      expect lifetimes.live_tables(Log.lines, sizes, ceiling).is_empty()
    }
  })
}

test "a resumed run frees each table once, whether it was calculated or loaded" (seed: u32) {
  var rng = random.new(seed)
  sample = Rescoring(edit rng, 40)
  plan = Plan(sample.tasks)
  left = Replanner(plan).work_left(sample.stored, sample.changed)
  threads = each(1, 3)
  simulate(only: [], () => with Log = FakeLog.new() {
    with TracedJobs = Run<Table>.resume(left, left.needed_bytes, threads) {
      cores.each(
        threads,
        _ => work(TracedJobs, lifetimes.compute, load: id => lifetimes.compute(id, [])),
      )
      expect lifetimes.live_tables(Log.lines, sample.sizes(), left.needed_bytes) == [plan.root()]
    }
  })
}

test "if every task changes the ceiling, each table is still made and freed once" (seed: u32) {
  var rng = random.new(seed)
  sample = Rescoring(edit rng, 40)
  plan = Plan(sample.tasks)
  left = Replanner(plan).work_left(sample.stored, sample.changed)
  ceilings = sample.tasks.map(_ => samples.ceiling_near(edit rng, left.needed_bytes))
  threads = each(1, 3)
  simulate(only: [], () => with Log = FakeLog.new() {
    with TracedJobs = Run<Table>.resume(left, left.needed_bytes, threads) {
      cores.each(
        threads,
        _ => work(
          TracedJobs,
          (id, inputs) => change_and_compute(ceilings[id], id, inputs),
          load: id => change_and_compute(ceilings[id], id, []),
        ),
      )

      Outcome { table, report } = TracedJobs.take_outcome()
      live = lifetimes.live_tables(Log.lines, sample.sizes(), report.highest_ceiling())
      expect live == [plan.root()] and table.id == plan.root()
      expect counts_in(report) == sample.counts()
    }
  })
}
