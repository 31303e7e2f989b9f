// The basics of a run. Each other subject has a file in tests/run/.
import cores
import random
import sim
import system { FakeLog }
import ./tests/lifetimes { Table }
import ./tests/model
import ./tests/pause { pause }
import ./tests/rescoring { Rescoring, counts_in }
import ./tests/samples { left_of_seven }
import ./tests/run/helpers {
  Jobs, Setup, is_near, outline, paced_run, random_pace, run, scratch_star, slow_after_100,
  take_an_hour, test_pace,
}
import ./tests/run/watcher { Watched, Watcher, watch_task, watched_outline }

// A program can't choose a run's pace, but a test has to, since real trials are far apart.
pub fn with_pace<T: Owned>(take jobs: Run<T>, take pace: Pace) -> Run<T> { Run<T> { ..jobs, pace } }

test "however its threads interleave, a run stays under its ceiling and is right" (seed: u32) {
  var rng = random.new(seed)
  setup = Setup { ..Setup(edit rng, 40), threads: 3, pace: Pace() }
  simulate(only: [], () => with Watcher = Watched(setup.sizes) {
    Outcome { table, report } = setup.run_to_end((id, inputs) => {
      watch_task(id, () => { _ = tasks.sleep(1ms * Sim.below(20)) })
      outline(id, inputs)
    })

    expect table == setup.root_outline() and report.finished_tasks == setup.sizes.size
    expect Watcher.peak() <= setup.ceiling
  })
}

test "tasks overlap if the ceiling has room for them" {
  (ceiling, overlap) = each((130, 1), (210, 2))
  outcome = run(Plan(samples.four_leaves()), ceiling, 2, (id, _) => {
    _ = tasks.sleep(1s)
    "{id}"
  })

  expect outcome.report.peak_running == overlap
}

test "a ceiling that's too low is refused before any task runs" {
  plan = Plan(samples.four_leaves())
  expect run(plan, 129, 4, never_called) fails CeilingTooLow { ceiling: 129, needed_bytes: 130 }
}

fn never_called(_id: Int, _inputs: [Text]) -> Text { panic("no task should run") }

unique type Count { task_count: Int }

locked port Counts = Run<Count>

test "tables are never copied, so they can be of a unique type" {
  with Counts = Run<Count>.new(Plan(samples.four_leaves()), 130, 4) {
    work(Counts, (_, inputs) => Count { task_count: 1 + inputs.sum(input => input.task_count) })
    expect Counts.take_outcome().table.task_count == 5
    expect Counts.take_outcome() fails NoOutcome {}
  }
}

test "a refusal's message says what to change" {
  too_low = CeilingTooLow { ceiling: 129, needed_bytes: 130 }
  expect "{too_low}" == "a ceiling of 129 bytes is too low: the least possible for now is 130"
  expect "{InvalidTree.unknown_parent(7)}" == "the parent of task 7 isn't in the list"
}

locked port TracedJobs = Run<Table>

test "a run frees each table once, before its bytes go to another task" (seed: u32) {
  var rng = random.new(seed)
  Setup { sizes, plan, ceiling, .. } = Setup(edit rng, 40)

  // The tables are all on a stack, or all in the map, or else they move between the two.
  (threads, pace) = each((1, Pace()), (3, Pace()), (3, Pace(shortest_gap: 1, quota: 2, nap: 20ms)))
  simulate(only: [], () => with Log = FakeLog.new() {
    with TracedJobs = with_pace(Run<Table>.new(plan, ceiling, ThreadCount(threads)), pace) {
      cores.each(threads, _ => work(TracedJobs, lifetimes.compute))
      expect lifetimes.live_tables(Log.lines, sizes, ceiling) == [plan.root()]
      expect TracedJobs.take_outcome().table.id == plan.root()
      expect lifetimes.live_tables(Log.lines, sizes, ceiling).is_empty()
    }
  })
}

test "a resumed run passes a loaded table to its parent, under the lower ceiling that it needs" {
  left = left_of_seven([3, 1, 3], [])
  threads = each(1, 3)
  expect Run<Text>.resume(left, 59, threads) fails CeilingTooLow { ceiling: 59, needed_bytes: 60 }
  with Jobs = Run<Text>.resume(left, 60, threads) {
    cores.each(threads, _ => work(Jobs, outline, load: id => "stored {id}"))
    Outcome { table, report } = Jobs.take_outcome()
    expect table == "0(stored 1 2(5() 6()))"
    expect counts_in(report) == [4, 1, 2] and report.finished_tasks == 5
  }
}

test "a loaded root is the outcome" {
  with Jobs = Run<Text>.resume(left_of_seven([0, 1, 2, 3, 4, 5, 6], []), 10, each(1, 3)) {
    cores.each(3, _ => work(Jobs, outline, Clock.monotonic, id => "stored {id}"))
    Outcome { table, report } = Jobs.take_outcome()
    expect table == "stored 0" and counts_in(report) == [0, 1, 6] and report.timing is not none
  }
}

// A changed task's table has a mark, which its ancestors' then show too.
fn marked(id: Int, inputs: [Text], changed: [Int]) -> Text {
  outline(id, inputs) + if changed.has(id) { "*" } else { "" }
}

fn plain_marked(sizes: [Task], id: Int, changed: [Int]) -> Text {
  marked(id, model.children(sizes, id).map(child => plain_marked(sizes, child, changed)), changed)
}

fn recalculate(sample: Rescoring, id: Int, inputs: [Text]) -> Text {
  expect sample.fates[id] == :calculated
  watch_task(id, pause)
  marked(id, inputs, sample.changed)
}

fn reload(sample: Rescoring, id: Int) -> Text {
  expect sample.fates[id] == :loaded
  watch_task(id, pause)
  plain_marked(sample.tasks, id, changed: [])
}

test "however its threads interleave, a rescoring gives a full run's table" (seed: u32) {
  var rng = random.new(seed)
  sample = Rescoring(edit rng, 60)
  plan = Plan(sample.tasks)
  left = Replanner(plan).work_left(sample.stored, sample.changed)
  ceiling = [left.needed_bytes, plan.needed_bytes][rng.below(2)]
  threads = 1 + rng.below(4)
  pace = random_pace(edit rng, max_gap: 4)
  expected = plain_marked(sample.tasks, plan.root(), sample.changed)
  simulate(only: [], () => {
    jobs = with_pace(Run<Text>.resume(left, ceiling, threads), pace)
    with Jobs = jobs, Watcher = Watched(sample.sizes()) {
      cores.each(threads, _ => {
        work(Jobs, (id, inputs) => recalculate(sample, id, inputs), load: id => reload(sample, id))
      })

      Outcome { table, report } = Jobs.take_outcome()
      expect table == expected and counts_in(report) == sample.counts()
      expect Watcher.peak() <= report.peak_used_bytes <= report.peak_booked_bytes <= ceiling
    }
  })
}

test "a resumed run frees each table once, whether it was calculated or loaded" (seed: u32) {
  var rng = random.new(seed)
  sample = Rescoring(edit rng, 40)
  plan = Plan(sample.tasks)
  left = Replanner(plan).work_left(sample.stored, sample.changed)
  threads = each(1, 3)
  simulate(only: [], () => with Log = FakeLog.new() {
    with TracedJobs = Run<Table>.resume(left, left.needed_bytes, threads) {
      cores.each(
        threads,
        _ => work(TracedJobs, lifetimes.compute, load: id => lifetimes.compute(id, [])),
      )
      expect lifetimes.live_tables(Log.lines, sample.sizes(), left.needed_bytes) == [plan.root()]
    }
  })
}

test "a raise wakes the idle threads, whether it's from a calculation or another thread" {
  is_from_inside = each(true, false)
  simulate(only: [], () => with Jobs = Run<Text>.new(Plan(samples.four_leaves()), 130, 4) {
    cores.each(5, thread => {
      if thread == 4 { return raise_after_5h(not is_from_inside) }
      work(Jobs, (id, inputs) => {
        raise_after_5h(is_from_inside and id == 1)
        _ = tasks.sleep(5h)
        outline(id, inputs)
      }, Clock.monotonic)
    })

    Outcome { table, report } = Jobs.take_outcome()
    expect table == "0(1() 2() 3() 4())" and report.peak_running == 4 and report.ceiling == 400
    expect is_near(report.mean_busy(), 2.0) and is_near(report.mean_starved(), 0.6)
  })
}

fn raise_after_5h(should_raise: Bool) {
  _ = tasks.sleep(5h)
  if should_raise { expect Jobs.set_ceiling(400) succeeds }
}

test "a run refuses a ceiling below its booked bytes, and goes on" {
  with Jobs = Run<Text>.new(Plan(samples.four_leaves()), 400, 4) {
    cores.each(5, thread => {
      if thread < 4 { return work(Jobs, take_an_hour) }
      _ = tasks.sleep(30m)
      expect Jobs.set_ceiling(130) fails CeilingTooLow { ceiling: 130, needed_bytes: 400 }
      _ = tasks.sleep(1h)
      expect Jobs.set_ceiling(130) succeeds
    })

    report = Jobs.take_outcome().report
    expect report.ceiling == 130 and report.highest_ceiling() == 400 and report.finished_tasks == 5
  }
}

test "a resumed run can be lowered to what the work that's left needs" {
  left = Replanner(Plan(samples.four_leaves())).work_left([1, 2, 3], [])
  with Jobs = Run<Text>.resume(left, 400, 4) {
    expect Jobs.set_ceiling(99) fails CeilingTooLow { ceiling: 99, needed_bytes: 100 }
    Jobs.set_ceiling(100)
    cores.each(4, _ => work(Jobs, outline, load: id => "stored {id}"))
    Outcome { table, report } = Jobs.take_outcome()
    expect table == "0(stored 1 stored 2 stored 3 4())" and counts_in(report) == [2, 3, 0]
    expect report.peak_booked_bytes == 100
  }
}

test "a raise isn't lost if it comes while one thread works alone" {
  plan = scratch_star(104)
  start = Clock.monotonic()
  with Jobs = paced_run(plan, 10, 4, test_pace()) {
    cores.each(4, _ => work(Jobs, (id, inputs) => {
      if id == 101 { Jobs.set_ceiling(40) }
      slow_after_100(id, inputs)
    }))

    expect Jobs.take_outcome().report.peak_running == 4
  }

  expect Clock.monotonic() - start < 1m + 150ms
}

// Tries a ceiling, and holds the watcher to the one that's then in force, which it returns.
fn try_ceiling(ceiling: Int, before: Int) -> Int {
  Watcher.hold_to(max(before, ceiling))
  Jobs.set_ceiling(ceiling) catch refusal {
    expect ceiling < refusal.needed_bytes <= before
    return before
  }

  Watcher.hold_to(ceiling)
  ceiling
}

test "as another thread changes the ceiling, a run stays under the one in force" (seed: u32) {
  var rng = random.new(seed)
  setup = Setup(edit rng, 40)
  ceilings = setup.sizes.map(_ => samples.ceiling_near(edit rng, setup.plan.needed_bytes))
  simulate(only: [], () => with Jobs = setup.begin(), Watcher = Watched(setup.sizes) {
    cores.each(setup.threads + 1, thread => {
      if thread < setup.threads { return work(Jobs, watched_outline) }
      var in_force = setup.ceiling
      for ceiling in ceilings {
        in_force = try_ceiling(ceiling, in_force)
        pause()
      }
    })

    expect Jobs.take_outcome().table == setup.root_outline()
  })
}

test "if every task changes the ceiling, each table is still made and freed once" (seed: u32) {
  var rng = random.new(seed)
  sample = Rescoring(edit rng, 40)
  plan = Plan(sample.tasks)
  left = Replanner(plan).work_left(sample.stored, sample.changed)
  ceilings = sample.tasks.map(_ => samples.ceiling_near(edit rng, left.needed_bytes))
  threads = each(1, 3)
  simulate(only: [], () => with Log = FakeLog.new() {
    with TracedJobs = Run<Table>.resume(left, left.needed_bytes, threads) {
      cores.each(
        threads,
        _ => work(
          TracedJobs,
          (id, inputs) => change_and_compute(ceilings[id], id, inputs),
          load: id => change_and_compute(ceilings[id], id, []),
        ),
      )

      Outcome { table, report } = TracedJobs.take_outcome()
      live = lifetimes.live_tables(Log.lines, sample.sizes(), report.highest_ceiling())
      expect live == [plan.root()] and table.id == plan.root()
      expect counts_in(report) == sample.counts()
    }
  })
}

fn change_and_compute(ceiling: Int, id: Int, inputs: [Table]) -> Table {
  TracedJobs.set_ceiling(ceiling) catch CeilingTooLow(_) {}
  lifetimes.compute(id, inputs)
}

test "a run's target holds threads back, until a higher one or any ceiling wakes them" {
  is_by_ceiling = each(true, false)
  simulate(only: [], () => with Jobs = Run<Text>.new(Plan(samples.four_leaves()), 400, 4) {
    Jobs.set_target(130)
    expect Jobs.set_target(129) fails TargetTooLow { target: 129, needed_bytes: 130 }
    cores.each(5, thread => {
      if thread < 4 { return work(Jobs, take_an_hour, Clock.monotonic) }
      _ = tasks.sleep(30m)
      if is_by_ceiling { Jobs.set_ceiling(400) } else { Jobs.set_target(1000) }
    })

    report = Jobs.take_outcome().report
    expect report.ceiling == 400 and report.highest_ceiling() == 400
    expect is_near(report.mean_busy(), 2.0) and is_near(report.mean_starved(), 0.6)
  })
}

test "a resumed run's target can be as low as what the work that's left needs" {
  left = Replanner(Plan(samples.four_leaves())).work_left([1, 2, 3], [])
  with Jobs = Run<Text>.resume(left, 400, 4) {
    expect Jobs.set_target(99) fails TargetTooLow { target: 99, needed_bytes: 100 }
    Jobs.set_target(100)
    cores.each(4, _ => work(Jobs, take_an_hour, load: id => "stored {id}"))
    expect Jobs.take_outcome().report.peak_booked_bytes == 100
  }
}

test "however its threads interleave, a run with a target soon accepts the cut" (seed: u32) {
  var rng = random.new(seed)
  drawn = Setup(edit rng, 40)
  target = drawn.plan.needed_bytes + rng.below(2) * drawn.plan.needed_bytes / 4
  setup = Setup { ..drawn, ceiling: 4 * target, threads: 1 + rng.below(6) }

  // Tasks start and finish on the hour, so nothing is under way at half past.
  durations = setup.sizes.map(_ => 1ms + 1h * rng.below(3))
  delay = 30m + 1h * rng.below(4)
  simulate(only: [], () => with Jobs = setup.begin(), Watcher = Watched(setup.sizes) {
    cores.each(setup.threads + 1, thread => {
      if thread == setup.threads { return give_back_after(delay, target, setup.plan) }
      work(Jobs, (id, inputs) => {
        watch_task(id, () => { _ = tasks.sleep(durations[id]) })
        outline(id, inputs)
      })
    })

    expect Jobs.take_outcome().table == setup.root_outline()
  })
}

fn give_back_after(delay: Duration, target: Int, plan: Plan) {
  _ = tasks.sleep(delay)
  order = plan.order()
  stages = Watcher.all_stages()

  // The bookings go no further than the first leaf that hasn't started.
  next_leaf = order.find_where(id => stages[id] == :waiting and plan.children(id).is_empty())
  booked = order.first_items(1 + (next_leaf else order.size))
  expect Jobs.set_target(target) succeeds
  while booked.any(id => Watcher.all_stages()[id] != :finished) { _ = tasks.sleep(1h) }
  expect Jobs.set_ceiling(target) succeeds
  Watcher.hold_to(target)
}
