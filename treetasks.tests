import cores
import random
import sim
import ./tests/model { Stage }
import ./tests/samples

locked port Jobs = Run<Text>

fn run<E: Copy>(
  plan: Plan,
  ceiling: Int,
  threads: ThreadCount,
  compute: concurrent fn(Int, [Text]) -> Text fails E,
) -> Outcome<Text> {
  with Jobs = Run<Text>.new(plan, ceiling, threads) {
    cores.each(threads, _ => work(Jobs, compute))
    Jobs.take_outcome()
  }
}

fn outline(id: Int, inputs: [Text]) -> Text { "{id}({inputs.join(" ")})" }

fn plain_outline(sizes: [Task], id: Int) -> Text {
  outline(id, model.children(sizes, id).map(child => plain_outline(sizes, child)))
}

locked port Watcher = Watched { advance, peak }

type Watched { sizes: List<Task>, stages: List<Stage>, peak_bytes: Int = 0 }

fn Watched.advance(edit self, id: Int, from: Stage, to: Stage) {
  expect @stages[id] == from
  @stages[id] = to
  @peak_bytes = max(@peak_bytes, model.bytes_in_use(@sizes, @stages))
}

fn Watched.peak(self) -> Int { @peak_bytes }

test "however its threads interleave, a run stays under its ceiling and is right" (seed: u32) {
  var rng = random.new(seed)
  sizes = samples.random_tree(edit rng, 40)
  plan = Plan(sizes)
  ceiling = plan.needed_bytes + rng.below(2) * plan.needed_bytes / 2
  expected = plain_outline(sizes, try sizes.find_where(task => task.parent is none))
  simulate(only: [], () => {
    with Watcher = Watched { sizes, stages: List.filled(sizes.size, Stage.waiting) } {
      outcome = run(plan, ceiling, 3, (id, inputs) => {
        Watcher.advance(id, :waiting, :running)
        _ = tasks.sleep(1ms * Sim.below(20))
        Watcher.advance(id, :running, :finished)
        outline(id, inputs)
      })

      expect outcome.table == expected and outcome.report.finished_tasks == sizes.size
      expect Watcher.peak() <= ceiling
    }
  })
}

test "tasks overlap if the ceiling has room for them" {
  (ceiling, overlap) = each((130, 1), (210, 2))
  outcome = run(Plan(samples.four_leaves()), ceiling, 2, (id, _) => {
    _ = tasks.sleep(1s)
    "{id}"
  })

  expect outcome.report.peak_running == overlap
}

data Diverged { id: Int }

fn fail_at(id: Int, bad_id: Int) -> Text {
  if id == bad_id { fail Diverged { id } }
  if id != 1 { panic("only the first task comes before the failure") }
  "{id}"
}

test "a task's failure ends the run" {
  plan = Plan(samples.four_leaves())
  expect run(plan, 130, 4, (id, _) => fail_at(id, 2)) fails Diverged { id: 2 }
}

test "a ceiling that's too low is refused before any task runs" {
  plan = Plan(samples.four_leaves())
  expect run(plan, 129, 4, (id, _) => fail_at(id, 1)) fails CeilingTooLow {
    ceiling: 129,
    needed_bytes: 130,
  }
}

test "a run that passes its deadline fails, and doesn't return a partial table" {
  plan = Plan(samples.four_leaves())
  expect tasks.limit_waits(each(90s, 270s), () => run(plan, 130, 4, (id, _) => {
    _ = tasks.sleep(1m)
    "{id}"
  })) fails tasks.CancelReason(_)
}

test "a failure that its thread catches still stops the others, and leaves no outcome" {
  with Jobs = Run<Text>.new(Plan(samples.four_leaves()), 130, 3) {
    cores.each(3, _ => work(Jobs, (id, _) => fail_at(id, 2)) catch Diverged(_) {})
    expect Jobs.take_outcome() fails NoOutcome {}
  }
}

unique type Count { task_count: Int }

locked port Counts = Run<Count>

test "tables are never copied, so they can be of a unique type" {
  with Counts = Run<Count>.new(Plan(samples.four_leaves()), 130, 4) {
    work(Counts, (_, inputs) => Count { task_count: 1 + inputs.sum(input => input.task_count) })
    expect Counts.take_outcome().table.task_count == 5
    expect Counts.take_outcome() fails NoOutcome {}
  }
}

test "a refusal's message says what to change" {
  too_low = CeilingTooLow { ceiling: 129, needed_bytes: 130 }
  expect "{too_low}" == "the tree needs 130 bytes, but the ceiling is 129"
  expect "{InvalidTree.unknown_parent(7)}" == "the parent of task 7 isn't in the list"
}

test "a task that ends after another has failed doesn't lead to a new one" {
  with Jobs = Run<Text>.new(Plan(samples.four_leaves()), 400, 2) {
    cores.each(
      2,
      _ => work(Jobs, (id, _) => {
        _ = tasks.sleep(1s * (3 - id))
        fail_at(id, 2)
      }) catch Diverged(_) {},
    )

    expect Jobs.take_outcome() fails NoOutcome {}
  }
}

test "a thread that's left waiting is blamed on memory, though nothing wakes it" {
  outcome = run(Plan(samples.four_leaves()), 130, 4, (id, _) => {
    _ = tasks.sleep(1s)
    "{id}"
  })

  expect outcome.report.busy_samples == 5 and outcome.report.starved_samples == 3 + 2 + 1
}

test "with room for one task at a time, a run follows the plan's order" (seed: u32) {
  var rng = random.new(seed)
  sizes = samples.random_tree(edit rng, 60)
  plan = Plan(sizes)
  var started = List<Int>()
  outcome = with Jobs = Run<Text>.new(plan, 2 * plan.needed_bytes, 1) {
    work(Jobs, (id, inputs) => {
      started.push(id)
      outline(id, inputs)
    })

    Jobs.take_outcome()
  }

  expect started == plan.order() and outcome.table == plain_outline(sizes, plan.root())
  expect outcome.report == Report {
    ceiling: 2 * plan.needed_bytes,
    needed_bytes: plan.needed_bytes,
    threads: 1,
    finished_tasks: sizes.size,
    peak_booked_bytes: plan.needed_bytes,
    peak_used_bytes: plan.needed_bytes,
    peak_running: 1,
    busy_samples: sizes.size,
  }
}

test "spare threads wait for a run that has room for one, and stop when it does" {
  bad_id = each(2, -1)
  with Jobs = Run<Text>.new(Plan(samples.four_leaves()), 400, 1) {
    cores.each(
      3,
      _ => work(Jobs, (id, inputs) => {
        _ = tasks.sleep(1s)
        if bad_id < 0 { outline(id, inputs) } else { fail_at(id, bad_id) }
      }) catch Diverged(_) {},
    )

    root = Jobs.take_outcome().table catch NoOutcome(_) { "none" }
    expect root == if bad_id < 0 { "0(1() 2() 3() 4())" } else { "none" }
  }
}
