// What the tests of a run share. Their tables are texts, which show how they were made.
import cores
import random
import tasks
import ../../pace { Pace }
import ../../treetasks { Outcome, Plan, Run, Task, ThreadCount, no_clock, with_pace, work }
import ../model
import ../samples

pub locked port Jobs = Run<Text>

pub fn run<E: Copy>(
  plan: Plan,
  ceiling: Int,
  threads: ThreadCount,
  compute: concurrent fn(Int, [Text]) -> Text fails E,
  take pace: Pace = Pace(),
  clock: concurrent fn() -> MonotonicTime? = no_clock,
) -> Outcome<Text> {
  with Jobs = paced_run(plan, ceiling, threads, pace) {
    cores.each(threads, _ => work(Jobs, compute, clock))
    Jobs.take_outcome()
  }
}

pub fn paced_run(plan: Plan, ceiling: Int, threads: ThreadCount, take pace: Pace) -> Run<Text> {
  with_pace(Run<Text>.new(plan, ceiling, threads), pace)
}

// A random tree, and how to run it.
pub data Setup { sizes: List<Task>, plan: Plan, ceiling: Int, threads: ThreadCount, pace: Pace }

// The ceiling is one to three times the need, and is often the least that's allowed.
pub fn Setup.new(edit rng: random.Rng, max_count: Int) -> Setup {
  sizes = samples.random_tree(edit rng, max_count)
  plan = Plan(sizes)
  ceiling = plan.needed_bytes * [2, 2, 3, 4, 6][rng.below(5)] / 2
  Setup { sizes, plan, ceiling, threads: 1 + rng.below(4), pace: random_pace(edit rng) }
}

pub fn Setup.begin(self) -> Run<Text> { paced_run(@plan, @ceiling, @threads, @pace) }

pub fn Setup.run_to_end(
  self,
  compute: concurrent fn(Int, [Text]) -> Text,
  clock: concurrent fn() -> MonotonicTime? = no_clock,
) -> Outcome<Text> {
  run(@plan, @ceiling, @threads, compute, @pace, clock)
}

// The root's table, as plain recursion makes it.
pub fn Setup.root_outline(self) -> Text {
  plain_outline(@sizes, @sizes.find_where(task => task.parent is none) else panic("it has a root"))
}

// Its trials come so often that even a small tree changes between one thread and several.
pub fn random_pace(edit rng: random.Rng, max_gap: Int = 8) -> Pace {
  Pace(shortest_gap: 1 + rng.below(max_gap), quota: 1 + rng.below(3), nap: 20ms)
}

// A test's clock ticks in milliseconds, so its naps are longer than real ones.
pub fn test_pace() -> Pace { Pace(shortest_gap: 4, quota: 5, nap: 10ms) }

// A root with this many leaves, which run in the order of their ids.
pub fn star(leaf_count: Size) -> Plan {
  Plan([Task { output: 1 }] + List.filled(leaf_count, Task { parent: 0, output: 1 }))
}

// The same, but the only bytes are each leaf's 10 of scratch.
pub fn scratch_star(leaf_count: Size) -> Plan {
  Plan([Task { output: 0 }] + List.filled(leaf_count, Task { parent: 0, output: 0, scratch: 10 }))
}

pub fn outline(id: Int, inputs: [Text]) -> Text { "{id}({inputs.join(" ")})" }

fn plain_outline(sizes: [Task], id: Int) -> Text {
  outline(id, model.children(sizes, id).map(child => plain_outline(sizes, child)))
}

pub fn slow_after_100(id: Int, _inputs: [Text]) -> Text {
  _ = tasks.sleep(if id > 100 { 1m } else { 1ms })
  "{id}"
}

pub fn take_an_hour(_id: Int, _inputs: [Text]) -> Text {
  _ = tasks.sleep(1h)
  ""
}

pub fn is_near(actual: F64, expected: F64) -> Bool { (actual - expected).abs() < 0.01 }
