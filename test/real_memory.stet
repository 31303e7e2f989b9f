// Checks that a run which is guarded against a panic keeps its process's memory near the ceiling.
import exec
import random
import treetasks { Task }
import ../tests/memory { Workload, four_large_tables, one_list }

// These are each run 20 more times, in a process that's limited to 600 MB.
fn examples() -> List<Workload> {
  [
    Workload { tasks: four_large_tables(), row_bytes: one_list },
    Workload { tasks: four_large_tables(), row_bytes: 1_000_000 },
    Workload { tasks: four_large_tables(), row_bytes: one_list, victim: 3 },
  ]
}

// No tree needs as many as ten tables, so one copy that isn't booked is over 10% of the ceiling.
fn drawn_workload(seed: Int) -> Workload {
  var rng = random.new(seed)
  count = 1 + rng.below(7)
  Workload {
    tasks: List.filled_by(count, id => Task {
      parent: if id == 0 { none } else { rng.below(id) },
      output: if id > 0 and rng.below(4) == 0 { 8 } else { 100_000_000 },
    }),
    row_bytes: [one_list, 25_000_000, 1_000_000, 100_000][rng.below(4)],
    threads: 1 + rng.below(6),
    stored: List.filled_by(rng.below(2) * rng.below(count + 1), _ => rng.below(count)),
    victim: if rng.below(5) == 0 { rng.below(count) } else { none },
  }
}

fn workloads() -> List<Workload> { List.filled_by(40, drawn_workload) + examples() }

fn check(workload: Workload) {
  left = workload.work_left()
  ceiling = left.needed_bytes
  does_panic = workload.victim is some(id) and left.order().has(id)
  has_outcome = workload.run()
  peak = memory.peak_bytes()
  Console.print("{peak.with_commas()} bytes, under a ceiling of {ceiling.with_commas()}")
  if has_outcome == does_panic { panic("there's an outcome unless a task panics") }

  // Stet's allocator wastes more on short rows.
  room = if workload.row_bytes < 1_000_000 { ceiling / 5 } else { ceiling / 10 }
  if peak > ceiling + room { panic("the process went too far over its ceiling") }
}

fn check_in_new_process(index: Int, settings: [exec.EnvVar]) {
  Stdout.write(exec.output("/proc/self/exe {index}", exec.Start { error: :inherit, settings }))
}

fn main() {
  if not memory.can_be_measured() { return }
  if Env.args().first()?.to_int() is some(index) { return check(workloads()[index]) }

  limit = exec.EnvVar { name: "STET_MEMORY", value: "600M" }
  for index, workload in workloads() {
    check_in_new_process(index, [])
    if not examples().has(workload) { continue }
    if workload.work_left().needed_bytes > 500_000_000 {
      panic("the guard needs too high a ceiling")
    }

    for _ in 0..20 { check_in_new_process(index, [limit]) }
  }
}
