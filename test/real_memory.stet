// Checks that a run which is guarded against a panic keeps its process's memory near the ceiling.
import exec
import ../tests/memory { Trial, four_large_tables, one_list }

fn trials() -> List<Trial> {
  [
    Trial { tasks: four_large_tables(), row_bytes: one_list },
    Trial { tasks: four_large_tables(), row_bytes: 1_000_000 },
    Trial { tasks: four_large_tables(), row_bytes: one_list, victim: 3 },
  ]
}

fn check(trial: Trial) {
  ceiling = trial.plan().needed_bytes
  has_outcome = trial.run()
  peak = memory.peak_bytes()
  Console.print("{peak.with_commas()} bytes, under a ceiling of {ceiling.with_commas()}")
  if ceiling > 500_000_000 { panic("the guard needs too high a ceiling") }
  if has_outcome != (trial.victim is none) { panic("there's an outcome unless a task panics") }
  if peak > ceiling + ceiling / 10 { panic("the process went over its ceiling by more than 10%") }
}

fn check_in_new_process(index: Int) {
  limit = exec.EnvVar { name: "STET_MEMORY", value: "600M" }
  options = exec.Start { error: :inherit, settings: [limit] }
  Stdout.write(exec.output("/proc/self/exe {index}", options))
}

fn main() {
  if not memory.can_be_measured() { return }
  if Env.args().first()?.to_int() is some(index) { return check(trials()[index]) }

  for index, trial in trials() {
    for _ in 0..if trial.victim is none { 20 } else { 1 } { check_in_new_process(index) }
  }
}
