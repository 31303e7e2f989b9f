// Rescores a million tasks a thousand times, and resumes a stopped run on real threads.
import cores
import random
import tasks
import treetasks { Outcome, Plan, Replanner, Run, Task, WorkLeft }
import ../bench/families
import ../tests/digest { digest }
import ../tests/shapes { balanced_tree }

locked port Jobs = Run<Int>

fn check(is_true: Bool, what: Str) {
  if not is_true { panic("expected {what}") }
}

// Runs some work on one thread, and stores each picked table that it makes.
fn score(left: WorkLeft, dna: [Int], picked: Set<Int>, edit store: Map<Int, Int>) -> Outcome<Int> {
  for id in left.stale { _ = store.swap_remove(id) }
  var remade = List<(Int, Int)>()
  with Jobs = Run<Int>.resume(left, left.needed_bytes, 1) {
    treetasks.work(Jobs, load: id => store[id], (id, inputs) => {
      table = digest(dna[id], inputs)
      if picked.has(id) { remade.push((id, table)) }
      table
    })

    for (id, table) in remade { store[id] = table }
    Jobs.take_outcome()
  }
}

fn check_a_search() {
  task_count = 1_048_575
  plan = Plan(balanced_tree(task_count))

  picks = treetasks.pick(plan, 80_000)
  check(
    plan.needed_bytes == 168 and picks.ids.size == 8322 and picks.bytes == 66_576,
    "8,322 picks",
  )

  (replanner, picked) = (Replanner(plan), Set.of(picks.ids))
  var dna = List.filled_by(task_count, id => id), store = Map<Int, Int>()
  _ = score(replanner.work_left([], []), dna, picked, edit store)

  dna[777_777] += 1
  left = replanner.work_left(store.keys(), [777_777])
  check(left.stale == [1, 188, 12_151] and left.needed_bytes == 64, "3 stale tables and 64 bytes")
  report = score(left, dna, picked, edit store).report
  counts = (report.calculated_tasks(), report.loaded_tasks, report.skipped_tasks)
  check(counts == (254, 127, 1_048_194), "254 calculated and 127 loaded")

  var rng = random.new(1), root = 0
  start = Clock.monotonic()
  for _ in 0..1000 {
    leaf = task_count / 2 + rng.below(task_count / 2 + 1)
    dna[leaf] += 1
    root = score(replanner.work_left(store.keys(), [leaf]), dna, picked, edit store).table
  }

  elapsed = Clock.monotonic() - start
  Console.print("1,000 rescorings: {elapsed.ms()} ms")
  check(elapsed < 10s, "rescorings that don't visit the whole tree")
  check(
    root == score(replanner.work_left([], []), dna, picked, edit store).table,
    "a full run's root",
  )
}

data Broken { id: Int }

locked port Lab = Records

// The program's disk, and its record of the latest run.
port type Records { picked: Set<Int>, tables: Map<Int, Int> = Map(), calculated: List<Int> = [] }

// Returns how many calculations have begun.
pub fn Records.begin(edit self, id: Int) -> Int {
  @calculated.push(id)
  @calculated.size
}

pub fn Records.store_if_picked(edit self, id: Int, table: Int) {
  if @picked.has(id) { @tables[id] = table }
}

pub fn Records.load(self, id: Int) -> Int { @tables[id] }

pub fn Records.stored(self) -> List<Int> { @tables.keys() }

pub fn Records.take_calculated(edit self) -> List<Int> { replace(edit @calculated, []) }

type Fault = nth_calculation(Int) | load_of(Int)

fn calculate(id: Int, inputs: [Int], fault: Fault?) -> Int {
  nth = Lab.begin(id)
  if fault == Fault.nth_calculation(nth) { fail Broken { id } }
  if id % 8 == 0 { _ = tasks.sleep(1ms) }  // Tiny tasks would be left to one thread.
  table = digest(id, inputs)
  Lab.store_if_picked(id, table)
  table
}

fn load(id: Int, fault: Fault?) -> Int {
  if fault == Fault.load_of(id) { fail Broken { id } }
  Lab.load(id)
}

// Returns the root's table, or none if there's no outcome. A thread catches its own failure, so
// only the package can stop the others.
fn run_on_four(left: WorkLeft, ceiling: Int, fault: Fault? = none) -> Int? {
  with Jobs = Run<Int>.resume(left, ceiling, 4) {
    cores.each(4, _ => {
      treetasks.work(
        Jobs,
        (id, inputs) => calculate(id, inputs, fault),
        load: id => load(id, fault),
      ) catch Broken(_) {}
    })

    outcome = Jobs.take_outcome() catch treetasks.NoOutcome(_) { return none }
    check(outcome.report.peak_booked_bytes <= ceiling, "bookings under the ceiling")
    outcome.table
  }
}

fn is_at_or_below(sizes: [Task], id: Int, tops: [Int]) -> Bool {
  var above = id
  while not tops.has(above) { above = sizes[above].parent else return false }
  true
}

fn check_resuming(does_a_load_fail: Bool) {
  var rng = random.new(1)
  sizes = families.family_tree(:bushy, 1000, edit rng).map(task => Task { ..task, output: 8000 })
  plan = Plan(sizes)
  (replanner, ceiling) = (Replanner(plan), plan.needed_bytes)
  whole = replanner.work_left([], [])
  expected = with Lab = Records { picked: Set() } { run_on_four(whole, ceiling) }
  check(expected is not none, "a full run to finish")

  with Lab = Records { picked: Set.of(treetasks.pick(plan, 100 * 8000).ids) } {
    check(run_on_four(whole, ceiling, :nth_calculation(1800)) is none, "no outcome")
    var stored = Lab.stored()
    if does_a_load_fail {
      left = replanner.work_left(stored, [])
      broken = left.order().first_where(id => left.is_load(id)) else panic("nothing is loaded")
      check(run_on_four(left, ceiling, :load_of(broken)) is none, "no outcome")
      stored = Lab.stored().filter(id => id != broken)
    }

    _ = Lab.take_calculated()
    check(run_on_four(replanner.work_left(stored, []), ceiling) == expected, "a full run's root")
    check(
      not Lab.take_calculated().any(id => is_at_or_below(sizes, id, stored)),
      "no work done twice",
    )
  }
}

fn main() {
  check_a_search()
  check_resuming(does_a_load_fail: false)
  check_resuming(does_a_load_fail: true)
}
