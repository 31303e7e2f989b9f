// Times the package on family trees of 500,000 species. Each is planned, and then run to the end
// under three ceilings, both on real threads and by a caller that drives a scheduler. Each of those
// is done with and without a clock.
//
//     stet build bench/main.stet -o tmp/bench && tmp/bench [ROUNDS [SPECIES [EFFORT]]]
//
// EFFORT makes each task of a run take longer. The digest goes to standard output, and should be
// the same for every build. The times go to standard error.
import cores
import random
import treetasks { Plan, Run, Scheduler, Task, TimedScheduler }
import ./families { Shape }

type Table = List<Int>

locked port Jobs = Run<Table>

fn mix(digest: Int, number: Int) -> Int { digest *% 1_000_003 +% number }

fn compute(id: Int, children: [Table], effort: Int) -> Table {
  var table = List.filled_by(8, row => id + row)
  for child in children {
    for row in 0..8 { table[row] = mix(table[row], child[row]) }
  }

  for _ in 0..effort { table[0] = mix(table[0], table[0] >> 7) }
  table
}

fn run(
  plan: Plan,
  ceiling: Int,
  threads: Int,
  effort: Int,
  clock: concurrent nonblocking fn() -> MonotonicTime?,
) -> Int {
  with Jobs = Run<Table>.new(plan, ceiling, threads) {
    cores.each(
      threads,
      _ => treetasks.work(Jobs, (id, children) => compute(id, children, effort), clock),
    )
    Jobs.take_outcome().table[0]
  }
}

// Keeps up to 64 tasks running, and finishes them at random. Returns a digest of all that happened.
fn drive(plan: Plan, ceiling: Int, edit rng: random.Rng) -> Int {
  var scheduler = Scheduler(plan, ceiling, 64), running = List<Int>(), digest = 0
  loop {
    while scheduler.next() is :start(id) { running.push(id) }
    if running.is_empty() { break }
    id = running.swap_remove(rng.below(running.size))
    scheduler.finish(id, child => { digest = mix(digest, child) })
    digest = mix(digest, scheduler.booked_bytes())
  }

  for byte in "{scheduler.report}".bytes { digest = mix(digest, byte) }
  digest
}

// Does the same, and reads the clock once for each finish.
fn drive_with_clock(plan: Plan, ceiling: Int, edit rng: random.Rng) -> Int {
  var scheduler = TimedScheduler(plan, ceiling, 64), running = List<Int>(), digest = 0
  var now = Clock.monotonic()
  loop {
    while scheduler.next(now) is :start(id) { running.push(id) }
    if running.is_empty() { return digest }
    id = running.swap_remove(rng.below(running.size))
    now = Clock.monotonic()
    scheduler.finish(id, now, child => { digest = mix(digest, child) })
    digest = mix(digest, scheduler.booked_bytes())
  }
}

fn timed<T, E>(edit times: Map<Text, Duration>, part: Str, f: fn() -> T fails E) -> T fails E {
  start = Clock.monotonic()
  result = f()
  times.get_or_insert(part, 0s) += Clock.monotonic() - start
  result
}

fn time_tree(tasks: [Task], effort: Int, edit times: Map<Text, Duration>) -> Int {
  plan = timed(edit times, "plan", () => Plan(tasks))
  var digest = plan.needed_bytes, rng = random.new(2)
  for factor in [1, 2, 10] {
    ceiling = factor * plan.needed_bytes
    for threads in [1, 4, 16] {
      root = timed(edit times, "run on {threads}", () => {
        run(plan, ceiling, threads, effort, treetasks.no_clock)
      })

      clocked_root = timed(edit times, "clocked run on {threads}", () => {
        run(plan, ceiling, threads, effort, Clock.monotonic)
      })

      if clocked_root != root { panic("the clock changed the root's table") }
      digest = mix(digest, root)
    }

    digest = mix(digest, timed(edit times, "drive {factor}x", () => drive(plan, ceiling, edit rng)))
    digest = mix(digest, timed(edit times, "clocked drive {factor}x", () => {
      drive_with_clock(plan, ceiling, edit rng)
    }))
  }

  digest
}

fn milliseconds(time: Duration) -> Text { (time.float_seconds() * 1000.0).to_fixed(2) }

fn number_argument(at: Int, usual: Int) -> Int {
  arguments = Env.args()
  argument = arguments.get(at) else return usual
  argument.to_int() else panic("the arguments are numbers")
}

fn main() {
  rounds = number_argument(0, 3)
  species = number_argument(1, 500_000)
  effort = number_argument(2, 0)
  var rng = random.new(1), digest = 0
  for shape in Shape.all {
    var times = Map<Text, Duration>()
    for _ in 0..rounds {
      tasks = families.family_tree(shape, species, edit rng)
      digest = mix(digest, time_tree(tasks, effort, edit times))
    }

    parts = times.map((part, time) => "{part}: {milliseconds(time / rounds)}")
    Log.line("{shape}, in ms for each tree: {parts.join(", ")}")
  }

  Console.print("digest {digest}")
}
