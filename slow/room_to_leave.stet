// Measures how far a process goes over its ceiling, and how long it keeps the memory that it frees.
// It fails if the room that README.md says to leave isn't enough.
//
//     stet build slow/room_to_leave.stet -o tmp/room_to_leave && tmp/room_to_leave
import exec
import random
import tasks
import treetasks { Task }
import ../tests/memory { Workload, one_list }

const megabyte = 1_000_000

// A balanced tree. If it's mixed, each output is a random size up to `table_bytes`.
data Sample { count: Size, fan_out: Size, table_bytes: Size, is_mixed: Bool, row_bytes: Size }

fn samples() -> List<Sample> {
  row_sizes: List<Size> = [one_list, megabyte, 66_000, 16_400, 1030]
  equal = row_sizes.map(row_bytes => {
    Sample { count: 15, fan_out: 2, table_bytes: 100 * megabyte, is_mixed: false, row_bytes }
  })

  shapes: List<(Size, Size, Size)> = [(20_000, 2, 1), (2047, 2, 10), (1023, 2, 50), (3000, 50, 20)]
  equal + shapes.map(((count, fan_out, most)) => {
    Sample { count, fan_out, table_bytes: most * megabyte, is_mixed: true, row_bytes: one_list }
  })
}

fn Sample.sizes(self) -> List<Task> {
  var rng = random.new(1)
  List.filled_by(@count, id => Task {
    parent: if id == 0 { none } else { (id - 1) / @fan_out },
    output: if @is_mixed { rng.below(@table_bytes) } else { @table_bytes },
  })
}

fn measure(sample: Sample, threads: Int, is_guarded: Bool) {
  workload = Workload { tasks: sample.sizes(), row_bytes: sample.row_bytes, threads, is_guarded }
  ceiling = workload.work_left().needed_bytes
  if not workload.run() { panic("the run has no outcome") }

  peak = memory.peak_bytes()
  manner = if is_guarded { "guarded" } else { "unguarded" }
  Console.print("  {manner} on {threads}: {peak / megabyte} MB under {ceiling / megabyte}")
  if peak > ceiling + ceiling / 3 + 100 * megabyte { panic("README.md leaves too little room") }
  if threads == 4 and not sample.is_mixed { time_the_return(ceiling / 10) }
}

fn time_the_return(bytes: Int) {
  start = Clock.monotonic()
  tasks.limit_waits(20s, () => {
    while memory.resident_bytes() > bytes and tasks.sleep(10ms) is :woke {}
  })

  time = Clock.monotonic() - start
  Console.print("    {memory.resident_bytes() / megabyte} MB after {time.ms()} ms")
}

fn main() {
  if Env.args().filter_map(word => word.to_int()) is [index, threads, guard] {
    return measure(samples()[index], threads, is_guarded: guard == 1)
  }

  for index, sample in samples() {
    Console.print("{sample}")
    for (threads, guard) in [(1, 0), (4, 0), (16, 0), (4, 1)] {
      Stdout.write(exec.output("/proc/self/exe {index} {threads} {guard}"))
    }
  }
}
