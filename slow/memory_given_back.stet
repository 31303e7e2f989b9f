// Measures how long a process keeps its memory after a busy run's ceiling is cut from 410 to 110
// MB.
//
//     stet build slow/memory_given_back.stet -o tmp/memory_given_back && tmp/memory_given_back
import cores
import tasks
import treetasks { CeilingTooLow, Plan, Run, Task }
import ../tests/memory { one_list }

const megabyte = 1_000_000

locked port Jobs = Run<Int>

data Measured {}

// Holds 100 MB for 100 ms, while it waits or computes.
fn use_scratch(row_bytes: Size, does_wait: Bool) -> Int {
  scratch = memory.filled_rows(100 * megabyte, row_bytes)
  end = Clock.monotonic() + 100ms
  if does_wait { _ = tasks.sleep(100ms) }
  while Clock.monotonic() < end {}
  scratch.sum(row => Int(row[0]))
}

fn cut_and_watch() {
  _ = tasks.sleep(1s)
  Jobs.set_target(110 * megabyte)
  while tasks.sleep(1ms) is :woke {
    Jobs.set_ceiling(110 * megabyte) catch CeilingTooLow(_) { continue }
    break
  }

  start = Clock.monotonic()
  tasks.limit_waits(30s, () => {
    while memory.resident_bytes() > 150 * megabyte and tasks.sleep(10ms) is :woke {}
  })

  time = Clock.monotonic() - start
  Console.print("  {memory.resident_bytes() / megabyte} MB after {time.ms()} ms")
  fail Measured {}
}

fn main() {
  leaves = List.filled(2000, Task { parent: 0, output: 8, scratch: 100 * megabyte })
  plan = Plan([Task { output: 8 }] + leaves)
  for row_bytes in [one_list, megabyte] {
    for does_wait in [true, false] {
      Console.print(
        "rows of {row_bytes} bytes, in tasks that {if does_wait { "wait" } else { "compute" }}"
      )
      with Jobs = Run<Int>.new(plan, 410 * megabyte, 4) {
        cores.each(5, thread => {
          if thread == 4 { return cut_and_watch() }
          treetasks.work(Jobs, (_, _) => use_scratch(row_bytes, does_wait))
        }) catch Measured(_) {}
      }
    }
  }
}
