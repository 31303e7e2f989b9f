# treetasks

A Stet package that runs a huge tree of dependent calculations on several threads, under a ceiling
on memory. Each task makes a table from its children's tables. You say how large each table is, and
how much scratch its task needs.

The package finds the depth-first order that needs the least memory. It books memory in that order,
and a task runs early only if it and every task before it is booked. A finished task passes its
booking to the ancestors that will need it, so no branch is ever stranded. Any ceiling of at least
`plan.needed_bytes` finishes, and a smaller one fails beforehand with `CeilingTooLow`.

## Using it
Add it to your program with `stet add DIR bio/treetasks`, where DIR is this folder. So that its
workers can wait, write `may use tasks`, indented, below the package's entry in your package.stet.

```stet
import cores
import bio/treetasks { Plan, Run, Task }

// The threads share a run through this port. Here a table is a List<Int>.
locked port Jobs = Run<List<Int>>

// A task's id is its index. Its children's tables come in ascending order of their ids.
fn compute(id: Int, children: [List<Int>]) -> List<Int> {
  List.filled_by(1000, row => id + children.sum(table => table[row]))
}

fn main() {
  plan = Plan([
    Task { output: 8000 },
    Task { parent: 0, output: 8000, scratch: 20_000 },
    Task { parent: 0, output: 8000, scratch: 20_000 },
  ])

  outcome = with Jobs = Run<List<Int>>.new(plan, ceiling: 40_000, threads: 2) {
    cores.each(2, _ => treetasks.work(Jobs, compute))
    Jobs.take_outcome()
  }

  Console.print("the root's first row is {outcome.table[0]}\n{outcome.report}")
}
```
`compute` may read files, wait or fail, and its failure ends the run.

demo/main.stet scores a family tree of 1,000 species under several ceilings. Build and run it with
`stet build demo/main.stet -o tmp/demo && tmp/demo`. Under the smallest, its report is like this:
```text
tasks    1,999 finished, up to 4 at once
ceiling  25,600,000 bytes, where one thread needs 25,600,000
peak     25,600,000 booked, 25,600,000 in use
threads  4, with 1.62 busy on average and 2.36 idle for lack of memory
```
The averages are over tasks, and not over time.

To keep the tables yourself, as on a GPU or in other processes, drive a `Scheduler`.
```stet
var scheduler = treetasks.Scheduler(plan, ceiling: 60_000, threads: 2), running = List<Int>()
loop {
  match scheduler.next() {
    :start(id) => running.push(id)  // Begin computing its table.
    :wait(_) => {
      id = running.pop() else panic("it waits only for a running task")  // Wait for any to end.
      scheduler.finish(id, child => Console.print("free the table of task {child}"))
    }
    :done => break
  }
}

Console.print("{scheduler.report}")
```

The ceiling covers the sizes that you declare, and nothing measures what a task really allocates.
It leaves out the package's own records, which take roughly 100 bytes for each task.

## Speed
These are for a million tasks in seven shapes, from a path to a star (test/million_tasks.stet).

| Work | Time |
|-|-|
| Planning | 0.03 to 0.25 s |
| Scheduling every task, for up to 64 threads | 0.03 to 0.3 s |
| The same with every leaf running at once, and finishing at random | up to 1.2 s |

## What's proved
- A scheduler's booked bytes never exceed the ceiling that it was given.
- A run or a scheduler refuses a ceiling exactly when it's below `plan.needed_bytes`, and names that
  amount.
- A `finish` that's refused leaves the scheduler as it was.

The proofs about `Run` and `finish` are checked for the types and closures that this project uses.

## What's only tested
These are tested on generated trees and orders of events, against a slow model in tests/.
- `needed_bytes` is the order's real peak, and no depth-first order needs less.
- The bookings cover every table and all scratch that's in use.
- Every accepted ceiling finishes, and each task runs once, after its children.
- Each table but the root's is released exactly once, when its parent finishes.
- A run computes what plain recursion does, under its ceiling, however its threads interleave.
- The report's peaks in bytes are right.

The rest of the report, the refusal of lists that aren't trees, failures, cancels and real threads
are tested by examples. Indexes and sums are checked at run time, and aren't proved never to panic.
