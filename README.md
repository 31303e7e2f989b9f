# treetasks

A Stet package that runs a huge tree of dependent calculations on several threads, under a ceiling
on memory. Each task makes a table from its children's tables. You say how large each table is, and
how much scratch its task needs.

The package finds the depth-first order that needs the least memory. It books memory in that order,
and a task runs early only if it and every task before it is booked. A finished task passes its
booking to the ancestors that will need it, so no branch is ever stranded. Any ceiling of at least
`plan.needed_bytes` finishes, and a smaller one fails beforehand with `CeilingTooLow`.

## Using it
Add it to your program with `stet add DIR bio/treetasks`, where DIR is this folder. To let `run`
use threads, write `may use AgendaSlots`, indented, below the package's entry in your package.stet.

```stet
import bio/treetasks { Plan, Task }

// A task's id is its index. Its children's tables come in ascending order of their ids.
fn compute(id: Int, children: [List<Int>]) -> List<Int> {
  List.filled_by(1000, row => id + children.sum(table => table[row]))
}

fn main() {
  plan = Plan([
    Task { output: 8000 },
    Task { parent: 0, output: 8000, scratch: 20_000 },
    Task { parent: 0, output: 8000, scratch: 20_000 },
  ])
  outcome = treetasks.run(plan, ceiling: 40_000, threads: 2, compute)
  Console.print("the root's first row is {outcome.table[0]}\n{outcome.report}")
}
```
```text
the root's first row is 3
tasks    3 finished, up to 1 at once
ceiling  40,000 bytes, where one thread needs 36,000
peak     36,000 booked, 36,000 in use
threads  2, with 1.00 busy on average and 0.33 idle for lack of memory
```
The averages are over tasks, and not over time. If `compute` is a closure, write its parameters'
types. demo/main.stet scores a family tree of 1,000 species under several ceilings:

    stet build demo/main.stet -o tmp/demo && tmp/demo

`compute` may fail, but can't use files or other ports. For tasks that do, or with threads of your
own, drive a `Scheduler`. tests/own_threads.tests shares one among cores.

```stet
var scheduler = treetasks.Scheduler(plan, ceiling: 60_000, threads: 2), running = List<Int>()
loop {
  match scheduler.next() {
    :start(id) => running.push(id)  // Begin computing its table.
    :wait(_) => {
      id = running.pop() else panic("it waits only for a running task")  // Wait for any to end.
      scheduler.finish(id, child => Console.print("free the table of task {child}"))
    }
    :done => break
  }
}

Console.print("{scheduler.report}")
```

The ceiling covers the sizes that you declare, and nothing measures what a task really allocates.
It leaves out the package's own records, which take roughly 100 bytes for each task.

## Speed
These are for a million tasks in seven shapes, from a path to a star (test/million_tasks.stet).

| Work | Time |
|-|-|
| Planning | 0.03 to 0.25 s |
| Scheduling every task, for up to 64 threads | 0.03 to 0.3 s |
| The same with every leaf running at once, and finishing at random | up to 1.2 s |

## What's proved
- A scheduler's booked bytes never exceed the ceiling that it was given.
- A scheduler refuses a ceiling exactly when it's below `plan.needed_bytes`, and names that amount.
  `run` refuses such a ceiling in the same way.
- A `finish` that's refused leaves the scheduler as it was.

## What's only tested
These are tested on generated trees and orders of events, against a slow model in tests/.
- `needed_bytes` is the order's real peak, and no depth-first order needs less.
- The bookings cover every table and all scratch that's in use.
- Every accepted ceiling finishes, and each task runs once, after its children.
- Each table but the root's is released exactly once, when its parent finishes.
- The report's peaks in bytes are right.

The rest of the report, the refusal of lists that aren't trees, and `run` on real threads are tested
by examples. Indexes and sums are checked at run time, and nothing proves that those never panic.
