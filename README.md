# treetasks

A Stet package that runs a huge tree of dependent calculations on several threads, under a ceiling
on memory. Each task makes a table from its children's tables. You say how large each table is, and
how much scratch its task needs.

The package finds the depth-first order that needs the least memory. It books memory in that order,
and a task runs early only if it and every task before it is booked. A finished task passes its
booking to the ancestors that will need it, so no branch is ever stranded. Any ceiling of at least
`plan.needed_bytes` finishes, and a smaller one fails beforehand with `CeilingTooLow`.

## Using it
Add it to your program with `stet add DIR bio/treetasks`, where DIR is this folder. So that its
workers can wait, write `may use tasks`, indented, below the package's entry in your package.stet.

```stet
import cores
import bio/treetasks { Plan, Run, Task }

// The threads share a run through this port. Here a table is a List<Int>.
locked port Jobs = Run<List<Int>>

// A task's id is its index. Its children's tables come in ascending order of their ids.
fn compute(id: Int, children: [List<Int>]) -> List<Int> {
  List.filled_by(1000, row => id + children.sum(table => table[row]))
}

fn main() {
  plan = Plan([
    Task { output: 8000 },
    Task { parent: 0, output: 8000, scratch: 20_000 },
    Task { parent: 0, output: 8000, scratch: 20_000 },
  ])

  outcome = with Jobs = Run<List<Int>>.new(plan, ceiling: 40_000, threads: 2) {
    cores.each(2, _ => treetasks.work(Jobs, compute, Clock.monotonic))
    Jobs.take_outcome()
  }

  Console.print("the root's first row is {outcome.table[0]}\n{outcome.report}")
}
```
`compute` may read files, wait or fail, and its failure ends the run. Its panic ends your program,
unless you [guard against that](#surviving-a-panic). A limit that stops a thread inside `work` ends
the run too.

Once a thread is stopped, each of the others starts at most one more task. The exception is a run
with `threads: 1`, if you call `work` a second time long after the first, and that spare call is
stopped at once. A hundredth as many tasks as have already run may then start, but not the root.

Give each call of `work` a thread of its own. If two share one, a long computation in the first can
keep the second from starting a task or waking others, so ready tasks wait while threads are idle.

demo/main.stet scores a family tree of 1,000 species under several ceilings, and then rescores it
after a correction. Build and run it with `stet build demo/main.stet -o tmp/demo && tmp/demo`. Under
the smallest ceiling, its report is like this:
```text
tasks    1,999 finished, up to 4 at once
ceiling  25,600,000 bytes, where one thread needs 25,600,000
peak     25,600,000 booked, 25,600,000 in use
threads  4, with 1.49 busy on average and 2.45 idle for lack of memory
time     1.292339s elapsed, and the averages are over time
```
The time is from the first task's start to the root's finish, and is in `report.timing`. A thread is
busy while it runs a task. While the earliest ready task can't be booked, the lesser of the free
threads and the ready tasks are idle for lack of memory. A run's figures may be off by its own
overhead, and by the naps in which it tries one thread alone.

The clock is your program's, so the package needs no grant for it. Unless every call of `work` gets
one, the averages are over tasks, and the text says so. A slow task then counts no more than a quick
one, so the report can miss nearly all that memory cost.

While its tasks take less than about 2 µs *on average*, a run leaves them to one thread, and its
report then shows about one thread busy. The others join in again once 0.2 ms or so goes by with a
longer average. One task of a millisecond is enough for that, but one of 10 µs isn't.

That's quicker if the tasks are all tiny, and can be slower if they're mixed. In a balanced tree of
200,000 tasks, say that every eleventh takes 12 µs and the rest next to nothing. A run on 4 threads
then keeps one busy and takes 220 ms, which is over twice as long as sharing them would. If those
tasks take 20 µs, they're shared, and the run takes 130 ms.

To keep the tables yourself, as on a GPU or in other processes, drive a scheduler.
```stet
var scheduler = treetasks.TimedScheduler(plan, ceiling: 60_000, threads: 2), running = List<Int>()
loop {
  match scheduler.next(Clock.monotonic()) {
    :start(id) => running.push(id)  // Begin computing its table.
    :wait(_) => {
      id = running.pop() else panic("it waits only for a running task")  // Wait for any to end.
      scheduler.finish(id, Clock.monotonic(), child => Console.print("free task {child}'s table"))
    }
    :done => break
  }
}

Console.print("{scheduler.report()}")
```
Its figures are exact if, after each finish, you ask for tasks at the time of that finish until
you're told to wait. A report that's read midway covers up to the latest start or finish. A time can
be made up, as in `MonotonicTime.distant_past() + 5s`, and counts to the microsecond. One that's
earlier than the latest so far counts as that one. If no time has elapsed, both averages are 0.

A plain `Scheduler` makes the same decisions without the time. Its calls are `next()` and
`finish(id, release)`, and its `report` is a field, whose averages are over tasks.

## Leaving room
The ceiling covers the sizes that you declare, and nothing measures what a task really allocates.
It leaves out the package's own records. A plan takes 24 bytes for each task, or 32 if any size is
4 GiB or more. A run adds roughly 100 for each task that's booked and unfinished, and a little for
each table that it holds.

Stet's allocator also rounds sizes up, and keeps freed memory to use again. So even if your sizes
are exact, **leave 100 MB plus a third of the ceiling** above it, or measure your own tree. That
covered these peaks, from slow/room_to_leave.stet on Linux, though it isn't a guarantee.

| Tables | Ceiling | 1 thread | 4 threads | 16 threads |
|-|-|-|-|-|
| Mixed sizes, up to 1 MB | 6 MB | 18 MB | 39 MB | 55 MB |
| Mixed sizes, up to 10 MB | 50 MB | 76 MB | 100 MB | 109 MB |
| Mixed sizes, up to 50 MB | 235 MB | 295 MB | 349 MB | 364 MB |
| Mixed sizes, up to 20 MB, with 50 children each | 929 MB | 1,046 MB | 1,070 MB | 1,123 MB |
| All 100 MB, as one list or in rows of 1 MB | 500 MB | 504 MB | 504 MB | 506 MB |
| All 100 MB, in rows of 66,000 bytes | 500 MB | 536 MB | 538 MB | 543 MB |
| All 100 MB, in rows of 1,030 bytes | 500 MB | 650 MB | 653 MB | 655 MB |

The same room covered those trees with their calculations isolated. That wastes more on some short
rows, and those of 66,000 bytes took 723 MB under 600. Rows of under 1 KB can need more room than
this, since each list has a cost of its own. Rows of 24 bytes took over twice their size.

**Another job may have to wait for memory that's been freed.** After a busy run's ceiling was cut
from 410 to 110 MB, lists of 100 MB left the process at once, but rows of 1 MB stayed for 5 s
(slow/memory_given_back.stet), and have been seen to stay for up to 8. They can stay for a few
seconds after a run ends, too. So watch the process's resident size before you start that job.

Keep a table's bytes on the heap, in a `List` or a `Box`. What's stored inline, as an array is,
gets moved between a run's lists, and the room that it leaves isn't given back. A root with 4,100
children of type `[u8; 65536]` takes twice its ceiling on 4 threads. Boxed, they take what Lists do.

## Surviving a panic
Put `tasks.isolated` around each calculation. Stet copies the table as it comes out, and that can't
be avoided, so **add each task's output to its scratch.**

```stet
plan = Plan(sizes.map(task => Task { ..task, scratch: task.scratch + task.output }))

with Jobs = Run<List<Int>>.new(plan, plan.needed_bytes, threads: 4) {
  cores.each(4, _ => {
    treetasks.work(Jobs, (id, children) => {
      tasks.isolated(() => compute(id, children))
    }) catch tasks.StopReport(_) {}
  })

  outcome = Jobs.take_outcome() catch _ { return Log.line("a calculation panicked") }
  Console.print("{outcome.report}")
}
```
After a panic, every thread returns, there's no outcome, and your program goes on. A root with four
children of 100 MB then needs a ceiling of 500 MB, and its process peaks within 2% of that, whether
a table is one list or 100 rows. Beyond the copy, isolating costs about 0.15 µs a task.

In a resumed run, isolate `load` in the same way, and plan with
`Replanner(plan, are_loads_isolated: true)`, so that each load keeps the scratch that you added.

`tasks.isolated` around all of `work` survives a panic too, but **it can take twice the ceiling.**
Each table is then copied into the run and out again, and nothing books those copies. Those four
tables take 802 MB under a ceiling of 400 MB, and a run that does little but fill tables takes up to
five times as long. Keep it for a limit on a thread's whole work, or for tables of a `unique` type,
which `tasks.isolated` can't return, and leave room for that second copy of everything.

## Changing the ceiling
Call `set_ceiling` to raise or lower the ceiling while the work is under way, resumed or not. A run
takes it from any thread inside its `with`, or from a calculation. Both schedulers have it too.

```stet
fn share_memory(bytes: Int) {
  Jobs.set_ceiling(bytes) catch treetasks.CeilingTooLow(refusal) {
    Log.line("the ceiling can't go below {refusal.needed_bytes} bytes for now")
  }
}
```
The new ceiling is in force when the call returns, and the call never waits for a task. Nothing is
interrupted or dropped, and the order stays the same. If a waiting task now fits, a run wakes a
thread for it, and a scheduler hands it out when you next ask. You don't supply the time, so threads
that lacked memory count as that until a task is next asked for or finished.

A ceiling is refused if it's below the whole order's need, **or below the bytes that are booked at
that moment**, since those never exceed the ceiling. The refusal names the greater of the two, and
changes nothing. A busy run books again at each finish, so to be sure of a cut, set a target first.

The report gives the `ceiling` in force and the `highest_ceiling()`, and its peaks and averages
cover the whole run. Its text shows the highest only if they differ:
```text
ceiling  250 bytes (400 at its highest), where one thread needs 130
```

### Giving memory back
Call `set_target` wherever you could call `set_ceiling`, and then ask for a ceiling of that amount
until it's accepted. That's at the latest once the tasks that were booked when you set the target
have finished.

```stet
fn give_memory_back(bytes: Int) {
  Jobs.set_target(bytes)
  loop {
    return Jobs.set_ceiling(bytes) catch refusal {
      if tasks.sleep(1ms) is :woke { continue }
      fail refusal
    }
  }
}
```
Run that loop on a thread that isn't working, since a calculation could be waiting for itself. Don't
set the amount that a refusal names, since that would end the target. The process may also take
[a few seconds more](#leaving-room) to return the memory.
- While a target stands, a further task is booked only if the booked bytes would then fit both it
  and the ceiling. Tasks that are already booked still run. A thread that's held back is idle for
  lack of memory.
- It stands until you set another, or any ceiling is accepted. It changes neither the ceiling in
  force nor the report's ceilings, and the call never waits for a task.
- It's refused only if it's below the order's need, with a `TargetTooLow` that has the `target` and
  the `needed_bytes`. A refusal changes nothing.

## Reusing stored tables
If your program stores some tables, it can resume a stopped run, or rescore after a change, without
calculating the whole tree again. What's stored doesn't count against the ceiling.

```stet
import cores
import io
import json
import bio/treetasks { Plan, Replanner, Run, Task, WorkLeft }

locked port Jobs = Run<Int>

// Here a table is one number, which adds up the data in its branch.
fn compute(id: Int, children: [Int], data: [Int], picked: Set<Int>) -> Int {
  table = data[id] + children.sum()
  if picked.has(id) { io.save("tables/{id}", json.encode(table)) }
  table
}

fn load(id: Int) -> Int { json.decode<Int>(io.read("tables/{id}")) }

fn stored_ids() -> List<Int> { io.list_names("tables").filter_map(name => name.to_int()) }

fn score(left: WorkLeft, data: [Int], picked: Set<Int>) {
  for id in left.stale { io.remove("tables/{id}") }
  outcome = with Jobs = Run<Int>.resume(left, ceiling: 100, threads: 2) {
    cores.each(2, _ => {
      treetasks.work(Jobs, (id, children) => compute(id, children, data, picked), load: load)
    })

    Jobs.take_outcome()
  }

  Console.print("the root is {outcome.table}\n{outcome.report}")
}

fn main() {
  plan = Plan([Task { output: 8 }] + [0, 0, 1, 1, 2, 2].map(parent => Task { parent, output: 8 }))
  picked = Set.of(treetasks.pick(plan, budget: 24).ids)  // These are tasks 0, 1 and 2.
  replanner = Replanner(plan)  // Make this once, and keep it.
  io.make_folders("tables")

  var data = [0, 0, 0, 10, 20, 30, 40]
  score(replanner.work_left(stored: [], changed: []), data, picked)

  data[4] = 25
  score(replanner.work_left(stored_ids(), changed: [4]), data, picked)
}
```
The second report ends with this line, which is there only if there's something to load. Its figures
are `calculated_tasks()`, `loaded_tasks` and `skipped_tasks`. Elsewhere, a load counts as a task.
```text
reuse    4 calculated, 1 loaded and 2 skipped
```

`pick` gives the `ids` of the tasks to store, in ascending order, and the `bytes` of their outputs.
A task's *cost* is 1, plus 1 for each picked child, plus the cost of each other child. It's picked
if that's at least the *spacing*, which is the smallest power of two whose picks fit your budget.
In a flat tree, that may pick only the root, as it does for a root over 1,000 leaves unless the
budget holds every table. You may store other tables too, and they're reused in the same way.

`work_left` takes the tasks whose tables you have, picked or not, and those whose own data has
changed since. To resume a stopped run, give it no changes. An id that isn't in the tree fails with
`UnknownTask`.
- A stored table is *stale* if its task, or any below it, has changed. Delete those in `left.stale`
  before you run, since a later call that isn't told of the change would load them.
- Any other stored table is *loaded*, unless an ancestor's is. The tasks below it are *skipped*.
- A load is scheduled as a leaf with no scratch. If one fails, leave its id out and resume again.
  With `Replanner(plan, are_loads_isolated: true)`, it keeps its scratch, up to its output's size.
- `left.order()`, `left.is_load(id)` and `left.needed_bytes` describe the work, by your own ids. It
  never needs more bytes than the whole tree does.

`Scheduler.resume` and `TimedScheduler.resume` take the same work. Ask them by `next_action`, which
says `:calculate(id)` or `:load(id)` where `next` says `:start(id)`, and `finish` either kind.

A load never reaches your calculation. If there's something to load, `next` panics, and so does a
`work` that comes to a load without having been given `load`.

## Speed
These are for a family tree of 500,000 species, which has 999,999 tasks, under ceilings of 1 to 10
times its need (bench/main.stet, on four cores). A run's time includes making a small table in each
task. The whole process peaks at about 60 MB.

| Work | Bushy tree | Ladder |
|-|-|-|
| Planning | 27 ms | 19 ms |
| A run on 1 thread | 28 ms | 20 ms |
| A run on 4 or 16 threads | 43 ms | 39 ms |
| Driving a scheduler, with up to 64 tasks finishing at random | 50 to 70 ms | 42 to 48 ms |

Supplying the time is cheap. These are medians for the bushy tree. They were measured apart from the
table above, so compare them only with each other.

| Work | Without the time | With `Clock.monotonic` |
|-|-|-|
| A run on 1 thread | 45 ms | 45 ms |
| A run on 4 or 16 threads | 73 to 76 ms | 73 to 75 ms |
| Driving a scheduler, and reading the clock at each finish | 70 to 92 ms | 110 to 130 ms |

So it costs a scheduler about 40 ns a task. A run reads the clock for each task that's shared among
its threads, but not for the tiny ones that a thread does alone.

Changing the ceiling is cheap too. Driving a scheduler and raising it after every finish takes 45 to
60 ms, and a run whose tasks each change it takes 60 to 90 ms (test/changing_ceilings.stet). Setting
a target costs the same.

Planning is slower unless the parents all come before their children in the list, or all after. It
takes up to six times as long for most shapes, and twelve times for a path. test/million_tasks.stet
times seven other shapes, from a path to a star, with their ids in order and shuffled.
test/worst_cases.stet times four that are built to make the bookings slow. Planning those takes up
to 0.25 s, and scheduling them up to 0.2 s, or 1.4 s with every leaf running at once.

These are the costs of reuse, for a million tasks. The ranges are over three runs of the shapes in
slow/million_reused.stet, on a noisy machine where planning those took 35 to 650 ms.

| Work | Time |
|-|-|
| Picking, for 0%, 1% or all of the tables' bytes | 3 to 160 ms |
| Making a `Replanner`, which keeps 8 bytes for each task | 5 to 30 ms |
| Rescoring a balanced tree, with 8,322 tables stored and 380 tiny tasks to run | 0.2 to 0.4 ms |
| `work_left` with every table stored and a million random changes | 0.1 to 1.8 s |

A rescoring reads your two lists, and sorts and plans just the tasks that run. In a deep tree those
may be most of it, since every ancestor of a change is calculated. test/reused_tables.stet times
1,000 rescorings. The demo's takes 67 ms, where its full run takes 606 ms.

## What's proved
These hold for every tree that's accepted, and every order in which its tasks finish. The memory *in
use* is the declared size of each running task's scratch, and of each table from when its task
starts until its parent finishes.

A plan:
- Its order has each of your tasks once, and is depth first.
- `needed_bytes` is exactly the most that's in use when one thread follows that order, and no
  depth-first order needs less.
- A new run or scheduler refuses a ceiling exactly when it's below that, and names the amount.

The picks are tasks of your tree, in ascending order. Their outputs add up to `bytes`, which fits
your budget. Which tasks are picked is only tested.

The work that's left:
- Your lists are refused exactly when one has an id that isn't in the tree.
- The stale, loaded and skipped tasks are exactly those that the rules above give. So it never asks
  to load a stale table, and it asks to calculate each changed task and all of its ancestors.
- It's a plan, as above, of the tasks that aren't skipped. They keep their parents and sizes, except
  for a load's scratch, which is as given above. The rules below hold for that plan too.
- It never needs more bytes than the whole tree does.

A scheduler:
- The memory in use is never more than its booked bytes, and those never exceed the ceiling that's
  in force.
- It starts a task at most once, only after all of its children have finished, and only if one of
  its threads is free.
- No branch is stranded. `next` tells you to wait only while some task is running, and says `:done`
  exactly when every task has finished.
- `finish` accepts exactly the tasks that are running. It releases each of that task's children
  once, and nothing else. One that's refused releases nothing and changes nothing.
- `next_action` keeps the rules of `next`, gives your own ids, and says `:load` exactly for a load.
  `next` never hands out a load.
- `set_ceiling` refuses a ceiling exactly when it's below the order's need or the booked bytes. A
  refusal names the greater of the two, and changes nothing.
- If it accepts, any target ends, and otherwise only the ceiling and the report's two ceilings
  change. The other rules hold however often you change the ceiling or the target.
- `set_target` refuses a target exactly when it's below the order's need. A refusal names that, and
  changes nothing. If it accepts, only the target changes, and no call but those two alters it.
- A task is booked only if the booked bytes then fit both the target and the ceiling.
- Once the tasks that were booked when you set a target have finished, a ceiling of that amount is
  accepted, if the target still stands.
- None of those calls can loop forever.

A run:
- The scheduler inside it keeps all of those rules, for the ceiling and threads that you gave.
- Its `set_ceiling` and `set_target` refuse the same amounts, and a refusal changes nothing.
  Otherwise they put yours in force. Neither call starts or ends a task, or drops a table.
- It leaves the work to one thread only when every earlier task in the order has finished and no
  other has started. Until it goes back to sharing, no other thread is given a task.
- That lone thread books nothing, but it follows the order, and the memory in use stays within the
  order's need. So it fits any ceiling or target that's accepted.

The time, whatever its values:
- A `TimedScheduler`'s `next`, `set_ceiling` and `set_target` answer and book as a plain scheduler's
  would. Its `finish` accepts the same tasks and releases the same tables. A call that's refused
  changes nothing, not even the time.
- In a timed report, the time that threads were busy or idle for lack of memory is never more than
  your threads times the elapsed time. Adding it up never overflows.

The claims are in plan.stet, picks.stet, reuse.stet, scheduler.stet, timed_scheduler.stet,
stopwatch.stet, treetasks.stet and proved.stet, and their terms are defined in order.stet,
fates.stet, roster.stet, progress.stet and report.stet. They rest on a proof that the ledger books
exactly what the plain rule in books.stet says, with no surplus ever negative. The lemmas are in
proofs/.

### Where the proofs stop
- They're about calls that return, and don't rule out a panic. Indexes and sums are checked at run
  time. There are also checks that a run has each task's inputs, and that the work that's left is a
  tree.
- They don't say that tasks run in parallel. It's only tested that a task starts as soon as it fits,
  as after a raise, and that `:wait` gives the true reason.
- They don't say how far ahead memory is booked, which decides how low you can set the ceiling. That
  it's no further than the task that's about to start is only tested.
- A run and a timed scheduler each pass on what a plain scheduler says. Three of those answers are
  only tested: a timed `next_action`, the amount that a new timed scheduler's refusal names, and the
  ceilings in their reports.
- They're about ids and declared sizes. They don't follow a run's real tables, or its calls of
  `compute` and `load`. That the right one is called once for each task, with the right id and
  inputs, is only tested.
- For a run, each is about one call. How its threads fit together is only tested: that a waiting one
  is woken, and that the scheduler catches up to the very task that a lone thread has reached. So
  it's proved that a scheduler never gets stuck, but only tested that a run finishes.
- Those about `Run` and `finish` are checked for the types and closures that this project uses. Your
  own `stet prove` checks that your calls keep the package's inner rules, which takes about 35 s the
  first time.

## What's only tested
These are tested on generated trees and orders of events, against a slow model in tests/.
- A list of tasks is refused only if it isn't one tree, or is too large to count.
- The picks are those that the rule gives, and ties in the work that's left go by your ids.
- A rescoring gives the root's table that a full run would, and its report's counts are right.
- The earliest ready task starts whenever there's a thread for it and its booking fits.
- A run finishes and computes what plain recursion does, under its ceiling, however its threads
  interleave and however that ceiling or a target changes.
- If a calculation or a load fails, is canceled or panics, every thread that's left returns, and
  there's no outcome.
- If a thread is stopped inside `work` while tasks remain to be started, the run ends, whatever that
  thread was doing. No other starts more than one further task, apart from the one case above.
- A run really drops each table but the root's exactly once, after its parent is computed and before
  its bytes are needed for another task. That test's tables log their own drops.
- The report's peaks in bytes are right.
- A timed report's averages are how the threads really spent their time: exactly for a scheduler,
  and to within 0.01 for a simulated run. As floats, they never add up to more than the threads.
- No time changes the bookings that a `finish` leaves, or the table that a run computes.

Every order, refusal, step, booking and report of a plan or a scheduler is also compared with a
plain version's (tests/plain.stet), on generated trees and on the benchmark's, under a fixed
ceiling. Real threads, their timed reports, waking them after a raise, and the choice between one
thread and several are tested by examples. So are the averages under a target or a ceiling that
changes. That a million tasks are cheap is only timed, by the scripts above, which fail if any step
takes 20 s. Real memory is only measured, by test/real_memory.stet and the programs in slow/.
