# treetasks

This Stet package runs a huge tree of dependent calculations on several threads, under a ceiling on
memory. It's for jobs such as scoring a family tree of species, where each task makes a large table
from its children's tables, and eager threads would soon run out of memory.

You say how large each task's table is, and how much scratch it needs while it runs. The package
finds the depth-first order that needs the least memory. Any ceiling that fits that order is enough
to finish, and a higher one lets more tasks run at once. A lower one is refused beforehand.

To *book* a task is to set aside, out of the ceiling, the bytes that it will need. That only counts
them, and allocates nothing. Tasks are booked in the order, and one starts only when it and every
task before it is booked. A finished task passes its booking to the ancestors that will need it. So
whatever has been booked can always finish, and no branch is stranded half done.

## Running a tree
Add the package to your program with `stet add DIR bio/treetasks`, where DIR is this folder. So that
its threads can wait, write `may use tasks`, indented, below its entry in your package.stet.

```stet
import cores
import bio/treetasks { Plan, Run, Task }

// The threads share a run through this port. Here a table is a List<Int>.
locked port Jobs = Run<List<Int>>

// A task's id is its place in the list. Its children's tables come in ascending order of their ids.
fn compute(id: Int, children: [List<Int>]) -> List<Int> {
  List.filled_by(1000, row => id + children.sum(table => table[row]))
}

fn main() {
  plan = Plan([
    Task { output: 8000 },
    Task { parent: 0, output: 8000, scratch: 20_000 },
    Task { parent: 0, output: 8000, scratch: 20_000 },
  ])

  outcome = with Jobs = Run<List<Int>>.new(plan, ceiling: 40_000, threads: 2) {
    cores.each(2, _ => treetasks.work(Jobs, compute, Clock.monotonic))
    Jobs.take_outcome()
  }

  Console.print("the root's first row is {outcome.table[0]}\n{outcome.report}")
}
```
It prints the root's first row and a report, whose last two lines vary from run to run.
```text
the root's first row is 3
tasks    3 finished, up to 1 at once
ceiling  40,000 bytes, where one thread needs 36,000
peak     36,000 booked, 36,000 in use
threads  2, with 1.00 busy on average and none ever short of memory
time     0.088ms elapsed, and the averages are over time
```
The least ceiling is `plan.needed_bytes`, and a lower one fails with a `CeilingTooLow` that names
that amount. `compute` may read files, wait or fail, and its failure ends the run. Its panic ends
your program, unless you [guard against that](#surviving-a-panic).

For a larger example, demo/main.stet scores 1,000 species under several ceilings, and then rescores
them after a correction. Run it with `stet build demo/main.stet -o tmp/demo && tmp/demo`.

## What's proved, and what's only tested
A run asks a *scheduler* which task to start. These rules are proved for the sizes that you declare,
for every tree that's accepted, and for every order in which its tasks finish.
- The plan's order is depth first, it needs exactly `needed_bytes`, and no depth-first order needs
  less. A new run is refused exactly when its ceiling is below that.
- A scheduler's bookings cover the memory in use, and never exceed the ceiling in force. A thread
  that follows the order alone books nothing, but stays within the order's need.
- A scheduler starts each task at most once, after its children have finished. When a task finishes,
  it releases each child's table once, and nothing else.
- A scheduler never gets stuck. It says to wait only while some task is running.
- Those rules hold however you [change the ceiling](#changing-the-ceiling). You can [set a
  target](#giving-memory-back) for a lower one. While that stands, a ceiling of that amount is
  accepted once the tasks that were booked when you set it have finished.
- If you [reuse tables](#reusing-stored-tables), the work that's left has no load of a stale one,
  and never needs more memory than the whole tree does.

The proofs are about calls that return, so they don't rule out a panic. These are only tested:
- A run's threads fit together. It finishes with the table that plain recursion gives, really frees
  each table once, and ends if a task fails or a thread is stopped.
- Tasks do run in parallel, and each starts as soon as it has a thread and its booking fits.
- A report's peaks and averages are right, and `pick` chooses the tasks that its rule gives.

Speed and real memory are only measured. A million tiny tasks typically take well under a second to
plan and run. [docs/PROOFS.md](docs/PROOFS.md) has the full lists and says where the proofs stop,
and [docs/MEASUREMENTS.md](docs/MEASUREMENTS.md) has the figures.

## Limits
- The tasks have to form one tree, since a second root is as likely to be a lost parent. To run a
  forest, put its roots under one task of no size.
- A tree is refused if it has more than 2^31 tasks, or needs more bytes than an Int can count.
- Give each call of `work` a thread of its own. If two share one, a long computation in the first
  can keep the second from starting a task or waking others, so ready tasks wait while threads idle.
- While its tasks take less than about 2 µs on average, a run leaves them to one thread, and its
  report shows about one thread busy. That's quicker if they're all tiny, but can take over twice as
  long if they're mixed.
- If a thread is stopped inside `work` before the root starts, as by a limit on CPU time, the run
  ends, and each other thread starts at most one more task.
- **A run with `threads: 1` may notice one kind of stop late.** If you call `work` a second time
  long after the first, and that spare call is stopped at once, a hundredth as many tasks as have
  already run may still start. The root won't, so there's still no outcome.

## Leaving room
The ceiling covers the sizes that you declare, and nothing measures what a task really allocates.
It leaves out the package's own records. A plan takes 24 bytes for each task, or 32 if any size is
4 GiB or more. A run adds roughly 100 for each task that's booked and unfinished, and a little for
each table that it holds.

Stet's allocator also rounds sizes up, and keeps freed memory to use again. So even if your sizes
are exact, **leave 100 MB plus a third of the ceiling** above it, or measure your own tree. That
covered [the trees that were measured](docs/MEASUREMENTS.md#real-memory), but it isn't a guarantee.
Tables with rows of under 1 KB can need more, since each list has a cost of its own.

**Another job may have to wait for memory that's been freed.** It has been seen to stay in the
process for up to 8 s after a ceiling was cut, and can stay for a few seconds after a run ends. So
watch the process's resident size before you start that job.

Keep a table's bytes on the heap, in a `List` or a `Box`. What's stored inline, as an array is, gets
moved between a run's lists, and can take twice the ceiling.

## Surviving a panic
Put `tasks.isolated` around each calculation. Stet copies the table as it comes out, and that can't
be avoided, so **add each task's output to its scratch.**

```stet
plan = Plan(sizes.map(task => Task { ..task, scratch: task.scratch + task.output }))

with Jobs = Run<List<Int>>.new(plan, plan.needed_bytes, threads: 4) {
  cores.each(4, _ => {
    treetasks.work(Jobs, (id, children) => {
      tasks.isolated(() => compute(id, children))
    }) catch tasks.StopReport(_) {}
  })

  outcome = Jobs.take_outcome() catch _ { return Log.line("a calculation panicked") }
  Console.print("{outcome.report}")
}
```
After a panic, every thread returns, there's no outcome, and your program goes on.

In a resumed run, isolate `load` in the same way, and plan with
`Replanner(plan, are_loads_isolated: true)`, so that each load keeps the scratch that you added.

`tasks.isolated` around all of `work` survives a panic too, but **it can take twice the ceiling.**
Each table is then copied into the run and out again, which is slow, and nothing books those copies.
Keep it for a limit on a thread's whole work, or for tables of a `unique` type, which
`tasks.isolated` can't return, and leave room for that second copy of everything.

## Reading the report
The time is from the first task's start to the root's finish, and is in `report.timing`. A thread is
busy while it runs a task. While the earliest ready task can't be booked, the lesser of the free
threads and the ready tasks are idle for lack of memory. A run's figures may be off by its own
overhead, and by the moments in which it tries one thread alone.

The clock is your program's, so the package needs no grant for it. Unless every call of `work` gets
one, the averages are over tasks, and the text says so. A slow task then counts no more than a quick
one, so the report can miss nearly all that memory cost.

## Keeping the tables yourself
To keep the tables yourself, as on a GPU or in other processes, drive a scheduler.
```stet
var scheduler = treetasks.TimedScheduler(plan, ceiling: 60_000, threads: 2), running = List<Int>()
loop {
  match scheduler.next(Clock.monotonic()) {
    :start(id) => running.push(id)  // Begin computing its table.
    :wait(_) => {
      id = running.pop() else panic("it waits only for a running task")  // Wait for any to end.
      scheduler.finish(id, Clock.monotonic(), child => Console.print("free task {child}'s table"))
    }
    :done => break
  }
}

Console.print("{scheduler.report()}")
```
Its figures are exact if, after each finish, you ask for tasks at the time of that finish until
you're told to wait. A report that's read midway covers up to the latest start or finish. A time can
be made up, as in `MonotonicTime.distant_past() + 5s`, and counts to the microsecond. One that's
earlier than the latest so far counts as that one. If no time has elapsed, both averages are 0.

A plain `Scheduler` makes the same decisions without the time. Its calls are `next()` and
`finish(id, release)`, and its `report` is a field, whose averages are over tasks.

## Changing the ceiling
Call `set_ceiling` to raise or lower the ceiling while the work is under way, resumed or not. A run
takes it from any thread inside its `with`, or from a calculation. Both schedulers have it too.

```stet
fn share_memory(bytes: Int) {
  Jobs.set_ceiling(bytes) catch treetasks.CeilingTooLow(refusal) {
    Log.line("the ceiling can't go below {refusal.needed_bytes} bytes for now")
  }
}
```
The new ceiling is in force when the call returns, and the call never waits for a task. Nothing is
interrupted or dropped, and the order stays the same. If a waiting task now fits, a run wakes a
thread for it, and a scheduler hands it out when you next ask. You don't supply the time, so threads
that lacked memory count as that until a task is next asked for or finished.

A ceiling is refused if it's below the whole order's need, **or below the bytes that are booked at
that moment**, since those never exceed the ceiling. The refusal names the greater of the two, and
changes nothing. A busy run books again at each finish, so to be sure of a cut, set a target first.

The report gives the `ceiling` in force and the `highest_ceiling()`, and its peaks and averages
cover the whole run. Its text shows the highest only if they differ:
```text
ceiling  250 bytes (400 at its highest), where one thread needs 130
```

### Giving memory back
Call `set_target` wherever you could call `set_ceiling`, and then ask for a ceiling of that amount
until it's accepted. That's at the latest once the tasks that were booked when you set the target
have finished.

```stet
fn give_memory_back(bytes: Int) {
  Jobs.set_target(bytes)
  loop {
    return Jobs.set_ceiling(bytes) catch refusal {
      if tasks.sleep(1ms) is :woke { continue }
      fail refusal
    }
  }
}
```
Run that loop on a thread that isn't working, since a calculation could be waiting for itself. Don't
set the amount that a refusal names, since that would end the target. The process may also take
[a few seconds more](#leaving-room) to return the memory.
- While a target stands, a further task is booked only if the booked bytes would then fit both it
  and the ceiling. Tasks that are already booked still run. A thread that's held back is idle for
  lack of memory.
- It stands until you set another, or any ceiling is accepted. It changes neither the ceiling in
  force nor the report's ceilings, and the call never waits for a task.
- It's refused only if it's below the order's need, with a `TargetTooLow` that has the `target` and
  the `needed_bytes`. A refusal changes nothing.

## Reusing stored tables
If your program stores some tables, it can resume a stopped run, or rescore after a change, without
calculating the whole tree again. What's stored doesn't count against the ceiling.

```stet
import cores
import io
import json
import bio/treetasks { Plan, Replanner, Run, Task, WorkLeft }

locked port Jobs = Run<Int>

// Here a table is one number, which adds up the data in its branch.
fn compute(id: Int, children: [Int], data: [Int], picked: Set<Int>) -> Int {
  table = data[id] + children.sum()
  if picked.has(id) { io.save("tables/{id}", json.encode(table)) }
  table
}

fn load(id: Int) -> Int { json.decode<Int>(io.read("tables/{id}")) }

fn stored_ids() -> List<Int> { io.list_names("tables").filter_map(name => name.to_int()) }

fn score(left: WorkLeft, data: [Int], picked: Set<Int>) {
  for id in left.stale { io.remove("tables/{id}") }
  outcome = with Jobs = Run<Int>.resume(left, ceiling: 100, threads: 2) {
    cores.each(2, _ => {
      treetasks.work(Jobs, (id, children) => compute(id, children, data, picked), load: load)
    })

    Jobs.take_outcome()
  }

  Console.print("the root is {outcome.table}\n{outcome.report}")
}

fn main() {
  plan = Plan([Task { output: 8 }] + [0, 0, 1, 1, 2, 2].map(parent => Task { parent, output: 8 }))
  picked = Set.of(treetasks.pick(plan, budget: 24).ids)  // These are tasks 0, 1 and 2.
  replanner = Replanner(plan)  // Make this once, and keep it.
  io.make_folders("tables")

  var data = [0, 0, 0, 10, 20, 30, 40]
  score(replanner.work_left(stored: [], changed: []), data, picked)

  data[4] = 25
  score(replanner.work_left(stored_ids(), changed: [4]), data, picked)
}
```
The second report ends with this line, which is there only if there's something to load. Its figures
are `calculated_tasks()`, `loaded_tasks` and `skipped_tasks`. Elsewhere, a load counts as a task.
```text
reuse    4 calculated, 1 loaded and 2 skipped
```

`pick` gives the `ids` of the tasks to store, in ascending order, and the `bytes` of their outputs.
A task's *cost* is 1, plus 1 for each picked child, plus the cost of each other child. It's picked
if that's at least the *spacing*, which is the smallest power of two whose picks fit your budget.
In a flat tree, that may pick only the root, as it does for a root over 1,000 leaves unless the
budget holds every table. You may store other tables too, and they're reused in the same way.

`work_left` takes the tasks whose tables you have, picked or not, and those whose own data has
changed since. To resume a stopped run, give it no changes. An id that isn't in the tree fails with
`UnknownTask`.
- A stored table is *stale* if its task, or any below it, has changed. Delete those in `left.stale`
  before you run, since a later call that isn't told of the change would load them.
- Any other stored table is *loaded*, unless an ancestor's is. The tasks below it are *skipped*.
- A load is scheduled as a leaf with no scratch. If one fails, leave its id out and resume again.
  With `Replanner(plan, are_loads_isolated: true)`, it keeps its scratch, up to its output's size.
- `left.order()`, `left.is_load(id)` and `left.needed_bytes` describe the work, by your own ids. It
  never needs more bytes than the whole tree does.

`Scheduler.resume` and `TimedScheduler.resume` take the same work. Ask them by `next_action`, which
says `:calculate(id)` or `:load(id)` where `next` says `:start(id)`, and `finish` either kind.

A load never reaches your calculation. If there's something to load, `next` panics, and so does a
`work` that comes to a load without having been given `load`.

## Where things are
| Place | What it holds |
|-|-|
| treetasks.stet | All that a program imports |
| plan.stet, tree.stet | Checking a tree, and finding its order |
| scheduler.stet, ledger.stet | Deciding what to start, and booking its memory |
| run/, crew.stet, pace.stet | A run's threads: sharing tasks, working alone and noticing a stop |
| picks.stet, reuse.stet, roster.stet | Choosing tables to store, and finding the work that's left |
| proofs/, proved.stet | Lemmas, and the claims that don't belong to one function |
| X.tests | The tests of X.stet |
| tests/ | Tests that span modules, slow models, and helpers. A run's tests are in tests/run/ |
| test/ | Scripts, which are built programs that use real threads, real memory and huge trees |
| slow/, bench/ | Measurements that are run by hand |
| [NOTES.md](NOTES.md) | The rules that must always hold, and the finer ones that aren't here |

`stet test` runs the .tests files, and with `--scripts` it runs test/ too. A change has to pass
`stet prove --thorough` and `stet test --thorough --scripts`.
