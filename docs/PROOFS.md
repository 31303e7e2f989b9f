# Proofs and tests

[README.md](../README.md) sums this page up, and explains its words.

## What's proved
These hold for every tree that's accepted, and every order in which its tasks finish. The memory *in
use* is the declared size of each running task's scratch, and of each table from when its task
starts until its parent finishes.

A plan:
- Its order has each of your tasks once, and is depth first.
- `needed_bytes` is exactly the most that's in use when one thread follows that order, and no
  depth-first order needs less.
- A new run or scheduler refuses a ceiling exactly when it's below that, and names the amount.

The picks are tasks of your tree, in ascending order. Their outputs add up to `bytes`, which fits
your budget. Which tasks are picked is only tested.

The work that's left:
- Your lists are refused exactly when one has an id that isn't in the tree.
- The stale, loaded and skipped tasks are exactly those that README.md's rules give. So it never
  asks to load a stale table, and it asks to calculate each changed task and all of its ancestors.
- It's a plan, as above, of the tasks that aren't skipped. They keep their parents and sizes, except
  for a load's scratch, which is as README.md gives. The rules below hold for that plan too.
- It never needs more bytes than the whole tree does.

A scheduler:
- The memory in use is never more than its booked bytes, and those never exceed the ceiling that's
  in force.
- It starts a task at most once, only after all of its children have finished, and only if one of
  its threads is free.
- No branch is stranded. `next` tells you to wait only while some task is running, and says `:done`
  exactly when every task has finished.
- `finish` accepts exactly the tasks that are running. It releases each of that task's children
  once, and nothing else. One that's refused releases nothing and changes nothing.
- `next_action` keeps the rules of `next`, gives your own ids, and says `:load` exactly for a load.
  `next` never hands out a load.
- `set_ceiling` refuses a ceiling exactly when it's below the order's need or the booked bytes. A
  refusal names the greater of the two, and changes nothing.
- If it accepts, any target ends, and otherwise only the ceiling and the report's two ceilings
  change. The other rules hold however often you change the ceiling or the target.
- `set_target` refuses a target exactly when it's below the order's need. A refusal names that, and
  changes nothing. If it accepts, only the target changes, and no call but those two alters it.
- A task is booked only if the booked bytes then fit both the target and the ceiling.
- Once the tasks that were booked when you set a target have finished, a ceiling of that amount is
  accepted, if the target still stands.
- None of those calls can loop forever.

A run:
- The scheduler inside it keeps all of those rules, for the ceiling and threads that you gave.
- Its `set_ceiling` and `set_target` refuse the same amounts, and a refusal changes nothing.
  Otherwise they put yours in force. Neither call starts or ends a task, or drops a table.
- It leaves the work to one thread only when every earlier task in the order has finished and no
  other has started. Until it goes back to sharing, no other thread is given a task.
- That lone thread books nothing, but it follows the order, and the memory in use stays within the
  order's need. So it fits any ceiling or target that's accepted.

The time, whatever its values:
- A `TimedScheduler`'s `next`, `set_ceiling` and `set_target` answer and book as a plain scheduler's
  would. Its `finish` accepts the same tasks and releases the same tables. A call that's refused
  changes nothing, not even the time.
- In a timed report, the time that threads were busy or idle for lack of memory is never more than
  your threads times the elapsed time. Adding it up never overflows.

The claims are in plan.stet, picks.stet, reuse.stet, scheduler.stet, timed_scheduler.stet,
stopwatch.stet, treetasks.stet, run/ and proved.stet. Their terms are defined in order.stet,
fates.stet, roster.stet, progress.stet, ceiling_terms.stet and report.stet. They rest on a proof
that the ledger books exactly what the plain rule in books.stet says, with no surplus ever negative.
The lemmas are in proofs/.

## Where the proofs stop
- They're about calls that return, and don't rule out a panic. Indexes and sums are checked at run
  time. There are also checks that a run has each task's inputs, and that the work that's left is a
  tree.
- They don't say that tasks run in parallel. It's only tested that a task starts as soon as it fits,
  as after a raise, and that `:wait` gives the true reason.
- They don't say how far ahead memory is booked, which decides how low you can set the ceiling. That
  it's no further than the task that's about to start is only tested.
- A run and a timed scheduler each pass on what a plain scheduler says. Three of those answers are
  only tested: a timed `next_action`, the amount that a new timed scheduler's refusal names, and the
  ceilings in their reports.
- They're about ids and declared sizes. They don't follow a run's real tables, or its calls of
  `compute` and `load`. That the right one is called once for each task, with the right id and
  inputs, is only tested.
- For a run, each is about one call. How its threads fit together is only tested: that a waiting one
  is woken, and that the scheduler catches up to the very task that a lone thread has reached. So
  it's proved that a scheduler never gets stuck, but only tested that a run finishes.
- Those about `Run` and `finish` are checked for the types and closures that this project uses. Your
  own `stet prove` checks that your calls keep the package's inner rules, which can take a minute
  the first time.

## What's only tested
These are tested on generated trees and orders of events, against a slow model in tests/.
- A list of tasks is refused only if it isn't one tree, or is too large to count.
- The picks are those that the rule gives, and ties in the work that's left go by your ids.
- A rescoring gives the root's table that a full run would, and its report's counts are right.
- The earliest ready task starts whenever there's a thread for it and its booking fits.
- A run finishes and computes what plain recursion does, under its ceiling, however its threads
  interleave and however that ceiling or a target changes.
- If a calculation or a load fails, is canceled or panics, every thread that's left returns, and
  there's no outcome.
- If a thread is stopped inside `work` while tasks remain to be started, the run ends, whatever that
  thread was doing. No other starts more than one further task, apart from the one limit that
  README.md gives.
- A run really drops each table but the root's exactly once, after its parent is computed and before
  its bytes are needed for another task. That test's tables log their own drops.
- The report's peaks in bytes are right.
- A timed report's averages are how the threads really spent their time: exactly for a scheduler,
  and to within 0.01 for a simulated run. As floats, they never add up to more than the threads.
- No time changes the bookings that a `finish` leaves, or the table that a run computes.

Every order, refusal, step, booking and report of a plan or a scheduler is also compared with a
plain version's (tests/plain.stet), on generated trees and on the benchmark's, under a fixed
ceiling. Real threads, their timed reports, waking them after a raise, and the choice between one
thread and several are tested by examples. So are the averages under a target or a ceiling that
changes. That a million tasks are cheap is only timed, by the scripts in test/, which fail if any
step takes 20 s. Real memory is only measured, by test/real_memory.stet and the programs in slow/.
