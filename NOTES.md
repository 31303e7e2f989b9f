# Notes

## Rules that must always hold
1. The bytes that are booked never exceed the ceiling that's in force.
2. Every table and every running task's scratch is covered by a booking. A thread that follows the
   order alone is covered by the ceiling, and its bookings are counted afterward.
3. Each task that isn't skipped runs once, and is calculated only after all of its children have
   finished. A skipped task is never started, booked or released.
4. Every table that's calculated or loaded is released exactly once, after its parent finishes. The
   root's is mine to keep.
5. If my ceiling fits the sequential order, the tree finishes, whichever tasks happen to be slow.
6. A smaller ceiling is refused before anything runs, and I'm told how much is needed.
7. Scheduling a million tasks is cheap, whatever the shape of the tree.
8. A timed report says how my threads' time was really spent. Busy and idle for lack of memory never
   add up to more than my threads.
9. Supplying the time, whatever its values, never changes what a scheduler starts, books or
   releases, or the table that a run computes.
10. A stale table is never loaded. If my lists of stored and changed tasks are true, I get the
    root's table that a full run would give.
11. Reuse never needs more memory. Any ceiling that fits the whole tree finishes the work that's
    left.
12. A load never reaches my calculation as if it were a species.
13. After a one-time setup, a rescoring takes time in step with my two lists and the tasks that run,
    and not with the whole tree.
14. However I change the ceiling, the work finishes, with the same root's table. No running task is
    interrupted, no table is dropped, and the order stays the same.
15. A new ceiling is in force as soon as the call returns. The call is cheap, and never waits for a
    task.
16. A new ceiling is refused only if it's below the whole order's need or the bytes that are booked,
    and I'm told the greater of the two. A refusal changes nothing.
17. If I guard against a panic and declare my sizes as README.md says to, every copy of a table is
    booked, so my real memory stays near the ceiling, within the room that it says to leave.
18. If a panic or a limit stops a thread inside `work` while tasks remain to be started, the run
    ends with no outcome, whatever that thread was doing.
19. While my target stands, a further task is booked only if the booked bytes would then fit both
    it and the ceiling. Tasks that are already booked still run, and I get the same root's table.
20. A ceiling of my target's amount is accepted, at the latest, once the tasks that were booked when
    I set it have finished.
21. A target stands until I set another, or any ceiling is accepted. It changes neither the ceiling
    in force nor the report's ceilings. The call is cheap, and never waits for a task.
22. A target is refused only if it's below the order's need, and I'm told that need. A refusal
    changes nothing.

## Other rules
- A task needs its inputs, its scratch and its output all at once. None writes over a child's table.
- The order is the best depth-first one, even where leaving a branch half done would need less.
- A forest is refused, since a second root is as likely to be a lost parent. To run one, put its
  roots under one task of no size.
- Siblings that are equally frugal go in ascending order of their ids.
- Of the tasks that are ready, the earliest in the order starts first. A small task never jumps a
  large one that's waiting for memory.
- Memory is booked only as far as the task that's about to start, so a generous ceiling isn't
  filled.
- An idle thread is blamed on memory only if there was a ready task for it. One that's idle because
  the tasks are too short to share isn't blamed on memory.
- A timed report blames memory from when `next` says to wait for it until the next finish. If I
  dawdle between a finish and asking again, that time isn't blamed on memory.
- A timed run blames memory only for threads that are inside `work`.
- A wait that takes no time isn't counted, so a timed report may still say "none ever short of
  memory".
- The text rounds each average by itself, so 1.125 and 0.875 of two threads show as 1.13 and 0.88.
- A time that's given to a `next` which says to wait counts as the latest so far, though the report
  doesn't cover it until some task starts or finishes.
- A run of more than a few hundred tasks now and then idles its spare threads for 0.2 ms or so, to
  see whether one thread is quicker. A slow task never holds up the others for more than two such
  naps, if each call of `work` has its own thread.
- Once a task fails or is canceled, no more start, and the run has no outcome. A new run can
  resume from the tables that I stored.
- A thread that's stopped once the root has started elsewhere doesn't cost me the outcome.
- A tree is refused if it has more than 2^31 tasks, or needs more bytes than an Int can count.
- A task's cost is 1, plus 1 for each picked child, plus the cost of each other child. It's picked
  for storing if that's at least the spacing, which is the least power of two whose picks fit my
  budget.
- A stored table is stale if its task, or any below it, has changed. One that isn't is loaded,
  unless an ancestor's is, and the tasks below it are skipped.
- A load is scheduled and reported as a leaf with no scratch. If I say that my loads are isolated,
  each keeps its task's scratch, up to the size of its output.
- If several ids in my lists aren't in the tree, the least is named.
- If I forget the loading code, a run panics when it comes to a load. A scheduler that has anything
  to load panics if I ask it by `next`, which can't tell me of a load.
- A report that's read midway counts the calculations and loads that have finished, and all of the
  skipped tasks.
- The booked bytes that a new ceiling has to cover include those set aside for tasks that haven't
  started. A booking is never taken back.
- Raising the ceiling or the target wakes a run's idle thread if the next task now fits, and books
  that task at once. If the run is trying one thread alone, the others join in when that ends, as
  they do for a slow task.
- A change of ceiling or target has no time, and doesn't itself alter which threads a scheduler
  blames on memory. A timed run blames them until one of its threads next asks for a task, finishes
  or leaves.
- While the booked bytes are above my target, no task is booked, even one that would add none.
- A refused ceiling's text gives that amount and the least that's possible for now, in the same
  words for a new run as for a cut.
- A ceiling counts toward the highest even if no task started under it. One that's set after the
  work has finished is in the report too.
