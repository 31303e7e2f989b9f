# Notes

## Rules that must always hold
1. The booked bytes never exceed the ceiling that's in force, and they cover every table and every
   running task's scratch. A thread that follows the order alone is covered by the ceiling, and its
   bookings are counted afterward.
2. Each task that isn't skipped runs once, and is calculated only after all of its children have
   finished. A skipped task is never started, booked or released.
3. Every table that's calculated or loaded is released exactly once, after its parent finishes. The
   root's is mine to keep.
4. If my ceiling fits the sequential order, the work finishes with the same root's table, whichever
   tasks are slow, and however I change the ceiling or the target. A change never interrupts a task,
   drops a table or alters the order.
5. A ceiling or a target is refused exactly when it's below the order's need, or for a ceiling, the
   bytes that are booked. I'm told the least that would do, and nothing changes. A first ceiling is
   refused before anything runs.
6. A ceiling or a target takes effect as soon as the call returns. That call is cheap, and never
   waits for a task.
7. A target stands until I set another, or any ceiling is accepted. Meanwhile, booked tasks still
   run, and a further one is booked only if the booked bytes would then fit both the target and the
   ceiling. So a ceiling of that amount is accepted, at the latest, once the tasks that were booked
   when I set it have finished.
8. Scheduling a million tasks is cheap, whatever the shape of the tree. After a one-time setup, a
   rescoring takes time in step with my two lists and the tasks that run, and not the whole tree.
9. A timed report says how my threads' time was really spent. Busy and idle for lack of memory never
   add up to more than my threads. No time that I supply changes what a scheduler starts, books or
   releases, or the table that a run computes.
10. A stale table is never loaded, and a load never reaches my calculation. If my lists of stored
    and changed tasks are true, I get the root's table that a full run would give.
11. Reuse never needs more memory. Any ceiling that fits the whole tree finishes the work that's
    left.
12. If I guard against a panic and declare my sizes as README.md says to, every copy of a table is
    booked, so my real memory stays near the ceiling, within the room that it says to leave.
13. If a panic or a limit stops a thread inside `work` while tasks remain to be started, the run
    ends with no outcome, whatever that thread was doing.

## Other rules
The order and its bookings:
- A task needs its inputs, its scratch and its output all at once. None writes over a child's table.
- The order is the best depth-first one, even where leaving a branch half done would need less.
  Siblings that are equally frugal go in ascending order of their ids.
- Of the tasks that are ready, the earliest in the order starts first. A small task never jumps a
  large one that's waiting for memory.
- Memory is booked only as far as the task that's about to start, so a generous ceiling isn't
  filled.

Ceilings and targets:
- A booking is never taken back, so a new ceiling has to cover the bytes that are set aside for
  tasks that haven't started. While the booked bytes are above my target, no task is booked, even
  one that would add none.
- A raise of either that wakes a run's thread books its task at once. If the run is trying one
  thread alone, the others join in when that ends, as they do for a slow task.
- A refused ceiling's text gives that amount and the least that's possible for now, in the same
  words for a new run as for a cut.

Threads and stops:
- A run of more than a few hundred tasks now and then idles its spare threads for 0.2 ms or so, to
  see whether one thread is quicker. A slow task never holds up the others for more than two such
  naps, if each call of `work` has its own thread.
- Once a task fails or is canceled, no more start, and the run has no outcome.
- A thread that's stopped once the root has started elsewhere doesn't cost me the outcome.

Reports:
- A thread isn't blamed on memory if it's idle because the tasks are too short to share, or, in a
  timed run, if it isn't inside `work`.
- A timed scheduler blames memory from when `next` says to wait for it until the next finish. If I
  dawdle between a finish and asking again, that time isn't blamed on memory.
- A new target, like a new ceiling, doesn't itself alter which threads are blamed. A timed run
  blames them until one of its threads next asks for a task, finishes or leaves.
- A wait that takes no time isn't counted, so a timed report may still say "none ever short of
  memory".
- A time that's given to a `next` which says to wait counts as the latest so far, though the report
  doesn't cover it until some task starts or finishes.
- The text rounds each average by itself, so 1.125 and 0.875 of two threads show as 1.13 and 0.88.
- A ceiling counts toward the highest even if no task started under it. One that's set after the
  work has finished is in the report too.

Reuse:
- If several ids in my lists aren't in the tree, the least is named.
- A report that's read midway counts the calculations and loads that have finished, and all of the
  skipped tasks.
