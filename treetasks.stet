// Runs a huge tree of dependent calculations on several threads, under a ceiling on memory.
//
// Describe each `Task`, make a `Plan` from them, and have each thread `work` on a `Run` of it. To
// keep the tables yourself, as on a GPU or in other processes, ask a `Scheduler` what to start, or
// a `TimedScheduler` for a report that's over time. Each of those three has `set_ceiling`, to
// change the ceiling while the work is under way, and `set_target`, to make way for a lower one.
//
// To reuse tables, store those that `pick` chooses, ask a `Replanner` for the `WorkLeft`, and give
// that to the `resume` of a run or a scheduler.

pub module

// These have the threads' machinery, none of which is public.
part run/sharing, run/lone_thread

import tasks
import ./crew { Crew, RollCall }
import ./pace { Pace }
import ./picks
import ./plan as planning
import ./progress { Progress }
import ./report
import ./reuse
import ./roster { Entry, Roster }
import ./scheduler as scheduling
import ./stack { Stack }
import ./stopwatch { Stopwatch }
import ./timed_scheduler
import ./tree

pub type Task = tree.Task
pub type InvalidTree = tree.InvalidTree
pub type Plan = planning.Plan
pub type Scheduler = scheduling.Scheduler
pub type TimedScheduler = timed_scheduler.TimedScheduler
pub type ThreadCount = scheduling.ThreadCount
pub type Next = scheduling.Next
pub type Action = scheduling.Action
pub type Shortage = scheduling.Shortage
pub type CeilingTooLow = scheduling.CeilingTooLow
pub type TargetTooLow = scheduling.TargetTooLow
pub type NotRunning = scheduling.NotRunning
pub type Report = report.Report
pub type Timing = report.Timing
pub type Budget = picks.Budget
pub type Picks = picks.Picks
pub type Replanner = reuse.Replanner
pub type WorkLeft = reuse.WorkLeft
pub type UnknownTask = reuse.UnknownTask

// Chooses the tasks whose tables are worth storing, within a budget of bytes.
//
// A task's cost is 1, plus 1 for each picked child, plus the cost of each other child. It's picked
// if that's at least the spacing, which is the smallest power of two whose picks fit the budget.
pub fn pick(plan: Plan, budget: Budget) -> Picks { picks.within_budget(plan, budget) }

// The root's table, and how the run went.
pub data Outcome<Table: Owned> { table: Table, report: Report }

// There's no table to take, since the run hasn't finished or the table was already taken.
pub data NoOutcome {}

NoOutcome is Shown {
  fn text(self) -> LogLine { "the run hasn't finished, or its outcome was already taken" }
}

// The schedule and the tables that a run's threads share. A table should keep its bytes on the
// heap, since those that are inline can take twice their size while they're moved.
//
// A package can't start threads, so the program does:
//
//     locked port Jobs = treetasks.Run<Table>
//
//     outcome = with Jobs = treetasks.Run<Table>.new(plan, ceiling, threads) {
//       cores.each(threads, _ => treetasks.work(Jobs, compute, Clock.monotonic))
//       Jobs.take_outcome()
//     }
pub port type Run<Table: Owned> {
  // A run knows its tasks by their indexes in this plan. `work` turns those into the caller's ids.
  plan: Plan,
  scheduler: Scheduler,
  // The tables whose parents haven't started, by index. A place for every task would break the
  // ceiling if a table is stored inline, as an array is.
  tables: Map<Int, Table> = Map(),
  crew: Crew,
  // The position of the task that's running, while a thread follows the order alone. The scheduler
  // hears of that thread's tasks only afterward, and their tables are on its stack.
  stretch: u32? = none,
  pace: Pace = Pace(),
  // The key of the thread that's napping through a trial. Until that ends, tasks run one at a time.
  timekeeper: tasks.Notify? = none,
  // This is dropped as soon as some thread doesn't supply the time.
  stopwatch: Stopwatch?,
  is_abandoned: Bool = false,
}
  claim @scheduler.progress.order == @plan.layout, @plan.needed_bytes <= @scheduler.ceiling()
  claim @scheduler.report.needed_bytes == @plan.needed_bytes
  claim if @stopwatch is some(stopwatch) { stopwatch.threads == @scheduler.threads }
  claim every method {
    @scheduler.threads == old @scheduler.threads
      and identical(@scheduler.roster, old @scheduler.roster)
  }

  claim every method except [set_ceiling] { @scheduler.ceiling() == (old @scheduler).ceiling() }
  claim every method except [set_ceiling, set_target] { @scheduler.keeps_target_of(old @scheduler) }

  // While a thread follows the order alone, no other task is running or booked.
  claim @stretch is none or @scheduler.rests_at(@scheduler.report.finished_tasks)
  claim @stretch is none or @is_left_to_one_thread()

// Begins a run that books at most `ceiling` bytes, and has at most `threads` tasks running.
pub fn Run.new(plan: Plan, ceiling: Int, threads: ThreadCount) -> Run<Table> fails CeilingTooLow
    uses tasks {
  claim fails == (ceiling < plan.needed_bytes)
  claim if fails {
    fails CeilingTooLow { ceiling, needed_bytes: plan.needed_bytes }
  }

  claim if succeeds {
    result.scheduler.begins(WorkLeft.whole(plan), ceiling, threads)
  }

  Run<Table>.resume(WorkLeft.whole(plan), ceiling, threads)
}

// Does the same for just the work that's left. Give `work` the code that loads a table.
pub fn Run.resume(left: WorkLeft, ceiling: Int, threads: ThreadCount) -> Run<Table>
    fails CeilingTooLow uses tasks {
  claim fails == (ceiling < left.needed_bytes)
  claim if fails {
    fails CeilingTooLow { ceiling, needed_bytes: left.needed_bytes }
  }

  claim if succeeds { result.scheduler.begins(left, ceiling, threads) }

  Run {
    plan: left.plan,
    scheduler: Scheduler.resume(left, ceiling, threads),
    crew: Crew(),
    stopwatch: Stopwatch(threads),
  }
}

// Computes tasks until the run is over, and waits whenever none can start. Call it once per thread.
//
// `compute` gets a task's id and its children's tables, in ascending order of their ids. Those are
// freed when it returns. If it fails then so does this call, and no thread starts another task.
// A panic or a limit that stops this call ends the run too.
//
// To survive a panic, call `tasks.isolated` inside `compute`, and add each task's output to its
// scratch, for the copy that comes out. Isolating this whole call can take twice the ceiling.
//
// If every call is given a `clock`, such as `Clock.monotonic`, the report's averages are over time.
// Otherwise they're over tasks, and can miss what memory cost if the large tasks are the slow ones.
//
// A resumed run calls `load`, in place of `compute`, with the id of each stored table that it
// needs. A load ends the run in all the ways that a calculation can, and panics if you left `load`
// out.
pub fn work<Table: Owned, E>(
  run: port Run<Table>,
  compute: fn(Int, [Table]) -> Table fails E,
  clock: nonblocking fn() -> MonotonicTime? = no_clock,
  load: fn(Int) -> Table fails E = no_loader,
) fails tasks.CancelReason | E uses tasks {
  // This comes first, so that the run knows of a thread however soon it's stopped.
  key = tasks.Notify.new()
  loss_alarm = run.join(key)
  roster = run.roster()

  // This spares a full run a test for each task.
  if roster.is_whole() {
    return take_assignments(run, key, loss_alarm, compute, clock)
  }

  take_assignments(run, key, loss_alarm, (index, inputs) => {
    Entry { id, is_load } = roster.entry(index)
    if is_load { load(id) } else { compute(id, inputs) }
  }, clock)
}

// Puts a new ceiling in force, from any thread or from inside a calculation, and ends any target.
// It's refused if it's below what the whole order needs, or below the bytes that are booked.
pub fn Run.set_ceiling(edit self, ceiling: Int) fails CeilingTooLow uses tasks {
  spec least = (old @scheduler).least_ceiling()

  claim fails == (ceiling < least)
  claim if fails { fails CeilingTooLow { ceiling, needed_bytes: least } }
  claim if fails { identical(self, old self) } else { @scheduler.ceiling() == ceiling }
  claim if succeeds { @scheduler.booking_limit() == ceiling }
  claim @scheduler.progress == old @scheduler.progress, identical(@tables, old @tables)

  @scheduler.set_ceiling(ceiling)
  @wake_one_if_needed()
}

// Books a further task only if the booked bytes would then fit `target`, until another is set or
// any ceiling is accepted. To give memory back, call this, and then ask for a ceiling of the same
// amount until it's accepted. That's at the latest once the tasks that are booked now have
// finished.
pub fn Run.set_target(edit self, target: Int) fails TargetTooLow uses tasks {
  spec need = (old @plan).needed_bytes

  claim fails == (target < need)
  claim if fails { fails TargetTooLow { target, needed_bytes: need } }
  claim if fails { identical(self, old self) }
  claim if succeeds { @scheduler.has_target(old @scheduler, target) }
  claim @scheduler.progress == old @scheduler.progress, identical(@tables, old @tables)

  @scheduler.set_target(target)
  @wake_one_if_needed()
}

// Takes the root's table out of a run that has finished.
pub fn Run.take_outcome(edit self) -> Outcome<Table> fails NoOutcome {
  claim if succeeds and result.report.timing is some(timing) { timing.fits(@scheduler.threads) }

  table = @tables.swap_remove(@plan.root()) else fail NoOutcome {}
  Outcome { table, report: Report { ..@scheduler.report, timing: @stopwatch?.timing } }
}

// What `work` has for a clock if it isn't given one.
pub fn no_clock() -> MonotonicTime? { none }

// What it has for loading code if it isn't given any.
pub fn no_loader<Table: Owned>(id: Int) -> Table {
  panic("the table of task {id} has to be loaded, but `work` wasn't given `load`")
}
