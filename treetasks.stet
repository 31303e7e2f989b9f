// Runs a huge tree of dependent calculations on several threads, under a ceiling on memory.
//
// Describe each `Task`, make a `Plan` from them, and have each thread `work` on a `Run` of it. To
// keep the tables yourself, as on a GPU or in other processes, ask a `Scheduler` what to start.

pub module

import tasks
import ./plan as planning
import ./report
import ./scheduler as scheduling
import ./tree

pub type Task = tree.Task
pub type InvalidTree = tree.InvalidTree
pub type Plan = planning.Plan
pub type Scheduler = scheduling.Scheduler
pub type ThreadCount = scheduling.ThreadCount
pub type Next = scheduling.Next
pub type Shortage = scheduling.Shortage
pub type CeilingTooLow = scheduling.CeilingTooLow
pub type NotRunning = scheduling.NotRunning
pub type Report = report.Report

// The root's table, and how the run went.
pub data Outcome<Table: Owned> { table: Table, report: Report }

// There's no table to take, since the run hasn't finished or the table was already taken.
pub data NoOutcome {}

NoOutcome is Shown {
  fn text(self) -> LogLine { "the run hasn't finished, or its outcome was already taken" }
}

// The schedule and the tables that a run's threads share. A package can't start threads, so the
// program does:
//
//     locked port Jobs = treetasks.Run<Table>
//
//     outcome = with Jobs = treetasks.Run<Table>.new(plan, ceiling, threads) {
//       cores.each(threads, _ => treetasks.work(Jobs, compute))
//       Jobs.take_outcome()
//     }
pub port type Run<Table: Owned> {
  plan: Plan,
  scheduler: Scheduler,
  changed: tasks.Notify,
  // The tables whose parents haven't started, by id. A slot for every task would break the ceiling
  // if a table is stored inline, as an array is.
  tables: Map<Int, Table> = Map(),
  is_abandoned: Bool = false,
}

// Begins a run that books at most `ceiling` bytes, and has at most `threads` tasks running.
pub fn Run.new(plan: Plan, ceiling: Int, threads: ThreadCount) -> Run<Table> fails CeilingTooLow
    uses tasks {
  tested claim fails == (ceiling < plan.needed_bytes)
  tested claim if fails {
    fails CeilingTooLow { ceiling, needed_bytes: plan.needed_bytes }
  }

  tested claim if succeeds { result.scheduler.ceiling() == ceiling }

  Run { plan, scheduler: Scheduler(plan, ceiling, threads), changed: tasks.Notify.new() }
}

// Computes tasks until the run is over, and waits whenever none can start. Call it on each thread.
//
// `compute` gets a task's id and its children's tables, in ascending order of their ids. Those are
// freed when it returns. If it fails then so does this call, and no thread starts another task.
// To survive a panic, use `tasks.isolated` inside `compute`. Around this call, it would leave the
// other threads waiting for the lost task.
pub fn work<Table: Owned, E>(run: port Run<Table>, compute: fn(Int, [Table]) -> Table fails E)
    fails tasks.CancelReason | E uses tasks {
  changed = run.notifier()
  while take changed.wait_for_item(() => run.assign()) is :ok(:job(id, inputs)) {
    table = compute_and_free(id, inputs, compute) catch failure {
      run.abandon()
      fail failure
    }

    run.finish(id, table)
  }

  if tasks.cancel_reason() is some(reason) { fail reason }
}

// Takes the root's table out of a run that has finished.
pub fn Run.take_outcome(edit self) -> Outcome<Table> fails NoOutcome {
  table = @tables.swap_remove(@plan.root()) else fail NoOutcome {}
  Outcome { table, report: @scheduler.report }
}

// This owns the inputs, so they're freed before the scheduler can give their bytes to another task.
fn compute_and_free<Table: Owned, E>(
  id: Int,
  take inputs: List<Table>,
  compute: fn(Int, [Table]) -> Table fails E,
) -> Table fails tasks.CancelReason | E {
  table = compute(id, inputs)

  // A cancel cuts a task's waits short, so its table may be only partly made.
  if tasks.cancel_reason() is some(reason) { fail reason }
  table
}

// A thread is given a task's id and its children's tables, or told that the run is over.
internal type Assignment<Table: Owned> = job(Int, List<Table>) | stop

// Returns none if the thread has to wait.
internal fn Run.assign(edit self) -> Assignment<Table>? {
  if @is_abandoned { return :stop }
  match @scheduler.next() {
    :start(id) => :job(id, @plan.children(id).map(child => {
      @tables.swap_remove(child) else panic("a task starts once, after its children have finished")
    }))
    :wait(_) => none
    :done => :stop
  }
}

internal fn Run.finish(edit self, id: Int, take table: Table) uses tasks {
  @tables[id] = table
  @scheduler.finish(id, _ => {}) catch _ { panic("each job ends once") }
  @changed.wake_all()
}

internal fn Run.abandon(edit self) uses tasks {
  @is_abandoned = true
  @changed.wake_all()
}

internal fn Run.notifier(self) -> tasks.Notify { @changed }
