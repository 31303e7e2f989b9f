// Runs a huge tree of dependent calculations on several threads, under a ceiling on memory.
//
// Describe each `Task`, make a `Plan` from them, and have each thread `work` on a `Run` of it. To
// keep the tables yourself, as on a GPU or in other processes, ask a `Scheduler` what to start.

pub module

import tasks
import ./plan as planning
import ./report
import ./scheduler as scheduling
import ./tree

pub type Task = tree.Task
pub type InvalidTree = tree.InvalidTree
pub type Plan = planning.Plan
pub type Scheduler = scheduling.Scheduler
pub type ThreadCount = scheduling.ThreadCount
pub type Next = scheduling.Next
pub type Shortage = scheduling.Shortage
pub type CeilingTooLow = scheduling.CeilingTooLow
pub type NotRunning = scheduling.NotRunning
pub type Report = report.Report

// The root's table, and how the run went.
pub data Outcome<Table: Owned> { table: Table, report: Report }

// There's no table to take, since the run hasn't finished or the table was already taken.
pub data NoOutcome {}

NoOutcome is Shown {
  fn text(self) -> LogLine { "the run hasn't finished, or its outcome was already taken" }
}

// The schedule and the tables that a run's threads share. A package can't start threads, so the
// program does:
//
//     locked port Jobs = treetasks.Run<Table>
//
//     outcome = with Jobs = treetasks.Run<Table>.new(plan, ceiling, threads) {
//       cores.each(threads, _ => treetasks.work(Jobs, compute))
//       Jobs.take_outcome()
//     }
pub port type Run<Table: Owned> {
  plan: Plan,
  scheduler: Scheduler,
  // The tables whose parents haven't started, by id. A slot for every task would break the ceiling
  // if a table is stored inline, as an array is.
  tables: Map<Int, Table> = Map(),
  // Each waiting thread has a key of its own, so that one task wakes only one of them.
  waiting: Set<tasks.Notify> = Set(),
  is_abandoned: Bool = false,
}

// Begins a run that books at most `ceiling` bytes, and has at most `threads` tasks running.
pub fn Run.new(plan: Plan, ceiling: Int, threads: ThreadCount) -> Run<Table> fails CeilingTooLow
    uses tasks {
  tested claim fails == (ceiling < plan.needed_bytes)
  tested claim if fails {
    fails CeilingTooLow { ceiling, needed_bytes: plan.needed_bytes }
  }

  tested claim if succeeds { result.scheduler.ceiling() == ceiling }

  Run { plan, scheduler: Scheduler(plan, ceiling, threads) }
}

// Computes tasks until the run is over, and waits whenever none can start. Call it on each thread.
//
// `compute` gets a task's id and its children's tables, in ascending order of their ids. Those are
// freed when it returns. If it fails then so does this call, and no thread starts another task.
// To survive a panic, use `tasks.isolated` inside `compute`. Around this call, it would leave the
// other threads waiting for the lost task.
pub fn work<Table: Owned, E>(run: port Run<Table>, compute: fn(Int, [Table]) -> Table fails E)
    fails tasks.CancelReason | E uses tasks {
  key = tasks.Notify.new()
  var assignment = Assignment<Table>.wait
  loop {
    match take assignment {
      :job(id, inputs) => {
        table = compute_and_free(id, inputs, compute) catch failure {
          run.abandon()
          fail failure
        }

        assignment = run.finish(id, table)
      }
      :wait => {
        :ok(next) = take key.wait_for_item(() => run.assign_or_wait(key)) else {
          run.leave(key)
          break
        }

        assignment = next
      }
      :stop => break
    }
  }

  if tasks.cancel_reason() is some(reason) { fail reason }
}

// Takes the root's table out of a run that has finished.
pub fn Run.take_outcome(edit self) -> Outcome<Table> fails NoOutcome {
  table = @tables.swap_remove(@plan.root()) else fail NoOutcome {}
  Outcome { table, report: @scheduler.report }
}

// This owns the inputs, so they're freed before the scheduler can give their bytes to another task.
fn compute_and_free<Table: Owned, E>(
  id: Int,
  take inputs: List<Table>,
  compute: fn(Int, [Table]) -> Table fails E,
) -> Table fails tasks.CancelReason | E {
  table = compute(id, inputs)

  // A cancel cuts a task's waits short, so its table may be only partly made. `may_wait` also lets
  // a cancel reach a thread that never has to wait.
  if not tasks.may_wait() and tasks.cancel_reason() is some(reason) { fail reason }
  table
}

// A thread is given a task's id and its children's tables, or told to wait or that the run is over.
internal type Assignment<Table: Owned> = job(Int, List<Table>) | wait | stop

// Returns none if the thread has to wait, in which case its key will be woken.
internal fn Run.assign_or_wait(edit self, key: tasks.Notify) -> Assignment<Table>? uses tasks {
  @waiting.swap_remove(key)
  assignment = @assign()
  if assignment is not :wait { return assignment }
  @waiting.add(key)
  none
}

// A canceled thread may already have been woken for a task, so it passes that on.
internal fn Run.leave(edit self, key: tasks.Notify) uses tasks {
  @waiting.swap_remove(key)
  @wake_one_if_needed()
}

fn Run.assign(edit self) -> Assignment<Table> uses tasks {
  if @is_abandoned { return :stop }
  match @scheduler.next() {
    :start(id) => {
      @wake_one_if_needed()
      :job(id, @plan.children(id).map(child => {
        @tables.swap_remove(child)
          else panic("a task starts once, after its children have finished")
      }))
    }
    :wait(_) => :wait
    :done => {
      @wake_all()
      :stop
    }
  }
}

// Keeps a task's table, and gives its thread the next assignment while the lock is still held.
internal fn Run.finish(edit self, id: Int, take table: Table) -> Assignment<Table> uses tasks {
  @tables[id] = table
  @scheduler.finish(id, _ => {}) catch _ { panic("each job ends once") }
  @assign()
}

internal fn Run.abandon(edit self) uses tasks {
  @is_abandoned = true
  @wake_all()
}

// The thread that's woken does the same in its turn, until no more tasks can start.
fn Run.wake_one_if_needed(edit self) uses tasks {
  if @waiting.is_empty() or not @scheduler.prepare_next() { return }
  key = @waiting.key_at(@waiting.size - 1)
  @waiting.swap_remove(key)
  key.wake_all()
}

fn Run.wake_all(edit self) uses tasks {
  for key in @waiting { key.wake_all() }
  @waiting.clear()
}
