// Runs a huge tree of dependent calculations on several threads, under a ceiling on memory.
//
// Describe each `Task`, make a `Plan` from them, and `run` it. If you have threads of your own, or
// tasks that use files, ask a `Scheduler` what to start instead.

pub module

import parallel
import ./plan as planning
import ./report
import ./scheduler as scheduling
import ./tree

pub type Task = tree.Task
pub type InvalidTree = tree.InvalidTree
pub type Plan = planning.Plan
pub type Scheduler = scheduling.Scheduler
pub type ThreadCount = scheduling.ThreadCount
pub type Next = scheduling.Next
pub type Shortage = scheduling.Shortage
pub type CeilingTooLow = scheduling.CeilingTooLow
pub type NotRunning = scheduling.NotRunning
pub type Report = report.Report

// The root's table, and how the run went.
pub data Outcome<Table: Owned> { table: Table, report: Report }

// Computes every task's table, with at most `threads` tasks running and `ceiling` bytes booked.
//
// `compute` gets a task's id and its children's tables, in ascending order of their ids. Those are
// freed when it returns. If it fails, no more tasks are handed out, and this fails in the same way
// once those under way have ended.
pub fn run<Table: Owned, E: Owned>(
  plan: Plan,
  ceiling: Int,
  threads: ThreadCount,
  compute: pure fn(Int, [Table]) -> Table fails E allowing threaded,
) -> Outcome<Table> fails CeilingTooLow | E uses parallel.AgendaSlots {
  claim if ceiling < plan.needed_bytes {
    fails CeilingTooLow { ceiling, needed_bytes: plan.needed_bytes }
  }

  ended = parallel.work_through(
    Agenda<Table, E> { plan, scheduler: Scheduler(plan, ceiling, threads) },
    at_once: threads,
    next: agenda => agenda.next_job(),
    run: job => {
      table = compute(job.id, job.inputs) catch failure { return JobEnd<Table, E>.failed(failure) }
      :made(job.id, table)
    },
    finish: (agenda, end) => agenda.record(end),
  )

  ended.into_outcome()
}

// A job owns its inputs, so they've been freed by the time that the scheduler hears of its end.
type Job<Table: Owned> { id: Int, inputs: List<Table> }
type JobEnd<Table: Owned, E: Owned> = made(Int, Table) | failed(E)

type Agenda<Table: Owned, E: Owned> {
  plan: Plan,
  scheduler: Scheduler,
  // The tables whose parents haven't started, by id. A slot for every task would break the ceiling
  // if a table is stored inline, as an array is.
  tables: Map<Int, Table> = Map(),
  first_failure: E? = none,
}

fn Agenda.next_job(edit self) -> Job<Table>? {
  if @first_failure is not none { return none }
  :start(id) = @scheduler.next() else return none
  inputs = @plan.children(id).map(child => take_table(edit @tables, child))
  Job { id, inputs }
}

fn Agenda.record(edit self, take end: JobEnd<Table, E>) {
  match take end {
    :made(id, table) => {
      @tables[id] = table
      @scheduler.finish(id, _ => {}) catch _ { panic("each job ends once") }
    }
    :failed(failure) => if @first_failure is none { @first_failure = failure }
  }
}

fn Agenda.into_outcome(take self) -> Outcome<Table> fails E {
  if @first_failure.take() is some(failure) { fail failure }
  Outcome { table: take_table(edit @tables, @plan.root()), report: @scheduler.report }
}

fn take_table<Table: Owned>(edit tables: Map<Int, Table>, id: Int) -> Table {
  tables.swap_remove(id) else panic("a finished task's table is kept until it's needed")
}
