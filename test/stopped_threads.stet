// Checks that a run ends when a limit on CPU time stops one of its real threads.
import cores
import tasks
import treetasks { NoOutcome, Plan, Run, Task, ThreadCount }

const task_count = 10_000_000

locked port Jobs = Run<Int>

locked port Started = Tally { add, note_stop, counts }

data Tally { total: Int = 0, at_stop: Int? = none }

fn Tally.add(edit self) { @total += 1 }

fn Tally.note_stop(edit self) { @at_stop = @total }

fn Tally.counts(self) -> Tally { self }

fn work_for(cpu_time: Duration) {
  limits = tasks.Limits { cpu: :total(cpu_time) }
  tasks.isolated(limits, () => treetasks.work(Jobs, (_, inputs) => {
    Started.add()
    1 + inputs.sum()
  })) catch tasks.StopReport(_) {
    Started.note_stop()
  }
}

// Returns false if thread 1 wasn't stopped midway. It may idle for too long to reach its limit.
fn check_a_run(plan: Plan, threads: ThreadCount) -> Bool {
  with Jobs = Run<Int>.new(plan, 10_000, threads), Started = Tally {} {
    cores.each(threads, thread => work_for(if thread == 1 { 2ms } else { 60s }))

    Tally { total, at_stop } = Started.counts()
    before = at_stop else return false
    if before + threads > task_count { return false }
    Console.print(
      "on {threads} threads, {before} tasks started before the stop and {total - before} after"
    )
    if total - before >= threads { panic("the run went on after its thread was stopped") }
    _ = Jobs.take_outcome() catch NoOutcome(_) { return true }
  }

  panic("a run that lost a thread has an outcome")
}

fn main() {
  plan = Plan(List.filled_by(task_count, id => Task {
    parent: if id == 0 { none } else { (id - 1) / 2 },
    output: 8,
  }))

  var stops = 0
  for threads in [2, 4] {
    for _ in 0..10 { stops += Int(check_a_run(plan, threads)) }
  }

  if stops == 0 { panic("no thread was ever stopped midway") }
}
