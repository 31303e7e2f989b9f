// Checks that a run ends when a limit on CPU time stops one of its real threads.
import cores
import tasks
import treetasks { NoOutcome, Plan, Run, ThreadCount }
import ../tests/shapes { balanced_tree }
import ../tests/tally { Tally }

const task_count = 10_000_000

locked port Jobs = Run<Int>

locked port Started = Tally

fn work_for(cpu_time: Duration) {
  limits = tasks.Limits { cpu: :total(cpu_time) }
  tasks.isolated(limits, () => treetasks.work(Jobs, (_, inputs) => {
    Started.add()
    1 + inputs.sum()
  })) catch tasks.StopReport(_) {
    Started.mark()
  }
}

// Returns false if thread 1 wasn't stopped midway. It may idle for too long to reach its limit.
fn check_a_run(plan: Plan, threads: ThreadCount) -> Bool {
  with Jobs = Run<Int>.new(plan, 10_000, threads), Started = Tally() {
    cores.each(threads, thread => work_for(if thread == 1 { 2ms } else { 60s }))

    total = Started.count()
    before = Started.count_at_mark() else return false
    if before + threads > task_count { return false }
    Console.print(
      "on {threads} threads, {before} tasks started before the stop and {total - before} after"
    )
    if total - before >= threads { panic("the run went on after its thread was stopped") }
    _ = Jobs.take_outcome() catch NoOutcome(_) { return true }
  }

  panic("a run that lost a thread has an outcome")
}

fn main() {
  plan = Plan(balanced_tree(task_count))

  var stops = 0
  for threads in [2, 4] {
    for _ in 0..10 { stops += Int(check_a_run(plan, threads)) }
  }

  if stops == 0 { panic("no thread was ever stopped midway") }
}
