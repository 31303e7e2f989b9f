// Decides which task to start next. It has no threads or tables of its own.
//
// It always picks the ready task that's earliest in the plan's order, and starts it once that task
// and every earlier one is booked. It books no further ahead than that.
import ./ledger { Ledger }
import ./plan { Plan }
import ./report { Report }

pub type ThreadCount = Int where it >= 1

pub data CeilingTooLow { ceiling: Int, needed_bytes: Int }

CeilingTooLow is Shown {
  fn text(self) -> LogLine {
    "the tree needs {@needed_bytes} bytes, but the ceiling is {@ceiling}"
  }
}

// A task was reported as finished when it hadn't been started, or for a second time.
pub data NotRunning { id: Int }

NotRunning is Shown {
  fn text(self) -> LogLine { "task {@id} isn't running" }
}

// What to do now: start the task with this id, wait until some task finishes, or stop.
pub type Next = start(Int) | wait(Shortage) | done

// What keeps another task from starting. It's `memory` only if a thread and a task are both ready.
pub type Shortage = threads | ready_tasks | memory

// The state of one run of a plan. Its lists go by position in the plan's order.
pub type Scheduler {
  plan: Plan,
  threads: ThreadCount,
  ledger: Ledger,
  unfinished_children: List<u32>,
  is_running: List<Bool>,
  running_count: Size = 0,
  // Counts the tasks that haven't started and whose children have all finished.
  ready_count: Size,
  // Those of them that are booked.
  ready_and_booked: Heap<u32> = Heap(),
  used_bytes: Int = 0,
  // The threads that lacked only memory, as of the last call of `next`.
  starved_count: Int = 0,
  // Describes the run so far.
  pub readonly report: Report,
}
  claim every method { @ceiling() == (old self).ceiling() }

// Begins a run that books at most `ceiling` bytes, and has at most `threads` tasks running.
pub fn Scheduler.new(plan: Plan, ceiling: Int, threads: ThreadCount) -> Scheduler
    fails CeilingTooLow {
  claim fails == (ceiling < plan.needed_bytes)
  claim if fails {
    fails CeilingTooLow { ceiling, needed_bytes: plan.needed_bytes }
  }

  claim if succeeds { result.ceiling() == ceiling }

  if ceiling < plan.needed_bytes {
    fail CeilingTooLow { ceiling, needed_bytes: plan.needed_bytes }
  }

  steps = plan.steps.value
  var unfinished_children = List.filled(steps.size, u32(0))
  for step in steps {
    if step.parent < steps.size { unfinished_children[step.parent] += 1 }
  }

  Scheduler {
    plan,
    threads,
    ledger: Ledger(steps, ceiling),
    ready_count: unfinished_children.count(count => count == 0),
    unfinished_children,
    is_running: List.filled(steps.size, false),
    report: Report { ceiling, needed_bytes: plan.needed_bytes, threads },
  }
}

pub fn Scheduler.ceiling(self) -> Int { @ledger.ceiling }

// Returns the bytes that are in use, or set aside for tasks that haven't started.
pub fn Scheduler.booked_bytes(self) -> Int {
  claim result <= @ceiling()

  @ledger.booked_bytes
}

// Hands out a task if one can start. The caller may then allocate its table and its scratch.
pub fn Scheduler.next(edit self) -> Next {
  @starved_count = 0
  if @running_count == @threads { return :wait(:threads) }
  if @ready_count == 0 {
    return if @running_count == 0 { :done } else { :wait(:ready_tasks) }
  }

  position = @ready_and_booked.pop(is_earlier) else @book_until_ready() else {
    @starved_count = min(@threads - @running_count, @ready_count)
    return :wait(:memory)
  }

  @record_start(position)
  :start(@plan.steps.value[position].id)
}

// Records that a task has made its table and freed its scratch. Calls `release` with the id of each
// of its children, whose table has to be freed then, since other tasks will be given those bytes.
pub fn Scheduler.finish(edit self, id: Int, release: fn(Int)) fails NotRunning {
  claim if fails { identical(self, old self) }

  position = @plan.positions.value.get(id) else fail NotRunning { id }
  if not @is_running[position] { fail NotRunning { id } }

  for child in @plan.children(id) { release(child) }
  @ledger.finish(@plan.steps.value, position)
  @record_finish(position)

  parent = @plan.steps.value[position].parent
  edit unfinished = @unfinished_children.get(parent) else return
  unfinished -= 1
  if unfinished > 0 { return }
  @ready_count += 1
  if parent < @ledger.booked_count { @ready_and_booked.push(parent, is_earlier) }
}

// Books tasks up to the first that's ready, and returns its position, or none if memory runs out.
fn Scheduler.book_until_ready(edit self) -> u32? {
  loop {
    position = u32(@ledger.booked_count)
    if not @ledger.book_next(@plan.steps.value) { return none }
    @report.peak_booked_bytes = max(@report.peak_booked_bytes, @ledger.booked_bytes)
    if @unfinished_children[position] == 0 { return position }
  }
}

fn Scheduler.record_start(edit self, position: u32) {
  step = @plan.steps.value[position]
  @is_running[position] = true
  @running_count += 1
  @ready_count -= 1
  @used_bytes += step.output + step.scratch
  @report.peak_used_bytes = max(@report.peak_used_bytes, @used_bytes)
  @report.peak_running = max(@report.peak_running, @running_count)
}

fn Scheduler.record_finish(edit self, position: u32) {
  step = @plan.steps.value[position]
  @report.finished_tasks += 1
  @report.busy_samples += @running_count
  @report.starved_samples += @starved_count
  @is_running[position] = false
  @running_count -= 1
  @used_bytes -= step.footprint - step.output
}

fn is_earlier(a: u32, b: u32) -> Bool { a < b }
