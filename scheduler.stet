// Decides which task to start next. It has no threads or tables of its own.
//
// It always picks the ready task that's earliest in the plan's order, and starts it once that task
// and every earlier one is booked. It books no further ahead than that.
import ./ledger { Account, Ledger, Skipped }
import ./plan { Plan }
import ./report { Report }
import ./running { Running }

pub type ThreadCount = Int where it >= 1

pub data CeilingTooLow { ceiling: Int, needed_bytes: Int }

CeilingTooLow is Shown {
  fn text(self) -> LogLine {
    "the tree needs {@needed_bytes} bytes, but the ceiling is {@ceiling}"
  }
}

// A task was reported as finished when it hadn't been started, or for a second time.
pub data NotRunning { id: Int }

NotRunning is Shown {
  fn text(self) -> LogLine { "task {@id} isn't running" }
}

// What to do now: start the task with this id, wait until some task finishes, or stop.
pub type Next = start(Int) | wait(Shortage) | done

// What keeps another task from starting. It's `memory` only if a thread and a task are both ready.
pub type Shortage = threads | ready_tasks | memory

// A booked task that can start. Its position is in the high half, so that the earliest is the
// least, and its account is in the low half.
type Ready = u64

// The state of one run of a plan.
pub type Scheduler {
  plan: Plan,
  threads: ThreadCount,
  ledger: Ledger,
  running: Running,
  // Counts the tasks that haven't started and whose children have all finished.
  ready_count: Size,
  // Those of them that are booked.
  ready_and_booked: Heap<Ready> = Heap(),
  used_bytes: Int = 0,
  // The threads that lacked only memory, as of the last call of `next`.
  starved_count: Int = 0,
  // Describes the run so far.
  pub readonly report: Report,
}
  claim every method { @ceiling() == (old self).ceiling() }

// Begins a run that books at most `ceiling` bytes, and has at most `threads` tasks running.
pub fn Scheduler.new(plan: Plan, ceiling: Int, threads: ThreadCount) -> Scheduler
    fails CeilingTooLow {
  claim fails == (ceiling < plan.needed_bytes)
  claim if fails {
    fails CeilingTooLow { ceiling, needed_bytes: plan.needed_bytes }
  }

  claim if succeeds { result.ceiling() == ceiling }

  if ceiling < plan.needed_bytes {
    fail CeilingTooLow { ceiling, needed_bytes: plan.needed_bytes }
  }

  Scheduler {
    plan,
    threads,
    ledger: Ledger(plan, ceiling),
    running: Running(min(threads, plan.leaf_count)),
    ready_count: plan.leaf_count,
    report: Report { ceiling, needed_bytes: plan.needed_bytes, threads },
  }
}

pub fn Scheduler.ceiling(self) -> Int { @ledger.ceiling }

// Returns the bytes that are in use, or set aside for tasks that haven't started.
pub fn Scheduler.booked_bytes(self) -> Int {
  claim result <= @ceiling()

  @ledger.booked_bytes
}

// Hands out a task if one can start. The caller may then allocate its table and its scratch.
pub inline fn Scheduler.next(edit self) -> Next {
  @starved_count = 0
  if @running.count == @threads { return :wait(:threads) }
  if @ready_count == 0 {
    return if @running.count == 0 { :done } else { :wait(:ready_tasks) }
  }

  slot = @take_ready() else return :wait(:memory)
  :start(@start(slot))
}

// Returns true if `next` would start a task, and books its memory for a thread that's on its way.
internal fn Scheduler.prepare_next(edit self) -> Bool {
  @starved_count = 0
  if @running.count == @threads or @ready_count == 0 { return false }
  slot = @take_ready() else return false
  @hold_ready(slot)
  true
}

internal fn Scheduler.running_count(self) -> Size { @running.count }

// Returns the position of the next task, if all before it have finished and no other has started.
// One thread can then follow the order from there without asking, and report back by `catch_up`.
internal fn Scheduler.resting_position(self) -> u32? {
  is_at_rest = @report.finished_tasks == @ledger.booked_count and @ready_count > 0
  if is_at_rest { @ledger.booked_count } else { none }
}

// Records that the tasks from the resting position have run one at a time, and that the one at
// `position` has started.
internal fn Scheduler.catch_up(edit self, position: u32) {
  count = Int(position - @ledger.booked_count)
  if count > 0 {
    @ready_count -= Int(@ledger.account(@ledger.upcoming).child_count > 0)
    Skipped { peak_bytes, leaf_count } = @ledger.skip_to(position)
    @ready_count += Int(@ledger.account(@ledger.upcoming).child_count > 0) - leaf_count
    @used_bytes = @ledger.booked_bytes
    @report.finished_tasks += count
    @report.busy_samples += count
    @report.peak_booked_bytes = max(@report.peak_booked_bytes, peak_bytes)
    @report.peak_used_bytes = max(@report.peak_used_bytes, peak_bytes)
  }

  if @next() is not :start(_) { panic("the plan's order fits the ceiling") }
}

// Records that a task has made its table and freed its scratch. Calls `release` with the id of each
// of its children, whose table has to be freed then, since other tasks will be given those bytes.
pub fn Scheduler.finish(edit self, id: Int, release: fn(Int)) fails NotRunning {
  claim if fails { identical(self, old self) }

  short_id = u32.of(id) else fail NotRunning { id }
  slot = @running.remove(short_id) else fail NotRunning { id }
  Account { child_count, outer_children: (first, last), frees, .. } = @ledger.account(slot)
  match child_count {
    0 => {}
    1 => release(first)
    2 => {
      release(min(first, last))
      release(max(first, last))
    }
    else => for child in @plan.children(id) { release(child) }
  }

  @used_bytes -= frees
  @report.finished_tasks += 1
  @report.busy_samples += @running.count + 1
  @report.starved_samples += @starved_count

  parent = @ledger.finish(slot) else return
  @ready_count += 1
  if @ledger.is_booked(parent) { @hold_ready(parent) }
}

// Returns the account of the earliest ready task, or none if there's no memory for it.
inline fn Scheduler.take_ready(edit self) -> u32? {
  if @ready_and_booked.pop(is_earlier) is some(ready) { return u32.wrap(ready) }
  loop {
    slot = @ledger.book_next() else break
    @report.peak_booked_bytes = max(@report.peak_booked_bytes, @ledger.booked_bytes)
    if @ledger.account(slot).unfinished_children == 0 { return slot }
  }

  @starved_count = min(@threads - @running.count, @ready_count)
  none
}

inline fn Scheduler.hold_ready(edit self, slot: u32) {
  @ready_and_booked.push((u64(@ledger.account(slot).position) << 32) | u64(slot), is_earlier)
}

// Returns the task's id.
inline fn Scheduler.start(edit self, slot: u32) -> u32 {
  Account { id, takes, .. } = @ledger.account(slot)
  @running.add(id, slot)
  @ready_count -= 1
  @used_bytes += takes
  @report.peak_used_bytes = max(@report.peak_used_bytes, @used_bytes)
  @report.peak_running = max(@report.peak_running, @running.count)
  id
}

fn is_earlier(a: Ready, b: Ready) -> Bool { a < b }
