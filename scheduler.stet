// Decides which task to start next. It has no threads or tables of its own.
//
// It always picks the ready task that's earliest in the plan's order, and starts it once that task
// and every earlier one is booked. It books no further ahead than that.
//
// Here an `id` is the caller's. An `index` is a task's number in the plan that's being run, and
// so is what that plan, its order and the ledger call an id. The roster converts between them.
part ceiling_terms, proofs/scheduler

import ./books as bookkeeping { Books, replaced }
import ./ledger as ledgers { Account, Ledger, Skipped }
import ./order as orders { Order }
import ./plan { Plan }
import ./progress as events { Progress }
import ./report { Report }
import ./reuse { WorkLeft }
import ./roster { Entry, Roster }
import ./running { Running }

pub type ThreadCount = Int where it >= 1

// `ceiling` was refused, and `needed_bytes` is the least that would have been accepted. Once tasks
// are booked, that may be more than the tree needs.
pub data CeilingTooLow { ceiling: Int, needed_bytes: Int }

CeilingTooLow is Shown {
  fn text(self) -> LogLine {
    "a ceiling of {@ceiling} bytes is too low: the least possible for now is {@needed_bytes}"
  }
}

// `target` was refused, since it's below what the order needs.
pub data TargetTooLow { target: Int, needed_bytes: Int }

TargetTooLow is Shown {
  fn text(self) -> LogLine {
    "a target of {@target} bytes is too low: the order needs {@needed_bytes}"
  }
}

// A task was reported as finished when it hadn't been started, or for a second time.
pub data NotRunning { id: Int }

NotRunning is Shown {
  fn text(self) -> LogLine { "task {@id} isn't running" }
}

// What to do now: start the task with this id, wait until some task finishes, or stop.
pub type Next = start(Int) | wait(Shortage) | done

// The same, but it says whether the task's table is to be calculated, or loaded from your store.
pub type Action = calculate(Int) | load(Int) | wait(Shortage) | done

// What keeps another task from starting. It's `memory` only if a thread and a task are both ready.
pub type Shortage = threads | ready_tasks | memory

// A booked task that can start. Its position is in the high half, so that the earliest is the
// least, and its account's slot is in the low half.
type Ready = u64

// `booked_count` is how many tasks had been booked when it was set.
type Target { bytes: Int, booked_count: ProofOnly<Int> }

// The state of one run of a plan.
pub type Scheduler {
  plan: Plan,
  internal readonly roster: Roster,
  internal readonly threads: ThreadCount,
  ledger: Ledger,
  running: Running,
  // Counts the tasks that haven't started and whose children have all finished.
  ready_count: Size,
  // Those of them that are booked.
  ready_and_booked: Heap<Ready> = Heap(),
  used_bytes: Int = 0,
  // The threads that lacked only memory, as of the last call of `next`.
  internal readonly starved_count: Size = 0,
  // Describes the run so far, and holds the ceiling that's in force.
  pub readonly report: Report,
  // The target that stands, if any.
  target: Target? = none,
  // The lower of the ceiling and the target. Working it out for each task would cost 2%.
  limit: Int,
  // The tasks that have been handed out, and those that the caller has finished.
  internal readonly progress: ProofOnly<Progress>,
}
  claim @progress.order == @plan.layout, is_covered(@progress, @ledger)
  claim holds_running(@running, @ledger, @progress)
  claim holds_keys(@ready_and_booked.items(), @progress.order, ready_keys(@ledger, @progress))
  claim @progress.running_count() + @starved_count <= @threads, @report.threads == @threads
  claim @running.count == @progress.running_count(), @ready_count == @progress.ready_count()
  claim @used_bytes == @progress.bytes_in_use(),
    @report.finished_tasks == @progress.finished_count()
  claim @ledger.plan.needed_bytes == @plan.needed_bytes, @report.needed_bytes == @plan.needed_bytes
  claim @plan.needed_bytes <= @report.ceiling, @ledger.booked_bytes <= @report.ceiling
  claim if @report.lowered_from is some(highest) { highest > @report.ceiling }
  claim if @target is some(target) { target.is_respected_by(@ledger) }
  claim @limit == @booking_limit()
  claim every method { @threads == old @threads and identical(@roster, old @roster) }
  claim every method { @report.needed_bytes == old @report.needed_bytes }
  claim every method except [set_ceiling] {
    @ceiling() == (old self).ceiling() and @report.lowered_from == old @report.lowered_from
  }

  claim every method except [set_ceiling, set_target] { @keeps_target_of(old self) }

  // A task is booked only if the booked bytes then fit both the target and the ceiling.
  claim every method {
    @ledger.booked_count == old @ledger.booked_count or @ledger.booked_bytes <= @booking_limit()
  }

// Begins a run that books at most `ceiling` bytes, and has at most `threads` tasks running.
pub fn Scheduler.new(plan: Plan, ceiling: Int, threads: ThreadCount) -> Scheduler
    fails CeilingTooLow {
  claim fails == (ceiling < plan.needed_bytes)
  claim if fails {
    fails CeilingTooLow { ceiling, needed_bytes: plan.needed_bytes }
  }

  claim if succeeds { result.begins(WorkLeft.whole(plan), ceiling, threads) }

  Scheduler.resume(WorkLeft.whole(plan), ceiling, threads)
}

// Does the same for just the work that's left. Ask for its tasks by `next_action`.
pub fn Scheduler.resume(left: WorkLeft, ceiling: Int, threads: ThreadCount) -> Scheduler
    fails CeilingTooLow {
  claim fails == (ceiling < left.needed_bytes)
  claim if fails {
    fails CeilingTooLow { ceiling, needed_bytes: left.needed_bytes }
  }

  claim if succeeds { result.begins(left, ceiling, threads) }

  WorkLeft { plan, roster, .. } = left
  if ceiling < plan.needed_bytes {
    fail CeilingTooLow { ceiling, needed_bytes: plan.needed_bytes }
  }

  ledger = Ledger(plan)
  running = Running(min(threads, plan.leaf_count))
  proof first_is_a_leaf(plan.layout)
  proof events.of_rest(plan.layout, 0)
  proof rest_is_tracked(ledger, running, 0)
  Scheduler {
    plan,
    roster,
    threads,
    ledger,
    running,
    ready_count: plan.leaf_count,
    report: Report {
      ceiling,
      needed_bytes: plan.needed_bytes,
      threads,
      planned_loads: roster.load_count,
      skipped_tasks: roster.skipped_count,
    },
    limit: ceiling,
    progress: proof_only(Progress.at_rest(plan.layout, 0)),
  }
}

// It has the caller's work, ceiling and threads, and nothing has started.
pub spec fn Scheduler.begins(self, left: WorkLeft, ceiling: Int, threads: Int) -> Bool {
  @ceiling() == ceiling
    and @booking_limit() == ceiling
    and @report.highest_ceiling() == ceiling
    and @report.needed_bytes == left.needed_bytes
    and @threads == threads
    and identical(@roster, left.roster)
    and @progress == Progress.at_rest(left.plan.layout, 0)
}

pub fn Scheduler.ceiling(self) -> Int { @report.ceiling }

// Puts a new ceiling in force, and ends any target. It's refused if it's below what the whole order
// needs, or below the bytes that are booked, since those can't be taken back.
pub fn Scheduler.set_ceiling(edit self, ceiling: Int) fails CeilingTooLow {
  spec least = (old self).least_ceiling()

  claim fails == (ceiling < least)
  claim if fails { fails CeilingTooLow { ceiling, needed_bytes: least } }
  claim if fails { identical(self, old self) } else { @differs_by_ceiling(old self, ceiling) }
  claim never panics
  claim terminates

  // No table or running task is left without room.
  claim @progress.bytes_in_use() <= @ceiling()

  needed_bytes = max(@plan.needed_bytes, @ledger.booked_bytes)
  if ceiling < needed_bytes { fail CeilingTooLow { ceiling, needed_bytes } }

  highest = @report.highest_ceiling()
  @report.ceiling = ceiling
  @report.lowered_from = if ceiling < highest { highest } else { none }
  @target = none
  @limit = ceiling
}

// Books a further task only if the booked bytes would then fit `target`, until another is set or
// any ceiling is accepted. A ceiling of that amount is accepted, at the latest, once the tasks that
// are booked now have finished. The target is refused only if it's below what the order needs.
pub fn Scheduler.set_target(edit self, target: Int) fails TargetTooLow {
  spec need = (old @report).needed_bytes

  claim fails == (target < need)
  claim if fails { fails TargetTooLow { target, needed_bytes: need } }
  claim if fails { identical(self, old self) } else { @differs_by_target(old self, target) }
  claim never panics
  claim terminates

  if target < @plan.needed_bytes {
    fail TargetTooLow { target, needed_bytes: @plan.needed_bytes }
  }

  @target = Target { bytes: target, booked_count: proof_only(Int(@ledger.booked_count)) }
  @limit = min(target, @report.ceiling)
}

// Returns the bytes that are in use, or set aside for tasks that haven't started.
pub fn Scheduler.booked_bytes(self) -> Int {
  claim result <= @ceiling()

  // They cover every table that hasn't been released, and every running task's scratch.
  claim result >= @progress.bytes_in_use() by { bookings_cover_use(@progress, @ledger) }

  @ledger.booked_bytes
}

// Says that a scheduler may give this answer, and what it does to the progress.
pub spec fn may_answer(before: Progress, next: Next, after: Progress) -> Bool {
  (next is :done) == before.is_done() and match next {
    // A task starts only once, and only after all of its children have finished.
    :start(index) => before.is_ready(index) and after == before.after_starting(index)
    // No branch is stranded. The caller only ever waits for a task that's running.
    :wait(_) => before.running_count() > 0 and after == before
    :done => after == before
  }
}

// Hands out a task if one can start. The caller may then allocate its table and its scratch.
//
// It panics if there's anything to load, since the caller would take a load for a calculation.
pub inline fn Scheduler.next(edit self) -> Next {
  claim may_answer(old @progress, result, @progress), @roster.is_whole()
  claim terminates

  if not @roster.is_whole() {
    panic("this work has tables to load, so ask by `next_action`")
  }

  @start_earliest()
}

// Does the same for any work, and tells a load from a calculation. A load has no inputs.
pub fn Scheduler.next_action(edit self) -> Action {
  claim match result {
    :calculate(id) | :load(id) => @roster.index_of(id) is some(index)
      and may_answer(old @progress, :start(index), @progress)
      and (result is :load(_)) == @roster.loads_at(index)
    :wait(shortage) => may_answer(old @progress, :wait(shortage), @progress)
    :done => may_answer(old @progress, :done, @progress)
  }

  claim terminates

  match @start_earliest() {
    :start(index) => {
      Entry { id, is_load } = @roster.entry(index)
      if is_load { :load(id) } else { :calculate(id) }
    }
    :wait(shortage) => :wait(shortage)
    :done => :done
  }
}

// Does the same, but its `:start` has the task's index.
internal inline fn Scheduler.start_earliest(edit self) -> Next {
  spec before = old @progress

  claim may_answer(before, result, @progress)
  claim terminates

  // With nothing booked, it goes on in the plan's order.
  claim if result is :start(index) and (old @ledger).books.are_at_rest() {
    before.order.position(index) == old @ledger.booked_count
  }

  proof events.of_end(@progress)
  @starved_count = 0
  if @running.count == @threads { return :wait(:threads) }
  if @ready_count == 0 {
    return if @running.count == 0 { :done } else { :wait(:ready_tasks) }
  }

  slot = take_ready(
    edit @ledger,
    edit @ready_and_booked,
    edit @report.peak_booked_bytes,
    @limit,
    @progress,
  ) else {
    proof running_is_kept(@running, @ledger, @progress, old @ledger)
    @blame_memory()
    return :wait(:memory)
  }

  Account { id: index, takes, .. } = @ledger.account(slot)
  proof slot_is_idle(@running, @ledger, @progress, old @ledger, index)
  proof ledgers.of_task(@ledger, index)
  @running.add(index, slot)
  @ready_count -= 1
  @used_bytes += takes
  @report.peak_used_bytes = max(@report.peak_used_bytes, @used_bytes)
  @report.peak_running = max(@report.peak_running, @running.count)
  proof starting_is_tracked(old @running, @running, @ledger, @progress, slot)
  proof events.of_starting(@progress, index)
  @progress = proof_only(@progress.after_starting(index))
  :start(index)
}

// Returns true if `next` would start a task, and books its memory for a thread that's on its way.
internal fn Scheduler.prepare_next(edit self) -> Bool {
  claim @progress == old @progress

  @starved_count = 0
  if @running.count == @threads or @ready_count == 0 { return false }
  taken = take_ready(
    edit @ledger,
    edit @ready_and_booked,
    edit @report.peak_booked_bytes,
    @limit,
    @progress,
  )
  if taken is some(slot) {
    hold_ready(edit @ready_and_booked, @ledger, slot, @progress)
  } else {
    @blame_memory()
  }

  taken is not none
}

internal fn Scheduler.running_count(self) -> Size { @running.count }

// Returns the position of the next task, if all before it have finished and no other has started.
// One thread can then follow the order from there without asking, and report back by `catch_up`.
internal fn Scheduler.resting_position(self) -> u32? {
  claim if result is some(position) { @rests_at(position) }

  proof rest_is_seen(self)
  is_at_rest = @report.finished_tasks == @ledger.booked_count and @ready_count > 0
  if is_at_rest { @ledger.booked_count } else { none }
}

internal spec fn Scheduler.rests_at(self, position: Int) -> Bool {
  position == @ledger.booked_count
    and position < @progress.order.size()
    and @progress == Progress.at_rest(@progress.order, position)
}

// Records that the tasks from the resting position have run one at a time, and that the one at
// `position` has started.
internal fn Scheduler.catch_up(edit self, position: u32) {
  spec order = (old @progress).order

  require position < @plan.task_count()
  proved require @rests_at(@report.finished_tasks)
  claim @progress == Progress.at_rest(order, position).after_starting(order.id_at(position))

  proof rest_is_empty(self, @report.finished_tasks)
  proof events.of_rest(order, @ledger.booked_count)
  proof events.of_rest(order, position)
  count = Int(position - @ledger.booked_count)
  if count > 0 {
    @report.loaded_tasks += count_loads(@plan, @roster, @ledger.booked_count, position)
    @ready_count -= Int(@ledger.account(@ledger.upcoming).child_count > 0)
    Skipped { peak_bytes, leaf_count } = @ledger.skip_to(position)
    @ready_count += Int(@ledger.account(@ledger.upcoming).child_count > 0) - leaf_count
    @used_bytes = @ledger.booked_bytes
    @report.finished_tasks += count
    @report.busy_samples += count
    @report.peak_booked_bytes = max(@report.peak_booked_bytes, peak_bytes)
    @report.peak_used_bytes = max(@report.peak_used_bytes, peak_bytes)
    @progress = proof_only(Progress.at_rest(order, position))

    // Without this step, the count is proved only by the longer search.
    prove @ready_count == @progress.ready_count()
    proof rest_is_tracked(@ledger, @running, position)
  }

  proof orders.is_alone_at(order, position)
  _ = @start_earliest()
}

// Counts the loads from one position in the order up to another.
fn count_loads(plan: Plan, roster: Roster, start: Int, end: Int) -> Int {
  if roster.is_whole() { return 0 }
  var count = 0
  for position in start..end { count += Int(roster.entry(plan.step(position).id).is_load) }
  count
}

// Records that a task has made its table and freed its scratch. Calls `release` with the id of each
// of its children, whose table has to be freed then, since other tasks will be given those bytes.
pub fn Scheduler.finish(edit self, id: Int, release: fn(Int)) fails NotRunning {
  spec planned_index = (old @roster).index(id)

  claim if fails { identical(self, old self) }
  claim succeeds == (old @progress).is_running(planned_index)
  claim if succeeds { @progress == (old @progress).after_finishing(planned_index) }

  index = @roster.index_of(id) else fail NotRunning { id }
  if not @finish_at(index, release) { fail NotRunning { id } }
}

// Does the same for the task at an index. Returns false if it isn't running.
internal fn Scheduler.finish_at(edit self, index: Int, release: fn(Int)) -> Bool {
  claim if not result { identical(self, old self) }
  claim result == (old @progress).is_running(index)
  claim if result { @progress == (old @progress).after_finishing(index) }

  proof running_is_found(@running, @ledger, @progress, index)
  short_index = u32.of(index) else return false
  slot = @running.remove(short_index) else return false
  Account { child_count, outer_children: (first, last), frees, .. } = @ledger.account(slot)
  proof orders.of_small_family(@progress.order, index)
  match child_count {
    0 => {}
    1 => release(@roster.entry(first).id)
    2 => {
      release(@roster.entry(min(first, last)).id)
      release(@roster.entry(max(first, last)).id)
    }
    else => for child in @plan.children(index) { release(@roster.entry(child).id) }
  }

  @used_bytes -= frees
  @report.finished_tasks += 1
  if @roster.entry(index).is_load { @report.loaded_tasks += 1 }
  @report.busy_samples += @running.count + 1
  @report.starved_samples += @starved_count

  ready_parent = @ledger.finish(slot)
  proof finishing_is_tracked(old self, @running, @ledger, index)
  proof events.of_finishing(@progress, index)
  proof ledgers.of_task(@ledger, @progress.order.parent(index))
  @progress = proof_only(@progress.after_finishing(index))
  parent_slot = ready_parent else return true
  @ready_count += 1
  if @ledger.is_booked(parent_slot) {
    hold_ready(edit @ready_and_booked, @ledger, parent_slot, @progress)
  }

  true
}

inline fn Scheduler.blame_memory(edit self) {
  claim identical(self, Scheduler { ..old self, starved_count: @starved_count })

  @starved_count = min(@threads - @running.count, @ready_count)
}

// Returns the slot of the earliest ready task, or none if it doesn't fit `limit`. This and the
// next function do only part of a change, so they're given a scheduler's fields and not all of it.
inline fn take_ready(
  edit ledger: Ledger,
  edit queue: Heap<Ready>,
  edit peak_booked_bytes: Int,
  limit: Int,
  progress: ProofOnly<Progress>,
) -> u32? {
  proved require is_covered(progress, ledger),
    holds_keys(queue.items(), progress.order, ready_keys(ledger, progress))
  proved require limit >= ledger.plan.needed_bytes
  claim is_covered(progress, ledger), keeps_slots(old ledger, ledger)
  claim identical(ledger, old ledger) or ledger.booked_bytes <= limit
  claim if result is some(slot) {
    is_taken(queue.items(), ledger, progress, slot)
  } else {
    progress.running_count() > 0
      and holds_keys(queue.items(), progress.order, ready_keys(ledger, progress))
  }

  claim if result is some(slot) and (old ledger).books.are_at_rest() {
    progress.order.position(ledger.id_in(slot)) == old ledger.booked_count
  }

  if queue.pop(is_earlier) is some(ready) {
    proof key_is_taken((old queue).items(), queue.items(), ledger, progress, ready)
    return u32.wrap(ready)
  }

  loop {
    // No task that's booked so far is ready.
    invariant is_covered(progress, ledger),
      holds_keys([], progress.order, ready_keys(ledger, progress))
    invariant identical(ledger, old ledger) or not (old ledger).books.are_at_rest()
    decreases progress.order.size() - ledger.booked_count

    spec before = ledger
    proof idle_is_at_rest(ledger, progress)
    slot = try ledger.book_next(limit)
    proof booking_is_tracked(before, ledger, progress)
    peak_booked_bytes = max(peak_booked_bytes, ledger.booked_bytes)
    if ledger.account(slot).unfinished_children == 0 { return slot }
  }
}

inline fn hold_ready(
  edit queue: Heap<Ready>,
  ledger: Ledger,
  slot: u32,
  progress: ProofOnly<Progress>,
) {
  proved require is_covered(progress, ledger), is_taken(queue.items(), ledger, progress, slot)
  claim holds_keys(queue.items(), progress.order, ready_keys(ledger, progress))

  ready = (u64(ledger.account(slot).position) << 32) | u64(slot)
  queue.push(ready, is_earlier)
  proof key_is_held((old queue).items(), queue.items(), ledger, progress, slot, ready)
}

fn is_earlier(a: Ready, b: Ready) -> Bool { a < b }
