// Runs a huge tree of dependent calculations on several threads, under a ceiling on memory.
//
// Describe each `Task`, make a `Plan` from them, and have each thread `work` on a `Run` of it. To
// keep the tables yourself, as on a GPU or in other processes, ask a `Scheduler` what to start, or
// a `TimedScheduler` for a report that's over time. Each of those three has `set_ceiling`, to
// change the ceiling while the work is under way, and `set_target`, to make way for a lower one.
//
// To reuse tables, store those that `pick` chooses, ask a `Replanner` for the `WorkLeft`, and give
// that to the `resume` of a run or a scheduler.

pub module

import tasks
import ./crew { Crew, RollCall }
import ./pace { Pace }
import ./picks
import ./plan as planning
import ./progress { Progress }
import ./report
import ./reuse
import ./roster { Entry, Roster }
import ./scheduler as scheduling
import ./stack { Stack }
import ./stopwatch { Stopwatch }
import ./timed_scheduler
import ./tree

pub type Task = tree.Task
pub type InvalidTree = tree.InvalidTree
pub type Plan = planning.Plan
pub type Scheduler = scheduling.Scheduler
pub type TimedScheduler = timed_scheduler.TimedScheduler
pub type ThreadCount = scheduling.ThreadCount
pub type Next = scheduling.Next
pub type Action = scheduling.Action
pub type Shortage = scheduling.Shortage
pub type CeilingTooLow = scheduling.CeilingTooLow
pub type TargetTooLow = scheduling.TargetTooLow
pub type NotRunning = scheduling.NotRunning
pub type Report = report.Report
pub type Timing = report.Timing
pub type Budget = picks.Budget
pub type Picks = picks.Picks
pub type Replanner = reuse.Replanner
pub type WorkLeft = reuse.WorkLeft
pub type UnknownTask = reuse.UnknownTask

// Chooses the tasks whose tables are worth storing, within a budget of bytes.
//
// A task's cost is 1, plus 1 for each picked child, plus the cost of each other child. It's picked
// if that's at least the spacing, which is the smallest power of two whose picks fit the budget.
pub fn pick(plan: Plan, budget: Budget) -> Picks { picks.within_budget(plan, budget) }

// The root's table, and how the run went.
pub data Outcome<Table: Owned> { table: Table, report: Report }

// There's no table to take, since the run hasn't finished or the table was already taken.
pub data NoOutcome {}

NoOutcome is Shown {
  fn text(self) -> LogLine { "the run hasn't finished, or its outcome was already taken" }
}

// The schedule and the tables that a run's threads share. A table should keep its bytes on the
// heap, since those that are inline can take twice their size while they're moved.
//
// A package can't start threads, so the program does:
//
//     locked port Jobs = treetasks.Run<Table>
//
//     outcome = with Jobs = treetasks.Run<Table>.new(plan, ceiling, threads) {
//       cores.each(threads, _ => treetasks.work(Jobs, compute, Clock.monotonic))
//       Jobs.take_outcome()
//     }
pub port type Run<Table: Owned> {
  // Inside a run, ids are this plan's own. The scheduler's roster turns them into the caller's.
  plan: Plan,
  scheduler: Scheduler,
  // The tables whose parents haven't started, by id. A slot for every task would break the ceiling
  // if a table is stored inline, as an array is.
  tables: Map<Int, Table> = Map(),
  crew: Crew,
  // The position of the task that's running, while a thread follows the order alone. The scheduler
  // hears of that thread's tasks only afterward, and their tables are on its stack.
  stretch: u32? = none,
  pace: Pace = Pace(),
  // The key of the thread that's napping through a trial. Until that ends, tasks run one at a time.
  timekeeper: tasks.Notify? = none,
  // This is dropped as soon as some thread doesn't supply the time.
  stopwatch: Stopwatch?,
  is_abandoned: Bool = false,
}
  claim @scheduler.progress.order == @plan.layout, @plan.needed_bytes <= @scheduler.ceiling()
  claim @scheduler.report.needed_bytes == @plan.needed_bytes
  claim if @stopwatch is some(stopwatch) { stopwatch.threads == @scheduler.threads }
  claim every method {
    @scheduler.threads == old @scheduler.threads
      and identical(@scheduler.roster, old @scheduler.roster)
  }

  claim every method except [set_ceiling] { @scheduler.ceiling() == (old @scheduler).ceiling() }
  claim every method except [set_ceiling, set_target] { @scheduler.keeps_target_of(old @scheduler) }

  // While a thread follows the order alone, no other task is running or booked.
  claim @stretch is none or @scheduler.rests_at(@scheduler.report.finished_tasks)

// Begins a run that books at most `ceiling` bytes, and has at most `threads` tasks running.
pub fn Run.new(plan: Plan, ceiling: Int, threads: ThreadCount) -> Run<Table> fails CeilingTooLow
    uses tasks {
  claim fails == (ceiling < plan.needed_bytes)
  claim if fails {
    fails CeilingTooLow { ceiling, needed_bytes: plan.needed_bytes }
  }

  claim if succeeds {
    result.scheduler.ceiling() == ceiling and result.scheduler.threads == threads
  }

  claim if succeeds {
    result.scheduler.progress == Progress.at_rest(plan.layout, 0)
      and result.scheduler.roster.is_whole()
  }

  Run<Table>.resume(WorkLeft.whole(plan), ceiling, threads)
}

// Does the same for just the work that's left. Give `work` the code that loads a table.
pub fn Run.resume(left: WorkLeft, ceiling: Int, threads: ThreadCount) -> Run<Table>
    fails CeilingTooLow uses tasks {
  claim fails == (ceiling < left.needed_bytes)
  claim if fails {
    fails CeilingTooLow { ceiling, needed_bytes: left.needed_bytes }
  }

  claim if succeeds { result.scheduler.begins(left, ceiling, threads) }

  Run {
    plan: left.plan,
    scheduler: Scheduler.resume(left, ceiling, threads),
    crew: Crew(),
    stopwatch: Stopwatch(threads),
  }
}

// Computes tasks until the run is over, and waits whenever none can start. Call it once per thread.
//
// `compute` gets a task's id and its children's tables, in ascending order of their ids. Those are
// freed when it returns. If it fails then so does this call, and no thread starts another task.
// A panic or a limit that stops this call ends the run too.
//
// To survive a panic, call `tasks.isolated` inside `compute`, and add each task's output to its
// scratch, for the copy that comes out. Isolating this whole call can take twice the ceiling.
//
// If every call is given a `clock`, such as `Clock.monotonic`, the report's averages are over time.
// Otherwise they're over tasks, and can miss what memory cost if the large tasks are the slow ones.
//
// A resumed run calls `load`, in place of `compute`, with the id of each stored table that it
// needs. A load ends the run in all the ways that a calculation can, and panics if you left `load`
// out.
pub fn work<Table: Owned, E>(
  run: port Run<Table>,
  compute: fn(Int, [Table]) -> Table fails E,
  clock: nonblocking fn() -> MonotonicTime? = no_clock,
  load: fn(Int) -> Table fails E = no_loader,
) fails tasks.CancelReason | E uses tasks {
  // This comes first, so that the run knows of a thread however soon it's stopped.
  key = tasks.Notify.new()
  loss_alarm = run.join(key)
  roster = run.roster()

  // This spares a full run a test for each task.
  if roster.is_whole() {
    return take_assignments(run, key, loss_alarm, compute, clock)
  }

  take_assignments(run, key, loss_alarm, (index, inputs) => {
    Entry { id, is_load } = roster.entry(index)
    if is_load { load(id) } else { compute(id, inputs) }
  }, clock)
}

fn take_assignments<Table: Owned, E>(
  run: port Run<Table>,
  key: tasks.Notify,
  loss_alarm: tasks.Notify,
  compute: fn(Int, [Table]) -> Table fails E,
  clock: nonblocking fn() -> MonotonicTime?,
) fails tasks.CancelReason | E uses tasks {
  var assignment = Assignment<Table>.wait
  while assignment is not :stop {
    assignment = match take assignment {
      :job(id, inputs) => run.finish(id, compute_and_free(id, inputs, compute), clock())
      :stretch(stretch) => follow_order(run, stretch, compute, clock)
      :keep_time(nap, alarm) => keep_time(run, nap, alarm)
      :wait | :stop => wait_for_work(run, key, loss_alarm, clock)
    } catch failure {
      run.abandon()
      run.leave(key, clock())
      fail failure
    }
  }

  run.leave(key, clock())
  if tasks.cancel_reason() is some(reason) { fail reason }
}

// Puts a new ceiling in force, from any thread or from inside a calculation, and ends any target.
// It's refused if it's below what the whole order needs, or below the bytes that are booked.
pub fn Run.set_ceiling(edit self, ceiling: Int) fails CeilingTooLow uses tasks {
  spec least = (old @scheduler).least_ceiling()

  claim fails == (ceiling < least)
  claim if fails { fails CeilingTooLow { ceiling, needed_bytes: least } }
  claim if fails { identical(self, old self) } else { @scheduler.ceiling() == ceiling }
  claim if succeeds { @scheduler.booking_limit() == ceiling }
  claim @scheduler.progress == old @scheduler.progress, identical(@tables, old @tables)

  @scheduler.set_ceiling(ceiling)
  @wake_one_if_needed()
}

// Books a further task only if the booked bytes would then fit `target`, until another is set or
// any ceiling is accepted. To give memory back, call this, and then ask for a ceiling of the same
// amount until it's accepted. That's at the latest once the tasks that are booked now have
// finished.
pub fn Run.set_target(edit self, target: Int) fails TargetTooLow uses tasks {
  spec need = (old @plan).needed_bytes

  claim fails == (target < need)
  claim if fails { fails TargetTooLow { target, needed_bytes: need } }
  claim if fails { identical(self, old self) }
  claim if succeeds { @scheduler.has_target(old @scheduler, target) }
  claim @scheduler.progress == old @scheduler.progress, identical(@tables, old @tables)

  @scheduler.set_target(target)
  @wake_one_if_needed()
}

// Takes the root's table out of a run that has finished.
pub fn Run.take_outcome(edit self) -> Outcome<Table> fails NoOutcome {
  claim if succeeds and result.report.timing is some(timing) { timing.fits(@scheduler.threads) }

  table = @tables.swap_remove(@plan.root()) else fail NoOutcome {}
  Outcome { table, report: Report { ..@scheduler.report, timing: @stopwatch?.timing } }
}

// What `work` has for a clock if it isn't given one.
pub fn no_clock() -> MonotonicTime? { none }

// What it has for loading code if it isn't given any.
pub fn no_loader<Table: Owned>(id: Int) -> Table {
  panic("the table of task {id} has to be loaded, but `work` wasn't given `load`")
}

// This owns the inputs, so they're freed before the scheduler can give their bytes to another task.
fn compute_and_free<Table: Owned, E>(
  id: Int,
  take inputs: List<Table>,
  compute: fn(Int, [Table]) -> Table fails E,
) -> Table fails tasks.CancelReason | E {
  table = compute(id, inputs)
  stop_if_canceled()
  table
}

// Computes tasks in the plan's order, with none of the scheduler's bookkeeping. Just one thread is
// busy throughout, so the clock is only read at the end.
fn follow_order<Table: Owned, E>(
  run: port Run<Table>,
  stretch: Stretch,
  compute: fn(Int, [Table]) -> Table fails E,
  clock: nonblocking fn() -> MonotonicTime?,
) -> Assignment<Table> fails tasks.CancelReason | E uses tasks {
  spec order = stretch.plan.layout

  // Each task is the next in the order. Beside the tables that are left, it fits the plan's need,
  // and so any ceiling or target that may be set meanwhile.
  claim before Stack.reduce(_, step, _) {
    done = Progress.at_rest(order, stretch.start + Stack.reduce.calls.size)
    done.is_ready(step.id)
      and done.after_starting(step.id).bytes_in_use() <= stretch.plan.needed_bytes
      and order.position(step.id) == stretch.start + Stack.reduce.calls.size
  }

  Stretch { plan, start, can_be_joined, roll_call } = stretch
  last = plan.task_count() - 1
  var stack = Stack<Table>.new(), position = start
  var is_only_worker = true, next_look = 0
  loop {
    invariant position == start + Stack.reduce.calls.size

    step = plan.step(position)
    proof progress.next_task_fits(order, plan.needed_bytes, position)
    if step.child_count > stack.size() {
      for (id, table) in take run.take_inputs(step.id) { stack.push(id, table) }
    }

    stack.reduce(step, compute)
    if can_be_joined {
      // A trial's tasks are tiny, so it's soon enough to let a cancel arrive after every few.
      if position % 8 == 0 or tasks.is_canceled() { stop_if_canceled() }
      if position == last or roll_call.is_out_of_date() or not run.advance() { break }
    } else {
      stop_if_canceled()

      // Looking for a lost worker would slow a run on one thread by a fifth, if its tasks are tiny.
      // So until there's another to lose, it looks ever more rarely, and just before the root.
      if position >= next_look {
        if position == last or roll_call.is_out_of_date() { break }
        is_only_worker = is_only_worker and run.worker_count() == 1
        if is_only_worker { next_look = min(position + position / 100, last - 1) }
      }
    }

    position += 1
  }

  run.end_stretch(position, stack, clock())
}

// Naps for as long as one thread does better alone.
fn keep_time<Table: Owned>(
  run: port Run<Table>,
  nap: Duration,
  alarm: tasks.Notify,
) -> Assignment<Table> uses tasks {
  loop {
    is_full_nap = tasks.cancel_on_wake(alarm, () => tasks.sleep(nap)) == :woke
    if not run.extend_trial(is_full_nap) { return :wait }
  }
}

// A cancel cuts a task's waits short, so its table may be only partly made. `may_wait` also lets a
// cancel reach a thread that never has to wait.
inline fn stop_if_canceled() fails tasks.CancelReason uses tasks {
  if not tasks.may_wait() and tasks.cancel_reason() is some(reason) { fail reason }
}

fn wait_for_work<Table: Owned>(
  run: port Run<Table>,
  key: tasks.Notify,
  loss_alarm: tasks.Notify,
  clock: nonblocking fn() -> MonotonicTime?,
) -> Assignment<Table> uses tasks {
  next = tasks.cancel_on_wake(
    loss_alarm,
    () => key.wait_for_item(() => run.assign_or_wait(key, clock())),
  )
  if take next is :ok(assignment) { return assignment }
  if tasks.is_canceled() { :stop } else { :wait }
}

// A thread is to follow the order alone, from `start`. If others may join in, it has to ask before
// each task, so that they can begin at the very next one however long this one takes. It stops once
// the roll call is out of date, since no other thread may be left to notice a loss.
internal type Stretch { plan: Plan, start: u32, can_be_joined: Bool, roll_call: RollCall }

// What a thread should do next.
internal type Assignment<Table: Owned> =
  // Compute the task with this id, from its children's tables.
  | job(Int, List<Table>)
  | stretch(Stretch)
  // Take naps of this length through a trial. The key is woken when the run is over.
  | keep_time(Duration, tasks.Notify)
  | wait
  | stop

internal fn Run.roster(self) -> Roster { @scheduler.roster }

internal fn Run.worker_count(self) -> Size { @crew.size() }

// Returns the key that's woken if a worker is lost.
internal fn Run.join(edit self, key: tasks.Notify) -> tasks.Notify uses tasks {
  @crew.join(key)
  @crew.loss_alarm
}

// Returns none if the thread has to wait, in which case its key will be woken.
internal fn Run.assign_or_wait(
  edit self,
  key: tasks.Notify,
  now: MonotonicTime?,
) -> Assignment<Table>? uses tasks {
  @crew.stop_waiting(key)
  assignment = @assign()
  @record_time(now)
  if assignment is not :wait { return assignment }
  @crew.start_waiting(key)
  none
}

// A canceled thread may already have been woken, for a task or a lost worker, so it passes that on.
internal fn Run.leave(edit self, key: tasks.Notify, now: MonotonicTime?) uses tasks {
  @crew.leave(key)
  if @crew.finds_a_loss() { @abandon() }
  @wake_one_if_needed()
  @record_time(now)
}

fn Run.assign(edit self) -> Assignment<Table> uses tasks {
  spec before = (old @scheduler).progress

  // A thread gets only a task that the scheduler has started, or a stretch from where it rests.
  claim match result {
    :job(id, _) => old @stretch is none
      and before.is_ready(id)
      and @scheduler.progress == before.after_starting(id)
    :stretch(stretch) => old @stretch is none
      and @stretch == stretch.start
      and @scheduler.rests_at(stretch.start)
      and stretch.plan.layout == before.order
      and stretch.plan.needed_bytes == @plan.needed_bytes
    else => @scheduler.progress == before
  }

  if @crew.finds_a_loss() { @abandon() }
  if @is_abandoned { return :stop }
  if @stretch is not none { return :wait }

  Report { threads, finished_tasks, .. } = @scheduler.report
  is_alone = threads == 1 or @timekeeper is not none
  if @scheduler.running_count() > 0 {
    if is_alone { return :wait }
    if @pace.begin_trial(finished_tasks) {
      alarm = tasks.Notify.new()
      @timekeeper = alarm
      return :keep_time(@pace.nap, alarm)
    }
  } else if is_alone and @scheduler.resting_position() is some(start) {
    @stretch = start
    return :stretch(Stretch {
      plan: @plan,
      start,
      can_be_joined: threads > 1,
      roll_call: @crew.latest_roll_call,
    })
  }

  match @scheduler.start_earliest() {
    :start(id) => {
      @wake_one_if_needed()
      :job(id, @plan.children(id).map(child => {
        @tables.swap_remove(child)
          else panic("a task starts once, after its children have finished")
      }))
    }
    :wait(_) => :wait
    :done => {
      @wake_all()
      :stop
    }
  }
}

// Keeps a task's table, and gives its thread the next assignment while the lock is still held.
internal fn Run.finish(
  edit self,
  id: Int,
  take table: Table,
  now: MonotonicTime?,
) -> Assignment<Table> uses tasks {
  @tables[id] = table
  callers_id = @scheduler.roster.entry(id).id
  @scheduler.finish(callers_id, _ => {}) catch _ { panic("each job ends once") }
  assignment = @assign()
  @record_time(now)
  assignment
}

// Moves a stretch on to its next task. Returns false if other threads have joined in.
internal fn Run.advance(edit self) -> Bool {
  edit position = @stretch else return false
  position += 1
  true
}

// Hands over the tables of those of a task's children that finished before the stretch began.
internal fn Run.take_inputs(edit self, id: u32) -> List<(u32, Table)> {
  @plan.children(id).filter_map(child => (child, try @tables.swap_remove(child)))
}

// Returns true if the trial goes on. If not, any stretch ends at the task that's now running. The
// tables on its stack are all for that task or its ancestors, so no other thread needs them yet.
internal fn Run.extend_trial(edit self, is_full_nap: Bool) -> Bool uses tasks {
  finished_tasks = if @stretch is some(position) {
    Int(position)
  } else {
    @scheduler.report.finished_tasks
  }

  if is_full_nap and @pace.is_kept(finished_tasks) { return true }

  @timekeeper = none
  if @stretch.take() is some(position) { @scheduler.catch_up(position) }
  false
}

// Takes over a thread's stack, whose newest table is from the task at `position`.
internal fn Run.end_stretch(
  edit self,
  position: u32,
  take stack: Stack<Table>,
  now: MonotonicTime?,
) -> Assignment<Table> uses tasks {
  if @stretch.take() is not none { @scheduler.catch_up(position) }
  (id, table) = stack.pop() else panic("a stretch has at least one task")
  while stack.pop() is some((earlier_id, earlier)) { @tables[earlier_id] = earlier }
  @finish(id, table, now)
}

// Tells the stopwatch what the threads are doing from now on.
inline fn Run.record_time(edit self, now: MonotonicTime?) {
  time = now else {
    @stopwatch = none
    return
  }

  edit stopwatch = @stopwatch else return
  busy = if @stretch is none { @scheduler.running_count() } else { 1 }

  // The scheduler doesn't know of threads that a trial has idled, or that aren't inside `work`.
  is_alone = @stretch is not none or @timekeeper is not none
  willing = if is_alone { 0 } else { max(@crew.size() - busy, 0) }
  stopwatch.record(time, busy, starved: min(willing, @scheduler.starved_count))
}

internal fn Run.abandon(edit self) uses tasks {
  @is_abandoned = true
  @wake_all()
}

// Wakes a thread to start a task or to keep time. It does the same in its turn, if there's more.
fn Run.wake_one_if_needed(edit self) uses tasks {
  is_alone = @stretch is not none or @timekeeper is not none
  if is_alone or not @crew.is_anyone_waiting() { return }
  if @scheduler.prepare_next() or @pace.is_trial_due(@scheduler.report.finished_tasks) {
    @crew.wake_one()
  }
}

fn Run.wake_all(edit self) uses tasks {
  @crew.wake_all()
  if @timekeeper is some(alarm) { alarm.wake_all() }
}
