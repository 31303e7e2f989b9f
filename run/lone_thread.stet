// Lets one thread follow the plan's order alone, which is far quicker than sharing tiny tasks.
//
// The tasks that it runs in a row are a *stretch*. It books nothing for them, and keeps their
// tables on a stack of its own. The scheduler catches up afterward.
//
// A run with `threads: 1` is all one stretch. Any other has one only in a trial (see pace.stet),
// while a second thread, the *timekeeper*, naps and decides how long the trial goes on.
part of treetasks

// A trial's tasks are tiny, so it's soon enough to let a cancel arrive once in this many.
const tasks_per_cancel_check = 8

// The only worker may put off looking for a loss by one task, for every so many that have run.
const tasks_per_skipped_look = 100

// A thread is to follow the order alone, from `start`. It stops once the roll call is out of date,
// since no other thread may be left to notice a loss.
internal type Stretch { plan: Plan, start: u32, is_trial: Bool, roll_call: RollCall }

fn work_alone<Table: Owned, E>(
  run: port Run<Table>,
  stretch: Stretch,
  compute: fn(Int, [Table]) -> Table fails E,
  clock: nonblocking fn() -> MonotonicTime?,
) -> Assignment<Table> fails tasks.CancelReason | E uses tasks {
  (roll_call, last) = (stretch.roll_call, stretch.plan.task_count() - 1)
  if stretch.is_trial {
    return follow_order(run, stretch, compute, clock, position => {
      trial_goes_on(run, roll_call, position, last)
    })
  }

  var lookout = Lookout { roll_call, last }
  follow_order(run, stretch, compute, clock, position => lookout.goes_on(run, position))
}

// Computes tasks in the plan's order, and gives `goes_on` the position of each as it finishes. Just
// one thread is busy throughout, so the clock is only read at the end.
fn follow_order<Table: Owned, E>(
  run: port Run<Table>,
  stretch: Stretch,
  compute: fn(Int, [Table]) -> Table fails E,
  clock: nonblocking fn() -> MonotonicTime?,
  goes_on: fn(u32) -> Bool fails tasks.CancelReason,
) -> Assignment<Table> fails tasks.CancelReason | E uses tasks {
  spec order = stretch.plan.layout

  // Each task is the next in the order. Beside the tables that are left, it fits the plan's need,
  // and so any ceiling or target that may be set meanwhile.
  claim before Stack.reduce(_, step, _) {
    done = Progress.at_rest(order, stretch.start + Stack.reduce.calls.size)
    done.is_ready(step.id)
      and done.after_starting(step.id).bytes_in_use() <= stretch.plan.needed_bytes
      and order.position(step.id) == stretch.start + Stack.reduce.calls.size
  }

  Stretch { plan, start, .. } = stretch
  var stack = Stack<Table>.new(), position = start
  loop {
    invariant position == start + Stack.reduce.calls.size

    step = plan.step(position)
    proof progress.next_task_fits(order, plan.needed_bytes, position)
    if step.child_count > stack.size() {
      for (index, table) in take run.take_inputs(step.id) { stack.push(index, table) }
    }

    stack.reduce(step, compute)
    if not goes_on(position) { break }
    position += 1
  }

  run.end_stretch(position, stack, clock())
}

// Says when a trial's stretch ends. It asks the run before each task, so that the other threads can
// begin at the very next one, however long this one takes.
inline fn trial_goes_on<Table: Owned>(
  run: port Run<Table>,
  roll_call: RollCall,
  position: u32,
  last: Int,
) -> Bool fails tasks.CancelReason uses tasks {
  if position % tasks_per_cancel_check == 0 or tasks.is_canceled() { stop_if_canceled() }
  position != last and not roll_call.is_out_of_date() and run.advance()
}

// Says when the stretch of a run with `threads: 1` ends. Looking for a lost worker after each task
// would slow that run by a fifth, if its tasks are tiny. So until there's another worker to lose,
// it looks ever more rarely, and just before the root.
type Lookout {
  roll_call: RollCall,
  // The root's position.
  last: Int,
  next_look: Int = 0,
  is_only_worker: Bool = true,
}

inline fn Lookout.goes_on<Table: Owned>(edit self, run: port Run<Table>, position: u32) -> Bool
    fails tasks.CancelReason uses tasks {
  stop_if_canceled()
  if position < @next_look { return true }
  if position == @last or @roll_call.is_out_of_date() { return false }

  @is_only_worker = @is_only_worker and run.worker_count() == 1
  if @is_only_worker {
    @next_look = min(position + position / tasks_per_skipped_look, @last - 1)
  }

  true
}

// Naps for as long as one thread does better alone.
fn keep_time<Table: Owned>(
  run: port Run<Table>,
  nap: Duration,
  alarm: tasks.Notify,
) -> Assignment<Table> uses tasks {
  loop {
    is_full_nap = tasks.cancel_on_wake(alarm, () => tasks.sleep(nap)) == :woke
    if not run.extend_trial(is_full_nap) { return :wait }
  }
}

// While this is true, tasks run one at a time, and the other threads are meant to be idle.
inline fn Run.is_left_to_one_thread(self) -> Bool {
  @scheduler.threads == 1 or @timekeeper is not none
}

fn Run.begin_stretch(edit self, start: u32) -> Stretch {
  proved require @is_left_to_one_thread(), @scheduler.rests_at(@scheduler.report.finished_tasks)

  @stretch = start
  Stretch {
    plan: @plan,
    start,
    is_trial: @scheduler.threads > 1,
    roll_call: @crew.latest_roll_call,
  }
}

internal fn Run.worker_count(self) -> Size { @crew.size() }

// Moves a stretch on to its next task. Returns false if other threads have joined in.
internal fn Run.advance(edit self) -> Bool {
  edit position = @stretch else return false
  position += 1
  true
}

// Hands over the tables of those of a task's children that finished before the stretch began.
internal fn Run.take_inputs(edit self, index: u32) -> List<(u32, Table)> {
  @plan.children(index).filter_map(child => (child, try @tables.swap_remove(child)))
}

// Returns true if the trial goes on. If not, any stretch ends at the task that's now running. The
// tables on its stack are all for that task or its ancestors, so no other thread needs them yet.
internal fn Run.extend_trial(edit self, is_full_nap: Bool) -> Bool uses tasks {
  finished_tasks = if @stretch is some(position) {
    Int(position)
  } else {
    @scheduler.report.finished_tasks
  }

  if is_full_nap and @pace.is_kept(finished_tasks) { return true }

  @timekeeper = none
  if @stretch.take() is some(position) { @scheduler.catch_up(position) }
  false
}

// Takes over a thread's stack, whose newest table is from the task at `position`.
internal fn Run.end_stretch(
  edit self,
  position: u32,
  take stack: Stack<Table>,
  now: MonotonicTime?,
) -> Assignment<Table> uses tasks {
  if @stretch.take() is not none { @scheduler.catch_up(position) }
  (index, table) = stack.pop() else panic("a stretch has at least one task")
  while stack.pop() is some((earlier_index, earlier)) { @tables[earlier_index] = earlier }
  @finish(index, table, now)
}
