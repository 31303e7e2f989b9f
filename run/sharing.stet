// Shares a run's tasks among its threads. Each asks the run for an assignment, carries that out
// without the run's lock, and asks again.
//
// Here and in lone_thread.stet, tasks go by their indexes (see roster.stet), even for `compute`.
part of treetasks

// What a thread should do next.
internal type Assignment<Table: Owned> =
  // Compute the task with this index, from its children's tables.
  | job(Int, List<Table>)
  | stretch(Stretch)
  // Take naps of this length through a trial. The key is woken when the run is over.
  | keep_time(Duration, tasks.Notify)
  | wait
  | stop

fn take_assignments<Table: Owned, E>(
  run: port Run<Table>,
  key: tasks.Notify,
  loss_alarm: tasks.Notify,
  compute: fn(Int, [Table]) -> Table fails E,
  clock: nonblocking fn() -> MonotonicTime?,
) fails tasks.CancelReason | E uses tasks {
  var assignment = Assignment<Table>.wait
  while assignment is not :stop {
    assignment = match take assignment {
      :job(index, inputs) => run.finish(index, compute_and_free(index, inputs, compute), clock())
      :stretch(stretch) => work_alone(run, stretch, compute, clock)
      :keep_time(nap, alarm) => keep_time(run, nap, alarm)
      :wait | :stop => wait_for_work(run, key, loss_alarm, clock)
    } catch failure {
      run.abandon()
      run.leave(key, clock())
      fail failure
    }
  }

  run.leave(key, clock())
  if tasks.cancel_reason() is some(reason) { fail reason }
}

// This owns the inputs, so they're freed before the scheduler can give their bytes to another task.
fn compute_and_free<Table: Owned, E>(
  index: Int,
  take inputs: List<Table>,
  compute: fn(Int, [Table]) -> Table fails E,
) -> Table fails tasks.CancelReason | E {
  table = compute(index, inputs)
  stop_if_canceled()
  table
}

// A cancel cuts a task's waits short, so its table may be only partly made. `may_wait` also lets a
// cancel reach a thread that never has to wait.
inline fn stop_if_canceled() fails tasks.CancelReason uses tasks {
  if not tasks.may_wait() and tasks.cancel_reason() is some(reason) { fail reason }
}

fn wait_for_work<Table: Owned>(
  run: port Run<Table>,
  key: tasks.Notify,
  loss_alarm: tasks.Notify,
  clock: nonblocking fn() -> MonotonicTime?,
) -> Assignment<Table> uses tasks {
  next = tasks.cancel_on_wake(
    loss_alarm,
    () => key.wait_for_item(() => run.assign_or_wait(key, clock())),
  )
  if take next is :ok(assignment) { return assignment }
  if tasks.is_canceled() { :stop } else { :wait }
}

internal fn Run.roster(self) -> Roster { @scheduler.roster }

// Returns the key that's woken if a worker is lost.
internal fn Run.join(edit self, key: tasks.Notify) -> tasks.Notify uses tasks {
  @crew.join(key)
  @crew.loss_alarm
}

// A canceled thread may already have been woken, for a task or a lost worker, so it passes that on.
internal fn Run.leave(edit self, key: tasks.Notify, now: MonotonicTime?) uses tasks {
  @crew.leave(key)
  if @crew.finds_a_loss() { @abandon() }
  @wake_one_if_needed()
  @record_time(now)
}

// Returns none if the thread has to wait, in which case its key will be woken.
internal fn Run.assign_or_wait(
  edit self,
  key: tasks.Notify,
  now: MonotonicTime?,
) -> Assignment<Table>? uses tasks {
  @crew.stop_waiting(key)
  assignment = @assign()
  @record_time(now)
  if assignment is not :wait { return assignment }
  @crew.start_waiting(key)
  none
}

fn Run.assign(edit self) -> Assignment<Table> uses tasks {
  spec before = (old @scheduler).progress

  // A thread gets only a task that the scheduler has started, or a stretch from where it rests.
  claim match result {
    :job(index, _) => old @stretch is none
      and before.is_ready(index)
      and @scheduler.progress == before.after_starting(index)
    :stretch(stretch) => old @stretch is none
      and @stretch == stretch.start
      and @scheduler.rests_at(stretch.start)
      and stretch.plan.layout == before.order
      and stretch.plan.needed_bytes == @plan.needed_bytes
    else => @scheduler.progress == before
  }

  if @crew.finds_a_loss() { @abandon() }
  if @is_abandoned { return :stop }
  if @stretch is not none { return :wait }

  if @is_left_to_one_thread() {
    if @scheduler.running_count() > 0 { return :wait }

    // Any tasks that are already booked have to run, one at a time, before a stretch can begin.
    if @scheduler.resting_position() is some(start) { return :stretch(@begin_stretch(start)) }
  } else if @scheduler.running_count() > 0 and @pace.begin_trial(@scheduler.report.finished_tasks) {
    alarm = tasks.Notify.new()
    @timekeeper = alarm
    return :keep_time(@pace.nap, alarm)
  }

  match @scheduler.start_earliest() {
    :start(index) => {
      @wake_one_if_needed()
      :job(index, @plan.children(index).map(child => {
        @tables.swap_remove(child)
          else panic("a task starts once, after its children have finished")
      }))
    }
    :wait(_) => :wait
    :done => {
      @wake_all()
      :stop
    }
  }
}

// Keeps a task's table, and gives its thread the next assignment while the lock is still held.
internal fn Run.finish(
  edit self,
  index: Int,
  take table: Table,
  now: MonotonicTime?,
) -> Assignment<Table> uses tasks {
  @tables[index] = table
  if not @scheduler.finish_at(index, _ => {}) { panic("each job ends once") }
  assignment = @assign()
  @record_time(now)
  assignment
}

// Tells the stopwatch what the threads are doing from now on.
inline fn Run.record_time(edit self, now: MonotonicTime?) {
  time = now else {
    @stopwatch = none
    return
  }

  busy = if @stretch is none { @scheduler.running_count() } else { 1 }

  // The scheduler doesn't know of threads that a trial has idled, or that aren't inside `work`.
  willing = if @is_left_to_one_thread() { 0 } else { max(@crew.size() - busy, 0) }
  starved = min(willing, @scheduler.starved_count)
  if edit @stopwatch is some(stopwatch) { stopwatch.record(time, busy, starved) }
}

internal fn Run.abandon(edit self) uses tasks {
  @is_abandoned = true
  @wake_all()
}

// Wakes a thread to start a task or to keep time. It does the same in its turn, if there's more.
fn Run.wake_one_if_needed(edit self) uses tasks {
  if @is_left_to_one_thread() or not @crew.is_anyone_waiting() { return }
  if @scheduler.prepare_next() or @pace.is_trial_due(@scheduler.report.finished_tasks) {
    @crew.wake_one()
  }
}

fn Run.wake_all(edit self) uses tasks {
  @crew.wake_all()
  if @timekeeper is some(alarm) { alarm.wake_all() }
}
