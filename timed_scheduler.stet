// A scheduler that's told the time at each call, so that its report is over time.
import ./plan { Plan }
import ./report { Report }
import ./reuse { WorkLeft }
import ./scheduler { Action, CeilingTooLow, Next, NotRunning, Scheduler, TargetTooLow, ThreadCount }
import ./stopwatch { Stopwatch }

// Starts, books and releases just what a `Scheduler` does. The report is exact if, after each
// finish, you ask for tasks at the time of that finish until you're told to wait.
//
// A time can be `Clock.monotonic()`, or be made up, as in `MonotonicTime.distant_past() + 5s`. One
// that's earlier than the latest so far counts as that latest one.
pub type TimedScheduler { internal readonly scheduler: Scheduler, stopwatch: Stopwatch }
  claim @stopwatch.threads == @scheduler.threads
  claim every method {
    @scheduler.threads == old @scheduler.threads
      and identical(@scheduler.roster, old @scheduler.roster)
  }

  claim every method except [set_ceiling] { @ceiling() == (old self).ceiling() }
  claim every method except [set_ceiling, set_target] { @scheduler.keeps_target_of(old @scheduler) }

// Begins a run that books at most `ceiling` bytes, and has at most `threads` tasks running.
pub fn TimedScheduler.new(plan: Plan, ceiling: Int, threads: ThreadCount) -> TimedScheduler
    fails CeilingTooLow {
  claim fails == (ceiling < plan.needed_bytes)
  claim if succeeds {
    result.scheduler.begins(WorkLeft.whole(plan), ceiling, threads)
  }

  TimedScheduler.resume(WorkLeft.whole(plan), ceiling, threads)
}

// Does the same for just the work that's left. Ask for its tasks by `next_action`.
pub fn TimedScheduler.resume(left: WorkLeft, ceiling: Int, threads: ThreadCount) -> TimedScheduler
    fails CeilingTooLow {
  claim fails == (ceiling < left.needed_bytes)
  claim if succeeds { result.scheduler.begins(left, ceiling, threads) }

  scheduler = Scheduler.resume(left, ceiling, threads)
  TimedScheduler { scheduler, stopwatch: Stopwatch(threads) }
}

pub fn TimedScheduler.ceiling(self) -> Int { @scheduler.ceiling() }

// Puts a new ceiling in force, or refuses it as a `Scheduler` does. Threads that were idle for lack
// of memory count as that until you next ask for a task or finish one.
pub fn TimedScheduler.set_ceiling(edit self, ceiling: Int) fails CeilingTooLow {
  spec least = (old @scheduler).least_ceiling()

  claim fails == (ceiling < least)
  claim if fails { fails CeilingTooLow { ceiling, needed_bytes: least } }
  claim if fails { identical(self, old self) }
  claim if succeeds { @scheduler.differs_by_ceiling(old @scheduler, ceiling) }
  claim identical(@stopwatch, old @stopwatch)

  @scheduler.set_ceiling(ceiling)
}

// Sets a target for further bookings, or refuses it, as a `Scheduler` does. A thread that it holds
// back is idle for lack of memory.
pub fn TimedScheduler.set_target(edit self, target: Int) fails TargetTooLow {
  spec need = (old @scheduler).report.needed_bytes

  claim fails == (target < need)
  claim if fails { fails TargetTooLow { target, needed_bytes: need } }
  claim if fails { identical(self, old self) }
  claim if succeeds { @scheduler.differs_by_target(old @scheduler, target) }
  claim identical(@stopwatch, old @stopwatch)

  @scheduler.set_target(target)
}

// Returns the bytes that are in use, or set aside for tasks that haven't started.
pub fn TimedScheduler.booked_bytes(self) -> Int { @scheduler.booked_bytes() }

// Describes the run up to its latest start or finish.
pub fn TimedScheduler.report(self) -> Report {
  claim result.timing is some(timing) and timing.fits(@scheduler.threads)

  Report { ..@scheduler.report, timing: @stopwatch.timing }
}

// Hands out a task if one can start. The caller may then allocate its table and its scratch.
//
// It panics if there's anything to load, since the caller would take a load for a calculation.
pub fn TimedScheduler.next(edit self, now: MonotonicTime) -> Next {
  next = @scheduler.next()
  @stopwatch.record(now, @scheduler.running_count(), @scheduler.starved_count)
  next
}

// Does the same for any work, and tells a load from a calculation. A load has no inputs.
pub fn TimedScheduler.next_action(edit self, now: MonotonicTime) -> Action {
  action = @scheduler.next_action()
  @stopwatch.record(now, @scheduler.running_count(), @scheduler.starved_count)
  action
}

// Records that a task has made its table and freed its scratch. Calls `release` with the id of each
// of its children, whose table has to be freed then, since other tasks will be given those bytes.
pub fn TimedScheduler.finish(edit self, id: Int, now: MonotonicTime, release: fn(Int))
    fails NotRunning {
  spec index = (old @scheduler).roster.index(id)

  claim if fails { identical(self, old self) }
  claim succeeds == (old @scheduler).progress.is_running(index)
  claim if succeeds {
    @scheduler.progress == (old @scheduler).progress.after_finishing(index)
  }

  @scheduler.finish(id, release)

  // The next task may fit now, so memory isn't blamed until `next` finds that it doesn't.
  @stopwatch.record(now, @scheduler.running_count(), starved: 0)
}
