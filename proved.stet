// Claims about what a caller's closure sees, and claims that compare two calls. Nothing calls
// these, but they're proved.
import ./order { Order, is_top_of }
import ./plan as planning { Plan }
import ./scheduler { NotRunning, Scheduler }
import ./timed_scheduler { TimedScheduler }
import ./tree { children_of }

// The caller's ids for a task's children in the plan, if that task is running.
pub spec fn due_for_release(scheduler: Scheduler, id: Int) -> List<Int> {
  index = scheduler.roster.index(id)
  if not scheduler.progress.is_running(index) { return [] }
  children_of(scheduler.progress.order.tasks, index, 0).map(child => scheduler.roster.id_at(child))
}

// A task's `finish` releases each of its children's tables once, and no other. One that's refused
// releases nothing.
pub fn released_by(edit scheduler: Scheduler, id: Int) -> List<Int> {
  claim result == due_for_release(old scheduler, id)
  claim terminates

  var released = List<Int>()
  scheduler.finish(id, child => released.push(child)) catch NotRunning(_) {}
  released
}

// Whatever the time, a timed scheduler gives a plain one's answer, and ends in the same state.
pub fn next_ignores_time(edit timed: TimedScheduler, now: MonotonicTime) -> ProofOnly<Bool> {
  claim result

  var plain = copy timed.scheduler
  is_same = timed.next(now) == plain.next()
  proof_only(is_same and identical(timed.scheduler, plain))
}

// Its `finish` releases the same tables too.
pub fn released_by_timed(edit timed: TimedScheduler, id: Int, now: MonotonicTime) -> List<Int> {
  claim result == due_for_release((old timed).scheduler, id)

  var released = List<Int>()
  timed.finish(id, now, child => released.push(child)) catch NotRunning(_) {}

  // Without these steps, the search reaches its limit.
  proof {
    before = (old timed).scheduler
    index = before.roster.index(id)
    children = children_of(before.progress.order.tasks, index, 0)
    prove if not before.progress.is_running(index) { released == [] }
    prove if before.progress.is_running(index) { released.size == children.size }
    prove every nth in 0..released.size { released[nth] == before.roster.id_at(children[nth]) }
  }

  released
}

// No depth-first order of the same tasks needs less than a plan's.
pub proof fn no_order_needs_less(plan: Plan, other: Order, ceiling: Int) {
  require other.is_valid(), other.tasks == plan.layout.tasks, other.fits(ceiling)
  claim plan.needed_bytes <= ceiling

  ids = range_list(0, other.size())
  planning.top_needs_no_more(plan, other, ids, ceiling)
}
