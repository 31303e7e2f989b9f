// Runs the package beside its plain version, and fails at the first answer that differs.
import random
import treetasks { Plan, Scheduler }
import ./plain { PlainPlan, PlainScheduler }

pub data Difference { what: Text }

pub fn plans(plan: Plan, plain: PlainPlan) {
  if plan.order() != plain.order { fail Difference { what: "orders" } }
  if plan.needed_bytes != plain.needed { fail Difference { what: "needs" } }
  if plan.root() != plain.order[plain.order.size - 1] { fail Difference { what: "roots" } }
  for id, children in plain.children {
    if plan.children(id).map(child => Int(child)) != children {
      fail Difference { what: "children" }
    }
  }
}

// Finishes the tasks at random, and now and then does so before it has started all that it could.
pub fn schedules(plan: Plan, plain: PlainPlan, ceiling: Int, threads: Int, edit rng: random.Rng) {
  var scheduler = Scheduler(plan, ceiling, threads)
  var expected = PlainScheduler(plain, ceiling, threads)
  var running = List<Int>(), released = List<Int>(), is_waiting = false
  loop {
    if is_waiting or (not running.is_empty() and rng.below(8) == 0) {
      id = running.swap_remove(rng.below(running.size))
      released.clear()
      scheduler.finish(id, child => released.push(child))
      if released != expected.finish(id) { fail Difference { what: "released tables" } }
      is_waiting = false
    } else {
      next = scheduler.next()
      if next != expected.next() { fail Difference { what: "next steps" } }
      match next {
        :start(id) => running.push(id)
        :wait(_) => is_waiting = true
        :done => return
      }
    }

    if scheduler.booked_bytes() != expected.booked_bytes { fail Difference { what: "bookings" } }
    if scheduler.report != expected.report { fail Difference { what: "reports" } }
  }
}
