// Claims about what a caller's closure sees. Nothing calls these, but they're proved.
import ./scheduler { NotRunning, Scheduler }
import ./tree { children_of }

// A task's `finish` releases each of its children's tables once, and no other. One that's refused
// releases nothing.
pub fn released_by(edit scheduler: Scheduler, id: Int) -> List<Int> {
  spec before = (old scheduler).progress

  claim result == if before.is_running(id) { children_of(before.order.tasks, id, 0) } else { [] }
  claim terminates

  var released = List<Int>()
  scheduler.finish(id, child => released.push(child)) catch NotRunning(_) {}
  released
}
