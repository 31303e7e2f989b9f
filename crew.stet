// Keeps track of a run's *workers*, which are the threads that are inside `work`.
//
// A worker is *lost* if a panic or a limit stops it, since it then can't tell the others. So as
// each one joins, it asks Stet to wake the `loss_alarm` if it ends without leaving. Stet counts
// such wakes, for the whole process. While that count stands still, no worker has been lost. Once
// it moves, `finds_a_loss` takes a *roll call*, since the wake may have been another run's.
//
// A run calls that whenever a worker asks for an assignment or leaves, and each soon does:
// - One that shares the tasks asks after each of them.
// - One that's waiting waits for the alarm too, and asks if that wakes it.
// - One that follows the order alone carries the latest `RollCall`, and asks once it sees that
//   that's out of date. run/lone_thread.stet says how often it looks.
import tasks

pub type Crew {
  // Each has a key, so that one task wakes only one of them.
  workers: Map<tasks.Notify, Worker> = Map(),
  // The keys of those that have nothing to do.
  waiting: Set<tasks.Notify> = Set(),
  pub readonly loss_alarm: tasks.Notify,
  pub readonly latest_roll_call: RollCall,
}

type Worker { unit: tasks.UnitId, wake_at_end: tasks.EndWake }

// Marks the moment at which the workers were checked.
pub type RollCall { end_wake_count: Int }

fn RollCall.now() -> RollCall uses tasks { RollCall { end_wake_count: tasks.end_wake_count() } }

// Returns true if a worker may have been lost since. It doesn't need the run's lock.
pub inline fn RollCall.is_out_of_date(self) -> Bool uses tasks { self != RollCall.now() }

pub fn Crew.new() -> Crew uses tasks {
  Crew { loss_alarm: tasks.Notify.new(), latest_roll_call: RollCall.now() }
}

pub fn Crew.size(self) -> Size { @workers.size }

pub fn Crew.join(edit self, key: tasks.Notify) uses tasks {
  @workers[key] = Worker { unit: tasks.current_unit(), wake_at_end: @loss_alarm.wake_one_at_end() }
}

pub fn Crew.leave(edit self, key: tasks.Notify) uses tasks {
  worker = @workers.swap_remove(key) else panic("a thread joins before it leaves")
  worker.wake_at_end.cancel()
  @stop_waiting(key)
}

// Returns true if a worker has been lost since the last call.
pub fn Crew.finds_a_loss(edit self) -> Bool uses tasks {
  if not @latest_roll_call.is_out_of_date() { return false }
  @latest_roll_call = RollCall.now()
  @workers.any((_, worker) => worker.unit.has_ended())
}

pub fn Crew.is_anyone_waiting(self) -> Bool { not @waiting.is_empty() }

pub fn Crew.start_waiting(edit self, key: tasks.Notify) { @waiting.add(key) }

pub fn Crew.stop_waiting(edit self, key: tasks.Notify) { @waiting.swap_remove(key) }

pub fn Crew.wake_one(edit self) uses tasks {
  require @is_anyone_waiting()

  key = @waiting.key_at(@waiting.size - 1)
  @stop_waiting(key)
  key.wake_all()
}

pub fn Crew.wake_all(edit self) uses tasks {
  for key in @waiting { key.wake_all() }
  @waiting.clear()
}
