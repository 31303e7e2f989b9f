// Drives a timed scheduler through tasks whose times are made up.
import treetasks { Report, TimedScheduler }

pub fn at(time: Duration) -> MonotonicTime { MonotonicTime.distant_past() + time }

pub type Driver {
  pub scheduler: TimedScheduler,
  // How long each task or load takes, by id.
  durations: List<Duration>,
  // When each running task will end, and its id.
  ends: List<(Duration, Int)> = [],
}

// Begins by starting all the tasks that it can.
pub fn Driver.new(
  take scheduler: TimedScheduler,
  durations: [Duration],
  start: Duration = 0s,
) -> Driver {
  var driver = Driver { scheduler, durations }
  driver.start_all(start)
  driver
}

pub fn Driver.start_all(edit self, now: Duration) {
  while @start_one(at(now)) is some(id) { @ends.push((now + @durations[id], id)) }
}

// Finishes tasks in the order that they end, until `count` have finished in all. It asks for more
// at the time of each finish.
pub fn Driver.report_after(edit self, count: Int) -> Report {
  while @scheduler.report().finished_tasks < count {
    @ends.sort()
    (now, id) = @ends.remove(0)
    @scheduler.finish(id, at(now), _ => {})
    @start_all(now)
  }

  @scheduler.report()
}

pub fn Driver.running(self) -> List<Int> { @ends.map(((_, id)) => id) }

// Like a real caller, it asks by `next` unless there's something to load.
fn Driver.start_one(edit self, now: MonotonicTime) -> Int? {
  if @scheduler.report().planned_loads == 0 {
    return if @scheduler.next(now) is :start(id) { id } else { none }
  }

  action = @scheduler.next_action(now)
  if action is :calculate(id) | :load(id) { return id }
  expect (action == :done) == @ends.is_empty()
  none
}
