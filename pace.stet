// Decides when a run's tasks are so short that one thread is quicker than several.
//
// Passing a task between threads takes a microsecond or two. A package can't read the clock, so
// now and then a run holds a *trial*: one thread works alone, and another naps and then counts the
// tasks that have finished. That goes on for as long as each nap sees enough of them. So a long
// task keeps the other threads idle for two naps at most.

// Each trial that fails makes the next one rarer, up to this many tasks apart.
const longest_gap = 16_384

pub type Pace {
  pub readonly nap: Duration,
  // The fewest tasks between trials.
  shortest_gap: Size,
  // The tasks that have to finish during a nap.
  quota: Size,
  gap: Size,
  // How many tasks had finished when a nap last began or ended, or when a second thread came.
  finished_tasks: Int? = none,
}

pub fn Pace.new(shortest_gap: Size = 256, quota: Size = 150, nap: Duration = 200us) -> Pace {
  Pace { nap, shortest_gap, quota, gap: shortest_gap }
}

pub fn Pace.is_trial_due(self, finished_tasks: Int) -> Bool {
  @finished_tasks is some(earlier) and finished_tasks - earlier >= @gap
}

// Call it when a thread wants a task while another has one. Returns true if a trial begins. The
// threads always work together first, so that the report shows whether memory held them back.
pub fn Pace.begin_trial(edit self, finished_tasks: Int) -> Bool {
  if @finished_tasks is none { @finished_tasks = finished_tasks }
  if not @is_trial_due(finished_tasks) { return false }
  @finished_tasks = finished_tasks
  @gap = min(4 * @gap, longest_gap)
  true
}

// Call it after each nap. Returns true if one thread should go on alone.
pub fn Pace.is_kept(edit self, finished_tasks: Int) -> Bool {
  earlier = replace(edit @finished_tasks, finished_tasks) else panic("a trial has begun")
  if finished_tasks - earlier < @quota { return false }
  @gap = @shortest_gap
  true
}
