// Says how much memory a run took, and how far memory kept its threads from working.

// The means are over time if the program supplied it. Otherwise they're over tasks, from a sample
// of the threads just before each task finishes, where a slow task counts like a quick one.
pub data Report {
  // The ceiling that's in force.
  ceiling: Int,
  // The smallest ceiling that the plan accepts.
  needed_bytes: Int,
  threads: Int,
  // A load counts as a task, here and in the figures below.
  finished_tasks: Int = 0,
  // The loads that have finished, and those that the work has in all.
  loaded_tasks: Int = 0,
  planned_loads: Int = 0,
  // The tasks that won't run, since an ancestor's table is loaded.
  skipped_tasks: Int = 0,
  peak_booked_bytes: Int = 0,
  // The most that tables and scratch took at once, going by the sizes that their tasks declared.
  peak_used_bytes: Int = 0,
  peak_running: Int = 0,
  // The threads that were running a task, summed over the samples.
  busy_samples: Int = 0,
  // The same for idle threads that would have had a task if there had been more memory.
  starved_samples: Int = 0,
  // This is none unless the program supplied the time.
  timing: Timing? = none,
  // The highest that the ceiling has been, if it's lower now.
  lowered_from: Int? = none,
}

// How the threads spent the time from the first task's start to the latest start or finish.
pub data Timing {
  elapsed: Duration = 0s,
  // The time that threads were running a task, summed over the threads. A Duration can't hold it.
  busy_micros: i128 = 0,
  // The same for idle threads that would have had a task if there had been more memory.
  starved_micros: i128 = 0,
}

// The busy and the starved time together are no more than this many threads had.
pub spec fn Timing.fits(self, threads: Int) -> Bool {
  @elapsed >= 0s
    and @busy_micros >= 0
    and @starved_micros >= 0
    and @busy_micros + @starved_micros <= threads * @elapsed.micros()
}

// Returns the highest ceiling that has been in force.
pub fn Report.highest_ceiling(self) -> Int { @lowered_from else @ceiling }

// Returns how many of the finished tasks weren't loads.
pub fn Report.calculated_tasks(self) -> Int { @finished_tasks - @loaded_tasks }

// Returns how many threads were running a task, on average.
pub fn Report.mean_busy(self) -> F64 {
  timing = @timing else return mean(@busy_samples, @finished_tasks)

  // A total above 2^53 is rounded, which could put the mean a hair over the threads.
  min(mean(timing.busy_micros, timing.elapsed.micros()), F64(@threads))
}

// Returns how many threads were idle for lack of memory, on average.
pub fn Report.mean_starved(self) -> F64 {
  timing = @timing else return mean(@starved_samples, @finished_tasks)
  starved = mean(timing.starved_micros, timing.elapsed.micros())

  // The same goes for the two means together.
  if @mean_busy() + starved > F64(@threads) { F64(@threads) - @mean_busy() } else { starved }
}

// Returns true if a ready task and a free thread ever had to wait for memory.
pub fn Report.was_limited_by_memory(self) -> Bool {
  if @timing is some(timing) { timing.starved_micros > 0 } else { @starved_samples > 0 }
}

fn mean(total: i128, count: Int) -> F64 {
  if count == 0 { 0.0 } else { F64(total) / F64(count) }
}

Report is Shown {
  fn text(self) -> Text {
    figures = """
      tasks    {@finished_tasks.with_commas()} finished, up to {@peak_running} at once
      ceiling  {@ceiling_summary()}, where one thread needs {@needed_bytes.with_commas()}
      peak     {@peak_booked_bytes.with_commas()} booked, {@peak_used_bytes.with_commas()} in use
      threads  {@threads}, {@thread_summary()}
      time     {@time_summary()}
      """
    if @planned_loads == 0 { figures } else { "{figures}\nreuse    {@reuse_summary()}" }
  }
}

fn Report.ceiling_summary(self) -> Text {
  in_force = "{@ceiling.with_commas()} bytes"
  highest = @lowered_from else return in_force
  "{in_force} ({highest.with_commas()} at its highest)"
}

fn Report.reuse_summary(self) -> Text {
  ran = "{@calculated_tasks().with_commas()} calculated, {@loaded_tasks.with_commas()} loaded"
  "{ran} and {@skipped_tasks.with_commas()} skipped"
}

fn Report.thread_summary(self) -> Text {
  busy = "with {@mean_busy().to_fixed(2)} busy on average"
  if not @was_limited_by_memory() { return "{busy} and none ever short of memory" }
  "{busy} and {@mean_starved().to_fixed(2)} idle for lack of memory"
}

fn Report.time_summary(self) -> Text {
  timing = @timing else return "not supplied, so the averages are over tasks"
  "{timing.elapsed} elapsed, and the averages are over time"
}
