// Says how much memory a run took, and how far memory kept its threads from working.

// The threads are sampled just before each task finishes. So the means are over tasks and not over
// time, and the two agree only as far as the tasks take equally long.
pub data Report {
  ceiling: Int,
  // The smallest ceiling that the plan accepts.
  needed_bytes: Int,
  threads: Int,
  finished_tasks: Int = 0,
  peak_booked_bytes: Int = 0,
  // The most that tables and scratch took at once, going by the sizes that their tasks declared.
  peak_used_bytes: Int = 0,
  peak_running: Int = 0,
  // The threads that were running a task, summed over the samples.
  busy_samples: Int = 0,
  // The same for idle threads that would have had a task if there had been more memory.
  starved_samples: Int = 0,
}

// Returns how many threads were running a task, on average.
pub fn Report.mean_busy(self) -> F64 { @mean(@busy_samples) }

// Returns how many threads were idle for lack of memory, on average.
pub fn Report.mean_starved(self) -> F64 { @mean(@starved_samples) }

// Returns true if a ready task and a free thread ever had to wait for memory.
pub fn Report.was_limited_by_memory(self) -> Bool { @starved_samples > 0 }

fn Report.mean(self, total: Int) -> F64 {
  if @finished_tasks == 0 { 0.0 } else { F64(total) / F64(@finished_tasks) }
}

Report is Shown {
  fn text(self) -> Text {
    """
      tasks    {@finished_tasks.with_commas()} finished, up to {@peak_running} at once
      ceiling  {@ceiling.with_commas()} bytes, where one thread needs {@needed_bytes.with_commas()}
      peak     {@peak_booked_bytes.with_commas()} booked, {@peak_used_bytes.with_commas()} in use
      threads  {@threads}, {@thread_summary()}
      """
  }
}

fn Report.thread_summary(self) -> Text {
  busy = "with {@mean_busy().to_fixed(2)} busy on average"
  if not @was_limited_by_memory() { return "{busy} and none ever short of memory" }
  "{busy} and {@mean_starved().to_fixed(2)} idle for lack of memory"
}
