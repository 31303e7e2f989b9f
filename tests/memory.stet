// Runs trees whose tables really take the bytes that they declare, and reads the process's memory.
import cores
import io
import tasks
import treetasks { NoOutcome, Plan, Replanner, Run, Task, ThreadCount, WorkLeft }

pub type Table = List<List<u8>>

locked port Jobs = Run<Table>

// With rows of this size, each table is one list of bytes.
pub const one_list: Size = 1 << 40

// The tasks have their true sizes, and each allocates only its table.
pub data Workload {
  tasks: List<Task>,
  row_bytes: Size,
  threads: ThreadCount = 4,
  stored: List<Int> = [],
  // Whether it guards against a panic, in the way that README.md says to.
  is_guarded: Bool = true,
  // The task that panics, whether it's calculated or loaded.
  victim: Int? = none,
}

// A root of 8 bytes, with four children of 100 MB.
pub fn four_large_tables() -> List<Task> {
  [Task { output: 8 }] + List.filled(4, Task { parent: 0, output: 100_000_000 })
}

pub fn Workload.work_left(self) -> WorkLeft {
  if not @is_guarded {
    return Replanner(Plan(@tasks)).work_left(@stored, changed: [])
  }

  plan = Plan(@tasks.map(task => Task { ..task, scratch: task.scratch + task.output }))
  Replanner(plan, are_loads_isolated: true).work_left(@stored, changed: [])
}

// Runs under the plan's need. Returns true if there's an outcome.
pub fn Workload.run(self) -> Bool {
  left = @work_left()
  with Jobs = Run<Table>.resume(left, left.needed_bytes, @threads) {
    cores.each(@threads, _ => {
      treetasks.work(
        Jobs,
        (id, _) => @table(id),
        load: id => @table(id),
      ) catch tasks.StopReport(_) {}
    })

    _ = Jobs.take_outcome() catch NoOutcome(_) { return false }
  }

  true
}

fn Workload.table(self, id: Int) -> Table {
  if @is_guarded { tasks.isolated(() => @compute(id)) } else { @compute(id) }
}

fn Workload.compute(self, id: Int) -> Table {
  if id == @victim { panic("this panic is meant, and the program survives it") }
  filled_rows(@tasks[id].output, @row_bytes)
}

pub fn filled_rows(bytes: Size, row_bytes: Size) -> Table {
  List.filled_by(bytes.ceil_div(row_bytes), row => {
    List.filled(min(row_bytes, bytes - row * row_bytes), u8(1))
  })
}

// Returns false, and has the script reported as skipped, on a system that isn't Linux.
pub fn can_be_measured() -> Bool {
  if io.exists("/proc/self/status") { return true }
  if Env.get("SKIP_FILE") is some(file) {
    io.save("{file}", "it reads the memory from Linux's /proc")
  }

  false
}

// The most that the process has ever had resident. So each workload needs a process of its own.
pub fn peak_bytes() -> Int { bytes_in_status("VmHWM:") }

pub fn resident_bytes() -> Int { bytes_in_status("VmRSS:") }

fn bytes_in_status(label: Str) -> Int {
  status = io.read("/proc/self/status").utf8_lossy()
  (_, rest) = status.cut_text(label)
  1024 * (rest?.words().first()?.to_int() else panic("Linux gives this figure in kB"))
}
