// A slow, plain account of a tree's memory and its threads' time. It calls none of the package's
// code.
import ../tree { Task }

pub type Stage = waiting | running | finished

pub fn children(tasks: [Task], id: Int) -> List<Int> {
  List.filled_by(tasks.size, child => child).filter(child => tasks[child].parent == id)
}

// Returns those of the ids that haven't started, and whose children have all finished.
pub fn ready_among(tasks: [Task], stages: [Stage], ids: [Int]) -> List<Int> {
  var is_ready = stages.map(stage => stage == :waiting)
  for id, task in tasks {
    if task.parent is some(parent) and stages[id] != :finished { is_ready[parent] = false }
  }

  ids.filter(id => is_ready[id])
}

// Adds up the running tasks' scratch, and every table that has been started and is still needed.
pub fn bytes_in_use(tasks: [Task], stages: [Stage]) -> Int {
  var total = 0
  for id, task in tasks {
    is_released = task.parent is some(parent) and stages[parent] == :finished
    if stages[id] != :waiting and not is_released { total += task.output }
    if stages[id] == :running { total += task.scratch }
  }

  total
}

// Runs the tasks one at a time, and returns the most that was in use.
pub fn sequential_peak(tasks: [Task], order: [Int]) -> Int {
  var stages = List.filled(tasks.size, Stage.waiting), peak = 0
  for id in order {
    stages[id] = :running
    peak = max(peak, bytes_in_use(tasks, stages))
    stages[id] = :finished
  }

  peak
}

// Returns every depth-first order of the branches below some siblings.
pub fn depth_first_orders(tasks: [Task], siblings: [Int]) -> List<List<Int>> {
  if siblings.is_empty() { return [[]] }
  var orders = List<List<Int>>()
  for first in siblings {
    for below in depth_first_orders(tasks, children(tasks, first)) {
      for rest in depth_first_orders(tasks, siblings.filter(id => id != first)) {
        orders.push(below + [first] + rest)
      }
    }
  }

  orders
}

// Returns the bytes that have to be held for the first few tasks of an order to be sure to finish.
pub fn bytes_to_book(tasks: [Task], stages: [Stage], booked: [Int]) -> Int {
  var inputs = List.filled(tasks.size, 0), held_below = List.filled(tasks.size, 0), total = 0
  for id in booked {
    task = tasks[id]
    held = if stages[id] == :finished {
      task.output
    } else {
      max(inputs[id] + task.scratch + task.output, held_below[id])
    }

    total += held - held_below[id]
    parent = task.parent else continue
    inputs[parent] += task.output
    held_below[parent] += held
  }

  total
}

fn cost(tasks: [Task], id: Int, spacing: Int) -> Int {
  1 + children(tasks, id).sum(child => {
    child_cost = cost(tasks, child, spacing)
    if child_cost >= spacing { 1 } else { child_cost }
  })
}

// Returns the tasks whose tables should be stored.
pub fn picks(tasks: [Task], budget: Int, spacing: Int = 1) -> List<Int> {
  ids = List.filled_by(tasks.size, id => id).filter(id => cost(tasks, id, spacing) >= spacing)
  if ids.sum(id => Int(tasks[id].output)) <= budget {
    ids
  } else {
    picks(tasks, budget, 2 * spacing)
  }
}

// Follows a run's tasks, and adds up how its threads spend their time.
pub data Timesheet {
  tasks: List<Task>,
  order: List<Int>,
  ceiling: Int,
  threads: Int,
  stages: List<Stage>,
  latest: MonotonicTime? = none,
  elapsed: Duration = 0s,
  busy: Duration = 0s,
  starved: Duration = 0s,
}

pub fn Timesheet.new(tasks: [Task], order: [Int], ceiling: Int, threads: Int) -> Timesheet {
  Timesheet { tasks, order, ceiling, threads, stages: List.filled(tasks.size, Stage.waiting) }
}

// Records that a task starts or finishes.
pub fn Timesheet.advance(edit self, id: Int, stage: Stage, now: MonotonicTime) {
  span = now - (@latest else now)
  @elapsed += span
  @busy += span * @busy_threads()
  @starved += span * @starved_threads()
  @latest = now
  @stages[id] = stage
}

// Returns how many threads were busy on average, and how many were idle for lack of memory.
pub fn Timesheet.means(self) -> (F64, F64) {
  if @elapsed == 0s { return (0.0, 0.0) }
  (F64(@busy.micros()) / F64(@elapsed.micros()), F64(@starved.micros()) / F64(@elapsed.micros()))
}

fn Timesheet.busy_threads(self) -> Int { @stages.count(stage => stage == :running) }

fn Timesheet.starved_threads(self) -> Int {
  ready = ready_among(@tasks, @stages, @order)
  earliest = ready.first() else return 0
  position = @order.find(earliest) else panic("it came from the order")
  if bytes_to_book(@tasks, @stages, @order[..position + 1]) <= @ceiling { return 0 }
  min(@threads - @busy_threads(), ready.size)
}
