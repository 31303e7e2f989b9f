// A slow, plain account of a tree's memory. It calls none of the package's code.
import ../tree { Task }

pub type Stage = waiting | running | finished

pub fn children(tasks: [Task], id: Int) -> List<Int> {
  List.filled_by(tasks.size, child => child).filter(child => tasks[child].parent == id)
}

pub fn is_ready(tasks: [Task], stages: [Stage], id: Int) -> Bool {
  stages[id] == :waiting and children(tasks, id).all(child => stages[child] == :finished)
}

// Adds up the running tasks' scratch, and every table that has been started and is still needed.
pub fn bytes_in_use(tasks: [Task], stages: [Stage]) -> Int {
  var total = 0
  for id, task in tasks {
    is_released = task.parent is some(parent) and stages[parent] == :finished
    if stages[id] != :waiting and not is_released { total += task.output }
    if stages[id] == :running { total += task.scratch }
  }

  total
}

// Runs the tasks one at a time, and returns the most that was in use.
pub fn sequential_peak(tasks: [Task], order: [Int]) -> Int {
  var stages = List.filled(tasks.size, Stage.waiting), peak = 0
  for id in order {
    stages[id] = :running
    peak = max(peak, bytes_in_use(tasks, stages))
    stages[id] = :finished
  }

  peak
}

// Returns every depth-first order of the branches below some siblings.
pub fn depth_first_orders(tasks: [Task], siblings: [Int]) -> List<List<Int>> {
  if siblings.is_empty() { return [[]] }
  var orders = List<List<Int>>()
  for first in siblings {
    for below in depth_first_orders(tasks, children(tasks, first)) {
      for rest in depth_first_orders(tasks, siblings.filter(id => id != first)) {
        orders.push(below + [first] + rest)
      }
    }
  }

  orders
}
