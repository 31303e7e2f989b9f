// Finds the depth-first order that needs the least memory on one thread.
//
// While a branch runs, the tables of its earlier siblings are kept. So the sibling whose peak is
// furthest above its own table goes first, which is the best that a depth-first order can do
// (Liu, "On the storage requirement in the out-of-core multifrontal method", 1986). Nothing here is
// recursive, since a tree may be a million tasks deep.
import ./tree { InvalidTree, Task, TopDown, Tree, lookahead }

// A task at its position in the order. Its children are the last few branches before it.
internal data Step { id: u32, child_count: u32, output: Size, scratch: Size }

// Half of the bits of a task's sizes.
type Halves { output: u32 = 0, scratch: u32 = 0 }

type PackedStep { id: u32 = 0, child_count: u32 = 0, low: Halves = Halves {} }

type Steps {
  packed: List<PackedStep>,
  // This is empty unless some size is 4 GiB or more.
  high: List<Halves>,
}

// A tree of tasks and the order for them. It can be run many times, and is cheap to copy.
pub type Plan {
  // The most that the order holds at once, and so the smallest ceiling that's accepted.
  pub readonly needed_bytes: Int,
  internal readonly leaf_count: Size,
  steps: Frozen<Steps>,
  tree: Frozen<Tree>,
}

// A task and everything below it.
type Branch { peak: Int = 0, output: Int = 0 }

type Survey {
  needed_bytes: Int,
  leaf_count: Size,
  // By id, how many positions a task comes before its parent.
  leads: List<u32>,
}

pub fn Plan.new(tasks: [Task]) -> Plan fails InvalidTree {
  (shape, top_down) = tree.check(tasks)

  // If several branches overflow, the one that's blamed doesn't depend on which walk was quickest.
  surveyed = survey(tasks, shape, top_down) catch _ { survey(tasks, shape, shape.by_levels()) }

  positions = find_positions(shape, top_down, take surveyed.leads)
  Plan {
    needed_bytes: surveyed.needed_bytes,
    leaf_count: surveyed.leaf_count,
    steps: Frozen.of(lay_out(tasks, shape, positions)),
    tree: Frozen.of(shape),
  }
}

// Returns the tasks' ids, in the order that one thread would run them. The root is last.
pub fn Plan.order(self) -> List<Int> { @steps.packed.map(step => Int(step.id)) }

// Returns the id of the task that has no parent.
pub fn Plan.root(self) -> Int { @tree.root }

// Returns the ids of a task's children, in ascending order.
pub fn Plan.children(self, id: Int) -> [u32] {
  require 0 <= id < @task_count()

  @tree.value.children(id)
}

internal inline fn Plan.task_count(self) -> Size { @steps.packed.size }

internal inline fn Plan.step(self, position: Int) -> Step {
  PackedStep { id, child_count, low } = @steps.packed[position]
  high = @steps.high.get(position)
    else return Step { id, child_count, output: low.output, scratch: low.scratch }

  Step {
    id,
    child_count,
    output: (Int(high.output) << 32) + low.output,
    scratch: (Int(high.scratch) << 32) + low.scratch,
  }
}

// Works up from the leaves, putting each task's children in order.
fn survey(tasks: [Task], shape: Tree, top_down: TopDown) -> Survey fails InvalidTree {
  // A task's lead starts as the number of tasks in its branch, until its parent has read that.
  var branches = List.filled(tasks.size, Branch {}), leads = List.filled(tasks.size, u32(0))
  var leaf_count = 0, sorted = List<u32>()
  for rank in reverse 0..tasks.size {
    soon = top_down.at(max(rank - lookahead, 0), tasks.size)
    if top_down is :listed(ids) {
      shape.prefetch(ids, rank, -2 * lookahead)
      tasks.prefetch(soon)
      branches.prefetch(soon)
      leads.prefetch(soon)
    }

    for child in shape.children(soon).first_items(2) {
      branches.prefetch(child)
      leads.prefetch(child)
    }

    id = top_down.at(rank, tasks.size)
    var branch = Branch {}, task_count: u32 = 1
    match shape.children(id) {
      [] => leaf_count += 1
      [a, b] => {
        is_swapped = branches[b].gives_back() > branches[a].gives_back()
        first = if is_swapped { b } else { a }
        second = a ^ b ^ first
        branch = branches[first].then(branches[second]) else fail :too_many_bytes(id)
        for child in [second, first] { task_count += replace(edit leads[child], task_count) }
      }
      children => {
        sorted.clear()
        sorted.extend(children)
        sorted.sort_by_int(child => -branches[child].gives_back())
        for child in sorted {
          branch = branch.then(branches[child]) else fail :too_many_bytes(id)
        }

        for child in reverse sorted { task_count += replace(edit leads[child], task_count) }
      }
    }

    Task { output, scratch, .. } = tasks[id]
    footprint = branch.output.checked_add(output + scratch) else fail :too_many_bytes(id)
    branches[id] = Branch { peak: max(branch.peak, footprint), output }
    leads[id] = task_count
  }

  Survey { needed_bytes: branches[shape.root].peak, leaf_count, leads }
}

inline fn Branch.gives_back(self) -> Int { @peak - @output }

// Measures two branches that run in turn, as if they were one. Returns none if the peak overflows.
inline fn Branch.then(self, next: Branch) -> Branch? {
  Branch { peak: max(@peak, try @output.checked_add(next.peak)), output: @output + next.output }
}

// Works down from the root, replacing each task's lead with its position.
fn find_positions(shape: Tree, top_down: TopDown, take leads: List<u32>) -> List<u32> {
  var positions = leads
  positions[shape.root] = u32(positions.size - 1)
  for rank in 0..positions.size {
    if top_down is :listed(ids) {
      shape.prefetch(ids, rank, 2 * lookahead)
      soon = ids[min(rank + lookahead, ids.size - 1)]
      for child in shape.children(soon).first_items(2) { positions.prefetch(child) }
    }

    id = top_down.at(rank, positions.size)
    for child in shape.children(id) { positions[child] = positions[id] - positions[child] }
  }

  positions
}

fn lay_out(tasks: [Task], shape: Tree, positions: [u32]) -> Steps {
  var steps = Steps { packed: List.filled(tasks.size, PackedStep {}), high: [] }
  for id, task in tasks {
    if positions.get(id + lookahead) is some(later) { steps.packed.prefetch(later) }

    Task { output, scratch, .. } = task
    steps.packed[positions[id]] = PackedStep {
      id: u32(id),
      child_count: u32(shape.children(id).size),
      low: Halves { output: u32.wrap(output), scratch: u32.wrap(scratch) },
    }

    if (output | scratch) >> 32 > 0 {
      steps.high.grow_to(tasks.size, Halves {})
      steps.high[positions[id]] = Halves { output: u32(output >> 32), scratch: u32(scratch >> 32) }
    }
  }

  steps
}
