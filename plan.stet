// Finds the depth-first order that needs the least memory on one thread.
//
// While a branch runs, the tables of its earlier siblings are kept. So the sibling whose peak is
// furthest above its own table goes first, which is the best that a depth-first order can do
// (Liu, "On the storage requirement in the out-of-core multifrontal method", 1986). Nothing here is
// recursive, since a tree may be a million tasks deep.
import ./tree { InvalidTree, Task, Tree }

// A task at its position in the order.
internal data Step { id: u32, child_count: u32, output: Size, scratch: Size }

// A tree of tasks and the order for them. It can be run many times, and is cheap to copy.
pub type Plan {
  // The most that the order holds at once, and so the smallest ceiling that's accepted.
  pub readonly needed_bytes: Int,
  internal readonly leaf_count: Size,
  steps: Frozen<List<Step>>,
  tree: Frozen<Tree>,
}

// A task and everything below it.
type Branch {
  peak: Int = 0,
  task_count: u32 = 0,
  // How many positions its top task comes before its parent, or the root before the end.
  lead: u32 = 1,
}

pub fn Plan.new(tasks: [Task]) -> Plan fails InvalidTree {
  tree = Tree(tasks)
  branches = order_branches(tasks, tree)
  blank = Step { id: 0, child_count: 0, output: 0, scratch: 0 }
  var steps = List.filled(tasks.size, blank), positions = List.filled(tasks.size, u32(0))
  for id in tree.top_down {
    Task { output, scratch, .. } = tasks[id]
    parent = if tasks[id].parent is some(above) { positions[above] } else { u32(tasks.size) }
    lead = branches[id].lead
    positions[id] = parent - lead
    steps[parent - lead] = Step { id, child_count: u32(tree.children(id).size), output, scratch }
  }

  Plan {
    needed_bytes: branches[tree.top_down[0]].peak,
    leaf_count: steps.count(step => step.child_count == 0),
    steps: Frozen.of(steps),
    tree: Frozen.of(tree),
  }
}

// Returns the tasks' ids, in the order that one thread would run them. The root is last.
pub fn Plan.order(self) -> List<Int> { @steps.value.map(step => Int(step.id)) }

// Returns the id of the task that has no parent.
pub fn Plan.root(self) -> Int { @tree.value.top_down[0] }

// Returns the ids of a task's children, in ascending order.
pub fn Plan.children(self, id: Int) -> [u32] {
  require 0 <= id < @steps.value.size

  @tree.value.children(id)
}

internal inline fn Plan.task_count(self) -> Size { @steps.value.size }

internal inline fn Plan.step(self, position: Int) -> Step { @steps.value[position] }

// Works up from the leaves, putting each task's children in order. Returns the branches by id.
fn order_branches(tasks: [Task], tree: Tree) -> List<Branch> fails InvalidTree {
  var branches = List.filled(tasks.size, Branch {}), children = List<u32>()
  for id in reverse tree.top_down {
    children.clear()
    children.extend(tree.children(id))
    children.sort_by_int(child => tasks[child].output - branches[child].peak)

    var branch = measure(id, children, tasks, branches) else fail :too_many_bytes(id)
    for child in reverse children {
      branches[child].lead = branch.task_count
      branch.task_count += branches[child].task_count
    }

    branches[id] = branch
  }

  branches
}

// Measures a branch whose children run in the given order. Returns none if its peak overflows.
fn measure(id: u32, children: [u32], tasks: [Task], branches: [Branch]) -> Branch? {
  var kept = 0, peak = 0
  for child in children {
    peak = max(peak, try kept.checked_add(branches[child].peak))
    kept += tasks[child].output
  }

  footprint = try kept.checked_add(tasks[id].output + tasks[id].scratch)
  Branch { peak: max(peak, footprint), task_count: 1 }
}
