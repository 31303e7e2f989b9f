// Finds the depth-first order that needs the least memory on one thread.
//
// While a branch runs, the tables of its earlier siblings are kept. So the sibling whose peak is
// furthest above its own table goes first, which is the best that a depth-first order can do
// (Liu, "On the storage requirement in the out-of-core multifrontal method", 1986). Nothing here is
// recursive, since a tree may be a million tasks deep.
part proofs/plan, proofs/frugal

import ./order as orders {
  Family, Order, family_of, is_top_of, item, output_of, outputs, parent_of,
}
import ./tree { InvalidTree, Task, TopDown, Tree, children_of, lookahead }

// A task at its position in the order. Its children are the last few branches before it.
internal data Step { id: u32, child_count: u32, output: Size, scratch: Size }

// Half of the bits of a task's sizes.
type Halves { output: u32 = 0, scratch: u32 = 0 }

type PackedStep { id: u32 = 0, child_count: u32 = 0, low: Halves = Halves {} }

type Steps {
  packed: List<PackedStep>,
  // This is empty unless some size is 4 GiB or more.
  high: List<Halves>,
}

// A tree of tasks and the order for them. It can be run many times, and is cheap to copy.
pub type Plan {
  // The most that the order holds at once, and so the smallest ceiling that's accepted.
  pub readonly needed_bytes: Int,
  internal readonly leaf_count: Size,
  steps: Frozen<Steps>,
  tree: Frozen<Tree>,
  // The caller's tasks and their order, as claims see them.
  internal readonly layout: ProofOnly<Order>,
  findings: ProofOnly<Findings>,
}
  // The steps are a depth-first order of the tree.
  claim @layout.is_valid(), @steps.value.follow(@layout), @steps.packed.size == @layout.size()
  claim @tree.tasks == @layout.tasks,
    @tree.root == @layout.root,
    @leaf_count == @layout.leaves_from(0)
  // One thread that follows them needs exactly `needed_bytes`.
  claim @layout.fits(@needed_bytes), not @layout.fits(@needed_bytes - 1)
  claim @findings.describe(@layout), @needed_bytes == peak_at(@findings.branches, @layout.root)

// A task and everything below it.
type Branch { peak: Int = 0, output: Int = 0 }
  claim @peak >= 0, @output >= 0

type Survey {
  needed_bytes: Int,
  leaf_count: Size,
  // By id, how many positions a task comes before its parent.
  leads: List<u32>,
  families: ProofOnly<List<Family>>,
  branches: ProofOnly<List<Branch>>,
}

pub fn Plan.new(tasks: [Task]) -> Plan fails InvalidTree {
  claim if succeeds { result.layout.tasks == tasks }

  (shape, top_down) = tree.check(tasks)

  // If several branches overflow, the one that's blamed doesn't depend on which walk was quickest.
  surveyed = survey(tasks, shape, top_down) catch _ { survey(tasks, shape, shape.by_levels()) }

  spec found = surveyed.findings(tasks)
  positions = find_positions(shape, top_down, take surveyed.leads)
  spec layout = Order { tasks, root: shape.root, families: found.families, positions }
  proof findings_give_an_order(found, layout)
  Plan {
    needed_bytes: surveyed.needed_bytes,
    leaf_count: surveyed.leaf_count,
    steps: Frozen.of(lay_out(tasks, shape, positions, proof_only(layout))),
    tree: Frozen.of(shape),
    layout: proof_only(layout),
    findings: proof_only(found),
  }
}

// Returns the tasks' ids, in the order that one thread would run them. The root is last.
pub fn Plan.order(self) -> List<Int> {
  claim result.size == @layout.size()
  claim every position, id in result { id == @layout.id_at(position) }

  @steps.packed.map(step => Int(step.id))
}

// Returns the id of the task that has no parent.
pub fn Plan.root(self) -> Int { @tree.root }

// Returns the ids of a task's children, in ascending order.
pub fn Plan.children(self, id: Int) -> [u32] {
  require 0 <= id < @task_count()
  claim result == children_of(@layout.tasks, id, 0)

  @tree.value.children(id)
}

internal inline fn Plan.task_count(self) -> Size {
  claim result == @layout.size()

  @steps.packed.size
}

internal inline fn Plan.step(self, position: Int) -> Step {
  spec task = @layout.id_at(position)

  claim 0 <= position < @layout.size(),
    result.id == task,
    result.child_count == @layout.children(task).size
  claim result.output == @layout.output(task), result.output + result.scratch == @layout.takes(task)

  PackedStep { id, child_count, low } = @steps.packed[position]
  proof step_at(@steps.value, @layout, position)
  high = @steps.high.get(position)
    else return Step { id, child_count, output: low.output, scratch: low.scratch }

  Step {
    id,
    child_count,
    output: (Int(high.output) << 32) + low.output,
    scratch: (Int(high.scratch) << 32) + low.scratch,
  }
}

// Works up from the leaves, putting each task's children in order.
fn survey(tasks: [Task], shape: Tree, top_down: TopDown) -> Survey fails InvalidTree {
  proved require shape.tasks == tasks, top_down.covers(tasks)
  claim if succeeds { result.is_of(tasks, shape.root) }

  // A task's lead starts as the number of tasks in its branch, until its parent has read that.
  var branches = List.filled(tasks.size, Branch {}), leads = List.filled(tasks.size, u32(0))
  var leaf_count = 0, sorted = List<u32>()
  spec var families = tasks.map(_ => Family {})
  proof survey_begins(Findings { tasks, families, branches, leads }, top_down)
  for rank in reverse 0..tasks.size {
    invariant branches.size == tasks.size, leads.size == tasks.size, families.size == tasks.size
    invariant leaf_count == leaves_from(tasks, top_down, rank)

    // The tasks that are done have their peaks, and their children have their leads.
    invariant Findings { tasks, families, branches, leads }.cover(top_down, rank)

    spec before = Findings { tasks, families, branches, leads }
    soon = top_down.at(max(rank - lookahead, 0), tasks.size)
    if top_down is :listed(ids) {
      shape.prefetch(ids, rank, -2 * lookahead)
      tasks.prefetch(soon)
      branches.prefetch(soon)
      leads.prefetch(soon)
    }

    for child in shape.children(soon).first_items(2) {
      branches.prefetch(child)
      leads.prefetch(child)
    }

    id = top_down.at(rank, tasks.size)
    var branch = Branch {}, task_count: u32 = 1
    spec var in_order = List<Int>()
    proof leaf_is_counted(tasks, top_down, rank)
    match shape.children(id) {
      [] => leaf_count += 1
      [a, b] => {
        is_swapped = branches[b].gives_back() > branches[a].gives_back()
        first = if is_swapped { b } else { a }
        second = a ^ b ^ first
        branch = in_turn(branches, [first, second]) else fail :too_many_bytes(id)
        task_count = set_leads(edit leads, [first, second])
        spec in_order = [Int(first), Int(second)]
        prove second == if is_swapped { a } else { b }
        proof pair_is_permutation(in_order, children_of(tasks, id, 0))
        prove are_frugal(branches, in_order)
      }
      children => {
        sorted.clear()
        sorted.extend(children)
        sort_frugally(edit sorted, branches)
        branch = in_turn(branches, sorted) else fail :too_many_bytes(id)
        task_count = set_leads(edit leads, sorted)
        spec in_order = sorted
        prove is_permutation(in_order, children_of(tasks, id, 0))
      }
    }

    Task { output, scratch, .. } = tasks[id]
    footprint = branch.output.checked_add(output + scratch) else fail :too_many_bytes(id)
    branches[id] = Branch { peak: max(branch.peak, footprint), output }
    spec children_set = leads
    leads[id] = task_count
    spec family = Family { children: in_order, task_count }
    spec families = families.with_item_at(id, family)
    proof one_more_is_surveyed(before, top_down, rank, family, branches[id], children_set)
  }

  proof survey_ends(Findings { tasks, families, branches, leads }, top_down)
  Survey {
    needed_bytes: branches[shape.root].peak,
    leaf_count,
    leads,
    families: proof_only(families),
    branches: proof_only(branches),
  }
}

inline fn Branch.gives_back(self) -> Int { @peak - @output }

inline fn sort_frugally(edit ids: [u32], branches: [Branch]) {
  proved require every id in ids { id < branches.size }
  claim is_permutation(ids, old ids), are_frugal(branches, ids)

  ids.sort_by_int(id => -branches[id].gives_back())
}

// Measures some branches that run in turn, as if they were one. Returns none if the peak overflows.
inline fn in_turn(branches: [Branch], ids: [u32]) -> Branch? {
  claim if result is some(all) {
    all.peak == peak_of(branches, ids) and all.output == tables_of(branches, ids)
  }

  var all = Branch {}
  for id in ids {
    all.peak = max(all.peak, try all.output.checked_add(branches[id].peak))
    all.output += branches[id].output
  }

  all
}

// Replaces each child's count of tasks with its lead. Returns the count for their parent's branch.
inline fn set_leads(edit leads: [u32], children: [u32]) -> u32 {
  claim leads.size == old leads.size
  claim if are_distinct(children) { are_set(old leads, leads, children, result) }

  var task_count: u32 = 1
  for child in reverse children { task_count += replace(edit leads[child], task_count) }

  task_count
}

// Works down from the root, replacing each task's lead with its position.
fn find_positions(shape: Tree, top_down: TopDown, take leads: List<u32>) -> List<u32> {
  proved require top_down.covers(shape.tasks), leads.size == shape.tasks.size
  claim are_positions(result, leads, shape.tasks)

  spec tasks = shape.tasks
  var positions = leads
  positions[shape.root] = u32(positions.size - 1)
  proof ranks_are_in_range(tasks, top_down)
  for rank in 0..positions.size {
    // The children of the tasks that are done have their positions.
    invariant are_positions_above(positions, old leads, tasks, top_down, rank)

    if top_down is :listed(ids) {
      shape.prefetch(ids, rank, 2 * lookahead)
      soon = ids[min(rank + lookahead, ids.size - 1)]
      for child in shape.children(soon).first_items(2) { positions.prefetch(child) }
    }

    id = top_down.at(rank, positions.size)
    spec before = positions
    children = shape.children(id)
    proof family_is_apart(tasks, top_down, id)
    for nth, child in children {
      invariant every other in 0..tasks.size {
        is_done = parent_of(tasks, other) == id and (nth == children.size or other < children[nth])
        positions[other] == if is_done { before[id] - before[other] } else { before[other] }
      }

      positions[child] = positions[id] - positions[child]
    }

    proof one_more_is_placed(before, positions, old leads, tasks, top_down, rank)
  }

  positions
}

fn lay_out(tasks: [Task], shape: Tree, positions: [u32], layout: ProofOnly<Order>) -> Steps {
  proved require layout.is_valid(),
    layout.tasks == tasks,
    shape.tasks == tasks,
    layout.positions == positions
  claim result.follow(layout), result.packed.size == tasks.size

  var steps = Steps { packed: List.filled(tasks.size, PackedStep {}), high: [] }
  for id, task in tasks {
    invariant every position in 0..tasks.size { steps.hold(layout, position, id) }

    proof orders.of_family(layout, id)
    if positions.get(id + lookahead) is some(later) { steps.packed.prefetch(later) }

    Task { output, scratch, .. } = task
    steps.packed[positions[id]] = PackedStep {
      id: u32(id),
      child_count: u32(shape.children(id).size),
      low: Halves { output: u32.wrap(output), scratch: u32.wrap(scratch) },
    }

    if (output | scratch) >> 32 > 0 {
      steps.high.grow_to(tasks.size, Halves {})
      steps.high[positions[id]] = Halves { output: u32(output >> 32), scratch: u32(scratch >> 32) }
    }
  }

  steps
}
