// The terms and lemmas for plan.stet's proofs.
part of plan

spec fn peak_at(branches: [Branch], id: Int) -> Int {
  if 0 <= id < branches.size { branches[id].peak } else { 0 }
}

spec fn table_at(branches: [Branch], id: Int) -> Int {
  if 0 <= id < branches.size { branches[id].output } else { 0 }
}

spec fn tables_of(branches: [Branch], ids: [Int]) -> Int { ids.sum(id => table_at(branches, id)) }

spec fn peak_of(branches: [Branch], ids: [Int]) -> Int {
  last = ids.last() else return 0
  earlier = ids[..ids.size - 1]
  max(peak_of(branches, earlier), tables_of(branches, earlier) + peak_at(branches, last))
}

spec fn are_distinct(ids: [Int]) -> Bool {
  every b in 0..ids.size {
    every a in 0..b { ids[a] != ids[b] }
  }
}

// The children from `first` on have had their counts replaced by leads.
spec fn are_set_from(
  counts: [Int],
  leads: [Int],
  children: [Int],
  task_count: Int,
  first: Int,
) -> Bool {
  0 <= first <= children.size
    and task_count >= 1
    and (every nth in first..children.size {
      item(leads, children[nth]) + item(counts, children[nth])
        == if nth == first { task_count } else { item(leads, children[nth - 1]) }
    })
    and (if first == children.size { task_count } else { item(leads, children[children.size - 1]) })
      == 1
    and every id in 0..leads.size {
      leads[id] == item(counts, id) or any nth in first..children.size { children[nth] == id }
    }
}

spec fn are_set(counts: [Int], leads: [Int], children: [Int], task_count: Int) -> Bool {
  opaque
  are_set_from(counts, leads, children, task_count, 0)
}

// What a survey has found so far, by id.
spec data Findings {
  tasks: List<Task>,
  families: List<Family>,
  branches: List<Branch>,
  leads: List<Int>,
}

spec fn Findings.task_count(self, id: Int) -> Int { family_of(@families, id).task_count }

spec fn Findings.have(self, id: Int) -> Bool {
  opaque
  children = family_of(@families, id).children
  footprint = outputs(@tasks, children) + output_of(@tasks, id) + orders.scratch_of(@tasks, id)
  is_permutation(children, children_of(@tasks, id, 0))
    and are_frugal(@branches, children)
    and @task_count(id) >= 1
    and table_at(@branches, id) == output_of(@tasks, id)
    and peak_at(@branches, id) == max(peak_of(@branches, children), footprint)
    and (every nth, child in children {
      item(@leads, child) + @task_count(child) == @left_after(id, nth)
    })
    and @left_after(id, children.size) == 1
}

// How many of a branch's tasks follow those of its first few children.
spec fn Findings.left_after(self, id: Int, count: Int) -> Int {
  if count == 0 {
    @task_count(id)
  } else {
    item(@leads, item(family_of(@families, id).children, count - 1))
  }
}

// The tasks from this rank on have been surveyed.
spec fn Findings.cover(self, top_down: TopDown, rank: Int) -> Bool {
  opaque
  @families.size == @tasks.size
    and @branches.size == @tasks.size
    and @leads.size == @tasks.size
    and every id in 0..@tasks.size { @cover_task(top_down, rank, id) }
}

spec fn Findings.cover_task(self, top_down: TopDown, rank: Int, id: Int) -> Bool {
  opaque
  parent = parent_of(@tasks, id)
  is_unread = parent >= 0 and top_down.rank_of(parent, @tasks.size) < rank
  top_down.rank_of(id, @tasks.size) < rank
    or (@have(id) and (not is_unread or item(@leads, id) == @task_count(id)))
}

spec fn is_leaf(tasks: [Task], id: Int) -> Bool { children_of(tasks, id, 0).is_empty() }

spec fn leaves_from(tasks: [Task], top_down: TopDown, rank: Int) -> Int {
  opaque
  range_list(0, tasks.size)
    .count(id => is_leaf(tasks, id) and top_down.rank_of(id, tasks.size) >= rank)
}

spec fn leaves(tasks: [Task]) -> Int {
  opaque
  range_list(0, tasks.size).count(id => is_leaf(tasks, id))
}

spec fn Findings.are_complete(self) -> Bool {
  opaque
  every id in 0..@tasks.size { @have(id) }
}

spec fn Survey.findings(self, tasks: [Task]) -> Findings {
  Findings { tasks, families: @families, branches: @branches, leads: @leads }
}

spec fn Survey.is_of(self, tasks: [Task], root: Int) -> Bool {
  @findings(tasks).are_complete()
    and @leads.size == tasks.size
    and @leaf_count == leaves(tasks)
    and @needed_bytes == peak_at(@branches, root)
}

proof fn survey_begins(found: Findings, top_down: TopDown) {
  spec size = found.tasks.size

  require top_down.covers(found.tasks),
    found.families.size == size,
    found.branches.size == size,
    found.leads.size == size

  claim found.cover(top_down, size), leaves_from(found.tasks, top_down, size) == 0

  prove every id in 0..size { top_down.rank_of(id, size) < size }
}

proof fn survey_ends(found: Findings, top_down: TopDown) {
  require top_down.covers(found.tasks), found.cover(top_down, 0)
  claim found.are_complete(), leaves_from(found.tasks, top_down, 0) == leaves(found.tasks)

  size = found.tasks.size
  prove every id in 0..size { top_down.rank_of(id, size) >= 0 } by {
    tree.has_rank(found.tasks, top_down, id)
  }
}

proof fn child_is_ready(found: Findings, top_down: TopDown, rank: Int, child: Int) {
  require top_down.covers(found.tasks),
    found.cover(top_down, rank + 1),
    0 <= rank < found.tasks.size
  require parent_of(found.tasks, child) == top_down.id_at(rank, found.tasks.size)
  claim child != top_down.id_at(rank, found.tasks.size)
  claim item(found.leads, child) == found.task_count(child)
  claim table_at(found.branches, child) == output_of(found.tasks, child)

  tree.has_rank(found.tasks, top_down, child)
}

proof fn same_peak(a: [Branch], b: [Branch], ids: [Int]) {
  require every id in ids {
    peak_at(a, id) == peak_at(b, id) and table_at(a, id) == table_at(b, id)
  }

  claim peak_of(a, ids) == peak_of(b, ids), tables_of(a, ids) == tables_of(b, ids)
  claim if are_frugal(a, ids) { are_frugal(b, ids) }

  if not ids.is_empty() { same_peak(a, b, ids[..ids.size - 1]) }
}

proof fn family_members(tasks: [Task], id: Int, children: [Int]) {
  require is_permutation(children, children_of(tasks, id, 0))
  claim are_distinct(children)
  claim every child in children { 0 <= child < tasks.size and parent_of(tasks, child) == id }

  tree.children_are_complete(tasks, id, 0)
}

proof fn findings_are_kept(before: Findings, after: Findings, id: Int) {
  require before.have(id), after.tasks == before.tasks, 0 <= id < before.tasks.size
  require every each in 0..before.tasks.size {
    if each == id or parent_of(before.tasks, each) == id {
      family_of(after.families, each) == family_of(before.families, each)
        and peak_at(after.branches, each) == peak_at(before.branches, each)
        and table_at(after.branches, each) == table_at(before.branches, each)
    }
  }

  require every each in 0..before.tasks.size {
    if parent_of(before.tasks, each) == id { item(after.leads, each) == item(before.leads, each) }
  }

  claim after.have(id)

  unfold before.have(id)
  children = family_of(before.families, id).children
  same_peak(before.branches, after.branches, children)
}

spec fn Findings.with_task(
  self,
  id: Int,
  family: Family,
  branch: Branch,
  leads: [Int],
) -> Findings {
  require 0 <= id < @families.size, id < @branches.size, id < leads.size

  Findings {
    tasks: @tasks,
    families: @families.with_item_at(id, family),
    branches: @branches.with_item_at(id, branch),
    leads: leads.with_item_at(id, family.task_count),
  }
}

proof fn one_more_is_surveyed(
  before: Findings,
  top_down: TopDown,
  rank: Int,
  family: Family,
  branch: Branch,
  leads: [Int],
) {
  spec tasks = before.tasks
  spec id = top_down.id_at(rank, tasks.size)
  spec children = family.children

  require top_down.covers(tasks), before.cover(top_down, rank + 1), 0 <= rank < tasks.size
  require 0 <= id < tasks.size,
    before.families.size == tasks.size,
    before.branches.size == tasks.size,
    leads.size == tasks.size
  require is_permutation(children, children_of(tasks, id, 0))
  require are_frugal(before.branches, children)
  require if are_distinct(children) { are_set(before.leads, leads, children, family.task_count) }
  require branch.output == tasks[id].output
  require branch.peak == max(
    peak_of(before.branches, children),
    tables_of(before.branches, children) + tasks[id].output + tasks[id].scratch,
  )

  claim before.with_task(id, family, branch, leads).cover(top_down, rank)

  after = before.with_task(id, family, branch, leads)
  tree.of_rank(tasks, top_down, rank)
  family_members(tasks, id, children)
  prove every other in 0..tasks.size {
    parent_of(tasks, other) == id or leads[other] == item(before.leads, other)
  } by {
    unfold are_set(before.leads, leads, children, family.task_count)
  }

  prove after.have(id) by {
    prove every child in children {
      child != id
        and item(before.leads, child) == before.task_count(child)
        and table_at(before.branches, child) == output_of(tasks, child)
    } by {
      child_is_ready(before, top_down, rank, child)
    }

    same_peak(before.branches, after.branches, children)
    prove tables_of(before.branches, children) == outputs(tasks, children)
    unfold after.have(id)
  }

  prove every other in 0..tasks.size { after.cover_task(top_down, rank, other) } by {
    tree.has_rank(tasks, top_down, other)
    prove before.cover_task(top_down, rank + 1, other)

    if top_down.rank_of(other, tasks.size) > rank { findings_are_kept(before, after, other) }
  }
}

proof fn leaf_is_counted(tasks: [Task], top_down: TopDown, rank: Int) {
  spec id = top_down.id_at(rank, tasks.size)

  require top_down.covers(tasks), 0 <= rank < tasks.size

  claim leaves_from(tasks, top_down, rank)
    == leaves_from(tasks, top_down, rank + 1) + Int(is_leaf(tasks, id))

  count_differs_at(
    range_list(0, tasks.size),
    id,
    each => is_leaf(tasks, each) and top_down.rank_of(each, tasks.size) >= rank,
    each => is_leaf(tasks, each) and top_down.rank_of(each, tasks.size) >= rank + 1,
  )
}

proof fn pair_is_permutation(a: [Int], b: [Int]) {
  require a.size == 2, b.size == 2, a == b or a == [b[1], b[0]]
  claim is_permutation(a, b)
}

// The root is last, and each other task is its lead before its parent.
spec fn are_positions(positions: [Int], leads: [Int], tasks: [Task]) -> Bool {
  positions.size == tasks.size and every id, task in tasks {
    positions[id]
      == if task.parent is some(parent) {
        item(positions, parent) - item(leads, id)
      } else {
        tasks.size - 1
      }
  }
}

// The same, for the children of the tasks before a rank. The other tasks still have their leads.
spec fn are_positions_above(
  positions: [Int],
  leads: [Int],
  tasks: [Task],
  top_down: TopDown,
  rank: Int,
) -> Bool {
  positions.size == tasks.size and every id, task in tasks {
    positions[id]
      == if task.parent is some(parent) {
        if top_down.rank_of(parent, tasks.size) < rank {
          item(positions, parent) - item(leads, id)
        } else {
          item(leads, id)
        }
      } else {
        tasks.size - 1
      }
  }
}

proof fn ranks_are_in_range(tasks: [Task], top_down: TopDown) {
  require top_down.covers(tasks)
  claim every id in 0..tasks.size { 0 <= top_down.rank_of(id, tasks.size) < tasks.size } by {
    tree.has_rank(tasks, top_down, id)
  }
}

proof fn family_is_apart(tasks: [Task], top_down: TopDown, id: Int) {
  spec children = children_of(tasks, id, 0)

  require top_down.covers(tasks), 0 <= id < tasks.size

  claim parent_of(tasks, id) != id
  claim every other in 0..tasks.size {
    if parent_of(tasks, other) == id { children.has(other) }
  }

  claim every b in 0..children.size {
    every a in 0..b { children[a] < children[b] }
  }

  tree.has_rank(tasks, top_down, id)
  tree.children_are_complete(tasks, id, 0)
}

proof fn one_more_is_placed(
  before: [Int],
  after: [Int],
  leads: [Int],
  tasks: [Task],
  top_down: TopDown,
  rank: Int,
) {
  spec id = top_down.id_at(rank, tasks.size)

  require top_down.covers(tasks), 0 <= rank < tasks.size, after.size == tasks.size
  require every task in tasks {
    if task.parent is some(parent) { 0 <= parent < tasks.size }
  }

  require are_positions_above(before, leads, tasks, top_down, rank)
  require every other in 0..tasks.size {
    after[other]
      == if parent_of(tasks, other) == id {
        item(before, id) - before[other]
      } else {
        before[other]
      }
  }

  claim are_positions_above(after, leads, tasks, top_down, rank + 1)

  prove every other, task in tasks {
    if task.parent is some(parent) {
      after[other]
        == if top_down.rank_of(parent, tasks.size) <= rank {
          item(after, parent) - item(leads, other)
        } else {
          item(leads, other)
        }
    }
  } by {
    tree.has_rank(tasks, top_down, parent_of(tasks, other))
  }
}

spec fn Findings.describe(self, order: Order) -> Bool {
  opaque
  @are_complete()
    and order.tasks == @tasks
    and order.families == @families
    and tree.has_one_root(@tasks, order.root)
    and are_positions(order.positions, @leads, @tasks)
}

proof fn findings_of(found: Findings, order: Order, id: Int) {
  spec children = order.children(id)

  require found.describe(order), order.has(id)

  claim found.have(id), order.tasks == found.tasks, order.families == found.families
  claim table_at(found.branches, id) == order.output(id)
  claim peak_at(found.branches, id)
    == max(peak_of(found.branches, children), outputs(order.tasks, children) + order.takes(id))
}

proof fn task_is_placed(found: Findings, order: Order, id: Int) {
  require found.describe(order), order.has(id), order.position(id) >= 0
  claim order.is_placed(id)

  findings_of(found, order, id)
  prove every child in order.children(id) {
    order.position(child) == order.position(id) - item(found.leads, child)
  }
}

// The most that one thread holds while it runs a branch, going by the survey.
spec fn Findings.height(self, order: Order, id: Int) -> Int {
  order.bytes_before(order.start(id)) + peak_at(@branches, id)
}

proof fn highest_child(found: Findings, order: Order, id: Int, count: Int) {
  spec children = order.children(id)
  spec height = order.bytes_before(order.start(id)) + peak_of(found.branches, children[..count])

  require found.describe(order), order.is_valid(), order.has(id), 0 <= count <= children.size
  decreases count

  claim tables_of(found.branches, children[..count]) == outputs(order.tasks, children[..count])
  claim every nth in 0..count { found.height(order, children[nth]) <= height }
  claim peak_of(found.branches, children[..count]) == 0
    or any nth in 0..count { found.height(order, children[nth]) == height }

  if count == 0 { return }
  highest_child(found, order, id, count - 1)
  orders.of_child(order, id, count - 1)
  orders.tables_are_left(order, id, count - 1)
  findings_of(found, order, children[count - 1])
}

proof fn root_is_highest(found: Findings, order: Order, id: Int) {
  require found.describe(order), order.is_valid(), order.has(id)
  decreases max(0, order.size() - order.position(id))
  claim order.bytes_during(id) <= found.height(order, id) <= found.height(order, order.root)

  orders.of_task(order, id)
  orders.tables_are_left(order, id, order.children(id).size)
  if id == order.root { return }
  parent = order.parent(id)
  root_is_highest(found, order, parent)
  findings_of(found, order, parent)
  highest_child(found, order, parent, order.children(parent).size)
}

proof fn height_is_reached(found: Findings, order: Order, id: Int) {
  require found.describe(order), order.is_valid(), order.has(id)
  decreases max(0, order.position(id))
  claim not order.fits(found.height(order, id) - 1)

  children = order.children(id)
  orders.of_task(order, id)
  orders.tables_are_left(order, id, children.size)
  highest_child(found, order, id, children.size)
  if children.find_where(child => found.height(order, child) == found.height(order, id))
      is some(nth) {
    orders.of_child(order, id, nth)
    height_is_reached(found, order, children[nth])
  }
}

proof fn findings_give_an_order(found: Findings, order: Order) {
  spec peak = peak_at(found.branches, order.root)

  require found.describe(order), every position in order.positions { position >= 0 }

  claim order.is_valid(),
    order.fits(peak),
    not order.fits(peak - 1),
    order.leaves_from(0) == leaves(order.tasks)

  prove order.is_nested() by {
    prove every id in 0..order.size() { order.is_placed(id) } by {
      task_is_placed(found, order, id)
    }
  }

  orders.nested_is_valid(order)
  orders.of_root(order)
  height_is_reached(found, order, order.root)
  prove order.fits(peak) by {
    prove every id in 0..order.size() { order.bytes_during(id) <= peak } by {
      root_is_highest(found, order, id)
    }
  }

  prove every id in 0..order.size() { order.children(id).is_empty() == is_leaf(order.tasks, id) }
}

// The step at a position is right, if its task's id is below `id_count`. Otherwise it's blank.
spec fn Steps.hold(self, order: Order, position: Int, id_count: Int) -> Bool {
  id = order.id_at(position)
  step = @packed.get(position) else PackedStep {}
  high = @high.get(position) else Halves {}
  if id >= id_count { return high.output == 0 and high.scratch == 0 }
  step.id == id
    and step.child_count == order.children(id).size
    and (Int(high.output) << 32) + step.low.output == order.output(id)
    and (Int(high.scratch) << 32) + step.low.scratch == order.takes(id) - order.output(id)
}

spec fn Steps.follow(self, order: Order) -> Bool {
  opaque
  every position in 0..order.size() { @hold(order, position, order.size()) }
}

proof fn step_at(steps: Steps, order: Order, position: Int) {
  require order.is_valid(), steps.follow(order), 0 <= position < order.size()
  claim order.has(order.id_at(position)), steps.hold(order, position, order.size())
}
