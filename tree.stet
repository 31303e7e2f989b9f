// Checks that a list of tasks forms one tree, and finds each task's children.
part proofs/tree

// Ids are stored in 32 bits, which halves the size of most of the package's lists.
const max_tasks = 1 << 31

// How many tasks ahead a walk asks for the records that it will read at random.
pub const lookahead = 16

// One calculation. Its id is its index in the list of tasks.
pub data Task {
  // The id of the task that reads this one's table. Only the root has none.
  parent: Int? = none,
  // The bytes in this task's table, which lasts until its parent finishes.
  output: Size,
  // The bytes that it needs only while it runs, besides its own table and its children's.
  scratch: Size = 0,
}

// Why a list of tasks can't be planned. Each number is the id of a task that's at fault.
pub type InvalidTree =
  | no_root
  | second_root(Int)
  | unknown_parent(Int)
  | cycle(Int)
  | too_many_tasks
  | too_many_bytes(Int)

InvalidTree is Shown {
  fn text(self) -> LogLine {
    match self {
      :no_root => "there's no root, which is a task without a parent"
      :second_root(id) => "task {id} has no parent, but an earlier task is already the root"
      :unknown_parent(id) => "the parent of task {id} isn't in the list"
      :cycle(id) => "the ancestors of task {id} form a cycle"
      :too_many_tasks => "a tree can have at most {max_tasks} tasks"
      :too_many_bytes(id) => "the branch of task {id} needs more bytes than an Int can count"
    }
  }
}

pub type Tree {
  pub readonly root: u32,
  // A task's children are in `child_ids`, from its own start up to the next task's.
  child_starts: List<u32>,
  child_ids: List<u32>,
  pub readonly tasks: ProofOnly<List<Task>>,
}
  claim has_one_root(@tasks, @root)
  claim @child_starts.size == @tasks.size + 1
  claim every id in 0..@tasks.size {
    holds(@child_ids, @child_starts[id], @child_starts[id + 1], children_of(@tasks, id, 0))
  }

// An order of the ids in which each parent comes before its children. Most lists are already in
// such an order or its reverse, and going through those in turn is far quicker than following
// links.
pub type TopDown = ascending | descending | listed(List<u32>)

// The ids, from `first` on, of the tasks that name this parent.
pub spec fn children_of(tasks: [Task], parent: Int, first: Int) -> List<Int> {
  decreases tasks.size - first
  claim every child in result {
    max(first, 0) <= child < tasks.size and tasks[child].parent == parent
  }

  if not 0 <= first < tasks.size { return [] }
  later = children_of(tasks, parent, first + 1)
  if tasks[first].parent == parent { [first] + later } else { later }
}

pub fn check(tasks: [Task]) -> (Tree, TopDown) fails InvalidTree {
  claim if succeeds { result.0.tasks == tasks and result.1.covers(tasks) }

  if tasks.size > max_tasks { fail :too_many_tasks }

  var child_counts = List.filled(tasks.size + 1, u32(0))
  var root: u32? = none, stray: Int? = none, earlier_parents = 0, later_parents = 0
  for id, task in tasks {
    invariant if root is some(found) { found < id }

    spec non_roots = id - Int(root is not none)

    invariant earlier_parents <= non_roots and later_parents <= non_roots
    invariant every seen in 0..id {
      if tasks[seen].parent is some(parent) {
        (parent < seen or earlier_parents < non_roots)
          and (parent > seen or later_parents < non_roots)
      }
    }

    invariant every seen in 0..id {
      (tasks[seen].parent is none) == (root is some(found) and found == seen)
    }

    invariant if stray is none {
      every seen in 0..id {
        if tasks[seen].parent is some(parent) { 0 <= parent < tasks.size }
      }
    }

    parent = task.parent else {
      if root is not none { fail :second_root(id) }
      root = u32(id)
      continue
    }

    if 0 <= parent < tasks.size { child_counts[parent] += 1 } else { stray = stray else id }
    earlier_parents += Int(parent < id)
    later_parents += Int(parent > id)
  }

  only_root = root else fail :no_root
  if stray is some(id) { fail :unknown_parent(id) }

  tree = group_by_parent(tasks, only_root, child_counts)
  proof sorted_lists_are_top_down(tasks)
  if earlier_parents == tasks.size - 1 { return (tree, :ascending) }
  if later_parents == tasks.size - 1 { return (tree, :descending) }

  top_down = tree.by_levels()
  (tree, top_down)
}

pub fn Tree.by_levels(self) -> TopDown fails InvalidTree {
  claim if succeeds { result.covers(@tasks) }

  ids = @breadth_first()
  task_count = @child_starts.size - 1
  if ids.size < task_count { fail :cycle(first_left_out(ids, task_count)) }
  :listed(ids)
}

// Returns the id that has this rank, of `count` in all.
pub inline fn TopDown.at(self, rank: Int, count: Size) -> Int {
  claim result == @id_at(rank, count)

  match self {
    :ascending => rank
    :descending => count - 1 - rank
    :listed(ids) => ids[rank]
  }
}

// Returns the ids of a task's children, in ascending order.
pub inline fn Tree.children(self, id: Int) -> [u32] {
  claim 0 <= id < @tasks.size and result == children_of(@tasks, id, 0)

  @child_ids[@child_starts[id]..@child_starts[id + 1]]
}

// Asks for the memory that finds the children of the ids that a walk will soon reach. The walk is
// at `at`, and `stride` is negative if it's going backward.
pub inline fn Tree.prefetch(self, ids: [u32], at: Int, stride: Int) {
  if ids.get(at + 2 * stride) is some(id) { @child_starts.prefetch(id) }
  if ids.get(at + stride) is some(id) { @child_ids.prefetch(@child_starts[id]) }
}

pub fn Tree.breadth_first(self) -> List<u32> {
  claim is_top_down(@tasks, result)

  var ids: List<u32> = [@root], at = 0
  ids.reserve_exact(@child_ids.size)
  while at < ids.size {
    invariant every id in ids {
      if @tasks[id].parent is some(parent) { ids[..at].any(done => done == parent) }
    }

    @prefetch(ids, at, lookahead)
    children = @children(ids[at])
    proof children_are_complete(@tasks, ids[at], 0)
    for child in children { ids.push(child) }

    at += 1
  }

  ids
}

// A counting sort of the ids by their parents.
fn group_by_parent(tasks: [Task], root: u32, take child_counts: List<u32>) -> Tree {
  proved require has_one_root(tasks, root), are_counts(child_counts, tasks, tasks.size)
  claim result.tasks == tasks

  spec counts = child_counts

  // Each count becomes its group's end, and moves back to the start as the group is filled.
  var starts = child_counts, total: u32 = 0
  for at, edit start in starts {
    invariant total == if at == 0 { 0 } else { starts[at - 1] }
    invariant are_ends(starts, counts, at)

    total += start
    start = total
  }

  var ids = List.filled(Int(total), u32(0))
  spec ends = starts
  for id, task in reverse tasks {
    invariant starts.size == ends.size and ids.size == total and starts[tasks.size] == total
    invariant every parent in 0..tasks.size {
      holds(ids, starts[parent], ends[parent], children_of(tasks, parent, id))
    }

    invariant every parent in 0..tasks.size {
      starts[parent] == ends[parent] - counts[parent] + child_count(tasks[..id], parent)
    }

    parent = task.parent else continue
    starts[parent] -= 1
    ids[starts[parent]] = u32(id)
  }

  Tree { root, child_starts: starts, child_ids: ids, tasks: proof_only(tasks) }
}

fn first_left_out(ids: [u32], count: Size) -> Int {
  var is_listed = List.filled(count, false)
  for id in ids { is_listed[id] = true }
  is_listed.find(false) else panic("fewer ids are listed than there are tasks")
}
