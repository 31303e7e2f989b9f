// Checks that a list of tasks forms one tree, and finds each task's children.

// Ids are stored in 32 bits, which halves the size of most of the package's lists.
const max_tasks = 1 << 31

// How many tasks ahead a walk asks for the records that it will read at random.
pub const lookahead = 16

// One calculation. Its id is its index in the list of tasks.
pub data Task {
  // The id of the task that reads this one's table. Only the root has none.
  parent: Int? = none,
  // The bytes in this task's table, which lasts until its parent finishes.
  output: Size,
  // The bytes that it needs only while it runs, besides its own table and its children's.
  scratch: Size = 0,
}

// Why a list of tasks can't be planned. Each number is the id of a task that's at fault.
pub type InvalidTree =
  | no_root
  | second_root(Int)
  | unknown_parent(Int)
  | cycle(Int)
  | too_many_tasks
  | too_many_bytes(Int)

InvalidTree is Shown {
  fn text(self) -> LogLine {
    match self {
      :no_root => "there's no root, which is a task without a parent"
      :second_root(id) => "task {id} has no parent, but an earlier task is already the root"
      :unknown_parent(id) => "the parent of task {id} isn't in the list"
      :cycle(id) => "the ancestors of task {id} form a cycle"
      :too_many_tasks => "a tree can have at most {max_tasks} tasks"
      :too_many_bytes(id) => "the branch of task {id} needs more bytes than an Int can count"
    }
  }
}

pub type Tree {
  pub readonly root: u32,
  // A task's children are in `child_ids`, from its own start up to the next task's.
  child_starts: List<u32>,
  child_ids: List<u32>,
}

// An order of the ids in which each parent comes before its children. Most lists are already in
// such an order or its reverse, and going through those in turn is far quicker than following
// links.
pub type TopDown = ascending | descending | listed(List<u32>)

pub fn check(tasks: [Task]) -> (Tree, TopDown) fails InvalidTree {
  if tasks.size > max_tasks { fail :too_many_tasks }

  var child_counts = List.filled(tasks.size + 1, u32(0))
  var root: u32? = none, stray: Int? = none, earlier_parents = 0, later_parents = 0
  for id, task in tasks {
    parent = task.parent else {
      if root is not none { fail :second_root(id) }
      root = u32(id)
      continue
    }

    if 0 <= parent < tasks.size { child_counts[parent] += 1 } else { stray = stray else id }
    earlier_parents += Int(parent < id)
    later_parents += Int(parent > id)
  }

  only_root = root else fail :no_root
  if stray is some(id) { fail :unknown_parent(id) }

  tree = group_by_parent(tasks, only_root, child_counts)
  if earlier_parents == tasks.size - 1 { return (tree, :ascending) }
  if later_parents == tasks.size - 1 { return (tree, :descending) }

  ids = tree.breadth_first()
  if ids.size < tasks.size { fail :cycle(first_left_out(ids, tasks.size)) }
  (tree, :listed(ids))
}

// Returns the id that has this rank, of `count` in all.
pub inline fn TopDown.at(self, rank: Int, count: Size) -> Int {
  match self {
    :ascending => rank
    :descending => count - 1 - rank
    :listed(ids) => ids[rank]
  }
}

// Returns the ids of a task's children, in ascending order.
pub inline fn Tree.children(self, id: Int) -> [u32] {
  @child_ids[@child_starts[id]..@child_starts[id + 1]]
}

// Asks for the memory that finds the children of the ids that a walk will soon reach. The walk is
// at `at`, and `stride` is negative if it's going backward.
pub inline fn Tree.prefetch(self, ids: [u32], at: Int, stride: Int) {
  if ids.get(at + 2 * stride) is some(id) { @child_starts.prefetch(id) }
  if ids.get(at + stride) is some(id) { @child_ids.prefetch(@child_starts[id]) }
}

pub fn Tree.breadth_first(self) -> List<u32> {
  var ids: List<u32> = [@root], at = 0
  ids.reserve_exact(@child_ids.size)
  while at < ids.size {
    @prefetch(ids, at, lookahead)
    for child in @children(ids[at]) { ids.push(child) }
    at += 1
  }

  ids
}

// A counting sort of the ids by their parents.
fn group_by_parent(tasks: [Task], root: u32, take child_counts: List<u32>) -> Tree {
  // Each count becomes its group's end, and moves back to the start as the group is filled.
  var starts = child_counts, total: u32 = 0
  for edit start in starts {
    total += start
    start = total
  }

  var ids = List.filled(Int(total), u32(0))
  for id, task in reverse tasks {
    parent = task.parent else continue
    starts[parent] -= 1
    ids[starts[parent]] = u32(id)
  }

  Tree { root, child_starts: starts, child_ids: ids }
}

fn first_left_out(ids: [u32], count: Size) -> Int {
  var is_listed = List.filled(count, false)
  for id in ids { is_listed[id] = true }
  is_listed.find(false) else panic("fewer ids are listed than there are tasks")
}
