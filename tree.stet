// Checks that a list of tasks forms one tree, and finds each task's children.

// Ids are stored in 32 bits, which halves the size of most of the package's lists.
const max_tasks = 1 << 31

// One calculation. Its id is its index in the list of tasks.
pub data Task {
  // The id of the task that reads this one's table. Only the root has none.
  parent: Int? = none,
  // The bytes in this task's table, which lasts until its parent finishes.
  output: Size,
  // The bytes that it needs only while it runs, besides its own table and its children's.
  scratch: Size = 0,
}

// Why a list of tasks can't be planned. Each number is the id of a task that's at fault.
pub type InvalidTree =
  | no_root
  | second_root(Int)
  | unknown_parent(Int)
  | cycle(Int)
  | too_many_tasks
  | too_many_bytes(Int)

InvalidTree is Shown {
  fn text(self) -> LogLine {
    match self {
      :no_root => "there's no root, which is a task without a parent"
      :second_root(id) => "task {id} has no parent, but an earlier task is already the root"
      :unknown_parent(id) => "the parent of task {id} isn't in the list"
      :cycle(id) => "the ancestors of task {id} form a cycle"
      :too_many_tasks => "a tree can have at most {max_tasks} tasks"
      :too_many_bytes(id) => "the branch of task {id} needs more bytes than an Int can count"
    }
  }
}

pub type Tree {
  // Every id, starting with the root. A parent comes before its children.
  pub readonly top_down: List<u32>,
  // A task's children are in `child_ids`, from its own start up to the next task's.
  child_starts: List<u32>,
  child_ids: List<u32>,
}

pub fn Tree.new(tasks: [Task]) -> Tree fails InvalidTree {
  if tasks.size > max_tasks { fail :too_many_tasks }
  root = find_root(tasks)
  (child_starts, child_ids) = group_by_parent(tasks)
  var tree = Tree { top_down: [], child_starts, child_ids }
  tree.top_down = tree.breadth_first(root)
  if tree.top_down.size < tasks.size { fail :cycle(first_left_out(tree.top_down, tasks.size)) }
  tree
}

// Returns the ids of a task's children, in ascending order.
pub fn Tree.children(self, id: Int) -> [u32] {
  @child_ids[@child_starts[id]..@child_starts[id + 1]]
}

fn find_root(tasks: [Task]) -> u32 fails InvalidTree {
  var root: u32? = none
  for id, task in tasks {
    if task.parent is not none { continue }
    if root is not none { fail :second_root(id) }
    root = u32(id)
  }

  root else fail :no_root
}

// A counting sort of the ids by their parents. Returns where each group starts, and the groups.
fn group_by_parent(tasks: [Task]) -> (List<u32>, List<u32>) fails InvalidTree {
  var starts = List.filled(tasks.size + 1, u32(0))
  for id, task in tasks {
    parent = task.parent else continue
    if not 0 <= parent < tasks.size { fail :unknown_parent(id) }
    starts[parent] += 1
  }

  // Each entry becomes its group's end, and moves back to the start as the group is filled.
  for id in 1..starts.size { starts[id] += starts[id - 1] }
  var ids = List.filled(Int(starts[tasks.size]), u32(0))
  for id, task in reverse tasks {
    parent = task.parent else continue
    starts[parent] -= 1
    ids[starts[parent]] = u32(id)
  }

  (starts, ids)
}

fn Tree.breadth_first(self, root: u32) -> List<u32> {
  var ids: List<u32> = [root], at = 0
  while at < ids.size {
    ids.extend(@children(ids[at]))
    at += 1
  }

  ids
}

fn first_left_out(ids: [u32], count: Size) -> Int {
  var is_listed = List.filled(count, false)
  for id in ids { is_listed[id] = true }
  is_listed.find(false) else panic("fewer ids are listed than there are tasks")
}
