// Describes a depth-first order of a tree, and the memory that it takes. Claims are stated in these
// terms, and none of this runs.
part proofs/order

import ./tree { Task, children_of, has_one_root }

// A task's children in the order that they run, and how many tasks are in its branch.
pub spec data Family { children: List<Int> = [], task_count: Int = 1 }

// The lists are by id.
pub spec data Order { tasks: List<Task>, root: Int, families: List<Family>, positions: List<Int> }

pub spec fn Order.size(self) -> Int { @tasks.size }

pub spec fn Order.has(self, id: Int) -> Bool { 0 <= id < @tasks.size }

// This is -1 for the root.
pub spec fn Order.parent(self, id: Int) -> Int { parent_of(@tasks, id) }

// In a valid order, this is true of every task but the root. It lets a walk up the tree end.
pub spec fn Order.has_parent(self, id: Int) -> Bool {
  @has(@parent(id)) and @position(id) < @position(@parent(id)) < @size()
}

// The task is `top`, or is below it.
pub spec fn Order.is_within(self, id: Int, top: Int) -> Bool {
  decreases @size() - @position(id)

  id == top or (@has_parent(id) and @is_within(@parent(id), top))
}

pub spec fn Order.children(self, id: Int) -> List<Int> { family_of(@families, id).children }

pub spec fn Order.position(self, id: Int) -> Int { item(@positions, id) }

// The position at which a task's branch begins.
pub spec fn Order.start(self, id: Int) -> Int {
  @position(id) + 1 - family_of(@families, id).task_count
}

pub spec fn Order.id_at(self, position: Int) -> Int {
  opaque
  @positions.find(position) else -1
}

pub spec fn Order.output(self, id: Int) -> Int { output_of(@tasks, id) }

// The bytes that a task allocates as it starts, which are its scratch and its table.
pub spec fn Order.takes(self, id: Int) -> Int { scratch_of(@tasks, id) + output_of(@tasks, id) }

// The bytes that are freed as it finishes, which are its scratch and its children's tables.
pub spec fn Order.frees(self, id: Int) -> Int {
  scratch_of(@tasks, id) + outputs(@tasks, @children(id))
}

// How many leaves are at a position or after it.
pub spec fn Order.leaves_from(self, position: Int) -> Int {
  opaque
  range_list(0, @size()).count(id => @children(id).is_empty() and @position(id) >= position)
}

// The bytes that one thread holds once it has run all the tasks before a position.
pub spec fn Order.bytes_before(self, position: Int) -> Int {
  if position <= 0 { return 0 }
  id = @id_at(position - 1)
  @bytes_before(position - 1) + @takes(id) - @frees(id)
}

// The bytes that it holds while it runs a task.
pub spec fn Order.bytes_during(self, id: Int) -> Int { @bytes_before(@position(id)) + @takes(id) }

// One thread never holds more than this.
pub spec fn Order.fits(self, ceiling: Int) -> Bool {
  opaque
  every id in 0..@size() { @bytes_during(id) <= ceiling }
}

// Each position has one task, which comes just after its children's branches.
pub spec fn Order.is_valid(self) -> Bool {
  opaque
  @is_nested()
    and (every id in 0..@size() { @id_at(@position(id)) == id })
    and every position in 0..@size() {
      @has(@id_at(position)) and @position(@id_at(position)) == position
    }
}

pub spec fn Order.is_nested(self) -> Bool {
  opaque
  has_one_root(@tasks, @root)
    and @positions.size == @size()
    and @position(@root) == @size() - 1
    and every id in 0..@size() { @is_placed(id) }
}

pub spec fn Order.is_placed(self, id: Int) -> Bool {
  opaque
  children = @children(id)
  is_permutation(children, children_of(@tasks, id, 0))
    and @start(id) <= @position(id)
    and @position(id) >= 0
    and (every nth, child in children { @start(child) == @after_children(id, nth) })
    and @position(id) == @after_children(id, children.size)
}

// The position that follows the branches of a task's first few children.
pub spec fn Order.after_children(self, id: Int, count: Int) -> Int {
  if count == 0 { @start(id) } else { @position(item(@children(id), count - 1)) + 1 }
}

// Some tasks are those of a tree that have these ids, with the same root, parents and outputs, and
// no more scratch.
pub spec fn is_top_of(top: [Task], whole: [Task], ids: [Int]) -> Bool {
  opaque
  ids.size == top.size
    and (every later in 0..ids.size {
      every at in 0..later { ids[at] != ids[later] }
    })
    and every at, id in ids {
      0 <= id < whole.size
        and top[at].output == whole[id].output
        and top[at].scratch <= whole[id].scratch
        and parent_of(whole, id)
          == if top[at].parent is some(parent) { item(ids, parent) } else { -1 }
    }
}

pub spec fn outputs(tasks: [Task], ids: [Int]) -> Int {
  claim result >= 0

  ids.sum(id => output_of(tasks, id))
}

// These have a value for every index, which spares each claim from showing that it's in range.
pub spec fn item(numbers: [Int], at: Int) -> Int {
  if 0 <= at < numbers.size { numbers[at] } else { 0 }
}

pub spec fn parent_of(tasks: [Task], id: Int) -> Int {
  if 0 <= id < tasks.size { tasks[id].parent else -1 } else { -1 }
}

pub spec fn output_of(tasks: [Task], id: Int) -> Int {
  if 0 <= id < tasks.size { Int(tasks[id].output) } else { 0 }
}

pub spec fn scratch_of(tasks: [Task], id: Int) -> Int {
  if 0 <= id < tasks.size { Int(tasks[id].scratch) } else { 0 }
}

pub spec fn family_of(families: [Family], id: Int) -> Family {
  if 0 <= id < families.size { families[id] } else { Family {} }
}
