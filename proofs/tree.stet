// The terms and lemmas for tree.stet's proofs.
part of tree

pub spec fn has_one_root(tasks: [Task], root: Int) -> Bool {
  0 <= root < tasks.size <= max_tasks and every id, task in tasks {
    if task.parent is some(parent) { 0 <= parent < tasks.size and id != root } else { id == root }
  }
}

spec fn holds(ids: [u32], start: Int, end: Int, group: [Int]) -> Bool {
  0 <= start
    and end == start + group.size
    and end <= ids.size
    and every at in start..end { ids[at] == group[at - start] }
}

spec fn child_count(tasks: [Task], parent: Int) -> Int {
  tasks.count(task => task.parent == parent)
}

spec fn are_counts(counts: [u32], tasks: [Task], task_count: Int) -> Bool {
  counts.size == task_count + 1
    and counts[task_count] == 0
    and every parent in 0..task_count { counts[parent] == child_count(tasks, parent) }
}

// The first few groups follow one another.
spec fn are_ends(ends: [u32], counts: [u32], size: Int) -> Bool {
  size <= ends.size
    and size <= counts.size
    and (every at in 0..size {
      ends[at] == counts[at] + if at == 0 { 0 } else { ends[at - 1] }
    })
    and every later in 0..size {
      every at in 0..later { ends[at] <= ends[later] - counts[later] }
    }
}

pub spec fn TopDown.id_at(self, rank: Int, count: Int) -> Int {
  match self {
    :ascending => rank
    :descending => count - 1 - rank
    :listed(ids) => if 0 <= rank < ids.size { Int(ids[rank]) } else { -1 }
  }
}

pub spec fn TopDown.ids(self, count: Int) -> List<Int> {
  claim result.size == max(count, 0)
  claim every rank in 0..count { result[rank] == @id_at(rank, count) }

  range_list(0, count).map(rank => @id_at(rank, count))
}

// No task is listed twice, or before its parent.
pub spec fn is_top_down(tasks: [Task], ids: [Int]) -> Bool {
  (every id in ids { 0 <= id < tasks.size })
    and (every rank in 0..ids.size {
      every earlier in 0..rank { ids[earlier] != ids[rank] }
    })
    and every rank, id in ids {
      if tasks[id].parent is some(parent) { ids[..rank].has(parent) }
    }
}

pub proof fn children_are_complete(tasks: [Task], parent: Int, first: Int) {
  spec children = children_of(tasks, parent, first)

  require first >= 0
  decreases tasks.size - first

  claim every id in first..tasks.size {
    if tasks[id].parent == parent { children.has(id) }
  }

  claim every at in 0..children.size {
    every earlier in 0..at { children[earlier] < children[at] }
  }

  if first < tasks.size { children_are_complete(tasks, parent, first + 1) }
}

proof fn sorted_lists_are_top_down(tasks: [Task]) {
  spec ascending = TopDown.ascending.ids(tasks.size)
  spec descending = TopDown.descending.ids(tasks.size)
  claim if every id, task in tasks {
    if task.parent is some(parent) { 0 <= parent < id }
  } {
    is_top_down(tasks, ascending)
  } by {
    prove every id, task in tasks {
      if task.parent is some(parent) { ascending[..id][parent] == parent }
    }
  }

  claim if every id, task in tasks {
    if task.parent is some(parent) { id < parent < tasks.size }
  } {
    is_top_down(tasks, descending)
  } by {
    prove every rank, id in descending {
      if tasks[id].parent is some(parent) { descending[..rank][tasks.size - 1 - parent] == parent }
    }
  }
}

pub spec fn TopDown.rank_of(self, id: Int, count: Int) -> Int {
  opaque
  @ids(count).find(id) else -1
}

// It has each task once, after its parent.
pub spec fn TopDown.covers(self, tasks: [Task]) -> Bool {
  opaque
  is_top_down(tasks, @ids(tasks.size))
}

pub proof fn of_rank(tasks: [Task], top_down: TopDown, rank: Int) {
  spec id = top_down.id_at(rank, tasks.size)

  require top_down.covers(tasks), 0 <= rank < tasks.size

  claim 0 <= id < tasks.size, top_down.rank_of(id, tasks.size) == rank
}

pub proof fn has_rank(tasks: [Task], top_down: TopDown, id: Int) {
  spec rank = top_down.rank_of(id, tasks.size)

  require top_down.covers(tasks), 0 <= id < tasks.size

  claim 0 <= rank < tasks.size, top_down.id_at(rank, tasks.size) == id
  claim if tasks[id].parent is some(parent) { top_down.rank_of(parent, tasks.size) < rank }

  ids = top_down.ids(tasks.size)
  if not ids.has(id) { pigeonhole_in_range(ids + [id], each => each, 0, tasks.size) }
}
