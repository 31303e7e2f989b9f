// Shows that a plan for the top of a tree needs no more than any depth-first order of all of it.
part of plan

spec fn given_back(branches: [Branch], id: Int) -> Int {
  peak_at(branches, id) - table_at(branches, id)
}

// No branch comes after one that gives back less.
spec fn are_frugal(branches: [Branch], ids: [Int]) -> Bool {
  opaque
  every later in 0..ids.size {
    every nth in 0..later {
      given_back(branches, ids[nth]) >= given_back(branches, ids[later])
    }
  }
}

// A survey and its order, an order of a larger tree, and each surveyed task's id in that tree.
spec data Pruning { found: Findings, top: Order, whole: Order, ids: List<Int> }

spec fn Pruning.is_valid(self) -> Bool {
  @found.describe(@top)
    and @top.is_valid()
    and @whole.is_valid()
    and is_top_of(@top.tasks, @whole.tasks, @ids)
}

// The bytes that the larger tree's order holds as it comes to a surveyed task's branch.
spec fn Pruning.floor(self, id: Int) -> Int { @whole.bytes_before(@whole.start(item(@ids, id))) }

// Which of its siblings that task is, in the same order.
spec fn Pruning.turn(self, id: Int) -> Int { @whole.nth(item(@ids, id)) }

spec fn Pruning.latest(self, siblings: [Int]) -> Int {
  claim siblings.is_empty() or 0 <= result < siblings.size
  claim every id in siblings { @turn(id) <= @turn(item(siblings, result)) }

  if siblings.size <= 1 { return 0 }
  last = siblings.size - 1
  earlier = @latest(siblings[..last])
  if @turn(siblings[last]) > @turn(item(siblings, earlier)) { last } else { earlier }
}

proof fn of_pruned_child(pruning: Pruning, id: Int, child: Int) {
  spec originals = pruning.whole.children(item(pruning.ids, id))
  spec turn = pruning.turn(child)

  require pruning.is_valid(),
    pruning.top.has(id),
    pruning.top.has(child),
    pruning.top.parent(child) == id

  claim 0 <= turn < originals.size and originals[turn] == item(pruning.ids, child)

  orders.of_task(pruning.whole, item(pruning.ids, child))
}

proof fn fewer_tables_are_smaller(pruning: Pruning, few: [Int], all: [Int]) {
  require pruning.is_valid(), are_distinct(few)
  require every id in few { pruning.top.has(id) and all.has(item(pruning.ids, id)) }
  decreases few.size

  claim outputs(pruning.top.tasks, few) <= outputs(pruning.whole.tasks, all)

  last = few.last() else return
  at = all.find(item(pruning.ids, last)) else return
  fewer_tables_are_smaller(pruning, few[..few.size - 1], all.without(at))
}

// Take the one of a task's first few children that the larger order runs last. That order holds all
// of the others' tables meanwhile, and the child gives back no less than the survey's last does.
proof fn children_fit(pruning: Pruning, ceiling: Int, id: Int, count: Int) {
  spec children = pruning.top.children(id)
  spec branches = pruning.found.branches

  require pruning.is_valid(),
    pruning.top.has(id),
    0 <= count <= children.size,
    pruning.floor(id) <= ceiling
  require every child in children { pruning.floor(child) + peak_at(branches, child) <= ceiling }
  decreases count

  claim pruning.floor(id) + peak_of(branches, children[..count]) <= ceiling

  if count == 0 { return }
  Pruning { found, top, whole, ids } = pruning
  children_fit(pruning, ceiling, id, count - 1)
  orders.of_family(top, id)
  family_members(top.tasks, id, children)

  nth = pruning.latest(children[..count])
  latest = children[nth]
  turn = pruning.turn(latest)
  originals = whole.children(item(ids, id))
  prove outputs(top.tasks, children[..count]) <= outputs(whole.tasks, originals[..turn + 1]) by {
    prove every child in children[..count] { originals[..turn + 1].has(item(ids, child)) } by {
      of_pruned_child(pruning, id, child)
    }

    fewer_tables_are_smaller(pruning, children[..count], originals[..turn + 1])
  }

  prove pruning.floor(latest) + top.output(latest)
      == pruning.floor(id) + outputs(whole.tasks, originals[..turn + 1]) by {
    orders.of_child(whole, item(ids, id), turn)
    orders.tables_are_left(whole, item(ids, id), turn)
  }

  findings_of(found, top, latest)
  prove given_back(branches, latest) >= given_back(branches, children[count - 1]) by {
    findings_of(found, top, id)
    prove are_frugal(branches, children)
  }

  highest_child(found, top, id, count)
  prove tables_of(branches, children[..count])
    == tables_of(branches, children[..count - 1]) + table_at(branches, children[count - 1])
}

proof fn branch_fits(pruning: Pruning, ceiling: Int, id: Int) {
  require pruning.is_valid(), pruning.whole.fits(ceiling), pruning.top.has(id)
  decreases max(0, pruning.top.position(id))
  claim pruning.floor(id) + peak_at(pruning.found.branches, id) <= ceiling

  Pruning { found, top, whole, ids } = pruning
  children = top.children(id)
  originals = whole.children(item(ids, id))
  prove pruning.floor(id) + outputs(top.tasks, children) + top.takes(id) <= ceiling by {
    orders.of_family(top, id)
    family_members(top.tasks, id, children)
    prove every child in children { originals.has(item(ids, child)) } by {
      of_pruned_child(pruning, id, child)
    }

    fewer_tables_are_smaller(pruning, children, originals)
    orders.of_task(whole, item(ids, id))
    orders.tables_are_left(whole, item(ids, id), originals.size)
  }

  prove every nth, child in children {
    pruning.floor(child) + peak_at(found.branches, child) <= ceiling
  } by {
    orders.of_child(top, id, nth)
    branch_fits(pruning, ceiling, child)
  }

  children_fit(pruning, ceiling, id, children.size)
  findings_of(found, top, id)
}

internal proof fn top_needs_no_more(top: Plan, whole: Order, ids: [Int], ceiling: Int) {
  require whole.is_valid(), whole.fits(ceiling), is_top_of(top.layout.tasks, whole.tasks, ids)
  claim top.needed_bytes <= ceiling

  pruning = Pruning { found: top.findings, top: top.layout, whole, ids }
  orders.of_root(whole)
  branch_fits(pruning, ceiling, top.layout.root)
}
