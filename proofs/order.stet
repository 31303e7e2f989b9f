// What follows from the way that an order's branches nest.
part of order

proof fn placement(order: Order, id: Int) {
  require order.is_nested(), order.has(id)
  claim order.is_placed(id)
  claim order.start(id) <= order.position(id), order.position(id) >= 0
  claim order.position(id) == order.after_children(id, order.children(id).size)
  claim order.has(order.root),
    order.position(order.root) == order.size() - 1,
    order.size() <= 1 << 31
  claim if id == order.root { order.parent(id) == -1 } else { order.has(order.parent(id)) }
}

proof fn child_at(order: Order, id: Int, nth: Int) {
  spec child = order.children(id)[nth]

  require order.is_nested(), order.has(id), 0 <= nth < order.children(id).size

  claim order.has(child), order.parent(child) == id
  claim order.after_children(id, nth) == order.start(child),
    order.start(child) <= order.position(child)

  placement(order, child)
}

// Which of its parent's children a task is.
pub spec fn Order.nth(self, id: Int) -> Int {
  opaque
  @children(@parent(id)).find(id) else -1
}

proof fn siblings_ascend(order: Order, id: Int, fewer: Int, more: Int) {
  require order.is_nested(), order.has(id), 0 <= fewer <= more <= order.children(id).size
  decreases more
  claim order.after_children(id, fewer) + more - fewer <= order.after_children(id, more)

  if fewer < more { siblings_ascend(order, id, fewer, more - 1) }
}

proof fn inside_parent(order: Order, id: Int) {
  spec parent = order.parent(id)
  spec nth = order.nth(id)

  require order.is_nested(), order.has(id), id != order.root

  claim order.has(parent),
    0 <= nth < order.children(parent).size and order.children(parent)[nth] == id
  claim order.start(id) == order.after_children(parent, nth)
  claim order.start(parent) <= order.start(id) <= order.position(id) < order.position(parent)

  placement(order, id)
  prove order.children(parent).has(id)

  siblings_ascend(order, parent, 0, nth)
  siblings_ascend(order, parent, nth + 1, order.children(parent).size)
}

spec fn largest(numbers: [Int]) -> Int {
  claim every number in numbers { number <= result }

  last = numbers.last() else return 0
  max(largest(numbers[..numbers.size - 1]), last)
}

proof fn inside_root(order: Order, id: Int) {
  require order.is_nested(), order.has(id), order.positions.size == order.size()
  decreases largest(order.positions) - order.position(id)
  claim order.start(order.root) <= order.start(id), order.position(id) < order.size()
  claim id == order.root or order.position(id) < order.size() - 1

  if id != order.root {
    inside_parent(order, id)
    inside_root(order, order.parent(id))
  }
}

proof fn starts_in_order(order: Order, id: Int) {
  require order.is_nested(), order.has(id)
  decreases max(0, order.position(id))
  claim order.start(id) >= 0

  if order.children(id).first() is some(child) {
    placement(order, child)
    inside_parent(order, child)
    starts_in_order(order, child)
  }
}

// A task that isn't after another is either before that one's branch, or has its parent in it.
proof fn branches_nest(order: Order, a: Int, b: Int) {
  require order.is_nested(), order.has(a), order.has(b), order.positions.size == order.size()
  require order.position(a) < order.size(), order.position(b) < order.size()
  decreases 2 * order.size() - order.position(a) - order.position(b)
  claim if a != b and order.start(b) <= order.position(a) <= order.position(b) {
    order.position(a) < order.position(b) and order.position(order.parent(a)) <= order.position(b)
  }

  inside_root(order, b)
  if a == order.root { return }
  above_a = order.parent(a)
  inside_parent(order, a)
  inside_root(order, above_a)
  if b == order.root { return }
  above_b = order.parent(b)
  inside_parent(order, b)
  inside_root(order, above_b)
  branches_nest(order, b, above_a)
  branches_nest(order, a, above_b)
  branches_nest(order, above_a, above_b)
  if above_a == above_b {
    if order.nth(a) < order.nth(b) {
      siblings_ascend(order, above_a, order.nth(a) + 1, order.nth(b))
    }

    if order.nth(b) < order.nth(a) {
      siblings_ascend(order, above_a, order.nth(b) + 1, order.nth(a))
    }
  }
}

pub proof fn nested_is_valid(order: Order) {
  require order.is_nested()
  claim order.is_valid()

  positions = order.positions
  prove every id in 0..order.size() { 0 <= positions[id] < order.size() } by {
    inside_root(order, id)
  }

  prove every b in 0..order.size() {
    every a in 0..b { positions[a] != positions[b] }
  } by {
    branches_nest(order, a, b)
  }

  prove every position in 0..order.size() { positions.has(position) } by {
    if not positions.has(position) {
      pigeonhole_in_range(positions + [position], each => each, 0, order.size())
    }
  }
}

// The rest are what other modules rely on.
pub proof fn of_task(order: Order, id: Int) {
  spec parent = order.parent(id)

  require order.is_valid(), order.has(id)

  claim 0 <= order.position(id) < order.size() <= 1 << 31, order.id_at(order.position(id)) == id
  claim 0 <= order.start(id) <= order.position(id)
  claim order.position(id) == order.after_children(id, order.children(id).size)
  claim order.has(order.root), (id == order.root) == (order.position(id) == order.size() - 1)
  claim if id == order.root {
    parent == -1
  } else {
    order.has(parent)
      and order.start(parent) <= order.start(id)
      and order.position(id) < order.position(parent)
      and 0 <= order.nth(id) < order.children(parent).size
      and order.children(parent)[order.nth(id)] == id
  }

  inside_root(order, id)
  starts_in_order(order, id)
  if id != order.root { inside_parent(order, id) }
}

pub proof fn of_parent(order: Order, id: Int) {
  require order.is_valid(), order.has(id)
  claim order.has_parent(id) == (id != order.root)

  of_task(order, id)
  if id != order.root { of_task(order, order.parent(id)) }
}

pub proof fn of_position(order: Order, position: Int) {
  require order.is_valid(), 0 <= position < order.size()
  claim order.has(order.id_at(position)), order.position(order.id_at(position)) == position
}

pub proof fn of_child(order: Order, id: Int, nth: Int) {
  spec child = order.children(id)[nth]

  require order.is_valid(), order.has(id), 0 <= nth < order.children(id).size

  claim order.has(child), order.parent(child) == id, order.nth(child) == nth
  claim order.start(child) == order.after_children(id, nth)
  claim order.start(id) <= order.start(child) <= order.position(child) < order.position(id),
    order.position(child) >= 0

  child_at(order, id, nth)
  inside_parent(order, child)
  if order.nth(child) < nth { siblings_ascend(order, id, order.nth(child) + 1, nth) }
}

// The branches of a task's first few children leave just their tables.
pub proof fn tables_are_left(order: Order, id: Int, count: Int) {
  spec children = order.children(id)

  require order.is_valid(), order.has(id), 0 <= count <= children.size
  decreases (max(0, order.position(id)), count)

  claim order.bytes_before(order.after_children(id, count))
    == order.bytes_before(order.start(id)) + outputs(order.tasks, children[..count])

  if count == 0 { return }
  child = children[count - 1]
  of_child(order, id, count - 1)
  of_task(order, child)
  tables_are_left(order, id, count - 1)
  tables_are_left(order, child, order.children(child).size)
}

pub proof fn of_root(order: Order) {
  require order.is_valid()
  claim order.has(order.root), order.start(order.root) == 0

  of_task(order, order.id_at(0))
  inside_root(order, order.id_at(0))
}

pub proof fn of_family(order: Order, id: Int) {
  require order.is_valid(), order.has(id)
  claim is_permutation(order.children(id), children_of(order.tasks, id, 0))
  claim order.children(id).size == children_of(order.tasks, id, 0).size

  placement(order, id)
}

pub proof fn of_need(order: Order, ceiling: Int, position: Int) {
  spec id = order.id_at(position)

  require order.is_valid(), order.fits(ceiling), position == 0 or 0 <= position < order.size()

  claim order.has(id), order.position(id) == position
  claim order.bytes_before(position + 1)
    <= order.bytes_before(position) + order.takes(id)
    <= ceiling
}

pub proof fn is_alone_at(order: Order, position: Int) {
  require order.is_valid(), 0 <= position < order.size()
  claim order.has(order.id_at(position))
  claim every id in 0..order.size() {
    (order.position(id) == position) == (id == order.id_at(position))
  }

  of_position(order, position)
}

pub proof fn leaf_is_passed(order: Order, position: Int) {
  spec passed = order.id_at(position)

  require order.is_valid(), 0 <= position < order.size()

  claim order.leaves_from(position)
    == order.leaves_from(position + 1) + Int(order.children(passed).is_empty())

  count_differs_at(
    range_list(0, order.size()),
    passed,
    id => order.children(id).is_empty() and order.position(id) >= position,
    id => order.children(id).is_empty() and order.position(id) >= position + 1,
  )
}

// What a task has added to the memory of a thread that has come to a position.
pub spec fn Order.growth(self, position: Int, id: Int) -> Int {
  if @position(id) < position { @takes(id) - @frees(id) } else { 0 }
}

pub proof fn earlier_tasks_add_up(order: Order, position: Int) {
  spec ids = range_list(0, order.size())

  require order.is_valid(), 0 <= position <= order.size()
  decreases position

  claim ids.sum(id => order.growth(position, id)) == order.bytes_before(position)
  claim ids.count(id => order.position(id) < position) == position

  if position == 0 {
    prove every id in 0..order.size() { order.position(id) >= 0 }
    return
  }

  last = order.id_at(position - 1)
  earlier_tasks_add_up(order, position - 1)
  is_alone_at(order, position - 1)
  sum_differs_at(ids, last, id => order.growth(position, id), id => order.growth(position - 1, id))
}

// Gives one or two children in ascending order of their ids.
pub proof fn of_small_family(order: Order, id: Int) {
  spec ascending = children_of(order.tasks, id, 0)

  require order.is_valid(), order.has(id)

  claim match order.children(id) {
    [] => ascending.is_empty()
    [only] => ascending == [only]
    [a, b] => ascending == [min(a, b), max(a, b)]
    else => true
  }

  tree.children_are_complete(order.tasks, id, 0)
}
