// The terms and lemmas for reuse.stet's proofs.
part of reuse

spec fn are_parents(parents: [u32], order: Order) -> Bool {
  parents.size == order.size()
    and every id in 0..order.size() { id == order.root or parents[id] == order.parent(id) }
}

spec fn are_positions(positions: [u32], order: Order) -> Bool {
  positions.size == order.size()
    and every id in 0..order.size() { positions[id] == order.position(id) }
}

spec fn is_above_any(order: Order, ids: [Int], top: Int) -> Bool {
  any id in ids { order.is_within(id, top) }
}

// Each task's parent has been found too, unless it's `next`.
spec fn is_closed(order: Order, found: Set<Int>, next: Int) -> Bool {
  every id in found {
    order.has(id) and (id == order.root or order.parent(id) == next or found.has(order.parent(id)))
  }
}

proof fn parent_is_above(order: Order, id: Int, top: Int) {
  require order.is_within(id, top), order.has_parent(top)
  decreases max(0, order.size() - order.position(id))
  claim order.is_within(id, order.parent(top))

  if id != top { parent_is_above(order, order.parent(id), top) }
}

proof fn ancestor_is_found(order: Order, found: Set<Int>, id: Int, top: Int) {
  require order.is_valid(),
    is_closed(order, found, -1),
    order.has(id),
    found.has(id),
    order.has(top)
  decreases max(0, order.size() - order.position(id))
  claim if order.is_within(id, top) { found.has(top) }

  orders.of_parent(order, id)
  if id != order.root { ancestor_is_found(order, found, order.parent(id), top) }
}

// The list has the root, and each other task just if it has that task's parent, which isn't an end.
spec fn reach(order: Order, ends: Set<Int>, ids: [Int]) -> Bool {
  (every id in ids { order.has(id) }) and every id in 0..order.size() {
    ids.has(id) == (id == order.root or is_passed(order, ends, ids, order.parent(id)))
  }
}

spec fn is_passed(order: Order, ends: Set<Int>, ids: [Int], id: Int) -> Bool {
  order.has(id) and ids.has(id) and not ends.has(id)
}

spec fn are_fresh(fates: Fates, fresh: Set<Int>) -> Bool {
  fates.order.size() <= 1 << 31
    and every id in 0..fates.order.size() { fresh.has(id) == fates.is_fresh(id) }
}

proof fn reached_unless_skipped(fates: Fates, fresh: Set<Int>, ids: [Int], id: Int) {
  spec order = fates.order

  require order.is_valid(), order.has(id), are_fresh(fates, fresh), reach(order, fresh, ids)
  decreases max(0, order.size() - order.position(id))

  claim ids.has(id) == not fates.is_skipped(id)

  orders.of_parent(order, id)
  if id != order.root { reached_unless_skipped(fates, fresh, ids, order.parent(id)) }
}

proof fn nothing_is_skipped(fates: Fates, id: Int) {
  spec order = fates.order

  require order.is_valid(),
    order.has(id),
    every each in 0..order.size() { not fates.is_fresh(each) }
  decreases max(0, order.size() - order.position(id))

  claim not fates.is_skipped(id)

  orders.of_parent(order, id)
  if id != order.root { nothing_is_skipped(fates, order.parent(id)) }
}

proof fn outdated_is_not_skipped(fates: Fates, changed: Int, id: Int) {
  spec order = fates.order

  require fates.changed.has(changed), order.is_within(changed, id)
  decreases max(0, order.size() - order.position(id))

  claim not fates.is_skipped(id)

  if not order.has_parent(id) { return }
  parent_is_above(order, changed, id)
  outdated_is_not_skipped(fates, changed, order.parent(id))
}

proof fn left_needs_no_more(left: Plan, roster: Roster, whole: Plan, are_loads_isolated: Bool) {
  require are_left(left.layout.tasks, roster, whole.layout.tasks, are_loads_isolated)
  claim left.needed_bytes <= whole.needed_bytes

  ids = range_list(0, left.layout.size()).map(index => roster.id_at(index))
  planning.top_needs_no_more(left, whole.layout, ids, whole.needed_bytes)
}
