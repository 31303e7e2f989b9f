// The rule for booking memory, stated plainly for claims. The ledger is proved to follow it, and
// none of this runs.
part proofs/books

import ./order as orders { Order, item }

// The lists are by id.
pub spec data Books {
  order: Order,
  // The tasks before this position have been booked.
  booked_count: Int,
  finished: List<Bool>,
  surpluses: List<Int>,
  // Some bytes that have been freed, and the ancestor that they're offered to next.
  freed: Int = 0,
  heir: Int = -1,
}

// The tasks before a position have finished, and no other is booked.
pub spec fn Books.at_rest(order: Order, position: Int) -> Books {
  ids = range_list(0, order.size())
  Books {
    order,
    booked_count: position,
    finished: ids.map(id => order.position(id) < position),
    surpluses: ids.map(_ => 0),
  }
}

pub spec fn Books.is_booked(self, id: Int) -> Bool {
  @order.has(id) and @order.position(id) < @booked_count
}

pub spec fn Books.is_finished(self, id: Int) -> Bool { is_set(@finished, id) }

pub spec fn Books.is_open(self, id: Int) -> Bool { @is_booked(id) and not @is_finished(id) }

// Every booked task has finished.
pub spec fn Books.are_at_rest(self) -> Bool {
  every id in 0..@order.size() { not @is_open(id) }
}

pub spec fn Books.unfinished_children(self, id: Int) -> Int {
  count_unset(@finished, @order.children(id))
}

pub spec fn Books.surplus(self, id: Int) -> Int { item(@surpluses, id) }

// What a task's branch holds beyond the table that it will leave.
pub spec fn Books.estate(self, id: Int) -> Int {
  if @is_open(id) { @order.frees(id) + @surplus(id) } else { 0 }
}

// What a task has still to get from its children's branches.
pub spec fn Books.inheritance(self, id: Int) -> Int {
  opaque
  @order.children(id).sum(child => @estate(child)) + if id == @heir { @freed } else { 0 }
}

// A booked task has set aside what it will allocate, apart from what it will inherit. A finished
// one has left its table in place of its children's.
pub spec fn Books.share(self, id: Int) -> Int {
  if @is_finished(id) { return @order.takes(id) - @order.frees(id) }
  if @is_booked(id) { max(0, @order.takes(id) - @inheritance(id)) } else { 0 }
}

pub spec fn Books.booked_bytes(self) -> Int {
  opaque
  range_list(0, @order.size()).sum(id => @share(id)) + @freed
}

pub spec fn Books.are_balanced(self) -> Bool {
  @order.is_valid()
    and 0 <= @booked_count <= @order.size()
    and @freed >= 0
    and @finished.size == @order.size()
    and @surpluses.size == @order.size()
    and @balance_for_all()
}

spec fn Books.balance_for_all(self) -> Bool {
  opaque
  every id in 0..@order.size() { @balance_for(id) }
}

pub spec fn Books.balance_for(self, id: Int) -> Bool {
  if @is_finished(id) { return @is_booked(id) }
  not @is_finished(@order.parent(id))
    and (not @is_booked(id) or @surplus(id) == max(0, @inheritance(id) - @order.takes(id)))
}

// Books the next task in the order.
pub spec fn Books.after_booking(self) -> Books {
  id = @order.id_at(@booked_count)
  surplus = max(0, @inheritance(id) - @order.takes(id))
  Books { ..self, booked_count: @booked_count + 1, surpluses: replaced(@surpluses, id, surplus) }
}

// Finishes a task, and offers what it frees to its parent.
pub spec fn Books.after_finishing(self, id: Int) -> Books {
  Books {
    ..self,
    finished: replaced(@finished, id, true),
    freed: @order.frees(id),
    heir: @order.parent(id),
  }
}

// A booked heir passes on as much as it has in surplus, and keeps the rest.
pub spec fn Books.after_passing(self) -> Books {
  passed = min(@freed, @surplus(@heir))
  Books {
    ..self,
    surpluses: replaced(@surpluses, @heir, @surplus(@heir) - passed),
    freed: passed,
    heir: @order.parent(@heir),
  }
}

// Bytes that have passed every booked ancestor are no longer booked.
pub spec fn Books.after_releasing(self) -> Books { Books { ..self, freed: 0, heir: -1 } }

// Offers the freed bytes to each booked ancestor in turn.
pub spec fn Books.settled(self) -> Books {
  opaque

  decreases @height_above(@heir)

  if @freed == 0 or not @is_booked(@heir) { return @after_releasing() }
  if @height_above(@order.parent(@heir)) >= @height_above(@heir) { return self }
  @after_passing().settled()
}

// In a valid order, this is less for each task's parent.
pub spec fn Books.height_above(self, id: Int) -> Int {
  if @order.has(id) { max(0, @order.size() - @order.position(id)) } else { 0 }
}

pub spec fn is_set(flags: [Bool], id: Int) -> Bool { 0 <= id < flags.size and flags[id] }

pub spec fn count_unset(flags: [Bool], ids: [Int]) -> Int {
  opaque

  claim 0 <= result <= ids.size

  ids.count(id => not is_set(flags, id))
}

pub spec fn replaced<T: Exact>(items: [T], at: Int, new: T) -> List<T> {
  if 0 <= at < items.size { items.with_item_at(at, new) } else { items }
}
