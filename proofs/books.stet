// Each step of the booking rule keeps the books balanced.
part of books

pub proof fn of_task(books: Books, id: Int) {
  require books.are_balanced(), books.order.has(id)
  claim books.balance_for(id), books.estate(id) >= 0
}

pub proof fn of_family(books: Books, id: Int) {
  spec children = books.order.children(id)

  require books.are_balanced(), books.order.has(id)

  claim books.inheritance(id) >= if id == books.heir { books.freed } else { 0 }
  claim (books.unfinished_children(id) == 0) == every child in children { books.is_finished(child) }
  claim if books.unfinished_children(id) == 0 and books.freed == 0 { books.inheritance(id) == 0 }
}

// A change to one task's estate reaches only its parent.
proof fn estate_changes(before: Books, after: Books, id: Int, other: Int) {
  spec order = before.order

  require order.is_valid(), after.order == order, order.has(id), order.has(other)
  require every each in 0..order.size() { each == id or after.estate(each) == before.estate(each) }

  claim after.inheritance(other) - (if other == after.heir { after.freed } else { 0 })
    == before.inheritance(other)
      - (if other == before.heir { before.freed } else { 0 })
      + if other == order.parent(id) { after.estate(id) - before.estate(id) } else { 0 }

  is_one_child(order, id, other)
}

proof fn is_one_child(order: Order, id: Int, other: Int) {
  spec children = order.children(other)

  require order.is_valid(), order.has(id), order.has(other)

  claim every nth, child in children {
    order.has(child) and (child == id) == (other == order.parent(id) and nth == order.nth(id))
  } by {
    orders.of_child(order, other, nth)
  }

  claim if other == order.parent(id) { 0 <= order.nth(id) < children.size } by {
    orders.of_task(order, id)
  }
}

proof fn share_changes(before: Books, after: Books, id: Int) {
  require after.order == before.order, before.order.has(id)
  require every other in 0..before.order.size() {
    other == id or after.share(other) == before.share(other)
  }

  claim after.booked_bytes() - after.freed - after.share(id)
    == before.booked_bytes() - before.freed - before.share(id)

  sum_differs_at(
    range_list(0, before.order.size()),
    id,
    each => before.share(each),
    each => after.share(each),
  )
}

pub proof fn booking_balances(books: Books) {
  spec id = books.order.id_at(books.booked_count)
  spec after = books.after_booking()

  require books.are_balanced(), books.booked_count < books.order.size()

  claim after.are_balanced()
  claim after.booked_bytes()
    == books.booked_bytes() + max(0, books.order.takes(id) - books.inheritance(id))

  order = books.order
  orders.of_task(order, id)

  prove every other in 0..order.size() {
    other == order.parent(id) or after.inheritance(other) == books.inheritance(other)
  } by {
    estate_changes(books, after, id, other)
  }

  prove every other in 0..order.size() { after.balance_for(other) }
  share_changes(books, after, id)
}

pub proof fn finishing_balances(books: Books, id: Int) {
  spec after = books.after_finishing(id)

  require books.are_balanced(),
    books.freed == 0,
    books.is_open(id),
    books.unfinished_children(id) == 0

  claim after.are_balanced(), after.booked_bytes() == books.booked_bytes(), books.surplus(id) == 0
  claim every other in 0..books.order.size() {
    after.inheritance(other) == books.inheritance(other)
  }

  order = books.order
  of_task(books, id)
  of_family(books, id)
  prove every other in 0..order.size() { after.inheritance(other) == books.inheritance(other) } by {
    estate_changes(books, after, id, other)
  }

  prove every other in 0..order.size() { after.balance_for(other) } by {
    orders.of_task(order, other)
  }

  share_changes(books, after, id)
}

pub proof fn one_child_fewer(order: Order, finished: [Bool], id: Int, other: Int) {
  spec after = replaced(finished, id, true)
  spec children = order.children(other)

  require order.is_valid(),
    finished.size == order.size(),
    order.has(id),
    not is_set(finished, id),
    order.has(other)

  claim count_unset(after, children)
    == count_unset(finished, children) - Int(other == order.parent(id))

  is_one_child(order, id, other)
}

pub proof fn passing_balances(books: Books) {
  spec after = books.after_passing()

  require books.are_balanced(), books.is_open(books.heir)

  claim after.are_balanced(), after.booked_bytes() == books.booked_bytes()
  claim every other in 0..books.order.size() {
    other == books.heir or after.inheritance(other) == books.inheritance(other)
  }

  order = books.order
  id = books.heir
  estate_changes(books, after, id, id)
  prove every other in 0..order.size() {
    other == id or after.inheritance(other) == books.inheritance(other)
  } by {
    estate_changes(books, after, id, other)
  }

  prove every other in 0..order.size() { after.balance_for(other) }
  share_changes(books, after, id)
}

pub proof fn releasing_balances(books: Books) {
  spec after = books.after_releasing()

  require books.are_balanced(), books.freed == 0 or not books.is_booked(books.heir)

  claim after.are_balanced(), after.booked_bytes() == books.booked_bytes() - books.freed
  claim every id in 0..books.order.size() {
    after.inheritance(id) == books.inheritance(id) - if id == books.heir { books.freed } else { 0 }
  }

  order = books.order
  prove every id in 0..order.size() {
    after.inheritance(id) == books.inheritance(id) - if id == books.heir { books.freed } else { 0 }
  }

  share_changes(books, after, order.root)
}

pub proof fn settling_balances(books: Books) {
  spec after = books.settled()

  require books.are_balanced(), not books.is_finished(books.heir)
  decreases books.height_above(books.heir)

  claim after.are_balanced(), after.freed == 0, after.booked_bytes() <= books.booked_bytes()
  claim after.order == books.order,
    after.finished == books.finished,
    after.booked_count == books.booked_count

  if books.freed == 0 or not books.is_booked(books.heir) {
    releasing_balances(books)
    return
  }

  orders.of_task(books.order, books.heir)
  passing_balances(books)
  settling_balances(books.after_passing())
}

// Once every booked task has finished, just the tables of a sequential run are left. This is why no
// branch is ever stranded.
pub proof fn only_tables_are_left(books: Books) {
  require books.are_balanced(), books.freed == 0, books.are_at_rest()
  claim books.booked_bytes() == books.order.bytes_before(books.booked_count)

  order = books.order
  prove every id in 0..order.size() { books.share(id) == order.growth(books.booked_count, id) }

  orders.earlier_tasks_add_up(order, books.booked_count)
}

pub proof fn rest_balances(order: Order, position: Int) {
  spec books = Books.at_rest(order, position)

  require order.is_valid(), 0 <= position <= order.size()

  claim books.are_balanced(), books.booked_bytes() == order.bytes_before(position)

  prove every id in 0..order.size() { books.balance_for(id) } by { orders.of_task(order, id) }
  only_tables_are_left(books)
}

// These are the same books, after the freed bytes have passed some more tasks.
pub spec fn Books.continues(self, earlier: Books) -> Bool {
  upcoming = @order.id_at(@booked_count)
  @are_balanced()
    and not @is_finished(@heir)
    and @settled() == earlier.settled()
    and @order == earlier.order
    and @finished == earlier.finished
    and @booked_count == earlier.booked_count
    and @booked_bytes() == earlier.booked_bytes()
    and (@booked_count == @order.size() or @inheritance(upcoming) == earlier.inheritance(upcoming))
}

pub spec fn Books.are_above(self, earlier: Books) -> Bool {
  @height_above(@heir) < earlier.height_above(earlier.heir)
}

pub proof fn passing_continues(books: Books) {
  require books.are_balanced(), books.is_open(books.heir)
  claim books.after_passing().continues(books), books.after_passing().are_above(books)

  passing_balances(books)
  orders.of_task(books.order, books.heir)
}

// Offers the freed bytes to each ancestor, as far as the one at a position.
pub spec fn Books.after_passing_all(self, position: Int) -> Books {
  opaque

  decreases @height_above(@heir)

  is_last = @order.position(@heir) >= position
    or @height_above(@order.parent(@heir)) >= @height_above(@heir)
  if is_last { @after_passing() } else { @after_passing().after_passing_all(position) }
}
