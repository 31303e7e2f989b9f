// How each event changes a run's totals.
part of progress

pub proof fn of_task(progress: Progress, id: Int) {
  require progress.is_possible()
  claim if progress.is_started(id) {
    count_unset(progress.finished, progress.order.children(id)) == 0
  } else {
    not progress.is_finished(id)
  }
}

pub proof fn of_counts(progress: Progress) {
  spec size = progress.order.size()
  claim 0 <= progress.running_count() <= size,
    0 <= progress.ready_count() <= size,
    0 <= progress.finished_count() <= size
  claim (progress.running_count() == 0) == every id in 0..size { not progress.is_running(id) }
  claim (progress.ready_count() == 0) == every id in 0..size { not progress.is_ready(id) }
}

pub proof fn of_starting(before: Progress, id: Int) {
  spec after = before.after_starting(id)

  require before.is_possible(), before.is_ready(id)

  claim after.is_possible(), after.bytes_in_use() == before.bytes_in_use() + before.order.takes(id)
  claim after.running_count() == before.running_count() + 1,
    after.ready_count() == before.ready_count() - 1
  claim after.finished_count() == before.finished_count()

  ids = range_list(0, before.order.size())
  of_task(before, id)
  sum_differs_at(ids, id, each => before.bytes_of(each), each => after.bytes_of(each))
  count_differs_at(ids, id, each => before.is_running(each), each => after.is_running(each))
  count_differs_at(ids, id, each => before.is_ready(each), each => after.is_ready(each))
  unfold_totals(before)
  unfold_totals(after)
  unfold after.is_in_order()
}

proof fn unfold_totals(progress: Progress) {
  spec ids = range_list(0, progress.order.size())
  claim progress.bytes_in_use() == ids.sum(id => progress.bytes_of(id))
  claim progress.running_count() == ids.count(id => progress.is_running(id))
  claim progress.ready_count() == ids.count(id => progress.is_ready(id))
  claim progress.finished_count() == ids.count(id => progress.is_finished(id))
}

pub proof fn of_finishing(before: Progress, id: Int) {
  spec after = before.after_finishing(id)
  spec order = before.order
  spec parent = order.parent(id)

  require before.is_possible(), before.is_running(id)

  claim after.is_possible(), after.bytes_in_use() == before.bytes_in_use() - order.frees(id)
  claim after.running_count() == before.running_count() - 1,
    after.finished_count() == before.finished_count() + 1
  claim after.ready_count() == before.ready_count() + Int(after.is_ready(parent))
  claim not before.is_started(parent), not before.is_ready(parent)
  claim every other in 0..order.size() {
    other == parent or after.is_ready(other) == before.is_ready(other)
  }

  ids = range_list(0, order.size())
  prove every other in 0..order.size() {
    count_unset(after.finished, order.children(other))
      == count_unset(before.finished, order.children(other)) - Int(other == parent)
  } by {
    books.one_child_fewer(order, before.finished, id, other)
  }

  of_task(before, parent)
  sum_differs_at(ids, id, each => before.bytes_of(each), each => after.bytes_of(each))
  count_differs_at(ids, id, each => before.is_running(each), each => after.is_running(each))
  count_differs_at(ids, id, each => before.is_finished(each), each => after.is_finished(each))
  count_differs_at(
    ids,
    if order.has(parent) { parent } else { id },
    each => before.is_ready(each),
    each => after.is_ready(each),
  )
  unfold_totals(before)
  unfold_totals(after)
  unfold before.is_in_order()
  unfold after.is_in_order()
}

// The earliest task that hasn't finished is either running or ready.
proof fn is_never_stuck(progress: Progress, id: Int) {
  require progress.is_possible(),
    progress.running_count() == 0,
    progress.ready_count() == 0,
    progress.order.has(id)
  decreases max(0, progress.order.position(id))
  claim progress.is_finished(id)

  children = progress.order.children(id)
  prove every nth, child in children { progress.is_finished(child) } by {
    orders.of_child(progress.order, id, nth)
    is_never_stuck(progress, child)
  }

  unfold count_unset(progress.finished, children)
  of_counts(progress)
}

proof fn is_ready_at_rest(order: Order, position: Int, id: Int) {
  spec progress = Progress.at_rest(order, position)
  spec children = order.children(id)

  require order.is_valid(), order.has(id)

  claim (count_unset(progress.finished, children) == 0)
    == (children.is_empty() or order.position(id) <= position)

  prove every nth, child in children {
    order.has(child) and order.position(child) < order.position(id)
  } by {
    orders.of_child(order, id, nth)
  }
}

pub proof fn of_rest(order: Order, position: Int) {
  spec progress = Progress.at_rest(order, position)

  require order.is_valid(), 0 <= position < order.size()

  claim progress.is_possible(), progress.running_count() == 0, progress.finished_count() == position
  claim progress.bytes_in_use() == order.bytes_before(position),
    progress.is_ready(order.id_at(position))
  claim progress.ready_count()
    == order.leaves_from(position) + Int(not order.children(order.id_at(position)).is_empty())

  ids = range_list(0, order.size())
  next = order.id_at(position)
  orders.is_alone_at(order, position)
  prove every id in 0..order.size() {
    (count_unset(progress.finished, order.children(id)) == 0)
      == (order.children(id).is_empty() or order.position(id) <= position)
  } by {
    is_ready_at_rest(order, position, id)
  }

  unfold progress.is_in_order()
  unfold_totals(progress)
  count_differs_at(
    ids,
    next,
    id => progress.is_ready(id),
    id => order.children(id).is_empty() and order.position(id) >= position,
  )
  orders.earlier_tasks_add_up(order, position)
  sum_same(ids, id => progress.bytes_of(id), id => order.growth(position, id))
  count_same(ids, id => progress.is_finished(id), id => order.position(id) < position)
}

pub proof fn of_end(progress: Progress) {
  require progress.is_possible()
  claim progress.is_done() == (progress.running_count() == 0 and progress.ready_count() == 0)

  if progress.running_count() == 0 and progress.ready_count() == 0 {
    prove every id in 0..progress.order.size() { progress.is_finished(id) } by {
      is_never_stuck(progress, id)
    }
  }
}

// This is why a thread that follows the order alone needn't book anything.
pub proof fn next_task_fits(order: Order, ceiling: Int, position: Int) {
  spec progress = Progress.at_rest(order, position)
  spec id = order.id_at(position)

  require order.is_valid(), order.fits(ceiling), 0 <= position < order.size()

  claim order.position(id) == position,
    progress.is_ready(id),
    progress.after_starting(id).bytes_in_use() <= ceiling

  of_rest(order, position)
  of_starting(progress, id)
}
