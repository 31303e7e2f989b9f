// Shows that a scheduler's ledger, queue and running tasks agree with its progress.
part of scheduler

// The ledger has booked each task that has started.
spec fn is_covered(progress: Progress, ledger: Ledger) -> Bool {
  ledger.is_valid()
    and progress.is_possible()
    and progress.order == ledger.books.order
    and progress.finished == ledger.books.finished
    and are_started_before(progress, ledger.booked_count)
}

spec fn are_started_before(progress: Progress, position: Int) -> Bool {
  opaque
  every index in 0..progress.order.size() {
    not progress.is_started(index) or progress.order.position(index) < position
  }
}

spec fn keeps_slots(before: Ledger, after: Ledger) -> Bool {
  every index in 0..before.books.order.size() {
    before.slot_of(index) == 0 or after.slot_of(index) == before.slot_of(index)
  }
}

spec fn holds_running(running: Running, ledger: Ledger, progress: Progress) -> Bool {
  opaque
  (every index in 0..progress.order.size() {
    not progress.is_running(index) or running.index_in(ledger.slot_of(index)) == index
  }) and every slot: u32 { holds_slot(running, ledger, progress, slot) }
}

spec fn holds_slot(running: Running, ledger: Ledger, progress: Progress, slot: Int) -> Bool {
  index = running.index_in(slot)
  index == -1 or (progress.is_running(index) and ledger.slot_of(index) == slot)
}

// A task's `Ready` if it's ready and booked, and otherwise -1.
spec fn ready_key(ledger: Ledger, progress: Progress, index: Int) -> Int {
  if progress.is_ready(index) and ledger.books.is_booked(index) {
    (progress.order.position(index) << 32) + ledger.slot_of(index)
  } else {
    -1
  }
}

spec fn ready_keys(ledger: Ledger, progress: Progress) -> List<Int> {
  opaque

  claim result.size == progress.order.size()
  claim every index, key in result { key == ready_key(ledger, progress, index) }

  range_list(0, progress.order.size()).map(index => ready_key(ledger, progress, index))
}

// The queue has each of the keys once, and nothing else.
spec fn holds_keys(queue: [Ready], order: Order, keys: [Int]) -> Bool {
  opaque
  every key: Ready {
    queue.count_of(key) == Int(keys.get(order.id_at(Int(key >> 32))) == Int(key))
  }
}

// An account's task is ready and booked, and is the only such one that the queue lacks.
spec fn is_taken(queue: [Ready], ledger: Ledger, progress: Progress, slot: Int) -> Bool {
  index = ledger.id_in(slot)
  progress.is_ready(index)
    and ledger.books.is_booked(index)
    and ledger.slot_of(index) == slot
    and holds_keys(queue, progress.order, replaced(ready_keys(ledger, progress), index, -1))
}

proof fn of_task(progress: Progress, ledger: Ledger, index: Int) {
  require is_covered(progress, ledger)
  claim if progress.is_started(index) {
    ledger.books.is_booked(index) and ledger.books.unfinished_children(index) == 0
  } else {
    not progress.is_finished(index)
  }

  claim if ledger.books.is_open(index) {
    0 < ledger.slot_of(index) < 1 << 32 and ledger.id_in(ledger.slot_of(index)) == index
  }

  events.of_task(progress, index)
  ledgers.of_task(ledger, index)
}

// A running task has nothing left to inherit, so it has set aside all that it allocates.
proof fn bookings_cover_use(progress: Progress, ledger: Ledger) {
  require is_covered(progress, ledger)
  claim progress.bytes_in_use() <= ledger.booked_bytes

  books = ledger.books
  prove every index in 0..books.order.size() { progress.bytes_of(index) <= books.share(index) } by {
    bookkeeping.of_family(books, index)
  }
}

proof fn first_is_a_leaf(order: Order) {
  require order.is_valid()
  claim order.size() > 0, order.children(order.id_at(0)).is_empty()
}

proof fn rest_is_tracked(ledger: Ledger, running: Running, position: Int) {
  spec order = ledger.books.order
  spec progress = Progress.at_rest(order, position)

  require ledger.is_valid(), ledger.books == Books.at_rest(order, position), position < order.size()
  require every slot: u32 { running.index_in(slot) == -1 }

  claim is_covered(progress, ledger), holds_running(running, ledger, progress)
  claim holds_keys([], order, ready_keys(ledger, progress)), ledger.books.are_at_rest()

  events.of_rest(order, position)
}

proof fn rest_is_empty(scheduler: Scheduler, position: Int) {
  spec queue = scheduler.ready_and_booked.items()

  require scheduler.rests_at(position)

  claim scheduler.ledger.books.are_at_rest()
  claim every slot: u32 { scheduler.running.index_in(slot) == -1 }

  claim queue == [] by {
    if queue.first() is some(key) { prove queue.count_of(key) > 0 }
  }
}

// If as many tasks have finished as are booked, they're the same ones.
proof fn rest_is_seen(scheduler: Scheduler) {
  spec position = scheduler.ledger.booked_count
  claim if scheduler.report.finished_tasks == position and scheduler.ready_count > 0 {
    scheduler.rests_at(position)
  }

  progress = scheduler.progress
  order = progress.order
  if scheduler.report.finished_tasks != position { return }
  prove every index in 0..order.size() {
    not progress.is_finished(index) or order.position(index) < position
  } by {
    of_task(progress, scheduler.ledger, index)
  }

  orders.earlier_tasks_add_up(order, position)
  unfold progress.finished_count()
  prove every index in 0..order.size() {
    progress.is_finished(index) == (order.position(index) < position)
  }

  prove every index in 0..order.size() {
    progress.is_started(index) == progress.is_finished(index)
  } by {
    of_task(progress, scheduler.ledger, index)
  }

  prove every index in 0..order.size() { order.position(index) < order.size() } by {
    orders.of_task(order, index)
  }

  events.of_counts(progress)
}

proof fn key_is_taken(
  before: [Ready],
  after: [Ready],
  ledger: Ledger,
  progress: Progress,
  key: Ready,
) {
  require is_covered(progress, ledger),
    holds_keys(before, progress.order, ready_keys(ledger, progress)),
    is_permutation(after + [key], before)
  claim is_taken(after, ledger, progress, u32.wrap(key))

  index = progress.order.id_at(Int(key >> 32))
  keys = ready_keys(ledger, progress)

  prove before.count_of(key) > 0, keys.get(index) == Int(key)
  of_task(progress, ledger, index)
}

proof fn key_is_held(
  before: [Ready],
  after: [Ready],
  ledger: Ledger,
  progress: Progress,
  slot: u32,
  key: Ready,
) {
  require is_covered(progress, ledger),
    is_taken(before, ledger, progress, slot),
    is_permutation(after, before + [key])
  require Int(key) == (Int(ledger.account_in(slot).position) << 32) + slot
  claim holds_keys(after, progress.order, ready_keys(ledger, progress))

  index = ledger.id_in(slot)
  ledgers.of_task(ledger, index)
}

proof fn empty_queue(ledger: Ledger, progress: Progress, index: Int) {
  require is_covered(progress, ledger), holds_keys([], progress.order, ready_keys(ledger, progress))
  claim not (progress.is_ready(index) and ledger.books.is_booked(index))

  if not (progress.is_ready(index) and ledger.books.is_booked(index)) { return }
  orders.of_task(progress.order, index)
  key_is_counted(
    [],
    progress.order,
    ready_keys(ledger, progress),
    u64(ready_key(ledger, progress, index)),
  )
}

proof fn key_is_counted(queue: [Ready], order: Order, keys: [Int], key: Ready) {
  require holds_keys(queue, order, keys)
  claim queue.count_of(key) == Int(keys.get(order.id_at(Int(key >> 32))) == Int(key))
}

// The earliest booked task that hasn't finished is either running or in the queue.
proof fn idle_has_finished(ledger: Ledger, progress: Progress, index: Int) {
  require is_covered(progress, ledger), holds_keys([], progress.order, ready_keys(ledger, progress))
  require progress.running_count() == 0, ledger.books.is_booked(index)
  decreases max(0, progress.order.position(index))
  claim progress.is_finished(index)

  prove every nth, child in progress.order.children(index) { progress.is_finished(child) } by {
    orders.of_child(progress.order, index, nth)
    idle_has_finished(ledger, progress, child)
  }

  bookkeeping.of_family(ledger.books, index)
  empty_queue(ledger, progress, index)
}

proof fn idle_is_at_rest(ledger: Ledger, progress: Progress) {
  require is_covered(progress, ledger), holds_keys([], progress.order, ready_keys(ledger, progress))
  claim progress.running_count() > 0 or ledger.books.are_at_rest()

  if progress.running_count() > 0 { return }
  prove every index in 0..progress.order.size() { not ledger.books.is_open(index) } by {
    idle_has_finished(ledger, progress, index)
  }
}

proof fn booking_is_tracked(before: Ledger, after: Ledger, progress: Progress) {
  spec slot = before.upcoming

  require is_covered(progress, before),
    holds_keys([], progress.order, ready_keys(before, progress)),
    slot != 0
  require after.is_valid(), after.books == before.books.after_booking(), keeps_slots(before, after)

  claim is_covered(progress, after),
    progress.order.position(after.id_in(slot)) == before.booked_count
  claim if after.account_in(slot).unfinished_children == 0 {
    is_taken([], after, progress, slot)
  } else {
    holds_keys([], progress.order, ready_keys(after, progress)) and not before.books.are_at_rest()
  }

  order = progress.order
  index = order.id_at(before.booked_count)
  orders.is_alone_at(order, before.booked_count)
  ledgers.of_task(after, index)

  prove every other in 0..order.size() {
    other == index or ready_key(after, progress, other) == -1
  } by {
    empty_queue(before, progress, other)
  }

  unfold holds_keys([], order, replaced(ready_keys(after, progress), index, -1))
  if before.books.are_at_rest() {
    prove every nth, child in order.children(index) { progress.is_finished(child) } by {
      orders.of_child(order, index, nth)
    }

    bookkeeping.of_family(before.books, index)
  }
}

proof fn running_is_kept(running: Running, ledger: Ledger, progress: Progress, before: Ledger) {
  require is_covered(progress, before),
    holds_running(running, before, progress),
    keeps_slots(before, ledger)
  claim holds_running(running, ledger, progress)
}

proof fn slot_is_idle(
  running: Running,
  ledger: Ledger,
  progress: Progress,
  before: Ledger,
  index: Int,
) {
  require is_covered(progress, before),
    holds_running(running, before, progress),
    keeps_slots(before, ledger)
  require is_covered(progress, ledger), progress.is_ready(index), ledger.books.is_booked(index)
  claim holds_running(running, ledger, progress),
    ledger.slot_of(index) != 0,
    running.index_in(ledger.slot_of(index)) == -1

  of_task(progress, ledger, index)
  of_task(progress, ledger, running.index_in(ledger.slot_of(index)))
}

proof fn starting_is_tracked(
  before: Running,
  running: Running,
  ledger: Ledger,
  progress: Progress,
  slot: u32,
) {
  spec index = ledger.id_in(slot)
  spec after = progress.after_starting(index)

  require is_covered(progress, ledger),
    holds_running(before, ledger, progress),
    before.index_in(slot) == -1
  require progress.is_ready(index), ledger.books.is_booked(index), ledger.slot_of(index) == slot
  require every each: u32 {
    running.index_in(each) == if each == slot { index } else { before.index_in(each) }
  }

  claim is_covered(after, ledger), holds_running(running, ledger, after)
  claim ready_keys(ledger, after) == replaced(ready_keys(ledger, progress), index, -1)

  events.of_starting(progress, index)
  of_task(progress, ledger, index)
  prove are_started_before(after, ledger.booked_count) by {
    unfold are_started_before(progress, ledger.booked_count)
  }

  unfold holds_running(before, ledger, progress)
  unfold holds_running(running, ledger, after)
}

proof fn running_is_found(running: Running, ledger: Ledger, progress: Progress, index: Int) {
  spec slot = ledger.slot_of(index)

  require is_covered(progress, ledger), holds_running(running, ledger, progress)

  claim every each: u32 {
    index < 0 or running.index_in(each) != index or (progress.is_running(index) and each == slot)
  }

  claim if progress.is_running(index) {
    0 < slot < 1 << 32
      and running.index_in(slot) == index
      and ledger.id_in(slot) == index
      and ledger.books.is_open(index)
      and ledger.books.unfinished_children(index) == 0
      and ledger.account_in(slot).is_of(progress.order, progress.finished, index)
  }

  ledgers.of_task(ledger, index)
}

proof fn finishing_is_tracked(before: Scheduler, running: Running, ledger: Ledger, index: Int) {
  spec progress = before.progress.after_finishing(index)
  spec parent = progress.order.parent(index)
  spec keys = ready_keys(ledger, progress)

  require before.progress.is_running(index),
    ledger.is_valid(),
    ledger.books == before.ledger.books.after_finishing(index).settled()
  require every other in 0..ledger.books.order.size() {
    other == index or ledger.slot_of(other) == before.ledger.slot_of(other)
  }

  require every each: u32 {
    running.index_in(each)
      == if each == before.ledger.slot_of(index) { -1 } else { before.running.index_in(each) }
  }

  claim is_covered(progress, ledger), holds_running(running, ledger, progress)
  claim ready_keys(before.ledger, before.progress)
    == if progress.is_ready(parent) and ledger.books.is_booked(parent) {
      replaced(keys, parent, -1)
    } else {
      keys
    }

  claim progress.is_ready(parent)
    == (ledger.slot_of(parent) != 0 and ledger.books.unfinished_children(parent) == 0)

  books = before.ledger.books
  of_task(before.progress, before.ledger, index)
  prove ledger.books.order == progress.order
      and ledger.books.finished == progress.finished
      and ledger.booked_count == books.booked_count by {
    bookkeeping.of_task(books, index)
    orders.of_task(books.order, index)
    bookkeeping.finishing_balances(books, index)
    bookkeeping.settling_balances(books.after_finishing(index))
  }

  events.of_finishing(before.progress, index)
  prove are_started_before(progress, ledger.booked_count)

  // A task comes just after its last child, so it has an account by the time that it's ready.
  ledgers.of_task(ledger, parent)
  if not progress.is_ready(parent) { return }
  children = books.order.children(parent)
  orders.of_task(books.order, parent)
  bookkeeping.of_family(ledger.books, parent)
  of_task(progress, ledger, children[children.size - 1])
}

// A ceiling of the target's amount is accepted once the tasks that predate it have finished.
pub proof fn target_is_reached(scheduler: Scheduler) {
  require every index in 0..scheduler.progress.order.size() {
    if scheduler.predates_target(index) { scheduler.progress.is_finished(index) }
  }

  claim scheduler.least_ceiling() <= scheduler.booking_limit()

  books = scheduler.ledger.books
  target = scheduler.target else return
  if books.booked_count != target.booked_count { return }
  bookkeeping.only_tables_are_left(books)
  orders.of_need(books.order, scheduler.plan.needed_bytes, max(books.booked_count - 1, 0))
}
