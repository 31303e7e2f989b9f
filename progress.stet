// Says which tasks have started and finished, and what memory they hold, with no mention of
// bookings. The scheduler's claims are stated in these terms, and none of this runs.
part proofs/progress

import ./books { count_unset, is_set, replaced }
import ./order as orders { Order }

// The lists are by id.
pub spec data Progress { order: Order, started: List<Bool>, finished: List<Bool> }

// The tasks before a position have finished, and no other has started.
pub spec fn Progress.at_rest(order: Order, position: Int) -> Progress {
  finished = range_list(0, order.size()).map(id => order.position(id) < position)
  Progress { order, started: finished, finished }
}

pub spec fn Progress.after_starting(self, id: Int) -> Progress {
  Progress { ..self, started: replaced(@started, id, true) }
}

pub spec fn Progress.after_finishing(self, id: Int) -> Progress {
  Progress { ..self, finished: replaced(@finished, id, true) }
}

pub spec fn Progress.is_started(self, id: Int) -> Bool { is_set(@started, id) }

pub spec fn Progress.is_finished(self, id: Int) -> Bool { is_set(@finished, id) }

pub spec fn Progress.is_running(self, id: Int) -> Bool { @is_started(id) and not @is_finished(id) }

// It hasn't started, and its children have all finished.
pub spec fn Progress.is_ready(self, id: Int) -> Bool {
  @order.has(id) and not @is_started(id) and count_unset(@finished, @order.children(id)) == 0
}

// What the tasks that have started have allocated, less what those that have finished have freed.
pub spec fn Progress.bytes_in_use(self) -> Int {
  opaque
  range_list(0, @order.size()).sum(id => @bytes_of(id))
}

pub spec fn Progress.bytes_of(self, id: Int) -> Int {
  (if @is_started(id) { @order.takes(id) } else { 0 })
    - if @is_finished(id) { @order.frees(id) } else { 0 }
}

pub spec fn Progress.running_count(self) -> Int {
  opaque
  range_list(0, @order.size()).count(id => @is_running(id))
}

pub spec fn Progress.ready_count(self) -> Int {
  opaque
  range_list(0, @order.size()).count(id => @is_ready(id))
}

pub spec fn Progress.finished_count(self) -> Int {
  opaque
  range_list(0, @order.size()).count(id => @is_finished(id))
}

pub spec fn Progress.is_done(self) -> Bool {
  every id in 0..@order.size() { @is_finished(id) }
}

// No task has finished without starting, or started before its children finished.
pub spec fn Progress.is_possible(self) -> Bool {
  @order.is_valid()
    and @started.size == @order.size()
    and @finished.size == @order.size()
    and @is_in_order()
}

spec fn Progress.is_in_order(self) -> Bool {
  opaque
  every id in 0..@order.size() {
    if @is_started(id) {
      count_unset(@finished, @order.children(id)) == 0
    } else {
      not @is_finished(id)
    }
  }
}
