// Says which stored tables are stale, and which tasks are loaded or skipped. The replanner's claims
// are stated in these terms, and none of this runs.
import ./order { Order }

// A tree, and the caller's two lists.
pub spec data Fates { order: Order, stored: List<Int>, changed: List<Int> }

// The task, or one below it, has changed.
pub spec fn Fates.is_outdated(self, id: Int) -> Bool {
  any changed in @changed { @order.is_within(changed, id) }
}

pub spec fn Fates.is_stale(self, id: Int) -> Bool { @stored.has(id) and @is_outdated(id) }

pub spec fn Fates.is_fresh(self, id: Int) -> Bool { @stored.has(id) and not @is_outdated(id) }

// Some ancestor's table is fresh.
pub spec fn Fates.is_skipped(self, id: Int) -> Bool {
  decreases @order.size() - @order.position(id)

  parent = @order.parent(id)
  @order.has_parent(id) and (@is_fresh(parent) or @is_skipped(parent))
}

pub spec fn Fates.is_loaded(self, id: Int) -> Bool { @is_fresh(id) and not @is_skipped(id) }
