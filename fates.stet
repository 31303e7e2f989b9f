// Says which stored tables are stale, and which tasks are loaded or skipped. The replanner's claims
// are stated in these terms, and none of this runs.
import ./order { Order }
import ./roster { Entry, Roster }
import ./tree { Task }

// A tree, and the caller's two lists.
pub spec data Fates { order: Order, stored: List<Int>, changed: List<Int> }

// The task, or one below it, has changed.
pub spec fn Fates.is_outdated(self, id: Int) -> Bool {
  any changed in @changed { @order.is_within(changed, id) }
}

pub spec fn Fates.is_stale(self, id: Int) -> Bool { @stored.has(id) and @is_outdated(id) }

pub spec fn Fates.is_fresh(self, id: Int) -> Bool { @stored.has(id) and not @is_outdated(id) }

// Some ancestor's table is fresh.
pub spec fn Fates.is_skipped(self, id: Int) -> Bool {
  decreases @order.size() - @order.position(id)

  parent = @order.parent(id)
  @order.has_parent(id) and (@is_fresh(parent) or @is_skipped(parent))
}

pub spec fn Fates.is_loaded(self, id: Int) -> Bool { @is_fresh(id) and not @is_skipped(id) }

// The roster leaves out just the tasks that should be skipped, and loads just those that should be.
pub spec fn follows(roster: Roster, fates: Fates) -> Bool {
  every id in 0..fates.order.size() {
    (roster.index(id) < 0) == fates.is_skipped(id)
      and roster.loads_at(roster.index(id)) == fates.is_loaded(id)
  }
}

// Each task that's left keeps its parent and its sizes, except for a load's scratch. That's none,
// or if loads are isolated, as much of it as a copy of the table takes.
pub spec fn are_left(
  left: [Task],
  roster: Roster,
  tasks: [Task],
  are_loads_isolated: Bool,
) -> Bool {
  if roster.is_whole() { return left == tasks }
  left.size == roster.listed().size and every index, entry in roster.listed() {
    stands_for(left[index], entry, roster, tasks, are_loads_isolated)
  }
}

pub spec fn stands_for(
  task: Task,
  entry: Entry,
  roster: Roster,
  tasks: [Task],
  are_loads_isolated: Bool,
) -> Bool {
  original = tasks.get(entry.id) else return false
  load_scratch = if are_loads_isolated { min(original.scratch, original.output) } else { 0 }
  task.output == original.output
    and task.scratch == (if entry.is_load { load_scratch } else { original.scratch })
    and if task.parent is some(index) {
      0 <= index < roster.listed().size
        and original.parent is some(id)
        and id == roster.id_at(index)
    } else {
      original.parent is none
    }
}
