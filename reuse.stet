// Finds the work that's left of a plan, once some tables are stored and some tasks have changed.
//
// It walks up from the changed tasks, and then down from the root as far as the tables that are
// still good. Both walks meet only tasks that will run.
part proofs/reuse

import ./fates { Fates, are_left, follows, stands_for }
import ./order as orders { Order }
import ./plan as planning { Plan, Step }
import ./roster { Entry, Roster }
import ./tree { Task }

// A list of stored or changed tasks has an id that isn't in the tree.
pub data UnknownTask { id: Int }

UnknownTask is Shown {
  fn text(self) -> LogLine { "task {@id} isn't in the tree" }
}

// The calculations and loads that give the root's table. It can be run many times.
pub type WorkLeft {
  // The stored tables that are out of date, in ascending order. Delete them before anything runs.
  pub readonly stale: List<Int>,
  // The most that the order holds at once, and so the smallest ceiling that's accepted.
  pub readonly needed_bytes: Int,
  // The tree that's left, by index. Each load is a leaf.
  internal readonly plan: Plan,
  internal readonly roster: Roster,
}
  claim @needed_bytes == @plan.needed_bytes

internal fn WorkLeft.whole(plan: Plan) -> WorkLeft {
  WorkLeft { stale: [], needed_bytes: plan.needed_bytes, plan, roster: Roster.whole() }
}

// Returns the ids of the tasks that aren't skipped, in the order that one thread would run them.
pub fn WorkLeft.order(self) -> List<Int> {
  claim result.size == @plan.layout.size()
  claim every position, id in result { id == @roster.id_at(@plan.layout.id_at(position)) }

  @plan.order().map(index => @roster.entry(index).id)
}

pub spec fn WorkLeft.calculates(self, id: Int) -> Bool {
  @roster.index(id) >= 0 and not @roster.loads_at(@roster.index(id))
}

// Returns true if the task's stored table is loaded.
pub fn WorkLeft.is_load(self, id: Int) -> Bool {
  claim result == @roster.loads_at(@roster.index(id))

  @roster.index_of(id) is some(index) and @roster.entry(index).is_load
}

// Looks up a plan's tasks by id. Making one visits the whole tree, so keep it for every rescoring.
pub type Replanner {
  plan: Plan,
  // The root's parent is never read.
  parents: List<u32>,
  positions: List<u32>,
  are_loads_isolated: Bool,
}
  claim are_parents(@parents, @plan.layout), are_positions(@positions, @plan.layout)

// A load usually has no scratch. But `tasks.isolated` copies the table that it returns, so if
// `are_loads_isolated`, a load keeps its task's scratch, up to the size of its output.
pub fn Replanner.new(plan: Plan, are_loads_isolated: Bool = false) -> Replanner {
  claim identical(result.plan, plan), result.are_loads_isolated == are_loads_isolated

  Replanner {
    plan,
    parents: parents_by_id(plan),
    positions: positions_by_id(plan),
    are_loads_isolated,
  }
}

// `stored` has the tasks whose tables you have, and `changed` has those whose own data has changed
// since. Order and repeats don't matter.
pub fn Replanner.work_left(self, stored: [Int], changed: [Int]) -> WorkLeft fails UnknownTask {
  spec order = @plan.layout
  spec fates = Fates { order, stored, changed }

  claim succeeds
    == ((every id in stored { order.has(id) }) and every id in changed { order.has(id) })
  claim if succeeds { follows(result.roster, fates) }
  claim if succeeds {
    are_left(result.plan.layout.tasks, result.roster, order.tasks, @are_loads_isolated)
  }

  claim if succeeds {
    ascend(result.stale) and every id: Int { result.stale.has(id) == fates.is_stale(id) }
  }

  // Reuse never needs more memory.
  claim if succeeds { result.needed_bytes <= @plan.needed_bytes }

  // No change is lost. The task and all of its ancestors are calculated.
  claim if succeeds {
    every id in changed {
      every top in 0..order.size() {
        if order.is_within(id, top) { result.calculates(top) }
      }
    }
  }

  unknown = (stored + changed).filter(id => not 0 <= id < @plan.task_count())
  if unknown.min() is some(id) { fail UnknownTask { id } }

  outdated = @with_ancestors(changed)
  stale = ascending(stored.filter(id => outdated.has(id)))
  fresh = Set.of(stored.filter(id => not outdated.has(id)))
  roster = @roster_for(fresh, proof_only(fates))
  prove every id in changed {
    every top in 0..order.size() {
      if order.is_within(id, top) { not fates.is_skipped(top) }
    }
  } by {
    outdated_is_not_skipped(fates, id, top)
  }

  plan = @plan_for(roster)
  proof left_needs_no_more(plan, roster, @plan, @are_loads_isolated)
  WorkLeft { stale, needed_bytes: plan.needed_bytes, plan, roster }
}

fn Replanner.roster_for(self, fresh: Set<Int>, fates: ProofOnly<Fates>) -> Roster {
  proved require fates.order == @plan.layout, are_fresh(fates, fresh)
  claim follows(result, fates)

  if fresh.is_empty() {
    prove every id in 0..fates.order.size() { not fates.is_skipped(id) } by {
      nothing_is_skipped(fates, id)
    }

    return Roster.whole()
  }

  reached = @down_to(fresh)
  prove every id in 0..fates.order.size() { reached.has(id) == not fates.is_skipped(id) } by {
    reached_unless_skipped(fates, fresh, reached, id)
  }

  Roster(ascending(reached).map(id => Entry { id, is_load: fresh.has(id) }), @plan.task_count())
}

fn Replanner.plan_for(self, roster: Roster) -> Plan {
  claim are_left(result.layout.tasks, roster, @plan.layout.tasks, @are_loads_isolated)

  entries = roster.entries else return @plan
  tasks = entries.value.map(entry => @task_for(entry, roster))
  Plan(tasks) catch _ {
    panic("the top of a tree is a tree, and needs no more bytes")
  }
}

fn Replanner.parent(self, id: Int) -> Int? {
  claim @plan.layout.has(id) and result == @plan.layout.tasks[id].parent

  if id == @plan.root() { none } else { Int(@parents[id]) }
}

// Each walk up stops where it meets an earlier one.
fn Replanner.with_ancestors(self, ids: [Int]) -> Set<Int> {
  spec order = @plan.layout

  claim every top in 0..order.size() { result.has(top) == is_above_any(order, ids, top) }

  var found = Set<Int>()
  for at, first in ids {
    invariant is_closed(order, found, -1), every id in ids[..at] { found.has(id) }
    invariant every top in found { is_above_any(order, ids, top) }

    var id = first
    while found.add(id) {
      invariant is_closed(order, found, id), every earlier in ids[..at] { found.has(earlier) }
      invariant every top in found { is_above_any(order, ids, top) }
      invariant order.is_within(first, id), id == first or found.has(first)

      parent = @parent(id) else break
      proof orders.of_parent(order, id)
      proof parent_is_above(order, first, id)
      id = parent
    }
  }

  prove every id in ids {
    every top in 0..order.size() {
      if order.is_within(id, top) { found.has(top) }
    }
  } by {
    ancestor_is_found(order, found, id, top)
  }

  found
}

// Returns the tasks that aren't below any of `ends`.
fn Replanner.down_to(self, ends: Set<Int>) -> List<Int> {
  spec order = @plan.layout

  claim reach(order, ends, result)

  var ids: List<Int> = [@plan.root()], at = 0
  while at < ids.size {
    invariant every id in 0..order.size() {
      ids.has(id) == (id == order.root or is_passed(order, ends, ids[..at], order.parent(id)))
    }

    id = ids[at]
    proof tree.children_are_complete(order.tasks, id, 0)
    if not ends.has(id) {
      spec before = ids
      children = @plan.children(id)
      for nth, child in children {
        invariant ids == before + children[..nth]

        ids.push(child)
      }
    }

    at += 1
  }

  ids
}

// Describes a task as it is in the tree that's left.
fn Replanner.task_for(self, entry: Entry, roster: Roster) -> Task {
  proved require not roster.is_whole()
  claim stands_for(result, entry, roster, @plan.layout.tasks, @are_loads_isolated)

  Step { output, scratch, .. } = @plan.step(@positions[entry.id])
  parent = @parent(entry.id).map(id => roster.index_of(id) else panic("a task's parent runs too"))
  load_scratch = if @are_loads_isolated { min(scratch, output) } else { 0 }
  Task { parent, output, scratch: if entry.is_load { load_scratch } else { scratch } }
}

pub spec fn ascend(ids: [Int]) -> Bool {
  every later in 0..ids.size {
    every at in 0..later { ids[at] < ids[later] }
  }
}

fn ascending(take ids: List<Int>) -> List<Int> {
  claim ascend(result), every id: Int { result.has(id) == ids.has(id) }

  var sorted = ids
  sorted.sort_by_int(id => id)
  sorted.dedup()
  sorted
}

fn parents_by_id(plan: Plan) -> List<u32> {
  claim are_parents(result, plan.layout)

  var parents = List.filled(plan.task_count(), u32(0))
  for id in 0..plan.task_count() {
    invariant every child in 0..parents.size {
      if 0 <= plan.layout.parent(child) < id { parents[child] == plan.layout.parent(child) }
    }

    proof tree.children_are_complete(plan.layout.tasks, id, 0)
    for child in plan.children(id) { parents[child] = u32(id) }
  }

  parents
}

fn positions_by_id(plan: Plan) -> List<u32> {
  claim are_positions(result, plan.layout)

  var positions = List.filled(plan.task_count(), u32(0))
  for position in 0..plan.task_count() {
    invariant every id in 0..positions.size {
      if 0 <= plan.layout.position(id) < position { positions[id] == plan.layout.position(id) }
    }

    positions[plan.step(position).id] = u32(position)
  }

  prove every id in 0..positions.size { 0 <= plan.layout.position(id) < positions.size } by {
    orders.of_task(plan.layout, id)
  }

  positions
}
