// Finds the work that's left of a plan, once some tables are stored and some tasks have changed.
//
// It walks up from the changed tasks, and then down from the root as far as the tables that are
// still good. Both walks meet only tasks that will run.
import ./plan { Plan, Step }
import ./roster { Entry, Roster }
import ./tree { Task }

// A list of stored or changed tasks has an id that isn't in the tree.
pub data UnknownTask { id: Int }

UnknownTask is Shown {
  fn text(self) -> LogLine { "task {@id} isn't in the tree" }
}

// The calculations and loads that give the root's table. It can be run many times.
pub type WorkLeft {
  // The stored tables that are out of date, in ascending order. Delete them before anything runs.
  pub readonly stale: List<Int>,
  // The most that the order holds at once, and so the smallest ceiling that's accepted.
  pub readonly needed_bytes: Int,
  // The tree that's left, by index. Each load is a leaf.
  internal readonly plan: Plan,
  internal readonly roster: Roster,
}
  claim @needed_bytes == @plan.needed_bytes

internal fn WorkLeft.whole(plan: Plan) -> WorkLeft {
  WorkLeft { stale: [], needed_bytes: plan.needed_bytes, plan, roster: Roster.whole() }
}

// Returns the ids of the tasks that aren't skipped, in the order that one thread would run them.
pub fn WorkLeft.order(self) -> List<Int> { @plan.order().map(index => @roster.entry(index).id) }

// Returns true if the task's stored table is loaded.
pub fn WorkLeft.is_load(self, id: Int) -> Bool {
  @roster.index_of(id) is some(index) and @roster.entry(index).is_load
}

// Looks up a plan's tasks by id. Making one visits the whole tree, so keep it for every rescoring.
pub type Replanner {
  plan: Plan,
  // The root's parent is never read.
  parents: List<u32>,
  positions: List<u32>,
}

pub fn Replanner.new(plan: Plan) -> Replanner {
  Replanner { plan, parents: parents_by_id(plan), positions: positions_by_id(plan) }
}

// `stored` has the tasks whose tables you have, and `changed` has those whose own data has changed
// since. Order and repeats don't matter.
pub fn Replanner.work_left(self, stored: [Int], changed: [Int]) -> WorkLeft fails UnknownTask {
  unknown = (stored + changed).filter(id => not 0 <= id < @plan.task_count())
  if unknown.min() is some(id) { fail UnknownTask { id } }

  outdated = @with_ancestors(changed)
  stale = ascending(stored.filter(id => outdated.has(id)))
  fresh = Set.of(stored.filter(id => not outdated.has(id)))
  if fresh.is_empty() { return WorkLeft { ..WorkLeft.whole(@plan), stale } }

  entries = ascending(@down_to(fresh)).map(id => Entry { id, is_load: fresh.has(id) })
  roster = Roster(entries, @plan.task_count())
  plan = Plan(entries.map(entry => @task_for(entry, roster))) catch _ {
    panic("the top of a tree is a tree, and needs no more bytes")
  }

  WorkLeft { stale, needed_bytes: plan.needed_bytes, plan, roster }
}

fn Replanner.parent(self, id: Int) -> Int? {
  if id == @plan.root() { none } else { Int(@parents[id]) }
}

// Each walk up stops where it meets an earlier one.
fn Replanner.with_ancestors(self, ids: [Int]) -> Set<Int> {
  var found = Set<Int>()
  for first in ids {
    var id = first
    while found.add(id) { id = @parent(id) else break }
  }

  found
}

// Returns the tasks that aren't below any of `ends`.
fn Replanner.down_to(self, ends: Set<Int>) -> List<Int> {
  var ids: List<Int> = [@plan.root()], at = 0
  while at < ids.size {
    id = ids[at]
    if not ends.has(id) {
      for child in @plan.children(id) { ids.push(child) }
    }

    at += 1
  }

  ids
}

// Describes a task as it is in the tree that's left.
fn Replanner.task_for(self, entry: Entry, roster: Roster) -> Task {
  Step { output, scratch, .. } = @plan.step(@positions[entry.id])
  parent = @parent(entry.id).map(id => roster.index_of(id) else panic("a task's parent runs too"))
  Task { parent, output, scratch: if entry.is_load { 0 } else { scratch } }
}

fn ascending(take ids: List<Int>) -> List<Int> {
  var sorted = ids
  sorted.sort_by_int(id => id)
  sorted.dedup()
  sorted
}

fn parents_by_id(plan: Plan) -> List<u32> {
  var parents = List.filled(plan.task_count(), u32(0))
  for id in 0..plan.task_count() {
    for child in plan.children(id) { parents[child] = u32(id) }
  }

  parents
}

fn positions_by_id(plan: Plan) -> List<u32> {
  var positions = List.filled(plan.task_count(), u32(0))
  for position in 0..plan.task_count() { positions[plan.step(position).id] = u32(position) }
  positions
}
