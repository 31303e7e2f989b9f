// Makes up rescorings, and says slowly and plainly what work each leaves. It uses none of the
// package's planning, and keeps every task's own id.
import random
import ../report { Report }
import ../tree { Task }
import ./model
import ./samples

pub type Fate = calculated | loaded | skipped

// The fates are by id.
pub data Rescoring {
  tasks: List<Task>,
  stored: List<Int>,
  changed: List<Int>,
  fates: List<Fate>,
  are_loads_isolated: Bool = false,
}

// The lists are in no order, and may have repeats or be empty.
pub fn Rescoring.new(edit rng: random.Rng, max_count: Int) -> Rescoring {
  tasks = samples.random_tree(edit rng, max_count)
  stored = List.filled_by(rng.below(2 + (tasks.size >> rng.below(3))), _ => rng.below(tasks.size))
  changed = List.filled_by(rng.below(5), _ => rng.below(tasks.size))
  lists = Rescoring { tasks, stored, changed, fates: [] }
  Rescoring { ..lists, fates: lists.ids().map(id => lists.fate(id)) }
}

pub fn Rescoring.ids(self) -> List<Int> { List.filled_by(@tasks.size, id => id) }

pub fn Rescoring.stale(self) -> List<Int> { @ids().filter(id => @is_stale(id)) }

pub fn Rescoring.order(self) -> List<Int> { @branch(@root()).order }

pub fn Rescoring.needed_bytes(self) -> Int { @branch(@root()).peak }

// Returns the children whose tables a task reads.
pub fn Rescoring.inputs(self, id: Int) -> List<Int> {
  if @fates[id] == :calculated { model.children(@tasks, id) } else { [] }
}

// The tasks as they're run. A skipped task has no size at all.
pub fn Rescoring.sizes(self) -> List<Task> {
  @ids().map(id => match @fates[id] {
    :calculated => @tasks[id]
    :loaded => Task { ..@tasks[id], scratch: @load_scratch(id) }
    :skipped => Task { output: 0 }
  })
}

// Returns how many tasks are calculated, loaded and skipped.
pub fn Rescoring.counts(self) -> List<Int> {
  Fate.all.map(fate => @fates.count(other => other == fate))
}

pub fn counts_in(report: Report) -> List<Int> {
  [report.calculated_tasks(), report.loaded_tasks, report.skipped_tasks]
}

fn Rescoring.load_scratch(self, id: Int) -> Size {
  if @are_loads_isolated { min(@tasks[id].scratch, @tasks[id].output) } else { 0 }
}

fn Rescoring.root(self) -> Int {
  @tasks.find_where(task => task.parent is none) else panic("a tree has a root")
}

fn Rescoring.is_within(self, id: Int, top: Int) -> Bool {
  id == top or (@tasks[id].parent is some(parent) and @is_within(parent, top))
}

fn Rescoring.is_stale(self, id: Int) -> Bool {
  @stored.has(id) and @changed.any(changed => @is_within(changed, id))
}

fn Rescoring.fate(self, id: Int) -> Fate {
  if @tasks[id].parent is some(parent) and @fate(parent) != :calculated { return :skipped }
  if @stored.has(id) and not @is_stale(id) { :loaded } else { :calculated }
}

data Branch { order: List<Int>, peak: Int, output: Int }

fn Rescoring.branch(self, id: Int) -> Branch {
  var below = @inputs(id).map(child => @branch(child))
  below.sort_by(branch => branch.output - branch.peak)

  var order = List<Int>(), peak = 0, kept = 0
  for branch in below {
    order.extend(branch.order)
    peak = max(peak, kept + branch.peak)
    kept += branch.output
  }

  Task { output, scratch, .. } = @tasks[id]
  footprint = kept + output + if @fates[id] == :loaded { @load_scratch(id) } else { scratch }
  Branch { order: order + [id], peak: max(peak, footprint), output }
}
