// The package's planner and scheduler, written plainly. The real ones have to give the same
// answers. Unlike the model, this is quick enough for a full-sized tree, if few of its tasks run at
// once.
import ../report { Report }
import ../scheduler { Next }
import ../tree { InvalidTree, Task }

pub data PlainPlan { tasks: List<Task>, children: List<List<Int>>, order: List<Int>, needed: Int }

pub fn PlainPlan.new(tasks: [Task]) -> PlainPlan fails InvalidTree {
  ids = List.filled_by(tasks.size, id => id)
  roots = ids.filter(id => tasks[id].parent is none)
  root = roots.first() else fail :no_root
  if roots.size > 1 { fail :second_root(roots[1]) }

  var children = List.filled(tasks.size, List<Int>())
  for id, task in tasks {
    parent = task.parent else continue
    edit siblings = children.get(parent) else fail :unknown_parent(id)
    siblings.push(id)
  }

  var top_down: List<Int> = [root], is_reached = List.filled(tasks.size, false)
  for at in ids {
    id = top_down.get(at) else break
    is_reached[id] = true
    top_down.extend(children[id])
  }

  if is_reached.find(false) is some(id) { fail :cycle(id) }

  var peaks = List.filled(tasks.size, 0), in_order = copy children
  for id in reverse top_down {
    in_order[id].sort_by(child => tasks[child].output - peaks[child])
    peaks[id] = peak_of(tasks, id, in_order[id], peaks) else fail :too_many_bytes(id)
  }

  var backward = List<Int>(), pending: List<Int> = [root]
  while pending.pop() is some(id) {
    backward.push(id)
    pending.extend(in_order[id])
  }

  PlainPlan { tasks, children, order: backward.reversed(), needed: peaks[root] }
}

fn peak_of(tasks: [Task], id: Int, children: [Int], peaks: [Int]) -> Int? {
  var kept = 0, peak = 0
  for child in children {
    peak = max(peak, try kept.checked_add(peaks[child]))
    kept += tasks[child].output
  }

  max(peak, try kept.checked_add(tasks[id].output + tasks[id].scratch))
}

type Progress {
  position: Int = 0,
  // Its children's tables, its scratch and its own table.
  footprint: Int = 0,
  // The total that its children's branches hold.
  held_below: Int = 0,
  unfinished_children: Int = 0,
}

pub type PlainScheduler {
  plan: PlainPlan,
  progress: List<Progress>,
  // The positions of the tasks that haven't started, and whose children have all finished.
  ready: Heap<Int>,
  booked_count: Int = 0,
  running_count: Int = 0,
  starved_count: Int = 0,
  used_bytes: Int = 0,
  pub readonly booked_bytes: Int = 0,
  pub readonly report: Report,
}

pub fn PlainScheduler.new(plan: PlainPlan, ceiling: Int, threads: Int) -> PlainScheduler {
  var progress = List.filled(plan.tasks.size, Progress {}), ready = Heap<Int>()
  for position, id in plan.order {
    children = plan.children[id]
    inputs = children.sum(child => Int(plan.tasks[child].output))
    footprint = inputs + plan.tasks[id].output + plan.tasks[id].scratch
    progress[id] = Progress { position, footprint, unfinished_children: children.size }
    if children.is_empty() { ready.push(position, is_earlier) }
  }

  report = Report { ceiling, needed_bytes: plan.needed, threads }
  PlainScheduler { plan, progress, ready, report }
}

pub fn PlainScheduler.next(edit self) -> Next {
  @starved_count = 0
  if @running_count == @report.threads { return :wait(:threads) }
  position = @ready.peek() else return if @running_count == 0 { :done } else { :wait(:ready_tasks) }
  while @booked_count <= position {
    if not @book_next() {
      @starved_count = min(@report.threads - @running_count, @ready.size)
      return :wait(:memory)
    }
  }

  id = @plan.order[position]
  _ = @ready.pop(is_earlier)
  @running_count += 1
  @used_bytes += @plan.tasks[id].output + @plan.tasks[id].scratch
  @report.peak_used_bytes = max(@report.peak_used_bytes, @used_bytes)
  @report.peak_running = max(@report.peak_running, @running_count)
  :start(id)
}

// Finishes a task that's running, and returns the ids whose tables are released.
pub fn PlainScheduler.finish(edit self, id: Int) -> List<Int> {
  @report.finished_tasks += 1
  @report.busy_samples += @running_count
  @report.starved_samples += @starved_count
  @running_count -= 1

  var freed = @progress[id].footprint - @plan.tasks[id].output, heir = @plan.tasks[id].parent
  @used_bytes -= freed
  while freed > 0 and heir is some(above) {
    before = @held_by(above)
    @progress[above].held_below -= freed
    if @progress[above].position >= @booked_count { break }
    freed = before - @held_by(above)
    heir = @plan.tasks[above].parent
  }

  @booked_bytes -= freed
  if @plan.tasks[id].parent is some(parent) {
    edit progress = @progress[parent]
    progress.unfinished_children -= 1
    if progress.unfinished_children == 0 { @ready.push(progress.position, is_earlier) }
  }

  @plan.children[id]
}

fn PlainScheduler.book_next(edit self) -> Bool {
  id = @plan.order[@booked_count]
  missing = @held_by(id) - @progress[id].held_below
  if missing > @report.ceiling - @booked_bytes { return false }

  @booked_bytes += missing
  @booked_count += 1
  @report.peak_booked_bytes = max(@report.peak_booked_bytes, @booked_bytes)
  if @plan.tasks[id].parent is some(parent) { @progress[parent].held_below += @held_by(id) }
  true
}

fn PlainScheduler.held_by(self, id: Int) -> Int {
  max(@progress[id].footprint, @progress[id].held_below)
}

fn is_earlier(a: Int, b: Int) -> Bool { a < b }
