import random
import ./tests/model { Stage }
import ./tests/samples
import ./tree { Task }

test "a ceiling below the plan's need is refused, with the amount" {
  plan = Plan(samples.four_leaves())
  expect Scheduler(plan, 129, 4) fails CeilingTooLow { ceiling: 129, needed_bytes: 130 }
  expect Scheduler(plan, -1, 4) fails CeilingTooLow { ceiling: -1, needed_bytes: 130 }
  expect Scheduler(plan, 130, 4) succeeds
}

test "a task waits for memory until a running one frees enough" {
  var scheduler = Scheduler(Plan(samples.four_leaves()), 210, 4)
  expect scheduler.next() == :start(1)
  expect scheduler.next() == :start(2)
  expect scheduler.next() == :wait(:memory)
  scheduler.finish(2, _ => {})
  expect scheduler.next() == :start(3)
  expect scheduler.booked_bytes() == 210
}

test "a task that isn't running can't finish, so no table is released early or twice" {
  var scheduler = Scheduler(Plan([Task { output: 1 }, Task { parent: 0, output: 1 }]), 2, 1)
  var released = List<Int>()
  for id in [1, 0] {
    expect scheduler.next() == :start(id)
    for other in [-1, 1 - id, 2] {
      expect scheduler.finish(other, child => released.push(child)) fails NotRunning { .. }
    }

    scheduler.finish(id, child => released.push(child))
    expect scheduler.finish(id, child => released.push(child)) fails NotRunning { .. }
  }

  expect released == [1] and scheduler.next() == :done
}

test "bookings can reach the largest Int" {
  leaves = List.filled(200, Task { parent: 200, output: 1, scratch: 1 << 56 })
  var scheduler = Scheduler(Plan(leaves + [Task { output: 0 }]), Int.max_value(), Int.max_value())
  for id in 0..127 { expect scheduler.next() == :start(id) }
  for id in 127..200 {
    expect scheduler.next() == :wait(:memory)
    scheduler.finish(id - 1, _ => {})
    expect scheduler.next() == :start(id)
  }
}

// A scheduler for a random tree, and the test's own record, against which each step is checked.
type Audit {
  tasks: List<Task>,
  order: List<Int>,
  ceiling: Int,
  threads: Int,
  scheduler: Scheduler,
  stages: List<Stage>,
  running: List<Int> = [],
  // How many tasks have been booked, from the start of the order.
  booked_count: Int = 0,
  target: ExpectedTarget? = none,
  peak_used: Int = 0,
  peak_booked: Int = 0,
}

// `booked` has the tasks that were booked when it was set.
type ExpectedTarget { bytes: Int, booked: List<Int> }

// Half of them have the smallest ceiling that's allowed.
fn Audit.new(edit rng: random.Rng) -> Audit {
  tasks = samples.random_tree(edit rng, 60)
  plan = Plan(tasks)
  order = plan.order()
  ceiling = model.sequential_peak(tasks, order) + rng.below(2) * rng.below(1 << rng.below(14))
  threads = 1 + rng.below(12)
  Audit {
    stages: List.filled(tasks.size, Stage.waiting),
    scheduler: Scheduler(plan, ceiling, threads),
    tasks,
    order,
    ceiling,
    threads,
  }
}

// Books each task in turn that fits, as far as the earliest that's ready.
fn Audit.expected_next(edit self) -> Next {
  if @stages.all(stage => stage == :finished) { return :done }
  if @running.size == @threads { return :wait(:threads) }
  id = model.ready_among(@tasks, @stages, @order).first() else return :wait(:ready_tasks)
  position = @order.find(id) else panic("it came from the order")
  while @booked_count <= position {
    needed = model.bytes_to_book(@tasks, @stages, @order[..@booked_count + 1])
    if needed > @ceiling or (@target is some(target) and needed > target.bytes) {
      return :wait(:memory)
    }

    @booked_count += 1
  }

  :start(id)
}

fn Audit.ask(edit self) -> Next {
  next = @scheduler.next()
  expect next == @expected_next()
  if next is :wait(_) { expect not @running.is_empty() }
  if next is :start(id) {
    @stages[id] = :running
    @running.push(id)
  }

  next
}

fn Audit.finish_any(edit self, edit rng: random.Rng) {
  // Mostly the newest task finishes, so that old ones straggle.
  at = if rng.below(3) == 0 { rng.below(@running.size) } else { @running.size - 1 }
  id = @running.remove(at)
  var released = List<Int>()
  @scheduler.finish(id, child => released.push(child))
  @stages[id] = :finished
  expect released == model.children(@tasks, id)
}

// A refusal's text has both figures, and whatever it calls the need or the ceiling really is.
fn Audit.check_refusal(self, text: Str, refused: Int, least: Int) {
  expect numbers_in(text).sorted() == [refused, least]
  for (words, truth) in [("needs", @scheduler.plan.needed_bytes), ("ceiling is", @ceiling)] {
    if text.cut_text(words) is (_, some(rest)) { expect numbers_in(rest).first() == truth }
  }
}

fn numbers_in(text: Str) -> List<Int> { text.words().filter_map(word => word.to_int()) }

// Tries a ceiling that's at or near the least that's allowed.
fn Audit.change_ceiling(edit self, edit rng: random.Rng) {
  booked_bytes = model.bytes_to_book(@tasks, @stages, @order[..@booked_count])
  needed_bytes = max(@scheduler.plan.needed_bytes, booked_bytes)
  ceiling = samples.ceiling_near(edit rng, needed_bytes)
  before = copy @scheduler.report
  if ceiling < needed_bytes {
    expect @scheduler.set_ceiling(ceiling) fails CeilingTooLow { ceiling, needed_bytes }
    @check_refusal("{CeilingTooLow { ceiling, needed_bytes }}", ceiling, needed_bytes)
  } else {
    @scheduler.set_ceiling(ceiling)
    @ceiling = ceiling
    @target = none
  }

  after = @scheduler.report
  expect after == Report { ..before, ceiling: @ceiling, lowered_from: after.lowered_from }
  expect after.highest_ceiling() == max(before.highest_ceiling(), @ceiling)
  expect @scheduler.ceiling() == @ceiling and @scheduler.booked_bytes() == booked_bytes
}

// Tries a target that's near the order's need, the booked bytes or somewhere between.
fn Audit.change_target(edit self, edit rng: random.Rng) {
  needed_bytes = @scheduler.plan.needed_bytes
  excess = max(@scheduler.booked_bytes() - needed_bytes, 0)
  target = samples.ceiling_near(edit rng, needed_bytes + excess * rng.below(3) / 2)
  before = copy @scheduler.report
  if target < needed_bytes {
    expect @scheduler.set_target(target) fails TargetTooLow { target, needed_bytes }
    @check_refusal("{TargetTooLow { target, needed_bytes }}", target, needed_bytes)
  } else {
    @scheduler.set_target(target)
    @target = ExpectedTarget { bytes: target, booked: @order[..@booked_count] }
  }

  expect @scheduler.report == before and @scheduler.ceiling() == @ceiling
}

// Takes random steps until the work is done. Of every 40, about `ceiling_changes` try a new ceiling
// and `target_changes` a new target.
fn Audit.run_to_end(
  edit self,
  edit rng: random.Rng,
  ceiling_changes: Int = 0,
  target_changes: Int = 0,
) {
  loop {
    roll = rng.below(40)
    if roll < ceiling_changes {
      @change_ceiling(edit rng)
    } else if roll < ceiling_changes + target_changes {
      @change_target(edit rng)
    } else if not @running.is_empty() and rng.below(4) == 0 {
      @finish_any(edit rng)
    } else if @ask() == :done {
      break
    }

    @check_bytes()
  }

  expect @scheduler.report.peak_used_bytes == @peak_used
  expect @scheduler.report.peak_booked_bytes == @peak_booked
  expect @scheduler.booked_bytes() == @tasks[@order[@order.size - 1]].output
}

fn Audit.check_bytes(edit self) {
  in_use = model.bytes_in_use(@tasks, @stages)
  expect in_use <= @scheduler.booked_bytes() <= @ceiling
  @peak_used = max(@peak_used, in_use)
  @peak_booked = max(@peak_booked, @scheduler.booked_bytes())
  if @target is some(target) and target.booked.all(id => @stages[id] == :finished) {
    var cut = copy @scheduler
    expect cut.set_ceiling(target.bytes) succeeds
  }
}

test "in any order of events, a tree finishes within its bookings and its ceiling" (seed: u32) {
  var rng = random.new(seed)
  for _ in 0..5 {
    var audit = Audit(edit rng)
    audit.run_to_end(edit rng)
  }
}

test "however the ceiling changes, a tree finishes in order under the one in force" (seed: u32) {
  var rng = random.new(seed)
  for _ in 0..5 {
    var audit = Audit(edit rng)
    audit.run_to_end(edit rng, ceiling_changes: 10)
  }
}

test "a target's ceiling is accepted once the tasks that were booked have finished" (seed: u32) {
  var rng = random.new(seed)
  for _ in 0..5 {
    var audit = Audit(edit rng)
    audit.ceiling *= 4
    audit.scheduler.set_ceiling(audit.ceiling)
    audit.run_to_end(edit rng, ceiling_changes: 1, target_changes: 4)
  }
}

test "catching up with a stretch of tasks is the same as running them one at a time" (seed: u32) {
  var rng = random.new(seed)
  plan = Plan(samples.random_tree(edit rng, 60))
  order = plan.order()
  var scheduler = Scheduler(plan, plan.needed_bytes * (1 + rng.below(3)), 4)
  var expected = copy scheduler, running = List<Int>()
  loop {
    if scheduler.resting_position() is some(start) {
      end = start + rng.below(min(order.size - start, 12))
      scheduler.catch_up(u32(end))
      for position in start..=end {
        expect expected.next() == :start(order[position])
        if position < end {
          expected.finish(order[position], _ => {})
        }
      }

      running.push(order[end])
    }

    for _ in 0..rng.below(3) {
      next = scheduler.next()
      expect next == expected.next()
      if next is :start(id) { running.push(id) }
    }

    expect scheduler.report == expected.report
      and scheduler.booked_bytes() == expected.booked_bytes()
    if scheduler.report.finished_tasks == order.size { break }
    if running.is_empty() { continue }

    id = running.swap_remove(rng.below(running.size))
    var released = List<Int>()
    scheduler.finish(id, child => released.push(child))
    expected.finish(id, _ => {})
    expect released == plan.children(id).map(child => Int(child))
  }
}
