// Ends runs early: by a task or a load that fails, is canceled or panics, or by stopping a thread.
import cores
import random
import sim
import system { FakeLog }
import tasks
import ../../pace
import ../../treetasks { NoOutcome, Plan, Run, Task, work }
import ../pause { pause }
import ../samples { left_of_seven }
import ./helpers { Jobs, Setup, outline, paced_run, run, slow_after_100, star, test_pace }

data Diverged { id: Int }

fn fail_at(id: Int, bad_id: Int) -> Text {
  if id == bad_id { fail Diverged { id } }
  if id != 1 { panic("only the first task comes before the failure") }
  "{id}"
}

data Unreadable { id: Int }

fn fail_to_load(id: Int) -> Text { fail Unreadable { id } }

fn hit_a_bug() -> Text { panic("the task has a bug") }

// The ways that a task can end without a table.
type Mishap = failure | cancel | panic | isolated_panic

fn Mishap.happen(self, id: Int, quit: tasks.Notify) -> Text {
  match self {
    :failure => fail Diverged { id }
    :panic => hit_a_bug()
    :isolated_panic => tasks.isolated(hit_a_bug)
    :cancel => {
      quit.wake_all()
      expect tasks.sleep(1h) == :canceled
      "part of a table"
    }
  }
}

// Works on a run, in a thread that survives whatever happens to its own tasks.
fn work_until_mishap(mishap: Mishap, victim: Int, before_each: concurrent fn(Int)) {
  quit = tasks.Notify.new()
  tasks.isolated(
    () => tasks.cancel_on_wake(
      quit,
      () => work(
        Jobs,
        (id, inputs) => {
          before_each(id)
          if id == victim { mishap.happen(id, quit) } else { outline(id, inputs) }
        },
        load: id => {
          before_each(id)
          if id == victim { mishap.happen(id, quit) } else { "stored {id}" }
        },
      ),
    )
  ) catch _ {}
}

locked port Starts = StartLog { arrive, add, so_far }

// `after_stop` has the thread of each task that starts once one thread has been stopped.
data StartLog { arrived: Set<Int> = Set(), before_stop: Int = 0, after_stop: List<Int> = [] }

fn StartLog.arrive(edit self, thread: Int) -> MonotonicTime? {
  @arrived.add(thread)
  none
}

fn StartLog.add(edit self, thread: Int, is_after_stop: Bool) {
  if is_after_stop { @after_stop.push(thread) } else { @before_stop += 1 }
}

fn StartLog.so_far(self) -> StartLog { self }

fn start_and_sleep(thread: Int, time: Duration) -> Text {
  Starts.add(thread, is_after_stop: sim.panic_count() > 0)
  _ = tasks.sleep(time)
  ""
}

// Works on a run until its time is up, and is then stopped wherever it has got to, as by a limit.
// No run could know of a thread that never reached it, so the stop waits for its first look at the
// clock.
fn work_for(time: Duration, thread: Int, duration_of: concurrent fn(Int) -> Duration) {
  tasks.isolated(
    () => tasks.cancel_when(
      () => work(
        Jobs,
        (id, _) => start_and_sleep(thread, duration_of(id)),
        () => Starts.arrive(thread),
      ),
      () => while tasks.sleep(time) == :woke {
        if Starts.so_far().arrived.has(thread) { panic("its time is up") }
      },
    )
  ) catch tasks.StopReport(_) {}
}

fn lose_a_thread_of_another_run() {
  with Jobs = Run<Text>.new(star(1), 2, 1) {
    expect tasks.isolated(() => work(Jobs, (_, _) => hit_a_bug())) fails tasks.StopReport(_)
  }
}

locked port Numbers = Run<Int>

fn seven_after_an_hour(_id: Int, _inputs: [Int]) -> Int {
  _ = tasks.sleep(1h)
  7
}

// A calculation fails, is canceled or panics.

test "a task's failure ends the run" {
  plan = Plan(samples.four_leaves())
  expect run(plan, 130, 4, (id, _) => fail_at(id, 2)) fails Diverged { id: 2 }
}

test "a failure that its thread catches still stops the others, and leaves no outcome" {
  with Jobs = Run<Text>.new(Plan(samples.four_leaves()), 130, 3) {
    cores.each(3, _ => work(Jobs, (id, _) => fail_at(id, 2)) catch Diverged(_) {})
    expect Jobs.take_outcome() fails NoOutcome {}
  }
}

test "a task that ends after another has failed doesn't lead to a new one" {
  with Jobs = Run<Text>.new(Plan(samples.four_leaves()), 400, 2) {
    cores.each(
      2,
      _ => work(Jobs, (id, _) => {
        _ = tasks.sleep(1s * (3 - id))
        fail_at(id, 2)
      }) catch Diverged(_) {},
    )

    expect Jobs.take_outcome() fails NoOutcome {}
  }
}

test "spare threads wait for a run that has room for one, and stop when it does" {
  bad_id = each(2, -1)
  with Jobs = Run<Text>.new(Plan(samples.four_leaves()), 400, 1) {
    cores.each(
      3,
      _ => work(Jobs, (id, inputs) => {
        _ = tasks.sleep(1s)
        if bad_id < 0 { outline(id, inputs) } else { fail_at(id, bad_id) }
      }) catch Diverged(_) {},
    )

    root = Jobs.take_outcome().table catch NoOutcome(_) { "none" }
    expect root == if bad_id < 0 { "0(1() 2() 3() 4())" } else { "none" }
  }
}

test "a run that passes its deadline fails, and doesn't return a partial table" {
  plan = Plan(samples.four_leaves())
  expect tasks.limit_waits(each(90s, 270s), () => run(plan, 130, 4, (id, _) => {
    _ = tasks.sleep(1m)
    "{id}"
  })) fails tasks.CancelReason(_)
}

test "a failure or a deadline ends a run while one thread works alone" {
  expect run(star(100), 1000, 4, (id, _) => {
    _ = tasks.sleep(1ms)
    if id > 60 or id == 0 { panic("a task started after the failure") }
    if id == 60 { fail Diverged { id } }
    "{id}"
  }, test_pace()) fails Diverged { id: 60 }

  expect tasks.limit_waits(
    2ms,
    () => run(star(1000), 2000, 4, (id, _) => {
      _ = tasks.sleep(1ms)
      "{id}"
    }, test_pace()),
  ) fails tasks.CancelReason(_)
}

test "a panic that its thread survives doesn't leave the others waiting" {
  sim.allow_panics(1)
  with Jobs = Run<Text>.new(Plan(samples.four_leaves()), 400, each(1, 3)) {
    cores.each(
      3,
      _ => tasks.isolated(() => work(Jobs, (id, inputs) => {
        _ = tasks.sleep(1s * id)
        if id == 4 { panic("the task has a bug") }
        outline(id, inputs)
      })) catch tasks.StopReport(_) {},
    )

    expect Jobs.take_outcome() fails NoOutcome {}
  }
}

test "every thread returns, and there's an outcome unless a task had a mishap" (seed: u32) {
  var rng = random.new(seed)
  setup = Setup(edit rng, 30)
  workers = 1 + rng.below(4)
  mishap = each(Mishap.all)
  victim = if rng.below(5) == 0 { -1 } else { rng.below(setup.sizes.size) }
  sim.allow_panics(1)
  simulate(only: [], () => with Jobs = setup.begin() {
    cores.each(workers, _ => work_until_mishap(mishap, victim, _ => pause()))
    if victim >= 0 {
      expect Jobs.take_outcome() fails NoOutcome {}
    } else {
      outcome = Jobs.take_outcome()
      expect outcome.table == setup.root_outline()
      expect outcome.report.peak_running <= min(setup.threads, workers)
    }
  })
}

test "a mishap soon stops threads that have plenty of other tasks" {
  // Task 10 is in the third round of four, and ends before the others in it.
  (mishap, rounds) = each((Mishap.failure, 3), (Mishap.cancel, 3), (Mishap.panic, 4))
  sim.allow_panics(1)
  start = Clock.monotonic()
  with Jobs = Run<Text>.new(star(100), 1000, 4) {
    cores.each(4, _ => work_until_mishap(mishap, 10, id => {
      _ = tasks.sleep(if id == 10 { 30s } else { 1m })
    }))
  }

  expect Clock.monotonic() - start < 1m * rounds + 1s
}

// A load does.

test "a load's failure reaches the caller, though its type isn't the calculation's" {
  with Jobs = Run<Text>.resume(left_of_seven([1, 2], []), 30, 1) {
    expect work(Jobs, (id, _) => fail_at(id, 0), load: fail_to_load) fails Unreadable { id: 1 }
  }
}

test "a mishap in a load ends the run, and every thread returns" {
  (mishap, threads) = (each(Mishap.all), each(1, 3))
  left = left_of_seven([0, 1, 2, 3, 4, 5, 6], [4])
  victim = each(3, 2)
  sim.allow_panics(1)
  simulate(only: [], () => with Jobs = Run<Text>.resume(left, 40, threads) {
    cores.each(3, _ => work_until_mishap(mishap, victim, _ => pause()))
    expect Jobs.take_outcome() fails NoOutcome {}
  })
}

test "without loading code, a load ends the run and never reaches the calculation" {
  sim.allow_panics(1)
  with Jobs = Run<Text>.resume(left_of_seven([1], []), 60, each(1, 3)), Log = FakeLog.new() {
    cores.each(
      3,
      _ => tasks.isolated(() => work(Jobs, (id, inputs) => {
        Log.line("calculate {id}")
        outline(id, inputs)
      })) catch tasks.StopReport(_) {},
    )

    expect Jobs.take_outcome() fails NoOutcome {}
    expect Log.lines.has("calculate 5") and not Log.lines.has("calculate 1")
  }
}

// An idle thread is canceled, which doesn't end the run.

test "a thread that's canceled as it naps or waits leaves the others to share the work" {
  // A trial is due when the latecomers arrive, so the first keeps time and the second waits.
  (quitter_arrival, helper_arrival) = each((10ms, 15ms), (15ms, 10ms))
  var pace = test_pace()
  expect not pace.begin_trial(0)

  start = Clock.monotonic()
  with Jobs = paced_run(star(102), 1000, 3, pace) {
    cores.each(3, thread => {
      _ = tasks.sleep([0s, quitter_arrival, helper_arrival][thread])
      if thread != 1 { return work(Jobs, slow_after_100) }

      // Its unit of work then ends, as a real core's does, but it mustn't count as lost.
      expect tasks.isolated(
        () => tasks.limit_waits(25ms, () => work(Jobs, slow_after_100))
      ) fails tasks.CancelReason(_)
    })

    expect Jobs.take_outcome().report.finished_tasks == 103
  }

  expect Clock.monotonic() - start < 1m + 150ms
}

test "a thread that leaves after it was woken passes the wake on" {
  leaves = [100, 10, 10].map(scratch => Task { parent: 0, output: 0, scratch: Size(scratch) })
  (worker, waiter, leaver) = (tasks.Notify.new(), tasks.Notify.new(), tasks.Notify.new())
  with Jobs = Run<Text>.new(Plan([Task { output: 0 }] + leaves), 100, 3) {
    for key in [worker, waiter, leaver] { _ = Jobs.join(key) }
    expect Jobs.assign_or_wait(worker, none) is some(:job(1, _))
    for key in [waiter, leaver] { expect Jobs.assign_or_wait(key, none) is none }

    waiter.watch(waiters_watch => leaver.watch(leavers_watch => {
      expect Jobs.finish(1, "", none) is :job(2, _)
      expect leavers_watch.was_woken() and not waiters_watch.was_woken()
      Jobs.leave(leaver, none)
      expect waiters_watch.was_woken()
    }))
  }
}

// A thread is stopped, as by a limit, and can't tell the others.

test "whatever a thread is doing when it's stopped, no other starts two more tasks" (seed: u32) {
  var rng = random.new(seed)
  setup = Setup(edit rng, 80)
  workers = 2 + rng.below(3)
  durations = setup.sizes.map(_ => if rng.below(20) == 0 { 50ms } else { 2ms })
  (victim, time) = (rng.below(workers), 1ms * (1 + rng.below(2 * setup.sizes.size)))
  sim.allow_panics(1)
  simulate(only: [], () => with Jobs = setup.begin(), Starts = StartLog {} {
    cores.each(workers, thread => {
      work_for(if thread == victim { time } else { forever }, thread, id => durations[id])
    })

    StartLog { before_stop, after_stop, .. } = Starts.so_far()
    expect Set.of(after_stop).size == after_stop.size and not after_stop.has(victim)

    has_outcome = (Jobs.take_outcome().table == "") catch NoOutcome(_) { false }
    if sim.panic_count() == 0 { expect has_outcome }
    if setup.sizes.size - before_stop > 1 { expect not has_outcome }
  })
}

test "a run of one thread ends if a spare one comes late, and is stopped at once" {
  arrival = each(480..500)
  sim.allow_panics(1)
  with Jobs = Run<Text>.new(star(500), 1000, 1), Starts = StartLog {} {
    cores.each(2, thread => {
      if thread == 1 { _ = tasks.sleep(1h * arrival + 30m) }
      work_for([forever, 1s][thread], thread, _ => 1h)
    })

    StartLog { before_stop, after_stop, .. } = Starts.so_far()
    expect before_stop == arrival + 1 and after_stop.size <= before_stop / 100
    expect Jobs.take_outcome() fails NoOutcome {}
  }
}

test "a thread that's stopped as it waits for the root doesn't cost the outcome" {
  sim.allow_panics(1)
  with Numbers = Run<Int>.new(Plan([Task { output: 8 }]), 8, 2) {
    cores.each(2, thread => {
      if thread == 0 { return work(Numbers, seven_after_an_hour) }
      _ = tasks.sleep(1m)
      expect tasks.isolated(() => {
        tasks.cancel_when(
          () => work(Numbers, seven_after_an_hour),
          () => {
            if tasks.sleep(1m) == :woke { panic("its time is up") }
          },
        )
      }) fails tasks.StopReport(_)
    })

    expect Numbers.take_outcome().table == 7
    expect Numbers.take_outcome() fails NoOutcome {}
    expect "{NoOutcome {}}" == "the run hasn't finished, or its outcome was already taken"
  }
}

test "a thread that another run loses doesn't end this one" {
  sim.allow_panics(1)
  outcome = run(star(100), 1000, each(1, 3), (id, inputs) => {
    _ = tasks.sleep(1ms)
    if id == 50 { lose_a_thread_of_another_run() }
    "{inputs.size}"
  }, test_pace())

  expect outcome.table == "100" and outcome.report.finished_tasks == 101
}

test "a thread that leaves just as another is lost ends the run for the rest" {
  (lost, leaver, waiter) = (tasks.Notify.new(), tasks.Notify.new(), tasks.Notify.new())
  with Jobs = Run<Text>.new(Plan(samples.four_leaves()), 130, 1) {
    for key in [leaver, waiter] { _ = Jobs.join(key) }
    tasks.isolated(() => {
      _ = Jobs.join(lost)
      expect Jobs.assign_or_wait(lost, none) is not none
        and Jobs.assign_or_wait(waiter, none) is none
    })

    waiter.watch(watch => {
      Jobs.leave(leaver, none)
      expect watch.was_woken()
    })
  }
}
