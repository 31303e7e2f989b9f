// Changes a run's ceiling or its target while its work is under way.
import cores
import random
import tasks
import ../../treetasks { CeilingTooLow, Outcome, Plan, Replanner, Run, TargetTooLow, work }
import ../pause { pause }
import ../rescoring { counts_in }
import ../samples
import ./helpers {
  Jobs, Setup, is_near, outline, paced_run, scratch_star, slow_after_100, take_an_hour, test_pace,
}
import ./watcher { Watched, Watcher, watch_task, watched_outline }

fn raise_after_5h(should_raise: Bool) {
  _ = tasks.sleep(5h)
  if should_raise { expect Jobs.set_ceiling(400) succeeds }
}

// Tries a ceiling, and holds the watcher to the one that's then in force, which it returns.
fn try_ceiling(ceiling: Int, before: Int) -> Int {
  Watcher.hold_to(max(before, ceiling))
  Jobs.set_ceiling(ceiling) catch refusal {
    expect ceiling < refusal.needed_bytes <= before
    return before
  }

  Watcher.hold_to(ceiling)
  ceiling
}

fn give_back_after(delay: Duration, target: Int, plan: Plan) {
  _ = tasks.sleep(delay)
  order = plan.order()
  stages = Watcher.all_stages()

  // The bookings go no further than the first leaf that hasn't started.
  next_leaf = order.find_where(id => stages[id] == :waiting and plan.children(id).is_empty())
  booked = order.first_items(1 + (next_leaf else order.size))
  expect Jobs.set_target(target) succeeds
  while booked.any(id => Watcher.all_stages()[id] != :finished) { _ = tasks.sleep(1h) }
  expect Jobs.set_ceiling(target) succeeds
  Watcher.hold_to(target)
}

test "a raise wakes the idle threads, whether it's from a calculation or another thread" {
  is_from_inside = each(true, false)
  simulate(only: [], () => with Jobs = Run<Text>.new(Plan(samples.four_leaves()), 130, 4) {
    cores.each(5, thread => {
      if thread == 4 { return raise_after_5h(not is_from_inside) }
      work(Jobs, (id, inputs) => {
        raise_after_5h(is_from_inside and id == 1)
        _ = tasks.sleep(5h)
        outline(id, inputs)
      }, Clock.monotonic)
    })

    Outcome { table, report } = Jobs.take_outcome()
    expect table == "0(1() 2() 3() 4())" and report.peak_running == 4 and report.ceiling == 400
    expect is_near(report.mean_busy(), 2.0) and is_near(report.mean_starved(), 0.6)
  })
}

test "a raise isn't lost if it comes while one thread works alone" {
  plan = scratch_star(104)
  start = Clock.monotonic()
  with Jobs = paced_run(plan, 10, 4, test_pace()) {
    cores.each(4, _ => work(Jobs, (id, inputs) => {
      if id == 101 { Jobs.set_ceiling(40) }
      slow_after_100(id, inputs)
    }))

    expect Jobs.take_outcome().report.peak_running == 4
  }

  expect Clock.monotonic() - start < 1m + 150ms
}

test "a run refuses a ceiling below its booked bytes, and goes on" {
  with Jobs = Run<Text>.new(Plan(samples.four_leaves()), 400, 4) {
    cores.each(5, thread => {
      if thread < 4 { return work(Jobs, take_an_hour) }
      _ = tasks.sleep(30m)
      expect Jobs.set_ceiling(130) fails CeilingTooLow { ceiling: 130, needed_bytes: 400 }
      _ = tasks.sleep(1h)
      expect Jobs.set_ceiling(130) succeeds
    })

    report = Jobs.take_outcome().report
    expect report.ceiling == 130 and report.highest_ceiling() == 400 and report.finished_tasks == 5
  }
}

test "a resumed run can be lowered to what the work that's left needs" {
  left = Replanner(Plan(samples.four_leaves())).work_left([1, 2, 3], [])
  with Jobs = Run<Text>.resume(left, 400, 4) {
    expect Jobs.set_ceiling(99) fails CeilingTooLow { ceiling: 99, needed_bytes: 100 }
    Jobs.set_ceiling(100)
    cores.each(4, _ => work(Jobs, outline, load: id => "stored {id}"))
    Outcome { table, report } = Jobs.take_outcome()
    expect table == "0(stored 1 stored 2 stored 3 4())" and counts_in(report) == [2, 3, 0]
    expect report.peak_booked_bytes == 100
  }
}

test "as another thread changes the ceiling, a run stays under the one in force" (seed: u32) {
  var rng = random.new(seed)
  setup = Setup(edit rng, 40)
  ceilings = setup.sizes.map(_ => samples.ceiling_near(edit rng, setup.plan.needed_bytes))
  simulate(only: [], () => with Jobs = setup.begin(), Watcher = Watched(setup.sizes) {
    cores.each(setup.threads + 1, thread => {
      if thread < setup.threads { return work(Jobs, watched_outline) }
      var in_force = setup.ceiling
      for ceiling in ceilings {
        in_force = try_ceiling(ceiling, in_force)
        pause()
      }
    })

    expect Jobs.take_outcome().table == setup.root_outline()
  })
}

test "a run's target holds threads back, until a higher one or any ceiling wakes them" {
  is_by_ceiling = each(true, false)
  simulate(only: [], () => with Jobs = Run<Text>.new(Plan(samples.four_leaves()), 400, 4) {
    Jobs.set_target(130)
    expect Jobs.set_target(129) fails TargetTooLow { target: 129, needed_bytes: 130 }
    cores.each(5, thread => {
      if thread < 4 { return work(Jobs, take_an_hour, Clock.monotonic) }
      _ = tasks.sleep(30m)
      if is_by_ceiling { Jobs.set_ceiling(400) } else { Jobs.set_target(1000) }
    })

    report = Jobs.take_outcome().report
    expect report.ceiling == 400 and report.highest_ceiling() == 400
    expect is_near(report.mean_busy(), 2.0) and is_near(report.mean_starved(), 0.6)
  })
}

test "a resumed run's target can be as low as what the work that's left needs" {
  left = Replanner(Plan(samples.four_leaves())).work_left([1, 2, 3], [])
  with Jobs = Run<Text>.resume(left, 400, 4) {
    expect Jobs.set_target(99) fails TargetTooLow { target: 99, needed_bytes: 100 }
    Jobs.set_target(100)
    cores.each(4, _ => work(Jobs, take_an_hour, load: id => "stored {id}"))
    expect Jobs.take_outcome().report.peak_booked_bytes == 100
  }
}

test "however its threads interleave, a run with a target soon accepts the cut" (seed: u32) {
  var rng = random.new(seed)
  drawn = Setup(edit rng, 40)
  target = drawn.plan.needed_bytes + rng.below(2) * drawn.plan.needed_bytes / 4
  setup = Setup { ..drawn, ceiling: 4 * target, threads: 1 + rng.below(6) }

  // Tasks start and finish on the hour, so nothing is under way at half past.
  durations = setup.sizes.map(_ => 1ms + 1h * rng.below(3))
  delay = 30m + 1h * rng.below(4)
  simulate(only: [], () => with Jobs = setup.begin(), Watcher = Watched(setup.sizes) {
    cores.each(setup.threads + 1, thread => {
      if thread == setup.threads { return give_back_after(delay, target, setup.plan) }
      work(Jobs, (id, inputs) => {
        watch_task(id, () => { _ = tasks.sleep(durations[id]) })
        outline(id, inputs)
      })
    })

    expect Jobs.take_outcome().table == setup.root_outline()
  })
}
