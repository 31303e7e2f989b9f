// Drives a scheduler with made-up times, and checks what its report says of them.
import random
import treetasks { Plan, TimedScheduler }
import ./model { Timesheet }
import ./samples

fn at(time: Duration) -> MonotonicTime { MonotonicTime.distant_past() + time }

test "after each start and finish, the report says how the threads spent their time" (seed: u32) {
  var rng = random.new(seed)
  tasks = samples.random_tree(edit rng, 60)
  plan = Plan(tasks)
  ceiling = plan.needed_bytes + rng.below(3) * plan.needed_bytes / 2
  threads = 1 + rng.below(12)
  var scheduler = TimedScheduler(plan, ceiling, threads), running = List<Int>()
  var sheet = Timesheet(tasks, plan.order(), ceiling, threads), now = at(1s * rng.below(10_000))
  loop {
    while scheduler.next(now) is :start(id) {
      running.push(id)
      sheet.advance(id, :running, now)
      expect (scheduler.report().mean_busy(), scheduler.report().mean_starved()) == sheet.means()
    }

    if running.is_empty() { break }
    now += 1us * rng.below(1 << rng.below(30))
    id = running.swap_remove(rng.below(running.size))
    scheduler.finish(id, now, _ => {})
    sheet.advance(id, :finished, now)
    expect (scheduler.report().mean_busy(), scheduler.report().mean_starved()) == sheet.means()
  }
}
