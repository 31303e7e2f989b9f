import ./plan { Plan }
import ./scheduler { Scheduler }
import ./tests/samples
import ./tree { Task }

// Keeps four threads as busy as it can, and finishes tasks in the order that they started.
fn report_for(tasks: [Task], ceiling: Int) -> Report {
  var run = Scheduler(Plan(tasks), ceiling, 4), running = Deque<Int>()
  loop {
    while run.next() is :start(id) { running.push_back(id) }
    _ = run.next()  // Asking again mustn't count again.
    oldest = running.pop_front() else return run.report
    run.finish(oldest, _ => {})
  }
}

test "a tight ceiling is blamed for each thread that had a task ready" {
  report = report_for(samples.four_leaves(), 130)
  expect report.busy_samples == 5 and report.starved_samples == 3 + 2 + 1
  expect "{report}" == """
    tasks    5 finished, up to 1 at once
    ceiling  130 bytes, where one thread needs 130
    peak     130 booked, 130 in use
    threads  4, with 1.00 busy on average and 1.20 idle for lack of memory
    time     not supplied, so the averages are over tasks
    """
}

test "a ceiling that fits every thread isn't blamed, but one byte less is" {
  expect report_for(samples.four_leaves(), 399).was_limited_by_memory()
  expect "{report_for(samples.four_leaves(), 400)}" == """
    tasks    5 finished, up to 4 at once
    ceiling  400 bytes, where one thread needs 130
    peak     400 booked, 400 in use
    threads  4, with 2.20 busy on average and none ever short of memory
    time     not supplied, so the averages are over tasks
    """
}

test "memory isn't blamed for a tree that has only one task ready at a time" {
  path = [Task { output: 9 }, Task { parent: 0, output: 9 }, Task { parent: 1, output: 9 }]
  report = report_for(path, 18)
  expect report.mean_busy() == 1.0 and not report.was_limited_by_memory()
}

test "a run that hasn't begun has no busy threads" {
  expect Scheduler(Plan(samples.four_leaves()), 130, 4).report.mean_busy() == 0.0
}

test "rounding doesn't make the averages add up to more than the threads" {
  // As floats, three times this is rounded up, and this is rounded down.
  micros = (1 << 53) + 1
  starved = each(0, 1, i128(micros))
  timing = Timing {
    elapsed: 1us * micros,
    busy_micros: 3 * micros - starved,
    starved_micros: starved,
  }

  report = Report { ceiling: 0, needed_bytes: 0, threads: 3, timing }
  expect report.mean_busy() + report.mean_starved() == 3.0
  expect report.was_limited_by_memory() == (starved > 0)
}
