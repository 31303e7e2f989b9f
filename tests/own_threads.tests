// Drives a Scheduler from several cores, as a program that keeps its own tables would.
import cores
import random
import sim
import tasks
import treetasks { Next, Plan, Scheduler, Task }
import ./samples

locked port Farm = FarmState { next, finish, bytes_in_use, tables }

type FarmState {
  sizes: List<Task>,
  scheduler: Scheduler,
  task_finished: tasks.Notify,
  live_tables: Set<Int> = Set(),
  scratch: Int = 0,
}

fn FarmState.next(edit self) -> Next? {
  next = @scheduler.next()
  if next is :wait(_) { return none }
  if next is :start(id) {
    expect @live_tables.add(id)
    @scratch += @sizes[id].scratch
  }

  next
}

fn FarmState.finish(edit self, id: Int) {
  var released = List<Int>()
  expect @scheduler.finish(id, child => released.push(child)) succeeds
  for child in released { expect @live_tables.swap_remove(child) }
  @scratch -= @sizes[id].scratch
  @task_finished.wake_all()
}

fn FarmState.bytes_in_use(self) -> Int { @scratch + @tables().sum(id => Int(@sizes[id].output)) }

fn FarmState.tables(self) -> List<Int> { @live_tables.keys() }

test "three cores share a scheduler, and only the root's table is left" (seed: u32) {
  var rng = random.new(seed)
  sizes = samples.random_tree(edit rng, 15)
  plan = Plan(sizes)
  ceiling = plan.needed_bytes + rng.below(2) * plan.needed_bytes / 2
  simulate(only: [], () => {
    task_finished = tasks.Notify.new()
    with Farm = FarmState { sizes, scheduler: Scheduler(plan, ceiling, 3), task_finished } {
      cores.each(3, _ => {
        while task_finished.wait_for_item(() => Farm.next()) is :ok(:start(id)) {
          expect Farm.bytes_in_use() <= ceiling
          _ = tasks.sleep(1ms * Sim.below(20))
          Farm.finish(id)
        }
      })

      expect Farm.tables() == [plan.root()]
    }
  })
}
