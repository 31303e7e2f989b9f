import sim
import tasks

// Stands for a task's work in a simulation. It's mostly brief, and now and then outlasts a nap.
pub fn pause() {
  _ = tasks.sleep(sim.one_of([0s, 1ms, 1ms, 1ms, 2ms, 5ms, 50ms]))
}
