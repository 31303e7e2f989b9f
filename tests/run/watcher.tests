// Follows a run's tasks from inside its calculations, and keeps its own count of the bytes in use.
import ../../tree { Task }
import ../model { Stage }
import ../pause { pause }
import ./helpers { outline }

pub locked port Watcher = Watched { advance, peak, all_stages, hold_to }

pub type Watched {
  sizes: List<Task>,
  stages: List<Stage>,
  peak_bytes: Int = 0,
  ceiling: Int = Int.max_value(),
}

pub fn Watched.new(sizes: [Task]) -> Watched {
  Watched { sizes, stages: List.filled(sizes.size, Stage.waiting) }
}

fn Watched.advance(edit self, id: Int, from: Stage, to: Stage) {
  expect @stages[id] == from
  @stages[id] = to
  @peak_bytes = max(@peak_bytes, @in_use())
  expect @in_use() <= @ceiling
}

fn Watched.peak(self) -> Int { @peak_bytes }

fn Watched.all_stages(self) -> List<Stage> { @stages }

fn Watched.hold_to(edit self, ceiling: Int) {
  @ceiling = ceiling
  expect @in_use() <= ceiling
}

fn Watched.in_use(self) -> Int { model.bytes_in_use(@sizes, @stages) }

// Counts a task as running for as long as `spend_time` takes.
pub fn watch_task(id: Int, spend_time: fn()) {
  Watcher.advance(id, :waiting, :running)
  spend_time()
  Watcher.advance(id, :running, :finished)
}

pub fn watched_outline(id: Int, inputs: [Text]) -> Text {
  watch_task(id, pause)
  outline(id, inputs)
}
