// Tables that log when they're made and when they're really dropped, and a check of that log.
import ../tree { Task }
import ./model { Stage }
import ./pause { pause }

pub unique type Table { pub readonly id: Int } cleanup Log.line("free {id}")

pub fn compute(id: Int, _inputs: [Table]) -> Table {
  Log.line("start {id}")
  pause()
  Log.line("finish {id}")
  Table { id }
}

// Replays a log, and returns the ids of the tables that are left. A table's bytes count toward the
// ceiling until it's dropped, whatever the scheduler believes.
pub fn live_tables(log: [Text], sizes: [Task], ceiling: Int) -> List<Int> {
  var stages = List.filled(sizes.size, Stage.waiting), live = Set<Int>(), bytes = 0
  for line in log {
    (event, number) = line.cut(' ')
    id = number?.to_int() else panic("each line names a task")
    Task { parent, output, scratch } = sizes[id]
    match event {
      "start" => {
        expect replace(edit stages[id], :running) == :waiting
        expect model.children(sizes, id)
          .all(child => stages[child] == :finished and live.has(child))
        live.add(id)
        bytes += output + scratch
        expect bytes <= ceiling
      }
      "finish" => {
        stages[id] = :finished
        bytes -= scratch
      }
      else => {
        expect event == "free" and live.swap_remove(id)
        if parent is some(reader) { expect stages[reader] == :finished }
        bytes -= output
      }
    }
  }

  live.keys()
}
