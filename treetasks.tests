import random
import ./tests/model
import ./tests/samples

fn outline(id: Int, inputs: [Text]) -> Text { "{id}({inputs.join(" ")})" }

fn plain_outline(tasks: [Task], id: Int) -> Text {
  outline(id, model.children(tasks, id).map(child => plain_outline(tasks, child)))
}

test "a run computes what plain recursion does" (seed: u32) {
  var rng = random.new(seed)
  tasks = samples.random_tree(edit rng, 40)
  plan = Plan(tasks)
  outcome = run(plan, plan.needed_bytes, 3, outline)
  expect outcome.table == plain_outline(tasks, try tasks.find_where(task => task.parent is none))
  expect outcome.report.finished_tasks == tasks.size
}

data Diverged { id: Int }

fn fail_at(id: Int, bad_id: Int) -> Int {
  if id == bad_id { fail Diverged { id } }
  if id != 1 { panic("only the first task comes before the failure") }
  id
}

test "a task's failure ends the run" {
  plan = Plan(samples.four_leaves())
  expect run(plan, 130, 4, (id: Int, _inputs: [Int]) => fail_at(id, 2)) fails Diverged { id: 2 }
}

test "a ceiling that's too low is refused before any task runs" {
  plan = Plan(samples.four_leaves())
  expect run(plan, 129, 4, (id: Int, _inputs: [Int]) => fail_at(id, 1)) fails CeilingTooLow {
    ceiling: 129,
    needed_bytes: 130,
  }
}

unique type Count { tasks: Int }

fn count_tasks(_id: Int, inputs: [Count]) -> Count {
  Count { tasks: 1 + inputs.sum(input => input.tasks) }
}

test "tables are never copied, so they can be of a unique type" {
  expect run(Plan(samples.four_leaves()), 130, 4, count_tasks).table.tasks == 5
}
