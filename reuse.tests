import random
import ./tests/rescoring { Rescoring }
import ./tests/samples { left_of_seven }

const all_seven = [0, 1, 2, 3, 4, 5, 6]

fn WorkLeft.loads(self) -> List<Int> { @order().filter(id => @is_load(id)) }

test "a stored table is loaded unless an ancestor's is, and the order is planned again" {
  left = left_of_seven([3, 1, 3], [])
  expect left.stale == [] and left.needed_bytes == 60
  expect left.order() == [5, 6, 2, 1, 0] and left.loads() == [1]
  expect not left.is_load(each(3, 7, -1))
}

test "a change makes its own table and its ancestors' stale" {
  leaf = left_of_seven(all_seven, [4])
  expect leaf.stale == [0, 1, 4] and leaf.needed_bytes == 30
  expect leaf.order() == [3, 4, 1, 2, 0] and leaf.loads() == [3, 2]

  root = left_of_seven(all_seven, [0])
  expect root.stale == [0] and root.needed_bytes == 30
  expect root.order() == [1, 2, 0] and root.loads() == [1, 2]
}

test "if the root's table is good, loading it is all that's left" {
  left = left_of_seven(all_seven, [])
  expect left.stale == [] and left.needed_bytes == 10
  expect left.order() == [0] and left.loads() == [0]
}

test "if every stored table is stale, the whole tree is left" {
  left = left_of_seven([1], [3])
  expect left.stale == [1] and left.needed_bytes == 110
  expect left.order() == [3, 4, 1, 5, 6, 2, 0] and left.loads() == []
}

test "an id that isn't in the tree is refused and named, wherever it's listed" {
  id = each(7, -1, 1 << 32, Int.min_value())
  expect left_of_seven([1, id], [3]) fails UnknownTask { id }
  expect left_of_seven([], [3, id]) fails UnknownTask { id }
  expect left_of_seven([9, 8], [10]) fails UnknownTask { id: 8 }
  expect "{UnknownTask { id: 7 }}" == "task 7 isn't in the tree"
}

test "an isolated load has room for a copy of its table, but not for the rest of its scratch" {
  plan = Plan([Task { output: 1 }] + List.filled(4, Task { parent: 0, output: 100, scratch: 170 }))
  expect Replanner(plan).work_left([1, 2, 3, 4], []).needed_bytes == 401
  expect Replanner(plan, are_loads_isolated: true).work_left([1, 2, 3, 4], []).needed_bytes == 500
}

test "the work that's left follows the rules, and never needs more memory" (seed: u32) {
  var rng = random.new(seed)
  are_loads_isolated = each(false, true)
  for _ in 0..5 {
    sample = Rescoring { ..Rescoring(edit rng, 60), are_loads_isolated }
    plan = Plan(sample.tasks)
    left = Replanner(plan, are_loads_isolated).work_left(sample.stored, sample.changed)
    expect left.stale == sample.stale() and left.order() == sample.order()
    expect left.needed_bytes == sample.needed_bytes() and left.needed_bytes <= plan.needed_bytes
    for id, fate in sample.fates { expect left.is_load(id) == (fate == :loaded) }
  }
}
