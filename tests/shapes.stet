// Makes huge trees for the scripts.
import random
import treetasks { Task }

pub const task_count = 1_000_000

// A caterpillar is a path with a leaf on each task, and a broom is a path that ends in a star.
pub type Shape = balanced | path | star | caterpillar | broom | bushy | stringy

fn parent_in(shape: Shape, id: Int, edit rng: random.Rng) -> Int {
  match shape {
    :balanced => balanced_parent(id)
    :path => id - 1
    :star => 0
    :caterpillar => (id - 1) / 2 * 2
    :broom => min(id - 1, task_count / 2)
    :bushy => rng.below(id)
    :stringy => id - 1 - rng.below(min(id, 50))
  }
}

pub fn tree_of(shape: Shape, edit rng: random.Rng) -> List<Task> {
  List.filled_by(task_count, id => Task {
    parent: if id == 0 { none } else { parent_in(shape, id, edit rng) },
    output: 1 + rng.below(1 << 20),
    scratch: rng.below(1 << 22),
  })
}

// The children of task n are 2n + 1 and 2n + 2. Each table is one Int, and there's no scratch.
pub fn balanced_tree(count: Size) -> List<Task> {
  List.filled_by(count, id => Task {
    parent: if id == 0 { none } else { balanced_parent(id) },
    output: 8,
  })
}

fn balanced_parent(id: Int) -> Int { (id - 1) / 2 }

// Returns the same tree, with other ids.
pub fn shuffled(tasks: [Task], edit rng: random.Rng) -> List<Task> {
  var new_ids = List.filled_by(tasks.size, id => id), renumbered = copy tasks
  rng.shuffle(edit new_ids)
  for id, task in tasks {
    renumbered[new_ids[id]] = Task { ..task, parent: task.parent.map(parent => new_ids[parent]) }
  }

  renumbered
}
