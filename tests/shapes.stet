// Makes trees of a million tasks for the scripts.
import random
import treetasks { Task }

pub const task_count = 1_000_000

// A caterpillar is a path with a leaf on each task, and a broom is a path that ends in a star.
pub type Shape = balanced | path | star | caterpillar | broom | bushy | stringy

fn parent_in(shape: Shape, id: Int, edit rng: random.Rng) -> Int {
  match shape {
    :balanced => (id - 1) / 2
    :path => id - 1
    :star => 0
    :caterpillar => (id - 1) / 2 * 2
    :broom => min(id - 1, task_count / 2)
    :bushy => rng.below(id)
    :stringy => id - 1 - rng.below(min(id, 50))
  }
}

pub fn tree_of(shape: Shape, edit rng: random.Rng) -> List<Task> {
  List.filled_by(task_count, id => Task {
    parent: if id == 0 { none } else { parent_in(shape, id, edit rng) },
    output: 1 + rng.below(1 << 20),
    scratch: rng.below(1 << 22),
  })
}
