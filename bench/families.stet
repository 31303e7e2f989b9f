// Makes up family trees, in which each ancestor has two children.
import random
import treetasks { Task }

// A bushy tree joins random pairs of branches. A ladder always extends its newest branch.
pub type Shape = bushy | ladder

// The species come first in the list, and each ancestor comes after its children.
pub fn family_tree(shape: Shape, species: Size, edit rng: random.Rng) -> List<Task> {
  var tasks = List.filled_by(2 * species - 1, _ => Task {
    output: 1000 + rng.below(100_000),
    scratch: rng.below(200_000),
  })

  var unjoined = List.filled_by(species, id => u32(id))
  for ancestor in species..tasks.size {
    first = if shape == :ladder { unjoined.size - 1 } else { rng.below(unjoined.size) }
    tasks[unjoined.swap_remove(first)].parent = ancestor
    tasks[unjoined.swap_remove(rng.below(unjoined.size))].parent = ancestor
    unjoined.push(u32(ancestor))
  }

  tasks
}
