// Makes trees, ceilings and work that's left for the tests.
import random
import ../plan { Plan }
import ../reuse { Replanner, WorkLeft }
import ../tree { Task }

// Returns a tree of 1 to `max_count` tasks. Trees range from paths to bushes, and their sizes from
// mostly ties and zeros to widely spread. The ids are shuffled, so they say nothing of the shape.
pub fn random_tree(edit rng: random.Rng, max_count: Int) -> List<Task> {
  var ids = List.filled_by(1 + rng.below(max_count), id => id)
  rng.shuffle(edit ids)
  reach = [2, 3, 8, ids.size][rng.below(4)]
  output_bits = 2 + rng.below(9)
  scratch_bits = 1 + rng.below(12)

  var tasks = List.filled(ids.size, Task { output: 0 })
  for at, id in ids {
    tasks[id] = Task {
      parent: if at == 0 { none } else { ids[at - 1 - rng.below(min(at, reach))] },
      output: rng.below(1 << rng.below(output_bits)),
      scratch: rng.below(1 << rng.below(scratch_bits)),
    }
  }

  tasks
}

// Returns a ceiling that's often within a byte of `bytes`, and is more often above it than below.
pub fn ceiling_near(edit rng: random.Rng, bytes: Int) -> Int {
  bytes + [-1, 1, 1][rng.below(3)] * rng.below(1 << rng.below(14))
}

// A root with four leaves. It needs 130 bytes to run one leaf at a time, and 400 to run them all.
pub fn four_leaves() -> List<Task> { root_with_leaves(4) }

// The same with six leaves, which needs 150 bytes.
pub fn six_leaves() -> List<Task> { root_with_leaves(6) }

fn root_with_leaves(count: Size) -> List<Task> {
  [Task { output: 10 }] + List.filled(count, Task { parent: 0, output: 10, scratch: 90 })
}

// A root with two children, each of which has two leaves. It needs 110 bytes.
pub fn seven_tasks() -> List<Task> {
  scratch: [Size; 7] = [0, 0, 0, 100, 0, 50, 0]
  List.filled_by(7, id => Task {
    parent: if id == 0 { none } else { (id - 1) / 2 },
    output: 10,
    scratch: scratch[id],
  })
}

// The work that's left of those seven.
pub fn left_of_seven(stored: [Int], changed: [Int]) -> WorkLeft {
  Replanner(Plan(seven_tasks())).work_left(stored, changed)
}

// A root with three leaves, of which the first two have 100 bytes of scratch. Nothing else takes
// any, so it needs 100.
pub fn scratch_only() -> List<Task> {
  leaves = [100, 100, 0].map(scratch => Task { parent: 0, output: 0, scratch: Size(scratch) })
  [Task { output: 0 }] + leaves
}
