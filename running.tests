import random

test "the table finds what a Map does, as it fills and empties" (seed: u32) {
  var rng = random.new(seed), running = Running(rng.below(2)), expected = Map<u32, u32>()
  indexes = List.filled_by(1 + rng.below(200), _ => u32(rng.below(1 << 31)))
  for step in 1..1000 {
    slot = u32(step * (1 + Int(seed) % 5))
    index = indexes[rng.below(indexes.size)]
    if expected.has(index) or rng.below(4) == 0 {
      expect running.remove(index) == expected.swap_remove(index)
    } else {
      running.add(index, slot)
      expected[index] = slot
    }

    expect running.count == expected.size
  }
}
