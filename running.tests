import random

test "the table finds what a Map does, as it fills and empties" (seed: u32) {
  var rng = random.new(seed), running = Running(rng.below(2)), expected = Map<u32, u32>()
  ids = List.filled_by(1 + rng.below(200), _ => u32(rng.below(1 << 31)))
  for step in 1..1000 {
    account = u32(step * (1 + Int(seed) % 5))
    id = ids[rng.below(ids.size)]
    if expected.has(id) or rng.below(4) == 0 {
      expect running.remove(id) == expected.swap_remove(id)
    } else {
      running.add(id, account)
      expected[id] = account
    }

    expect running.count == expected.size
  }
}
