import random
import ./plan { Plan }
import ./tests/model { Stage }
import ./tests/samples
import ./tree { Task }

test "a parent is booked on what it will inherit, and keeps just that" {
  plan = Plan([Task { output: 5, scratch: 25 }, Task { parent: 0, output: 10, scratch: 90 }])
  var ledger = Ledger(plan)
  child = try ledger.book_next(100)
  expect ledger.booked_bytes == 100
  parent = try ledger.book_next(100)
  expect ledger.booked_bytes == 100
  expect ledger.finish(child) == parent and ledger.booked_bytes == 40
  expect ledger.finish(parent) is none and ledger.booked_bytes == 5
}

// Books and finishes a random tree's tasks in a random order, beside the model.
fn compare_with_model(edit rng: random.Rng) {
  tasks = samples.random_tree(edit rng, 80)
  plan = Plan(tasks)
  order = plan.order()
  ceiling = plan.needed_bytes + rng.below(1 << rng.below(14))
  eagerness = 1 + rng.below(10)
  chain_weight = u32(rng.below(1 << rng.below(7)))
  var ledger = Ledger(plan, chain_weight), slots = Map<Int, u32>()
  var stages = List.filled(tasks.size, Stage.waiting)
  while stages.has(:waiting) {
    count = Int(ledger.booked_count)
    ready = model.ready_among(tasks, stages, order[..count])
    if ready.is_empty() or (count < order.size and rng.below(11) < eagerness) {
      fits = model.bytes_to_book(tasks, stages, order[..count + 1]) <= ceiling
      slot = ledger.book_next(ceiling)
      expect (slot is not none) == fits
      if slot is some(booked_slot) { slots[order[count]] = booked_slot }
      expect fits or not ready.is_empty()
    } else {
      id = ready[rng.below(ready.size)]
      stages[id] = :finished
      _ = ledger.finish(slots.get(id) else panic("it's booked"))
    }

    expect ledger.booked_bytes == model.bytes_to_book(tasks, stages, order[..ledger.booked_count])
  }
}

test "the chains book exactly what the plain rule does" (seed: u32) {
  var rng = random.new(seed)
  for _ in 0..10 { compare_with_model(edit rng) }
}
