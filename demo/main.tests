test "two species cost nothing where they agree, 1 from A to G, and 2 from A to T" {
  expect score(ancestor_table([species_table([0, 0, 0]), species_table([0, 2, 3])])) == 3
}

test "a run gives the table that computing the tasks in turn does" {
  tasks = family_tree(20, 5)
  var inputs = List.filled(tasks.size, List<List<Costs>>()), table = List<Costs>()
  for id, task in tasks {
    table = if id < 20 { species_table(made_up_dna(id, 5)) } else { ancestor_table(inputs[id]) }
    if task.parent is some(parent) { inputs[parent].push(table) }
  }

  plan = Plan(tasks)
  outcome = compute_root(plan, plan.needed_bytes, 5)
  expect outcome.table == table and outcome.report.timing is not none
}

test "a rescoring gives the table that scoring the corrected tree does" {
  plan = Plan(family_tree(20, 5))
  replanner = Replanner(plan)
  whole = replanner.work_left([], [])
  with Store = Shelf { picked: Set.of(treetasks.pick(plan, 10 * 5 * costs_bytes).ids) } {
    before = rescore(whole, plan.needed_bytes, 5, [])
    after = rescore(replanner.work_left(Store.ids(), [7]), plan.needed_bytes, 5, [7])
    expect after.table != before.table and after.report.skipped_tasks > 0
    expect after.table == rescore(whole, plan.needed_bytes, 5, [7]).table
  }
}
