test "two species cost nothing where they agree, 1 from A to G, and 2 from A to T" {
  expect score(ancestor_table([species_table([0, 0, 0]), species_table([0, 2, 3])])) == 3
}

test "a run gives the table that computing the tasks in turn does" {
  tasks = family_tree(20, 5)
  var inputs = List.filled(tasks.size, List<List<Costs>>()), table = List<Costs>()
  for id, task in tasks {
    table = if id < 20 { species_table(made_up_dna(id, 5)) } else { ancestor_table(inputs[id]) }
    if task.parent is some(parent) { inputs[parent].push(table) }
  }

  plan = Plan(tasks)
  outcome = compute_root(plan, plan.needed_bytes, 5)
  expect outcome.table == table and outcome.report.timing is not none
}
