fn with_parents(parents: [Int?]) -> List<Task> { parents.map(parent => Task { parent, output: 1 }) }

test "children are found wherever they are in the list" {
  (tree, _) = check(with_parents([3, 2, none, 2, 3]))
  expect tree.breadth_first() == [2, 1, 3, 0, 4]
  expect tree.children(2) == [1, 3] and tree.children(3) == [0, 4] and tree.children(4).is_empty()
}

test "a list that isn't one tree is refused, with the task that's at fault" {
  expect check([]) fails :no_root
  expect check(with_parents([1, 0])) fails :no_root
  expect check(with_parents([none, 0, none])) fails :second_root(2)
  expect check(with_parents([none, each(-1, 2, Int.max_value())])) fails :unknown_parent(1)
  expect check(with_parents([none, 1])) fails :cycle(1)
  expect check(with_parents([none, 0, 3, 4, 3])) fails :cycle(2)
}

fn leads_to_a_root(parents: [Int?], start: Int) -> Bool {
  var id = start
  for _ in parents {
    if not 0 <= id < parents.size { return false }
    id = parents[id] else return true
  }

  false
}

test "four tasks are accepted exactly when they all lead to one root" {
  choices: List<Int?> = [none, 0, 1, 2, 3, 4]
  for number in 0..6 * 6 * 6 * 6 {
    parents = [1, 6, 36, 216].map(place => choices[number / place % 6])
    is_tree = parents.count(parent => parent is none) == 1
      and [0, 1, 2, 3].all(id => leads_to_a_root(parents, id))
    (tree, top_down) = check(with_parents(parents)) catch _ {
      expect not is_tree
      continue
    }

    ids = List.filled_by(4, rank => top_down.at(rank, 4))
    expect is_tree and ids.sorted() == [0, 1, 2, 3] and ids[0] == tree.root
    for rank in 1..4 { expect ids[..rank].has(try parents[ids[rank]]) }
  }
}
