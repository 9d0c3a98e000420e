import ./model { Model, Sprout, tally_of }

fn top_of(model: Model, budget: Positive) -> Top<Int> {
  count_top(
    0,
    budget,
    node => model.children(node),
    node => model.is_solution(node),
    node => model.cost(node),
  )
}

test "a tree is finished by a budget of its own size, and not by one less" (sprouts: [Sprout]) {
  model = Model(sprouts)
  top = top_of(model, model.size())
  expect top.frontier is none and top.levels.size == model.height() + 1
  if model.size() > 1 { expect top_of(model, model.size() - 1).frontier is not none }
}

test "counted depths are right, and the frontier leads to the next" (sprouts: [Sprout], pick: u8) {
  model = Model(sprouts)
  top = top_of(model, 1 + Int(pick) % model.size())
  for depth, level in top.levels { expect level == model.tally(model.nodes_at(depth)) }

  frontier = top.frontier else return
  next = frontier.unfinished + frontier.unopened.flat_map(node => model.children(node))
  expect not frontier.unfinished.is_empty()
  expect next.sorted() == model.nodes_at(top.levels.size)
}

test "a wide tree is opened no further than it takes to pass the budget" {
  var opened = 0
  top = count_top(0, 2000, depth => {
    opened += 1
    List.filled(1000, depth + 1)
  }, is_solution: _ => false, cost: _ => 2)

  expect opened == 2
  expect top.levels == [tally_of(1, 0, 2), tally_of(1000, 0, 2000)]
}
