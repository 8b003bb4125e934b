test "steps come out in order, each with its path" {
  first_child = Plan.use(5).for_child(3).then(:use(6)).for_child(0)
  plan = first_child.then(Plan.nothing.for_child(1)).then(Plan.use(7).for_child(2)).then(:use(8))
  steps = plan.steps().map(step => "{step.path} {step.substitute}")
  expect steps == ["[0, 3] 5", "[0] 6", "[2] 7", "[] 8"]
}

test "a plan for a very wide part doesn't overflow the stack" {
  var plan = Plan.nothing
  for position in 0..300_000 { plan = plan.then(Plan.use(0).for_child(position)) }
  expect plan.steps().size == 300_000
}
