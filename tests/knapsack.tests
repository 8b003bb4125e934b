import fallbacks { NoFit, adapt }

test "limits on children and on text are met together at the lowest cost" {
  set_time_limit(120s)
  for seed in 0..200 {
    knapsack = Knapsack(seed, 1 + seed % 31, 1 + seed % 13, seed % 101)
    (record, receiver) = (knapsack.record(), knapsack.receiver())
    if knapsack.lowest_cost() is some(lowest) {
      expect adapt(record, receiver, knapsack.substitutes()).cost() == lowest
    } else {
      expect adapt(record, receiver, knapsack.substitutes()) fails NoFit { .. }
    }
  }
}
