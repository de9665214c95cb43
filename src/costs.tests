import ./needs { Arrangement, Need }

fn order(stems: Size, flower: Size) -> Arrangement {
  Arrangement { needs: [Need { stems, choices: [flower] }] }
}

test "an arrangement pays for its stems, and the leftovers for the rest" {
  both = Arrangement { needs: order(4, 0).needs + order(5, 1).needs }
  shared_out = allocation.allocate([10, 5], [both, order(99, 0), order(1, 0)])
  expect charge(shared_out, [20, 7]) == Costs { arrangements: [15, 0, 2], leftover: 10 }
}

test "an odd cent goes to an arrangement that has stems" {
  shared_out = allocation.allocate([3], [order(9, 0), order(1, 0), order(1, 0), order(1, 0)])
  expect charge(shared_out, [1]) == Costs { arrangements: [0, 0.34, 0.33, 0.33], leftover: 0 }
}

test "a flower with no stems costs nothing" {
  expect charge(allocation.allocate([0], []), [0]) == Costs { arrangements: [], leftover: 0 }
}

test "what was spent on a flower that has no stems left is charged to no arrangement" {
  shared_out = allocation.allocate([0, 5], [order(1, 0), order(4, 1)])
  expect charge(shared_out, [20, 5]) == Costs { arrangements: [0, 4], leftover: 21 }
}
