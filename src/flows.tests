import ./builders { need, pick }

const rose = 0
const tulip = 1
const lily = 2

test "a substitute only makes up what's missing" {
  expect share([9, 9], [need(5, [rose, tulip])]) == [[pick(rose, 5)]]
  expect share([3, 9], [need(5, [rose, tulip])]) == [[pick(rose, 3), pick(tulip, 2)]]
}

test "the earlier need gets the flower that both asked for" {
  needs = [need(5, [rose, tulip]), need(5, [rose, tulip])]
  expect share([5, 5], needs) == [[pick(rose, 5)], [pick(tulip, 5)]]
}

test "a need moves to its substitute to make room for one that has none" {
  needs = [need(5, [rose, tulip]), need(5, [rose])]
  expect bottlenecks([5, 5], needs) == []
  expect share([5, 5], needs) == [[pick(tulip, 5)], [pick(rose, 5)]]
}

test "a bottleneck names the flowers that would help, and unrelated ones are apart" {
  expect bottlenecks([2, 1, 0, 50], [need(5, [rose, tulip]), need(4, [lily]), need(1, [3])])
    == [Bottleneck { flowers: [rose, tulip], stems: 2 }, Bottleneck { flowers: [lily], stems: 4 }]
}

test "spare stems of a flower don't hide a bottleneck at its substitute" {
  expect bottlenecks([50, 1], [need(5, [rose, tulip]), need(4, [tulip])])
    == [Bottleneck { flowers: [tulip], stems: 3 }]
}

test "no needs are always met" { expect bottlenecks([], []) == [] and share([3], []) == [] }

test "a need may be too large for one edge" {
  stems = each(max_capacity - 1, max_capacity, max_capacity + 1, 2 * max_capacity + 1)
  stock: List<Size> = List.filled(1_000, Size(stems / 1_000))
  all = List.filled_by(1_000, flower => Size(flower))
  expect bottlenecks(stock, [need(stems, all)])
    == [Bottleneck { flowers: all, stems: stems % 1_000 }]

  on_sale: List<(Size, Size)> = [(rose, 1_000)]
  bought = stems_to_buy(stock, on_sale, [need(stems, all)]) else panic("there's enough on sale")
  expect bought[rose] == stems % 1_000 and bought.sum() == bought[rose]

  var enough = copy stock
  enough[rose] += bought[rose]
  expect bottlenecks(enough, [need(stems, all)]) == []
  expect share(enough, [need(stems, all)]) == [all.map(flower => pick(flower, enough[flower]))]
}
