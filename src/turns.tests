import ./builders { need, pick }

const rose = 0
const tulip = 1
const lily = 2
const iris = 3

test "spare stems of a first choice are taken, and the substitutes go back" {
  expect take_turns([4, 9, 9], [need(5, [rose, tulip, lily])], [[pick(tulip, 2), pick(lily, 3)]])
    == [[pick(rose, 4), pick(lily, 1)]]
}

test "an earlier need changes its substitute to make room, but keeps its first choice" {
  needs = [need(5, [rose, tulip, lily]), need(5, [tulip, iris]), need(2, [rose, iris])]
  start: List<List<Pick>> = [[pick(rose, 2), pick(tulip, 3)], [pick(iris, 5)], [pick(iris, 2)]]
  expect take_turns([2, 3, 9, 9], needs, start)
    == [[pick(rose, 2), pick(lily, 3)], [pick(tulip, 3), pick(iris, 2)], [pick(iris, 2)]]
}

test "one need outweighs any number of later ones" {
  // Each asks for the flower that's the substitute of the one before.
  later = List.filled_by(200, flower => need(1, [flower, flower + 1]))
  start: List<List<Pick>> = later.map(each_need => [pick(each_need.asked_for(), 1)])
  shares =
    take_turns(List.filled(202, Size(1)), [need(1, [0, 201])] + later, [[pick(201, 1)]] + start)
  for flower in 0..=200 { expect shares[flower] == [pick(flower, 1)] }
}

test "a flower that a saved line names twice is only counted once" {
  needs = [need(4, [rose, tulip, rose, tulip])]
  expect take_turns([3, 9], needs, [[pick(tulip, 2), pick(rose, 1), pick(tulip, 1)]])
    == [[pick(rose, 3), pick(tulip, 1)]]
}
