import ./builders { need }
import ./model { Few, Lines }

const rose = 0
const tulip = 1

fn singles(all: [List<Need>]) -> List<Arrangement> { all.map(needs => Arrangement { needs }) }

fn allocate_singles(stock: [Size], all: [List<Need>]) -> Allocation {
  allocate(stock, singles(all))
}

fn one_of(shares: [List<Pick>]) -> Outcome { Outcome { count: 1, shares } }

fn Allocation.filled(self) -> List<Bool> { @outcomes.map(outcome => outcome.count > 0) }

test "a higher order is filled first, even if two lower ones could have been" {
  allocation = allocate_singles([10], [[need(8, [rose])], [need(5, [rose])], [need(5, [rose])]])
  expect allocation.filled() == [true, false, false] and allocation.leftover == [2]
  expect allocation.outcomes[1] == Outcome { lacks: [need(3, [rose])] }
}

test "an order that can't be finished holds nothing back" {
  allocation = allocate_singles([10, 0], [[need(10, [rose]), need(1, [tulip])], [need(10, [rose])]])
  expect allocation.filled() == [false, true] and allocation.leftover == [0, 0]
}

test "a flower that wasn't allowed is left over, however much it would help" {
  allocation = allocate_singles([4, 99], [[need(5, [rose])]])
  expect allocation.filled() == [false] and allocation.leftover == [4, 99]
}

test "a higher order takes its substitute so that a lower one can be made too" {
  allocation = allocate_singles([5, 5], [[need(5, [rose, tulip])], [need(5, [rose])]])
  expect allocation.outcomes[0] == one_of([[Pick { flower: tulip, stems: 5 }]])
  expect allocation.filled() == [true, true]
}

test "an empty day leaves everything over" {
  expect allocate([3, 0], []) == Allocation { outcomes: [], leftover: [3, 0] }
}

test "the same orders are filled as by trying every way" (cooler: [Few; 3], orders: List<Lines>) {
  stock = cooler.map(stems => Size(stems))
  arrangements = orders.map(lines => lines.needs())
  allocation = allocate_singles(stock, arrangements)

  var accepted = List<Need>(), counted = copy allocation.leftover
  for index, needs in arrangements {
    expect allocation.filled()[index] == model.can_make(stock, accepted + needs)
    if not allocation.filled()[index] { continue }
    shares = allocation.outcomes[index].shares
    accepted.extend(needs)
    for line, wanted in needs {
      expect shares[line].sum(pick => pick.stems) == wanted.stems
      for pick in shares[line] {
        counted[pick.flower] += pick.stems
        expect wanted.choices.has(pick.flower)

        // Nobody gets a substitute while the flower that she asked for is left over.
        expect pick.flower == wanted.choices[0] or allocation.leftover[wanted.choices[0]] == 0
      }
    }
  }

  expect counted == stock
}

test "an order gets the most pieces that fit, or none if that's below its fewest" {
  (fewest, counts) = each((12, [0, 1]), (9, [0, 1]), (8, [8, 0]), (1, [8, 0]))
  centres = Arrangement { needs: [need(5, [rose])], fewest, most: 12 }
  allocation = allocate([44], [centres, Arrangement { needs: [need(6, [rose])] }])
  expect allocation.counts() == counts
  expect allocation.outcomes[0].lacks == [need(16, [rose])]
}

data Order { lines: Lines, fewest: model.Count, more: model.Left }

test "each order gets as many pieces as by trying every way" (
  cooler: [Few; 3],
  orders: [Order; 4],
) {
  stock = cooler.map(stems => Size(stems + 4))
  arrangements = orders.map(order => {
    Arrangement {
      needs: order.lines.needs(),
      fewest: order.fewest,
      most: order.fewest + order.more,
    }
  })

  allocation = allocate(stock, arrangements)
  var accepted = List<Need>()
  for index, order in orders {
    (needs, most) = (order.lines.needs(), order.fewest + order.more)
    var count = most
    while not model.can_make(stock, accepted + model.repeated(needs, count)) { count -= 1 }
    if count < order.fewest { count = 0 }
    expect allocation.counts()[index] == count

    // What it lacks is for all of its pieces.
    lacks = allocation.outcomes[index].lacks
    all = accepted + model.repeated(needs, most)
    expect lacks.sum(shortage => shortage.stems) == model.stems_missing(stock, all)
    accepted.extend(model.repeated(needs, count))
  }
}

test "the check refuses an allocation that breaks any rule" {
  orders = singles([[need(3, [rose])], [need(3, [rose])]])
  roses = one_of([[Pick { flower: rose, stems: 3 }]])
  no_roses = Outcome {}
  scarce: List<List<Size>> = [[rose], [rose]]
  expect is_sound([5, 9], orders, [roses, no_roses], scarce)

  expect not is_sound([5, 9], orders, [roses, roses], scarce)
  expect not is_sound([5, 9], orders, [no_roses, roses], scarce)
  expect not is_sound([6, 9], orders, [roses, no_roses], scarce)
  expect not is_sound([5, 9], orders, [roses, no_roses], [[], []])
  expect not is_sound([5, 9], orders, [roses, one_of([[Pick { flower: tulip, stems: 3 }]])], scarce)
  expect not is_sound([5, 9], orders, [roses, one_of([[Pick { flower: rose, stems: 2 }]])], scarce)
  expect not is_sound([5, 9], orders, [roses], scarce)
}

fn counted(counts: [Size]) -> List<Outcome> { counts.map(count => Outcome { count }) }

test "the check refuses a count that leaves a bouquet unmade" {
  kinds = [need(3, [0]), need(2, [0, 1])].map(line => Arrangement { needs: [line], most: none })
  expect is_the_most([7, 4], kinds, counted([2, 2]), 0, [0])
  expect is_the_most([7, 4], kinds, counted([2, 2]), 1, [0, 1])

  // No choice of flowers excuses it.
  flowers: List<Size> = each([], [0], [1], [0, 1], [0, 0], [0, 9])
  expect not is_the_most([7, 4], kinds, counted([1, 2]), 0, flowers)
  expect not is_the_most([7, 4], kinds, counted([2, 1]), 1, flowers)
}

test "the check refuses too few pieces, and too many" {
  centres = Arrangement { needs: [need(5, [rose])], fewest: 8, most: 12 }
  expect is_the_most([39], [centres], counted([0]), 0, [rose])

  (roses, count) = each((39, 7), (40, 0), (45, 8), (65, 13))
  expect not is_the_most([roses], [centres], counted([count]), 0, [rose])
}

test "the check refuses a substitute that only serves a later line" {
  roses: List<Pick> = [Pick { flower: rose, stems: 3 }]
  tulips: List<Pick> = [Pick { flower: tulip, stems: 3 }]
  either = need(3, [rose, tulip])
  expect is_in_turn([3, 3], singles([[either], [either]]), [one_of([roses]), one_of([tulips])])
  expect is_in_turn([3, 3], singles([[either], [need(3, [rose])]]), [
    one_of([tulips]),
    one_of([roses]),
  ])

  expect not is_in_turn([3, 3], singles([[either], [either]]), [one_of([tulips]), one_of([roses])])
  expect not is_in_turn([3, 3], singles([[either, either]]), [one_of([tulips, roses])])
  expect not is_in_turn([4, 3], singles([[either], [either]]), [one_of([roses]), one_of([tulips])])

  // No choice of contested flowers excuses it.
  flowers: List<Size> = each([], [rose], [tulip], [rose, tulip], [rose, rose], [rose, 9])
  expect not has_its_most(
    [3, 3],
    singles([[either, either]]),
    [one_of([tulips, roses])],
    0,
    0,
    flowers,
  )
}
