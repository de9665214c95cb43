import ./model { Few, Lines }

const rose = 0
const tulip = 1

fn need(stems: Size, choices: [Size]) -> Need { Need { stems, choices } }

fn Allocation.filled(self) -> List<Bool> { @outcomes.map(outcome => outcome is :filled(_)) }

test "a higher order is filled first, even if two lower ones could have been" {
  allocation = allocate([10], [[need(8, [rose])], [need(5, [rose])], [need(5, [rose])]])
  expect allocation.filled() == [true, false, false] and allocation.leftover == [2]
  expect allocation.outcomes[1] == :short([Shortage { flowers: [rose], stems: 3 }])
}

test "an order that can't be finished holds nothing back" {
  allocation = allocate([10, 0], [[need(10, [rose]), need(1, [tulip])], [need(10, [rose])]])
  expect allocation.filled() == [false, true] and allocation.leftover == [0, 0]
}

test "a flower that wasn't allowed is left over, however much it would help" {
  allocation = allocate([4, 99], [[need(5, [rose])]])
  expect allocation.filled() == [false] and allocation.leftover == [4, 99]
}

test "a higher order takes its substitute so that a lower one can be made too" {
  allocation = allocate([5, 5], [[need(5, [rose, tulip])], [need(5, [rose])]])
  expect allocation.outcomes[0] == :filled([[Pick { flower: tulip, stems: 5 }]])
  expect allocation.filled() == [true, true]
}

test "an empty day leaves everything over" {
  expect allocate([3, 0], []) == Allocation { outcomes: [], leftover: [3, 0] }
}

test "the same orders are filled as by trying every way" (cooler: [Few; 3], orders: List<Lines>) {
  stock = cooler.map(stems => Size(stems))
  arrangements = orders.map(lines => lines.needs())
  allocation = allocate(stock, arrangements)

  var accepted = List<Need>(), counted = copy allocation.leftover
  for index, needs in arrangements {
    expect allocation.filled()[index] == model.can_make(stock, accepted + needs)
    :filled(shares) = allocation.outcomes[index] else continue
    accepted.extend(needs)
    for line, wanted in needs {
      expect shares[line].sum(pick => pick.stems) == wanted.stems
      for pick in shares[line] {
        counted[pick.flower] += pick.stems
        expect wanted.choices.has(pick.flower)

        // Nobody gets a substitute while the flower that she asked for is left over.
        expect pick.flower == wanted.choices[0] or allocation.leftover[wanted.choices[0]] == 0
      }
    }
  }

  expect counted == stock
}

test "the check refuses an allocation that breaks any rule" {
  orders: List<List<Need>> = [[need(3, [rose])], [need(3, [rose])]]
  roses: Outcome = :filled([[Pick { flower: rose, stems: 3 }]])
  no_roses: Outcome = :short([Shortage { flowers: [rose], stems: 1 }])
  expect is_sound([5, 9], orders, [roses, no_roses])

  expect not is_sound([5, 9], orders, [roses, roses])
  expect not is_sound([5, 9], orders, [no_roses, roses])
  expect not is_sound([6, 9], orders, [roses, no_roses])
  expect not is_sound([5, 9], orders, [roses, :short([])])
  expect not is_sound([5, 9], orders, [roses, :filled([[Pick { flower: tulip, stems: 3 }]])])
  expect not is_sound([5, 9], orders, [roses, :filled([[Pick { flower: rose, stems: 2 }]])])
  expect not is_sound([5, 9], orders, [roses])
}

test "the check refuses a substitute that only serves a later line" {
  roses: List<Pick> = [Pick { flower: rose, stems: 3 }]
  tulips: List<Pick> = [Pick { flower: tulip, stems: 3 }]
  either = need(3, [rose, tulip])
  expect is_in_turn([3, 3], [[either], [either]], [:filled([roses]), :filled([tulips])])
  expect is_in_turn([3, 3], [[either], [need(3, [rose])]], [:filled([tulips]), :filled([roses])])

  expect not is_in_turn([3, 3], [[either], [either]], [:filled([tulips]), :filled([roses])])
  expect not is_in_turn([3, 3], [[either, either]], [:filled([tulips, roses])])
  expect not is_in_turn([4, 3], [[either], [either]], [:filled([roses]), :filled([tulips])])

  // No choice of contested flowers excuses it.
  flowers: List<Size> = each([], [rose], [tulip], [rose, tulip], [rose, rose], [rose, 9])
  expect not has_its_most([3, 3], [[either, either]], [:filled([tulips, roses])], 0, 0, flowers)
}
