// Shop bouquets are arrangements that have no most.
import ./allocation { Allocation, allocate }
import ./builders { need }
import ./model { Few, Lines }
import ./needs { Arrangement, Need }

fn make(spare: [Size], kinds: [List<Need>]) -> Allocation {
  allocate(spare, kinds.map(needs => Arrangement { needs, most: none }))
}

test "the first kind has first pick, and the next uses what it leaves" {
  made = make([11, 7], [[need(3, [0]), need(1, [1])], [need(2, [1, 0])]])
  expect made.counts() == [3, 3] and made.leftover == [0, 0]
}

test "a bouquet that lacks one flower takes none of the others" {
  made = make([9, 0], [[need(3, [0]), need(1, [1])], [need(4, [0])]])
  expect made.counts() == [0, 2] and made.leftover == [1, 0]
}

test "every bouquet can be made, and one more can't" (cooler: [Few; 3], kinds: List<Lines>) {
  spare = cooler.map(stems => Size(stems))
  made = make(spare, kinds.map(lines => lines.needs()))

  var needs = List<Need>()
  for index, lines in kinds {
    for _ in 0..made.counts()[index] { needs.extend(lines.needs()) }
    expect model.can_make(spare, needs) and not model.can_make(spare, needs + lines.needs())
  }

  expect needs.sum(each_need => each_need.stems) + made.leftover.sum() == spare.sum()
}

test "a flower that a saved line names twice only has its stems once" {
  made = make([7, 1], [[need(2, [0, 1, 0])]])
  expect made.counts() == [4] and made.leftover == [0, 0]
}
