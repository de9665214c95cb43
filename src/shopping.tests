import random
import ./builders { need }
import ./model { Left, Line, Stall }
import ./money { Price }

const rose = 0
const tulip = 1

fn roses_and_tulips(rose_price: Price, tulip_price: Price) -> List<Flower> {
  [
    Flower { name: "Rose", bunch_size: 10, price: rose_price },
    Flower { name: "Tulip", bunch_size: 50, price: tulip_price },
  ]
}

test "stems are pooled across orders, less the cooler, before they're rounded" {
  var flowers = roses_and_tulips(20, 50)
  needs = [need(7, [rose]), need(7, [rose]), need(7, [rose])]
  expect lists(flowers, needs).first_choice == [3, 0]

  flowers[rose].cooler = 1
  expect lists(flowers, needs).first_choice == [2, 0]
}

test "cheap tulips stand in for roses only on the cheapest list" {
  expect lists(roses_and_tulips(20, 25), [need(40, [rose, tulip])])
    == Lists { first_choice: [4, 0], cheapest: [0, 1] }
}

test "a cheap stem in a big bunch isn't always a bargain" {
  expect lists(roses_and_tulips(20, 25), [need(3, [tulip, rose])]).cheapest == [1, 0]
}

test "when roses run low, substitutes make up the rest" {
  var flowers = roses_and_tulips(20, 90)
  flowers[rose].set_left(1)
  expect lists(flowers, [need(25, [rose, tulip])])
    == Lists { first_choice: [1, 1], cheapest: [0, 1] }

  flowers[rose].set_left(0)
  expect lists(flowers, [need(25, [rose, tulip])]).first_choice == [0, 1]
}

test "free flowers are only listed as they're needed" {
  expect lists(roses_and_tulips(0, 0), [need(11, [rose])])
    == Lists { first_choice: [2, 0], cheapest: [2, 0] }
}

test "no list is cheaper" (stalls: [Stall; 3], left: [Left; 3], lines: [Line; 5]) {
  var flowers = model.flowers(stalls)
  for index in 0..3 {
    flowers[index].set_bought(0)
    flowers[index].cooler /= 3
    flowers[index].set_left(left[index])
  }

  var needs = List<Need>()
  for line in lines {
    if model.can_make(stems_after(flowers, left.map(n => Size(n))), needs + [line.need()]) {
      needs.push(line.need())
    }
  }

  found = lists(flowers, needs)
  for list in [found.first_choice, found.cheapest] {
    expect model.can_make(stems_after(flowers, list), needs)
    for index in 0..3 { expect list[index] <= left[index] }
  }

  for a in 0..=left[0] {
    for b in 0..=left[1] {
      for c in 0..=left[2] {
        if cents(stalls, [a, b, c]) < cents(stalls, found.cheapest) {
          expect not model.can_make(stems_after(flowers, [a, b, c]), needs)
        }
      }
    }
  }
}

fn stems_after(flowers: [Flower], bunches: [Size]) -> List<Size> {
  List.filled_by(
    3,
    index => Size(flowers[index].cooler + bunches[index] * flowers[index].bunch_size),
  )
}

fn cents(stalls: [Stall], bunches: [Size]) -> Int {
  bunches[0] * stalls[0].cents + bunches[1] * stalls[1].cents + bunches[2] * stalls[2].cents
}

test "seven orders that allow substitutes get the cheapest list, and not one that's 13% dearer" {
  sizes = [25, 25, 20, 25, 25, 10, 20, 10, 10, 10, 5, 20, 10, 10, 5, 10, 10, 10]
  prices: List<Price> = [32, 34, 48, 30, 35, 7, 45, 28, 9, 19, 12, 40, 27, 16, 14, 20, 18, 14]
  flowers = List.filled_by(18, index => {
    Flower { name: "Flower {index}", bunch_size: sizes[index], price: prices[index] }
  })

  needs = [
    need(3, [9, 11]),
    need(13, [2, 7, 12]),
    need(11, [10, 8, 16]),
    need(2, [0, 8, 3]),
    need(4, [9, 14]),
    need(4, [7, 14, 8]),
    need(3, [17, 5]),
    need(4, [10, 13]),
    need(7, [0, 15]),
    need(3, [11, 6, 16]),
    need(7, [14, 0]),
    need(6, [10, 3]),
    need(2, [11, 3, 0]),
    need(7, [8, 16, 9]),
    need(3, [9, 7, 17]),
    need(6, [15, 5]),
    need(9, [14, 10]),
    need(10, [12, 11, 15]),
    need(11, [9, 1, 16]),
  ]

  // This is what the branch-and-bound search finds if it's left to finish.
  expect cost(flowers, lists(flowers, needs).cheapest) == 219
}

// Three flowers and the lines that use them, which the search gets exactly right by themselves.
fn draw_corner(edit rng: random.Rng, first: Size) -> (List<Flower>, List<Need>) {
  flowers = List.filled_by(3, index => {
    bunch_size = [5, 10, 20, 25][rng.below(4)]
    price = Money.units(bunch_size * rng.between(60, 300))
    Flower { name: "Flower {first + index}", bunch_size, price }
  })

  needs = List.filled_by(3, index => need(rng.between(2, 15), [index, (index + 1) % 3]))
  (flowers, needs)
}

// The morning is too large to try every way, but it's made of corners that share no stems. One line
// allows every flower, so they're searched together, and the cooler's fern is enough for it.
test "a large morning costs within 2% of the cheapest lists for its parts" {
  var rng = random.new(each(0..12)), least: Money = 0
  var flowers = List<Flower>(), needs = List<Need>()
  for _ in 0..each(5, 9, 13) {
    first = flowers.size
    (corner, lines) = draw_corner(edit rng, first)
    least += cost(corner, lists(corner, lines).cheapest)
    flowers.extend(corner)
    needs.extend(
      lines.map(line => need(line.stems, line.choices.map(index => Size(first + index))))
    )
  }

  flowers.push(Flower { name: "Fern", bunch_size: 1, price: 1, cooler: 1 })
  needs.push(need(1, List.filled_by(flowers.size, index => Size(index)).reversed()))
  found = lists(flowers, needs).cheapest
  expect flows.bottlenecks(stock_with(flowers, found), needs).is_empty()
  expect cost(flowers, found) * 100 <= least * 102
}
