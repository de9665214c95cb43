// The check of a proposed allocation, and the proof that passing it is enough.
//
// An arrangement that could have had more pieces has to come with some scarce flowers, which the
// needs with no other choice would then want more of than there are. Counting those stems is quick,
// and rules out every other way of sharing them.
part of allocation

fn is_sound(
  stock: [Size],
  arrangements: [Arrangement],
  outcomes: [Outcome],
  scarce: [List<Size>],
) -> Bool {
  claim if result { is_possible(stock, arrangements, outcomes) }
  claim if result { makes_the_most(stock, arrangements, outcomes) }

  if outcomes.size != arrangements.size { return false }
  for flower, stems in stock {
    invariant every done in 0..flower { stems_used(outcomes, done) <= stock[done] }

    if total_stems(outcomes, flower) > stems { return false }
  }

  for index, wanted in arrangements {
    if not is_complete(outcomes[index], wanted.needs) { return false }
    if not is_the_most(stock, arrangements, outcomes, index, scarce[index]) { return false }
  }

  true
}

fn is_complete(outcome: Outcome, needs: [Need]) -> Bool {
  claim result == completes(outcome, needs)

  if outcome.count == 0 { return true }
  if outcome.shares.size != needs.size { return false }
  for line, need in needs {
    if outcome.shares[line].sum(pick => pick.stems) != outcome.count * need.stems { return false }
    if not outcome.shares[line].all(pick => need.choices.has(pick.flower)) { return false }
  }

  true
}

fn is_the_most(
  stock: [Size],
  arrangements: [Arrangement],
  outcomes: [Outcome],
  index: Size,
  flowers: [Size],
) -> Bool {
  require outcomes.size == arrangements.size, index < outcomes.size

  claim if result { is_allowed(arrangements[index], outcomes[index].count) }
  claim if result {
    every rival: List<Outcome> {
      if is_possible(stock, arrangements, rival) {
        not improves(arrangements[index], rival, outcomes, index)
      }
    }
  }

  (arrangement, count) = (arrangements[index], outcomes[index].count)
  if 0 < count < arrangement.fewest { return false }
  if arrangement.most is some(most) and count >= most { return count == most }

  next = max(count + 1, arrangement.fewest)
  var wanted = next * confined_stems(arrangement.needs, flowers)
  for higher in 0..index {
    invariant wanted
      == next * stems_confined(arrangement.needs, flowers)
        + demand(arrangements, outcomes, flowers, higher)

    made = outcomes[higher].count
    if made > 0 {
      wanted += made * confined_stems(arrangements[higher].needs, flowers)
    }
  }

  if not flowers.all(flower => flower < stock.size) { return false }
  if wanted <= flowers.sum(flower => stock[flower]) { return false }

  prove every rival: List<Outcome> {
    if is_possible(stock, arrangements, rival) { not improves(arrangement, rival, outcomes, index) }
  } by {
    if improves(arrangement, rival, outcomes, index) {
      demand_is_used(stock, arrangements, outcomes, rival, flowers, index)
      confined_stems_are_given(rival[index], arrangement.needs, next, flowers)
      use_is_within_stock(stock, rival, flowers)
    }
  }

  true
}

fn confined_stems(needs: [Need], flowers: [Size]) -> Int {
  claim result == stems_confined(needs, flowers)

  needs.sum(need => if need.is_confined_to(flowers) { need.stems } else { 0 })
}

spec fn stems_confined(needs: [Need], flowers: [Size]) -> Int {
  needs.sum(need => if every flower in need.choices { flowers.has(flower) } {
    need.stems
  } else {
    0
  })
}

// The stems that have to come from these flowers, for the pieces of the first arrangements.
spec fn demand(
  arrangements: [Arrangement],
  outcomes: [Outcome],
  flowers: [Size],
  count: Int,
) -> Int {
  require count <= outcomes.size, count <= arrangements.size

  if count <= 0 { return 0 }
  last = outcomes[count - 1].count * stems_confined(arrangements[count - 1].needs, flowers)
  demand(arrangements, outcomes, flowers, count - 1) + last
}

spec fn picked_among(picks: [Pick], flowers: [Size]) -> Int {
  claim result >= 0

  picks.sum(pick => if flowers.has(pick.flower) { pick.stems } else { 0 })
}

spec fn given_among(outcome: Outcome, flowers: [Size]) -> Int {
  claim result >= 0

  outcome.shares.sum(picks => picked_among(picks, flowers))
}

proof fn confined_lines_are_picked(
  shares: [List<Pick>],
  needs: [Need],
  count: Int,
  least: Int,
  flowers: [Size],
) {
  require shares.size == needs.size, 0 <= least <= count
  require every line in 0..needs.size { meets(shares[line], needs[line], count) }
  claim least * stems_confined(needs, flowers) <= shares.sum(picks => picked_among(picks, flowers))

  if needs.size > 0 {
    last = needs.size - 1
    confined_lines_are_picked(shares[..last], needs[..last], count, least, flowers)
  }
}

// An outcome has the stems for `least` pieces, if it makes that many or more.
proof fn confined_stems_are_given(outcome: Outcome, needs: [Need], least: Int, flowers: [Size]) {
  require completes(outcome, needs), 0 <= least <= outcome.count
  claim least * stems_confined(needs, flowers) <= given_among(outcome, flowers)

  if outcome.count > 0 {
    confined_lines_are_picked(outcome.shares, needs, outcome.count, least, flowers)
  }
}

proof fn demand_is_used(
  stock: [Size],
  arrangements: [Arrangement],
  ours: [Outcome],
  rival: [Outcome],
  flowers: [Size],
  count: Int,
) {
  require is_possible(stock, arrangements, rival), ours.size == rival.size, 0 <= count <= ours.size
  require every higher in 0..count { rival[higher].count >= ours[higher].count }

  claim demand(arrangements, ours, flowers, count)
    <= rival[..count].sum(outcome => given_among(outcome, flowers))

  if count > 0 {
    demand_is_used(stock, arrangements, ours, rival, flowers, count - 1)
    last = count - 1
    confined_stems_are_given(rival[last], arrangements[last].needs, ours[last].count, flowers)
  }
}

proof fn given_splits(outcome: Outcome, flowers: [Size]) {
  require flowers.size > 0
  claim given_among(outcome, flowers)
    <= stems_given(outcome, flowers[0]) + given_among(outcome, flowers[1..])
}

proof fn use_is_within_stock(stock: [Size], outcomes: [Outcome], flowers: [Size]) {
  require every flower in flowers { flower < stock.size }
  require every flower in 0..stock.size { stems_used(outcomes, flower) <= stock[flower] }
  claim outcomes.sum(outcome => given_among(outcome, flowers))
    <= flowers.sum(flower => stock[flower])

  if flowers.size > 0 {
    use_is_within_stock(stock, outcomes, flowers[1..])
    prove every outcome in outcomes {
      given_among(outcome, flowers)
        <= stems_given(outcome, flowers[0]) + given_among(outcome, flowers[1..])
    } by {
      given_splits(outcome, flowers)
    }
  }
}
