// The check of a proposed allocation, and the proof that passing it is enough.
//
// A refusal has to come with a shortage: some flowers that the needs with no other choice want more
// of than there are. Counting those stems is quick, and rules out every other way of sharing them.
part of allocation

fn is_sound(stock: [Size], arrangements: [List<Need>], outcomes: [Outcome]) -> Bool {
  claim if result { is_possible(stock, arrangements, outcomes) }
  claim if result {
    every index in 0..arrangements.size {
      if outcomes[index] is :short(_) {
        every rival: List<Outcome> {
          if is_possible(stock, arrangements, rival) { not improves(rival, outcomes, index) }
        }
      }
    }
  }

  if outcomes.size != arrangements.size { return false }
  for flower, stems in stock {
    invariant every done in 0..flower { stems_used(outcomes, done) <= stock[done] }

    if total_stems(outcomes, flower) > stems { return false }
  }

  for index, needs in arrangements {
    is_right = match outcomes[index] {
      :filled(shares) => is_complete(shares, needs)
      :short(shortages) => is_ruled_out(stock, arrangements, outcomes, index, shortages)
    }

    if not is_right { return false }
  }

  true
}

fn is_complete(shares: [List<Pick>], needs: [Need]) -> Bool {
  claim result == completes(shares, needs)

  if shares.size != needs.size { return false }
  for line, need in needs {
    if shares[line].sum(pick => pick.stems) != need.stems { return false }
    if not shares[line].all(pick => need.choices.has(pick.flower)) { return false }
  }

  true
}

fn is_ruled_out(
  stock: [Size],
  arrangements: [List<Need>],
  outcomes: [Outcome],
  index: Size,
  shortages: [Shortage],
) -> Bool {
  require outcomes.size == arrangements.size, index < outcomes.size

  claim if result {
    every rival: List<Outcome> {
      if is_possible(stock, arrangements, rival) { not improves(rival, outcomes, index) }
    }
  }

  shortage = shortages.first() else return false
  flowers = shortage.flowers

  var wanted = confined_stems(arrangements[index], flowers)
  for higher in 0..index {
    invariant wanted
      == stems_confined(arrangements[index], flowers)
        + demand(arrangements, outcomes, flowers, higher)

    if outcomes[higher] is :filled(_) { wanted += confined_stems(arrangements[higher], flowers) }
  }

  if not flowers.all(flower => flower < stock.size) { return false }
  if wanted <= flowers.sum(flower => stock[flower]) { return false }

  prove every rival: List<Outcome> {
    if is_possible(stock, arrangements, rival) { not improves(rival, outcomes, index) }
  } by {
    if improves(rival, outcomes, index) {
      demand_is_used(stock, arrangements, outcomes, rival, flowers, index)
      confined_stems_are_given(rival[index], arrangements[index], flowers)
      use_is_within_stock(stock, rival, flowers)
    }
  }

  true
}

pub fn confined_stems(needs: [Need], flowers: [Size]) -> Int {
  claim result == stems_confined(needs, flowers)

  needs.sum(need => if need.is_confined_to(flowers) { need.stems } else { 0 })
}

pub spec fn stems_confined(needs: [Need], flowers: [Size]) -> Int {
  needs.sum(need => if every flower in need.choices { flowers.has(flower) } {
    need.stems
  } else {
    0
  })
}

// The stems that have to come from these flowers, for the filled ones of the first arrangements.
spec fn demand(
  arrangements: [List<Need>],
  outcomes: [Outcome],
  flowers: [Size],
  count: Int,
) -> Int {
  require count <= outcomes.size, count <= arrangements.size

  if count <= 0 { return 0 }
  last = if outcomes[count - 1] is :filled(_) {
    stems_confined(arrangements[count - 1], flowers)
  } else {
    0
  }

  demand(arrangements, outcomes, flowers, count - 1) + last
}

pub spec fn picked_among(picks: [Pick], flowers: [Size]) -> Int {
  claim result >= 0

  picks.sum(pick => if flowers.has(pick.flower) { pick.stems } else { 0 })
}

pub spec fn given_among(outcome: Outcome, flowers: [Size]) -> Int {
  claim result >= 0

  match outcome {
    :filled(shares) => shares.sum(picks => picked_among(picks, flowers))
    :short(_) => 0
  }
}

proof fn confined_lines_are_picked(shares: [List<Pick>], needs: [Need], flowers: [Size]) {
  require completes(shares, needs)
  claim stems_confined(needs, flowers) <= shares.sum(picks => picked_among(picks, flowers))

  if needs.size > 0 {
    last = needs.size - 1
    confined_lines_are_picked(shares[..last], needs[..last], flowers)
    prove meets(shares[last], needs[last])
  }
}

proof fn confined_stems_are_given(outcome: Outcome, needs: [Need], flowers: [Size]) {
  claim if outcome is :filled(shares) and completes(shares, needs) {
    stems_confined(needs, flowers) <= given_among(outcome, flowers)
  }

  if outcome is :filled(shares) and completes(shares, needs) {
    confined_lines_are_picked(shares, needs, flowers)
  }
}

proof fn demand_is_used(
  stock: [Size],
  arrangements: [List<Need>],
  ours: [Outcome],
  rival: [Outcome],
  flowers: [Size],
  count: Int,
) {
  require is_possible(stock, arrangements, rival), ours.size == rival.size, 0 <= count <= ours.size
  require every higher in 0..count {
    if ours[higher] is :filled(_) { rival[higher] is :filled(_) }
  }

  claim demand(arrangements, ours, flowers, count)
    <= rival[..count].sum(outcome => given_among(outcome, flowers))

  if count > 0 {
    demand_is_used(stock, arrangements, ours, rival, flowers, count - 1)
    confined_stems_are_given(rival[count - 1], arrangements[count - 1], flowers)
  }
}

proof fn given_splits(outcome: Outcome, flowers: [Size]) {
  require flowers.size > 0
  claim given_among(outcome, flowers)
    <= stems_given(outcome, flowers[0]) + given_among(outcome, flowers[1..])
}

pub proof fn use_is_within_stock(stock: [Size], outcomes: [Outcome], flowers: [Size]) {
  require every flower in flowers { flower < stock.size }
  require every flower in 0..stock.size { stems_used(outcomes, flower) <= stock[flower] }
  claim outcomes.sum(outcome => given_among(outcome, flowers))
    <= flowers.sum(flower => stock[flower])

  if flowers.size > 0 {
    use_is_within_stock(stock, outcomes, flowers[1..])
    prove every outcome in outcomes {
      given_among(outcome, flowers)
        <= stems_given(outcome, flowers[0]) + given_among(outcome, flowers[1..])
    } by {
      given_splits(outcome, flowers)
    }
  }
}
