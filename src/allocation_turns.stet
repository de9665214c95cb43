// The check that no line was passed over, and the proof that passing it is enough.
//
// A line with a substitute has to come with some contested flowers, its first choice among them.
// All their stems are owed: to lines that allow nothing else, or as the first choices of this line
// and the earlier ones. So there's no stem to give it, however the rest are shared.
part of allocation

pub fn is_in_turn(stock: [Size], arrangements: [Arrangement], outcomes: [Outcome]) -> Bool {
  proved require is_possible(stock, arrangements, outcomes)

  claim if result { takes_turns(stock, arrangements, outcomes) }

  contested = contested_flowers(stock, arrangements, outcomes)
  var turn = 0
  for index, wanted in arrangements {
    if outcomes[index].count == 0 { continue }
    for line in 0..wanted.needs.size {
      if not has_its_most(stock, arrangements, outcomes, index, line, contested[turn]) {
        return false
      }

      turn += 1
    }
  }

  true
}

// There's a list for each line that's filled. The proof takes none of them on trust.
fn contested_flowers(
  stock: [Size],
  arrangements: [Arrangement],
  outcomes: [Outcome],
) -> List<List<Size>> {
  var needs = List<Need>(), all_shares = List<List<Pick>>()
  for index, outcome in outcomes {
    needs.extend(times(arrangements[index].needs, outcome.count))
    all_shares.extend(outcome.shares)
  }

  turns.contested(stock, needs, all_shares)
}

fn has_its_most(
  stock: [Size],
  arrangements: [Arrangement],
  outcomes: [Outcome],
  index: Size,
  line: Size,
  flowers: [Size],
) -> Bool {
  proved require is_possible(stock, arrangements, outcomes)
  proved require index < arrangements.size, line < arrangements[index].needs.size

  claim if result {
    every rival: List<Outcome> {
      if is_possible(stock, arrangements, rival) {
        not serves_better(arrangements, rival, outcomes, index, line)
      }
    }
  }

  need = arrangements[index].needs[line]
  outcome = outcomes[index]
  if outcome.count == 0 { return true }
  if first_choice_stems(need, outcome.shares[line]) == outcome.count * need.stems { return true }
  if not flowers.has(need.asked_for()) or need.is_confined_to(flowers) { return false }
  if not flowers.all(flower => flower < stock.size) { return false }

  is_contested = List.filled_by(stock.size, flower => flowers.has(flower))
  var owed = 0
  for other, theirs in outcomes {
    invariant owed == total_owed(arrangements, outcomes, flowers, index, line, other)

    if theirs.count == 0 { continue }
    needs = arrangements[other].needs
    for at, other_need in needs {
      invariant owed
        == total_owed(arrangements, outcomes, flowers, index, line, other)
          + lines_owed(needs, theirs, flowers, lines_kept(needs, other, index, line), at)

      if other_need.choices.all(flower => is_contested[flower]) {
        owed += theirs.count * other_need.stems
      } else if (other, at) <= (index, line) and is_contested[other_need.asked_for()] {
        owed += first_choice_stems(other_need, theirs.shares[at])
      }
    }
  }

  if owed < flowers.sum(flower => stock[flower]) { return false }

  prove every rival: List<Outcome> {
    if is_possible(stock, arrangements, rival) {
      not serves_better(arrangements, rival, outcomes, index, line)
    }
  } by {
    if serves_better(arrangements, rival, outcomes, index, line) {
      rival_uses_more(stock, arrangements, outcomes, rival, flowers, index, line, arrangements.size)
      use_is_within_stock(stock, rival, flowers)
    }
  }

  true
}

fn first_choice_stems(need: Need, picks: [Pick]) -> Int {
  claim result == stems_picked(picks, need.choices[0])

  picks.sum(pick => if pick.flower == need.asked_for() { pick.stems } else { 0 })
}

// How many of an arrangement's lines have had their turn, once this line has.
spec fn lines_kept(needs: [Need], other: Int, index: Int, line: Int) -> Int {
  if other < index { needs.size } else if other == index { line + 1 } else { 0 }
}

spec fn is_confined(need: Need, flowers: [Size]) -> Bool {
  every flower in need.choices { flowers.has(flower) }
}

// The stems of these flowers that are owed to the first `count` lines of an arrangement, of which
// the first `kept` keep their first choices.
spec fn lines_owed(needs: [Need], outcome: Outcome, flowers: [Size], kept: Int, count: Int) -> Int {
  require count <= needs.size, count <= outcome.shares.size

  if count <= 0 { return 0 }
  need = needs[count - 1]
  last = if is_confined(need, flowers) {
    outcome.count * need.stems
  } else if count <= kept and flowers.has(need.choices[0]) {
    stems_picked(outcome.shares[count - 1], need.choices[0])
  } else {
    0
  }

  lines_owed(needs, outcome, flowers, kept, count - 1) + last
}

// The same for the first `count` arrangements, when this line has had its turn.
spec fn total_owed(
  arrangements: [Arrangement],
  outcomes: [Outcome],
  flowers: [Size],
  index: Int,
  line: Int,
  count: Int,
) -> Int {
  require count <= outcomes.size, count <= arrangements.size

  if count <= 0 { return 0 }
  (needs, outcome) = (arrangements[count - 1].needs, outcomes[count - 1])
  last = if outcome.count > 0 and outcome.shares.size == needs.size {
    lines_owed(needs, outcome, flowers, lines_kept(needs, count - 1, index, line), needs.size)
  } else {
    0
  }

  total_owed(arrangements, outcomes, flowers, index, line, count - 1) + last
}

// A rival's lines take all that's owed to them, and more if it gives the last kept one more.
proof fn lines_take_what_is_owed(
  needs: [Need],
  ours: Outcome,
  rival: Outcome,
  flowers: [Size],
  kept: Int,
  count: Int,
) {
  require completes(rival, needs),
    ours.shares.size == needs.size,
    rival.count == ours.count,
    ours.count > 0
  require 0 <= count <= needs.size, 0 <= kept <= needs.size
  require every line in 0..kept {
    stems_picked(rival.shares[line], needs[line].choices[0])
      >= stems_picked(ours.shares[line], needs[line].choices[0])
  }

  spec owed = lines_owed(needs, ours, flowers, kept, count)
  spec taken = rival.shares[..count].sum(picks => picked_among(picks, flowers))
  claim owed <= taken
  claim if 0 < kept <= count {
    asked_for = needs[kept - 1].choices[0]
    if flowers.has(asked_for)
        and not is_confined(needs[kept - 1], flowers)
        and stems_picked(rival.shares[kept - 1], asked_for)
          > stems_picked(ours.shares[kept - 1], asked_for) {
      owed < taken
    }
  }

  if count > 0 {
    lines_take_what_is_owed(needs, ours, rival, flowers, kept, count - 1)
    prove meets(rival.shares[count - 1], needs[count - 1], rival.count)
  }
}

proof fn rival_uses_more(
  stock: [Size],
  arrangements: [Arrangement],
  ours: [Outcome],
  rival: [Outcome],
  flowers: [Size],
  index: Int,
  line: Int,
  count: Int,
) {
  require is_possible(stock, arrangements, ours), is_possible(stock, arrangements, rival)
  require 0 <= index < ours.size,
    0 <= line < arrangements[index].needs.size,
    0 <= count <= ours.size
  require serves_better(arrangements, rival, ours, index, line)
  require flowers.has(arrangements[index].needs[line].choices[0])
  require not is_confined(arrangements[index].needs[line], flowers)

  spec owed = total_owed(arrangements, ours, flowers, index, line, count)
  spec taken = rival[..count].sum(outcome => given_among(outcome, flowers))
  claim owed <= taken and (count <= index or owed < taken)

  if count > 0 {
    rival_uses_more(stock, arrangements, ours, rival, flowers, index, line, count - 1)
    needs = arrangements[count - 1].needs
    if ours[count - 1].count > 0 {
      kept = lines_kept(needs, count - 1, index, line)
      lines_take_what_is_owed(needs, ours[count - 1], rival[count - 1], flowers, kept, needs.size)
    }
  }
}
