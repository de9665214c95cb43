// Decides what on the bench list can be made before the shopping list is bought. The bench only
// knows the stems in hand, so it may give out some that the list is counting on for other pieces.
import ./allocation { Outcome, completes, stems_given, stems_used }
import ./needs { Arrangement, Need }

pub type Verdict =
  | wait              // It can't be made yet, or an order will need its stems.
  | gets_other_stems  // It would cost nobody a piece, but it's to be made differently.
  | cleared(Outcome)  // This has the stems that are kept for the rest of its promised pieces.

pub fn Verdict.is_cleared(self) -> Bool { self is :cleared(_) }

// `now` has what each arrangement gets on the bench, and `later` what it gets once the list is
// bought, when `spare` is left over. From the top, one may go ahead if it can have the first, and
// still finish the second's pieces, from its own stems and the spare ones. The first `order_count`
// are orders, which also mustn't take more of any flower now than later.
pub fn judge(
  arrangements: [Arrangement],
  order_count: Size,
  now: [Outcome],
  later: [Outcome],
  spare: [Size],
) -> List<Verdict> {
  require now.size == arrangements.size, later.size == arrangements.size

  // If those are made now, there are still the stems that all the others were promised, and those
  // for their own remaining pieces.
  claim result.size == now.size
  claim every flower in 0..spare.size {
    extra_stems(now, later, result, flower, now.size) <= spare[flower]
  }

  claim every index, verdict in result {
    is_sound_verdict(verdict, arrangements[index].needs, now[index], later[index])
      and heeds_the_list(verdict, index < order_count, now[index], later[index], spare.size)
  }

  // She may make an order that only gets other stems, or keep it back. What goes ahead below it has
  // to be safe either way, so the spare stems are counted both ways.
  var left_if_made = copy spare, left = copy spare, verdicts = List<Verdict>()
  for index, outcome in now {
    invariant verdicts.size == index and left.size == spare.size
    invariant every flower in 0..spare.size {
      left[flower] == spare[flower] - extra_stems(now, later, verdicts, flower, index)
    }

    invariant every done, verdict in verdicts {
      is_sound_verdict(verdict, arrangements[done].needs, now[done], later[done])
        and heeds_the_list(verdict, done < order_count, now[done], later[done], spare.size)
    }

    (needs, promised) = (arrangements[index].needs, later[index])
    if decide(needs, outcome, promised, edit left_if_made) is :wait {
      verdicts.push(:wait)
    } else if index < order_count and takes_more(outcome, promised, spare.size) {
      verdicts.push(:gets_other_stems)
    } else {
      verdicts.push(decide(needs, outcome, promised, edit left))
    }
  }

  verdicts
}

fn takes_more(now: Outcome, later: Outcome, flower_count: Size) -> Bool {
  claim result == not keeps_its_stems(now, later, flower_count)

  for flower in 0..flower_count {
    if now.stems_of(flower) > later.stems_of(flower) { return true }
  }

  false
}

// If the arrangement goes ahead, `spare` becomes what's then spare.
fn decide(needs: [Need], now: Outcome, later: Outcome, edit spare: List<Size>) -> Verdict {
  claim is_sound_verdict(result, needs, now, later) and result is not :gets_other_stems
  claim spare.size == (old spare).size and every flower, stems in spare {
    stems == (old spare)[flower] - extra_for(result, now, later, flower)
  }

  if now.count == 0 { return :wait }

  unused = List.filled_by(spare.size, flower => later.stems_of(flower) - now.stems_of(flower))
  after = List.filled_by(spare.size, flower => spare[flower] + unused[flower])
  if after.any(stems => stems < 0) { return :wait }

  free = after.map(stems => Size(stems))
  if later.count <= now.count {
    spare = free
    return :cleared(Outcome {})
  }

  // The rest are made from its own stems if they can be, which leaves the spare ones for others.
  remaining: Size = later.count - now.count
  own = unused.map(stems => Size(max(stems, 0)))
  rest = (exactly(remaining, needs, own) else exactly(remaining, needs, free)) else return :wait
  spare = List.filled_by(free.size, flower => Size(free[flower] - rest.stems_of(flower)))
  :cleared(rest)
}

// The stems for just so many pieces, if this stock has them.
fn exactly(count: Size, needs: [Need], stock: [Size]) -> Outcome? {
  claim if result is some(made) { made.count == count and completes(made, needs) }

  made = allocation.allocate(stock, [Arrangement { needs, fewest: count, most: count }]).outcomes[0]
  if made.count == count { made } else { none }
}

// Only one that's made can go ahead, and it then still gets every piece that it was promised. It
// never waits if it would get the same stems by waiting.
pub spec fn is_sound_verdict(
  verdict: Verdict,
  needs: [Need],
  now: Outcome,
  later: Outcome,
) -> Bool {
  match verdict {
    :cleared(rest) =>
      now.count > 0 and completes(rest, needs) and now.count + rest.count >= later.count
    :wait | :gets_other_stems =>
      now.count == 0 or now.count != later.count or now.shares != later.shares
  }
}

// An order only goes ahead with stems that it would still get, and is only said to get others if
// that's so.
spec fn heeds_the_list(
  verdict: Verdict,
  is_order: Bool,
  now: Outcome,
  later: Outcome,
  flower_count: Int,
) -> Bool {
  match verdict {
    :cleared(_) => not is_order or keeps_its_stems(now, later, flower_count)
    :gets_other_stems => is_order and not keeps_its_stems(now, later, flower_count)
    :wait => true
  }
}

spec fn keeps_its_stems(now: Outcome, later: Outcome, flower_count: Int) -> Bool {
  every flower in 0..flower_count { stems_given(now, flower) <= stems_given(later, flower) }
}

// How many more stems of a flower an arrangement takes than it was promised.
spec fn extra_for(verdict: Verdict, now: Outcome, later: Outcome, flower: Int) -> Int {
  :cleared(rest) = verdict else return 0
  stems_given(now, flower) + stems_given(rest, flower) - stems_given(later, flower)
}

// The same for the first `count` arrangements.
spec fn extra_stems(
  now: [Outcome],
  later: [Outcome],
  verdicts: [Verdict],
  flower: Int,
  count: Int,
) -> Int {
  range_list(0, count).sum(index => extra_for(verdicts[index], now[index], later[index], flower))
}

// The stems of a flower in the arrangements that don't go ahead.
pub fn stems_warned(now: [Outcome], verdicts: [Verdict], flower: Size) -> Int {
  require now.size == verdicts.size

  claim result >= 0 and result + stems_cleared(now, verdicts, flower) == stems_used(now, flower)

  var total = 0
  for index, outcome in now {
    if not verdicts[index].is_cleared() { total += outcome.stems_of(flower) }
  }

  total
}

// The stems of a flower in the arrangements that do.
pub spec fn stems_cleared(now: [Outcome], verdicts: [Verdict], flower: Int) -> Int {
  range_list(0, now.size)
    .sum(index => if verdicts[index].is_cleared() { stems_given(now[index], flower) } else { 0 })
}
