// What the claims about the warnings mean. Nothing here is run.
part of warnings

// An order is only cleared if it still gets every piece that it was promised, and would still get
// the stems that it uses. It never has a warning if it would get the same stems by waiting, and is
// only said to get others if that's so.
spec fn suits_order(
  verdict: Verdict,
  needs: [Need],
  now: Outcome,
  later: Outcome,
  flower_count: Int,
) -> Bool {
  match verdict {
    :gets_no_stems => now.count == 0
    :cleared(rest) => now.count > 0
      and finishes(rest, needs, now, later)
      and keeps_its_stems(now, later, flower_count)
    :warned(warning) => now.count > 0 and differs(now, later) and match warning {
      :stems_needed => later.count >= now.count
      :outranked => later.count < now.count
      :other_stems => not keeps_its_stems(now, later, flower_count)
    }
  }
}

// A batch has no remaining pieces, and only one kind of warning.
spec fn suits_batch(verdict: Verdict, batch: Outcome) -> Bool {
  match verdict {
    :gets_no_stems => batch.count == 0
    :cleared(rest) => batch.count > 0 and rest.count == 0
    :warned(warning) => batch.count > 0 and warning is :stems_needed
  }
}

// Whether these are the stems for all the promised pieces that the bench doesn't make.
spec fn finishes(rest: Outcome, needs: [Need], now: Outcome, later: Outcome) -> Bool {
  completes(rest, needs) and now.count + rest.count >= later.count
}

spec fn differs(now: Outcome, later: Outcome) -> Bool {
  now.count != later.count or now.shares != later.shares
}

spec fn keeps_its_stems(now: Outcome, later: Outcome, flower_count: Int) -> Bool {
  every flower in 0..flower_count { stems_given(now, flower) <= stems_given(later, flower) }
}

// How many more stems of a flower an order takes than it was promised, if it's made in two parts.
spec fn extra(now: Outcome, rest: Outcome, later: Outcome, flower: Int) -> Int {
  stems_given(now, flower) + stems_given(rest, flower) - stems_given(later, flower)
}

// One that isn't cleared takes just what it was promised.
spec fn extra_for(verdict: Verdict, now: Outcome, later: Outcome, flower: Int) -> Int {
  :cleared(rest) = verdict else return 0
  extra(now, rest, later, flower)
}

// The same for the first `count` orders.
spec fn extra_stems(
  now: [Outcome],
  later: [Outcome],
  verdicts: [Verdict],
  flower: Int,
  count: Int,
) -> Int {
  range_list(0, count).sum(index => extra_for(verdicts[index], now[index], later[index], flower))
}

// The stems of a flower in the arrangements that are cleared.
pub spec fn stems_cleared(now: [Outcome], verdicts: [Verdict], flower: Int) -> Int {
  range_list(0, now.size)
    .sum(index => if verdicts[index].is_cleared() { stems_given(now[index], flower) } else { 0 })
}
