// Decides which of the things on the bench list have a warning. The bench only knows the stems in
// hand, so it may give out some that the shopping list is counting on for other pieces.
//
// Throughout, `now` is what an arrangement gets on the bench, and `later` is what an order is
// promised once the list is bought. Nothing is promised to a shop bouquet.
import ./allocation { Outcome, completes, stems_given, stems_used }
import ./needs { Arrangement, Need }

part warnings_rules

pub type Warning =
  | stems_needed  // An order will need some of its stems, perhaps for its own remaining pieces.
  | outranked     // The same, for an order that gets fewer pieces later than now.
  | other_stems   // It would cost nobody a piece, but it's an order that's to be made differently.

pub type Verdict =
  | gets_no_stems  // The bench can't make it, so there's nothing to warn of.
  | warned(Warning)

  // It can be made at once. This holds the stems that are set aside for its remaining pieces.
  | cleared(Outcome)

pub fn Verdict.is_cleared(self) -> Bool { self is :cleared(_) }
pub fn Verdict.is_warned(self) -> Bool { self is :warned(_) }

// There's one for each order on the sheet, and one for each kind of shop bouquet.
pub data Verdicts { orders: List<Verdict>, bouquets: List<Verdict> }

// The stems that will still be left over after the list, once the things judged so far are made.
// She may make an order that only gets other stems, since that costs nobody a piece, or she may
// heed its warning. So they're counted both ways, and what's cleared has to be safe in both.
type Spare { if_made_anyway: List<Size>, if_heeded: List<Size> }

// Judges the orders from the top, and then the batches of shop bouquets. `leftover` is what the
// orders leave once the list is bought.
pub fn judge(
  orders: [Arrangement],
  now: [Outcome],
  later: [Outcome],
  batches: [Outcome],
  leftover: [Size],
) -> Verdicts {
  require now.size == orders.size, later.size == orders.size

  claim result.orders.size == now.size and result.bouquets.size == batches.size

  // If all that's cleared is made now, there are still the stems that the other orders were
  // promised, and those for its own remaining pieces.
  claim every flower in 0..leftover.size {
    extra_stems(now, later, result.orders, flower, now.size)
        + stems_cleared(batches, result.bouquets, flower)
      <= leftover[flower]
  }

  claim every index, verdict in result.orders {
    suits_order(verdict, orders[index].needs, now[index], later[index], leftover.size)
  }

  claim every index, verdict in result.bouquets { suits_batch(verdict, batches[index]) }

  var spare = Spare { if_made_anyway: leftover, if_heeded: leftover }
  for_orders = judge_orders(orders, now, later, edit spare)
  Verdicts { orders: for_orders, bouquets: judge_batches(batches, edit spare) }
}

fn judge_orders(
  orders: [Arrangement],
  now: [Outcome],
  later: [Outcome],
  edit spare: Spare,
) -> List<Verdict> {
  require now.size == orders.size, later.size == orders.size

  spec before = (old spare).if_heeded
  claim result.size == now.size and spare.if_heeded.size == before.size
  claim every flower, stems in spare.if_heeded {
    stems == before[flower] - extra_stems(now, later, result, flower, now.size)
  }

  claim every index, verdict in result {
    suits_order(verdict, orders[index].needs, now[index], later[index], before.size)
  }

  var verdicts = List<Verdict>()
  for index, order in orders {
    verdicts.push(judge_order(order.needs, now[index], later[index], edit spare))
  }

  verdicts
}

fn judge_order(needs: [Need], now: Outcome, later: Outcome, edit spare: Spare) -> Verdict {
  spec before = (old spare).if_heeded
  claim suits_order(result, needs, now, later, before.size)
  claim spare.if_heeded.size == before.size and every flower, stems in spare.if_heeded {
    stems == before[flower] - extra_for(result, now, later, flower)
  }

  if now.count == 0 { return :gets_no_stems }

  // Would making it cost anyone a piece, if she makes everything above it that wouldn't?
  needed: Verdict = :warned(if later.count < now.count { :outranked } else { :stems_needed })
  if set_aside(needs, now, later, edit spare.if_made_anyway) is none { return needed }
  if takes_more(now, later, spare.if_heeded.size) { return :warned(:other_stems) }

  // Is it still safe without the stems that an order above would only give up by being made?
  rest = set_aside(needs, now, later, edit spare.if_heeded) else return needed
  :cleared(rest)
}

fn takes_more(now: Outcome, later: Outcome, flower_count: Size) -> Bool {
  claim result == not keeps_its_stems(now, later, flower_count)

  for flower in 0..flower_count {
    if now.stems_of(flower) > later.stems_of(flower) { return true }
  }

  false
}

// Tries to make an order as the bench has it, and then its remaining pieces, from its promised
// stems and the spare ones. If it can, `spare` becomes what's then spare, and this returns the
// stems for those remaining pieces.
fn set_aside(needs: [Need], now: Outcome, later: Outcome, edit spare: List<Size>) -> Outcome? {
  claim if result is some(rest) { finishes(rest, needs, now, later) } else { differs(now, later) }
  claim spare.size == (old spare).size and every flower, stems in spare {
    stems
      == (old spare)[flower]
        - if result is some(rest) { extra(now, rest, later, flower) } else { 0 }
  }

  unused = List.filled_by(spare.size, flower => later.stems_of(flower) - now.stems_of(flower))
  after = List.filled_by(spare.size, flower => spare[flower] + unused[flower])
  if after.any(stems => stems < 0) { return none }

  free = after.map(stems => Size(stems))
  if later.count <= now.count {
    spare = free
    return Outcome {}
  }

  // The rest are made from its own stems if they can be, which leaves the spare ones for others.
  remaining: Size = later.count - now.count
  own = unused.map(stems => Size(max(stems, 0)))
  rest = try (exactly(remaining, needs, own) else exactly(remaining, needs, free))
  spare = List.filled_by(free.size, flower => Size(free[flower] - rest.stems_of(flower)))
  rest
}

// The stems for just so many pieces, if this stock has them.
fn exactly(count: Size, needs: [Need], stock: [Size]) -> Outcome? {
  claim if result is some(made) { made.count == count and completes(made, needs) }

  made = allocation.allocate(stock, [Arrangement { needs, fewest: count, most: count }]).outcomes[0]
  if made.count == count { made } else { none }
}

fn judge_batches(batches: [Outcome], edit spare: Spare) -> List<Verdict> {
  spec before = (old spare).if_heeded
  claim result.size == batches.size and spare.if_heeded.size == before.size
  claim every flower, stems in spare.if_heeded {
    stems == before[flower] - stems_cleared(batches, result, flower)
  }

  claim every index, verdict in result { suits_batch(verdict, batches[index]) }

  var verdicts = List<Verdict>()
  for index, batch in batches {
    if batch.count == 0 {
      verdicts.push(:gets_no_stems)
    } else if take_stems(batch, edit spare.if_made_anyway)
        and take_stems(batch, edit spare.if_heeded) {
      verdicts.push(:cleared(Outcome {}))
    } else {
      verdicts.push(:warned(:stems_needed))
    }
  }

  verdicts
}

// Takes a batch's stems from the spare ones. If they aren't all there, it takes none.
fn take_stems(batch: Outcome, edit spare: List<Size>) -> Bool {
  claim spare.size == (old spare).size and every flower, stems in spare {
    stems == (old spare)[flower] - if result { stems_given(batch, flower) } else { 0 }
  }

  after = List.filled_by(spare.size, flower => spare[flower] - batch.stems_of(flower))
  if after.any(stems => stems < 0) { return false }

  spare = after.map(stems => Size(stems))
  true
}

// The stems of a flower in the arrangements that have a warning, which are all that aren't cleared.
pub fn stems_warned(now: [Outcome], verdicts: [Verdict], flower: Size) -> Int {
  require now.size == verdicts.size

  claim result >= 0 and result + stems_cleared(now, verdicts, flower) == stems_used(now, flower)

  var total = 0
  for index, outcome in now {
    if not verdicts[index].is_cleared() { total += outcome.stems_of(flower) }
  }

  total
}
