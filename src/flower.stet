// One row of the sheet: a flower, what the market has of it, and what the florist has.
import ./money { Money, Price }

// These are far above any shop's morning. They keep the totals from overflowing.
pub const max_bunch_size = 999
pub const max_bunches = 9_999
pub const max_stems = 99_999

pub type BunchSize = Int where 1 <= it <= max_bunch_size
pub type Bunches = Int where 0 <= it <= max_bunches
pub type Stems = Int where 0 <= it <= max_stems

// Commas and the word "or" are what separate the flowers in an order.
pub type Name = Text where is_name(it), "must be words with no comma and no \"or\""

fn is_name(text: Str) -> Bool {
  not text.is_empty()
    and text == text.words().list().join(" ")
    and not text.has(',')
    and not text.words().any(word => word.equals_no_case_ascii("or"))
}

// Prices and sizes differ from stall to stall, so a purchase keeps its own.
pub data Purchase { bunches: Bunches, bunch_size: BunchSize, price: Price }

pub data Flower {
  name: Name,
  bunch_size: BunchSize,
  price: Price,
  cooler: Stems = 0,
  purchases: List<Purchase> = [],

  // How many bunches can be had today, counting those that were bought. None means plenty.
  supply: Bunches? = none,
  is_sold_out: Bool = false,

  // Today's snapped or mouldy stems. The cooler and the purchases still count them.
  thrown_out: Size = 0,
}
  where purchases.sum(purchase => Int(purchase.bunches)) <= max_bunches,
    thrown_out <= cooler + purchases.sum(purchase => purchase.bunches * purchase.bunch_size)

// The claims count with these, and not with the code's own helpers.
pub spec fn bunches_in(purchases: [Purchase]) -> Int { purchases.sum(purchase => purchase.bunches) }

pub spec fn stems_in(purchases: [Purchase]) -> Int {
  purchases.sum(purchase => purchase.bunches * purchase.bunch_size)
}

spec fn cents_in(purchases: [Purchase]) -> Int {
  purchases.sum(purchase => purchase.bunches * purchase.price.units)
}

// Her good stems, if she buys so many more bunches at today's size.
pub spec fn stems_after(flower: Flower, more: Int) -> Int {
  flower.cooler + stems_in(flower.purchases) - flower.thrown_out + more * flower.bunch_size
}

// Whether the cooler and the first so many purchases have all the stems that are thrown out.
pub spec fn had_enough(flower: Flower, count: Size) -> Bool {
  flower.cooler + stems_in(flower.purchases.first_items(count)) >= flower.thrown_out
}

// What she has spent, if she buys so many more bunches at today's price.
pub spec fn cents_after(flower: Flower, more: Int) -> Int {
  cents_in(flower.purchases) + more * flower.price.units
}

pub fn Flower.bought(self) -> Bunches {
  claim result == bunches_in(@purchases)

  @purchases.sum(purchase => Int(purchase.bunches))
}

pub fn Flower.spent(self) -> Money {
  claim result.units == cents_after(self, 0)

  @purchases.sum(purchase => purchase.price * purchase.bunches)
}

// The stems in the cooler and bought, whether or not they're good.
pub fn Flower.all_stems(self) -> Size {
  claim result == @cooler + stems_in(@purchases)

  @cooler + count_stems(@purchases)
}

fn count_stems(purchases: [Purchase]) -> Size {
  claim result == stems_in(purchases)

  purchases.sum(purchase => purchase.bunches * purchase.bunch_size)
}

// Whether this cooler and these purchases would have all the stems that are thrown out. A Flower
// can't be made otherwise, so whatever might lower them has to ask this first.
fn Flower.is_covered_by(self, cooler: Stems, purchases: [Purchase]) -> Bool {
  claim result == (cooler + stems_in(purchases) >= @thrown_out)

  cooler + count_stems(purchases) >= @thrown_out
}

pub fn Flower.in_hand(self) -> Size {
  claim result == stems_after(self, 0)

  @all_stems() - @thrown_out
}

// The stems that she'd have after buying so many more bunches.
pub fn Flower.stems_with(self, bunches: Size) -> Size {
  claim result == stems_after(self, bunches)

  @in_hand() + bunches * @bunch_size
}

// The flower as it was when she had made only so many of its purchases, or none if she didn't then
// have all the stems that are thrown out.
pub fn Flower.after_purchases(self, count: Size) -> Flower? {
  claim (result is not none) == had_enough(self, count)
  claim if result is some(then) {
    then == Flower { ..self, purchases: @purchases.first_items(count) }
  }

  purchases = @purchases.first_items(count)
  if @is_covered_by(@cooler, purchases) { Flower { ..self, purchases } } else { none }
}

// How many more bunches she could buy.
pub fn Flower.on_sale(self) -> Bunches {
  claim if @is_sold_out { result == 0 }
  claim if @supply is some(supply) { result == 0 or @bought() + result <= supply }

  // Nothing that the stall has is overlooked.
  claim if not @is_sold_out {
    bunches_in(@purchases) + result >= (@supply else max_bunches)
  }

  claim bunches_in(@purchases) + result <= max_bunches

  if @is_sold_out { 0 } else { max((@supply else max_bunches) - @bought(), 0) }
}

// More bunches are bought at today's price, and fewer takes back the latest. The florist knows what
// she's carrying, so this doesn't ask whether the stall was thought to have them.
pub fn Flower.set_bought(edit self, bunches: Bunches) {
  claim @bought() == bunches
  claim identical(self, Flower { ..old self, purchases: @purchases })

  // Buying adds just the new bunches' stems and price, so the earlier ones keep their own.
  spec more = bunches - bunches_in(old @purchases)
  claim if more >= 0 {
    stems_after(self, 0) == stems_after(old self, more)
      and cents_after(self, 0) == cents_after(old self, more)
      and @purchases.first_items((old @purchases).size) == old @purchases
  }

  @purchases = @purchases_for(bunches)
}

// What the purchases would be, with so many bunches bought in all.
fn Flower.purchases_for(self, bunches: Bunches) -> List<Purchase> {
  claim bunches_in(result) == bunches

  spec more = bunches - bunches_in(@purchases)
  claim if more >= 0 {
    stems_in(result) == stems_in(@purchases) + more * @bunch_size
      and cents_in(result) == cents_in(@purchases) + more * @price.units
      and result.first_items(@purchases.size) == @purchases
  }

  var purchases = List<Purchase>(), missing = Int(bunches)
  for at, purchase in @purchases {
    invariant missing >= 0 and bunches_in(purchases) + missing == bunches
    invariant if more >= 0 {
      missing == more + bunches_in(@purchases[at..]) and purchases == @purchases[..at]
    }

    // A file may have a purchase of no bunches. It stays, since a held list counts the purchases.
    kept = min(purchase.bunches, missing)
    is_taken_back = kept == 0 and purchase.bunches > 0
    if not is_taken_back { purchases.push(Purchase { ..purchase, bunches: kept }) }
    missing -= kept
  }

  if missing > 0 {
    purchases.push(Purchase { bunches: missing, bunch_size: @bunch_size, price: @price })
  }

  purchases
}

pub fn Flower.can_set_bought(self, bunches: Bunches) -> Bool {
  @is_covered_by(@cooler, @purchases_for(bunches))
}

pub fn Flower.can_set_cooler(self, stems: Stems) -> Bool { @is_covered_by(stems, @purchases) }

// Notes how many bunches the stall has left, where none means plenty.
pub fn Flower.set_left(edit self, left: Bunches?) {
  // The list may then ask for just that many, up to the most that the sheet holds.
  claim @on_sale() == min(left else max_bunches, max_bunches - bunches_in(@purchases))
  claim identical(self, Flower { ..old self, supply: @supply, is_sold_out: @is_sold_out })

  @is_sold_out = left == 0
  @supply = if left is some(bunches) and bunches > 0 {
    min(@bought() + bunches, max_bunches)
  } else {
    none
  }
}
