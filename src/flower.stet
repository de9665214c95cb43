// One row of the sheet: a flower, what the market has of it, and what the florist has.
import ./money { Money, Price }

// These are far above any shop's morning. They keep the totals from overflowing.
pub const max_bunch_size = 999
pub const max_bunches = 9_999
pub const max_stems = 99_999

pub type BunchSize = Int where 1 <= it <= max_bunch_size
pub type Bunches = Int where 0 <= it <= max_bunches
pub type Stems = Int where 0 <= it <= max_stems

// Commas and the word "or" are what separate the flowers in an order.
pub type Name = Text where is_name(it), "must be words with no comma and no \"or\""

fn is_name(text: Str) -> Bool {
  not text.is_empty()
    and text == text.words().list().join(" ")
    and not text.has(',')
    and not text.words().any(word => word.equals_no_case_ascii("or"))
}

// Prices and sizes differ from stall to stall, so a purchase keeps its own.
pub data Purchase { bunches: Bunches, bunch_size: BunchSize, price: Price }

pub data Flower {
  name: Name,
  bunch_size: BunchSize,
  price: Price,
  cooler: Stems = 0,
  purchases: List<Purchase> = [],

  // How many bunches can be had today, counting those that were bought. None means plenty.
  supply: Bunches? = none,
  is_sold_out: Bool = false,
} where purchases.sum(purchase => Int(purchase.bunches)) <= max_bunches

pub fn Flower.bought(self) -> Bunches { @purchases.sum(purchase => Int(purchase.bunches)) }

pub fn Flower.spent(self) -> Money {
  @purchases.sum(purchase => purchase.price * purchase.bunches)
}

pub fn Flower.in_hand(self) -> Size {
  @cooler + @purchases.sum(purchase => purchase.bunches * purchase.bunch_size)
}

// The stems that she'd have after buying so many more bunches.
pub fn Flower.stems_with(self, bunches: Size) -> Size { @in_hand() + bunches * @bunch_size }

// How many more bunches she could buy.
pub fn Flower.on_sale(self) -> Bunches {
  claim if @is_sold_out { result == 0 }
  claim if @supply is some(supply) { result == 0 or @bought() + result <= supply }

  if @is_sold_out { 0 } else { max((@supply else max_bunches) - @bought(), 0) }
}

// More bunches are bought at today's price, and fewer takes back the latest. The florist knows what
// she's carrying, so this doesn't ask whether the stall was thought to have them.
pub fn Flower.set_bought(edit self, bunches: Bunches) {
  claim @bought() == bunches

  var purchases = List<Purchase>(), missing = Int(bunches)
  for purchase in @purchases {
    kept = min(purchase.bunches, missing)
    if kept > 0 { purchases.push(Purchase { ..purchase, bunches: kept }) }
    missing -= kept
  }

  if missing > 0 {
    purchases.push(Purchase { bunches: missing, bunch_size: @bunch_size, price: @price })
  }

  @purchases = purchases
}

// Notes how many bunches the stall has left, where none means plenty.
pub fn Flower.set_left(edit self, left: Bunches?) {
  @is_sold_out = left == 0
  @supply = if left is some(bunches) and bunches > 0 {
    min(@bought() + bunches, max_bunches)
  } else {
    none
  }
}
