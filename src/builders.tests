// Builds the sheets and the needs that tests start from.
import ./entry
import ./flower { Flower, Stems }
import ./money { Price }
import ./needs { Need, Pick }
import ./plan { Plan }
import ./sheet { Kind, Pieces, Recipe, Sheet }

pub fn need(stems: Size, choices: [Size]) -> Need { Need { stems, choices } }
pub fn pick(flower: Size, stems: Size) -> Pick { Pick { flower, stems } }

// A flower that's 20.00 for 10, at a stall that has plenty.
pub fn on_sale(name: Str, cooler: Stems = 0) -> Flower {
  Flower { name, bunch_size: 10, price: 20, cooler }
}

pub fn sold_out(name: Str, cooler: Stems = 0) -> Flower {
  Flower { ..on_sale(name, cooler), is_sold_out: true }
}

// For a test in which only the flowers' names matter.
pub fn named(names: [Str]) -> List<Flower> { names.map(name => on_sale(name)) }

pub fn sheet_of(flowers: [Flower]) -> Sheet {
  var sheet = Sheet.new()
  for index, flower in flowers { sheet.put_flower(index, flower) }
  sheet
}

// Adds an order or a shop bouquet below the others. Its stems are as the florist would type them.
pub fn add(
  edit sheet: Sheet,
  kind: Kind,
  name: Str,
  stems: Str,
  price: Price = 100,
  pieces: Pieces = 1,
  fewest: Pieces? = none,
) {
  recipe = Recipe { name, price, needs: entry.needs(sheet, stems), pieces, fewest }
  sheet.insert_recipe(kind, sheet.recipes(kind).size, recipe)
}

pub fn with_list_bought(take sheet: Sheet) -> Sheet {
  for index, listed in Plan(sheet).after_list.bunches {
    sheet.change_flower(index, flower => flower.set_bought(listed))
  }

  sheet
}

pub fn in_cooler(sheet: Sheet) -> List<Int> { sheet.flowers.map(flower => Int(flower.cooler)) }
