// A morning to try the program on.
import ./entry
import ./flower { Flower }
import ./money { Price }
import ./sheet { Kind, Recipe, Sheet }

const flowers = [
  Flower { name: "White rose", bunch_size: 10, price: 24, cooler: 6, supply: 3 },
  Flower { name: "Lisianthus", bunch_size: 10, price: 16 },
  Flower { name: "Tulip", bunch_size: 20, price: 9, cooler: 4 },
  Flower { name: "Ranunculus", bunch_size: 10, price: 14.50 },
  Flower { name: "Peony", bunch_size: 5, price: 22, supply: 2 },
  Flower { name: "Freesia", bunch_size: 10, price: 8.50, cooler: 7 },
  Flower { name: "Eucalyptus", bunch_size: 15, price: 7.50, cooler: 10 },
]

const recipes: List<(Kind, Text, Price, Text)> = [
  (:order, "Okafor bridal bouquet", 185, "18 white roses, 6 peonies or ranunculus, 5 eucalyptus"),
  (:order, "Hale funeral spray", 160, "20 white roses or lisianthus, 8 freesia, 10 eucalyptus"),
  (:order, "Hotel lobby", 95, "24 ranunculus or tulips, 6 eucalyptus"),
  (:order, "Mrs Lind, anniversary", 70, "12 white roses, 3 eucalyptus"),
  (:order, "Cafe tables", 40, "15 tulips or freesia"),
  (:bouquet, "Spring posy", 18, "5 tulips or ranunculus, 2 freesia or lisianthus, 1 eucalyptus"),
  (:bouquet, "Jam jar", 9, "3 tulips or freesia or ranunculus or lisianthus or peony"),
]

pub fn morning() -> Sheet {
  build() catch _ { panic("the sample is a valid sheet") }
}

fn build() -> Sheet {
  var sheet = Sheet.new()
  for index, flower in flowers { sheet.put_flower(index, flower) }
  for (kind, name, price, stems) in recipes {
    recipe = Recipe { name, price, needs: entry.needs(sheet, stems) }

    // allow(slow-guard): a recipe has only a few needs to check.
    sheet.insert_recipe(kind, sheet.recipes(kind).size, recipe)
  }

  sheet
}
