// A morning to try the program on.
import ./entry
import ./flower { BunchSize, Bunches, Flower, Stems }
import ./money { Price }
import ./sheet { Kind, Recipe, Sheet }

// Each has its name, the size and price of a bunch, its stems in the cooler and its supply.
const flowers: List<(Text, BunchSize, Price, Stems, Bunches?)> = [
  ("White rose", 10, 24, 6, 3),
  ("Lisianthus", 10, 16, 0, none),
  ("Tulip", 20, 9, 4, none),
  ("Ranunculus", 10, 14.50, 0, none),
  ("Peony", 5, 22, 0, 2),
  ("Freesia", 10, 8.50, 7, none),
  ("Eucalyptus", 15, 7.50, 10, none),
]

const recipes: List<(Kind, Text, Price, Text)> = [
  (:order, "Okafor bridal bouquet", 185, "18 white roses, 6 peonies or ranunculus, 5 eucalyptus"),
  (:order, "Hale funeral spray", 160, "20 white roses or lisianthus, 8 freesia, 10 eucalyptus"),
  (:order, "Hotel lobby", 95, "24 ranunculus or tulips, 6 eucalyptus"),
  (:order, "Mrs Lind, anniversary", 70, "12 white roses, 3 eucalyptus"),
  (:order, "Cafe tables", 40, "15 tulips or freesia"),
  (:bouquet, "Spring posy", 18, "5 tulips or ranunculus, 2 freesia or lisianthus, 1 eucalyptus"),
  (:bouquet, "Jam jar", 9, "3 tulips or freesia or ranunculus or lisianthus or peony"),
]

pub fn morning() -> Sheet {
  build() catch _ { panic("the sample is a valid sheet") }
}

fn build() -> Sheet {
  var sheet = Sheet.new()
  for index, (name, bunch_size, price, cooler, supply) in flowers {
    // allow(slow-guard): a new flower has no purchases to add up.
    flower = Flower { name: entry.flower_name(name), bunch_size, price, cooler, supply }
    sheet.put_flower(index, flower)
  }

  for (kind, name, price, stems) in recipes {
    recipe = Recipe { name, price, needs: entry.needs(sheet, stems) }

    // allow(slow-guard): a recipe has only a few needs to check.
    sheet.insert_recipe(kind, sheet.recipes(kind).size, recipe)
  }

  sheet
}
