import json
import ./sample
import ./screen { bench_text }

fn after_buying(bought: [Int]) -> Sheet {
  var sheet = sample.morning()
  for index, count in bought {
    sheet.change_flower(index, flower => flower.set_bought(count))
  }

  sheet
}

// Mrs Lind will need 2 of the spray's roses, and the spray 2 of the jam jars' lisianthus. The
// list buys ranunculus for the hotel.
test "the bench list accounts for the whole morning" {
  expect bench_text(after_buying([2, 2, 2, 0, 2, 1, 1])) == """
    ORDERS TO MAKE
    1. Okafor bridal bouquet: sells for 185.00, earns 123.87
        18 White rose
        6 Peony
        5 Eucalyptus
    2. Hale funeral spray: sells for 160.00, earns 119.03
        8 White rose + 12 Lisianthus (for White rose)
        8 Freesia
        10 Eucalyptus
        an order will need some of these stems once the list is bought
    3. Hotel lobby: sells for 95.00, earns 83.38
        24 Tulip (for Ranunculus)
        6 Eucalyptus
        it gets other stems once the list is bought
    5. Cafe tables: sells for 40.00, earns 33.86
        15 Tulip

    CAN'T BE FINISHED FROM THE STEMS IN HAND
    4. Mrs Lind, anniversary
        short of 4 White rose

    SHOP BOUQUETS
    1 × Spring posy at 18.00
        5 Tulip
        2 Freesia
        1 Eucalyptus
    6 × Jam jar at 9.00
      1 like this:
        2 Freesia (for Tulip) + 1 Lisianthus (for Tulip)
      2 like this:
        1 Freesia (for Tulip) + 2 Lisianthus (for Tulip)
      3 like this:
        1 Freesia (for Tulip) + 1 Lisianthus (for Tulip) + 1 Peony (for Tulip)
        an order will need some of these stems once the list is bought

    LEFT OVER
        1 Peony
        3 Eucalyptus

    MONEY
        Orders                            480.00
        Shop bouquets, if they sell        72.00
        Spent at the market              -158.00
        The day earns                     394.00

    STILL TO BUY
    1 bunch of White rose: 24.00
    3 bunches of Ranunculus: 43.50
    """
}

test "a sheet from before there were pieces opens, and its jam jars are dealt out" {
  sheet = json.decode_saved<Sheet>("""
    \{"flowers": [
      \{"name": "Tulip", "bunch_size": 10, "price": 9, "cooler": 4},
      \{"name": "Freesia", "bunch_size": 10, "price": 8, "cooler": 5}
    ], "bouquets": [\{"name": "Jam jar", "price": 9, "needs": [\{"stems": 3, "choices": [0, 1]}]}]}
    """)
  jars = """
      1 like this:
        2 Tulip + 1 Freesia (for Tulip)
      2 like this:
        1 Tulip + 2 Freesia (for Tulip)
    """

  expect bench_text(sheet).contains("3 × Jam jar at 9.00\n{jars}\n\n")
  expect details(sheet, Plan(sheet), :bouquet, 0).map(line => line.text).join("\n").ends_with(jars)
}
