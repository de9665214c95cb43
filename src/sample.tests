import ./app { App }
import ./builders { in_cooler }
import ./screen { bench_text, down, type_keys, up }

// If this has to change, so does the example.
test "README.md's example runs as shown" {
  var state = App(Sheet.new())
  var screen = type_keys(edit state, "t")
  expect screen.contains("""
    │Flower                  Bunch Price  Stall Need Cooler Bought Buy  Cost Spare │
    │White rose                 10 24.00 3 left   36      6      ·   3 72.00     · │
    │Lisianthus                 10 16.00 plenty   14      ·      ·   2 32.00     6 │
    """)
  expect screen.contains("Spent 0.00   To buy 216.50   Then orders 550.00 − flowers = 333.50")

  screen = type_keys(edit state, " ")
  expect screen.contains("Bought 3 bunches of White rose at 24.00. To buy: White rose 3→0.")

  screen = type_keys(edit state, "{down.repeat(4)}s")
  expect screen.contains("Peony is sold out. To buy: Peony 2→0.")
  expect screen.contains(
    "│  1 Okafor bridal bouquet  to buy, with Ranunculus             185.00   138.80│"
  )

  screen = type_keys(edit state, up.repeat(3) + " {down}".repeat(6))
  expect screen.contains("Orders · 5 ready")
  expect screen.contains("Spent 172.50   To buy 0.00   Then orders 550.00 − flowers = 377.50")

  expect type_keys(edit state, "4").contains("6 Ranunculus (for Peony)")
  expect bench_text(state.sheet).starts_with("""
    ORDERS TO MAKE
    1. Okafor bridal bouquet: sells for 185.00, earns 138.80
        18 White rose
        6 Ranunculus (for Peony)
        5 Eucalyptus

    """)

  screen = type_keys(edit state, "ny")
  expect screen.contains("It's a new day, and the leftovers are in the cooler.")
  expect state.sheet.orders.is_empty() and in_cooler(state.sheet) == [0, 2, 0, 0, 0, 0, 0]
}
