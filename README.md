# Dawn Flower Buying Sheet

A florist's table for the dawn market, in the terminal. It pools the stems of the day's orders,
rounds them to bunches, and reworks the shopping list as prices change and flowers sell out. It ends
with a bench list, and the shop bouquets that the leftovers can make.

    stet build -o tmp/dawn
    tmp/dawn tmp/today.json            # open a sheet, or start one. Press t to try a sample
    tmp/dawn tmp/today.json --print    # print its bench list

Each change is saved as it's made. Arrows move, `1` to `4` choose a tab, `u` undoes, `?` explains
the table and `q` quits.

| Tab | Keys |
|-|-|
| Market | `p` price, `b` bunches just bought, Space buy as listed, `+` `-` one bunch, `s` sold out, `l` bunches left, `c` cooler, `m` first choices or cheapest, `a` `e` `d` add, edit or delete a flower |
| Orders, Bouquets | `a` `e` `c` `d` add, edit, copy or delete, `+` `-` raise or lower priority. The top one is filled first |
| Bench | `n` start the next day, with the leftovers in the cooler |

An order's stems are typed as `18 white roses, 6 peonies or ranunculus`. Each flower after an `or`
is a substitute that the customer allows. If a flower isn't on the sheet yet, you're asked for it.

## How sure it is
**Checked on every call.** The search that shares out stems isn't proved. Its answer is checked
each time, and a wrong one would be an error, not a plan. It's proved that any plan that gets past
the checks keeps these rules, both for the stems in hand and for those after the list is bought:

- Every stem is in one order, is in one batch of shop bouquets, or is left over.
- An order that's made gets exactly its stems, from the flowers asked for and allowed. One that
  isn't made gets none.
- An order is only turned down if there's no way at all to make it along with the higher orders
  that are made.
- No other way of making the same orders gives a line more of the flower that it asked for, without
  giving less to a line above it, in its own order or a higher one.
- The list has no more bunches than are on sale. An order that it leaves short couldn't be made
  along with the higher ones even by buying the whole market. On the first-choice list, buying the
  whole market wouldn't get a line more of its first choice either, unless a line above it got less.

**Proved.** The costs charged to the orders and the leftovers add up to the amounts that were shared
out, to the cent. No order or bouquet refers to a flower that isn't on the sheet.

**Only tested.** Counting stems and money from the cooler and the purchases; each order's share of
the cost; what goes in a shop bouquet; that the list is the cheapest, and that no more shop bouquets
could be made (both against trying every way, on small sheets); reading typed orders and editing the
sheet; the screen and the printed list; and saving, under kills, disk faults and a second window.

On a large sheet whose substitutes are tangled together, the list is the cheapest that a limited
search finds, which may be a few percent above the best. A change takes under 0.1 s with 40 flowers
and 40 orders, and a few seconds with 1,000 orders.
