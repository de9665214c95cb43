# Dawn Flower Buying Sheet

This is a terminal program for a florist at the dawn market. You tell it the day's orders, the
substitutes that each customer allows and what's in your cooler. It pools the stems, rounds them to
bunches, and reworks the shopping list as prices change and flowers sell out. It ends with a bench
list, which says what to make from which stems, and which shop bouquets the leftovers can make.

Build it, and then name the file that holds your sheet. A new file is made at your first change.

    stet build -o tmp/dawn
    tmp/dawn tmp/today.json

Each change is saved as you make it. The keys `1` to `4` choose the Market, Orders, Bouquets and Bench
tabs, and ↑ and ↓ choose a row. On any tab, `u` undoes, `?` explains the tables and `q`
quits. Each tab's other keys are shown at the bottom of the screen.

## Try it on the sample
Start with a new file, as above, in a terminal of 80 by 24.

1. Press `t` to load the sample morning. The Buy column is the shopping list, in bunches.

       │Flower                  Bunch Price  Stall Need Cooler Bought Buy  Cost Spare │
       │White rose                 10 24.00 3 left   36      6      ·   3 72.00     · │
       │Lisianthus                 10 16.00 plenty   14      ·      ·   2 32.00     6 │

   Under the five orders are the day's totals.

       Spent 0.00   To buy 216.50   Then orders 550.00 − flowers = 333.50

2. Press Space to buy the white roses as listed. The notice under the totals says what happened.

       Bought 3 bunches of White rose at 24.00. To buy: White rose 3→0.

3. The peonies have gone, so press ↓ four times and then `s`.

       Peony is sold out. To buy: Peony 2→0.

   The bride allows ranunculus, so her order can still be made.

       │  1 Okafor bridal bouquet  to buy, with Ranunculus             185.00   138.80│

4. Buy the rest. Press ↑ three times to reach Lisianthus, and then press Space and ↓ six times over.
   All five orders are now ready.

       Spent 172.50   To buy 0.00   Then orders 550.00 − flowers = 377.50

5. Press `4` to see the bench list, which begins like this.

       ORDERS TO MAKE
       1. Okafor bridal bouquet: sells for 185.00, earns 138.80
           18 White rose
           6 Ranunculus (for Peony)
           5 Eucalyptus

6. Press `n` and then `y` to start the next day. The orders are gone, and the cooler has the 2
   Lisianthus that were left over.

       It's a new day, and the leftovers are in the cooler.

## Running a morning

### Make the list
On the Market tab, press `a` to add each flower, with the size and likely price of a bunch and the
stems in your cooler. You can edit it with `e`, or delete it with `d` if no order or bouquet names it.

On the Orders tab, press `a` to add an order, and type its stems as `18 white roses, 6 peonies or
ranunculus`. Each flower after an `or` is a substitute that the customer allows. If a flower isn't on
the sheet yet, you're asked for it. The top order is filled first, and `+` and `-` move an order up
and down. The keys `e`, `c` and `d` edit, copy and delete it, and `[` and `]` scroll its details. The
Bouquets tab has the same keys, for what the shop makes from the leftovers.

One order can be several like pieces, such as twelve table centres. Type the price and the stems of
one piece. Then fill in "How many", where blank means 1, and "Fewest they'll take", where blank means
all. From the top, each order gets the most whole pieces that can be made, or none if that's below
its fewest.

The list buys the flowers that the customers asked for, as far as the market has them. Press `m` on
the Market tab to switch to the cheapest list that they allow, or back again.

### Buy at the market
Choose a flower on the Market tab, and press one of these keys.

| Key | What it does |
|-|-|
| Space | It buys the bunches that are listed. |
| `+` and `-` | They buy one bunch, and take the last one back. |
| `b` | It asks how many bunches you just bought, and at what price. |
| `p` | It asks for today's price. |
| `s` | It marks the flower as sold out, or as on sale again. |
| `l` | It asks how many bunches the stall has left. |
| `c` | It asks how many stems are in the cooler. |
| `x` | It asks how many snapped or mouldy stems you've thrown out today, in all. Blank means 0. |

While you buy what's listed, at the sheet's prices, the rest of the list stays as it is. Any other
change to a flower, an order or the choice of list works it out afresh.

Each order's row looks ahead to when the list is bought. A row such as `to buy, 8 of 12: needs 20
Rose` says that the order will get 8 pieces, and that the market is 20 roses short for the other 4.
Its price and earnings are for those 8. If it gets none, the price is the whole order's. An order that
lacks `18 Rose, 2 Rose or Tulip` is finished by 18 roses, and 2 more stems of either flower. That's
for all its pieces, along with those that the higher orders have now.

Stems that you throw out are no longer in hand, though the Cooler, Bought and Stall columns stay as
they are. The market shows the selected flower's number under the table, and the bench list has them
all under THROWN OUT. You can't lower the cooler, or take back a bunch, to fewer stems than you've
thrown out, so lower that number first.

### Make up at the bench
The Bench tab says what to make from the stems in hand, what can't be finished, what's left over and
what the day earns. A partly made order is also among those that can't be finished, with the number
of pieces that remain. This command prints the same list.

    tmp/dawn tmp/today.json --print

Each line's stems are dealt round the pieces of an order, or of a batch of shop bouquets, so that they
share a scarce flower. The bench list and the details show like pieces together.

    1. Maids, 4 of 4: sells for 240.00, earns 240.00
      2 like this:
        4 Rose + 2 Lisianthus (for Rose)
      2 like this:
        3 Rose + 3 Lisianthus (for Rose)

You can start before the list is all bought, if you leave anything that has a warning under it. A
warning says that an order will need those stems once the list is bought, or that this order "gets
other stems". The second appears when, say, you could make it of lisianthus now, but the list is
buying roses for it. To use the lisianthus, mark the roses sold out or switch to the cheapest list.

### Start the next day
On the Bench tab, press `n` and then `y`. Whatever is on the bench list with no warning counts as
made, and all the other good stems go in the cooler. An order with a warning stays unchanged. A partly
made order stays in its place with its remaining pieces, and a fewest of 1. The new day keeps your
flowers, their prices and the shop bouquets, and starts with nothing bought, sold out or thrown out.

## Limits
- Deleting a flower takes its purchases off what's spent.
- If a save fails, or another window has changed the file, the screen says NOT SAVED and the program
  keeps trying. If you quit with `q` before it succeeds, the sheet is printed as JSON and the exit
  code is 1. Closing the terminal while it says NOT SAVED loses the unsaved work.
- Undo only goes back as far as when the sheet was opened.
- The screen is laid out for 80 by 24, and below 72 columns the market leaves some columns out. At 80
  columns, long names and long shortages are cut on their rows, so two flowers that start alike can
  look the same. A shortage is shown whole in its order's details.
- Each order's shortage is counted by itself, so two that are short may both be counting on the same
  spare stems.
- The sheet can't know where thrown-out stems came from, so it always takes them off the cooler and
  what you bought. If you recount the cooler, include any that came from it, since 8 in the cooler
  with 6 thrown out leaves 2 in hand. The forms under `c` and `e` remind you, and the notice says
  what's left.
- An order finds a flower by its singular or its plural, but only with these endings: `s` or `es`
  added (rose and roses, iris and irises), `y` and `ies` (peony and peonies), `f` and `ves` (leaf and
  leaves), and `us` and `i` (gladiolus and gladioli). The ending is on a name's last word, or the word
  before its first "of", or both. So `lilies of the valley` finds Lily of the valley, but `lilies`
  doesn't. You can't add a flower by a name that would find another.
- A price can be up to 1,000,000, a bunch can have 999 stems, and an order can have 999 pieces. The
  cooler holds 99,999 stems of a flower, and a line can have that many over all its pieces. You can buy
  9,999 bunches of a flower in a day, which is also what "plenty" means.
- Where substitutes tangle flowers together, even as few as eight, the list is the cheapest that a
  limited search finds. On trial mornings of up to 40 flowers, that was under 1% above the best list
  known on average, and under 4% at worst.
- A change takes under 0.1 s with 40 flowers and 40 orders, even of twelve pieces each, and a few
  seconds with 1,000 orders.

## What's proved, and what's only tested

### Checked on every call
The *plan* is all that the program works out from your sheet. The searches that count pieces, share
out stems and make the list aren't proved. Their answers are checked each time, and one that fails
gives an error in place of a plan. It's proved that any plan that gets past the checks keeps these
rules, both for the stems in hand and for those after the list is bought:

- Every stem from the cooler, the purchases and the list is in one order, is in one batch of shop
  bouquets, is left over, or was thrown out. Those that were thrown out are in nothing else.
- An order gets none of its pieces, or from its fewest up to all. It gets exactly the stems for
  those, from the flowers asked for and allowed.
- There's no way at all to give an order more pieces, in a number that it takes, along with the
  higher orders' pieces.
- No other way of making the same pieces gives a line more of the flower that it asked for, without
  giving less to a line above it, in its own order or a higher one.
- A batch of shop bouquets has exactly its count times its recipe, from the flowers that the recipe
  allows and the stems that the orders leave. From those stems, nobody could make more of one kind
  without making fewer of a higher one. The batches' lines take turns as the orders' do.
- The list has no more bunches than are on sale. Even buying the whole market wouldn't get an order
  more pieces, in a number that it takes, along with the higher orders' pieces. On the first-choice
  list, it wouldn't get a line more of its first choice either, unless a line above it got less.
- Once you have just the stems that the list would give you, the bench makes just the pieces that
  it promised.

### Proved
These always hold, unless the program gives an error in place of an answer.

- The costs of the orders and the leftovers add up to the purchases, each at its own price, and to
  the list too when looking ahead. Throwing stems out takes nothing off that. An order pays its
  share of each flower's good stems, rounded up or down to a cent, and nothing if it isn't made. It
  earns its price times its pieces, less that. The takings are the prices of the pieces and bouquets
  that are made.
- Dealing gives each piece the same number of a line's stems, and only flowers that the line was
  given. The pieces add up to those stems, and within a line two differ by at most one stem of any
  flower. Which piece gets which, and that like ones are together, is only tested.
- Buying with Space or `+` adds just the new bunches' stems and price, and changes no order and no
  other flower. If they were listed, the list loses just those. Buying with `b` is only tested.
- Counting a stall leaves just that many bunches on sale, up to the most that the sheet holds.
- The rule for the warnings only clears an order or a batch of bouquets to be made now if that leaves
  the stems for every piece that the list promised. That the bench list and the next day follow this
  rule is only tested.
- The plan only clears an order to be made now if it takes no more of any flower than it gets once
  the list is bought, and the next day only counts those orders as made. That the bench list has a
  warning under each of the others, and in which words, is only tested.
- No order or bouquet refers to a flower that isn't on the sheet. Deleting a flower is refused just
  when one names it, and otherwise they all ask for and allow the same flowers as before. Adding,
  removing or moving an order or a bouquet changes nothing else that you typed.
- When the next day starts, each good stem is in something that counts as made, or goes in the
  cooler. Each piece counts as made, or stays in its order, in its place. No thrown-out stem is
  carried over. The next day is refused just when the cooler can't hold a flower's stems. That just
  the things with no warning count as made is only tested.
- The plan behind the screen is always that of the sheet as it is now.
- What a save writes reads back as the same sheet, provided that no two flowers share a name. A file
  where they do is refused, and no edit of a sheet leads to that.
- Only a save changes a file, and only after it finds that the file is missing or holds a sheet. What
  another program writes in the instant between that look and the save could be lost.

### Only tested
The proofs stop at the plan and at the sheet's own edits. Tests cover the rest:

- Every sheet gets a plan, with no error. That's tried at the largest numbers, and with up to 9,200
  flowers.
- The list is the cheapest and has no spare bunch, and the saving from switching lists is right.
  Small sheets are checked by trying every way, and larger ones against the lists for their parts.
- A small sheet that's edited by hand gets as good a list as a new one.
- Any mix of what an order lacks finishes it, no fewer stems would, and the right lines lack them.
  That's checked by trying every mix on small sheets.
- A singular or a plural finds the right flower, and a new name is refused if an order would find
  another flower by it.
- What you type is read rightly, and each key and form makes the right edit. That includes taking
  back a purchase, undo, `x`, and refusing a change that would leave fewer stems than are thrown out.
- The words and numbers on the screen and in the printed list are right. That includes each order's
  status, the notices, each warning's place, the count of what's kept back, and the example above.
  All of an order's details can be read at 80 by 24.
- Each change is saved in time, despite kills and disk faults, and a second window doesn't overwrite
  the first one's work.
