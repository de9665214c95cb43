# Dawn Flower Buying Sheet

A florist's table for the dawn market, in the terminal. It pools the stems of the day's orders,
rounds them to bunches, and reworks the shopping list as prices change and flowers sell out. It ends
with a bench list, and the shop bouquets that the leftovers can make.

    stet build -o tmp/dawn
    tmp/dawn tmp/today.json            # open a sheet, or start one. Press t to try a sample
    tmp/dawn tmp/today.json --print    # print its bench list

Each change is saved as it's made. Arrows move, `1` to `4` choose a tab, `u` undoes, `?` explains
the table and `q` quits.

| Tab | Keys |
|-|-|
| Market | `p` price, `b` bunches just bought, Space buy as listed, `+` `-` one bunch, `s` sold out, `l` bunches left, `c` cooler, `x` stems thrown out, `m` first choices or cheapest, `a` `e` `d` add, edit or delete a flower |
| Orders, Bouquets | `a` `e` `c` `d` add, edit, copy or delete, `+` `-` raise or lower priority, `[` `]` scroll the details. The top one is filled first |
| Bench | `n` start the next day, with the leftovers in the cooler. What has a warning is kept back |

While you buy what's listed, at the sheet's prices, the rest of the list stays as it is.

An order's stems are typed as `18 white roses, 6 peonies or ranunculus`. Each flower after an `or`
is a substitute that the customer allows. If a flower isn't on the sheet yet, you're asked for it.

A flower is found by its singular or its plural, whichever is on the sheet. These are matched, and no
others are:

| Ending | As in |
|-|-|
| `s` or `es` added | rose and roses, iris and irises |
| `y` and `ies` | peony and peonies |
| `f` and `ves` | galax leaf and galax leaves |
| `us` and `i` | gladiolus and gladioli |

The ending is on a name's last word, or the word before its first "of", or both. So `lilies of the
valley` finds Lily of the valley, but `lilies` doesn't. You can't add a flower by a name that would
find another.

## What's short, and what should wait
An order that's `short of 18 Rose, 2 Rose or Tulip` is finished by 18 roses, and 2 more stems of either
flower. That's for all its pieces, along with those that the higher orders have now. Each order is
counted by itself, so two that are short may both be counting on the same spare stems.

The bench list only uses the stems in hand, so it warns of anything that takes stems which an order
will need once the list is bought. It also warns of an order that "gets other stems once the list is
bought", as when you could make it of lisianthus now, but the list is buying roses for it. To use the
lisianthus, mark the roses sold out or switch to the cheapest list.

## Snapped or mouldy stems
On the Market tab, `x` asks how many of the selected flower you've thrown out today, in all. Blank
means 0. Those stems are no longer in hand, so the list is worked out afresh. The Cooler, Bought and
Stall columns stay as they are, and the flower's good stems share what you spent on it.

Once any are thrown out, the market shows the selected flower's number under the table, and the bench
list has them all under THROWN OUT. The next day starts with none.

If you recount the cooler, include any thrown-out stems that came from it. The sheet can't know where
they came from, so it always takes them off the cooler and what you bought: 8 in the cooler, with 6
thrown out, leaves 2 in hand. The forms under `c` and `e` remind you, and the notice says what's left.

You can't lower the cooler, or take back a bunch, to fewer stems than you've thrown out. Lower that
number first.

## Several pieces alike
One order can be twelve table centres. Type the price and the stems of one piece, and then:

- **How many**, from 1 to 999, or blank for 1. A line may have 99,999 stems over all the pieces.
- **Fewest they'll take**, from 1 up to that, or blank for all.

From the top, each order gets the most whole pieces that can be made, or none if that's below its
fewest. A row such as `to buy, 8 of 12: needs 20 Rose` says that it gets 8 once the list is bought,
and that the market is 20 roses short for the other 4. Its price and earnings are for those 8. If it
gets none, the price is the whole order's.

The bench list and the details deal each line's stems round the pieces, so that they share a scarce
flower, and show like pieces together. They do the same for a batch of shop bouquets.

    1. Maids, 4 of 4: sells for 240.00, earns 240.00
      2 like this:
        4 Rose + 2 Lisianthus (for Rose)
      2 like this:
        3 Rose + 3 Lisianthus (for Rose)

A partly made order is also among those that can't be finished, with the number remaining. The next
day keeps those pieces in its place, with a fewest of 1. An order with a warning stays unchanged.

## How sure it is
**Checked on every call.** The searches that count pieces, share out stems and make the list
aren't proved. Their answers are checked each time, and one that fails gives an error, not a plan.
It's proved that any plan that gets past the checks keeps these rules, both for the stems in hand
and for those after the list is bought:

- Every stem from the cooler, the purchases and the list is in one order, is in one batch of shop
  bouquets, is left over, or was thrown out. Those that were thrown out are in nothing else.
- An order gets none of its pieces, or from its fewest up to all. It gets exactly the stems for
  those, from the flowers asked for and allowed.
- There's no way at all to give an order more pieces, in a number that it takes, along with the
  higher orders' pieces.
- No other way of making the same pieces gives a line more of the flower that it asked for, without
  giving less to a line above it, in its own order or a higher one.
- A batch of shop bouquets has exactly its count times its recipe, from the flowers that the recipe
  allows and the stems that the orders leave. From those stems, nobody could make more of one kind
  without making fewer of a higher one. The batches' lines take turns as the orders' do.
- The list has no more bunches than are on sale. Even buying the whole market wouldn't get an order
  more pieces, in a number that it takes, along with the higher orders' pieces. On the first-choice
  list, it wouldn't get a line more of its first choice either, unless a line above it got less.
- Once you have just the stems that the list would give you, the bench makes just the pieces that
  it promised.

**Proved.** These always hold, unless the program gives an error in place of an answer.

- The costs of the orders and the leftovers add up to the purchases, each at its own price, and to
  the list too when looking ahead. Throwing stems out takes nothing off that. An order pays its
  share of each flower's good stems, rounded up or down to a cent, and nothing if it isn't made. It
  earns its price times its pieces, less that. The takings are the prices of the pieces and bouquets
  that are made.
- Dealing gives each piece the same number of a line's stems, and only flowers that the line was
  given. The pieces add up to those stems, and within a line two differ by at most one stem of any
  flower. Which piece gets which, and that like ones are together, is only tested.
- Buying with Space or `+` adds just the new bunches' stems and price, and changes no order and no
  other flower. If they were listed, the list loses just those. Buying with `b` is only tested.
- Counting a stall leaves just that many bunches on sale, up to the most that the sheet holds.
- The rule for the bench list's warnings only clears an order or a batch of bouquets to be made now
  if that leaves the stems for every piece that the list promised. That the bench list and the next
  day follow this rule is only tested.
- The plan only clears an order to be made now if it takes no more of any flower than it gets once
  the list is bought, and the next day only counts those orders as made. That the bench list has a
  warning under each of the others, and which one, is only tested.
- No order or bouquet refers to a flower that isn't on the sheet. Deleting a flower is refused just
  when one names it, and otherwise they all ask for and allow the same flowers as before. Adding,
  removing or moving an order or a bouquet changes nothing else that you typed.
- When the next day starts, each good stem is in something that counts as made, or goes in the
  cooler. Each piece counts as made, or stays in its order, in its place. No thrown-out stem is
  carried over. The next day is refused just when the cooler can't hold a flower's stems. That just
  the things with no warning count as made is only tested.
- The plan behind the screen is always that of the sheet as it is now.
- What a save writes reads back as the same sheet, provided that no two flowers share a name. A file
  where they do is refused, and no edit of a sheet leads to that.
- Only a save changes a file, and only after it finds that the file is missing or holds a sheet. What
  another program writes in the instant between that look and the save could be lost.

**Only tested.** The proofs stop at the plan and at the sheet's own edits, so these are tested:

- That every sheet gets a plan, with no error. That's tried at the largest numbers, and with up to
  9,200 flowers.
- That the list is the cheapest and has no spare bunch, against trying every way on small sheets,
  and what switching lists would save. Larger sheets are compared with the lists for their parts.
- That a sheet that's edited by hand gets as good a list as a new one, on small sheets.
- That any mix of what an order lacks finishes it, and that no fewer stems would, against trying
  every mix on small sheets. So is which of its lines lack them.
- Which flower a singular or a plural finds, and that a new name is refused if an order would find
  another flower by it.
- Reading what's typed, which edit each key and form makes, taking back a purchase, and undo.
  That includes `x`, and refusing a change that would leave fewer stems than are thrown out.
- The words and numbers on the screen and in the printed list, including each order's status, the
  notices, and that each warning is under the order or bouquet that it's about. That includes the
  count of what's kept back, and that all of an order's details can be read at 80 by 24.
- That each change is saved, and when, under kills and disk faults, and that a second window doesn't
  overwrite the first one's work.

Where substitutes tangle many flowers together, even as few as eight, the list is the cheapest that a
limited search finds. On trial mornings of up to 40 flowers, that was under 1% above the best list
known on average, and under 4% at worst. A change takes under 0.1 s with 40 flowers and 40 orders,
even of twelve pieces each, and a few seconds with 1,000 orders.
