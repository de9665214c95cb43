# Reviews

## 2027-01-07, at 4b58f67
I read the program, and ran the built one in a real terminal and with `--print`. I tried:

- Odd prices and stems, pasted lines, odd spaces, long names, and throwing stems out along with the
  cooler, deleting, undo and the next day.
- 72 sessions of 700 random keys, forms and clicks, with the largest numbers, while the window was
  resized. None panicked, and each left a sheet that printed.
- Files that were cut short, linked, piped, moved while open, open in two windows or not sheets at
  all, and a hangup or SIGTERM 5 ms after a key. No file was overwritten, and that key was saved.
- 5,600 cheapest lists, each against the same sheet with its flowers in other orders.
- Printing sheets of 1,000 orders, which took under 3 s.

### Bug 1: an order "needs" a flower that won't finish it
Rose and Tulip come in bunches of 10, and both are sold out. The cooler has 3 Rose and 7 Tulip. The
orders are Hotel, of `10 Rose or Tulip`, and then Bridal, of `10 Rose`.

- **It did:** Bridal's row says `short: needs 10 Rose or Tulip`. Its details and the bench list say
  `short of 10 Rose or Tulip`. So I find 10 tulips at another stall, and record them with `+`. Bridal
  is now `short: needs 7 Rose`, and all 10 tulips are spare.
- **It should** name stems that would finish the order, such as 10 Rose, or 7 Rose and 3 Rose or
  Tulip. Tulips can only free Hotel's 3 roses. In an order, `10 Rose or Tulip` means that any mix will
  do, so she spends money on tulips and the bride still has no bouquet.

One order is enough. With an empty cooler and Rose sold out, the bench list says that an order of
`18 Rose, 2 Tulip or Rose` is `short of 20 Rose or Tulip`. After I buy 20 tulips, it's
`short of 18 Rose`. It lacked 18 Rose, and 2 Tulip or Rose, from the start.

### Bug 2, a small one: the cheapest list isn't the cheapest, with only eight flowers
The cooler is empty and the stalls have plenty. Add these flowers in this order, and eight orders of
one line each, and press `m`.

| Flower | Bunch | Price | Listed | Cheaper |
|-|-|-|-|-|
| Aster | 5 | 5.00 | 11 | |
| Daisy | 5 | 5.00 | 3 | 1 |
| Fern | 10 | 10.00 | 3 | 2 |
| Iris | 5 | 7.50 | 5 | 6 |
| Lily | 5 | 5.00 | 1 | |
| Peony | 5 | 5.00 | 4 | 3 |
| Rose | 20 | 30.00 | | |
| Tulip | 25 | 25.00 | | 3 |

The orders are `30 Tulip or Aster`, `23 Rose or Iris`, `2 Daisy or Lily`, `26 Rose or Iris or Fern`,
`26 Lily or Tulip or Aster`, `13 Daisy or Iris or Tulip`, `3 Lily or Daisy` and
`22 Peony or Iris or Tulip`.

- **It did:** under "Buying the cheapest allowed", it lists bunches for 162.50.
- **It should** cost at most 160.00. I bought the last column for that, and all eight were "ready".
  README.md only allows a dearer list where more than about 15 flowers are tangled together.

Reordering the flowers found a cheaper list for 11 of 200 random sheets of 8 flowers and 20 orders,
and for 72 of 200 with 12 flowers and 30 orders. On those, the list was at most about 1% too dear.

### For the owner to decide
Each of these may be deliberate, but could hurt.

- **Should recounting the cooler take the thrown-out stems off again?** With 14 in the cooler, I throw
  out 6, count the 8 that are there, and type that under `c`. The sheet now has 2 in hand, and 2 the
  next day. NOTES.md says to include the thrown-out stems in a recount, but the form doesn't.
- **Should typing replace the number under `x`?** This is NOTES.md's open question. With 60 in the
  cooler and 4 thrown out, `x`, `5`, Enter records 45. The same keys under `c` record 5.
- **Should deleting a flower forget what was spent on it?** I buy 2 bunches at 20.00 of a flower that
  no order names, throw them all out and press `d`. Spent goes from 40.00 to 0.00, and the notice only
  says that the flower was removed. NOTES.md's rule 6 has every cent charged somewhere.
- **Should a sheet that can't be saved be kept somewhere else?** If its file is moved, or a second
  window changes it, the screen says NOT SAVED, and the only copy is what's printed on quitting. I
  closed the terminal instead, and what I'd bought since was lost.

## 2027-01-07, a second look, at 3e4fbd5
The code is as it was for the review above, so its bugs stand. With the built program, I tried:

- 30,000 small sheets, making all that had no warning and buying the list. No promised piece was
  lost, and nothing more had to be bought.
- 4,000 bench lists against the program from before thrown-out stems, and 1,000 against the one from
  before orders had pieces. All were the same.
- 5,000 cheapest lists of 2 to 4 flowers, some with thousands of stems, against trying every way.
  None was too dear.
- 32 sessions of 50 actions at the market, checking the file and the totals after each against a
  separate count, and then undoing them all from two days on. All agreed.
- Plurals, long and wide names, keys behind dialogs, scrolling, small windows, a missing folder, an
  empty file, and a private file, which stayed private.
- Orders of many lines. A key took 0.07 s with 40 orders of 12 lines, and 4 to 7 s with 1,000 orders
  of 6 to 9. A held key lost nothing. Only with 1,000 orders did a hangup or SIGTERM drop keys from
  the seconds before it.

### Bug 3, a small one: some common plurals become a second flower
Lily of the valley, Gladiolus, Bird of paradise and Narcissus are each 20.00 for 10, with 12 in the
cooler. I add an order of `12 lilies of the valley, 5 gladioli, 3 birds of paradise, 10 narcissi`.

- **It did:** it says `"lilies of the valley" isn't on the sheet`, and offers to add it, and then the
  other three. I add each at 20.00 for 10, and none is refused. The order is "to buy", and the list
  is 5 bunches for 100.00, while all 48 stems in the cooler are spare.
- **It should** be "ready", with nothing to buy. NOTES.md says that a name is matched "as a singular
  or a plural", and gives no exception. The owner called the same thing a fault for Rose and Roses.

### For the owner to decide
Each of these may be deliberate, but could hurt.

- **Should an order have a warning if the list is about to change its stems?** The cooler has 10
  Lisianthus, Rose is 20.00 for 10, and Bridal is `10 Rose or Lisianthus`. It's "ready", and the bench
  list says to make it of 10 Lisianthus, with no warning. Yet the list buys 1 Rose for it. If I make
  it at once, as rule 12 allows, and then buy the list, the roses are wasted, and the sheet takes it
  to be made of them. So the next day's cooler has 10 Lisianthus and no Rose, the opposite of mine.
- **Should correcting a bunch's size say that it leaves what's bought alone?** I buy 2 bunches of
  Peony, listed as 10 each, for an order of 20. They turn out to have 5, so I correct that under `e`.
  The row shows Bunch 5 and Bought 2, but the order is still "ready" with 20, and nothing is listed.
  NOTES.md has the rule, but the notice is only "Saved Peony." For a price, `p` does say so.
- **Should two short orders both count on the same spare stems?** With 6 Rose in the cooler, sold
  out, and two orders of `10 Rose`, the bench list has each `short of 4 Rose`. That reads as 8 to
  find, but both together take 14, which isn't shown.
- **Should the market show the selected flower's whole name?** At 80 by 24, with a cost of 1,200.00
  and a flower sold out, "Eucalyptus parvifolia 60cm" and "Eucalyptus parvifolia 80cm" are both
  `Eucalyptus parvi…`. The table doesn't say which of them to buy.
