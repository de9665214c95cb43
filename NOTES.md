# Notes

## Open questions
There are none.

## Rules that must always hold
1. Every stem is in one arrangement, is counted as left over, or was thrown out. None is promised
   twice, and one that I've thrown out never goes into an order, a shop bouquet or the next day's
   cooler.
2. A customer only gets the flowers that she asked for, or substitutes that she allowed.
3. An order gets none of its pieces, or from its fewest up to all. It never loses a piece to a lower
   order, and gets the most that can be made along with the higher orders' pieces.
4. A piece gets exactly its recipe or nothing, so one that can't be finished holds nothing back. The
   pieces add up to the stems that their order or batch was given. Within a line, two pieces differ
   by at most one stem of any flower.
5. An order never gets a substitute just so that a lower order can have the flower that it asked
   for. But no piece that could be finished is given up for a first choice, so a higher order does
   take an allowed substitute where that's the only way to finish a lower one's piece.
6. If I buy just what the list says, I visit each stall once, pay what it said, and can make every
   piece that it promised. The list is in whole bunches, and never asks for more than the stall has.
7. Every cent that I spend is charged to one arrangement or to the leftovers.
8. The stems that an order lacks, in any mix that the words allow, are enough for all its pieces
   along with the higher orders' present pieces. No fewer would be.
9. Whatever has no warning on the bench list can be made at once, without costing any order, itself
   included, a piece that the list promised. An order with no warning uses only stems that it would
   still get once the list is bought.
10. Starting the next day never drops an order that I was warned not to make, and every stem that
    wasn't made up or thrown out is in the cooler. The pieces made and those remaining add up to
    what was ordered.
11. What I typed is still there after a crash, and a file that can't be read is never overwritten.

## Other rules

### Orders and shop bouquets
- An order's priority is its place in the list, so there are no ties.
- An order of one piece doesn't say "1 of 1". Among those that can't be finished, "4 of 12" counts
  the pieces that remain, even if that's all.
- A fewest that's left blank stays blank, so it still means all if I change how many. A shop bouquet
  has neither number.
- A line with too many stems over all the pieces is refused at the stems' field.
- An order is "to buy" if it gets more pieces after the list than now, and "outranked" if fewer.
  Otherwise it's "ready", or "short" if it gets none.
- One line of an order may be filled with a mix of its flower and its substitutes, which are all
  equally good.
- Once it's decided how many pieces are made, the lines take turns, from the top order down and
  within an order as typed. A line has one turn for all its pieces. Each gets as many stems as it
  can of the flower that it asked for, however many later lines must take substitutes for it, even
  in its own order. That goes for the bench, for what the orders get once either list is bought, and
  for what the first-choice list buys.
- Each line's stems are dealt round the pieces one at a time, from the first piece: the flower asked
  for, then the substitutes as typed. So are those of a batch of two or more shop bouquets.
- What an order lacks goes by its own lines. The higher orders keep their pieces, though they may
  move to flowers that they allow. Its lines are filled as far as they can be, those with the fewest
  flowers to choose from first, and then as typed. Each lacks the rest, and those that allow the same
  flowers are then added together. Flowers and parts are in the market's order: "Rose", then "Rose or
  Tulip". Its row says that in place of its substitutes, and the market lists it among the first.

### The list and the money
- On the first-choice list, a substitute that's already in hand doesn't stop the flower that was
  asked for from being bought. The cheapest list is chosen by cost alone, so it uses such a
  substitute, and may not buy what would give a higher order its first choice.
- Nothing is bought for a piece that the market can't complete, or for shop bouquets.
- The list that I'm following is the same when I print it or open the sheet again, and undo brings
  back the one that I had. If I edit the file by hand, the list keeps every rule, and is only held if
  the list for the edited sheet would have had all that I've bought from it.
- The saving in the market's title compares what's left of my list with what `m` would give me.
- A bunch keeps the price and the size that it was bought at. To correct it, I take it back and buy
  it again. When I change a bunch's size, the notice says so, with how many bunches were bought at
  any other and how many stems they still count as.
- A purchase is recorded even if the stall was marked sold out.
- Stems from the cooler cost nothing today, since they were paid for on another day. So earnings
  add up to the day's cash, and aren't a bookkeeper's margin.
- All the good stems of a flower, including the cooler's, share what's spent on it equally. So an
  order's earnings can change when more of its flowers are bought or thrown out. If every stem is
  thrown out, no order pays for them, and the day still does.

### Warnings and the next day
- Each order on the bench list, from the top, and then each batch of shop bouquets, has the first of
  these warnings that fits, which covers all its pieces:
  - The usual warning, if it takes stems that an order is to get once the list is bought, or if its
    own remaining pieces couldn't then be made from the stems that no other is to get. For an
    outranked order, this says that a higher order will need the stems.
  - "It gets other stems", if it's an order that takes more of any flower now than it gets once the
    list is bought. What's below it is judged as if I made it anyway.
  - The usual warning again, if it's only safe when I do make an order that gets other stems. So a
    bouquet or a lower order never counts on the stems that such an order would have given up.
- The next day's question says how many orders and batches have a warning. The next day is refused if
  the cooler can't hold a flower's stems, counting theirs too.

### Names
- In an order, a flower's name is matched whatever its capitals or kind of space, but never in part.
  It can't have a comma or the word "or".
- If a name could mean several flowers, it finds the one that it spells exactly. Failing that, it
  finds one that only differs in its last word, where "us" and "i" come after the other endings.
- A flower can't be renamed, any more than added, if an order would find another flower by the new
  name. But a saved sheet may already have both "Rose" and "Roses". Then their stems aren't pooled,
  and I can edit either if I leave its name alone. With "Peonys" and "Peonies" on the sheet, an order
  for "Peony" finds the first, so that may be renamed "Peony".

### The screen and the file
- No more of a flower can be thrown out than its stems in the cooler and bought, under `x` or in a
  file. The field under `x` opens with its number there to edit, so Enter alone keeps it.
- The notice has two rows, and takes more if it needs them to say what was done. What that changed
  in the plan comes after, and may be cut off. When a change to a flower gives an order more or fewer
  pieces, that says how many.
- A change is saved 20 ms after its key.
