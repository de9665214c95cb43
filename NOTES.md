# Notes

## Open questions
- **What about a shop bouquet that was only safe because an order above it would be made now?** If
  that order "gets other stems" and is kept back, the bouquet may have stems that the order is to
  get. The bouquets' rule is to stay as it is, so such a bouquet has the usual warning, as does a
  lower order whose remaining pieces were counting on those stems. Otherwise rule 12 would break.

## Rules that must always hold
1. Every stem is in one arrangement, is counted as left over, or was thrown out. None is promised
   twice.
2. A customer only gets the flowers that she asked for, or substitutes that she allowed.
3. An order gets none of its pieces, or from its fewest up to all. It never loses a piece to a lower
   order, and gets the most that can be made along with the higher orders' pieces.
4. A piece gets all of its stems or none, so one that can't be finished holds nothing back.
5. If I buy just what the list says, I visit each stall once, pay what it said, and can make every
   piece that it promised. The list is in whole bunches, and never asks for more than the stall has.
6. Every cent that I spend is charged to one arrangement or to the leftovers.
7. What I typed is still there after a crash, and a file that can't be read is never overwritten.
8. An order never gets a substitute just so that a lower order can have the flower that it asked
   for.
9. No piece that could be finished is given up to get a line its first choice. So a higher order
   does take an allowed substitute where that's the only way to finish a lower one's piece.
10. Starting the next day never drops an order that I was warned not to make, and every stem that
    wasn't made up or thrown out is in the cooler. The pieces made and those remaining add up to
    what was ordered.
11. Each piece has exactly its recipe, and the pieces add up to the stems that their order or batch
    was given. Within a line, two pieces differ by at most one stem of any flower.
12. Whatever has no warning on the bench list can be made at once, without costing any order, itself
    included, a piece that the list promised.
13. A stem that I've thrown out never goes into an order, a shop bouquet or the next day's cooler.
14. The stems that an order lacks, in any mix that the words allow, are enough for all its pieces
    along with the higher orders' present pieces. No fewer would be.
15. An order with no warning uses only stems that it would still get once the list is bought.

## Other rules
- An order's priority is its place in the list, so there are no ties.
- An order of one piece doesn't say "1 of 1".
- A fewest that's left blank stays blank, so it still means all if I change how many. A shop bouquet
  has neither number.
- A line with too many stems over all the pieces is refused at the stems' field.
- An order sells for its price times the pieces made. The tables show that for the pieces made once
  the list is bought, or the whole order's price if none is.
- An order is "to buy" if it gets more pieces after the list than now, and "outranked" if fewer.
  Otherwise it's "ready", or "short" if it gets none.
- What an order lacks is always for all of its pieces, and not for its fewest. Its row says that in
  place of its substitutes, and the market lists it among the first.
- What it lacks goes by its own lines. The higher orders keep their pieces, though they may move to
  flowers that they allow. Its lines are filled as far as they can be, those with the fewest flowers
  to choose from first, and then as typed. Each lacks the rest, and those that allow the same flowers
  are then added together. Flowers and parts are in the market's order: "Rose", then "Rose or Tulip".
- When a change to a flower gives an order more or fewer pieces, the notice says how many.
- Each line's stems are dealt round the pieces one at a time, from the first piece: the flower asked
  for, then the substitutes as typed. So are those of a batch of two or more shop bouquets.
- Among those that can't be finished, "4 of 12" counts the pieces that remain, even if that's all.
- One line of an order may be filled with a mix of its flower and its substitutes, which are all
  equally good.
- Once it's decided how many pieces are made, the lines take turns, from the top order down and
  within an order as typed. A line has one turn for all its pieces. Each gets as many stems as it
  can of the flower that it asked for, however many later lines must take substitutes for it, even
  in its own order. That goes for the bench, for what the orders get once either list is bought, and
  for what the first-choice list buys.
- The list buys first choices unless I switch it. The cheapest list is chosen by cost alone, so it
  may not buy what would let a higher order have its first choice.
- When I buy some or all of a flower's listed bunches at the sheet's price, either list loses just
  those. It's the same list when I print it or open the sheet again, and undo brings back the one
  that I had. Any other change to a flower, an order or the choice of list works it out afresh.
- A sheet that I've edited by hand has a list that keeps every rule. It's only held if the list for
  the edited sheet would have had all that I've bought from it.
- The saving in the market's title compares what's left of my list with what `m` would give me.
- Nothing is bought for a piece that the market can't complete, or for shop bouquets.
- On the first-choice list, a substitute that's already in hand doesn't stop the flower that was
  asked for from being bought. On the cheapest list it does.
- A bunch keeps the price and the size that it was bought at. To correct it, take it back and buy
  it again. A purchase is recorded even if the stall was marked sold out.
- When I change a bunch's size, the notice says how many bunches were bought at any other, how many
  stems they still count as, and how to correct that.
- Stems from the cooler cost nothing today, since they were paid for on another day. So earnings
  add up to the day's cash, and aren't a bookkeeper's margin.
- All the good stems of a flower, including the cooler's, share what's spent on it equally. So an
  order's earnings can change when more of its flowers are bought or thrown out. If every stem is
  thrown out, no order pays for them, and the day still does.
- No more of a flower can be thrown out than its stems in the cooler and bought. A file that has more
  thrown out is refused.
- The field under `x` opens with its number there to edit, so Enter alone keeps it.
- The Market and Orders tabs look ahead to when the list is bought. The bench list only counts the
  stems in hand. So it has a warning under any order or shop bouquet that takes stems which an order
  is to get once the list is bought. An order also has one if its own remaining pieces couldn't then
  be made from the stems that no other is to get. One warning covers all of an order's pieces.
- Failing those, an order that takes more of any flower now than it gets once the list is bought has
  "it gets other stems once the list is bought". A shop bouquet never has that one.
- The other warnings are decided from the top, as if I made each order that only has that one. But
  what has no warning is also safe if I keep those back, so it never takes the stems they're to get.
- The next day counts whatever has no warning as made, and its question says how many orders and
  batches have one. It's refused if the cooler can't hold a flower's stems, counting theirs too.
  A partly made order stays in its place with the remaining pieces, and its fewest becomes 1.
- As many as possible are made of the top shop bouquet, and then of the next. Their lines then
  take turns at what the orders leave, as the orders' lines do.
- In an order, a flower's name is matched whatever its capitals or kind of space, and by the
  plurals that README.md lists, but never in part. It can't have a comma or the word "or". A flower
  can't be deleted while an order or a bouquet names it.
- If a name could mean several flowers, it finds the one that it spells exactly. Failing that, it
  finds one that only differs in its last word, where "us" and "i" come after the other endings.
- A flower can't be added or renamed if an order would find another flower by the new name. A saved
  sheet may already have both "Rose" and "Roses". Then their stems aren't pooled, an order gets the
  one that it spells exactly, and I can edit either if I leave its name alone. With "Peonys"
  and "Peonies" on the sheet, an order for "Peony" finds the first, so that may be renamed "Peony".
- The largest numbers are 1,000,000 for a price, 999 stems in a bunch, 999 pieces in an order,
  99,999 stems in the cooler or in a line over all its pieces, and 9,999 bunches of a flower in a
  day, which is also what "plenty" means.
- A change is saved 20 ms after its key. If that fails, the screen says so and it's tried again.
  If it still isn't saved at the end, the sheet is printed as JSON and the exit code is 1. A file
  that another window has changed counts as such a failure.
- Undo goes back as far as when the sheet was opened.
- The notice has two rows, and takes more if it needs them to say what was done. What that changed
  in the plan comes after, and may be cut off.
- The screen is laid out for 80 by 24. Below 72 columns, the market leaves some columns out.
