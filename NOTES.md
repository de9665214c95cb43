# Notes

## Open questions
The spec is a short brief, so these are decisions that the owner may want to change.

- **Is a substitute a last resort, or a chance to save money?** The spec allows both readings. The
  list buys the flowers that were asked for while the market has them, and one key switches it to
  the cheapest that the customers allow.
- **May an order be given an allowed substitute so that a lower one can be finished?** Yes. Both
  get made, and both customers get something that they agreed to.
- **What do stems from the cooler cost?** Nothing today, since they were paid for on another day.
  So earnings add up to the day's cash, and aren't a bookkeeper's margin.

## Rules that must always hold
1. Every stem is in one arrangement or is counted as left over. None is promised twice.
2. A customer only gets the flowers that she asked for, or substitutes that she allowed.
3. An order never loses out to a lower one, and is only turned down if there's no way to make it
   along with the higher orders that are being made.
4. An arrangement gets all of its stems or none, so one that can't be finished holds nothing back.
5. If I buy what the list says, I can make every order that it promised. The list is in whole
   bunches, and never asks for more than the stall has.
6. Every cent that I spend is charged to one arrangement or to the leftovers.
7. What I typed is still there after a crash, and a file that can't be read is never overwritten.
