# Notes

## Open questions about the spec
None.

## Rules that must always hold
A till's minimum of a denomination is exactly the larger of its floor and its busiest recent day.
That's the minimum that the plan reports, and that all of these rules use.

1. Every note and coin that we counted ends up in exactly one till, the safe or the deposit.
2. The coins that we deposit come in full bags.
3. No till has more than its minimum of a denomination while another is below its own.
4. No till opens short of something that's lying in the safe or going to the bank.
5. If we follow the moving instructions, in any order, the cash is always there to take, and every
   place ends up with what the plan says.
6. No note or coin is moved twice, and a denomination takes fewer moves than there are places whose
   count of it changes.
7. We order enough change, in full bags, and never order what we're depositing.
8. Each till starts with from its minimum to twice that. If the shop has too little for that, each
   gets at least its share in proportion to the minimums, rounded down, and at most its minimum.
9. We never bank the safe's reserve, which is the tills' minimums again. We bank every note and
   every full bag of coins that the safe would have above it.
10. A till that's within rule 8's bounds is left alone, and one that isn't goes to the nearer bound.
    The only exceptions are to give to another till once the safe has run out, and to take the last
    pieces of a scarce denomination.
11. No other plan that keeps rules 1, 4 and 8 changes fewer tills' counts of a denomination.

## Other rules
- A floor is from 0 to a billion pieces of each denomination, and is zero if it isn't set.
- A till with no recent days is accepted if its floor has at least one piece, and otherwise refused.
- A till keeps none of a denomination if its floor of it is zero and it gave none as change on any
  recent day. So a new till with no days gets only the denominations that its floor has.
- A float has no fixed value in rand. One freak day raises a minimum for as long as it's passed in.
- "Extra" in SPEC.md is anything above a till's minimum, even if the till held it already.
- When tills have to give up pieces for another, those that have a move anyway give first, and then
  those with the most to spare. A tie goes to the till that was passed first.
- In a shortage, the pieces that rounding leaves over stay where they are if they can. Otherwise
  they go first to a till that has a move anyway, and then to the one that's furthest below its
  minimum. Each is filled to its minimum before the next gets any. A tie goes to the till that was
  passed first. So they aren't spread evenly: 11 coins among 12 empty tills that each need 10 go 10,
  1 and ten zeros.
- A transfer is one denomination going from one place to another. Rules 6 and 11 make them few
  enough, though not always the fewest. No piece is moved twice to save a trip.
- A place that has some to give is paired with one that lacks just that many, if one is free.
- Moves are listed by where they come from and then where they go: the tills in order, the safe and
  then the deposit. Within a trip, they go from the smallest denomination up.
- A refusal names only the first problem, going through the tills, the safe and then the bag sizes.
  In a till, it's the count, the floor and then the days. Tills and days go in the order that they
  were passed, and denominations from the smallest up.
