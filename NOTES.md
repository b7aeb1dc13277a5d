# Notes

## Open questions about the spec
- **What is a till's minimum?** SPEC.md only passes in recent use. Here it's the most of a
  denomination that the till gave as change on any one recent day. So a float has no fixed value in
  rand, and one freak day raises the minimum for as long as the caller passes that day in.
- **Should a minimum have a floor?** Here it has none. A till can't give change that it doesn't have,
  so a long shortage lowers its minimum. If no till gave an R5 on any recent day, the tills are
  emptied of R5s, the full bags are banked and none are ordered. The caller could pass a floor for
  each till, and can get the same effect today by adding a made-up day.
- **What is "extra"?** Here it's anything above a till's minimum, even if the till held it already.
- **Should the last pieces in a shortage be spread evenly?** Here they aren't, to save moves. With 11
  R5 coins in the safe and 12 empty tills that each need 10, one gets 10, one gets 1 and ten get
  none. One piece each would take 11 moves and not 2, and would give up rule 11.
- **How much stays in the safe?** Here it's up to one more busy day's change for the tills, since an
  order can't arrive before they open. A shop whose change takes days to come would want more.
- **What is one transfer, and how few is "few"?** Here it's one denomination going from one place
  to another. Rules 6 and 11 bound their number, which isn't always the least possible. A till
  that's 1 over its bound gives just that 1, even if giving 5 would save a move from the safe. If a
  transfer is a trip between two places, with any denominations, the plan isn't built to save those.
  In made-up shops of 10 tills it took 30 trips, or 50 in a shortage. Sending everything through the
  safe would take 21, but would move pieces twice and give up rules 5 and 6.
- **Who pays for the change order?** Here the bank charges the shop's account, so no notes are held
  back from the deposit to pay for it.
- **Does an order arrive before the next count?** Here it's assumed to. Nothing says what's already
  on order, so until it comes, each night's plan orders it again.
- **Should notes be ordered by the bundle?** Here they are, but they're banked loose. A shop that wants
  ten R100s and has nine orders a bundle of 100, and banks 95 of them once they've come. A bag size
  of 1 avoids that, if the bank supplies loose notes.
- **Can a count include 1c, 2c or 5c coins?** Here it can't, since they're no longer minted. Any that
  customers still pay with have to be kept out of the counts, and so out of the plan.

## Rules that must always hold
1. Every note and coin that we counted ends up in exactly one till, the safe or the deposit.
2. The coins that we deposit come in full bags.
3. No till has more than its minimum of a denomination while another is below its own.
4. No till opens short of something that's lying in the safe or going to the bank.
5. If we follow the moving instructions, in any order, the cash is always there to take, and every
   place ends up with what the plan says.
6. No note or coin is moved twice, and a denomination takes fewer moves than there are places whose
   count of it changes.
7. We order enough change, in full bags, and never order what we're depositing.
8. Each till starts with from its minimum to twice that. If the shop has too little for that, each
   gets at least its share in proportion to the minimums, rounded down, and at most its minimum.
9. We never bank the safe's reserve, which is the tills' minimums again. We bank every note and
   every full bag of coins that the safe would have above it.
10. A till that's within rule 8's bounds is left alone, and one that isn't goes to the nearer bound.
    The only exceptions are to give to another till once the safe has run out, and to take the last
    pieces of a scarce denomination.
11. No other plan that keeps rules 1, 4 and 8 changes fewer tills' counts of a denomination.

## Other rules
- A till keeps none of a denomination that it didn't give as change on any recent day.
- When tills have to give up pieces for another, those that have a move anyway give first, and then
  those with the most to spare. A tie goes to the till that was passed first.
- In a shortage, the pieces that rounding leaves over stay where they are if they can. Otherwise
  they go first to a till that has a move anyway, and then to the one that's furthest below its
  minimum. Each is filled to its minimum before the next gets any. A tie goes to the till that was
  passed first.
- A place that has some to give is paired with one that lacks just that many, if one is free.
- Moves are listed by where they come from and then where they go: the tills in order, the safe and
  then the deposit. Within a trip, they go from the smallest denomination up.
- A refusal names only the first problem, going through the tills, the safe and then the bag sizes.
  In a till, the count comes before the days. Tills and days go in the order that they were passed,
  and denominations from the smallest up.
