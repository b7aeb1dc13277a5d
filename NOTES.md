# Notes

## Open questions about the spec
There are none.

## Rules that must always hold
Comments in the code cite these by number.

A till's minimum of a denomination is exactly the larger of its floor and its busiest recent day.
That's the minimum that the plan reports, and that all of these rules use. "The minimums" is their
sum over the tills. Days are counted in closings, and day 1 is tomorrow. A denomination's wait is
the latest day on which tonight's order can be due, and is 1 if it's zero or isn't set.

1. Every note and coin that we counted ends up in exactly one till, the safe or the deposit.
2. The coins that we deposit come in full bags.
3. No till has more than its minimum of a denomination while another is below its own.
4. No till opens short of something that's lying in the safe or going to the bank.
5. If we follow the moving instructions, in any order, the cash is always there to take, and every
   place ends up with what the plan says.
6. No note or coin is moved twice, and a denomination takes fewer moves than there are places whose
   count of it changes.
7. We order the fewest full bags that bring what the shop keeps, plus the deliveries due within the
   wait, up to the minimums times one more than the wait. We never order what we're depositing or
   holding back. Nothing is ordered twice: if we add tonight's order to the deliveries, due within
   the wait, and plan again, nothing is ordered.
8. Each till starts with from its minimum to twice that. If the shop has too little for that, each
   gets at least its share in proportion to the minimums, rounded down, and at most its minimum.
9. We never bank the safe's reserve, which is the minimums times the wait. Every note and every full
   bag of coins above it is the surplus, and we deposit it all unless it's worth more than a deposit
   limit that's set. The deposit is never worth more than that. Going from R200 down to 10c, we
   deposit as much of each as can still go within the limit. The rest is held back, which means that
   it's in the plan's count of the safe, and is reported. Holding back changes no order or gap.
10. A till that's within rule 8's bounds is left alone, and one that isn't goes to the nearer bound.
    The only exceptions are to give to another till once the safe has run out, and to take the last
    pieces of a scarce denomination.
11. No other plan that keeps rules 1, 4 and 8 changes fewer tills' counts of a denomination.
12. The minimums and the floats depend only on the tills and the safe's count. Change on its way is
    never treated as cash in hand, so the deliveries affect only the order and the gap.
13. By the end of day N, the shop may need N times the minimums. It has what it keeps tonight, plus
    the deliveries due before day N, and not tonight's order. The gap is the most that it lacks on
    any day from 1 to the wait, and comes with the first of those days on which it lacks any. Both
    are zero if it never does.
14. If we pass our tills as README.md says, every order comes on time and no day is busier than the
    minimums, then no till opens short after the first night's wait, whichever tills close for a
    while, and on whichever days. The night on which a till is added, a floor is raised or a wait is
    changed is a new first night.

## Other rules
- "Extra" in SPEC.md is anything above a till's minimum, even if the till held it already.
- A "transfer" in SPEC.md is one denomination going from one place to another, and rules 6 and 11
  say how few is few enough. Rule 6 holds even where moving a piece twice would save a trip.
- A float has no fixed value in rand. One freak day raises a minimum for as long as it's passed in.
- A till keeps none of a denomination if its floor of it is zero and it gave none as change on any
  recent day. So a new till with no days gets only the denominations that its floor has.
- When tills have to give up pieces for another, those that have a move anyway give first, and then
  those with the most to spare. A tie goes to the till that was passed first.
- In a shortage, the pieces that rounding leaves over stay where they are if they can. Otherwise
  they go first to a till that has a move anyway, and then to the one that's furthest below its
  minimum. Each is filled to its minimum before the next gets any. A tie goes to the till that was
  passed first. So 11 coins among 12 empty tills that each need 10 go 10, 1 and ten zeros.
- What's held back goes straight to the safe, or stays there. It never passes through the deposit.
- Moves are listed by where they come from and then where they go: the tills in order, the safe and
  then the deposit. Within a trip, they go from the smallest denomination up.
- Deliveries may be passed in any order. One with no pieces is accepted, but still needs a due day.
- A refusal names only the first problem, going through the tills, the safe, the bag sizes, the
  waits, the deliveries and then the deposit limit. In a till, it's the count, the floor and then
  the days. In a delivery, it's the counts and then the due day. Tills, days and deliveries go in
  the order that they were passed, and denominations from the smallest up.
