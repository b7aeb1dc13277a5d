# cashup

A library for a C back-office program. It divides a South African grocer's counted notes and coins
into a float (starting cash) for each till, the safe and a bank deposit. It also says which cash to
move where, and what change to order. It keeps nothing between calls, so the cash book is yours.

## Build it, and run the demo

    stet release cashup.stet --lib c -o out
    cc -O2 -iquote out hosts/c/cash_office.c out/cashup_rt.c out/libcashup.a -pthread -o out/cash_office
    out/cash_office

That prints [an evening's closing sheet](hosts/c/cash_office.expected) for a shop with three tills.

## Call it

```c
#include <stdio.h>
#include "cashup.h"

int main(void) {
  // A Cash has a number of pieces for each of 10c, 20c, 50c, R1, R2, R5, R10, R20, R50, R100, R200.
  cashup_Cash change_given = {.pieces.data[cashup_Denomination_r5] = 30};
  cashup_Till till = {
    .counted.pieces.data = {[cashup_Denomination_r5] = 4, [cashup_Denomination_r200] = 12},
    .recent_days = {&change_given, 1},
    // Its minimum is at least 40 R5 coins, however few it gave. A floor that isn't set is zero.
    .floor.pieces.data[cashup_Denomination_r5] = 40,
  };
  cashup_Shop shop = {
    .tills = {&till, 1},
    .safe.pieces.data[cashup_Denomination_r5] = 40,
    .bag_sizes.pieces.data = {100, 100, 100, 100, 50, 20, 100, 100, 100, 100, 100},
  };

  cashup_PlanOrProblem made = cashup_plan(&shop);
  if (made.kind == cashup_PlanOrProblem_failed) {
    cashup_Text reason = cashup_describe(&made.failed);
    fprintf(stderr, "%.*s\n", (int)reason.size, reason.data);
    cashup_drop_Text(&reason);
    return 1;
  }

  // This prints "2 moves, and order 40 R5 coins".
  long long order = made.ok.order.pieces.data[cashup_Denomination_r5];
  printf("%zu moves, and order %lld R5 coins\n", made.ok.moves.size, order);
  cashup_drop_Plan(&made.ok);
}
```

out/cashup.h describes each field. `cashup_value_in_cents` totals a Cash for the cash book, and
`cashup_label` names a denomination.

A till can't give change that it doesn't have, so a shortage makes its days look quiet, and too
little is then ordered. A floor stops its minimum from falling with them. Where a till ran out, it's
also best to pass the change that it should have given, if you know that.

For a new till, pass a floor and no days. For a closed till, pass one day of zeros and no floor. If
you fill in a `cashup_Till` a field at a time, zero it first, so that its floor is zero.

A shop is refused if a count, a floor or a day's use is negative, a bag size is below 1, any of
those is over a billion, or a till has no recent days and a floor of all zeros. Running out of
memory ends the process, unless you make the call inside `cashup_TRY` (see out/cashup_rt.h). So does
passing over a billion tills, or a denomination or a problem that isn't one of the header's.

## How it decides

Each denomination is decided by itself.

- **Minimum.** A till's minimum is the larger of its floor and the most that it gave as change on
  any one of its recent days.
- **Floats.** A till is topped up to its minimum, or skimmed to twice that. In between it's left
  alone, unless another till needs the pieces and the safe has run out.
- **Shortage.** If the shop can't meet every minimum, the tills get all that there is. Each gets its
  share in proportion to the minimums, rounded down. That leaves over less than a piece for each
  till. To save moves, those aren't spread evenly, so one till may get them all.
- **Deposit.** The safe keeps a reserve of up to the tills' minimums again. Above that, notes go to
  the bank loose and coins in full bags. Coins that don't fill a bag stay in the safe.
- **Order.** It's the fewest full bags or bundles that bring the whole shop up to twice the minimums.
- **Moves.** Cash goes straight from a place that has too much to one that has too little. Moves
  between the same two places are listed together.

## Limits

- **An order that hasn't arrived is ordered again.** Each order is taken to arrive before the next
  count, and nothing tells the library what's on its way. Check for that before you send another.
- The bank charges the order to the shop's account, so no cash is held back to pay for it.
- Notes are ordered by the bundle and banked loose, so most of a bundle may go back the next night.
  If you can get a note loose, pass a bag size of 1 for it.
- Keep 1c, 2c and 5c coins out of the counts. They're no longer minted, and aren't in the plan.

## What's proved

These hold for every plan that `cashup_plan` returns. They're claimed of what you pass and get back,
mostly in rules.stet and float_rules.stet.

**Amounts**
- Every counted note and coin ends up in exactly one till, the safe or the deposit.
- Deposited coins come in full bags.
- Each minimum is exactly the larger of the till's floor and its busiest recent day.
- While any till is below its minimum of a denomination, no till is above its own, and none of it is
  in the safe or the deposit.
- If the shop can meet every minimum, each till gets from its minimum to twice that. If it can't,
  each gets from its share, rounded down, to its minimum.
- The deposit never cuts into the safe's reserve, and leaves no note and no full bag of coins above
  it. So the shop keeps at most three times the minimums of any note, and none of one whose
  minimums are all zero.
- The order is the fewest full bags that bring what the shop keeps up to twice the minimums, and
  nothing is both ordered and deposited.
- However little change the tills gave, none opens below its floor while there's some in the safe or
  the deposit, and the order brings the shop to at least twice the floors.

**Which tills change**
- While any of a denomination is left for the safe or the deposit, each till is topped up to just its
  minimum, skimmed to just twice that, or else left alone.
- When none is left, tills give or take no more than they have to, and in the order that NOTES.md
  gives, including its ties.
- A denomination's count changes in as few tills as it can. No other floats within the bounds above
  change fewer, short of holding cash back from a till that's below its minimum.

**Moves**
- The moves leave each place with exactly what the plan says. They never take more from a place than
  was counted there, so any order works.
- No piece is moved twice. A denomination that moves at all takes fewer moves than there are places
  whose count of it changes.
- Moves between the same two places are listed together.

It's also proved that:
- A shop is refused for just the reasons above, and a refusal names its first problem and where it is.
- The limits on a number and on the tills are both a billion.
- Planning ends, no sum overflows and no index is out of range.
- `cashup_value_in_cents` gives the exact value if that fits in 64 bits, and otherwise none.

## Where the proofs stop

- "As few tills as it can" is for one denomination at a time. The number of moves, of trips and of
  drawers that are opened isn't always the least possible.
- The limit of a billion tills is checked on every call. slow/till_limit.sh tests that check from C,
  but no plan is made for that many.
- They say nothing of time or memory. They rely on Stet's own libraries, and on the C caller passing
  good pointers and sizes.

## What's only tested

- That a place with some to give is paired with one that lacks just that many, which saves a move.
- The order of the trips, and of the denominations in each.
- A refusal's wording, and the labels.
- That a floor that isn't set is zero.
- The C interface and the demo, by test/hosts.sh. Its largest shop has 50,000 tills, and takes well
  under a second. It also tests that a dropped plan leaks nothing, and that `cashup_TRY` survives
  running out of memory.
