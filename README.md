# cashup

This is a library for the C back-office program of a South African grocer. At closing time, you pass
it the notes and coins that were counted in each till and in the safe, and the change that each till
has been giving. It returns a plan for the night, which says:

- how much cash each till starts with tomorrow, what stays in the safe and what goes to the bank
- which cash to move where
- what change to order, and whether the shop could run out before that comes

The library keeps nothing between calls, so the cash book is yours.

## The words that this page uses

A **piece** is one note or coin. Cash is counted in pieces of each denomination, from 10c to R200,
and each denomination has its own minimums, wait, reserve and gap. Days are counted in closings, and
day 1 is tomorrow.

- A **float** is the cash that a till starts the day with.
- A till's **recent days** are the pieces that it gave as change on each of the last few days.
- A till's **floor** is the fewest pieces that you want it to start with, however quiet those days
  were. It's zero if you don't set it.
- A till's **minimum** is the larger of its floor and its busiest recent day. "The minimums" and
  "the floors" are their sums over the tills.
- There's a **shortage** when the shop has too few pieces to give every till its minimum.
- The **order** is the change to ask the bank for tonight. The **wait** is the latest day on which
  it can be due, and a **delivery** is an earlier order that's still on its way.
- The **reserve** is the change that the safe holds on to for the days of the wait. It's the
  minimums times the wait.
- The **surplus** is every note and every full bag of coins that the safe would have above its
  reserve. It goes to the bank as the **deposit**. If you set a **deposit limit** on what that may
  be worth, any of the surplus that can't go is **held back** in the safe.
- The **gap** is the most change that the shop may lack before tonight's order comes.

## Make a night's plan

Fill in a `cashup_Shop`, pass it to `cashup_plan`, and drop the plan when you've read it. This
program does that for a shop with one till. Save it as first_plan.c in this folder.

```c
#include <stdio.h>
#include "cashup.h"

int main(void) {
  // A Cash has a number of pieces for each of 10c, 20c, 50c, R1, R2, R5, R10, R20, R50, R100, R200.
  cashup_Cash change_given = {.pieces.data[cashup_Denomination_r5] = 30};
  cashup_Till till = {
    .counted.pieces.data = {[cashup_Denomination_r5] = 4, [cashup_Denomination_r200] = 12},
    .recent_days = {&change_given, 1},
    // Its minimum is at least 40 R5 coins, however few it gave.
    .floor.pieces.data[cashup_Denomination_r5] = 40,
  };
  // 40 R5 coins from an earlier order will be in the safe at the closing count on day 2.
  cashup_Delivery delivery = {.cash.pieces.data[cashup_Denomination_r5] = 40, .due_day = 2};
  cashup_Shop shop = {
    .tills = {&till, 1},
    .safe.pieces.data[cashup_Denomination_r5] = 40,
    // The pieces in each of the bank's bags of coins and bundles of notes.
    .bag_sizes.pieces.data = {100, 100, 100, 100, 50, 20, 100, 100, 100, 100, 100},
    // Tonight's order of R5 coins will be due by day 3. A wait that isn't set is 1.
    .waits.data[cashup_Denomination_r5] = 3,
    .deliveries = {&delivery, 1},
    // The carrier insures R2,000. A limit is in cents, and there's none if it's zero or isn't set.
    .deposit_limit = 200000,
  };

  cashup_PlanOrProblem made = cashup_plan(&shop);
  if (made.kind == cashup_PlanOrProblem_failed) {
    cashup_Text reason = cashup_describe(&made.failed);
    fprintf(stderr, "%.*s\n", (int)reason.size, reason.data);
    cashup_drop_Text(&reason);
    return 1;
  }

  long long in_float = made.ok.floats.data[0].cash.pieces.data[cashup_Denomination_r5];
  printf("After %zu moves, the till has %lld R5 coins.\n", made.ok.moves.size, in_float);

  long long deposit = made.ok.deposit.pieces.data[cashup_Denomination_r200];
  long long held = made.ok.held_back.pieces.data[cashup_Denomination_r200];
  printf("Deposit %lld R200 notes, and hold back %lld.\n", deposit, held);

  long long order = made.ok.order.pieces.data[cashup_Denomination_r5];
  printf("Order %lld R5 coins.\n", order);

  long long gap = made.ok.gap.pieces.data[cashup_Denomination_r5];
  long long day = made.ok.first_gap_day.data[cashup_Denomination_r5];
  if (gap > 0) printf("The shop may lack %lld R5 coins, from day %lld.\n", gap, day);

  cashup_drop_Plan(&made.ok);
}
```

These commands build the library, and then build and run the program.

```sh
stet release cashup.stet --lib c -o out
cc -O2 -iquote out first_plan.c out/cashup_rt.c out/libcashup.a -pthread -o out/first_plan
out/first_plan
```

The program prints:

```text
After 3 moves, the till has 40 R5 coins.
Deposit 10 R200 notes, and hold back 2.
Order 80 R5 coins.
The shop may lack 36 R5 coins, from day 2.
```

If you fill in a `cashup_Till` or a `cashup_Shop` a field at a time, zero it first, so that it has
no floor, waits, deliveries or deposit limit but those that you set.

The header, out/cashup.h, describes each field. It also has `cashup_value_in_cents`, which totals a
Cash for the cash book, and `cashup_label`, which names a denomination.

For a fuller demo, build hosts/c/cash_office.c in place of first_plan.c. It prints
[an evening's closing sheet](hosts/c/cash_office.expected), with every move, for a shop with three
tills, a deposit limit, a three-day wait for coins, a delivery on its way and a gap.

## When a shop is refused

`cashup_plan` returns a `cashup_Problem` in place of a plan if any of these is true:

- A count, a floor or a recent day's change isn't from 0 to a billion pieces. That includes the
  counts in a delivery.
- A till has no recent days, and its floor is all zeros.
- A bag size or a delivery's due day isn't from 1 to a billion.
- A wait isn't from 0 to 7.
- The deposit limit isn't from 0 to a billion cents.

It names only the first problem, and says where that is. `cashup_describe` turns it into a line to
show the clerk.

Running out of memory ends the process, unless you make the call inside `cashup_TRY` (see
out/cashup_rt.h). So does passing over a billion tills or deliveries, or a denomination or a problem
that isn't one of the header's.

## When a till is new, or has run out of change

For a new till, pass a floor and no recent days.

A till can't give change that it doesn't have, so a shortage makes its days look quiet, and too
little is then ordered. A floor stops its minimum from falling with them. Where a till ran out, it's
also best to pass the change that it should have given, if you know that.

## When a till closes

- A till that will open again is passed with its usual days and its floor, whether or not it trades
  tomorrow. After a long closing, those are the last days on which it traded.
- Only a till that's closed for good is passed as one day of zeros and no floor. That empties it,
  and takes it out of the reserve, the order and the gap.

The same goes when the whole shop closes. Adding a closed day to a till's days as zeros changes
nothing, but don't let it push out a day on which the till traded.

## When change takes days to come

Change that's due on day 2 is in the safe at that day's closing count, so it first serves day 3.

**Give each denomination a wait,** from 1 to 7. That's the latest day on which tonight's order can
be due. One that's zero or isn't set is 1.
- Where waits vary, as over a weekend, pass the longest one every night. A shorter one shrinks the
  reserve, and banks change that the longer wait will need.
- Set no wait for the large notes that customers bring in. It would only fill the safe.

**Carry each order from night to night,** as a delivery, until it's in the safe's count. An order
that isn't passed is ordered again.
1. When you send an order, write down its pieces and the day that it's due. Parts that are due on
   different days are separate deliveries. So are the parts of an order for over a billion pieces.
2. Each night after that, take one off its due day, and pass it in `deliveries`.
3. On the night that it's in the safe's count, stop passing it, or it's counted twice. That's
   normally when its due day would be 0.

So an order that's sent on Monday night for day 3 is passed on Tuesday as due on day 2, and on
Wednesday as due on day 1. On Thursday it's in the safe's count, and isn't passed.

If a delivery is late, pass it with its new day, or leave it out. One that's left out, or is now due
after the wait, doesn't count toward the order, so tonight's order makes up for it.

**Watch the gap.** It's the change that may have to be fetched by hand, in time for
`first_gap_day`. Tonight's order can't be relied on to close it.

## When the carrier insures only so much

Set `deposit_limit` to the most that the deposit may be worth, in cents. **For a night with no
collection, pass a limit of 1 cent,** since zero means no limit.

**The deposit limit is for one plan, and not for a night.** If you pack the deposit, count again and
plan again, the new deposit can be worth the whole limit too. So pass what's left of the limit, or
1 cent if nothing is.

What can't go ends up in the safe. The plan's `held_back` has how many pieces of each denomination
that is, so that the clerk can book another collection. They're already in the plan's `safe`, so
don't add the two together. Count them with the safe on the next night, and they're planned like any
other cash.

## How it decides

Each denomination is decided by itself, except that they share the deposit limit.

- **Floats.** A till is topped up to its minimum, or skimmed to twice that. In between it's left
  alone, unless another till needs the pieces and the safe has run out.
- **Shortage.** The tills get all that there is. Each gets its share in proportion to the minimums,
  rounded down. That leaves over less than a piece for each till. To save moves, those aren't spread
  evenly, so one till may get them all.
- **Deposit.** What the floats don't take goes first to the safe's reserve. Above that, notes go to
  the bank loose and coins in full bags. Coins that don't fill a bag stay in the safe.
- **Deposit limit.** Going from R200 down to 10c, as much of the surplus goes as can still go
  within the limit, with coins in full bags. The rest is held back. A deposit that's worth exactly
  the limit is within it. If none of a denomination can go, the smaller ones still may. The largest
  go first even where another mix would come closer, so with a limit of R60, an R50 goes and not
  three R20s.
- **Order.** It's the fewest full bags or bundles that bring what the shop keeps, plus the
  deliveries due within the wait, up to the minimums times one more than the wait. A delivery that's
  due on the wait's last day counts, and a later one doesn't.
- **Gap.** By the end of day N, the shop may need N times the minimums. For that it has what it
  keeps tonight, plus the deliveries due before day N. The gap is the most that it lacks on any day
  from 1 to the wait, and `first_gap_day` is the first on which it lacks any. Both are zero if it
  never does.
- **Moves.** Cash goes straight from a place that has too much to one that has too little. All the
  moves from one place to another are listed together, as a trip. The way back is a separate trip.

## Limits

- The library takes your word for what's on its way. A delivery that's still passed after it has
  come, or that never will, makes the order and the gap too small.
- The gap takes every day to be as busy as the minimums, with no change coming in from customers. So
  the shop may lack less than it says, or more if a day is busier than that.
- One freak or mistyped day can cause a shortage, and draw the other tills below their floors, since
  shares go by the minimums. **When a gap or an order is far larger than usual, the clerk should
  check the reported minimums,** which are in each float's `minimum`.
- A plan takes every till to trade on every day. So a till that's closed tomorrow keeps its float
  and takes its share in a shortage, and the gap may be more than the shop will lack.
- Nothing limits what the safe holds. If the deposit limit is below a usual night's takings, what's
  held back grows from night to night, and small notes and coins wait longest.
- The bank charges the order to the shop's account, so no cash is set aside to pay for it.
- Notes are ordered by the bundle and banked loose, so most of a bundle may go back the next night.
  If you can get a note loose, pass a bag size of 1 for it.
- Keep 1c, 2c and 5c coins out of the counts. They're no longer minted, and aren't in the plan.

## What's proved

Stet's compiler proves that these hold for every plan that `cashup_plan` returns, and not just for
the shops that a test tries. They're stated in terms of what you pass and get back, mostly in
rules.stet, float_rules.stet, comparisons.stet and nights.stet.

**Amounts**
- Every counted note and coin ends up in exactly one till, the safe or the deposit.
- Deposited coins come in full bags.
- Each minimum is exactly the larger of the till's floor and its busiest recent day.
- While any till is below its minimum of a denomination, no till is above its own, and none of it is
  in the safe or the deposit.
- If the shop can meet every minimum, each till gets from its minimum to twice that. If it can't,
  each gets from its share, rounded down, to its minimum.
- The deposit never cuts into the safe's reserve, which is the minimums times the wait. Every note
  and every full bag of coins above the reserve is deposited or held back.
- Apart from what's held back, the shop keeps no more of a note than the minimums times two more
  than the wait. So it keeps none of a note whose minimums are all zero.
- The order is the fewest full bags that bring what the shop keeps, plus the deliveries due within
  the wait, up to the minimums times one more than the wait. Nothing that's deposited or held back
  is also ordered.
- A till only opens below its floor in a shortage, when none of that denomination is left for the
  safe or the deposit.
- However little change the tills gave, the order and the deliveries due within the wait bring the
  shop to at least the floors times one more than the wait.

**The deposit limit**
- A plan's deposit is never worth more than a limit that's set.
- The deposit and what's held back add up to what would be deposited with no limit. What's held back
  is in the safe's count, on top of the reserve, and its coins are in full bags.
- The largest go first. A note or a bag is only held back if it would take the deposit over the
  limit even with all the smaller denominations left out.
- The limit changes no minimum, float, order or gap.
- With no limit, nothing is held back. A limit that the whole deposit is within gives the same plan.

**Waits, deliveries and the gap**
- Whatever deliveries are passed, so long as they aren't refused, the floats, the safe, the deposit,
  what's held back and the moves are the same.
- If tonight's order is added to the deliveries, due within the wait, a second plan orders nothing.
- The waits change no minimum and no float.
- The gap and its first day are exactly as described above. There's a gap from day 1 just when some
  till opens below its minimum, and there's never a gap of something that's being deposited or held
  back.

**Over many nights**
- No till opens below its minimum after the first night's wait, whichever tills close, and on
  whichever days. That's so long as each plan is carried out, each order is carried and comes on
  time, no day is busier than the minimums, the wait stays the same, no till is added or left out,
  and no till is passed with a floor or a day above its minimum of the night before.
- Any night can be the first. So the night on which a till is added, a floor is raised or a wait is
  changed is a new first night, and the same holds from there.

**Which tills change**
- While any of a denomination is left for the safe or the deposit, each till is topped up to just
  its minimum, skimmed to just twice that, or else left alone.
- When none is left, the tills together give or take no more than they have to. They do so in the
  order that NOTES.md gives, including its ties.
- A denomination's count changes in as few tills as it can. No other floats that keep the rules
  under "Amounts" change fewer.

**Moves**
- The moves leave each place with exactly what the plan says. They never take more from a place than
  was counted there, so any order works.
- No piece is moved twice. A denomination that moves at all takes fewer moves than there are places
  whose count of it changes.
- All the moves from one place to another are listed together. The way back is a separate trip.

**Refusals and arithmetic**
- A shop is refused for just the reasons under "When a shop is refused". The `cashup_Problem` gives
  its first problem, in NOTES.md's order, and where that is.
- The limits are as stated there: 7 for a wait, and a billion for the other numbers, the tills and
  the deliveries.
- Planning ends, no sum overflows and no index is out of range.
- `cashup_value_in_cents` gives the exact value if that fits in 64 bits, and otherwise none.

## Where the proofs stop

- "As few tills as it can" is for one denomination at a time. The number of moves, of trips and of
  drawers that are opened isn't always the least possible.
- The limits of a billion tills and a billion deliveries are checked on every call.
  slow/till_limit.sh tests those checks from C, but makes no plan for that many.
- The proofs say nothing of time or memory. They rely on Stet's own libraries, and on the C caller
  passing good pointers and sizes.

## What's only tested

Tests check each of these, but no proof covers them.

- A place with some to give is paired with one that lacks just that many, if one is free. That saves
  a move.
- The trips, and the denominations in each, are listed in the order that NOTES.md gives.
- `cashup_describe` gives the right line for a refusal, including its numbers, and `cashup_label`
  gives the right names.
- A floor, a wait or a deposit limit that isn't set is zero, and there are no deliveries unless
  they're set.
- During the first night's wait, a till only opens short on or after the first day of that night's
  gap. Generated shops carry their orders for 20 nights, with each on time and no day busier than
  the minimums.
- Following "When a till closes" is enough for no till to open short after the first night's wait.
  Generated shops follow it for 40 nights, with tills that close for a day, for weeks or for good.
  test/wording.sh checks that this page and cashup.h give the rule that they follow.
- The C interface works, and the demo and this page's example print what's shown. test/hosts.sh
  checks those. Its largest shop has 50,000 tills and as many deliveries, and takes well under a
  second. It also tests that a dropped plan leaks nothing, and that `cashup_TRY` survives running
  out of memory.
