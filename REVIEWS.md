# Reviews

## 2027-01-07, at dcff93f

**No bug found.**

### What was tried
All of it went through the release build's C interface.
- About 130,000 random shops, against a separate model of the rules in NOTES.md. They had ties,
  identical tills, no tills, numbers at and past each limit, and deposit limits at the deposit's
  worth and a cent below. The amounts, orders, gaps and refusals' wording all matched. The moves
  reached each plan, in the stated order and with every exact pair.
- 400 shops for 60 nights each, carrying their orders, with a deposit limit that changed nightly.
  The cash book always balanced, and no till opened short without the first night's gap warning
  of it.
- Eight threads planning at once, running out of memory at 1,500 heap sizes, and
  `cashup_value_in_cents` on amounts too large for 64 bits.
- A million tills and as many deliveries, in six patterns. Each plan took under 5 seconds.
- README.md's example and the demo, which print what they should.

### For the owner to decide
Each of these keeps the rules as they're written, but could hurt a shop.

1. **Should one freak day be able to strip the other tills?** Six tills each hold 30 R5s, and have
   a day of 30 and a floor of 30. The safe has 180. Till 6 has a second day, mistyped as 3,000. That
   counts as a shortage, so the floats are 3, 3, 3, 3, 6 and 342, and R29,700 of R5s is ordered. The
   floors don't protect the other tills, since shares go by the minimums. The plan does show them
   as short, with a gap.
2. **Should the deposit limit be for a night, and not for one plan?** The safe has 1,000 R200s, and
   the limit is R100,000. The plan deposits 500. If the clerk packs those, counts again and plans
   again, it deposits the other 500, so the carrier takes R200,000. To avoid that, the caller has to
   pass what's left of the limit, and 1 cent if nothing is left, since zero means no limit.
3. **Should anything limit what the safe holds?** Each night a till takes 300 R200s, 400 R100s, 200
   R50s, 300 R20s and 400 R10s, and the limit is R100,000. No note below R100 is ever banked, and
   after 30 nights the safe has 27,000 of them, worth R600,000. `held_back` reports them.
4. **Is a warning in README.md enough for a delivery that's passed by mistake?** One till has 30
   R5s and a day of 30, the safe has 15, and the wait is 3. If 80 R5s that will never come are
   passed as due on day 1, nothing is ordered and there's no gap. Without them, 80 are ordered, and
   the gap is 45, from day 2. The library can't tell the difference.

### Wording
README.md called it proved that "moves between the same two places are listed together". That holds
in one direction only, as NOTES.md says. The demo's sheet has "till 1 to safe" first, and "safe to
till 1" sixth. The comment on the plan's `moves`, which goes into cashup.h, has the same words.

## 2027-01-07, at 4355316

**No bug found.** This is a second review of the same code, and looks where the first didn't.

### What was tried
All of it went through the release build's C interface.
- 20,000 random shops, each planned again with one thing changed. Shuffling the tills changed no
  total. Reordering or repeating days, passing floors in their place, splitting deliveries and
  adding an empty closed till changed nothing. A plan that had been carried out needed no more
  moves, a higher limit never banked less, and fetching the gap in time for its first day closed it.
- About 150,000 small divisions among three tills, against every other choice of floats. None
  changed fewer tills. In shops of six tills, a denomination took the fewest possible moves 95% of
  the time, and otherwise one more.
- 60 years of a six-till shop, with customers paying in, waits of 1 to 4 days and a night each week
  with no collection. In half of them some deliveries came late. The cash book always balanced.
  After the first week, tills only opened short of coins in the years with late deliveries.
- 200,000 tills in 14 patterns that are hard on a sort, on a 96 kB stack, and 1,000 tills with ten
  years of days each. Each plan took about a second or less, and its moves reached it.
- Callers in C99 to C2x and in C++, linked statically and as a shared library, and run under
  Valgrind and the address and undefined-behavior sanitizers.

### For the owner to decide
Each of these keeps the rules as they're written, but could hurt a shop. The first is new. The owner
has already accepted the rules behind the other two, so they're here to show what those can cost.

1. **Should a till that's closed for one day count as closed for the whole wait?** README.md and
   cashup.h say to pass a closed till as one day of zeros and no floor. That also takes it out of
   the reserve, the order and the gap, which are for days when it's open again. Below, six tills
   each give 30 R5s a day, bags are of 20, and the wait is 3.
   - The tills are empty, the safe has 180, and 180 are due on each of days 1 and 2. With all six
     open, 180 are ordered. With till 6 closed tomorrow, only 60 are, though the closing saves just
     30, and there's no gap. The next night's plan has a gap of 90 from day 3, which its order
     can't be relied on to close. On that day every till opens with 15. Closing one till each
     Sunday did this every week.
   - Each till has 30, the safe has 540, and the whole shop is closed tomorrow. All 720 are
     deposited, with no order and no gap. On the next night every float is 0, 720 are ordered, and
     the gap is 540.

   Where the closed tills were passed with their usual days, none opened short in ten weeks. So the
   advice only suits a till that stays closed, and neither README.md nor cashup.h says so.
2. **Should a note that's rarely given as change be ordered by the bundle?** One till holds one
   R200, and gave one as change on a recent day. The safe has none, and bundles are of 100. The plan
   orders R20,000 of R200s, though it has no gap. If the till gives its note and the bundle comes,
   the next plan banks 98 of them. A bag size of 1 avoids it, if the bank supplies loose notes.
3. **Should the last few coins all go to one till?** Six empty tills each have a day of 30 R5s.
   With 6 in the safe, each gets one. With 5, till 1 gets them all, and five tills open with none.
   So one more coin in the shop can lower a till's float. That was only seen in a shortage.
