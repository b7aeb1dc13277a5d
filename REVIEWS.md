# Reviews

## 2027-01-07, at dcff93f

**No bug found.**

### What was tried
All of it went through the release build's C interface.
- About 130,000 random shops, against a separate model of the rules in NOTES.md. They had ties,
  identical tills, no tills, numbers at and past each limit, and deposit limits at the deposit's
  worth and a cent below. The amounts, orders, gaps and refusals' wording all matched. The moves
  reached each plan, in the stated order and with every exact pair.
- 400 shops for 60 nights each, carrying their orders, with a deposit limit that changed nightly.
  The cash book always balanced, and no till opened short without the first night's gap warning
  of it.
- Eight threads planning at once, running out of memory at 1,500 heap sizes, and
  `cashup_value_in_cents` on amounts too large for 64 bits.
- A million tills and as many deliveries, in six patterns. Each plan took under 5 seconds.
- README.md's example and the demo, which print what they should.

### For the owner to decide
Each of these keeps the rules as they're written, but could hurt a shop.

1. **Should one freak day be able to strip the other tills?** Six tills each hold 30 R5s, and have
   a day of 30 and a floor of 30. The safe has 180. Till 6 has a second day, mistyped as 3,000. That
   counts as a shortage, so the floats are 3, 3, 3, 3, 6 and 342, and R29,700 of R5s is ordered. The
   floors don't protect the other tills, since shares go by the minimums. The plan does show them
   as short, with a gap.
2. **Should the deposit limit be for a night, and not for one plan?** The safe has 1,000 R200s, and
   the limit is R100,000. The plan deposits 500. If the clerk packs those, counts again and plans
   again, it deposits the other 500, so the carrier takes R200,000. To avoid that, the caller has to
   pass what's left of the limit, and 1 cent if nothing is left, since zero means no limit.
3. **Should anything limit what the safe holds?** Each night a till takes 300 R200s, 400 R100s, 200
   R50s, 300 R20s and 400 R10s, and the limit is R100,000. No note below R100 is ever banked, and
   after 30 nights the safe has 27,000 of them, worth R600,000. `held_back` reports them.
4. **Is a warning in README.md enough for a delivery that's passed by mistake?** One till has 30
   R5s and a day of 30, the safe has 15, and the wait is 3. If 80 R5s that will never come are
   passed as due on day 1, nothing is ordered and there's no gap. Without them, 80 are ordered, and
   the gap is 45, from day 2. The library can't tell the difference.

### Wording
README.md called it proved that "moves between the same two places are listed together". That holds
in one direction only, as NOTES.md says. The demo's sheet has "till 1 to safe" first, and "safe to
till 1" sixth. The comment on the plan's `moves`, which goes into cashup.h, has the same words.
