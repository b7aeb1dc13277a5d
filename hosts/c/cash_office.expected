Move
  till 1 to safe: 7 x R100
  till 1 to deposit: 41 x R100, 48 x R200
  till 2 to deposit: 31 x R100, 30 x R200
  till 3 to till 1: 23 x R5, 16 x R10
  till 3 to deposit: 8 x R100, 7 x R200
  safe to till 1: 42 x 20c, 41 x R1, 68 x R2, 16 x R5
  safe to till 2: 42 x R2, 20 x R5

          10c   20c   50c    R1    R2    R5   R10   R20   R50  R100  R200       rand
till 1     52    60    44    50    80    45*   30    40    21    16     0    4224.20
till 2     31    50    30    40    50    30*   25    27    15    10     0    2858.10
till 3     20    16    15    22    41    15*   20    12     5     4     0    1281.70
safe      430   158    90   109    10     0    80    70    24    22     0    5848.60
deposit     0     0     0     0     0     0     0     0     0    80    85   25000.00
* below the till's minimum

held      100     0     0     0     0     0    20     4     0     7     0     990.00
The deposit limit is R25000.00. What it held back is counted in the safe.

wait        3     3     3     3     3     3     -     -     -     -     -
due 2       0     0     0   100   300   200     0     0     0     0     0    1700.00
order       0   200   200   100   200   200     0     0     0     0     0    1640.00
gap         0    76    52     0   139   150     0     0     0     0     0    1069.20
from day    -     3     3     -     2     1     -     -     -     -     -
Waits and due days count from tomorrow, day 1. A gap may have to be fetched by hand.
