// Plans whose deposit has to stay within what the carrier insures.

import /helpers { no_cash, refusal_of, usual_bags }
import /shop { Delivery, Shop }

test "a bad limit is named after every other problem" {
  deposit_limit = each(-1, 1_000_000_001)
  bad = Shop { tills: [], safe: no_cash, bag_sizes: usual_bags, deposit_limit }
  expect refusal_of(bad) == "the deposit limit has to be from 0 to 1000000000"

  deliveries = [Delivery { cash: no_cash, due_day: 0 }]
  expect refusal_of(Shop { ..bad, deliveries })
    == "delivery 1's due day has to be from 1 to 1000000000"
}
