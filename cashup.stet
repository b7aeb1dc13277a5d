// Divides a shop's counted cash into tomorrow's till floats, the safe and a bank deposit.

must not panic

import ./cash
import ./floats
import ./bank
