# cashup

A library for a C back-office program. It divides a South African grocer's counted notes and coins
into a float for each till, a bank deposit and an order for more change.
