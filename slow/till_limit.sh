#!/bin/sh
# Passes a billion tills from C, and then a billion deliveries. Run it in the package's folder. It's
# kept out of test/ because it needs 192 GB of address space, and is slow on a machine without huge
# pages.
set -eu

stet build --lib c cashup.stet -o dist/c
cc -O2 -Wall -Wextra -iquote dist/c hosts/c/till_limit.c dist/c/cashup_rt.c dist/c/libcashup.a \
  -pthread -o dist/till_limit
dist/till_limit
