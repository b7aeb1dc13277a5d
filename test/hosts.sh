#!/bin/sh
# Builds the library for C, and runs the C programs against it. It runs in the package's folder.
set -eu

stet build --lib c cashup.stet -o dist/c

compile() {
  cc -O2 -Wall -Wextra -iquote dist/c "hosts/c/$1.c" dist/c/cashup_rt.c dist/c/libcashup.a \
    -pthread -o "dist/$1"
}

compile cash_office
dist/cash_office > dist/cash_office.printed
diff hosts/c/cash_office.expected dist/cash_office.printed

compile tests
dist/tests
