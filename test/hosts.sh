#!/bin/sh
# Builds the library for C, and runs the C programs and README.md's example against it. It runs in
# the package's folder.
set -eu

stet build --lib c cashup.stet -o dist/c

compile() {
  cc -O2 -Wall -Wextra -iquote dist/c "$1" dist/c/cashup_rt.c dist/c/libcashup.a \
    -pthread -o "dist/$(basename "$1" .c)"
}

compile hosts/c/cash_office.c
dist/cash_office > dist/cash_office.printed
diff hosts/c/cash_office.expected dist/cash_office.printed

compile hosts/c/tests.c
dist/tests

# Prints README.md's block of code that's marked with this language.
readme_block() { sed -n "/^\`\`\`$1\$/,/^\`\`\`\$/p" README.md | sed '1d;$d'; }

readme_block c > dist/first_plan.c
compile dist/first_plan.c
dist/first_plan > dist/first_plan.printed
readme_block text | diff - dist/first_plan.printed
