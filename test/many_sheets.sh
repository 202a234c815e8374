#!/bin/sh
# At the default limits, 500 sizes have to take under a minute, however many sheets are allowed.
set -e

# Writes 500 sizes by the awk statements in $1, which set a to b cm and c to d kg for size i.
run() {
  awk 'BEGIN {
    print "gear,maker,model,size,owned,height,weight"
    for (i = 0; i < 500; i++) {
      gear = 0
      '"$1"'
      printf "Gear %d,Maker %d,Model,%d,%d,%d-%d cm,%d-%d kg\n", gear, i % 5, i, 1 + i % 9, a, b, c, d
    }
  }' > stock.csv
  timeout 60 "$PROGRAM" stock.csv out --sheets 1000000 > summary
}

# They overlap, and are spread over every length and weight allowed.
run 'a = i * 7919 % 800; b = a + 20 + i % 181; c = i * 104729 % 811; d = c + 15 + i % 173'
grep -q '^Gear 0, metric: [0-9]* sheets' summary

# Each only touches the next, so every one can be on some sheet.
run 'a = 2 * i; b = a + 2; c = a; d = b'
grep -q '^Gear 0, metric: [0-9]* sheets, covering 99% of what the stock fits$' summary

# One size dwarfs the rest, which only get sheets for being clear of its rows.
run 'a = i; b = a + 1; c = i * 7 % 900; d = c + 1 + i % 3; if (i == 499) { b = 1000; c = 0; d = 1000 }'
grep -q '^Gear 0, metric: [0-9]* sheets, covering 99% of what the stock fits$' summary

# They're twenty kinds of gear, each with as many sizes as a real shop has.
run 'gear = i % 20; a = 110 + i * 7919 % 83; b = a + 6 + i % 7; c = a - 95 + i % 17; d = c + 7 + i % 11'
test "$(grep -c '^Gear [0-9]*, metric: [0-9]* sheets' summary)" = 20
