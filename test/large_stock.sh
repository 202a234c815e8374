#!/bin/sh
# Runs $PROGRAM on far more sizes than any shop has, spread over every length and weight allowed.
set -e

awk 'BEGIN {
  print "gear,maker,model,size,owned,height,weight"
  for (i = 0; i < 500; i++) {
    height = i * 7919 % 800
    weight = i * 104729 % 1801
    printf "Suits,Maker %d,Model,%d,%d,%d-%d cm,%d-%d lb\n", i % 5, i, i % 9,
      height, height + 20 + i % 181, weight, weight + 30 + i % 373
  }
}' > stock.csv

"$PROGRAM" stock.csv out > summary
grep -q '^Suits, metric: . rows by . columns' summary
grep -q '^Suits, customary: . rows by . columns' summary
test "$(grep -c '<div class="tag">' out/rack-tags.html)" = 444
