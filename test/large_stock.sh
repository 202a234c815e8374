#!/bin/sh
# Runs $PROGRAM on far more sizes than any shop has, spread over every length and weight allowed.
set -e

awk 'BEGIN {
  print "gear,maker,model,size,owned,height,weight"
  for (i = 0; i < 500; i++) {
    height = i * 7919 % 800
    weight = i * 104729 % 1801
    printf "Suits,Maker %d,Model,%d,%d,%d-%d cm,%d-%d lb\n", i % 5, i, i % 9,
      height, height + 20 + i % 181, weight, weight + 30 + i % 373
  }
}' > stock.csv

"$PROGRAM" stock.csv out > summary
grep -q '^Suits, metric: . rows by . columns' summary
grep -q '^Suits, customary: . rows by . columns' summary
test "$(grep -c '<div class="tag">' out/rack-tags.html)" = 444

# One model, with a gap after each size in both measurements, up to the largest that's allowed.
awk 'BEGIN {
  print "gear,maker,model,size,owned,torso,weight"
  for (i = 0; i < 197; i++) {
    printf "Packs,Maker,Model,%d,1,%d-%d in,%d-%d lb\n", i, 2 * i, 2 * i + 1, 11 * i, 11 * i + 10
  }
}' > gaps.csv

"$PROGRAM" gaps.csv out > summary
grep -q '^Packs: some sizes leave gaps between whole numbers' summary
"$PROGRAM" gaps.csv out --close-gaps > summary
grep -q '<td>over 391.5 to 393 in</td><td>under 2156 lb</td>' out/nothing-fits.html
grep -q '<td>392 to 393 in</td>' out/rack-tags.html

# The first stock again, as 200,000 purchases. Half of them are of one size.
awk 'NR == 1 { print; next } { row[NR] = $0 } END {
  for (season = 0; season < 200; season++) for (i = 2; i <= NR; i++) print row[i] "\n" row[3]
}' stock.csv > purchases.csv

"$PROGRAM" purchases.csv out > summary
test "$(grep -c ' owned in all$' summary)" = 500
grep -q '^Suits: Maker 1 Model 1 is on 100,200 rows, 100,200 owned in all$' summary
grep -q '^Suits: Maker 3 Model 8 is on 200 rows, 1,600 owned in all$' summary
test "$(grep -c '<div class="tag">' out/rack-tags.html)" = 444
