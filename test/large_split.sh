#!/bin/sh
# Splits the sand of 20,000 samples that each have their own diameters. The two shares have to match
# awk's floats and total the sand, and the rest of each row has to be what it is without the split.
set -eu

awk 'BEGIN {
  srand(1)
  print "sample,diameter_mm,percent_finer"
  for (i = 0; i < 20000; i++) {
    # 0.1 mm shares its two sieves with the silt cutoff, the sand cutoff, both or neither.
    split("0.0013 0.03 " (i % 2 ? "0.04 " : "0.075 ") (i % 4 < 2 ? "1 " : "3 ") "4.75", size)
    rest = 100
    for (k = 5; k >= 1; k--) {
      d[k] = sprintf("%.6f", size[k] * (0.9 + rand() / 5))
      rest *= 1 - rand() * rand()
      p[k] = sprintf("%.4f", rest)
      print "s" i "," d[k] "," p[k]
    }
    silt = finer(0.05); middle = finer(0.1); sand = finer(2)
    printf "%.9f,%.9f\n", 100 * (sand - middle) / sand, 100 * (middle - silt) / sand > "expected"
  }
}
function finer(cutoff,  k) {
  for (k = 1; d[k + 1] + 0 < cutoff; k++) continue
  return p[k] + (p[k + 1] - p[k]) * log(cutoff / d[k]) / log(d[k + 1] / d[k])
}' > samples.csv

scheme=$(dirname "$0")/../usda.txt
"$PROGRAM" --scheme "$scheme" --decimals 4 samples.csv > whole
"$PROGRAM" --scheme "$scheme" --decimals 4 --split-sand 0.1 samples.csv > out

cut -d, -f1,3- whole > rest
cut -d, -f1,4- out | cmp rest -

cut -d, -f2 whole | paste -d, - out | tail -n +2 | paste -d, expected - | awk -F, '
function far(a, b, limit) { return a - b > limit || b - a > limit }
$5 < 0 || $6 < 0 || far($5 + $6, $3, 1e-9) || far($1, $5, 1e-4) || far($2, $6, 1e-4) {
  print "wrong: " $0; bad = 1
}
END { exit bad || NR != 20000 }'
