#!/bin/sh
# Classifies 20,000 samples that each have their own diameters, and checks every row against the
# same interpolation in awk's floats.
set -eu

awk 'BEGIN {
  srand(1)
  print "sample,diameter_mm,percent_finer"
  for (i = 0; i < 20000; i++) {
    split("0.0013 0.004 0.03 0.075 1 4.75", size)
    rest = 100
    for (k = 6; k >= 1; k--) {
      d[k] = sprintf("%.6f", size[k] * (0.9 + rand() / 5))
      rest *= 1 - rand() * rand()
      p[k] = sprintf("%.4f", rest)
      print "s" i "," d[k] "," p[k]
    }
    clay = finer(1, 0.002); silt = finer(3, 0.05); sand = finer(5, 2)
    printf "s%d,%.9f,%.9f,%.9f\n", i,
      100 * (sand - silt) / sand, 100 * (silt - clay) / sand, 100 * clay / sand > "expected"
  }
}
function finer(k, cutoff) {
  return p[k] + (p[k + 1] - p[k]) * log(cutoff / d[k]) / log(d[k + 1] / d[k])
}' > samples.csv

"$PROGRAM" --scheme "$(dirname "$0")/../usda.txt" --decimals 4 samples.csv > out

tail -n +2 out | paste -d, expected - | awk -F, '
function far(a, b, limit) { return a - b > limit || b - a > limit }
$1 != $5 || $9 == "" || far($6 + $7 + $8, 100, 1e-9) ||
  far($2, $6, 1e-4) || far($3, $7, 1e-4) || far($4, $8, 1e-4) { print "wrong: " $0; bad = 1 }
END { exit bad || NR != 20000 }'
