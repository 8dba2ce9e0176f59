#!/bin/sh
# Classifies 5,000 rows of 100 fractions, as a laser sizer gives, each with its own total from 99%
# to 101%. They have to get exactly the results of their running totals, written one to a row.
set -eu

awk 'BEGIN {
  srand(1)
  print "sample,diameter_mm,percent_finer" > "long.csv"
  for (k = 1; k < 100; k++) microns[k] = sprintf("%.3f", 0.5 * 1.09 ^ k)
  microns[0] = 0

  printf "sample,>%s um", microns[99]
  for (k = 99; k >= 1; k--) printf ",%s-%s um", microns[k], microns[k - 1]
  print ""

  # Shares are in hundredths of a percent, and totals in tenths.
  for (i = 0; i < 5000; i++) {
    total = 990 + int(rand() * 21)
    peak = rand() * 100
    finer = 0
    row = ""
    for (k = 1; k < 100; k++) {
      share = int(rand() * (10000 - finer) / (4 + (k - peak) ^ 2 / 4))
      finer += share
      row = "," share * total "e-5" row
      print "s" i "," microns[k] "e-3," finer "e-2" > "long.csv"
    }
    print "s" i "," (10000 - finer) * total "e-5" row
  }
}' > wide.csv

scheme=$(dirname "$0")/../usda.txt
"$PROGRAM" --scheme "$scheme" --decimals 20 long.csv > expected
"$PROGRAM" --scheme "$scheme" --decimals 20 --wide wide.csv > out
cmp expected out
[ "$(wc -l < out)" -eq 5001 ]
