#!/bin/sh
# Runs a diary far longer than anyone keeps, without kits, with them and rounded, and then one with
# very long lines.
set -eu

printf 'label,unit,multiply_by,to_label,to_unit\nNO3-N,ppm,4.427,NO3,mg/L\n' > factors.csv

awk 'BEGIN { for (i = 0; i < 100000; i++) print "2027-01-03 Tank " i "\n  NO3-N <0.5 ppm\n  NO3-N 1-2 ppm" }' > diary.txt
"$PROGRAM" --factors factors.csv diary.txt > out
test "$(grep -c ',below,,,2.2135,' out)" = 100000
test "$(grep -c ',range,,4.427,8.854,' out)" = 100000
test "$(tail -n 1 out | cut -d , -f 1,3)" = '300000,Tank 99999'

# Each of 100 tanks has had a new kit every year for 10 years.
awk 'BEGIN {
  print "kit,label,unit,lowest,tank,since"
  for (i = 0; i < 1000; i++) print "kit" i ",NO3-N,ppm,0.5,Tank " i % 100 "," 2020 + int(i / 100) "-01-01"
}' > kits.csv
awk 'BEGIN { for (i = 0; i < 100000; i++) print "2027-01-03 Tank " i % 100 "\n  nitrate 0\n  nitrate 1-2 [kit999]" }' > diary.txt
"$PROGRAM" --factors factors.csv --kits kits.csv diary.txt > out
test "$(grep -c ',below,,,2.2135,.*,kit7[0-9][0-9]$' out)" = 100000
test "$(grep -c ',range,,4.427,8.854,.*,kit999$' out)" = 100000

"$PROGRAM" --factors factors.csv --kits kits.csv --decimals 1 diary.txt > out
test "$(grep -c ',below,,,2.3,' out)" = 100000
test "$(grep -c ',range,,4.4,8.9,' out)" = 100000

awk 'BEGIN {
  printf "2027-01-03 Reef\n  NO3-N "
  for (i = 0; i < 1000000; i++) printf "9"
  printf " ppm\n  "
  for (i = 0; i < 1000000; i++) printf "nitrate "
  print "5 ppm"
}' > diary.txt
code=0
"$PROGRAM" --factors factors.csv diary.txt > out 2> err || code=$?
test "$code" = 1
test "$(cut -d , -f 10 out | paste -s -d ' ' -)" = 'problem bad_reading unclear_basis'
