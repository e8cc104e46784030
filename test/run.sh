#!/bin/sh
# Tests the output and exit codes of the built program, $PROGRAM. It runs in an empty folder.
set -eu

# Runs a command, saves what it prints in the files out and err, and checks its exit code.
expect_exit() {
  expected_code=$1
  shift
  code=0
  "$@" > out 2> err || code=$?
  if [ "$code" != "$expected_code" ]; then
    echo "$*: expected exit code $expected_code, but got $code: $(cat err)"
    exit 1
  fi
}

expect_text() {
  grep -qF -- "$2" "$1" || { echo "expected '$2' in $1, but got: $(cat "$1")"; exit 1; }
}

printf 'label,unit,multiply_by,to_label,to_unit\nNO3-N,ppm,4.427,NO3,mg/L\n' > factors.csv
printf '2027-01-03 Reef\n  NO3-N <0.5 ppm\n' > diary.txt
expect_exit 0 "$PROGRAM" --factors factors.csv diary.txt
expect_text out '2,2027-01-03,Reef,NO3,below,,,2.2135,mg/L,,NO3-N <0.5 ppm'

printf '  nitrate 5 ppm\n' >> diary.txt
expect_exit 1 "$PROGRAM" --factors factors.csv < diary.txt
expect_text err 'standard input:3: unclear nitrate basis'

printf 'kit,label,unit,lowest,tank,since\nHach,NO3-N,ppm,0.5,,2027-01-01\n' > kits.csv
expect_exit 0 "$PROGRAM" --factors factors.csv --kits kits.csv diary.txt
expect_text out '3,2027-01-03,Reef,NO3,exact,22.135,,,mg/L,,nitrate 5 ppm,Hach'

expect_exit 2 "$PROGRAM" --factors factors.csv missing
expect_text err 'no such file or folder'

if [ -w /dev/full ]; then
  expect_exit 3 sh -c '"$PROGRAM" --factors factors.csv diary.txt > /dev/full'
  expect_text err 'the output is incomplete'
fi
