#!/bin/sh
# Times backlogs of 5,000 apps. Each run is compared with one that should take about as long, and
# the limit leaves room for a busy machine, but not for going through the backlog every minute.
set -eu

# Prints an office of five people, whose apps arrive over a month and take a year to review.
one_office() {
  awk 'BEGIN {
    print "office hq"
    for (person = 0; person < 5; person++)
      print "reviewer r" person " speaks en knows x works 09:00-17:00"
    for (app = 0; app < 5000; app++) {
      print "app a" app
      print "check c language en specialty x covers p takes 1h"
      print "check d language en specialty x covers p takes 1h opinions 2"
      printf "day %d\n09:00 submit a%d to hq\n", 1 + int(app * 30 / 5000), app
    }
  }'
}

# Runs the program, and sets the limit for the runs that follow from how long it took.
set_pace() {
  started=$(date +%s)
  "$PROGRAM" "$@" > expected
  limit=$((4 * ($(date +%s) - started + 2)))
}

# Takes a name for the run, and then its arguments. It has to end in time, with every app approved.
expect_quick() {
  name=$1
  shift
  timeout "$limit" "$PROGRAM" "$@" > out || { echo "$name: failed, or took over $limit s"; exit 1; }
  [ "$(grep -c '^[ab][0-9]* *approved ' out)" = "$(grep -c '^app ' "$1")" ] ||
    { echo "$name: an app is left"; exit 1; }
}

# The same, and it has to print just what the run that set the pace did.
expect_same() {
  expect_quick "$@"
  cmp -s expected out || { echo "$1: the output changed"; exit 1; }
}

one_office > in
set_pace in --share
expect_same "one office" in
