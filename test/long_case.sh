#!/bin/sh
# Runs one app with a long history. A run takes a few seconds at most, so the limit leaves room for
# a slow machine, but not for work that grows with the cube of the history.
set -eu

# Prints a scenario with six offices, whose app has some checks, and a daily build that cancels them.
scenario() {
  awk -v builds="$1" -v checks="$2" 'BEGIN {
    print "network delay 1m-3m loss 5%"
    for (office = 0; office < 6; office++) {
      print "office o" office
      for (person = 0; person < 4; person++)
        printf "reviewer r%d_%d speaks en knows privacy works %02d:00-%02d:00\n", office, person,
          office * 4, (office * 4 + 8) % 24
    }
    print "app maps"
    for (check = 0; check < checks; check++)
      printf "check c%d language en specialty privacy covers code takes 20m opinions %d\n", check,
        1 + check % 2
    print "09:00 submit maps to o0"
    for (day = 2; day <= builds; day++) printf "day %d\n09:00 build maps changes code\n", day
  }'
}

# Takes a name for the scenario in the file `in`, and the build that it should end by approving.
expect_quick_approval() {
  timeout 45 "$PROGRAM" in > out || { echo "$1: failed, or took over 45 seconds"; exit 1; }
  grep -q "^maps  *approved  *$2 " out || { echo "$1: build $2 wasn't approved"; exit 1; }
}

scenario 200 20 > in
expect_quick_approval "many builds" 200

scenario 1000 4 > in
expect_quick_approval "years of builds" 1000

scenario 10 300 > in
expect_quick_approval "a long checklist" 10

# Two offices then work on the case at once, so the copies get their opinions in different orders.
scenario 150 20 > in
awk 'BEGIN {
  for (day = 1; day <= 150; day++)
    printf "day %d\n09:10 silence o%d\n15:00 restore o%d\n", day, 1 + day % 2, 1 + day % 2
}' >> in
expect_quick_approval "daily takeovers" 150
