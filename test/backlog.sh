#!/bin/sh
# Times backlogs of 5,000 apps. Each run is compared with one that should take about as long, and
# the limit leaves room for a busy machine, but not for going through the backlog every minute.
set -eu

# Prints an office of five people, whose apps arrive over a month and take a year to review.
one_office() {
  awk 'BEGIN {
    print "office hq"
    for (person = 0; person < 5; person++)
      print "reviewer r" person " speaks en knows x works 09:00-17:00"
    for (app = 0; app < 5000; app++) {
      print "app a" app
      print "check c language en specialty x covers p takes 1h"
      print "check d language en specialty x covers p takes 1h opinions 2"
      printf "day %d\n09:00 submit a%d to hq\n", 1 + int(app * 30 / 5000), app
    }
  }'
}

# Prints three offices that take turns, each with 20 privacy reviewers and this many for payments.
# All the work is privacy, and takes nearly three months.
three_offices() {
  awk -v idle="$1" 'BEGIN {
    for (office = 0; office < 3; office++) {
      print "office o" office
      hours = sprintf(" works %02d:00-%02d:00", office * 8, (office * 8 + 8) % 24)
      for (person = 0; person < 20; person++)
        print "reviewer p" office "_" person " speaks en knows privacy" hours
      for (person = 0; person < idle; person++)
        print "reviewer m" office "_" person " speaks en knows payments" hours
    }
    for (app = 0; app < 5000; app++) {
      print "app a" app
      print "check c language en specialty privacy covers p takes 4h opinions 2"
      print "08:00 submit a" app " to o" app % 3
    }
  }'
}

# Gives each app in a scenario its own mix of lengths, which average about an hour.
vary() {
  awk 'BEGIN { seed = 1 } /^check / {
    seed = seed * 75 % 65537
    sub(/takes [0-9]+h/, "takes " 15 * (1 + seed % 7) "m")
  } { print }'
}

# Runs the program, and sets the limit for the runs that follow from how long it took.
set_pace() {
  started=$(date +%s)
  "$PROGRAM" "$@" > expected
  limit=$((4 * ($(date +%s) - started + 2)))
}

# Takes a name for the run, and then its arguments. It has to end in time, with every app approved.
expect_quick() {
  name=$1
  shift
  timeout "$limit" "$PROGRAM" "$@" > out || { echo "$name: failed, or took over $limit s"; exit 1; }
  [ "$(grep -c '^[ab][0-9]* *approved ' out)" = "$(grep -c '^app ' "$1")" ] ||
    { echo "$name: an app is left"; exit 1; }
}

# The same, and it has to print just what the run that set the pace did.
expect_same() {
  expect_quick "$@"
  cmp -s expected out || { echo "$1: the output changed"; exit 1; }
}

one_office > in
set_pace in --share
expect_same "one office" in

# Whatever the reason that the cases stay where they are, waiting costs next to nothing.
for person in "ja knows x" "en knows x works 09:00-09:30" "en knows x works 09:00-17:00"; do
  { one_office; printf 'office branch\nreviewer zoe speaks %s\n' "$person"; } > in
  expect_quick "a branch whose reviewer speaks $person" in
done

{ one_office
  printf 'office branch\nreviewer zoe speaks en knows x\nday 1\n00:00 leave zoe\n'
} > in
expect_quick "a branch whose reviewer has left" in

{ one_office | sed 's/^check c language en/check c language ja/'
  echo "office branch"
  for person in 0 1 2; do echo "reviewer j$person speaks ja knows x works 09:00-17:00"; done
} > in
expect_quick "a branch that does each app's other check" in

{ one_office | vary; echo "office branch"; } > in
expect_quick "checks of many lengths" in

three_offices 0 > in
set_pace in --share
three_offices 20 > in
expect_same "reviewers with nothing to do" in --share

# Whatever the reason that people are idle, they cost next to nothing.
three_offices 20 | sed 's/payments works \(..\):00-.*/privacy works \1:00-\1:59/' > in
expect_same "reviewers whose shifts are too short" in --share

three_offices 0 | sed 's/takes 4h/takes 5h/' > in
expect_quick "reviewers with no time for another check" in --share

three_offices 20 | vary > in
expect_quick "reviewers who can do none of many checks" in --share

three_offices 20 | awk '{ print } END {
  for (app = 0; app < 600; app++) {
    print "app b" app "\ncheck c language en specialty payments covers p takes 2h"
    printf "day %d\n%02d:00 submit b%d to o%d\n", 1 + int(app / 8), app % 8 * 3, app, app % 3
  }
}' > in
expect_quick "reviewers whose only check is already in hand" in --share

{ one_office; for person in 0 1 2; do echo "reviewer m$person speaks en knows y"; done; } > in
expect_quick "reviewers with nothing to do, without --share" in
