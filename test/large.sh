#!/bin/sh
# Runs thousands of submissions over a lossy network, with an office going silent every day.
set -eu

# Prints a scenario with six offices of twelve people, whose apps arrive over some days. Every
# tenth app is rejected, and is mended by a second build.
scenario() {
  awk -v apps="$1" -v days="$2" 'BEGIN {
    split("en ja pt es", languages)
    split("privacy payments content", specialties)
    print "network delay 1m-10m loss 10% repeats 5%"
    for (office = 0; office < 6; office++) {
      print "office o" office
      for (person = 0; person < 12; person++)
        printf "reviewer r%d_%d speaks en,%s knows %s works %02d:00-%02d:00\n", office, person,
          languages[2 + office % 3], specialties[1 + person % 3], office * 4, (office * 4 + 8) % 24
    }
    for (app = 0; app < apps; app++) {
      print "app a" app
      for (check = 0; check < 4; check++)
        printf "check c%d language %s specialty %s covers p%d takes 20m opinions %d\n", check,
          languages[1 + (app + check) % 4], specialties[1 + check % 3], check, check == 0 ? 2 : 1
      day = 1 + int(app * days / apps)
      printf "day %d\n%02d:%02d submit a%d to o%d\n", day, app % 24, app % 60, app, app % 6
      if (app % 10 == 0)
        printf "objection c1 builds 1\nday %d\n12:00 build a%d changes p1\n", day + 1, app
    }
    for (day = 1; day <= days; day++)
      printf "day %d\n09:00 silence o%d\n13:00 restore o%d\n", day, day % 6, day % 6
  }'
}

# Takes the number of apps and of days, and then any options.
expect_all_approved() {
  apps=$1
  scenario "$apps" "$2" > in
  shift 2
  "$PROGRAM" in "$@" > out
  approved=$(grep -c '^a[0-9]* *approved ' out)
  [ "$approved" = "$apps" ] || { echo "only $approved of $apps apps were approved"; exit 1; }
}

expect_all_approved 5000 30  # A steady month.
expect_all_approved 1000 1   # A backlog of several days.
expect_all_approved 5000 30 --share

# A shared backlog doesn't move with the shifts, so there are fewer transfers than opinions.
expect_all_approved 5000 1 --share --totals
awk '/^o[0-9] +[0-9]+ +[0-9]+$/ { opinions += $2; transfers += $3 }
  END { exit !(0 < transfers && transfers < opinions) }' out || { tail -8 out; exit 1; }

# Everyone in the first four offices goes straight on to a shift of four hours, two offices along.
scenario 5000 30 | awk '{ print } /^office o[2-5]$/ {
  office = substr($2, 2)
  for (person = 0; person < 12; person++)
    printf "visitor r%d_%d works %02d:00-%02d:00\n", office - 2, person, office * 4, office * 4 + 4
}' > in
for option in --totals --share; do
  "$PROGRAM" in "$option" > out
  [ "$(grep -c '^a[0-9]* *approved ' out)" = 5000 ] || { echo "$option: an app is left"; exit 1; }
  grep -q 'r0_[0-9]* (o2) passes' out || { echo "$option: no visitor worked"; exit 1; }
done
