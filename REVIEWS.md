# Reviews

## 2027-01-07, after `visitor` was added

Two bugs. Neither gives a wrong verdict, and I found no way to break SPEC.md's three rules.

### What I tried
- 14,500 generated scenarios through the built program, each with and without `--share`. They had
  visitors, builds, appeals, departures, silent and slow offices, checks that just fit a shift, up to
  90% loss and delays of days. A separate script checked each trace for independence, qualifications,
  builds, verdicts, hours, double booking, open cases' reasons and the count of opinions. All passed,
  and none panicked or failed to end.
- By hand: shifts that meet at midnight, a build in the minute of a finished check, keywords as names,
  Persian, Japanese and emoji names, CRLF, a byte order mark, an empty file, one cut short, one given
  twice, a folder, a full disk, and the program's own output as input.
- Size: 100 offices, 5,000 apps in several shapes, a year of cases that nobody can do, an office that's
  slow by 1,000 hours, and day 10,000. I didn't run the limit of 1,000,000 days.

### Bug 1: a visitor's repeat of their own check keeps the real second reviewer idle

    office lisbon
      reviewer ana speaks en knows x works 08:00-11:00
    office austin
      visitor ana works 12:00-16:00
      reviewer bob speaks en knows x works 13:00-15:00
    app maps
      check c language en specialty x covers p takes 2h opinions 2
    08:00 submit maps to lisbon
    08:05 silence lisbon
    12:05 restore lisbon

**Right answer:** bob starts at day 1 13:00, and the app is approved at day 1 15:01. By 13:00 austin
holds the case and has ana's opinion from lisbon. It needs one from somebody else, and bob is free and
qualified. README.md says that a check isn't left short of people while someone free could begin it.
NOTES.md allows ana's repeat, but not that it stands in for the second opinion. The program does give
day 1 15:01 if lisbon is restored at 11:30, or is never restored.

**What it did,** with or without `--share`: bob did nothing for his whole shift, the app waited 31
hours in place of 7, and the trace gives no reason. That wait also goes into `--totals`.

    day 1 12:00  ana (austin) starts c on build 1
    day 1 12:07  austin receives it, with 1 opinion and 4h07m of waiting
    day 1 14:00  ana (austin) passes c
    day 2 13:00  bob (austin) starts c on build 1
    day 2 15:01  build 1 is APPROVED, closed by austin after 31h01m

### Bug 2: a backlog in a single office takes minutes, where a second would do

    awk 'BEGIN { print "office hq"
      for (r = 0; r < 5; r++) print "reviewer r" r " speaks en knows x works 09:00-17:00"
      for (a = 0; a < 5000; a++) {
        print "app a" a
        print "check c language en specialty x covers p takes 1h"
        print "check d language en specialty x covers p takes 1h opinions 2"
        print "day " 1 + int(a * 30 / 5000) "\n09:00 submit a" a " to hq"
      } }' > tmp/backlog.txt
    time tmp/main tmp/backlog.txt > tmp/plain.txt
    time tmp/main tmp/backlog.txt --share > tmp/shared.txt

**Right answer:** about a second. With `--share` it prints the very same bytes in 1.1 s. README.md
puts the cost of a backlog down to cases that move at each change of shift, but here none can move.

**What it did:** it took 120 s without `--share`. With 1,000 apps on one day, it took 4.7 s against
0.09 s. (These were timed with up to four runs at once, on four cores.)

### For the owner to decide
Each of these may be deliberate, and each was seen.

1. **A visitor can decide the appeal of a check that they objected to.** NOTES.md allows it in an
   office that hasn't heard of the objection. But it also goes on once that office and the store have
   heard. Below, the store has ana's objection at 12:06. She still finishes the appeal at 14:01 while
   eva, who would pass it, is idle, and the app is rejected on ana's word alone. Should she be stopped,
   or her opinion be set aside?

       office lisbon
         reviewer ana speaks en knows x works 08:00-11:00
       office austin
         visitor ana works 12:00-16:00
         reviewer bob speaks en knows x works 09:00-12:00
         reviewer eva speaks en knows x works 12:00-16:00
       app maps
         check c language en specialty x covers p takes 2h
         objection c by ana,bob
       08:00 submit maps to lisbon
       08:05 silence lisbon
       12:00 appeal maps
       12:05 restore lisbon

2. **An app can be approved over its own reviewer's objection.** A visitor objects to build 1 in a
   silent office (`objection c by ana builds 1`), and after a build that `changes nothing`, passes the
   same check in another. The summary does say `disputed`.
3. **A new build ends an appeal.** If it changes a part that the appealed check covers, the independent
   reviewer is stopped, and the objector may get the check again and reject it.
4. **Silence doesn't lose what's already on its way.** README.md says that every message to or from a
   silent office is lost. With `slow lisbon by 2h`, lisbon closed a case almost two hours after it
   went silent for good. A submission that was sent during a silence also arrived after it.
5. **A backlog among many offices is much slower than README.md suggests** ("half a minute or more").
   With 5,000 apps over a month, 20 offices of three people and 10% loss, a run took about five
   minutes and made 409,000 transfers. With `--share` it took 14 s.
