# Reviews

## 2027-01-07, after `visitor` was added

Two bugs. Neither gives a wrong verdict, and I found no way to break SPEC.md's three rules.

### What I tried
- 14,500 generated scenarios through the built program, each with and without `--share`. They had
  visitors, builds, appeals, departures, silent and slow offices, checks that just fit a shift, up to
  90% loss and delays of days. A separate script checked each trace for independence, qualifications,
  builds, verdicts, hours, double booking, open cases' reasons and the count of opinions. All passed,
  and none panicked or failed to end.
- By hand: shifts that meet at midnight, a build in the minute of a finished check, keywords as names,
  Persian, Japanese and emoji names, CRLF, a byte order mark, an empty file, one cut short, one given
  twice, a folder, a full disk, and the program's own output as input.
- Size: 100 offices, 5,000 apps in several shapes, a year of cases that nobody can do, an office that's
  slow by 1,000 hours, and day 10,000. I didn't run the limit of 1,000,000 days.

### Bug 1: a visitor's repeat of their own check keeps the real second reviewer idle

    office lisbon
      reviewer ana speaks en knows x works 08:00-11:00
    office austin
      visitor ana works 12:00-16:00
      reviewer bob speaks en knows x works 13:00-15:00
    app maps
      check c language en specialty x covers p takes 2h opinions 2
    08:00 submit maps to lisbon
    08:05 silence lisbon
    12:05 restore lisbon

**Right answer:** bob starts at day 1 13:00, and the app is approved at day 1 15:01. By 13:00 austin
holds the case and has ana's opinion from lisbon. It needs one from somebody else, and bob is free and
qualified. README.md says that a check isn't left short of people while someone free could begin it.
NOTES.md allows ana's repeat, but not that it stands in for the second opinion. The program does give
day 1 15:01 if lisbon is restored at 11:30, or is never restored.

**What it did,** with or without `--share`: bob did nothing for his whole shift, the app waited 31
hours in place of 7, and the trace gives no reason. That wait also goes into `--totals`.

    day 1 12:00  ana (austin) starts c on build 1
    day 1 12:07  austin receives it, with 1 opinion and 4h07m of waiting
    day 1 14:00  ana (austin) passes c
    day 2 13:00  bob (austin) starts c on build 1
    day 2 15:01  build 1 is APPROVED, closed by austin after 31h01m

### Bug 2: a backlog in a single office takes minutes, where a second would do

    awk 'BEGIN { print "office hq"
      for (r = 0; r < 5; r++) print "reviewer r" r " speaks en knows x works 09:00-17:00"
      for (a = 0; a < 5000; a++) {
        print "app a" a
        print "check c language en specialty x covers p takes 1h"
        print "check d language en specialty x covers p takes 1h opinions 2"
        print "day " 1 + int(a * 30 / 5000) "\n09:00 submit a" a " to hq"
      } }' > tmp/backlog.txt
    time tmp/main tmp/backlog.txt > tmp/plain.txt
    time tmp/main tmp/backlog.txt --share > tmp/shared.txt

**Right answer:** about a second. With `--share` it prints the very same bytes in 1.1 s. README.md
puts the cost of a backlog down to cases that move at each change of shift, but here none can move.

**What it did:** it took 120 s without `--share`. With 1,000 apps on one day, it took 4.7 s against
0.09 s. (These were timed with up to four runs at once, on four cores.)

### For the owner to decide
Each of these may be deliberate, and each was seen.

1. **A visitor can decide the appeal of a check that they objected to.** NOTES.md allows it in an
   office that hasn't heard of the objection. But it also goes on once that office and the store have
   heard. Below, the store has ana's objection at 12:06. She still finishes the appeal at 14:01 while
   eva, who would pass it, is idle, and the app is rejected on ana's word alone. Should she be stopped,
   or her opinion be set aside?

       office lisbon
         reviewer ana speaks en knows x works 08:00-11:00
       office austin
         visitor ana works 12:00-16:00
         reviewer bob speaks en knows x works 09:00-12:00
         reviewer eva speaks en knows x works 12:00-16:00
       app maps
         check c language en specialty x covers p takes 2h
         objection c by ana,bob
       08:00 submit maps to lisbon
       08:05 silence lisbon
       12:00 appeal maps
       12:05 restore lisbon

2. **An app can be approved over its own reviewer's objection.** A visitor objects to build 1 in a
   silent office (`objection c by ana builds 1`), and after a build that `changes nothing`, passes the
   same check in another. The summary does say `disputed`.
3. **A new build ends an appeal.** If it changes a part that the appealed check covers, the independent
   reviewer is stopped, and the objector may get the check again and reject it.
4. **Silence doesn't lose what's already on its way.** README.md says that every message to or from a
   silent office is lost. With `slow lisbon by 2h`, lisbon closed a case almost two hours after it
   went silent for good. A submission that was sent during a silence also arrived after it.
5. **A backlog among many offices is much slower than README.md suggests** ("half a minute or more").
   With 5,000 apps over a month, 20 offices of three people and 10% loss, a run took about five
   minutes and made 409,000 transfers. With `--share` it took 14 s.

## 2027-01-07, a second look at the same program

Two more bugs, and again neither gives a wrong verdict. The code hasn't changed since the review above.

### What I tried
- 1,500 generated scenarios, each with and without `--share`, with shifts and checks of 1 minute to a
  day or more, fixed delays around the 30-minute timeout and of half a day or a day, and a timeline of
  up to five days. None panicked or failed to end. A third each were compared with another run, and
  all agreed:
  - without visitors, with the program as it was before the ticket, byte for byte
  - with visitors, with the same scenario given a far later cue, in case a run ends too soon
  - with visitors, but no second opinions or appeals, with a second name in place of each visitor
- The time of six large scenarios without visitors, before and after the ticket. They print the same,
  and no difference stood out from this machine's noise.
- Size: 3,000 reviewers, staff with nothing to do beside a backlog, 90% loss with 1,000 apps, a year
  of silence, a year of weekends off, a month with everyone away, 2,000 checks on one app, 1,000
  appeals of one app, and day 100,000. The last three took 20 to 70 s each.
- By hand: a case that follows the sun, repeated appeals, cues in one minute, odd options and seeds,
  a link, UTF-16, and other line endings.

### Bug 3: transfers keep the oldest case behind every younger one, without end

Six offices have eight-hour shifts that begin four hours apart. Each gets a five-hour check a day in
its own language. `old` is a four-hour check in English, which all six reviewers can do.

    awk -v days=30 'BEGIN {
      for (o = 0; o < 6; o++) {
        print "office o" o
        printf "reviewer r%d speaks en,l%d knows x works %02d:00-%02d:00\n", o, o, o * 4, (o * 4 + 8) % 24 }
      print "app first\ncheck c language l0 specialty x covers p takes 5h\n00:00 submit first to o0"
      print "app old\ncheck c language en specialty x covers p takes 4h\n00:30 submit old to o0"
      for (n = 1; n < 6 * days; n++) {
        print "app a" n "\ncheck c language l" n % 6 " specialty x covers p takes 5h"
        t = n * 4 - 1
        printf "day %d\n%02d:00 submit a%d to o%d\n", 1 + int(t / 24), t % 24, n, n % 6 } }' > tmp/sun.txt
    tmp/main tmp/sun.txt --app old

**Right answer:** approved by day 2 04:01. That's what the program gives if `old` can't move (change
its language to `l0`), since it's then first in o0's queue when the next shift begins. With `--share`
it's approved at day 1 08:01. Rule 4 in NOTES.md says that a transferred case keeps its place in the
queue, and SPEC.md is about preserving queue age.

**What it did,** on a perfect network: `old` was transferred 180 times, and each time arrived two
minutes after the reviewer had begun a younger case. All 179 younger apps were begun before it, by
people who could have done it, and none of them waited much over six hours. It was only begun once
the submissions stopped: with `days=365` it's approved on day 366. Each transfer does follow
README.md's rule, but together they cost the case its turn for as long as there's other work.

    day 1 04:01  o0 transfers the case to o1, which could start c at day 1 04:02
    day 1 08:01  o1 transfers the case to o2, which could start c at day 1 08:02
    ...
    day 31 04:03  build 1 is APPROVED, closed by o0 after 723h33m

### Bug 4: reviewers with nothing to do make a shared backlog 30 times slower

Three offices each have `n` privacy reviewers and `idle` payments reviewers. All the work is privacy.

    backlog() { awk -v n=$1 -v idle=$2 'BEGIN {
      for (o = 0; o < 3; o++) {
        print "office o" o
        hours = sprintf(" works %02d:00-%02d:00", o * 8, o * 8 + 8)
        for (r = 0; r < n; r++) print "reviewer p" o "_" r " speaks en knows privacy" hours
        for (r = 0; r < idle; r++) print "reviewer m" o "_" r " speaks en knows payments" hours }
      for (a = 0; a < 5000; a++) {
        print "app a" a "\ncheck c language en specialty privacy covers p takes 4h opinions 2"
        print "08:00 submit a" a " to o" a % 3 } }'; }
    backlog 20 0 | time tmp/main --share > tmp/without.txt
    backlog 20 20 | time tmp/main --share > tmp/with.txt

**Right answer:** about a second for both, since the payments reviewers never get a check and the two
runs print the same bytes. A backlog in one specialty is an ordinary thing to simulate. README.md puts
the cost of a backlog down to cases that move, and offers `--share` as the cure.

**What it did:** 0.8 s without them, and 27 s with them. With 100 of each, it took 1.6 s and 44 s.
This isn't bug 2, which `--share` avoids. Without `--share`, the runs with 100 took 157 s and 246 s
(those two were timed with four runs at once).

### For the owner to decide
These go on from the five above. Each was seen.

6. **An office can give its only Portuguese speaker the English check.** Ana speaks `en,pt` and bob
   `en`, and both work 09:00-17:00. An app has a five-hour check in English, and then one in
   Portuguese. Ana gets the English one, bob does nothing, and the app is approved at day 2 14:01,
   though both checks could have been done by day 1 14:00. Should rare skills be kept for the checks
   that need them?
7. **The trace of a second appeal names only some of those who are barred.** If ana rejects, and bob
   rejects on appeal, the next appeal says `which can't go to bob`. Ana is rightly kept from it too,
   but the line reads as if she weren't.
8. **`objection c builds 1` can be escaped by a build that doesn't touch `c`.** If build 2 changes
   another part before anyone has begun `c`, then `c` passes and the app is approved, though nothing
   that `c` covers has changed. By NOTES.md, an objection that had been made would have carried over.
9. **A comment swallows everything up to the next line feed.** So a scenario whose lines end in a
   lone carriage return, and whose first line is a comment, prints an empty summary and exits with 0.
