# reviews

This program simulates the offices that review apps for an app store. You describe the offices,
their staff, the apps and what happens when, in a text file called a *scenario*. The program plays
it out a minute at a time, and prints how each app came to be approved, rejected or left waiting. It
lets you see whether reviews stay fair, and how long they take, when people leave and messages get
lost.

## A first run

This scenario is in examples/second-opinion.txt. It has two offices with one reviewer each, and an
app that two different people have to look at.

    office lisbon
      reviewer ana  speaks en  knows privacy  works 08:00-16:00
    office tokyo
      reviewer ken  speaks en  knows privacy  works 12:00-20:00

    app maps
      check policy  language en  specialty privacy  covers sdk  takes 1h  opinions 2

    day 1
      09:00 submit maps to lisbon

Build the program, and give it the scenario:

    stet build
    tmp/main examples/second-opinion.txt

It prints a *trace* of what happened to each app, and then a summary:

    maps
      day 1 09:00  build 1 is submitted to lisbon
      day 1 09:01  ana (lisbon) starts policy on build 1
      day 1 10:01  ana (lisbon) passes policy
      day 1 10:01  lisbon transfers the case to tokyo, which could start policy at day 1 12:00
      day 1 10:02  tokyo receives it, with 1 opinion and 1h02m of waiting
      day 1 12:00  ken (tokyo) starts policy on build 1
      day 1 13:00  ken (tokyo) passes policy
      day 1 13:01  build 1 is APPROVED, closed by tokyo after 4h01m
                     policy: pass by ana (lisbon) on build 1, day 1 10:01
                     policy: pass by ken (tokyo) on build 1, day 1 13:00

    app   status    build  decided
    maps  approved  1      day 1 13:01

Ana gave the first opinion. Nobody else in Lisbon could give the second, so Lisbon sent the app on
to Tokyo, where Ken began as soon as his shift did.

## What the words mean

- The *store* is the app store. Developers send it their apps, and it alone publishes the decisions.
  Unlike an office, it never goes silent.
- A *build* is one version of an app. The current build is the last one that the store received.
- A *check* is one item on an app's checklist. It calls for a language and a specialty, takes a
  fixed time, and covers some *parts* of the app. A new build cancels the checks that cover what it
  changed.
- An *opinion* is one reviewer's finished work on a check, and is either a pass or an *objection*.
- A *case* is the review of one app, with all its builds and opinions. One office *holds* it at a
  time, and can *transfer* it to another. It's *open* until the store decides it.
- A *decision* waits until every check has its opinions. The app is approved if they all pass, and
  rejected if any objects, even when a second opinion disagrees.
- An *appeal* of a rejection has the failed checks done again, by people who had no part in it.
- The offices and the store are the *nodes*. They talk over a simulated network, which can delay,
  lose and repeat messages. Every five minutes, each sends the others a *heartbeat*.

## Running it

The file examples/three-offices.txt has a longer scenario, with a departure, a silent office, a new
build and an appeal. You can try each option on it.

| Option | What it does |
|-|-|
| `--app NAME` | It prints the trace and the summary of just that app. |
| `--seed N` | It replaces the scenario's seed, so the network has other delays and losses. The same seed always gives the same run. |
| `--share` | It has busy offices pass work on, as "Sharing work" describes below. |
| `--totals` | It adds up each office's work, and the waits of all the apps. |

If you name no file, the program reads standard input. It exits with 1 for a mistake in the
scenario, 2 for a bad option or an unreadable file, and 3 if output was lost. A case that's left
open isn't an error, and its trace says what it's waiting for.

An appeal's line in the trace says whom it can't go to. On a second appeal, that line names only the
people behind the latest rejection, though those behind the earlier ones stay barred.

An app can be approved over an objection, such as one that was made in a silent office. The approval
stands, but until a build cancels that objection or an appeal sets it aside, the summary says
`disputed`, and the trace ends with:

      approved, but DISPUTED
        policy: objection by ana (lisbon) on build 1, day 1 10:01

`--totals` adds this after the summary, and covers every app even with `--app`:

    office  opinions  transfers
    lisbon  8         32
    austin  32        0
    first decisions: 40, median wait 2h03m, longest 4h03m

`opinions` counts all that an office's people finished, even those that never counted. `transfers`
counts those that it made, and no takeovers. A wait runs from an app's submission to its first
decision, and apps that never had one are left out. For an even number of waits, the median is the
lower of the middle two.

## Writing a scenario

A scenario declares the network, the offices and the apps, and then says what happens at each time.
This one has every kind of line:

    network delay 1m-3m loss 5% repeats 2% seed 7   # optional, as is each field

    office lisbon
      reviewer ana  speaks pt,en  knows privacy,content  works 08:00-16:00
      reviewer rui  speaks en     knows privacy          # with no hours, always at work

    office austin
      visitor ana  works 17:00-21:00   # another daily shift for a reviewer declared above

    app maps
      check tracking  language en  specialty privacy  covers sdk,text  takes 1h  opinions 2
      objection tracking by ana builds 1   # leave out `by` for anyone, or `builds` for all

    day 1
      09:00 submit maps to lisbon
      12:00 build maps changes sdk

A check needs one opinion unless it says `opinions 2`. Every opinion is a pass unless an `objection`
line says otherwise. Declare a name before you use it. A word that begins with `#` starts a comment,
and a `#` inside a word is refused. A line ends at a line feed, with or without a carriage return
before it. A carriage return alone doesn't end a line, so it doesn't end a comment either.

A check has to fit in what's left of its reviewer's shift. Someone who is always at work has no end
to their shift, and can do a check of any length.

Days and durations go up to 1,000,000. `repeats` goes up to 100%, but `loss` only to 90%, since a
run could take practically forever above that. Any of these actions can follow a time:

| Action | What happens |
|-|-|
| `submit APP to OFFICE` | The store takes build 1, and sends it to that office. |
| `build APP changes PART,PART` | A new build cancels the checks that cover those parts. It can also say `changes nothing`. |
| `appeal APP` | The failed checks of a rejection are heard again. If no rejection stands, the appeal is refused. |
| `leave REVIEWER`, `return REVIEWER` | Someone drops their work and is away, whatever their shift, or comes back. |
| `silence OFFICE` | While it's silent, what it sends is lost, and so is what arrives for it. A message that it sent earlier still arrives. Its people keep working. |
| `slow OFFICE by 2h` | Every message that's sent to or from it takes that much longer. |
| `restore OFFICE` | It's neither silent nor slow. |

### Visitors

A `visitor` has the same languages and specialties in every office, and `leave`, `return` and
`objection ... by` apply in all of them. They're one person, so they can't be their own second
opinion or hear their own appeal. For handing out work and for transfers, each shift is like a
reviewer who was declared on that line, and the code calls it a *post*. The trace and `--totals`
name the office where the work was done. A `visitor` line is refused if the person already has a
shift in that office, or if the hours overlap another of their shifts, so someone who is always at
work can't visit. One shift may begin just as another ends, but a check still has to fit in one of
them.

An office goes only by the opinions that have reached it, so after a takeover it may give a visitor
a check that they've already done elsewhere. Once it hears of that opinion, they stop in that
minute, even if nobody else can do the check. Work that they finish before it hears stands, even on
the appeal of a check that they objected to, if that objection came too late for the rejection.

## How long a run takes

A run takes time in proportion to the days that it simulates, and most take a second or less. So
does a backlog of thousands of cases that stay where they are, with or without idle reviewers beside
it. Four things cost more:

- An app with hundreds of builds takes seconds.
- Messages that take days take seconds, and a gigabyte for 500 apps.
- A backlog that moves at each change of shift takes half a minute or more for 5,000 apps. With
  `--share` they stay put, and that run is several times faster.
- Each minute costs time for each different kind of check that's waiting, going by its length and
  who may do it. Among several offices, a backlog with thousands of kinds can take minutes.

## The rules that the nodes follow

Each node keeps a copy of every case, and sends each change to the others until they confirm it.
Copies can be merged in any order (src/replica.stet, src/case_file.stet).

An office keeps the open cases that it holds in a *queue*, and gives their unfinished checks to its
own people, oldest case first. Cases from the same minute go in the order that they were declared.
When nobody there is working on a case and another office could start sooner, it transfers the case
(src/assignment.stet, src/transfers.stet).

Being busy counts in one way. Someone who's working on a younger case, and couldn't fit a check into
the rest of that shift afterwards, can't start that check until their next shift. "Younger" goes by
the queue's order, and a case that the office hasn't heard of is younger. An office knows this of
its own people at once, and of others by their latest heartbeat. So heartbeats that take hours can
still cost a case its turn: it may keep being sent to people who have since begun younger cases.

When an office has been silent for 30 minutes, the next one on the *roster*, which is the order that
they were declared in, takes over its cases (src/takeovers.stet). So two offices can both think that
they hold a case. That may waste work, but can't decide it twice: the holder has to ask the store,
which refuses if it knows of a newer build, holder or decision, and judges the opinions itself
(src/storefront.stet, src/docket.stet).

### Sharing work

`--share` replaces the rule for transfers, so that a case moves just when someone can start it.
Handing out work and takeovers stay the same (src/sharing.stet, src/reservations.stet).

1. A heartbeat says which check of which case each reviewer is working on, and when it ends.
   That work is under way until its opinion or a newer heartbeat arrives, or its office goes silent.
2. Another office's *arrival time* is now plus the time that its latest heartbeat took. An office's
   own is the next minute. A reviewer is *ready* for a check if, at their office's arrival time,
   their work will have ended and they could begin it. Nobody is ready who has left or is in a
   silent office.
3. Every minute, after handing out its own work, an office goes through all the open cases that it
   knows of, oldest first, apart from those of silent offices. Each *reserves* the ready reviewers
   that its holder would give it, for the missing opinions that aren't under way. Nobody is reserved
   twice for one shift, and each minute starts afresh.
4. A case that reserves nobody there, and has no work under way, reserves at one other office: of
   those with someone for it, the one with the earliest arrival time, and then the first on the
   roster.
5. An office whose latest heartbeat took 30 minutes or more is passed over if one of the holder's
   people, busy or not, could begin one of those opinions by that office's arrival time.
6. An office transfers each of its own cases that reserved someone elsewhere. Every other case stays
   where it is, even overnight.

## What's proved, and what's tested

The compiler proves some of the rules for every input, and `stet prove` checks those proofs. The
rest are tried on examples and on random scenarios, by `stet test --scripts`.

The proofs are about one node at a time, given what it has been told, and about calls that don't
panic. Whatever depends on the network, or on several nodes together, is only tested.

### Proved

These are proved of the staff:

- No scenario that's accepted gives someone two shifts in one office, or two that share a minute.
  No other shifts are found to clash.
- So one office never starts someone before the end of a check that another gave them, whatever each
  office knows.

These are proved of a case and its *docket*, which is its record of builds, decisions and appeals:

- An opinion counts exactly if its reviewer has the language and the specialty, no later build
  changed a part that its check covers, and, if the check is under appeal, it was begun after the
  appeal by someone who had no part in the rejection. Someone whose opinion came too late for the
  rejection had no part in it, even if they objected.
- A decision is recorded only when every check is finished, and a check that needs two opinions has
  them from two people, wherever they worked. It's an approval exactly if none of the opinions that
  count, and have reached the store, is an objection.
- A decided case isn't decided again until a build or an appeal reopens it, and only a rejection can
  be appealed. An appeal leaves the checks that passed alone.
- A build cancels the opinions on the checks that cover what it changed, and no others.
- No transfer, merge or other change to a case file alters its submission time or its checklist,
  drops an opinion or rewrites its docket. Merging a more recent copy brings in its builds,
  decisions and appeals.

These are proved of the store:

- It records each submission and build as it's given, and an appeal exactly if a rejection stands.
  It takes in every opinion that it's sent, and never drops one.
- It decides a case exactly if the office that holds it asks, and knows of every build, decision and
  appeal so far. The decision uses every opinion that counts and has reached the store. Any other
  message leaves the docket as it was. This supposes that no office's docket is ahead of the
  store's, which is only tested.

These are proved of an office:

- Its queue has just the open cases that it holds, by submission time and then in the order that the
  apps were declared. What the queue says that each one needs is never out of date.
- When it hands out work, the oldest case comes first. If a check is left short of people, everyone
  who was free and could have begun it has been given a case that has waited at least as long.
- By all that it knows at the time, it never hands out a finished check, or one of a decided case.
  The reviewer is free and qualified, isn't barred by an appeal, and has given no opinion on that
  check since its parts last changed. If such an opinion is sent to it later, they stop.
- It gives nobody a second check while they have one in that office, and every minute of a check is
  within their hours there.
- Finished work goes on file with its reviewer, verdict and office, as an opinion on the build that
  was known when it began. The office takes in every opinion that's sent with a case, and never
  drops one or changes a case's submission time.
- When it acts on news of a case, it stops work exactly if the case is decided, a build or an appeal
  has canceled that check, or the reviewer has already given an opinion on it.

These are also proved of an office with `--share`:

- Its list of open cases has every one that it knows of, oldest first, and is never out of date.
- When it shares work, it moves only its own cases, and each only to the office of a reviewer that
  the case reserved. Nobody is reserved twice for one shift in a minute.
- No work that a silent office reported is taken to be under way.
- A reviewer who's reserved may begin an unfinished check of that case, and has the time in their
  shift from the arrival time. If they're in another office, then by the heartbeat that's on record
  they haven't left and their work will have ended, and their office isn't taken to be silent.
- Nobody is reserved while an older case that they're ready for in that shift is left with nobody,
  unless that case has work under way, is held by a silent office, or passes over their slow line.
  That an older case gets all the people that it should, and which office it picks, are only tested.

Those rules go by the office's picture of who is silent, away or busy. Keeping the latest heartbeat,
telling who's silent, and reporting what its own people are doing are only tested.

These are proved of the end of a run:

- An open case is judged worth waiting for exactly if one of these holds. Gathering the opinions of
  the offices that aren't silent, and that a run does wait for such a case, are only tested.
  - Every check is finished, and some office isn't silent.
  - The store lacks an opinion that counts for an unfinished check, and one of those offices has it.
  - Someone may begin an unfinished check, and they haven't left, aren't in a silent office and have
    a long enough shift.
- An approved app's status is `disputed` exactly if the run recorded an objection that still counts,
  and is otherwise `approved`. Any other app's is `open` or `rejected`, as the store has it. That
  the run records all finished work, and that the status is printed, are only tested.

### Checked at run time

The store panics if a request that it would grant is for a case that's decided or unfinished. That
no office makes such a request is only tested. The report panics if a case was left open though
someone could still have given it a missing opinion.

### Only tested

- The scenario is read correctly, and the simulation gives each node its actions and messages, such
  as a `leave` in each of a visitor's offices.
- An office takes each of the steps above when it should, and puts no more people on a check than it
  lacks.
- Every opinion on file comes from work that was really done, and took its full time.
- Finished checks, builds and decisions reach the other nodes, so a case keeps its place in the
  queue from one office to the next.
- Without `--share`, a case is transferred when and where the rules say, including the rule about
  younger cases. With it, each transfer that's due is made. In both, the shortcuts through a backlog
  drop no transfer.
- A case is taken over when it should be, and gets decided whenever the right people can be reached,
  so every run ends. On a lossy network, how long that takes is a matter of chance.
- The trace and the totals say what really happened.

The tests in src/runs/ run scenarios that were written by hand, and have a file for each subject.

The tests in src/audit.tests run thousands of random scenarios, including crowded ones and ones that
lose up to 90% of their messages, with and without `--share` and visitors. Auditors watch those
runs, and share none of the nodes' rules:

| File in src/ | What it checks |
|-|-|
| audit.tests | Each decision rests on work that was really done, people keep to their hours, and no case is stranded. |
| office_audit.tests | Each office's choices in each minute follow from the messages that had reached it. |
| transfer_model.tests | Without `--share`, each minute's transfers are just those of this plain model. |
| sharing_model.tests | With `--share`, each minute's transfers are just those of this plain model. |
| store_audit.tests | The store does just what a plain model does. |
| trace_audit.tests | Each printed line is true, including waiting times, grounds and the summary. |

One test there also draws offices with staggered shifts and quick heartbeats, where a stream of
younger cases mustn't hold up an old one.

The scripts in test/ run the built program. Of those, large.sh runs 5,000 submissions, backlog.sh
times backlogs that stay put or have idle people beside them, and long_case.sh times single apps
with long histories.
