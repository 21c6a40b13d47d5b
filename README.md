# reviews

Simulates app review offices that pass submissions between qualified staff over an unreliable
network, and traces each decision through its reviewers, transfers and late messages.

    stet build
    tmp/main examples/three-offices.txt
    tmp/main examples/three-offices.txt --seed 12          # with other delays and losses
    tmp/main examples/three-offices.txt --share --totals   # busy offices pass work on; add it up
    tmp/main examples/three-offices.txt --app chess

The last of those prints:

    chess
      day 1 08:00  build 1 is submitted to lisbon
      day 1 08:01  ana (lisbon) starts chat on build 1
      day 1 08:21  ana (lisbon) objects to chat
      day 1 08:24  build 1 is REJECTED, closed by lisbon after 24m
                     chat: objection by ana (lisbon) on build 1, day 1 08:21
      day 1 11:00  appeal of chat, which can't go to ana
      day 1 11:02  lisbon transfers the case to tokyo, which could start chat at day 1 23:00
      day 1 11:04  tokyo receives it, with 0 opinions and 3h04m of waiting
      day 1 13:02  tokyo transfers the case to austin, which could start chat at day 1 14:00
      day 1 13:03  austin receives it, with 0 opinions and 5h03m of waiting
      day 1 14:00  eva (austin) starts chat on build 1
      day 1 14:20  eva (austin) passes chat
      day 1 14:23  build 1 is APPROVED, closed by austin after 6h23m
                     chat: pass by eva (austin) on build 1, day 1 14:20

    app    status    build  decided
    chess  approved  1      day 1 14:23

With no file it reads standard input. It exits with 1 for a mistake in the scenario, 2 for a bad
option or an unreadable file, and 3 if output was lost. A case that's left open isn't an error, and
its trace says what it's waiting for.

An app can be approved over an objection, such as one that was made in a silent office. The approval
stands, but until a build cancels that objection or an appeal sets it aside, the summary says
`disputed`, and the trace ends with:

      approved, but DISPUTED
        policy: objection by ana (lisbon) on build 1, day 1 10:01

`--totals` adds this after the summary, and covers every app even with `--app`:

    office  opinions  transfers
    lisbon  8         32
    austin  32        0
    first decisions: 40, median wait 2h03m, longest 4h03m

`opinions` counts all that an office's people finished, even those that never counted. `transfers`
counts those that it made, and no takeovers. A wait runs from an app's submission to its first
decision, and apps that never had one are left out. For an even number of waits, the median is the
lower of the middle two.

## Scenarios

    network delay 1m-3m loss 5% repeats 2% seed 7   # optional, as is each field

    office lisbon
      reviewer ana  speaks pt,en  knows privacy,content  works 08:00-16:00
      reviewer rui  speaks en     knows privacy          # with no hours, always at work

    office austin
      visitor ana  works 17:00-21:00   # another daily shift for a reviewer declared above

    app maps
      check tracking  language en  specialty privacy  covers sdk,text  takes 1h  opinions 2
      objection tracking by ana builds 1   # leave out `by` for anyone, or `builds` for all

    day 1
      09:00 submit maps to lisbon
      12:00 build maps changes sdk

A check needs one opinion unless it says `opinions 2`. Every opinion is a pass unless an `objection`
line says otherwise. Declare a name before you use it. A word that begins with `#` starts a comment,
and a `#` inside a word is refused. Days and durations go up to 1,000,000. `repeats` goes up to
100%, but `loss` only to 90%, since a run could take practically forever above that. These can
follow a time:

| Action | What happens |
|-|-|
| `submit APP to OFFICE` | The store takes build 1, and sends it to that office. |
| `build APP changes PART,PART` | A new build cancels the checks that cover those parts. It can also say `changes nothing`. |
| `appeal APP` | The failed checks of a rejection are heard again. |
| `leave REVIEWER`, `return REVIEWER` | Someone drops their work and is away, whatever their shift, or comes back. |
| `silence OFFICE` | Every message to or from it is lost. Its people keep working. |
| `slow OFFICE by 2h` | Every message to or from it takes that much longer. |
| `restore OFFICE` | It's neither silent nor slow. |

A `visitor` has the same languages and specialties in every office, and `leave`, `return` and
`objection ... by` apply in all of them. They're one person, so they can't be their own second
opinion or hear their own appeal. For handing out work and for transfers, each shift is like a
reviewer who was declared on that line, and a check has to fit in one shift. The trace and `--totals`
name the office where the work was done. A `visitor` line is refused if the person already has a
shift in that office, or if the hours overlap another of their shifts. One shift may begin just as
another ends, and someone who is always at work can't visit.

An office goes only by the opinions that have reached it, so after a takeover it may give a visitor
a check that they've already done elsewhere. Once it hears of that opinion, they stop in that
minute, even if nobody else can do the check. Work that they finish before it hears stands, even on
the appeal of a check that they objected to, if that objection came too late for the rejection.

A run takes time in proportion to the days that it simulates, and most take a second or less. So
does a backlog of thousands of cases that stay where they are, with or without idle reviewers beside
it. Four things cost more:

- An app with hundreds of builds takes seconds.
- Messages that take days take seconds, and a gigabyte for 500 apps.
- A backlog that moves at each change of shift takes half a minute or more for 5,000 apps. With
  `--share` they stay put, and that run is several times faster.
- Each minute costs time for each different kind of check that's waiting, going by its length and
  who may do it. Among several offices, a backlog with thousands of kinds can take minutes.

## The rules that the nodes follow

The nodes are the offices and the app store. Each keeps a copy of every case file, and sends each
change to the others until they confirm it. Copies merge in any order (src/replica.stet,
src/case_file.stet).

One office holds a case at a time. It gives unfinished checks to its own people, oldest case first.
When nobody there is working on a case and another office could start sooner, it transfers the case
(src/assignment.stet, src/transfers.stet).

Being busy counts in one way. Someone who's working on a younger case, and couldn't fit a check into
the rest of that shift afterwards, can't start that check until their next shift. "Younger" goes by
the queue's order, and a case that the office hasn't heard of is younger. An office knows this of
its own people at once, and of others by their latest heartbeat. So heartbeats that take hours can
still cost a case its turn: it may keep being sent to people who have since begun younger cases.

When an office has been silent for 30 minutes, the next one on the roster takes its cases. So two
offices can both think that they hold a case. That may waste work, but can't decide it twice: the
holder has to ask the store, which refuses if it knows of a newer build, holder or decision, and
judges the opinions itself (src/storefront.stet, src/docket.stet).

### Sharing work

`--share` replaces the rule for transfers, so that a case moves just when someone can start it.
Handing out work and takeovers stay the same (src/sharing.stet, src/reservations.stet).

1. A heartbeat says which check of which case each reviewer is working on, and when it ends.
   That work is under way until its opinion or a newer heartbeat arrives, or its office goes silent.
2. Another office's *arrival time* is now plus the time that its latest heartbeat took. An office's
   own is the next minute. A reviewer is *ready* for a check if, at their office's arrival time,
   their work will have ended and they could begin it. Nobody is ready who has left or is in a
   silent office.
3. Every minute, after handing out its own work, an office goes through all the open cases that it
   knows of, oldest first, apart from those of silent offices. Each *reserves* the ready reviewers
   that its holder would give it, for the missing opinions that aren't under way. Nobody is reserved
   twice for one shift, and each minute starts afresh.
4. A case that reserves nobody there, and has no work under way, reserves at one other office: of
   those with someone for it, the one with the earliest arrival time, and then the first on the
   roster.
5. An office whose latest heartbeat took 30 minutes or more is passed over if one of the holder's
   people, busy or not, could begin one of those opinions by that office's arrival time.
6. An office transfers each of its own cases that reserved someone elsewhere. Every other case stays
   where it is, even overnight.

## What's proved, and what's tested

The proofs are about one node at a time, given what it has been told, and about calls that don't
panic. Whatever depends on the network, or on several nodes together, is only tested.

### Proved

Of the staff:

- No scenario that's accepted gives someone two shifts in one office, or two that share a minute.
  No other shifts are found to clash.
- So one office never starts someone before the end of a check that another gave them, whatever each
  office knows.

Of a case and its docket, which is its record of builds, decisions and appeals:

- An opinion counts exactly if its reviewer has the language and the specialty, no later build
  changed a part that its check covers, and, if the check is under appeal, it was begun after the
  appeal by someone who had no part in the rejection. Someone whose opinion came too late for the
  rejection had no part in it, even if they objected.
- A decision is recorded only when every check is finished, and a check that needs two opinions has
  them from two people, wherever they worked. It's an approval exactly if none of the opinions that
  count, and have reached the store, is an objection.
- A decided case isn't decided again until a build or an appeal reopens it, and only a rejection can
  be appealed. An appeal leaves the checks that passed alone.
- A build cancels the opinions on the checks that cover what it changed, and no others.
- No transfer, merge or other change to a case file alters its submission time or its checklist,
  drops an opinion or rewrites its docket. Merging a more recent copy brings in its builds,
  decisions and appeals.

Of the store:

- It records each submission and build as it's given, and an appeal exactly if a rejection stands.
  It takes in every opinion that it's sent, and never drops one.
- It decides a case exactly if the office that holds it asks, and knows of every build, decision and
  appeal so far. The decision uses every opinion that counts and has reached the store. Any other
  message leaves the docket as it was. This supposes that no office's docket is ahead of the
  store's, which is only tested.

Of an office:

- Its queue has just the open cases that it holds, by submission time and then in the order that the
  apps were declared. What the queue says that each one needs is never out of date.
- When it hands out work, the oldest case comes first. If a check is left short of people, everyone
  who was free and could have begun it has been given a case that has waited at least as long.
- By all that it knows at the time, it never hands out a finished check, or one of a decided case.
  The reviewer is free and qualified, isn't barred by an appeal, and has given no opinion on that
  check since its parts last changed. If such an opinion is sent to it later, they stop.
- It gives nobody a second check while they have one in that office, and every minute of a check is
  within their hours there.
- Finished work goes on file with its reviewer, verdict and office, as an opinion on the build that
  was known when it began. The office takes in every opinion that's sent with a case, and never drops
  one or changes a case's submission time.
- When it acts on news of a case, it stops work exactly if the case is decided, a build or an appeal
  has canceled that check, or the reviewer has already given an opinion on it.

Of an office with `--share`, besides all of that:

- Its list of open cases has every one that it knows of, oldest first, and is never out of date.
- When it shares work, it moves only its own cases, and each only to the office of a reviewer that
  the case reserved. Nobody is reserved twice for one shift in a minute.
- No work that a silent office reported is taken to be under way.
- A reviewer who's reserved may begin an unfinished check of that case, and has the time in their
  shift from the arrival time. If they're in another office, then by the heartbeat that's on record
  they haven't left and their work will have ended, and their office isn't taken to be silent.
- Nobody is reserved while an older case that they're ready for in that shift is left with nobody,
  unless that case has work under way, is held by a silent office, or passes over their slow line.
  That an older case gets all the people that it should, and which office it picks, are only tested.

Those rules go by the office's picture of who is silent, away or busy. Keeping the latest heartbeat,
telling who's silent, and reporting what its own people are doing are only tested.

Of the end of a run:

- An open case is judged worth waiting for exactly if one of these holds. Gathering the opinions of
  the offices that aren't silent, and that a run does wait for such a case, are only tested.
  - Every check is finished, and some office isn't silent.
  - The store lacks an opinion that counts for an unfinished check, and one of those offices has it.
  - Someone may begin an unfinished check, and they haven't left, aren't in a silent office and have
    a long enough shift.
- An approved app's status is `disputed` exactly if the run recorded an objection that still counts,
  and is otherwise `approved`. Any other app's is `open` or `rejected`, as the store has it. That the
  run records all finished work, and that the status is printed, are only tested.

### Checked at run time

The store panics if a request that it would grant is for a case that's decided or unfinished. That no
office makes such a request is only tested. The report panics if a case was left open though someone
could still have given it a missing opinion.

### Only tested

- That the scenario is read correctly, and that the simulation gives each node its cues and messages,
  such as a `leave` in each of a visitor's offices.
- That an office takes each of those steps when it should, and puts no more people on a check than
  it lacks.
- That every opinion on file comes from work that was really done, and took its full time.
- That finished checks, builds and decisions reach the other nodes, and so that a case keeps its
  place in the queue from one office to the next.
- Without `--share`, when and where a case is transferred, including the rule about younger cases.
  With it, that each transfer which is due is made.
- When a case is taken over, that it gets decided whenever the right people can be reached, and so
  that every run ends. On a lossy network, how long that takes is a matter of chance.
- All that the trace and the totals say.

src/audit.tests runs hundreds of random scenarios, including crowded ones and ones that lose up to
90% of their messages, with and without `--share` and visitors, past auditors that share none of the
nodes' rules:

| File in src/ | What it checks |
|-|-|
| audit.tests | Each decision against the work that was really done, people's hours, and that no case is stranded |
| office_audit.tests | Each office's choices in each minute, by the messages that had reached it |
| transfer_model.tests | Without `--share`, that each minute's transfers are just those of a plain model |
| sharing_model.tests | With `--share`, that each minute's transfers are just those of a plain model |
| store_audit.tests | All that the store does, against a plain model |
| trace_audit.tests | Each printed line, including waiting times, grounds and the summary |

It also draws offices with staggered shifts and quick heartbeats, where a stream of younger cases
mustn't hold up an old one. test/large.sh runs 5,000 submissions through the built program,
test/backlog.sh times backlogs that stay put or have idle people beside them, and test/long_case.sh
times single apps with long histories.
