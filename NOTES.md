# Notes

## Rules that must always hold
They hold with or without `--share`, on any network. Someone who visits other offices is one person in all of them.

1. Nobody supplies both opinions on a check.
2. Nobody hears an appeal of their own decision.
3. An app is approved only if every check has passed, is valid for the current build, and was done by someone qualified.
4. A case keeps its original waiting time, and so its place in the queue, through every transfer, takeover, build and appeal.
5. A finished check is never lost when a case moves. A new build cancels just the checks that cover what it changed.
6. A build gets one decision, and one more for each appeal, even if two offices both think that they hold the case.
7. Every run ends, and no case is stranded: if the offices that aren't silent could finish it, it gets decided.
8. The summary says `approved` only if nobody has finished an objection that counts for the current build.
9. Nobody works on two checks at once, or outside their hours in that office.
10. An office goes only by the opinions that have reached it. Once it knows that someone has given an opinion on a check since its parts last changed, they don't begin that check or go on with it, even on appeal.
11. A check isn't left short of people while someone in the office that holds it is free and could begin it.
12. With `--share`, an office transfers a case only for a reviewer who, by all that it has heard, is ready for it and isn't reserved in that shift by an older case.
13. With `--share`, work in a silent office isn't under way. The price is that a check may be done twice, as after any takeover.

## Other rules
These are the ones that neither SPEC.md nor README.md gives.

### Decisions and appeals
- A rejection is the decision of everyone whose opinion counted in it, even if they passed another check, so a small staff can leave an appeal unheard. If an objection carries over to a new build and is rejected again, someone whose pass counted only in the first rejection may hear the appeal of the second.
- An appealed check needs as many fresh opinions as it did at first. A build that changes what it covers ends the appeal, and anyone qualified may then review it, even the objector.
- A refused appeal isn't kept for later. A disputed app is still approved, so it can't be appealed.
- An objection counts against each later build until one changes a part that its check covers. That includes one that arrived after an approval, though it doesn't reopen the case.
- If a visitor finishes a repeat of their own check, both opinions are listed, and either can object.

### Work
- A reviewer finishes a check even if the case has been taken from their office. If they're stopped, the check starts again from the beginning.
- In each minute, work that ends is finished before the office reads its messages, so none of them can stop it.
- When two messages in one minute call for a stop, the first one's reason is given. If one message has several reasons, a decision or a cancellation is given in place of an earlier opinion.
- Hours such as `09:00-09:00` go around the clock, just as no hours do.

### Transfers and takeovers
- An office that has seen a visitor leave takes them to be at work in another, until that one's heartbeat says otherwise. An office that has sent no heartbeat yet is taken to be a minute away.
- Without `--share`, a younger case that has used up a visitor's shift doesn't hold back their shift in another office.
- With `--share`, two cases may reserve one person, in different shifts. But someone who is working on a check isn't ready for its second opinion, in any office.
- With `--share`, work that another office reported stays under way past its end, and even if a build has canceled it. Someone who has left is no reason to pass over a slow line.
- An office takes over cases only while it can hear the store. A silent office loses none of what it knew.

### Scenarios and output
- A scenario is refused if an app has no checks or is never submitted, or if a build changes a part that no check covers, which is probably a misspelling. A `visitor` line that both overlaps a shift and repeats an office is refused for the overlap.
- The trace calls an opinion late if it takes 30 minutes to reach the store, or arrives after it was canceled or the case was decided. News of a build is late after 30 minutes. A transfer is late if the office that it reaches knows that the case is decided, or that another move stands.
- An open case's trace says what the store lacks, and why each person hasn't supplied it, with a reason for each shift in the order declared. An opinion that's stuck in a silent office is named as such, for the shift in which it was given.
- An objection disputes an approval whether or not it has reached the store. Such objections are listed in the checklist's order, then by time, and then in the order of the `reviewer` lines, even for a visitor.
- A run ends once the timeline is over and nobody has worked for two days, plus eight times the slowest message's delay. If offices that aren't silent could then still get a missing opinion to the store, or get a finished case closed, it goes on for that long again, as often as it takes.
- `--app` only picks what's printed, so the other apps still compete for reviewers.
