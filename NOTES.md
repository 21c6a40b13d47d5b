# Notes

## Open questions
- **Which reason does a stop give if two messages in one minute call for it?** The first one's, since an office takes them one at a time. So someone stops for having "already given an opinion" if a later message in that minute says that the case is decided. If one message says both, the decision or the cancellation is the reason.

## Rules that must always hold
They hold with or without `--share`, on any network. Someone who visits other offices is one person in all of them.

1. Nobody supplies both opinions on a check.
2. Nobody hears an appeal of their own decision.
3. An app is approved only if every check has passed, is valid for the current build, and was done by someone qualified.
4. A transferred case keeps its original waiting time, and so its place in the queue.
5. A finished check is never lost in a transfer. A new build cancels just the checks that cover what it changed.
6. A build gets one decision, and one more for each appeal, even if two offices both think that they hold the case.
7. Every run ends, and no case is stranded: if the offices that aren't silent could finish it, it gets decided.
8. The summary says `approved` only if nobody has finished an objection that counts for the current build.
9. With `--share`, an office transfers a case only for a reviewer who, by all that it has heard, is ready for it and isn't reserved in that shift by an older case.
10. With `--share`, work in a silent office isn't under way. The price is that a check may be done twice, as after any takeover.
11. Nobody works on two checks at once, or outside their hours in that office.
12. An office goes only by the opinions that have reached it.
13. Nobody goes on with a check once their office knows that they've already given an opinion on it, since its parts last changed.
14. A check isn't left short of people while someone in the office that holds it is free and could begin it.

## Other rules
- The current build is the last one that the store received. The store is a node that never goes silent, and only it publishes decisions.
- If two opinions disagree, the check fails, and the developer may appeal. There's no tie-breaker.
- A rejection is the decision of everyone whose opinion counted in it, even if they passed another check. None of them may hear its appeal, so a small staff can leave an appeal unheard.
- A decision waits for every check, even after an objection, so that the developer learns of all the problems at once.
- An objection carries over to a new build unless that build changes a part that its check covers.
- An appealed check needs as many fresh opinions as it did at first. Checks that passed aren't reopened.
- Someone whose opinion on a check came too late for the rejection doesn't hear that check's appeal either, in an office that knows of the opinion.
- A rejection on appeal can be appealed again, and the earlier reviewers of that check stay barred. A build that changes what the check covers makes it a fresh review, which anyone qualified may do, even the objector.
- If an objection carries over to a new build and is rejected again, someone whose pass counted only in the first rejection may hear the appeal of the second.
- An objection that arrives after an approval doesn't reopen the case. The trace shows it as late, and it counts against the next build, unless that build cancels it.
- An app is disputed if it's approved when the run ends, and someone has finished an objection that no build has canceled and no appeal has set aside, whether or not it has reached the store. The summary says `disputed`, and the trace ends with those objections, in the checklist's order, then by time, then in the order of the `reviewer` lines, even for a visitor. It's still approved, and can't be appealed.
- An appeal of a case that's open or approved is refused, and isn't kept for later.
- New builds and appeals keep the original waiting time too. Cases submitted in the same minute go in the order that their apps were declared.
- A reviewer has one daily shift in their own office, and one in each that they visit. They only start a check that fits in what's left of one shift, even if the next begins at once. An interrupted check starts again from the beginning.
- For handing out work and for transfers, each shift is like a reviewer who was declared on its line. So with `--share`, two cases may reserve one person, in different shifts.
- `leave`, `return` and `objection ... by` apply in all of a person's offices. But an office that has seen someone leave takes them to be at work in another, until that one's heartbeat says otherwise.
- A `visitor` line that both overlaps a shift and repeats an office is refused for the overlap. Hours such as `09:00-09:00` go around the clock, and so overlap every shift.
- A reviewer finishes a check even if the case has been taken from their office, unless the office hears that it's canceled or decided, or that they've already given an opinion on it.
- Work that ends in some minute is finished before the office reads that minute's messages, so none of them can stop it.
- If a visitor finishes a repeat of their own check, both opinions are listed and either can object, but a second opinion still has to come from someone else.
- Without `--share`, a case moves for skills, shifts, departures and silence, and when a younger case has used up the rest of a shift, but not otherwise because its office is busy. That doesn't hold back a visitor's shift in another office. With `--share`, a case moves just when someone elsewhere can start it, and otherwise stays where it is, even overnight.
- With `--share`, someone who is working on a check isn't ready for its second opinion, in any office.
- With `--share`, work that another office reported stays under way past its end, and even if a build has canceled it, until that reviewer's opinion on the check or a newer heartbeat arrives, or the office goes silent.
- With `--share`, a slow line is passed over if one of the holder's people who hasn't left could begin in any minute from this one to the arrival time. An office that has sent no heartbeat yet is taken to be a minute away.
- An office takes over cases only while it can hear the store. A silent office loses none of what it knew.
- The trace calls an opinion late if it takes 30 minutes to reach the store, or arrives after it was canceled or the case was decided. News of a build is late after 30 minutes. A transfer is late if the office that it reaches knows that the case is decided, or that another move stands.
- An open case's trace says what the store lacks, and why each person hasn't supplied it, with a reason for each shift in the order declared. An opinion that's stuck in a silent office is named as such, for the shift in which it was given.
- A scenario is refused if an app has no checks or is never submitted, or if a build changes a part that no check covers, which is probably a misspelling.
- A run ends once the timeline is over and nobody has worked for two days, plus eight times the slowest message's delay. If offices that aren't silent could then still get a missing opinion to the store, or get a finished case closed, it goes on for that long again, as often as it takes.
- `--app` only picks what's printed. The other apps still compete for reviewers, and `--totals` covers them all.
