# Notes

## Open questions
SPEC.md is a short brief. These are the readings that were chosen where it could mean several things.

- **Whose decision is a rejection?** Everyone whose opinion counted in it, even if they passed another check. None of them may hear its appeal, so a small staff can leave an appeal unheard.
- **What if two opinions disagree?** The check fails, and the developer may appeal. There's no tie-breaker.
- **Which build is current while messages are under way?** The last one that the store received. The store is a node that never goes silent, and only it publishes decisions.
- **What if an objection arrives after an approval?** The approval stays, and the trace shows the late objection. It counts against the next build, unless that build cancels it.

## Rules that must always hold
1. Nobody supplies both opinions on a check.
2. Nobody hears an appeal of their own decision.
3. An app is approved only if every check has passed, is valid for the current build, and was done by someone qualified.
4. A transferred case keeps its original waiting time, and so its place in the queue.
5. A finished check is never lost in a transfer. A new build cancels just the checks that cover what it changed.
6. A build gets one decision, and one more for each appeal, even if two offices both think that they hold the case.
7. No case is stranded: while an office that can be reached has the right people, the case gets decided.
