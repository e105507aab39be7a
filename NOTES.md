# Notes

## Open questions
SPEC.md leaves these open. Each says what the service does for now.
- **Does "could still reach it" include turning back?** No. A checkpoint waits for those who could
  reach it by walking on. So it can close while a walker who passed it is overdue further along.
- **Must a walker say which loop they are on?** No. After a fork they could be on any branch until
  they're seen again, and they're overdue only once they are late for every one.
- **What is "overdue"?** Unseen for one and a half times the expected time to the next checkpoint,
  plus the walk's grace period, which is 15 minutes unless it's set.
- **What is "offline"?** A checkpoint that's closed, has no phone, or has any phone that hasn't
  uploaded for 10 minutes (unless that's set). So an idle phone has to send empty uploads.

## Rules that must always hold
1. Starters always equal finishers plus withdrawals plus people still out.
2. A checkpoint is never cleared to close while someone who could still reach it is unaccounted for.
3. A later sighting settles an earlier missed scan.
4. Nobody who has gone quiet is left off the overdue list, and an offline checkpoint is flagged
   beside them.
5. An upload that's late, repeated or out of order gives the same picture as one that's on time, and
   a report that was accepted is never lost.
6. A marshal acts only for their own checkpoint. Only the coordinator sees names and phone numbers.

## Other rules
