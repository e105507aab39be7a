# Notes
README.md explains the words used here, and gives the main rules.

## Rules that must always hold
1. Starters always equal finishers plus withdrawals plus people still out, and the stretches' `likely`
   counts plus `unplaced` equal those still out.
2. A checkpoint is never cleared to close while someone who could still reach it is unaccounted for, or
   while a refused scan stands there or at one that leads to it. Only accepting that scan or the
   coordinator's dismissal ends it.
3. A later sighting settles an earlier missed scan. But a finish that's too soon settles nothing and never
   lets a checkpoint close, whichever report was uploaded first.
4. Nobody who has gone quiet is left off the overdue list, and an offline checkpoint is flagged beside
   them. The `total` of the finish's overdue list is always the length of the walk's.
5. Uploads that are late, repeated or out of order give the same picture, and the same choices of loop, as
   ones that are on time. A report that was accepted is never lost. So the order does matter at a limit,
   where it decides which report is refused, and for a switch whose loop hasn't been added yet.
6. A marshal acts only for their own checkpoint. Only the coordinator sees names and phone numbers.
7. A withdrawal made off the way from a sighting that isn't settled never takes the walker off the
   overdue list or lets a checkpoint close, whichever was uploaded first.
8. Loops and switches never change anyone's status, whom a checkpoint waits for, or whether it may
   close. Nobody becomes overdue later than they would with no loop.
9. A bad badge never costs another report in its upload.
10. A stretch's usual time is the planned time until three different walkers have walked it.
11. Reading a checkpoint's overdue list changes nothing, and doesn't count as hearing from a phone.
12. Walks already saved still open, with every report. Statuses are worked out from those by today's rules.

## Other rules
**Who is where**
- A badge that nobody registered is tracked like any other, with no name. If all of its reports are
  struck, its status is `struck_off`, and it isn't counted.
- A finish that's too soon is shown in `sightings`, `last_sightings` and `last_sighting`, but every other
  rule leaves it out, and a switch that it carries counts only while it's believed. With no start sighting
  none is too soon, so a finish counts until the start's is uploaded.
- A walker has finished if their latest sighting is at the finish, even if they also withdrew. A
  sighting elsewhere at that time or later puts them back out.
- A withdrawal counts until there's a sighting with a later time. It isn't a sighting itself.
- One that's uploaded to a checkpoint has to be on the way even if the coordinator uploads it. If it isn't,
  it's kept and shown, and a sighting that came with it still sets their alarm. One that was saved before
  checkpoints were recorded needs no such check.
- An entrant who hasn't been seen is `not_started`, and is never overdue, even if the start missed them.
- Any report overrides a no-show mark, and someone who has been reported can't be given one. The mark is
  lifted when the badge is first registered or its name changes, but not for a new phone number.
- A badge that goes to someone else keeps its reports, loop and switches. So if it had withdrawn or
  finished, nobody waits for the new wearer until they're seen or those reports are struck, and if it had
  switched, it takes a call to change their choice.
- If sightings conflict, the checkpoints ahead of each of them wait, but arrivals and the alarm go by the
  latest alone. Of sightings that tie, the one that's listed first in the route counts as the latest, for
  their alarm, its flags, the overdue lists and whether they follow their loop.
- A scan is listed as missed only if every way between the walker's sightings passes that checkpoint.

**Loops**
- A loop can be added at any time, but not changed or removed.
- A walker's choice is the loop of their latest switch by time, or with no switch, the registered one.
  If the latest switches tie and disagree, or the latest is a call for no loop, they have none.
- They follow their choice while their last sighting is on it, or they have no sighting.
- Registering the same name and phone again changes the registered loop, if one is given.
- A sighting's switch is refused or struck with it. A repeat of the sighting adds any switch that it now
  carries, even at a full badge. Once it has carried two loops, they disagree until it's struck.
- A sighting whose `loop` names no loop is taken without it, and adding that loop later doesn't make the
  switch count unless it's uploaded again. `unknown_loops` has every such name in the upload, even that of a
  sighting that's refused.
- A call replaces that badge's previous call, even one with a later time. It isn't a report, so it
  starts nobody, and takes none of the badge's 200 places. Leaving out its `loop` is the same as null.
- Someone who is out and follows a loop is expected only at its checkpoints, timed along it. Their
  likely stretch is its next. That moves on while the checkpoint at its end is offline and their expected
  time there has passed, but never beyond the last stretch. Nobody else has one.
- A checkpoint's `likely_to_come` is those it waits for who follow a loop through it, or follow none.
- After a fork a walker could be on any branch until they're seen again. So loops have no say in paces,
  possible stretches, `at_least`, `at_most`, missed scans, offline flags or whose overdue list they're on.

**Closing**
- The key of a phone that's lost or no longer in use has to be revoked, or it counts as silent.
- Reopening the start leaves the others `closed`, and closing one again succeeds, until someone new is
  registered or scanned.
- A closed checkpoint still takes uploads and answers for its overdue list, as an offline one does. Walkers
  can still be registered.

**Refused scans**
- A refused sighting stands whoever uploaded it, and changes no count of walkers. A refused withdrawal
  doesn't stand.
- A sighting that's refused again keeps its place in the list, and shows the latest reason. After a
  dismissal it stands again, unless the upload only repeats an idempotency key.
- `has_more` stands until it's dismissed, even if the sightings that didn't fit are accepted meanwhile.

**Pace**
- A timing that isn't set is 15 for `minutes_per_km`, 15 for `grace_minutes` and 10 for `offline_minutes`.
- A stretch's usual time is the median of its walkers' times, which of an even number is the slower of the
  middle two. While more are still on it than have come out, it's never quicker than planned.
- Each walker counts once for the three, the median and how many have come out, with the first of their
  times on it that isn't ignored. Their own pace uses all of their times.
- A walker's own pace is their times against the usual ones, with 15 minutes added to both. Their expected
  time is always between a quarter of the planned time and three times it.
- A walked time counts as at most three times the planned one, and is ignored if it's under a quarter of it.
  So is one that's nearer to the time of another way between the same checkpoints, if either way is at least
  half as long again as the other. Ways that differ by under 1% of the stretch's length may count as one.
- A walker may be past a checkpoint unseen once three quarters of their expected time to it has gone.

**Uploads and setting up**
- A badge is bad if it's a whole number of up to 15 digits, but isn't 1 to 999999999. Its report is refused
  as `bad_badge`, whatever its time, and makes no walker.
- Any other report dated over 2 minutes ahead is refused as `in_future`, but is accepted with the same time
  if it's sent late enough. The rest of an upload is kept, whichever of its reports are refused.
- An upload that's otherwise malformed, or too large, or has the wrong key, is refused whole.
- An upload counts as hearing from its phone unless it's refused whole, or has an `in_future` refusal. What
  the coordinator enters for a checkpoint doesn't bring it online.
- At a full badge, the coordinator can strike a report, and the phone can send again.
- A withdrawal with the same badge and time from another checkpoint, or by the coordinator's route, is a
  new report.
- A struck report stays struck if it's uploaded again, and is answered as `repeated`. So is a withdrawal
  with a struck time from any checkpoint. To put one back, enter it with another time.
- A correction that gets `phone_needed` changes nothing, and gets that even if the name is the same.
- Registering a badge under different details refuses the whole list.
- A route has one start and one finish, and no circles. A place that's passed twice, such as a start
  that's also the finish, is two checkpoints.
- A walk's route and timing can't be changed, and a walk can't be deleted. One token is the
  coordinator of every walk.
