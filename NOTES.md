# Notes

## Rules that must always hold
1. Starters always equal finishers plus withdrawals plus people still out, and the stretches' `likely`
   counts plus `unplaced` equal those still out.
2. A checkpoint is never cleared to close while someone who could still reach it is unaccounted for, or
   while a refused scan stands there or at one that leads to it. Only accepting that scan or the
   coordinator's dismissal ends it.
3. A later sighting settles an earlier missed scan. But a finish that's too soon settles nothing and never
   lets a checkpoint close, whichever report was uploaded first.
4. Nobody who has gone quiet is left off the overdue list, and an offline checkpoint is flagged beside
   them. The `total` of the finish's overdue list is always the length of the walk's.
5. Uploads that are late, repeated or out of order give the same picture, and the same choices of loop, as
   ones that are on time. A report that was accepted is never lost. So the order does matter at a limit,
   where it decides which report is refused, and for a switch whose loop hasn't been added yet.
6. A marshal acts only for their own checkpoint. Only the coordinator sees names and phone numbers.
7. A withdrawal made off the way from a sighting that isn't settled never takes the walker off the
   overdue list or lets a checkpoint close, whichever was uploaded first.
8. Loops and switches never change anyone's status, whom a checkpoint waits for, or whether it may
   close. Nobody becomes overdue later than they would with no loop.
9. A bad badge never costs another report in its upload.
10. A stretch's usual time is the planned time until three different walkers have walked it.
11. Reading a checkpoint's overdue list changes nothing, and doesn't count as hearing from a phone.
12. Walks already saved still open, with every report. Statuses are worked out from those by today's rules.

## Other rules
**Who is where**
- Any sighting or withdrawal makes a walker a starter, even if the start missed them.
- A badge that nobody registered is tracked like any other, with no name. If all of its reports are
  struck, its status is `struck_off`, and it isn't counted.
- A finish sighting is too soon if it's dated before the walker's earliest start sighting plus a quarter
  of the planned time of the shortest way from start to finish. It's kept, and is shown in `sightings`,
  `last_sightings` and `last_sighting`, but every other rule leaves it out. A switch that it carries counts
  only while the finish is believed. With no start sighting none is too soon, so a finish counts until the
  start's is uploaded, and what has closed meanwhile is then `needed_again`.
- A walker has finished if their latest sighting is at the finish, even if they also withdrew. A
  sighting elsewhere at that time or later puts them back out.
- A withdrawal stands until there's a sighting with a later time. It isn't a sighting itself.
- One that's uploaded to a checkpoint, even by the coordinator, counts only if each of the walker's
  sightings that isn't settled is there, or at a checkpoint that leads there. Otherwise it's kept and
  shown, but doesn't change their status. A sighting that came with it still sets their alarm.
- One with no checkpoint needs no such check: that's one from the coordinator's own route, or one that
  was saved before checkpoints were recorded. Someone who really turned back takes one of those.
- An entrant who hasn't been seen is `not_started`. They're never overdue, even if the start missed
  them, but every checkpoint waits for them until the coordinator marks them as a no-show. Any report
  overrides that mark, and someone who has been reported can't be given it. The mark is lifted when the
  badge is first registered, or its name is changed in any way, but not when only its phone number is.
- A badge keeps its reports when its name is changed. So if it had withdrawn or finished, nobody waits
  for a new wearer until they're seen, or the coordinator strikes those reports.
- After a fork a walker could be on any branch until they're seen again, whatever loop they chose.
- A sighting is only settled by one that's both later and further along. If sightings conflict, the
  checkpoints ahead of each of them wait, but arrivals and the alarm go by the latest alone.
- A scan is listed as missed only if every way between the walker's sightings passes that checkpoint.

**Loops**
- A loop is a way from the start to the finish. It can be added at any time, but not changed or removed.
- A walker's choice is the loop of their latest switch by time, or with no switch, the registered one.
  If the latest switches tie and disagree, or the latest is a call for no loop, they have none.
- They follow their choice while their last sighting is on it, or they have no sighting. Of sightings
  that tie for the last, the one nearest the start decides that, as it does their alarm.
- Registering the same name and phone again changes the registered loop, if one is given.
- A sighting's switch is refused or struck with it. A repeat of the sighting adds any switch that it now
  carries, even at a full badge. Once it has carried two loops, they disagree until it's struck.
- A sighting whose `loop` names no loop is taken without it. `unknown_loops` has every such name in the
  upload, even that of a sighting that's refused.
- Adding that loop later doesn't make the switch count, unless it's uploaded again, or late. So add a
  loop before marshals offer it.
- A badge that goes to someone else keeps its loop and its switches. Registering again changes only the
  registered loop, which any switch outranks, so then it takes a call to change their choice.
- A call replaces that badge's previous call, even one with a later time. It isn't a report, so it
  starts nobody, and takes none of the badge's 200 places. Leaving out its `loop` is the same as null.
- Someone who is out and follows a loop is expected only at its checkpoints, timed along it. Their
  likely stretch is its next. That moves on while the checkpoint at its end is offline and their expected
  time there has passed, but never beyond the last stretch. Nobody else has one.
- A checkpoint's `likely_to_come` is those it waits for who follow a loop through it, or follow none.
- Loops have no say in paces, possible stretches, `at_least`, `at_most`, missed scans or offline flags.

**Overdue and offline**
- A walker is overdue once they've been unseen for one and a half times the expected time to the next
  checkpoint, plus the walk's grace period, which is 15 minutes unless it's set. That's by their loop's
  next stretch if they follow one, and otherwise by the slowest way on.
- A checkpoint is offline if it's closed, has a refusal standing, has no phone, or has any phone that
  hasn't uploaded for 10 minutes (unless that's set). So an idle phone has to send empty uploads.
- A checkpoint's overdue list is the part of the walk's that it waits for, whatever their loop, or whose
  last sighting was there. It shows the first 100, and answers even if it's closed or offline.
- There a marshal gets `name` and `phone` as null, and asks around by badge. The coordinator gets both.
- If two branches saw a walker at the same time, the one that's listed first in the route had their last
  sighting, for their alarm, its flags and these lists. The other's list has them only if it waits for them.

**Closing**
- Turning back holds no checkpoint open. One waits for those who could reach it by walking on, so it
  can close while a walker who passed it is overdue further along.
- The start closes first, since more walkers could set out until then. It can't close while one of
  its phones is silent. Revoke the key of a phone that's lost or no longer in use.
- The start may close once its phones were heard within the offline time. A scan may still be on one,
  and the checkpoints that close meanwhile are `needed_again` only once it's uploaded.
- Reopening the start leaves the others `closed`, and closing one again succeeds, until someone new is
  registered or scanned.
- A closed checkpoint still takes uploads, and walkers can still be registered. If someone could then
  reach it, it's `needed_again` until they're accounted for or it's reopened.

**Refused scans**
- A sighting that's refused, for any reason and from any caller, stands against its checkpoint. If it's
  refused again after a dismissal, it stands again, unless the upload only repeats an idempotency key.
  A refused withdrawal doesn't stand.
- While one stands, its checkpoint is offline, and neither that nor any beyond it can close. Any that
  were closed are `needed_again`. It changes no count of walkers.
- A sighting that's refused again keeps its place in the list, and shows the latest reason.
- A checkpoint lists 1,000. Any more set `has_more`, which stands until it's dismissed, even if those
  sightings are accepted meanwhile.

**Pace**
- Once three have walked a stretch, its usual time is their median, which of an even number is the slower
  of the middle two. While more are still on it than have come out, it's never quicker than planned.
- Each walker counts once for the three, the median and how many have come out, with the first of their
  times on it that isn't ignored. Their own pace uses all of their times.
- A walker's expected time is the usual time, scaled by their own times against the usual ones, with
  15 minutes added to both. It's always between a quarter of the planned time and three times it.
- A walked time counts as at most three times the planned one.
- A time under a quarter of the planned time is ignored. So is one that's nearer to the time of another
  way between the same checkpoints, if either way is at least half as long again as the other. Ways
  that differ by under 1% of the stretch's length may count as one.
- A walker may be past a checkpoint unseen once three quarters of their expected time to it has gone.

**Uploads and setting up**
- A report whose badge is a whole number of up to 15 digits, but isn't 1 to 999999999, is refused as
  `bad_badge`, whatever its time. It makes no walker, and doesn't stop the phone being heard. The rest of
  the upload is kept. Such a sighting can never be accepted, so it stands until it's dismissed.
- Any other report dated over 2 minutes ahead is refused, and its upload doesn't count as hearing from that
  phone. The rest of the upload is kept.
- An upload that's otherwise malformed, or too large, or has the wrong key, is refused whole. It holds nothing
  open, and doesn't count as hearing from that phone, but the next good one does, even an empty one.
- A report that was refused as too far ahead is accepted, with the same time, if it's sent late enough.
- At a full badge, the coordinator can strike a report, and the phone can send again. A full walk stays
  full. An upload counts as heard even if some of it is refused for those reasons.
- What the coordinator enters for a checkpoint doesn't bring it online.
- A withdrawal with the same badge and time from another checkpoint, or by the coordinator's route, is a
  new report. Striking a withdrawal strikes all of that badge's at that time, including any that's
  uploaded afterwards from another checkpoint, which is answered as `repeated`.
- A struck report stays struck if it's uploaded again. To put it back, enter it with another time.
- A correction that leaves out `phone`, when a number is stored, gets 400 `phone_needed` and changes
  nothing, even if the name is the same. `"phone": null` erases the number.
- Registering a badge under different details refuses the whole list.
- A route has one start and one finish, and no circles. A place that's passed twice, such as a start
  that's also the finish, is two checkpoints.
- A walk's route and timing can't be changed, and a walk can't be deleted. One token is the
  coordinator of every walk.
