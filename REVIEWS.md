# Reviews

## 2027-01-09, of 3d1ee47
One bug, in how a stretch's usual time is learned. Examples use README.md's route and timing, where start
to mill is planned at 30 minutes. Each starts on a fresh walk, with one phone at each checkpoint, just heard.

### Bug: a walker who repeats a stretch counts as several, which moves other people's alarms
**Input.** Nobody is registered. Upload these sightings, in minutes ago:

| Badge | Sightings |
|-|-|
| 1, who turns back once | start 400, mill 320, start 260, mill 180 |
| 2 | start 100, mill 70 |
| 3 | start 90 |

**Right answer.** NOTES.md says that a stretch's usual time is "the planned time until three have walked
it", and only two have. So start to mill has `usual_seconds` 1800, and badge 3 is on the overdue list,
since 30 minutes ago.

**What it did.** `usual_seconds` is 4800, and the overdue list has only badges 1 and 2. Badge 3's
`overdue_after` is 45 minutes from now, so their alarm is 75 minutes late, and nothing says so.

One badge is enough, and it also raises false alarms. See badge 1 at start 300, mill 290, start 280,
mill 270, start 260, mill 250 and finish 240, and badge 2 at start 35. `usual_seconds` is 600, and
badge 2 is overdue since 5 minutes ago, when they should have 25 minutes left. It matters most on a
stretch that few have walked yet.

### For the owner to decide
These follow README.md and NOTES.md, so they aren't counted as bugs. Each was tried, and could hurt someone.
1. **A mistyped withdrawal still hides an overdue walker, if a scan comes with it.** Badge 7 was seen at
   the ridge 3 hours ago. The mill uploads a sighting and a withdrawal of 7, both dated now, as a marshal
   might for someone who drops out there. She's `withdrawn`, leaves the overdue list, and all four
   checkpoints close. The mill's withdrawal alone wouldn't count. One from the finish alone does.
2. **A sighting is believed however impossible it is.** Badge 7 is seen at the start 4 hours ago, and at
   the finish a minute later, as could happen where those share a field. She's `finished`, is never overdue,
   and all four close. Likewise, if she was seen only at the start 3 hours ago and the ridge types her
   number now, she's off the overdue list and the mill closes.
3. **One bad badge loses a whole upload, and the coordinator isn't told.** The start uploads sightings of
   7, who isn't registered, and of 0, and gets 400. After its next `{}` all four close, with no starters.
4. **A withdrawn badge that's handed on is awaited nowhere.** Ann withdraws at the start, and her entry is
   changed to Bea. Until she's scanned, Bea is `withdrawn`, and all four close.
5. **An entrant whom the start missed is never overdue.** They only hold every checkpoint open, and look
   just like someone who never came.
6. **Checkpoints can close too soon for someone who is out.** All four close while the start's phone, just
   heard, holds a scan, and three are `needed_again` only once it's uploaded. Reopening the start leaves
   the rest `closed`. The mill and the ridge close behind an overdue walker, who may have turned back.
7. **A fast clock is believed once its upload is late enough.** A scan that was refused as `in_future` is
   later recorded with the same wrong time, which puts off that walker's alarm by as much.
8. **One marshal's key can fill a walk for good.** Twenty uploads of 1,000 made-up badges take every place.
   Registering anyone new then gets 409, and striking a made-up badge's scan frees no place.
9. **NOTES.md's two open questions.** A marshal's overdue list has no names to ask around by. And of two
   branches that saw an overdue walker at the same time, the second doesn't list them.

### Tried, with nothing found
- 200 made-up routes, each with 24 walkers, two loops, ties, missed scans and stray reports, uploaded
  twice in different orders, with repeats and eight at once. Statuses, choices, counts, missed scans,
  offline flags, each checkpoint's overdue list and paging agreed with a separate model. Both orders
  gave the same arrivals and alarms.
- No key, a wrong key, another checkpoint's and another walk's, on 21 routes. Repeated idempotency keys.
- Times from year 0 to 12027, with offsets, nanoseconds and a leap second. Those that were listed could be
  struck or dismissed as shown. Misspelled and doubled fields, odd names, and bad queries.
- A kill during uploads from four phones, a second server on the same data, and data saved by the builds
  at 576d898 and 1bb3551. A journal that's cut short by hand opens without its later reports. The store
  says so in the log, but no reply does.
- 20,000 walkers with 199 or 200 reports each, nearly all with switches. A full upload took up to 0.15 s,
  one read up to 1.6 s, and all 50 checkpoints' overdue lists at once 21 s.

## 2027-01-09, second review, of 7fc6963
No new bug. The one above is still there. This review looked at what that one's model left out: paces,
arrivals and alarms, the coordinator's corrections, and the service under load or out of room. Examples are
set up as above, and their times are in minutes ago.

### For the owner to decide
README.md and NOTES.md allow these, so they aren't counted as bugs. Each was tried, and could hurt someone.
The numbers go on from the list above.

10. **An overdue walker can leave the list without being found.** Badge 7 is seen only at the start, at 90,
    and has been overdue for 30 minutes. Three others, seen at the start at 80, reach the mill at 5. The usual
    time becomes 75 minutes, and the list is empty for the next 37. To the coordinator, it looks as if 7 had
    been scanned.
11. **When there's no room to save scans, the board still looks well.** With the server's files limited to
    3 MiB, and full, the start's upload of 1,000 new badges got 507, but its next `{}` got 200. Then no
    checkpoint was offline, `/healthz` was 200, and all four closed with no starters. This is like 3, but the
    phone did nothing wrong.
12. **Only the start's silent phones hold up a closing.** Badge 7 is seen and withdraws at the mill at 100,
    but carries on. A phone at the ridge that has never been heard scans her at 30. All four close, though the
    ridge is shown as offline. The finish is `needed_again` only once that phone uploads.
13. **A slow clock is never flagged, and can put off alarms.** Three walkers leave the start at 50 and reach
    the mill at 20. Badge 7 left at 70, so has been overdue for 10 minutes. If the start's clock is an hour
    slow, the usual time becomes 90 minutes, and 7's alarm is 30 minutes late.
14. **A lift to the finish counts as walking.** Three walkers are seen and withdraw at the ridge at 30, and
    are driven to the finish, which scans them at 18. They count as `finished`, and that stretch's usual time
    drops from 45 minutes to 12. Badge 7, seen at the ridge at 40, is then overdue with 42 minutes really left.
15. **The median of an even number of times is the slower of the middle two.** With times to the mill of 25,
    30, 60 and 65 minutes, the usual time is 60, where most people would say 45. Badge 7, seen only at the start
    at 90, would have been overdue for 7 minutes, but has 15 left. NOTES.md doesn't say which median it means.
16. **Correcting a name erases the phone number, unless that's sent again.** Badge 7 is Anne, 555 0100. After
    `PUT /walkers/7/entry` with `{"name": "Ann"}`, she's on the overdue list with no number to ring.
17. **A no-show who turns up and is registered again stays a no-show.** With the same name, that gets 204. If
    the start then misses her, all four close.
18. **A scan that tests a phone counts, however old it is.** The finish scans entrant 7's badge the day before
    the walk. She's `finished` until she's scanned again, and all four close.

### Tried, with nothing found
- 400 made-up routes and timings, each with a day's scans mixed with 45 other steps: strikes, withdrawals,
  calls, entries, no-shows, refusals, dismissals, closing, reopening and silent phones. Usual times, arrivals,
  alarms, possible and likely stretches, standings and refusals agreed with a separate model that lists every
  path. It took from the code the median in 15, the counting in the bug above, and that a walked time counts
  as at most three times the planned one, which NOTES.md only says of expected times.
- Ways that differ by under 1% can add up: ten such forks in a row let ways 9% apart count as one, and a time
  was believed that suited the longest. It takes an unlikely route.
- A walk of 20,000 with 1,000 phones. All of them uploaded at once, and 200 read at once in 9 s. When all
  1,000 read at once, a fifth got 503 or 504, but another walk's uploads took under 0.1 s. Fifty closings at
  once held up uploads for 1.7 s.
- Uploads of 1,000 sightings and 1,000 withdrawals, on nearly full badges with switches, beside 1,000
  refusals: 0.21 s. With 200 scans of each of 20,000 at one checkpoint, one read took up to 2.5 s.
- Data saved by the build at 0293239, opened through 30 kills during startup. Data behind a link, and its
  folder replaced while in use, when uploads got 503. No accepted upload was lost, there or in 11.
- One idempotency key from several callers, another walk's cursor, an upload cut short, times before year 0,
  2,000 tries of a wrong key beside a good one, HOSTS, and README.md's commands as they're written.
