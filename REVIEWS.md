# Reviews

## 2027-01-09, of 3d1ee47
One bug, in how a stretch's usual time is learned. Examples use README.md's route and timing, where start
to mill is planned at 30 minutes. Each starts on a fresh walk, with one phone at each checkpoint, just heard.

### Bug: a walker who repeats a stretch counts as several, which moves other people's alarms
**Input.** Nobody is registered. Upload these sightings, in minutes ago:

| Badge | Sightings |
|-|-|
| 1, who turns back once | start 400, mill 320, start 260, mill 180 |
| 2 | start 100, mill 70 |
| 3 | start 90 |

**Right answer.** NOTES.md says that a stretch's usual time is "the planned time until three have walked
it", and only two have. So start to mill has `usual_seconds` 1800, and badge 3 is on the overdue list,
since 30 minutes ago.

**What it did.** `usual_seconds` is 4800, and the overdue list has only badges 1 and 2. Badge 3's
`overdue_after` is 45 minutes from now, so their alarm is 75 minutes late, and nothing says so.

One badge is enough, and it also raises false alarms. See badge 1 at start 300, mill 290, start 280,
mill 270, start 260, mill 250 and finish 240, and badge 2 at start 35. `usual_seconds` is 600, and
badge 2 is overdue since 5 minutes ago, when they should have 25 minutes left. It matters most on a
stretch that few have walked yet.

### For the owner to decide
These follow README.md and NOTES.md, so they aren't counted as bugs. Each was tried, and could hurt someone.
1. **A mistyped withdrawal still hides an overdue walker, if a scan comes with it.** Badge 7 was seen at
   the ridge 3 hours ago. The mill uploads a sighting and a withdrawal of 7, both dated now, as a marshal
   might for someone who drops out there. She's `withdrawn`, leaves the overdue list, and all four
   checkpoints close. The mill's withdrawal alone wouldn't count. One from the finish alone does.
2. **A sighting is believed however impossible it is.** Badge 7 is seen at the start 4 hours ago, and at
   the finish a minute later, as could happen where those share a field. She's `finished`, is never overdue,
   and all four close. Likewise, if she was seen only at the start 3 hours ago and the ridge types her
   number now, she's off the overdue list and the mill closes.
3. **One bad badge loses a whole upload, and the coordinator isn't told.** The start uploads sightings of
   7, who isn't registered, and of 0, and gets 400. After its next `{}` all four close, with no starters.
4. **A withdrawn badge that's handed on is awaited nowhere.** Ann withdraws at the start, and her entry is
   changed to Bea. Until she's scanned, Bea is `withdrawn`, and all four close.
5. **An entrant whom the start missed is never overdue.** They only hold every checkpoint open, and look
   just like someone who never came.
6. **Checkpoints can close too soon for someone who is out.** All four close while the start's phone, just
   heard, holds a scan, and three are `needed_again` only once it's uploaded. Reopening the start leaves
   the rest `closed`. The mill and the ridge close behind an overdue walker, who may have turned back.
7. **A fast clock is believed once its upload is late enough.** A scan that was refused as `in_future` is
   later recorded with the same wrong time, which puts off that walker's alarm by as much.
8. **One marshal's key can fill a walk for good.** Twenty uploads of 1,000 made-up badges take every place.
   Registering anyone new then gets 409, and striking a made-up badge's scan frees no place.
9. **NOTES.md's two open questions.** A marshal's overdue list has no names to ask around by. And of two
   branches that saw an overdue walker at the same time, the second doesn't list them.

### Tried, with nothing found
- 200 made-up routes, each with 24 walkers, two loops, ties, missed scans and stray reports, uploaded
  twice in different orders, with repeats and eight at once. Statuses, choices, counts, missed scans,
  offline flags, each checkpoint's overdue list and paging agreed with a separate model. Both orders
  gave the same arrivals and alarms.
- No key, a wrong key, another checkpoint's and another walk's, on 21 routes. Repeated idempotency keys.
- Times from year 0 to 12027, with offsets, nanoseconds and a leap second. Those that were listed could be
  struck or dismissed as shown. Misspelled and doubled fields, odd names, and bad queries.
- A kill during uploads from four phones, a second server on the same data, and data saved by the builds
  at 576d898 and 1bb3551. A journal that's cut short by hand opens without its later reports. The store
  says so in the log, but no reply does.
- 20,000 walkers with 199 or 200 reports each, nearly all with switches. A full upload took up to 0.15 s,
  one read up to 1.6 s, and all 50 checkpoints' overdue lists at once 21 s.
