import ./route { start }
import ./samples {
  bridge, finish, lake_course, lakes, mill, minute, ridge, seen, too_soon_until, withdrew,
}

fn left(n: Int, checkpoint: Checkpoint? = none) -> Report {
  :withdrew(Withdrawal { checkpoint, at: minute(n) })
}

expect seen([]).status(lake_course) == :not_started
expect seen([(mill, 30)]).status(lake_course) == :out
expect seen([(finish, 90), (start, 0)]).status(lake_course) == :finished

test "a scan at the finish doesn't count if they are seen on the route then or later" {
  expect seen([(finish, 20), (mill, 30)]).status(lake_course) == :out
  expect seen([(bridge, 30), (finish, 30)]).status(lake_course) == :out
}

test "a finish is timed from the earliest start, and by the shortest way" {
  // That's 5 km, so a quarter of its planned time is 18 minutes and 45 seconds.
  expect seen([(start, 0), (finish, each(-30_000_000, -1, 0, 18))]).status(lake_course) == :out
  expect seen([(start, 10), (start, 0), (finish, 19)]).status(lake_course) == :finished
  expect seen([(start, 0), (ridge, 18), (finish, 19)]).status(lake_course) == :finished
}

test "a withdrawal stands until they are seen again" {
  expect withdrew(seen([]), 10).status(lake_course) == :withdrawn
  expect withdrew(seen([(mill, 30)]), 30).status(lake_course) == :withdrawn
  expect withdrew(seen([(mill, 30)]), 29).status(lake_course) == :out
  expect withdrew(seen([(finish, 90)]), each(30, 100)).status(lake_course) == :finished
}

test "if two sightings tie for the latest, a withdrawal has to be on the way from both" {
  walker = seen([(mill, 30), (ridge, 30)])
  expect withdrew(walker, 40, mill).status(lake_course) == :out
  expect withdrew(walker, 40, each(ridge, bridge)).status(lake_course) == :withdrawn
}

test "a withdrawal has to be on the way from an earlier sighting that nothing has settled" {
  walker = seen([(ridge, 10), (mill, 30)])
  expect withdrew(walker, 40, mill).status(lake_course) == :out
  expect withdrew(walker, 40, each(ridge, bridge)).status(lake_course) == :withdrawn
  expect withdrew(walker, 40).status(lake_course) == :withdrawn
  expect withdrew(seen([(finish, 10), (mill, 30)]), 40, bridge).status(lake_course) == :out
}

test "each checkpoint's withdrawal is a report of its own, and one strike covers all with its time" {
  var walker = seen([(start, 0)])
  for report in [left(10, mill), left(10, ridge), left(10), left(11, mill)] {
    expect walker.record(report) == :recorded and walker.record(report) == :repeated
  }

  expect walker.strike(:withdrew(minute(10)))
  for report in [left(10, mill), left(10, bridge), left(10)] {
    expect walker.record(report) == :repeated
  }

  expect walker
    == Walker { ..withdrew(seen([(start, 0)]), 11, mill), struck: [:withdrew(minute(10))] }
}

test "a badge takes 200 reports, and a repeat uses none of them" {
  var walker = Walker {}
  for n in 0..200 { expect walker.record(left(n)) == :recorded }
  expect walker.record(left(0)) == :repeated
  expect walker.record(left(200)) == :too_many_reports
}

test "each walker is counted once" {
  walkers = [
    seen([]),
    seen([(start, 0)]),
    seen([(mill, 9)]),
    seen([(finish, 9)]),
    withdrew(seen([]), 5),
  ]
  expect tally(walkers, lake_course)
    == Tally { starters: 4, finished: 1, withdrawn: 1, still_out: 2, not_started: 1, no_shows: 0 }
}

test "any sighting overrides a no-show" {
  expect Walker { ..seen([]), is_no_show: true }.status(lake_course) == :no_show
  expect Walker { ..seen([(start, 0)]), is_no_show: true }.status(lake_course) == :out
}

test "a mistyped badge is struck off for good" {
  var walker = Walker {}
  typo = Report.seen(Sighting { checkpoint: mill, at: minute(30) })
  expect not walker.strike(typo.struck_by())
  expect walker.record(typo) == :recorded and walker.status(lake_course) == :out
  expect walker.strike(typo.struck_by()) and walker.strike(typo.struck_by())
  expect walker.record(typo) == :repeated and walker.status(lake_course) == :struck_off
}

test "a walker who was saved before withdrawals had a checkpoint is the same as before" (
  saved: WalkerV1,
) {
  walker = Walker.upgrade(saved)
  expect (walker.entry, walker.sightings, walker.struck, walker.is_no_show)
    == (saved.entry, saved.sightings, saved.struck, saved.is_no_show)
  expect walker.withdrawals.map(withdrawal => withdrawal.at) == saved.withdrawals

  // Only a finish that's too soon may have changed their status.
  first = saved.sightings.filter(each => each.checkpoint == start).map(each => each.at).min()
  believed = saved.sightings.filter(each => {
    not (each.checkpoint == finish and first is some(at) and each.at - at < too_soon_until(lakes()))
  })

  had_withdrawn = saved.withdrawals.any(at => believed.all(sighting => sighting.at <= at))
  status = walker.status(lake_course)
  expect status is :finished or (status is :withdrawn) == had_withdrawn
}
