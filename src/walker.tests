import ./route { start }
import ./samples {
  bridge, is_too_soon_by_model, lake_course, lakes, mill, minute, ridge, seen, withdrew,
}
import ./status { status_of }

fn left(n: Int, checkpoint: Checkpoint? = none) -> Report {
  :withdrew(Withdrawal { checkpoint, at: minute(n) })
}

test "each checkpoint's withdrawal is a report of its own, and one strike covers all with its time" {
  var walker = seen([(start, 0)])
  for report in [left(10, mill), left(10, ridge), left(10), left(11, mill)] {
    expect walker.record(report) == :recorded and walker.record(report) == :repeated
  }

  expect walker.strike(:withdrew(minute(10)))
  for report in [left(10, mill), left(10, bridge), left(10)] {
    expect walker.record(report) == :repeated
  }

  expect walker
    == Walker { ..withdrew(seen([(start, 0)]), 11, mill), struck: [:withdrew(minute(10))] }
}

test "a badge takes 200 reports, and a repeat uses none of them" {
  var walker = Walker {}
  for n in 0..200 { expect walker.record(left(n)) == :recorded }
  expect walker.record(left(0)) == :repeated
  expect walker.record(left(200)) == :too_many_reports
}

test "a mistyped badge is struck off for good" {
  var walker = Walker {}
  typo = Report.seen(Sighting { checkpoint: mill, at: minute(30) })
  expect not walker.strike(typo.struck_by())
  expect walker.record(typo) == :recorded and status_of(walker, lake_course) == :out
  expect walker.strike(typo.struck_by()) and walker.strike(typo.struck_by())
  expect walker.record(typo) == :repeated and status_of(walker, lake_course) == :struck_off
}

test "a walker who was saved before withdrawals had a checkpoint is the same as before" (
  saved: WalkerV1,
) {
  walker = Walker.upgrade(saved)
  expect (walker.entry, walker.sightings, walker.struck, walker.is_no_show)
    == (saved.entry, saved.sightings, saved.struck, saved.is_no_show)
  expect walker.withdrawals.map(withdrawal => withdrawal.at) == saved.withdrawals

  // Only a finish that's too soon may have changed their status.
  believed =
    saved.sightings.filter(each => not is_too_soon_by_model(each, saved.sightings, lakes()))

  had_withdrawn = saved.withdrawals.any(at => believed.all(sighting => sighting.at <= at))
  status = status_of(walker, lake_course)
  expect status is :finished or (status is :withdrawn) == had_withdrawn
}
