import ./route { start }
import ./samples { bridge, finish, mill, minute, seen, withdrew }

expect seen([]).status(finish) == :not_started
expect seen([(mill, 30)]).status(finish) == :out
expect seen([(finish, 90), (start, 0)]).status(finish) == :finished

test "a scan at the finish doesn't count if they are seen on the route then or later" {
  expect seen([(finish, 20), (mill, 30)]).status(finish) == :out
  expect seen([(bridge, 30), (finish, 30)]).status(finish) == :out
}

test "a withdrawal stands until they are seen again" {
  expect withdrew(seen([]), 10).status(finish) == :withdrawn
  expect withdrew(seen([(mill, 30)]), 30).status(finish) == :withdrawn
  expect withdrew(seen([(mill, 30)]), 29).status(finish) == :out
  expect withdrew(seen([(finish, 90)]), each(30, 100)).status(finish) == :finished
}

test "a badge takes 200 reports, and a repeat uses none of them" {
  var walker = Walker {}
  for n in 0..200 { expect walker.record(:withdrew(minute(n))) == :recorded }
  expect walker.record(:withdrew(minute(0))) == :repeated
  expect walker.record(:withdrew(minute(200))) == :too_many_reports
}

test "each walker is counted once" {
  walkers = [
    seen([]),
    seen([(start, 0)]),
    seen([(mill, 9)]),
    seen([(finish, 9)]),
    withdrew(seen([]), 5),
  ]
  expect tally(walkers, finish)
    == Tally { starters: 4, finished: 1, withdrawn: 1, still_out: 2, not_started: 1, no_shows: 0 }
}

test "any sighting overrides a no-show" {
  expect Walker { ..seen([]), is_no_show: true }.status(finish) == :no_show
  expect Walker { ..seen([(start, 0)]), is_no_show: true }.status(finish) == :out
}

test "a mistyped badge is struck off for good" {
  var walker = Walker {}
  typo = Report.seen(Sighting { checkpoint: mill, at: minute(30) })
  expect not walker.strike(typo)
  expect walker.record(typo) == :recorded and walker.status(finish) == :out
  expect walker.strike(typo) and walker.strike(typo)
  expect walker.record(typo) == :repeated and walker.status(finish) == :struck_off
}
