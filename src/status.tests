import ./route { start }
import ./samples { bridge, finish, lake_course, mill, ridge, seen, withdrew }

expect status_of(seen([]), lake_course) == :not_started
expect status_of(seen([(mill, 30)]), lake_course) == :out
expect status_of(seen([(finish, 90), (start, 0)]), lake_course) == :finished

test "a scan at the finish doesn't count if they are seen on the route then or later" {
  expect status_of(seen([(finish, 20), (mill, 30)]), lake_course) == :out
  expect status_of(seen([(bridge, 30), (finish, 30)]), lake_course) == :out
}

test "a withdrawal stands until they are seen again" {
  expect status_of(withdrew(seen([]), 10), lake_course) == :withdrawn
  expect status_of(withdrew(seen([(mill, 30)]), 30), lake_course) == :withdrawn
  expect status_of(withdrew(seen([(mill, 30)]), 29), lake_course) == :out
  expect status_of(withdrew(seen([(finish, 90)]), each(30, 100)), lake_course) == :finished
}

test "if two sightings tie for the latest, a withdrawal has to be on the way from both" {
  walker = seen([(mill, 30), (ridge, 30)])
  expect status_of(withdrew(walker, 40, mill), lake_course) == :out
  expect status_of(withdrew(walker, 40, each(ridge, bridge)), lake_course) == :withdrawn
}

test "a withdrawal has to be on the way from an earlier sighting that nothing has settled" {
  walker = seen([(ridge, 10), (mill, 30)])
  expect status_of(withdrew(walker, 40, mill), lake_course) == :out
  expect status_of(withdrew(walker, 40, each(ridge, bridge)), lake_course) == :withdrawn
  expect status_of(withdrew(walker, 40), lake_course) == :withdrawn
  expect status_of(withdrew(seen([(finish, 10), (mill, 30)]), 40, bridge), lake_course) == :out
}

test "each walker is counted once" {
  walkers = [
    seen([]),
    seen([(start, 0)]),
    seen([(mill, 9)]),
    seen([(finish, 9)]),
    withdrew(seen([]), 5),
  ]
  expect tally(walkers, lake_course)
    == Tally { starters: 4, finished: 1, withdrawn: 1, still_out: 2, not_started: 1, no_shows: 0 }
}

test "any sighting overrides a no-show" {
  expect status_of(Walker { ..seen([]), is_no_show: true }, lake_course) == :no_show
  expect status_of(Walker { ..seen([(start, 0)]), is_no_show: true }, lake_course) == :out
}
