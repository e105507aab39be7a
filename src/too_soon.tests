import ./samples { finish, lake_course, ridge, seen }
import ./status { status_of }

test "a finish is timed from the earliest start, and by the shortest way" {
  // That's 5 km, so a quarter of its planned time is 18 minutes and 45 seconds.
  expect status_of(seen([(start, 0), (finish, each(-30_000_000, -1, 0, 18))]), lake_course) == :out
  expect status_of(seen([(start, 10), (start, 0), (finish, 19)]), lake_course) == :finished
  expect status_of(seen([(start, 0), (ridge, 18), (finish, 19)]), lake_course) == :finished
}
