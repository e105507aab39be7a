import ./route { start }
import ./samples {
  bridge, finish, long, mill, minute, picture_at, registered_for, ridge, seen, tarn,
}

fn forecast_at(now: Int, walker: Walker) -> Forecast? {
  picture = picture_at(now, [walker])
  forecast(walker, picture, Pace(picture.course, []))
}

fn possible(now: Int, walker: Walker) -> List<(Int, Int)> {
  stretches = picture_at(now, []).route().stretches
  found = forecast_at(now, walker) else return []
  found.stretches.map(at => (Int(stretches[at].from), Int(stretches[at].to)))
}

fn between(earliest: Int, latest: Int) -> Window {
  Window { earliest: minute(earliest), latest: minute(latest) }
}

expect forecast_at(0, seen([])) is none
expect forecast_at(99, seen([(finish, 90)])) is none

test "a walker's possible stretches spread out as time passes with no sighting" {
  walker = seen([(start, 0)])
  expect possible(22, walker) == [(start, mill)]
  expect possible(23, walker) == [(start, mill), (mill, ridge), (mill, bridge)]
  expect possible(45, walker) == [(start, mill), (mill, ridge), (mill, bridge), (bridge, finish)]
}

test "a later sighting leaves the earlier stretches behind, but one that conflicts doesn't" {
  expect possible(91, seen([(start, 0), (ridge, 90)])) == [(ridge, tarn)]
  expect possible(91, seen([(tarn, 80), (ridge, 90)]))
    == [(ridge, tarn), (tarn, bridge), (bridge, finish)]
}

test "beyond a fork, an arrival runs from the short loop's time to the long loop's" {
  some(found) = forecast_at(5, seen([(start, 0)])) else panic("they're out")
  expect found.arrivals[start] is none and found.arrivals[mill] == between(30, 30)
  expect found.arrivals[finish] == between(75, 165)
}

test "a walker at a fork is only a maybe on each branch" {
  picture = picture_at(35, [seen([(start, 30)]), seen([(start, 0), (mill, 30)]), seen([])])
  all = outlook(picture, picture.pace())
  expect all.headcounts.map(count => count.at_least) == [1, 0, 0, 0, 0, 0]
  expect all.headcounts.map(count => count.at_most) == [1, 1, 1, 0, 0, 0]
  expect all.arrivals[ridge] == between(90, 120)
}

test "with every checkpoint offline, a walker moves along their loop as each time passes" {
  (now, from) =
    each((30, start), (31, mill), (90, mill), (91, ridge), (151, bridge), (9999, bridge))
  likely = forecast_at(now, registered_for(long, seen([(start, 0)])))?.likely
  expect likely.map(at => picture_at(now, []).route().stretches[at].from) == from
}
