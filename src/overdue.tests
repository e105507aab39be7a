import ./phone { Phone }
import ./route { start }
import ./samples {
  bridge, finish, lake_course, lakes, long, mill, minute, picture_at, registered_for, ridge, seen,
  short, tarn, withdrew,
}

fn is_overdue(now: Int, walker: Walker, others: [Walker] = []) -> Bool {
  alarm(walker, picture_at(now, [walker]), Pace(lake_course, others)) is not none
}

// Returns whether this is the last minute at which the walker isn't overdue.
fn has_until(deadline: Int, walker: Walker, others: [Walker] = []) -> Bool {
  not is_overdue(deadline, walker, others) and is_overdue(deadline + 1, walker, others)
}

test "a walker has half as long again as expected, and the grace period" {
  expect has_until(45 + 15, seen([(start, 0)]))
}

test "at a fork they have the time for the longer way" {
  expect has_until(30 + 90 + 15, seen([(start, 0), (mill, 30)]))
}

test "on a loop they have the time for its next stretch, even if another joins two of its stops" {
  walker = seen([(start, 0), (mill, 30)])
  expect has_until(30 + 45 + 15, registered_for(short, walker))
  expect has_until(30 + 90 + 15, registered_for(long, walker))
}

test "a switch counts only while its sighting isn't too soon" {
  var walker = registered_for(short, seen([(finish, 1), (mill, 30)]))
  _ = walker.switch_at(walker.sightings[0], long)
  expect has_until(30 + 90 + 15, walker)

  walker.sightings.append(seen([(start, 0)]).sightings)
  expect has_until(30 + 45 + 15, walker)
}

test "a walker follows their loop again once they're seen back on it" {
  expect has_until(45 + 15, registered_for(short, seen([(ridge, 0)])))
  expect has_until(45 + 15, registered_for(short, seen([(ridge, -10), (mill, 0)])))
}

test "a slow walker has longer, and so does everyone on slow ground" {
  expect has_until(75 + 180 + 15, seen([(start, 0), (mill, 75)]))
  expect has_until(90 + 15, seen([(start, 0)]), List.filled(3, seen([(start, 0), (mill, 60)])))
}

test "only someone who is still out can be overdue" {
  for walker in [seen([]), seen([(finish, 90)]), withdrew(seen([(start, 0)]), 5)] {
    expect not is_overdue(9999, walker)
  }
}

test "a sighting with a wrong date neither hides a walker nor puts off their alarm for long" {
  expect is_overdue(0, seen([(start, -30_000_000)]))
  expect has_until(210 + 15, seen([(start, -30_000_000), (mill, 0)]))
}

test "the checkpoints that are flagged are those offline at their last sighting or ahead of it" {
  walker = seen([(start, 0), (ridge, 90)])
  phones = [start, tarn, bridge, finish].map(checkpoint => {
    last_heard = minute(if checkpoint == tarn { 189 } else { 190 })
    Phone { walk: "lakes", checkpoint, label: "phone", key_hash: "", last_heard }
  })

  picture = Picture(lakes(), [walker], phones, [finish], [], minute(200))
  expect picture.offline == [mill, ridge, tarn, finish]
  expect alarm(walker, picture, Pace(lake_course, []))?.offline == [ridge, tarn, finish]
}
