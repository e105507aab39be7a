import ./samples { bridge, finish, lake_course, mill, ridge, seen, tarn, withdrew }

fn waiting_for(walker: Walker) -> List<Checkpoint> {
  lake_course.plan.route.checkpoints()
    .filter(checkpoint => awaited_at(walker, lake_course)[checkpoint])
}

fn missed(sightings: [(Checkpoint, Int)]) -> List<Checkpoint> {
  missed_scans(seen(sightings), lake_course)
}

expect waiting_for(seen([])) == [start, mill, ridge, tarn, bridge, finish]
expect waiting_for(seen([(finish, 90)])) == []
expect waiting_for(withdrew(seen([(mill, 30)]), 40)) == []

test "both branches wait for a walker at the fork, until they are seen beyond it" {
  expect waiting_for(seen([(start, 0), (mill, 30)])) == [ridge, tarn, bridge, finish]
  expect waiting_for(seen([(start, 0), (mill, 30), (bridge, 60)])) == [finish]
}

test "sightings that conflict both count" {
  expect waiting_for(seen([(bridge, 20), (mill, 30)])) == [ridge, tarn, bridge, finish]
  expect waiting_for(seen([(mill, 30), (bridge, 30)])) == [ridge, tarn, bridge, finish]
}

test "a later sighting shows which scans were missed" {
  expect missed([]) == [] and missed([(start, 0)]) == []
  expect missed([(tarn, 120)]) == [start, mill, ridge]
  expect missed([(start, 0), (ridge, 90), (finish, 160)]) == [mill, tarn, bridge]
}

test "taking the short loop isn't missing a scan" {
  expect missed([(start, 0), (mill, 30), (bridge, 60)]) == []
  expect missed([(start, 0), (finish, 75)]) == [mill, bridge]
}
