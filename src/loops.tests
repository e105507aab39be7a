import ./samples { Spot, all_paths, plan_of }

test "on any route, the loops are just its paths from the start to the finish" (
  pairs: List<(Spot, Spot)>,
  middle: List<Spot>,
) {
  route = plan_of(pairs).route
  paths = all_paths(route, 0, 5)
  spots = middle.map(spot => Int(spot))
  near_misses = paths.flat_map(path => [copy path[1..], copy path[..path.size - 1], path + [5]])
  for stops in paths + near_misses + [spots, [0] + spots + [5], [0] + spots.sorted() + [5]] {
    found = Loop.through("a", stops.map(spot => Text(route.names[spot])), route)
    expect (found is not none) == paths.has(stops)
    if found is some(way) { expect way.checkpoints.map(each => Int(each)) == stops }
  }
}
