// These walk made-up people round made-up routes, and compare the picture with what really
// happened.
import ./forecast { outlook }
import ./overdue { alarm }
import ./pace { Pace }
import ./samples { Spot, all_paths, minute, walk_of }
import ./walker { Entry, Report, Sighting, Withdrawal, tally }
import ./whereabouts { missed_scans }

type SmallCount = Int where 0 <= it <= 90

test "the ways agree with a list of every path" (pairs: List<(Spot, Spot)>) {
  route = walk_of(pairs).route
  ways = Ways(route)
  for from in 0..6 {
    for to in 0..6 {
      paths = if from == to { List<List<Int>>() } else { all_paths(route, from, to) }
      expect ways.leads(from, to) == not paths.is_empty()
      for middle in from + 1..to {
        is_on_all = not paths.is_empty() and paths.all(path => path.has(middle))
        expect ways.must_pass(from, middle, to) == is_on_all
      }
    }
  }
}

data Visit { minutes_later: SmallCount, is_uploaded: Bool }
data Person { choice: SmallCount, visits: [Visit; 6] }

test "no checkpoint is cleared ahead of anyone, whichever scans are missing" (
  pairs: List<(Spot, Spot)>,
  person: Person,
  progress: Spot,
) {
  walk = walk_of(pairs)
  paths = all_paths(walk.route, 0, 5)
  path = paths[person.choice % paths.size]
  passed = path.first_items(progress + 1)

  var walker = Walker { entry: Entry { name: "Ann" } }, clock = 0
  for i, checkpoint in passed {
    clock += person.visits[i].minutes_later
    if person.visits[i].is_uploaded {
      _ = walker.record(:seen(Sighting { checkpoint, at: minute(clock) }))
    }
  }

  picture = Picture(walk, [walker], [], [start], [], minute(clock + 24 * 60))
  for ahead in path[passed.size..] { expect picture.standing(ahead) == :open }
  expect missed_scans(walker, picture.ways).all(missed => passed.has(missed))
  if passed.size < path.size and walker.has_started() {
    expect alarm(walker, picture, Pace(walk, [walker])) is not none
  }
}

// With no checkpoint, it's a withdrawal by a call. There are few times, so ties are common.
data Scan {
  badge: Spot,
  checkpoint: Spot?,
  is_withdrawal: Bool,
  half_hour: Spot,
  delay: SmallCount,
}

fn picture_of(walk: Walk, scans: [Scan]) -> Picture {
  var walkers = List.filled(6, Walker {})
  for scan in scans {
    at = minute(30 * scan.half_hour)
    report: Report = if scan.checkpoint is some(checkpoint) and not scan.is_withdrawal {
      :seen(Sighting { checkpoint, at })
    } else {
      :withdrew(Withdrawal { checkpoint: scan.checkpoint.map(spot => Checkpoint(spot)), at })
    }

    _ = walkers[scan.badge].record(report)
  }

  Picture(walk, walkers, [], [], [], minute(160))
}

test "late and repeated uploads give the same picture" (
  pairs: List<(Spot, Spot)>,
  scans: List<Scan>,
) {
  walk = walk_of(pairs)
  on_time = picture_of(walk, scans.sorted_by(scan => scan.half_hour))
  late = picture_of(walk, scans.sorted_by(scan => scan.delay) + scans)
  (pace, late_pace) = (Pace(walk, on_time.walkers), Pace(walk, late.walkers))
  expect tally(late.walkers, late.ways) == tally(on_time.walkers, on_time.ways)
    and late.to_come == on_time.to_come
  expect outlook(late, late_pace) == outlook(on_time, pace)
  for i, walker in on_time.walkers {
    expect alarm(late.walkers[i], late, late_pace) == alarm(walker, on_time, pace)
  }

  // Everyone who is out is awaited at the finish, and is counted on some stretch.
  (out, headcounts) =
    (tally(late.walkers, late.ways).still_out, outlook(late, late_pace).headcounts)
  expect late.to_come[5] == out
  expect headcounts.sum(count => count.at_least) <= out <= headcounts.sum(count => count.at_most)
}

test "a refused scan holds up just the checkpoints on a path from it" (
  pairs: List<(Spot, Spot)>,
  origin: Spot,
  is_closed: Bool,
) {
  walk = walk_of(pairs)
  closed = if is_closed { walk.route.checkpoints() } else { List<Checkpoint>() }
  (before, after) = (
    Picture(walk, [], [], closed, [], minute(0)),
    Picture(walk, [], [], closed, [origin], minute(0)),
  )
  for checkpoint in 0..6 {
    if all_paths(walk.route, origin, checkpoint).is_empty() {
      expect after.standing(checkpoint) == before.standing(checkpoint)
    } else {
      expect after.obstacle(checkpoint) == :scan_was_refused
      expect after.standing(checkpoint) == if is_closed { :needed_again } else { :open }
    }
  }
}
