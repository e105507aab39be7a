import ./plan { Timing }
import ./route { Checkpoint, start }
import ./samples {
  Length, Spot, bridge, finish, lake_course, lakes, measured_plan, meters_by_each_way, mill, ridge,
  seen, withdrew,
}

// Returns walkers who took these minutes on the first stretch, which is planned to take 30.
fn arrived(minutes: [Int]) -> List<Walker> { minutes.map(n => seen([(start, 0), (mill, n)])) }

fn on_the_way(count: Size) -> List<Walker> { List.filled(count, seen([(start, 0)])) }

fn usual_to_mill(walkers: [Walker]) -> Duration { Pace(lake_course, walkers).usual[0] }

test "a stretch takes the planned time until three have walked it, and then their median" {
  expect usual_to_mill([]) == 30m and usual_to_mill(arrived([50, 50])) == 30m
  expect usual_to_mill(arrived([80, 20, 25])) == 25m
}

test "a few runners don't set the pace for a crowd that's still walking" {
  expect usual_to_mill(arrived([10, 11, 12]) + on_the_way(4)) == 30m
  expect usual_to_mill(arrived([10, 11, 12]) + on_the_way(3)) == 11m
  expect usual_to_mill(arrived([10, 11, 12]) + List.filled(4, withdrew(seen([(start, 0)]), 5)))
    == 11m
}

test "slow ground counts as soon as it's known" {
  expect usual_to_mill(arrived([50, 55, 60]) + on_the_way(100)) == 55m
}

test "impossible times are left out, and very long ones are capped" {
  expect usual_to_mill(arrived([1, 2, 7, 7, 40, 41, 42])) == 41m
  expect usual_to_mill(arrived([500, 500_000, 500_000_000])) == 90m
}

test "a finish that's too soon neither hides a time nor gives one" {
  expect usual_to_mill(List.filled(3, seen([(start, 0), (finish, 1), (mill, 40)]))) == 40m
  expect Pace(lake_course, List.filled(3, seen([(start, 0), (bridge, 8), (finish, 18)]))).usual[5]
    == 15m
}

test "a walker's own pace carries over to the ground ahead" {
  others = List.filled(3, seen([(start, 0), (mill, 25), (ridge, 105)]))
  pace = Pace(lake_course, others)
  expect pace.times_for(seen([(start, 0)]), lake_course)[1] == 80m

  // (45 + 15) / (25 + 15)
  expect pace.times_for(seen([(start, 0), (mill, 45)]), lake_course)[1] == 120m
  expect pace.times_for(seen([(start, 0), (mill, 15)]), lake_course)[1] == 60m
}

test "a rest between two scans, or a missed scan, doesn't count as slow walking" {
  pace = Pace(lake_course, [])
  expect pace.times_for(seen([(start, -60), (start, 0), (mill, 30), (mill, 70)]), lake_course)[1]
    == 60m
  expect pace.times_for(seen([(start, 0), (ridge, 90)]), lake_course)[2] == 30m
}

test "walking the long loop unseen isn't taken for walking the short one slowly" {
  (short, long) = (seen([(mill, 0), (bridge, 40)]), seen([(mill, 0), (bridge, 120)]))
  pace = Pace(lake_course, List.filled(3, short) + List.filled(9, long))
  expect pace.usual[2] == 40m and pace.times_for(long, lake_course) == pace.usual
}

test "the planned pace sets what's believed of a walker, and where their time is capped" {
  minutes_per_km = each(4, 40)
  course = Course(Plan { ..lakes(), timing: Timing { minutes_per_km } })
  planned = 2 * minutes_per_km
  for (took, usual) in [
    (planned / 4 - 1, planned),
    (planned / 4, planned / 4),
    (9999, 3 * planned),
  ] {
    expect Pace(course, arrived([took, took, took])).usual[0] == 1m * usual
  }

  // From the mill to the bridge is 2 km, or 8 km by the ridge.
  for (took, usual) in [
    (5 * minutes_per_km, 5 * minutes_per_km),
    (5 * minutes_per_km + 1, planned),
  ] {
    expect Pace(course, List.filled(3, seen([(mill, 0), (bridge, took)]))).usual[2] == 1m * usual
  }
}

// Returns the planned minutes of every way between a stretch's ends, including its own.
fn minutes_by_each_way(ends: Stretch, plan: Plan) -> List<Int> {
  meters_by_each_way(plan.route, ends.from, ends.to).map(meters => meters * 15 / 1000)
}

// The harm to rule out: people keep to the plan, and a missed scan makes them look like stragglers
// or runners.
test "keeping to the plan unseen, by any way, never puts anyone's times far from the plan" (
  pairs: List<(Spot, Spot)>,
  lengths: [Length; 15],
) {
  plan = measured_plan(pairs, lengths)
  course = Course(plan)
  for ends in plan.route.stretches {
    for minutes in minutes_by_each_way(ends, plan) {
      walker = seen([(ends.from, 0), (ends.to, minutes)])
      for crowd in [1, 3] {
        times = Pace(course, List.filled(crowd, walker)).times_for(walker, course)
        for at, stretch in plan.route.stretches {
          planned = planned_time(stretch, plan.timing)
          expect planned * 2 / 3 < times[at] < planned * 3 / 2
        }
      }
    }
  }
}

type Took = Int where 1 <= it <= 400

test "a time is learned unless it's impossible, or nearer to that of a very different way" (
  pairs: List<(Spot, Spot)>,
  lengths: [Length; 15],
  times: List<Took>,
) {
  plan = measured_plan(pairs, lengths)
  course = Course(plan)
  for at, ends in plan.route.stretches {
    (planned, ways) = (ends.meters * 15 / 1000, minutes_by_each_way(ends, plan))
    halfway = ways.map(other => (planned + other) / 2)
    for took in times.map(n => Int(n))
        + halfway
        + halfway.map(n => n - 1)
        + halfway.map(n => n + 1) {
      is_other_way = ways.any(other => {
        2 * max(other, planned) >= 3 * min(other, planned)
          and (took - other).abs() < (took - planned).abs()
      })

      usual = if 4 * took < planned or is_other_way { planned } else { min(took, 3 * planned) }
      expect Pace(course, List.filled(3, seen([(ends.from, 0), (ends.to, took)]))).usual[at]
        == 1m * usual
    }
  }
}

// A walker takes these minutes to the mill, turning back each time, and may then set out again.
data Laps { minutes: List<Took>, is_on_the_way: Bool }

fn Laps.walker(self) -> Walker {
  var sightings = List<(Checkpoint, Int)>()
  for lap, took in @minutes {
    sightings.extend([(start, 500 * lap), (mill, 500 * lap + took)])
  }

  if @is_on_the_way { sightings.push((start, 500 * @minutes.size)) }

  seen(sightings.reversed())
}

test "a usual time comes from each walker's first time that isn't ignored" (crowd: List<Laps>) {
  firsts =
    crowd.filter_map(laps => min(Int(try laps.minutes.first_where(took => 4 * took >= 30)), 90))
  median = if firsts.size < 3 { 30 } else { firsts.sorted()[firsts.size / 2] }
  is_too_early = crowd.count(laps => laps.is_on_the_way) > firsts.size
  expect usual_to_mill(crowd.map(laps => laps.walker()))
    == 1m * if is_too_early { max(median, 30) } else { median }
}

test "a repeat isn't one more who has come out" {
  twice = Laps { minutes: [10, 10], is_on_the_way: false }.walker()
  expect usual_to_mill(List.filled(3, twice) + on_the_way(4)) == 30m
}

test "a walker's own pace uses all of their times" {
  walker = Laps { minutes: [30, 55], is_on_the_way: false }.walker()

  // (30 + 55 + 15) / (30 + 30 + 15)
  expect Pace(lake_course, [walker]).times_for(walker, lake_course)[1] == 80m
}

test "a long way is found among millions" {
  // There are 24 forks in a row, whose ways are from 24 km to over 80 km in all, and a direct 30
  // km.
  var stretches: List<Stretch> = [Stretch { from: 0, to: 48, meters: 30_000 }]
  for fork in 0..24 {
    stretches.push(Stretch { from: 2 * fork, to: 2 * fork + 2, meters: 1000 })
    stretches.push(Stretch { from: 2 * fork, to: 2 * fork + 1, meters: 1000 })
    stretches.push(Stretch { from: 2 * fork + 1, to: 2 * fork + 2, meters: 100 + 199 * fork })
  }

  route = Route { names: List.filled_by(49, n => "c{n}"), stretches }
  course = Course(Plan { route, timing: Timing {} })

  // The direct way takes 450 minutes, and a way of 45 km takes 675.
  for (took, usual) in [(560, 560), (570, 450)] {
    expect Pace(course, List.filled(3, seen([(0, 0), (48, took)]))).usual[0] == 1m * usual
  }
}
