// Routes and walkers for tests.
import ./choice { LoopHistory }
import ./course { Course }
import ./loops { Loop, LoopId, Loops }
import ./picture { Picture }
import ./plan { Plan, Timing }
import ./route { Checkpoint, Name, NamedStretch, Route, Stretch, start }
import ./walker { Entry, Sighting, Walker, Withdrawal }

pub const mill: Checkpoint = 1
pub const ridge: Checkpoint = 2
pub const tarn: Checkpoint = 3
pub const bridge: Checkpoint = 4
pub const finish: Checkpoint = 5

// start ─2 km─ mill ─4 km─ ridge ─2 km─ tarn ─2 km─ bridge ─1 km─ finish
//                └────────────────2 km────────────────┘
pub fn lakes() -> Plan {
  route = Route {
    names: ["start", "mill", "ridge", "tarn", "bridge", "finish"],
    stretches: [
      Stretch { from: start, to: mill, meters: 2000 },
      Stretch { from: mill, to: ridge, meters: 4000 },
      Stretch { from: mill, to: bridge, meters: 2000 },
      Stretch { from: ridge, to: tarn, meters: 2000 },
      Stretch { from: tarn, to: bridge, meters: 2000 },
      Stretch { from: bridge, to: finish, meters: 1000 },
    ],
  }

  Plan { route, timing: Timing {} }
}

pub const lake_course = Course(lakes())

pub const short: LoopId = 0
pub const long: LoopId = 1

pub fn lake_loops() -> Loops {
  Loops {
    listed: [
      Loop { name: "short", checkpoints: [start, mill, bridge, finish] },
      Loop { name: "long", checkpoints: [start, mill, ridge, tarn, bridge, finish] },
    ],
  }
}

pub fn minute(n: Int) -> Moment { Moment.from_seconds(1_800_000_000) + 1m * n }

// Returns a registered walker who was seen at these checkpoints, at these minutes.
pub fn seen(sightings: [(Checkpoint, Int)]) -> Walker {
  Walker {
    entry: Entry { name: "Ann" },
    sightings: sightings.map(((checkpoint, n)) => Sighting { checkpoint, at: minute(n) }),
  }
}

pub fn withdrew(take walker: Walker, n: Int, checkpoint: Checkpoint? = none) -> Walker {
  Walker { ..walker, withdrawals: [Withdrawal { checkpoint, at: minute(n) }] }
}

pub fn registered_for(chosen: LoopId, take walker: Walker) -> Walker {
  Walker { ..walker, loop_history: LoopHistory { registered: chosen } }
}

// Returns the lakes at this minute, with no phones and nothing closed.
pub fn picture_at(n: Int, take walkers: List<Walker>) -> Picture {
  Picture(lakes(), walkers, [], [], [], minute(n), lake_loops())
}

const names: List<Name> = ["a", "b", "c", "d", "e", "f"]

pub type Spot = Int where 0 <= it < 6

// Joins these pairs, and adds a stretch from the start or to the finish wherever one is needed.
pub fn plan_of(pairs: [(Spot, Spot)]) -> Plan {
  var joined =
    Set.of(pairs.filter(((a, b)) => a != b).map(((a, b)) => (Int(min(a, b)), Int(max(a, b)))))
  for spot in 1..6 {
    if not joined.any(((_, to)) => to == spot) { joined.add((0, spot)) }
  }

  for spot in 0..5 {
    if not joined.any(((from, _)) => from == spot) { joined.add((spot, 5)) }
  }

  stretches =
    joined.map(((from, to)) => NamedStretch { from: names[from], to: names[to], meters: 1000 })
  Plan { route: Route(names, stretches), timing: Timing {} }
}

pub fn all_paths(route: Route, from: Int, to: Int) -> List<List<Int>> {
  if from == to { return [[to]] }
  var paths = List<List<Int>>()
  for stretch in route.stretches.filter(stretch => stretch.from == from) {
    for rest in all_paths(route, stretch.to, to) { paths.push([from] + rest) }
  }

  paths
}

// Returns a loop for each of the route's paths. Six checkpoints have at most 16.
pub fn every_loop(plan: Plan) -> Loops {
  paths = all_paths(plan.route, 0, 5)
  Loops {
    listed: List.filled_by(paths.size, n => Loop {
      name: Name.of("loop-{n}") else panic("it's a name"),
      checkpoints: paths[n].map(at => Checkpoint(at)),
    }),
  }
}

// A stretch takes a whole number of these at the planned pace: 400 m, or 6 minutes.
pub type Length = Int where 1 <= it <= 20

pub fn measured_plan(pairs: [(Spot, Spot)], lengths: [Length; 15]) -> Plan {
  var plan = plan_of(pairs)
  for at in 0..plan.route.stretches.size { plan.route.stretches[at].meters = 400 * lengths[at] }

  plan
}

pub fn meters_by_each_way(route: Route, from: Int, to: Int) -> List<Int> {
  all_paths(route, from, to).map(path => {
    route.stretches.sum(stretch => {
      is_on_path = any i in 1..path.size { path[i - 1] == stretch.from and path[i] == stretch.to }
      if is_on_path { Int(stretch.meters) } else { 0 }
    })
  })
}

// Returns a quarter of the planned time of the shortest path from the start to the finish.
pub fn too_soon_until(plan: Plan) -> Duration {
  meters = meters_by_each_way(plan.route, 0, 5).min() else panic("a path leads to the finish")
  1m * plan.timing.minutes_per_km * meters / 1000 / 4
}

// The tests' one model of the too-soon rule, which shares nothing with too_soon.stet. `own` has all
// of the walker's sightings.
pub fn is_too_soon_by_model(sighting: Sighting, own: [Sighting], plan: Plan) -> Bool {
  set_out =
    own.filter(each => each.checkpoint == start).map(each => each.at).min() else return false
  sighting.checkpoint == finish and sighting.at - set_out < too_soon_until(plan)
}
