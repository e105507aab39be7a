// A route: its checkpoints, and the stretches of ground between them.

pub const max_checkpoints = 50
pub const max_stretches = 100

// What a walk or a checkpoint is called. It's used in paths, so it needs no escaping.
pub type Name = Text where is_name(it), "must be 1 to 32 lower-case letters, digits or hyphens"

fn is_name(text: Str) -> Bool {
  1 <= text.size <= 32 and text.bytes.all(byte => byte is 'a'..='z' | '0'..='9' | '-')
}

// A checkpoint's position in its route's list.
pub type Checkpoint = Int where 0 <= it < max_checkpoints

pub const start: Checkpoint = 0

pub type Meters = Int where 1 <= it <= 100_000

// Every stretch leads down the list of checkpoints, so a route can't go round in a circle.
pub data Stretch { from: Checkpoint, to: Checkpoint, meters: Meters } where from < to

// The first checkpoint is the start, and the last is the finish. Stretches are in the order of the
// checkpoints that they lead from.
pub data Route { names: List<Name>, stretches: List<Stretch> }
  where 2 <= names.size <= max_checkpoints

// A stretch as the coordinator describes it.
pub data NamedStretch { from: Name, to: Name, meters: Meters }

pub table BadRoute   | reason: Literal {
  wrong_size         | "a route has 2 to 50 checkpoints, and at most 100 stretches"
  repeated_name      | "two checkpoints have the same name"
  unknown_checkpoint | "a stretch names a checkpoint that isn't listed"
  backward_stretch   | "a stretch has to lead to a checkpoint that's listed later"
  repeated_stretch   | "two stretches join the same checkpoints"
  no_way_in          | "every checkpoint but the first needs a stretch that leads to it"
  no_way_on          | "every checkpoint but the last needs a stretch that leads on from it"
}

// Every stretch is on the route, and one leads on from each checkpoint but the finish.
pub spec fn has_no_dead_end(route: Route) -> Bool {
  (every stretch in route.stretches { stretch.to <= route.finish() })
    and every at in 0..route.finish() {
      any stretch in route.stretches { stretch.from == at }
    }
}

// Refuses a route on which some checkpoint isn't on a way from the start to the finish.
pub fn Route.new(names: [Name], named_stretches: [NamedStretch]) -> Route {
  claim if succeeds { has_no_dead_end(result) }

  if not 2 <= names.size <= max_checkpoints or named_stretches.size > max_stretches {
    fail BadRoute.wrong_size
  }

  if Set.of(names).size < names.size { fail BadRoute.repeated_name }

  var route = Route { names, stretches: [] }
  for named in named_stretches {
    from = route.find(named.from) else fail BadRoute.unknown_checkpoint
    to = route.find(named.to) else fail BadRoute.unknown_checkpoint
    if from >= to { fail BadRoute.backward_stretch }
    if route.find_stretch(from, to) is not none { fail BadRoute.repeated_stretch }
    route.stretches.push(Stretch { from, to, meters: named.meters })
  }

  route.stretches.sort_by(stretch => stretch.from)
  for at in 0..route.finish() {
    if not route.stretches.any(stretch => stretch.to == at + 1) { fail BadRoute.no_way_in }
    if not route.stretches.any(stretch => stretch.from == at) { fail BadRoute.no_way_on }
  }

  route
}

pub fn Route.finish(self) -> Checkpoint { @names.size - 1 }

pub fn Route.checkpoints(self) -> List<Checkpoint> {
  claim every checkpoint: Checkpoint { result.has(checkpoint) == (checkpoint < @names.size) }

  var all = List<Checkpoint>()
  for at in 0..@names.size { all.push(at) }

  all
}

pub fn Route.find(self, name: Str) -> Checkpoint? { try @names.find_where(each => each == name) }

// Returns the position of the stretch that joins two checkpoints directly.
pub fn Route.find_stretch(self, from: Checkpoint, to: Checkpoint) -> Size? {
  @stretches.find_where(stretch => stretch.from == from and stretch.to == to)
}
