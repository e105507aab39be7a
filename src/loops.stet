// A walk's loops: the ways from its start to its finish that walkers may choose.
import ./route { Checkpoint, Name, Route, start }

const max_loops = 20  // in one walk

// A loop's position in its walk's list.
pub type LoopId = Int where 0 <= it < max_loops

pub data Loop { name: Name, checkpoints: List<Checkpoint> }

// Returns none unless the stops lead from the start to the finish, each by a stretch to the next.
pub fn Loop.through(name: Name, stops: [Text], route: Route) -> Loop? {
  var checkpoints = List<Checkpoint>()
  for stop in stops { checkpoints.push(try route.find(stop)) }

  is_whole_way = checkpoints.first() == start
    and checkpoints.last() == route.finish()
    and every i in 1..checkpoints.size {
      route.find_stretch(checkpoints[i - 1], checkpoints[i]) is not none
    }

  if is_whole_way { Loop { name, checkpoints } } else { none }
}

// Returns none at the finish, or if the checkpoint isn't on this loop.
pub fn Loop.next_after(self, checkpoint: Checkpoint) -> Checkpoint? {
  claim match result {
    some(next) => any i in 1..@checkpoints.size {
      @checkpoints[i - 1] == checkpoint and @checkpoints[i] == next
    }
    none => every i in 1..@checkpoints.size { @checkpoints[i - 1] != checkpoint }
  }

  try @checkpoints.get((try @checkpoints.find(checkpoint)) + 1)
}

pub data Loops { listed: List<Loop> = [] } where listed.size <= max_loops  // oldest first

pub fn Loops.find(self, name: Str) -> LoopId? { try @listed.find_where(each => each.name == name) }

pub table NotAdded | reason: Literal {
  taken            | "a loop with other checkpoints has that name"
  too_many_loops   | "this walk has too many loops"
}

// Adding the same loop again changes nothing.
pub fn Loops.add(edit self, take new: Loop) {
  if @find(new.name) is some(id) {
    if @listed[id] != new { fail NotAdded.taken }
    return
  }

  if @listed.size >= max_loops { fail NotAdded.too_many_loops }
  @listed.push(new)
}
