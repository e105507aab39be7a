// How long each stretch takes: as planned, for the walkers in general, and for one of them.
import ./route { Stretch, max_checkpoints }
import ./walk { Timing, Walk }
import ./walker { Walker }

// A stretch's usual time isn't taken from fewer walkers than this.
const min_crossings = 3

// Each walker is credited with this much walking at the usual pace, so that a queue on one short
// stretch doesn't set their pace for a long one.
const starting_credit = 15m

pub fn planned_time(stretch: Stretch, timing: Timing) -> Duration {
  claim result.micros() == stretch.meters * timing.minutes_per_km * 60_000

  60ms * (stretch.meters * timing.minutes_per_km)
}

// No time is believed or predicted outside these, so a wrong clock can't put off an alarm for long.
fn shortest(planned: Duration) -> Duration { planned / 4 }
fn longest(planned: Duration) -> Duration { planned * 3 }

// Returns the planned time of the quickest other way between a stretch's ends, if there is one.
fn detour_time(direct: Stretch, walk: Walk) -> Duration? {
  var quickest: [Duration?; max_checkpoints] = [none; max_checkpoints]
  quickest[direct.from] = 0s
  for stretch in walk.route.stretches {
    if stretch == direct { continue }
    so_far = quickest[stretch.from] else continue
    through = so_far + planned_time(stretch, walk.timing)
    quickest[stretch.to] = min(through, quickest[stretch.to] else through)
  }

  quickest[direct.to]
}

// Returns whether a time between sightings at a stretch's ends shows how long it took to walk. One
// that's too short comes from a wrong clock or a lift in a car. One that's more like a much longer
// loop's comes from taking that loop unseen, as everyone on it does while its checkpoint is
// offline.
fn is_believable(time: Duration, planned: Duration, detour: Duration?) -> Bool {
  if detour is some(loop_time)
      and loop_time >= planned * 3 / 2
      and time > (planned + loop_time) / 2 {
    return false
  }

  time >= shortest(planned)
}

data Crossing { stretch: Size, time: Duration }

// Returns the stretches on which a walker was seen at one end and then at the other.
fn crossings(walker: Walker, walk: Walk, detours: [Duration?]) -> List<Crossing> {
  trail = walker.trail()
  var found = List<Crossing>()
  for i in 1..trail.size {
    (from, to) = (trail[i - 1], trail[i])
    stretch = walk.route.find_stretch(from.checkpoint, to.checkpoint) else continue
    (time, planned) = (to.at - from.at, planned_time(walk.route.stretches[stretch], walk.timing))
    if is_believable(time, planned, detours[stretch]) {
      found.push(Crossing { stretch, time: min(time, longest(planned)) })
    }
  }

  found
}

// Returns the median of the times. The first to come out of a stretch are the quickest, so while
// more are still on it than have come out, it isn't taken to be quicker than planned.
fn usual_time(times: [Duration], still_on_it: Int, planned: Duration) -> Duration {
  if times.size < min_crossings { return planned }
  median = times.sorted()[times.size / 2]
  if still_on_it > times.size { max(median, planned) } else { median }
}

// `usual` and `detours` have a time for each of the route's stretches.
pub type Pace {
  pub readonly walk: Walk,
  pub readonly usual: List<Duration>,
  detours: List<Duration?>,
}
  claim @usual.size == @walk.route.stretches.size

pub fn Pace.new(take walk: Walk, walkers: [Walker]) -> Pace {
  claim result.walk == old walk

  Walk { route, timing } = walk
  detours = route.stretches.map(stretch => detour_time(stretch, walk))
  var times = List.filled(route.stretches.size, List<Duration>())
  var leaving = List.filled(route.names.size, 0)
  for walker in walkers {
    for crossing in crossings(walker, walk, detours) { times[crossing.stretch].push(crossing.time) }
    if walker.walking_from(route.finish()) is some(last) { leaving[last.checkpoint] += 1 }
  }

  usual = List.filled_by(route.stretches.size, at => {
    stretch = route.stretches[at]
    usual_time(times[at], leaving[stretch.from], planned_time(stretch, timing))
  })

  Pace { walk, usual, detours }
}

// Returns how long this walker is expected to take on each stretch. That's its usual time, scaled
// by how they've compared with the usual times on the ground that they've covered.
pub fn Pace.times_for(self, walker: Walker) -> List<Duration> {
  claim result.size == @walk.route.stretches.size
  claim every at, stretch in @walk.route.stretches {
    planned_time(stretch, @walk.timing) / 4 <= result[at] <= planned_time(stretch, @walk.timing) * 3
  }

  var own = starting_credit, others = starting_credit
  for crossing in crossings(walker, @walk, @detours) {
    own += crossing.time
    others += @usual[crossing.stretch]
  }

  List.filled_by(@usual.size, at => {
    planned = planned_time(@walk.route.stretches[at], @walk.timing)
    scaled = @usual[at].ms().mul_div(own.ms(), others.ms(), :half_even)
      else panic("no crossing is more than twelve times its usual time")

    Duration.from_ms(scaled).clamp(shortest(planned), longest(planned))
  })
}
