// How long each stretch takes: as planned, for the walkers in general, and for one of them.
import ./course { Course }
import ./plan { Plan, planned_time }
import ./route { Route, Stretch }
import ./status { walking_from }
import ./too_soon { believed_sightings }
import ./walker { Walker, in_time_order }

// A stretch's usual time isn't taken from fewer walkers than this.
const min_crossings = 3

// Each walker is credited with this much walking at the usual pace, so that a queue on one short
// stretch doesn't set their pace for a long one.
const starting_credit = 15m

// No time is learned or predicted outside these, so a wrong clock can't put off an alarm for long.
fn shortest(planned: Duration) -> Duration { planned / 4 }
fn longest(planned: Duration) -> Duration { planned * 3 }

// Returns the lengths of the ways between a stretch's ends. There can be millions of ways, so this
// keeps just the shortest of those that are the same whole percentage of the stretch's own length,
// and the shortest of those that are at least half as long again.
fn way_lengths(direct: Stretch, route: Route) -> List<Int> {
  var reached = List.filled(route.names.size, Map<Int, Int>())  // by checkpoint and percentage
  reached[direct.from][0] = 0
  for stretch in route.stretches {
    if stretch.to > direct.to { continue }
    for so_far in reached[stretch.from].values() {
      meters = so_far + stretch.meters
      edit kept = reached[stretch.to].get_or_insert(min(100 * meters / direct.meters, 150), meters)
      kept = min(kept, meters)
    }
  }

  reached[direct.to].values()
}

// The times between sightings at a stretch's ends that show how long it took to walk.
data UsableTimes { least: Duration, most: Duration? = none }

fn UsableTimes.has(self, time: Duration) -> Bool { @least <= time <= (@most else time) }

// A time that's too short comes from a wrong clock or a lift in a car. One that's more like a much
// longer or shorter way's comes from taking that way unseen, as everyone on it does while its
// checkpoint is offline.
fn usable_times(direct: Stretch, plan: Plan) -> UsableTimes {
  planned = planned_time(direct, plan.timing)
  var times = UsableTimes { least: shortest(planned) }
  for meters in way_lengths(direct, plan.route) {
    halfway = (planned + planned / direct.meters * meters) / 2
    if 2 * meters >= 3 * direct.meters { times.most = min(times.most else halfway, halfway) }
    if 2 * direct.meters >= 3 * meters { times.least = max(times.least, halfway) }
  }

  times
}

// They were seen at the stretch's start, and no sooner at its end.
spec fn was_at_both_ends(walker: Walker, stretch: Stretch) -> Bool {
  any from in walker.sightings, to in walker.sightings {
    from.checkpoint == stretch.from and to.checkpoint == stretch.to and from.at <= to.at
  }
}

data Crossing { stretch: Size, time: Duration }

// Returns the stretches on which a walker was seen at one end and then at the other.
fn crossings(walker: Walker, course: Course, usable: [UsableTimes]) -> List<Crossing> {
  claim every crossing in result {
    course.plan.route.stretches.get(crossing.stretch) is some(stretch)
      and was_at_both_ends(walker, stretch)
  }

  trail = in_time_order(believed_sightings(walker, course))
  var found = List<Crossing>()
  for i in 1..trail.size {
    (from, to) = (trail[i - 1], trail[i])
    stretch = course.plan.route.find_stretch(from.checkpoint, to.checkpoint) else continue
    (time, planned) =
      (to.at - from.at, planned_time(course.plan.route.stretches[stretch], course.plan.timing))
    if usable[stretch].has(time) {
      found.push(Crossing { stretch, time: min(time, longest(planned)) })
    }
  }

  found
}

// Returns the first time on each stretch, since a walker counts only once towards its usual time.
fn first_times(crossed: [Crossing], route: Route) -> List<Duration?> {
  claim result.size == route.stretches.size
  claim every at, first in result {
    first is none or crossed.any(crossing => crossing.stretch == at)
  }

  var firsts = List<Duration?>.filled(route.stretches.size, none)
  for crossing in crossed {
    if firsts[crossing.stretch] is none { firsts[crossing.stretch] = crossing.time }
  }

  firsts
}

// Returns the median of the times. The first to come out of a stretch are the quickest, so while
// more are still on it than have come out, it isn't taken to be quicker than planned.
fn usual_time(times: [Duration], still_on_it: Int, planned: Duration) -> Duration {
  if times.size < min_crossings { return planned }
  median = times.sorted()[times.size / 2]
  if still_on_it > times.size { max(median, planned) } else { median }
}

// What the walkers have shown of one course. Each list has an item for each of its stretches.
pub type Pace { pub readonly usual: List<Duration>, usable: List<UsableTimes> }

pub fn Pace.new(course: Course, walkers: [Walker]) -> Pace {
  claim result.usual.size == course.plan.route.stretches.size

  // The harm to rule out: one or two people, whatever they do, move everyone else's alarms.
  claim every at, stretch in course.plan.route.stretches {
    if walkers.count(walker => was_at_both_ends(walker, stretch)) < 3 {
      result.usual[at] == planned_time(stretch, course.plan.timing)
    }
  }

  Plan { route, timing } = course.plan
  usable = route.stretches.map(stretch => usable_times(stretch, course.plan))
  var times = List.filled(route.stretches.size, List<Duration>())
  var leaving = List.filled(route.names.size, 0)
  for done, walker in walkers {
    invariant every at, stretch in route.stretches {
      times[at].size <= walkers[..done].count(each => was_at_both_ends(each, stretch))
    }

    firsts = first_times(crossings(walker, course, usable), route)
    spec before = times
    for at, first in firsts {
      invariant times.size == before.size and every i, each in times {
        each.size == before[i].size + if i < at and firsts[i] is not none { 1 } else { 0 }
      }

      if first is some(time) { times[at].push(time) }
    }

    if walking_from(walker, course) is some(last) { leaving[last.checkpoint] += 1 }
  }

  usual = List.filled_by(route.stretches.size, at => {
    stretch = route.stretches[at]
    usual_time(times[at], leaving[stretch.from], planned_time(stretch, timing))
  })

  Pace { usual, usable }
}

// Returns how long this walker is expected to take on each stretch. That's its usual time, scaled
// by how they've compared with the usual times on the ground that they've covered.
pub fn Pace.times_for(self, walker: Walker, course: Course) -> List<Duration> {
  claim result.size == course.plan.route.stretches.size
  claim every at, stretch in course.plan.route.stretches {
    planned_time(stretch, course.plan.timing) / 4
      <= result[at]
      <= planned_time(stretch, course.plan.timing) * 3
  }

  var own = starting_credit, others = starting_credit
  for crossing in crossings(walker, course, @usable) {
    own += crossing.time
    others += @usual[crossing.stretch]
  }

  List.filled_by(course.plan.route.stretches.size, at => {
    planned = planned_time(course.plan.route.stretches[at], course.plan.timing)
    scaled = @usual[at].ms().mul_div(own.ms(), others.ms(), :half_even)
      else panic("no crossing is more than twelve times its usual time")

    Duration.from_ms(scaled).clamp(shortest(planned), longest(planned))
  })
}
