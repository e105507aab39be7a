// Which stretches walkers may be on, and when they should arrive. These are estimates, so nothing
// here has a say in whether a checkpoint may close.
import ./choice { followed_loop }
import ./loops { Loop }
import ./pace { Pace }
import ./picture { Picture }
import ./route { Checkpoint, Route, max_checkpoints }
import ./status { status_of, walking_from }
import ./walker { Sighting, Walker }
import ./whereabouts { unsettled }

// When a walker is expected by the quickest way, and by the slowest.
pub data Window { earliest: Moment, latest: Moment }

pub type Arrivals = [Window?; max_checkpoints]

fn widen(edit window: Window?, other: Window) {
  was = window else other
  window = Window {
    earliest: min(was.earliest, other.earliest),
    latest: max(was.latest, other.latest),
  }
}

// A stretch of a walker's loop, and when they're expected at its end.
data Leg { stretch: Size, to: Checkpoint, due: Moment }

// Returns the rest of the loop, in walking order. `times` has the walker's time for each stretch.
fn legs_after(last: Sighting, followed: Loop, route: Route, times: [Duration]) -> List<Leg> {
  var legs = List<Leg>(), due = last.at
  for at, stretch in route.stretches {
    if stretch.from >= last.checkpoint and followed.next_after(stretch.from) == stretch.to {
      due += times[at]
      legs.push(Leg { stretch: at, to: stretch.to, due })
    }
  }

  legs
}

// A walker who was due at an offline checkpoint has probably passed it unreported.
fn likely_among(legs: [Leg], picture: Picture) -> Size? {
  unfinished = legs.first_where(leg => picture.now <= leg.due or not picture.offline.has(leg.to))
  (unfinished else legs.last())?.stretch
}

// Returns none unless the walker is still out, and follows a loop. It's the same as their
// forecast's `likely`, for less work.
pub fn likely_stretch(walker: Walker, picture: Picture, pace: Pace) -> Size? {
  followed = try followed_loop(walker, picture.loops, picture.course)
  last = try walking_from(walker, picture.course)
  likely_among(
    legs_after(last, followed, picture.route(), pace.times_for(walker, picture.course)),
    picture,
  )
}

// `stretches` has the positions of those that the walker may be on, whatever loop they chose.
// `likely` is the one that their loop puts them on, if they follow one.
pub data Forecast { last: Sighting, stretches: List<Size>, arrivals: Arrivals, likely: Size? }

// Returns none unless the walker is still out.
pub fn forecast(walker: Walker, picture: Picture, pace: Pace) -> Forecast? {
  claim (result is not none) == (status_of(walker, picture.course) is :out)

  route = picture.route()
  last = try walking_from(walker, picture.course)
  times = pace.times_for(walker, picture.course)

  // Stretches are in the order of their starts, so the ways in come before the ways on.
  var arrivals: Arrivals = [none; max_checkpoints]
  for at, stretch in route.stretches {
    leaves = if stretch.from == last.checkpoint {
      Window { earliest: last.at, latest: last.at }
    } else {
      arrivals[stretch.from] else continue
    }

    through = Window { earliest: leaves.earliest + times[at], latest: leaves.latest + times[at] }
    widen(edit arrivals[stretch.to], through)
  }

  // A scan can be missed or late, so they may be past a checkpoint once three quarters of the time
  // to it has gone. A sighting that conflicts with their last puts them anywhere beyond it.
  origins = unsettled(walker, picture.course).map(sighting => sighting.checkpoint)
  conflicting = Set.of(origins).filter(checkpoint => checkpoint != last.checkpoint)
  var stretches = List<Size>()
  for at, stretch in route.stretches {
    could_be_past = arrivals[stretch.from] is some(window)
      and picture.now - last.at >= (window.earliest - last.at) * 3 / 4

    if stretch.from == last.checkpoint
        or could_be_past
        or conflicting.any(
          origin => origin == stretch.from or picture.course.leads(origin, stretch.from)
        ) {
      stretches.push(at)
    }
  }

  followed = followed_loop(walker, picture.loops, picture.course)
    else return Forecast { last, stretches, arrivals, likely: none }

  legs = legs_after(last, followed, route, times)
  var on_loop: Arrivals = [none; max_checkpoints]
  for leg in legs {
    on_loop[leg.to] = Window { earliest: leg.due, latest: leg.due }
  }

  Forecast { last, stretches, arrivals: on_loop, likely: likely_among(legs, picture) }
}

// `at_least` counts the walkers for whom a stretch is the only possible one, and `at_most` counts
// all who may be on it. `likely` counts those whose loop puts them there.
pub data Headcount { at_least: Int = 0, at_most: Int = 0, likely: Int = 0 }

// All of the walkers' forecasts together, with a headcount for each stretch. `unplaced` counts
// those who are still out, but have no likely stretch.
pub data Outlook { headcounts: List<Headcount>, unplaced: Int, arrivals: Arrivals }

pub fn outlook(picture: Picture, pace: Pace) -> Outlook {
  claim result.headcounts.size == picture.route().stretches.size
  claim result.headcounts.sum(count => count.likely) + result.unplaced
    == picture.walkers.count(walker => status_of(walker, picture.course) is :out)

  var headcounts = List.filled(picture.route().stretches.size, Headcount {}), unplaced = 0
  var arrivals: Arrivals = [none; max_checkpoints]
  for walker in picture.walkers {
    one = forecast(walker, picture, pace) else continue
    for at in one.stretches { headcounts[at].at_most += 1 }
    if one.stretches is [only] { headcounts[only].at_least += 1 }
    if one.likely is some(at) { headcounts[at].likely += 1 } else { unplaced += 1 }
    for checkpoint, arrival in one.arrivals {
      if arrival is some(window) { widen(edit arrivals[checkpoint], window) }
    }
  }

  Outlook { headcounts, unplaced, arrivals }
}
