// Which stretches walkers may be on, and when they should arrive. These are estimates, so nothing
// here has a say in whether a checkpoint may close.
import ./pace { Pace }
import ./picture { Picture }
import ./route { max_checkpoints }
import ./walker { Sighting, Walker }
import ./whereabouts { unsettled }

// When a walker is expected by the quickest way, and by the slowest.
pub data Window { earliest: Moment, latest: Moment }

pub type Arrivals = [Window?; max_checkpoints]

fn widen(edit window: Window?, other: Window) {
  was = window else other
  window = Window {
    earliest: min(was.earliest, other.earliest),
    latest: max(was.latest, other.latest),
  }
}

// `stretches` has the positions of those that the walker may be on.
pub data Forecast { last: Sighting, stretches: List<Size>, arrivals: Arrivals }

// Returns none unless the walker is still out.
pub fn forecast(walker: Walker, picture: Picture, pace: Pace) -> Forecast? {
  route = pace.walk.route
  last = try walker.walking_from(picture.ways)
  times = pace.times_for(walker)

  // Stretches are in the order of their starts, so the ways in come before the ways on.
  var arrivals: Arrivals = [none; max_checkpoints]
  for at, stretch in route.stretches {
    leaves = if stretch.from == last.checkpoint {
      Window { earliest: last.at, latest: last.at }
    } else {
      arrivals[stretch.from] else continue
    }

    through = Window { earliest: leaves.earliest + times[at], latest: leaves.latest + times[at] }
    widen(edit arrivals[stretch.to], through)
  }

  // A scan can be missed or late, so they may be past a checkpoint once three quarters of the time
  // to it has gone. A sighting that conflicts with their last puts them anywhere beyond it.
  origins = unsettled(walker, picture.ways).map(sighting => sighting.checkpoint)
  conflicting = Set.of(origins).filter(checkpoint => checkpoint != last.checkpoint)
  var stretches = List<Size>()
  for at, stretch in route.stretches {
    could_be_past = arrivals[stretch.from] is some(window)
      and picture.now - last.at >= (window.earliest - last.at) * 3 / 4

    if stretch.from == last.checkpoint
        or could_be_past
        or conflicting.any(
          origin => origin == stretch.from or picture.ways.leads(origin, stretch.from)
        ) {
      stretches.push(at)
    }
  }

  Forecast { last, stretches, arrivals }
}

// `at_least` counts the walkers for whom a stretch is the only possible one, and `at_most` counts
// all who may be on it.
pub data Headcount { at_least: Int = 0, at_most: Int = 0 }

// All of the walkers' forecasts together, with a headcount for each stretch.
pub data Outlook { headcounts: List<Headcount>, arrivals: Arrivals }

pub fn outlook(picture: Picture, pace: Pace) -> Outlook {
  var headcounts = List.filled(pace.usual.size, Headcount {})
  var arrivals: Arrivals = [none; max_checkpoints]
  for walker in picture.walkers {
    one = forecast(walker, picture, pace) else continue
    for at in one.stretches { headcounts[at].at_most += 1 }
    if one.stretches is [only] { headcounts[only].at_least += 1 }
    for checkpoint, arrival in one.arrivals {
      if arrival is some(window) { widen(edit arrivals[checkpoint], window) }
    }
  }

  Outlook { headcounts, arrivals }
}
