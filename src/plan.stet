// What the coordinator decides about a walk before it begins.
import ./route { Route, Stretch }

pub type MinutesPerKm = Int where 3 <= it <= 60
pub type Minutes = Int where 1 <= it <= 240

pub data Timing {
  minutes_per_km: MinutesPerKm = 15,  // The planned pace, until walkers have shown their own.
  grace_minutes: Minutes = 15,        // Added to the time that a walker has before they're overdue.
  offline_minutes: Minutes = 10,      // How long a phone may be silent.
}

// A walk is known by its name, which the code calls `walk`. This is what's stored under that name.
pub data Plan { route: Route, timing: Timing }

pub fn planned_time(stretch: Stretch, timing: Timing) -> Duration {
  claim result.micros() == stretch.meters * timing.minutes_per_km * 60_000

  60ms * (stretch.meters * timing.minutes_per_km)
}
