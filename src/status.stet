// Whether a walker is out, finished or withdrawn. A status is never stored. It's worked out from
// the times in their reports, so those may arrive in any order.
import ./course { Course, is_at_or_beyond }
import ./plan { Plan }
import ./too_soon { believed_sightings, is_last_believed, is_too_soon, last_believed }
import ./walker { Sighting, Walker, Withdrawal }

// A badge is `struck_off` if nobody registered it, and every report about it has been struck.
pub type Status = not_started | no_show | struck_off | out | finished | withdrawn

// They were seen at the finish, not too soon, and later than anywhere else.
pub spec fn has_finished(walker: Walker, plan: Plan) -> Bool {
  any last in walker.sightings {
    last.checkpoint == plan.route.finish() and is_last_believed(walker, last, plan)
  }
}

// They withdrew, and haven't been seen since. If that was at a checkpoint, they could have walked
// there from each of their sightings. One that's settled asks nothing more than the one that
// settled it: see `withdrawal_on_the_way_counts`.
pub spec fn has_withdrawn(walker: Walker, plan: Plan) -> Bool {
  any withdrawal in walker.withdrawals {
    every sighting in walker.sightings {
      if not is_too_soon(walker, sighting, plan) {
        sighting.at <= withdrawal.at
          and if withdrawal.checkpoint is some(there) {
            is_at_or_beyond(plan.route.stretches, sighting.checkpoint, there)
          }
      }
    }
  }
}

// A withdrawal that's made off the way from a sighting is likely to be of someone else's badge,
// mistyped. One with no checkpoint could have been made anywhere, so only its time matters.
fn can_follow(withdrawal: Withdrawal, sighting: Sighting, course: Course) -> Bool {
  if withdrawal.at < sighting.at { return false }
  match withdrawal.checkpoint {
    some(there) => course.is_or_leads_to(sighting.checkpoint, there)
    none => true
  }
}

pub fn status_of(walker: Walker, course: Course) -> Status {
  claim (result is :out | :finished | :withdrawn) == walker.has_started()
  claim (result is :finished) == has_finished(walker, course.plan)
  claim (result is :withdrawn)
    == (has_withdrawn(walker, course.plan) and not has_finished(walker, course.plan))
  claim (result is :not_started)
    == (not walker.has_started() and walker.entry is not none and not walker.is_no_show)

  if not walker.has_started() {
    return if walker.entry is none {
      :struck_off
    } else if walker.is_no_show {
      :no_show
    } else {
      :not_started
    }
  }

  last = last_believed(walker, course) else return :withdrawn
  if last.checkpoint == course.plan.route.finish() { return :finished }
  if walker.withdrawals.is_empty() { return :out }

  // The last sighting rules out most that don't count, so it's tried first.
  believed = believed_sightings(walker, course)
  has_left = walker.withdrawals.any(withdrawal => {
    can_follow(withdrawal, last, course)
      and believed.all(sighting => can_follow(withdrawal, sighting, course))
  })

  if has_left { :withdrawn } else { :out }
}

// Returns their last sighting if they're still out, and otherwise none.
pub fn walking_from(walker: Walker, course: Course) -> Sighting? {
  claim (result is not none) == (status_of(walker, course) is :out)

  if status_of(walker, course) is :out { last_believed(walker, course) } else { none }
}

pub data Tally {
  starters: Int,
  finished: Int,
  withdrawn: Int,
  still_out: Int,
  not_started: Int,
  no_shows: Int,
}

pub fn tally(walkers: [Walker], course: Course) -> Tally {
  claim result.starters == result.finished + result.withdrawn + result.still_out
  claim result.finished == walkers.count(walker => has_finished(walker, course.plan))
  claim result.still_out == walkers.count(walker => {
    walker.has_started()
      and not has_finished(walker, course.plan)
      and not has_withdrawn(walker, course.plan)
  })

  claim result.starters
    == walkers.count(walker => walker.sightings != [] or walker.withdrawals != [])

  Tally {
    starters: walkers.count(walker => walker.has_started()),
    finished: walkers.count(walker => status_of(walker, course) is :finished),
    withdrawn: walkers.count(walker => status_of(walker, course) is :withdrawn),
    still_out: walkers.count(walker => status_of(walker, course) is :out),
    not_started: walkers.count(walker => status_of(walker, course) is :not_started),
    no_shows: walkers.count(walker => status_of(walker, course) is :no_show),
  }
}
