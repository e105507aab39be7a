import ./histories { Drawn, believed_in, crowded, state_after, walk }
import ./overdue { alarm }
import ./route { start }
import ./samples { Spot, all_paths, minute, plan_of }
import ./status { tally }

type History = List<Drawn> where it.size > 0

const now = minute(24 * 60)

// On some routes a tick is long enough to finish in, and on others two are too short.
const tick = 5m

test "on any route, a walker is only withdrawn by a call, or on a path from each unsettled sighting" (
  pairs: List<(Spot, Spot)>,
  reports: History,
) {
  (plan, history) = (plan_of(pairs), crowded(reports, badges: 1, times: 3))
  sightings = believed_in(history, plan, tick).filter(drawn => drawn.is_sighting())
  latest = sightings.filter(seen => sightings.all(other => other.ticks <= seen.ticks))
  unsettled = sightings.filter(seen => not sightings.any(other => {
    other.ticks > seen.ticks
      and other.spot != seen.spot
      and all_paths(plan.route, seen.spot, other.spot) != []
  }))

  has_finished = latest != [] and latest.all(last => last.spot == 5)
  has_withdrawn = history.any(drawn => match drawn.kind {
    :sighting | :switch(_) => false
    :withdrawal => latest.all(last => last.ticks <= drawn.ticks)
      and unsettled.all(origin => all_paths(plan.route, origin.spot, drawn.spot) != [])
    :call => latest.all(last => last.ticks <= drawn.ticks)
  })

  is_out = not has_finished and not has_withdrawn
  var state = state_after(plan, history, tick)
  state.close(walk, start, now)
  picture = state.picture(walk, now)
  expect (alarm(picture.walkers[0], picture, picture.pace()) is not none) == is_out
  expect picture.standing(5) == if is_out { :open } else { :may_close }

  counts = tally(picture.walkers, picture.course)
  expect counts.starters == 1
    and (counts.still_out == 1) == is_out
    and (counts.finished == 1) == has_finished
}
