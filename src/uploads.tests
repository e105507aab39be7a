import ./overdue { alarm }
import ./route { start }
import ./samples { Spot, all_paths, minute, too_soon_until, plan_of }
import ./state { state_of }
import ./status { tally }

// There are few times to choose from, so ties are common.
type Tick = Int where 0 <= it < 3
type Heard = seen(Spot, Tick) | withdrew(Spot, Tick) | called(Tick)
type History = List<Heard> where it.size > 0

const now = minute(24 * 60)

// On some routes a tick is long enough to finish in, and on others two are too short.
fn time_of(tick: Int) -> Moment { minute(5 * tick) }

fn sighting_at(n: Int) -> LoopScans { [LoopScan { badge: 7, at: time_of(n) }] }
fn scan_at(n: Int) -> Scans { [Scan { badge: 7, at: time_of(n) }] }

test "on any route, a walker is only withdrawn by a call, or on a path from each unsettled sighting" (
  pairs: List<(Spot, Spot)>,
  history: History,
) {
  plan = plan_of(pairs)
  var state = state_of(plan), sightings = List<(Int, Int)>()
  for heard in history {
    match heard {
      :seen(spot, n) => {
        _ = save_upload(edit state, "lakes", spot, Upload { sightings: sighting_at(n) }, now)
        sightings.push((spot, n))
      }
      :withdrew(spot, n) => {
        _ = save_upload(edit state, "lakes", spot, Upload { withdrawals: scan_at(n) }, now)
      }
      :called(n) => {
        _ = save(
          edit state,
          "lakes",
          7,
          :withdrew(Withdrawal { checkpoint: none, at: time_of(n) }),
          now,
        )
      }
    }
  }

  if sightings.filter(((spot, _)) => spot == start).map(((_, n)) => n).min() is some(first) {
    sightings.retain(
      ((spot, n)) => spot != 5 or time_of(n) >= time_of(first) + too_soon_until(plan)
    )
  }

  latest = sightings.filter(((_, n)) => sightings.all(other => other.1 <= n))
  unsettled = sightings.filter(((spot, n)) => not sightings.any(other => {
    other.1 > n and other.0 != spot and all_paths(plan.route, spot, other.0) != []
  }))

  has_finished = latest != [] and latest.all(((spot, _)) => spot == 5)
  has_withdrawn = history.any(heard => match heard {
    :seen(_, _) => false
    :withdrew(spot, n) => latest.all(last => last.1 <= n)
      and unsettled.all(origin => all_paths(plan.route, origin.0, spot) != [])
    :called(n) => latest.all(last => last.1 <= n)
  })

  is_out = not has_finished and not has_withdrawn
  state.close("lakes", start, now)
  picture = state.picture("lakes", now)
  expect (alarm(picture.walkers[0], picture, picture.pace()) is not none) == is_out
  expect picture.standing(5) == if is_out { :open } else { :may_close }

  counts = tally(picture.walkers, picture.course)
  expect counts.starters == 1
    and (counts.still_out == 1) == is_out
    and (counts.finished == 1) == has_finished
}
