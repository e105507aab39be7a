import ../samples {
  Length, Spot, all_paths, every_loop, measured_plan, minute, too_soon_until, plan_of,
}
import ../state { coordinator_role, marshal_role, state_of }
import ../plan { MinutesPerKm, Plan }
import ../uploads { save }
import ../walker { Entry, Sighting, Withdrawal }
import ./checkpoints { look_at }
import ./walker_page { WalkerView, walker_view }

// There are few badges and times to choose from, so conflicts and ties are common. By now,
// everyone who was last seen at minute 0 is overdue, and most who were seen at 60 aren't.
type Few = Int where 0 <= it < 3
data Heard { badge: Few, spot: Spot, half_hours: Few, is_withdrawal: Bool }

const now = minute(90)

fn state_after(pairs: [(Spot, Spot)], history: [Heard]) -> State {
  var state = state_of(plan_of(pairs))
  for heard in history {
    key = ("lakes", heard.badge + 1)
    at = minute(30 * heard.half_hours)
    var walker = state.walkers.get(key)
      else Walker { entry: Entry { name: "Walker {key.1}", phone: "555 010{key.1}" } }
    _ = walker.record(
      if heard.is_withdrawal {
        :withdrew(Withdrawal { checkpoint: heard.spot, at })
      } else {
        :seen(Sighting { checkpoint: heard.spot, at })
      }
    )

    state.walkers.put(key, walker)
  }

  state
}

test "on any route, a checkpoint's list is the part of the walk's that concerns it" (
  pairs: List<(Spot, Spot)>,
  history: List<Heard>,
) {
  (state, route) = (state_after(pairs, history), plan_of(pairs).route)
  everyone = overdue_list(state, "lakes", now).overdue
  expect everyone.map(listed => (listed.overdue_since, listed.badge)).is_sorted()
  expect everyone.all(listed => listed.name == "Walker {listed.badge}")
  expect checkpoint_overdue_list(state, "lakes", route.finish(), marshal_role, now).total
    == everyone.size

  for here in route.checkpoints() {
    concerning = everyone.filter(listed => {
      own = history.filter(heard => heard.badge + 1 == listed.badge and not heard.is_withdrawal)

      // On these routes, a finish half an hour after the start is never too soon.
      set_out = own.filter(scan => scan.spot == 0).map(scan => Int(scan.half_hours)).min() else -1
      scans = own.filter(scan => scan.spot != 5 or scan.half_hours > set_out)
      is_awaited = scans.any(
        scan => is_beyond(route, scan.spot, here) and not scans.any(other => {
          other.half_hours > scan.half_hours and is_beyond(route, scan.spot, other.spot)
        })
      )

      is_awaited or listed.last_sightings[0].checkpoint == route.names[here]
    })

    unnamed = concerning.map(listed => OverdueWalker { ..listed, name: none, phone: none })
    for (role, overdue) in [(coordinator_role, concerning), (marshal_role, unnamed)] {
      expect checkpoint_overdue_list(state, "lakes", here, role, now)
        == CheckpointOverdueList { overdue, total: concerning.size }
    }
  }
}

fn is_beyond(route: Route, from: Int, to: Int) -> Bool {
  from != to and all_paths(route, from, to) != []
}

test "of two branches that saw a walker at once, the one that's listed first saw them last" {
  spots: List<Spot> = each([1, 2], [2, 1])
  history = spots.map(spot => Heard { badge: 0, spot, half_hours: 0, is_withdrawal: false })
  state = state_after([(2, 3)], history)
  totals = [0, 1, 2, 3, 4, 5].map(
    here => checkpoint_overdue_list(state, "lakes", here, marshal_role, now).total
  )
  expect totals == [0, 1, 0, 1, 0, 1]
}

// Its time is counted in thirds of the least time that's believed, so many finishes are too soon,
// and many only just aren't.
data Timed { badge: Few, spot: Spot, thirds: Spot, is_withdrawal: Bool, loop: Few? }

fn Timed.is_seen_at(self, spot: Spot) -> Bool { @spot == spot and not @is_withdrawal }

fn Timed.is_too_soon(self, history: [Timed]) -> Bool {
  starts = history.filter(other => other.badge == @badge and other.is_seen_at(0))
  @is_seen_at(5) and starts.map(other => other.thirds).min() is some(first) and @thirds < first + 3
}

fn state_with(plan: Plan, history: [Timed], third: Duration) -> State {
  var state = state_of(plan)
  loops = every_loop(plan)
  state.loops.insert("lakes", loops)
  for timed in history {
    (checkpoint, at) = (timed.spot, minute(0) + third * timed.thirds)
    _ = save(
      edit state,
      "lakes",
      timed.badge + 1,
      if timed.is_withdrawal {
        :withdrew(Withdrawal { checkpoint, at })
      } else {
        :seen(Sighting { checkpoint, at })
      },
      at,
      timed.loop.map(pick => pick % loops.listed.size),
    )
  }

  state
}

fn without_sightings(list: CheckpointOverdueList) -> List<OverdueWalker> {
  list.overdue.map(listed => OverdueWalker { ..listed, last_sightings: [] })
}

test "on any route, a finish that's too soon is listed and changes nothing else, and others count" (
  pairs: List<(Spot, Spot)>,
  lengths: [Length; 15],
  minutes_per_km: MinutesPerKm,
  ends: [Timed; 3],
  others: List<Timed>,
  thirds_gone: u8,
) {
  // One walker always has a sighting at the start, and two at the finish.
  history = others + List.filled_by(3, i => {
    Timed { ..ends[i], badge: 0, spot: if i == 0 { 0 } else { 5 }, is_withdrawal: false }
  })

  var plan = measured_plan(pairs, lengths)
  plan.timing.minutes_per_km = minutes_per_km
  third = too_soon_until(plan) / 3
  believed = history.filter(timed => not timed.is_too_soon(history))
  (state, plain) = (state_with(plan, history, third), state_with(plan, believed, third))
  later = minute(0) + third * Int(thirds_gone)

  for here in plan.route.checkpoints() {
    expect look_at(state, "lakes", here, later) == look_at(plain, "lakes", here, later)
    expect without_sightings(checkpoint_overdue_list(state, "lakes", here, marshal_role, later))
      == without_sightings(checkpoint_overdue_list(plain, "lakes", here, marshal_role, later))
  }

  for badge in Set.of(history.map(timed => timed.badge)) {
    view = walker_view(state, "lakes", badge + 1, later)
    expect view
      == WalkerView { ..walker_view(plain, "lakes", badge + 1, later), sightings: view.sightings }

    scans = history.filter(timed => timed.badge == badge and not timed.is_withdrawal)
    expect view.sightings.size == Set.of(scans.map(scan => (scan.spot, scan.thirds))).size
    expect (view.status is :finished) == scans.any(last => {
      last.spot == 5
        and not last.is_too_soon(history)
        and scans.all(other => other.spot == 5 or other.thirds < last.thirds)
    })
  }
}
