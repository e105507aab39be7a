import ../samples { Spot, all_paths, minute, walk_of }
import ../state { coordinator_role, marshal_role, state_of }
import ../walker { Entry, Withdrawal }

// There are few badges and times to choose from, so conflicts and ties are common. By now,
// everyone who was last seen at minute 0 is overdue, and most who were seen at 60 aren't.
type Few = Int where 0 <= it < 3
data Heard { badge: Few, spot: Spot, half_hours: Few, is_withdrawal: Bool }

const now = minute(90)

fn state_after(pairs: [(Spot, Spot)], history: [Heard]) -> State {
  var state = state_of(walk_of(pairs))
  for heard in history {
    key = ("hills", heard.badge + 1)
    at = minute(30 * heard.half_hours)
    var walker = state.walkers.get(key)
      else Walker { entry: Entry { name: "Walker {key.1}", phone: "555 010{key.1}" } }
    _ = walker.record(
      if heard.is_withdrawal {
        :withdrew(Withdrawal { checkpoint: heard.spot, at })
      } else {
        :seen(Sighting { checkpoint: heard.spot, at })
      }
    )

    state.walkers.put(key, walker)
  }

  state
}

test "on any route, a checkpoint's list is the part of the walk's that's near it" (
  pairs: List<(Spot, Spot)>,
  history: List<Heard>,
) {
  (state, route) = (state_after(pairs, history), walk_of(pairs).route)
  everyone = overdue_list(state, "hills", now).overdue
  expect everyone.map(listed => (listed.overdue_since, listed.badge)).is_sorted()
  expect everyone.all(listed => listed.name == "Walker {listed.badge}")
  expect nearby_list(state, "hills", route.finish(), marshal_role, now).total == everyone.size

  for here in route.checkpoints() {
    near = everyone.filter(listed => {
      scans = history.filter(heard => heard.badge + 1 == listed.badge and not heard.is_withdrawal)
      is_awaited = scans.any(
        scan => is_beyond(route, scan.spot, here) and not scans.any(other => {
          other.half_hours > scan.half_hours and is_beyond(route, scan.spot, other.spot)
        })
      )

      is_awaited or listed.last_sightings[0].checkpoint == route.names[here]
    })

    unnamed = near.map(listed => OverdueWalker { ..listed, name: none, phone: none })
    for (role, overdue) in [(coordinator_role, near), (marshal_role, unnamed)] {
      expect nearby_list(state, "hills", here, role, now)
        == NearbyList { overdue, total: near.size }
    }
  }
}

fn is_beyond(route: Route, from: Int, to: Int) -> Bool {
  from != to and all_paths(route, from, to) != []
}

test "of two branches that saw a walker at once, the one that's listed first saw them last" {
  spots: List<Spot> = each([1, 2], [2, 1])
  history = spots.map(spot => Heard { badge: 0, spot, half_hours: 0, is_withdrawal: false })
  state = state_after([(2, 3)], history)
  totals =
    [0, 1, 2, 3, 4, 5].map(here => nearby_list(state, "hills", here, marshal_role, now).total)
  expect totals == [0, 1, 0, 1, 0, 1]
}
