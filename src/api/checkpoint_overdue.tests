import ../histories { Drawn, believed_in, crowded, state_after, walk }
import ../samples { Spot, all_paths, minute, plan_of }
import ../state { coordinator_role, marshal_role }
import ../walker { Entry }

// By now, everyone who was last seen at minute 0 is overdue, and most who were seen at 60 aren't.
const now = minute(90)
const tick = 30m

test "on any route, a checkpoint's list is the part of the walk's that concerns it" (
  pairs: List<(Spot, Spot)>,
  reports: List<Drawn>,
) {
  (plan, history) = (plan_of(pairs), crowded(reports, badges: 3, times: 3))
  route = plan.route
  var state = state_after(plan, history, tick)
  for badge in 1..=3 {
    entry = Entry { name: "Walker {badge}", phone: "555 010{badge}" }
    _ = state.walkers.update((walk, badge), walker => walker.enter(entry))
  }

  everyone = overdue_list(state, walk, now).overdue
  expect everyone.map(listed => (listed.overdue_since, listed.badge)).is_sorted()
  expect everyone.all(listed => listed.name == "Walker {listed.badge}")
  expect checkpoint_overdue_list(state, walk, route.finish(), marshal_role, now).total
    == everyone.size

  believed = believed_in(history, plan, tick)
  for here in route.checkpoints() {
    concerning = everyone.filter(listed => {
      scans = believed.filter(drawn => drawn.badge == listed.badge and drawn.is_sighting())
      is_awaited = scans.any(
        scan => is_beyond(route, scan.spot, here) and not scans.any(other => {
          other.ticks > scan.ticks and is_beyond(route, scan.spot, other.spot)
        })
      )

      is_awaited or listed.last_sightings[0].checkpoint == route.names[here]
    })

    unnamed = concerning.map(listed => OverdueWalker { ..listed, name: none, phone: none })
    for (role, overdue) in [(coordinator_role, concerning), (marshal_role, unnamed)] {
      expect checkpoint_overdue_list(state, walk, here, role, now)
        == CheckpointOverdueList { overdue, total: concerning.size }
    }
  }
}

fn is_beyond(route: Route, from: Int, to: Int) -> Bool {
  from != to and all_paths(route, from, to) != []
}

test "of two branches that saw a walker at once, the one that's listed first saw them last" {
  spots: List<Spot> = each([1, 2], [2, 1])
  history = spots.map(spot => Drawn { badge: 1, kind: :sighting, spot, ticks: 0 })
  state = state_after(plan_of([(2, 3)]), history, tick)
  totals = [0, 1, 2, 3, 4, 5].map(
    here => checkpoint_overdue_list(state, walk, here, marshal_role, now).total
  )
  expect totals == [0, 1, 0, 1, 0, 1]
}
