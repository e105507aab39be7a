import ./api/checkpoint_overdue { checkpoint_overdue_list }
import ./api/checkpoints { look_at }
import ./api/walk_overdue { OverdueWalker }
import ./api/walker_page { WalkerView, walker_view }
import ./histories { Drawn, Pick, Tick, believed_in, crowded, state_after, walk }
import ./plan { MinutesPerKm }
import ./route { Checkpoint }
import ./samples {
  Length, Spot, every_loop, finish, lake_course, measured_plan, minute, ridge, seen, too_soon_until,
}
import ./state { State, marshal_role }
import ./status { status_of }

test "a finish is timed from the earliest start, and by the shortest way" {
  // That's 5 km, so a quarter of its planned time is 18 minutes and 45 seconds.
  expect status_of(seen([(start, 0), (finish, each(-30_000_000, -1, 0, 18))]), lake_course) == :out
  expect status_of(seen([(start, 10), (start, 0), (finish, 19)]), lake_course) == :finished
  expect status_of(seen([(start, 0), (ridge, 18), (finish, 19)]), lake_course) == :finished
}

fn overdue_without_sightings(state: State, here: Checkpoint, now: Moment) -> List<OverdueWalker> {
  checkpoint_overdue_list(state, walk, here, marshal_role, now).overdue
    .map(listed => OverdueWalker { ..listed, last_sightings: [] })
}

test "on any route, a finish that's too soon is listed and changes nothing else, and others count" (
  pairs: List<(Spot, Spot)>,
  lengths: [Length; 15],
  minutes_per_km: MinutesPerKm,
  ends: [(Tick, Pick?); 3],
  others: List<Drawn>,
  ticks_gone: u8,
) {
  // One walker always has a sighting at the start, and two at the finish.
  history = crowded(others, badges: 3, times: 6) + List.filled_by(3, i => Drawn {
    badge: 1,
    kind: if ends[i].1 is some(pick) { :switch(pick) } else { :sighting },
    spot: if i == 0 { start } else { finish },
    ticks: ends[i].0,
  })

  var plan = measured_plan(pairs, lengths)
  plan.timing.minutes_per_km = minutes_per_km

  // A tick is a third of the least time that's believed, so many finishes are too soon, and many
  // only just aren't.
  (tick, known) = (too_soon_until(plan) / 3, every_loop(plan))
  believed = believed_in(history, plan, tick)
  (state, plain) =
    (state_after(plan, history, tick, known), state_after(plan, believed, tick, known))
  later = minute(0) + tick * Int(ticks_gone)

  for here in plan.route.checkpoints() {
    expect look_at(state, walk, here, later) == look_at(plain, walk, here, later)
    expect overdue_without_sightings(state, here, later)
      == overdue_without_sightings(plain, here, later)
  }

  for badge in Set.of(history.map(drawn => drawn.badge)) {
    view = walker_view(state, walk, badge, later)
    expect view
      == WalkerView { ..walker_view(plain, walk, badge, later), sightings: view.sightings }

    scans = history.filter(drawn => drawn.badge == badge and drawn.is_sighting())
    expect view.sightings.size == Set.of(scans.map(scan => (scan.spot, scan.ticks))).size
    expect (view.status is :finished) == scans.any(last => {
      last.spot == finish
        and believed.has(last)
        and scans.all(other => other.spot == finish or other.ticks < last.ticks)
    })
  }
}
