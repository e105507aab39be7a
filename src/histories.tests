// Made-up histories of reports, for the generated tests.
import ./loops { Loops }
import ./plan { Plan }
import ./samples { Spot, is_too_soon_by_model, minute }
import ./state { State, state_of }
import ./uploads { LoopScan, Scan, Upload, receive, save }
import ./walker { Sighting, Withdrawal }

// There are few of everything to choose from, so conflicts, ties and repeats are common.
pub type SmallBadge = Int where 1 <= it <= 6
pub type Tick = Int where 0 <= it < 6
pub type Pick = Int where 0 <= it < 3

// A switch is a sighting that picks one of the walk's loops, if it has any. A call is a withdrawal
// that the coordinator takes, so its spot isn't used.
pub type Kind = sighting | switch(Pick) | withdrawal | call

// Each test says how long a tick is.
pub data Drawn { badge: SmallBadge, kind: Kind, spot: Spot, ticks: Tick }

pub fn Drawn.is_sighting(self) -> Bool { @kind is :sighting | :switch(_) }

fn Drawn.at(self, tick: Duration) -> Moment { minute(0) + tick * @ticks }

fn Drawn.as_sighting(self, tick: Duration) -> Sighting {
  Sighting { checkpoint: @spot, at: @at(tick) }
}

// Returns the history with fewer different badges and times.
pub fn crowded(history: [Drawn], badges: SmallBadge, times: Int) -> List<Drawn> {
  history.map(drawn => {
    Drawn { ..drawn, badge: (drawn.badge - 1) % badges + 1, ticks: drawn.ticks % times }
  })
}

pub const walk = "made-up"

// Returns a state with just one walk, to which these reports have come in, one at a time.
pub fn state_after(plan: Plan, history: [Drawn], tick: Duration, known: Loops = Loops {}) -> State {
  var state = state_of(walk, plan)
  if known.listed != [] { state.loops.insert(walk, known) }
  for drawn in history {
    (badge, at) = (drawn.badge, drawn.at(tick))
    upload = match drawn.kind {
      :switch(pick) if known.listed != [] => {
        chosen = known.listed[pick % known.listed.size]
        Upload { sightings: [LoopScan { badge, at, loop: Text(chosen.name) }] }
      }
      :sighting | :switch(_) => Upload { sightings: [LoopScan { badge, at }] }
      :withdrawal => Upload { withdrawals: [Scan { badge, at }] }
      :call => {
        _ = save(edit state, walk, badge, :withdrew(Withdrawal { checkpoint: none, at }), at)
        continue
      }
    }

    _ = receive(edit state, walk, drawn.spot, "coordinator", upload, at)
  }

  state
}

// Returns the history without the finishes that the tests' model takes to be too soon.
pub fn believed_in(history: [Drawn], plan: Plan, tick: Duration) -> List<Drawn> {
  history.filter(drawn => {
    own = history
      .filter(other => other.badge == drawn.badge and other.is_sighting())
      .map(other => other.as_sighting(tick))
    not (drawn.is_sighting() and is_too_soon_by_model(drawn.as_sighting(tick), own, plan))
  })
}
