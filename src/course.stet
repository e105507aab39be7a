// A walk's course: which checkpoints can be reached from which, and how soon the finish can be.
part proofs/ways

import ./plan { Plan, planned_time }
import ./route { Checkpoint, Route, Stretch, has_no_dead_end, max_checkpoints, start }

// One or more stretches lead from one checkpoint to the other.
pub spec fn is_way(stretches: [Stretch], from: Checkpoint, to: Checkpoint) -> Bool {
  claim if result { from < to }
  decreases max_checkpoints - from

  any stretch in stretches {
    stretch.from == from and (stretch.to == to or is_way(stretches, stretch.to, to))
  }
}

// `to` is `from` itself, or can be reached from it.
pub spec fn is_at_or_beyond(stretches: [Stretch], from: Checkpoint, to: Checkpoint) -> Bool {
  from == to or is_way(stretches, from, to)
}

// At the planned pace, this many microseconds are enough for some way to the finish. A meter takes
// 60,000 of them for each minute per kilometer.
pub spec fn is_time_to_finish(plan: Plan, from: Checkpoint, micros: Int) -> Bool {
  decreases max_checkpoints - from

  if micros < 0 { return false }
  if from == plan.route.finish() { return true }
  any stretch in plan.route.stretches {
    stretch.from == from
      and is_time_to_finish(
        plan,
        stretch.to,
        micros - stretch.meters * plan.timing.minutes_per_km * 60_000,
      )
  }
}

// Returns the planned time of the shortest way from the start to the finish.
fn time_shortest_way(plan: Plan) -> Int {
  claim every micros: Int { is_time_to_finish(plan, start, micros) == (micros >= result) }

  var to_finish: [Size?; max_checkpoints] = [none; max_checkpoints]
  for from in reverse 0..max_checkpoints {
    invariant every done in from..max_checkpoints, micros: Int {
      is_time_to_finish(plan, done, micros) == (to_finish[done] is some(least) and micros >= least)
    }

    by_each_stretch = plan.route.stretches.filter_map(stretch => {
      if stretch.from != from { return none }
      planned_time(stretch, plan.timing).micros() + try to_finish[stretch.to]
    })

    to_finish[from] = if from == plan.route.finish() { 0 } else { by_each_stretch.min() }
  }

  to_finish[start] else panic("a route has no dead end")
}

// A plan, with the answers about its ways worked out in advance.
pub type Course {
  pub readonly plan: Plan,
  pub readonly shortest_way_micros: Int,  // from the start to the finish, as planned
  onward: [[Bool; max_checkpoints]; max_checkpoints],
}
  claim every from: Checkpoint, to: Checkpoint {
    @onward[from][to] == is_way(@plan.route.stretches, from, to)
  }

  claim every micros: Int {
    is_time_to_finish(@plan, start, micros) == (micros >= @shortest_way_micros)
  }

pub fn Course.new(plan: Plan) -> Course {
  claim result.plan == plan

  route = plan.route
  var onward = [[false; max_checkpoints]; max_checkpoints]
  for from in reverse 0..max_checkpoints {
    invariant every done in from..max_checkpoints, to: Checkpoint {
      onward[done][to] == is_way(route.stretches, done, to)
    }

    var row = [false; max_checkpoints]
    for to in 0..max_checkpoints {
      invariant every done in 0..to { row[done] == is_way(route.stretches, from, done) }

      row[to] = route.stretches.any(stretch => {
        stretch.from == from and (stretch.to == to or onward[stretch.to][to])
      })
    }

    onward[from] = row
  }

  Course { plan, shortest_way_micros: time_shortest_way(plan), onward }
}

pub fn Course.leads(self, from: Checkpoint, to: Checkpoint) -> Bool {
  claim result == is_way(@plan.route.stretches, from, to)

  @onward[from][to]
}

pub fn Course.is_or_leads_to(self, from: Checkpoint, to: Checkpoint) -> Bool {
  claim result == is_at_or_beyond(@plan.route.stretches, from, to)

  from == to or @leads(from, to)
}

// Returns whether every way from `from` to `to` goes through `middle`. It does if it's on one of
// them, and none of them has a stretch that jumps over its place in the list.
pub fn Course.must_pass(self, from: Checkpoint, middle: Checkpoint, to: Checkpoint) -> Bool {
  @leads(from, middle) and @leads(middle, to) and not @plan.route.stretches.any(stretch => {
    stretch.from < middle < stretch.to
      and (stretch.from == from or @leads(from, stretch.from))
      and (stretch.to == to or @leads(stretch.to, to))
  })
}
