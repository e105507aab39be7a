// Which checkpoints can be reached from which.
import ./route { Checkpoint, Route, Stretch, has_no_dead_end, max_checkpoints }

// One or more stretches lead from one checkpoint to the other.
pub spec fn is_way(stretches: [Stretch], from: Checkpoint, to: Checkpoint) -> Bool {
  claim if result { from < to }
  decreases max_checkpoints - from

  any stretch in stretches {
    stretch.from == from and (stretch.to == to or is_way(stretches, stretch.to, to))
  }
}

// `to` is `from` itself, or can be reached from it.
pub spec fn is_at_or_beyond(stretches: [Stretch], from: Checkpoint, to: Checkpoint) -> Bool {
  from == to or is_way(stretches, from, to)
}

pub proof fn all_lead_to_the_finish(route: Route, from: Checkpoint) {
  require has_no_dead_end(route) and from <= route.finish()
  claim is_at_or_beyond(route.stretches, from, route.finish())
  decreases max_checkpoints - from

  if route.stretches.first_where(stretch => stretch.from == from) is some(next) {
    all_lead_to_the_finish(route, next.to)
  }
}

// A route, with the answer for each pair of checkpoints worked out in advance.
pub type Ways { pub readonly route: Route, onward: [[Bool; max_checkpoints]; max_checkpoints] }
  claim every from: Checkpoint, to: Checkpoint {
    @onward[from][to] == is_way(@route.stretches, from, to)
  }

pub fn Ways.new(take route: Route) -> Ways {
  claim result.route == old route

  var onward = [[false; max_checkpoints]; max_checkpoints]
  for from in reverse 0..max_checkpoints {
    invariant every done in from..max_checkpoints, to: Checkpoint {
      onward[done][to] == is_way(route.stretches, done, to)
    }

    var row = [false; max_checkpoints]
    for to in 0..max_checkpoints {
      invariant every done in 0..to { row[done] == is_way(route.stretches, from, done) }

      row[to] = route.stretches.any(stretch => {
        stretch.from == from and (stretch.to == to or onward[stretch.to][to])
      })
    }

    onward[from] = row
  }

  Ways { route, onward }
}

pub fn Ways.leads(self, from: Checkpoint, to: Checkpoint) -> Bool {
  claim result == is_way(@route.stretches, from, to)

  @onward[from][to]
}

pub fn Ways.is_or_leads_to(self, from: Checkpoint, to: Checkpoint) -> Bool {
  claim result == is_at_or_beyond(@route.stretches, from, to)

  from == to or @leads(from, to)
}

// Returns whether every way from `from` to `to` goes through `middle`. It does if it's on one of
// them, and none of them has a stretch that jumps over its place in the list.
pub fn Ways.must_pass(self, from: Checkpoint, middle: Checkpoint, to: Checkpoint) -> Bool {
  @leads(from, middle) and @leads(middle, to) and not @route.stretches.any(stretch => {
    stretch.from < middle < stretch.to
      and (stretch.from == from or @leads(from, stretch.from))
      and (stretch.to == to or @leads(stretch.to, to))
  })
}
