// Lemmas for privacy.stet, about what stays the same when walkers are renamed.
part of state

// The two are the same, apart from walkers' names and phone numbers.
pub spec fn State.is_renaming_of(self, other: State) -> Bool {
  identical(State { ..self, walkers: other.walkers }, other) and every key: (Text, Int) {
    match (@walkers.row(key), other.walkers.row(key)) {
      (none, none) => true
      (some(a), some(b)) =>
        (a.entry is none) == (b.entry is none) and Walker { ..a, entry: b.entry } == b
      else => false
    }
  }
}

pub proof fn renaming_keeps_keys(a: State, b: State, walk: Str) {
  require a.is_renaming_of(b)
  claim a.walkers.keys_in(:under(walk)) == b.walkers.keys_in(:under(walk))

  same_members_sorted(
    a.walkers.keys_in(:under(walk)),
    b.walkers.keys_in(:under(walk)),
    (x, y) => x < y,
  )
}

proof fn renaming_keeps_walkers(a: State, b: State, walk: Str) {
  require a.is_renaming_of(b)
  claim if a.walkers_in(walk) returns x {
    if b.walkers_in(walk) returns y { x == y }
  }

  renaming_keeps_keys(a, b, walk)
}

pub proof fn renaming_keeps_picture(a: State, b: State, walk: Str, now: Moment) {
  require a.is_renaming_of(b)
  claim if a.picture(walk, now) returns x {
    if b.picture(walk, now) returns y { identical(x, y) }
  }

  renaming_keeps_walkers(a, b, walk)
}
