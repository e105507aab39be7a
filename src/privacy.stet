// Proves that what a marshal is told doesn't depend on walkers' names or phone numbers. Each proof
// takes one step of a marshal's request in two states that differ only in those, and compares the
// answers, or the refusals. Nothing calls this code.
import error
import ./access
import ./api/checkpoint_overdue { checkpoint_overdue_list }
import ./api/checkpoints
import ./loops { LoopId }
import ./route { Checkpoint }
import ./state { State, marshal_role, renaming_keeps_keys, renaming_keeps_picture }
import ./uploads
import ./walker { Report, ScannedBadge }

type Outcome<T> = replied(T) | refused(error.Error)

fn outcome<T>(f: fn() -> T fails error.Error) -> Outcome<T> {
  :replied(f() catch refusal { return :refused(refusal) })
}

pub fn access_tells_nothing(
  a: State,
  b: State,
  id: Str,
  role: Int,
  walk: Str,
  name: Str,
) -> ProofOnly<Bool> fails nothing {
  proved require a.is_renaming_of(b)
  claim result

  first = outcome(() => access.checkpoint_for(a, id, role, walk, name))
  second = outcome(() => access.checkpoint_for(b, id, role, walk, name))
  proof_only(identical(first, second))
}

pub fn view_tells_nothing(
  a: State,
  b: State,
  walk: Str,
  here: Checkpoint,
  now: Moment,
) -> ProofOnly<Bool> fails nothing {
  proved require a.is_renaming_of(b)
  claim result

  proof renaming_keeps_picture(a, b, walk, now)
  first = outcome(() => checkpoints.look_at(a, walk, here, now))
  second = outcome(() => checkpoints.look_at(b, walk, here, now))
  proof_only(identical(first, second))
}

pub fn overdue_list_tells_nothing(
  a: State,
  b: State,
  walk: Str,
  here: Checkpoint,
  now: Moment,
) -> ProofOnly<Bool> fails nothing {
  proved require a.is_renaming_of(b)
  claim result

  // The list takes its badges from the keys, and all else from the picture.
  proof renaming_keeps_keys(a, b, walk)
  proof renaming_keeps_picture(a, b, walk, now)
  first = outcome(() => checkpoint_overdue_list(a, walk, here, marshal_role, now))
  second = outcome(() => checkpoint_overdue_list(b, walk, here, marshal_role, now))
  proof_only(identical(first, second))
}

// A step that edits also leaves the states differing only in names, so no later one can tell
// either.
pub fn closing_tells_nothing(
  edit a: State,
  edit b: State,
  walk: Str,
  here: Checkpoint,
  now: Moment,
) -> ProofOnly<Bool> fails nothing {
  proved require a.is_renaming_of(b)
  claim result

  proof renaming_keeps_picture(a, b, walk, now)
  first = outcome(() => a.close(walk, here, now))
  second = outcome(() => b.close(walk, here, now))
  proof_only(identical(first, second) and a.is_renaming_of(b))
}

pub fn reopening_tells_nothing(
  edit a: State,
  edit b: State,
  walk: Str,
  here: Checkpoint,
) -> ProofOnly<Bool> fails nothing {
  proved require a.is_renaming_of(b)
  claim result

  a.reopen(walk, here)
  b.reopen(walk, here)
  proof_only(a.is_renaming_of(b))
}

pub fn report_tells_nothing(
  edit a: State,
  edit b: State,
  walk: Str,
  badge: ScannedBadge,
  report: Report,
  now: Moment,
  chosen: LoopId?,
) -> ProofOnly<Bool> fails nothing {
  proved require a.is_renaming_of(b)
  claim result

  // One walk is as full as the other. The lemma only covers calls that return, so they're made
  // here.
  proof renaming_keeps_keys(a, b, walk)
  is_as_full = a.walkers.keys_in(:under(walk)) == b.walkers.keys_in(:under(walk))
  prove is_as_full

  first = uploads.save(edit a, walk, badge, report, now, chosen)
  second = uploads.save(edit b, walk, badge, report, now, chosen)
  prove first == second
  proof_only(first == second and a.is_renaming_of(b))
}
