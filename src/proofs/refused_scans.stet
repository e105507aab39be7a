// What an upload says about closing, whether or not its scans got in. Nothing calls this.
part of uploads

// The harm to rule out: someone is scanned, the service doesn't keep the scan, and a checkpoint
// that they're at or walking towards closes. That's whatever is uploaded in between.
pub fn no_scan_is_forgotten(
  edit state: State,
  walk: Str,
  here: Checkpoint,
  first: Upload,
  elsewhere: Checkpoint,
  next: Upload,
  ahead: Checkpoint,
  times: [Moment; 3],
) -> ProofOnly<Bool> fails nothing {
  proved require state.walks.row(walk) is some(plan)
    and here < plan.route.names.size
    and (ahead == here or is_way(plan.route.stretches, here, ahead))
  claim result

  _ = save_upload(edit state, walk, here, first, times[0])
  _ = save_upload(edit state, walk, elsewhere, next, times[1])
  state.close(walk, ahead, times[2]) catch _ { return proof_only(true) }
  proof_only(
    every scan in first.sightings {
      is_kept(state, walk, scan.badge, :seen(Sighting { checkpoint: here, at: scan.at }))
    }
  )
}
