// Proves that three things make no difference to where a walker is taken to be: a finish that's too
// soon, their loops, and the order of their reports. Nothing calls this code.
part of whereabouts

// They have the same status and last sighting, and the same checkpoints wait for them.
spec fn are_alike(a: Walker, b: Walker, course: Course) -> Bool {
  status_of(a, course) == status_of(b, course)
    and last_believed(a, course) == last_believed(b, course)
    and every checkpoint: Checkpoint {
      is_to_come(a, course.plan, checkpoint) == is_to_come(b, course.plan, checkpoint)
    }
}

// The harm to rule out: the finish scans someone who is only setting out, and that gets them
// counted as safe. By `order_is_ignored`, it doesn't matter which report came first.
pub proof fn too_soon_finish_hides_nobody(
  before: Walker,
  finish: Sighting,
  course: Course,
  after: Walker,
) {
  require is_too_soon(before, finish, course.plan)
  require after == Walker { ..before, sightings: after.sightings }
    and after.sightings == before.sightings + [finish]
  claim are_alike(before, after, course)
}

// The harm to rule out: someone names one loop and walks another, and it stops waiting for them.
pub proof fn loops_hide_nobody(plain: Walker, chooser: Walker, course: Course) {
  require chooser == Walker { ..plain, loop_history: chooser.loop_history }
  claim are_alike(plain, chooser, course)
}

// Returns the walker once these reports have come in, or none if one of them is refused.
fn after_reports(walker: Walker, reports: [Report]) -> Walker? {
  claim if result is some(later) {
    later.entry == walker.entry and later.is_no_show == walker.is_no_show and every report: Report {
      later.has(report)
        == (walker.has(report)
          or (reports.has(report) and not walker.struck.has(report.struck_by())))
    }
  }

  var later = copy walker
  for next in reports {
    if later.record(next) is :too_many_reports { return none }
  }

  later
}

// The same reports, in any order and with any repeats, give the same status and last sighting, and
// keep the same checkpoints waiting. That's unless one is refused: see rule 5 in NOTES.md.
pub proof fn order_is_ignored(walker: Walker, on_time: [Report], late: [Report], course: Course) {
  require every report: Report { on_time.has(report) == late.has(report) }
  claim if after_reports(walker, on_time) is some(a) and after_reports(walker, late) is some(b) {
    are_alike(a, b, course)
  }

  if after_reports(walker, on_time) is some(a) and after_reports(walker, late) is some(b) {
    prove every sighting: Sighting { a.has(:seen(sighting)) == b.has(:seen(sighting)) }
    prove every each: Withdrawal { a.has(:withdrew(each)) == b.has(:withdrew(each)) }
    only_members_matter(a, b, course)
  }
}

proof fn only_members_matter(a: Walker, b: Walker, course: Course) {
  require a.entry == b.entry and a.is_no_show == b.is_no_show
  require every sighting: Sighting { a.sightings.has(sighting) == b.sightings.has(sighting) }
  require every each: Withdrawal { a.withdrawals.has(each) == b.withdrawals.has(each) }
  claim are_alike(a, b, course)

  prove every sighting: Sighting {
    is_unsettled(sighting, a, course.plan) == is_unsettled(sighting, b, course.plan)
  }
}
