// A whole walk at one moment, and what that means for each checkpoint.
import ./choice { followed_loop }
import ./course { Course }
import ./loops { Loops }
import ./pace { Pace }
import ./phone { Phone }
import ./plan { Plan }
import ./route { Checkpoint, Route, max_checkpoints, start }
import ./walker { Walker }
import ./whereabouts { awaited_at, is_to_come }

pub type Picture {
  pub readonly course: Course,
  pub readonly loops: Loops,
  pub readonly walkers: List<Walker>,  // `State.picture` leaves out their names and phone numbers.
  pub readonly closed: List<Checkpoint>,
  pub readonly refused: List<Checkpoint>,  // A refused scan stands against each of these.
  pub readonly silent: List<Checkpoint>,   // These have a phone that hasn't been heard lately.
  pub readonly offline: List<Checkpoint>,  // A walker could pass these without it being reported.
  pub readonly now: Moment,
  pub readonly to_come: [Int; max_checkpoints],
  pub readonly likely_to_come: [Int; max_checkpoints],  // This has no say in closing.
}
  claim every checkpoint: Checkpoint {
    @to_come[checkpoint] == @walkers.count(walker => is_to_come(walker, @course.plan, checkpoint))
  }

pub fn Picture.new(
  plan: Plan,
  take walkers: List<Walker>,
  phones: [Phone],
  take closed: List<Checkpoint>,
  take refused: List<Checkpoint>,
  now: Moment,
  take loops: Loops = Loops {},
) -> Picture {
  claim result.course.plan == plan and result.walkers == old walkers
  claim result.now == now and result.loops == old loops
  claim result.closed == old closed and result.refused == old refused

  claim every checkpoint: Checkpoint {
    result.silent.has(checkpoint)
      == (checkpoint < plan.route.names.size and any phone in phones {
        phone.checkpoint == checkpoint
          and not phone.was_heard_within(plan.timing.offline_minutes, now)
      })
  }

  claim every checkpoint: Checkpoint {
    result.offline.has(checkpoint)
      == (checkpoint < plan.route.names.size
        and (result.closed.has(checkpoint)
          or result.refused.has(checkpoint)
          or result.silent.has(checkpoint)
          or every phone in phones { phone.checkpoint != checkpoint }))
  }

  course = Course(plan)
  awaited = walkers.map(walker => awaited_at(walker, course))
  var to_come = [0; max_checkpoints]
  for checkpoint in 0..max_checkpoints {
    to_come[checkpoint] = awaited.count(is_awaited => is_awaited[checkpoint])
  }

  var likely_to_come = to_come
  for at, walker in walkers {
    followed = followed_loop(walker, loops, course) else continue
    for checkpoint, is_awaited in awaited[at] {
      if is_awaited and not followed.checkpoints.has(checkpoint) { likely_to_come[checkpoint] -= 1 }
    }
  }

  // One silent phone is enough, since it may be holding scans that the others don't have.
  silent = plan.route.checkpoints().filter(checkpoint => phones.any(phone => {
    phone.checkpoint == checkpoint and phone.is_silent(now, 1m * plan.timing.offline_minutes)
  }))

  offline = plan.route.checkpoints().filter(checkpoint => {
    closed.has(checkpoint)
      or refused.has(checkpoint)
      or silent.has(checkpoint)
      or not phones.any(phone => phone.checkpoint == checkpoint)
  })

  Picture { course, loops, walkers, closed, refused, silent, offline, now, to_come, likely_to_come }
}

pub fn Picture.route(self) -> read Route { @course.plan.route }

// This is worked out only when it's asked for, since closing a checkpoint doesn't need it.
pub fn Picture.pace(self) -> Pace { Pace(@course, @walkers) }

// Returns whether a refused scan stands at this checkpoint, or at one that leads to it.
pub fn Picture.is_held(self, checkpoint: Checkpoint) -> Bool {
  @refused.any(origin => @course.is_or_leads_to(origin, checkpoint))
}

pub table Obstacle | reason: Literal {
  walkers_to_come  | "someone who could still reach this checkpoint is unaccounted for"
  scan_was_refused | "a scan was refused here, or at a checkpoint that leads here"
  start_is_open    | "more walkers could set out until the start has closed"
  phone_is_silent  | "a phone at the start may be holding scans of walkers who have set out"
}

// Returns why a checkpoint may not close, or none if it's cleared to.
pub fn Picture.obstacle(self, checkpoint: Checkpoint) -> Obstacle? {
  claim (result == :walkers_to_come)
    == @walkers.any(walker => is_to_come(walker, @course.plan, checkpoint))
  claim (result == :scan_was_refused) == (@to_come[checkpoint] == 0 and @is_held(checkpoint))
  claim if @to_come[checkpoint] == 0 and not @is_held(checkpoint) {
    (result is none)
      == if checkpoint == start { not @silent.has(start) } else { @closed.has(start) }
  }

  if @to_come[checkpoint] > 0 { return :walkers_to_come }
  if @is_held(checkpoint) { return :scan_was_refused }
  if checkpoint == start {
    return if @silent.has(start) { :phone_is_silent } else { none }
  }

  if @closed.has(start) { none } else { :start_is_open }
}

// A closed checkpoint is `needed_again` if a later report, even one that was refused, shows that
// someone could still reach it.
pub type Standing = open | may_close | closed | needed_again

pub fn Picture.standing(self, checkpoint: Checkpoint) -> Standing {
  claim if result is :may_close | :closed {
    not @is_held(checkpoint)
      and every walker in @walkers { not is_to_come(walker, @course.plan, checkpoint) }
  }

  claim (result is :closed | :needed_again) == @closed.has(checkpoint)
  claim (result is :may_close)
    == (not @closed.has(checkpoint)
      and @to_come[checkpoint] == 0
      and not @is_held(checkpoint)
      and if checkpoint == start { not @silent.has(start) } else { @closed.has(start) })

  if @closed.has(checkpoint) {
    if @to_come[checkpoint] == 0 and not @is_held(checkpoint) { :closed } else { :needed_again }
  } else {
    if @obstacle(checkpoint) is none { :may_close } else { :open }
  }
}
