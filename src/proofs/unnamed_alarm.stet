// A lemma for the overdue lists, which are made from walkers without their names.
part of overdue

pub proof fn alarm_ignores_names(walker: Walker, picture: Picture, pace: Pace) {
  claim if alarm(walker.unnamed(), picture, pace) returns raised {
    alarm(walker, picture, pace) returns _ and alarm(walker, picture, pace) == raised
  }

  (unnamed, course) = (walker.unnamed(), picture.course)
  prove if awaited_at(unnamed, course) returns awaited { awaited_at(walker, course) == awaited }
}
