// The pieces that several replies about a walker have.
import ../choice { chosen_loop }
import ../picture { Picture }
import ../route { Route }
import ../walker { Sighting, Walker }

// A sighting, or a withdrawal that was made at a checkpoint.
pub data ReportView { checkpoint: Text, at: Moment }

pub fn sighting_view(sighting: Sighting, route: Route) -> ReportView {
  ReportView { checkpoint: route.names[sighting.checkpoint], at: sighting.at }
}

// Returns those that were made at a checkpoint, whether or not they count, by time and then place.
pub fn checkpoint_withdrawals(walker: Walker, route: Route) -> List<ReportView> {
  walker.withdrawals
    .filter_map(withdrawal => (withdrawal.at, try withdrawal.checkpoint))
    .sorted()
    .map(((at, checkpoint)) => ReportView { checkpoint: route.names[checkpoint], at })
}

pub data StretchEnds { from: Text, to: Text }

pub fn stretch_ends(at: Size, route: Route) -> StretchEnds {
  StretchEnds {
    from: route.names[route.stretches[at].from],
    to: route.names[route.stretches[at].to],
  }
}

pub fn choice_name(walker: Walker, picture: Picture) -> Text? {
  Text(picture.loops.listed[try chosen_loop(walker, picture.course)].name)
}
