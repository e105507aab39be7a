// The sightings that were refused at one checkpoint. Each may be the only sign that someone is on
// the route, so it stands until it's accepted or the coordinator dismisses it.
import ./walker { ScannedBadge }

const max_listed = 1000

pub type Reason = in_future | too_many_walkers | too_many_reports | bad_badge
pub data Refusal { badge: ScannedBadge, at: Moment, reason: Reason }

pub fn Refusal.is_of(self, badge: ScannedBadge, at: Moment) -> Bool {
  @badge == badge and @at == at
}

pub data Refusals {
  listed: List<Refusal> = [],  // oldest refusal first
  has_more: Bool = false,      // This stands for all those that there was no room to list.
}

pub fn Refusals.is_empty(self) -> Bool { @listed.is_empty() and not @has_more }

pub fn Refusals.lists(self, badge: ScannedBadge, at: Moment) -> Bool {
  @listed.any(refusal => refusal.is_of(badge, at))
}

// A sighting that's refused again keeps its place, and shows the latest reason.
pub fn Refusals.add(edit self, refusal: Refusal) {
  claim @lists(refusal.badge, refusal.at) or (@has_more and @listed.size >= 1000)
  claim if old @has_more { @has_more }
  claim every earlier in old @listed { @lists(earlier.badge, earlier.at) }

  match @listed.find_where(each => each.is_of(refusal.badge, refusal.at)) {
    some(place) => @listed[place] = refusal
    none => if @listed.size < max_listed { @listed.push(refusal) } else { @has_more = true }
  }
}

pub fn Refusals.remove(edit self, badge: ScannedBadge, at: Moment) {
  claim not @lists(badge, at) and @has_more == old @has_more
  claim every earlier in old @listed { earlier.is_of(badge, at) or @listed.has(earlier) }

  @listed.retain(refusal => not refusal.is_of(badge, at))
}
