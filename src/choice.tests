import ./samples { lake_course, minute }
import ./walker { Walker }

// There are few of each, so ties and repeats are common.
type Few = Int where 0 <= it < 3
data Scan { checkpoint: Few, minute: Few }

fn Scan.sighting(self) -> Sighting { Sighting { checkpoint: @checkpoint, at: minute(@minute) } }

type Step = upload(Scan, Few?) | strike(Scan) | call(Few, Few?)

test "a walker's choice agrees with a plain list of every switch" (
  registered: Few?,
  steps: List<Step>,
) {
  var walker = Walker { loop_history: LoopHistory { registered: registered.map(id => LoopId(id)) } }
  var uploads = List<(Scan, Few?)>(), struck = List<Scan>(), calls = List<(Few, Few?)>()
  for step in steps {
    match step {
      :upload(scan, chosen) => {
        _ = walker.record(:seen(scan.sighting()))
        if chosen is some(id) { _ = walker.switch_at(scan.sighting(), id) }
        uploads.push((scan, chosen))
      }
      :strike(scan) => if walker.strike(:seen(scan.sighting())) { struck.push(scan) }
      :call(n, chosen) => {
        walker.loop_history.call = Call { at: minute(n), loop: chosen.map(id => LoopId(id)) }
        calls.push((n, chosen))
      }
    }

    switches = uploads
        .filter(((scan, chosen)) => chosen is not none and not struck.has(scan))
        .map(((scan, chosen)) => (scan.minute, chosen))
      + calls.last_items(1)
    latest = switches.filter(((n, _)) => switches.all(other => other.0 <= n))
    expected = match Set.of(latest.map(each => each.1)).keys() {
      [] => registered
      [only] => only
      else => none
    }

    expect chosen_loop(walker, lake_course) == expected.map(id => LoopId(id))
  }
}
