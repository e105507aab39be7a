// A refused sighting stands against its checkpoint, until it's accepted or dismissed.
import json
import tasks
import server/scenarios { wait }
import ./helpers {
  Marshal, Scan, ago, all_closed, coordinator, crash_and_restart, numbered, reasons_in, scans,
  spelled_scan, with_hills,
}

with scenarios

// Uploads sightings, which all have to be refused.
fn scan_in_vain(phone: Marshal, sightings: List<Scan>) {
  expect phone.upload(sightings).int_at("refused.size") == sightings.size
}

test "a no-show whose scan was refused keeps every checkpoint open, until it's dismissed" {
  with_hills((walk, phones) => {
    (gate, ahead) = (phones.start, Clock.now() + 10m)
    expect walk.register(numbered([7])).status() == 204 and walk.set_no_show(7).status() == 204
    scan_in_vain(gate, scans([7], ahead))
    gate.check_in()
    crash_and_restart()

    expect phones.close_each() == List.filled(4, Text("409 scan_was_refused"))
    expect gate.standing() == "open" and gate.look().text_at("open_because") == "scan_was_refused"
    expect walk.online_checkpoints() == ["mill", "ridge", "finish"]
    expect walk.counts() == [0, 0, 0, 0]

    refusal = json.object().put("badge", 7).put("at", ahead).put("reason", "in_future").finish()
    expect gate.refusals().body == "\{\"refusals\":[{refusal}],\"has_more\":false}"
    expect gate.refusals(by: gate.client).status() == 403
    expect gate.dismiss(scans([7], ahead), by: gate.client).status() == 403

    expect gate.dismiss(scans([7], ahead)).status() == 204
    expect not gate.is_offline() and phones.close_each() == all_closed
  })
}

test "a refused scan makes closed checkpoints needed again, from there on" {
  with_hills((_, phones) => {
    expect phones.close_each() == all_closed
    scan_in_vain(phones.ridge, scans([9], Clock.now() + 10m))
    expect phones.standings() == ["closed", "closed", "needed_again", "needed_again"]
    expect phones.in_order().map(phone => phone.look().int_at("still_to_come")) == [0, 0, 0, 0]
    expect phones.in_order().map(phone => phone.close().status()) == [204, 204, 409, 409]
  })
}

test "a refused scan is listed once, and ends when it's accepted" {
  with_hills((walk, phones) => {
    (mill, ahead) = (phones.mill, Clock.now() + 2m + 6s)
    for _ in 0..2 { scan_in_vain(mill, scans([7], ahead)) }
    expect mill.refused_badges() == [7]

    wait(10s)
    mill.scan([7], ahead)
    expect mill.refused_badges() == [] and not mill.is_offline()
    expect walk.listed("status=out") == [7]
  })
}

test "a checkpoint lists 1,000 refusals, and any more stand until they're dismissed too" {
  with_hills((_, phones) => {
    (mill, ahead, thousand) = (phones.mill, Clock.now() + 1h, List.filled_by(1000, n => n + 1))
    expect phones.start.close().status() == 204
    for _ in 0..2 { scan_in_vain(mill, scans(thousand, ahead)) }
    expect mill.refusals().json_at("has_more") == "false"

    scan_in_vain(mill, scans([1001], ahead))
    expect mill.refused_badges() == thousand and mill.refusals().json_at("has_more") == "true"

    expect mill.dismiss(scans(thousand, ahead)).status() == 204 and mill.dismiss().status() == 204
    expect mill.refused_badges() == [] and mill.close().status() == 409
    expect mill.dismiss(more: true).status() == 204
    expect mill.close().status() == 204
  })
}

test "a scan that's refused again keeps its place, and shows the latest reason" {
  with_hills((_, phones) => {
    (mill, ahead) = (phones.mill, Clock.now() + 3m)
    for n in 0..200 { mill.scan([7], ago(1m * n)) }
    scan_in_vain(mill, scans([7, 3], ahead))
    wait(2m)
    scan_in_vain(mill, scans([7], ahead))
    expect reasons_in(mill.refusals(), "refusals") == ["7 too_many_reports", "3 in_future"]
  })
}

test "a refusal can be dismissed by the time that's shown for it" {
  at = each(
    "2027-03-01T12:30:00.123456789+01:00",
    "9999-12-31T23:59:59Z",
    "9999-12-31T23:59:59-23:59",
  )
  with_hills((_, phones) => {
    mill = phones.mill
    scan_in_vain(mill, [spelled_scan("7", json.quote(at))])

    shown = mill.refusals().json_at("refusals.0.at")
    expect mill.dismiss([spelled_scan("7", shown)]).status() == 204
    expect mill.refused_badges() == []
  })
}

test "a dismissed refusal stands again if it's sent again, but not with the same idempotency key" {
  with_hills((_, phones) => {
    (mill, sighting) = (phones.mill, scans([0], ago(5m)))
    retrying = mill.with_idempotency_key("once")
    first = retrying.upload(sighting)
    expect reasons_in(first, "refused") == ["0 bad_badge"] and mill.refused_badges() == [0]
    expect mill.dismiss(sighting).status() == 204

    again = retrying.upload(sighting)
    expect (again.status(), again.body) == (200, first.body) and mill.refused_badges() == []

    scan_in_vain(mill, sighting)
    expect mill.refused_badges() == [0]
  })
}

test "refusals that meet a dismissal and a closing all stand, whatever fails" {
  with_hills((walk, phones) => {
    (mill, second, ahead) = (phones.mill, walk.marshal_at("mill"), Clock.now() + 24h)
    expect phones.start.close().status() == 204
    scan_in_vain(mill, scans([1], ahead))
    replies = simulate(() => tasks.map_index(4, i => match i {
      0 => mill.dismiss(scans([1], ahead))
      1 => phones.finish.close()
      2 => mill.upload(scans([2], ahead))
      else => second.upload(scans([3], ahead))
    }))

    standing = mill.refused_badges()
    if replies[0].end is :status(204) { expect not standing.has(1) }
    for badge in [2, 3] {
      if replies[badge].end is :status(200) { expect standing.has(badge) }
    }

    expect (phones.finish.standing() is "open" | "needed_again") == (standing != [])
  })
}

// There are few badges and times, so steps often name the same scan. Both times are too far ahead
// until the scene has waited.
type Post = Int where 0 <= it < 4
data Tried { post: Post, is_seven: Bool, is_later: Bool }
type Step = by_phone(Tried) | by_radio(Tried) | withdrawal(Tried) | dismissal(Tried) | five_minutes
type Steps = List<Step> where it.size <= 12

test "the refusals that stand, and what they hold up, agree with a plain list" (steps: Steps) {
  with_hills((_, phones) => {
    began = Clock.now()
    expect phones.close_each() == all_closed
    var standing = List<(Int, Int, Moment)>()
    for step in steps {
      :by_phone(tried) | :by_radio(tried) | :withdrawal(tried) | :dismissal(tried) = step else {
        wait(5m)
        continue
      }

      (phone, badge) = (phones.in_order()[tried.post], if tried.is_seven { 7 } else { 8 })
      at = began + if tried.is_later { 10m } else { 5m }
      scan = (Int(tried.post), badge, at)
      match step {
        :withdrawal(_) => expect phone.upload(withdrawals: scans([badge], at)).status() == 200
        :dismissal(_) => {
          expect phone.dismiss(scans([badge], at)).status() == 204
          standing.retain(each => each != scan)
        }
        else => {
          client = if step is :by_phone(_) { phone.client } else { coordinator() }
          expect Marshal { ..phone, client }.upload(scans([badge], at)).status() == 200
          if at > Clock.now() + 2m {
            standing.push_unique(scan)
          } else {
            standing.retain(each => each != scan)
          }
        }
      }
    }

    // On this route, each checkpoint leads to all that are listed after it.
    for post, phone in phones.in_order() {
      expect phone.refused_badges() == standing.filter(scan => scan.0 == post).map(scan => scan.1)
      is_held = standing.any(scan => scan.0 <= post) or phone.look().int_at("still_to_come") > 0
      expect phone.close().status() == if is_held { 409 } else { 204 }
    }
  })
}
