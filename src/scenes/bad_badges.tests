// Reports whose badge can't be anyone's.
import json
import server/scenarios
import ./helpers {
  Scan, ago, crash_and_restart, error_of, reasons_in, scans, spelled_scan, with_hills,
}

with scenarios

test "a bad badge is refused alone, and its sighting stands until it's dismissed" {
  with_hills((walk, phones) => {
    (gate, at) = (phones.start, ago(5m))
    reply = gate.upload(scans([7, 0, 5012345678900], at), withdrawals: scans([-1], at))
    expect reply.status() == 200 and reply.int_at("recorded") == 1
    expect reasons_in(reply, "refused")
      == ["0 bad_badge", "5012345678900 bad_badge", "-1 bad_badge"]

    for _ in 0..2 {
      expect walk.counts() == [1, 0, 0, 1] and walk.listed() == [7]
      expect reasons_in(gate.refusals(), "refusals") == ["0 bad_badge", "5012345678900 bad_badge"]
      expect gate.is_offline()
      crash_and_restart()
    }

    for badge in [0, 5012345678900] {
      expect error_of(gate.close()) == "409 scan_was_refused"
      expect gate.dismiss(scans([badge], at)).status() == 204
    }

    expect gate.close().status() == 204
    expect gate.upload([spelled_scan(`"seven"`, json.encode(at))]).status() == 400
  })
}

test "a badge is kept, refused alone or malformed, by its size and its form" {
  with_hills((walk, phones) => {
    (mill, now) = (phones.mill, Clock.now())
    for badge in ["1000000000000000", "-1000000000000000", "1.5", `"7"`, "null"] {
      malformed: List<Scan> = [spelled_scan(badge, json.encode(now))]
      expect mill.upload(scans([7], now) + malformed).status() == 400
      expect mill.upload(scans([7], now), withdrawals: malformed).status() == 400
    }

    expect walk.listed() == [] and mill.refused_badges() == []

    bad: List<Int> = [1_000_000_000, 999_999_999_999_999, -999_999_999_999_999]
    reply = mill.upload(scans([1] + bad + [999_999_999], now))
    expect reasons_in(reply, "refused") == bad.map(badge => "{badge} bad_badge")
    expect walk.listed() == [1, 999_999_999]
  })
}

// Whatever a scanner might read: a whole number of up to 15 digits.
type Barcode = Int where -999_999_999_999_999 <= it <= 999_999_999_999_999
data Sent { badge: Barcode, is_ahead: Bool }
type SentList = List<Sent> where it.size <= 12

fn Sent.reason(self) -> Str? {
  if not 1 <= @badge <= 999_999_999 { "bad_badge" } else if @is_ahead { "in_future" } else { none }
}

fn as_scans(list: [Sent], now: Moment) -> List<Scan> {
  list.flat_map(sent => scans([sent.badge], if sent.is_ahead { now + 1h } else { now }))
}

fn refusals_among(list: [Sent]) -> List<Text> {
  list.filter_map(sent => "{sent.badge} {try sent.reason()}")
}

test "each report in an upload is kept or refused on its own, whatever the others' badges are" (
  seen: SentList,
  withdrawn: SentList,
) {
  with_hills((walk, _) => {
    (mill, now) = (walk.marshal_at("mill"), Clock.now())
    reply = mill.upload(as_scans(seen, now), withdrawals: as_scans(withdrawn, now))
    expect reply.status() == 200

    both: List<Sent> = seen + withdrawn
    kept = both.filter(sent => sent.reason() is none).map(sent => Int(sent.badge))
    expect reply.int_at("recorded") + reply.int_at("repeated") == kept.size
    expect walk.listed() == Set.of(kept).keys().sorted()
    expect reasons_in(reply, "refused") == refusals_among(both)
    expect reasons_in(mill.refusals(), "refusals") == refusals_among(Set.of(seen).keys())

    // The mill's other phone has been heard, so it's online unless this upload says otherwise.
    expect mill.dismiss(as_scans(seen, now)).status() == 204
    expect walk.online_checkpoints().has("mill")
      == not both.any(sent => sent.reason() == "in_future")
  })
}
