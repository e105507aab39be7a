// Which withdrawals count, and how they're shown.
import json
import server/scenarios
import ./helpers {
  ago, all_closed, error_of, hills, numbered, reports_json, scans, waiting, with_hills,
}

with scenarios

test "a withdrawal from behind a walker leaves them overdue, in any order of uploads" {
  picks = [each(0..4), each(0..3), each(0..2), 0]
  with_hills((walk, phones) => {
    now = Clock.now()
    var unsent: List<Int> = [0, 1, 2, 3]
    for pick in picks {
      match unsent.remove(pick) {
        0 => phones.start.scan([7], now - 5h)
        1 => phones.mill.scan([7], now - 4h)
        2 => phones.ridge.scan([7], now - 3h)
        else => phones.mill.withdraw([7], now)
      }
    }

    expect walk.listed("status=out") == [7] and walk.overdue_badges() == [7]
    expect phones.start.close().status() == 204 and phones.finish.close().status() == 409

    shown = reports_json([("mill", now)])
    expect walk.overdue().json_at("overdue.0.checkpoint_withdrawals") == shown
    expect walk.page_of(7).json_at("checkpoint_withdrawals") == shown

    expect walk.withdraw_by_call(7, now).status() == 204 and walk.status_of(7) == "withdrawn"
    expect walk.page_of(7).json_at("withdrawals") == json.encode([now])
    expect phones.finish.close().status() == 204
  })
}

test "a withdrawal from behind a walker doesn't count, even with a sighting beside it" {
  is_ridge_first = each(true, false)
  with_hills((walk, phones) => {
    now = Clock.now()
    if is_ridge_first { phones.ridge.scan([7], now - 180m) }
    expect phones.mill.upload(scans([7], now), withdrawals: scans([7], now)).int_at("recorded") == 2
    if not is_ridge_first { phones.ridge.scan([7], now - 180m) }

    expect walk.status_of(7) == "out" and walk.overdue_after(7) == now + 105m
    expect walk.page_of(7).json_at("checkpoint_withdrawals") == reports_json([("mill", now)])
    expect phones.close_each() == ["closed", "closed", waiting, waiting]

    expect walk.withdraw_by_call(7, now).status() == 204 and walk.status_of(7) == "withdrawn"
    expect phones.close_each() == all_closed
  })
}

test "a walker who was last seen at the mill can be withdrawn there or further on" {
  place = each("start", "mill", "ridge", "finish")
  with_hills((walk, phones) => {
    phones.mill.scan([7], ago(4h))
    walk.marshal_at(place).withdraw([7], Clock.now())
    expect walk.listed(if place == "start" { "status=out" } else { "status=withdrawn" }) == [7]
  })
}

test "a walker who is seen further along may withdraw there" {
  with_hills((walk, phones) => {
    phones.start.scan([8], ago(40m))
    both = scans([8], Clock.now())
    expect phones.mill.upload(both, withdrawals: both).int_at("recorded") == 2
    expect walk.status_of(8) == "withdrawn"
  })
}

test "a walker's withdrawals are shown by time and then route order, and are struck by their time" {
  with_hills((walk, phones) => {
    (now, earlier) = (Clock.now(), ago(1h))
    expect walk.register(numbered([7])).status() == 204
    phones.finish.withdraw([7], now)
    phones.start.withdraw([7], now)
    phones.mill.withdraw([7], earlier)

    expect walk.withdraw_by_call(7, now).status() == 204
    page = walk.page_of(7)
    expect page.json_at("withdrawals") == json.encode([earlier, now])
    expect page.json_at("checkpoint_withdrawals")
      == reports_json([("mill", earlier), ("start", now), ("finish", now)])

    expect walk.strike_withdrawal(7, now).status() == 204
    expect phones.mill.upload(withdrawals: scans([7], now)).int_at("repeated") == 1
    after = walk.page_of(7)
    expect after.json_at("withdrawals") == json.encode([earlier])
    expect after.json_at("checkpoint_withdrawals") == reports_json([("mill", earlier)])
  })
}

test "the coordinator's own withdrawal is refused if it's dated ahead or the badge is full" {
  with_hills((walk, phones) => {
    now = Clock.now()
    phones.start.scan([7], now - 30m)
    expect error_of(walk.withdraw_by_call(7, now + 10m)) == "409 in_future"
    expect walk.status_of(7) == "out" and walk.page_of(7).json_at("withdrawals") == "[]"
    expect walk.online_checkpoints() == hills.checkpoints

    more = List.filled_by(199, n => now - 1m * (31 + n)).flat_map(at => scans([7], at))
    expect phones.start.upload(more).int_at("recorded") == 199
    expect error_of(walk.withdraw_by_call(7, now)) == "409 too_many_reports"
    expect walk.status_of(7) == "out"
  })
}
