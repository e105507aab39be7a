// Which loop a walker has chosen: by registering, by a switch at a checkpoint, or by a call.
import tasks
import server/scenarios { wait }
import ./helpers { Entrant, ago, ann, crash_and_restart, error_of, reasons_in, scans, with_hills }

with scenarios

test "walkers are registered for a loop and listed by it, and an unknown one refuses the list" {
  with_hills((walk, phones) => {
    expect error_of(walk.register([ann(1, "short"), ann(2, "medium")])) == "400 unknown_loop"
    expect walk.listed() == []

    expect walk.register([ann(1, "short"), ann(2, "long"), ann(3)]).status() == 204
    expect walk.loop_of(1) == "short" and walk.page_of(3).json_at("loop") == "null"
    expect walk.listed("loop=long") == [2] and walk.listed("loop=long&status=out") == []
    expect walk.get("walkers?loop=medium").status() == 400

    phones.mill.scan([2], ago(5h))
    expect walk.overdue().text_at("overdue.0.loop") == "long"
  })
}

test "a registered loop is only changed by registering the same person for another" {
  with_hills((walk, _) => {
    for entrant in [ann(7, "short"), ann(7)] { expect walk.register([entrant]).status() == 204 }
    expect walk.loop_of(7) == "short"

    expect walk.correct_entry(7, "Ann", some("555 0199")).status() == 204
    expect error_of(walk.register([ann(7, "long")])) == "409 badge_taken"
    expect walk.loop_of(7) == "short"

    expect walk.register([Entrant { ..ann(7, "long"), phone: some("555 0199") }]).status() == 204
    expect walk.loop_of(7) == "long"
  })
}

test "the latest switch counts in either order of upload, until its sighting is struck" {
  order = each([0, 1], [1, 0])
  with_hills((walk, phones) => {
    now = Clock.now()
    (to_long, to_short) = (scans([7], now - 100m, "long"), scans([7], now - 70m, "short"))
    for i in order {
      reply = if i == 0 { phones.start.upload(to_long) } else { phones.mill.upload(to_short) }
      expect reply.int_at("recorded") == 1
    }

    for _ in 0..2 {
      expect walk.loop_of(7) == "short" and walk.overdue_since(7) == now - 10m
      crash_and_restart()
    }

    expect walk.strike_sighting(7, "mill", now - 70m).status() == 204
    expect walk.loop_of(7) == "long" and walk.overdue_since(7) == now - 40m
    expect walk.likely_of(7) == "start to mill"

    before = walk.page_of(7).body
    expect phones.mill.upload(to_short).int_at("repeated") == 1
    expect walk.page_of(7).body == before
  })
}

test "a repeated sighting adds its switch, and switches that tie and disagree leave no choice" {
  with_hills((walk, phones) => {
    (mill, now) = (phones.mill, Clock.now())
    _ = walk.register([ann(7, "long")])
    mill.scan([7], now - 70m)
    expect walk.loop_of(7) == "long" and walk.overdue_since(7) is none

    expect mill.upload(scans([7], now - 70m, "short")).int_at("repeated") == 1
    expect walk.loop_of(7) == "short" and walk.overdue_since(7) == now - 10m

    for name in ["long", "short"] {
      expect mill.upload(scans([7], now - 70m, name)).int_at("repeated") == 1
      expect walk.loop_of(7) is none and walk.overdue_since(7) is none
    }

    expect walk.switch_by_call(7, "short", now).status() == 204
    expect walk.overdue_since(7) == now - 10m
    expect walk.switch_by_call(7, "short", now - 80m).status() == 204 and walk.loop_of(7) is none
  })
}

test "a call is refused as a withdrawal is, or for an unknown loop, and isn't a report" {
  with_hills((walk, phones) => {
    now = Clock.now()
    _ = walk.register([ann(7, "short")])
    expect walk.switch_by_call(7, "long", now + 2m).status() == 204
    expect error_of(walk.switch_by_call(8, "short", now)) == error_of(walk.withdraw_by_call(8, now))
    expect error_of(walk.switch_by_call(7, "short", now + 3m)) == "409 in_future"
    expect error_of(walk.switch_by_call(7, "medium", now)) == "400 unknown_loop"

    expect walk.switch_by_call(7, "short", now, by: phones.mill.client).status() == 403
    expect walk.listed("loop=long&status=not_started") == [7] and walk.counts() == [0, 0, 0, 0]

    expect walk.set_no_show(7).status() == 204 and walk.switch_by_call(7, none, now).status() == 204
    expect walk.loop_of(7) is none and walk.listed("status=no_show") == [7]
  })
}

test "when switches and a call arrive at once and anything fails, none that was accepted is lost" {
  with_hills((walk, phones) => {
    now = Clock.now()
    _ = walk.register([ann(7)])
    replies = simulate(() => tasks.map_index(3, i => match i {
      0 => phones.start.upload(scans([7], now - 1h, "short"))
      1 => phones.mill.upload(scans([7], now - 30m, "long"))
      else => walk.switch_by_call(7, "short", now - 45m)
    }))

    if replies[1].end is :status(200) { expect walk.loop_of(7) == "long" }
    _ = walk.strike_sighting(7, "mill", now - 30m)
    if replies[0].end is :status(200) { expect walk.loop_of(7) == "short" }
    _ = walk.strike_sighting(7, "start", now - 1h)
    if replies[2].end is :status(204) { expect walk.loop_of(7) == "short" }
  })
}

test "a sighting with an unknown loop is taken without it" {
  with_hills((walk, phones) => {
    (mill, at) = (phones.mill, ago(10m))
    wait(11m)
    expect mill.upload(scans([8, 9], at, "medium")).body
      == `{"recorded":2,"repeated":0,"refused":[],"unknown_loops":["medium"]}`
    expect walk.listed("status=out") == [8, 9]
    expect walk.loop_of(8) is none and walk.loop_of(9) is none
    expect walk.online_checkpoints() == ["mill"]

    mixed = ["The long one", "short", "", "medium", ""].flat_map(name => scans([7], at, name))
    expect mill.upload(mixed).json_at("unknown_loops") == `["","The long one","medium"]`
    expect walk.loop_of(7) == "short"

    // Once the loop is there, it takes another upload for the switch to count.
    _ = walk.put_loop("medium", "start mill finish")
    expect mill.upload(scans([8], at, "medium")).json_at("unknown_loops") == "[]"
    expect walk.listed("loop=medium") == [8]
  })
}

test "a switch is refused with its sighting, but needs no room of its own" {
  with_hills((walk, phones) => {
    (mill, now) = (phones.mill, Clock.now())
    for n in 1..=200 { mill.scan([7], now - 1m * n) }
    expect reasons_in(mill.upload(scans([7], now + 1h, "long")), "refused") == ["7 in_future"]
    expect reasons_in(mill.upload(scans([7], now, "long")), "refused") == ["7 too_many_reports"]
    expect walk.loop_of(7) is none
    expect mill.upload(scans([7], now - 1h, "short")).int_at("repeated") == 1
    expect walk.loop_of(7) == "short"
  })
}

test "a withdrawal can't carry a loop" {
  with_hills((_, phones) => {
    expect phones.mill.upload(withdrawals: scans([7], Clock.now(), "short")).status() == 400
  })
}
