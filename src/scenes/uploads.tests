// What becomes of the reports in an upload: counted, struck, or refused.
import tasks
import server/scenarios { Reply }
import ./helpers {
  ago, badges_in, numbered, other_lakes, reasons_in, scans, set_up, spelled_scan, with_hills,
  with_lakes,
}

with scenarios

test "the counts follow the reports, whenever they arrive" {
  with_lakes([1, 2, 3, 4], walk => {
    walk.marshal_at("finish").scan([1], Clock.now())
    expect walk.counts() == [1, 1, 0, 0]

    walk.marshal_at("mill").withdraw([2], ago(30m))
    walk.marshal_at("start").scan([1, 2, 3, 99], ago(1h))  // Nobody registered 99.
    expect walk.counts() == [4, 1, 1, 2]

    walk.marshal_at("bridge").scan([2], Clock.now())  // They carried on after all.
    expect walk.withdraw_by_call(3, Clock.now()).status() == 204
    expect walk.withdraw_by_call(5, Clock.now()).status() == 404
    expect walk.counts() == [4, 1, 1, 2]
  })
}

test "a report from the future is refused, and the rest of its upload is kept" {
  with_lakes([1, 2], walk => {
    sightings = scans([1], Clock.now() + 3m) + scans([2], Clock.now() + 1m)
    expect reasons_in(walk.marshal_at("mill").upload(sightings), "refused") == ["1 in_future"]
    expect walk.counts() == [1, 0, 0, 1]
    expect walk.get("phones").json_at("phones.0.last_heard") == "null"
  })
}

// This runs many times, each with a different crash, power loss or fault of the disk.
test "when phones upload at once and anything fails, nothing that was accepted is lost or doubled" {
  with_lakes([1], walk => {
    (phones, began) = (["start", "mill", "finish"].map(name => walk.marshal_at(name)), ago(1h))
    uploads = List.filled_by(3, i => scans([1, 10 + i], began + 10m * i))
    first = simulate(() => tasks.map_index(3, i => phones[i].upload(uploads[i])))

    for i, phone in phones {
      again = phone.upload(uploads[i])
      expect again.status() == 200
      if first[i].end is :status(200) { expect again.int_at("repeated") == 2 }
    }

    expect walk.counts() == [4, 2, 0, 2]
  })
}

test "a report that's struck stops counting, even if it's uploaded again" {
  with_lakes([1], walk => {
    (finish, now) = (walk.marshal_at("finish"), Clock.now())
    walk.marshal_at("start").scan([1], ago(1h))
    finish.scan([1], now)
    finish.withdraw([1], now)
    expect walk.strike_sighting(1, "mill", now).status() == 404
    expect walk.strike_sighting(1, "finish", now).status() == 204
    expect finish.upload(scans([1], now)).int_at("repeated") == 1
    expect walk.counts() == [1, 0, 1, 0]

    expect walk.strike_withdrawal(1, now).status() == 204
    expect walk.counts() == [1, 0, 0, 1]
  })
}

test "a sighting can be struck by the time that's shown for it" {
  with_lakes([1], walk => {
    _ = walk.marshal_at("mill").upload([spelled_scan("1", `"2027-03-01T09:30:00.123456+01:00"`)])
    shown = walk.page_of(1).text_at("sightings.0.at")
    expect walk.strike_sighting(1, "mill", shown).status() == 204
  })
}

type Order = forward | backward | at_once

// Sends one report from each of two phones, in the given order, when there's room for just one.
// Returns which was kept, having checked that the other phone was told, and that repeats agree.
fn race_for_last_place(order: Order, reason: Str, send: concurrent fn(Int) -> Reply) -> Int {
  replies: List<Reply> = match order {
    :forward => [send(0), send(1)]
    :backward => [send(1), send(0)].reversed()
    :at_once => simulate(only: [], () => tasks.map_index(2, i => send(i)))
  }

  kept = if replies[0].int_at("recorded") == 1 { 0 } else { 1 }
  expect (order, kept) is (:forward, 0) | (:backward, 1) | (:at_once, _)
  expect replies[kept].int_at("recorded") == 1 and send(kept).int_at("repeated") == 1
  for refused in [replies[1 - kept], send(1 - kept)] {
    expect refused.int_at("recorded") == 0 and refused.text_at("refused.0.reason") == reason
  }

  kept
}

// The next two tests show where the order of uploads does matter: see rule 5 in NOTES.md.
test "a badge's 200th report is the first to come, and the other gets in once there's room" {
  order = each(Order.all)
  with_lakes([1], walk => {
    (gate, mill, now) = (walk.marshal_at("start"), walk.marshal_at("mill"), Clock.now())
    filled = gate.upload(List.filled_by(199, n => now - 1h - 1s * n).flat_map(at => scans([1], at)))
    expect filled.int_at("recorded") == 199

    // They dropped out at the start, and then walked to the mill after all.
    (withdrawal, sighting) = (scans([1], now - 50m), scans([1], now))
    kept = race_for_last_place(order, "too_many_reports", i => {
      if i == 0 { gate.upload(withdrawals: withdrawal) } else { mill.upload(sighting) }
    })

    expect walk.counts() == if kept == 0 { [1, 0, 1, 0] } else { [1, 0, 0, 1] }

    // A refused sighting stands, and a refused withdrawal doesn't.
    expect walk.online_checkpoints() == if kept == 0 { ["start"] } else { ["start", "mill"] }
    if kept == 0 {
      expect reasons_in(mill.refusals(), "refusals") == ["1 too_many_reports"]
    }

    expect walk.strike_sighting(1, "start", now - 1h).status() == 204
    if kept == 0 { mill.scan([1], now) } else { gate.withdraw([1], now - 50m) }
    expect walk.online_checkpoints() == ["start", "mill"]
    page = walk.page_of(1)
    expect page.int_at("sightings.size") == 199 and page.int_at("withdrawals.size") == 1
    expect walk.counts() == [1, 0, 0, 1] and page.text_at("sightings.198.checkpoint") == "mill"
  })
}

test "a walk's 20,000th badge is the first to come, and a full walk still takes known badges" {
  set_time_limit(2m)
  order = each(Order.forward, :backward)
  with_lakes([], walk => {
    for badges in List.filled_by(19_999, n => n + 1).chunks(1000) {
      expect walk.register(numbered(badges)).status() == 204
    }

    (mill, finish, now) = (walk.marshal_at("mill"), walk.marshal_at("finish"), Clock.now())
    kept = race_for_last_place(order, "too_many_walkers", i => {
      if i == 0 { mill.upload(scans([30_000], now)) } else { finish.upload(scans([30_001], now)) }
    })

    expect walk.listed("status=out") == if kept == 0 { [30_000] } else { List<Int>() }
    expect walk.listed("status=finished") == if kept == 1 { [30_001] } else { List<Int>() }
    expect walk.online_checkpoints() == [if kept == 0 { "mill" } else { "finish" }]

    mixed = mill.upload(scans([40_000, 19_999], now))
    expect mixed.int_at("recorded") == 1 and mixed.int_at("refused.0.badge") == 40_000

    set_up(other_lakes).marshal_at("mill").scan([40_000], Clock.now())
  })
}

test "an upload of 1,001 sightings is refused whole, and 201 walkers take two pages" {
  with_hills((walk, phones) => {
    expect walk.revoke(phones.mill.phone_id).status() == 204
    (mill, badges) = (walk.marshal_at("mill"), List.filled_by(1001, n => n + 1))
    expect mill.upload(scans(badges, ago(5m))).status() == 400
    expect walk.counts() == [0, 0, 0, 0] and mill.refused_badges() == [] and mill.is_offline()

    mill.scan(badges[..201], ago(5m))
    first = walk.get("walkers")
    expect badges_in(first, "walkers") == badges[..200]

    second = walk.get("walkers?cursor={first.text_at("next")}")
    expect badges_in(second, "walkers") == [201] and second.json_at("next") == "null"
    for limit in [0, 1001] { expect walk.get("walkers?limit={limit}").status() == 400 }
  })
}
