// The walk's overdue list, and each checkpoint's.
import json
import server/scenarios { wait }
import ./helpers {
  Marshal, Phones, ago, ann, badges_in, coordinator, crash_and_restart, reports_json, with_hills,
  with_lakes,
}

with scenarios

test "walkers are overdue beside an offline checkpoint, until its phone uploads" {
  with_lakes([1, 2, 3], walk => {
    (gate, mill) = (walk.marshal_at("start"), walk.marshal_at("mill"))
    gate.scan([2], ago(5m))
    gate.scan([1], Clock.now())
    wait(54m)
    expect walk.overdue_badges() == []

    wait(7m)
    expect walk.overdue_badges() == [2, 1]  // Whoever has been overdue the longest is first.
    reply = walk.overdue()
    expect reply.text_at("overdue.0.name") == "Walker 2"
    expect reply.text_at("overdue.0.last_sightings.0.checkpoint") == "start"
    expect reply.json_at("overdue.0.offline_checkpoints").contains(`"mill"`)

    mill.scan([1], ago(30m))
    expect walk.overdue_badges() == [2]
    expect walk.overdue().json_at("overdue.0.offline_checkpoints")
      == `["start","ridge","tarn","bridge","finish"]`

    walk.marshal_at("bridge").scan([2], Clock.now())  // The mill missed them.
    expect walk.overdue_badges() == []
  })
}

test "each walker joins the overdue list at their own time, with their last three sightings" {
  with_lakes([1, 2], walk => {
    (gate, now) = (walk.marshal_at("start"), Clock.now())
    for since in [3h, 75m, 2h] { gate.scan([1], now - since) }
    gate.scan([2], now - 30m)
    walk.marshal_at("mill").scan([1, 2], now)

    // 2 has kept to the plan, and 1 is taking twice as long.
    expect walk.overdue_after(2) == now + 90m + 15m and walk.overdue_after(1) == now + 180m + 15m
    var due = List<Int>()
    for badge in [2, 1] {
      wait(walk.overdue_after(badge) - Clock.now() - 1s)
      expect walk.overdue_badges() == due

      wait(2s)
      due.push(badge)
      expect walk.overdue_badges() == due
    }

    expect walk.overdue_since(1) == now + 195m
    expect walk.overdue().json_at("overdue.1.last_sightings")
      == reports_json([("mill", now), ("start", now - 75m), ("start", now - 2h)])
  })
}

test "a checkpoint lists the overdue walkers that it waits for, or was the last to see" {
  with_hills((_, phones) => {
    (Phones { start: gate, mill, ridge, finish }, now) = (phones, Clock.now())
    gate.scan([1], now - 70m)
    mill.scan([2], now - 125m)
    ridge.scan([3], now - 120m)
    mill.scan([4], now - 10m)
    expect gate.overdue_badges() == [1] and mill.overdue_badges() == [2, 1]
    for phone in [ridge, finish] { expect phone.overdue_badges() == [3, 2, 1] }

    expect mill.overdue().json_at("overdue.0.overdue_since") == json.encode(now - 20m)
    expect mill.overdue().json_at("overdue.0.last_sightings")
      == reports_json([("mill", now - 125m)])

    finish.scan([2], Clock.now())
    mill.withdraw([1], now)
    for _ in 0..2 {
      for phone in [gate, mill] { expect phone.overdue().body == `{"overdue":[],"total":0}` }
      for phone in [ridge, finish] { expect phone.overdue_badges() == [3] }
      crash_and_restart()
    }
  })
}

test "a checkpoint lists a walker whatever their loop, and only names them to the coordinator" {
  with_hills((walk, phones) => {
    now = Clock.now()
    _ = walk.register([ann(7, "short")])
    phones.mill.scan([7], now - 70m)
    expect walk.overdue_since(7) == now - 10m
    expect walk.acting_at("start").overdue_badges() == []

    entry = walk.overdue().json_at("overdue.0")
    details = `"name":"Ann","phone":"555 0100"`
    expect entry.contains(details)
    for phone in [phones.mill, phones.ridge, phones.finish] {
      expect Marshal { ..phone, client: coordinator() }.overdue().json_at("overdue") == "[{entry}]"
      expect phone.overdue().json_at("overdue")
        == "[{entry.replace(details, `"name":null,"phone":null`)}]"
    }
  })
}

test "a checkpoint's overdue list has the first 100 of its own walkers, and counts them all" {
  with_hills((walk, phones) => {
    for badge in 1..=101 { phones.start.scan([badge], ago(70m + 1m * badge)) }
    expect walk.overdue_badges().size == 101

    // This one heads the walk's list, but is beyond the mill.
    for beyond in [List<Int>(), [102]] {
      phones.ridge.scan(beyond, ago(10h))
      reply = phones.mill.overdue()
      expect reply.int_at("total") == 101
      expect badges_in(reply, "overdue") == List.filled_by(100, i => 101 - i)
      expect phones.finish.overdue().int_at("total") == 101 + beyond.size
    }
  })
}

test "a closed or offline checkpoint has its overdue list, and reading it isn't being heard" {
  with_hills((walk, phones) => {
    gate = phones.start
    gate.scan([1], ago(70m))
    expect gate.close().status() == 204
    silent = walk.marshal_at("ridge")
    wait(1m)
    heard = walk.get("phones").body

    expect gate.overdue_badges() == [1]
    expect gate.overdue().json_at("overdue.0.offline_checkpoints") == `["start","ridge"]`
    expect silent.overdue().body == gate.overdue().body
    expect walk.online_checkpoints() == ["mill", "finish"]
    expect walk.get("phones").body == heard
  })
}
