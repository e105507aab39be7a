// Who may call each route, and what a marshal is never told.
import tasks
import server/access_test { Customer }
import server/request_search
import server/scenarios { TestClient, anonymous }
import server/two_worlds
import ../main { with_server }
import ./helpers {
  Entrant, NewWalk, Timing, Walk, ago, ann, coordinator, error_of, lakes, other_lakes, scans,
  set_up, with_hills, with_lakes,
}

with scenarios

test "a phone's key signs it in as a marshal, until it's revoked" {
  with_lakes([], walk => {
    other = set_up(other_lakes)
    expect walk.issue_key("pub").status() == 404

    mill = walk.marshal_at("mill")
    expect mill.client.get("{walk.path()}/phones").status() == 403
    expect walk.get("phones").text_at("phones.0.checkpoint") == "mill"
    expect other.get("phones").int_at("phones.size") == 0

    expect other.revoke(mill.phone_id).status() == 404
    expect walk.revoke(mill.phone_id).status() == 204
    expect mill.client.get("{walk.path()}/phones").status() == 401
  })
}

test "an upload that meets the revoking of its key is either kept or refused, and the next is refused" {
  with_lakes([1, 2], walk => {
    mill = walk.marshal_at("mill")
    id = walk.get("phones").text_at("phones.0.id")
    (revoked, upload) = simulate(
      only: [],
      () => tasks.all(() => walk.revoke(id), () => mill.upload(scans([1], Clock.now()))),
    )

    expect revoked.status() == 204 and mill.upload(scans([2], Clock.now())).status() == 401
    expect (upload.status(), walk.counts()[0]) is (200, 1) | (401, 0)
    expect walk.get("phones").int_at("phones.size") == 0
  })
}

test "a marshal only reports for their own checkpoint" {
  with_lakes([1], walk => {
    for stranger in [walk.marshal_at("mill"), set_up(other_lakes).marshal_at("finish")] {
      finish = walk.acting_at("finish", by: stranger.client)
      expect finish.upload(scans([1], Clock.now())).status() == 403
    }

    expect walk.counts() == [0, 0, 0, 0]
  })
}

test "a marshal can't see, close or reopen another checkpoint" {
  with_lakes([], walk => {
    stranger = walk.acting_at("start", by: walk.marshal_at("mill").client)
    expect stranger.look().status() == 403 and stranger.close().status() == 403
    expect stranger.reopen().status() == 403
  })
}

test "a checkpoint's overdue list refuses callers and unknown names as its view does" {
  with_hills((walk, phones) => {
    mill = phones.mill.client
    expect mill.get("{walk.path()}/overdue").status() == 403

    revoked = walk.marshal_at("mill")
    expect revoked.overdue().status() == 200
    _ = walk.revoke(revoked.phone_id)

    for (caller, status) in [
      (walk.acting_at("ridge", by: mill), 403),
      (walk.acting_at("barn", by: mill), 403),
      (set_up(lakes).acting_at("mill", by: mill), 403),
      (walk.acting_at("mill", by: anonymous()), 401),
      (revoked, 401),
      (walk.acting_at("barn"), 404),
      (Walk { name: "moors" }.acting_at("mill"), 404),
    ] {
      expect caller.overdue().status() == status
      expect error_of(caller.overdue()) == error_of(caller.look())
    }
  })
}

test "nothing that a marshal is sent depends on walkers' names or phone numbers" {
  set_time_limit(5m)
  two_worlds.run(with_server, worlds => {
    walk = set_up(lakes)
    _ = walk.put_loop("short", "start mill bridge finish")
    (gate, mill, finish) =
      (walk.marshal_at("start"), walk.marshal_at("mill"), walk.marshal_at("finish"))
    registered = worlds.secretly_either(
      owner: coordinator(),
      outsiders: [gate.client, mill.client],
      () => walk.register([1, 2, 3, 4].map(badge => Entrant { ..ann(badge), name: "Ann Archer" })),
      () => walk.register([1, 2, 3, 4].map(badge => Entrant {
        badge,
        name: "Zbigniew",
        phone: some(none),
      })),
    )

    expect registered.status() == 204
    gate.scan([1, 2, 3, 99], ago(3h))
    finish.scan([2], Clock.now())
    for name in ["short", "medium"] { _ = gate.upload(scans([1, 99], ago(3h), Text(name))) }
    left = scans([3], ago(1h))
    for outcome in ["recorded", "repeated"] {
      expect mill.upload(withdrawals: left).int_at(outcome) == 1
    }

    expect mill.upload(scans([1], Clock.now() + 1h)).int_at("refused.size") == 1
    expect gate.close().status() == 409
    expect gate.look().int_at("still_to_come") == 1
    for outsider in [gate, mill] {
      expect outsider.overdue_badges() == [1, 99]
      expect walk.put_loop("short", "", by: outsider.client).status() == 403
    }

    _ = walk.set_no_show(4)
    expect gate.close().status() == 204 and mill.close().status() == 409
    worlds.also_get([
      gate.path,
      mill.path,
      "{gate.path}/overdue",
      "{mill.path}/overdue",
      "{walk.path()}/overdue",
      "{walk.path()}/walkers/1",
      "{walk.path()}/walkers?awaited_at=mill",
    ])
  })
}

// To the next two tests, a customer is one walk and its marshals. They find each route by
// themselves, and this sends the requests that they couldn't make up.
fn set_up_customer(name: Str) -> Customer {
  timing = Timing { minutes_per_km: 12, grace_minutes: 5, offline_minutes: 20 }
  walk = set_up(NewWalk { ..lakes, name, timing })
  _ = walk.put_loop(name, "start mill bridge finish")
  _ = walk.register([1, 2].map(badge => Entrant { ..ann(badge, Text(name)), name }))

  (gate, mill, earlier) = (walk.marshal_at("start"), walk.marshal_at("mill"), ago(2h))
  gate.scan([1, 3], ago(3h))
  mill.scan([1], earlier)
  expect walk.strike_sighting(1, "mill", earlier).status() == 204
  _ = walk.withdraw_by_call(3, earlier)
  expect walk.strike_withdrawal(3, earlier).status() == 204
  _ = walk.listed("awaited_at=mill&loop={name}")
  _ = walk.switch_by_call(1, Text(name), earlier)
  _ = walk.set_no_show(2)
  expect gate.close().status() == 204

  ahead = Clock.now() + 1h
  expect mill.upload(scans([1, 2], ahead)).int_at("refused.size") == 2
  expect mill.dismiss(scans([2], ahead)).status() == 204

  spare = walk.marshal_at("start")
  revoke = coordinator().new_request("DELETE", "{walk.path()}/phones/{spare.phone_id}", "")
  Customer {
    people: [gate.client, mill.client],
    staff: [coordinator()],
    staff_only: [
      "/walks",
      "/walks/:walk",
      "/walks/:walk/overdue",
      "/walks/:walk/loops/*",
      "/walks/:walk/phones/*",
      "/walks/:walk/walkers/*",
      "/walks/:walk/checkpoints/:checkpoint/phones",
      "/walks/:walk/checkpoints/:checkpoint/refusals",
      "/walks/:walk/checkpoints/:checkpoint/dismissals",
    ],
    leavers: [(TestClient { ..spare.client, name: "{name}-spare" }, revoke)],
  }
}

test "marshals can't use the coordinator's routes, or another walk's" {
  set_time_limit(5m)
  access_test.run(with_server, set_up_customer)
}

test "no sequence of requests breaks a rule or causes a panic" (seed: request_search.Seed) {
  request_search.run(with_server, seed, set_up_customer)
}
