// How a stretch's usual time is planned and learned, and what that does to alarms.
import json
import server/scenarios { wait }
import ../main { with_server }
import ./helpers {
  NewWalk, Phones, Timing, Walk, ago, crash_and_restart, lakes, other_lakes, set_up, stretches_of,
  with_hills,
}

with scenarios

fn usual_seconds_from_start(walk: Walk) -> Int { walk.board().int_at("stretches.0.usual_seconds") }

test "a walk's own pace and grace period set its arrivals and alarms" {
  (pace, grace) = each((3, 240), (22, 7), (60, 1))
  with_server(() => {
    timing = Timing { minutes_per_km: pace, grace_minutes: grace, offline_minutes: 33 }
    (walk, other) = (set_up(NewWalk { ..lakes, timing }), set_up(other_lakes))
    crash_and_restart()

    (mill, now, to_mill) = (walk.marshal_at("mill"), Clock.now(), 2m * pace)
    walk.marshal_at("start").scan([1], now)
    expect usual_seconds_from_start(walk) == to_mill.seconds()
    expect usual_seconds_from_start(other) == 30 * 60
    expect mill.look().json_at("expected.latest") == json.encode(now + to_mill)
    expect walk.overdue_after(1) == now + 3m * pace + 1m * grace

    wait(3m * pace + 1m * grace - 10s)
    expect walk.overdue_badges() == []
    wait(11s)
    expect walk.overdue_badges() == [1]
  })
}

// To the bridge it's 2 km directly, 2.2 km by the farm, or 8 km by the ridge.
const detour = NewWalk {
  name: "detour",
  checkpoints: ["start", "farm", "ridge", "bridge", "finish"],
  stretches: stretches_of([
    ("start", "bridge", 2000),
    ("start", "farm", 1000),
    ("farm", "bridge", 1200),
    ("start", "ridge", 4000),
    ("ridge", "bridge", 4000),
    ("bridge", "finish", 4000),
  ]),
}

test "taking the longest of three ways unseen doesn't put off a walker's alarm" {
  with_server(() => {
    // They kept to the plan by the ridge, and have now been two hours on a stretch of one.
    walk = set_up(detour)
    walk.marshal_at("start").scan([1], ago(4h))
    walk.marshal_at("bridge").scan([1], ago(2h))
    expect walk.overdue_badges() == [1]
  })
}

// To the bridge it's 8 km directly, 3 km by the farm, or 7.5 km by the farm and the ridge.
const short_cut = NewWalk {
  name: "short-cut",
  checkpoints: ["start", "farm", "ridge", "bridge", "finish"],
  stretches: stretches_of([
    ("start", "bridge", 8000),
    ("start", "farm", 1500),
    ("farm", "bridge", 1500),
    ("farm", "ridge", 3000),
    ("ridge", "bridge", 3000),
    ("bridge", "finish", 4000),
  ]),
}

test "others taking a short cut unseen don't make a walker on the long way overdue" {
  with_server(() => {
    // Three kept to the plan by the farm. The fourth has half an hour of the long way left.
    walk = set_up(short_cut)
    walk.marshal_at("start").scan([1, 2, 3, 4], ago(90m))
    walk.marshal_at("bridge").scan([1, 2, 3], ago(45m))
    expect walk.overdue_badges() == [] and usual_seconds_from_start(walk) == 120 * 60
  })
}

// Uploads a badge's sightings at the start and the mill in turn, at these minutes before now.
fn go_to_and_fro(phones: Phones, badge: Int, minutes: [Int], now: Moment) {
  for i, before in minutes {
    phone = if i % 2 == 0 { phones.start } else { phones.mill }
    phone.scan([badge], now - 1m * before)
  }
}

test "a walker who repeats a stretch isn't two of the three that its usual time needs" {
  with_hills((walk, phones) => {
    now = Clock.now()
    go_to_and_fro(phones, 1, [400, 320, 260, 180], now)
    go_to_and_fro(phones, 2, [100, 70], now)
    go_to_and_fro(phones, 3, [90], now)
    expect usual_seconds_from_start(walk) == 1800 and walk.overdue_since(3) == now - 30m
  })
}

test "a walker who repeats a stretch counts in its median by their first time" {
  with_hills((walk, phones) => {
    now = Clock.now()
    go_to_and_fro(phones, 1, [400, 380, 260, 180], now)
    go_to_and_fro(phones, 2, [100, 75], now)
    go_to_and_fro(phones, 3, [100, 60], now)
    expect usual_seconds_from_start(walk) == 1500
  })
}
