// These tests run the real server on a simulated network, disk and clock.
import json
import tasks
import server/scenarios { Reply, TestClient, anonymous, as_user, kill, start, wait }

with scenarios

pub const token = "the-coordinators-token"

pub fn with_server(scene: fn()) {
  scenarios.run(main, settings: ["COORDINATOR_TOKEN={token}"], scene)
}

fn coordinator() -> TestClient {
  as_user("coordinator").with_header("authorization", "Bearer {token}")
}

// start ─2 km─ mill ─4 km─ ridge ─2 km─ tarn ─2 km─ bridge ─1 km─ finish
//                └────────────────2 km────────────────┘
fn plan(name: Str) -> Text {
  """
    \{"name":"{name}","checkpoints":["start","mill","ridge","tarn","bridge","finish"],"stretches":[
      \{"from":"start","to":"mill","meters":2000},\{"from":"mill","to":"ridge","meters":4000},
      \{"from":"ridge","to":"tarn","meters":2000},\{"from":"tarn","to":"bridge","meters":2000},
      \{"from":"mill","to":"bridge","meters":2000},\{"from":"bridge","to":"finish","meters":1000}]}
    """
}

fn timed_plan(name: Str, pace: Int, grace: Int, offline: Int) -> Text {
  timing = json.object()
    .put("minutes_per_km", pace)
    .put("grace_minutes", grace)
    .put("offline_minutes", offline)
    .finish()
  plan(name).replace("]}", "],\"timing\":{timing}}")
}

fn register(badges: [Int]) -> Reply {
  walkers = badges.map(badge => "\{\"badge\":{badge},\"name\":\"Walker {badge}\"}")
  coordinator().post("/walks/hills/walkers", "\{\"walkers\":[{walkers.join(",")}]}")
}

fn issue_key(checkpoint: Str, walk: Str = "hills") -> Reply {
  coordinator().post("/walks/{walk}/checkpoints/{checkpoint}/phones", "\{\"label\":\"{walk}\"}")
}

data Marshal { client: TestClient, path: Text }

fn marshal_at(checkpoint: Str, walk: Str = "hills") -> Marshal {
  client = as_user("{walk}-{checkpoint}").with_login(issue_key(checkpoint, walk), token_at: "key")
  Marshal { client, path: "/walks/{walk}/checkpoints/{checkpoint}" }
}

// Runs a scene in which the walk "hills" has these walkers.
fn with_walk(badges: [Int], scene: fn()) {
  with_server(() => {
    expect coordinator().post("/walks", plan("hills")).status() == 201
    expect register(badges).status() == 204
    scene()
  })
}

// Uploads a list of "sightings" or "withdrawals", all at one time.
fn Marshal.report(self, list: Str, badges: [Int], at: Moment) -> Reply {
  @client.post("{@path}/reports", scans_json(list, badges, at))
}

fn scans_json(list: Str, badges: [Int], at: Moment) -> Text {
  scans = badges.map(badge => json.object().put("badge", badge).put("at", at).finish())
  "\{\"{list}\":[{scans.join(",")}]}"
}

fn Marshal.scan(self, badges: [Int], ago: Duration = 0s) {
  reply = @report("sightings", badges, Clock.now() - ago)
  expect reply.int_at("recorded") == badges.size
}

fn Marshal.look(self) -> Reply { @client.get(@path) }

fn Marshal.close(self) -> Reply { @client.post("{@path}/close", "") }

fn online_checkpoints(walk: Str) -> List<Text> {
  board = coordinator().get("/walks/{walk}")
  var names = List<Text>()
  for at in 0..board.int_at("checkpoints.size") {
    if board.json_at("checkpoints.{at}.is_offline") == "false" {
      names.push(board.text_at("checkpoints.{at}.name"))
    }
  }

  names
}

test "the board counts walkers on each stretch, and a marshal sees when the rest are due" {
  with_walk([1, 2, 3, 4, 5], () => {
    mill = marshal_at("mill")
    marshal_at("start").scan([1, 2, 3], ago: 45m)
    mill.scan([1, 2, 3], ago: 5m)
    marshal_at("start").scan([4], ago: 10m)

    board = coordinator().get("/walks/hills")
    expect board.int_at("stretches.0.usual_seconds") == 40 * 60
    expect board.json_at("stretches.0.walkers") == `{"at_least":1,"at_most":1,"likely":0}`
    expect board.text_at("stretches.2.to") == "bridge"
    expect board.json_at("stretches.2.walkers") == `{"at_least":0,"at_most":3,"likely":0}`
    expect mill.look().int_at("still_to_come") == 2
    expect mill.look().is_time_near("expected.latest", 30m)
  })
}

fn overdue_badges() -> List<Int> {
  reply = coordinator().get("/walks/hills/overdue")
  List.filled_by(reply.int_at("overdue.size"), i => reply.int_at("overdue.{i}.badge"))
}

test "walkers are overdue beside an offline checkpoint, until its phone uploads" {
  with_walk([1, 2, 3], () => {
    (gate, mill) = (marshal_at("start"), marshal_at("mill"))
    gate.scan([2], ago: 5m)
    gate.scan([1])
    wait(54m)
    expect overdue_badges() == []

    wait(7m)
    expect overdue_badges() == [2, 1]  // Whoever has been overdue the longest is first.
    reply = coordinator().get("/walks/hills/overdue")
    expect reply.text_at("overdue.0.name") == "Walker 2"
    expect reply.text_at("overdue.0.last_sightings.0.checkpoint") == "start"
    expect reply.json_at("overdue.0.offline_checkpoints").contains(`"mill"`)

    mill.scan([1], ago: 30m)
    expect overdue_badges() == [2]
    flagged = coordinator().get("/walks/hills/overdue").json_at("overdue.0.offline_checkpoints")
    expect flagged == `["start","ridge","tarn","bridge","finish"]`

    marshal_at("bridge").scan([2])  // The mill missed them.
    expect overdue_badges() == []
  })
}

fn overdue_after(badge: Int) -> Moment {
  shown = coordinator().get("/walks/hills/walkers/{badge}").json_at("overdue_after")
  json.decode<Moment>(shown)
}

test "each walker joins the overdue list at their own time, with their last three sightings" {
  with_walk([1, 2], () => {
    (gate, now) = (marshal_at("start"), Clock.now())
    for ago in [3h, 75m, 2h] { _ = gate.report("sightings", [1], now - ago) }
    _ = gate.report("sightings", [2], now - 30m)
    _ = marshal_at("mill").report("sightings", [1, 2], now)

    // 2 has kept to the plan, and 1 is taking twice as long.
    expect overdue_after(2) == now + 90m + 15m and overdue_after(1) == now + 180m + 15m
    var due = List<Int>()
    for badge in [2, 1] {
      wait(overdue_after(badge) - Clock.now() - 1s)
      expect overdue_badges() == due

      wait(2s)
      due.push(badge)
      expect overdue_badges() == due
    }

    reply = coordinator().get("/walks/hills/overdue")
    expect reply.json_at("overdue.1.overdue_since") == json.encode(now + 195m)
    expect reply.int_at("overdue.1.last_sightings.size") == 3
    for i, ago in [0s, 75m, 2h] {
      expect reply.json_at("overdue.1.last_sightings.{i}.at") == json.encode(now - ago)
    }
  })
}

test "a walk's own pace and grace period set its arrivals and alarms" {
  (pace, grace) = each((3, 240), (22, 7), (60, 1))
  with_server(() => {
    expect coordinator().post("/walks", timed_plan("hills", pace, grace, offline: 33)).status()
      == 201
    _ = coordinator().post("/walks", plan("coast"))
    kill()
    start([])

    (mill, now, to_mill) = (marshal_at("mill"), Clock.now(), 2m * pace)
    _ = marshal_at("start").report("sightings", [1], now)
    expect coordinator().get("/walks/hills").int_at("stretches.0.usual_seconds")
      == to_mill.seconds()
    expect coordinator().get("/walks/coast").int_at("stretches.0.usual_seconds") == 30 * 60
    expect mill.look().json_at("expected.latest") == json.encode(now + to_mill)
    expect overdue_after(1) == now + 3m * pace + 1m * grace

    wait(3m * pace + 1m * grace - 10s)
    expect overdue_badges() == []
    wait(11s)
    expect overdue_badges() == [1]
  })
}

// Sets up "hills" with a route of its own. Its checkpoints are start, farm, ridge, bridge and
// finish.
fn set_up_route(stretches: [(Str, Str, Int)]) {
  listed_stretches = stretches.map(((from, to, meters)) => {
    json.object().put("from", from).put("to", to).put("meters", meters).finish()
  })

  names = `["start","farm","ridge","bridge","finish"]`
  body =
    "\{\"name\":\"hills\",\"checkpoints\":{names},\"stretches\":[{listed_stretches.join(",")}]}"
  expect coordinator().post("/walks", body).status() == 201
}

test "taking the longest of three ways unseen doesn't put off a walker's alarm" {
  with_server(() => {
    // To the bridge it's 2 km directly, 2.2 km by the farm, or 8 km by the ridge.
    set_up_route([
      ("start", "bridge", 2000),
      ("start", "farm", 1000),
      ("farm", "bridge", 1200),
      ("start", "ridge", 4000),
      ("ridge", "bridge", 4000),
      ("bridge", "finish", 4000),
    ])

    // They kept to the plan by the ridge, and have now been two hours on a stretch of one.
    marshal_at("start").scan([1], ago: 4h)
    marshal_at("bridge").scan([1], ago: 2h)
    expect overdue_badges() == [1]
  })
}

test "others taking a short cut unseen don't make a walker on the long way overdue" {
  with_server(() => {
    // To the bridge it's 8 km directly, 3 km by the farm, or 7.5 km by the farm and the ridge.
    set_up_route([
      ("start", "bridge", 8000),
      ("start", "farm", 1500),
      ("farm", "bridge", 1500),
      ("farm", "ridge", 3000),
      ("ridge", "bridge", 3000),
      ("bridge", "finish", 4000),
    ])

    // Three kept to the plan by the farm. The fourth has half an hour of the long way left.
    marshal_at("start").scan([1, 2, 3, 4], ago: 90m)
    marshal_at("bridge").scan([1, 2, 3], ago: 45m)
    expect overdue_badges() == []
    expect coordinator().get("/walks/hills").int_at("stretches.0.usual_seconds") == 120 * 60
  })
}

test "the coordinator sees one walker's trail, missed scans and way ahead" {
  with_walk([1], () => {
    marshal_at("start").scan([1], ago: 90m)
    marshal_at("ridge").scan([1])
    reply = coordinator().get("/walks/hills/walkers/1")
    expect reply.text_at("status") == "out" and reply.json_at("phone") == "null"
    expect reply.json_at("missed_scans") == `["mill"]`
    expect reply.json_at("possible_stretches") == `[{"from":"ridge","to":"tarn"}]`
    expect reply.text_at("expected.2.checkpoint") == "finish"
    expect reply.is_time_near("expected.2.latest", 75m) and reply.is_time_near("overdue_after", 1h)
  })
}

fn listed(query: Str) -> List<Int> {
  reply = coordinator().get("/walks/hills/walkers?{query}")
  List.filled_by(reply.int_at("walkers.size"), i => reply.int_at("walkers.{i}.badge"))
}

test "the coordinator can list who is keeping a checkpoint open" {
  with_walk([1, 2, 3, 10], () => {
    marshal_at("mill").scan([1, 10], ago: 30m)
    marshal_at("bridge").scan([1, 2])
    expect listed("awaited_at=ridge") == [3, 10]
    expect listed("status=not_started") == [3]
    expect coordinator().get("/walks/hills/walkers?awaited_at=pub").status() == 400

    next = coordinator().get("/walks/hills/walkers?status=out&limit=2").text_at("next")
    expect listed("status=out&limit=2") == [1, 2] and listed("status=out&cursor={next}") == [10]
  })
}

// Runs a scene on README.md's route, with a phone at each checkpoint that has just been heard.
//
// start ─2 km─ mill ─4 km─ ridge ─3 km─ finish
//                └─────────2 km──────────┘
fn with_phones(badges: [Int], scene: fn([Marshal; 4])) {
  with_server(() => {
    short_plan = """
      \{"name":"hills","checkpoints":["start","mill","ridge","finish"],"stretches":[
        \{"from":"start","to":"mill","meters":2000},\{"from":"mill","to":"finish","meters":2000},
        \{"from":"mill","to":"ridge","meters":4000},\{"from":"ridge","to":"finish","meters":3000}]}
      """
    expect coordinator().post("/walks", short_plan).status() == 201
    expect register(badges).status() == 204

    phones = [marshal_at("start"), marshal_at("mill"), marshal_at("ridge"), marshal_at("finish")]
    for phone in phones { phone.check_in() }
    scene(phones)
  })
}

fn Marshal.check_in(self) {
  expect @client.post("{@path}/reports", "\{}").status() == 200
}

fn put_loop(name: Str, stops: Str) -> Reply {
  checkpoints = stops.words().map(stop => Text(stop))
  coordinator()
    .put("/walks/hills/loops/{name}", json.object().put("checkpoints", checkpoints).finish())
}

// Runs a scene as `with_phones` does, with a short loop and a long one.
fn with_loops(scene: fn([Marshal; 4])) {
  with_phones([], phones => {
    expect put_loop("short", "start mill finish").status() == 204
    expect put_loop("long", "start mill ridge finish").status() == 204
    scene(phones)
  })
}

fn refusal_of(reply: Reply) -> Text { "{reply.status()} {reply.text_at("error")}" }

// Registers each badge under the name Ann, with its loop if it has one.
fn register_for(entrants: [(Int, Str?)], phone: Str = "555 0100") -> Reply {
  walkers = entrants.map(((badge, chosen)) => {
    entrant = json.object().put("badge", badge).put("name", "Ann").put("phone", phone)
    if chosen is some(name) { entrant.put("loop", name).finish() } else { entrant.finish() }
  })

  coordinator().post("/walks/hills/walkers", "\{\"walkers\":[{walkers.join(",")}]}")
}

fn page_of(badge: Int) -> Reply { coordinator().get("/walks/hills/walkers/{badge}") }

fn loop_of(badge: Int) -> Text? { json.parse(page_of(badge).body).at("loop").opt_text() }

// Returns none unless they're on the overdue list.
fn overdue_since(badge: Int) -> Moment? {
  place = try overdue_badges().find(badge)
  json.decode<Moment>(
    coordinator().get("/walks/hills/overdue").json_at("overdue.{place}.overdue_since")
  )
}

fn switch_by_call(badge: Int, chosen: Str?, at: Moment) -> Reply {
  body = "\{\"at\":\"{at}\",\"loop\":{chosen.map(name => json.quote(name)) else "null"}}"
  coordinator().put("/walks/hills/walkers/{badge}/switch", body)
}

fn arrivals_json(arrivals: [(Str, Moment)]) -> Text {
  items = arrivals.map(((checkpoint, at)) => {
    json.object().put("checkpoint", checkpoint).put("earliest", at).put("latest", at).finish()
  })

  "[{items.join(",")}]"
}

fn likely_of(badge: Int) -> Text? {
  page = page_of(badge)
  if page.json_at("likely_stretch") == "null" { return none }
  "{page.text_at("likely_stretch.from")} to {page.text_at("likely_stretch.to")}"
}

// Returns how many are still to come, and how many of those are likely to.
fn Marshal.to_come(self) -> (Int, Int) {
  view = @look()
  (view.int_at("still_to_come"), view.int_at("likely_to_come"))
}

test "at a fork, each walker is judged by their own loop" {
  with_loops(phones => {
    now = Clock.now()
    _ = register_for([(1, "short"), (2, "long"), (3, none)])
    _ = phones[1].report("sightings", [1, 2, 3], now - 70m)
    expect overdue_badges() == [1] and overdue_since(1) == now - 10m
    expect [1, 2, 3].map(badge => overdue_after(badge)) == [now - 10m, now + 35m, now + 35m]

    entry = coordinator().get("/walks/hills/overdue")
    expect entry.text_at("overdue.0.loop") == "short"
    expect entry.json_at("overdue.0.likely_stretch") == `{"from":"mill","to":"finish"}`
    expect page_of(1).json_at("expected") == arrivals_json([("finish", now - 40m)])
    expect page_of(2).json_at("expected")
      == arrivals_json([("ridge", now - 10m), ("finish", now + 35m)])
    expect page_of(1).json_at("possible_stretches") == page_of(3).json_at("possible_stretches")

    expect phones[2].to_come() == (3, 2) and phones[3].to_come() == (3, 3)

    // The stretches are from the start, from the mill to the finish and the ridge, and from there.
    board = coordinator().get("/walks/hills")
    expect [0, 1, 2, 3].map(at => board.int_at("stretches.{at}.walkers.likely")) == [0, 1, 1, 0]
    expect board.int_at("unplaced") == 1 and listed("loop=long") == [2]
  })
}

test "a checkpoint off a walker's loop still waits for them, and they may turn up there" {
  with_loops(phones => {
    (ridge, now) = (phones[2], Clock.now())
    _ = register_for([(7, "short")])
    _ = phones[1].report("sightings", [7], now - 60m)
    expect phones[0].close().status() == 204
    expect ridge.to_come() == (1, 0) and ridge.look().json_at("expected") == "null"
    expect refusal_of(ridge.close()) == "409 walkers_to_come"

    _ = ridge.report("sightings", [7], now)
    expect loop_of(7) == "short" and overdue_after(7) == now + 82m + 30s
    expect likely_of(7) is none and coordinator().get("/walks/hills").int_at("unplaced") == 1
  })
}

test "a walker is likely to be past an offline checkpoint once they were due there" {
  with_loops(phones => {
    now = Clock.now()
    _ = register_for([(1, "long"), (2, "long")])
    for (badge, ago) in [(1, 70m), (2, 50m)] {
      _ = phones[1].report("sightings", [badge], now - ago)
    }

    expect likely_of(1) == "mill to ridge" and likely_of(2) == "mill to ridge"
    expect overdue_after(1) == now + 35m and overdue_after(2) == now + 55m

    issued = json.parse(coordinator().get("/walks/hills/phones").body)
    for name in ["ridge", "finish"] {
      for phone in issued.at("phones")
          .items()
          .filter(each => each.at("checkpoint").text() == name) {
        expect coordinator().delete("/walks/hills/phones/{phone.at("id").text()}").status() == 204
      }

      expect likely_of(1) == "ridge to finish" and likely_of(2) == "mill to ridge"
      expect overdue_after(1) == now + 35m and overdue_after(2) == now + 55m
    }
  })
}

test "an entrant who hasn't been seen is awaited everywhere, but only likely along their loop" {
  with_loops(phones => {
    ridge = phones[2]
    for (name, likely) in [("short", 0), ("long", 1)] {
      _ = register_for([(7, name)])
      expect ridge.to_come() == (1, likely)
      expect listed("status=not_started") == [7] and likely_of(7) is none
    }

    for (chosen, likely) in [(some("short"), 0), (none, 1)] {
      _ = switch_by_call(7, chosen, Clock.now())
      expect ridge.to_come() == (1, likely)
      expect listed("status=not_started") == [7] and likely_of(7) is none
    }
  })
}

fn Marshal.overdue(self) -> Reply { @client.get("{@path}/overdue") }

// Returns the badges on a checkpoint's list, which mustn't have been cut short.
fn Marshal.overdue_badges(self) -> List<Int> {
  reply = @overdue()
  expect reply.int_at("overdue.size") == reply.int_at("total")
  List.filled_by(reply.int_at("total"), i => reply.int_at("overdue.{i}.badge"))
}

test "a checkpoint lists the overdue walkers that it waits for, or was the last to see" {
  with_loops(phones => {
    ([gate, mill, ridge, finish], now) = (phones, Clock.now())
    for (phone, badge, ago) in [(gate, 1, 70m), (mill, 2, 125m), (ridge, 3, 120m), (mill, 4, 10m)] {
      _ = phone.report("sightings", [badge], now - ago)
    }

    expect gate.overdue_badges() == [1] and mill.overdue_badges() == [2, 1]
    for phone in [ridge, finish] { expect phone.overdue_badges() == [3, 2, 1] }

    sighting = json.object().put("checkpoint", "mill").put("at", now - 125m).finish()
    expect mill.overdue().json_at("overdue.0.overdue_since") == json.encode(now - 20m)
    expect mill.overdue().json_at("overdue.0.last_sightings") == "[{sighting}]"

    finish.scan([2])
    _ = mill.report("withdrawals", [1], now)
    for _ in 0..2 {
      for phone in [gate, mill] { expect phone.overdue().body == `{"overdue":[],"total":0}` }
      for phone in [ridge, finish] { expect phone.overdue_badges() == [3] }
      kill()
      start([])
    }
  })
}

test "a checkpoint lists a walker whatever their loop, and only names them to the coordinator" {
  with_loops(phones => {
    now = Clock.now()
    _ = register_for([(7, "short")])
    _ = phones[1].report("sightings", [7], now - 70m)
    expect overdue_since(7) == now - 10m
    expect Marshal { ..phones[0], client: coordinator() }.overdue_badges() == []

    entry = coordinator().get("/walks/hills/overdue").json_at("overdue.0")
    details = `"name":"Ann","phone":"555 0100"`
    expect entry.contains(details)
    for phone in phones[1..] {
      expect Marshal { ..phone, client: coordinator() }.overdue().json_at("overdue") == "[{entry}]"
      expect phone.overdue().json_at("overdue")
        == "[{entry.replace(details, `"name":null,"phone":null`)}]"
    }
  })
}

test "a checkpoint's overdue list has the first 100 of its own walkers, and counts them all" {
  with_loops(phones => {
    for badge in 1..=101 { phones[0].scan([badge], ago: 70m + 1m * badge) }
    expect overdue_badges().size == 101

    // This one heads the walk's list, but is beyond the mill.
    for beyond in [List<Int>(), [102]] {
      phones[2].scan(beyond, ago: 10h)
      reply = phones[1].overdue()
      expect reply.int_at("overdue.size") == 100 and reply.int_at("total") == 101
      for i in 0..100 { expect reply.int_at("overdue.{i}.badge") == 101 - i }
      expect phones[3].overdue().int_at("total") == 101 + beyond.size
    }
  })
}

test "a closed or offline checkpoint has its overdue list, and reading it isn't being heard" {
  with_loops(phones => {
    gate = phones[0]
    gate.scan([1], ago: 70m)
    expect gate.close().status() == 204
    silent = marshal_at("ridge")
    wait(1m)
    heard = coordinator().get("/walks/hills/phones").body

    expect gate.overdue_badges() == [1]
    expect gate.overdue().json_at("overdue.0.offline_checkpoints") == `["start","ridge"]`
    expect silent.overdue().body == gate.overdue().body
    expect online_checkpoints("hills") == ["mill", "finish"]
    expect coordinator().get("/walks/hills/phones").body == heard
  })
}

// Uploads one sighting of a badge.
fn Marshal.saw(self, badge: Int, at: Moment) {
  expect @report("sightings", [badge], at).int_at("recorded") == 1
}

// Uploads a badge's sightings at the start and the mill in turn, at these minutes before now.
fn go_to_and_fro(phones: [Marshal], badge: Int, minutes: [Int], now: Moment) {
  for i, ago in minutes { phones[i % 2].saw(badge, now - 1m * ago) }
}

fn usual_seconds_to_mill() -> Int {
  coordinator().get("/walks/hills").int_at("stretches.0.usual_seconds")
}

test "a walker who repeats a stretch isn't two of the three that its usual time needs" {
  with_loops(phones => {
    now = Clock.now()
    go_to_and_fro(phones, 1, [400, 320, 260, 180], now)
    go_to_and_fro(phones, 2, [100, 70], now)
    go_to_and_fro(phones, 3, [90], now)
    expect usual_seconds_to_mill() == 1800 and overdue_since(3) == now - 30m
  })
}

test "a walker who repeats a stretch counts in its median by their first time" {
  with_loops(phones => {
    now = Clock.now()
    go_to_and_fro(phones, 1, [400, 380, 260, 180], now)
    go_to_and_fro(phones, 2, [100, 75], now)
    go_to_and_fro(phones, 3, [100, 60], now)
    expect usual_seconds_to_mill() == 1500
  })
}
