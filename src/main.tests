// These tests run the real server on a simulated network, disk and clock.
import json
import tasks
import server/scenarios { Reply, TestClient, anonymous, as_user, kill, start, wait }

with scenarios

pub const token = "the-coordinators-token"

pub fn with_server(scene: fn()) {
  scenarios.run(main, settings: ["COORDINATOR_TOKEN={token}"], scene)
}

fn coordinator() -> TestClient {
  as_user("coordinator").with_header("authorization", "Bearer {token}")
}

// start ─2 km─ mill ─4 km─ ridge ─2 km─ tarn ─2 km─ bridge ─1 km─ finish
//                └────────────────2 km────────────────┘
fn plan(name: Str) -> Text {
  """
    \{"name":"{name}","checkpoints":["start","mill","ridge","tarn","bridge","finish"],"stretches":[
      \{"from":"start","to":"mill","meters":2000},\{"from":"mill","to":"ridge","meters":4000},
      \{"from":"ridge","to":"tarn","meters":2000},\{"from":"tarn","to":"bridge","meters":2000},
      \{"from":"mill","to":"bridge","meters":2000},\{"from":"bridge","to":"finish","meters":1000}]}
    """
}

fn register(badges: [Int]) -> Reply {
  walkers = badges.map(badge => "\{\"badge\":{badge},\"name\":\"Walker {badge}\"}")
  coordinator().post("/walks/hills/walkers", "\{\"walkers\":[{walkers.join(",")}]}")
}

fn issue_key(checkpoint: Str, walk: Str = "hills") -> Reply {
  coordinator().post("/walks/{walk}/checkpoints/{checkpoint}/phones", "\{\"label\":\"{walk}\"}")
}

data Marshal { client: TestClient, path: Text }

fn marshal_at(checkpoint: Str, walk: Str = "hills") -> Marshal {
  client = as_user("{walk}-{checkpoint}").with_login(issue_key(checkpoint, walk), token_at: "key")
  Marshal { client, path: "/walks/{walk}/checkpoints/{checkpoint}" }
}

// Runs a scene in which the walk "hills" has these walkers.
fn with_walk(badges: [Int], scene: fn()) {
  with_server(() => {
    expect coordinator().post("/walks", plan("hills")).status() == 201
    expect register(badges).status() == 204
    scene()
  })
}

// Uploads a list of "sightings" or "withdrawals", all at one time.
fn Marshal.report(self, list: Str, badges: [Int], at: Moment) -> Reply {
  @client.post("{@path}/reports", scans_json(list, badges, at))
}

fn scans_json(list: Str, badges: [Int], at: Moment) -> Text {
  scans = badges.map(badge => json.object().put("badge", badge).put("at", at).finish())
  "\{\"{list}\":[{scans.join(",")}]}"
}

fn Marshal.scan(self, badges: [Int], ago: Duration = 0s) {
  reply = @report("sightings", badges, Clock.now() - ago)
  expect reply.int_at("recorded") == badges.size
}

fn Marshal.close(self) -> Reply { @client.post("{@path}/close", "") }

fn online_checkpoints(walk: Str) -> List<Text> {
  board = coordinator().get("/walks/{walk}")
  var names = List<Text>()
  for at in 0..board.int_at("checkpoints.size") {
    if board.json_at("checkpoints.{at}.is_offline") == "false" {
      names.push(board.text_at("checkpoints.{at}.name"))
    }
  }

  names
}

fn overdue_badges() -> List<Int> {
  reply = coordinator().get("/walks/hills/overdue")
  List.filled_by(reply.int_at("overdue.size"), i => reply.int_at("overdue.{i}.badge"))
}

test "walkers are overdue beside an offline checkpoint, until its phone uploads" {
  with_walk([1, 2, 3], () => {
    (gate, mill) = (marshal_at("start"), marshal_at("mill"))
    gate.scan([2], ago: 5m)
    gate.scan([1])
    wait(54m)
    expect overdue_badges() == []

    wait(7m)
    expect overdue_badges() == [2, 1]  // Whoever has been overdue the longest is first.
    reply = coordinator().get("/walks/hills/overdue")
    expect reply.text_at("overdue.0.name") == "Walker 2"
    expect reply.text_at("overdue.0.last_sightings.0.checkpoint") == "start"
    expect reply.json_at("overdue.0.offline_checkpoints").contains(`"mill"`)

    mill.scan([1], ago: 30m)
    expect overdue_badges() == [2]
    flagged = coordinator().get("/walks/hills/overdue").json_at("overdue.0.offline_checkpoints")
    expect flagged == `["start","ridge","tarn","bridge","finish"]`

    marshal_at("bridge").scan([2])  // The mill missed them.
    expect overdue_badges() == []
  })
}

fn overdue_after(badge: Int) -> Moment {
  shown = coordinator().get("/walks/hills/walkers/{badge}").json_at("overdue_after")
  json.decode<Moment>(shown)
}

test "each walker joins the overdue list at their own time, with their last three sightings" {
  with_walk([1, 2], () => {
    (gate, now) = (marshal_at("start"), Clock.now())
    for ago in [3h, 75m, 2h] { _ = gate.report("sightings", [1], now - ago) }
    _ = gate.report("sightings", [2], now - 30m)
    _ = marshal_at("mill").report("sightings", [1, 2], now)

    // 2 has kept to the plan, and 1 is taking twice as long.
    expect overdue_after(2) == now + 90m + 15m and overdue_after(1) == now + 180m + 15m
    var due = List<Int>()
    for badge in [2, 1] {
      wait(overdue_after(badge) - Clock.now() - 1s)
      expect overdue_badges() == due

      wait(2s)
      due.push(badge)
      expect overdue_badges() == due
    }

    reply = coordinator().get("/walks/hills/overdue")
    expect reply.json_at("overdue.1.overdue_since") == json.encode(now + 195m)
    expect reply.int_at("overdue.1.last_sightings.size") == 3
    for i, ago in [0s, 75m, 2h] {
      expect reply.json_at("overdue.1.last_sightings.{i}.at") == json.encode(now - ago)
    }
  })
}

// Runs a scene on README.md's route, with a phone at each checkpoint that has just been heard.
//
// start ─2 km─ mill ─4 km─ ridge ─3 km─ finish
//                └─────────2 km──────────┘
fn with_phones(badges: [Int], scene: fn([Marshal; 4])) {
  with_server(() => {
    short_plan = """
      \{"name":"hills","checkpoints":["start","mill","ridge","finish"],"stretches":[
        \{"from":"start","to":"mill","meters":2000},\{"from":"mill","to":"finish","meters":2000},
        \{"from":"mill","to":"ridge","meters":4000},\{"from":"ridge","to":"finish","meters":3000}]}
      """
    expect coordinator().post("/walks", short_plan).status() == 201
    expect register(badges).status() == 204

    phones = [marshal_at("start"), marshal_at("mill"), marshal_at("ridge"), marshal_at("finish")]
    for phone in phones { phone.check_in() }
    scene(phones)
  })
}

fn Marshal.check_in(self) {
  expect @client.post("{@path}/reports", "\{}").status() == 200
}

fn put_loop(name: Str, stops: Str) -> Reply {
  checkpoints = stops.words().map(stop => Text(stop))
  coordinator()
    .put("/walks/hills/loops/{name}", json.object().put("checkpoints", checkpoints).finish())
}

// Runs a scene as `with_phones` does, with a short loop and a long one.
fn with_loops(scene: fn([Marshal; 4])) {
  with_phones([], phones => {
    expect put_loop("short", "start mill finish").status() == 204
    expect put_loop("long", "start mill ridge finish").status() == 204
    scene(phones)
  })
}

// Registers each badge under the name Ann, with its loop if it has one.
fn register_for(entrants: [(Int, Str?)], phone: Str = "555 0100") -> Reply {
  walkers = entrants.map(((badge, chosen)) => {
    entrant = json.object().put("badge", badge).put("name", "Ann").put("phone", phone)
    if chosen is some(name) { entrant.put("loop", name).finish() } else { entrant.finish() }
  })

  coordinator().post("/walks/hills/walkers", "\{\"walkers\":[{walkers.join(",")}]}")
}

// Returns none unless they're on the overdue list.
fn overdue_since(badge: Int) -> Moment? {
  place = try overdue_badges().find(badge)
  json.decode<Moment>(
    coordinator().get("/walks/hills/overdue").json_at("overdue.{place}.overdue_since")
  )
}

fn Marshal.overdue(self) -> Reply { @client.get("{@path}/overdue") }

// Returns the badges on a checkpoint's list, which mustn't have been cut short.
fn Marshal.overdue_badges(self) -> List<Int> {
  reply = @overdue()
  expect reply.int_at("overdue.size") == reply.int_at("total")
  List.filled_by(reply.int_at("total"), i => reply.int_at("overdue.{i}.badge"))
}

test "a checkpoint lists the overdue walkers that it waits for, or was the last to see" {
  with_loops(phones => {
    ([gate, mill, ridge, finish], now) = (phones, Clock.now())
    for (phone, badge, ago) in [(gate, 1, 70m), (mill, 2, 125m), (ridge, 3, 120m), (mill, 4, 10m)] {
      _ = phone.report("sightings", [badge], now - ago)
    }

    expect gate.overdue_badges() == [1] and mill.overdue_badges() == [2, 1]
    for phone in [ridge, finish] { expect phone.overdue_badges() == [3, 2, 1] }

    sighting = json.object().put("checkpoint", "mill").put("at", now - 125m).finish()
    expect mill.overdue().json_at("overdue.0.overdue_since") == json.encode(now - 20m)
    expect mill.overdue().json_at("overdue.0.last_sightings") == "[{sighting}]"

    finish.scan([2])
    _ = mill.report("withdrawals", [1], now)
    for _ in 0..2 {
      for phone in [gate, mill] { expect phone.overdue().body == `{"overdue":[],"total":0}` }
      for phone in [ridge, finish] { expect phone.overdue_badges() == [3] }
      kill()
      start([])
    }
  })
}

test "a checkpoint lists a walker whatever their loop, and only names them to the coordinator" {
  with_loops(phones => {
    now = Clock.now()
    _ = register_for([(7, "short")])
    _ = phones[1].report("sightings", [7], now - 70m)
    expect overdue_since(7) == now - 10m
    expect Marshal { ..phones[0], client: coordinator() }.overdue_badges() == []

    entry = coordinator().get("/walks/hills/overdue").json_at("overdue.0")
    details = `"name":"Ann","phone":"555 0100"`
    expect entry.contains(details)
    for phone in phones[1..] {
      expect Marshal { ..phone, client: coordinator() }.overdue().json_at("overdue") == "[{entry}]"
      expect phone.overdue().json_at("overdue")
        == "[{entry.replace(details, `"name":null,"phone":null`)}]"
    }
  })
}

test "a checkpoint's overdue list has the first 100 of its own walkers, and counts them all" {
  with_loops(phones => {
    for badge in 1..=101 { phones[0].scan([badge], ago: 70m + 1m * badge) }
    expect overdue_badges().size == 101

    // This one heads the walk's list, but is beyond the mill.
    for beyond in [List<Int>(), [102]] {
      phones[2].scan(beyond, ago: 10h)
      reply = phones[1].overdue()
      expect reply.int_at("overdue.size") == 100 and reply.int_at("total") == 101
      for i in 0..100 { expect reply.int_at("overdue.{i}.badge") == 101 - i }
      expect phones[3].overdue().int_at("total") == 101 + beyond.size
    }
  })
}

test "a closed or offline checkpoint has its overdue list, and reading it isn't being heard" {
  with_loops(phones => {
    gate = phones[0]
    gate.scan([1], ago: 70m)
    expect gate.close().status() == 204
    silent = marshal_at("ridge")
    wait(1m)
    heard = coordinator().get("/walks/hills/phones").body

    expect gate.overdue_badges() == [1]
    expect gate.overdue().json_at("overdue.0.offline_checkpoints") == `["start","ridge"]`
    expect silent.overdue().body == gate.overdue().body
    expect online_checkpoints("hills") == ["mill", "finish"]
    expect coordinator().get("/walks/hills/phones").body == heard
  })
}
