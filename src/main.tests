// These tests run the real server on a simulated network, disk and clock.
import server/scenarios { Reply, TestClient, anonymous, as_user, kill, start }

with scenarios

const token = "the-coordinators-token"

fn with_server(scene: fn()) {
  scenarios.run(main, settings: ["COORDINATOR_TOKEN={token}"], scene)
}

fn coordinator() -> TestClient {
  as_user("coordinator").with_header("authorization", "Bearer {token}")
}

// start ─2 km─ mill ─4 km─ ridge ─2 km─ tarn ─2 km─ bridge ─1 km─ finish
//                └────────────────2 km────────────────┘
fn plan(name: Str) -> Text {
  """
    \{"name":"{name}","checkpoints":["start","mill","ridge","tarn","bridge","finish"],"stretches":[
      \{"from":"start","to":"mill","meters":2000},\{"from":"mill","to":"ridge","meters":4000},
      \{"from":"ridge","to":"tarn","meters":2000},\{"from":"tarn","to":"bridge","meters":2000},
      \{"from":"mill","to":"bridge","meters":2000},\{"from":"bridge","to":"finish","meters":1000}]}
    """
}

test "only the coordinator sets up a walk, and it outlasts a crash" {
  with_server(() => {
    expect anonymous().post("/walks", plan("hills")).status() == 401
    created = coordinator().post("/walks", plan("hills"))
    expect created.status() == 201 and created.int_at("timing.minutes_per_km") == 15

    kill()
    start([])
    expect coordinator().post("/walks", plan("hills")).text_at("error") == "taken"
  })
}

test "a route with a dead end is refused" {
  with_server(() => {
    reply = coordinator().post("/walks", plan("hills").replace(`"from":"tarn"`, `"from":"ridge"`))
    expect reply.status() == 400 and reply.text_at("error") == "no_way_on"
  })
}

fn register(badges: [Int]) -> Reply {
  walkers = badges.map(badge => "\{\"badge\":{badge},\"name\":\"Walker {badge}\"}")
  coordinator().post("/walks/hills/walkers", "\{\"walkers\":[{walkers.join(",")}]}")
}

test "a badge is only given to one person" {
  with_server(() => {
    expect register([1]).status() == 404
    _ = coordinator().post("/walks", plan("hills"))
    expect register([1, 2]).status() == 204
    expect register([2, 3]).status() == 204  // It's the same person again.

    clash = `{"walkers":[{"badge":4,"name":"Ann"},{"badge":1,"name":"Bo"}]}`
    expect coordinator().post("/walks/hills/walkers", clash).text_at("error") == "badge_taken"
    expect coordinator().put("/walks/hills/walkers/4/entry", `{"name":"Ann"}`).status() == 404

    expect coordinator().put("/walks/hills/walkers/1/entry", `{"name":"Bo"}`).status() == 204
    expect coordinator().post("/walks/hills/walkers", clash).status() == 204
  })
}

fn issue_key(checkpoint: Str, walk: Str = "hills") -> Reply {
  coordinator().post("/walks/{walk}/checkpoints/{checkpoint}/phones", "\{\"label\":\"{walk}\"}")
}

test "a phone's key signs it in as a marshal, until it's revoked" {
  with_server(() => {
    for name in ["hills", "coast"] { _ = coordinator().post("/walks", plan(name)) }
    expect issue_key("pub").status() == 404

    issued = issue_key("mill")
    (id, mill) = (issued.text_at("id"), as_user("mill").with_login(issued, token_at: "key"))
    expect mill.get("/walks/hills/phones").status() == 403
    expect coordinator().get("/walks/hills/phones").text_at("phones.0.checkpoint") == "mill"
    expect coordinator().get("/walks/coast/phones").int_at("phones.size") == 0

    expect coordinator().delete("/walks/coast/phones/{id}").status() == 404
    expect coordinator().delete("/walks/hills/phones/{id}").status() == 204
    expect mill.get("/walks/hills/phones").status() == 401
  })
}
