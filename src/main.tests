// These tests run the real server on a simulated network, disk and clock.
import server/scenarios { TestClient, anonymous, as_user, kill, start }

with scenarios

const token = "the-coordinators-token"

fn with_server(scene: fn()) {
  scenarios.run(main, settings: ["COORDINATOR_TOKEN={token}"], scene)
}

fn coordinator() -> TestClient {
  as_user("coordinator").with_header("authorization", "Bearer {token}")
}

// start ─2 km─ mill ─4 km─ ridge ─2 km─ tarn ─2 km─ bridge ─1 km─ finish
//                └────────────────2 km────────────────┘
fn plan(name: Str) -> Text {
  """
    \{"name":"{name}","checkpoints":["start","mill","ridge","tarn","bridge","finish"],"stretches":[
      \{"from":"start","to":"mill","meters":2000},\{"from":"mill","to":"ridge","meters":4000},
      \{"from":"ridge","to":"tarn","meters":2000},\{"from":"tarn","to":"bridge","meters":2000},
      \{"from":"mill","to":"bridge","meters":2000},\{"from":"bridge","to":"finish","meters":1000}]}
    """
}

test "only the coordinator sets up a walk, and it outlasts a crash" {
  with_server(() => {
    expect anonymous().post("/walks", plan("hills")).status() == 401
    created = coordinator().post("/walks", plan("hills"))
    expect created.status() == 201 and created.int_at("timing.minutes_per_km") == 15

    kill()
    start([])
    expect coordinator().post("/walks", plan("hills")).text_at("error") == "taken"
  })
}

test "a route with a dead end is refused" {
  with_server(() => {
    reply = coordinator().post("/walks", plan("hills").replace(`"from":"tarn"`, `"from":"ridge"`))
    expect reply.status() == 400 and reply.text_at("error") == "no_way_on"
  })
}
