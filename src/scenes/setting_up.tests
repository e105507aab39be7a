// Setting up a walk, its loops and its phones.
import json
import server/scenarios { anonymous }
import ../main { with_server }
import ./helpers {
  NewWalk, Stretch, Timing, Walk, crash_and_restart, create, error_of, lakes, other_lakes, set_up,
  with_hills,
}

with scenarios

test "only the coordinator sets up a walk, and it outlasts a crash" {
  with_server(() => {
    expect anonymous().post("/walks", json.encode(lakes)).status() == 401
    created = create(lakes)
    expect created.status() == 201 and created.int_at("timing.minutes_per_km") == 15

    crash_and_restart()
    expect create(lakes).text_at("error") == "taken"
  })
}

test "a timing that's out of range is refused" {
  with_server(() => {
    for (minutes_per_km, grace_minutes, offline_minutes) in [
      (2, 1, 1),
      (61, 1, 1),
      (3, 0, 1),
      (3, 241, 1),
      (3, 1, 0),
      (3, 1, 241),
    ] {
      timing = Timing { minutes_per_km, grace_minutes, offline_minutes }
      expect create(NewWalk { ..lakes, timing }).status() == 400
    }
  })
}

test "a route with a dead end is refused" {
  with_server(() => {
    stretches = lakes.stretches.map(stretch => {
      if stretch.from == "tarn" { Stretch { ..stretch, from: "ridge" } } else { stretch }
    })

    expect error_of(create(NewWalk { ..lakes, stretches })) == "400 no_way_on"
  })
}

test "the coordinator adds up to 20 loops, each a way from the start to the finish" {
  with_hills((walk, phones) => {
    short_way = "start mill finish"
    expect walk.put_loop("short", short_way).status() == 204
    expect error_of(walk.put_loop("short", "start mill ridge finish")) == "409 taken"
    for stops in [
      "start ridge finish", "mill finish", "start mill", "start barn finish", "", "Start",
    ] {
      expect error_of(walk.put_loop("new", stops)) == "400 bad_loop"
    }

    expect walk.put_loop("New", short_way).status() == 400
    expect walk.put_loop("new", short_way, by: phones.mill.client).status() == 403
    expect Walk { name: "moors" }.put_loop("new", short_way).status() == 404

    crash_and_restart()
    long = `{"name":"long","checkpoints":["start","mill","ridge","finish"]}`
    short = `{"name":"short","checkpoints":["start","mill","finish"]}`
    for view in [walk.board(), phones.mill.look()] {
      expect view.json_at("loops") == "[{long},{short}]"
    }

    for n in 0..18 { expect walk.put_loop("new-{n}", short_way).status() == 204 }
    expect error_of(walk.put_loop("new", short_way)) == "409 too_many_loops"
    expect walk.put_loop("short", short_way).status() == 204
    expect set_up(lakes).board().json_at("loops") == "[]"
  })
}

test "a walk has room for 1,000 phones, whatever other walks have" {
  with_server(() => {
    (walk, other) = (set_up(lakes), set_up(other_lakes))
    for _ in 0..1000 { expect walk.issue_key("mill").status() == 201 }
    expect walk.issue_key("start").text_at("error") == "too_many_phones"
    expect other.issue_key("start").status() == 201
  })
}
