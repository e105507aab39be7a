// Where walkers are taken to be, and when they're expected, with and without a loop.
import json { Json }
import server/scenarios
import ./helpers { Marshal, ago, ann, error_of, waiting, with_hills, with_lakes }

with scenarios

test "the board counts walkers on each stretch, and a marshal sees when the rest are due" {
  with_lakes([1, 2, 3, 4, 5], walk => {
    (gate, mill) = (walk.marshal_at("start"), walk.marshal_at("mill"))
    gate.scan([1, 2, 3], ago(45m))
    mill.scan([1, 2, 3], ago(5m))
    gate.scan([4], ago(10m))

    board = walk.board()
    expect board.int_at("stretches.0.usual_seconds") == 40 * 60
    expect board.json_at("stretches.0.walkers") == `{"at_least":1,"at_most":1,"likely":0}`
    expect board.text_at("stretches.2.to") == "bridge"
    expect board.json_at("stretches.2.walkers") == `{"at_least":0,"at_most":3,"likely":0}`
    expect mill.look().int_at("still_to_come") == 2
    expect mill.look().is_time_near("expected.latest", 30m)
  })
}

test "the coordinator sees one walker's trail, missed scans and way ahead" {
  with_lakes([1], walk => {
    walk.marshal_at("start").scan([1], ago(90m))
    walk.marshal_at("ridge").scan([1], Clock.now())
    page = walk.page_of(1)
    expect page.text_at("status") == "out" and page.json_at("phone") == "null"
    expect page.json_at("missed_scans") == `["mill"]`
    expect page.json_at("possible_stretches") == `[{"from":"ridge","to":"tarn"}]`
    expect page.text_at("expected.2.checkpoint") == "finish"
    expect page.is_time_near("expected.2.latest", 75m) and page.is_time_near("overdue_after", 1h)
  })
}

test "the coordinator can list who is keeping a checkpoint open" {
  with_lakes([1, 2, 3, 10], walk => {
    walk.marshal_at("mill").scan([1, 10], ago(30m))
    walk.marshal_at("bridge").scan([1, 2], Clock.now())
    expect walk.listed("awaited_at=ridge") == [3, 10]
    expect walk.listed("status=not_started") == [3]
    expect walk.get("walkers?awaited_at=pub").status() == 400

    next = walk.get("walkers?status=out&limit=2").text_at("next")
    expect walk.listed("status=out&limit=2") == [1, 2]
    expect walk.listed("status=out&cursor={next}") == [10]
  })
}

data Arrival is Json { checkpoint: Text, earliest: Moment, latest: Moment }

fn arrivals_json(arrivals: [(Str, Moment)]) -> Text {
  json.encode(arrivals.map(((checkpoint, at)) => Arrival { checkpoint, earliest: at, latest: at }))
}

// Returns how many are still to come, and how many of those are likely to.
fn to_come(phone: Marshal) -> (Int, Int) {
  view = phone.look()
  (view.int_at("still_to_come"), view.int_at("likely_to_come"))
}

test "at a fork, each walker is judged by their own loop" {
  with_hills((walk, phones) => {
    now = Clock.now()
    _ = walk.register([ann(1, "short"), ann(2, "long"), ann(3)])
    phones.mill.scan([1, 2, 3], now - 70m)
    expect walk.overdue_badges() == [1] and walk.overdue_since(1) == now - 10m
    expect [1, 2, 3].map(badge => walk.overdue_after(badge)) == [now - 10m, now + 35m, now + 35m]

    overdue = walk.overdue()
    expect overdue.text_at("overdue.0.loop") == "short"
    expect overdue.json_at("overdue.0.likely_stretch") == `{"from":"mill","to":"finish"}`
    expect walk.page_of(1).json_at("expected") == arrivals_json([("finish", now - 40m)])
    expect walk.page_of(2).json_at("expected")
      == arrivals_json([("ridge", now - 10m), ("finish", now + 35m)])
    expect walk.page_of(1).json_at("possible_stretches")
      == walk.page_of(3).json_at("possible_stretches")

    expect to_come(phones.ridge) == (3, 2) and to_come(phones.finish) == (3, 3)

    // The stretches are from the start, from the mill to the finish and the ridge, and from there.
    board = walk.board()
    expect [0, 1, 2, 3].map(at => board.int_at("stretches.{at}.walkers.likely")) == [0, 1, 1, 0]
    expect board.int_at("unplaced") == 1 and walk.listed("loop=long") == [2]
  })
}

test "a checkpoint off a walker's loop still waits for them, and they may turn up there" {
  with_hills((walk, phones) => {
    (ridge, now) = (phones.ridge, Clock.now())
    _ = walk.register([ann(7, "short")])
    phones.mill.scan([7], now - 60m)
    expect phones.start.close().status() == 204
    expect to_come(ridge) == (1, 0) and ridge.look().json_at("expected") == "null"
    expect error_of(ridge.close()) == waiting

    ridge.scan([7], now)
    expect walk.loop_of(7) == "short" and walk.overdue_after(7) == now + 82m + 30s
    expect walk.likely_of(7) is none and walk.board().int_at("unplaced") == 1
  })
}

test "a walker is likely to be past an offline checkpoint once they were due there" {
  with_hills((walk, phones) => {
    now = Clock.now()
    _ = walk.register([ann(1, "long"), ann(2, "long")])
    phones.mill.scan([1], now - 70m)
    phones.mill.scan([2], now - 50m)
    expect walk.likely_of(1) == "mill to ridge" and walk.likely_of(2) == "mill to ridge"
    expect walk.overdue_after(1) == now + 35m and walk.overdue_after(2) == now + 55m

    for phone in [phones.ridge, phones.finish] {
      expect walk.revoke(phone.phone_id).status() == 204
      expect walk.likely_of(1) == "ridge to finish" and walk.likely_of(2) == "mill to ridge"
      expect walk.overdue_after(1) == now + 35m and walk.overdue_after(2) == now + 55m
    }
  })
}

test "an entrant who hasn't been seen is awaited everywhere, but only likely along their loop" {
  with_hills((walk, phones) => {
    for (name, likely) in [("short", 0), ("long", 1)] {
      _ = walk.register([ann(7, name)])
      expect to_come(phones.ridge) == (1, likely)
      expect walk.listed("status=not_started") == [7] and walk.likely_of(7) is none
    }

    for (chosen, likely) in [(some(Text("short")), 0), (none, 1)] {
      _ = walk.switch_by_call(7, chosen, Clock.now())
      expect to_come(phones.ridge) == (1, likely)
      expect walk.listed("status=not_started") == [7] and walk.likely_of(7) is none
    }
  })
}
