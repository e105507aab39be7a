// When a checkpoint is offline.
import server/scenarios { wait }
import ../main { with_server }
import ./helpers { NewWalk, Timing, Walk, ago, lakes, other_lakes, set_up, with_lakes }

with scenarios

test "a checkpoint is offline unless all of its phones have been heard in the last ten minutes" {
  with_lakes([], walk => {
    expect walk.acting_at("mill").is_offline()
    (first, second) = (walk.marshal_at("mill"), walk.marshal_at("mill"))
    first.scan([], Clock.now())
    expect first.is_offline()

    second.scan([], Clock.now())
    wait(9m)
    second.scan([], Clock.now())
    expect not first.is_offline()

    wait(2m)
    walk.acting_at("mill").scan([7], Clock.now())
    expect first.is_offline()
  })
}

test "another walk's phones and closings don't bring a checkpoint online or take it offline" {
  with_lakes([], walk => {
    other = set_up(other_lakes)
    for name in ["start", "mill"] { walk.marshal_at(name).check_in() }
    other.marshal_at("ridge").check_in()
    _ = other.marshal_at("mill")  // This one never uploads.
    expect other.acting_at("start").close().status() == 204
    expect walk.online_checkpoints() == ["start", "mill"]
    expect other.online_checkpoints() == ["ridge"]

    expect walk.acting_at("start").close().status() == 204
    expect walk.online_checkpoints() == ["mill"]
  })
}

fn first_flags(walk: Walk) -> Text { walk.overdue().json_at("overdue.0.offline_checkpoints") }

test "a walk's own offline time decides when a checkpoint is flagged, and whether the start may close" {
  offline_minutes = each(1, 33, 240)
  with_server(() => {
    timing = Timing { minutes_per_km: 22, grace_minutes: 7, offline_minutes }
    walk = set_up(NewWalk { ..lakes, timing })
    gate = walk.marshal_at("start")
    gate.scan([1], ago(5h))

    wait(1m * offline_minutes - 5s)
    expect walk.online_checkpoints() == ["start"] and gate.standing() == "may_close"
    expect first_flags(walk) == `["mill","ridge","tarn","bridge","finish"]`

    wait(6s)
    expect walk.online_checkpoints() == []
    expect first_flags(walk) == `["start","mill","ridge","tarn","bridge","finish"]`
    expect gate.close().text_at("error") == "phone_is_silent"

    gate.check_in()
    wait(1m * offline_minutes - 5s)
    expect gate.close().status() == 204
  })
}
