// When a checkpoint may close, and when it's needed again.
import tasks
import server/scenarios { wait }
import ./helpers { ago, all_closed, ann, with_hills, with_lakes }

with scenarios

test "the start closes first, once every entrant is accounted for and its phones have uploaded" {
  with_lakes([1, 2], walk => {
    (gate, mill) = (walk.marshal_at("start"), walk.marshal_at("mill"))
    gate.scan([1], ago(1h))
    mill.scan([1], Clock.now())
    expect mill.close().text_at("error") == "walkers_to_come"  // The start may have missed 2.

    _ = walk.set_no_show(2)
    expect mill.close().text_at("error") == "start_is_open"

    wait(11m)
    expect gate.look().text_at("open_because") == "phone_is_silent"
    gate.check_in()
    expect gate.close().status() == 204
    expect mill.standing() == "may_close"
    expect mill.close().status() == 204

    wait(1h)
    expect gate.close().status() == 204 and mill.standing() == "closed"
  })
}

test "one silent phone at the start keeps every checkpoint open, until its key is revoked" {
  with_lakes([], walk => {
    (gate, mill, lost) =
      (walk.marshal_at("start"), walk.marshal_at("mill"), walk.marshal_at("start"))
    gate.check_in()
    for caller in [gate, walk.acting_at("start")] {
      expect caller.close().text_at("error") == "phone_is_silent"
    }

    expect mill.close().text_at("error") == "start_is_open"

    _ = walk.revoke(lost.phone_id)
    expect gate.close().status() == 204 and mill.close().status() == 204
  })
}

test "the long loop closes once the last walker is seen beyond it" {
  with_lakes([1], walk => {
    (gate, ridge) = (walk.marshal_at("start"), walk.marshal_at("ridge"))
    gate.scan([1], ago(1h))
    _ = gate.close()
    walk.marshal_at("mill").scan([1], ago(30m))
    expect ridge.look().int_at("still_to_come") == 1 and ridge.close().status() == 409

    walk.marshal_at("bridge").scan([1], Clock.now())
    expect ridge.look().int_at("still_to_come") == 0 and ridge.close().status() == 204
  })
}

test "a closed checkpoint is needed again if a walker who withdrew carries on" {
  with_lakes([1], walk => {
    (gate, ridge) = (walk.marshal_at("start"), walk.marshal_at("ridge"))
    gate.withdraw([1], ago(1h))
    _ = gate.close()
    retrying = ridge.with_idempotency_key("once")
    expect retrying.close().status() == 204

    walk.marshal_at("mill").scan([1], Clock.now())
    expect walk.board().text_at("checkpoints.2.standing") == "needed_again"
    expect retrying.close().status() == 409
    expect ridge.reopen().status() == 204 and ridge.standing() == "open"
  })
}

test "a checkpoint that closes just as a new walker is seen before it isn't left cleared" {
  with_lakes([], walk => {
    (mill, ridge) = (walk.marshal_at("mill"), walk.marshal_at("ridge"))
    expect walk.acting_at("start").close().status() == 204
    (closing, _) =
      simulate(only: [], () => tasks.all(() => ridge.close(), () => mill.scan([7], Clock.now())))
    expect (closing.status(), ridge.standing()) is (204, "needed_again") | (409, "open")
  })
}

test "reopening the start leaves the others closed, until someone new is registered" {
  with_hills((walk, phones) => {
    expect phones.close_each() == all_closed and phones.start.reopen().status() == 204
    expect phones.standings() == ["may_close", "closed", "closed", "closed"]
    expect phones.mill.close().status() == 204

    expect walk.register([ann(7)]).status() == 204
    expect phones.standings() == ["open", "needed_again", "needed_again", "needed_again"]
  })
}
