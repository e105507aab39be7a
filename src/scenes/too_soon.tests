// A finish that's too soon after the start to be believed.
import server/scenarios
import ./helpers { ago, all_closed, ann, scans, waiting, with_hills }

with scenarios

test "a finish that's too soon is shown, but leaves the walker out until they really finish" {
  is_start_first = each(true, false)
  with_hills((walk, phones) => {
    (finish, now) = (phones.finish, Clock.now())
    if is_start_first { phones.start.scan([7], now - 240m) }
    finish.scan([7], now - 239m)
    if not is_start_first { phones.start.scan([7], now - 240m) }

    page = walk.page_of(7)
    expect page.text_at("status") == "out" and page.json_at("missed_scans") == "[]"
    expect [0, 1].map(i => page.text_at("sightings.{i}.checkpoint")) == ["start", "finish"]
    expect walk.overdue_since(7) == now - 180m
    expect finish.overdue().text_at("overdue.0.last_sightings.0.checkpoint") == "finish"
    expect walk.get("walkers").text_at("walkers.0.last_sighting.checkpoint") == "finish"

    for phone in phones.in_order() { expect phone.overdue_badges() == [7] }
    expect phones.close_each() == ["closed", waiting, waiting, waiting]

    finish.scan([7], now - 170m)
    expect walk.status_of(7) == "finished" and walk.page_of(7).json_at("missed_scans") == `["mill"]`
    expect phones.close_each() == all_closed
  })
}

test "a finish is believed from a quarter of the shortest way's time, or with no start sighting" {
  with_hills((walk, phones) => {
    now = Clock.now()
    phones.start.scan([8, 9], now - 240m)
    for (badge, since) in [(8, 225m), (9, 225m + 1s), (10, 239m)] {
      phones.finish.scan([badge], now - since)
    }

    expect walk.listed("status=finished") == [8, 10] and walk.listed("status=out") == [9]

    expect walk.strike_sighting(9, "start", now - 240m).status() == 204
    expect walk.status_of(9) == "finished"
  })
}

test "a finish that's too soon doesn't stop a withdrawal on the way from the start" {
  with_hills((walk, phones) => {
    phones.start.scan([9], ago(240m))
    phones.finish.scan([9], ago(239m))
    phones.mill.withdraw([9], ago(200m))
    expect walk.status_of(9) == "withdrawn"
  })
}

test "a finish counts until the start's sighting is uploaded, and what closed is then needed again" {
  with_hills((walk, phones) => {
    now = Clock.now()
    phones.finish.scan([7], now - 239m)
    expect walk.status_of(7) == "finished" and phones.close_each() == all_closed

    phones.start.scan([7], now - 240m)
    expect walk.status_of(7) == "out" and walk.overdue_since(7) == now - 180m
    expect phones.standings() == ["closed", "needed_again", "needed_again", "needed_again"]
  })
}

test "a switch at the finish counts only while that finish is believed" {
  with_hills((walk, phones) => {
    now = Clock.now()
    expect walk.register([ann(7, "short")]).status() == 204
    phones.start.scan([7], now - 240m)
    expect phones.finish.upload(scans([7], now - 239m, "long")).int_at("recorded") == 1
    expect walk.status_of(7) == "out" and walk.loop_of(7) == "short"
    expect walk.listed("loop=long") == []

    expect walk.strike_sighting(7, "start", now - 240m).status() == 204
    expect walk.status_of(7) == "finished" and walk.loop_of(7) == "long"
    expect walk.listed("loop=long") == [7]
  })
}
