// Registering walkers, correcting their entries, and marking no-shows.
import json
import server/scenarios
import ../main { with_server }
import ./helpers {
  Entrant, Walk, ago, ann, error_of, lakes, numbered, set_up, with_hills, with_lakes,
}

with scenarios

test "a badge is only given to one person" {
  with_server(() => {
    expect Walk { name: lakes.name }.register(numbered([1])).status() == 404
    walk = set_up(lakes)
    expect walk.register(numbered([1, 2])).status() == 204
    expect walk.register(numbered([2, 3])).status() == 204  // It's the same person again.

    clash: List<Entrant> = [Entrant { badge: 4, name: "Ann" }, Entrant { badge: 1, name: "Bo" }]
    expect walk.register(clash).text_at("error") == "badge_taken"
    expect walk.correct_entry(4, "Ann").status() == 404

    expect walk.correct_entry(1, "Bo").status() == 204
    expect walk.register(clash).status() == 204
  })
}

test "a no-show is out on the route if the start's upload then shows them leaving" {
  with_lakes([1, 2, 3], walk => {
    for badge in [1, 2, 3] { expect walk.set_no_show(badge).status() == 204 }
    expect walk.set_no_show(3, false).status() == 204
    walk.marshal_at("start").scan([1], ago(1h))
    expect walk.counts() == [1, 0, 0, 1] and walk.board().int_at("counts.no_shows") == 1
    expect walk.set_no_show(1).text_at("error") == "has_started"
  })
}

test "a late entrant is waited for, even if their badge was once marked as a no-show" {
  is_by_list = each(true, false)
  with_lakes([], walk => {
    // Badge 9 is scanned by mistake before it's anyone's, and the coordinator tidies up.
    (mill, now) = (walk.marshal_at("mill"), Clock.now())
    mill.scan([9], now)
    expect walk.strike_sighting(9, "mill", now).status() == 204
    expect walk.set_no_show(9).status() == 204
    expect walk.acting_at("start").close().status() == 204

    entered = if is_by_list { walk.register(numbered([9])) } else { walk.correct_entry(9, "Ann") }
    expect entered.status() == 204 and walk.listed("status=not_started") == [9]
    expect mill.close().text_at("error") == "walkers_to_come"

    // A mark that's made for the entrant stands, even if the same list is sent again.
    expect walk.register(numbered([10])).status() == 204 and walk.set_no_show(10).status() == 204
    expect walk.register(numbered([10])).status() == 204 and walk.listed("status=no_show") == [10]
  })
}

test "a no-show's badge is waited for once it's handed on, but not for a new phone number" {
  with_hills((walk, phones) => {
    expect walk.register([Entrant { badge: 7, name: "Ann" }]).status() == 204
    expect walk.set_no_show(7).status() == 204
    expect walk.correct_entry(7, "Ann", some("555 0100")).status() == 204
    expect walk.listed("status=no_show") == [7]

    expect walk.correct_entry(7, "Bea", some("555 0100")).status() == 204
    expect walk.listed("status=not_started") == [7]
    for phone in phones.in_order() { expect phone.close().status() == 409 }
  })
}

// What a request says about a phone number.
type PhoneField = left_out | null | home | mobile

table as_sent(field: PhoneField) -> Text?? {
  :left_out => none
  :null     => some(none)
  :home     => some(some("555 0100"))
  :mobile   => some(some("555 0199"))
}

// Returns their name and phone number, as JSON.
fn entry_of(walk: Walk, badge: Int) -> Text {
  page = walk.page_of(badge)
  "{page.json_at("name")} {page.json_at("phone")}"
}

test "a correction has to say what becomes of a stored phone number" {
  with_hills((walk, _) => {
    expect walk.register([Entrant { ..ann(7), name: "Anne" }]).status() == 204
    expect walk.set_no_show(7).status() == 204

    expect error_of(walk.correct_entry(7, "Ann")) == "400 phone_needed"
    expect entry_of(walk, 7) == `"Anne" "555 0100"` and walk.status_of(7) == "no_show"

    for (name, phone, entry) in [
      ("Ann", PhoneField.home, `"Ann" "555 0100"`),
      ("Bea", :null, `"Bea" null`),
      ("Bee", :left_out, `"Bee" null`),
    ] {
      expect walk.correct_entry(7, name, as_sent(phone)).status() == 204
      expect entry_of(walk, 7) == entry
    }
  })
}

test "a phone number is only changed or erased by a request that says so" {
  (is_by_list, name) = (each(true, false), each("Ann", "Bea"))
  with_lakes([], walk => {
    var badge = 0
    for stored in PhoneField.all {
      for sent in PhoneField.all {
        badge += 1
        expect walk.register([Entrant { ..ann(badge), phone: as_sent(stored) }]).status() == 204

        reply = if is_by_list {
          walk.register([Entrant { badge, name, phone: as_sent(sent) }])
        } else {
          walk.correct_entry(badge, name, as_sent(sent))
        }

        is_taken = reply.status() == 204
        number = as_sent(if is_taken and sent is not :left_out { sent } else { stored }) else none
        expect entry_of(walk, badge)
          == "\"{if is_taken { name } else { "Ann" }}\" {json.encode(number)}"
        if not is_by_list {
          expect is_taken == (sent is not :left_out or stored is :left_out | :null)
        }
      }
    }
  })
}

test "a withdrawn badge that's handed on is only waited for once the withdrawal is struck" {
  with_hills((walk, phones) => {
    at = ago(5m)
    expect walk.register([Entrant { badge: 7, name: "Ann" }]).status() == 204
    phones.start.withdraw([7], at)
    expect walk.correct_entry(7, "Bea").status() == 204
    expect entry_of(walk, 7) == `"Bea" null` and walk.status_of(7) == "withdrawn"
    expect phones.finish.look().int_at("still_to_come") == 0

    expect walk.strike_withdrawal(7, at).status() == 204
    expect walk.status_of(7) == "not_started" and walk.counts() == [0, 0, 0, 0]
    for phone in phones.in_order() { expect phone.look().int_at("still_to_come") == 1 }
  })
}
