import keys { KeyChecks }
import sim
import tasks
import server/scenarios { Reply, move_clock, wait }
import ./rules/examples { march }
import ./scenes {
  Pair, add_pair, add_school, ask_for_proposals, date_at, district, is_refused, propose_one,
  recall_transfer, with_portions,
}

with scenarios, Keys, KeyChecks = scenes.test_keys()

test "a transfer bridges the gap, and the next deliveries make it up once" {
  with_portions(() => {
    Pair { aluva, kalady, to_aluva, to_kalady } = add_pair()
    id = propose_one()
    expect kalady.to_send() == [200_000, 200_000]

    expect kalady.take_step(id, "send").status() == 204
    expect kalady.stock() == 70_000 and aluva.outlook().int_at("incoming_grams") == 30_000
    expect ask_for_proposals().int_at("proposed") == 0

    expect aluva.take_step(id, "receive").status() == 204
    expect aluva.stock() == 50_000 and date_at(aluva.outlook(), "last_covered_day") == march(5)
    expect kalady.to_send() == [230_000, 200_000] and aluva.to_send() == [170_000, 200_000]

    expect is_refused(kalady.take_step(id, "send"), "out_of_turn")
    expect is_refused(aluva.take_step(id, "receive"), "out_of_turn")
    expect is_refused(recall_transfer(id), "out_of_turn")

    _ = kalady.receive(1, 230_000, to_kalady)
    _ = aluva.receive(1, 170_000, to_aluva)
    expect kalady.to_send() == [200_000] and aluva.to_send() == [200_000]
  })
}

test "a giver is still owed if its delivery is canceled, or was loaded before the transfer" {
  with_portions(() => {
    Pair { kalady, to_kalady, .. } = add_pair()
    _ = kalady.take_step(propose_one(), "send")
    _ = district().delete("{kalady.path}/deliveries/{to_kalady}")
    expect kalady.to_send() == [230_000]

    _ = kalady.receive(1, 50_000, kalady.schedule(1, 50_000))
    expect kalady.to_send() == [230_000]
  })
}

test "rice that the giver has come to need can't be sent" {
  with_portions(() => {
    Pair { kalady, .. } = add_pair()
    id = propose_one()
    _ = kalady.cook_rice(1, 20_001)
    expect is_refused(kalady.take_step(id, "send"), "on_hold")
    _ = kalady.cook_rice(1, 20_000)
    expect kalady.take_step(id, "send").status() == 204
    expect date_at(kalady.outlook(), "last_covered_day") == march(8)
  })
}

test "each step is for its own party" {
  with_portions(() => {
    Pair { aluva, kalady, .. } = add_pair()
    (other, id) = (add_school("Other"), propose_one())
    expect is_refused(aluva.take_step(id, "receive"), "out_of_turn")
    for school in [aluva, other] {
      for step in ["send", "decline"] { expect school.take_step(id, step).status() == 404 }
    }

    _ = kalady.take_step(id, "send")
    for school in [kalady, other] { expect school.take_step(id, "receive").status() == 404 }
    expect kalady.cook.post("/transfers/{id}/recall", "").status() == 403
  })
}

test "a school that declines isn't asked again until tomorrow" {
  with_portions(() => {
    Pair { kalady, .. } = add_pair()
    expect kalady.take_step(propose_one(), "decline").status() == 204
    expect ask_for_proposals().int_at("unbridged.0.grams") == 30_000

    move_clock(24h)
    expect district().post("/transfers/{propose_one()}/decline", "").status() == 204
    expect kalady.transfers().text_at("items.0.state") == "declined"
  })
}

test "of two steps at once only one counts, and the books follow it" {
  with_portions(() => {
    Pair { aluva, kalady, .. } = add_pair()
    id = propose_one()
    expect tasks.map_index(2, _ => kalady.take_step(id, "send").status()).sorted() == [204, 409]

    ends = tasks.map_index(2, at => {
      if at == 0 { aluva.take_step(id, "receive") } else { recall_transfer(id) }
    })

    expect ends.map(reply => reply.status()).sorted() == [204, 409]
    moved = if ends[0].status() == 204 { 30_000 } else { 0 }
    expect aluva.stock() == 20_000 + moved and kalady.stock() == 100_000 - moved
    expect aluva.to_send()[0] == 200_000 - moved and kalady.to_send()[0] == 200_000 + moved
  })
}

test "a recall puts everything back" {
  with_portions(() => {
    Pair { aluva, kalady, .. } = add_pair()
    (before, id) = (district().get("/outlook").body, propose_one())
    _ = kalady.take_step(id, "send")
    expect recall_transfer(id).status() == 204
    expect district().get("/outlook").body == before
    expect is_refused(aluva.take_step(id, "receive"), "out_of_turn")
  })
}

// `under_faults` runs the send that it's given inside `simulate`.
fn check_sent_once(under_faults: fn(fn() -> Reply) -> Reply) {
  with_portions(() => {
    Pair { aluva, kalady, .. } = add_pair()
    id = propose_one()
    first = under_faults(() => kalady.take_step(id, "send"))
    wait(1m)  // A write runs to its end even if its caller has been cut off.

    // The send was saved whole or not at all, and it was saved if the cook was told so.
    was_sent = kalady.transfers().text_at("items.0.state") == "sent"
    if first.end is :status(204) { expect was_sent }
    moved = if was_sent { 30_000 } else { 0 }
    expect kalady.stock() == 100_000 - moved and aluva.outlook().int_at("incoming_grams") == moved

    expect kalady.take_step(id, "send").status() == if was_sent { 409 } else { 204 }
    expect aluva.take_step(id, "receive").status() == 204
    expect aluva.stock() == 50_000 and kalady.stock() == 70_000
    expect kalady.to_send() == [230_000, 200_000] and aluva.to_send() == [170_000, 200_000]
  })
}

// A simulation of all of these at once only tries a sample, so each kind gets its own.
const faults_of_a_send: List<sim.FaultKind> = [
  :lost_request,
  :lost_reply,
  :slow,
  :outage,
  :crash,
  :power_loss,
  :cancel,
  :task_panic,
  :clock_jump,
  :silence,
  :cut_short,
]

test "a transfer is made once, whatever fails on the way" {
  set_time_limit(10m)
  kind = each(faults_of_a_send)
  check_sent_once(send => simulate(only: [kind], send))
}

test "a transfer is made once under any other kind of fault, and when room runs short" {
  set_time_limit(5m)
  check_sent_once(send => simulate(except: faults_of_a_send, send))
}

test "the district's totals are the same at every step" {
  with_portions(() => {
    Pair { aluva, kalady, .. } = add_pair()
    at_rest = `{"total_grams":120000,"in_transit_grams":0,"owed_grams":0}`
    id = propose_one()
    expect district().get("/totals").body == at_rest
    _ = kalady.take_step(id, "send")
    expect district().get("/totals").body
      == `{"total_grams":120000,"in_transit_grams":30000,"owed_grams":0}`
    _ = aluva.take_step(id, "receive")
    expect district().get("/totals").body == at_rest
  })
}

test "rice that a school is owed doesn't go on an empty delivery whose day has passed" {
  with_portions(() => {
    Pair { aluva, kalady, to_kalady, .. } = add_pair()

    // Kalady is sent 10 kg too much, which leaves nothing to bring in two small deliveries.
    _ = kalady.receive(1, 210_000, to_kalady)
    _ = kalady.schedule(1, 5_000)
    _ = kalady.schedule(2, 5_000)
    next = kalady.schedule(9, 100_000)
    expect kalady.to_send() == [200_000, 0, 0, 100_000]

    move_clock(48h)
    expect kalady.take_step(propose_one(), "send").status() == 204
    expect kalady.to_send() == [200_000, 130_000]

    // The same goes for a delivery that weighs in short.
    _ = aluva.schedule(3, 30_000)
    late = aluva.schedule(4, 50_000)
    move_clock(24h)
    _ = aluva.receive(4, 49_000, late)
    expect aluva.to_send() == [201_000, 200_000]
    expect kalady.outlook().int_at("next_delivery.id") == next
  })
}

test "a make-up doesn't fall back on an empty delivery when the one before is moved or canceled" {
  with_portions(() => {
    Pair { kalady, .. } = add_pair()
    (late, empty) = (kalady.schedule(2, 50_000), kalady.schedule(3, 0))
    _ = kalady.take_step(propose_one(), "send")
    expect kalady.to_send() == [200_000, 200_000, 80_000, 0]

    move_clock(72h)
    if each(true, false) {
      expect kalady.move_delivery(late, 4).status() == 204
      expect kalady.to_send() == [200_000, 200_000, 80_000]
    } else {
      expect district().delete("{kalady.path}/deliveries/{late}").status() == 204
      expect kalady.to_send() == [230_000, 200_000]
    }

    expect is_refused(kalady.move_delivery(empty, 5), "arrived")
  })
}

test "the receipt that closed an empty delivery can't be taken back to put a make-up on it" {
  with_portions(() => {
    Pair { kalady, .. } = add_pair()
    _ = kalady.schedule(1, 0)
    move_clock(24h)
    _ = kalady.take_step(propose_one(), "send")

    closing = kalady.cook.get("{kalady.path}/receipts").int_at("items.0.id")
    reply = kalady.take_back(closing)
    expect kalady.to_send() == [230_000, 200_000]
    expect is_refused(reply, "closed")

    // A cook's own receipt for nothing may still be a mistake.
    mistake = kalady.receive(2, 0, kalady.schedule(9, 1_000)).int_at("id")
    expect kalady.take_back(mistake).status() == 204
  })
}

test "a giver is made whole once if its lorries are entered as it sends" {
  set_time_limit(5m)
  with_portions(() => {
    Pair { kalady, to_kalady, .. } = add_pair()
    _ = kalady.receive(1, 200_000)
    id = propose_one()
    statuses = simulate(only: [], () => tasks.map_index(3, at => {
      reply = if at == 0 {
        kalady.take_step(id, "send")
      } else {
        kalady.receive(1, 100_000, to_kalady)
      }

      reply.status()
    }))

    expect statuses == [204, 201, 201]
    expect kalady.stock() == 470_000 and kalady.to_send() == [230_000]
  })
}

test "the same rice can't be both sent and cooked at once" {
  set_time_limit(5m)
  with_portions(() => {
    Pair { kalady, .. } = add_pair()
    id = propose_one()
    statuses = simulate(only: [], () => tasks.map_index(2, at => {
      reply = if at == 0 { kalady.take_step(id, "send") } else { kalady.cook_rice(1, 80_000) }
      reply.status()
    }))

    // Whichever comes first leaves too little for the other.
    expect statuses.sorted() == [204, 409]
    expect kalady.stock() == if statuses[0] == 204 { 70_000 } else { 20_000 }
  })
}

test "transfers don't add to what the district has to send, when a gap is more than a delivery" {
  with_portions(() => {
    (aluva, kalady) = (add_school("Aluva"), add_school("Kalady", km_north: 4))
    _ = aluva.schedule(5, 30_500)
    _ = kalady.receive(1, 200_000)
    _ = kalady.schedule(5, 100_000)

    outcome = ask_for_proposals()
    expect kalady.take_step(kalady.transfers().int_at("items.0.id"), "send").status() == 204
    expect aluva.to_send().sum() + kalady.to_send().sum() == 130_500
    expect outcome.json_at("unbridged") == `[{"school_id":1,"grams":20000}]`

    // The rest is bridged once there's a delivery to repay it from.
    _ = aluva.schedule(5, 100_000)
    expect kalady.take_step(propose_one(), "send").status() == 204
    expect aluva.to_send() == [0, 80_500] and kalady.to_send() == [150_000]
  })
}

test "rice can't be sent once the delivery that was to repay it is canceled" {
  with_portions(() => {
    (aluva, kalady) = (add_school("Aluva"), add_school("Kalady", km_north: 4))
    (large, _) = (aluva.schedule(5, 200_000), aluva.schedule(5, 49_999))
    _ = kalady.receive(1, 200_000)
    _ = kalady.schedule(5, 100_000)
    id = propose_one()

    _ = district().delete("{aluva.path}/deliveries/{large}")
    expect is_refused(kalady.take_step(id, "send"), "on_hold")
    _ = aluva.schedule(5, 1)
    expect kalady.take_step(id, "send").status() == 204
  })
}
