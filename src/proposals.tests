import keys { KeyChecks }
import tasks
import server/scenarios { Reply, move_clock, wait }
import ./rules/examples { march }
import ./scenes {
  Pair, add_pair, add_school, add_stocked, ask_for_at_least, ask_for_proposals, by_age, date_at,
  district, is_refused, open_proposals, propose_one, with_daily_lunch, with_portions,
}

with scenarios, Keys, KeyChecks = scenes.test_keys()

test "a gap gets one proposal, which only its two schools and the district see" {
  with_portions(() => {
    Pair { aluva, kalady, .. } = add_pair()
    other = add_school("Other")
    expect aluva.outlook().int_at("gap_grams") == 30_000
    expect kalady.outlook().int_at("spare_grams") == 40_000
    expect aluva.cook.post("/proposals", "").status() == 403

    too_near = district().post("/proposals?within_km=3", "")
    expect too_near.json_at("unbridged") == `[{"school_id":1,"grams":30000}]`
    expect too_near.json_at("without_delivery") == "[{other.id}]"

    expect ask_for_proposals().json_at("unbridged") == "[]"
    expect ask_for_proposals().int_at("proposed") == 0

    listed = kalady.transfers()
    expect listed.int_at("items.size") == 1 and listed.int_at("items.0.grams") == 30_000
    expect listed.text_at("items.0.giver.name") == "Kalady"
    expect listed.text_at("items.0.receiver.name") == "Aluva"
    expect listed.text_at("items.0.state") == "proposed"
    expect aluva.transfers().body == listed.body
      and district().get("/transfers").body == listed.body
    expect other.transfers().int_at("items.size") == 0
    expect district().get("/transfers?state=withdrawn").int_at("items.size") == 0
  })
}

test "when the giver's own delivery slips, it's asked for no more than it can now spare" {
  with_portions(() => {
    Pair { kalady, to_kalady, .. } = add_pair()
    _ = ask_for_proposals()
    _ = kalady.move_delivery(to_kalady, 10)
    expect kalady.transfers().text_at("items.0.state") == "on_hold"

    expect ask_for_proposals().int_at("unbridged.0.grams") == 10_000
    expect kalady.transfers().int_at("items.0.grams") == 20_000
    expect kalady.transfers().text_at("items.1.state") == "withdrawn"
  })
}

test "a proposal is put on hold once the receiver's rice comes, or the giver's is due" {
  with_portions(() => {
    Pair { aluva, kalady, to_aluva, .. } = add_pair()
    _ = ask_for_proposals()
    receipt = aluva.receive(1, 300_000, to_aluva).int_at("id")
    expect kalady.transfers().text_at("items.0.state") == "on_hold"

    _ = aluva.take_back(receipt)
    move_clock(24h * 6)
    expect kalady.transfers().text_at("items.0.state") == "proposed"
    for _ in 0..2 {
      move_clock(24h)
      expect kalady.transfers().text_at("items.0.state") == "on_hold"
    }
  })
}

test "asking three times at once proposes once" {
  with_portions(() => {
    _ = add_pair()
    expect tasks.map_index(3, _ => ask_for_proposals().int_at("proposed")).sum() == 1
    expect district().get("/transfers").int_at("items.size") == 1
  })
}

test "a gap that comes from use above the allowance is bridged at full portions" {
  with_portions(() => {
    Pair { aluva, .. } = add_pair()
    _ = aluva.serve(1, by_age(0, 100, 0))
    _ = aluva.cook_rice(1, 20_000)
    expect district().get("/review").int_at("items.0.above_allowance_grams") == 10_000
    expect aluva.to_send() == [200_000, 200_000]

    _ = ask_for_proposals()
    expect aluva.transfers().int_at("items.0.grams") == 40_000
  })
}

test "a school borrows for the lunches to come, and not for those that it had no rice for" {
  with_portions(() => {
    aluva = add_school("Aluva")
    move_clock(24h * 28)
    (kalady, other) = (add_school("Kalady", km_north: 4), add_school("Other", km_north: 6))
    _ = kalady.receive(29, 150_000)
    for (school, due_on) in [(aluva, 30), (kalady, 33), (other, 33)] {
      _ = school.schedule(due_on, 300_000)
    }

    expect aluva.outlook().int_at("gap_grams") == 20_000
    expect ask_for_proposals().json_at("unbridged") == "[]"
    expect other.transfers().int_at("items.0.grams") == 50_000
  })
}

test "rice that a school no longer lacks is freed for one that does" {
  with_portions(() => {
    Pair { aluva, kalady, to_aluva, .. } = add_pair()
    first = propose_one()
    _ = aluva.move_delivery(to_aluva, 3)
    other = add_school("Other", km_north: 6)
    _ = other.schedule(3, 200_000)

    // A round that doesn't reach as far as Aluva keeps nothing for it.
    too_near = district().post("/proposals?within_km=3", "")
    expect too_near.json_at("unbridged") == `[{"school_id":1,"grams":10000}]`
    expect ask_for_proposals().json_at("unbridged") == "[]"
    expect is_refused(kalady.take_step(first, "send"), "out_of_turn")
    for (school, grams) in [(aluva, 10_000), (other, 30_000)] {
      expect kalady.take_step(school.transfers().int_at("items.0.id"), "send").status() == 204
      expect school.outlook().int_at("incoming_grams") == grams
    }
  })
}

// Returns how many a round proposed, and how many it withdrew.
fn counts(round: Reply) -> (Int, Int) { (round.int_at("proposed"), round.int_at("withdrawn")) }

test "an urgent gap takes rice that was proposed for a distant one, unless it has been sent" {
  with_daily_lunch(() => {
    (a, _) = add_stocked("A", 80_000, due_on: 5)
    (b, _) = add_stocked("B", 180_000, due_on: 21)
    (c, to_c) = add_stocked("C", 10_000, due_on: 1)
    _ = ask_for_proposals()
    expect open_proposals() == [(1, a.id, b.id, 30_000)]

    is_sent = each(false, true)
    if is_sent { expect a.take_step(1, "send").status() == 204 }
    _ = c.move_delivery(to_c, 3)
    round = ask_for_proposals()
    if is_sent {
      expect round.json_at("unbridged") == `[{"school_id":3,"grams":20000}]`
      expect counts(round) == (0, 0) and a.transfers().text_at("items.0.state") == "sent"
    } else {
      expect round.json_at("unbridged") == `[{"school_id":2,"grams":20000}]`
      expect counts(round) == (2, 1) and counts(ask_for_proposals()) == (0, 0)
      expect open_proposals() == [(2, a.id, c.id, 20_000), (3, a.id, b.id, 10_000)]
    }
  })
}

test "a school that declined today is asked for no more than it still had open to each receiver" {
  with_daily_lunch(() => {
    (a, _) = add_stocked("A", 100_000, due_on: 5)
    (b, to_b) = add_stocked("B", 180_000, due_on: 21)
    (c, _) = add_stocked("C", 10_000, due_on: 3)
    _ = ask_for_proposals()
    expect open_proposals() == [(1, a.id, c.id, 20_000), (2, a.id, b.id, 30_000)]

    _ = a.take_step(1, "decline")
    _ = b.move_delivery(to_b, 22)
    round = ask_for_proposals()
    expect counts(round) == (0, 0) and open_proposals() == [(2, a.id, b.id, 30_000)]
    expect round.json_at("unbridged")
      == `[{"school_id":2,"grams":10000},{"school_id":3,"grams":20000}]`

    // It can be asked for less, and that's then its limit.
    for (due_on, changes) in [(19, (1, 1)), (22, (0, 0))] {
      _ = b.move_delivery(to_b, due_on)
      expect counts(ask_for_proposals()) == changes
      expect open_proposals() == [(3, a.id, b.id, 10_000)]
    }
  })
}

test "rice that's sent during a round isn't also proposed for a more urgent gap" {
  set_time_limit(5m)
  with_daily_lunch(() => {
    (a, _) = add_stocked("A", 80_000, due_on: 5)
    _ = add_stocked("B", 180_000, due_on: 21)
    id = propose_one()
    _ = add_stocked("C", 10_000, due_on: 3)

    // The few orders that are tried may all have the round win, so the send also gets a head start.
    head_start = each(0ms, 100ms)
    replies = simulate(only: [], () => tasks.map_index(2, at => {
      if at == 0 { return a.take_step(id, "send") }
      if head_start > 0ms { wait(head_start) }
      ask_for_proposals()
    }))

    if replies[0].status() == 204 {
      expect counts(replies[1]) == (0, 0) and a.stock() == 50_000
    } else {
      expect is_refused(replies[0], "out_of_turn")
      expect counts(replies[1]) == (2, 1) and a.stock() == 80_000
    }
  })
}

test "rice that's on the way isn't offered again for lunches that weren't entered" {
  with_daily_lunch(() => {
    (a, _) = add_stocked("A", 150_000, due_on: 8)
    (b, _) = add_stocked("B", 0, due_on: 5)
    move_clock(24h * 3)
    for day in 1..=3 { _ = a.cook_rice(day, 0) }
    id = propose_one()
    expect open_proposals() == [(id, a.id, b.id, 20_000)]

    expect a.take_step(id, "send").status() == 204
    expect b.outlook().int_at("gap_grams") == 0
    expect counts(ask_for_proposals()) == (0, 0)

    // Once it's stock, those lunches count against it until they're entered.
    expect b.take_step(id, "receive").status() == 204
    expect b.outlook().int_at("gap_grams") == 20_000
    for day in 1..=3 { _ = b.cook_rice(day, 0) }
    expect b.stock() == 20_000 and b.outlook().int_at("gap_grams") == 0
  })
}

test "a school with rice on the way waits behind one that runs out sooner" {
  with_daily_lunch(() => {
    (a, _) = add_stocked("A", 180_000, due_on: 5)
    (b, to_b) = add_stocked("B", 0, due_on: 10)
    (c, to_c) = add_stocked("C", 10_000, due_on: 1)
    _ = ask_for_proposals()
    expect open_proposals() == [(1, a.id, b.id, 100_000)]
    expect a.take_step(1, "send").status() == 204

    _ = b.move_delivery(to_b, 13)
    _ = c.move_delivery(to_c, 3)
    expect ask_for_proposals().json_at("unbridged") == `[{"school_id":2,"grams":20000}]`
    expect open_proposals() == [(2, a.id, c.id, 20_000), (3, a.id, b.id, 10_000)]
    expect date_at(b.outlook(), "first_short_day") == march(1)
  })
}

test "a share is raised to the least weight, and all of it is repaid and made up" {
  with_daily_lunch(() => {
    (a, _) = add_stocked("A", 300_000, due_on: 5)
    (b, _) = add_stocked("B", 48_500, due_on: 5)
    expect ask_for_at_least(10).json_at("unbridged") == "[]"
    expect open_proposals() == [(1, a.id, b.id, 10_000)]

    expect a.take_step(1, "send").status() == 204 and b.take_step(1, "receive").status() == 204
    expect a.stock() == 290_000 and a.to_send() == [210_000]
    expect b.stock() == 58_500 and b.to_send() == [190_000]
    expect district().get("/totals").int_at("total_grams") == 348_500
    expect counts(ask_for_at_least(10)) == (0, 0)
  })
}

test "a least weight is for its round alone, and one that's refused changes nothing" {
  with_daily_lunch(() => {
    (a, _) = add_stocked("A", 300_000, due_on: 5)
    (b, _) = add_stocked("B", 48_500, due_on: 5)
    expect counts(ask_for_proposals()) == (1, 0) and counts(ask_for_at_least(1)) == (0, 0)
    expect open_proposals() == [(1, a.id, b.id, 2_000)]

    expect counts(ask_for_at_least(10)) == (1, 1) and counts(ask_for_at_least(10)) == (0, 0)
    for bad in ["0", "101", "2.5", "x", "-1", "", "5&least_kg=6"] {
      expect district().post("/proposals?least_kg={bad}", "").status() == 400
      expect open_proposals() == [(2, a.id, b.id, 10_000)]
    }

    expect counts(ask_for_proposals()) == (1, 1) and open_proposals() == [(3, a.id, b.id, 2_000)]
  })
}

test "a share that's over the least weight stays as it is" {
  with_daily_lunch(() => {
    (a, _) = add_stocked("A", 300_000, due_on: 5)
    (b, _) = add_stocked("B", 27_000, due_on: 5)
    for (least_kg, id, kg) in [(10, 1, 23), (23, 1, 23), (25, 2, 25), (100, 3, 100)] {
      _ = ask_for_at_least(least_kg)
      expect open_proposals() == [(id, a.id, b.id, kg * 1_000)]
    }
  })
}

test "the last share of a gap is raised, and either can be sent first" {
  with_daily_lunch(() => {
    (a, _) = add_stocked("A", 70_000, due_on: 5)
    (b, _) = add_stocked("B", 27_000, due_on: 5)
    (c, _) = add_stocked("C", 300_000, due_on: 5)
    _ = ask_for_at_least(10)
    expect open_proposals() == [(1, a.id, b.id, 20_000), (2, c.id, b.id, 10_000)]

    for (giver, id) in each([(a, 1), (c, 2)], [(c, 2), (a, 1)]) {
      expect giver.take_step(id, "send").status() == 204
    }
  })
}

test "a school that can't repay the least weight is left unbridged" {
  with_daily_lunch(() => {
    (a, _) = add_stocked("A", 300_000, due_on: 5)
    b = add_school("B")
    _ = (b.receive(1, 48_000), b.schedule(5, 8_000))
    round = ask_for_at_least(10)
    expect counts(round) == (0, 0)
      and round.json_at("unbridged") == `[{"school_id":2,"grams":2000}]`

    expect ask_for_at_least(8).json_at("unbridged") == "[]"
    expect open_proposals() == [(1, a.id, b.id, 8_000)]
  })
}

test "a school that declined today isn't asked to raise what it had open" {
  with_daily_lunch(() => {
    (a, _) = add_stocked("A", 300_000, due_on: 5)
    (b, _) = add_stocked("B", 48_000, due_on: 5)
    (c, _) = add_stocked("C", 35_000, due_on: 5)
    (d, _) = add_stocked("D", 300_000, due_on: 5)
    _ = ask_for_proposals()
    expect open_proposals() == [(1, a.id, c.id, 15_000), (2, a.id, b.id, 2_000)]

    expect a.take_step(1, "decline").status() == 204
    expect counts(ask_for_at_least(10)) == (2, 1)
    expect open_proposals() == [(3, d.id, c.id, 15_000), (4, d.id, b.id, 10_000)]
  })
}

test "a school whose delivery is due today gives nothing until it has come" {
  with_daily_lunch(() => {
    (a, to_a) = add_stocked("A", 100_000, due_on: 2)
    (b, _) = add_stocked("B", 0, due_on: 15)
    _ = (a.schedule(21, 200_000), ask_for_proposals(), a.cook_rice(1, 10_000))
    expect open_proposals() == [(1, a.id, b.id, 80_000)]

    move_clock(24h)
    expect a.transfers().text_at("items.0.state") == "on_hold"
    expect is_refused(a.take_step(1, "send"), "on_hold")
    expect a.outlook().int_at("gap_grams") == 0 and a.outlook().int_at("spare_grams") == 0
    round = ask_for_proposals()
    expect counts(round) == (0, 1) and round.json_at("without_delivery") == "[]"
    expect round.json_at("unbridged") == `[{"school_id":2,"grams":140000}]`

    _ = (a.receive(2, 200_000, to_a), ask_for_proposals())
    expect open_proposals() == [(2, a.id, b.id, 90_000)]
  })
}

test "a gap is split among givers when the first runs out of spare rice" {
  with_daily_lunch(() => {
    (a, _) = add_stocked("A", 100_000, due_on: 5)
    (b, _) = add_stocked("B", 100_000, due_on: 5)
    (c, _) = add_stocked("C", 10_000, due_on: 5)
    (d, _) = add_stocked("D", 10_000, due_on: 5)
    expect ask_for_proposals().json_at("unbridged") == "[]"
    expect open_proposals()
      == [(1, a.id, c.id, 40_000), (2, a.id, d.id, 10_000), (3, b.id, d.id, 30_000)]
  })
}
