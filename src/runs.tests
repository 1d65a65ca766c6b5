import keys { KeyChecks }
import tasks
import server/scenarios { Reply, move_clock }
import ./listings { planned, stops }
import ./rules/examples { march }
import ./scenes {
  School, add_school, ask_for_at_least, ask_for_proposals, by_age, cancel_run, date_at, district,
  get_run, holding, is_refused, move_run, post_run, propose_one, resize_run, run_body, set_mark,
  with_daily_lunch,
}

with scenarios, Keys, KeyChecks = scenes.test_keys()

// On the 1st, each school needs 200 kg for this run.
fn make_run(school_ids: List<Int>? = none, sack_grams: Int? = none) -> Reply {
  reply = post_run(5, 20, school_ids, reserve_lunches: 0, sack_grams: sack_grams)
  expect reply.status() == 201
  reply
}

test "a run plans what each school lacks, counting the runs before it" {
  with_daily_lunch(() => {
    (a, b, c) = (holding("A", 60), holding("B", 100), holding("C", 250))
    first = make_run()
    expect planned(first) == [150_000, 100_000, 0] and first.int_at("grams_to_send") == 250_000
    expect planned(make_run()) == [0, 0, 0]
    expect a.to_send() == [150_000, 0] and c.to_send() == [0, 0]

    for id in [1, 2] { expect cancel_run(id).json_at("schools") == "[]" }
    third = post_run(5, 20, school_ids: [2, 1])
    expect stops(third).map(stop => stop.school_id) == [b.id, a.id]
      and planned(third) == [150_000, 200_000]
    expect c.to_send() == [] and district().get("/runs").int_at("items.size") == 3
  })
}

test "a run counts an earlier delivery on its own day, and not a later one" {
  with_daily_lunch(() => {
    a = holding("A", 60)
    _ = (a.schedule(5, 30_000), a.schedule(6, 500_000))
    list = make_run(sack_grams: 25_000)
    expect planned(list) == [125_000] and stops(list).map(stop => stop.sacks) == [5]
  })
}

test "a run that's refused adds nothing" {
  with_daily_lunch(() => {
    a = holding("A", 60)
    for due_on in [5, 0] {
      replies = [
        post_run(due_on, 20, school_ids: [1, 1]),
        post_run(due_on, 20, school_ids: []),
        post_run(due_on, 20, reserve_lunches: -1),
        post_run(due_on, 20, reserve_lunches: 21),
        post_run(due_on, 20, sack_grams: 999),
        post_run(due_on, 20, sack_grams: 100_001),
      ]
      for reply in replies {
        expect if due_on == 0 { is_refused(reply, "bad_day") } else { reply.status() == 400 }
      }
    }

    expect post_run(5, 5).status() == 400 and post_run(5, 368).status() == 400
    expect post_run(5, 20, school_ids: [1, 2]).status() == 404
    expect is_refused(post_run(0, 20), "bad_day") and is_refused(post_run(368, 369), "bad_day")
    expect a.cook.post("/runs", run_body(5, 20)).status() == 403
    expect a.to_send() == [] and district().get("/runs").int_at("items.size") == 0
    expect get_run(1).status() == 404
  })
}

test "a run can be at each limit, but needs a school" {
  with_daily_lunch(() => {
    expect post_run(5, 20).status() == 400
    _ = holding("A", 0)
    _ = set_mark(61, 367, "open")
    expect planned(post_run(366, 367, reserve_lunches: 20, sack_grams: 1_000)) == [3_870_000]
    expect planned(post_run(1, 2, reserve_lunches: 0, sack_grams: 100_000)) == [100_000]
  })
}

test "a make-up goes on a run that comes before the delivery that had it" {
  with_daily_lunch(() => {
    (a, b) = (holding("A", 300), holding("B", 20))
    for school in [a, b] { _ = school.schedule(7, 200_000) }
    expect a.take_step(propose_one(), "send").status() == 204
    expect a.to_send() == [250_000]

    list = make_run()
    expect planned(list) == [0, 200_000]
      and stops(list).map(stop => stop.grams_to_send) == [50_000, 150_000]
    expect a.to_send() == [200_000, 50_000] and b.to_send() == [200_000, 150_000]
  })
}

test "a raised share is made up in full on the loading list, and resizing changes nothing" {
  with_daily_lunch(() => {
    (a, _) = (holding("A", 150), holding("B", 48))
    expect planned(make_run()) == [50_000, 200_000]
    expect ask_for_at_least(25).int_at("proposed") == 1
    expect a.transfers().int_at("items.0.grams") == 25_000
    expect a.take_step(1, "send").status() == 204

    list = get_run(1)
    expect stops(list).map(stop => stop.grams_to_send) == [75_000, 175_000]
      and resize_run(1).body == list.body
  })
}

test "a school that a run plans nothing for neither gives nor borrows until the following run" {
  with_daily_lunch(() => {
    (a, b) = (holding("A", 250), holding("B", 250))
    expect planned(make_run()) == [0, 0]
    _ = b.lose_rice(1, 80_000)
    round = ask_for_proposals()
    expect round.int_at("proposed") == 0 and round.json_at("without_delivery") == "[1,2]"
    expect a.outlook().int_at("spare_grams") == 0 and b.outlook().int_at("gap_grams") == 0

    expect planned(post_run(20, 40, reserve_lunches: 0)) == [150_000, 250_000]
    expect a.take_step(propose_one(), "send").status() == 204
    expect b.outlook().int_at("incoming_grams") == 30_000
  })
}

test "a run allows for lunches that weren't entered, and for a school's closure" {
  with_daily_lunch(() => {
    (a, _) = (holding("A", 80), holding("B", 20))
    move_clock(24h * 3)
    _ = set_mark(14, 18, "closed", a.id)
    expect planned(post_run(8, 23, reserve_lunches: 0)) == [100_000, 200_000]
  })
}

test "a loading list is in the order given, and shows the deliveries as they stand" {
  with_daily_lunch(() => {
    (a, b, _) = (holding("A", 60), holding("B", 100), holding("C", 250))
    made = post_run(5, 20, school_ids: [2, 1])
    expect get_run(1).body == made.body
    [to_b, to_a] = stops(made).map(stop => stop.delivery_id) else panic("it has two schools")

    _ = b.receive(1, 149_000, to_b)
    _ = a.move_delivery(to_a, 6)
    fields = `"id":1,"due_on":"2027-03-05","covers_through":"2027-03-20",`
      + `"reserve_lunches":3,"sack_grams":50000`
    line_a = `{"school_id":1,"name":"A","delivery_id":1000000002,"due_on":"2027-03-06",`
      + `"planned_grams":200000,"grams_to_send":200000,"sacks":4,"loose_grams":0,`
      + `"received_grams":null}`
    line_b = `{"school_id":2,"name":"B","delivery_id":2000000002,"due_on":"2027-03-05",`
      + `"planned_grams":150000,"grams_to_send":null,"sacks":null,"loose_grams":null,`
      + `"received_grams":149000}`
    expect get_run(1).body == "\{{fields},\"grams_to_send\":200000,\"schools\":[{line_b},{line_a}]}"

    _ = district().delete("{a.path}/deliveries/{to_a}")
    expect stops(get_run(1)).map(stop => stop.school_id) == [b.id]

    _ = make_run()
    newest = district().get("/runs?limit=1")
    expect newest.int_at("items.0.id") == 2
    expect district().get("/runs?after={newest.text_at("next")}").json_at("items")
      == "[\{{fields}}]"
  })
}

test "moving a run takes along a delivery that was moved alone, and a refusal moves nothing" {
  with_daily_lunch(() => {
    (a, _) = (holding("A", 60), holding("B", 100))
    _ = a.move_delivery(make_run().int_at("schools.0.delivery_id"), 30)
    moved = move_run(1, 19)
    for field in ["due_on", "schools.0.due_on", "schools.1.due_on"] {
      expect date_at(moved, field) == march(19)
    }

    expect move_run(1, 20).status() == 400
    expect is_refused(move_run(1, 0), "bad_day") and is_refused(move_run(1, 368), "bad_day")
    expect move_run(2, 6).status() == 404 and cancel_run(2).status() == 404
    expect get_run(1).body == moved.body
  })
}

test "an empty delivery whose day has passed stays whatever is done to its run" {
  with_daily_lunch(() => {
    c = holding("C", 250)
    _ = make_run()
    move_clock(24h * 4)
    expect move_run(1, 6).int_at("schools.0.grams_to_send") == 0

    move_clock(48h)
    _ = c.lose_rice(7, 250_000)
    before = get_run(1)
    list = match each(0..3) {
      0 => resize_run(1)
      1 => move_run(1, 9)
      else => cancel_run(1)
    }

    expect list.json_at("schools") == before.json_at("schools")
    expect date_at(list, "schools.0.due_on") == march(6) and planned(list) == [0]
  })
}

test "a make-up doesn't fall back on an empty delivery when the run before is moved or canceled" {
  with_daily_lunch(() => {
    (a, _) = (holding("A", 100), holding("B", 20))
    _ = make_run()
    _ = (a.schedule(each(5, 6), 0), a.schedule(30, 200_000))
    expect a.take_step(propose_one(), "send").status() == 204
    expect a.to_send() == [130_000, 0, 200_000]

    move_clock(24h * 6)
    expect resize_run(1).status() == 200 and a.to_send() == [130_000, 0, 200_000]
    if each(true, false) {
      expect move_run(1, 9).status() == 200 and a.to_send() == [130_000, 200_000]
    } else {
      expect cancel_run(1).status() == 200 and a.to_send() == [230_000]
    }
  })
}

test "a transfer changes what a run sends, and not what it plans" {
  with_daily_lunch(() => {
    (a, b) = (holding("A", 100), holding("B", 20))
    expect planned(make_run()) == [100_000, 200_000]
    id = propose_one()
    expect planned(resize_run(1)) == [100_000, 200_000]
    expect a.take_step(id, "send").status() == 204

    list = get_run(1)
    expect stops(list).map(stop => stop.grams_to_send) == [130_000, 170_000]
    expect stops(list).map(stop => stop.sacks) == [2, 3]
      and stops(list).map(stop => stop.loose_grams) == [30_000, 20_000]
    expect list.int_at("grams_to_send") == 300_000

    expect resize_run(1).body == list.body
    expect b.take_step(id, "receive").status() == 204
    expect resize_run(1).body == list.body
  })
}

test "heavy use and a loss only reach a run when it's resized, and stay listed for review" {
  with_daily_lunch(() => {
    a = holding("A", 100)
    made = make_run()
    _ = (a.serve(1, by_age(0, 100, 0)), a.cook_rice(1, 14_000), a.lose_rice(1, 3_000))
    expect planned(made) == [100_000] and get_run(1).body == made.body

    resized = resize_run(1)
    expect planned(resized) == [150_000]
    expect stops(resized).map(stop => stop.delivery_id) == stops(made).map(stop => stop.delivery_id)
    review = district().get("/review")
    expect review.int_at("items.0.above_allowance_grams") == 4_000
    expect review.int_at("items.0.lost_grams") == 3_000
  })
}

test "a delivery that has arrived stays as it was when its run is moved, resized and canceled" {
  with_daily_lunch(() => {
    (a, b) = (holding("A", 60), holding("B", 100))
    _ = a.receive(1, 150_000, make_run().int_at("schools.0.delivery_id"))
    _ = a.lose_rice(1, 100_000)
    _ = move_run(1, 9)
    list = resize_run(1)
    expect planned(list) == [150_000, 100_000]
    expect date_at(list, "schools.0.due_on") == march(5)
    expect list.int_at("schools.0.received_grams") == 150_000
    for field in ["grams_to_send", "sacks", "loose_grams"] {
      expect list.json_at("schools.0.{field}") == "null"
    }

    expect date_at(list, "schools.1.due_on") == march(9)
    expect date_at(b.outlook(), "next_delivery.due_on") == march(9)
    expect b.outlook().int_at("next_delivery.grams") == 100_000
    expect move_run(1, 20).status() == 400

    canceled = cancel_run(1)
    expect stops(canceled).map(stop => stop.school_id) == [a.id]
      and canceled.int_at("grams_to_send") == 0
    expect b.outlook().json_at("next_delivery") == "null"
    expect resize_run(1).body == canceled.body
  })
}

test "a delivery that was moved alone is resized for its own day" {
  with_daily_lunch(() => {
    a = holding("A", 0)
    id = make_run().int_at("schools.0.delivery_id")
    _ = a.schedule(7, 50_000)
    for (day, grams) in [(7, 200_000), (8, 150_000)] {
      _ = a.move_delivery(id, day)
      list = resize_run(1)
      expect planned(list) == [grams] and date_at(list, "schools.0.due_on") == march(day)
    }
  })
}

test "a run can be resized, even when it's overdue, through the last day that it covers" {
  with_daily_lunch(() => {
    _ = holding("A", 0)
    _ = make_run()
    move_clock(24h * 19)
    expect planned(resize_run(1)) == [50_000]

    move_clock(24h)
    expect is_refused(resize_run(1), "bad_day") and resize_run(2).status() == 404
  })
}

test "two runs that are made at once plan each school's rice only once" {
  set_time_limit(5m)
  with_daily_lunch(() => {
    (a, b) = (holding("A", 60), holding("B", 100))
    totals = simulate(only: [], () => tasks.map_index(2, at => {
      list = if at == 0 { make_run() } else { make_run(school_ids: [2, 1]) }
      list.int_at("grams_to_send")
    }))

    expect totals.sorted() == [0, 250_000]
    expect a.to_send() == [150_000, 0] and b.to_send() == [100_000, 0]
  })
}

test "a run that's asked for again under the same key is made once" {
  with_daily_lunch(() => {
    a = holding("A", 60)
    office = district().with_header("idempotency-key", "the first run of March")
    first = office.post("/runs", run_body(5, 20))
    again = office.post("/runs", run_body(5, 20))
    expect again.status() == 201 and again.body == first.body and a.to_send() == [200_000]
  })
}

test "a giver is made whole once if its run is resized as it sends and as its lorry is entered" {
  set_time_limit(5m)
  with_daily_lunch(() => {
    (a, b) = (holding("A", 110), holding("B", 20))
    to_a = make_run().int_at("schools.0.delivery_id")
    _ = (a.schedule(6, 200_000), a.lose_rice(1, 20_000))
    id = propose_one()
    statuses = simulate(only: [], () => tasks.map_index(3, at => {
      reply = match at {
        0 => resize_run(1)
        1 => a.take_step(id, "send")
        else => a.receive(1, 100_000, to_a)
      }

      reply.status()
    }))

    // If the resize came before the lorry, that was 50 kg short.
    expect statuses == [200, 204, 201] and b.to_send() == [170_000]
    outcome = (planned(get_run(1))[0], a.to_send()[0])
    expect outcome == (100_000, 230_000) or outcome == (150_000, 280_000)
  })
}

test "a make-up on today's empty delivery leaves its giver nothing more to spare" {
  with_daily_lunch(() => {
    (a, b) = (holding("A", 250), holding("B", 0))
    _ = (a.schedule(21, 200_000), b.schedule(15, 200_000))
    expect planned(post_run(1, 20, school_ids: [1], reserve_lunches: 0)) == [0]
    expect a.take_step(propose_one(), "send").status() == 204
    expect get_run(1).int_at("grams_to_send") == 40_000
    expect a.outlook().int_at("spare_grams") == 0

    round = ask_for_proposals()
    expect round.int_at("proposed") == 0
    expect round.json_at("unbridged") == `[{"school_id":2,"grams":110000}]`
    expect cancel_run(1).status() == 200 and a.to_send() == [240_000]
  })
}
