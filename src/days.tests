import keys { KeyChecks }
import tasks
import server/scenarios { Reply, move_clock }
import ./rules/examples { march }
import ./scenes {
  School, add_school, add_stocked, by_age, date_at, district, is_refused, with_daily_lunch,
  with_portions,
}

with scenarios, Keys, KeyChecks = scenes.test_keys()

fn first_week(school: School) -> Reply {
  school.cook.get("{school.path}/days?from={march(1)}&through={march(7)}")
}

test "each day's allowance is its meals at that day's portions" {
  with_portions(() => {
    aluva = add_school("Aluva")
    expect district().put("/portions/{march(2)}", by_age(60, 110, 160)).status() == 204
    move_clock(24h)
    for day in [2, 1] { expect aluva.serve(day, by_age(10, 20, 30)).status() == 204 }

    week = first_week(aluva)
    expect week.int_at("days.0.allowance_grams") == 7_000
    expect week.int_at("days.1.allowance_grams") == 7_600
    expect week.int_at("allowance_grams") == 14_600
    expect week.json_at("days.0.meals") == by_age(10, 20, 30)
    expect week.json_at("days.0.used_grams") == "null"
    expect is_refused(district().put("/portions/{march(2)}", by_age(1, 1, 1)), "day_closed")
  })
}

test "use above the allowance is up for review until an entry is corrected" {
  with_portions(() => {
    aluva = add_school("Aluva")
    _ = aluva.receive(1, 50_000)
    expect aluva.cook_rice(1, 10_001).status() == 204
    expect district().get("/review").int_at("items.0.above_allowance_grams") == 10_001
    expect district().get("/review").json_at("items.0.meals") == "null"

    _ = aluva.serve(1, by_age(0, 100, 0))
    expect district().get("/review").int_at("items.0.above_allowance_grams") == 1

    // Using less on another day doesn't hide it.
    move_clock(24h)
    _ = aluva.serve(2, by_age(0, 100, 0))
    _ = aluva.cook_rice(2, 9_000)
    expect first_week(aluva).int_at("above_allowance_grams") == 1
    expect first_week(aluva).int_at("used_grams") == 19_001

    _ = aluva.cook_rice(1, 10_000)
    expect district().get("/review").int_at("items.size") == 0
    expect aluva.stock() == 31_000
  })
}

test "the stock can't go below nothing" {
  with_portions(() => {
    aluva = add_school("Aluva")
    receipt = aluva.receive(1, 10_000).int_at("id")
    expect is_refused(aluva.cook_rice(1, 10_001), "not_in_stock")
    expect aluva.cook_rice(1, 10_000).status() == 204
    expect is_refused(aluva.take_back(receipt), "not_in_stock")
    expect aluva.cook.get("{aluva.path}/receipts").int_at("items.size") == 1
  })
}

test "cooks and teachers each make their own entry, for a day that has come" {
  with_portions(() => {
    aluva = add_school("Aluva")
    swapped = School { ..aluva, cook: aluva.teacher, teacher: aluva.cook }
    expect swapped.cook_rice(1, 0).status() == 403
    expect swapped.serve(1, by_age(0, 1, 0)).status() == 403
    expect is_refused(aluva.cook_rice(2, 0), "bad_day")
    expect is_refused(aluva.serve(2, by_age(0, 1, 0)), "bad_day")
    expect aluva.cook.get("/review").status() == 403
  })
}

test "rice that spoils in the morning isn't taken for today's lunch" {
  with_daily_lunch(() => {
    (aluva, _) = add_stocked("Aluva", 90_000, due_on: 5)
    expect aluva.lose_rice(1, 2_000).status() == 204
    expect aluva.stock() == 88_000
    expect aluva.outlook().int_at("spare_grams") == 38_000
    expect date_at(aluva.outlook(), "next_lunch.day") == march(1)

    _ = aluva.lose_rice(1, 3_000)
    _ = aluva.serve(1, by_age(0, 100, 0))
    _ = aluva.cook_rice(1, 10_000)
    expect aluva.stock() == 77_000 and aluva.outlook().int_at("spare_grams") == 37_000
    review = district().get("/review")
    expect review.int_at("items.size") == 1 and review.int_at("items.0.lost_grams") == 3_000
    expect review.int_at("items.0.used_grams") == 10_000
    expect review.int_at("items.0.above_allowance_grams") == 0

    _ = aluva.lose_rice(1, 0)
    expect aluva.stock() == 80_000 and district().get("/review").int_at("items.size") == 0
  })
}

test "a loss has the refusals of use, and leaves a past lunch still to be entered" {
  with_daily_lunch(() => {
    (aluva, _) = add_stocked("Aluva", 80_000, due_on: 6)
    move_clock(24h)
    for grams in [80_001, 91_000] { expect is_refused(aluva.lose_rice(2, grams), "not_in_stock") }
    for day in [0, 3] { expect is_refused(aluva.lose_rice(day, 1_000), "bad_day") }
    for grams in [-1, 100_000_001] { expect aluva.lose_rice(2, grams).status() == 400 }
    for caller in [aluva.teacher, district()] {
      expect School { ..aluva, cook: caller }.lose_rice(2, 1_000).status() == 403
    }

    expect aluva.lose_rice(1, 1_000).status() == 204 and aluva.stock() == 79_000
    expect aluva.outlook().json_at("unrecorded_days") == `["2027-03-01"]`
    expect first_week(aluva).json_at("days.0.used_grams") == "null"
    expect district().get("/review").json_at("items") == first_week(aluva).json_at("days")
  })
}

test "losses have a total of their own, and a day with heavy use too is reviewed once" {
  with_portions(() => {
    (aluva, _) = add_stocked("Aluva", 50_000, due_on: 5)
    move_clock(48h)
    for (day, grams) in [(1, 12_000), (3, 10_000)] {
      _ = aluva.serve(day, by_age(0, 100, 0))
      _ = aluva.cook_rice(day, grams)
    }

    for day in [1, 2] { _ = aluva.lose_rice(day, 1_500) }
    week = first_week(aluva)
    expect week.int_at("lost_grams") == 3_000 and week.int_at("days.2.lost_grams") == 0
    expect week.int_at("used_grams") == 22_000 and week.int_at("above_allowance_grams") == 2_000
    expect district().get("/review").int_at("items.size") == 2

    next = district().get("/review?limit=1").text_at("next")
    expect district().get("/review?after={next}").json_at("items") == "[{week.json_at("days.0")}]"
  })
}

test "the same rice can't be both lost and cooked at once, and a repeated loss counts once" {
  set_time_limit(5m)
  with_portions(() => {
    (aluva, _) = add_stocked("Aluva", 15_000, due_on: 5)
    statuses = simulate(only: [], () => tasks.map_index(3, at => {
      reply = if at == 0 { aluva.cook_rice(1, 10_000) } else { aluva.lose_rice(1, 6_000) }
      reply.status()
    }))

    was_cooked = statuses[0] == 204
    expect statuses == if was_cooked { [204, 409, 409] } else { [409, 204, 204] }
    expect aluva.stock() == if was_cooked { 5_000 } else { 9_000 }
  })
}
