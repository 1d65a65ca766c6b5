import json
import keys { KeyChecks }
import server/scenarios { move_clock }
import ./rules/examples { march }
import ./scenes {
  School, add_school, add_stocked, by_age, date_at, district, school_details, set_mark,
  with_daily_lunch, with_portions,
}

with scenarios, Keys, KeyChecks = scenes.test_keys()

fn is_covered_through(school: School, day: Int) -> Bool {
  date_at(school.outlook(), "last_covered_day") == march(day)
}

test "the last covered day follows the calendar and the portions, to the gram" {
  with_portions(() => {
    aluva = add_school("Aluva")
    expect aluva.outlook().json_at("last_covered_day") == "null"

    _ = aluva.receive(1, 59_999)
    expect is_covered_through(aluva, 5)
    expect date_at(aluva.outlook(), "first_short_day") == march(8)

    _ = aluva.receive(1, 1)
    expect is_covered_through(aluva, 8)

    _ = set_mark(2, 3, "closed")
    expect is_covered_through(aluva, 10)

    _ = district().put("/portions/{march(8)}", by_age(50, 200, 150))
    expect is_covered_through(aluva, 8)
    expect district().get("/outlook").json_at("items.0") == aluva.outlook().body
  })
}

test "a lunch that the cook hasn't entered still counts against the stock" {
  with_portions(() => {
    aluva = add_school("Aluva")
    _ = aluva.receive(1, 100_000)
    move_clock(24h * 7)
    _ = aluva.cook_rice(3, 10_000)
    expect aluva.outlook().json_at("unrecorded_days")
      == json.encode([1, 2, 4, 5].map(day => march(day)))
    expect is_covered_through(aluva, 12)

    // The school served 200 on a Saturday that isn't on the calendar, and none on the first day.
    _ = aluva.serve(6, by_age(0, 200, 0))
    _ = aluva.serve(8, by_age(0, 100, 0))
    _ = aluva.cook_rice(8, 10_000)
    expect is_covered_through(aluva, 5)
    _ = aluva.cook_rice(1, 0)
    expect is_covered_through(aluva, 6)

    // Five days of meals later, only that Saturday is still counted for 200.
    move_clock(24h * 4)
    for day in 9..=12 { _ = aluva.serve(day, by_age(0, 100, 0)) }
    expect is_covered_through(aluva, 11)
  })
}

test "heavy use and absences leave the planned lunch alone, and extra children raise it" {
  with_portions(() => {
    aluva = add_school("Aluva")
    _ = aluva.receive(1, 50_000)
    _ = aluva.serve(1, by_age(0, 60, 0))
    _ = aluva.cook_rice(1, 45_000)
    expect aluva.outlook().int_at("next_lunch.grams") == 10_000
    expect date_at(aluva.outlook(), "first_short_day") == march(2)

    _ = aluva.serve(1, by_age(4, 60, 0))
    expect aluva.outlook().int_at("next_lunch.grams") == 10_200
  })
}

test "a giver keeps the lunch that's marked for the last day of the coming year" {
  with_portions(() => {
    aluva = add_school("Aluva")
    _ = set_mark(1, 366, "closed")
    _ = set_mark(367, 367, "closed")
    _ = set_mark(367, 367, "open", aluva.id)
    _ = aluva.receive(1, 25_000)
    _ = aluva.schedule(367, 100_000)
    expect is_covered_through(aluva, 367) and aluva.outlook().int_at("spare_grams") == 15_000
  })
}

test "no meals on a holiday isn't a lunch" {
  with_portions(() => {
    aluva = add_school("Aluva")
    _ = aluva.receive(1, 30_000)
    _ = aluva.serve(1, by_age(0, 0, 0))
    expect is_covered_through(aluva, 3)
    _ = set_mark(1, 1, "closed")
    expect is_covered_through(aluva, 4)

    move_clock(24h)
    _ = aluva.cook_rice(2, 10_000)
    expect is_covered_through(aluva, 4) and aluva.outlook().json_at("unrecorded_days") == "[]"
  })
}

test "a day with no meals doesn't give away the rice of children who aren't on the roll" {
  with_portions(() => {
    aluva = add_school("Aluva")
    _ = aluva.receive(1, 70_000)
    _ = aluva.schedule(5, 100_000)
    _ = aluva.serve(1, by_age(0, 140, 0))
    _ = aluva.cook_rice(1, 14_000)

    move_clock(24h)
    _ = aluva.cook_rice(2, 0)
    _ = aluva.serve(2, by_age(0, 0, 0))
    expect aluva.outlook().int_at("spare_grams") == 14_000
    expect aluva.cover(5, 12).int_at("planned_grams") == 70_000
  })
}

test "one thin day doesn't give away the rice of children who aren't on the roll" {
  with_daily_lunch(() => {
    (aluva, _) = add_stocked("Aluva", 93_000, due_on: 7)
    for (day, children) in [(1, 140), (2, 90)] {
      _ = aluva.serve(day, by_age(0, children, 0))
      _ = aluva.cook_rice(day, children * 100)
      move_clock(24h)
    }

    expect aluva.stock() == 70_000
    expect aluva.outlook().int_at("spare_grams") == 0
    expect aluva.cover(13, through: 23).int_at("planned_grams") == 140_000
  })
}

test "each age group is planned for its most in the five latest days that had meals" {
  with_daily_lunch(() => {
    aluva = add_school("Aluva")
    move_clock(24h * 6)
    for at, children in [140, 90, 90, 0, 90, 90] {
      _ = aluva.serve(at + 1, by_age(0, children, if at == 1 { 20 } else { 0 }))
    }

    expect aluva.outlook().int_at("next_lunch.grams") == 17_000
    _ = aluva.serve(7, by_age(0, 90, 0))
    expect aluva.outlook().int_at("next_lunch.grams") == 13_000

    // A day that's corrected to no meals gives its place back to an earlier one.
    _ = aluva.serve(2, by_age(0, 0, 0))
    expect aluva.outlook().int_at("next_lunch.grams") == 14_000
  })
}

fn gap_and_spare(school: School) -> (Int, Int) {
  outlook = school.outlook()
  (outlook.int_at("gap_grams"), outlook.int_at("spare_grams"))
}

test "past lunches are weighed at today's roll until their use is entered" {
  with_daily_lunch(() => {
    (a, _) = add_stocked("A", 74_000, due_on: 8)
    move_clock(24h * 5)
    expect gap_and_spare(a) == (6_000, 0)
    _ = district().put(a.path, school_details("A", children: 80))
    expect gap_and_spare(a) == (0, 10_000)
    for day in 1..=5 { _ = a.cook_rice(day, 10_000) }
    expect gap_and_spare(a) == (0, 0)
  })
}

test "use that's corrected to nothing still takes its day off the plan" {
  with_daily_lunch(() => {
    (a, _) = add_stocked("A", 50_000, due_on: 5)
    move_clock(24h)
    _ = (a.cook_rice(2, 10_000), a.cook_rice(2, 0), a.cook_rice(1, 10_000))
    expect date_at(a.outlook(), "next_lunch.day") == march(3) and gap_and_spare(a) == (0, 10_000)
    _ = a.cook_rice(2, 10_000)
    expect gap_and_spare(a) == (0, 0)
  })
}

test "a closed day that was set aside is a lunch for as long as it has meals" {
  with_daily_lunch(() => {
    (a, _) = add_stocked("A", 100_000, due_on: 5)
    _ = (set_mark(1, 1, "closed"), a.serve(1, by_age(0, 0, 0)))
    move_clock(24h)
    _ = a.cook_rice(2, 10_000)
    expect gap_and_spare(a) == (0, 60_000)

    _ = a.serve(1, by_age(0, 60, 0))
    expect a.outlook().json_at("unrecorded_days") == `["2027-03-01"]`
    expect gap_and_spare(a) == (0, 50_000)

    _ = a.serve(1, by_age(0, 0, 0))
    expect a.outlook().json_at("unrecorded_days") == "[]" and gap_and_spare(a) == (0, 60_000)
  })
}
