// Tests the whole service as every kind of caller.
import keys { KeyChecks }
import server/access_test { Customer }
import server/scenarios
import ./rules/examples { march }
import ./scenes { add_account, add_school, by_age, district, post_run, set_mark, with_portions }

with scenarios, Keys, KeyChecks = scenes.test_keys()

// Each customer is a pair of schools, far from the other's, with transfers at several steps.
fn set_up_schools(name: Str) -> Customer {
  km_north = district().get("/schools").int_at("items.size") * 50
  (giver, receiver) =
    (add_school("{name} giver", km_north), add_school("{name} receiver", km_north))
  _ = giver.receive(1, 500_000)
  _ = giver.receive(1, 1_000)
  _ = giver.serve(1, by_age(0, 90, 0))
  _ = giver.cook_rice(1, 10_000 + km_north)
  _ = giver.lose_rice(1, 500 + km_north)
  _ = giver.cover(8, through: 31)
  late = receiver.schedule(2, 200_000)
  for due_on in [2, 3, 4] {
    _ = receiver.move_delivery(late, due_on)
    id = scenes.propose_one()
    if due_on <= 3 { _ = giver.take_step(id, "send") }
    if due_on <= 2 { _ = receiver.take_step(id, "receive") }
  }

  _ = post_run(20, 40, school_ids: [giver.id, receiver.id], reserve_lunches: 2, sack_grams: 25_000)

  for part in ["calendar", "days"] {
    _ = giver.cook.get("{giver.path}/{part}?from={march(1)}&through={march(7)}")
  }

  Customer {
    people: [giver.cook, giver.teacher, receiver.cook],
    staff: [district(), add_account("{name} officer", "district", none)],
    staff_only: [
      "/accounts/*",
      "/calendar",
      "/outlook",
      "/proposals",
      "/review",
      "/runs/*",
      "/totals",
      "/transfers/*",
      "/schools",
      "PUT /schools/:school",
      "PUT /portions/:day",
      "POST /schools/:school/deliveries",
      "/schools/:school/deliveries/:delivery",
    ],
    refused: [(giver.teacher, "POST PUT PATCH DELETE /* except /schools/:school/days/:day/meals")],
  }
}

test "each route keeps schools apart" {
  set_time_limit(10m)
  access_test.run(with_portions, set_up_schools, [:shared("/portions/*")])
}
