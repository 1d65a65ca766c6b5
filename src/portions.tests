import keys { KeyChecks }
import server/scenarios { anonymous, move_clock }
import ./scenes { by_age, district, is_refused, with_server }

with scenarios, Keys, KeyChecks = scenes.test_keys()

test "the district sets portions, and none can be nothing" {
  with_server(() => {
    expect district().put("/portions/2027-03-01", by_age(50, 100, 150)).status() == 204
    expect district().put("/portions/2027-03-01", by_age(50, 0, 150)).status() == 400
    expect anonymous().put("/portions/2027-03-01", by_age(50, 100, 150)).status() == 401
    expect district().get("/portions").json_at("items.0.grams") == by_age(50, 100, 150)
  })
}

test "a day's portions are closed at midnight in Kerala" {
  with_server(() => {
    move_clock(9h)
    expect district().put("/portions/2027-03-01", by_age(50, 100, 150)).status() == 204
    move_clock(1h)
    expect is_refused(district().put("/portions/2027-03-01", by_age(50, 100, 150)), "day_closed")
  })
}
