// What becomes of an overdue delivery when a send is recalled, or a receipt is taken back.
import json
import keys { KeyChecks }
import server/scenarios { move_clock }
import ./scenes { School, add_school, add_stocked, propose_one, recall_transfer, with_daily_lunch }

with scenarios, Keys, KeyChecks = scenes.test_keys()

// Returns the delivery's `grams_to_send` and `received_grams`.
fn standing(school: School, delivery: Int) -> (Int?, Int?) {
  listed = json.parse(school.cook.get("{school.path}/deliveries").body)
  for item in listed.at("items").items() {
    if item.at("id").int() == delivery {
      return (item.at("grams_to_send").opt_int(), item.at("received_grams").opt_int())
    }
  }

  panic("the delivery is listed")
}

// A has plenty. B cooks its last rice on the 1st, when its delivery is due.
fn add_two(grams_due: Int) -> (School, School, Int) {
  (a, _) = add_stocked("A", 300_000, due_on: 11)
  b = add_school("B")
  _ = (b.receive(1, 10_000), b.cook_rice(1, 10_000))
  (a, b, b.schedule(1, grams_due))
}

fn propose_kg(kg: Int, giver: School) -> Int {
  id = propose_one()
  expect giver.transfers().int_at("items.0.grams") == kg * 1_000
  id
}

fn send_kg(kg: Int, giver: School) -> Int {
  id = propose_kg(kg, giver)
  expect giver.take_step(id, "send").status() == 204
  id
}

test "an overdue delivery that a send emptied is overdue again once that's recalled" {
  with_daily_lunch(() => {
    (a, b, late) = add_two(40_000)
    move_clock(24h)
    mistake = send_kg(40, a)
    move_clock(each(0h, 24h))
    expect recall_transfer(mistake).status() == 204

    expect standing(b, late) == (40_000, none)
    expect b.outlook().int_at("owed_grams") == 0 and b.outlook().int_at("gap_grams") == 40_000
    _ = propose_kg(40, a)
    expect b.move_delivery(late, 4).status() == 204
  })
}

test "an overdue delivery that a receipt emptied is overdue again once that's taken back" {
  with_daily_lunch(() => {
    (a, b, late) = add_two(200_000)
    top_up = b.schedule(2, 25_000)
    move_clock(24h)
    mistake = b.receive(2, 250_000, top_up).int_at("id")
    is_corrected_first = each(false, true)
    if is_corrected_first { _ = b.receive(2, 25_000, top_up) }
    expect b.take_back(mistake).status() == 204
    if not is_corrected_first { _ = b.receive(2, 25_000, top_up) }

    expect b.stock() == 25_000 and standing(b, late) == (200_000, none)
    expect b.outlook().int_at("owed_grams") == 0 and b.outlook().int_at("gap_grams") == 15_000
    _ = propose_kg(15, a)
  })
}

test "a delivery that was empty when its day ended stays closed after a recall" {
  with_daily_lunch(() => {
    (a, _) = add_stocked("A", 300_000, due_on: 11)
    (b, _) = add_stocked("B", 10_000, due_on: 21)
    emptied = b.schedule(5, 40_000)
    mistake = send_kg(40, a)
    move_clock(24h * 5)
    expect recall_transfer(mistake).status() == 204
    expect standing(b, emptied) == (none, 0) and b.to_send() == [240_000]
  })
}
