import keys { KeyChecks }
import server/scenarios { move_clock }
import ./rules/examples { march }
import ./scenes { School, add_school, date_at, district, is_refused, set_mark, with_portions }

with scenarios, Keys, KeyChecks = scenes.test_keys()

test "a delivery is sized by the children and the calendar, whatever has been used" {
  with_portions(() => {
    aluva = add_school("Aluva")
    _ = set_mark(10, 10, "closed")
    expect aluva.cover(5, 12).int_at("planned_grams") == 40_000

    _ = aluva.receive(1, 90_000)
    _ = aluva.cook_rice(1, 90_000)
    _ = aluva.cover(15, 19)
    expect aluva.to_send() == [40_000, 40_000]
  })
}

test "what a delivery is short or over goes on the next ones" {
  with_portions(() => {
    aluva = add_school("Aluva")
    first = aluva.schedule(1, 100_000)
    for day in [8, 15] { _ = aluva.schedule(day, 30_000) }

    one_lorry = aluva.receive(1, 99_999, first).int_at("id")
    expect aluva.to_send() == [30_001, 30_000]

    another = aluva.receive(1, 40_001, first).int_at("id")
    expect aluva.to_send() == [0, 20_000]
    expect date_at(aluva.outlook(), "next_delivery.due_on") == march(15)

    for id in [one_lorry, another] { _ = aluva.take_back(id) }
    expect aluva.to_send() == [100_000, 30_000, 30_000]
  })
}

test "a delivery can be moved or canceled until it arrives" {
  with_portions(() => {
    aluva = add_school("Aluva")
    (first, second) = (aluva.schedule(2, 10_000), aluva.schedule(8, 20_000))
    expect aluva.move_delivery(first, 9).status() == 204
    expect aluva.outlook().int_at("next_delivery.id") == second
    expect district().delete("{aluva.path}/deliveries/{second}").status() == 204

    _ = aluva.receive(1, 10_000, first)
    expect is_refused(aluva.move_delivery(first, 10), "arrived")
    expect is_refused(district().delete("{aluva.path}/deliveries/{first}"), "arrived")
    expect aluva.outlook().json_at("next_delivery") == "null"
  })
}

test "a delivery needs a day in the coming year, one size and its own school's receipt" {
  with_portions(() => {
    (aluva, kalady) = (add_school("Aluva"), add_school("Kalady"))
    expect is_refused(aluva.cover(0, 5), "bad_day") and is_refused(aluva.cover(368, 370), "bad_day")
    expect aluva.cover(5, 5).status() == 400
    expect district().post("{aluva.path}/deliveries", `{"due_on":"2027-03-02"}`).status() == 400

    id = aluva.schedule(2, 10_000)
    expect is_refused(aluva.move_delivery(id, 368), "bad_day")
    expect kalady.receive(1, 10_000, id).status() == 404
    unnamed = `{"day":"2027-03-01","sacks":1,"grams":10000}`
    expect aluva.cook.post("{aluva.path}/receipts", unnamed).status() == 400
  })
}

test "taking back what was over doesn't refill an empty delivery whose day has passed" {
  with_portions(() => {
    aluva = add_school("Aluva")
    (first, _) = (aluva.schedule(1, 50_000), aluva.schedule(2, 10_000))
    _ = aluva.schedule(8, 100_000)
    _ = aluva.receive(1, 50_000, first)
    mistake = aluva.receive(1, 10_000, first).int_at("id")
    expect aluva.to_send() == [0, 100_000]

    move_clock(48h)
    expect aluva.take_back(mistake).status() == 204
    expect aluva.to_send() == [110_000]
  })
}

test "a delivery that's scheduled with nothing carries the rest of a part load" {
  with_portions(() => {
    aluva = add_school("Aluva")
    _ = aluva.receive(1, 20_000, aluva.schedule(1, 200_000))
    _ = aluva.schedule(5, 0)
    expect aluva.to_send() == [180_000] and aluva.outlook().int_at("gap_grams") == 30_000
  })
}
