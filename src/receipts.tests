import keys { KeyChecks }
import server/scenarios
import ./scenes { School, add_school, district, is_refused, with_portions }

with scenarios, Keys, KeyChecks = scenes.test_keys()

test "sacks add to the stock, and a mistaken receipt can be taken back once" {
  with_portions(() => {
    aluva = add_school("Aluva")
    expect aluva.receive(1, 49_750).status() == 201
    mistake = aluva.receive(1, 500_000).int_at("id")
    expect aluva.stock() == 549_750

    expect aluva.take_back(mistake).status() == 204
    expect aluva.take_back(mistake).status() == 404
    expect aluva.stock() == 49_750
    expect aluva.teacher.get("{aluva.path}/receipts").int_at("items.size") == 1
  })
}

test "only a school's own cook records sacks, and only for days that it has had" {
  with_portions(() => {
    (aluva, kalady) = (add_school("Aluva"), add_school("Kalady"))
    for (person, status) in [(aluva.teacher, 403), (district(), 403), (kalady.cook, 404)] {
      expect School { ..aluva, cook: person }.receive(1, 1_000).status() == status
    }

    id = aluva.receive(1, 1_000).int_at("id")
    expect kalady.take_back(id).status() == 404
    expect is_refused(aluva.receive(0, 1_000), "bad_day")
    expect is_refused(aluva.receive(2, 1_000), "bad_day")
    expect aluva.receive(1, -1).status() == 400
    expect aluva.stock() == 1_000
  })
}

test "a retry under the same key doesn't count sacks twice, even if a reply is lost" {
  with_portions(() => {
    aluva = add_school("Aluva")
    retrying = School { ..aluva, cook: aluva.cook.with_header("idempotency-key", "k") }
    _ = simulate(only: [:lost_reply], () => retrying.receive(1, 50_000))
    expect retrying.receive(1, 50_000).status() == 201
    expect aluva.stock() == 50_000
  })
}
