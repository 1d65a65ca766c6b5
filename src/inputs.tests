import json
import keys { KeyChecks }
import server/scenarios
import ./scenes { add_stocked, district, march, propose_one, with_daily_lunch }

with scenarios, Keys, KeyChecks = scenes.test_keys()

fn district_view() -> List<Text> {
  ["/outlook", "/transfers", "/runs/1"].map(path => district().get(path).body)
}

test "a parameter in the wrong place is refused, and changes nothing" {
  with_daily_lunch(() => {
    (a, _) = add_stocked("A", 70_000, due_on: 5)
    _ = (add_stocked("B", 10_000, due_on: 5), add_stocked("C", 50_000, due_on: 5))
    _ = district().post("/runs", `{"due_on":"2027-03-11","covers_through":"2027-04-04"}`)
    send = "{a.path}/transfers/{propose_one()}/send"
    before = district_view()

    closing = json.object().put("from", march(2)).put("through", march(3)).put("mark", "closed")
    replies = [
      district().put("/calendar?school_id=3", closing.finish()),
      district().post("/proposals?leastkg=10", ""),
      district().post("/proposals", `{"least_kg":10}`),
      district().post("/runs/1/cancel", `{"school_ids":[1]}`),
      a.cook.post(send, `{"grams":1000}`),
    ]
    expect replies.map(reply => reply.status()) == [400, 400, 400, 400, 400]
    expect district_view() == before
    expect a.cook.post(send, `{}`).status() == 204 and a.stock() == 50_000
  })
}
