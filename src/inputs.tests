import json
import keys { KeyChecks }
import server/scenarios { TestClient }
import server/test_db
import ./rules/examples { march }
import ./scenes {
  add_stocked, ask_for_proposals, by_age, district, holding, post_run, propose_one, run_body,
  school_details, with_daily_lunch,
}

with scenarios, Keys, KeyChecks = scenes.test_keys()

fn district_view() -> List<Text> {
  ["/outlook", "/transfers", "/runs/1"].map(path => district().get(path).body)
}

test "a parameter in the wrong place is refused, and changes nothing" {
  with_daily_lunch(() => {
    (a, _) = add_stocked("A", 70_000, due_on: 5)
    _ = (add_stocked("B", 10_000, due_on: 5), add_stocked("C", 50_000, due_on: 5))
    _ = post_run(11, 35)
    send = "{a.path}/transfers/{propose_one()}/send"
    before = district_view()

    closing = json.object().put("from", march(2)).put("through", march(3)).put("mark", "closed")
    replies = [
      district().put("/calendar?school_id=3", closing.finish()),
      district().post("/proposals?leastkg=10", ""),
      district().post("/proposals", `{"least_kg":10}`),
      district().post("/runs/1/cancel", `{"school_ids":[1]}`),
      a.cook.post(send, `{"grams":1000}`),
    ]
    expect replies.map(reply => reply.status()) == [400, 400, 400, 400, 400]
    expect district_view() == before
    expect a.cook.post(send, `{}`).status() == 204 and a.stock() == 50_000
  })
}

test "a caller who may not write is told that, and not about a stray parameter" {
  with_daily_lunch(() => {
    (a, b) = (holding("A", 100), holding("B", 100))
    path = "{a.path}/days/{march(1)}/use?x=1"
    for (caller, status) in [(district(), 403), (b.cook, 404), (a.cook, 400)] {
      expect caller.put(path, `{"grams":1000}`).status() == status
    }

    expect a.stock() == 100_000
    for (caller, status) in [(a.cook, 403), (district(), 400)] {
      expect caller.post("/proposals?x=1", "").status() == status
    }
  })
}

// `values` fill in the route's path, in order. A route that takes no body has an empty one.
data Write { by: TestClient, route: Text, values: List<Text> = [], body: Text = "" }

fn Write.call(self, query: Str, body: Str) -> Int {
  (method, pattern) = @route.cut(' ')
  var values = @values.reversed(), parts = List<Text>()
  for part in (pattern else "").split('/') {
    parts.push(
      if part.starts_with(":") { values.pop() else panic("each has a value") } else { part }
    )
  }

  @by.call(method, parts.join("/") + query, body).status()
}

// One good request for each route that writes, in an order that works. A is asked for transfers 1
// to 4.
fn good_writes() -> List<Write> {
  (a, to_a) = add_stocked("A", 900_000, due_on: 5)
  (b, _) = add_stocked("B", 0, due_on: 5)
  for name in ["C", "D", "E"] { _ = add_stocked(name, 0, due_on: 5) }
  _ = (ask_for_proposals(), a.take_step(4, "send"))
  receipt = a.receive(1, 1_000).int_at("id")

  (office, today) = (district(), "{march(1)}")
  (weight, later) = (`{"grams":1000}`, `{"due_on":"2027-03-09"}`)
  rows: List<(TestClient, Str, List<Text>, Text)> = [
    (a.cook, "POST /schools/:school/transfers/:id/send", ["1", "1"], ""),
    (b.cook, "POST /schools/:school/transfers/:id/receive", ["2", "1"], ""),
    (a.cook, "POST /schools/:school/transfers/:id/decline", ["1", "2"], ""),
    (office, "POST /transfers/:id/decline", ["3"], ""),
    (office, "POST /transfers/:id/recall", ["4"], ""),
    (office, "POST /proposals", [], ""),
    (office, "PUT /portions/:day", [today], by_age(1, 2, 3)),
    (office, "PUT /calendar", [], `{"from":"2027-03-02","through":"2027-03-02","mark":"closed"}`),
    (office, "POST /schools", [], school_details("F")),
    (office, "PUT /schools/:school", ["1"], school_details("G")),
    (office, "POST /runs", [], run_body(2, 30)),
    (office, "POST /runs/:id/resize", ["1"], ""),
    (office, "PATCH /runs/:id", ["1"], later),
    (office, "POST /runs/:id/cancel", ["1"], ""),
    (office, "POST /schools/:school/deliveries", ["1"], `{"due_on":"2027-03-02","grams":1}`),
    (office, "PATCH /schools/:school/deliveries/:delivery", ["1", "{to_a}"], later),
    (office, "DELETE /schools/:school/deliveries/:delivery", ["1", "{to_a}"], ""),
    (
      a.cook,
      "POST /schools/:school/receipts",
      ["1"],
      `{"day":"2027-03-01","sacks":1,"grams":1,"delivery_id":null}`,
    ),
    (a.cook, "DELETE /schools/:school/receipts/:receipt", ["1", "{receipt}"], ""),
    (a.cook, "PUT /schools/:school/days/:day/use", ["1", today], weight),
    (a.cook, "PUT /schools/:school/days/:day/loss", ["1", today], weight),
    (a.teacher, "PUT /schools/:school/days/:day/meals", ["1", today], by_age(1, 2, 3)),
    (office, "POST /accounts", [], `{"name":"Officer","role":"district"}`),
    (office, "POST /accounts/:account/token", ["1"], ""),
    (office, "DELETE /accounts/:account/token", ["1"], ""),
  ]
  rows.map(((by, route, values, body)) => Write { by, route, values, body })
}

fn every_row() -> List<List<Text?>> {
  test_db.rows("""
    select query_to_xml('select * from ' || tablename || ' order by 1, 2', true, true, '')::text
    from pg_tables where schemaname = 'public' and not starts_with(tablename, 'st_') order by tablename
    """)
}

test "every route that writes refuses what it doesn't take, and saves nothing" {
  set_time_limit(5m)
  with_daily_lunch(() => {
    writes = good_writes()
    served = scenarios.served_routes().filter(((method, _)) => method != "GET" and method != "HEAD")
    expect writes.map(each => each.route).sorted()
      == served.map(((method, pattern)) => "{method} {pattern}").sorted()

    no_body: Str = each("", `{}`, "\{ }\n")
    for write in writes {
      before = every_row()
      for query in ["?school_id=1", "?x", "?=1", "?least_kg=5&limit=1", "?id=1"] {
        expect (write.route, write.call(query, write.body)) == (write.route, 400)
      }

      stray_bodies: List<Text> = if write.body.is_empty() {
        [`{"x":1}`, "[]", "null", "x=1", `{}{}`]
      } else {
        [`{"x":1,` + write.body[1..]]
      }

      for body in stray_bodies {
        expect (write.route, write.call("", body)) == (write.route, 400)
      }

      // Who may call is still checked first.
      expect Write { ..write, by: scenarios.anonymous() }.call("?x=1", write.body) == 401
      expect every_row() == before
      expect write.call("?", if write.body.is_empty() { no_body } else { write.body }) < 300
    }

    expect district().get("/outlook?x=1").status() == 200
  })
}
