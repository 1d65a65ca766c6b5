// Steps for the tests that run the real server beside an empty database. The clock starts on Monday
// 2027-03-01, at 14:30 in Kerala.
import json { Json }
import keys { FakeKeys }
import time { Date }
import server/db { Schema }
import server/scenarios { Reply, TestClient, as_user }
import server/test_db
import ./database
import ./listings { ListedDelivery, ListedTransfer, items }
import ./main
import ./rules/examples { march }

const admin_token: Str = "the admin's token for tests"

// The test database accepts any client, so its password is empty.
pub fn test_keys() -> FakeKeys {
  FakeKeys.with_keys([("DATABASE_URL", "".bytes), ("ADMIN_TOKEN", admin_token.bytes)])
}

pub fn with_server(scene: fn()) { test_db.run(main.main, database.Migrations.steps, scene) }

pub fn with_token(name: Str, token: Str) -> TestClient {
  as_user(name).with_header("authorization", "Bearer {token}")
}

pub fn district() -> TestClient { with_token("district", admin_token) }

pub fn is_refused(reply: Reply, code: Str) -> Bool {
  reply.status() == 409 and reply.text_at("code") == code
}

pub fn date_at(reply: Reply, path: Str) -> Date { json.decode<Date>(reply.json_at(path)) }

pub fn by_age(pre_primary: Int, lower_primary: Int, upper_primary: Int) -> Text {
  json.object()
    .put("pre_primary", pre_primary)
    .put("lower_primary", lower_primary)
    .put("upper_primary", upper_primary)
    .finish()
}

// Every test school feeds 100 children in lower primary, so at these portions a lunch takes 10 kg.
pub fn with_portions(scene: fn()) {
  with_server(() => {
    expect district().put("/portions/2027-03-01", by_age(50, 100, 150)).status() == 204
    scene()
  })
}

// A degree of latitude is about 111 km.
pub fn school_details(name: Str, km_north: Int = 0, children: Int = 100) -> Text {
  place = json.object().put("latitude", 10.0 + F64(km_north) / 111.2).put("longitude", 76.3)
  roll = json.object().put("pre_primary", 0).put("lower_primary", children).put("upper_primary", 0)
  json.object().put("name", name).object("place", place).object("roll", roll).finish()
}

pub fn add_account(name: Str, role: Str, school: Int?) -> TestClient {
  body = json.object().put("name", name).put("role", role).put("school_id", school).finish()
  id = district().post("/accounts", body).int_at("id")
  with_token(name, district().post("/accounts/{id}/token", "").text_at("token"))
}

pub data School { id: Int, path: Text, cook: TestClient, teacher: TestClient }

pub fn add_school(name: Str, km_north: Int = 0) -> School {
  id = district().post("/schools", school_details(name, km_north)).int_at("id")
  School {
    id,
    path: "/schools/{id}",
    cook: add_account("{name}-cook", "cook", id),
    teacher: add_account("{name}-teacher", "teacher", id),
  }
}

pub fn set_mark(from: Int, through: Int, mark: Str, school: Int? = none) -> Reply {
  var body = json.object().put("from", march(from)).put("through", march(through)).put("mark", mark)
  if school is some(id) { body = body.put("school_id", id) }
  district().put("/calendar", body.finish())
}

pub fn School.receive(self, day: Int, grams: Int, delivery: Int? = none) -> Reply {
  body =
    json.object().put("day", march(day)).put("sacks", grams.ceil_div(50_000)).put("grams", grams)
  @cook.post("{@path}/receipts", body.put("delivery_id", delivery).finish())
}

pub fn School.take_back(self, receipt: Int) -> Reply { @cook.delete("{@path}/receipts/{receipt}") }

pub fn School.stock(self) -> Int { @cook.get(@path).int_at("stock_grams") }

pub fn School.cook_rice(self, day: Int, grams: Int) -> Reply {
  @cook.put("{@path}/days/{march(day)}/use", json.object().put("grams", grams).finish())
}

pub fn School.lose_rice(self, day: Int, grams: Int) -> Reply {
  @cook.put("{@path}/days/{march(day)}/loss", json.object().put("grams", grams).finish())
}

pub fn School.serve(self, day: Int, meals: Str) -> Reply {
  @teacher.put("{@path}/days/{march(day)}/meals", meals)
}

pub fn School.outlook(self) -> Reply { @cook.get("{@path}/outlook") }

pub fn School.schedule(self, due_on: Int, grams: Int) -> Int {
  body = json.object().put("due_on", march(due_on)).put("grams", grams)
  district().post("{@path}/deliveries", body.finish()).int_at("id")
}

pub fn School.cover(self, due_on: Int, through: Int) -> Reply {
  body = json.object().put("due_on", march(due_on)).put("covers_through", march(through))
  district().post("{@path}/deliveries", body.finish())
}

pub fn School.move_delivery(self, delivery: Int, due_on: Int) -> Reply {
  body = json.object().put("due_on", march(due_on))
  district().patch("{@path}/deliveries/{delivery}", body.finish())
}

// The newest comes first.
pub fn School.deliveries(self) -> List<ListedDelivery> {
  items<ListedDelivery>(@cook.get("{@path}/deliveries"))
}

// The weights of the deliveries that haven't arrived, in the order that they were scheduled.
pub fn School.to_send(self) -> List<Int> {
  @deliveries().filter_map(each => each.grams_to_send).reversed()
}

// Returns the delivery's `grams_to_send` and `received_grams`.
pub fn School.standing(self, delivery: Int) -> (Int?, Int?) {
  listed = @deliveries()
  found = listed.first_where(each => each.id == delivery) else panic("the delivery is listed")
  (found.grams_to_send, found.received_grams)
}

// Weekends have lunch too, so each day takes 10 kg.
pub fn with_daily_lunch(scene: fn()) {
  with_portions(() => {
    expect set_mark(1, 60, "open").status() == 204
    scene()
  })
}

// The school joins on the 1st with this much rice, and has no delivery.
pub fn holding(name: Str, kg: Int) -> School {
  school = add_school(name)
  expect school.receive(1, kg * 1_000).status() == 201
  school
}

// The school joins on the 1st with this much rice, and has one delivery of 200 kg to come. Returns
// the school and that delivery's id.
pub fn add_stocked(name: Str, grams: Int, due_on: Int) -> (School, Int) {
  school = add_school(name)
  expect school.receive(1, grams).status() == 201
  (school, school.schedule(due_on, 200_000))
}

// Aluva has 20 kg and needs 50 until its delivery on Friday. Kalady, 4 km away, has 100 kg and
// needs 60 until the Monday after. Each has two deliveries of 200 kg to come, and these are the
// first.
pub data Pair { aluva: School, kalady: School, to_aluva: Int, to_kalady: Int }

pub fn add_pair() -> Pair {
  (aluva, kalady) = (add_school("Aluva"), add_school("Kalady", km_north: 4))
  _ = aluva.receive(1, 20_000)
  _ = kalady.receive(1, 100_000)
  (to_aluva, to_kalady) = (aluva.schedule(5, 200_000), kalady.schedule(8, 200_000))
  for school in [aluva, kalady] { _ = school.schedule(31, 200_000) }
  Pair { aluva, kalady, to_aluva, to_kalady }
}

pub fn ask_for_proposals() -> Reply { district().post("/proposals", "") }

pub fn ask_for_at_least(kg: Int) -> Reply { district().post("/proposals?least_kg={kg}", "") }

// The newest comes first.
pub fn School.transfers(self) -> Reply { @cook.get("{@path}/transfers") }

pub fn School.take_step(self, transfer: Int, step: Str) -> Reply {
  @cook.post("{@path}/transfers/{transfer}/{step}", "")
}

pub fn recall_transfer(id: Int) -> Reply { district().post("/transfers/{id}/recall", "") }

// Returns each one's id, giver, receiver and grams, oldest first.
pub fn open_proposals() -> List<(Int, Int, Int, Int)> {
  items<ListedTransfer>(district().get("/transfers?state=proposed"))
    .map(each => (each.id, each.giver.id, each.receiver.id, each.grams))
    .reversed()
}

// Returns the id of the newest transfer.
pub fn propose_one() -> Int {
  expect ask_for_proposals().int_at("proposed") == 1
  district().get("/transfers").int_at("items.0.id")
}

// A field that's none is left out of the request, and so gets the server's default.
data NewRun is Json {
  due_on: Date,
  covers_through: Date,
  school_ids: List<Int>?,
  reserve_lunches: Int?,
  sack_grams: Int?,
}

pub fn run_body(
  due_on: Int,
  through: Int,
  school_ids: List<Int>? = none,
  reserve_lunches: Int? = none,
  sack_grams: Int? = none,
) -> Text {
  json.encode(NewRun {
    due_on: march(due_on),
    covers_through: march(through),
    school_ids,
    reserve_lunches,
    sack_grams,
  })
}

pub fn post_run(
  due_on: Int,
  through: Int,
  school_ids: List<Int>? = none,
  reserve_lunches: Int? = none,
  sack_grams: Int? = none,
) -> Reply {
  district().post("/runs", run_body(due_on, through, school_ids, reserve_lunches, sack_grams))
}

pub fn get_run(run: Int) -> Reply { district().get("/runs/{run}") }

pub fn move_run(id: Int, due_on: Int) -> Reply {
  district().patch("/runs/{id}", json.object().put("due_on", march(due_on)).finish())
}

pub fn resize_run(id: Int) -> Reply { district().post("/runs/{id}/resize", "") }
pub fn cancel_run(id: Int) -> Reply { district().post("/runs/{id}/cancel", "") }
