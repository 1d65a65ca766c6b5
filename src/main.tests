// Tests of the whole service: against a plain model, and as every kind of caller.
import json
import keys { KeyChecks }
import server/access_test { Customer }
import server/scenarios { move_clock }
import ./scenes {
  School, add_account, add_school, ask_for_proposals, by_age, district, march, set_mark,
  with_portions,
}

with scenarios, Keys, KeyChecks = scenes.test_keys()

// ## A plain model
// It's written from the spec and NOTES.md, and calls none of the service's rules. Days count from
// the first of March, and every lunch is planned at 10 kg.

type Which = Int where 0 <= it <= 2
type Days = Int where 0 <= it <= 12
type Used = Int where 0 <= it <= 40_000
type Answer = send | receive | decline | recall

type Action =
  | cook(Which, Days, Used)
  | move(Which, Days)
  | deliver(Which)
  | close(Days)
  | answer(Answer, Which)
  | propose
  | next_day

type Actions = List<Action> where it.size <= 12

const delivery_grams = 600_000

data ModelSchool {
  received: Int,
  used: Map<Int, Int> = Map(),
  delivery: Int,
  due_on: Int,
  to_make_up: Int = 0,
}

data ModelTransfer { id: Int, giver: Int, receiver: Int, grams: Int, state: Text }
data Model { schools: List<ModelSchool> = [], today: Int = 1, closed: Set<Int> = Set() }

fn ModelSchool.stock(self) -> Int { @received - @used.values().sum() }

fn Model.need(self, school: ModelSchool) -> Int {
  var grams = 0
  for day in 1..=school.due_on {
    if 1 <= day % 7 <= 5 and not @closed.has(day) and not school.used.has(day) { grams += 10_000 }
  }

  grams
}

// The schools' ids are 1, 2 and 3.
fn listed_transfers() -> List<ModelTransfer> {
  listed = json.parse(district().get("/transfers").body)
  listed.at("items").items().map(item => ModelTransfer {
    id: item.at("id").int(),
    giver: item.at("giver").at("id").int() - 1,
    receiver: item.at("receiver").at("id").int() - 1,
    grams: item.at("grams").int(),
    state: item.at("state").text(),
  })
}

fn Model.answer(edit self, schools: [School], answer: Answer, transfer: ModelTransfer) {
  ModelTransfer { id, giver, receiver, grams, .. } = transfer
  reply = match answer {
    :send | :decline => schools[giver].take_step(id, answer.name)
    :receive => schools[receiver].take_step(id, "receive")
    :recall => district().post("/transfers/{id}/recall", "")
  }

  is_allowed = match answer {
    :send => transfer.state == "proposed"
    :decline => transfer.state == "proposed" or transfer.state == "on_hold"
    :receive | :recall => transfer.state == "sent"
  }

  expect reply.status() == if is_allowed { 204 } else { 409 }
  if not is_allowed or answer == :decline { return }

  if answer == :receive {
    @schools[receiver].received += grams
    return
  }

  given = if answer == :send { grams } else { -grams }
  @schools[giver].received -= given
  @schools[giver].to_make_up += given
  @schools[receiver].to_make_up -= given
}

fn Model.act(edit self, schools: [School], action: Action) {
  match action {
    :cook(at, days_ago, grams) => {
      day = max(@today - days_ago, 1)
      fits = grams <= @schools[at].stock() + (@schools[at].used.get(day) else 0)
      expect schools[at].cook_rice(day, grams).status() == if fits { 204 } else { 409 }
      if fits { @schools[at].used[day] = grams }
    }
    :move(at, days) => {
      expect schools[at].move_delivery(@schools[at].delivery, @today + days).status() == 204
      @schools[at].due_on = @today + days
    }
    :deliver(at) => {
      edit school = @schools[at]
      grams = delivery_grams + school.to_make_up
      expect schools[at].receive(@today, grams, school.delivery).status() == 201
      school.received += grams
      school.to_make_up = 0
      school.due_on = @today + 80
      school.delivery = schools[at].schedule(school.due_on, delivery_grams)
    }
    :close(days) => {
      expect set_mark(@today + days, @today + days, "closed").status() == 204
      @closed.add(@today + days)
    }
    :answer(answer, at) => if listed_transfers().get(at) is some(transfer) {
      @answer(schools, answer, transfer)
    }
    :propose => expect ask_for_proposals().status() == 200
    :next_day => {
      move_clock(24h)
      @today += 1
    }
  }
}

fn Model.compare(self, schools: [School]) {
  transfers = listed_transfers()
  for at, school in @schools {
    expect schools[at].stock() == school.stock()
    expect schools[at].to_send() == [delivery_grams + school.to_make_up]

    asked = transfers
      .filter(each => each.giver == at and each.state == "proposed")
      .sum(each => each.grams)
    if asked > 0 {
      expect school.due_on >= @today and school.stock() - asked >= @need(school)
    }
  }

  in_transit = transfers.filter(each => each.state == "sent").sum(each => each.grams)
  expect district().get("/totals").int_at("total_grams")
    == @schools.sum(school => school.stock()) + in_transit
}

// Each run begins with two open proposals, both of which take all that their givers can spare.
test "the service agrees with a plain model" (actions: Actions) {
  set_time_limit(10m)
  with_portions(() => {
    schools = [add_school("A"), add_school("B", 2), add_school("C", 4)]
    var model = Model {}
    for at, (received, due_on) in [(5_500, 9), (60_000, 3), (70_700, 4)] {
      _ = schools[at].receive(1, received)
      delivery = schools[at].schedule(due_on, delivery_grams)
      model.schools.push(ModelSchool { received, delivery, due_on })
    }

    expect ask_for_proposals().int_at("proposed") == 2
    for action in actions {
      model.act(schools, action)
      model.compare(schools)
    }
  })
}

// ## Callers

// Each customer is a pair of schools, far from the other's, with transfers at several steps.
fn set_up_schools(name: Str) -> Customer {
  km_north = district().get("/schools").int_at("items.size") * 50
  (giver, receiver) =
    (add_school("{name} giver", km_north), add_school("{name} receiver", km_north))
  _ = giver.receive(1, 500_000)
  _ = giver.receive(1, 1_000)
  _ = giver.serve(1, by_age(0, 90, 0))
  _ = giver.cook_rice(1, 10_000 + km_north)
  _ = giver.cover(8, through: 31)
  late = receiver.schedule(2, 200_000)
  for due_on in [2, 3, 4] {
    _ = receiver.move_delivery(late, due_on)
    id = scenes.propose_one()
    if due_on <= 3 { _ = giver.take_step(id, "send") }
    if due_on <= 2 { _ = receiver.take_step(id, "receive") }
  }

  for part in ["calendar", "days"] {
    _ = giver.cook.get("{giver.path}/{part}?from={march(1)}&through={march(7)}")
  }

  Customer {
    people: [giver.cook, giver.teacher, receiver.cook],
    staff: [district(), add_account("{name} officer", "district", none)],
    staff_only: [
      "/accounts/*",
      "/calendar",
      "/outlook",
      "/proposals",
      "/review",
      "/totals",
      "/transfers/*",
      "/schools",
      "PUT /schools/:school",
      "PUT /portions/:day",
      "POST /schools/:school/deliveries",
      "/schools/:school/deliveries/:delivery",
    ],
    refused: [(giver.teacher, "POST PUT PATCH DELETE /* except /schools/:school/days/:day/meals")],
  }
}

test "each route keeps schools apart" {
  set_time_limit(10m)
  access_test.run(with_portions, set_up_schools, [:shared("/portions/*")])
}
