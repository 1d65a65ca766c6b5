// What becomes of a delivery when a send is recalled, or a receipt is taken back.
import keys { KeyChecks }
import random { Rng }
import tasks
import server/scenarios { move_clock }
import ./listings { planned, stops }
import ./rules/examples { march }
import ./scenes {
  School, add_school, add_stocked, ask_for_at_least, cancel_run, date_at, district, get_run,
  holding, move_run, post_run, propose_one, recall_transfer, resize_run, school_details,
  with_daily_lunch,
}

with scenarios, Keys, KeyChecks = scenes.test_keys()

// A has plenty. B cooks its last rice on the 1st, when its delivery is due.
fn add_two(grams_due: Int) -> (School, School, Int) {
  (a, _) = add_stocked("A", 300_000, due_on: 11)
  b = add_school("B")
  _ = (b.receive(1, 10_000), b.cook_rice(1, 10_000))
  (a, b, b.schedule(1, grams_due))
}

fn propose_kg(kg: Int, giver: School) -> Int {
  id = propose_one()
  expect giver.transfers().int_at("items.0.grams") == kg * 1_000
  id
}

fn send_kg(kg: Int, giver: School) -> Int {
  id = propose_kg(kg, giver)
  expect giver.take_step(id, "send").status() == 204
  id
}

test "an overdue delivery that a send emptied is overdue again once that's recalled" {
  with_daily_lunch(() => {
    (a, b, late) = add_two(40_000)
    move_clock(24h)
    mistake = send_kg(40, a)
    move_clock(each(0h, 24h))
    expect recall_transfer(mistake).status() == 204

    expect b.standing(late) == (40_000, none)
    expect b.outlook().int_at("owed_grams") == 0 and b.outlook().int_at("gap_grams") == 40_000
    _ = propose_kg(40, a)
    expect b.move_delivery(late, 4).status() == 204
  })
}

test "an overdue delivery that a receipt emptied is overdue again once that's taken back" {
  with_daily_lunch(() => {
    (a, b, late) = add_two(200_000)
    top_up = b.schedule(2, 25_000)
    move_clock(24h)
    mistake = b.receive(2, 250_000, top_up).int_at("id")
    is_corrected_first = each(false, true)
    if is_corrected_first { _ = b.receive(2, 25_000, top_up) }
    expect b.take_back(mistake).status() == 204
    if not is_corrected_first { _ = b.receive(2, 25_000, top_up) }

    expect b.stock() == 25_000 and b.standing(late) == (200_000, none)
    expect b.outlook().int_at("owed_grams") == 0 and b.outlook().int_at("gap_grams") == 15_000
    _ = propose_kg(15, a)
  })
}

test "one take-back reopens every overdue delivery that the receipt emptied" {
  with_daily_lunch(() => {
    a = add_school("A")
    (first, second, third) = (a.schedule(1, 40_000), a.schedule(1, 30_000), a.schedule(2, 25_000))
    move_clock(24h)
    mistake = a.receive(2, 250_000, third).int_at("id")
    _ = a.receive(2, 25_000, third)
    expect a.standing(first) == (none, 0) and a.standing(second) == (none, 0)

    expect a.take_back(mistake).status() == 204
    expect a.to_send() == [40_000, 30_000] and a.outlook().int_at("owed_grams") == 0
    receipts = a.cook.get("{a.path}/receipts")
    expect receipts.int_at("items.size") == 1 and receipts.int_at("items.0.grams") == 25_000
  })
}

test "a delivery that was empty when its day ended stays closed after a recall" {
  with_daily_lunch(() => {
    (a, _) = add_stocked("A", 300_000, due_on: 11)
    (b, _) = add_stocked("B", 10_000, due_on: 21)
    emptied = b.schedule(5, 40_000)
    mistake = send_kg(40, a)
    move_clock(24h * 5)
    expect recall_transfer(mistake).status() == 204
    expect b.standing(emptied) == (none, 0) and b.to_send() == [240_000]
  })
}

test "a delivery that a later transfer would have emptied stays closed until that's recalled too" {
  with_daily_lunch(() => {
    (a, b, late) = add_two(40_000)
    (next, _) = (b.schedule(10, 200_000), b.schedule(30, 200_000))
    move_clock(24h)
    (first, second) = (send_kg(40, a), send_kg(50, a))
    _ = b.receive(2, 150_000, next)
    _ = recall_transfer(first)
    expect b.standing(late) == (none, 0) and b.to_send() == [240_000]

    // Nor does undoing something else put what's now owed on it.
    _ = b.take_back(b.receive(2, 90_000, next).int_at("id"))
    expect b.standing(late) == (none, 0) and b.to_send() == [240_000]

    _ = recall_transfer(second)
    expect b.to_send() == [90_000, 200_000]
  })
}

test "an overdue make-up comes back when the receipt that canceled it out is taken back" {
  with_daily_lunch(() => {
    (a, _) = add_stocked("A", 300_000, due_on: 11)
    _ = add_stocked("B", 0, due_on: 4)
    (make_up, top_up) = (a.schedule(1, 0), a.schedule(2, 5_000))
    _ = send_kg(40, a)
    move_clock(24h)
    _ = a.take_back(a.receive(2, 50_000, top_up).int_at("id"))
    expect a.standing(make_up) == (40_000, none)
  })
}

test "a delivery that was overdue, and was empty on the day it was moved to, stays closed" {
  with_daily_lunch(() => {
    (a, b, late) = add_two(40_000)
    move_clock(24h)
    _ = b.move_delivery(late, 5)
    mistake = send_kg(40, a)
    move_clock(24h * 4)
    _ = recall_transfer(mistake)
    expect b.standing(late) == (none, 0)
  })
}

test "a delivery wasn't empty if its day ended with rice wrongly entered against it" {
  with_daily_lunch(() => {
    (a, b, late) = add_two(40_000)
    _ = b.schedule(9, 200_000)
    receipt = b.receive(1, 40_000, late).int_at("id")
    move_clock(24h)
    transfer = send_kg(40, a)
    _ = (b.take_back(receipt), recall_transfer(transfer))
    expect b.to_send() == [40_000, 200_000]
  })
}

test "two mistakes that are undone at once reopen a delivery once" {
  set_time_limit(5m)
  with_daily_lunch(() => {
    (a, b, late) = add_two(40_000)
    move_clock(24h)
    transfer = send_kg(40, a)
    receipt = b.receive(2, 250_000, b.schedule(2, 25_000)).int_at("id")
    statuses = simulate(only: [], () => tasks.map_index(2, at => {
      reply = if at == 0 { recall_transfer(transfer) } else { b.take_back(receipt) }
      reply.status()
    }))

    expect statuses == [204, 204] and b.standing(late) == (40_000, none)
    expect b.outlook().int_at("owed_grams") == 0
  })
}

// ## With and without the mistakes

// A lorry brings some kilograms more or less than the delivery at that place in `schedule`.
type Event = borrow(Int) | lorry(Int, Int) | pass_a_day

// A mistake is undone once the entry at `undone_after` has been made.
data Entry { event: Event, undone_after: Int? }

// Each delivery's day and kilograms. The first three are overdue on the 3rd.
const schedule = [(1, 40), (2, 30), (2, 20), (40, 30), (41, 50), (42, 20)]

const entry_count = 7

// Weights are in tens, so that they often leave a delivery with exactly nothing.
fn draw_entry(edit rng: Rng, at: Int) -> Entry {
  is_mistake = rng.chance(0.5)
  Entry {
    event: match rng.below(8) {
      0..=3 => :borrow(10 * rng.between(1, 5))
      4..=6 =>
        :lorry(rng.below(schedule.size), 10 * rng.between(if is_mistake { 0 } else { -2 }, 3))
      else => :pass_a_day
    },
    undone_after: if is_mistake { rng.between(at, entry_count - 1) } else { none },
  }
}

// Returns the transfer's id. For one round the receiver lacks just a gram, which is raised to `kg`.
fn lend(kg: Int, giver: School, receiver: School) -> Int {
  filler = receiver.receive(3, receiver.outlook().int_at("gap_grams") - 1).int_at("id")
  expect ask_for_at_least(kg).int_at("proposed") == 1
  id = giver.transfers().int_at("items.0.id")
  expect giver.take_step(id, "send").status() == 204 and receiver.take_back(filler).status() == 204
  id
}

// Returns what each delivery is then to bring, and the gap. B is so large that it always has one.
fn play(entries: [Entry], has_mistakes: Bool) -> List<Int> {
  var outcome = List<Int>()
  with_daily_lunch(() => {
    (a, _) = add_stocked("A", 900_000, due_on: 20)
    b = add_school("B")
    ids = schedule.map(((day, kg)) => b.schedule(day, kg * 1_000))
    _ = (b.schedule(50, 900_000), district().put(b.path, school_details("B", children: 10_000)))
    move_clock(48h)
    _ = b.receive(3, 2_000_000)

    var made = List<Int>(), today = 3
    for at, entry in entries {
      is_made = has_mistakes or entry.undone_after is none
      made.push(match entry.event {
        :borrow(kg) if is_made => lend(kg, a, b)
        :lorry(which, more) if is_made =>
          b.receive(3, (schedule[which].1 + more) * 1_000, ids[which]).int_at("id")
        :pass_a_day => {
          move_clock(24h)
          today += 1
          b.receive(today, 1_000_000).int_at("id")
        }
        else => 0
      })

      for earlier, mistake in entries {
        if not has_mistakes or mistake.undone_after != at { continue }
        match mistake.event {
          :borrow(_) => expect recall_transfer(made[earlier]).status() == 204
          :lorry(_, _) => expect b.take_back(made[earlier]).status() == 204
          :pass_a_day => {}
        }
      }
    }

    outcome = ids.map(id => b.standing(id).0 else 0) + [b.outlook().int_at("gap_grams")]
  })

  outcome
}

test "once its mistakes are undone, a school stands as if they had never been made" {
  set_time_limit(10m)
  var rng = random.new(each(0..120))
  entries = List.filled_by(entry_count, at => draw_entry(edit rng, at))
  expect play(entries, has_mistakes: true) == play(entries, has_mistakes: false)
}

// ## A run's deliveries

test "a recall reopens an overdue delivery that a debt only emptied once it was resized" {
  with_daily_lunch(() => {
    (a, b) = (holding("A", 100), holding("B", 0))
    expect post_run(5, 20, reserve_lunches: 0).status() == 201
    mistake = propose_one()
    expect a.take_step(mistake, "send").status() == 204 and b.to_send() == [150_000]
    _ = b.receive(1, 150_000)

    move_clock(24h * 5)
    expect planned(resize_run(1))[1] == 50_000 and b.to_send() == [0]
    expect recall_transfer(mistake).status() == 204 and b.to_send() == [50_000]
  })
}

// A's one delivery is the 200 kg of a run on the 5th. Returns A and that delivery's id.
fn add_run_for_one() -> (School, Int) {
  a = holding("A", 150)
  _ = holding("B", 0).schedule(15, 200_000)
  list = post_run(5, 35, school_ids: [1], reserve_lunches: 0)
  expect planned(list) == [200_000]
  (a, list.int_at("schools.0.delivery_id"))
}

test "a delivery that loses its last receipt follows a run that has been moved" {
  with_daily_lunch(() => {
    (a, delivery) = add_run_for_one()
    mistake = a.receive(1, 20_000, delivery).int_at("id")
    _ = (move_run(1, 16), a.take_back(mistake), a.receive(1, 20_000))
    expect date_at(a.outlook(), "next_delivery.due_on") == march(16) and a.to_send() == [200_000]
    _ = propose_one()
    expect a.transfers().int_at("items.0.grams") == 10_000
  })
}

test "a delivery that loses its last receipt is canceled if its run has been" {
  with_daily_lunch(() => {
    (a, delivery) = add_run_for_one()
    mistake = a.receive(1, 20_000, delivery).int_at("id")
    _ = (cancel_run(1), a.take_back(mistake), a.receive(1, 20_000))
    expect get_run(1).json_at("schools") == "[]"
    expect a.cook.get("{a.path}/deliveries").json_at("items") == "[]"
    expect a.outlook().int_at("owed_grams") == 0
    expect planned(post_run(5, 35, school_ids: [1], reserve_lunches: 0)) == [200_000]
  })
}

test "a canceled run's delivery can be corrected only if the right receipt is entered first" {
  with_daily_lunch(() => {
    (a, delivery) = add_run_for_one()
    mistake = a.receive(1, 20_000, delivery).int_at("id")
    _ = cancel_run(1)
    if each(true, false) {
      expect a.receive(1, 200_000, delivery).status() == 201
        and a.take_back(mistake).status() == 204
      expect stops(get_run(1)).map(stop => stop.received_grams) == [200_000]
      expect a.stock() == 350_000 and a.outlook().int_at("owed_grams") == 0
    } else {
      expect a.take_back(mistake).status() == 204
        and a.receive(1, 200_000, delivery).status() == 404
      expect a.stock() == 150_000
    }
  })
}

test "a delivery that follows its run to a day that has passed is overdue" {
  with_daily_lunch(() => {
    (a, delivery) = add_run_for_one()
    mistake = a.receive(1, 20_000, delivery).int_at("id")
    _ = move_run(1, 2)
    move_clock(48h)
    expect a.take_back(mistake).status() == 204
    outlook = a.outlook()
    expect outlook.int_at("next_delivery.grams") == 200_000
    expect date_at(outlook, "next_delivery.due_on") == march(2)
    expect outlook.int_at("spare_grams") == 0 and outlook.int_at("gap_grams") == 0

    _ = move_run(1, 5)
    expect a.outlook().int_at("spare_grams") == 100_000
  })
}

test "a delivery that loses its last receipt keeps its own day if its run was left alone" {
  with_daily_lunch(() => {
    (a, delivery) = add_run_for_one()
    _ = a.move_delivery(delivery, 7)
    _ = a.take_back(a.receive(1, 20_000, delivery).int_at("id"))
    expect date_at(a.outlook(), "next_delivery.due_on") == march(7)
  })
}

test "a delivery that a recall reopens follows its run too, whether or not it had been closed yet" {
  with_daily_lunch(() => {
    (a, b) = (holding("A", 300), holding("B", 0))
    _ = a.schedule(11, 200_000)
    _ = post_run(1, 4, school_ids: [2], reserve_lunches: 0, sack_grams: 1_000)
    move_clock(24h)
    mistake = propose_one()
    expect a.take_step(mistake, "send").status() == 204 and b.to_send() == [0]
    if each(false, true) { _ = b.receive(2, 0) }

    if each(false, true) {
      _ = (move_run(1, 3), recall_transfer(mistake))
      expect date_at(b.outlook(), "next_delivery.due_on") == march(3) and b.to_send() == [40_000]
    } else {
      _ = (cancel_run(1), recall_transfer(mistake))
      expect get_run(1).json_at("schools") == "[]"
    }

    expect b.outlook().int_at("owed_grams") == 0
  })
}

type Change = move_run | cancel_run | move_alone | pass_a_week

// A wrong receipt stands during each change that's marked, unless the delivery is gone by then or
// is being moved alone. Returns the loading list and the outlooks.
fn outcome_of(changes: [(Change, Bool)]) -> List<Text> {
  var outcome = List<Text>()
  with_daily_lunch(() => {
    (a, delivery) = add_run_for_one()
    var mistake: Int? = none, today = 1
    for at, (change, is_marked) in changes {
      if not is_marked or change == :move_alone {
        if mistake.take() is some(id) { expect a.take_back(id).status() == 204 }
      } else if not a.to_send().is_empty() {
        mistake = a.receive(1, 20_000, delivery).int_at("id")
      }

      match change {
        :move_run => expect move_run(1, today + at + 1).status() == 200
        :cancel_run => expect cancel_run(1).status() == 200
        :move_alone => _ = a.move_delivery(delivery, today + 9)
        :pass_a_week => {
          move_clock(24h * 7)
          today += 7
        }
      }
    }

    if mistake is some(id) { expect a.take_back(id).status() == 204 }
    outcome = [get_run(1).body, district().get("/outlook").body]
  })

  outcome
}

test "a receipt that's taken back leaves no trace, whatever was done to its run meanwhile" {
  set_time_limit(10m)
  var rng = random.new(each(0..60))
  changes = List.filled_by(4, _ => (Change.all[max(rng.between(-1, 3), 0)], rng.chance(0.7)))
  expect outcome_of(changes) == outcome_of(changes.map(((change, _)) => (change, false)))
}
