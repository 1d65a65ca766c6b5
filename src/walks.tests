// Takes the server and the plain model through the same actions, and compares them after each one.
import keys { KeyChecks }
import random
import server/scenarios
import ./model { ByAge, Model, Records }
import ./scenes { add_school, with_portions }
import ./walks/acting { Walk, by_age }
import ./walks/actions { Action, Step }
import ./walks/comparing { compare }
import ./walks/drawing { draw_action, draw_run_action }

with scenarios, Keys, KeyChecks = scenes.test_keys()

// Where each school is, the rice that it has, and the day of its first delivery.
const starts = [(0, 5_500, 9), (2, 60_000, 3), (5, 70_700, 4), (11, 140_000, 8)]

// Returns what it met.
fn walk(actions: [Action]) -> Set<Text> {
  portions = ByAge { pre_primary: 50, lower_primary: 100, upper_primary: 150 }
  var run = Walk { model: Model { portions: Map.of_pairs([(1, portions)]) } }
  with_portions(() => {
    for who, (km_north, grams, due_on) in starts {
      run.schools.push(add_school("School {who}", km_north))
      run.model.schools.push(Records { km_north, roll: by_age((0, 100, 0)) })
      run.receive(who, grams)
      run.top_up(who, due_on, 60_000)
    }

    // These take all that their givers can spare, and leave the fourth school out of reach.
    run.propose(10)
    expect run.model.transfers.size == 2
    for action in actions {
      run.act(action)
      compare(edit run)
    }

    for who in 0..starts.size { run.settle(who) }
  })

  run.met
}

type Actions = List<Action> where it.size <= 12

test "the service agrees with a plain model on short walks" (actions: Actions) {
  set_time_limit(10m)
  _ = walk(actions)
}

// Short walks seldom get this far, so the long ones have to.
const rare_things: List<Str> = [
  "refused: arrived",
  "refused: day_closed",
  "refused: not_in_stock",
  "refused: on_hold",
  "refused: out_of_turn",
  "a skipped lunch",
  "meals off the calendar",
  "no meals on a holiday",
  "a loss on a holiday",
  "a loss corrected downward",
  "a short lorry",
  "a second lorry",
  "a delivery taken back",
  "a debt that outran a delivery",
  "a withdrawal",
  "a recall that left a debt",
  "send",
  "receive",
  "decline",
  "recall",
]

test "the service agrees with a plain model on long walks" {
  set_time_limit(10m)
  var rng = random.new(each(0..2)), met = Set<Text>()
  for _ in 0..20 {
    met.add_all(walk(List.filled_by(55, _ => draw_action(edit rng))))
  }

  expect rare_things.filter(thing => not met.has(thing)) == []
}

// The other walks seldom give one school more days of meals than its plan looks at.
test "the plan follows meals that are entered in any order, and corrected" {
  set_time_limit(5m)
  var rng = random.new(each(0..4)), actions: List<Action> = [:pass(9), :find_rice(3, 150_000)]
  actions.push(:move(3, 0, 4))
  for _ in 0..25 {
    counts = (rng.below(30), rng.between(80, 130), rng.below(30))
    actions.push(:serve(3, rng.below(10), if rng.chance(0.2) { (0, 0, 0) } else { counts }))
  }

  _ = walk(actions + [:cover(3, 5, 7), :propose(12)])
}

// The other walks seldom have two schools after the same rice, or a second round on one day.
test "each round shares the rice afresh, as deliveries move and schools decline" {
  set_time_limit(10m)
  var rng = random.new(0), met = Set<Text>()
  for _ in 0..12 {
    // The other three all begin by borrowing from the fourth.
    var actions: List<Action> = [
      :find_rice(3, rng.below(60_000)),
      :move(1, 0, 10),
      :move(2, 0, 11),
      :propose(12),
    ]
    for _ in 0..15 {
      actions.push(match rng.below(14) {
        0..=1 => :answer(rng.below(5), :decline)
        2 => :answer(rng.below(5), :send)
        3 => :pass(1)
        else => :move(rng.below(4), 0, rng.below(13))
      })

      actions.push(:propose(if rng.chance(0.1) { 6 } else { 12 }))
    }

    met.add_all(walk(actions))
  }

  expect met.has("kept after a decline") and met.has("cut down after a decline")
}

const rare_things_with_a_least_weight: List<Str> = [
  "a raised share",
  "a raised second share",
  "kept after a decline",
  "cut down after a decline",
  "send",
  "receive",
  "recall",
]

test "the service agrees with a plain model as the least weight changes from round to round" {
  set_time_limit(10m)
  var rng = random.new(0), met = Set<Text>()
  for _ in 0..20 {
    // The fourth school is asked to give to the first two, and often declines one of them.
    var actions: List<Action> = [:find_rice(3, rng.below(150_000)), :move(1, 0, 10)]
    if rng.chance(0.5) {
      actions += [:propose_at_least(12, 25), :answer(rng.below(2), :decline)]
    }

    for _ in 0..12 {
      kg = rng.between(1, if rng.chance(0.2) { 100 } else { 30 })
      actions.push(if rng.chance(0.15) { :propose(12) } else { :propose_at_least(12, kg) })
      actions.push(match rng.below(12) {
        0..=4 => :answer(rng.below(5), Step.all[rng.below(4)])
        5..=7 => :move(rng.below(4), 0, rng.below(13))
        8 => draw_run_action(edit rng)
        else => draw_action(edit rng)
      })
    }

    met.add_all(walk(actions))
  }

  expect rare_things_with_a_least_weight.filter(thing => not met.has(thing)) == []
}

const rare_things_in_runs: List<Str> = [
  "refused: bad_day",
  "a run left an arrival",
  "a run left an empty one",
  "resized upward",
  "resized downward",
  "resized when overdue",
  "resized with a debt",
  "resized with rice on the way",
]

test "the service agrees with a plain model as runs are made, resized, moved and canceled" {
  set_time_limit(10m)
  var rng = random.new(each(0..2)), met = Set<Text>()
  for _ in 0..12 {
    // Each begins with a run for every school, and with rice on the way to the first.
    var actions: List<Action> = [:make_run(none, 4, 8, 1, 5_000), :answer(rng.below(2), :send)]
    for _ in 0..40 {
      actions.push(if rng.chance(0.3) { draw_run_action(edit rng) } else { draw_action(edit rng) })
    }

    met.add_all(walk(actions))
  }

  expect rare_things_in_runs.filter(thing => not met.has(thing)) == []
}

const rare_things_in_mistakes: List<Str> = ["overdue again", "moved late", "canceled late"]

// The other walks seldom empty an overdue delivery, and then undo what emptied it.
test "the service agrees with a plain model as mistakes are undone, at once and later" {
  set_time_limit(10m)
  var rng = random.new(each(0..2)), met = Set<Text>()
  for _ in 0..10 {
    // The first school has small deliveries that are soon overdue, and the fourth lends to it.
    var actions: List<Action> = [
      :find_rice(3, 150_000),
      :move(3, 0, 12),
      :top_up(0, 0, 20_000),
      :make_run(none, 1, 3, 0, 5_000),
      :pass(rng.below(3)),
    ]
    for _ in 0..30 {
      (who, pick) = (max(rng.between(-4, 1), 0), rng.below(4))
      actions += match rng.below(20) {
        0..=1 => [:propose(12), :send_and_recall(pick / 2)]
        2..=4 => [:deliver_and_take_back(who, pick, rng.below(150_000))]
        5..=7 => [:propose(12), :answer(pick, :send)]
        8..=9 => [:answer(pick, :recall)]
        10..=12 => [:deliver(who, pick, rng.between(-20_000, 40_000))]
        13..=15 => [:take_back(who, pick / 2)]
        16 => [:top_up(who, pick / 2, max(rng.between(-15_000, 30_000), 0)), :pass(1)]
        17 => [:move(who, pick, rng.below(3))]
        18 => [:move_run(0, pick / 2)]
        else => [if pick < 2 { :cancel_run(0) } else { :resize_run(0) }]
      }
    }

    met.add_all(walk(actions))
  }

  expect rare_things_in_mistakes.filter(thing => not met.has(thing)) == []
}

// The second school is owed 30 kg when these begin. Its one delivery brings 60 kg on the 3rd.
const befall_a_make_up: List<Action> = [
  :deliver(1, 0, 0),
  :deliver(1, 0, -20_000),
  :take_back(1, 0),
  :top_up(1, 0, 0),
  :move(1, 1, 6),
  :cancel(1, 1),
  :answer(0, :recall),
  :pass(3),
]

test "a giver is made whole once, after any three things that can befall its make-up" {
  set_time_limit(10m)
  things = befall_a_make_up
  expect walk([:answer(1, :send), each(things), each(things), each(things)]).has("send")
}
