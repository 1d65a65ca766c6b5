// Draws a walk's actions at random, with weights that reach the rarer cases.
import random { Rng }
import ./actions { Action, Mark, Step, Who }

// The fourth school finds the most rice and the first none, so that some can give and some run
// short.
pub fn draw_action(edit rng: Rng) -> Action {
  (who, pick) = (rng.below(4), rng.below(6))
  (few_days, days) = (max(rng.between(-2, 3), 0), rng.below(13))
  counts = (rng.below(30), rng.below(131), rng.below(30))
  match rng.below(59) {
    0..=4 => :cook(who, few_days, rng.below(25_000))
    5..=8 => :serve(who, few_days, if pick < 2 { (0, 0, 0) } else { counts })
    9..=10 => :set_portions(few_days, counts)
    11 => :set_roll(who, counts)
    12..=14 => :mark(if pick < 2 { none } else { who }, few_days, days / 4, Mark.all[rng.below(3)])
    15..=17 => :find_rice(who, rng.below(50_000) * who)
    18..=19 => :take_back(who, pick / 2)
    20..=22 => :top_up(who, few_days, max(rng.between(-15_000, 30_000), 0))
    23..=25 => :cover(who, days, rng.below(8))
    26..=28 => :move(who, pick, days)
    29 => :cancel(who, pick)
    30..=33 => :deliver(who, pick, if rng.chance(0.4) { 0 } else { rng.between(-20_000, 40_000) })
    34..=39 => :propose(if pick < 4 { 10 } else { max(days, 1) })
    40..=44 => :answer(pick, :send)
    45..=50 => :answer(pick, Step.all[rng.between(1, 3)])
    // Going far back mostly ends at the first day, so that some losses are corrections.
    51..=53 => :lose(who, if pick < 3 { few_days } else { 12 }, max(rng.between(-2_000, 12_000), 0))
    else => :pass(1 + pick / 4)
  }
}

// Runs are small here, so that schools still run short and debts can empty their deliveries.
pub fn draw_run_action(edit rng: Rng) -> Action {
  (pick, days) = (rng.below(3), rng.below(7))
  match rng.below(11) {
    0..=2 => {
      var some_schools: List<Who> = [0, 1, 2, 3]
      rng.shuffle(edit some_schools)
      some_schools.truncate(rng.between(1, 4))
      schools = if pick == 0 { none } else { some(some_schools) }
      :make_run(schools, days, rng.below(8), rng.below(3), rng.between(1_000, 20_000))
    }
    3..=6 => :resize_run(pick)
    7..=8 => :move_run(pick, days)
    9 => :cancel_run(pick)
    else => :pass(days)
  }
}
