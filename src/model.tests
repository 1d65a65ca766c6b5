// A plain model of the service, written from SPEC.md, README.md and NOTES.md. It calls none of the
// service's rules, keeps no running totals, and works everything out from the whole history each
// time. Schools are positions in a list, and days count from the first of March, when they all
// joined.
import json { Json }

pub data ByAge is Json { pre_primary: Int, lower_primary: Int, upper_primary: Int }

fn ByAge.groups(self) -> List<Int> { [@pre_primary, @lower_primary, @upper_primary] }

// A field that ends in `_at` is the count of actions when that happened.
pub data Receipt { id: Int, grams: Int, delivery: Int?, entered_at: Int }

// `missed_day` is the last day that it was due on, and that ended without it being empty.
pub data Delivery {
  id: Int,
  due_on: Int,
  planned: Int,
  closed_at: Int? = none,
  missed_day: Int? = none,
  last_waited_at: Int = 0,
}

pub data Records {
  km_north: Int,
  roll: ByAge,
  marks: Map<Int, Bool> = Map(),
  meals: Map<Int, ByAge> = Map(),
  used: Map<Int, Int> = Map(),
  lost: Map<Int, Int> = Map(),
  receipts: List<Receipt> = [],
  deliveries: List<Delivery> = [],
}

pub type State = proposed | sent | received | declined | withdrawn | recalled

pub data Transfer {
  giver: Int,
  receiver: Int,
  grams: Int,
  state: State,
  changed_on: Int,
  sent_at: Int = 0,
}

// Each stop is a school and the id of its delivery, which may have been canceled since.
pub data Run {
  due_on: Int,
  through: Int,
  reserve: Int,
  sack: Int,
  stops: List<(Int, Int)> = [],
  moved_at: Int = 0,
  canceled_at: Int = 0,
}

pub data Model {
  today: Int = 1,
  actions: Int = 0,
  portions: Map<Int, ByAge>,
  marks: Map<Int, Bool> = Map(),
  schools: List<Records> = [],
  transfers: List<Transfer> = [],
  runs: List<Run> = [],
}

pub fn Model.grams_from(self, school: Int, states: [State]) -> Int {
  @transfers.filter(each => each.giver == school and states.has(each.state)).sum(each => each.grams)
}

pub fn Model.grams_to(self, school: Int, states: [State]) -> Int {
  @transfers
    .filter(each => each.receiver == school and states.has(each.state))
    .sum(each => each.grams)
}

// ## Lunches

pub fn Model.has_lunch(self, school: Int, day: Int) -> Bool {
  if @schools[school].marks.get(day) is some(mark) { return mark }
  if @marks.get(day) is some(mark) { return mark }
  1 <= day % 7 <= 5
}

fn Model.weigh(self, children: [Int], day: Int) -> Int {
  started = @portions.keys().filter(start => start <= day).max() else panic("day 1 has portions")
  var grams = 0
  for group, portion in @portions[started].groups() { grams += portion * children[group] }
  grams
}

pub fn Model.allowance(self, school: Int, day: Int) -> Int {
  meals = @schools[school].meals.get(day) else return 0
  @weigh(meals.groups(), day)
}

fn Records.served_on(self, day: Int) -> Bool {
  @meals.get(day) is some(meals) and meals.groups().sum() > 0
}

pub fn Model.planned(self, school: Int, day: Int) -> Int {
  records = @schools[school]
  var children = records.roll.groups()
  days_with_meals = records.meals.keys().filter(each => records.served_on(each)).sorted()
  for recent in days_with_meals.last_items(5) {
    for group, served in records.meals[recent].groups() {
      children[group] = max(children[group], served)
    }
  }

  @weigh(children, day)
}

// What the stock still has to supply for that day, or none if that's no lunch of its own.
pub fn Model.lunch(self, school: Int, day: Int) -> Int? {
  records = @schools[school]
  if records.used.has(day) or not (@has_lunch(school, day) or records.served_on(day)) {
    return none
  }

  max(@planned(school, day), @allowance(school, day))
}

pub fn Model.stock(self, school: Int) -> Int {
  @schools[school].receipts.sum(receipt => receipt.grams)
    - @schools[school].used.values().sum()
    - @schools[school].lost.values().sum()
    - @grams_from(school, [:sent, :received])
    + @grams_to(school, [:received])
}

// Returns the last covered day and the first short one.
pub fn Model.cover(self, school: Int) -> (Int?, Int?) {
  var left = @stock(school), covered: Int? = none
  for day in 1..=@today + 366 {
    left -= @lunch(school, day) else continue
    if left < 0 { return (covered, day) }
    covered = day
  }

  (covered, none)
}

// Returns the day, the school, the grams above the allowance and the grams lost, latest first.
pub fn Model.review(self) -> List<(Int, Int, Int, Int)> {
  var listed = List<(Int, Int, Int, Int)>()
  for school, records in @schools {
    for day in 1..=@today {
      above = max((records.used.get(day) else 0) - @allowance(school, day), 0)
      lost = records.lost.get(day) else 0
      if above > 0 or lost > 0 { listed.push((day, school, above, lost)) }
    }
  }

  listed.sorted().reversed()
}

// ## Deliveries

pub fn Model.grams_to_cover(self, school: Int, due_on: Int, through: Int) -> Int {
  var grams = 0
  for day in due_on + 1..=through {
    if @has_lunch(school, day) { grams += @planned(school, day) }
  }

  grams
}

// What came of a delivery, or none if it's still to come.
pub fn Records.received(self, delivery: Delivery) -> Int? {
  receipts = @receipts.filter(receipt => receipt.delivery == some(delivery.id))
  if receipts.is_empty() and delivery.closed_at is none { return none }
  receipts.sum(receipt => receipt.grams)
}

// What it has given, less what it has borrowed.
pub fn Model.lent(self, school: Int) -> Int {
  @grams_from(school, [:sent, :received]) - @grams_to(school, [:sent, :received])
}

pub fn Model.owed(self, school: Int) -> Int {
  records = @schools[school]
  records.deliveries.sum(each => each.planned - (records.received(each) else each.planned))
    + @lent(school)
}

pub data Load { id: Int, due_on: Int, grams: Int }

// By the time each delivery has come, the school should have had all that it's due by then.
pub fn Model.loads(self, school: Int) -> List<Load> {
  records = @schools[school]
  waiting = records.deliveries.filter(each => records.received(each) is none)
  var loads = List<Load>(), due = @owed(school)
  for each in waiting.sorted_by(each => each.due_on) {
    due += each.planned
    grams = max(due, 0) - loads.sum(load => load.grams)
    loads.push(Load { id: each.id, due_on: each.due_on, grams })
  }

  loads
}

// The model closes these at once. The service waits until it would make a difference.
pub fn Model.close_empty_deliveries(edit self) {
  for school in 0..@schools.size {
    loads = @loads(school)
    for edit delivery in @schools[school].deliveries {
      load = loads.first_where(each => each.id == delivery.id) else continue
      delivery.last_waited_at = @actions
      if load.due_on >= @today { continue }
      if load.grams == 0 {
        delivery.closed_at = @actions
      } else {
        delivery.missed_day = load.due_on
      }
    }
  }
}

// What a closed delivery would have had to bring after that action, had it been left open, going by
// the receipts and transfers that still stand.
fn Model.load_if_open(self, school: Int, closed: Delivery, action: Int) -> Int {
  var then = Model { ..self, transfers: @transfers.filter(each => each.sent_at <= action) }
  then.schools[school].receipts.retain(each => each.entered_at <= action)
  for edit each in then.schools[school].deliveries {
    if (each.closed_at else 0, each.due_on, each.id)
        >= (closed.closed_at else 0, closed.due_on, closed.id) {
      each.closed_at = none
    }
  }

  then.loads(school).first_where(load => load.id == closed.id)?.grams else 0
}

// Call this once a mistake has been undone.
pub fn Model.reopen_deliveries(edit self, school: Int) {
  for delivery in @schools[school].deliveries.sorted_by(each => each.due_on) {
    closed_at = delivery.closed_at else continue
    var is_due = delivery.missed_day == delivery.due_on
    for action in closed_at..=@actions {
      is_due = is_due and @load_if_open(school, delivery, action) > 0
    }

    if is_due { @wait_again(school, delivery.id) }
  }
}

// The delivery has lost its last receipt, which weighed `grams`.
pub fn Model.wait_again(edit self, school: Int, id: Int, grams: Int = 0) {
  at = @schools[school].deliveries.find_where(each => each.id == id) else panic("it had a receipt")
  var delivery = @schools[school].deliveries.remove(at)
  was_due = grams > 0 or delivery.missed_day == delivery.due_on
  if @runs.first_where(each => each.stops.has((school, id))) is some(run) {
    if run.canceled_at > delivery.last_waited_at { return }
    if run.moved_at > delivery.last_waited_at { delivery.due_on = run.due_on }
  }

  if was_due and delivery.due_on < @today { delivery.missed_day = delivery.due_on }
  @schools[school].deliveries.insert(at, Delivery { ..delivery, closed_at: none })
}

pub fn Model.next_load(self, school: Int) -> Load? {
  @loads(school).first_where(load => load.grams > 0)
}

pub fn Model.need(self, school: Int, through: Int) -> Int {
  var grams = 0
  for day in 1..=through { grams += @lunch(school, day) else 0 }
  grams
}

pub fn Model.spare(self, school: Int) -> Int {
  next = @next_load(school) else return 0
  if next.due_on <= @today { 0 } else { max(@stock(school) - @need(school, next.due_on), 0) }
}

pub fn Model.gap(self, school: Int) -> Int {
  next = @next_load(school) else return 0
  through = if next.due_on < @today { @today + 3 } else { next.due_on }
  var left = @stock(school)
  for day in 1..=through {
    left -= @lunch(school, day) else 0
    if day < @today { left = max(left, 0) }
  }

  max(-left - @grams_to(school, [:sent]), 0)
}

// ## Runs

// `at` is the delivery's place among the school's, which are in the order that they were scheduled.
pub fn Model.size_for(self, run: Run, school: Int, at: Int) -> Int {
  var needs = run.reserve * @planned(school, run.through)
  for day in @today..=run.through { needs += @lunch(school, day) else 0 }

  records = @schools[school]
  var has = max(@stock(school) - @need(school, @today - 1), 0)
  has += @grams_to(school, [:sent]) + @owed(school)
  due_on = records.deliveries[at].due_on
  for other, each in records.deliveries {
    comes_before = each.due_on < due_on or (each.due_on == due_on and other < at)
    if comes_before and records.received(each) is none { has += each.planned }
  }

  var grams = 0
  while has + grams < needs { grams += run.sack }
  grams
}

// Returns the school of each of the run's deliveries that's left, and its place among that
// school's.
pub fn Model.stops(self, run: Run) -> List<(Int, Int)> {
  run.stops.filter_map(((school, id)) => {
    @schools[school].deliveries.find_where(each => each.id == id).map(at => (school, at))
  })
}

// ## Proposals

fn Model.runs_out_on(self, school: Int) -> Int {
  var left = max(@stock(school) - @need(school, @today - 1), 0) + @grams_to(school, [:sent])
  for day in @today..=@today + 366 {
    left -= @lunch(school, day) else 0
    if left < 0 { return day }
  }

  panic("only a school with a gap is asked about")
}

pub fn Model.is_on_hold(self, transfer: Transfer) -> Bool {
  transfer.state == :proposed
    and (@grams_from(transfer.giver, [:proposed]) > @spare(transfer.giver)
      or @gap(transfer.receiver) == 0
      or @left_to_pledge(transfer.receiver) < 0)
}

fn Model.left_to_pledge(self, school: Int) -> Int {
  @loads(school).sum(load => load.grams) - @grams_to(school, [:proposed])
}

pub fn Model.unbridged(self, school: Int) -> Int {
  max(@gap(school) - @grams_to(school, [:proposed]), 0)
}

fn Model.km(self, a: Int, b: Int) -> Int { (@schools[a].km_north - @schools[b].km_north).abs() }

pub fn Model.has_declined_today(self, school: Int) -> Bool {
  @transfers.any(
    each => each.giver == school and each.state == :declined and each.changed_on == @today
  )
}

fn Model.open_between(self, giver: Int, receiver: Int) -> Int {
  @transfers
    .filter(each => each.state == :proposed and each.giver == giver and each.receiver == receiver)
    .sum(each => each.grams)
}

// Plays a round in a world where no proposal is open, and returns what it proposes there.
fn Model.share_afresh(self, within_km: Int, least_kg: Int?) -> List<Transfer> {
  var fresh = Model { ..self, transfers: @transfers.filter(each => each.state != :proposed) }
  everyone = List.filled_by(@schools.size, at => at)
  short = everyone.filter(school => @gap(school) > 0)
  for receiver in short.sorted_by(school => @runs_out_on(school)) {
    for giver in everyone.sorted_by(school => @km(school, receiver)) {
      if @km(giver, receiver) > within_km { continue }
      free_kg = (@spare(giver) - fresh.grams_from(giver, [:proposed])) / 1_000
      wanted_kg = min(fresh.unbridged(receiver) + 999, fresh.left_to_pledge(receiver)) / 1_000
      var grams = min(free_kg, wanted_kg) * 1_000
      if @has_declined_today(giver) { grams = min(grams, @open_between(giver, receiver)) }
      if least_kg is some(kg) and 0 < grams < kg * 1_000 {
        grams = kg * 1_000
        if kg > free_kg or grams > fresh.left_to_pledge(receiver) { continue }
        if @has_declined_today(giver) and grams > @open_between(giver, receiver) { continue }
      }

      if grams > 0 {
        fresh.transfers.push(Transfer {
          giver,
          receiver,
          grams,
          state: :proposed,
          changed_on: @today,
        })
      }
    }
  }

  fresh.transfers.filter(each => each.state == :proposed)
}

// Returns how many it withdrew.
pub fn Model.propose(edit self, within_km: Int, least_kg: Int?) -> Int {
  var shares = @share_afresh(within_km, least_kg), withdrawn = 0
  today = @today
  for edit each in @transfers {
    if each.state != :proposed { continue }
    if shares.find(Transfer { ..each, changed_on: today }) is some(at) {
      _ = shares.remove(at)
    } else {
      each = Transfer { ..each, state: :withdrawn, changed_on: today }
      withdrawn += 1
    }
  }

  @transfers += shares
  withdrawn
}
