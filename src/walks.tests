// Takes the server and the plain model through the same actions, and compares them after each one.
import json { Json }
import keys { KeyChecks }
import random { Rng }
import time { Date }
import server/scenarios { Reply, move_clock }
import ./listings { ListedDelivery, ListedStop, ListedTransfer, Party, items, stops }
import ./model { ByAge, Delivery, Model, Receipt, Records, Run }
import ./rules/examples { march }
import ./scenes {
  School, add_school, cancel_run, date_at, district, get_run, is_refused, move_run, post_run,
  recall_transfer, resize_run, set_mark, with_portions,
}

with scenarios, Keys, KeyChecks = scenes.test_keys()

// ## Actions

type Who = Int where 0 <= it <= 3
type Days = Int where 0 <= it <= 12
type Rice = Int where 0 <= it <= 150_000
type Error = Int where -40_000 <= it <= 40_000
type Count = Int where 0 <= it <= 130
type Counts = (Count, Count, Count)
type Km = Int where 1 <= it <= 12
type Kg = Int where 1 <= it <= 100
type Step = send | receive | decline | recall
type Mark = open | closed | usual
type Reserve = Int where 0 <= it <= 20
type Sack = Int where 1_000 <= it <= 100_000

// Counts back from the newest of some records, and goes around if there aren't that many.
type Pick = Int where 0 <= it <= 5

// An entry is for that many days ago, and the district's changes are for that many days ahead.
type Action =
  | cook(Who, Days, Rice)
  | lose(Who, Days, Rice)
  | serve(Who, Days, Counts)
  | set_portions(Days, Counts)
  | set_roll(Who, Counts)
  | mark(Who?, Days, Days, Mark)
  | find_rice(Who, Rice)
  | take_back(Who, Pick)
  | top_up(Who, Days, Rice)
  | cover(Who, Days, Days)
  | move(Who, Pick, Days)
  | cancel(Who, Pick)
  | deliver(Who, Pick, Error)
  | make_run(List<Who>?, Days, Days, Reserve, Sack)
  | resize_run(Pick)
  | move_run(Pick, Days)
  | cancel_run(Pick)
  | propose(Km)
  | propose_at_least(Km, Kg)
  | answer(Pick, Step)
  | send_and_recall(Pick)
  | deliver_and_take_back(Who, Pick, Rice)
  | pass(Days)

// The fourth school finds the most rice and the first none, so that some can give and some run
// short.
fn draw_action(edit rng: Rng) -> Action {
  (who, pick) = (rng.below(4), rng.below(6))
  (few_days, days) = (max(rng.between(-2, 3), 0), rng.below(13))
  counts = (rng.below(30), rng.below(131), rng.below(30))
  match rng.below(59) {
    0..=4 => :cook(who, few_days, rng.below(25_000))
    5..=8 => :serve(who, few_days, if pick < 2 { (0, 0, 0) } else { counts })
    9..=10 => :set_portions(few_days, counts)
    11 => :set_roll(who, counts)
    12..=14 => :mark(if pick < 2 { none } else { who }, few_days, days / 4, Mark.all[rng.below(3)])
    15..=17 => :find_rice(who, rng.below(50_000) * who)
    18..=19 => :take_back(who, pick / 2)
    20..=22 => :top_up(who, few_days, max(rng.between(-15_000, 30_000), 0))
    23..=25 => :cover(who, days, rng.below(8))
    26..=28 => :move(who, pick, days)
    29 => :cancel(who, pick)
    30..=33 => :deliver(who, pick, if rng.chance(0.4) { 0 } else { rng.between(-20_000, 40_000) })
    34..=39 => :propose(if pick < 4 { 10 } else { max(days, 1) })
    40..=44 => :answer(pick, :send)
    45..=50 => :answer(pick, Step.all[rng.between(1, 3)])
    // Going far back mostly ends at the first day, so that some losses are corrections.
    51..=53 => :lose(who, if pick < 3 { few_days } else { 12 }, max(rng.between(-2_000, 12_000), 0))
    else => :pass(1 + pick / 4)
  }
}

// Runs are small here, so that schools still run short and debts can empty their deliveries.
fn draw_run_action(edit rng: Rng) -> Action {
  (pick, days) = (rng.below(3), rng.below(7))
  match rng.below(11) {
    0..=2 => {
      var some_schools: List<Who> = [0, 1, 2, 3]
      rng.shuffle(edit some_schools)
      some_schools.truncate(rng.between(1, 4))
      schools = if pick == 0 { none } else { some(some_schools) }
      :make_run(schools, days, rng.below(8), rng.below(3), rng.between(1_000, 20_000))
    }
    3..=6 => :resize_run(pick)
    7..=8 => :move_run(pick, days)
    9 => :cancel_run(pick)
    else => :pass(days)
  }
}

fn picked(size: Int, pick: Pick) -> Int? {
  if size == 0 { none } else { size - 1 - pick % size }
}

fn by_age(counts: Counts, more: Int = 0) -> ByAge {
  ByAge {
    pre_primary: counts.0 + more,
    lower_primary: counts.1 + more,
    upper_primary: counts.2 + more,
  }
}

// `met` names the rarer things that have happened.
data Walk { model: Model, schools: List<School> = [], met: Set<Text> = Set() }

// Expects the refusal, if there is one, and otherwise success. Returns whether it succeeded.
fn Walk.is_accepted(edit self, reply: Reply, refusal: Str?) -> Bool {
  if refusal is some(code) {
    expect is_refused(reply, code)
    @met.add("refused: {code}")
    return false
  }

  expect 200 <= reply.status() < 300
  true
}

fn unless(is_allowed: Bool, refusal: Str) -> Str? {
  if is_allowed { none } else { refusal }
}

fn Walk.act(edit self, action: Action) {
  today = @model.today
  @model.actions += 1
  match action {
    :cook(who, days, grams) => @cook(who, max(today - days, 1), grams)
    :lose(who, days, grams) => @lose(who, max(today - days, 1), grams)
    :serve(who, days, counts) => {
      day = max(today - days, 1)
      expect @schools[who].serve(day, json.encode(by_age(counts))).status() == 204
      @model.schools[who].meals[day] = by_age(counts)
      if not @model.has_lunch(who, day) {
        @met.add(
          if counts == (0, 0, 0) { "no meals on a holiday" } else { "meals off the calendar" }
        )
      }
    }
    :set_portions(days, counts) => {
      (day, portions) = (today + days, by_age(counts, more: 40))
      is_open = not @model.schools.any(records => records.meals.has(day))
      reply = district().put("/portions/{march(day)}", json.encode(portions))
      if @is_accepted(reply, unless(is_open, "day_closed")) { @model.portions[day] = portions }
    }
    :set_roll(who, counts) => {
      place = district().get(@schools[who].path).json_at("place")
      body = "\{\"name\":\"School\",\"place\":{place},\"roll\":{json.encode(by_age(counts))}}"
      expect district().put(@schools[who].path, body).status() == 204
      @model.schools[who].roll = by_age(counts)
    }
    :mark(who, days, more, mark) => @mark(who, today + days, today + days + more, mark)
    :find_rice(who, grams) => @receive(who, grams)
    :take_back(who, pick) => @take_back(who, pick)
    :top_up(who, days, grams) => @top_up(who, today + days, grams)
    :cover(who, days, more) => {
      (due_on, through) = (today + days, today + days + more + 1)
      id = @schools[who].cover(due_on, through).int_at("id")
      planned = @model.grams_to_cover(who, due_on, through)
      @model.schools[who].deliveries.push(Delivery { id, due_on, planned })
    }
    :move(who, pick, days) => @reschedule(who, pick, today + days)
    :cancel(who, pick) => @reschedule(who, pick, none)
    :deliver(who, pick, error) => @deliver(who, pick, error)
    :make_run(schools, days, more, reserve, sack) => @make_run(schools, Run {
      due_on: today + days,
      through: today + days + more + 1,
      reserve,
      sack,
    })
    :resize_run(pick) => @resize_run(pick)
    :move_run(pick, days) => @move_run(pick, today + days)
    :cancel_run(pick) => @cancel_run(pick)
    :propose(within_km) => @propose(within_km)
    :propose_at_least(within_km, kg) => @propose(within_km, kg)
    :answer(pick, step) => @answer(pick, step)
    :send_and_recall(pick) => @send_and_recall(pick)
    :deliver_and_take_back(who, pick, grams) => @deliver_and_take_back(who, pick, grams)
    :pass(days) => {
      move_clock(24h * days)
      @model.today += days
    }
  }

  @model.close_empty_deliveries()
}

fn Walk.cook(edit self, who: Who, day: Int, grams: Int) {
  fits = grams <= @model.stock(who) + (@model.schools[who].used.get(day) else 0)
  if not @is_accepted(@schools[who].cook_rice(day, grams), unless(fits, "not_in_stock")) { return }
  @model.schools[who].used[day] = grams
  if day > 1 and @model.lunch(who, day - 1) is not none { @met.add("a skipped lunch") }
}

fn Walk.lose(edit self, who: Who, day: Int, grams: Int) {
  school = @schools[who]
  more = grams - (@model.schools[who].lost.get(day) else 0)
  before = json.decode<Outlook>(school.outlook().body)
  fits = more <= @model.stock(who)
  if not @is_accepted(school.lose_rice(day, grams), unless(fits, "not_in_stock")) { return }
  @model.schools[who].lost[day] = grams
  if more < 0 { @met.add("a loss corrected downward") }
  if not @model.has_lunch(who, day) { @met.add("a loss on a holiday") }

  // Whatever the model says, losing rice leaves that much less to spare, and the same lunches.
  after = json.decode<Outlook>(school.outlook().body)
  if more >= 0 {
    expect after.spare_grams == max(before.spare_grams - more, 0)
  }

  expect after.unrecorded_days == before.unrecorded_days and after.next_lunch == before.next_lunch
}

fn Walk.mark(edit self, who: Who?, from: Int, through: Int, mark: Mark) {
  expect set_mark(from, through, mark.name, who.map(at => @schools[at].id)).status() == 204
  edit marks = if who is some(at) { @model.schools[at].marks } else { @model.marks }
  for day in from..=through {
    if mark == :usual { _ = marks.swap_remove(day) } else { marks[day] = mark == :open }
  }
}

fn Walk.receive(edit self, who: Who, grams: Int, delivery: Int? = none) {
  id = @schools[who].receive(@model.today, grams, delivery).int_at("id")
  @model.schools[who].receipts.push(Receipt { id, grams, delivery, entered_at: @model.actions })
}

fn Walk.take_back(edit self, who: Who, pick: Pick) {
  at = picked(@model.schools[who].receipts.size, pick) else return
  receipt = @model.schools[who].receipts[at]
  fits = receipt.grams <= @model.stock(who)
  if not @is_accepted(@schools[who].take_back(receipt.id), unless(fits, "not_in_stock")) { return }
  _ = @model.schools[who].receipts.remove(at)
  id = receipt.delivery else return
  @met.add("a delivery taken back")
  if @model.loads(who).first_where(load => load.id == id) is some(before) {
    @model.wait_again(who, id, receipt.grams)
    due_on = @model.loads(who).first_where(load => load.id == id)?.due_on
    if due_on != before.due_on {
      @met.add(if due_on is none { "canceled late" } else { "moved late" })
    }
  }

  @reopen_deliveries(who)
}

fn Walk.reopen_deliveries(edit self, who: Who) {
  waiting = @model.loads(who).size
  @model.reopen_deliveries(who)
  if @model.loads(who).size > waiting { @met.add("overdue again") }
}

fn Walk.top_up(edit self, who: Who, due_on: Int, planned: Int) {
  id = @schools[who].schedule(due_on, planned)
  @model.schools[who].deliveries.push(Delivery { id, due_on, planned })
}

// With no day, this cancels the delivery.
fn Walk.reschedule(edit self, who: Who, pick: Pick, due_on: Int?) {
  at = picked(@model.schools[who].deliveries.size, pick) else return
  delivery = @model.schools[who].deliveries[at]
  reply = match due_on {
    some(day) => @schools[who].move_delivery(delivery.id, day)
    none => district().delete("{@schools[who].path}/deliveries/{delivery.id}")
  }

  is_waiting = @model.schools[who].received(delivery) is none
  if not @is_accepted(reply, unless(is_waiting, "arrived")) { return }
  match due_on {
    some(day) => @model.schools[who].deliveries[at].due_on = day
    none => _ = @model.schools[who].deliveries.remove(at)
  }
}

// The lorry brings what the district was told to send, give or take the error. If that delivery has
// arrived already, this is a second lorry.
fn Walk.deliver(edit self, who: Who, pick: Pick, error: Int) {
  at = picked(@model.schools[who].deliveries.size, pick) else return
  id = @model.schools[who].deliveries[at].id
  load = @model.loads(who).first_where(each => each.id == id)?.grams
  @receive(who, max((load else 0) + error, 0), id)
  if load is none { @met.add("a second lorry") } else if error < 0 { @met.add("a short lorry") }
}

fn Walk.make_run(edit self, chosen: List<Who>?, take new: Run) {
  school_ids = chosen.map(some_schools => some_schools.map(who => @schools[who].id))
  reply = post_run(new.due_on, new.through, school_ids, new.reserve, new.sack)
  order = chosen else [0, 1, 2, 3]
  if order.is_empty() or Set.of(order).size < order.size {
    expect reply.status() == 400
    return
  }

  var run = new
  for line, who in order {
    (id, at) = (reply.int_at("schools.{line}.delivery_id"), @model.schools[who].deliveries.size)
    @model.schools[who].deliveries.push(Delivery { id, due_on: run.due_on, planned: 0 })
    @model.schools[who].deliveries[at].planned = @model.size_for(run, who, at)
    run.stops.push((who, id))
  }

  @model.runs.push(run)
  for (who, at) in @model.stops(run) { @expect_enough(run, who, at) }
}

// Whatever the model would plan, what the server says to send feeds the school through the run's
// last day and its reserve. Only a debt can make it plan a whole sack more than that takes.
fn Walk.expect_enough(self, run: Run, who: Who, at: Int) {
  school = @schools[who]
  sized = @model.schools[who].deliveries[at]
  listed = school.deliveries()
  var left = @model.stock(who)
  for day in 1..@model.today { left = max(left - (@model.lunch(who, day) else 0), 0) }
  left += @model.grams_to(who, [:sent])
    + listed
      .filter(each => (each.due_on, each.id) <= (march(sized.due_on), sized.id))
      .sum(each => each.grams_to_send else 0)
  for day in @model.today..=run.through { left -= @model.lunch(who, day) else 0 }
  left -= run.reserve * @model.planned(who, run.through)

  expect left >= 0
  if listed.any(each => each.id == sized.id and each.planned_grams > 0) and @model.owed(who) >= 0 {
    expect left < run.sack
  }
}

// Returns the stops that a change to the run reaches.
fn Walk.waiting_stops(edit self, run: Run) -> List<(Int, Int)> {
  var waiting = List<(Int, Int)>()
  for (who, at) in @model.stops(run) {
    delivery = @model.schools[who].deliveries[at]
    if @model.schools[who].received(delivery) is none {
      waiting.push((who, at))
    } else {
      @met.add(
        if delivery.closed_at is not none {
          "a run left an empty one"
        } else {
          "a run left an arrival"
        }
      )
    }
  }

  waiting
}

fn Walk.resize_run(edit self, pick: Pick) {
  index = picked(@model.runs.size, pick) else return
  run = @model.runs[index]
  reply = resize_run(index + 1)
  if not @is_accepted(reply, unless(@model.today <= run.through, "bad_day")) { return }
  for (who, at) in @waiting_stops(run) {
    (before, grams) = (@model.schools[who].deliveries[at], @model.size_for(run, who, at))
    @model.schools[who].deliveries[at].planned = grams
    @expect_enough(run, who, at)
    if grams == before.planned { continue }
    @met.add(if grams > before.planned { "resized upward" } else { "resized downward" })
    if before.due_on < @model.today { @met.add("resized when overdue") }
    if @model.owed(who) < 0 { @met.add("resized with a debt") }
    if @model.grams_to(who, [:sent]) > 0 { @met.add("resized with rice on the way") }
  }
}

fn Walk.move_run(edit self, pick: Pick, due_on: Int) {
  index = picked(@model.runs.size, pick) else return
  run = @model.runs[index]
  reply = move_run(index + 1, due_on)
  expect reply.status() == if due_on < run.through { 200 } else { 400 }
  if due_on >= run.through { return }
  @model.runs[index].due_on = due_on
  @model.runs[index].moved_at = @model.actions
  for (who, at) in @waiting_stops(run) { @model.schools[who].deliveries[at].due_on = due_on }
}

fn Walk.cancel_run(edit self, pick: Pick) {
  index = picked(@model.runs.size, pick) else return
  expect cancel_run(index + 1).status() == 200
  @model.runs[index].canceled_at = @model.actions
  for (who, at) in @waiting_stops(@model.runs[index]) {
    _ = @model.schools[who].deliveries.remove(at)
  }
}

data Gap { school_id: Int, grams: Int }

data Outcome is Json {
  proposed: Int,
  withdrawn: Int,
  unbridged: List<Gap> = [],
  without_delivery: List<Int> = [],
}

fn Walk.propose(edit self, within_km: Km, least_kg: Int? = none) {
  earlier = @model.transfers.size
  withdrawn = @model.propose(within_km, least_kg)
  var outcome = Outcome { proposed: @model.transfers.size - earlier, withdrawn }
  for who, school in @schools {
    grams = @model.unbridged(who)
    if grams > 0 { outcome.unbridged.push(Gap { school_id: school.id, grams }) }
    if @model.next_load(who) is none { outcome.without_delivery.push(school.id) }
  }

  var path = "/proposals?within_km={within_km}"
  if least_kg is some(kg) { path += "&least_kg={kg}" }
  expect json.decode<Outcome>(district().post(path, "").body) == outcome
  if withdrawn > 0 { @met.add("a withdrawal") }
  for at, each in @model.transfers {
    if each.state == :proposed and @model.has_declined_today(each.giver) {
      @met.add(if at < earlier { "kept after a decline" } else { "cut down after a decline" })
    }
  }

  // Whatever the model would keep, every trip that a round leaves is worth making, and is needed.
  least = (least_kg else 1) * 1_000
  open = items<ListedTransfer>(district().get("/transfers?state=proposed&limit=200"))
  expect open.all(each => each.grams >= least and each.state == "proposed")
  for outlook in items<Outlook>(district().get("/outlook")) {
    offered = open.filter(each => each.receiver.id == outlook.school_id).sum(each => each.grams)
    expect offered < outlook.gap_grams + least
    if offered >= outlook.gap_grams + 1_000 {
      @met.add(if offered == least { "a raised share" } else { "a raised second share" })
    }
  }
}

table state_before(step: Step) -> model.State {
  :send or :decline   => :proposed
  :receive or :recall => :sent
}

table state_after(step: Step) -> model.State {
  :send    => :sent
  :receive => :received
  :decline => :declined
  :recall  => :recalled
}

fn Walk.total_to_send(self) -> Int { @schools.map(school => school.to_send().sum()).sum() }

fn Walk.answer(edit self, pick: Pick, step: Step) {
  // Most picks are among the transfers that are waiting for this step, since few of them are.
  among = List
    .filled_by(@model.transfers.size, at => at)
    .filter(at => pick == 5 or @model.transfers[at].state == state_before(step))
  @take_step(among[picked(among.size, pick) else return], step)
}

fn Walk.take_step(edit self, at: Int, step: Step) {
  (id, transfer) = (at + 1, @model.transfers[at])
  to_send = if step == :send { @total_to_send() } else { none }
  reply = match step {
    :send | :decline => @schools[transfer.giver].take_step(id, step.name)
    :receive => @schools[transfer.receiver].take_step(id, "receive")
    :recall => recall_transfer(id)
  }

  // Whatever the model would allow, a send leaves the district with just as much to deliver.
  if to_send is some(before) { expect @total_to_send() == before }

  is_held = step == :send and @model.is_on_hold(transfer)
  refusal =
    unless(transfer.state == state_before(step), "out_of_turn") else unless(not is_held, "on_hold")
  if not @is_accepted(reply, refusal) { return }
  @model.transfers[at].state = state_after(step)
  @model.transfers[at].changed_on = @model.today
  if step == :send { @model.transfers[at].sent_at = @model.actions }
  if step == :recall { @reopen_deliveries(transfer.receiver) }
  @met.add(step.name)
  if step == :recall and @model.owed(transfer.giver) < 0 { @met.add("a recall that left a debt") }
}

// Each school's next delivery, gap and spare rice. Whatever the model says, a mistake that's undone
// straight away leaves these as they were.
fn prospects() -> List<(Expected?, Int, Int)> {
  items<Outlook>(district().get("/outlook"))
    .map(each => (each.next_delivery, each.gap_grams, each.spare_grams))
}

fn Walk.send_and_recall(edit self, pick: Pick) {
  at = picked(@model.transfers.size, pick) else return
  if @model.transfers[at].state != :proposed { return }
  before = prospects()
  @take_step(at, :send)
  @take_step(at, :recall)
  expect prospects() == before
}

fn Walk.deliver_and_take_back(edit self, who: Who, pick: Pick, grams: Int) {
  at = picked(@model.schools[who].deliveries.size, pick) else return
  before = prospects()
  @receive(who, grams, @model.schools[who].deliveries[at].id)
  @take_back(who, 0)
  expect prospects() == before
}

// ## Comparing

data Lunch { day: Date, grams: Int }
data Expected { id: Int, due_on: Date, grams: Int }

data Outlook is Json {
  school_id: Int,
  stock_grams: Int,
  incoming_grams: Int,
  owed_grams: Int,
  unrecorded_days: List<Date>,
  next_lunch: Lunch?,
  last_covered_day: Date?,
  first_short_day: Date?,
  next_delivery: Expected?,
  gap_grams: Int,
  spare_grams: Int,
}

fn Walk.outlook(self, who: Who) -> Outlook {
  var unrecorded_days = List<Date>(), next_lunch: Lunch? = none
  for day in 1..=@model.today + 366 {
    grams = @model.lunch(who, day) else continue
    if day >= @model.today {
      next_lunch = Lunch { day: march(day), grams }
      break
    }

    unrecorded_days.push(march(day))
  }

  (covered, short) = @model.cover(who)
  Outlook {
    school_id: @schools[who].id,
    stock_grams: @model.stock(who),
    incoming_grams: @model.grams_to(who, [:sent]),
    owed_grams: @model.owed(who),
    unrecorded_days,
    next_lunch,
    last_covered_day: covered.map(day => march(day)),
    first_short_day: short.map(day => march(day)),
    next_delivery: @model.next_load(who)
      .map(load => Expected { id: load.id, due_on: march(load.due_on), grams: load.grams }),
    gap_grams: @model.gap(who),
    spare_grams: @model.spare(who),
  }
}

fn Walk.deliveries(self, who: Who) -> List<ListedDelivery> {
  (records, loads) = (@model.schools[who], @model.loads(who))
  records.deliveries.reversed().map(each => ListedDelivery {
    id: each.id,
    due_on: march(each.due_on),
    planned_grams: each.planned,
    grams_to_send: loads.first_where(load => load.id == each.id)?.grams,
    received_grams: records.received(each),
  })
}

fn Walk.compare_school(edit self, who: Who, take outlook: Outlook) {
  school = @schools[who]
  var deliveries = school.deliveries(), shown = outlook

  // The service hasn't closed these yet, and the model has.
  for edit each in deliveries {
    if each.grams_to_send == 0 and each.due_on < march(@model.today) {
      each = ListedDelivery { ..each, grams_to_send: none, received_grams: 0 }
      shown.owed_grams += each.planned_grams
      if each.planned_grams > 0 { @met.add("a debt that outran a delivery") }
    }
  }

  expect deliveries == @deliveries(who)
  expect shown == @outlook(who)
}

// The schools' own lists have been compared with the model already, so this compares with those.
fn Walk.compare_runs(self) {
  if @model.runs.is_empty() { return }
  listed = @schools.flat_map(school => school.deliveries())
  for index, run in @model.runs {
    reply = get_run(index + 1)
    lines = run.stops.filter_map(((who, id)) => {
      listed.first_where(each => each.id == id).map(each => ListedStop {
        school_id: @schools[who].id,
        delivery_id: id,
        due_on: each.due_on,
        planned_grams: each.planned_grams,
        grams_to_send: each.grams_to_send,
        sacks: each.grams_to_send.map(grams => grams / run.sack),
        loose_grams: each.grams_to_send.map(grams => grams % run.sack),
        received_grams: each.received_grams,
      })
    })

    expect stops(reply) == lines
    expect reply.int_at("grams_to_send") == lines.sum(line => line.grams_to_send else 0)
    expect date_at(reply, "due_on") == march(run.due_on)
  }
}

data Reviewed is Json { day: Date, school_id: Int, above_allowance_grams: Int, lost_grams: Int }

fn Walk.transfer(self, at: Int) -> ListedTransfer {
  each = @model.transfers[at]
  ListedTransfer {
    id: at + 1,
    giver: Party { id: @schools[each.giver].id },
    receiver: Party { id: @schools[each.receiver].id },
    grams: each.grams,
    state: if @model.is_on_hold(each) { "on_hold" } else { each.state.name },
    changed_on: march(each.changed_on),
  }
}

fn Walk.compare_transfers(self) {
  listed = items<ListedTransfer>(district().get("/transfers?limit=200"))
  expect listed == List.filled_by(@model.transfers.size, at => @transfer(at)).reversed()

  // Whatever the model would have proposed, nobody is being asked for rice that they need.
  for who, school in @schools {
    asked = listed
      .filter(each => each.giver.id == school.id and each.state == "proposed")
      .sum(each => each.grams)
    if asked == 0 { continue }
    expect @model.next_load(who) is some(next)
      and next.due_on > @model.today
      and @model.stock(who) - asked >= @model.need(who, next.due_on)
  }

  // And the district has just what came in and wasn't used or lost.
  expect district().get("/totals").int_at("total_grams") == @model.schools.sum(
    each => each.receipts.sum(receipt => receipt.grams)
      - each.used.values().sum()
      - each.lost.values().sum()
  )
}

// Sends every school just what the server says to, with a last delivery that's more than any debt.
// Each should then have had its planned rice, and what it lent exactly once.
fn Walk.settle(edit self, who: Who) {
  school = @schools[who]
  @top_up(who, @model.today + 20, 10_000_000)
  for each in school.deliveries() {
    if each.grams_to_send is some(grams) and grams > 0 { @receive(who, grams, each.id) }
  }

  records = @model.schools[who]
  delivered = records.receipts.filter(each => each.delivery is not none).sum(each => each.grams)
  expect delivered == records.deliveries.sum(each => each.planned) + @model.lent(who)
}

fn Walk.compare(edit self) {
  @compare_transfers()
  outlooks = items<Outlook>(district().get("/outlook"))
  for who in 0..@schools.size { @compare_school(who, outlooks[who]) }
  @compare_runs()

  expect items<Reviewed>(district().get("/review"))
    == @model.review().map(((day, who, above_allowance_grams, lost_grams)) => Reviewed {
      day: march(day),
      school_id: @schools[who].id,
      above_allowance_grams,
      lost_grams,
    })
}

// ## Walks

// Where each school is, the rice that it has, and the day of its first delivery.
const starts = [(0, 5_500, 9), (2, 60_000, 3), (5, 70_700, 4), (11, 140_000, 8)]

// Returns what it met.
fn walk(actions: [Action]) -> Set<Text> {
  portions = ByAge { pre_primary: 50, lower_primary: 100, upper_primary: 150 }
  var run = Walk { model: Model { portions: Map.of_pairs([(1, portions)]) } }
  with_portions(() => {
    for who, (km_north, grams, due_on) in starts {
      run.schools.push(add_school("School {who}", km_north))
      run.model.schools.push(Records { km_north, roll: by_age((0, 100, 0)) })
      run.receive(who, grams)
      run.top_up(who, due_on, 60_000)
    }

    // These take all that their givers can spare, and leave the fourth school out of reach.
    run.propose(10)
    expect run.model.transfers.size == 2
    for action in actions {
      run.act(action)
      run.compare()
    }

    for who in 0..starts.size { run.settle(who) }
  })

  run.met
}

type Actions = List<Action> where it.size <= 12

test "the service agrees with a plain model on short walks" (actions: Actions) {
  set_time_limit(10m)
  _ = walk(actions)
}

// Short walks seldom get this far, so the long ones have to.
const rare_things: List<Str> = [
  "refused: arrived",
  "refused: day_closed",
  "refused: not_in_stock",
  "refused: on_hold",
  "refused: out_of_turn",
  "a skipped lunch",
  "meals off the calendar",
  "no meals on a holiday",
  "a loss on a holiday",
  "a loss corrected downward",
  "a short lorry",
  "a second lorry",
  "a delivery taken back",
  "a debt that outran a delivery",
  "a withdrawal",
  "a recall that left a debt",
  "send",
  "receive",
  "decline",
  "recall",
]

test "the service agrees with a plain model on long walks" {
  set_time_limit(10m)
  var rng = random.new(each(0..2)), met = Set<Text>()
  for _ in 0..20 {
    met.add_all(walk(List.filled_by(55, _ => draw_action(edit rng))))
  }

  expect rare_things.filter(thing => not met.has(thing)) == []
}

// The other walks seldom give one school more days of meals than its plan looks at.
test "the plan follows meals that are entered in any order, and corrected" {
  set_time_limit(5m)
  var rng = random.new(each(0..4)), actions: List<Action> = [:pass(9), :find_rice(3, 150_000)]
  actions.push(:move(3, 0, 4))
  for _ in 0..25 {
    counts = (rng.below(30), rng.between(80, 130), rng.below(30))
    actions.push(:serve(3, rng.below(10), if rng.chance(0.2) { (0, 0, 0) } else { counts }))
  }

  _ = walk(actions + [:cover(3, 5, 7), :propose(12)])
}

// The other walks seldom have two schools after the same rice, or a second round on one day.
test "each round shares the rice afresh, as deliveries move and schools decline" {
  set_time_limit(10m)
  var rng = random.new(0), met = Set<Text>()
  for _ in 0..12 {
    // The other three all begin by borrowing from the fourth.
    var actions: List<Action> = [
      :find_rice(3, rng.below(60_000)),
      :move(1, 0, 10),
      :move(2, 0, 11),
      :propose(12),
    ]
    for _ in 0..15 {
      actions.push(match rng.below(14) {
        0..=1 => :answer(rng.below(5), :decline)
        2 => :answer(rng.below(5), :send)
        3 => :pass(1)
        else => :move(rng.below(4), 0, rng.below(13))
      })

      actions.push(:propose(if rng.chance(0.1) { 6 } else { 12 }))
    }

    met.add_all(walk(actions))
  }

  expect met.has("kept after a decline") and met.has("cut down after a decline")
}

const rare_things_with_a_least_weight: List<Str> = [
  "a raised share",
  "a raised second share",
  "kept after a decline",
  "cut down after a decline",
  "send",
  "receive",
  "recall",
]

test "the service agrees with a plain model as the least weight changes from round to round" {
  set_time_limit(10m)
  var rng = random.new(0), met = Set<Text>()
  for _ in 0..20 {
    // The fourth school is asked to give to the first two, and often declines one of them.
    var actions: List<Action> = [:find_rice(3, rng.below(150_000)), :move(1, 0, 10)]
    if rng.chance(0.5) {
      actions += [:propose_at_least(12, 25), :answer(rng.below(2), :decline)]
    }

    for _ in 0..12 {
      kg = rng.between(1, if rng.chance(0.2) { 100 } else { 30 })
      actions.push(if rng.chance(0.15) { :propose(12) } else { :propose_at_least(12, kg) })
      actions.push(match rng.below(12) {
        0..=4 => :answer(rng.below(5), Step.all[rng.below(4)])
        5..=7 => :move(rng.below(4), 0, rng.below(13))
        8 => draw_run_action(edit rng)
        else => draw_action(edit rng)
      })
    }

    met.add_all(walk(actions))
  }

  expect rare_things_with_a_least_weight.filter(thing => not met.has(thing)) == []
}

const rare_things_in_runs: List<Str> = [
  "refused: bad_day",
  "a run left an arrival",
  "a run left an empty one",
  "resized upward",
  "resized downward",
  "resized when overdue",
  "resized with a debt",
  "resized with rice on the way",
]

test "the service agrees with a plain model as runs are made, resized, moved and canceled" {
  set_time_limit(10m)
  var rng = random.new(each(0..2)), met = Set<Text>()
  for _ in 0..12 {
    // Each begins with a run for every school, and with rice on the way to the first.
    var actions: List<Action> = [:make_run(none, 4, 8, 1, 5_000), :answer(rng.below(2), :send)]
    for _ in 0..40 {
      actions.push(if rng.chance(0.3) { draw_run_action(edit rng) } else { draw_action(edit rng) })
    }

    met.add_all(walk(actions))
  }

  expect rare_things_in_runs.filter(thing => not met.has(thing)) == []
}

const rare_things_in_mistakes: List<Str> = ["overdue again", "moved late", "canceled late"]

// The other walks seldom empty an overdue delivery, and then undo what emptied it.
test "the service agrees with a plain model as mistakes are undone, at once and later" {
  set_time_limit(10m)
  var rng = random.new(each(0..2)), met = Set<Text>()
  for _ in 0..10 {
    // The first school has small deliveries that are soon overdue, and the fourth lends to it.
    var actions: List<Action> = [
      :find_rice(3, 150_000),
      :move(3, 0, 12),
      :top_up(0, 0, 20_000),
      :make_run(none, 1, 3, 0, 5_000),
      :pass(rng.below(3)),
    ]
    for _ in 0..30 {
      (who, pick) = (max(rng.between(-4, 1), 0), rng.below(4))
      actions += match rng.below(20) {
        0..=1 => [:propose(12), :send_and_recall(pick / 2)]
        2..=4 => [:deliver_and_take_back(who, pick, rng.below(150_000))]
        5..=7 => [:propose(12), :answer(pick, :send)]
        8..=9 => [:answer(pick, :recall)]
        10..=12 => [:deliver(who, pick, rng.between(-20_000, 40_000))]
        13..=15 => [:take_back(who, pick / 2)]
        16 => [:top_up(who, pick / 2, max(rng.between(-15_000, 30_000), 0)), :pass(1)]
        17 => [:move(who, pick, rng.below(3))]
        18 => [:move_run(0, pick / 2)]
        else => [if pick < 2 { :cancel_run(0) } else { :resize_run(0) }]
      }
    }

    met.add_all(walk(actions))
  }

  expect rare_things_in_mistakes.filter(thing => not met.has(thing)) == []
}

// The second school is owed 30 kg when these begin. Its one delivery brings 60 kg on the 3rd.
const befall_a_make_up: List<Action> = [
  :deliver(1, 0, 0),
  :deliver(1, 0, -20_000),
  :take_back(1, 0),
  :top_up(1, 0, 0),
  :move(1, 1, 6),
  :cancel(1, 1),
  :answer(0, :recall),
  :pass(3),
]

test "a giver is made whole once, after any three things that can befall its make-up" {
  set_time_limit(10m)
  things = befall_a_make_up
  expect walk([:answer(1, :send), each(things), each(things), each(things)]).has("send")
}
