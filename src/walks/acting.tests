// Takes each action on both the server and the model, and checks the server's reply.
import json { Json }
import server/scenarios { Reply, move_clock }
import ../listings { Expected, ListedTransfer, Outlook, items }
import ../model { ByAge, Delivery, Model, Receipt, Run }
import ../rules/examples { march }
import ../scenes {
  School, cancel_run, district, is_refused, move_run, post_run, recall_transfer, resize_run,
  set_mark,
}
import ./actions { Action, Counts, Km, Mark, Pick, Step, Who }

fn picked(size: Int, pick: Pick) -> Int? {
  if size == 0 { none } else { size - 1 - pick % size }
}

pub fn by_age(counts: Counts, more: Int = 0) -> ByAge {
  ByAge {
    pre_primary: counts.0 + more,
    lower_primary: counts.1 + more,
    upper_primary: counts.2 + more,
  }
}

// `met` names the rarer things that have happened.
pub data Walk { model: Model, schools: List<School> = [], met: Set<Text> = Set() }

// Expects the refusal, if there is one, and otherwise success. Returns whether it succeeded.
fn Walk.is_accepted(edit self, reply: Reply, refusal: Str?) -> Bool {
  if refusal is some(code) {
    expect is_refused(reply, code)
    @met.add("refused: {code}")
    return false
  }

  expect 200 <= reply.status() < 300
  true
}

fn unless(is_allowed: Bool, refusal: Str) -> Str? {
  if is_allowed { none } else { refusal }
}

pub fn Walk.act(edit self, action: Action) {
  today = @model.today
  @model.actions += 1
  match action {
    :cook(who, days, grams) => @cook(who, max(today - days, 1), grams)
    :lose(who, days, grams) => @lose(who, max(today - days, 1), grams)
    :serve(who, days, counts) => {
      day = max(today - days, 1)
      expect @schools[who].serve(day, json.encode(by_age(counts))).status() == 204
      @model.schools[who].meals[day] = by_age(counts)
      if not @model.has_lunch(who, day) {
        @met.add(
          if counts == (0, 0, 0) { "no meals on a holiday" } else { "meals off the calendar" }
        )
      }
    }
    :set_portions(days, counts) => {
      (day, portions) = (today + days, by_age(counts, more: 40))
      is_open = not @model.schools.any(records => records.meals.has(day))
      reply = district().put("/portions/{march(day)}", json.encode(portions))
      if @is_accepted(reply, unless(is_open, "day_closed")) { @model.portions[day] = portions }
    }
    :set_roll(who, counts) => {
      place = district().get(@schools[who].path).json_at("place")
      body = "\{\"name\":\"School\",\"place\":{place},\"roll\":{json.encode(by_age(counts))}}"
      expect district().put(@schools[who].path, body).status() == 204
      @model.schools[who].roll = by_age(counts)
    }
    :mark(who, days, more, mark) => @mark(who, today + days, today + days + more, mark)
    :find_rice(who, grams) => @receive(who, grams)
    :take_back(who, pick) => @take_back(who, pick)
    :top_up(who, days, grams) => @top_up(who, today + days, grams)
    :cover(who, days, more) => {
      (due_on, through) = (today + days, today + days + more + 1)
      id = @schools[who].cover(due_on, through).int_at("id")
      planned = @model.grams_to_cover(who, due_on, through)
      @model.schools[who].deliveries.push(Delivery { id, due_on, planned })
    }
    :move(who, pick, days) => @reschedule(who, pick, today + days)
    :cancel(who, pick) => @reschedule(who, pick, none)
    :deliver(who, pick, error) => @deliver(who, pick, error)
    :make_run(schools, days, more, reserve, sack) => @make_run(schools, Run {
      due_on: today + days,
      through: today + days + more + 1,
      reserve,
      sack,
    })
    :resize_run(pick) => @resize_run(pick)
    :move_run(pick, days) => @move_run(pick, today + days)
    :cancel_run(pick) => @cancel_run(pick)
    :propose(within_km) => @propose(within_km)
    :propose_at_least(within_km, kg) => @propose(within_km, kg)
    :answer(pick, step) => @answer(pick, step)
    :send_and_recall(pick) => @send_and_recall(pick)
    :deliver_and_take_back(who, pick, grams) => @deliver_and_take_back(who, pick, grams)
    :pass(days) => {
      move_clock(24h * days)
      @model.today += days
    }
  }

  @model.close_empty_deliveries()
}

// ## Days

fn Walk.cook(edit self, who: Who, day: Int, grams: Int) {
  fits = grams <= @model.stock(who) + (@model.schools[who].used.get(day) else 0)
  if not @is_accepted(@schools[who].cook_rice(day, grams), unless(fits, "not_in_stock")) { return }
  @model.schools[who].used[day] = grams
  if day > 1 and @model.lunch(who, day - 1) is not none { @met.add("a skipped lunch") }
}

fn Walk.lose(edit self, who: Who, day: Int, grams: Int) {
  school = @schools[who]
  more = grams - (@model.schools[who].lost.get(day) else 0)
  before = json.decode<Outlook>(school.outlook().body)
  fits = more <= @model.stock(who)
  if not @is_accepted(school.lose_rice(day, grams), unless(fits, "not_in_stock")) { return }
  @model.schools[who].lost[day] = grams
  if more < 0 { @met.add("a loss corrected downward") }
  if not @model.has_lunch(who, day) { @met.add("a loss on a holiday") }

  // Whatever the model says, losing rice leaves that much less to spare, and the same lunches.
  after = json.decode<Outlook>(school.outlook().body)
  if more >= 0 {
    expect after.spare_grams == max(before.spare_grams - more, 0)
  }

  expect after.unrecorded_days == before.unrecorded_days and after.next_lunch == before.next_lunch
}

fn Walk.mark(edit self, who: Who?, from: Int, through: Int, mark: Mark) {
  expect set_mark(from, through, mark.name, who.map(at => @schools[at].id)).status() == 204
  edit marks = if who is some(at) { @model.schools[at].marks } else { @model.marks }
  for day in from..=through {
    if mark == :usual { _ = marks.swap_remove(day) } else { marks[day] = mark == :open }
  }
}

// ## Receipts and deliveries

pub fn Walk.receive(edit self, who: Who, grams: Int, delivery: Int? = none) {
  id = @schools[who].receive(@model.today, grams, delivery).int_at("id")
  @model.schools[who].receipts.push(Receipt { id, grams, delivery, entered_at: @model.actions })
}

fn Walk.take_back(edit self, who: Who, pick: Pick) {
  at = picked(@model.schools[who].receipts.size, pick) else return
  receipt = @model.schools[who].receipts[at]
  fits = receipt.grams <= @model.stock(who)
  if not @is_accepted(@schools[who].take_back(receipt.id), unless(fits, "not_in_stock")) { return }
  _ = @model.schools[who].receipts.remove(at)
  id = receipt.delivery else return
  @met.add("a delivery taken back")
  if @model.loads(who).first_where(load => load.id == id) is some(before) {
    @model.wait_again(who, id, receipt.grams)
    due_on = @model.loads(who).first_where(load => load.id == id)?.due_on
    if due_on != before.due_on {
      @met.add(if due_on is none { "canceled late" } else { "moved late" })
    }
  }

  @reopen_deliveries(who)
}

fn Walk.reopen_deliveries(edit self, who: Who) {
  waiting = @model.loads(who).size
  @model.reopen_deliveries(who)
  if @model.loads(who).size > waiting { @met.add("overdue again") }
}

pub fn Walk.top_up(edit self, who: Who, due_on: Int, planned: Int) {
  id = @schools[who].schedule(due_on, planned)
  @model.schools[who].deliveries.push(Delivery { id, due_on, planned })
}

// With no day, this cancels the delivery.
fn Walk.reschedule(edit self, who: Who, pick: Pick, due_on: Int?) {
  at = picked(@model.schools[who].deliveries.size, pick) else return
  delivery = @model.schools[who].deliveries[at]
  reply = match due_on {
    some(day) => @schools[who].move_delivery(delivery.id, day)
    none => district().delete("{@schools[who].path}/deliveries/{delivery.id}")
  }

  is_waiting = @model.schools[who].received(delivery) is none
  if not @is_accepted(reply, unless(is_waiting, "arrived")) { return }
  match due_on {
    some(day) => @model.schools[who].deliveries[at].due_on = day
    none => _ = @model.schools[who].deliveries.remove(at)
  }
}

// The lorry brings what the district was told to send, give or take the error. If that delivery has
// arrived already, this is a second lorry.
fn Walk.deliver(edit self, who: Who, pick: Pick, error: Int) {
  at = picked(@model.schools[who].deliveries.size, pick) else return
  id = @model.schools[who].deliveries[at].id
  load = @model.loads(who).first_where(each => each.id == id)?.grams
  @receive(who, max((load else 0) + error, 0), id)
  if load is none { @met.add("a second lorry") } else if error < 0 { @met.add("a short lorry") }
}

// ## Runs

fn Walk.make_run(edit self, chosen: List<Who>?, take new: Run) {
  school_ids = chosen.map(some_schools => some_schools.map(who => @schools[who].id))
  reply = post_run(new.due_on, new.through, school_ids, new.reserve, new.sack)
  order = chosen else [0, 1, 2, 3]
  if order.is_empty() or Set.of(order).size < order.size {
    expect reply.status() == 400
    return
  }

  var run = new
  for line, who in order {
    (id, at) = (reply.int_at("schools.{line}.delivery_id"), @model.schools[who].deliveries.size)
    @model.schools[who].deliveries.push(Delivery { id, due_on: run.due_on, planned: 0 })
    @model.schools[who].deliveries[at].planned = @model.size_for(run, who, at)
    run.stops.push((who, id))
  }

  @model.runs.push(run)
  for (who, at) in @model.stops(run) { @expect_enough(run, who, at) }
}

// Whatever the model would plan, what the server says to send feeds the school through the run's
// last day and its reserve. Only a debt can make it plan a whole sack more than that takes.
fn Walk.expect_enough(self, run: Run, who: Who, at: Int) {
  school = @schools[who]
  sized = @model.schools[who].deliveries[at]
  listed = school.deliveries()
  var left = @model.stock(who)
  for day in 1..@model.today { left = max(left - (@model.lunch(who, day) else 0), 0) }
  left += @model.grams_to(who, [:sent])
    + listed
      .filter(each => (each.due_on, each.id) <= (march(sized.due_on), sized.id))
      .sum(each => each.grams_to_send else 0)
  for day in @model.today..=run.through { left -= @model.lunch(who, day) else 0 }
  left -= run.reserve * @model.planned(who, run.through)

  expect left >= 0
  if listed.any(each => each.id == sized.id and each.planned_grams > 0) and @model.owed(who) >= 0 {
    expect left < run.sack
  }
}

// Returns the stops that a change to the run reaches.
fn Walk.waiting_stops(edit self, run: Run) -> List<(Int, Int)> {
  var waiting = List<(Int, Int)>()
  for (who, at) in @model.stops(run) {
    delivery = @model.schools[who].deliveries[at]
    if @model.schools[who].received(delivery) is none {
      waiting.push((who, at))
    } else {
      @met.add(
        if delivery.closed_at is not none {
          "a run left an empty one"
        } else {
          "a run left an arrival"
        }
      )
    }
  }

  waiting
}

fn Walk.resize_run(edit self, pick: Pick) {
  index = picked(@model.runs.size, pick) else return
  run = @model.runs[index]
  reply = resize_run(index + 1)
  if not @is_accepted(reply, unless(@model.today <= run.through, "bad_day")) { return }
  for (who, at) in @waiting_stops(run) {
    (before, grams) = (@model.schools[who].deliveries[at], @model.size_for(run, who, at))
    @model.schools[who].deliveries[at].planned = grams
    @expect_enough(run, who, at)
    if grams == before.planned { continue }
    @met.add(if grams > before.planned { "resized upward" } else { "resized downward" })
    if before.due_on < @model.today { @met.add("resized when overdue") }
    if @model.owed(who) < 0 { @met.add("resized with a debt") }
    if @model.grams_to(who, [:sent]) > 0 { @met.add("resized with rice on the way") }
  }
}

fn Walk.move_run(edit self, pick: Pick, due_on: Int) {
  index = picked(@model.runs.size, pick) else return
  run = @model.runs[index]
  reply = move_run(index + 1, due_on)
  expect reply.status() == if due_on < run.through { 200 } else { 400 }
  if due_on >= run.through { return }
  @model.runs[index].due_on = due_on
  @model.runs[index].moved_at = @model.actions
  for (who, at) in @waiting_stops(run) { @model.schools[who].deliveries[at].due_on = due_on }
}

fn Walk.cancel_run(edit self, pick: Pick) {
  index = picked(@model.runs.size, pick) else return
  expect cancel_run(index + 1).status() == 200
  @model.runs[index].canceled_at = @model.actions
  for (who, at) in @waiting_stops(@model.runs[index]) {
    _ = @model.schools[who].deliveries.remove(at)
  }
}

// ## Transfers

data Gap { school_id: Int, grams: Int }

data Outcome is Json {
  proposed: Int,
  withdrawn: Int,
  unbridged: List<Gap> = [],
  without_delivery: List<Int> = [],
}

pub fn Walk.propose(edit self, within_km: Km, least_kg: Int? = none) {
  earlier = @model.transfers.size
  withdrawn = @model.propose(within_km, least_kg)
  var outcome = Outcome { proposed: @model.transfers.size - earlier, withdrawn }
  for who, school in @schools {
    grams = @model.unbridged(who)
    if grams > 0 { outcome.unbridged.push(Gap { school_id: school.id, grams }) }
    if @model.next_load(who) is none { outcome.without_delivery.push(school.id) }
  }

  var path = "/proposals?within_km={within_km}"
  if least_kg is some(kg) { path += "&least_kg={kg}" }
  expect json.decode<Outcome>(district().post(path, "").body) == outcome
  if withdrawn > 0 { @met.add("a withdrawal") }
  for at, each in @model.transfers {
    if each.state == :proposed and @model.has_declined_today(each.giver) {
      @met.add(if at < earlier { "kept after a decline" } else { "cut down after a decline" })
    }
  }

  // Whatever the model would keep, every trip that a round leaves is worth making, and is needed.
  least = (least_kg else 1) * 1_000
  open = items<ListedTransfer>(district().get("/transfers?state=proposed&limit=200"))
  expect open.all(each => each.grams >= least and each.state == "proposed")
  for outlook in items<Outlook>(district().get("/outlook")) {
    offered = open.filter(each => each.receiver.id == outlook.school_id).sum(each => each.grams)
    expect offered < outlook.gap_grams + least
    if offered >= outlook.gap_grams + 1_000 {
      @met.add(if offered == least { "a raised share" } else { "a raised second share" })
    }
  }
}

table state_before(step: Step) -> model.State {
  :send or :decline   => :proposed
  :receive or :recall => :sent
}

table state_after(step: Step) -> model.State {
  :send    => :sent
  :receive => :received
  :decline => :declined
  :recall  => :recalled
}

fn Walk.total_to_send(self) -> Int { @schools.map(school => school.to_send().sum()).sum() }

fn Walk.answer(edit self, pick: Pick, step: Step) {
  // Most picks are among the transfers that are waiting for this step, since few of them are.
  among = List
    .filled_by(@model.transfers.size, at => at)
    .filter(at => pick == 5 or @model.transfers[at].state == state_before(step))
  @take_step(among[picked(among.size, pick) else return], step)
}

fn Walk.take_step(edit self, at: Int, step: Step) {
  (id, transfer) = (at + 1, @model.transfers[at])
  to_send = if step == :send { @total_to_send() } else { none }
  reply = match step {
    :send | :decline => @schools[transfer.giver].take_step(id, step.name)
    :receive => @schools[transfer.receiver].take_step(id, "receive")
    :recall => recall_transfer(id)
  }

  // Whatever the model would allow, a send leaves the district with just as much to deliver.
  if to_send is some(before) { expect @total_to_send() == before }

  is_held = step == :send and @model.is_on_hold(transfer)
  refusal =
    unless(transfer.state == state_before(step), "out_of_turn") else unless(not is_held, "on_hold")
  if not @is_accepted(reply, refusal) { return }
  @model.transfers[at].state = state_after(step)
  @model.transfers[at].changed_on = @model.today
  if step == :send { @model.transfers[at].sent_at = @model.actions }
  if step == :recall { @reopen_deliveries(transfer.receiver) }
  @met.add(step.name)
  if step == :recall and @model.owed(transfer.giver) < 0 { @met.add("a recall that left a debt") }
}

// ## Mistakes that are undone at once

// Each school's next delivery, gap and spare rice. Whatever the model says, a mistake that's undone
// straight away leaves these as they were.
fn prospects() -> List<(Expected?, Int, Int)> {
  items<Outlook>(district().get("/outlook"))
    .map(each => (each.next_delivery, each.gap_grams, each.spare_grams))
}

fn Walk.send_and_recall(edit self, pick: Pick) {
  at = picked(@model.transfers.size, pick) else return
  if @model.transfers[at].state != :proposed { return }
  before = prospects()
  @take_step(at, :send)
  @take_step(at, :recall)
  expect prospects() == before
}

fn Walk.deliver_and_take_back(edit self, who: Who, pick: Pick, grams: Int) {
  at = picked(@model.schools[who].deliveries.size, pick) else return
  before = prospects()
  @receive(who, grams, @model.schools[who].deliveries[at].id)
  @take_back(who, 0)
  expect prospects() == before
}

// ## The end of a walk

// Sends every school just what the server says to, with a last delivery that's more than any debt.
// Each should then have had its planned rice, and what it lent exactly once.
pub fn Walk.settle(edit self, who: Who) {
  school = @schools[who]
  @top_up(who, @model.today + 20, 10_000_000)
  for each in school.deliveries() {
    if each.grams_to_send is some(grams) and grams > 0 { @receive(who, grams, each.id) }
  }

  records = @model.schools[who]
  delivered = records.receipts.filter(each => each.delivery is not none).sum(each => each.grams)
  expect delivered == records.deliveries.sum(each => each.planned) + @model.lent(who)
}
