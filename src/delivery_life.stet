// A delivery's life once it has been scheduled. Every later change to it is one of this module's
// public functions, and each of those does the whole job.
//
// - It's *waiting* while it has no receipt, and can then be moved, canceled or resized.
// - It has *arrived* once a cook enters a receipt against it, and waits again if it loses its last.
// - One that's still waiting after its day is *overdue* if it has rice to bring. It has *lapsed* if
//   it's empty, as when all of it goes to repay a debt, since no lorry comes for that.
// - A lapsed one is *closed* with a receipt for nothing, so that no make-up can be put on it.
//   Nothing runs at midnight, so `catch_up` does that ahead of the next change that could.
// - A closed one is *reopened* if it was overdue, and only a mistake that's since been undone had
//   emptied it.
//
// These columns keep track of that:
// - `delivery.was_overdue`: its day ended while it had rice to bring, or had rice entered against
//   it. Only such a delivery can be reopened. Moving it clears this.
// - `delivery.missed_move` and `missed_cancel`: its run was moved or canceled while it had arrived,
//   lapsed or been closed. It follows the run if it ever waits again.
// - `receipt.is_closing`: this module entered it to close a delivery, so no cook can take it back.
// - `receipt.entry` and `transfer.sent_entry`: receipts and sends are numbered together, in the
//   order that they're entered. Those from before there were numbers have 0.
// - `receipt.upheld_entry`: when a closing was last looked at again and kept, by the same count.
//   `reconsider_closings` says why.
import error
import sql { Row }
import time { Date }
import server/db { Tx }
import ./access { DeliveryRows, District, Pass, ReceiptRows, Table }
import ./clock
import ./kitchens
import ./rules/calendar { year_in_days }
import ./rules/closing { Entry }
import ./rules/kitchen { Kitchen }
import ./rules/rice { Grams }
import ./rules/supply { Expected, Scheduled }
import ./rules/transfer { Step }
import ./schools
import ./stock

// ## Reading

pub data Stored is Row {
  id: Int,
  school_id: Int,
  due_on: Date,
  planned_grams: Grams,
  run_position: Int?,    // none unless it's in a run
  received_grams: Int?,  // none while it's waiting
}

fn Stored.is_waiting(self) -> Bool { @received_grams is none }

fn stored(deliveries: Table<DeliveryRows>, receipts: sql.Rows<ReceiptRows>) -> sql.Rows<Stored> {
  """
    select delivery.*,
      (select sum(grams)::bigint from {receipts} where delivery_id = delivery.id) as received_grams
    from {deliveries}
    """
}

pub fn of_school(school: Pass) -> sql.Rows<Stored> {
  stored(access.deliveries(school), access.receipts(school).read_only())
}

pub fn of_run(district: District, run: Int) -> sql.Rows<Stored> {
  stored(access.all_deliveries(district).where("run_id = {run}"), access.all_receipts(district))
}

fn find(edit tx: Tx, school: Pass, delivery: Int) -> Stored {
  error.found(tx.find<Stored>(of_school(school), delivery))
}

// ## When its day passes

// Marks the school's overdue deliveries, and closes its lapsed ones. A change to what it's owed, or
// to the order of its deliveries, can make either kind look like the other, so this comes first.
// It's public only so that main.stet's claim can name it.
pub fn catch_up(edit tx: Tx, school: Pass) {
  loaded = kitchens.load_one(edit tx, school)
  mark_overdue(edit tx, access.deliveries(school), loaded.overdue_deliveries())
  for delivery in loaded.lapsed_deliveries() {
    nothing = Arrival { day: delivery.due_on, sacks: 0, grams: 0, delivery_id: delivery.id }
    _ = insert_receipt(edit tx, school, nothing, is_closing: true)
  }
}

fn mark_overdue(edit tx: Tx, deliveries: Table<DeliveryRows>, overdue: [Expected]) {
  if overdue.is_empty() { return }
  ids = overdue.map(each => each.id)
  tx.execute("update {deliveries} set was_overdue = true where id = any({ids}) and not was_overdue")
}

// ## Moving or canceling one

// A kitchen's lunches are only listed for a year, so a later delivery would hide some of its need.
pub fn check_due_on(day: Date) {
  if not (0 <= time.days_between(clock.today(), day) <= year_in_days) {
    fail error.conflict("A delivery is due between today and a year from now.", code: "bad_day")
  }
}

pub fn move(edit tx: Tx, school: Pass, delivery: Int, due_on: Date) {
  catch_up(edit tx, school)
  check_waiting(edit tx, school, delivery)
  check_due_on(due_on)
  set_due_on(edit tx, access.deliveries(school), [delivery], due_on)
}

pub fn cancel(edit tx: Tx, school: Pass, delivery: Int) {
  catch_up(edit tx, school)
  check_waiting(edit tx, school, delivery)
  tx.must_change("delete from {access.deliveries(school)} where id = {delivery}")
}

fn check_waiting(edit tx: Tx, school: Pass, delivery: Int) {
  if not find(edit tx, school, delivery).is_waiting() {
    fail error.conflict("That delivery has arrived.", code: "arrived")
  }
}

fn set_due_on(edit tx: Tx, deliveries: Table<DeliveryRows>, ids: [Int], due_on: Date) {
  tx.execute("update {deliveries} set due_on = {due_on}, was_overdue = false where id = any({ids})")
}

// ## Changing a run's

// Nothing has to be closed first, since a new weight can't put rice on another that's empty.
pub fn resize_run(district: District, edit tx: Tx, run: Int, weigh: fn(Kitchen, Stored) -> Grams) {
  (coming, loaded) = still_to_come(district, edit tx, run)
  ids = coming.map(each => each.id)
  weights = coming.map(each => weigh(loaded[each.school_id], each))
  tx.execute("""
    update {access.all_deliveries(district)}
    set planned_grams = ({weights}::bigint[])[array_position({ids}::bigint[], id)]
    where id = any({ids})
    """)
}

pub fn move_run(district: District, edit tx: Tx, run: Int, due_on: Date) {
  (coming, loaded) = still_to_come(district, edit tx, run)
  close_lapsed_after(district, edit tx, coming, loaded)
  (deliveries, ids) = (access.all_deliveries(district), coming.map(each => each.id))
  set_due_on(edit tx, deliveries, ids, due_on)
  tx.execute("update {deliveries} set missed_move = true where run_id = {run} and id <> all({ids})")
}

pub fn cancel_run(district: District, edit tx: Tx, run: Int) {
  (coming, loaded) = still_to_come(district, edit tx, run)
  close_lapsed_after(district, edit tx, coming, loaded)
  (deliveries, ids) = (access.all_deliveries(district), coming.map(each => each.id))
  tx.execute("delete from {deliveries} where id = any({ids})")
  tx.execute("update {deliveries} set missed_cancel = true where run_id = {run}")
}

// Returns the deliveries that a change to the run reaches, which are waiting and haven't lapsed,
// and the kitchens by their schools' ids. It does `catch_up`'s marking for all of those schools at
// once.
fn still_to_come(district: District, edit tx: Tx, run: Int) -> (List<Stored>, Map<Int, Kitchen>) {
  all = tx.all<Stored>("select * from {of_run(district, run)} stored order by run_position")
  loaded = kitchens.load_by_id(edit tx, all.map(each => each.school_id))
  coming = all.filter(each => {
    each.is_waiting()
      and not loaded[each.school_id].lapsed_deliveries().any(lapsed => lapsed.id == each.id)
  })

  overdue = coming.flat_map(each => loaded[each.school_id].overdue_deliveries())
  mark_overdue(edit tx, access.all_deliveries(district), overdue)
  (coming, loaded)
}

// A make-up that leaves one of these goes on the school's next, which mustn't be a lapsed one. Each
// closing has the database add up all of that school's records, so other schools are left for
// later.
fn close_lapsed_after(
  district: District,
  edit tx: Tx,
  leaving: [Stored],
  loaded: Map<Int, Kitchen>,
) {
  for each in leaving {
    if loaded[each.school_id].lapsed_deliveries().any(lapsed => lapsed.due_on >= each.due_on) {
      catch_up(edit tx, access.open_school(district, edit tx, each.school_id))
    }
  }
}

// ## Receipts

// Rice that belongs to no delivery comes this way too, and only adds to the stock.
pub data Arrival { day: Date, sacks: Int, grams: Int, delivery_id: Int? }

// Returns the receipt's id.
pub fn receive(edit tx: Tx, school: Pass, new: Arrival) -> Int {
  catch_up(edit tx, school)
  insert_receipt(edit tx, school, new, is_closing: false)
}

pub fn take_back(edit tx: Tx, school: Pass, receipt: Int) {
  catch_up(edit tx, school)
  deleted = delete_receipt(edit tx, school, receipt)
  if deleted.is_closing {
    fail error.conflict("That receipt closed a delivery that had nothing to bring.", code: "closed")
  }

  if deleted.delivery_id is not none {
    reconsider_closings(edit tx, school, undone_entry: deleted.entry)
  }
}

fn insert_receipt(edit tx: Tx, school: Pass, new: Arrival, is_closing: Bool) -> Int {
  delivery = new.delivery_id.map(id => find(edit tx, school, id))
  enter_in_books(edit tx, school, new.grams, delivery, sign: 1)
  id = schools.new_id(edit tx, school)
  tx.must_change("""
    insert into {access.receipts(school)} (id, school_id, day, sacks, grams, delivery_id, is_closing)
    values ({id}, {school.id}, {new.day}, {new.sacks}, {new.grams}, {new.delivery_id}, {is_closing})
    """)
  id
}

data Deleted is Row { grams: Int, delivery_id: Int?, is_closing: Bool, entry: Int }

fn delete_receipt(edit tx: Tx, school: Pass, receipt: Int) -> Deleted {
  receipts = access.receipts(school)
  deleted =
    error.found(tx.execute_one<Deleted>("delete from {receipts} where id = {receipt} returning *"))
  delivery = deleted.delivery_id.map(id => find(edit tx, school, id))
  enter_in_books(edit tx, school, deleted.grams, delivery, sign: -1)
  if delivery is some(left) and left.is_waiting() {
    wait_again(edit tx, school, left.id, had_rice: deleted.grams > 0)
  }

  deleted
}

// `without_it` is the receipt's delivery as it stands without that receipt, since the planned
// weight comes and goes with its only one. A sign of -1 takes the receipt back.
fn enter_in_books(edit tx: Tx, school: Pass, grams: Int, without_it: Stored?, sign: Int) {
  delivery =
    without_it else return stock.change(edit tx, school, books => books.receive(sign * grams))
  planned = if delivery.is_waiting() { delivery.planned_grams } else { 0 }
  stock.change(edit tx, school, books => books.receive_delivery(sign * grams, sign * planned))
}

// The delivery has lost its last receipt, and follows whatever its run did meanwhile.
fn wait_again(edit tx: Tx, school: Pass, delivery: Int, had_rice: Bool) {
  own = access.deliveries(school)
  tx.execute("delete from {own} where id = {delivery} and missed_cancel")
  tx.execute("""
    update {own} set missed_move = false,
      due_on = (select run.due_on from {access.run_days()} run where run.id = delivery.run_id)
    where id = {delivery} and missed_move
    """)
  tx.execute("""
    update {own} set was_overdue = due_on < {clock.today()} and (was_overdue or {had_rice})
    where id = {delivery}
    """)
}

// ## Transfers

// A step of a transfer changes what its two schools are owed, and a recall undoes a send. `save`
// saves the step, and returns the transfer's `sent_entry`.
pub fn around_step<E>(
  edit tx: Tx,
  giver: Pass,
  receiver: Pass,
  step: Step,
  save: fn(edit Tx) -> Int fails E,
) {
  for school in [giver, receiver] { catch_up(edit tx, school) }
  sent_entry = save(edit tx)
  if step == :recall {
    reconsider_closings(edit tx, receiver, undone_entry: sent_entry)
  }
}

// ## Reopening

data Closing is Row { id: Int, delivery_id: Int, day: Date }

// A receipt, or a send to the school, has been undone. This reopens each overdue delivery that
// wouldn't have been closed without it.
//
// A closing is only looked at if it could rest on the undone entry. At first it rests on the
// entries before its own. But it may be kept here because of a later one, as when two sends would
// each have emptied the delivery and only the first is recalled. So from then on it rests on every
// entry so far, and `upheld_entry` takes the place of its own number. Recalling the second then
// reaches it.
fn reconsider_closings(edit tx: Tx, school: Pass, undone_entry: Int) {
  // Each is marked as upheld here, and those that aren't are deleted below.
  closings = tx.execute_all<Closing>("""
    update {access.receipts(school)} set upheld_entry = nextval('entry_number')
    where is_closing and coalesce(upheld_entry, entry) >= {undone_entry}
      and delivery_id in (select id from {access.deliveries(school)} where was_overdue)
    returning *
    """)

  for each in closings.sorted_by(each => (each.day, each.delivery_id)) {
    scheduled = tx.all<Scheduled>("select * from {access.deliveries(school)}")
    if not closing.is_empty_anyway(each.delivery_id, scheduled, load_entries(edit tx, school)) {
      _ = delete_receipt(edit tx, school, each.id)
    }
  }
}

// Those that have no number go by their days, with a closing at the end of its delivery's.
fn load_entries(edit tx: Tx, school: Pass) -> List<Entry> {
  tx.all<Entry>("""
    select entry, day, id, delivery_id, -grams as owed_grams, is_closing
    from {access.receipts(school)} where delivery_id is not null
    union all
    select sent_entry, changed_on, id, null,
      case when giver_id = {school.id} then grams else -grams end, false
    from {access.transfers(school)} where state in ('sent', 'received')
    order by entry, day, is_closing, id
    """)
}
