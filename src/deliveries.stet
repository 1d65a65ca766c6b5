// The district schedules deliveries, and moves those that will be late.
import error
import json { Json }
import sql { Row }
import time { Date }
import server/db { Page, Tx }
import server/http { Created }
import server/row
import server/verbs { Verbs }
import ./access { DeliveryRows, District, Paging, Pass, Reader, Table }
import ./calendars
import ./clock
import ./inputs { NoBody, NoQuery }
import ./kitchens
import ./periods { Period }
import ./portions
import ./receipts
import ./rules/calendar { days_after, year_in_days }
import ./rules/kitchen { Kitchen }
import ./rules/rice { Grams, Weight }
import ./rules/supply { Expected }
import ./schools

pub fn add_routes(edit router: http.Router<Text>) {
  router.change("POST /schools/:school/deliveries", schedule)
  router.change("PATCH /schools/:school/deliveries/:delivery", move)
  router.change("DELETE /schools/:school/deliveries/:delivery", cancel)
  router.query("GET /schools/:school/deliveries", list_deliveries)
}

// A usual delivery gives the last day that it's to feed. A top-up gives its weight.
data NewDelivery is Json { due_on: Date, covers_through: Date? = none, grams: Weight? = none }
data Added is Json, Row { id: Int, planned_grams: Int }

fn schedule(
  district: District,
  edit tx: Tx,
  school: Int,
  new: NewDelivery,
  _: NoQuery,
) -> Created<Added> {
  pass = access.open_school(district, edit tx, school)
  check_due_on(new.due_on)
  planned = match (new.covers_through, new.grams) {
    (some(through), none) => grams_to_cover(edit tx, pass, new.due_on, through)
    (none, some(grams)) => grams
    else => fail error.bad_request("Give either covers_through or grams.")
  }

  id = schools.new_id(edit tx, pass)
  Created(row.required(tx.execute_one<Added>("""
    insert into {access.deliveries(pass)} (id, school_id, due_on, planned_grams)
    values ({id}, {school}, {new.due_on}, {planned}) returning *
    """)))
}

fn grams_to_cover(edit tx: Tx, school: Pass, due_on: Date, through: Date) -> Grams {
  Period { from: days_after(due_on, 1), through }.check()
  plan = kitchens.load_plan(edit tx, school)
  lunch_calendar = calendars.load(edit tx, [plan.school], Period { from: due_on, through })
  plan.delivery_grams(lunch_calendar, portions.load(edit tx), due_on, through)
}

// A kitchen's lunches are only listed for a year, so a later delivery would hide some of its need.
pub fn check_due_on(day: Date) {
  if not (0 <= time.days_between(clock.today(), day) <= year_in_days) {
    fail error.conflict("A delivery is due between today and a year from now.", code: "bad_day")
  }
}

pub data NewDate is Json { due_on: Date }

fn move(district: District, edit tx: Tx, school: Int, delivery: Int, new: NewDate, _: NoQuery) {
  pass = access.open_school(district, edit tx, school)
  prepare_to_change(edit tx, pass, delivery)
  check_due_on(new.due_on)
  tx.must_change("""
    update {access.deliveries(pass)} set due_on = {new.due_on}, was_overdue = false
    where id = {delivery}
    """)
}

fn cancel(district: District, edit tx: Tx, school: Int, delivery: Int, _: NoQuery, _: NoBody) {
  pass = access.open_school(district, edit tx, school)
  prepare_to_change(edit tx, pass, delivery)
  tx.must_change("delete from {access.deliveries(pass)} where id = {delivery}")
}

// A make-up that leaves this delivery goes on the next, which mustn't be one that nobody will send.
fn prepare_to_change(edit tx: Tx, school: Pass, delivery: Int) {
  receipts.close_empty_deliveries(edit tx, school)
  if find(edit tx, school, delivery).received_grams is not none {
    fail error.conflict("That delivery has arrived.", code: "arrived")
  }
}

// Call this before anything that could empty an overdue delivery, so that it can be told from one
// that was empty when its day ended.
pub fn note_overdue(edit tx: Tx, deliveries: Table<DeliveryRows>, overdue: [Expected]) {
  if overdue.is_empty() { return }
  ids = overdue.map(each => each.id)
  tx.execute("update {deliveries} set was_overdue = true where id = any({ids}) and not was_overdue")
}

// Call this once one of the delivery's receipts is out of the books. If that was its last, it
// catches up with its run. One whose day ended with rice entered against it wasn't empty then.
pub fn wait_again(edit tx: Tx, school: Pass, delivery: Int, had_rice: Bool) {
  if find(edit tx, school, delivery).received_grams is not none { return }
  own = access.deliveries(school)
  tx.execute("delete from {own} where id = {delivery} and missed_cancel")
  tx.execute("""
    update {own} set missed_move = false,
      due_on = (select run.due_on from {access.run_days()} run where run.id = delivery.run_id)
    where id = {delivery} and missed_move
    """)
  tx.execute("""
    update {own} set was_overdue = due_on < {clock.today()} and (was_overdue or {had_rice})
    where id = {delivery}
    """)
}

// A delivery has arrived once it has a receipt.
pub data Stored is Row { id: Int, due_on: Date, planned_grams: Grams, received_grams: Int? }

fn stored(school: Pass) -> sql.Rows<Stored> {
  """
    select id, due_on, planned_grams,
      (select sum(grams)::bigint from {access.receipts(school)} where delivery_id = delivery.id)
        as received_grams
    from {access.deliveries(school)}
    """
}

pub fn find(edit tx: Tx, school: Pass, delivery: Int) -> Stored {
  error.found(tx.find<Stored>(stored(school), delivery))
}

data Delivery {
  id: Int,
  due_on: Date,
  planned_grams: Int,
  grams_to_send: Int?,
  received_grams: Int?,
}

Delivery is Json { writes_null = true }

fn Stored.view(self, kitchen: Kitchen) -> Delivery {
  Delivery {
    id: @id,
    due_on: @due_on,
    planned_grams: @planned_grams,
    grams_to_send: kitchen.grams_to_send(@id),
    received_grams: @received_grams,
  }
}

fn list_deliveries(reader: Reader, edit tx: Tx, paging: Paging) -> Page<Delivery> {
  page = tx.page<Stored>(stored(reader.school), "id desc", paging.page())
  loaded = kitchens.load_one(edit tx, reader.school)
  Page { items: page.items.map(each => each.view(loaded)), next: page.next }
}
