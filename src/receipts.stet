// Cooks record the sacks that they receive.
import error
import json { Json }
import sql { Row }
import time { Date }
import server/db { Page, Tx }
import server/http { Created }
import server/row
import server/verbs { Verbs }
import ./access { Cook, Paging, Pass, Reader }
import ./deliveries
import ./inputs { NoBody, NoQuery }
import ./kitchens
import ./rules/closing { Entry }
import ./rules/rice { Weight }
import ./rules/supply { Scheduled }
import ./schools
import ./stock

pub fn add_routes(edit router: http.Router<Text>) {
  router.change("POST /schools/:school/receipts", add_receipt)
  router.change("DELETE /schools/:school/receipts/:receipt", delete_receipt)
  router.query("GET /schools/:school/receipts", list_receipts)
}

type Sacks = Int where 0 <= it <= 10_000

// Sacks vary, so the weight of all of them is what counts. `delivery_id` has to be sent, since a
// delivery isn't settled without it. It's null for other rice, such as an opening stock.
data NewReceipt is Json { day: Date, sacks: Sacks, grams: Weight, delivery_id: Int?? }

data Receipt is Row { id: Int, day: Date, sacks: Int, grams: Int, delivery_id: Int? }
Receipt is Json { writes_null = true }

fn add_receipt(cook: Cook, edit tx: Tx, new: NewReceipt, _: NoQuery) -> Created<Receipt> {
  delivery = error.check_field("delivery_id", new.delivery_id, "is needed, and may be null")
  schools.check_recordable(edit tx, cook.school, new.day)
  close_empty_deliveries(edit tx, cook.school)
  Created(record(edit tx, cook.school, new.day, new.sacks, new.grams, delivery))
}

fn record(edit tx: Tx, school: Pass, day: Date, sacks: Int, grams: Int, delivery: Int?) -> Receipt {
  enter_in_books(edit tx, school, grams, delivery, sign: 1)
  id = schools.new_id(edit tx, school)
  row.required(tx.execute_one<Receipt>("""
    insert into {access.receipts(school)} (id, school_id, day, sacks, grams, delivery_id)
    values ({id}, {school.id}, {day}, {sacks}, {grams}, {delivery}) returning *
    """))
}

// No lorry comes for a delivery that goes entirely to repay a debt, so once its day has passed, it
// gets a receipt for nothing. Call this before changing what the school is owed or the order of its
// deliveries, or rice could be put on one that nobody is going to send.
pub fn close_empty_deliveries(edit tx: Tx, school: Pass) {
  loaded = kitchens.load_one(edit tx, school)
  deliveries.note_overdue(edit tx, access.deliveries(school), loaded.overdue_deliveries())
  for delivery in loaded.lapsed_deliveries() {
    id = record(edit tx, school, delivery.due_on, sacks: 0, grams: 0, delivery: delivery.id).id
    tx.must_change("update {access.receipts(school)} set is_closing = true where id = {id}")
  }
}

data Deleted is Row { grams: Int, delivery_id: Int?, is_closing: Bool, entry: Int }

fn delete_receipt(cook: Cook, edit tx: Tx, receipt: Int, _: NoQuery, _: NoBody) {
  close_empty_deliveries(edit tx, cook.school)
  deleted = error.found(
    tx.execute_one<Deleted>(
      "delete from {access.receipts(cook.school)} where id = {receipt} returning *"
    )
  )
  if deleted.is_closing {
    fail error.conflict("That receipt closed a delivery that had nothing to bring.", code: "closed")
  }

  enter_in_books(edit tx, cook.school, deleted.grams, deleted.delivery_id, sign: -1)
  delivery = deleted.delivery_id else return
  deliveries.wait_again(edit tx, cook.school, delivery, had_rice: deleted.grams > 0)
  reopen_deliveries(edit tx, cook.school, undone_entry: deleted.entry)
}

data Closing is Row { id: Int, delivery_id: Int, day: Date }

// Call this once a receipt, or a send to the school, has been undone. Each overdue delivery that
// would still be open without that entry loses the receipt that closed it.
pub fn reopen_deliveries(edit tx: Tx, school: Pass, undone_entry: Int) {
  // Only an entry from before a closing can be its cause. But one that's upheld now may have any
  // entry so far as its cause, so it's given a new number to compare with.
  closings = tx.execute_all<Closing>("""
    update {access.receipts(school)} set upheld_entry = nextval('entry_number')
    where is_closing and coalesce(upheld_entry, entry) >= {undone_entry}
      and delivery_id in (select id from {access.deliveries(school)} where was_overdue)
    returning *
    """)

  for each in closings.sorted_by(each => (each.day, each.delivery_id)) {
    scheduled = tx.all<Scheduled>("select * from {access.deliveries(school)}")
    if closing.is_empty_anyway(each.delivery_id, scheduled, load_entries(edit tx, school)) {
      continue
    }

    tx.must_change("delete from {access.receipts(school)} where id = {each.id}")
    enter_in_books(edit tx, school, 0, each.delivery_id, sign: -1)
    deliveries.wait_again(edit tx, school, each.delivery_id, had_rice: false)
  }
}

// Those that have no number go by their days, with a closing at the end of its delivery's.
fn load_entries(edit tx: Tx, school: Pass) -> List<Entry> {
  tx.all<Entry>("""
    select entry, day, id, delivery_id, -grams as owed_grams, is_closing
    from {access.receipts(school)} where delivery_id is not null
    union all
    select sent_entry, changed_on, id, null,
      case when giver_id = {school.id} then grams else -grams end, false
    from {access.transfers(school)} where state in ('sent', 'received')
    order by entry, day, is_closing, id
    """)
}

// Call this while the receipt isn't in its table, so that it can tell whether the delivery has any
// other. A sign of -1 takes the receipt back.
fn enter_in_books(edit tx: Tx, school: Pass, grams: Int, delivery_id: Int?, sign: Int) {
  id = delivery_id else return stock.change(edit tx, school, books => books.receive(sign * grams))
  delivery = deliveries.find(edit tx, school, id)
  planned = if delivery.received_grams is none { delivery.planned_grams } else { 0 }
  stock.change(edit tx, school, books => books.receive_delivery(sign * grams, sign * planned))
}

fn list_receipts(reader: Reader, edit tx: Tx, paging: Paging) -> Page<Receipt> {
  tx.page<Receipt>(access.receipts(reader.school), "id desc", paging.page())
}
