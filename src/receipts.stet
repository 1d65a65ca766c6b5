// Cooks record the sacks that they receive.
import error
import json { Json }
import sql { Row }
import time { Date }
import server/db { Page, Tx }
import server/http { Created }
import server/verbs { Verbs }
import ./access { Cook, Paging, Reader }
import ./delivery_life { Arrival }
import ./inputs { NoBody, NoQuery }
import ./rules/rice { Weight }
import ./schools

pub fn add_routes(edit router: http.Router<Text>) {
  router.change("POST /schools/:school/receipts", add_receipt)
  router.change("DELETE /schools/:school/receipts/:receipt", delete_receipt)
  router.query("GET /schools/:school/receipts", list_receipts)
}

type Sacks = Int where 0 <= it <= 10_000

// Sacks vary, so the weight of all of them is what counts. `delivery_id` has to be sent, since a
// delivery isn't settled without it. It's null for other rice, such as an opening stock.
data NewReceipt is Json { day: Date, sacks: Sacks, grams: Weight, delivery_id: Int?? }

data Receipt is Row { id: Int, day: Date, sacks: Int, grams: Int, delivery_id: Int? }
Receipt is Json { writes_null = true }

fn add_receipt(cook: Cook, edit tx: Tx, new: NewReceipt, _: NoQuery) -> Created<Receipt> {
  delivery_id = error.check_field("delivery_id", new.delivery_id, "is needed, and may be null")
  schools.check_recordable(edit tx, cook.school, new.day)
  NewReceipt { day, sacks, grams, .. } = new
  entered = Arrival { day, sacks, grams, delivery_id }
  id = delivery_life.receive(edit tx, cook.school, entered)
  Created(Receipt { id, day, sacks, grams, delivery_id })
}

fn delete_receipt(cook: Cook, edit tx: Tx, receipt: Int, _: NoQuery, _: NoBody) {
  delivery_life.take_back(edit tx, cook.school, receipt)
}

fn list_receipts(reader: Reader, edit tx: Tx, paging: Paging) -> Page<Receipt> {
  tx.page<Receipt>(access.receipts(reader.school), "id desc", paging.page())
}
