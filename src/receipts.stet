// Cooks record the sacks that they receive.
import error
import json { Json }
import sql { Row }
import time { Date }
import server/db { Page, Tx }
import server/http { Created }
import server/row
import server/verbs { Verbs }
import ./access { Cook, Paging, Reader }
import ./rules/rice { Weight }
import ./schools
import ./stock

pub fn add_routes(edit router: http.Router<Text>) {
  router.change("POST /schools/:school/receipts", add_receipt)
  router.change("DELETE /schools/:school/receipts/:receipt", delete_receipt)
  router.query("GET /schools/:school/receipts", list_receipts)
}

type Sacks = Int where 0 <= it <= 10_000

// Sacks vary, so the weight of all of them is what counts.
data NewReceipt is Json { day: Date, sacks: Sacks, grams: Weight }
data Receipt is Json, Row { id: Int, day: Date, sacks: Int, grams: Int }

fn add_receipt(cook: Cook, edit tx: Tx, new: NewReceipt) -> Created<Receipt> {
  schools.check_recordable(edit tx, cook.school, new.day)
  stock.change(edit tx, cook.school, books => books.receive(new.grams))
  Created(row.required(tx.execute_one<Receipt>("""
    insert into {access.receipts(cook.school)} (school_id, day, sacks, grams)
    values ({cook.school.id}, {new.day}, {new.sacks}, {new.grams}) returning *
    """)))
}

fn delete_receipt(cook: Cook, edit tx: Tx, receipt: Int) {
  deleted = error.found(
    tx.execute_one<Receipt>(
      "delete from {access.receipts(cook.school)} where id = {receipt} returning *"
    )
  )
  stock.change(edit tx, cook.school, books => books.receive(-deleted.grams))
}

fn list_receipts(reader: Reader, edit tx: Tx, paging: Paging) -> Page<Receipt> {
  tx.page<Receipt>(access.receipts(reader.school), "id desc", paging.page())
}
