// The district schedules deliveries, and moves those that will be late.
import error
import json { Json }
import sql { Row }
import time { Date }
import server/db { Page, Tx }
import server/http { Created }
import server/row
import server/verbs { Verbs }
import ./access { District, Paging, Pass, Reader }
import ./calendars
import ./delivery_life { Stored }
import ./inputs { NoBody, NoQuery }
import ./kitchens
import ./periods { Period }
import ./portions
import ./rules/calendar { days_after }
import ./rules/kitchen { Kitchen }
import ./rules/rice { Grams, Weight }
import ./schools

pub fn add_routes(edit router: http.Router<Text>) {
  router.change("POST /schools/:school/deliveries", schedule)
  router.change("PATCH /schools/:school/deliveries/:delivery", move)
  router.change("DELETE /schools/:school/deliveries/:delivery", cancel)
  router.query("GET /schools/:school/deliveries", list_deliveries)
}

// A usual delivery gives the last day that it's to feed. A top-up gives its weight.
data NewDelivery is Json { due_on: Date, covers_through: Date? = none, grams: Weight? = none }
data Added is Json, Row { id: Int, planned_grams: Int }

fn schedule(
  district: District,
  edit tx: Tx,
  school: Int,
  new: NewDelivery,
  _: NoQuery,
) -> Created<Added> {
  pass = access.open_school(district, edit tx, school)
  delivery_life.check_due_on(new.due_on)
  planned = match (new.covers_through, new.grams) {
    (some(through), none) => grams_to_cover(edit tx, pass, new.due_on, through)
    (none, some(grams)) => grams
    else => fail error.bad_request("Give either covers_through or grams.")
  }

  id = schools.new_id(edit tx, pass)
  Created(row.required(tx.execute_one<Added>("""
    insert into {access.deliveries(pass)} (id, school_id, due_on, planned_grams)
    values ({id}, {school}, {new.due_on}, {planned}) returning *
    """)))
}

fn grams_to_cover(edit tx: Tx, school: Pass, due_on: Date, through: Date) -> Grams {
  Period { from: days_after(due_on, 1), through }.check()
  plan = kitchens.load_plan(edit tx, school)
  lunch_calendar = calendars.load(edit tx, [plan.school], Period { from: due_on, through })
  plan.delivery_grams(lunch_calendar, portions.load(edit tx), due_on, through)
}

pub data NewDate is Json { due_on: Date }

fn move(district: District, edit tx: Tx, school: Int, delivery: Int, new: NewDate, _: NoQuery) {
  pass = access.open_school(district, edit tx, school)
  delivery_life.move(edit tx, pass, delivery, new.due_on)
}

fn cancel(district: District, edit tx: Tx, school: Int, delivery: Int, _: NoQuery, _: NoBody) {
  pass = access.open_school(district, edit tx, school)
  delivery_life.cancel(edit tx, pass, delivery)
}

data Delivery {
  id: Int,
  due_on: Date,
  planned_grams: Int,
  grams_to_send: Int?,
  received_grams: Int?,
}

Delivery is Json { writes_null = true }

fn view(stored: Stored, kitchen: Kitchen) -> Delivery {
  Delivery {
    id: stored.id,
    due_on: stored.due_on,
    planned_grams: stored.planned_grams,
    grams_to_send: kitchen.grams_to_send(stored.id),
    received_grams: stored.received_grams,
  }
}

fn list_deliveries(reader: Reader, edit tx: Tx, paging: Paging) -> Page<Delivery> {
  page = tx.page<Stored>(delivery_life.of_school(reader.school), "id desc", paging.page())
  loaded = kitchens.load_one(edit tx, reader.school)
  Page { items: page.items.map(each => view(each, loaded)), next: page.next }
}
