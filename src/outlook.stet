// How far each school's rice will go.
import json { Json }
import sql { Row }
import time { Date }
import server/db { Page, Tx }
import server/http
import server/row
import server/verbs { Verbs }
import ./access { District, Paging, Reader }
import ./kitchens
import ./rules/kitchen { Kitchen }
import ./rules/plan { Lunch }
import ./rules/supply { Expected }

pub fn add_routes(edit router: http.Router<Text>) {
  router.query("GET /schools/:school/outlook", show_outlook)
  router.query("GET /outlook", list_outlooks)
  router.query("GET /totals", show_totals)
}

data Outlook {
  school_id: Int,
  stock_grams: Int,
  incoming_grams: Int,
  owed_grams: Int,
  unrecorded_days: List<Date>,
  next_lunch: Lunch?,
  last_covered_day: Date?,
  first_short_day: Date?,
  next_delivery: Expected?,
  gap_grams: Int,
  spare_grams: Int,
}

Outlook is Json { writes_null = true }

fn outlook_of(kitchen: Kitchen) -> Outlook {
  Outlook {
    school_id: kitchen.school,
    stock_grams: kitchen.books.stock_grams,
    incoming_grams: kitchen.books.incoming_grams,
    owed_grams: kitchen.books.owed_grams,
    unrecorded_days: kitchen.unrecorded_days(),
    next_lunch: kitchen.lunches.first_where(lunch => lunch.day >= kitchen.today),
    last_covered_day: kitchen.last_covered_day(),
    first_short_day: kitchen.first_short_day(),
    next_delivery: kitchen.next_delivery(),
    gap_grams: kitchen.gap(),
    spare_grams: kitchen.spare(),
  }
}

fn show_outlook(reader: Reader, edit tx: Tx) -> Outlook {
  outlook_of(kitchens.load_one(edit tx, reader.school))
}

data SchoolId is Row { id: Int }

fn list_outlooks(district: District, edit tx: Tx, paging: Paging) -> Page<Outlook> {
  page = tx.page<SchoolId>(access.all_schools(district), "id", paging.page())
  loaded = kitchens.load(edit tx, page.items.map(school => school.id))
  Page { items: loaded.map(each => outlook_of(each)), next: page.next }
}

// `total_grams` is the rice in the kitchens, and on the way between them.
data Totals is Json, Row { total_grams: Int, in_transit_grams: Int, owed_grams: Int }

fn show_totals(district: District, edit tx: Tx) -> Totals {
  row.required(tx.one<Totals>("""
    select coalesce(sum(stock_grams + incoming_grams), 0)::bigint as total_grams,
      coalesce(sum(incoming_grams), 0)::bigint as in_transit_grams,
      coalesce(sum(owed_grams), 0)::bigint as owed_grams
    from {access.all_schools(district)}
    """))
}
