// The items of the server's lists, as the tests read them. These aren't the server's own types, so
// a change to a reply fails a test.
import json { Json }
import time { Date }
import server/scenarios { Reply }

pub fn items<T: Json + Owned>(reply: Reply, field: Str = "items") -> List<T> {
  json.decode<List<T>>(reply.json_at(field))
}

pub data ListedDelivery is Json {
  id: Int,
  due_on: Date,
  planned_grams: Int,
  grams_to_send: Int?,
  received_grams: Int?,
}

pub data Party { id: Int }

pub data ListedTransfer is Json {
  id: Int,
  giver: Party,
  receiver: Party,
  grams: Int,
  state: Text,
  changed_on: Date,
}

pub data ListedStop is Json {
  school_id: Int,
  delivery_id: Int,
  due_on: Date,
  planned_grams: Int,
  grams_to_send: Int?,
  sacks: Int?,
  loose_grams: Int?,
  received_grams: Int?,
}

pub fn stops(loading_list: Reply) -> List<ListedStop> { items<ListedStop>(loading_list, "schools") }

pub fn planned(loading_list: Reply) -> List<Int> {
  stops(loading_list).map(stop => stop.planned_grams)
}

pub data Lunch { day: Date, grams: Int }
pub data Expected { id: Int, due_on: Date, grams: Int }

pub data Outlook is Json {
  school_id: Int,
  stock_grams: Int,
  incoming_grams: Int,
  owed_grams: Int,
  unrecorded_days: List<Date>,
  next_lunch: Lunch?,
  last_covered_day: Date?,
  first_short_day: Date?,
  next_delivery: Expected?,
  gap_grams: Int,
  spare_grams: Int,
}

pub data Reviewed is Json { day: Date, school_id: Int, above_allowance_grams: Int, lost_grams: Int }
