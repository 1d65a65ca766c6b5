// The district keeps the list of schools, with where each is and how many children it feeds.
import error
import json { Json }
import sql { Row }
import time { Date }
import server/db { Page, Tx }
import server/http { Created }
import server/row
import server/verbs { Verbs }
import ./access { District, Paging, Pass, Reader }
import ./clock
import ./inputs { NoQuery }
import ./portions
import ./rules/place { Place }
import ./rules/rice { Children }

pub fn add_routes(edit router: http.Router<Text>) {
  router.change("POST /schools", add_school)
  router.change("PUT /schools/:school", change_school)
  router.query("GET /schools", list_schools)
  router.query("GET /schools/:school", show_school)
}

type Name = Text where 1 <= it.char_count() <= 200

data Details is Json { name: Name, place: Place, roll: Children }
data Added is Json, Row { id: Int }

data School is Json, Row {
  id: Int,
  name: Text,
  place: Place,
  roll: Children,
  joined_on: Date,
  stock_grams: Int,
}

// A school's records begin on the day that it joins, so every one of its days has portions.
fn add_school(district: District, edit tx: Tx, new: Details, _: NoQuery) -> Created<Added> {
  today = clock.today()
  if not portions.are_set_by(edit tx, today) {
    fail error.conflict("Set today's portions before adding a school.", code: "no_portions")
  }

  Created(row.required(tx.execute_one<Added>("""
    insert into {access.all_schools(district)}
      (name, latitude, longitude, pre_primary, lower_primary, upper_primary, joined_on)
    values ({new.name}, {new.place.latitude}, {new.place.longitude},
      {new.roll.pre_primary}, {new.roll.lower_primary}, {new.roll.upper_primary}, {today})
    returning id
    """)))
}

fn change_school(district: District, edit tx: Tx, school: Int, new: Details, _: NoQuery) {
  tx.must_change("""
    update {access.all_schools(district)}
    set name = {new.name}, latitude = {new.place.latitude}, longitude = {new.place.longitude},
      pre_primary = {new.roll.pre_primary}, lower_primary = {new.roll.lower_primary},
      upper_primary = {new.roll.upper_primary}
    where id = {school}
    """)
}

fn list_schools(district: District, edit tx: Tx, paging: Paging) -> Page<School> {
  tx.page<School>(access.all_schools(district), "id", paging.page())
}

fn show_school(reader: Reader, edit tx: Tx) -> School {
  row.required(tx.one<School>("select * from {access.school(reader.school)}"))
}

// Records are of what has happened, since the school joined.
pub fn check_recordable(edit tx: Tx, school: Pass, day: Date) {
  joined_on = row.required(tx.one<Date>("select joined_on from {access.school(school)}"))
  if not (joined_on <= day <= clock.today()) {
    fail error.conflict("That day is in the future, or before the school joined.", code: "bad_day")
  }
}

const ids_per_school = 1_000_000_000

data IdsUsed is Row { id: Int, ids_used: Int }

// Each school has a range of its own, since the gaps in a shared sequence would count the other
// schools' records.
fn IdsUsed.latest(self) -> Int { @id * ids_per_school + @ids_used }

// Returns an id for one of the school's receipts or deliveries.
pub fn new_id(edit tx: Tx, school: Pass) -> Int {
  count = tx.execute_one<IdsUsed>(
    "update {access.school(school)} set ids_used = ids_used + 1 returning id, ids_used"
  )
  row.required(count).latest()
}

// Like `new_id`, for several different schools in one statement. The result is by the school's id.
pub fn new_ids(district: District, edit tx: Tx, schools: [Int]) -> Map<Int, Int> {
  counts = tx.execute_all<IdsUsed>("""
    update {access.all_schools(district)} set ids_used = ids_used + 1 where id = any({schools})
    returning id, ids_used
    """)
  if counts.size < schools.size { fail error.not_found() }
  Map.of(counts, school => (school.id, school.latest()))
}
