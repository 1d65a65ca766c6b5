// The district plans a lorry's whole run, which gives each of its schools an ordinary delivery.
import error
import format
import json { Json }
import sql { Row }
import time { Date }
import server/db { Page, Tx }
import server/http { Created }
import server/row
import server/row_ids
import server/verbs { Verbs }
import ./access { District, Paging }
import ./clock
import ./deliveries { NewDate }
import ./delivery_life
import ./inputs { NoBody, NoQuery }
import ./kitchens
import ./portions
import ./rules/calendar { year_in_days }
import ./rules/kitchen { Kitchen }
import ./rules/sizing { ReserveLunches, SackGrams, Target }
import ./schools

pub fn add_routes(edit router: http.Router<Text>) {
  router.query("GET /runs", list_runs)

  // A run can be for the whole district.
  router.with(http.Options { cpu: 5s }, group => {
    group.change("POST /runs", add_run)
    group.query("GET /runs/:id", loading_list)
    group.change("POST /runs/:id/resize", resize)
    group.change("PATCH /runs/:id", move)
    group.change("POST /runs/:id/cancel", cancel)
  })
}

data Run is Json, Row {
  id: Int,
  due_on: Date,
  covers_through: Date,
  reserve_lunches: ReserveLunches,
  sack_grams: SackGrams,
}

fn Run.target(self) -> Target {
  Target {
    covers_through: @covers_through,
    reserve_lunches: @reserve_lunches,
    sack_grams: @sack_grams,
  }
}

fn find(district: District, edit tx: Tx, id: Int) -> Run {
  error.found(tx.find<Run>(access.runs(district), id))
}

fn list_runs(district: District, edit tx: Tx, paging: Paging) -> Page<Run> {
  tx.page<Run>(access.runs(district), "id desc", paging.page())
}

// ## Making one

// The numbers have no ranges here, since `due_on` is checked before them.
data NewRun is Json {
  due_on: Date,
  covers_through: Date,
  school_ids: List<Int>? = none,
  reserve_lunches: Int = 3,
  sack_grams: Int = 50_000,
}

fn NewRun.target(self) -> Target {
  Target {
    covers_through: @covers_through,
    reserve_lunches: error.check_field(
      "reserve_lunches",
      ReserveLunches.of(@reserve_lunches),
      "must be 0 to 20",
    ),
    sack_grams: error.check_field(
      "sack_grams",
      SackGrams.of(@sack_grams),
      "must be 1000 to 100000",
    ),
  }
}

data NewDelivery is Row {
  id: Int,
  school_id: Int,
  due_on: Date,
  planned_grams: Int,
  run_id: Int,
  run_position: Int,
}

fn add_run(district: District, edit tx: Tx, new: NewRun, _: NoQuery) -> Created<LoadingList> {
  delivery_life.check_due_on(new.due_on)
  check_covers(new.due_on, new.covers_through)
  target = new.target()
  school_ids =
    new.school_ids else tx.all<Int>("select id from {access.all_schools(district)} order by id")
  if school_ids.is_empty() or Set.of(school_ids).size < school_ids.size {
    fail error.bad_request("A run goes to at least one school, and to each just once.")
  }

  delivery_ids = schools.new_ids(district, edit tx, school_ids)
  run_id = row.required(tx.execute_one<Int>("""
    insert into {access.runs(district)} (due_on, covers_through, reserve_lunches, sack_grams)
    values ({new.due_on}, {target.covers_through}, {target.reserve_lunches}, {target.sack_grams})
    returning id
    """))

  loaded = kitchens.load_by_id(edit tx, school_ids)
  settings = portions.load(edit tx)
  var added = List<NewDelivery>()
  for run_position, school_id in school_ids {
    id = delivery_ids[school_id]
    planned_grams = target.grams_for(loaded[school_id], settings, new.due_on, id)
    added.push(NewDelivery {
      id,
      school_id,
      due_on: new.due_on,
      planned_grams,
      run_id,
      run_position,
    })
  }

  _ = tx.insert_all(access.all_deliveries(district), added)
  Created(loading_list(district, edit tx, run_id))
}

// A kitchen's lunches are only listed for a year, so a later day would hide some of its need.
fn check_covers(due_on: Date, through: Date) {
  if through <= due_on or through > kitchen.horizon(clock.today()) {
    fail error.bad_request(
      "covers_through is after due_on, and within {year_in_days} days of today."
    )
  }
}

// ## Changing one

fn resize(district: District, edit tx: Tx, id: Int, _: NoQuery, _: NoBody) -> LoadingList {
  target = find(district, edit tx, id).target()
  if target.covers_through < clock.today() {
    fail error.conflict("The days that this run covers are over.", code: "bad_day")
  }

  settings = portions.load(edit tx)
  delivery_life.resize_run(district, edit tx, id, (loaded, delivery) => {
    target.grams_for(loaded, settings, delivery.due_on, delivery.id)
  })

  loading_list(district, edit tx, id)
}

fn move(district: District, edit tx: Tx, id: Int, new: NewDate, _: NoQuery) -> LoadingList {
  delivery_life.check_due_on(new.due_on)
  check_covers(new.due_on, find(district, edit tx, id).covers_through)
  delivery_life.move_run(district, edit tx, id, new.due_on)
  tx.must_change("update {access.runs(district)} set due_on = {new.due_on} where id = {id}")
  loading_list(district, edit tx, id)
}

fn cancel(district: District, edit tx: Tx, id: Int, _: NoQuery, _: NoBody) -> LoadingList {
  delivery_life.cancel_run(district, edit tx, id)
  loading_list(district, edit tx, id)
}

// ## The loading list

// One of a run's deliveries, with its school's name.
data Stop is Row { name: Text, delivery: delivery_life.Stored }

fn load_stops(district: District, edit tx: Tx, run: Int) -> List<Stop> {
  tx.all<Stop>("""
    select stored.*,
      (select name from {access.all_schools(district)} where school.id = stored.school_id) as name
    from {delivery_life.of_run(district, run)} stored order by run_position
    """)
}

data Line {
  school_id: Int,
  name: Text,
  delivery_id: Int,
  due_on: Date,
  planned_grams: Int,
  grams_to_send: Int?,
  sacks: Int?,
  loose_grams: Int?,
  received_grams: Int?,
}

Line is Json { writes_null = true }

// No school is ever deleted, so a repeated request can be shown its name again.
Line is row_ids.Searchable { skip name }

data LoadingList is Json { run: format.Flat<Run>, grams_to_send: Int, schools: List<Line> }

fn Stop.line(self, kitchen: Kitchen, sack_grams: SackGrams) -> Line {
  to_send = kitchen.grams_to_send(@delivery.id)
  Line {
    school_id: @delivery.school_id,
    name: @name,
    delivery_id: @delivery.id,
    due_on: @delivery.due_on,
    planned_grams: @delivery.planned_grams,
    grams_to_send: to_send,
    sacks: to_send.map(grams => grams / sack_grams),
    loose_grams: to_send.map(grams => grams % sack_grams),
    received_grams: @delivery.received_grams,
  }
}

fn loading_list(district: District, edit tx: Tx, id: Int) -> LoadingList {
  run = find(district, edit tx, id)
  stops = load_stops(district, edit tx, id)
  loaded = kitchens.load_by_id(edit tx, stops.map(stop => stop.delivery.school_id))
  lines = stops.map(stop => stop.line(loaded[stop.delivery.school_id], run.sack_grams))
  LoadingList {
    run: format.Flat(run),
    grams_to_send: lines.sum(line => line.grams_to_send else 0),
    schools: lines,
  }
}
