import keys { KeyChecks }
import sql
import server/db { Db }
import server/scenarios
import server/test_db
import ./main
import ./rules/examples { march }
import ./scenes {
  Pair, add_pair, cancel_run, district, post_run, propose_one, recall_transfer, with_portions,
}

with scenarios, Keys, KeyChecks = scenes.test_keys()

fn is_accepted(statement: Sql) -> Bool {
  with db.Pool = db.new_pool(), Db = test_db.of_scene() {
    db.transaction(tx => tx.execute(db.unchecked(statement))) catch _ { return false }
  }

  true
}

test "the database refuses a write that makes rice, or makes up a transfer twice" {
  with_portions(() => {
    Pair { aluva, kalady, .. } = add_pair()
    id = propose_one()
    _ = kalady.take_step(id, "send")
    _ = aluva.take_step(id, "receive")

    expect is_accepted("update school set name = 'Renamed'")
    expect not is_accepted("update school set stock_grams = stock_grams + 1")
    expect not is_accepted("update school set incoming_grams = 1")
    expect not is_accepted("update school set owed_grams = owed_grams * 2")
    expect not is_accepted("update receipt set grams = grams + 1")
    expect not is_accepted("update transfer set state = 'received'")
    expect not is_accepted("delete from transfer")
  })
}

test "the database refuses a loss that isn't in the stock, or that makes rice" {
  with_portions(() => {
    Pair { aluva, .. } = add_pair()
    _ = aluva.lose_rice(1, 2_000)

    expect not is_accepted("update school_day set lost_grams = 2001")
    expect not is_accepted("update school_day set used_grams = 1")
    expect not is_accepted("update school_day set used_grams = 2001, lost_grams = -1")
    expect not is_accepted("delete from school_day")
  })
}

test "the database refuses to resize a delivery that's in no run, or that has arrived" {
  with_portions(() => {
    Pair { aluva, .. } = add_pair()
    run = post_run(2, 31)
    _ = aluva.receive(1, 1_000, run.int_at("schools.0.delivery_id"))

    expect is_accepted("update delivery set planned_grams = 1 where run_position = 1")
    expect not is_accepted("update delivery set planned_grams = 1 where run_position = 0")
    expect not is_accepted("update delivery set planned_grams = 1 where run_id is null")
  })
}

// ## Upgrading

// Earlier versions of the tables, each as the number of steps that it had run.
const before_losses_and_runs = 18  // Its last step is `add_is_closing`.
const before_entry_numbers = 27  // Its last is `only_runs_are_resized`. It has no `may_have_lunch`.

const rows_from_before_losses: List<Sql> = [
  "insert into portion values ('2027-03-01', 50, 100, 150)",
  """
    with joined as (
      insert into school values (1, 'Aluva', 10, 76.3, 0, 100, 0, '2027-03-01', 88000)
    ), received as (insert into receipt values (1, 1, '2027-03-01', 2, 90000))
    insert into school_day (school_id, day, used_grams) values (1, '2027-03-01', 2000)
    """,
]

test "what was entered as use before losses had an entry stays use" {
  test_db.run(
    main.main,
    Migrations.steps[..before_losses_and_runs],
    inserts: rows_from_before_losses,
    () => {
      days = district().get("/schools/1/days?from={march(1)}&through={march(1)}")
      expect days.int_at("used_grams") == 2_000 and days.int_at("lost_grams") == 0
      expect district().get("/review").json_at("items") == days.json_at("days")
      expect district().get("/totals").int_at("total_grams") == 88_000
    },
  )
}

test "a delivery from before there were runs counts toward one, and stays out of it" {
  inserts = rows_from_before_losses + ["insert into delivery values (7, 1, '2027-03-05', 30000)"]
  test_db.run(main.main, Migrations.steps[..before_losses_and_runs], inserts: inserts, () => {
    // That's 22 lunches and 3 in reserve, less 88 kg in stock and those 30.
    expect post_run(5, 31, sack_grams: 1_000).int_at("grams_to_send") == 132_000
    expect cancel_run(1).json_at("schools") == "[]"
    expect district().get("/schools/1/outlook").int_at("next_delivery.id") == 7
  })
}

// Each of the last three schools was sent 40 kg, which emptied its delivery of 26 February. The
// third's has been closed since, and the fourth's was empty by the end of that day.
const sends_with_no_numbers: List<Sql> = [
  "insert into portion values ('2027-02-01', 50, 100, 150)",
  """
    with joined as (
      insert into school (id, name, latitude, longitude, pre_primary, lower_primary, upper_primary,
        joined_on, incoming_grams, owed_grams)
      select id, 'School', 10, 76.3, 0, 100, 0, '2027-02-01', incoming, owed
      from (values (1, 0, 120000), (2, 40000, -40000), (3, 40000, 0), (4, 40000, -40000))
        as books (id, incoming, owed)
    ), scheduled as (
      insert into delivery select id, id, '2027-02-26', 40000 from generate_series(2, 4) as id
    ), received as (
      insert into receipt
      values (1, 1, '2027-02-01', 3, 120000, null, false), (2, 3, '2027-02-26', 0, 0, 3, true)
    )
    insert into transfer values (1, 1, 2, 40000, 'sent', '2027-02-27'),
      (2, 1, 3, 40000, 'sent', '2027-02-27'), (3, 1, 4, 40000, 'sent', '2027-02-26')
    """,
]

test "a send from before entries were numbered can be undone too" {
  test_db.run(
    main.main,
    Migrations.steps[..before_entry_numbers],
    inserts: sends_with_no_numbers,
    () => {
      for id in 1..=3 { expect recall_transfer(id).status() == 204 }
      for (school, grams) in [(2, "40000"), (3, "40000"), (4, "null")] {
        expect district().get("/schools/{school}/deliveries").json_at("items.0.grams_to_send")
          == grams
      }
    },
  )
}

// Every day from Saturday 20 February has 0 meals, but for the 21st. Only the 28th has use.
const days_with_no_meals: List<Sql> = [
  "insert into portion values ('2027-02-01', 50, 100, 150)",
  "insert into school values (1, 'Aluva', 10, 76.3, 0, 100, 0, '2027-02-20')",
  "insert into school_day select 1, date '2027-02-20' + n, 0, 0, 0 from generate_series(0, 9) as n",
  "update school_day set lower_primary = 1, allowance_grams = 100 where day = '2027-02-21'",
  "update school_day set used_grams = 0 where day = '2027-02-28'",
  """
    insert into calendar_mark values (null, '2027-02-22', false), (null, '2027-02-23', false),
      (1, '2027-02-23', true), (1, '2027-02-24', false), (null, '2027-02-27', true),
      (null, '2027-03-01', false)
    """,
]

test "closed days that were saved already are set aside, and lunches and today aren't" {
  test_db.run(
    main.main,
    Migrations.steps[..before_entry_numbers],
    inserts: days_with_no_meals,
    () => {
      expect district().get("/schools/1/outlook").json_at("unrecorded_days")
        == `["2027-02-21","2027-02-23","2027-02-25","2027-02-26","2027-02-27"]`
      expect district()
          .get("/schools/1/days?from=2027-02-20&through=2027-03-01")
          .int_at("days.size")
        == 10
      set_aside = test_db.rows("""
        select string_agg(to_char(day, 'DD'), ' ' order by day) from school_day
        where used_grams is null and not may_have_lunch
        """)
      expect set_aside[0][0] == "20 21 22 24"
    },
  )
}
