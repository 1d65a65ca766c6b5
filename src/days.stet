// A school's days: teachers enter the meals served, and cooks the rice used or lost. Each entry is
// the day's total, and replaces the one before.
import json { Json }
import sql { Row }
import time { Date }
import server/db { Page, Tx }
import server/http
import server/verbs { Verbs }
import ./access { Cook, District, Paging, Reader, Teacher }
import ./inputs { NoQuery }
import ./kitchens
import ./pending_days
import ./periods { Period }
import ./portions
import ./rules/rice { Children, Grams, Weight }
import ./schools
import ./stock

pub fn add_routes(edit router: http.Router<Text>) {
  router.change("PUT /schools/:school/days/:day/meals", enter_meals)
  router.change("PUT /schools/:school/days/:day/use", enter_use)
  router.change("PUT /schools/:school/days/:day/loss", enter_loss)
  router.query("GET /schools/:school/days", list_days)
  router.query("GET /review", list_for_review)
}

// The allowance can be stored, since a day's portions can't change once it has meals.
fn enter_meals(teacher: Teacher, edit tx: Tx, day: Date, meals: Children, _: NoQuery) {
  school = teacher.school
  schools.check_recordable(edit tx, school, day)
  allowance = rice.allowance(meals, portions.load(edit tx).on(day))
  tx.execute("""
    insert into {access.days(school)}
      (school_id, day, pre_primary, lower_primary, upper_primary, allowance_grams)
    values ({school.id}, {day}, {meals.pre_primary}, {meals.lower_primary}, {meals.upper_primary},
      {allowance})
    on conflict (school_id, day) do update set pre_primary = excluded.pre_primary,
      lower_primary = excluded.lower_primary, upper_primary = excluded.upper_primary,
      allowance_grams = excluded.allowance_grams
    """)
}

data Weighed is Json { grams: Weight }

fn enter_use(cook: Cook, edit tx: Tx, day: Date, used: Weighed, _: NoQuery) {
  school = cook.school
  schools.check_recordable(edit tx, school, day)
  earlier = tx.one<Grams>(
    "select coalesce(used_grams, 0) from {access.days(school)} where day = {day}"
  ) else 0

  plan = kitchens.load_plan(edit tx, school)
  pending_days.save_use(edit tx, school, plan, day, used.grams)
  stock.change(edit tx, school, books => books.use_up(used.grams - earlier))
}

// This leaves the day's use as it was, so a lunch that hasn't been entered stays in the plan.
fn enter_loss(cook: Cook, edit tx: Tx, day: Date, lost: Weighed, _: NoQuery) {
  school = cook.school
  schools.check_recordable(edit tx, school, day)
  earlier = tx.one<Grams>("select lost_grams from {access.days(school)} where day = {day}") else 0

  stock.change(edit tx, school, books => books.use_up(lost.grams - earlier))
  tx.execute("""
    insert into {access.days(school)} (school_id, day, lost_grams)
    values ({school.id}, {day}, {lost.grams})
    on conflict (school_id, day) do update set lost_grams = excluded.lost_grams
    """)
}

data StoredDay is Row {
  school_id: Int,
  day: Date,
  pre_primary: Int?,
  lower_primary: Int?,
  upper_primary: Int?,
  allowance_grams: Grams,
  used_grams: Grams?,
  lost_grams: Grams,
}

data Day {
  school_id: Int,
  day: Date,
  meals: Meals?,
  allowance_grams: Int,
  used_grams: Int?,
  above_allowance_grams: Int,
  lost_grams: Int,
}

data Meals { pre_primary: Int, lower_primary: Int, upper_primary: Int }

Day is Json { writes_null = true }

fn StoredDay.meals(self) -> Meals? {
  Meals {
    pre_primary: try @pre_primary,
    lower_primary: try @lower_primary,
    upper_primary: try @upper_primary,
  }
}

fn StoredDay.view(self) -> Day {
  Day {
    school_id: @school_id,
    day: @day,
    meals: @meals(),
    allowance_grams: @allowance_grams,
    used_grams: @used_grams,
    above_allowance_grams: rice.above_allowance(@used_grams else 0, @allowance_grams),
    lost_grams: @lost_grams,
  }
}

data Days is Json {
  allowance_grams: Int,
  used_grams: Int,
  above_allowance_grams: Int,
  lost_grams: Int,
  days: List<Day>,
}

fn list_days(reader: Reader, edit tx: Tx, period: Period) -> Days {
  period.check()
  stored = tx.all<StoredDay>("""
    select * from {access.days(reader.school)}
    where day between {period.from} and {period.through} order by day
    """)

  days = stored.map(day => day.view())
  Days {
    allowance_grams: days.sum(day => day.allowance_grams),
    used_grams: days.sum(day => day.used_grams else 0),
    above_allowance_grams: days.sum(day => day.above_allowance_grams),
    lost_grams: days.sum(day => day.lost_grams),
    days,
  }
}

// A day whose meals haven't been entered has no allowance yet, so any use shows here.
fn list_for_review(district: District, edit tx: Tx, paging: Paging) -> Page<Day> {
  listed = access.all_days(district).where("used_grams > allowance_grams or lost_grams > 0")
  page = tx.page<StoredDay>(listed, "day desc, school_id desc", paging.page())
  Page { items: page.items.map(day => day.view()), next: page.next }
}
