import keys { KeyChecks }
import random
import server/db { Db }
import server/scenarios { move_clock }
import server/test_db
import ./rules/examples { march }
import ./scenes { add_school, by_age, set_mark, with_portions }

with scenarios, Keys, KeyChecks = scenes.test_keys()

fn pending_days_of(school: Int) -> List<Date> {
  with db.Pool = db.new_pool(), Db = test_db.of_scene() {
    return db.snapshot(
      tx => load_plans(edit tx, load_schools(edit tx, [school]))[0].pending_days.keys().sorted()
    )
  }
}

// Any other day would be loaded for good, since no cook is ever going to enter its use.
test "a plan loads the days that are still to be fed, and no others, whatever is entered for them" {
  set_time_limit(5m)
  var rng = random.new(each(0..8))
  with_portions(() => {
    (school, other) = (add_school("Aluva"), add_school("Kalady"))
    _ = school.receive(1, 900_000)
    var meals = Map<Int, Int>(), cooked = Set<Int>()
    for today in 1..=21 {
      for _ in 0..4 {
        day = max(today - max(rng.between(-3, 3), 0), 1)
        match rng.below(9) {
          0..=3 => {
            meals[day] = if rng.chance(0.75) { 0 } else { 100 }
            _ = school.serve(day, by_age(0, meals[day], 0))
          }
          4 => _ = school.lose_rice(day, rng.below(2))
          5 => _ = (school.cook_rice(day, 1_000), cooked.add(day))
          else => {
            whose: List<Int?> = [none, school.id, other.id]
            marks: List<Str> = ["open", "closed", "usual"]
            _ = set_mark(today, today, marks[rng.below(3)], whose[rng.below(3)])
          }
        }
      }

      calendar = school.cook.get("{school.path}/calendar?from={march(1)}&through={march(today)}")
      to_feed = List.filled_by(today, at => at + 1).filter(day => {
        not cooked.has(day)
          and (calendar.body.contains("{march(day)}") or (meals.get(day) else 0) > 0)
      })

      loaded = pending_days_of(school.id)
      expect loaded.filter(each => not to_feed.any(day => march(day) == each)) == []
      for day in to_feed {
        if meals.has(day) or cooked.any(later => later > day) { expect loaded.has(march(day)) }
      }

      move_clock(24h)
    }
  })
}

test "an entry of use sets aside the closed days that are over, until they're given meals" {
  with_portions(() => {
    school = add_school("Aluva")
    _ = set_mark(1, 2, "closed")
    move_clock(24h)
    for day in 1..=2 { _ = school.serve(day, by_age(0, 0, 0)) }
    move_clock(24h)
    _ = (set_mark(3, 3, "closed"), school.serve(3, by_age(0, 0, 0)), school.cook_rice(2, 0))
    expect test_db.rows("select day from school_day where not may_have_lunch").map(row => row[0])
      == [some("2027-03-01"), some("2027-03-02")]

    _ = (school.serve(1, by_age(0, 1, 0)), set_mark(3, 3, "usual"))
    expect pending_days_of(school.id) == [march(1), march(3)]
  })
}
