import ./books { Books }
import ./calendar { Calendar }
import ./examples { march }
import ./plan { Plan }
import ./rice { Children, Portions, Setting }
import ./supply { Scheduled }

const usual = Portions { pre_primary: 50, lower_primary: 100, upper_primary: 150 }

// A school of 100 children that has entered no use, so each weekday since it joined takes 10 kg.
// Today is Monday the 8th.
data School {
  joined_on: Int = 8,
  books: Books = Books { stock_grams: 0, incoming_grams: 0, owed_grams: 0 },
  waiting: List<Scheduled> = [],
  portions: List<Setting> = [Setting { starts_on: march(1), grams: usual }],
}

// The delivery has id 5, and is due on the 10th. Through Sunday the 21st, there are ten lunches.
fn School.planned(self, reserve_lunches: ReserveLunches = 0, sack_grams: SackGrams = 1_000) -> Int {
  plan = Plan {
    school: 1,
    roll: Children { pre_primary: 0, lower_primary: 100, upper_primary: 0 },
    joined_on: march(@joined_on),
    recent_meals: [],
    last_use: none,
    pending_days: Map(),
  }

  weekdays = Calendar { schools: [1], from: march(1), through: march(400) }
  settings = Settings { all: @portions }
  loaded = Kitchen(plan, @books, @waiting, weekdays, settings, march(8))
  Target { covers_through: march(21), reserve_lunches, sack_grams }.grams_for(
    loaded,
    settings,
    march(10),
    id: 5,
  )
}

fn holding(stock_grams: Grams, incoming_grams: Grams = 0, owed_grams: Int = 0) -> School {
  School { books: Books { stock_grams, incoming_grams, owed_grams } }
}

test "what a school lacks is rounded up to whole sacks, and is never below nothing" {
  expect holding(50_000).planned(sack_grams: 50_000) == 50_000
  expect holding(49_999).planned(sack_grams: 50_000) == 100_000
  expect holding(100_000).planned() == 0 and holding(900_000).planned() == 0
}

test "rice on the way and rice that's owed count for a school, and a debt against it" {
  expect holding(10_000, incoming_grams: 20_000, owed_grams: 30_000).planned() == 40_000
  expect holding(0, owed_grams: -30_000).planned() == 130_000
}

test "past lunches that weren't entered take the stock, and nothing else" {
  expect School { ..holding(80_000), joined_on: 3 }.planned() == 50_000
  expect School { ..holding(5_000, 20_000, 30_000), joined_on: 3 }.planned() == 50_000
}

test "the reserve is at the last day's portions, though that day has no lunch" {
  var school = School {}
  expect school.planned(reserve_lunches: 3) == 130_000
  for (day, lower_primary) in [(21, 200), (22, 900)] {
    school.portions.push(Setting {
      starts_on: march(day),
      grams: Portions { ..usual, lower_primary },
    })
  }

  expect school.planned(reserve_lunches: 3) == 160_000
}

test "only the deliveries before this one count, and at their planned weights" {
  var school = holding(0, owed_grams: -20_000)
  for (id, day, kg) in [(9, 2, 1), (8, 9, 2), (4, 10, 4), (5, 10, 8), (6, 10, 16), (1, 11, 32)] {
    school.waiting.push(Scheduled { id, due_on: march(day), planned_grams: kg * 1_000 })
  }

  expect school.planned() == 113_000
}
