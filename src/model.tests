// A plain model of the service, written from the spec and NOTES.md. It calls none of the service's
// rules, keeps no running totals, and works everything out from the whole history each time.
// Schools are positions in a list, and days count from the first of March, when they all joined.
import json { Json }

pub data ByAge is Json { pre_primary: Int, lower_primary: Int, upper_primary: Int }

fn ByAge.groups(self) -> List<Int> { [@pre_primary, @lower_primary, @upper_primary] }

pub data Receipt { id: Int, grams: Int }

pub data Records {
  km_north: Int,
  roll: ByAge,
  marks: Map<Int, Bool> = Map(),
  meals: Map<Int, ByAge> = Map(),
  used: Map<Int, Int> = Map(),
  receipts: List<Receipt> = [],
}

pub data Model {
  today: Int = 1,
  portions: Map<Int, ByAge>,
  marks: Map<Int, Bool> = Map(),
  schools: List<Records> = [],
}

// ## Lunches

pub fn Model.has_lunch(self, school: Int, day: Int) -> Bool {
  if @schools[school].marks.get(day) is some(mark) { return mark }
  if @marks.get(day) is some(mark) { return mark }
  1 <= day % 7 <= 5
}

fn Model.weigh(self, children: [Int], day: Int) -> Int {
  started = @portions.keys().filter(start => start <= day).max() else panic("day 1 has portions")
  var grams = 0
  for group, portion in @portions[started].groups() { grams += portion * children[group] }
  grams
}

pub fn Model.allowance(self, school: Int, day: Int) -> Int {
  meals = @schools[school].meals.get(day) else return 0
  @weigh(meals.groups(), day)
}

pub fn Model.planned(self, school: Int, day: Int) -> Int {
  records = @schools[school]
  var children = records.roll.groups()
  if records.meals.keys().max() is some(latest) {
    for group, served in records.meals[latest].groups() {
      children[group] = max(children[group], served)
    }
  }

  @weigh(children, day)
}

// What the stock still has to supply for that day, or none if that's no lunch of its own.
pub fn Model.lunch(self, school: Int, day: Int) -> Int? {
  records = @schools[school]
  if records.used.has(day) or not (@has_lunch(school, day) or records.meals.has(day)) {
    return none
  }

  max(@planned(school, day), @allowance(school, day))
}

pub fn Model.stock(self, school: Int) -> Int {
  @schools[school].receipts.sum(receipt => receipt.grams) - @schools[school].used.values().sum()
}

// Returns the last covered day and the first short one.
pub fn Model.cover(self, school: Int) -> (Int?, Int?) {
  var left = @stock(school), covered: Int? = none
  for day in 1..=@today + 366 {
    left -= @lunch(school, day) else continue
    if left < 0 { return (covered, day) }
    covered = day
  }

  (covered, none)
}

// Returns the day, the school and the grams above the allowance, latest first.
pub fn Model.review(self) -> List<(Int, Int, Int)> {
  var listed = List<(Int, Int, Int)>()
  for school, records in @schools {
    for day, grams in records.used {
      above = grams - @allowance(school, day)
      if above > 0 { listed.push((day, school, above)) }
    }
  }

  listed.sorted().reversed()
}
