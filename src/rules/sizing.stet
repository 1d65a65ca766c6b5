// How much a run plans for a school: what it needs less what it has, in whole sacks.
import time { Date }
import ./kitchen { Kitchen }
import ./rice { Grams, Settings }
import ./supply { Scheduled }

pub type ReserveLunches = Int where 0 <= it <= 20
pub type SackGrams = Int where 1_000 <= it <= 100_000

// What a run is to leave each of its schools with.
pub data Target { covers_through: Date, reserve_lunches: ReserveLunches, sack_grams: SackGrams }

// The reserve goes by the last day's portions, whether or not that day has lunch.
fn Target.need(self, kitchen: Kitchen, portions: Settings) -> Int {
  kitchen.lunches
      .filter(lunch => kitchen.today <= lunch.day <= @covers_through)
      .sum(lunch => lunch.grams)
    + @reserve_lunches * rice.allowance(kitchen.children, portions.on(@covers_through))
}

// Returns the planned weight for the school's delivery that has this day and id, which needn't have
// been saved yet.
pub fn Target.grams_for(
  self,
  kitchen: Kitchen,
  portions: Settings,
  due_on: Date,
  id: Int,
) -> Grams {
  // What's owed is counted apart, so these are planned weights, and not what's to be sent.
  earlier = kitchen.scheduled.filter(each => (each.due_on, each.id) < (due_on, id))
  has = kitchen.own_rice() + kitchen.books.owed_grams + earlier.sum(each => each.planned_grams)
  max(@need(kitchen, portions) - has, 0).round_up(@sack_grams)
}
