// How much a run plans for a school: what it needs less what it has, in whole sacks.
import time { Date }
import ./books { Books }
import ./kitchen { Kitchen }
import ./rice { Grams, Settings }
import ./supply { Scheduled }

pub type ReserveLunches = Int where 0 <= it <= 20
pub type SackGrams = Int where 1_000 <= it <= 100_000

// What a run is to leave each of its schools with.
pub data Target { covers_through: Date, reserve_lunches: ReserveLunches, sack_grams: SackGrams }

// The reserve goes by the last day's portions, whether or not that day has lunch.
spec fn Target.need(self, kitchen: Kitchen, portions: Settings) -> Int {
  kitchen.lunches
      .filter(lunch => lunch.day >= kitchen.today and lunch.day <= @covers_through)
      .sum(lunch => lunch.grams)
    + @reserve_lunches * rice.allowance(kitchen.children, portions.on(@covers_through))
}

spec fn in_hand(kitchen: Kitchen) -> Int {
  unentered = kitchen.lunches.filter(lunch => lunch.day < kitchen.today).sum(lunch => lunch.grams)
  max(kitchen.books.stock_grams - unentered, 0) + kitchen.books.incoming_grams
}

spec fn planned_before(kitchen: Kitchen, due_on: Date, id: Int) -> Int {
  kitchen.scheduled.filter(each => each.comes_before(due_on, id)).sum(each => each.planned_grams)
}

// Returns the planned weight for the school's delivery that has this day and id, which needn't have
// been saved yet.
pub fn Target.grams_for(
  self,
  kitchen: Kitchen,
  portions: Settings,
  due_on: Date,
  id: Int,
) -> Grams {
  spec lacks = @need(kitchen, portions)
    - (in_hand(kitchen) + kitchen.books.owed_grams + planned_before(kitchen, due_on, id))

  // It's the fewest whole sacks that make up what the school lacks.
  claim result % @sack_grams == 0 and max(lacks, 0) <= result < max(lacks, 0) + @sack_grams

  coming = kitchen.lunches.filter(lunch => kitchen.today <= lunch.day <= @covers_through)
  reserve = @reserve_lunches * rice.allowance(kitchen.children, portions.on(@covers_through))

  // What's owed is counted apart, so these are planned weights, and not what's to be sent.
  earlier = kitchen.scheduled.filter(each => (each.due_on, each.id) < (due_on, id))
  has = kitchen.own_rice() + kitchen.books.owed_grams + earlier.sum(each => each.planned_grams)
  max(coming.sum(lunch => lunch.grams) + reserve - has, 0).round_up(@sack_grams)
}

// Whatever the school owes or is owed, what's really to be sent by the time that a sized delivery
// has come feeds every lunch and the reserve. `after` has that delivery saved at position `at`.
pub proof fn a_sized_delivery_is_enough(
  target: Target,
  before: Kitchen,
  after: Kitchen,
  portions: Settings,
  at: Size,
) {
  require after == Kitchen { ..before, scheduled: after.scheduled, deliveries: after.deliveries }
  require after.deliveries == supply.adjust(after.scheduled, after.books.owed_grams)
  require supply.is_in_order(after.scheduled) and at < after.scheduled.size

  spec sized = after.scheduled[at]

  require planned_before(after, sized.due_on, sized.id)
    == planned_before(before, sized.due_on, sized.id)
  require sized.planned_grams == target.grams_for(before, portions, sized.due_on, sized.id)

  claim in_hand(after) + after.deliveries[..at + 1].sum(each => each.grams)
    >= target.need(after, portions)

  earlier_ones_come_first(after.scheduled, at)
  prove planned_before(after, sized.due_on, sized.id)
    == after.scheduled[..at].sum(each => each.planned_grams)
}

proof fn earlier_ones_come_first(waiting: [Scheduled], at: Size) {
  require supply.is_in_order(waiting) and at < waiting.size

  spec sized = waiting[at]
  claim waiting
      .filter(each => each.comes_before(sized.due_on, sized.id))
      .sum(each => each.planned_grams)
    == waiting[..at].sum(each => each.planned_grams)

  prove every each in waiting[at..] { not each.comes_before(sized.due_on, sized.id) }

  prove waiting == waiting[..at] + waiting[at..]
}

// The two differ only in their books, and so in what their deliveries are to bring.
spec fn has_books(after: Kitchen, before: Kitchen, stock: Int, incoming: Int, owed: Int) -> Bool {
  after == Kitchen { ..before, books: after.books, deliveries: after.deliveries }
    and after.books.stock_grams == before.books.stock_grams + stock
    and after.books.incoming_grams == before.books.incoming_grams + incoming
    and after.books.owed_grams == before.books.owed_grams + owed
}

// So a giver is made whole by its make-up, and not again by a run.
pub proof fn a_send_changes_no_weight(
  target: Target,
  before: Kitchen,
  after: Kitchen,
  sent: Grams,
  portions: Settings,
  due_on: Date,
  id: Int,
) {
  spec is_giver = before.lasts_without(sent) and has_books(after, before, -sent, 0, sent)
  spec is_receiver = has_books(after, before, 0, sent, -sent)

  require is_giver or is_receiver

  claim if target.grams_for(before, portions, due_on, id) returns first {
    if target.grams_for(after, portions, due_on, id) returns second { second == first }
  }

  // A giver's stock covered its past lunches too, so all that it sends comes off what's in hand.
  prove if is_giver {
    before.lunches.filter(lunch => lunch.day < before.today).sum(lunch => lunch.grams)
      <= before.books.stock_grams - sent
  }

  prove in_hand(after) + after.books.owed_grams == in_hand(before) + before.books.owed_grams
}

// Correcting a day's use or loss upward lowers the stock, and leaves the lunches alone.
pub proof fn more_use_or_loss_never_plans_less(
  target: Target,
  before: Kitchen,
  after: Kitchen,
  more: Grams,
  portions: Settings,
  due_on: Date,
  id: Int,
) {
  require has_books(after, before, -more, 0, 0)

  claim if target.grams_for(before, portions, due_on, id) returns first {
    if target.grams_for(after, portions, due_on, id) returns second { second >= first }
  }
}
