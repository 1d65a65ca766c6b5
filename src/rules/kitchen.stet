// Where a school's kitchen stands today, and how far its rice will go.
import time { Date }
import ./books { Books }
import ./calendar { Calendar, days_after, year_in_days }
import ./plan { Lunch, Plan }
import ./rice { Children, Grams, Settings }
import ./supply { Expected, Scheduled }

pub data Kitchen {
  school: Int,
  today: Date,
  books: Books,

  // Those that each lunch is planned for.
  children: Children,

  // In order, up to a year from today.
  lunches: List<Lunch>,

  // The deliveries that haven't arrived, in order of their dates: as they were planned, and as
  // they're to be sent.
  scheduled: List<Scheduled>,
  deliveries: List<Expected>,
}

// The last day whose lunch is listed.
pub fn horizon(today: Date) -> Date {
  // This is as far off as `lasts_without` lets a delivery be.
  claim result.day_number() == today.day_number() + year_in_days

  days_after(today, year_in_days)
}

// `waiting` is the deliveries that haven't arrived, in any order.
pub fn Kitchen.new(
  plan: Plan,
  books: Books,
  waiting: [Scheduled],
  calendar: Calendar,
  portions: Settings,
  today: Date,
) -> Kitchen {
  proved require calendar.knows(plan.school, plan.first_day(), horizon(today))
  claim result.school == plan.school and result.today == today and result.books == books
  claim result.children == plan.children() and result.scheduled == supply.in_order(waiting)
  claim result.lunches == plan.lunches(calendar, portions, horizon(today))

  // What's owed goes on the deliveries in order of their dates, and none is lost or made up.
  claim result.deliveries == supply.adjust(supply.in_order(waiting), books.owed_grams)
  claim every at in 1..result.deliveries.size {
    result.deliveries[at - 1].due_on <= result.deliveries[at].due_on
  }

  scheduled = supply.in_order(waiting)
  Kitchen {
    school: plan.school,
    today,
    books,
    children: plan.children(),
    lunches: plan.lunches(calendar, portions, horizon(today)),
    deliveries: supply.adjust(scheduled, books.owed_grams),
    scheduled,
  }
}

pub fn Kitchen.covered_lunches(self) -> Size {
  // The stock feeds these lunches in full, and not one more.
  claim result <= @lunches.size
    and @lunches[..result].sum(lunch => lunch.grams) <= @books.stock_grams
  claim if result < @lunches.size {
    @lunches[..result + 1].sum(lunch => lunch.grams) > @books.stock_grams
  }

  count_fed(@lunches, @books.stock_grams)
}

fn count_fed(lunches: [Lunch], grams: Grams) -> Size {
  claim result <= lunches.size and lunches[..result].sum(lunch => lunch.grams) <= grams
  claim if result < lunches.size { lunches[..result + 1].sum(lunch => lunch.grams) > grams }

  var left = grams
  for count, lunch in lunches {
    if lunch.grams > left { return count }
    left -= lunch.grams
  }

  lunches.size
}

pub fn Kitchen.last_covered_day(self) -> Date? { @lunches[..@covered_lunches()].last()?.day }

pub fn Kitchen.first_short_day(self) -> Date? { @lunches.get(@covered_lunches())?.day }

pub fn Kitchen.unrecorded_days(self) -> List<Date> {
  @lunches.map(lunch => lunch.day).filter(day => day < @today)
}

// What there is for the lunches from today on, before any delivery. Past lunches that weren't
// entered have had what was in stock, but none of the rice that's on its way.
pub fn Kitchen.own_rice(self) -> Grams {
  past = @lunches.filter(lunch => lunch.day < @today).sum(lunch => lunch.grams)
  max(@books.stock_grams - past, 0) + @books.incoming_grams
}

// This puts a round's schools in order. Unlike `first_short_day`, it counts rice on the way.
pub fn Kitchen.runs_out_on(self) -> Date? {
  spec from_today = @lunches.filter(lunch => lunch.day >= @today)

  // Its own rice feeds all of the coming lunches before that one, and not that one too.
  claim (result is none) == (from_today.sum(lunch => lunch.grams) <= @own_rice())
  claim if result is some(day) {
    any at in 0..from_today.size {
      from_today[at].day == day
        and from_today[..at].sum(lunch => lunch.grams) <= @own_rice()
        and from_today[..at + 1].sum(lunch => lunch.grams) > @own_rice()
    }
  }

  coming = @lunches.filter(lunch => lunch.day >= @today)
  coming.get(count_fed(coming, @own_rice()))?.day
}

// A delivery that goes entirely to repay a debt brings nothing, so it doesn't count.
pub fn Kitchen.next_delivery(self) -> Expected? {
  claim (result is none) == @deliveries.all(each => each.grams == 0)
  claim if result is some(next) {
    @deliveries.has(next)
      and next.grams > 0
      and every each in @deliveries { each.grams == 0 or next.due_on <= each.due_on }
  }

  @deliveries.filter(each => each.grams > 0).min_by(each => each.due_on)
}

// Those that are empty and whose day has passed, so that nobody is going to send them.
pub fn Kitchen.lapsed_deliveries(self) -> List<Expected> {
  @deliveries.filter(each => each.grams == 0 and each.due_on < @today)
}

pub fn Kitchen.overdue_deliveries(self) -> List<Expected> {
  @deliveries.filter(each => each.grams > 0 and each.due_on < @today)
}

// This is none for a delivery that has arrived.
pub fn Kitchen.grams_to_send(self, delivery: Int) -> Grams? {
  @deliveries.first_where(each => each.id == delivery)?.grams
}

// A lorry may come after lunch, so a kitchen needs its own rice on a delivery's day too.
fn Kitchen.need_through(self, day: Date) -> Int {
  @lunches.filter(lunch => lunch.day <= day).sum(lunch => lunch.grams)
}

// After giving this much, the kitchen still has every lunch until a delivery that brings it rice.
// Every such delivery is due after today, so its lorry can't have gone, and that one is soon enough
// that all the lunches before it are listed.
pub spec fn Kitchen.lasts_without(self, given: Int) -> Bool {
  @deliveries.all(each => each.grams == 0 or each.due_on > @today) and any delivery in @deliveries {
    delivery.grams > 0
      and delivery.due_on.day_number() <= @today.day_number() + year_in_days
      and @lunches.filter(lunch => lunch.day <= delivery.due_on).sum(lunch => lunch.grams)
        <= @books.stock_grams - given
  }
}

// What the kitchen could give in all. That's nothing if nobody knows when its next rice will come,
// and the records can't say whether today's lorry has gone.
pub fn Kitchen.spare(self) -> Grams {
  claim if result > 0 { @lasts_without(result) }

  // It holds back no more than it has to.
  claim not @lasts_without(result + 1)

  next = @next_delivery() else return 0
  if not (1 <= time.days_between(@today, next.due_on) <= year_in_days) { return 0 }
  max(@books.stock_grams - @need_through(next.due_on), 0)
}

// A loss lowers the stock, and leaves the lunches and the deliveries alone.
pub proof fn a_loss_comes_off_the_spare_rice(before: Kitchen, after: Kitchen, lost: Grams) {
  require after == Kitchen { ..before, books: after.books }
  require after.books.stock_grams == before.books.stock_grams - lost

  claim after.spare() == max(before.spare() - lost, 0)
}

// The deliveries that are scheduled would bring at least this much, so it can be taken off them.
pub spec fn Kitchen.can_repay(self, borrowed: Int) -> Bool {
  borrowed <= @deliveries.sum(each => each.grams)
}

// An overdue delivery is expected within this many days, which reaches across a weekend.
const days_of_grace = 3

spec fn Kitchen.is_before_rice_comes(self, day: Date) -> Bool {
  next = @next_delivery() else return false
  if next.due_on < @today {
    day.day_number() <= @today.day_number() + 3
  } else {
    day <= next.due_on
  }
}

// What the kitchen lacks to reach its next delivery, after any rice that's on its way from another
// school. With no delivery, there's no day to reach and nothing to repay from.
pub fn Kitchen.gap(self) -> Grams {
  spec until_then =
    @lunches.filter(lunch => @is_before_rice_comes(lunch.day)).sum(lunch => lunch.grams)
  spec from_today = @lunches
    .filter(lunch => @today <= lunch.day and @is_before_rice_comes(lunch.day))
    .sum(lunch => lunch.grams)

  // It's just what the coming lunches lack, once the past ones have had what was in stock.
  spec left = max(@books.stock_grams - (until_then - from_today), 0)
  claim result == max(from_today - left - @books.incoming_grams, 0)

  // A round's order and a run count the school's rice in the same way.
  claim result == max(from_today - @own_rice(), 0) by {
    prove if @next_delivery() is not none {
      until_then - from_today
        == @lunches.filter(lunch => lunch.day < @today).sum(lunch => lunch.grams)
    }
  }

  // Whatever its books say, no school lacks more than its children can still eat by then.
  claim result <= from_today

  // No school both lacks rice and has some to spare.
  claim result == 0 or @spare() == 0

  next = @next_delivery() else return 0
  expected_on = if next.due_on < @today { days_after(@today, days_of_grace) } else { next.due_on }
  short = max(@need_through(expected_on) - @books.stock_grams, 0)
  to_come = @lunches.filter(lunch => @today <= lunch.day <= expected_on).sum(lunch => lunch.grams)
  max(min(short, to_come) - @books.incoming_grams, 0)
}

// Every gram that's sent to a school comes off its gap, so none is asked for twice.
pub proof fn rice_on_the_way_comes_off_the_gap(before: Kitchen, after: Kitchen, sent: Grams) {
  require after == Kitchen { ..before, books: after.books }
  require after.books.stock_grams == before.books.stock_grams
  require after.books.incoming_grams == before.books.incoming_grams + sent

  claim after.gap() == max(before.gap() - sent, 0)
}
