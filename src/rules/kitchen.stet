// Where a school's kitchen stands today, and how far its rice will go.
import time { Date }
import ./books { Books }
import ./plan { Lunch }
import ./supply { Expected }

pub data Kitchen {
  school: Int,
  today: Date,
  books: Books,

  // In order, up to a year from today.
  lunches: List<Lunch>,

  // Those that haven't arrived, in order of their dates.
  deliveries: List<Expected>,
}

pub fn Kitchen.covered_lunches(self) -> Size {
  // The stock feeds these lunches in full, and not one more.
  claim result <= @lunches.size
    and @lunches[..result].sum(lunch => lunch.grams) <= @books.stock_grams
  claim if result < @lunches.size {
    @lunches[..result + 1].sum(lunch => lunch.grams) > @books.stock_grams
  }

  var left = @books.stock_grams
  for count, lunch in @lunches {
    invariant left == @books.stock_grams - @lunches[..count].sum(each => each.grams)

    if lunch.grams > left { return count }
    left -= lunch.grams
  }

  @lunches.size
}

pub fn Kitchen.last_covered_day(self) -> Date? { @lunches[..@covered_lunches()].last()?.day }

pub fn Kitchen.first_short_day(self) -> Date? { @lunches.get(@covered_lunches())?.day }

pub fn Kitchen.unrecorded_days(self) -> List<Date> {
  @lunches.map(lunch => lunch.day).filter(day => day < @today)
}

// A delivery that goes entirely to repay a debt brings nothing, so it doesn't count.
pub fn Kitchen.next_delivery(self) -> Expected? { @deliveries.first_where(each => each.grams > 0) }
