// A school's running totals, and how each event moves them.
import sql { Row }
import ./rice { Grams }

pub data Books is Row { stock_grams: Grams }

// The event would take more rice than the school has.
pub data NotInStock {}

// Sacks came in. A negative weight takes back a receipt that was a mistake.
pub fn Books.receive(edit self, grams: Int) {
  claim fails == (old @stock_grams + grams < 0)
  claim if succeeds { @stock_grams == old @stock_grams + grams }

  @stock_grams = Grams.of(@stock_grams + grams) else fail NotInStock {}
}

// Rice was cooked. A negative weight corrects an entry that was too high.
pub fn Books.use_up(edit self, grams: Int) {
  claim fails == (grams > old @stock_grams)
  claim if succeeds { @stock_grams == old @stock_grams - grams }

  @stock_grams = Grams.of(@stock_grams - grams) else fail NotInStock {}
}
