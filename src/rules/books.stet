// A school's running totals, and how each event moves them.
import sql { Row }
import ./rice { Grams }

pub data Books is Row {
  stock_grams: Grams,

  // Rice that other schools have sent, and that hasn't arrived.
  incoming_grams: Grams,

  // What the school's next deliveries have to make up. It's negative if the school has borrowed, or
  // been sent too much.
  owed_grams: Int,
}

// The event would take more rice than the school has.
pub data NotInStock {}

// Sacks came in. A negative weight takes back a receipt that was a mistake.
pub fn Books.receive(edit self, grams: Int) {
  claim fails == (old @stock_grams + grams < 0)
  claim if succeeds { @stock_grams == old @stock_grams + grams }
  claim @owed_grams == old @owed_grams

  @stock_grams = Grams.of(@stock_grams + grams) else fail NotInStock {}
}

// Sacks of a delivery came in. Its planned weight falls due with its first receipt, so that's 0 for
// any other. Negative weights take a receipt back.
pub fn Books.receive_delivery(edit self, grams: Int, planned_grams: Int) {
  claim fails == (old @stock_grams + grams < 0)
  claim if succeeds { @stock_grams == old @stock_grams + grams }

  // Whatever the sacks weigh, the school ends up with the planned weight, in hand or owed.
  claim if succeeds {
    @stock_grams + @owed_grams == old @stock_grams + old @owed_grams + planned_grams
  }

  @receive(grams)
  @owed_grams += planned_grams - grams
}

// Rice left the store. A negative weight corrects an entry that was too high.
pub fn Books.use_up(edit self, grams: Int) {
  claim fails == (grams > old @stock_grams)
  claim if succeeds { @stock_grams == old @stock_grams - grams }

  // However much is used, the deliveries stay as they were.
  claim @owed_grams == old @owed_grams

  @stock_grams = Grams.of(@stock_grams - grams) else fail NotInStock {}
}
