// Saves changes to a school's books. The caller saves the record of the event in the same
// transaction.
import error
import server/db { Tx }
import server/row
import ./access { Pass }
import ./rules/books { Books, NotInStock }

pub fn change(edit tx: Tx, school: Pass, event: fn(edit Books) fails NotInStock) {
  var current = row.required(tx.one<Books>("select * from {access.school(school)}"))
  event(edit current) catch _ {
    fail error.conflict("That's more rice than the school's records show.", code: "not_in_stock")
  }

  tx.must_change("""
    update {access.school(school)}
    set stock_grams = {current.stock_grams}, owed_grams = {current.owed_grams}
    """)
}
