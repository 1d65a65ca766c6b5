// Loads and saves a school's books. The caller saves the record of the event in the same
// transaction, and the database refuses a commit where the two disagree.
import error
import server/db { Tx }
import server/row
import ./access { Pass }
import ./rules/books { Books, NotInStock }

pub fn change(edit tx: Tx, school: Pass, event: fn(edit Books) fails NotInStock) {
  var current = load(edit tx, school)
  event(edit current) catch _ {
    fail error.conflict("That's more rice than the school's records show.", code: "not_in_stock")
  }

  save(edit tx, school, current)
}

pub fn load(edit tx: Tx, school: Pass) -> Books {
  row.required(tx.one<Books>("select * from {access.school(school)}"))
}

pub fn save(edit tx: Tx, school: Pass, books: Books) {
  tx.must_change("""
    update {access.school(school)}
    set stock_grams = {books.stock_grams}, incoming_grams = {books.incoming_grams},
      owed_grams = {books.owed_grams}
    """)
}
