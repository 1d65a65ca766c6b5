import keys { KeyChecks }
import sql
import server/db { Db }
import server/scenarios
import server/test_db
import ./scenes { Pair, add_pair, propose_one, with_portions }

with scenarios, Keys, KeyChecks = scenes.test_keys()

fn is_accepted(statement: Sql) -> Bool {
  with db.Pool = db.new_pool(), Db = test_db.of_scene() {
    db.transaction(tx => tx.execute(db.unchecked(statement))) catch _ { return false }
  }

  true
}

test "the database refuses a write that makes rice, or makes up a transfer twice" {
  with_portions(() => {
    Pair { aluva, kalady, .. } = add_pair()
    id = propose_one()
    _ = kalady.take_step(id, "send")
    _ = aluva.take_step(id, "receive")

    expect is_accepted("update school set name = 'Renamed'")
    expect not is_accepted("update school set stock_grams = stock_grams + 1")
    expect not is_accepted("update school set incoming_grams = 1")
    expect not is_accepted("update school set owed_grams = owed_grams * 2")
    expect not is_accepted("update receipt set grams = grams + 1")
    expect not is_accepted("update transfer set state = 'received'")
    expect not is_accepted("delete from transfer")
  })
}
