// The giver's cook sends or declines a proposal, and the receiver's cook confirms that it came.
import error
import server/db { Tx }
import server/http
import server/row
import server/verbs { Verbs }
import ./access { Cook, District, Table, TransferRows }
import ./clock
import ./delivery_life
import ./inputs { NoBody, NoQuery }
import ./proposals
import ./rules/books { NotInStock }
import ./rules/transfer { Exchange, OutOfTurn, Step, Transfer }
import ./stock

pub fn add_routes(edit router: http.Router<Text>) {
  router.change("POST /schools/:school/transfers/:id/send", send)
  router.change("POST /schools/:school/transfers/:id/decline", decline)
  router.change("POST /schools/:school/transfers/:id/receive", receive)
  router.change("POST /transfers/:id/decline", decline_for_giver)
  router.change("POST /transfers/:id/recall", recall)
}

fn send(cook: Cook, edit tx: Tx, id: Int, _: NoQuery, _: NoBody) {
  take_step(edit tx, access.transfers_from(cook.school), id, :send)
}

fn decline(cook: Cook, edit tx: Tx, id: Int, _: NoQuery, _: NoBody) {
  take_step(edit tx, access.transfers_from(cook.school), id, :decline)
}

fn receive(cook: Cook, edit tx: Tx, id: Int, _: NoQuery, _: NoBody) {
  take_step(edit tx, access.transfers_to(cook.school), id, :receive)
}

// This is for a giver who doesn't answer, so that another school can be asked.
fn decline_for_giver(district: District, edit tx: Tx, id: Int, _: NoQuery, _: NoBody) {
  take_step(edit tx, access.all_transfers(district), id, :decline)
}

// This is for rice that was marked as sent, but is at the giver's school.
fn recall(district: District, edit tx: Tx, id: Int, _: NoQuery, _: NoBody) {
  take_step(edit tx, access.all_transfers(district), id, :recall)
}

fn take_step(edit tx: Tx, transfers: Table<TransferRows>, id: Int, step: Step) {
  found = error.found(tx.find<Transfer>(transfers, id))
  if step == :send and not proposals.find_stale(edit tx, [found]).is_empty() {
    fail error.conflict("The giver needs this rice now, or the receiver doesn't.", code: "on_hold")
  }

  (giver, receiver) = access.parties_to(found)
  delivery_life.around_step(edit tx, giver, receiver, step, same => {
    save_step(edit same, transfers, found, step)
  })
}

// Returns the number that the transfer was given when it was sent.
fn save_step(edit tx: Tx, transfers: Table<TransferRows>, found: Transfer, step: Step) -> Int {
  (giver, receiver) = access.parties_to(found)
  var exchange = Exchange {
    transfer: found,
    giver: stock.load(edit tx, giver),
    receiver: stock.load(edit tx, receiver),
  }

  exchange.advance(step) catch e {
    match e {
      OutOfTurn(_) => fail error.conflict("That transfer is {found.state}.", code: "out_of_turn")
      NotInStock(_) => panic("a proposal that stands is for rice that's in stock")
    }
  }

  stock.save(edit tx, giver, exchange.giver)
  stock.save(edit tx, receiver, exchange.receiver)
  row.required(tx.execute_one<Int>("""
    update {transfers} set state = {exchange.transfer.state}, changed_on = {clock.today()},
      sent_entry = case when {step == :send} then nextval('entry_number') else sent_entry end
    where id = {found.id} returning sent_entry
    """))
}
