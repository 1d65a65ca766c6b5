// The transfers that have been proposed, and what has become of them.
import json { Json }
import sql { Row }
import time { Date }
import server/db { Page, Tx }
import server/http
import server/verbs { Verbs }
import ./access { District, Paging, Reader, Table, TransferRows }
import ./proposals
import ./rules/transfer { Transfer }

pub fn add_routes(edit router: http.Router<Text>) {
  router.query("GET /transfers", list_all)
  router.query("GET /schools/:school/transfers", list_own)
}

data Filter is http.Query { state: transfer.State? = none }

fn list_all(district: District, edit tx: Tx, filter: Filter, paging: Paging) -> Page<View> {
  list(edit tx, access.all_transfers(district), filter, paging)
}

fn list_own(reader: Reader, edit tx: Tx, filter: Filter, paging: Paging) -> Page<View> {
  list(edit tx, access.transfers(reader.school), filter, paging)
}

data Listed is Row { transfer: Transfer, giver_name: Text, receiver_name: Text, changed_on: Date }

data SchoolName { id: Int, name: Text }

// `state` is a transfer's own, or "on_hold" for a proposal that no longer stands.
data View is Json {
  id: Int,
  giver: SchoolName,
  receiver: SchoolName,
  grams: Int,
  state: Text,
  changed_on: Date,
}

fn list(edit tx: Tx, transfers: Table<TransferRows>, filter: Filter, paging: Paging) -> Page<View> {
  names = access.school_names()
  var rows: sql.Rows<Listed> = """
    select transfer.*,
      (select name from {names} giver where giver.id = transfer.giver_id) as giver_name,
      (select name from {names} receiver where receiver.id = transfer.receiver_id) as receiver_name
    from {transfers}
    """
  if filter.state is some(state) { rows = rows.where("state = {state}") }

  page = tx.page<Listed>(rows, "id desc", paging.page())
  stale = proposals.find_stale(edit tx, page.items.map(each => each.transfer))
  Page { items: page.items.map(each => each.view(stale.has(each.transfer.id))), next: page.next }
}

fn Listed.view(self, is_stale: Bool) -> View {
  View {
    id: @transfer.id,
    giver: SchoolName { id: @transfer.giver_id, name: @giver_name },
    receiver: SchoolName { id: @transfer.receiver_id, name: @receiver_name },
    grams: @transfer.grams,
    state: if is_stale { "on_hold" } else { @transfer.state.name },
    changed_on: @changed_on,
  }
}
