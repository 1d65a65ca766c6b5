// Who is calling, and which rows they may reach. A statement takes each table from one of these
// functions, so a handler can't forget whose rows it's about.

import error
import json { Json }
import keys
import sql { Row }
import time { Date }
import server/auth
import server/db { Tx }
import server/http { SignedIn, Staff }
import server/owned
import server/tables
import server/verbs
import ./rules/transfer { Transfer }

// ## Callers

// In order of rank, since the library knows a role by its number.
pub type Role = teacher | cook | district
pub Role is Json
pub Role is Row

// Someone from the district's office.
pub type District = Staff<Text>

// Whoever has ADMIN_TOKEN. They have no account, so nobody can lock them out.
const admin_id: Str = "admin"

data TokenOwner is Row { id: Int, role: Role }

// The admin's token is a setting. Every other is stored, as its hash.
pub fn sign_in(request: http.SignInRequest, admin_token: keys.Key) -> auth.SignIn<Text> {
  proof = auth.verify_key("ADMIN_TOKEN", request.bearer(), admin_token) catch e {
    return auth.key_unavailable(e)
  }

  if proof is not none {
    return auth.by_proof_lookup(proof, _ => :found(copy admin_id, Int(Role.district)))
  }

  auth.by_hash(request.bearer(), hash => {
    owner = AccountRows.whole().find_by_token<TokenOwner>("token_hash", hash) else return :unknown
    :found("{owner.id}", Int(owner.role))
  })
}

// Leave to reach one school's rows. Only this module can give it.
pub type Pass { pub readonly id: Int }

// The district, or one of the people of the school in the path.
pub check Reader { pub school: Pass }

// A cook of the school in the path.
pub check Cook { pub school: Pass }

// A teacher of the school in the path.
pub check Teacher { pub school: Pass }

data InSchool { school: Int }

pub Reader is verbs.Caller<Text> {
  checks = ["district or own school"]
  fn admit(take by: SignedIn<Text>, given: InSchool, edit tx: Tx) -> Reader {
    if by.role == Int(Role.district) { return Reader { school: any_school(edit tx, given.school) } }
    Reader { school: own_school(by, edit tx, given.school) }
  }
}

pub Cook is verbs.Caller<Text> {
  checks = ["cook", "own school"]
  fn admit(take by: SignedIn<Text>, given: InSchool, edit tx: Tx) -> Cook {
    if by.role != Int(Role.cook) { fail error.forbidden() }
    Cook { school: own_school(by, edit tx, given.school) }
  }
}

pub Teacher is verbs.Caller<Text> {
  checks = ["teacher", "own school"]
  fn admit(take by: SignedIn<Text>, given: InSchool, edit tx: Tx) -> Teacher {
    if by.role != Int(Role.teacher) { fail error.forbidden() }
    Teacher { school: own_school(by, edit tx, given.school) }
  }
}

pub fn open_school(_: District, edit tx: Tx, school: Int) -> Pass { any_school(edit tx, school) }

fn any_school(edit tx: Tx, school: Int) -> Pass {
  Pass { id: error.found(tx.one<Int>("select id from {SchoolRows.rows()} where id = {school}")) }
}

// Another school gets 404, as if it didn't exist.
fn own_school(by: SignedIn<Text>, edit tx: Tx, school: Int) -> Pass {
  account = by.id.to_int() else panic("only the admin has no account, and they have no school")
  _ = error.found(
    tx.one<Int>("select id from {AccountRows.rows()} where id = {account} and school_id = {school}")
  )
  Pass { id: school }
}

// ## Tables

pub type Table<T> = sql.Writable<T, sql.Everyone>

// Reads a list's `after` and `limit` from the query string.
pub type Paging = owned.Wanted<200>

pub type AccountRows {}

AccountRows is tables.Shared {
  name = "account"
  fixed = ["role", "school_id"]
}

pub fn accounts(_: District) -> Table<AccountRows> { AccountRows.rows() }

pub type PortionRows {}
PortionRows is tables.Shared { name = "portion" }

pub fn portions() -> sql.Rows<PortionRows> { PortionRows.rows().read_only() }
pub fn portions_to_change(_: District) -> Table<PortionRows> { PortionRows.rows() }

pub type SchoolRows {}

SchoolRows is tables.Shared {
  name = "school"
  fixed = ["joined_on"]
}

pub fn school(pass: Pass) -> Table<SchoolRows> { SchoolRows.rows().where("id = {pass.id}") }
pub fn all_schools(_: District) -> Table<SchoolRows> { SchoolRows.rows() }

pub type MarkRows {}
MarkRows is tables.Shared { name = "calendar_mark" }

pub fn marks() -> sql.Rows<MarkRows> { MarkRows.rows().read_only() }
pub fn marks_to_change(_: District) -> Table<MarkRows> { MarkRows.rows() }

pub data NamedSchool is Row { id: Int, name: Text }

pub fn school_names() -> sql.Rows<NamedSchool> { "select id, name from {SchoolRows.rows()}" }

pub type ReceiptRows {}

ReceiptRows is tables.Shared {
  name = "receipt"
  fixed = ["school_id", "grams"]
}

pub fn receipts(pass: Pass) -> Table<ReceiptRows> {
  ReceiptRows.rows().restrict_to("school_id = {pass.id}")
}

pub fn all_receipts(_: District) -> sql.Rows<ReceiptRows> { ReceiptRows.rows().read_only() }

pub type DayRows {}

DayRows is tables.Shared {
  name = "school_day"
  fixed = ["school_id", "day"]
}

pub fn days(pass: Pass) -> Table<DayRows> { DayRows.rows().restrict_to("school_id = {pass.id}") }
pub fn all_days(_: District) -> sql.Rows<DayRows> { DayRows.rows().read_only() }

pub type DeliveryRows {}

DeliveryRows is tables.Shared {
  name = "delivery"
  fixed = ["school_id", "run_id", "run_position"]
}

pub fn deliveries(pass: Pass) -> Table<DeliveryRows> {
  DeliveryRows.rows().restrict_to("school_id = {pass.id}")
}

pub fn all_deliveries(_: District) -> Table<DeliveryRows> { DeliveryRows.rows() }

pub type RunRows {}

RunRows is tables.Shared {
  name = "run"
  fixed = ["covers_through", "reserve_lunches", "sack_grams"]
}

pub fn runs(_: District) -> Table<RunRows> { RunRows.rows() }

pub data RunDay is Row { id: Int, due_on: Date }

pub fn run_days() -> sql.Rows<RunDay> { "select id, due_on from {RunRows.rows()}" }

pub type TransferRows {}

TransferRows is tables.Shared {
  name = "transfer"
  fixed = ["giver_id", "receiver_id", "grams"]
}

pub fn transfers(pass: Pass) -> Table<TransferRows> {
  TransferRows.rows().where_any(["giver_id = {pass.id}", "receiver_id = {pass.id}"])
}

pub fn transfers_from(pass: Pass) -> Table<TransferRows> {
  TransferRows.rows().where("giver_id = {pass.id}")
}

pub fn transfers_to(pass: Pass) -> Table<TransferRows> {
  TransferRows.rows().where("receiver_id = {pass.id}")
}

// A step of a transfer changes both schools' books. package.stet lets only handovers.stet call
// this.
pub fn parties_to(transfer: Transfer) -> (Pass, Pass) {
  (Pass { id: transfer.giver_id }, Pass { id: transfer.receiver_id })
}

pub fn all_transfers(_: District) -> Table<TransferRows> { TransferRows.rows() }

pub data PlanningRows {
  schools: sql.Rows<SchoolRows>,
  days: sql.Rows<DayRows>,
  deliveries: sql.Rows<DeliveryRows>,
  receipts: sql.Rows<ReceiptRows>,
  transfers: sql.Rows<TransferRows>,
}

// Every school's rows, with no caller. package.stet lets only kitchens.stet call this.
pub fn for_planning() -> PlanningRows {
  PlanningRows {
    schools: SchoolRows.rows().read_only(),
    days: DayRows.rows().read_only(),
    deliveries: DeliveryRows.rows().read_only(),
    receipts: ReceiptRows.rows().read_only(),
    transfers: TransferRows.rows().read_only(),
  }
}
