// Who is calling, and which rows they may reach. A statement takes each table from one of these
// functions, so a handler can't forget whose rows it's about.

import keys
import sql
import server/auth
import server/http { Staff }
import server/owned
import server/tables

// ## Callers

// In order of rank, since the library knows a role by its number.
pub type Role = teacher | cook | district

// Someone from the district's office.
pub type District = Staff<Text>

const admin_id: Str = "1"

pub fn sign_in(request: http.SignInRequest, admin_token: keys.Key) -> auth.SignIn<Text> {
  proof = auth.verify_key("ADMIN_TOKEN", request.bearer(), admin_token) catch e {
    return auth.key_unavailable(e)
  }

  auth.by_proof_lookup(proof, _ => :found(copy admin_id, Int(Role.district)))
}

// ## Tables

pub type Table<T> = sql.Writable<T, sql.Everyone>

// Reads a list's `after` and `limit` from the query string.
pub type Paging = owned.Wanted<200>

pub type PortionRows {}
PortionRows is tables.Shared { name = "portion" }

pub fn portions() -> sql.Rows<PortionRows> { PortionRows.rows().read_only() }
pub fn portions_to_change(_: District) -> Table<PortionRows> { PortionRows.rows() }

pub type SchoolRows {}

SchoolRows is tables.Shared {
  name = "school"
  fixed = ["joined_on"]
}

pub fn schools_to_change(_: District) -> Table<SchoolRows> { SchoolRows.rows() }
