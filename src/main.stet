// Rice for school lunches: an HTTP service on Postgres. Any number of copies can share the
// database. NOTES.md lists what must always hold, and README.md says what checks each rule.

import cores
import keys
import settings
import system
import server/config
import server/db { Db }
import server/http
import ./access { Role }
import ./accounts
import ./calendars
import ./database
import ./days
import ./deliveries
import ./delivery_life
import ./handovers
import ./outlook
import ./portions
import ./proposals
import ./receipts
import ./rules/transfer
import ./runs
import ./schools
import ./transfers

// No route sends rice until, in the same transaction, that proposal has been found to still stand.
claim before transfer.Exchange.advance(exchange, step) inside db.change {
  step != :send or any proposals.find_stale(_, checked) returned held {
    checked.has(exchange.transfer) and held.is_empty()
  }
}

// Nor does one move a transfer before it has closed both schools' empty deliveries.
claim before transfer.Exchange.advance(exchange, _) inside db.change {
  (any delivery_life.catch_up(_, school) returned _ { school.id == exchange.transfer.giver_id })
    and (any delivery_life.catch_up(_, school) returned _ {
      school.id == exchange.transfer.receiver_id
    })
}

fn add_routes(edit router: http.Router<Text>) {
  portions.add_routes(edit router)
  schools.add_routes(edit router)
  accounts.add_routes(edit router)
  calendars.add_routes(edit router)
  receipts.add_routes(edit router)
  days.add_routes(edit router)
  outlook.add_routes(edit router)
  deliveries.add_routes(edit router)
  runs.add_routes(edit router)
  proposals.add_routes(edit router)
  transfers.add_routes(edit router)
  handovers.add_routes(edit router)
  router.health("/healthz", () => true)
}

// HOSTS lists the names that the server answers to, and DATABASE_URL names the database.
fn main() {
  system.private_file_modes()  // so that this machine's other users can't read what it saves
  host = settings.host("HOST") else "127.0.0.1"
  port = settings.port("PORT") else 8080
  admin_token = Keys.get("ADMIN_TOKEN") else fail config.invalid("ADMIN_TOKEN", "it isn't set")
  if not keys.has_min_size(admin_token, 16) {
    fail config.invalid("ADMIN_TOKEN", "it's under 16 bytes, so it could be guessed")
  }

  http_config = http.Config { max_body: 65_536, staff_role: Int(Role.district) }

  // Check the settings first, since a migration can't be undone.
  http_config.validate(host)

  // Transactions behave as if they ran one at a time, across all copies of the server. So what a
  // handler has checked is still true when it commits.
  var opened = db.open_from_settings(db.all_serializable())
  opened.migrate<database.Migrations>()

  // Up to four cores serve requests. They share what's created above, and the database's
  // connections. Each has its own copy of anything that's created inside this call.
  cores.each(config.core_count(port), _ => {
    with Db = opened {
      http.serve(
        host,
        port,
        http_config,
        request => access.sign_in(request, admin_token),
        http.json_errors,
        add_routes,
      )
    }
  })
}
