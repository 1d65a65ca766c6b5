// The district sets the portions. Each setting holds from its day until the next one's.
import error
import time { Date }
import server/db { Page, Tx }
import server/http { SignedIn }
import server/verbs { Verbs }
import ./access { District, Paging }
import ./clock
import ./inputs { NoQuery }
import ./rules/rice { Portions, Setting, Settings }

pub fn add_routes(edit router: http.Router<Text>) {
  router.change("PUT /portions/:day", set_portions)
  router.query("GET /portions", list_portions)
}

fn list_portions(_: SignedIn<Text>, edit tx: Tx, paging: Paging) -> Page<Setting> {
  tx.page<Setting>(access.portions(), "starts_on desc", paging.page())
}

fn set_portions(district: District, edit tx: Tx, day: Date, new: Portions, _: NoQuery) {
  if day < clock.today() or has_meals(district, edit tx, day) {
    fail error.conflict("That day is over, or its meals have been entered.", code: "day_closed")
  }

  tx.execute("""
    insert into {access.portions_to_change(district)}
      (starts_on, pre_primary, lower_primary, upper_primary)
    values ({day}, {new.pre_primary}, {new.lower_primary}, {new.upper_primary})
    on conflict (starts_on) do update set pre_primary = excluded.pre_primary,
      lower_primary = excluded.lower_primary, upper_primary = excluded.upper_primary
    """)
}

fn has_meals(district: District, edit tx: Tx, day: Date) -> Bool {
  days = access.all_days(district)
  tx.one<Int>("select 1 from {days} where day = {day} and pre_primary is not null limit 1")
    is not none
}

pub fn load(edit tx: Tx) -> Settings {
  Settings { all: tx.all<Setting>("select * from {access.portions()}") }
}

pub fn are_set_by(edit tx: Tx, day: Date) -> Bool {
  tx.one<Int>("select 1 from {access.portions()} where starts_on <= {day} limit 1") is not none
}
