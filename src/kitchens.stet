// Loads what the rules need to know about some schools. It reads any school's rows, so a route has
// to show its caller only what they may see.
import sql { Row }
import time { Date }
import server/db { Tx }
import ./access
import ./calendars
import ./clock
import ./pending_days
import ./periods { Period }
import ./portions
import ./rules/books { Books }
import ./rules/holds { Party }
import ./rules/kitchen { Kitchen }
import ./rules/matching { Candidate }
import ./rules/place { Place }
import ./rules/plan { Plan, recent_days }
import ./rules/rice { Children }
import ./rules/supply { Scheduled }
import ./rules/tallies
import ./rules/transfer { Transfer }

data SchoolRow is Row { id: Int, roll: Children, books: Books, joined_on: Date, last_use: Date? }
data RecentMeals is Row { school_id: Int, meals: Children }
data WaitingDelivery is Row { school_id: Int, delivery: Scheduled }

// The kitchens are in order of their schools' ids.
pub fn load(edit tx: Tx, ids: [Int]) -> List<Kitchen> {
  today = clock.today()
  schools = load_schools(edit tx, ids)
  plans = load_plans(edit tx, schools)
  from = plans.map(plan => plan.first_day()).min() else return []
  through = kitchen.horizon(today)
  lunch_calendar = calendars.load(edit tx, plans.map(plan => plan.school), Period { from, through })
  settings = portions.load(edit tx)
  waiting = load_deliveries(edit tx, ids)

  List.filled_by(schools.size, at => {
    deliveries = waiting.get(schools[at].id) else []
    Kitchen(plans[at], schools[at].books, deliveries, lunch_calendar, settings, today)
  })
}

pub fn load_by_id(edit tx: Tx, ids: [Int]) -> Map<Int, Kitchen> {
  var by_id = Map<Int, Kitchen>()
  for loaded in take load(edit tx, ids) { by_id[loaded.school] = loaded }
  by_id
}

data CandidateRow is Row { id: Int, place: Place, has_declined_today: Bool }

// Every school, in order of their ids.
pub fn load_candidates(edit tx: Tx) -> List<Candidate> {
  rows = access.for_planning()
  declined = rows.transfers.where("state = 'declined' and changed_on = {clock.today()}")
  found = tx.all<CandidateRow>("""
    select id, latitude, longitude,
      exists (select 1 from {declined} where giver_id = school.id) as has_declined_today
    from {rows.schools} order by id
    """)

  var candidates = List<Candidate>()
  for at, loaded in take load(edit tx, found.map(row => row.id)) {
    candidates.push(Candidate {
      place: found[at].place,
      has_declined_today: found[at].has_declined_today,
      kitchen: loaded,
    })
  }

  candidates
}

// These are in the same order as `load` gives.
pub fn load_parties(edit tx: Tx, ids: [Int]) -> List<Party> {
  // Each school is counted as asked for, and as offered, all of the open proposals that were read.
  claim if succeeds {
    any load_proposals(_, _) returned open {
      every party in result {
        party.asked_grams == tallies.open_from(party.kitchen.school, open)
          and party.offered_grams == tallies.open_to(party.kitchen.school, open)
      }
    }
  }

  tally = tallies.tally(load_proposals(edit tx, ids))

  var parties = List<Party>()
  for loaded in take load(edit tx, ids) {
    parties.push(Party {
      asked_grams: tally.asked.get(loaded.school) else 0,
      offered_grams: tally.offered.get(loaded.school) else 0,
      kitchen: loaded,
    })
  }

  parties
}

fn load_proposals(edit tx: Tx, ids: [Int]) -> List<Transfer> {
  tx.all<Transfer>("""
    select * from {access.for_planning().transfers}
    where state = 'proposed' and (giver_id = any({ids}) or receiver_id = any({ids}))
    """)
}

pub fn load_one(edit tx: Tx, school: access.Pass) -> Kitchen {
  var loaded = load(edit tx, [school.id])
  loaded.pop() else panic("a pass is for a school that exists")
}

pub fn load_plan(edit tx: Tx, school: access.Pass) -> Plan {
  var loaded = load_plans(edit tx, load_schools(edit tx, [school.id]))
  loaded.pop() else panic("a pass is for a school that exists")
}

fn load_schools(edit tx: Tx, ids: [Int]) -> List<SchoolRow> {
  rows = access.for_planning()
  tx.all<SchoolRow>("""
    select school.*, (
      select day from {rows.days}
      where school_id = school.id and used_grams is not null order by day desc limit 1
    ) as last_use
    from {rows.schools} where id = any({ids}) order by id
    """)
}

fn load_plans(edit tx: Tx, schools: [SchoolRow]) -> List<Plan> {
  rows = access.for_planning()
  ids = schools.map(school => school.id)
  recent = tx.all<RecentMeals>("""
    select recent.* from unnest({ids}::bigint[]) as wanted (id), lateral (
      select * from {rows.days}
      where school_id = wanted.id and allowance_grams > 0
        and pre_primary is not null and lower_primary is not null and upper_primary is not null
      order by day desc limit {recent_days}
    ) as recent
    """)

  meals_by_school = recent.group_by(row => row.school_id)
  pending_by_school = pending_days.load(edit tx, rows.days, ids).group_by(row => row.school_id)
  schools.map(school => Plan {
    school: school.id,
    roll: school.roll,
    recent_meals: (meals_by_school.get(school.id) else []).map(row => row.meals),
    joined_on: school.joined_on,
    last_use: school.last_use,
    pending_days: Map.of(
      pending_by_school.get(school.id) else [],
      row => (row.day, row.allowance_grams),
    ),
  })
}

fn load_deliveries(edit tx: Tx, ids: [Int]) -> Map<Int, List<Scheduled>> {
  rows = access.for_planning()
  waiting = tx.all<WaitingDelivery>("""
    select * from {rows.deliveries}
    where school_id = any({ids})
      and not exists (select 1 from {rows.receipts} where receipt.delivery_id = delivery.id)
    """)

  var by_school = Map<Int, List<Scheduled>>()
  for row in waiting {
    by_school.get_or_insert(row.school_id, []).push(row.delivery)
  }

  by_school
}
