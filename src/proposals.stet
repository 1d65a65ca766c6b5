// The district asks the service to propose transfers for every school that has a gap.
import json { Json }
import sql { Row }
import time { Date }
import server/db { Tx }
import server/http
import server/verbs { Verbs }
import ./access { District }
import ./clock
import ./inputs { NoBody, NoQueryBut }
import ./kitchens
import ./rules/holds
import ./rules/matching { Candidate, LeastKg, Proposal }
import ./rules/revisions
import ./rules/transfer { Transfer }

pub fn add_routes(edit router: http.Router<Text>) {
  // This looks at the whole district. A repeat needs no key, since it comes to the same proposals.
  router.with(http.Options { cpu: 5s }, group => {
    group.change("POST /proposals", propose, key: :ignored)
  })
}

type Km = Int where 1 <= it <= 200
data Round is http.Query { within_km: Km = 10, least_kg: LeastKg = 1 }

data Gap { school_id: Int, grams: Int }

data Outcome is Json {
  proposed: Int,
  withdrawn: Int,
  unbridged: List<Gap>,
  without_delivery: List<Int>,
}

data NewTransfer is Row { giver_id: Int, receiver_id: Int, grams: Int, changed_on: Date }

fn propose(
  district: District,
  edit tx: Tx,
  round: Round,
  _: NoBody,
  _: NoQueryBut<Round>,
) -> Outcome {
  today = clock.today()
  transfers = access.all_transfers(district)
  open = tx.all<Transfer>("select * from {transfers} where state = 'proposed' order by id")
  schools = kitchens.load_candidates(edit tx)
  proposals = matching.propose(schools, open, F64(round.within_km), round.least_kg)
  revision = revisions.revise(open, proposals.map(each => each.terms(schools)))

  tx.execute("""
    update {transfers} set state = 'withdrawn', changed_on = {today}
    where id = any({revision.withdrawn_ids})
    """)
  _ = tx.insert_all(transfers, revision.added.map(each => NewTransfer {
    giver_id: each.giver_id,
    receiver_id: each.receiver_id,
    grams: each.grams,
    changed_on: today,
  }))

  Outcome {
    proposed: revision.added.size,
    withdrawn: revision.withdrawn_ids.size,
    unbridged: unbridged(schools, proposals),
    without_delivery: schools.filter_map(each => {
      if each.kitchen.next_delivery() is none { each.kitchen.school } else { none }
    }),
  }
}

fn unbridged(schools: [Candidate], proposals: [Proposal]) -> List<Gap> {
  var gaps = schools.map(each => Gap { school_id: each.kitchen.school, grams: each.kitchen.gap() })
  for each in proposals { gaps[each.receiver].grams -= each.grams }
  gaps.filter(gap => gap.grams > 0)
}

// Returns the ids of those that are proposed, and that no longer stand.
pub fn find_stale(edit tx: Tx, transfers: [Transfer]) -> List<Int> {
  // The answer is the rule's, about every one that's proposed, and on schools that were just
  // loaded.
  claim if succeeds {
    any holds.stale(parties, checked) returned ids {
      ids == result
        and (every each in transfers { each.state != :proposed or checked.has(each) })
        and (any kitchens.load_parties(_, _) returned loaded { identical(loaded, parties) })
    }
  }

  open = transfers.filter(each => each.state == :proposed)
  schools = open.map(each => each.giver_id) + open.map(each => each.receiver_id)
  holds.stale(kitchens.load_parties(edit tx, schools), open)
}
