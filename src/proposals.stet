// The district asks the service to propose transfers for every school that has a gap.
import json { Json }
import sql { Row }
import time { Date }
import server/db { Tx }
import server/http
import server/verbs { Verbs }
import ./access { District }
import ./clock
import ./kitchens
import ./rules/matching { Party, Proposal }
import ./rules/transfer { Transfer }

pub fn add_routes(edit router: http.Router<Text>) {
  // This looks at the whole district. A repeat needs no key, since open proposals are counted.
  router.with(http.Options { cpu: 5s }, group => {
    group.change("POST /proposals", propose, key: :ignored)
  })
}

type Km = Int where 1 <= it <= 200
data Nearby is http.Query { within_km: Km = 10 }

data Gap { school_id: Int, grams: Int }

data Outcome is Json {
  proposed: Int,
  withdrawn: Int,
  unbridged: List<Gap>,
  without_delivery: List<Int>,
}

data NewTransfer is Row { giver_id: Int, receiver_id: Int, grams: Int, changed_on: Date }

fn propose(district: District, edit tx: Tx, nearby: Nearby) -> Outcome {
  today = clock.today()
  transfers = access.all_transfers(district)
  (withdrawn, reissued) = revise_open(district, edit tx)

  schools = tx.all<Int>("select id from {access.all_schools(district)}")
  parties = kitchens.load_parties(edit tx, schools)
  proposals = matching.propose(parties, F64(nearby.within_km))
  _ = tx.insert_all(transfers, proposals.map(each => NewTransfer {
    giver_id: parties[each.giver].kitchen.school,
    receiver_id: parties[each.receiver].kitchen.school,
    grams: each.grams,
    changed_on: today,
  }))

  Outcome {
    proposed: reissued + proposals.size,
    withdrawn,
    unbridged: unbridged(parties, proposals),
    without_delivery: parties.filter_map(party => {
      if party.kitchen.next_delivery() is none { party.kitchen.school } else { none }
    }),
  }
}

// Withdraws the proposals that no longer stand, or that are too large. A transfer's weight is
// fixed, so the part that's still needed is proposed afresh. Returns how many there were of each.
fn revise_open(district: District, edit tx: Tx) -> (Int, Int) {
  today = clock.today()
  transfers = access.all_transfers(district)
  open = tx.all<Transfer>("select * from {transfers} where state = 'proposed' order by id")
  parties = load_parties_to(edit tx, open)
  var withdrawn = Set.of(matching.stale(parties, open)), reissued = List<NewTransfer>()

  standing = open.filter(each => not withdrawn.has(each.id))
  gaps = Map.of(parties, party => (party.kitchen.school, party.kitchen.gap()))
  for at, trimmed in matching.trim(standing, gaps) {
    Transfer { id, giver_id, receiver_id, grams, .. } = trimmed
    if grams == standing[at].grams { continue }
    withdrawn.add(id)
    if grams > 0 {
      reissued.push(NewTransfer { giver_id, receiver_id, grams, changed_on: today })
    }
  }

  tx.execute("""
    update {transfers} set state = 'withdrawn', changed_on = {today}
    where id = any({withdrawn.keys()})
    """)
  _ = tx.insert_all(transfers, reissued)
  (withdrawn.size, reissued.size)
}

fn unbridged(parties: [Party], proposals: [Proposal]) -> List<Gap> {
  var gaps = parties.map(party => Gap {
    school_id: party.kitchen.school,
    grams: party.kitchen.gap() - party.offered_grams,
  })

  for each in proposals { gaps[each.receiver].grams -= each.grams }
  gaps.filter(gap => gap.grams > 0)
}

// Returns the ids of those that are proposed, and that no longer stand.
pub fn find_stale(edit tx: Tx, transfers: [Transfer]) -> List<Int> {
  // The answer is the rule's, about every one that's proposed, and on schools that were just
  // loaded.
  claim if succeeds {
    any matching.stale(parties, checked) returned ids {
      ids == result
        and (every each in transfers { each.state != :proposed or checked.has(each) })
        and (any kitchens.load_parties(_, _) returned loaded { identical(loaded, parties) })
    }
  }

  open = transfers.filter(each => each.state == :proposed)
  matching.stale(load_parties_to(edit tx, open), open)
}

fn load_parties_to(edit tx: Tx, transfers: [Transfer]) -> List<Party> {
  schools = transfers.map(each => each.giver_id) + transfers.map(each => each.receiver_id)
  kitchens.load_parties(edit tx, schools)
}
