// How a round shares out the spare rice: which schools to ask, and for how much.
import time { Date }
import ./kitchen { Kitchen }
import ./place { Place, km_between }
import ./revisions { Terms }
import ./rice { Grams }
import ./tallies { open_to, tally }
import ./transfer { Transfer }

// A school as a round sees it, which is as if no proposal were open.
pub data Candidate { kitchen: Kitchen, place: Place, has_declined_today: Bool = false }

// The giver and the receiver are positions in the list of schools.
pub data Proposal { giver: Size, receiver: Size, grams: Grams }

pub fn Proposal.terms(self, schools: [Candidate]) -> Terms {
  Terms {
    giver_id: schools[@giver].kitchen.school,
    receiver_id: schools[@receiver].kitchen.school,
    grams: @grams,
  }
}

// Proposals are in whole kilograms, so that nobody is sent across town for a handful.
const kilogram = 1_000

// The least that the district says is worth a trip, in one round.
pub type LeastKg = Int where 1 <= it <= 100

fn round_down(grams: Grams) -> Grams { grams / kilogram * kilogram }

fn Candidate.can_give(self) -> Grams {
  claim every part in 1..=result { @kitchen.lasts_without(part) }

  round_down(@kitchen.spare())
}

fn Candidate.can_borrow(self) -> Grams { round_down(@kitchen.deliveries.sum(each => each.grams)) }

fn Candidate.wants(self) -> Grams { min(@kitchen.gap().round_up(kilogram), @can_borrow()) }

// The most that a giver can be asked for, by the id of the receiver. Any other gets nothing.
type Caps = Map<Int, Grams>

// Only a school that declined today has any.
fn Candidate.caps(self, open: [Transfer]) -> Caps? {
  if not @has_declined_today { return none }
  tally(open.filter(each => each.giver_id == @kitchen.school)).offered
}

// What one school may give and be offered in a round. Each field is from the method of that name.
data Limits { can_give: Grams, caps: Caps?, wants: Grams, can_borrow: Grams }

fn Candidate.limits(self, open: [Transfer]) -> Limits {
  Limits { can_give: @can_give(), caps: @caps(open), wants: @wants(), can_borrow: @can_borrow() }
}

spec fn Candidate.had_open_for(self, receiver: Candidate, open: [Transfer]) -> Int {
  open_to(receiver.kitchen.school, open.filter(each => each.giver_id == @kitchen.school))
}

spec fn asked_of(giver: Int, proposals: [Proposal]) -> Int {
  proposals.sum(proposal => if proposal.giver == giver { proposal.grams } else { 0 })
}

spec fn offered_to(receiver: Int, proposals: [Proposal]) -> Int {
  proposals.sum(proposal => if proposal.receiver == receiver { proposal.grams } else { 0 })
}

spec fn between(giver: Int, receiver: Int, proposals: [Proposal]) -> Int {
  proposals.sum(each => if each.giver == giver and each.receiver == receiver {
    each.grams
  } else {
    0
  })
}

spec fn has_share_of(grams: Int, receiver: Int, proposals: [Proposal]) -> Bool {
  any each in proposals { each.receiver == receiver and each.grams == grams }
}

spec fn are_near(schools: [Candidate], giver: Int, receiver: Int, within_km: F64) -> Bool {
  0 <= giver < schools.size
    and 0 <= receiver < schools.size
    and km_between(schools[giver].place, schools[receiver].place) <= within_km
}

pub fn propose(
  schools: [Candidate],
  open: [Transfer],
  within_km: F64,
  least_kg: LeastKg,
) -> List<Proposal> {
  spec least = least_kg * 1_000

  // All that a school is asked for leaves it enough until its own delivery.
  claim every at, school in schools {
    if asked_of(at, result) > 0 { school.kitchen.lasts_without(asked_of(at, result)) }
  }

  // All that a school is offered can be taken off its own deliveries.
  claim every at, school in schools {
    if offered_to(at, result) > 0 { school.kitchen.can_repay(offered_to(at, result)) }
  }

  // Rice goes to another school, which is nearby and has a gap.
  claim every each in result {
    each.giver != each.receiver
      and are_near(schools, each.giver, each.receiver, within_km)
      and schools[each.receiver].kitchen.gap() > 0
  }

  // A giver is asked once for each receiver, and if it declined, for no more than it had open.
  claim has_no_pair_twice(result)
  claim every each in result {
    if schools[each.giver].has_declined_today {
      each.grams <= schools[each.giver].had_open_for(schools[each.receiver], open)
    }
  }

  // It's in whole kilograms, and worth the trip. A school is offered under its gap plus the least.
  claim every each in result { each.grams >= least and each.grams % 1_000 == 0 }
  claim every at, school in schools { offered_to(at, result) < school.kitchen.gap() + least }

  // So no trip is wasted, since a school would still have a gap after all of its others.
  claim every each in result {
    offered_to(each.receiver, result) - each.grams < schools[each.receiver].kitchen.gap()
  }

  // Only a school with a share of just the least weight gets more than its gap, rounded up.
  claim every at, school in schools {
    offered_to(at, result) < school.kitchen.gap() + 1_000 or has_share_of(least, at, result)
  }

  // A share stops short of a gap only within a kilogram of some limit, whatever the least weight.
  claim every each in result {
    if offered_to(each.receiver, result) < schools[each.receiver].kitchen.gap()
        and schools[each.receiver].kitchen.can_repay(offered_to(each.receiver, result) + 1_000) {
      schools[each.giver].kitchen.spare() - asked_of(each.giver, result) < 1_000
        or (schools[each.giver].has_declined_today
          and schools[each.giver].had_open_for(schools[each.receiver], open) - each.grams < 1_000)
    }
  }

  // A gap is only left open once no nearby school has the least weight still to spare, or the
  // school couldn't repay that much more. One that declined may stop at what it had open.
  claim every receiver in 0..schools.size {
    every giver in 0..schools.size {
      if offered_to(receiver, result) < schools[receiver].kitchen.gap()
          and schools[receiver].kitchen.can_repay(offered_to(receiver, result) + least)
          and are_near(schools, giver, receiver, within_km) {
        schools[giver].kitchen.spare() - asked_of(giver, result) < least
          or (schools[giver].has_declined_today
            and schools[giver].had_open_for(schools[receiver], open)
                - between(giver, receiver, result)
              < least)
      }
    }
  }

  limits = schools.map(school => school.limits(open))
  proposals = share_out(schools, limits, within_km, least_kg * kilogram)

  // A school that's left short, and could repay more, didn't get what it wants. This saves the
  // prover a long search for the last two claims.
  prove every at, school in schools {
    if offered_to(at, proposals) < school.kitchen.gap()
        and school.kitchen.can_repay(offered_to(at, proposals) + 1_000) {
      offered_to(at, proposals) < limits[at].wants
    }
  }

  proposals
}

// Unless a school declined, no gap has to wait for rice that an earlier round set aside.
pub proof fn a_round_ignores_what_was_open(
  schools: [Candidate],
  a: [Transfer],
  b: [Transfer],
  within_km: F64,
  least_kg: LeastKg,
) {
  require every school in schools { not school.has_declined_today }

  claim if propose(schools, a, within_km, least_kg) returns first {
    if propose(schools, b, within_km, least_kg) returns second { first == second }
  }
}

spec fn has_no_pair_twice(proposals: [Proposal]) -> Bool {
  every j in 0..proposals.size {
    every i in 0..j {
      proposals[i].giver != proposals[j].giver or proposals[i].receiver != proposals[j].receiver
    }
  }
}

// The school that will run out first is served first, from the nearest school outward. A share
// that's raised to `least` can take a school past what it wants, but not past what it can borrow.
// The claims are numbered, and each invariant says which it serves.
fn share_out(
  schools: [Candidate],
  limits: [Limits],
  within_km: F64,
  least: Grams,
) -> List<Proposal> {
  proved require limits.size == schools.size
  proved require every own in limits { own.can_give % kilogram == 0 and own.wants % kilogram == 0 }
  proved require every own in limits {
    own.can_borrow % kilogram == 0 and own.wants <= own.can_borrow
  }

  proved require least > 0 and least % kilogram == 0

  // 1. No school is asked for too much, or offered too much.
  claim every at, own in limits { asked_of(at, result) <= own.can_give }
  claim every at, own in limits { offered_to(at, result) <= own.can_borrow }
  claim every at, own in limits { offered_to(at, result) <= own.wants + least - kilogram }

  // 2. Only a raised share takes a school past what it wants.
  claim every at, own in limits {
    offered_to(at, result) <= own.wants or has_share_of(least, at, result)
  }

  // 3. Each share is one that its two schools may have.
  claim every each in result { each.suits(schools, limits, within_km, least) }

  // 4. A giver is asked once for each receiver.
  claim has_no_pair_twice(result)

  // 5. A share that leaves its receiver wanting is as large as it can be.
  claim every each in result {
    offered_to(each.receiver, result) >= limits[each.receiver].wants
      or asked_of(each.giver, result) == limits[each.giver].can_give
      or is_within(kilogram, limits[each.giver].caps, schools[each.receiver], each.grams)
  }

  // 6. No further share could be made between two nearby schools.
  claim every receiver, to in limits {
    every giver, from in limits {
      if are_near(schools, giver, receiver, within_km) {
        offered_to(receiver, result) >= to.wants
          or to.can_borrow - offered_to(receiver, result) <= least - kilogram
          or from.can_give - asked_of(giver, result) <= least - kilogram
          or is_within(least, from.caps, schools[receiver], between(giver, receiver, result))
      }
    }
  }

  var left = limits.map(own => own.can_give), offered = List.filled(schools.size, 0)
  var proposals = List<Proposal>()
  receivers = by_urgency(schools, limits)
  for served, receiver in receivers {
    // For 4: this receiver has no share yet.
    invariant every each in proposals { receivers[..served].has(each.receiver) }

    // For 6: it holds of the receivers that have been served.
    invariant every earlier in receivers[..served] {
      every giver in 0..schools.size {
        if are_near(schools, giver, earlier, within_km) {
          offered[earlier] >= limits[earlier].wants
            or limits[earlier].can_borrow - offered[earlier] < least
            or left[giver] < least
            or is_within(
              least,
              limits[giver].caps,
              schools[earlier],
              between(giver, earlier, proposals),
            )
        }
      }
    }

    spec left_before = left
    spec offered_before = offered
    spec proposals_before = proposals
    givers = nearest_givers(schools, left, schools[receiver].place, within_km)
    for tried, giver in givers {
      // For all but 3 and 4: `left` and `offered` keep count of the proposals.
      invariant every at, own in limits { asked_of(at, proposals) + left[at] == own.can_give }
      invariant every at, grams in offered { offered_to(at, proposals) == grams }

      // For 1, and for 3's whole kilograms.
      invariant every at, own in limits { left[at] <= own.can_give and left[at] % kilogram == 0 }
      invariant every at, own in limits {
        offered[at] <= min(own.wants + least - kilogram, own.can_borrow)
          and offered[at] % kilogram == 0
      }

      // For 2.
      invariant every at, own in limits {
        offered[at] <= own.wants or has_share_of(least, at, proposals)
      }

      // For 3.
      invariant every each in proposals { each.suits(schools, limits, within_km, least) }

      // For 4: it holds so far, and this pair has no share yet.
      invariant has_no_pair_twice(proposals)
      invariant every each in proposals {
        receivers[..served].has(each.receiver)
          or (each.receiver == receiver and givers[..tried].has(each.giver))
      }

      // For 5.
      invariant every each in proposals {
        offered[each.receiver] >= limits[each.receiver].wants
          or left[each.giver] == 0
          or is_within(kilogram, limits[each.giver].caps, schools[each.receiver], each.grams)
      }

      // For 6: it holds of this receiver and the givers that have been tried.
      invariant every earlier in givers[..tried] {
        offered[receiver] >= limits[receiver].wants
          or limits[receiver].can_borrow - offered[receiver] < least
          or (left.get(earlier) else 0) < least
          or is_within(
            least,
            limits[earlier].caps,
            schools[receiver],
            between(earlier, receiver, proposals),
          )
      }

      // For 6: shares are only added, so it goes on holding of the earlier receivers.
      invariant every at in 0..schools.size {
        left[at] <= left_before[at] and offered[at] >= offered_before[at]
      }

      invariant every from in 0..schools.size {
        every to in 0..schools.size {
          between(from, to, proposals) >= between(from, to, proposals_before)
        }
      }

      wanted = limits[receiver].wants - offered[receiver]
      if wanted <= 0 { continue }
      repayable = limits[receiver].can_borrow - offered[receiver]
      var grams = min(max(wanted, least), min(left[giver], repayable))
      if limits[giver].caps is some(most) {
        grams = min(grams, round_down(most.get(schools[receiver].kitchen.school) else 0))
      }

      if grams < least { continue }
      proposals.push(Proposal { giver, receiver, grams })
      left[giver] -= grams
      offered[receiver] += grams
    }
  }

  proposals
}

spec fn is_within(margin: Int, caps: Caps?, receiver: Candidate, grams: Int) -> Bool {
  caps is some(most) and (most.get(receiver.kitchen.school) else 0) - grams < margin
}

spec fn Proposal.suits(
  self,
  schools: [Candidate],
  limits: [Limits],
  within_km: F64,
  least: Grams,
) -> Bool {
  @giver < limits.size
    and @receiver < limits.size
    and limits[@giver].can_give > 0
    and limits[@receiver].wants > 0
    and are_near(schools, @giver, @receiver, within_km)
    and @grams >= least
    and @grams % kilogram == 0
    and if limits[@giver].caps is some(most) {
      @grams <= (most.get(schools[@receiver].kitchen.school) else 0)
    } else {
      true
    }
}

fn by_urgency(schools: [Candidate], limits: [Limits]) -> List<Size> {
  proved require limits.size == schools.size
  claim every at in 0..schools.size {
    if limits[at].wants > 0 { result.has(at) }
  }

  claim result.all_distinct(at => at)

  var short = List<(Date, Size)>()
  for at, school in schools {
    // One for each claim, in the same order.
    invariant every earlier in 0..at {
      if limits[earlier].wants > 0 { short.any(each => each.1 == earlier) }
    }

    invariant short.all_distinct(each => each.1) and every each in short { each.1 < at }

    if limits[at].wants > 0 {
      short.push((school.kitchen.runs_out_on() else panic("a gap means that it runs out"), at))
    }
  }

  short.sorted().map(((_, at)) => at)
}

fn nearest_givers(schools: [Candidate], left: [Grams], to: Place, within_km: F64) -> List<Size> {
  proved require left.size == schools.size
  claim every at in result {
    at < schools.size and km_between(schools[at].place, to) <= within_km
  }

  claim every at, school in schools {
    if left[at] > 0 and km_between(school.place, to) <= within_km { result.has(at) }
  }

  claim result.all_distinct(at => at)

  var near = List<(F64, Size)>()
  for at, school in schools {
    // One for each claim, in the same order.
    invariant every each in near {
      each.1 < schools.size and km_between(schools[each.1].place, to) <= within_km
    }

    invariant every earlier in 0..at {
      if left[earlier] > 0 and km_between(schools[earlier].place, to) <= within_km {
        near.any(each => each.1 == earlier)
      }
    }

    invariant near.all_distinct(each => each.1) and every each in near { each.1 < at }

    if left[at] == 0 { continue }
    km = km_between(school.place, to)
    if km <= within_km { near.push((km, at)) }
  }

  near.sorted_by(((km, _)) => km).map(((_, at)) => at)
}
