import ./books { Books }
import ./examples { march, proposed }
import ./plan { Lunch }
import ./rice { Children }
import ./supply { Scheduled }

// Today is the 10th, and every day's lunch takes 10 kg.
fn party(km_north: Int, stock: Grams, due_on: Int?) -> Candidate {
  var scheduled = List<Scheduled>()
  if due_on is some(day) {
    scheduled.push(Scheduled { id: 1, due_on: march(day), planned_grams: 500_000 })
  }

  Candidate {
    place: Place { latitude: 10.0 + F64(km_north) / 111.2, longitude: 76.3 },
    kitchen: Kitchen {
      school: 0,
      today: march(10),
      books: Books { stock_grams: stock, incoming_grams: 0, owed_grams: 0 },
      children: Children { pre_primary: 0, lower_primary: 100, upper_primary: 0 },
      lunches: march(10).through(march(40)).map(day => Lunch { day, grams: 10_000 }),
      deliveries: supply.adjust(scheduled, 0),
      scheduled,
    },
  }
}

fn moves(
  parties: [Candidate],
  open: [Transfer] = [],
  least_kg: LeastKg = 1,
) -> List<(Int, Int, Int)> {
  propose(parties, open, 10.0, least_kg).map(each => (each.giver, each.receiver, each.grams))
}

test "the nearest schools bridge the gap, through the day of the delivery" {
  parties = [party(0, 5_500, 12), party(9, 100_000, 11), party(2, 30_999, 11), party(5, 20_000, 11)]
  expect moves(parties) == [(2, 0, 10_000), (1, 0, 15_000)]
}

test "a school isn't asked if it's far, has just declined, or has no sure delivery" {
  declined = Candidate { ..party(1, 900_000, 11), has_declined_today: true }
  unsure: List<Candidate> = [party(1, 900_000, none), party(1, 900_000, 9), party(1, 900_000, 10)]
  for giver in unsure + [party(11, 900_000, 11), declined] {
    expect moves([party(0, 0, 10), giver]).is_empty()
  }
}

test "the school that runs out first is served first, and a tie goes to the first listed" {
  expect moves([party(0, 10_000, 11), party(3, 0, 10), party(1, 30_000, 11)]) == [(2, 1, 10_000)]
  expect moves([party(0, 0, 10), party(0, 0, 10), party(0, 30_000, 11)]) == [(2, 0, 10_000)]
}

test "lunches that weren't entered use up the stock, but make no school run out before today" {
  var behind = party(0, 5_000, 11)
  behind.kitchen.lunches.insert(0, Lunch { day: march(9), grams: 10_000 })
  giver = party(0, 30_000, 11)
  expect moves([party(0, 0, 11), behind, giver]) == [(2, 0, 10_000)]
  expect moves([party(0, 10_000, 11), behind, giver]) == [(2, 1, 10_000)]

  // None of the rice on the way goes to the 9th, so both now run out on the 11th.
  behind.kitchen.books.incoming_grams = 10_000
  expect moves([party(0, 10_000, 11), behind, giver]) == [(2, 0, 10_000)]
  expect moves([behind, party(0, 10_000, 11), giver]) == [(2, 0, 10_000)]
}

test "an overdue delivery is bridged for three more days, and a missing one isn't" {
  expect moves([party(0, 0, 9), party(1, 900_000, 11)]) == [(1, 0, 40_000)]
  expect moves([party(0, 0, none), party(1, 900_000, 11)]).is_empty()
}

test "open proposals only count for a school that declined, and then all of them to that receiver" {
  var parties = [party(0, 0, 14), party(1, 900_000, 11)]
  parties[1].kitchen.school = 1
  open = [
    proposed(1, 1, 0, 20_000),
    proposed(2, 1, 7, 4_000),
    proposed(3, 7, 0, 2_000),
    proposed(4, 1, 0, 10_000),
  ]
  expect moves(parties, open) == [(1, 0, 50_000)]

  parties[1].has_declined_today = true
  expect moves(parties, open) == [(1, 0, 30_000)]
}

test "a school that can't spare the least weight is passed over, even by a gram" {
  (short, far) = (party(0, 8_000, 10), party(5, 900_000, 11))
  expect moves([short, party(1, 29_999, 11)], least_kg: 10).is_empty()
  expect moves([short, party(1, 29_999, 11), far], least_kg: 10) == [(2, 0, 10_000)]
  expect moves([short, party(1, 30_000, 11), far], least_kg: 10) == [(1, 0, 10_000)]

  // All of a raised share comes off what its giver has left.
  expect moves([short, short, party(1, 35_000, 11), far], least_kg: 10)
    == [(2, 0, 10_000), (3, 1, 10_000)]
}

test "a second share is only raised if the school can repay both" {
  var parties = [party(0, 7_000, 12), party(1, 40_000, 11), party(2, 900_000, 11)]
  parties[0].kitchen.deliveries[0].grams = 30_000
  expect moves(parties, least_kg: 10) == [(1, 0, 20_000), (2, 0, 10_000)]

  parties[0].kitchen.deliveries[0].grams = 29_999
  expect moves(parties, least_kg: 10) == [(1, 0, 20_000)]
}

test "a share from a school that declined is raised no further than it had open" {
  var parties = [party(0, 8_000, 10), party(1, 900_000, 11)]
  parties[1].kitchen.school = 1
  parties[1].has_declined_today = true
  open = [proposed(1, 1, 0, 12_000)]
  expect moves(parties, open, least_kg: 10) == [(1, 0, 10_000)]
  expect moves(parties, open, least_kg: 12) == [(1, 0, 12_000)]
  expect moves(parties, open, least_kg: 13).is_empty()
}

type Km = Int where 0 <= it <= 25
type Stock = Int where 0 <= it <= 200_000
type DueOn = Int where 10 <= it <= 20

test "a gap is bridged, unless every nearby school has given all it can" (
  schools: List<(Km, Stock, DueOn)>,
) {
  proposals = propose(schools.map(((km, stock, due_on)) => party(km, stock, due_on)), [], 10.5, 1)
  before = schools.map(((_, stock, due_on)) => {
    surplus = stock - (due_on - 9) * 10_000
    if due_on == 10 { min(surplus, 0) } else { surplus }
  })

  var after = copy before
  for each in proposals {
    expect each.grams > 0 and (schools[each.giver].0 - schools[each.receiver].0).abs() <= 10
    after[each.giver] -= each.grams
    after[each.receiver] += each.grams
  }

  for at, surplus in after {
    if before[at] >= 0 {
      expect 0 <= surplus <= before[at]
    } else {
      expect before[at] <= surplus < 1_000
    }

    for other, left in after {
      if surplus < 0 and (schools[at].0 - schools[other].0).abs() <= 10 { expect left < 1_000 }
    }
  }
}
