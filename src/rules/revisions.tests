import ./examples { proposed }

test "the oldest of two proposals that match keeps its id, and two that only add up don't" {
  open = [proposed(4, 1, 2, 10_000), proposed(9, 1, 2, 10_000)]
  one = Terms { giver_id: 1, receiver_id: 2, grams: 10_000 }
  expect revise(open, [one]) == Revision { withdrawn_ids: [9], added: [] }

  both = Terms { ..one, grams: 20_000 }
  expect revise(open, [both]) == Revision { withdrawn_ids: [4, 9], added: [both] }
}
