import ./samples { sample_party, sample_solution }

test "the sample has the solution that was worked out by hand, and no near miss is accepted" {
  sample = sample_party()
  expect solve(sample, 1) == sample_solution and sample.accepts(sample_solution)
  expect not sample.accepts([4, 1, 2, 0, 3, 5])  // Bo and Dev have swapped.
  expect not sample.accepts([4, 1, 2, 1, 3, 5])  // They share a chair.
}

test "a party with two seatings isn't solved" {
  var sample = sample_party()
  _ = sample.remarks.pop()
  expect sample.accepts(sample_solution) and sample.accepts([3, 0, 2, 1, 4, 5])
  expect solve(sample, 3) is none
}

test "the last chair follows with no remark" {
  found = next_seat(sample_party(), [4, none, 2, 1, 3, 5], 3)
  expect found == Deduction { steps: [], guest: 1, chairs: [0] }
}

test "two remarks can settle what neither does alone" {
  var sample = sample_party()
  sample.remarks = [
    Remark { speaker: 1, subject: 3, term: :word(:sibling, :male) },
    Remark { speaker: 3, subject: 0, term: :word(:spouse, :female) },
  ]

  expect next_seat(sample, sample.nobody_seated(), 1) is none
  expect next_seat(sample, sample.nobody_seated(), 3)?.steps
    == [Step { remark: 0, guest: 3, chairs: [0, 1] }, Step { remark: 1, guest: 3, chairs: [1] }]
}
