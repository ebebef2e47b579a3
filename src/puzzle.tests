import ./samples { sample_party }

test "a party isn't a puzzle if nobody mentions a guest, even though a chair is left for them" {
  var told = sample_party()
  _ = told.remarks.remove(0)  // It's the only one about Bo.
  expect deduction.solve(told, max_steps) is not none and Puzzle.of(told) is none
}

test "a party isn't a puzzle if one remark is false" {
  var told = sample_party()
  told.remarks.push(party.Remark { speaker: 0, subject: 4, term: :cousin })  // She'd say "sister".
  expect Puzzle.of(told) is none
}
