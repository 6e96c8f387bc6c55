import ./helpers { vote }

test "it takes more than two thirds of all members to begin the next term" {
  var box = BallotBox(6)
  for voter in 0..4 { expect box.add(vote(voter, term: 3)) is none }
  expect box.add(vote(5, term: 3))?.number == 4
}

test "a repeat, another result and another term don't count" {
  var box = BallotBox(4)
  expect box.add(vote(0)) is none and box.add(vote(1)) is none
  expect box.add(each(vote(1), vote(2, number: 2), vote(2, term: 2))) is none
  expect box.add(vote(2))?.number == 2
}

test "a new term keeps the votes against its own head, and later ones" {
  var box = BallotBox(4)
  for term in 1..=3 { expect box.add(vote(0, term: term)) is none }
  box.open(2)
  expect [1, 2, 3].map(term => box.has_vote(0, Ballot { term, number: 1 })) == [false, true, true]
}
