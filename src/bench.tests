// Which of the spares 4, 5 and 6 is drawn in, once these members have been accused in turn.
fn drawn_after(accused: [MemberId], limit: StrikeLimit?) -> MemberId {
  var bench = Bench(7, limit)
  for member in accused { bench.strike(member) }
  spares: List<MemberId> = [4, 5, 6]
  spares[bench.choose(spares)]
}

test "the first spare that isn't benched is drawn in" {
  expect drawn_after([4], 2) == 4 and drawn_after([5, 5], 2) == 4
  expect drawn_after([4, 4], 2) == 5 and drawn_after([4, 4, 4, 5], 2) == 5
  expect drawn_after([5, 4], 1) == 6
}

test "if every spare is benched, or there's no limit, the first is drawn in" {
  expect drawn_after([4, 4, 4, 5, 6], 1) == 4 and drawn_after([4, 4, 4], none) == 4
}

test "clearing takes away all the strikes of those members, and no other's" {
  var bench = Bench(4, 3)
  for member in [1, 1, 2, 3, 3] { bench.strike(MemberId(member)) }
  bench.clear([0, 1, 2])
  expect bench.strikes == [0, 0, 0, 2]
}
