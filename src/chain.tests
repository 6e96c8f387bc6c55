import ./helpers { accuse }

test quorum {
  4   => 3
  5   => 4
  6   => 5
  7   => 5
  9   => 7
  100 => 67
}

test "a new chain is a quorum, and the other members are spares" {
  chain = Chain(7)
  expect chain.active == [0, 1, 2, 3, 4] and chain.spares == [5, 6]
  expect chain.predecessor(0) is none and chain.predecessor(4) == 3 and chain.predecessor(5) is none
}

test "of all pairs of members, only neighbors in the chain make an accusation" {
  accuser = MemberId(each(0..8))
  accused = MemberId(each(0..8))
  is_allowed = accuser < 4 and accused == accuser + 1
  expect Chain(7).dismissal(accuse(accuser, accused))
    == if is_allowed { none } else { :not_its_successor }
}

test "the accuser becomes the tail, the accused a spare, and a spare is drawn in" {
  chain = Chain(7).rearranged(accuse(2, 3))
  expect chain.epoch.step == 2 and chain.active == [0, 5, 1, 4, 2] and chain.spares == [6, 3]
}

test "a head that accuses stays the head" {
  chain = Chain(7).rearranged(accuse(0, 1))
  expect chain.active == [0, 5, 2, 3, 4] and chain.spares == [6, 1]
}

fn spares_after_drawing(spare_at: Size) -> List<MemberId> {
  chain = Chain(10).rearranged(accuse(2, 3), spare_at)
  expect chain.active == [0, 7 + spare_at, 1, 4, 5, 6, 2]
  chain.spares
}

test spares_after_drawing {
  0 => [8, 9, 3]
  1 => [7, 9, 3]
  2 => [7, 8, 3]
}

test "an accusation from an earlier chain doesn't count, even if the two are still neighbors" {
  chain = Chain(7).rearranged(accuse(0, 1))
  expect chain.dismissal(accuse(2, 3, step: 1)) == :other_chain
  expect chain.dismissal(accuse(2, 3, step: 2)) is none
}

fn first_order(term: Int) -> List<MemberId> { Chain(4, term).active + Chain(4, term).spares }

test first_order {
  1 => [0, 1, 2, 3]
  2 => [1, 2, 3, 0]
  4 => [3, 0, 1, 2]
  5 => [0, 1, 2, 3]
}

test "a later term's chain is rearranged around its own head, and only by that term's accusations" {
  expect Chain(7, 2).dismissal(accuse(2, 3)) == :other_chain
  chain = Chain(7, 2).rearranged(accuse(2, 3, term: 2))
  expect chain.epoch == Epoch { term: 2, step: 2 }
  expect chain.active == [1, 6, 4, 5, 2] and chain.spares == [0, 3]
}
