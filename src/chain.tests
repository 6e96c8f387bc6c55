import ./helpers { accuse }

test quorum {
  4   => 3
  5   => 4
  6   => 5
  7   => 5
  9   => 7
  100 => 67
}

test "a new chain is a quorum, and the other members are spares" {
  chain = Chain(7)
  expect chain.active == [0, 1, 2, 3, 4] and chain.spares == [5, 6]
  expect chain.predecessor(0) is none and chain.predecessor(4) == 3 and chain.predecessor(5) is none
}

test "of all pairs of members, only neighbors in the chain make an accusation" {
  accuser = MemberId(each(0..8))
  accused = MemberId(each(0..8))
  is_allowed = accuser < 4 and accused == accuser + 1
  expect Chain(7).dismissal(accuse(accuser, accused))
    == if is_allowed { none } else { :not_its_successor }
}

test "the accuser becomes the tail, the accused a spare, and a spare is drawn in" {
  chain = Chain(7).rearranged(accuse(2, 3))
  expect chain.epoch == 2 and chain.active == [0, 5, 1, 4, 2] and chain.spares == [6, 3]
}

test "a head that accuses stays the head" {
  chain = Chain(7).rearranged(accuse(0, 1))
  expect chain.active == [0, 5, 2, 3, 4] and chain.spares == [6, 1]
}

test "an accusation from an earlier chain doesn't count, even if the two are still neighbors" {
  chain = Chain(7).rearranged(accuse(0, 1))
  expect chain.dismissal(accuse(2, 3, epoch: 1)) == :other_chain
  expect chain.dismissal(accuse(2, 3, epoch: 2)) is none
}
