// Takes the first appointment, and returns whose it is.
fn Agenda.next_member(edit self) -> MemberId? { @advance()?.member }

test "appointments are taken by tick, and then in the order that they were scheduled" {
  var agenda = Agenda()
  for member, tick in [9, 4, 9, 4] { agenda.schedule(tick, member, :timer(:resend)) }
  expect agenda.next_member() == 1 and agenda.now == 4
  agenda.schedule(9, 4, :timer(:resend))
  for member in [3, 0, 2, 4] { expect agenda.next_member() == member }
  expect agenda.next_member() is none and agenda.now == 9
}

test "a skipped turn's message goes where it would have, whatever its sequence" {
  var agenda = Agenda()
  errand = Frozen.of(Errand.deliver(:message(3, :confirm(1))))
  for member, (parent_wait, grandparent_wait) in [(1, 9), (6, 1), (6, 6)] {
    causes = Causes { parent_wait, grandparent_wait }
    agenda.put(Appointment { tick: 20, since: 10, causes, sequence: member, member, errand })
  }

  for member in [2, 1, 0] { expect agenda.next_member() == member }
}
