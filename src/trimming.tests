import ./helpers { members }

type Gap = Int where 20 <= it <= 150

test "a slow member's held votes don't each bring it all that it once missed" (
  gap: Gap,
  lag: u8,
  is_mutinous: Bool,
  seed: Int,
) {
  results = 150
  var text = "{members(4)}patience 15\nfault m3 slow {40 * gap + lag}\n"
  text.add(if is_mutinous { "fault m3 mutiny\n" } else { "fault m3 crash until {50 * gap}\n" })
  for serial in 0..results { text.add("submit {serial * gap} x\n") }

  // After this, it lets go of many votes at once.
  text.add(each("", "fault m3 crash from {80 * gap} until {125 * gap}"))
  var simulation = Simulation(script.parse(text), seed), carried = 0, catch_ups = 0
  simulation.allowance.repeats = 0
  simulation.run(seen => if seen.deed is :sent(_, :catch_up(_, tallies), _) {
    (carried, catch_ups) = (carried + tallies.size, catch_ups + 1)
  })

  // Each of the other three may send it each result once, and one that's still on its way.
  expect simulation.is_finished() and carried <= 3 * results + catch_ups
}
