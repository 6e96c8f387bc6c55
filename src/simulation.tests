import ./script

data Outcome { is_finished: Bool, chains: List<Chain>, heights: List<Int>, texts: List<Text> }

fn outcome_of(text: Str, seed: Int = 1) -> Outcome {
  parsed = script.parse(text)
  var simulation = Simulation(parsed, seed), chains = List<Chain>()
  simulation.run(seen => if seen.deed is :reported(:rearranged(_, chain)) { chains.push(chain) })
  Outcome {
    is_finished: simulation.is_finished(),
    chains,
    heights: List.filled_by(parsed.names.size, member => Int(simulation.ledger(member).height)),
    texts: simulation.committed.entry_list()
      .sorted_by(held => held.key)
      .map(held => held.value.text.value),
  }
}

fn members(count: Int) -> Text { "members {List.filled_by(count, id => "m{id}").join(" ")}\n" }

const three_results = "submit 0 a\nsubmit 0 b\nsubmit 30 c\n"

type MemberCount = Int where 4 <= it <= 13
type MostDelay = Int where 1 <= it <= 9

test "with no faults, nobody is accused and everybody gets every result" (
  count: MemberCount,
  most: MostDelay,
  seed: Int,
) {
  least = each(1, most)
  outcome = outcome_of("{members(count)}delay {least} {most}\n{three_results}", seed)
  expect outcome == Outcome {
    is_finished: true,
    chains: [],
    heights: List.filled(count, 3),
    texts: ["a", "b", "c"],
  }
}

test "results are numbered in the order that they're submitted, and equal texts stay apart" {
  expect outcome_of("{members(4)}submit 9 c\nsubmit 1 a\nsubmit 1 a\nsubmit 1 b").texts
    == ["a", "a", "b", "c"]
}

test "everybody catches up after a spell of loss" (
  count: MemberCount,
  percent: network.Percent,
  seed: Int,
) {
  outcome = outcome_of("{members(count)}delay 1 3\nlose {percent} until 400\n{three_results}", seed)
  expect outcome.is_finished and outcome.texts == ["a", "b", "c"]
}

test "the chain goes around a link that stays cut" {
  outcome = outcome_of("{members(4)}cut m1 m2\n{three_results}")
  expect outcome.is_finished and outcome.chains.map(chain => chain.active) == [[0, 3, 1]]
}

test "a dead network commits nothing, and the run still ends" {
  outcome = outcome_of("{members(4)}lose 100\n{three_results}")
  expect not outcome.is_finished and outcome.texts == []
}

test "a stop line ends the run" {
  outcome = outcome_of("{members(4)}stop 30\n{three_results}")
  expect not outcome.is_finished and outcome.texts == ["a", "b"]
}
