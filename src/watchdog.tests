import ./helpers { members }
import ./simulation {
  observations, outcome_of, term_ticks, three_results, with_sound_members_benched,
}

test "a stop line ends the run" {
  outcome = outcome_of("{members(4)}stop 30\n{three_results}")
  expect not outcome.is_finished and outcome.texts == ["a", "b"]
}

test "a run includes the tick of its stop line" {
  // The tail commits at tick 2.
  expect outcome_of("{members(4)}stop 1\nsubmit 0 a").texts == []
  expect outcome_of("{members(4)}stop 2\nsubmit 0 a").texts == ["a"]
}

test "a dead network commits nothing, and the run still ends" {
  outcome = outcome_of("{members(4)}lose 100\n{three_results}")
  expect not outcome.is_finished and outcome.texts == []
}

test "a run doesn't give up while results keep committing" {
  backlog = "submit 0 x\n".repeat(200)
  expect outcome_of("{members(4)}{backlog}").is_finished

  // Four members are allowed 16 rearrangements for one commit, and not for the whole run.
  lossy = outcome_of("{members(4)}lose 10\n{backlog}")
  expect lossy.is_finished and lossy.chains.size > 16
}

test "a hopeless run gives up when each member has had two terms, or could have" {
  expect term_ticks("{members(4)}patience 1\ndelay 9 9\nsubmit 0 a").size == 8

  // The head rearranges every 6 ticks, and the run lasts for over 2 * 4 * (100 + 1).
  stuck = observations("{members(4)}patience 100\nlose 100\nsubmit 0 a")
  expect stuck.last()?.tick == 906
}

test "a run doesn't give up while dead members take turns and a sound one waits on the bench" {
  limit = each(1, 2, 20, 21, 22, 200)
  outcome = outcome_of(with_sound_members_benched(limit))
  expect outcome.is_finished and outcome.texts == ["a", "b"]
}

test "a hopeless run gives up with strikes too, however many they are" {
  hopeless = "{members(7)}fault m1 crash\nfault m2 crash\nfault m3 crash\nsubmit 0 a\n"
  expect outcome_of("{hopeless}strikes {each(1, 2, 30, 4294967295)}").chains.size == 42
}

// The rearrangements that it takes to give up, if the network dies while a member is benched.
fn rearrangements_in_vain(limit: Int) -> Int {
  text = "{with_sound_members_benched(limit)}lose 100 from {3 * limit * 12 + 100}"
  outcome = outcome_of(text)
  expect outcome.texts == ["a"]
  outcome.chains.size - 3 * limit
}

// A spare is last passed over in rearrangement 2 * limit - 2, and 21 more are allowed after that.
test rearrangements_in_vain {
  1  => 42
  11 => 42
  12 => 43
  50 => 119
}
