// Puts a run into words.
import ./chain { Accusation, Chain, Epoch, head_of }
import ./ledger { Endorsement, Entry }
import ./message { Event, Message }
import ./script { Script }
import ./signing { MemberId }
import ./simulation { Observation, Simulation }
import ./term { Ballot }

pub data Report { script: read Script, shows_messages: Bool }

pub fn Report.opening(self, chain: Chain) -> Text { "tick 0: {@chain(chain)}\n" }

// Returns one line, or none for a message that isn't shown.
pub fn Report.line(self, seen: Observation) -> Text? {
  who = @name(seen.member)
  text = match seen.deed {
    :reported(event) => @event(who, event)
    :sent(to, message, arrival) => {
      if not @shows_messages { return none }
      fate = if arrival is some(tick) { "arrives at {tick}" } else { "lost" }
      "  {who} -> {@name(to)}: {@message(message)} ({fate})"
    }
  }

  "tick {seen.tick}: {text}\n"
}

pub fn Report.closing(self, simulation: Simulation) -> Text {
  var text = "\nCommitted results\n"
  committed = simulation.commits.results
  for number in committed.keys().sorted() {
    text.add("  #{number} {committed[number].text.value}\n")
  }

  if committed.is_empty() { text.add("  none\n") }

  total = @script.submissions.size
  chain = simulation.chain
  text.add("\nMembers\n")
  for member in chain.active + chain.spares {
    held = simulation.ledger(member).committed.size
    text.add(
      "  {@name(member)}: {role(chain, member)}, holds {held.with_commas()} of {total.with_commas()}\n"
    )
  }

  text + "\n{@verdict(simulation)}\n"
}

fn Report.verdict(self, simulation: Simulation) -> Text {
  if simulation.commits.conflict is some(conflict) {
    faulty = Set.of(@script.faults.map(fault => fault.member)).size
    both = "{quoted(conflict.earlier)} and {quoted(conflict.later)} were both committed"
    return "Conflict: {both}, with {faulty} of {@script.names.size} members faulty."
  }

  total = @script.submissions.size
  verdict = if simulation.is_finished() { "Finished" } else { "Unfinished" }
  committed = simulation.commits.results.size
  results = "{committed.with_commas()} of {total.with_noun("result", "results")} committed"
  rearrangements = simulation.rearrangements.with_noun("rearrangement", "rearrangements")
  if @script.patience is none { return "{verdict}: {results}, {rearrangements}." }
  heads = (simulation.chain.epoch.term - 1).with_noun("head", "heads")
  "{verdict}: {results}, {rearrangements}, {heads} voted out."
}

fn quoted(entry: Entry) -> Text { "#{entry.number} \"{entry.result.text.value}\"" }

fn label(epoch: Epoch) -> Text {
  if epoch.term == 1 { "{epoch.step}" } else { "{epoch.term}.{epoch.step}" }
}

fn role(chain: Chain, member: MemberId) -> Str {
  if member == chain.head() { return "head" }
  if chain.active.last() == member { return "tail" }
  if chain.spares.has(member) { "spare" } else { "middle" }
}

fn Report.event(self, who: Str, event: Event) -> Text {
  match event {
    :committed(tally) =>
      "{who} commits #{tally.entry.number}, endorsed by {@signers(tally.endorsements())}"
    :rearranged(accusation, chain) => "{@accusation(accusation)}, so {@chain(chain)}"
    :dismissed(accusation, reason) => {
      why = match reason {
        :other_chain => "that was in chain {label(accusation.statement.epoch)}"
        :not_its_successor => "not its successor"
      }

      "{@accusation(accusation)}, and {who} dismisses it: {why}"
    }
    :entered(term, first) => {
      poll = term.poll else panic("nobody enters the first term")
      "{@names(poll.votes.keys().sorted())} vote out {@ballot(poll.ballot)}, so {@chain(first)}"
    }
  }
}

fn Report.message(self, message: Message) -> Text {
  match message {
    :pass(parcel) => "pass #{parcel.entry.number}, endorsed by {@signers(parcel.endorsements)}"
    :acknowledge(_, acknowledgments) =>
      "acknowledged by {@names(acknowledgments.map(signed => signed.signer))}"
    :accuse(accusation, _) => @accusation(accusation)
    :follow(parcel) => "follow #{parcel.entry.number}"
    :confirm(height) => "confirm up to #{height}"
    :vote(vote) => "vote in term {vote.statement.term} against {@ballot(vote.statement)}"
    :catch_up(term, tallies) => {
      numbers = tallies.map(tally => "#{tally.entry.number}").join(" ")
      "news of term {term.number}" + if tallies.is_empty() { "" } else { ", with {numbers}" }
    }
  }
}

fn Report.ballot(self, ballot: Ballot) -> Text {
  "{@name(head_of(ballot.term, @script.names.size))} over #{ballot.number}"
}

fn Report.accusation(self, accusation: Accusation) -> Text {
  charge = accusation.statement
  "{@name(accusation.signer)} accuses {@name(charge.accused)} over #{charge.number}"
}

fn Report.chain(self, chain: Chain) -> Text {
  "chain {label(chain.epoch)} is {@names(chain.active)} | {@names(chain.spares)}"
}

fn Report.signers(self, endorsements: [Endorsement]) -> Text {
  @names(endorsements.map(signed => signed.signer))
}

fn Report.names(self, members: [MemberId]) -> Text {
  members.map(member => @name(member)).join(" ")
}

fn Report.name(self, member: MemberId) -> Str { @script.names[member] }
