// What members say to each other, and what they ask of the world around them. A member's rules take
// one input and return a list of actions, so they know nothing of the network or the clock.
import ./chain { Accusation, Chain, Dismissal, Epoch, accuses_successor, is_rearrangement }
import ./ledger {
  Endorsement, Entry, Ledger, Tally, gains_only, has_over_two_thirds, keeps_results,
}
import ./plant { TestResult }
import ./signing { MemberId, Signed }
import ./term { Term, Vote }

pub type Ticks = Int

// Says that the signer has committed the entry that came down the chain of this epoch.
pub data Receipt { epoch: Epoch, entry: Entry }

pub type Acknowledgment = Signed<Receipt>

// An entry with its endorsements, the head's term, and the chain as the head last announced it.
pub data Parcel {
  term: Term,
  announced: Signed<Chain>,
  entry: Entry,
  endorsements: List<Endorsement>,
}

// Any of these may come from a liar, so its receiver checks every part.
pub type Message =
  // Goes forward, and gathers endorsements.
  | pass(Parcel)
  // Comes back from the tail with all the endorsements, and gathers acknowledgments.
  | acknowledge(endorsements: List<Endorsement>, List<Acknowledgment>)
  // Comes back from the accuser, with the endorsements that the result had when it left there.
  | accuse(Accusation, endorsements: List<Endorsement>)
  // Takes a committed result from the head to a spare, or to a member that has fallen behind.
  | follow(Parcel)
  // Tells the head that the sender has every result up to this number.
  | confirm(height: Size)
  // Goes to all the others from a member that has waited too long for a result.
  | vote(Vote)
  // Goes back to a voter, with the sender's term and the results that the voter may be missing.
  | catch_up(Term, List<Tally>)

// Timers are never canceled. A member ignores one that it no longer needs.
pub type Timer = answer(epoch: Epoch, number: Int) | resend | patience(wait: Int)

pub type Event =
  | committed(Tally)
  | rearranged(Accusation, Chain)
  | dismissed(Accusation, Dismissal)
  | entered(Term, first: Chain)

pub type Action = send(to: MemberId, Message) | set_timer(Timer, after: Ticks) | report(Event)

// Commits each of another member's results that has a quorum, and the right number.
pub fn commit_all(edit ledger: Ledger, results: [TestResult], tallies: [Tally]) -> List<Action> {
  claim keeps_results(old ledger, ledger) and gains_only(old ledger, ledger, tallies, results)
  claim if tallies.size == 0 { identical(ledger, old ledger) }
  claim ledger.height >= (old ledger).height
  claim reports_commits(result, old ledger, ledger)
  claim every action in result { action is :report(:committed(_)) }
  claim every tally in tallies {
    if tally.entry.is_in_place(results) and has_over_two_thirds(tally, ledger.member_count) {
      ledger.committed.has(tally.entry.number)
    }
  }

  var actions = List<Action>()
  for at, tally in tallies {
    invariant keeps_results(old ledger, ledger) and gains_only(old ledger, ledger, tallies, results)
    invariant at > 0 or identical(ledger, old ledger)
    invariant reports_commits(actions, old ledger, ledger)
    invariant every action in actions { action is :report(:committed(_)) }
    invariant every done in tallies[..at] {
      if done.entry.is_in_place(results) and has_over_two_thirds(done, ledger.member_count) {
        ledger.committed.has(done.entry.number)
      }
    }

    if tally.entry.is_in_place(results) and ledger.commit(tally) {
      actions.push(:report(:committed(tally)))
    }
  }

  actions
}

// True if the actions report each tally that went into the ledger, and no other.
pub spec fn reports_commits(actions: [Action], before: Ledger, now: Ledger) -> Bool {
  (every action in actions {
    if action is :report(:committed(tally)) {
      now.committed.get(tally.entry.number) == tally
        and not before.committed.has(tally.entry.number)
    }
  })
    and every number, tally in now.committed {
      before.committed.has(number) or actions.has(:report(:committed(tally)))
    }
}

// True if no accusation that the actions report as dismissed is one that the chain allows.
pub spec fn dismisses_fairly(actions: [Action], chain: Chain) -> Bool {
  every action in actions {
    if action is :report(:dismissed(accusation, _)) { not accuses_successor(chain, accusation) }
  }
}

// True if the actions report a change of the chain once, with the accusation that caused it, and
// report none if it hasn't changed.
pub spec fn reports_rearrangements(actions: [Action], before: Chain, now: Chain) -> Bool {
  actions.count(action => action is :report(:rearranged(_, _))) == Int(now != before)
    and every action in actions {
      if action is :report(:rearranged(accusation, reported)) {
        reported == now and is_rearrangement(before, accusation, now)
      }
    }
}

pub spec fn endorsements_of(tallies: [Tally]) -> [Endorsement] {
  claim every signed: Endorsement {
    result.has(signed) == any tally in tallies { tally.has(signed) }
  }

  tallies.flat_map(tally => tally.endorsements())
}

pub spec fn endorsements_in(message: Message) -> [Endorsement] {
  match message {
    :pass(parcel) | :follow(parcel) => parcel.endorsements
    :acknowledge(endorsements, _) | :accuse(_, endorsements) => endorsements
    :catch_up(_, tallies) => endorsements_of(tallies)
    :confirm(_) | :vote(_) => []
  }
}

pub spec fn is_in_place(message: Message, results: [TestResult]) -> Bool {
  if message is :pass(parcel) | :follow(parcel) { parcel.entry.is_in_place(results) }
}

// Terms are a Member's business, and not its role's.
pub spec fn leaves_terms_alone(actions: [Action]) -> Bool {
  every action in actions { action is not :report(:entered(_, _)) | :send(_, :vote(_)) }
}

pub spec fn sends(actions: [Action], endorsement: Endorsement) -> Bool {
  any action in actions {
    action is :send(_, message) and endorsements_in(message).has(endorsement)
  }
}
