// Values that several modules' tests need.
import ./chain { Accusation, Chain, Charge, Epoch }
import ./ledger { Endorsement, Entry, Tally }
import ./message { Acknowledgment, Parcel, Receipt, Timer }
import ./plant
import ./signing { MemberId }
import ./term { Ballot, BallotBox, Term, Vote }

pub fn entry(number: Int, serial: Size) -> Entry {
  Entry { number, result: plant.record(serial, "washer {serial} pass") }
}

pub fn endorsed_by(members: [MemberId], endorsed: Entry) -> List<Endorsement> {
  members.map(member => signing.issue_key(member).sign(endorsed))
}

// Among four members.
pub fn certified(tallied: Entry) -> Tally {
  var tally = Tally(tallied, 4)
  tally.add(endorsed_by([0, 1, 2], tallied))
  tally
}

pub fn accuse(
  accuser: MemberId,
  accused: MemberId,
  step: Int = 1,
  number: Int = 1,
  term: Int = 1,
) -> Accusation {
  signing.issue_key(accuser).sign(Charge { epoch: Epoch { term, step }, number, accused })
}

pub fn acknowledged_by(
  members: [MemberId],
  held: Entry,
  step: Int = 1,
  term: Int = 1,
) -> List<Acknowledgment> {
  members.map(member => signing.issue_key(member)
    .sign(Receipt { epoch: Epoch { term, step }, entry: held }))
}

pub fn answer_timer(step: Int, number: Int, term: Int = 1) -> Timer {
  :answer(Epoch { term, step }, number)
}

pub fn vote(voter: MemberId, term: Int = 1, number: Int = 1) -> Vote {
  signing.issue_key(voter).sign(Ballot { term, number })
}

// The first members have voted for it, over the first result.
pub fn nth_term(number: Int, member_count: Size = 4) -> Term {
  if number == 1 { return Term.first() }
  var box = BallotBox(member_count)
  for voter in 0..member_count {
    if box.add(vote(voter, term: number - 1)) is some(begun) { return begun }
  }

  panic("all the members are enough")
}

pub fn parcel(announced: Chain, carried: Entry, endorsers: [MemberId]) -> Parcel {
  Parcel {
    term: nth_term(announced.epoch.term, announced.member_count()),
    announced: signing.issue_key(announced.head()).sign(announced),
    entry: carried,
    endorsements: endorsed_by(endorsers, carried),
  }
}

pub fn members(count: Int) -> Text { "members {List.filled_by(count, id => "m{id}").join(" ")}\n" }

pub table Kind | words: Str {
  crash        | "crash"
  drop         | "drop"
  withhold     | "withhold"
  blame        | "blame"
  frame        | "frame m2"
  renumber     | "renumber"
  slow         | "slow 7"
  mutiny       | "mutiny"
}

// A fault of one of the liars. It lasts for good if it has no length.
pub data Spell { liar: u8, kind: Kind, from: u8, length: u8? }
pub type Spells = List<Spell> where it.size <= 12

// Each unit of the spell's times takes `stretch` ticks.
pub fn Spell.window(self, stretch: Int = 1) -> Text {
  from = "from {Int(@from) * stretch}"
  length = @length else return from
  "{from} until {(Int(@from) + length + 1) * stretch}"
}

// With a patience, the lines begin with that.
pub fn fault_lines(spells: [Spell], liars: [Int], stretch: Int = 1, patience: Int? = none) -> Text {
  var lines = if patience is some(ticks) { "patience {ticks}\n" } else { "" }
  for spell in spells {
    liar = liars[Int(spell.liar) % liars.size]
    needs_patience = spell.kind is :mutiny or (liar == 0 and spell.kind is :withhold | :frame)
    if needs_patience and patience is none { continue }
    lines.add("fault m{liar} {spell.kind.words} {spell.window(stretch)}\n")
  }

  lines
}
