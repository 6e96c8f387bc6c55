// Values that several modules' tests need.
import ./chain { Accusation, Chain, Charge }
import ./ledger { Endorsement, Entry }
import ./message { Acknowledgment, Parcel, Receipt }
import ./plant
import ./signing { MemberId }

pub fn entry(number: Int, serial: Size) -> Entry {
  Entry { number, result: plant.record(serial, "washer {serial} pass") }
}

pub fn endorsed_by(members: [MemberId], endorsed: Entry) -> List<Endorsement> {
  members.map(member => signing.issue_key(member).sign(endorsed))
}

pub fn accuse(accuser: MemberId, accused: MemberId, epoch: Int = 1, number: Int = 1) -> Accusation {
  signing.issue_key(accuser).sign(Charge { epoch, number, accused })
}

pub fn acknowledged_by(members: [MemberId], held: Entry, epoch: Int = 1) -> List<Acknowledgment> {
  members.map(member => signing.issue_key(member).sign(Receipt { epoch, entry: held }))
}

pub fn parcel(announced: Chain, carried: Entry, endorsers: [MemberId]) -> Parcel {
  Parcel {
    announced: signing.issue_key(0).sign(announced),
    entry: carried,
    endorsements: endorsed_by(endorsers, carried),
  }
}
