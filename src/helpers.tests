// Values that several modules' tests need.
import ./chain { Accusation, Charge }
import ./ledger { Endorsement, Entry }
import ./plant
import ./signing { MemberId }

pub fn entry(number: Int, serial: Size) -> Entry {
  Entry { number, result: plant.record(serial, "washer {serial} pass") }
}

pub fn endorsed_by(members: [MemberId], endorsed: Entry) -> List<Endorsement> {
  members.map(member => signing.issue_key(member).sign(endorsed))
}

pub fn accuse(accuser: MemberId, accused: MemberId, epoch: Int = 1, number: Int = 1) -> Accusation {
  signing.issue_key(accuser).sign(Charge { epoch, number, accused })
}
