// Stands in for digital signatures. Any code can read, copy and pass on a `Signed` value, but only
// the holder of a member's `Key` can make one in that member's name, and nobody can change one.

// Members are numbered from 0.
pub type MemberId = Size

pub type Key { pub readonly owner: MemberId }

pub type Signed<T> { pub readonly signer: MemberId, pub readonly statement: T }

pub fn issue_key(owner: MemberId) -> Key { Key { owner } }

pub fn Key.sign<T>(self, take statement: T) -> Signed<T> { Signed { signer: @owner, statement } }
