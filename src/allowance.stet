// Skipping and trimming both leave out repeats that change nothing. A run plays the first few in
// full all the same, so that a trace shows what's left out later. One count covers both kinds.

pub data Allowance { repeats: Size = 100 }

// Returns true if this repeat is to be played in full.
pub fn Allowance.spend(edit self) -> Bool {
  if @repeats == 0 { return false }
  @repeats -= 1
  true
}
