import ./helpers { entry }
import ./signing

test "a member endorses one result for a number, and one number for a result" {
  key = signing.issue_key(2)
  var endorser = Endorser()
  expect endorser.endorse(key, entry(1, 7)) == key.sign(entry(1, 7))
  expect endorser.endorse(key, entry(1, 8)) is none
  expect endorser.endorse(key, entry(2, 7)) is none
  expect endorser.endorse(key, entry(1, 7)) == key.sign(entry(1, 7))
  expect endorser.endorse(key, entry(2, 8)) == key.sign(entry(2, 8))
}
