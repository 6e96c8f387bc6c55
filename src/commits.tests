import ./helpers { entry }

test "the audit notices two results under one number" {
  var commits = CommitList()
  expect commits.audit(entry(1, 1)) and not commits.audit(entry(1, 1))
  expect commits.conflict is none and commits.audit(entry(1, 2))
  expect commits.conflict == Conflict { earlier: entry(1, 1), later: entry(1, 2) }
}
