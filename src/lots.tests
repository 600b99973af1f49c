fn months_between(last_seen: Str, round: Str) -> Size {
  months_unvisited(Date.parse(last_seen) else never, YearMonth.parse(round) else never)
}

test "only whole months count as unvisited" {
  expect months_between("2027-03-01", "2027-03") == 0
  expect months_between("2027-03-01", "2027-04") == 0
  expect months_between("2027-03-31", "2027-05") == 1
  expect months_between("2026-11-15", "2027-03") == 3
  expect months_between("2027-06-01", "2027-03") == 0  // The clock has been set back.
}

test "a spotless kitchen that was just inspected still has a lot" { expect count(0, []) == 1 }

test "months and findings add lots" { expect count(3, [:minor, :critical, :major, :major]) == 13 }

test "a doubled finding adds its lots again" {
  expect count(3, [:minor, :critical], [:critical]) == 13
}
