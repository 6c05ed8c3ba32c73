import system { FakeLog, FakeStdout }

test "the demo prints its references" {
  var stdout = FakeStdout.new()
  code = with Console = edit stdout, Log = FakeLog.new() { main() }
  expect code == 0
  expect stdout.out.utf8_lossy().lines() == [
    "Paid leave, from section 1: sections 3(a) through (c)",
    "Paid leave, from 3(d): subsections (a) through (c)",
    "All leave, from 3(d): this section",
    "All but the new 3A: sections 1 through 3, 4, and 5",
    "All leave but sick leave: section 3 (other than subsection (b))",
    "With links: sections [3(a)](#annual) through [(c)](#parental) and [5](#appeals)",
  ]
}
