import system { FakeLog, FakeStdout }

test "a stray jump doesn't open the breaker" {
  var stdout = FakeStdout.new()
  code = with Console = edit stdout, Log = FakeLog.new() { main() }
  printed = stdout.out.utf8_lossy()
  expect code == 0
  expect printed.contains("Undisturbed, it outputs [1, 0]")
  expect printed.contains(
    "20 outputs [1], and is caught in 1 cycle (output or halt without its check)"
  )
  expect printed.contains("18 outputs [1], and is caught in 2 cycles (wrong signature)")
}

test "the listing shows where the relay's routes join" {
  listing = relay_with(:loops).image.listing()
  expect listing.lines()[12..18] == [
    "   12  ccd955f3  branch_less r5, r4 to 15",
    "   13  fb89d9a3  move r6, r0",
    "   14  4259d749  jump to 16, correct by 3364e0e8",
    "   15  479e5740  add_constant r6, 1",
    "   16  c9a014ea  check c9a014ea",
    "   17  4e451101  branch_less r6, r7 to 5, correct by 25e69747",
  ]
}
