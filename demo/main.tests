import system { FakeLog, FakeStdout }

test "a stray jump doesn't open the breaker" {
  var stdout = FakeStdout.new()
  code = with Console = edit stdout, Log = FakeLog.new() { main() }
  printed = stdout.out.utf8_lossy()
  expect code == 0
  expect printed.contains("Undisturbed, it outputs [1, 0]")
  expect printed.contains(
    "20 outputs [1], and is caught in 1 cycle (output or halt without its check)"
  )
  expect printed.contains("18 outputs [1], and is caught in 2 cycles (wrong signature)")
}

test "the listing shows where the relay's routes join" {
  listing = relay_with(:loops).image.listing()
  expect listing.lines()[12..18] == [
    "   12  4503b0d2  branch_less r5, r4 to 15",
    "   13  da735365  move r6, r0",
    "   14  959cd3ad  jump to 16, correct by 0beb7f9e",
    "   15  6c4d8afc  add_constant r6, 1",
    "   16  2051c1ae  check 2051c1ae",
    "   17  0d5dc77f  branch_less r6, r7 to 5, correct by 79ec941e",
  ]
}

test "the policies and deadlines compare as README.md shows" {
  expect comparison_rows().map(row => row.join(" ")) == [
    "outputs 13.6% 0.3% 10702 0 0 438 316.0 1142 none",
    "loops 17.4% 8.5% 10837 0 0 406 4.2 12 12",
    "blocks 29.6% 21.6% 11100 0 0 350 2.8 9 9",
    "instructions 50.0% 50.0% 11986 0 0 288 1.4 2 2",
    "loops, deadline 7 20.8% 15.5% 10972 0 0 374 2.9 7 7",
    "loops, deadline 4 26.9% 26.7% 11177 0 0 375 2.1 4 4",
  ]
}
