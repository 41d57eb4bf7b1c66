// An overcurrent relay. It reads a current again and again, and opens the breaker once the sum of
// the last four readings has been too high three times in a row.

import arrive { Block, Register }

const closed: u32 = 1
const open: u32 = 0

const zero: Register = :r0
const reading: Register = :r1
const oldest: Register = :r2
const slot: Register = :r3
const sum: Register = :r4
const limit: Register = :r5
const strikes: Register = :r6
const three: Register = :r7
const command: Register = :r8

pub const program: List<Block> = [
  Block {
    name: "close",
    body: [:set(limit, 4 * 600), :set(three, 3), :set(command, closed), :output(command)],
    exit: :jump("measure"),
  },
  Block {
    name: "measure",
    body: [
      :input(reading),
      :load(oldest, slot, 0),
      :store(reading, slot, 0),
      :add_constant(slot, 1),
      :bit_and(slot, three),
      :subtract(sum, oldest),
      :add(sum, reading),
    ],
    exit: :branch(:less(limit, sum), "high", "normal"),
  },
  Block { name: "normal", body: [:move(strikes, zero)], exit: :jump("decide") },
  Block { name: "high", body: [:add_constant(strikes, 1)], exit: :jump("decide") },
  Block { name: "decide", exit: :branch(:less(strikes, three), "measure", "trip") },
  Block { name: "trip", body: [:set(command, open), :output(command)], exit: :halt },
]

// Readings in amperes: an ordinary load for a while, and then a short circuit.
pub fn readings(ordinary: Size) -> List<u32> {
  List.filled_by(ordinary, index => u32(380 + index * 7 % 40)) + List.filled(8, u32(2500))
}
