// The invented processor's instructions, and how each one is folded into a signature.

// Instructions have a memory of their own, with one 64-bit word at each address.
pub type Address = u16
pub const max_instructions = 1 << 16

pub type Signature = u32

pub type Register =
  | r0
  | r1
  | r2
  | r3
  | r4
  | r5
  | r6
  | r7
  | r8
  | r9
  | r10
  | r11
  | r12
  | r13
  | r14
  | r15

// `continues` says that control may pass to the next address, and `jumps` that it may pass to the
// target. An instruction that `is_guarded` only takes effect straight after a passed check.
pub table Opcode | code: u8 | continues: Bool | jumps: Bool | is_guarded: Bool {
  set            | 0x01     | true            | false       | false
  move           | 0x02     | true            | false       | false
  add_constant   | 0x03     | true            | false       | false
  add            | 0x04     | true            | false       | false
  subtract       | 0x05     | true            | false       | false
  multiply       | 0x06     | true            | false       | false
  bit_and        | 0x07     | true            | false       | false
  bit_or         | 0x08     | true            | false       | false
  bit_xor        | 0x09     | true            | false       | false
  shift_left     | 0x0a     | true            | false       | false
  shift_right    | 0x0b     | true            | false       | false
  load           | 0x0c     | true            | false       | false
  store          | 0x0d     | true            | false       | false
  input          | 0x0e     | true            | false       | false
  output         | 0x0f     | true            | false       | true
  check          | 0x10     | true            | false       | false
  branch_equal   | 0x11     | true            | true        | false
  branch_less    | 0x12     | true            | true        | false
  jump           | 0x13     | false           | true        | false
  halt           | 0x14     | false           | false       | true
  restart        | 0x15     | false           | true        | false
}

// The operand is a constant, the signature that a check expects, or the correction that a jump, a
// restart or a taken branch applies. Fields that an opcode doesn't use are zero.
pub data Instruction {
  opcode: Opcode,
  a: Register = :r0,
  b: Register = :r0,
  target: Address = 0,
  operand: u32 = 0,
}

Instruction is Shown {
  fn text(self) -> Text {
    correction = if @operand == 0 { "" } else { ", correct by {@operand.hex(8)}" }
    match @opcode {
      :set | :add_constant => "{@opcode} {@a}, {@operand}"
      :move | :add | :subtract | :multiply | :bit_and | :bit_or | :bit_xor | :shift_left
        | :shift_right => "{@opcode} {@a}, {@b}"
      :load | :store => "{@opcode} {@a}, [{@b} + {@operand}]"
      :input | :output => "{@opcode} {@a}"
      :check => "check {@operand.hex(8)}"
      :branch_equal | :branch_less => "{@opcode} {@a}, {@b} to {@target}{correction}"
      :jump => "jump to {@target}{correction}"
      :halt => "halt"
      :restart => "restart{correction}"
    }
  }
}

// From the top bit down: opcode (8 bits), a (4), b (4), target (16) and operand (32).
pub fn Instruction.word(self) -> u64 {
  claim result >> 56 == @opcode.code
  claim (result >> 52) & 15 == Int(@a) and (result >> 48) & 15 == Int(@b)
  claim u16.wrap(result >> 32) == @target and u32.wrap(result) == @operand

  (u64(@header()) << 32) | u64(@operand)
}

fn Instruction.header(self) -> u32 {
  (u32(@opcode.code) << 24) | (u32(Int(@a)) << 20) | (u32(Int(@b)) << 16) | u32(@target)
}

// The signature after this instruction, when control passes to its target.
pub fn Instruction.fold_jumping(self, signature: Signature) -> Signature {
  @jumping_imprint().fold(signature)
}

// The signature after this instruction, when control passes to the next address.
pub fn Instruction.fold_continuing(self, signature: Signature) -> Signature {
  @continuing_imprint().fold(signature)
}

// The operand with which this jump or branch would turn `signature` into the one that's wanted.
internal fn Instruction.correction(self, signature: Signature, wanted: Signature) -> u32 {
  claim Instruction { ..self, operand: result }.fold_jumping(signature) == wanted

  difference = stir(signature ^ @jumping_imprint().header) ^ wanted
  proof unscrambling_is_undone(difference)
  unscramble(difference)
}

internal fn Instruction.jumping_imprint(self) -> Imprint { imprint_of(@header(), @operand) }

// A branch that isn't taken leaves out its correction and inverts its header, so that its two arms
// differ even when the correction is zero.
internal fn Instruction.continuing_imprint(self) -> Imprint {
  if @opcode.jumps { return imprint_of(~@header(), 0) }
  imprint_of(@header(), @operand)
}

// The bits that an executed instruction contributes to the signature.
internal data Imprint { header: u32, operand: u32 }

// Ordinary instructions differ in only a few bits, which would often cancel if they were folded in
// as they are. An operand meets the next header, so that's scrambled once more, or a constant such
// as 1 << 28 would cancel the header that has the same bits.
fn imprint_of(header: u32, operand: u32) -> Imprint {
  Imprint { header: scramble(scramble(header)), operand: scramble(operand) }
}

// The operand goes in last, so a correction can turn the result into any signature that's wanted.
internal fn Imprint.fold(self, signature: Signature) -> Signature {
  stir(signature ^ @header) ^ @operand
}

// Both are odd, so no two values give the same product.
const stirrer: u32 = 0x9e37_79b1
const scrambler: u32 = 0x045d_9f3b

// Multiplying by this undoes multiplying by `scrambler`, modulo 2^32.
const unscrambler: u32 = 0x119d_e1f3

fn stir(value: u32) -> u32 { (value *% stirrer).rotate_left(15) }

// Changing any bit of the value changes about half of the result's.
fn scramble(value: u32) -> u32 { spread(spread(spread(value) *% scrambler) *% scrambler) }

fn unscramble(value: u32) -> u32 { spread(spread(spread(value) *% unscrambler) *% unscrambler) }

// A product only carries changes upward, so this carries them down. It's its own inverse.
fn spread(value: u32) -> u32 { value ^ (value >> 16) }

// The formula in README.md.
spec fn folded(signature: Signature, header: u32, operand: u32) -> Signature {
  ((signature ^ scrambled(scrambled(header))) *% 0x9e37_79b1).rotate_left(15) ^ scrambled(operand)
}

spec fn scrambled(x: u32) -> u32 {
  once = (x ^ (x >> 16)) *% 0x045d_9f3b
  twice = (once ^ (once >> 16)) *% 0x045d_9f3b
  twice ^ (twice >> 16)
}

// The whole word goes into the signature, apart from the correction of a branch that isn't taken.
pub proof fn folding_takes_the_whole_word(instruction: Instruction, signature: Signature) {
  spec header = u32.wrap(instruction.word() >> 32)
  spec operand = u32.wrap(instruction.word())

  claim instruction.fold_jumping(signature) == folded(signature, header, operand)
  claim instruction.fold_continuing(signature)
    == if instruction.opcode.jumps {
      folded(signature, ~header, 0)
    } else {
      folded(signature, header, operand)
    }

  prove header == instruction.header() and operand == instruction.operand
}

// No bit of an opcode, a register or a target can change without changing the signature.
pub proof fn every_field_counts(one: Instruction, other: Instruction, signature: Signature) {
  require one != other and one.operand == other.operand
  claim one.fold_jumping(signature) != other.fold_jumping(signature)
  claim if one.opcode.jumps == other.opcode.jumps {
    one.fold_continuing(signature) != other.fold_continuing(signature)
  }

  headers_keep_apart(one.header(), other.header(), one.operand, signature)
  headers_keep_apart(~one.header(), ~other.header(), 0, signature)
}

proof fn headers_keep_apart(one: u32, other: u32, operand: u32, signature: Signature) {
  require one != other
  claim imprint_of(one, operand).fold(signature) != imprint_of(other, operand).fold(signature)

  // They stay apart through both scramblings, and then through the fold.
  scrambling_keeps_apart(one, other)
  scrambling_keeps_apart(scramble(one), scramble(other))
  scrambled_headers_keep_apart(
    scramble(scramble(one)),
    scramble(scramble(other)),
    scramble(operand),
    signature,
  )
}

proof fn scrambled_headers_keep_apart(one: u32, other: u32, operand: u32, signature: Signature) {
  require one != other
  claim Imprint { header: one, operand }.fold(signature)
    != Imprint { header: other, operand }.fold(signature)

  stirring_keeps_apart(signature ^ one, signature ^ other)
}

// No instruction can turn a wrong signature into the right one.
pub proof fn folding_keeps_apart(instruction: Instruction, right: Signature, wrong: Signature) {
  claim if right != wrong {
    instruction.fold_jumping(right) != instruction.fold_jumping(wrong)
  }

  claim if right != wrong {
    instruction.fold_continuing(right) != instruction.fold_continuing(wrong)
  }

  imprinting_keeps_apart(instruction.jumping_imprint(), right, wrong)
  imprinting_keeps_apart(instruction.continuing_imprint(), right, wrong)
}

proof fn imprinting_keeps_apart(imprint: Imprint, right: Signature, wrong: Signature) {
  claim if right != wrong { imprint.fold(right) != imprint.fold(wrong) }

  stirring_keeps_apart(right ^ imprint.header, wrong ^ imprint.header)
}

proof fn stirring_keeps_apart(x: u32, y: u32) {
  claim if x != y { stir(x) != stir(y) }

  // Multiplying by the inverse, modulo 2^32, gives each value back.
  prove (x *% stirrer) *% 0x0e8b_2f51 == x
  prove (y *% stirrer) *% 0x0e8b_2f51 == y
}

proof fn scrambling_keeps_apart(x: u32, y: u32) {
  claim if x != y { scramble(x) != scramble(y) }

  // Unscrambling gives each value back.
  scrambling_is_undone(x)
  scrambling_is_undone(y)
}

proof fn scrambling_is_undone(x: u32) {
  claim unscramble(scramble(x)) == x

  // These are the values that go into its five steps, which are undone from the last to the first.
  each_step_is_undone(x)
  each_step_is_undone(spread(x))
  each_step_is_undone(spread(x) *% scrambler)

  // This undoes the second multiplication. The prover finds that unaided, but a reader needs it to
  // get from the last spread back to the middle one.
  each_step_is_undone(spread(spread(x) *% scrambler))
  each_step_is_undone(spread(spread(x) *% scrambler) *% scrambler)
}

proof fn unscrambling_is_undone(x: u32) {
  claim scramble(unscramble(x)) == x

  // The same five steps, with the multipliers swapped.
  each_step_is_undone(x)
  each_step_is_undone(spread(x))
  each_step_is_undone(spread(x) *% unscrambler)

  // As above, a reader needs this to see the second multiplication undone.
  each_step_is_undone(spread(spread(x) *% unscrambler))
  each_step_is_undone(spread(spread(x) *% unscrambler) *% unscrambler)
}

proof fn each_step_is_undone(x: u32) {
  claim spread(spread(x)) == x
  claim (x *% scrambler) *% unscrambler == x and (x *% unscrambler) *% scrambler == x
}
