// Signs machine code: works out the signature that's expected at each address, and fills in the
// checks and corrections to match.

import ./instruction { Address, Imprint, Instruction, Signature, max_instructions }
import ./latency { LatencyBound, bound_of }

// A signed program, ready to run. `signatures[at]` is expected just before `code[at]` executes.
pub type Image {
  pub readonly code: List<Instruction>,
  pub readonly signatures: List<Signature>,
  // These save the core from encoding and scrambling each instruction as it runs.
  imprints: List<Imprints>,
}
  claim @imprints == @code.map(imprints_of)
  claim is_well_formed(@code) and @signatures.size == @code.size
  // Every route into an address, and so into a join, arrives with that address's signature.
  claim every at, instruction in @code {
    if instruction.opcode.continues {
      instruction.fold_continuing(@signatures[at]) == @signatures[at + 1]
    }
  }
  claim every at, instruction in @code {
    if instruction.opcode.jumps {
      instruction.fold_jumping(@signatures[at]) == @signatures[instruction.target]
    }
  }
  // That's the signature which a check there expects.
  claim every at, instruction in @code {
    if instruction.opcode == :check { instruction.operand == @signatures[at] }
  }
  // A signature that's right for one address is wrong for all the others.
  claim are_distinct(@signatures)

data Imprints { continuing: Imprint, jumping: Imprint }

fn imprints_of(instruction: Instruction) -> Imprints {
  Imprints { continuing: instruction.continuing_imprint(), jumping: instruction.jumping_imprint() }
}

// No legal route leaves the code, or reaches a guarded instruction except through its check.
pub spec fn is_well_formed(code: [Instruction]) -> Bool {
  code.size <= max_instructions
    and is_entrance(code, 0)
    and has_its_checks(code)
    and restarts_go_to_the_start(code)
    and not code[code.size - 1].opcode.continues
    and every instruction in code {
      if instruction.opcode.jumps { is_entrance(code, instruction.target) }
    }
}

pub spec fn restarts_go_to_the_start(code: [Instruction]) -> Bool {
  every instruction in code {
    if instruction.opcode == :restart { instruction.target == 0 }
  }
}

pub spec fn is_entrance(code: [Instruction], at: Int) -> Bool {
  0 <= at < code.size and not code[at].opcode.is_guarded
}

pub spec fn has_its_checks(code: [Instruction]) -> Bool {
  every at, instruction in code {
    if instruction.opcode.is_guarded { at > 0 and code[at - 1].opcode == :check }
  }
}

pub spec fn checks_in(code: [Instruction]) -> Int {
  code.count(instruction => instruction.opcode == :check)
}

spec fn are_distinct(signatures: [Signature]) -> Bool {
  every j in 0..signatures.size {
    every i in 0..j { signatures[i] != signatures[j] }
  }
}

// Every instruction but the first has to be reachable from an earlier one.
pub fn sign(code: [Instruction]) -> Image {
  proved require is_well_formed(code)

  // Signing only fills in the operands of checks, jumps and branches.
  claim result.code.size == code.size and every at, before in code {
    if before.opcode == :check or before.opcode.jumps {
      result.code[at] == Instruction { ..before, operand: result.code[at].operand }
    } else {
      result.code[at] == before
    }
  }

  claim checks_in(result.code) == checks_in(code)

  // Even in a full memory, three seeds in five give every address a signature of its own.
  for seed in 0..=u32.max_value() {
    signatures = expected_signatures(code, u32(seed))
    if has_no_repeats(signatures) {
      signed = with_operands(code, signatures)
      return Image { code: signed, signatures, imprints: signed.map(imprints_of) }
    }
  }

  panic("some seed gives every address its own signature")
}

// One route into each address sets its signature: the one from the address before, which has no
// way to carry a correction, or else the first jump.
fn expected_signatures(code: [Instruction], seed: Signature) -> List<Signature> {
  claim result.size == code.size
  claim follows_straight_runs(code, result)

  var signatures = List<Signature>(), by_first_jump = List<Signature?>.filled(code.size, none)
  for at, instruction in code {
    signature = if at == 0 {
      seed
    } else if code[at - 1].opcode.continues {
      signature_after(code[at - 1], signatures[at - 1])
    } else {
      by_first_jump[at] else panic("each instruction is reached from an earlier one")
    }

    signatures.push(signature)
    if instruction.opcode.jumps and by_first_jump[instruction.target] is none {
      by_first_jump[instruction.target] = uncorrected(instruction, signature)
    }
  }

  signatures
}

spec fn follows_straight_runs(code: [Instruction], signatures: [Signature]) -> Bool {
  signatures.size <= code.size and every at in 0..signatures.size - 1 {
    if code[at].opcode.continues {
      signatures[at + 1] == signature_after(code[at], signatures[at])
    }
  }
}

// What an unsigned instruction will pass to the next address, once it's signed.
fn signature_after(instruction: Instruction, signature: Signature) -> Signature {
  operand = if instruction.opcode == :check { signature } else { instruction.operand }
  Instruction { ..instruction, operand }.fold_continuing(signature)
}

// What a jump would bring to its target with no correction.
fn uncorrected(jump: Instruction, signature: Signature) -> Signature {
  Instruction { ..jump, operand: 0 }.fold_jumping(signature)
}

fn with_operands(code: [Instruction], signatures: [Signature]) -> List<Instruction> {
  List.filled_by(code.size, at => with_operand(code[at], signatures[at], signatures))
}

fn with_operand(
  instruction: Instruction,
  signature: Signature,
  signatures: [Signature],
) -> Instruction {
  claim if instruction.opcode.jumps {
    result.fold_jumping(signature) == signatures[instruction.target]
  }

  if instruction.opcode == :check { return Instruction { ..instruction, operand: signature } }
  if not instruction.opcode.jumps { return instruction }
  correction = instruction.correction(signature, signatures[instruction.target])
  Instruction { ..instruction, operand: correction }
}

fn has_no_repeats(signatures: [Signature]) -> Bool {
  claim if result { are_distinct(signatures) }

  var seen = Set<Signature>()
  for signature in signatures {
    if not seen.add(signature) { return false }
  }

  true
}

internal fn Image.fold_continuing_at(self, at: Address, signature: Signature) -> Signature {
  require at < @code.size
  claim result == @code[at].fold_continuing(signature)

  @imprints[at].continuing.fold(signature)
}

internal fn Image.fold_jumping_at(self, at: Address, signature: Signature) -> Signature {
  require at < @code.size
  claim result == @code[at].fold_jumping(signature)

  @imprints[at].jumping.fold(signature)
}

pub fn Image.check_count(self) -> Size { @code.count(instruction => instruction.opcode == :check) }

pub fn Image.correction_count(self) -> Size {
  @code.count(instruction => instruction.opcode.jumps and instruction.operand != 0)
}

// The most cycles that a core could run after a single glitch, wherever it lands and whichever way
// the branches go. Of equally slow routes, it gives the one that's lower where they first differ.
pub fn Image.latency_bound(self) -> LatencyBound { bound_of(@code) }

// A line for each instruction: its address, the signature that's expected there, and its text.
pub fn Image.listing(self) -> Text {
  var lines = ""
  for at, instruction in @code {
    lines.add("{"{at}".pad_start(5)}  {@signatures[at].hex(8)}  {instruction}\n")
  }

  lines
}
