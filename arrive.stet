// A core that folds executed instructions into a running signature and checks it at marked points,
// catching jumps that a glitch sent to the wrong place.

pub module

import ./src/image
import ./src/instruction

pub type Address = instruction.Address
pub type Image = image.Image
pub type Instruction = instruction.Instruction
pub type Opcode = instruction.Opcode
pub type Register = instruction.Register
pub type Signature = instruction.Signature
