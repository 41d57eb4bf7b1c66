// The processor. It folds each instruction into a running signature, and traps when a check finds
// that wrong or an output comes without its check.

must only panic explicitly

import ./image { Image }
import ./instruction { Address, Instruction, Opcode, Signature, folding_keeps_apart }
import ./latency { is_stray_step, may_outlast }
import ./proofs/checked_loops { a_check_gets_nearer, checks_its_loops, cycles_to_check }

pub const memory_words = 256

pub type Trap =
  // A check found another signature than the one that it expects.
  | wrong_signature
  // An output or a halt didn't come straight after its own check.
  | unchecked
  // There's no instruction at the program counter.
  | outside_program
  // A load or a store named a word that isn't there.
  | outside_memory

Trap is Shown {
  fn text(self) -> Text {
    match self {
      :wrong_signature => "wrong signature"
      :unchecked => "output or halt without its check"
      :outside_program => "outside the program"
      :outside_memory => "outside the data memory"
    }
  }
}

pub type State = running | halted | out_of_input | trapped(Trap)

// What noise can do to the program counter, between two instructions.
pub type Fault = skip | jump(Address)

// Each instruction takes one cycle, even one that stops the core. A stopped core's `pc` stays at
// that instruction.
pub type Core {
  pub readonly image: read Image,
  pub readonly unread_inputs: [u32],
  pub readonly state: State = :running,
  pub readonly pc: Address = 0,
  pub readonly signature: Signature,
  // The address of the last instruction that was completed, if that was a check.
  pub readonly passed_check: Address? = none,
  pub readonly cycles: Int = 0,
  pub readonly check_cycles: Int = 0,
  pub readonly checks_passed: Int = 0,
  pub readonly registers: [u32; 16] = [0; 16],
  pub readonly memory: [u32; memory_words] = [0; memory_words],
  // How many faults have moved the program counter. Only proofs can read it, so the core can't use
  // it to catch them.
  strays: ProofOnly<Strays> = proof_only(:zero),
  // What its cycles have done so far, which is also for proofs alone.
  past: ProofOnly<Past> = proof_only(Past {}),
}
  // An undisturbed program never fails a check. Only its own loads and stores can make it trap.
  claim if @strays == :zero { @is_on_course() }
  // After one fault, the core never finds its way back by accident.
  claim if @strays == :one { @is_off_course() }
  // The core only stops where it has to.
  claim @may_be(@state)
  // The core's memory of its last check is true.
  claim if @state == :running { @passed_check == check_passed_last(@image, @past.history) }
  // An excursion includes the cycle that stopped the core.
  claim 0 <= @past.astray.outputs and 0 <= @past.astray.checks_passed <= @past.astray.cycles
  claim if @state != :running and @has_strayed() { @past.astray.cycles > 0 }
  // It takes a fault to stray, and more than one to pass a check after that.
  claim if @strays == :zero { not @has_strayed() }
  claim if @strays != :several { @past.astray.checks_passed == 0 }
  // A core that has strayed can't output or halt on the strength of a check from before then.
  claim if @passed_check is some(at) { at + 1 == @past.intended }
  claim if @state == :running and @past.astray.cycles > 0 and @passed_check is not none {
    @past.astray.checks_passed > 0
  }
  claim if @past.astray.outputs > 0 or (@has_strayed() and @state == :halted) {
    @past.astray.checks_passed > 0
  }

type Strays = zero | one | several

spec data Past {
  // An entry for each cycle.
  history: List<Snapshot> = [],
  // Where the program counter would be if no fault had struck since the last cycle.
  intended: Address = 0,
  astray: Excursion = Excursion { cycles: 0, checks_passed: 0, outputs: 0 },
}

// What the core has done since faults first changed which instruction came next.
internal spec data Excursion { cycles: Int, checks_passed: Int, outputs: Int }

internal spec fn Core.excursion(self) -> Excursion { @past.astray }

// Several faults count as two.
internal spec fn Core.fault_count(self) -> Int { Int(@strays) }

// It stays true even if later faults put the core back on course.
internal spec fn Core.has_strayed(self) -> Bool { @past.astray.cycles > 0 or @pc != @past.intended }

// The past after one more cycle, which completes this opcode unless it stops the core.
spec fn Core.past_after(self, completed: Opcode?, next: Address) -> Past {
  Past {
    history: @past.history + [@snapshot()],
    intended: next,
    astray: @excursion_after(completed),
  }
}

spec fn Core.excursion_after(self, completed: Opcode?) -> Excursion {
  if not @has_strayed() { return @past.astray }
  Excursion {
    cycles: @past.astray.cycles + 1,
    checks_passed: @past.astray.checks_passed + Int(completed == :check),
    outputs: @past.astray.outputs + Int(completed == :output),
  }
}

// The address and the signature that a cycle began with, and the registers that it left.
data Snapshot { pc: Address, signature: Signature, registers: [u32; 16] }

spec fn Core.snapshot(self) -> Snapshot {
  Snapshot { pc: @pc, signature: @signature, registers: @registers }
}

// All that the core has been entitled to output, whatever faults struck it.
pub spec fn Core.checked_outputs(self) -> [u32] { checked_outputs_in(@image, @past.history) }

// The value of each output that ran straight after a passed check at the address before it.
spec fn checked_outputs_in(image: Image, history: [Snapshot]) -> [u32] {
  last = history.last() else return []
  earlier = history[..history.size - 1]
  before = checked_outputs_in(image, earlier)
  instruction = image.code.get(last.pc) else return before
  check = check_passed_last(image, earlier) else return before
  if instruction.opcode != :output or check + 1 != last.pc { return before }
  before + [last.registers[Int(instruction.a)]]
}

// The last cycle's address, if it ran a check with the signature that's expected there.
spec fn check_passed_last(image: Image, history: [Snapshot]) -> Address? {
  last = history.last() else return none
  is_check = image.code.get(last.pc)?.opcode == :check
  if is_check and image.signatures.get(last.pc) == last.signature { last.pc } else { none }
}

// The signature is the one that's expected here. An output would be allowed here, and nowhere else.
spec fn Core.is_on_course(self) -> Bool {
  @pc < @image.code.size
    and @signature == @image.signatures[@pc]
    and (if @image.code[@pc].opcode.is_guarded or @passed_check is not none { @is_cleared() })
    and (if @state is :trapped(trap) { trap == :outside_memory })
}

// A check here would trap, and so would an output or a halt.
spec fn Core.is_off_course(self) -> Bool {
  @image.signatures.get(@pc) != @signature and not @is_cleared() and @state != :halted
}

spec fn Core.is_bound_for_a_trap(self) -> Bool { @strays == :one and checks_its_loops(@image.code) }

// Whether the instruction at the program counter gives a reason to be in this state.
spec fn Core.may_be(self, state: State) -> Bool {
  instruction = @image.code.get(@pc) else return state is :running | :trapped(:outside_program)
  match state {
    :running => true
    :halted => instruction.opcode == :halt
    :out_of_input => instruction.opcode == :input and @unread_inputs.is_empty()
    :trapped(:wrong_signature) => instruction.opcode == :check and @signature != instruction.operand
    :trapped(:unchecked) => instruction.opcode.is_guarded and not @is_cleared()
    :trapped(:outside_program) => false
    :trapped(:outside_memory) => instruction.opcode is :load | :store
      and @registers[Int(instruction.b)] +% instruction.operand >= @memory.size
  }
}

pub fn Core.new(image: Image, inputs: [u32] = []) -> Core {
  claim result.strays == :zero and result.passed_check is none and result.checked_outputs() == []

  Core { image, unread_inputs: inputs, signature: image.signatures[0] }
}

// Knocks a running core's program counter off course, and leaves all else alone.
pub fn Core.disturb(edit self, fault: Fault) {
  claim if @state == :running and fault is :jump(address) { @pc == address }
  claim if @state == :running and fault == :skip { @pc == (old @pc + 1) % 65_536 }
  claim @checked_outputs() == (old self).checked_outputs()

  landing = match fault {
    :skip => @pc +% 1  // The counter has 16 bits, and wraps as hardware's would.
    :jump(address) => address
  }

  if @state != :running or landing == @pc { return }
  @pc = landing
  @strays = proof_only(if @strays == :zero { :one } else { :several })
}

// Runs until the core stops or has used this many more cycles, and returns what it output.
pub fn Core.run(edit self, max_cycles: Size) -> List<u32> {
  claim @cycles <= old @cycles + max_cycles
  claim if @state == :running { @cycles == old @cycles + max_cycles }
  claim @strays == old @strays
  claim @checked_outputs() == (old self).checked_outputs() + result

  // After one fault, nothing is output and no check passes.
  claim if @strays == :one { result.is_empty() and @checks_passed == old @checks_passed }

  // Once the core has strayed, all that it does is part of its excursion.
  claim @has_strayed() == (old self).has_strayed()
  claim if @has_strayed() {
    @past.astray.cycles == old @past.astray.cycles + @cycles - old @cycles
      and @past.astray.checks_passed
        == old @past.astray.checks_passed + @checks_passed - old @checks_passed
      and @past.astray.outputs == old @past.astray.outputs + result.size
  }

  // After one fault, it can't run on for long.
  claim if @is_bound_for_a_trap() and @state == :running {
    cycles_to_check(@image.code, @pc) + max_cycles <= cycles_to_check(@image.code, old @pc)
  }

  // Whatever faults have struck, it keeps to some route that meets no check, until a check passes.
  claim @checks_passed >= old @checks_passed
  claim if old @state == :running
      and not (old self).is_cleared()
      and @checks_passed == old @checks_passed {
    @state != :halted and (if @state == :running { may_outlast(@image.code, old @pc, max_cycles) })
  }

  var outputs = List<u32>()
  for done in 0..max_cycles {
    invariant @checks_passed >= old @checks_passed
    invariant if old @state == :running
        and not (old self).is_cleared()
        and @checks_passed == old @checks_passed {
      @state != :halted
        and not @is_cleared()
        and (if @state == :running and may_outlast(@image.code, @pc, max_cycles - done) {
          may_outlast(@image.code, old @pc, max_cycles)
        })
    }

    if @state != :running { break }
    if @step() is some(value) { outputs.push(value) }
  }

  outputs
}

// Executes one instruction, unless the core has stopped, and returns its output if it has one.
pub inline fn Core.step(edit self) -> u32? {
  claim never allocates
  claim @checked_outputs()
    == (old self).checked_outputs() + if result is some(value) { [value] } else { [] }

  // The history leaves out no cycle.
  claim if old @state == :running {
    @past.history
      == old @past.history + [Snapshot { ..(old self).snapshot(), registers: @registers }]
  }

  // A restart starts afresh and keeps running, whatever faults have struck. It reads no input.
  claim if old @state == :running and @image.code.get(old @pc)?.opcode == :restart {
    result is none
      and @state == :running
      and @pc == 0
      and @passed_check is none
      and @registers == [0; 16]
      and @memory == [0; memory_words]
      and @unread_inputs == old @unread_inputs
      and @cycles == old @cycles + 1
  }

  // After one fault, any check traps.
  claim if old @strays == :one and old @state == :running and (old self).is_at_check() {
    @state == :trapped(:wrong_signature)
  }

  // Any other instruction brings a check nearer.
  claim if @is_bound_for_a_trap() and @state == :running {
    cycles_to_check(@image.code, @pc) < cycles_to_check(@image.code, old @pc)
  }

  // Whatever faults have struck, a core that's still running has taken a step of a route that meets
  // no check, unless this step or the last passed one.
  claim if @state == :running
      and not (old self).is_cleared()
      and @checks_passed == old @checks_passed {
    is_stray_step(@image.code, old @pc, @pc)
  }

  if @state != :running { return none }
  @cycles += 1
  instruction = @image.code.get(@pc) else return @stop(:trapped(:outside_program))
  proof a_check_gets_nearer(@image.code, @pc)
  a = Int(instruction.a)
  (left, right) = (@registers[a], @registers[Int(instruction.b)])

  match instruction.opcode {
    :set => @registers[a] = instruction.operand
    :move => @registers[a] = right
    :add_constant => @registers[a] = left +% instruction.operand
    :add => @registers[a] = left +% right
    :subtract => @registers[a] = left -% right
    :multiply => @registers[a] = left *% right
    :bit_and => @registers[a] = left & right
    :bit_or => @registers[a] = left | right
    :bit_xor => @registers[a] = left ^ right
    :shift_left => @registers[a] = left <<% (right & 31)
    :shift_right => @registers[a] = left >> (right & 31)
    :load => {
      at = right +% instruction.operand
      if at >= memory_words { return @stop(:trapped(:outside_memory)) }
      @registers[a] = @memory[at]
    }
    :store => {
      at = right +% instruction.operand
      if at >= memory_words { return @stop(:trapped(:outside_memory)) }
      @memory[at] = left
    }
    :input => {
      @registers[a] = @unread_inputs.first() else return @stop(:out_of_input)
      @unread_inputs = @unread_inputs[1..]
    }
    :output => {
      if not @is_cleared() { return @stop(:trapped(:unchecked)) }
      @go_on(instruction)
      return left
    }
    :check => {
      @check_cycles += 1
      if @signature != instruction.operand { return @stop(:trapped(:wrong_signature)) }
      @checks_passed += 1
    }
    :branch_equal => if left == right { return @jump(instruction) }
    :branch_less => if left < right { return @jump(instruction) }
    :jump => return @jump(instruction)
    :halt => return @stop(if @is_cleared() { :halted } else { :trapped(:unchecked) })
    :restart => {
      @registers = [0; 16]
      @memory = [0; memory_words]

      // Its correction leads to the first signature. Resetting that instead would hide a glitch.
      return @jump(instruction)
    }
  }

  @go_on(instruction)
  none
}

fn Core.is_cleared(self) -> Bool { @passed_check is some(at) and Int(at) + 1 == @pc }

spec fn Core.is_at(self, instruction: Instruction) -> Bool { @image.code.get(@pc) == instruction }

spec fn Core.is_at_check(self) -> Bool { @image.code.get(@pc)?.opcode == :check }

inline fn Core.go_on(edit self, instruction: Instruction) {
  proved require @state == :running and @is_at(instruction) and instruction.opcode.continues
  proved require if instruction.opcode == :check { @signature == instruction.operand }
  proved require if instruction.opcode == :output { @is_cleared() }

  proof folding_keeps_apart(instruction, @image.signatures[@pc], @signature)
  @past = proof_only(@past_after(instruction.opcode, next: @pc + 1))
  @passed_check = if instruction.opcode == :check { @pc } else { none }
  @signature = @image.fold_continuing_at(@pc, @signature)
  @pc += 1
}

// This and `stop` return what `step` does, which is no output.
inline fn Core.jump(edit self, instruction: Instruction) -> u32? {
  proved require @state == :running and @is_at(instruction) and instruction.opcode.jumps

  proof folding_keeps_apart(instruction, @image.signatures[@pc], @signature)
  @past = proof_only(@past_after(instruction.opcode, next: instruction.target))
  @passed_check = none
  @signature = @image.fold_jumping_at(@pc, @signature)
  @pc = instruction.target
  none
}

inline fn Core.stop(edit self, state: State) -> u32? {
  proved require if @strays == :zero and state is :trapped(trap) { trap == :outside_memory }
  proved require if @strays == :one { state != :halted }
  proved require if state == :halted { @is_cleared() }
  proved require state != :running and @may_be(state)

  @past = proof_only(@past_after(none, next: @past.intended))
  @state = state
  none
}
