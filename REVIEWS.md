# Reviews

The owner has since decided gaps 1 and 8 to 11 below, and README.md says what holds now.

## 2027-01-08, after "Let a program restart itself"

**No bug found.**

### What was tried
All of it went through a separate project that added the package as README.md says.

- 12,000 random programs with restarts, empty blocks, odd names and edge constants, under every
  policy, with deadlines from 2 to the largest Int. A model written afresh from README.md agreed on
  the outputs, costs, bounds and routes, and on the verdicts of 240,000 single glitches and 72,000
  runs of up to four. Every deadline was met, and each of the 27,087 added checks was needed.
- A million short detours, by way of jumps, branches and restarts. Only those that ran the very same
  instructions ended on a signature that some address expects.
- A full memory of each operation, 16,000 restarts, 20,000 nested loops and 32,000 loops of one
  block, which each assembled in under 30 ms. A chain of a million empty blocks took 0.3 s, and
  500,000 branching blocks were refused as too large in under 2 s.
- README.md's first example and the demo's table, which print what it says.

### For the owner to decide
README.md or NOTES.md allows each of these, but they could hurt a user.

1. **A longer deadline can be refused where a shorter one fits.** Take a switch whose cases each
   have a test (`:check`, `:set`, a branch) and an action (`:set`, a jump), and join in a block of
   five adds, an output and a halt. With 1,000 cases under `:loops`, a deadline of 6 adds one check,
   and 7 or 8 adds 1,001. With 12,000 cases, 6 gives 60,010 instructions, while 7 and 8 fail with
   "the program needs 72010 instructions", though the image for 6 meets both. Should the assembler
   try harder before it refuses, or spends that many checks?
2. **A glitch can lose a trip with no trap, if the input then runs out.** Let the demo's relay
   restart after "trip", under `:loops` with a deadline of 7. On four readings of 400 and three of
   2500 it outputs [1, 0, 1]. With a jump to 5 at cycle 95 it outputs [1], so the breaker never
   opens. An experiment says "cut short", but a `Core` just stops `:out_of_input`, which is also how
   a healthy run of this program ends. Even a deadline of 2 leaves this open. Should a stray core
   trap at an input?
3. **A glitch that lands on a restart wipes the evidence.** In that run, a jump to 23 at cycle 95
   traps at address 3, with the fault's readings gone from the registers and the data. Should a
   restart need its check, as a halt does?
4. **Under `:outputs` with no deadline, a glitch may never be caught.** With README.md's summing
   program on the input 10, a skip at cycle 41 is still astray when 10,000 cycles run out.
5. **A program's own crash is counted as a catch.** Three adds and then a load of word 256 trap with
   no glitch. A skip at cycle 0 is "caught in 3 cycles", and a summary counts it with the real ones.
6. **Two glitches can get a wrong value out.** In tests/switches.tests's switch with the codes 0, 2,
   4 and 0x9050a232, on the input 2, jumps to 7 at cycle 3 and to 5 at cycle 5 output 999 in place of
   102. It's reported as missed, and the last code had to be crafted.
7. **Crafted constants make assembly slow.** 65,534 `:set`s, each chosen to spoil one seed, took
   77 s. NOTES.md already accepts this.

## 2027-01-08, a second look at the same code

**No bug found.**

### What was tried
- The ticket's promise to programs with no restart, against the last commit before it. 30,000 images
  gave the same listings, bounds, outputs, costs and verdicts, byte for byte. The best of 12 runs of
  each benchmark was no slower.
- Every way to join up to four blocks, with a few kinds of body and deadlines of 2 to 7, against a
  plain search. That's 3.9 million programs, and those of four blocks had only `:outputs` and
  `:loops`. Every bound was right, every deadline was met, and no added check was needless.
- Every pair of jumps 1 to 12 cycles apart, under each policy, in short runs of the relay, the relay
  that restarts and the summing program that restarts. None of the 12 million pairs was missed.
- 4,608 full memories that repeat one operation between checks, or hold little but checks. None
  needed more than 11 seeds, or 23 ms.
- Glitches out of order at cycles up to 2^56, 6.6 million in one call, a million in one cycle, the
  extreme seeds and negative deadlines. Random jumps are spread evenly, as promised.
- The package in a user's project: in generated tests, in a release, in a development build, and
  with 16 tasks sharing one experiment. Attempts to forge or edit an image, a core or an experiment
  didn't compile. A JavaScript build compiles, but wasn't run.

### For the owner to decide
These come on top of the seven above. README.md or NOTES.md allows each, but they could hurt a user.

8. **A longer deadline can double the time spent on checks.** Take README.md's summing program, with
   ten adds before the output in "done", under `:loops` on the input 1000. With a deadline of 11,
   checks take 1,003 of 5,017 cycles. With 12 they take 2,003 of 6,017, since the added check is now
   inside the loop and not after it. Both images have four checks, and the one for 11 meets 12 too.
   Should the assembler keep a check out of a loop where it can?
9. **A block that can't be reached is dropped without a word.** In the demo's relay, let "decide"
   name "close" by mistake for "trip". It assembles with no "trip", and on `readings(4)`, which ends
   in a short circuit, it outputs seven 1s and never opens the breaker. Should `assemble` refuse
   such a program, or say which blocks it left out?
10. **A burst of noise outlasts the deadline.** Take the relay under `:loops` with a deadline of 7.
    A skip at cycle 9 is caught in 7 cycles, but with a second skip at cycle 15 it takes 12. Only a
    single glitch is promised. Should README.md warn that a second one can skip the check?
11. **Experiments under `:outputs` can take minutes.** On the relay with `readings(10_000)`, every
    skip takes 33 s in all, against 16 ms under `:loops`, and the time grows with the square of the
    readings. With the benchmark's `max_cycles` of 2^40, gap 4's one skip takes 100 s, and is caught
    after 17,179,869,185 cycles. Should a glitch's run have a limit of its own?
