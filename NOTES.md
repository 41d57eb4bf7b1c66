# Notes

## Open questions
- **Should a core that has gone astray trap when its input runs out?** It stops as `:out_of_input`,
  just as a healthy controller does, and only an experiment tells them apart. A check before each
  input would catch most such cases, for one more cycle each.
- **Should a program's own bad load or store count as catching a glitch?** It does, which flatters
  the checks if the undisturbed run traps too. Counting only the other traps would drop real catches.
- **Will programs from strangers be assembled?** It's assumed not. Seeds are tried in order from 0,
  so crafted constants can spoil one each, and a full memory then takes about 100 s and not 10 ms.
  Drawing the seeds from a hash of the code would stop that, but would change the signatures.
- **Is "the check just before" an output the one before it in memory, or in time?** Both are
  required: the instruction executed last has to be the check at the address before the output.
  With only one of them, a stray jump could use another output's check, or a stale one.
- **Does a halt need a check too?** SPEC.md only names outputs. Here it does, since a stray jump
  onto a halt would otherwise look like a finished job.

## Rules that must always hold
1. An undisturbed program never fails a check, whichever legal route it takes.
2. All routes into a join arrive with exactly the same signature.
3. No output takes effect unless the check just before it has passed, whatever glitches strike.
4. After a single skip or stray jump, nothing more is output, and the next check traps.
5. Checks and corrections never change what a program computes.
6. What's reported of a glitch, and of the checks' cost, is what a run of the core really gives.
7. With any policy but `:outputs`, every loop has a check, so a core that has gone astray can't run
   on for long.
8. A policy adds no checks but those that README.md gives it.
9. A signature depends on the instructions executed, and not on where they sit. Small constants and
   nearby addresses cancel each other no more often than chance.
10. A run that outputs anything, or halts normally, after a glitch has had an effect is reported as
    missed.
11. A single glitch is never missed.

## Other rules
- The assembler chooses the order of the blocks in memory, and leaves out those that can't be reached.
- Registers and data start at zero. Arithmetic wraps, and so does a skip at the last of the 65,536 addresses.
- A fault strikes between two instructions and takes no cycle. It does nothing to a core that has stopped.
- Reading past the last input stops the core, and isn't a trap.
- Any trap after a glitch counts as catching it, even a bad load or store that the program would have made anyway.
- If the input runs out in the last cycle that `max_cycles` allows, it's the input that cut the run short.
- Glitches in the same cycle strike in the order given, and have no effect if they leave the counter where it was.
