# Notes

## Rules that must always hold
1. An undisturbed program never fails a check, whichever legal route it takes.
2. All routes into a join arrive with exactly the same signature.
3. No output takes effect unless the check just before it has passed, whatever glitches strike.
   That means just before it both in memory and in time. A halt needs its check in the same way.
4. After a single skip or stray jump, nothing more is output, and the next check traps. So a single
   glitch is never missed.
5. Checks and corrections never change what a program computes.
6. What's reported of a glitch, and of the checks' cost, is what a run of the core really gives. A
   run that outputs anything, or halts normally, after a glitch has had an effect is reported as
   missed.
7. With any policy but `:outputs`, every loop has a check, so a core that has gone astray can't run
   on for long. A restart closes a loop, as a jump to the first block does.
8. A policy adds no checks but those that README.md gives it. A deadline only adds checks on top of
   those, no more than README.md's first plan has, and none that's needless: without any one of
   them, it would be missed. A program with no branch and no loop gets the fewest that will do.
9. A signature depends on the instructions executed, and not on where they sit. Small constants and
   nearby addresses cancel each other no more often than chance.
10. Under any policy and on any inputs, a single glitch that has an effect traps within the image's
    latency bound, and so within its deadline, unless the input, `max_cycles` or `max_astray` runs
    out first. For a burst, the same holds counting from its last glitch, unless a check has passed
    astray.
11. After a restart, a program computes just what it would from power-on, given the inputs that are
    still unread. Its outputs so far stay, and its cycles and costs go on counting. But a restart
    never hides a glitch: a core that's astray is still astray after one, and rules 4 and 10 apply.
12. Every block of a program that assembles is in its image, and can be reached.
13. No run is followed for longer than `max_astray` cycles astray, and one that ends within them
    gets the same verdict and outputs as it would with no such limit.

## Other rules
- The assembler chooses the order of the blocks in memory.
- Registers and data start at zero. Arithmetic wraps, and so does a skip at the last of the 65,536 addresses.
- A fault strikes between two instructions and takes no cycle. It does nothing to a core that has stopped.
- If the input runs out in the last cycle that `max_cycles` allows, it's the input that cut the run short.
- `max_astray` goes on counting even if later glitches put the core back on course.
- Glitches in the same cycle strike in the order given, and have no effect if they leave the counter where it was.
- A deadline below 2 is refused before anything else about the program is looked at. A block that can't be reached is refused after any mistake in the names, and before the size.
- The size in a refusal as too large counts the checks that the assembler chose for the deadline, even if the program wouldn't fit without them. With branches or loops, a better choice by hand might fit.
- A check that a deadline adds at the start of a block is on every route into that block.
