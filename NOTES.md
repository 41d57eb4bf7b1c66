# Notes

## Open questions
- **Is "the check just before" an output the one before it in memory, or in time?** Both are
  required: the instruction executed last has to be the check at the address before the output.
  With only one of them, a stray jump could use another output's check, or a stale one.
- **Does a halt need a check too?** SPEC.md only names outputs. Here it does, since a stray jump
  onto a halt would otherwise look like a finished job.

## Rules that must always hold
1. An undisturbed program never fails a check, whichever legal route it takes.
2. All routes into a join arrive with exactly the same signature.
3. No output takes effect unless the check just before it has passed, whatever glitches strike.
4. After a single skip or stray jump, nothing more is output, and the next check traps.
5. Checks and corrections never change what a program computes.
6. What's reported of a glitch, and of the checks' cost, is what a run of the core really gives.
