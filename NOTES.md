# Notes

## Open questions for the board
- **What do the two services really send?** SPEC.md gives no formats, so README.md defines them.
- **Should an earlier map be taken down when the policy can't be had?** It's left as it is, since the policy of its day allowed it. It may show ground that has been protected since.
- **Do the limits for jumps and still collars suit these herds?** They're a programmer's estimates, and someone who knows the animals should check them.
- **Can a collar that lay still be trusted if it moves again?** It isn't, since someone may be carrying it.
- **Is it enough that each map obeys the policy by itself?** Comparing maps of overlapping dates can show on which day a square reached the minimum of animals, and a gap among busy squares can hint at protected ground.

## Rules that must always hold
1. A position belongs only to the animal that was wearing the collar at that time.
2. No public square includes protected ground.
3. No public square stands for fewer distinct animals than the board requires.
4. The public sees nothing newer or finer than the policy allows.
5. Without the current sharing policy, no public map is written.
6. Impossible jumps and collars lying still are never counted as caribou movement.
7. Every animal counts equally, however often its collar reports.
