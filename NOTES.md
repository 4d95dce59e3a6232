# Notes

## Open questions
None.

## Rules that must always hold
1. The supplied inputs take my hero to the end, and so does a press anywhere in each jump's window, however the other jumps were timed within theirs. That holds whatever the speeds, across any number of sections and with any accepted pieces.
2. No jump's window is narrower than my difficulty curve allows at that jump.
3. A platform or a decoration that would get in the hero's way, from any press in a window, is rejected and changes nothing.
4. Once my course is accepted, there's a next section until the ticks run out, however fast or slow it runs. Every grown phrase has a jump, unless its chance of a jump is 0.
5. Jumps fall on the ticks where the rhythm put them.
6. The same hero, curve and random numbers give the same course.
7. The speed changes only on the first tick of a rest, and never between the opening of a jump's window and the last landing from it.
8. No gap, grown or built, is wider than my limit, and a jump whose gap is already within it keeps its window.
9. No grown climb from height 0 or above is so large that a drop of the same size, strength and speed would have a narrowest gap over my limit.

## Other rules
These are the rules that neither SPEC.md nor README.md gives.

### Starting a course
- The hero starts with its front on the left edge of the first platform, and counts as grounded. There's no ground behind that.
- `Course` checks the hero's jump, then every window, then every speed, and then the gap limit. It names the first point that fails the check.
- `Course` accepts a beat or a run-up of hundreds of millions of ticks, which `build` can still use, though even the first phrase may not fit.

### Jumps
- The hop and the full jump each have a fixed strength. Holding a button longer doesn't make a jump higher.
- The supplied press is in the middle of its window. A tick left over goes on the late side.
- A hop's gap needn't rule out a full jump, even from outside the hop's window. A ceiling over the hop may stop that.

### Grown phrases
- A phrase is a motif of two to four actions, one or two variations, and a rest.
- Where a grown jump doesn't fit, for its window or its gap, its rise is halved until it's level, and then a hop becomes a full jump. Missing time is added in whole beats. A run that's added to lead up to a jump has a ceiling if the jump does.
- Only the matching drop's gap holds a climb back, even if that drop has no room for its window or would take over a million ticks.

### Platforms, ceilings and pieces
- Platforms and ceilings are half the hero's height thick. A ceiling is a quarter of that height above the highest point of its head.
- A run's ceiling stops where the next jump might take off. A run that's all run-up gets none, and `build` doesn't say so.
- Pieces may overlap one another and the platforms. A section lists them in the order they were added.
- A piece that could be rejected for several reasons gets the first of these: it's outside the section, the earliest run that it obstructs, or the earliest jump.
- A piece may cost time in step with its length.
