# Notes

## Open questions
- **Does the hero stand still in a rest?** We took it that an endless runner never stops. So a rest is a breather: level ground under open sky, which the section lists so that a game can use it.
- **What are "the stated movement rules"?** SPEC.md states none, so README.md does. The hero has a hop and a full jump, each of a fixed strength. Holding a button longer doesn't make a jump higher.
- **Which arc must a later piece leave clear?** We protect the arc of every press in a jump's window, and not only the supplied one, since otherwise a decoration could narrow the window.
- **May an endless course run out?** Ticks stop at 4 × 10^9, which is two years at 60 a second, and `grow` then fails with `EndOfWorld`. That's the one limit on rule 5. `Course` accepts a beat or a run-up of hundreds of millions of ticks, and with one of those even the first phrase may not fit. It could refuse them instead, though `build` can still use them.
- **Should `jump_percent` be the share of jumps that a player sees?** We took it as the chance for each action of a motif, before a motif is given its one sure jump and before run-ups are added. For the README's hero at a beat of 12, a setting of 1 gives 32% jumps and 100 gives 72%.
- **Must a hop's gap rule out a full jump?** We took it that it needn't, so a full jump often crosses it too, even from outside the hop's window. A ceiling over the hop may stop that.
- **Should `build` refuse a ceiling that has no room?** It leaves it out without saying so, when a run is all run-up.

## Rules that must always hold
1. Replaying the supplied inputs takes my hero to the end, across any number of sections.
2. The slack is real: a press anywhere in a jump's window gets across, however the other jumps were timed within theirs.
3. No jump's window is narrower than my difficulty curve allows at that jump.
4. A platform or a decoration that would get in the hero's way is rejected, and changes nothing.
5. The course doesn't get stuck: once my hero and curve are accepted, there's a next section.
6. Jumps fall on the ticks where the rhythm put them.
7. The same hero, curve and random numbers give the same course.

## Other rules
- The hero starts with its front on the left edge of the first platform, and counts as grounded. There's no ground behind that.
- A jump is pressed on its action's first tick, in the middle of its window. A tick left over goes on the late side.
- A jump's action has to last until the hero has landed from the latest press. The hero then runs at least its own width before the next window opens, and does the same at the start of a section.
- `extra_slack` widens a window only as far as the arc has room. If even `min_window` doesn't fit, `build` fails.
- Where a grown jump doesn't fit, its rise is halved until it's level, and then a hop becomes a full jump. Missing time is added in whole beats. A run that's added to lead up to a jump has a ceiling if the jump does.
- A phrase is a motif of two to four actions, one or two variations, and a rest. Each motif has a jump, unless `jump_percent` is 0.
- A phrase takes its settings from the tick where it starts, apart from `min_window`. Settings between two points of a curve are rounded up.
- A hero whose `hop_speed` equals its `jump_speed` gets no hops in grown phrases.
- Platforms and ceilings are half the hero's height thick. A ceiling is a quarter of that height above the highest point of its head.
- A run's ceiling stops where the next jump might take off, so a run that's all run-up gets none. A rest never has one.
- Pieces may overlap one another and the platforms.
