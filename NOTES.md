# Notes

## Open questions
- **Does the hero stand still in a rest?** We took it that an endless runner never stops. So a rest is a breather: level ground under open sky, which the section lists so that a game can use it.
- **What are "the stated movement rules"?** SPEC.md states none, so README.md does. The hero has a hop and a full jump, each of a fixed strength. Holding a button longer doesn't make a jump higher.
- **Which arc must a later piece leave clear?** We protect the arc of every press in a jump's window, and not only the supplied one, since otherwise a decoration could narrow the window.
- **May an endless course run out?** Ticks stop at 4 × 10^9, which is two years at 60 a second, and `grow` then fails with `EndOfWorld`. That's the one limit on rule 5. `Course` accepts a beat or a run-up of billions of ticks, and with one of those even the first phrase may not fit.

## Rules that must always hold
1. Replaying the supplied inputs takes my hero to the end, across any number of sections.
2. The slack is real: a press anywhere in a jump's window gets across, however the other jumps were timed within theirs.
3. No jump's window is narrower than my difficulty curve allows at that jump.
4. A platform or a decoration that would get in the hero's way is rejected, and changes nothing.
5. The course doesn't get stuck: once my hero and curve are accepted, there's a next section.
6. Jumps fall on the ticks where the rhythm put them.
7. The same hero, curve and random numbers give the same course.

## Other rules
- A jump is pressed on its action's first tick, in the middle of its window. A tick left over goes on the late side.
- A jump's action has to last until the hero has landed from the latest press. The hero then runs at least its own width before the next window opens, and does the same at the start of a section.
- `extra_slack` widens a window only as far as the arc has room. If even `min_window` doesn't fit, `build` fails.
- Where a grown jump doesn't fit, its rise is halved until it's level, and then a hop becomes a full jump. Missing time is added in whole beats. A run that's added to lead up to a jump has a ceiling if the jump does.
- A phrase is a motif of two to four actions, one or two variations, and a rest. Each motif has a jump, unless `jump_percent` is 0.
- A phrase takes its settings from the tick where it starts, apart from `min_window`. Settings between two points of a curve are rounded up.
- A hero whose `hop_speed` equals its `jump_speed` gets no hops in grown phrases.
- Platforms and ceilings are half the hero's height thick. A ceiling is a quarter of that height above the highest point of its head.
- A run's ceiling stops where the next jump might take off, so a run that's all run-up gets none. A rest never has one.
- Pieces may overlap one another and the platforms.
