# Notes

## Open questions
- **Does the hero stand still in a rest?** We took it that an endless runner never stops. So a rest is a breather: level ground under open sky, which the section lists so that a game can use it.
- **What are "the stated movement rules"?** SPEC.md states none, so README.md does. The hero has a hop and a full jump, each of a fixed strength. Holding a button longer doesn't make a jump higher.
- **Which arc must a later piece leave clear?** We protect the arc of every press in a jump's window, and not only the supplied one, since otherwise a decoration could narrow the window.

## Rules that must always hold
1. Replaying the supplied inputs takes my hero to the end, across any number of sections.
2. The slack is real: a press anywhere in a jump's window gets across, however the other jumps were timed within theirs.
3. No jump's window is narrower than my difficulty curve allows at that jump.
4. A platform or a decoration that would get in the hero's way is rejected, and changes nothing.
5. The course doesn't get stuck: once my hero and curve are accepted, there's a next section.
6. Jumps fall on the ticks where the rhythm put them.
7. The same hero, curve and random numbers give the same course.
