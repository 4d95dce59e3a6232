# Notes

## Open questions
None.

## Rules that must always hold
1. Replaying the supplied inputs takes my hero to the end, across any number of sections.
2. The slack is real: a press anywhere in a jump's window gets across, however the other jumps were timed within theirs. That holds whatever the speeds, across any number of sections and with any accepted pieces.
3. No jump's window is narrower than my difficulty curve allows at that jump.
4. A platform or a decoration that would get in the hero's way is rejected, and changes nothing.
5. The course doesn't get stuck: once my hero and curve are accepted, there's a next section, however fast or slow it runs.
6. Jumps fall on the ticks where the rhythm put them.
7. The same hero, curve and random numbers give the same course.
8. The speed changes only on the first tick of a rest, and never between the opening of a jump's window and the last landing from it.
9. No gap, grown or built, is wider than my limit.
10. A jump whose gap is already within the limit keeps its window, and with no limit each seed and rhythm gives the course that it gave before there were limits.
11. Once my course is accepted, every grown phrase has a jump, unless its chance of a jump is 0.
12. No grown climb from height 0 or above is so large that a drop of the same size, strength and speed would have a narrowest gap over my limit.

## Other rules
- The hero starts with its front on the left edge of the first platform, and counts as grounded. There's no ground behind that.
- A jump is pressed on its action's first tick, in the middle of its window. A tick left over goes on the late side.
- A jump's action has to last until the hero has landed from the latest press. The hero then runs at least its own width before the next window opens, and does the same at the start of a section.
- After a rest that changes the speed, that run-up is at the new speed and counts from the rest's first tick. A rest that leaves the speed as it was asks nothing new.
- The curve's speed at a tick is its `pace` there, as a percentage of `run_speed`, rounded up. `Course` checks the hero's jump and every window first, and then refuses the first point whose speed is over 10^9.
- A course starts at the curve's speed for tick 0, and takes the curve's speed on the first tick of each rest, grown or built. That holds until the next rest, across sections. A refused rhythm leaves it as it was.
- Beats, windows and slack are in ticks at any speed. Platforms, gaps, ceilings and the space that pieces must leave clear follow the speed in force, from where the hero has really got to.
- A section lists only the rests that really change the speed. At and past its end, its last speed holds.
- Sections join only if the second starts at the tick, position and height where the first ends, and was made to follow the speed that the first ends with. They keep their changes of speed.
- `extra_slack` widens a window only as far as the arc has room. If even `min_window` doesn't fit, `build` fails.
- A course may have a gap limit, from 1 to 10^9. A gap runs from one platform's right edge to the next one's left edge, and pieces don't count. Joining takes no notice of limits.
- After its other checks, `Course` refuses a limit that's under a full, level jump's narrowest gap at the speed of any point, whatever that point's `jump_percent`. It names the first such point, and gives the largest of those gaps over the whole curve, even if that's over 10^9.
- Where a gap would be over the limit, the window that `min_window` and `extra_slack` gave is widened by the fewest ticks that bring it within. The press stays on its tick, and all else follows from the wider window.
- If the arc's widest window leaves too wide a gap, `build` fails with the narrowest gap that the jump could have. That's checked after the room for `min_window`, and before the run-up.
- Where a grown jump doesn't fit, for its window or its gap, its rise is halved until it's level, and then a hop becomes a full jump. Missing time is added in whole beats. A run that's added to lead up to a jump has a ceiling if the jump does.
- A grown climb from height 0 or above is also halved while a drop of the same size, strength and speed would have a narrowest gap over the limit. Only that gap counts, even if the drop has no room for its window or would take over a million ticks. Climbs from below 0, and those in a rhythm of your own, aren't held back.
- A phrase is a motif of two to four actions, one or two variations, and a rest. Each motif has a jump, unless `jump_percent` is 0.
- The time to grow or build a section hardly depends on how many points the curve has. Making the curve and starting the course take time in step with them.
- A phrase takes its settings from the tick where it starts, apart from `min_window` and `pace`. Settings between two points of a curve are rounded up.
- A hero whose `hop_speed` equals its `jump_speed` gets no hops in grown phrases.
- Platforms and ceilings are half the hero's height thick. A ceiling is a quarter of that height above the highest point of its head.
- A run's ceiling stops where the next jump might take off, so a run that's all run-up gets none. A rest never has one.
- Pieces may overlap one another and the platforms.

### Settled by the owner
- The hero never stands still. A rest is a breather: level ground under open sky, which the section lists so that a game can use it.
- SPEC.md's "stated movement rules" are those in README.md. The hero has a hop and a full jump, each of a fixed strength. Holding a button longer doesn't make a jump higher.
- A later piece has to leave clear the arc of every press in a jump's window, and not only the supplied one, since otherwise a decoration could narrow the window.
- An endless course may run out. Ticks stop at 4 × 10^9, which is two years at 60 a second, and `grow` then fails with `EndOfWorld`. That's the one limit on rule 5. `Course` accepts a beat or a run-up of hundreds of millions of ticks, which `build` can still use, though even the first phrase may not fit.
- `jump_percent` isn't the share of jumps that a player sees. It's the chance for each action of a motif, before a motif is given its one sure jump and before run-ups are added. For the README's hero at a beat of 12, a setting of 1 gives 32% jumps and 100 gives 72%.
- A hop's gap needn't rule out a full jump, which often crosses it too, even from outside the hop's window. A ceiling over the hop may stop that.
- `build` doesn't refuse a ceiling that has no room. It leaves it out without saying so, when a run is all run-up.
- When two rests change the speed before one jump, the run-up counts from the later one only, since the hero no longer runs at the earlier one's speed.
- Asking a section about a tick before its start is the caller's mistake, and panics, since it can't know the speeds there.
- The limit is on the gap, and not on the distance from a press to its landing.
- A piece may cost time in step with its length.
- Holding back climbs is the only rule that keeps the ground from sticking. Under a tight limit, ground that's already high comes down slowly, or not at all if no drop fits, and a very wide window can still hold it high.
