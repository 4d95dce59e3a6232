# Reviews

## 2027-01-08, after the gap limit (f0b07fd)
**No bug found.**

### For the owner to decide
1. **The gap limit doesn't put the landing on the screen when the player jumps, which is what the ticket wanted it for.** The code does just what the ticket's rules and cases say. But they narrow a gap by letting the press come later, as well as earlier, and the arc is as long as it was.
   - In case 6, with 3,200 in view ahead of the hero, the landing is out of view at the supplied press for **11,058 of 12,893 jumps with a limit of 3,200, and for 11,055 with 10^9**, which is as good as none. At the latest press that falls from 9,154 to 0.
   - In README.md's example of a limit, the gap is 3,184. The landing is 5,328 ahead at the earliest press and 4,320 (270 pixels) at the supplied one. It's in view for only the last of the window's 16 ticks.
   - A smaller limit helps the supplied press, but makes the jumps much easier. In case 6, a limit of 1,000 leaves 3 landings out of view, and takes the mean window from 5 ticks to 26. It doesn't help the earliest press, which in that example is 5,328 from the landing even with a limit of 160.
   - Should the limit be on the distance from a press to the landing instead?
2. **A limit that's too small gives a course with no jumps, and no warning.** This is the open question in NOTES.md. Case 6 has 12,881 jumps with a limit of 160, the hero's width, and none with 159. Giving a screen's 200 pixels as `200`, and not as 3,200 sixteenths, is an easy slip. That's over the width, but under twice the speed less the width from a pace of 376 on, so a course that speeds up that far would lose its jumps partway.
3. **Each `grow` takes time in step with the curve's points.** It took 3 µs with 2 points, 11 µs with 3,600, 1.4 ms with 216,000 (one for each tick of an hour) and 15 ms with a million. That only matters if you sample a curve on every tick.

### What was tried
All of it went through a separate project that added the package as README.md says.
- README.md's three examples print what it shows, and so does the demo. The demo also takes the smallest and largest seeds, and refuses one that isn't a number.
- 10,000 random courses were compared with a separate model in Python. They had sizes from 1 to 10^9, fall limits, steep curves, and no gap limit or one below, at or above the narrowest possible gap. They mixed `grow` and `build`, and carried on after refusals. All 42,000 sections matched in their cues, windows, platforms, ceilings and speeds, and so did the words and numbers of 7,900 refusals. Grown phrases kept to the beat and the relief, and had a jump whenever one could fit.
- Those courses were joined and played under README.md's movement rules, without `step`. The earliest, the latest and random presses crossed all 94,000 jumps. Never jumping crossed no course that had a gap.
- 100,000 sections were joined in 0.8 s, offered 500,000 pieces in 1.3 s and replayed in 1.2 s, each about ten times what a tenth of that took.
- The edges: pieces as long as the course and as tall as an Int allows, the smallest and largest rise, the most extra slack, joining a section to itself, and growing and building up to the last tick.
