# Reviews

## 2027-01-08, after the gap limit (f0b07fd)
**No bug found.**

### For the owner to decide
1. **The gap limit doesn't put the landing on the screen when the player jumps, which is what the ticket wanted it for.** The code does just what the ticket's rules and cases say. But they narrow a gap by letting the press come later, as well as earlier, and the arc is as long as it was.
   - In case 6, with 3,200 in view ahead of the hero, the landing is out of view at the supplied press for **11,058 of 12,893 jumps with a limit of 3,200, and for 11,055 with 10^9**, which is as good as none. At the latest press that falls from 9,154 to 0.
   - In README.md's example of a limit, the gap is 3,184. The landing is 5,328 ahead at the earliest press and 4,320 (270 pixels) at the supplied one. It's in view for only the last of the window's 16 ticks.
   - A smaller limit helps the supplied press, but makes the jumps much easier. In case 6, a limit of 1,000 leaves 3 landings out of view, and takes the mean window from 5 ticks to 26. It doesn't help the earliest press, which in that example is 5,328 from the landing even with a limit of 160.
   - Should the limit be on the distance from a press to the landing instead?
2. **A limit that's too small gives a course with no jumps, and no warning.** This is the open question in NOTES.md. Case 6 has 12,881 jumps with a limit of 160, the hero's width, and none with 159. Giving a screen's 200 pixels as `200`, and not as 3,200 sixteenths, is an easy slip. That's over the width, but under twice the speed less the width from a pace of 376 on, so a course that speeds up that far would lose its jumps partway.
3. **Each `grow` takes time in step with the curve's points.** It took 3 µs with 2 points, 11 µs with 3,600, 1.4 ms with 216,000 (one for each tick of an hour) and 15 ms with a million. That only matters if you sample a curve on every tick.

### What was tried
All of it went through a separate project that added the package as README.md says.
- README.md's three examples print what it shows, and so does the demo. The demo also takes the smallest and largest seeds, and refuses one that isn't a number.
- 10,000 random courses were compared with a separate model in Python. They had sizes from 1 to 10^9, fall limits, steep curves, and no gap limit or one below, at or above the narrowest possible gap. They mixed `grow` and `build`, and carried on after refusals. All 42,000 sections matched in their cues, windows, platforms, ceilings and speeds, and so did the words and numbers of 7,900 refusals. Grown phrases kept to the beat and the relief, and had a jump whenever one could fit.
- Those courses were joined and played under README.md's movement rules, without `step`. The earliest, the latest and random presses crossed all 94,000 jumps. Never jumping crossed no course that had a gap.
- 100,000 sections were joined in 0.8 s, offered 500,000 pieces in 1.3 s and replayed in 1.2 s, each about ten times what a tenth of that took.
- The edges: pieces as long as the course and as tall as an Int allows, the smallest and largest rise, the most extra slack, joining a section to itself, and growing and building up to the last tick.

## 2027-01-08, a second look (2484bda)
**No bug found.** This one looked where the review above didn't.

### For the owner to decide
1. **A gap limit that's tight for the speed pushes the ground to the top of its relief, and keeps it there.** Grown drops are eased much further than climbs are. That's the easing that the ticket asks for, but nothing warns of this effect, and `relief` is described as a range that the ground wanders in.
   - This is case 6 with other paces at its second point, counting the sections that start from tick 3,600 on. The relief is 1,600.

     | Pace | Limit | Landings in the top quarter | Highest climb | Deepest drop |
     |-|-|-|-|-|
     | 300 or 1,000 | none | 33% | 741 | 741 |
     | 300 | 3,200 | 33% | 741 | 741 |
     | 700 | 3,200 | 72% | 741 | 314 |
     | 1,000 | 3,200 | 92% | 650 | 145 |
     | 300 | 1,000 | 92% | 650 | 145 |
     | 1,000 | 1,000 | 99% | 127 | 5 |

   - So case 6 itself isn't affected, but a limit of 1,000, which the review above tried for keeping landings in view, is.
   - If the curve then lowers the relief, the ground can stay above it for a long time. Take that hero with a window of 4, a beat of 12, a pace of 1,000 and seed 1, and let the relief fall from 1,600 to 0 at tick 3,601. The ground is back at 0 by tick 5,292 with a limit of 3,200, but only by tick 25,236, six minutes after the fall, with 1,200. With that limit and a gravity of 1 no drop fits at all, and it was still at 193 after 10^8 ticks.
   - A very wide `min_window` does the same with no limit. At a steady 34, of the 37 that the hero has room for, 83% of landings are in the top quarter.
   - Should a grown climb be held to the size of a drop that would fit?
2. **A piece that spans a long course costs time all along it.** On an hour's course, each such piece took about 1.2 ms to place, and added about 0.8 ms to a `replay` that README.md puts at 3 ms. That only matters with thousands of them.

### What was tried
The callers were in a separate project that added the package as README.md says.
- **Shipping.** `stet release` passes for the package, and for a game made of README.md's second example.
- **Getting around the checks.** Twelve ways for a caller to forge or edit a `Course`, `Curve`, `Section` or `Jump`, or to call something internal, were all refused by the compiler.
- **Pieces.** On 4,991 random courses, 748,650 pieces were offered within one unit of the corners of the space that the hero sweeps. Each answer matched a separate simulation of every press in every window, and each refusal named a run or a jump that the piece really was in the way of.
- **Mistakes, played on to the end of the course,** which README.md says the tests don't do. None of 215,178 jumps that were left out, or pressed one tick outside their window, reached the end by way of a ceiling or a later platform.
- **A real game's habits,** on the same courses. The hero reached the end when restarted from each of 14,973 rests, and when `step` had only the present section's solids while the player held the button for up to three ticks. Joining three sections from the right gave the same as from the left.
- **JavaScript.** `stet run --js` gave the same results as the native build for 199 of those courses, and for a hero of nearly the largest size at positions far beyond 2^53.
- **Size.** A rhythm of 900,000 actions with 600,000 ceilings was built in 0.7 s, and refused at its last action in 0.3 s. A hero whose jump takes nearly a million ticks grew and replayed a section in about half a second, under a tight limit. README.md's hero grew all 12.8 million sections up to `EndOfWorld` in 87 s. The demo ran for seeds 1 to 3,000.
