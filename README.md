# hopscotch
This Stet package makes the ground for an endless running game, and makes sure that your hero can cross it. You describe how the hero moves and how hard the game should be. The package chooses runs, jumps and rests, and builds platforms, gaps and ceilings around the hero's path. It also gives you inputs that cross that ground, and tells you how early or late each jump may be pressed.

## The words that it uses
- A **tick** is one step of your game, such as a sixtieth of a second. All times are in ticks.
- An **action** is a run, a jump or a rest that lasts for some ticks. A **rhythm** is a list of actions.
- A **rest** is a breather. The hero keeps running, on level ground with no ceiling.
- A jump is either a low **hop** or a **full** jump, and that's its **strength**. Its path through the air is its **arc**. Its **rise** is how far the landing is above the takeoff, so a climb has a positive rise and a drop has a negative one.
- A jump's **window** is the ticks on which a press is sure to get across. Its **slack** is how much of the window comes before or after the press that the package supplies.
- A **run-up** is the running before a window opens. It has to cover at least the hero's own width.
- A **phrase** is a rhythm that the package **grows** from random numbers. It plays a short pattern of runs and jumps, called a **motif**, varies it, and ends with a rest. Each of its actions lasts a whole number of **beats**, and you say how many ticks a beat has.
- A **curve** says how hard the game is at each tick.
- A **course** is the whole endless ground, which you get a **section** at a time. Each section comes from one phrase, or from a rhythm of your own.
- A **piece** is a ceiling, a decoration or an extra platform that's added to a section.

## Making a course
Make a project with `stet new game tool empty`. In its folder, run `stet add PATH games/hopscotch`, where PATH is this package's folder. Put this program in src/main.stet, and run it with `stet run src/main.stet`.

```stet
import games/hopscotch { Action, Course, Curve, CurvePoint, Difficulty, Hero, Piece, Rect }
import random

fn main() {
  // Any unit will do. These are sixteenths of a pixel, at 60 ticks a second.
  hero = Hero { run_speed: 48, jump_speed: 128, hop_speed: 90, gravity: 7, width: 160, height: 256 }
  easy = Difficulty { min_window: 12, beat: 24 }
  hard = Difficulty { min_window: 4, beat: 12, jump_percent: 80, ceiling_percent: 50, relief: 1600 }
  curve = Curve([
    CurvePoint { tick: 0, difficulty: easy },
    CurvePoint { tick: 3600, difficulty: hard },
  ])

  var course = Course(hero, curve), rng = random.new(1)

  // Open with a rhythm of your own, in ticks, and carry on with a random phrase.
  var section = course.build([Action.run(30), Action.jump(60, rise: 300), Action.rest(30)])
  section.append(course.grow(edit rng))

  jump = section.jumps[0]
  Console.print("press at {jump.tick}, or {jump.early_slack()} early, or {jump.late_slack()} late")

  pole = Rect { left: 2300, right: 2320, bottom: 0, top: 2000 }
  section.place(Piece { kind: :decoration, rect: pole }) catch e { Console.print("{e}") }

  Console.print("reached the end: {section.replay(section.inputs()) == hero.pose_at(section.end)}")
}
```
It makes two sections and joins them, shows the first jump's timing, tries to put a pole in that jump's way, and then plays the supplied inputs. It prints:
```text
press at 30, or 5 early, or 6 late
the piece obstructs jump 0
reached the end: true
```

A game goes on calling `course.grow` whenever it needs more ground. The same hero, curve and seed always give the same course.

There's also a demo that draws a course as text. In this package's folder, build it with `stet build demo/main.stet -o tmp/demo`, and run `tmp/demo 3`, where 3 is a seed. Below is one of its sections. `#` is a platform, `=` a ceiling, `|` a decoration and `.` the hero's arc. The last line is the rhythm, where `r` is a run, `J` a full jump, `h` a hop and `~` a rest.
```text
                                                               ==========
                        ==========        ==========               .
   ==========              ...               ...                 .....
     ....                 .. ..             .. ..               ..   ..
    .. | .               .  | ..           .    ..             ..     .
    .  |  .      ..     .   |  ..         .      ..    ....    .       .
   .   |  ..   .. ...   .   |   .         .       .   .    .  .        ..
==..   |   .  ..    .  .    |   ..       .        .. .  |  ####         ###############
  .    |    . .     ####    |    #########         ###  |
###         ###
r  J           h        J           r     J           h        J           r     ~
```

## The settings
All settings are whole numbers. A `Hero` has these, each from 1 to 10^9, in any unit of length that you like.

| Setting | What it means |
|-|-|
| `run_speed` | This is how far the hero runs in a tick, at a `pace` of 100. |
| `jump_speed` | A full jump starts with this upward speed. |
| `hop_speed` | A hop starts with this one, which can't be more than `jump_speed`. If they're equal, phrases have no hops. |
| `gravity` | The upward speed drops by this much on each tick. |
| `max_fall_speed` | The hero never falls faster than this. It's 10^9 if you leave it out. |
| `width`, `height` | The hero's body is a rectangle of this size. |

Each point of a curve has a tick and a `Difficulty`, with the settings below. Between two points, each setting follows a straight line and is rounded up. The curve is level before its first point and after its last.

| Setting | Range | Default | What it means |
|-|-|-|-|
| `min_window` | 1 to 4 × 10^9 | | No jump's window has fewer ticks than this. |
| `pace` | 1 to 1,000 | 100 | The hero's speed is this percentage of its `run_speed`, rounded up. |
| `beat` | 1 to 4 × 10^9 | | A beat has this many ticks. |
| `jump_percent` | 0 to 100 | 60 | This is the chance that an action of a motif is a jump and not a run. |
| `ceiling_percent` | 0 to 100 | 0 | This is the chance that a run or a jump has a ceiling. |
| `relief` | 0 to 10^9 | 0 | The ground wanders between height 0 and this. |

`min_window` and `pace` apply to your own rhythms too. The others only shape phrases, and a phrase takes them from the tick where it starts.

`jump_percent` isn't the share of jumps that a player sees. Unless it's 0, every motif has at least one jump, and a run is added before any jump that needs a run-up. For the hero above at a beat of 12, a setting of 1 gives 32% jumps, and 100 gives 72%.

A rhythm of your own is made of the actions below. Only `ticks` has to be given.

| Action | What it means |
|-|-|
| `Action.run(ticks, has_ceiling)` | The hero runs, under a ceiling if you ask for one. |
| `Action.jump(ticks, rise, strength, extra_slack, has_ceiling)` | The hero jumps on the first tick, and runs for whatever time is left after it lands. By default the jump is level and `:full`, with no ceiling. `extra_slack` adds ticks to `min_window`, as far as the arc has room. |
| `Action.rest(ticks)` | The hero rests, and takes up the curve's speed. |

An arc has room for a window if the earliest press clears the takeoff, the latest clears the landing, and running off the edge would drop the hero below the landing.

## Speeding up
The curve's `pace` sets the speed, and may fall as well as rise. A course starts at the curve's speed for tick 0, and takes up the curve's speed on the first tick of each rest. That holds until the next rest, across sections, so a rhythm with no rest keeps the speed that it started with.

Beats, windows and slack stay in ticks, and the ground stretches to suit. After a rest that changes the speed, the hero has to run its own width at the new speed before the next window opens, or `build` refuses the rhythm.

A game asks the section for each tick's speed, and gives that to `step`:
```stet
import games/hopscotch { Course, Curve, CurvePoint, Difficulty, Hero }
import random

fn main() {
  hero = Hero { run_speed: 48, jump_speed: 128, hop_speed: 90, gravity: 7, width: 160, height: 256 }
  curve = Curve([
    CurvePoint { tick: 0, difficulty: Difficulty { min_window: 12, beat: 24 } },
    CurvePoint { tick: 1200, difficulty: Difficulty { min_window: 4, beat: 12, pace: 200 } },
  ])

  var course = Course(hero, curve), rng = random.new(1)
  var pose = hero.pose_at(course.end)
  for _ in 0..3 {
    section = course.grow(edit rng)
    (solids, inputs) = (section.solids(), section.inputs())
    for tick in section.start.tick..section.end.tick {
      input = inputs[tick - section.start.tick]  // A game would ask its player.
      pose = hero.step(solids, pose, input, section.speed_at(tick)) else return
    }

    for change in section.speed_changes {
      Console.print("speed {change.speed} from tick {change.tick}, at {change.x}")
    }
  }

  Console.print("reached the end: {pose == hero.pose_at(course.end)}")
}
```
```text
speed 70 from tick 528, at 25344
speed 84 from tick 899, at 51314
speed 96 from tick 1222, at 78446
reached the end: true
```

## Limiting the gaps
Gaps stretch as the hero speeds up. To keep them narrow, give the course a gap limit, from 1 to 10^9. There's none if you leave it out. A gap runs from one platform's right edge to the next one's left edge, and placed pieces don't count.

```stet
import games/hopscotch { Action, Course, Curve, Difficulty, Hero }

fn main() {
  hero = Hero { run_speed: 48, jump_speed: 128, hop_speed: 90, gravity: 7, width: 160, height: 256 }
  curve = Curve.steady(Difficulty { min_window: 4, beat: 12, pace: 300 })

  // The screen shows 200 pixels ahead of the hero.
  var course = Course(hero, curve, gap_limit: 3200)
  jump = course.build([Action.run(30), Action.jump(60)]).jumps[0]
  gap = jump.landing_edge() - jump.takeoff_edge()
  Console.print("a window of {jump.window()}, and a gap of {gap}")

  _ = course.build([Action.run(30), Action.jump(90, rise: -2000)]) catch e { Console.print("{e}") }
}
```
```text
a window of 16, and a gap of 3184
action 1 doesn't fit: the jump's narrowest gap is 3472, which is over the limit
```

Where a gap would be wider than the limit, the jump's window is widened by the fewest ticks that bring it within. Other jumps keep their windows. The press stays on its action's first tick, and the slack, the edges, the ceiling and the space that pieces must leave clear follow from the wider window. So do the run-up and the time to land, which may need more ticks than your rhythm gave them.

If even the arc's widest window leaves too wide a gap, `build` refuses the action with `gap_too_wide`, which has the narrowest gap that the jump could have. That's checked after the room for `min_window`, and before the run-up. `grow` eases the jump instead, toward a full, level one.

A drop usually needs a wider gap than a climb of the same size. So that the ground can come down again, `grow` also halves a climb while a drop of the same size, strength and speed would have a narrowest gap over the limit. A climb from below height 0 isn't held back, so the ground still comes back from a pit. Your own rhythms may climb as far as they fit.

**High ground can still stay high.** Under a tight limit, ground that's already high comes down slowly, or not at all if no drop fits. Your own rhythm may have put it there, or climbs at a slower pace, or the curve may have lowered the relief. A very wide `min_window` can also hold the ground high, with or without a limit, since deep drops have no room for it.

**The landing can still be off the screen when the player jumps.** It's sure to be within the limit of the hero only by the window's last tick. In the example, it's 3,168 ahead then, but 4,320 at the supplied press and 5,328 at the earliest. A smaller limit brings it closer at the supplied press, but not at the earliest.

**A limit has to leave room for a jump.** No gap is narrower than the hero's width, or than twice its speed less its width. If the limit is below either at any point of the curve, `Course` refuses it with `gap_too_wide`, even where `jump_percent` is 0. The refusal has the first such point, and the least limit that the whole curve needs. For the hero above, that's 224 at a pace of 400, and 800 at 1,000. A curve that needs more than 10^9 can only be run with no limit.

## The calls
| Call | What it does |
|-|-|
| `Curve(points)`, `Curve.steady(difficulty)` | They make a curve from points in order of their ticks, or from one difficulty that never changes. |
| `Course(hero, curve, gap_limit)` | It starts a course at tick 0, position 0 and height 0. The gap limit can be left out. It fails if the curve ever asks for a wider window than the hero's jump can give, for a speed of over 10^9, or for one at which no jump fits the limit. |
| `course.grow(edit rng)` | It returns the next section, from a random phrase. It fails only when the course runs out of ticks, with `EndOfWorld`. A course keeps no sections, so drop each when it's behind the hero. |
| `course.build(rhythm)` | It returns the next section, from your own actions. If one doesn't fit, it fails and says which and why. |
| `section.platforms()`, `.pieces`, `.solids()` | They give the ground, the pieces (its ceilings and whatever you've placed), and both together. |
| `section.inputs()` | It gives one input for each tick: `:run`, `:jump(:hop)` or `:jump(:full)`. |
| `section.jumps` | It has each jump's `tick`, `early_slack()`, `late_slack()`, `window()` and `arc`. Ticks count from the start of the course. |
| `section.cues` | A cue is an action and the place where it starts. Use them for music, or for a checkpoint in a rest. |
| `section.speed_changes` | It has the `tick`, `x` and new `speed` of each rest that really changes the speed. |
| `section.speed_at(tick)`, `.x_at(tick)` | They say how far the hero moves on a tick, and where it is before it does, from the section's start on. At and past its end, its last speed holds. |
| `section.start`, `.end`, `course.end` | Each is a `Footing`, which has a `tick`, `x`, `y` and the `arrival_speed` that brought the hero there. A rest on that very tick may change the speed, so step by `speed_at`. |
| `section.place(piece)` | It adds a platform, a ceiling or a decoration. It fails if that's in the hero's way, or reaches outside the section. |
| `section.append(next)` | It joins two sections, with their changes of speed. It fails unless `next` is for the same hero and its `start` is this one's `end`, in position and speed too. It takes no notice of gap limits. A piece can then lie across the seam. |
| `hero.pose_at(footing)` | It gives the `Pose` of a hero that's standing there. A pose is the hero's position, its vertical speed and whether it's grounded. |
| `hero.step(solids, pose, input, run_speed)` | It plays one tick, and returns the next pose, or none for a crash. Its `run_speed` is the forward speed for that tick, so pass `section.speed_at(tick)` and not the hero's field of that name. |
| `section.replay(inputs)` | It plays many ticks from the section's start, in the same way. Falling down a gap isn't a crash, so compare the pose with `hero.pose_at(section.end)`. |

A course lasts up to 4 × 10^9 ticks, which is two years at 60 a second, and a jump lasts up to a million.

Growing a section for the hero above takes about 10 microseconds. The curve's points hardly change that, or the time to build one, though `Curve` and `Course` take time in step with them. `replay` takes about 3 milliseconds for each hour of that hero's course. `speed_at` and `x_at` are a binary search of the section's changes. `step` looks at every solid that it's given, so give it just the sections that are near the hero.

## The movement rules
The package's guarantees hold if your game moves its hero like this, which is what `hero.step` does. x is the front of the hero's body and y is its feet, with y growing upward. On each tick:

1. If the hero is grounded and the input is a jump, its vertical speed becomes `jump_speed` or `hop_speed`. Otherwise that speed drops by `gravity`, down to `-max_fall_speed`, which is 10^9 unless you set it.
2. The body moves right by that tick's speed, which is `section.speed_at(tick)`. With no pace given, it's always the hero's `run_speed`.
3. It then moves up or down by its vertical speed. If its feet would sink into the top of a solid, it stops there, grounded, with a vertical speed of 0. Otherwise it isn't grounded.

Any other overlap with a solid along the way is a crash, and sharing an edge isn't an overlap. Well-timed inputs never crash, so your game can treat walls and ceilings more kindly.

## What's proved
The compiler proves these for every hero, curve, gap limit and rhythm, and for any random numbers. A few calls could panic instead of answering, and the last part of this page names them.

**Crossing a section:**
- Once `step` has picked a vertical speed, it flies, lands or crashes exactly as movement rules 2 and 3 say.
- `replay` gives the same answer as calling `step` on each tick with all of the section's solids and that tick's `speed_at`, whatever the inputs.
- Replaying a section's inputs leaves the hero standing at its end, whatever pieces have been placed.
- So does pressing each jump once, at its own strength, anywhere within its early and late slack. That holds in any combination, and whatever the speeds.
- Each section can be joined to the one before it, and their inputs join too, so both of those hold for a whole course.
- Sections join exactly when they're for one hero and the second's `start` is the first's `end`. They keep their changes of speed, and a refusal changes nothing.
- A piece is accepted exactly when it's inside the section and clear of every run, and of the arc from every press in every window. A rejected piece changes nothing.

**A section's speeds**, joined or not:
- `x_at` goes from the section's start to its end, and moves right on each tick by `speed_at`.
- `speed_changes` has just the ticks on which the speed changes, each with the position and the speed there. The last speed holds at and past the end.
- The speed never changes between the opening of a jump's window and the last landing from it.

**What `grow` and `build` return**, where the curve's speed and `jump_percent` are those that `curve.at(tick)` gives:
- A course starts at the curve's speed for tick 0. The speed changes only on the first tick of a rest, and every rest has the curve's speed for that tick.
- A grown section has a jump exactly when the curve's `jump_percent` is above 0 where it starts.
- No window is narrower than the curve's `min_window` at the tick of its jump.
- No gap between two of a section's platforms is wider than the course's limit.
- No grown climb from height 0 or above is so large that a drop of the same size, strength and speed would have a narrowest gap over the limit. This covers drops that take up to a million ticks.
- A jump's window is its `min_window` plus its `extra_slack`, as far as its arc has room. Only a gap limit makes it wider, and then by the fewest ticks that will do. A grown jump's `extra_slack` is the one in its cue.
- The first cue starts where the section does, and each other where the one before it ends, in time, position and height. The section ends where its last cue does. From `build`, the cues are your actions, in order.
- The supplied presses are on just the ticks where the rhythm's jumps start. Each jump has its action's strength and rise, and has landed by the end of that action.

**Not getting stuck:**
- `Course`, `build` and `grow` always finish and never panic, given enough memory. In particular, the package's own ceilings are never in the way.
- `Curve` accepts points exactly when there's at least one and their ticks increase.
- `Course` accepts a hero exactly when its full, level jump takes at most a million ticks and has room for the window at every point of the curve, no point's speed is over 10^9, and that jump can keep to any gap limit at every point's speed.
- A limit is refused only if all else is in order. The refusal names the first point that it's too small for, and gives the least limit that's enough for every point.
- `build` accepts a rhythm exactly when it isn't empty and every action fits, and otherwise names the first that doesn't. An action has to end by the last tick. A jump also needs:
  - an arc that reaches its rise, and lands within a million ticks
  - room for `min_window`, and for a window wide enough to bring its gap within any limit
  - a run-up of the hero's width before its window opens, counted from the section's start, the last landing or the last change of speed, whichever is latest
  - time to land from the latest press
- `grow` returns a section until the course is near its last tick. For the hero above, at any pace, that's the first 99.3% of the 4 × 10^9. In general, it's while the course has 13 × (2,000,000 + 4 beats + a run-up at its present speed) ticks left.
- If `grow` or `build` fails, the course is unchanged, and so is its speed.

The compiler also checks that `Course`, `build` and `grow` read nothing but their arguments, so a seed always gives the same course.

## What's only tested
These are tried on examples or on generated inputs, and aren't proved. `stet prove` checks the proofs, and `stet test --scripts` runs the tests.

**Crossing a section:**
- `step` picks the vertical speed that movement rule 1 gives.
- A jump that's pressed outside its window misses, and so does leaving it out. That's tried among a section's platforms and ceilings, from the landing before each jump to its own. There may be other ways across, such as a full jump in place of a hop, or any piece that you place.
- A piece that's rejected as an obstruction really would change some well-timed replay.

**What `grow` and `build` return:**
- `curve.at` reads every setting off the straight line between two points, rounded up. That includes the `pace` and the `jump_percent` that the proofs rely on.
- `build` agrees with a plain model on the reason for a refusal and the numbers in it, on how a window is split into early and late slack, and on exactly where a gap's edges are.
- Each action that asks for a ceiling gets one of the right shape, if it has room.
- Phrases keep to the beat and the relief, and their runs and jumps ask for ceilings as often as `ceiling_percent` says.
- A grown jump's rise is halved only until its gap can meet the limit, and for a climb, until the matching drop's can.
- The limit also holds back a climb whose matching drop would take over a million ticks.
- Under a tight limit, the ground wanders over the whole of its relief. That's tried on one steady curve, for 20 seeds.
- Near the last tick, `grow` fails only if its phrase really wouldn't fit.
- The courses of 20 seeds match recorded ones, at a steady pace, at a rising one and under a gap limit.

**How long the calls take:**
- The time that `build`, `append`, `place` and `replay` take keeps in step with a section's length, and so does asking for the speed and the position on every tick.
- Growing or building a section on a curve of 216,000 points takes at most five times as long as on a curve of one or two.

## What's checked as it runs
`step` panics on a pose that's more than 8 × 10^18 from the origin or has a speed of over 10^18, and `replay` on more than 4 × 10^9 inputs. They're proved not to panic otherwise. `speed_at` and `x_at` panic on a tick before the section's start. A section's other calls aren't proved free of panics, and their arithmetic is checked on every call.
