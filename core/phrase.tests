import sim

import ./course { Course }
import ./difficulty { Curve, CurvePoint, Pace }
import ./helpers { grown, joined, stepped }
import ./movement { Pose, Rect }
import ./samples { Magnitude, Small, SmallHero, balloon, busy, frog, hero_of, paced }

fn grown_actions(hero: Hero, difficulty: Difficulty, seed: Int, count: Int) -> List<Action> {
  grown(Course(hero, Curve.steady(difficulty)), seed, count)
    .flat_map(section => section.cues.map(cue => cue.action))
}

data SmallDifficulty {
  min_window: Small,
  beat: Small,
  jump_percent: Percent,
  ceiling_percent: Percent,
  pace: Pace?,
}

fn SmallDifficulty.suited_to(self, hero: Hero) -> Difficulty {
  min_window = min(@min_window, Arc(hero, :full, 0).widest_window())
  Difficulty {
    min_window,
    beat: @beat,
    jump_percent: @jump_percent,
    ceiling_percent: @ceiling_percent,
    relief: 20,
    pace: @pace else 100,
  }
}

test "any hero can cross whatever grows, within the difficulty" (
  small: SmallHero,
  ends: [SmallDifficulty; 2],
  seed: Int,
) {
  hero = small.hero()
  curve = Curve([
    CurvePoint { tick: 20, difficulty: ends[0].suited_to(hero) },
    CurvePoint { tick: 200, difficulty: ends[1].suited_to(hero) },
  ])

  sections = grown(Course(hero, curve), seed, 4)
  solids = sections.flat_map(section => section.solids())
  var pose = hero.pose_at(sections[0].start)
  for section in sections {
    pose = stepped(section, solids, pose, section.inputs())
    expect pose == hero.pose_at(section.end)
    expect section.jumps.all(jump => jump.window() >= curve.at(jump.tick).min_window)
    expect section.platforms().all(platform => 0 <= platform.top <= 20)
    expect section.cues.all(cue => cue.action.ticks % curve.at(section.start.tick).beat == 0)
    rest = section.cues.last() else panic("a section has cues")
    expect rest.action.move == :rest
    expect section.speed_changes.all(change => change.tick == rest.start.tick)
    expect section.end.arrival_speed == (hero.run_speed * curve.at(rest.start.tick).pace + 99) / 100
  }
}

// A difficulty whose window is a share of the hero's widest, and whose relief may be 0.
data Setting {
  window: Percent,
  beat: Small,
  jumps: Percent,
  ceilings: Percent,
  relief: Magnitude?,
  pace: Pace?,
}

test "a long course grows for a hero of any size, as its window, relief and pace swing about" (
  numbers: [Magnitude; 7],
  settings: [Setting; 4],
  seed: Int,
) {
  hero = hero_of(numbers)
  widest = Arc(hero, :full, 0).widest_window()
  curve = Curve(List.filled_by(8, index => {
    setting = settings[index % 4]
    CurvePoint {
      tick: 100 * index * index,
      difficulty: Difficulty {
        min_window: max(widest * setting.window / 100, 1),
        beat: setting.beat,
        jump_percent: setting.jumps,
        ceiling_percent: setting.ceilings,
        relief: setting.relief?.value() else 0,
        pace: min(setting.pace else 100, 100 * max_length / hero.run_speed),
      },
    }
  }))

  var pose = Pose { x: 0, y: 0, vertical_speed: 0, is_grounded: true }
  for section in grown(Course(hero, curve), seed, 30) {
    pose = stepped(section, section.solids(), pose, section.inputs())
    expect pose == hero.pose_at(section.end)

    // If the relief has shrunk, the ground may start above it, but doesn't go higher.
    difficulty = curve.at(section.start.tick)
    highest = max(section.start.y, difficulty.relief)
    expect section.platforms().all(platform => 0 <= platform.top <= highest)
    expect section.jumps.all(jump => jump.window() >= curve.at(jump.tick).min_window)
    expect section.cues.all(cue => cue.action.ticks % difficulty.beat == 0)
  }
}

test "a hero whose level jump is the longest allowed still gets a section" {
  set_time_limit(120s)

  expect Arc(balloon, :full, 0).ticks() == max_air_ticks
  expect Arc(balloon, :full, -1) fails :too_long
  stronger = Hero { ..balloon, jump_speed: balloon.jump_speed + 1 }
  expect Course(stronger, Curve.steady(busy)) fails :no_arc(:too_long)

  // The ground starts above the relief, so the phrase would like to drop.
  var course = Course(balloon, Curve.steady(busy)), rng = random.new(1)
  _ = course.build([Action.run(4), Action.jump(max_air_ticks, rise: 1000)])
  section = course.grow(edit rng)
  expect not section.jumps.is_empty() and section.end.y == 1000
}

test "a phrase is refused only if it would itself pass the last tick" (
  small: SmallHero,
  wanted: SmallDifficulty,
  seed: Int,
) {
  hero = small.hero()
  curve = Curve.steady(wanted.suited_to(hero))
  ticks = grown(Course(hero, curve), seed, 1)[0].end.tick
  for room in [ticks, ticks - 1, Sim.below(ticks)] {
    var course = Course(hero, copy curve), rng = random.new(seed)
    _ = course.build([Action.rest(max_tick - room)])
    if room == ticks {
      expect course.grow(edit rng).end.tick == max_tick
    } else {
      expect course.grow(edit rng) fails EndOfWorld {}
    }
  }
}

test "a beat that's too long for a phrase to fit is a failure and not a panic" (seed: Int) {
  course = Course(frog, Curve.steady(Difficulty { ..busy, beat: max_tick }))
  expect grown(course, seed, 1) fails EndOfWorld {}
}

test "a grown section can be built again from its rhythm" (seed: Int) {
  section = grown(Course(frog, Curve.steady(busy)), seed, 1)[0]
  var course = Course(frog, Curve.steady(busy))
  expect course.build(section.cues.map(cue => cue.action)) == section
}

test "phrases use every kind of jump, and ceilings" {
  sections = grown(Course(frog, Curve.steady(busy)), 1, 20)
  jumps = sections.flat_map(section => copy section.jumps)
  expect Set.of(jumps.map(jump => (jump.arc.strength, jump.arc.rise().sign()))).size == 6
  expect Set.of(jumps.map(jump => jump.window())) == Set.of([2, 3])
  expect sections.any(section => not section.pieces.is_empty())
}

test "chances of 0 give phrases with no jumps and no ceilings" {
  calm = Difficulty { ..busy, jump_percent: 0, ceiling_percent: 0 }
  expect grown(Course(frog, Curve.steady(calm)), 1, 50).all(section => section.solids().size == 1)
}

test "the run-up to a phrase's first jump can have a ceiling" {
  tunnel = Difficulty { min_window: 2, beat: 12, jump_percent: 100, ceiling_percent: 100 }
  section = grown(Course(frog, Curve.steady(tunnel)), 1, 1)[0]
  expect section.cues[0].action == Action.run(12, has_ceiling: true)
  expect section.pieces[0].rect == Rect { left: 0, right: 32, bottom: 10, top: 14 }
}

test "at a chance of 0 or 100, no run or jump has a ceiling, or all of them do" (
  small: SmallHero,
  wanted: SmallDifficulty,
  is_covered: Bool,
  seed: Int,
) {
  hero = small.hero()
  difficulty = Difficulty {
    ..wanted.suited_to(hero),
    ceiling_percent: if is_covered { 100 } else { 0 },
  }

  for action in grown_actions(hero, difficulty, seed, 4) {
    expect action.has_ceiling == (is_covered and action.move != :rest)
  }
}

test "at a chance between 0 and 100, runs and jumps each get their share of ceilings" {
  difficulty = Difficulty {
    ..busy,
    jump_percent: each(20, 60, 100),
    ceiling_percent: each(10, 50, 90),
  }

  actions = grown_actions(frog, difficulty, 1, 1000)
  runs = actions.filter(action => action.move == :run)
  jumps = actions.filter(action => action.move is :jump(_))
  for kind in [runs, jumps] {
    percent = 100 * kind.count(action => action.has_ceiling) / kind.size
    expect (percent - difficulty.ceiling_percent).abs() <= 4
  }
}

test "even the smallest chance of a jump puts one in every phrase" {
  rare = Difficulty { ..busy, jump_percent: 1 }
  expect grown(Course(frog, Curve.steady(rare)), 1, 50).all(section => not section.jumps.is_empty())
}

test "extra slack doesn't use up a gap" {
  sections = grown(Course(frog, Curve.steady(Difficulty { min_window: 5, beat: 4 })), 1, 50)
  full_jumps =
    sections.flat_map(section => section.jumps.filter(jump => jump.arc.strength == :full))
  expect full_jumps.all(jump => jump.window() < jump.arc.widest_window())
}

test "a hop that has no room for the window becomes a full jump" {
  (min_window, hops, full_jumps) = each((5, 141, 147), (6, 0, 288))
  strengths = grown(Course(frog, Curve.steady(Difficulty { min_window, beat: 4 })), 1, 50)
    .flat_map(section => section.jumps.map(jump => jump.arc.strength))
  expect strengths.count(strength => strength == :hop) == hops
  expect strengths.count(strength => strength == :full) == full_jumps
}

test "a hero with one kind of jump is never asked to hop" {
  sections = grown(Course(Hero { ..frog, hop_speed: frog.jump_speed }, Curve.steady(busy)), 1, 20)
  expect not sections.any(section => section.inputs().has(:jump(:hop)))
}

test "the ground comes back from a deep drop" {
  var course = Course(frog, Curve.steady(busy)), rng = random.new(1)
  _ = course.build([Action.run(4), Action.jump(40, rise: -100)])
  for _ in 0..30 { _ = course.grow(edit rng) }
  expect 0 <= course.end.y <= busy.relief
}

test "the largest hero runs to the end of the world, which is a failure and not a panic" {
  size = max_length
  giant = Hero {
    run_speed: size,
    jump_speed: size,
    hop_speed: size,
    gravity: size / 4,
    width: size,
    height: size,
  }

  var course = Course(giant, Curve.steady(Difficulty { ..busy, relief: size })), rng = random.new(1)
  _ = course.build([Action.rest(max_tick - 1000)])
  section = course.grow(edit rng)
  expect section.replay(section.inputs()) == giant.pose_at(section.end)

  _ = course.build([Action.rest(max_tick - course.end.tick - each(0..20))])
  end = course.end
  expect course.grow(edit rng) fails EndOfWorld {}
  expect course.end == end
}

test "a course that swings between the slowest and the fastest pace keeps growing" (seed: Int) {
  hero = Hero { ..frog, run_speed: each(1, 100, max_length / 10), width: each(1, 2000) }
  curve = paced(List.filled_by(200, index => (100 * index, if index % 4 < 2 { 1000 } else { 1 })))
  section = joined(grown(Course(hero, curve), seed, 9))
  expect section.replay(section.inputs()) == hero.pose_at(section.end)
}

test "a hero at the top speed can be played past the last tick" {
  hero = Hero { ..frog, run_speed: max_length / 10 }
  var course = Course(hero, paced([(0, 1000), (max_tick - 2, 1000), (max_tick - 1, 999)]))
  _ = course.build([Action.rest(max_tick - 1)])
  section = course.build([Action.rest(1)])
  expect section.x_at(max_tick) == max_tick * max_length - 1_000_000
  expect section.replay([:run, :run, :run])?.x == section.end.x + 2 * 999_000_000
}
