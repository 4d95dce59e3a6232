import ./course { Course }
import ./difficulty { Curve, CurvePoint }
import ./movement { Hero, max_length, max_tick }
import ./samples { Small, SmallHero, frog }
import ./section { Section }

const busy = Difficulty {
  min_window: 2,
  beat: 4,
  jump_percent: 80,
  ceiling_percent: 40,
  relief: 20,
}

fn grown(hero: Hero, curve: Curve, seed: Int, count: Int) -> List<Section> {
  var course = Course(hero, copy curve), rng = random.new(seed), sections = List<Section>()
  for _ in 0..count { sections.push(course.grow(edit rng)) }
  sections
}

data SmallDifficulty {
  min_window: Small,
  beat: Small,
  jump_percent: Percent,
  ceiling_percent: Percent,
}

fn SmallDifficulty.suited_to(self, hero: Hero) -> Difficulty {
  min_window = min(@min_window, Arc(hero, :full, 0).widest_window())
  Difficulty {
    min_window,
    beat: @beat,
    jump_percent: @jump_percent,
    ceiling_percent: @ceiling_percent,
    relief: 20,
  }
}

test "any hero can cross whatever grows, within the difficulty" (
  small: SmallHero,
  ends: [SmallDifficulty; 2],
  seed: Int,
) {
  hero = small.hero()
  curve = Curve([
    CurvePoint { tick: 20, difficulty: ends[0].suited_to(hero) },
    CurvePoint { tick: 200, difficulty: ends[1].suited_to(hero) },
  ])

  sections = grown(hero, curve, seed, 4)
  solids = sections.flat_map(section => section.solids())
  var pose = hero.pose_at(sections[0].start)
  for section in sections {
    for input in section.inputs() { pose = hero.step(solids, pose, input) else panic("crashed") }
    expect pose == hero.pose_at(section.end)
    expect section.jumps.all(jump => jump.window() >= curve.at(jump.tick).min_window)
    expect section.platforms().all(platform => 0 <= platform.top <= 20)
    expect section.cues.all(cue => cue.action.ticks % curve.at(section.start.tick).beat == 0)
    expect section.cues.last()?.action.move == :rest
  }
}

test "a seed always gives the same course, and another seed a different one" {
  curve = Curve.steady(busy)
  expect grown(frog, curve, 1, 5) == grown(frog, curve, 1, 5)
  expect grown(frog, curve, 1, 5) != grown(frog, curve, 2, 5)
}

test "a grown section can be built again from its rhythm" (seed: Int) {
  section = grown(frog, Curve.steady(busy), seed, 1)[0]
  var course = Course(frog, Curve.steady(busy))
  expect course.build(section.cues.map(cue => cue.action)) == section
}

test "phrases use every kind of jump, and ceilings" {
  sections = grown(frog, Curve.steady(busy), 1, 20)
  jumps = sections.flat_map(section => copy section.jumps)
  expect Set.of(jumps.map(jump => (jump.arc.strength, jump.arc.rise().sign()))).size == 6
  expect Set.of(jumps.map(jump => jump.window())) == Set.of([2, 3])
  expect sections.any(section => not section.pieces.is_empty())
}

test "a chance of 0 means never" {
  calm = Difficulty { ..busy, jump_percent: 0, ceiling_percent: 0 }
  expect grown(frog, Curve.steady(calm), 1, 50).all(section => section.solids().size == 1)
}

test "any other chance of a jump puts one in every phrase" {
  rare = Difficulty { ..busy, jump_percent: 1 }
  expect grown(frog, Curve.steady(rare), 1, 50).all(section => not section.jumps.is_empty())
}

test "extra slack doesn't use up a gap" {
  sections = grown(frog, Curve.steady(Difficulty { min_window: 5, beat: 4 }), 1, 50)
  full_jumps =
    sections.flat_map(section => section.jumps.filter(jump => jump.arc.strength == :full))
  expect full_jumps.all(jump => jump.window() < jump.arc.widest_window())
}

test "a hero with one kind of jump is never asked to hop" {
  sections = grown(Hero { ..frog, hop_speed: frog.jump_speed }, Curve.steady(busy), 1, 20)
  expect not sections.any(section => section.inputs().has(:jump(:hop)))
}

test "the ground comes back from a deep drop" {
  var course = Course(frog, Curve.steady(busy)), rng = random.new(1)
  _ = course.build([Action.run(4), Action.jump(40, rise: -100)])
  for _ in 0..30 { _ = course.grow(edit rng) }
  expect 0 <= course.end.y <= busy.relief
}

test "the largest hero runs to the end of the world, which is a failure and not a panic" {
  size = max_length
  giant = Hero {
    run_speed: size,
    jump_speed: size,
    hop_speed: size,
    gravity: size / 4,
    width: size,
    height: size,
  }

  var course = Course(giant, Curve.steady(Difficulty { ..busy, relief: size })), rng = random.new(1)
  _ = course.build([Action.rest(max_tick - 1000)])
  section = course.grow(edit rng)
  expect section.replay(section.inputs()) == giant.pose_at(section.end)

  _ = course.build([Action.rest(max_tick - course.end.tick - each(0..20))])
  end = course.end
  expect course.grow(edit rng) fails EndOfWorld {}
  expect course.end == end
}
