// Tests of how a gap limit holds back climbs, and of the hilly ground that it leaves.
import random

import ./course { Course }
import ./difficulty { Curve, CurvePoint, Difficulty }
import ./helpers { digest, grown, grown_from_seeds, joined, spans }
import ./movement { Hero, Strength, max_length }
import ./rhythm { Action }
import ./samples { LimitedCourse, Small, SmallHero, balloon, ending_at, frog, runner }
import ./section { Section }

const hilly = Difficulty { min_window: 4, beat: 12, relief: 1600, pace: 300 }

fn rises(section: Section) -> List<Int> { section.jumps.map(jump => jump.arc.rise()) }

fn one_hilly_jump(rise: Int) -> Section {
  var course = Course(runner, Curve.steady(hilly), gap_limit: 1000)
  course.build([Action.run(30), Action.jump(60, rise)])
}

fn digest_at_triple_pace(gap_limit: Length?) -> Text {
  digest(grown_from_seeds(Course(runner, ending_at(300), gap_limit), 100).map(joined))
}

// The rise of a course's first jump. With a window of 1, every climb has room.
fn first_rise(hero: Hero, gap_limit: Length?, seed: Int) -> Int {
  curve = Curve.steady(Difficulty { min_window: 1, beat: 4, relief: max_length })
  grown(Course(hero, curve, gap_limit), seed, 1)[0].jumps[0].arc.rise()
}

test "a grown climb is halved only until the drop that would undo it is within the limit" {
  (limit, highest) = each((10, 7), (9, 3), (7, 3), (6, 1), (4, 1))
  free = List.filled_by(60, seed => first_rise(frog, none, seed))
  expect Set.of(free) == Set.of([0, 1, 3, 7])
  expect List.filled_by(60, seed => first_rise(frog, limit, seed))
    == free.map(rise => min(rise, highest))
}

test "a climb is held back from height 0, but not from just below it" {
  (built_rise, grown_rise) = each((0, 1), (-1, 3))
  curve = Curve.steady(Difficulty { min_window: 1, beat: 4, relief: 100 })
  var course = Course(frog, curve, gap_limit: 4), rng = random.new(5)
  _ = course.build([Action.run(10), Action.jump(14, rise: built_rise)])
  expect course.grow(edit rng).jumps[0].arc.rise() == grown_rise
}

test "the limit never refuses the drop that would undo a grown climb" (
  small: LimitedCourse,
  seed: Int,
) {
  var course = small.course(), rng = random.new(seed)
  for _ in 0..6 {
    before = copy course
    for jump in course.grow(edit rng).jumps.filter(jump => jump.arc.rise() > 0) {
      // The speed holds until the phrase's rest.
      var trial = copy before
      drop = Action.jump(1000, rise: -jump.arc.rise(), strength: jump.arc.strength)
      _ = trial.build([Action.run(1000), drop]) catch refusal {
        expect refusal is :misfit(1, :window_too_narrow(_))
      }
    }
  }
}

test "a drop's narrowest gap is the one that its arc gives, at either strength" (
  small: SmallHero,
  speed: Small,
  depth: [Small; 2],
) {
  hero = small.hero()
  drop = Arc(hero, each(Strength.all), -depth[0] * depth[1])
  expect narrowest_drop_gap(hero, speed, -drop.rise())
    == gap_width(drop, speed, drop.widest_window())
}

test "only the limit holds a climb back, even where the drop would be too long to make" {
  set_time_limit(120s)

  // A drop of d would leave a gap of 3d + 4. This seed starts with the steepest climb.
  (limit, rise) = each((max_length, 599_998), (1000, 292))
  expect first_rise(balloon, limit, 6) == rise
  expect Arc(balloon, :full, -rise) fails :too_long
}

test "under a tight limit, the ground wanders over the whole of its relief" {
  course = Course(runner, Curve.steady(hilly), gap_limit: 1000)
  sections = grown_from_seeds(course, 100).map(joined)
  expect sections.flat_map(rises).max() == 146
  expect sections.flat_map(rises).min() == -146

  landings = sections.flat_map(section => section.jumps.map(jump => jump.end.y))
  for quarter in 0..4 {
    count = landings.count(y => min(y / 400, 3) == quarter)
    expect 10 * landings.size <= 100 * count <= 45 * landings.size
  }
}

test "where no drop fits, the ground doesn't climb" {
  curve = Curve([
    CurvePoint { tick: 3600, difficulty: Difficulty { ..hilly, pace: 1000 } },
    CurvePoint { tick: 3601, difficulty: Difficulty { ..hilly, pace: 1000, relief: 0 } },
  ])

  var course = Course(Hero { ..runner, gravity: 1 }, curve, gap_limit: 1200)
  expect course.build([Action.run(300), Action.jump(600, rise: -1)]) fails :misfit(
    1,
    :gap_too_wide(1280),
  )

  for section in grown(course, 1, 100) {
    expect not section.jumps.is_empty()
    expect section.platforms().all(platform => platform.top == 0)
  }
}

test "a rhythm of your own may climb further than it could drop" {
  expect one_hilly_jump(600).jumps[0].window() == 27
  expect spans(one_hilly_jump(600)) == [(0, 6176), (7056, 12960)]
  expect one_hilly_jump(-146).jumps[0].window() == 33
  expect one_hilly_jump(-147) fails :misfit(1, :gap_too_wide(1024))
}

test "a climb out of a pit may be larger than any drop" {
  curve = Curve([
    CurvePoint { tick: 0, difficulty: Difficulty { min_window: 4, beat: 12 } },
    CurvePoint { tick: 100, difficulty: Difficulty { min_window: 4, beat: 12, pace: 300 } },
  ])

  var course = Course(runner, curve, gap_limit: 1000)
  _ = course.build([Action.run(30), Action.jump(90, rise: -1000), Action.rest(12)])
  sections = grown(course, 1, 10)
  expect sections[0].end.y == 0

  section = joined(sections)
  expect rises(section).max() == 630
  expect digest([section]) == "d50f8a4a3eb936061bc5b977ffda186dde373f1b84a060a8e0fecf688919ff71"
}

// This digest and the next are of the courses from before a limit held back any climb.
test "a limit that leaves room for every drop changes no climb" {
  expect digest_at_triple_pace(each(none, max_length))
    == "f9cbb0e3048f3663bc2a71ca50e7776aac627cedbdd0d8dd17546a4d69b3caa1"
}

test "a limit of 3,200 changes no climb of README.md's course at three times the pace" {
  expect digest_at_triple_pace(3200)
    == "fa6a98fdbb9511e70239c1cd41d2e3b61ab774cc800ad7a2c1bb3077a4e8321b"
}
