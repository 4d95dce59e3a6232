// Tests of a course's gap limit. Those of the climbs that it holds back are in climbs.tests, and
// layout.tests compares it with a model along with the rest of `build`.
import random

import ./course { Course }
import ./difficulty { Curve, CurvePoint, Difficulty, Percent, Ticks }
import ./helpers {
  expect_earliest_and_latest_get_across, expect_only_windows_get_across, gaps, grown, joined, spans,
}
import ./movement { Input, Pose, Rect, Strength, max_length }
import ./rhythm { Action }
import ./samples {
  LimitedCourse, Magnitude, Sketches, built, busy, ending_at, frog, hero_of, least_limit, paced,
  rising, runner, steady_course, tightest_rhythm,
}
import ./section { Piece, Section }

// Each jump's press, early slack and late slack.
fn timings(section: Section) -> List<(Int, Int, Int)> {
  section.jumps.map(jump => (Int(jump.tick), jump.early_slack(), jump.late_slack()))
}

// The frog's narrowest gaps at these points are 4, 8 and 14.
fn tripling(jump_percent: Percent, last_window: Ticks = 3) -> Curve {
  first = Difficulty { min_window: 3, beat: 4, jump_percent }
  Curve([
    CurvePoint { tick: 0, difficulty: first },
    CurvePoint { tick: 20, difficulty: Difficulty { ..first, pace: 200 } },
    CurvePoint { tick: 40, difficulty: Difficulty { ..first, pace: 300, min_window: last_window } },
  ])
}

// The strength and rise of each jump in phrases that start far above their relief.
fn descent(gap_limit: Length?) -> List<(Strength, Int)> {
  var course = steady_course(gap_limit)
  for _ in 0..200 { _ = course.build([Action.run(10), Action.jump(14, rise: 6)]) }
  joined(grown(course, 1, 20)).jumps.map(jump => (jump.arc.strength, jump.arc.rise()))
}

test "a window is widened by the fewest ticks that bring its gap within the limit" {
  rhythm = [Action.run(10), Action.jump(14)]
  expect timings(built(rhythm)) == [(10, 1, 1)]
  expect spans(built(rhythm)) == [(0, 32), (48, 72)]
  expect built(rhythm, gap_limit: 16) == built(rhythm)

  expect timings(built(rhythm, gap_limit: 15)) == [(10, 1, 2)]
  expect spans(built(rhythm, gap_limit: 15)) == [(0, 35), (48, 72)]

  expect timings(built(rhythm, gap_limit: 10)) == [(10, 2, 2)]
  expect spans(built(rhythm, gap_limit: 10)) == [(0, 35), (45, 72)]
}

test "a jump that extra slack has brought within the limit keeps its window" {
  rhythm = [Action.run(10), Action.jump(14, extra_slack: 3)]
  section = built(rhythm, gap_limit: 10)
  expect section == built(rhythm)
  expect section.jumps[0].window() == 6
  expect spans(section) == [(0, 38), (45, 72)]
}

test "a widened window needs its own run-up and time to land" {
  (early, brief) = ([Action.run(3), Action.jump(10)], [Action.run(4), Action.jump(9)])
  expect built(early) succeeds
  expect built(brief) succeeds
  expect built(early, gap_limit: 10) fails :misfit(1, :short_run_up(1))
  expect built(brief, gap_limit: 10) fails :misfit(1, :still_in_air(1))
}

test "only the presses in a window get across, when a gap limit has widened it" (
  limited: LimitedCourse,
  sketches: Sketches,
  seed: Int,
) {
  var course = limited.course(), rng = random.new(seed)
  expect_only_windows_get_across(course.build(tightest_rhythm(course, sketches, _ => {})))
  expect_only_windows_get_across(course.grow(edit rng))
}

test "each gap is measured at the speed in force, and its ceiling follows the wider window" {
  var course = Course(frog, rising(), gap_limit: 16)
  section = course.build([
    Action.run(4),
    Action.jump(10),
    Action.rest(4),
    Action.jump(12, has_ceiling: true),
    Action.rest(2),
  ])

  expect section.speed_changes.map(change => (change.tick, change.speed)) == [(14, 6)]
  expect timings(section) == [(4, 1, 1), (18, 2, 3)]
  expect spans(section) == [(0, 14), (30, 84), (98, 150)]
  expect section.pieces.map(piece => piece.rect)
    == [Rect { left: 66, right: 132, bottom: 22, top: 26 }]

  var inputs = List.filled(32, Input.run)
  inputs[each(3..=5)] = :jump(:full)
  inputs[each(16..=21)] = :jump(:full)
  expect section.replay(inputs) == Pose { x: 150, y: 0, vertical_speed: 0, is_grounded: true }
}

test "a hop's gap and ceiling follow the window that the limit gives it" {
  (limit, window, takeoff, landing, ceiling_right) =
    each((10, 3, 32, 42, 51), (9, 4, 35, 42, 54), (6, 5, 35, 39, 54))
  section = built([Action.run(10), Action.jump(12, strength: :hop, has_ceiling: true)], limit)
  expect section.jumps[0].window() == window
  expect spans(section) == [(0, takeoff), (landing, 66)]
  expect section.pieces.map(piece => piece.rect)
    == [Rect { left: 30, right: ceiling_right, bottom: 16, top: 20 }]
}

test "a piece has to leave clear the presses that the limit added" {
  // Only a press at tick 12 has the hero's head this high so far along.
  block = Piece { kind: :decoration, rect: Rect { left: 50, right: 51, bottom: 19, top: 30 } }
  rhythm = [Action.run(10), Action.jump(14)]
  var plain = built(rhythm), widened = built(rhythm, gap_limit: 15)
  expect plain.place(block) succeeds
  expect widened.place(block) fails :obstructs_jump(0)
}

test "having no limit isn't the same as having the largest" {
  swift = Hero { ..frog, run_speed: max_length / 2 }
  rhythm = [Action.run(10), Action.jump(14)]
  var free = Course(swift, paced([(0, 100)])), held = Course(swift, paced([(0, 100)]), max_length)
  expect gaps(free.build(rhythm)) == [3 * max_length - 4]
  expect gaps(held.build(rhythm)) == [max_length - 4]
}

test "sections join whatever their limits" {
  rhythm = [Action.run(10), Action.jump(14)]
  var section = built(rhythm, gap_limit: 10), unlimited = steady_course()
  _ = unlimited.build(rhythm)
  section.append(unlimited.build(rhythm))
  expect spans(section) == [(0, 35), (45, 104), (120, 144)]
}

test "a jump whose widest window leaves too wide a gap is refused, and changes nothing" {
  drop = Action.jump(20, rise: -20)
  section = built([Action.run(10), drop], gap_limit: 16)
  expect section.jumps[0].window() == 5
  expect spans(section) == [(0, 35), (51, 90)]

  var course = steady_course(gap_limit: 15)
  expect course.build([Action.run(10), drop]) fails :misfit(1, :gap_too_wide(16))
  expect course.end.tick == 0 and course == steady_course(gap_limit: 15)
}

test "the gap is checked after the room for the window, and before the run-up" {
  expect built([Action.run(10), Action.jump(20, rise: 12)], gap_limit: 4) fails :misfit(
    1,
    :window_too_narrow(2),
  )
  expect built([Action.run(1), Action.jump(20, rise: -20)], gap_limit: 15) fails :misfit(
    1,
    :gap_too_wide(16),
  )
}

// The frog's narrowest gap is 4, for a full, level jump with a window of 7.
test "a limit that no jump can meet is refused at the start" {
  expect gaps(built([Action.run(10), Action.jump(14)], gap_limit: 4)) == [4]
  expect steady_course(gap_limit: each(1..4)) fails :gap_too_wide(0, 4)
}

test "the refusal names the first point that's too fast to jump, and the limit that all need" {
  curve = tripling(jump_percent: each(60, 0))
  (limit, point) = each((3, 0), (4, 1), (7, 1), (8, 2), (13, 2))
  expect Course(frog, curve, limit) fails :gap_too_wide(point, 14)
  expect Course(frog, curve, 14) succeeds
}

test "the limit is checked after the jump, every window and every speed" {
  expect Course(Hero { ..frog, jump_speed: 1_000_000 }, tripling(60), 3) fails :no_arc(:too_long)
  expect Course(frog, tripling(60, last_window: 8), 3) fails :window_too_narrow(2, 7)
  expect Course(Hero { ..frog, run_speed: max_length / 2 }, tripling(60), 3) fails :too_fast(2)
}

test "a curve that's too fast to jump for a while is refused, though it slows again" {
  // The narrowest gap is 4 at speed 3, and 20 at speed 12.
  curve = paced([(200, 100), (201, 400), (600, 400), (601, 100)])
  expect Course(frog, curve, gap_limit: 19) fails :gap_too_wide(1, 20)

  var course = Course(frog, curve, gap_limit: 20), rng = random.new(each(1..=5))
  var speeds = List<Int>()
  while course.end.tick < 1200 {
    section = course.grow(edit rng)
    expect not section.jumps.is_empty() and gaps(section).all(gap => gap <= 20)
    expect section.replay(section.inputs()) == frog.pose_at(section.end)
    speeds.push(section.start.arrival_speed)
  }

  speeds.dedup()
  expect speeds == [3, 12, 3]
}

test "a limit that would take the jumps away at four times the pace is refused at the start" {
  expect Course(runner, ending_at(400), gap_limit: each(200, 223)) fails :gap_too_wide(1, 224)
  expect Course(runner, ending_at(400), gap_limit: 159) fails :gap_too_wide(0, 224)

  sections = grown(Course(runner, ending_at(400), gap_limit: 224), 1, 100)
  expect sections.all(section => not section.jumps.is_empty())
}

test "a hero that's too fast for the largest limit can still run with none" {
  swift = Hero { ..frog, run_speed: 600_000_000 }
  expect Course(swift, paced([(0, 100)]), max_length) fails :gap_too_wide(0, 1_199_999_996)
  expect Course(swift, paced([(0, 100)])) succeeds
}

test "any limit is accepted, or else has to be raised only once" (small: LimitedCourse) {
  free = small.small.course()
  least = least_limit(free.hero, free.curve)
  _ = Course(free.hero, free.curve, small.wanted_limit()) catch refusal {
    expect refusal is :gap_too_wide(_, needed) and needed == least
    expect small.wanted_limit() < least
    expect Course(free.hero, free.curve, least) succeeds
    return
  }

  expect small.wanted_limit() >= least
}

// At their narrowest, a drop of 7 leaves a gap of 10, one of 3 leaves 7, and one of 1 leaves 4.
test "a grown jump's rise is halved until its gap is within the limit" {
  free = descent(none)
  expect Set.of(free.map(((_, rise)) => rise)) == Set.of([-7, -3, -1, 0])

  (limit, deepest) = each((10, -7), (9, -3), (7, -3), (6, -1), (4, -1))
  expect descent(limit) == free.map(((strength, rise)) => (strength, max(rise, deepest)))
}

test "whatever grows keeps to the limit, and has a jump" (small: LimitedCourse, seed: Int) {
  var course = small.course(), rng = random.new(seed)
  for _ in 0..6 {
    var before = copy course
    section = course.grow(edit rng)
    expect gaps(section).all(gap => gap <= small.limit())
    expect section.replay(section.inputs()) == course.hero.pose_at(section.end)
    expect before.build(section.cues.map(cue => cue.action)) == section
    expect not section.jumps.is_empty()
  }
}

test "a limit keeps README.md's course to gaps of 200 pixels at three times the pace" {
  seed = each(1..=20)
  free = joined(grown(Course(runner, ending_at(300)), seed, 100))
  expect gaps(free).any(gap => gap > 3200)
  expect joined(grown(Course(runner, ending_at(300), max_length), seed, 100)) == free

  section = joined(grown(Course(runner, ending_at(300), gap_limit: 3200), seed, 100))
  expect section.jumps.size >= 100
  expect gaps(section).all(gap => gap <= 3200)
  expect_earliest_and_latest_get_across(section)
}

test "a hero of any size keeps to a gap limit of any size, unless no jump can fit it" (
  numbers: [Magnitude; 7],
  limit: Magnitude,
  seed: Int,
) {
  hero = hero_of(numbers)
  curve = Curve.steady(Difficulty { ..busy, min_window: 1, relief: max_length })
  least = least_limit(hero, curve)
  if limit.value() < least {
    expect Course(hero, curve, limit.value()) fails :gap_too_wide(0, least)
    return
  }

  for section in grown(Course(hero, curve, limit.value()), seed, 5) {
    expect gaps(section).all(gap => gap <= limit.value())
    expect section.replay(section.inputs()) == hero.pose_at(section.end)
    expect not section.jumps.is_empty()
  }
}
