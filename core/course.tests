import ./difficulty { CurvePoint, Difficulty }
import ./helpers {
  digest, expect_earliest_and_latest_get_across, expect_only_windows_get_across, grown,
  grown_from_seeds, joined,
}
import ./movement { Rect }
import ./samples {
  Sketches, SmallCourse, ending_at, frog, hard, paced, rising, runner, short_rhythm, steady_course,
  tightest_rhythm,
}
import ./section { Piece }

test "a rhythm becomes platforms, and presses on its own ticks" {
  var course = steady_course()
  section = course.build([
    Action.run(4),
    Action.jump(12, rise: 7),
    Action.jump(8, strength: :hop),
    Action.rest(6),
  ])
  expect section.jumps.map(jump => (jump.earliest(), jump.tick, jump.latest))
    == [(3, 4, 5), (15, 16, 17)]
  expect section.platforms() == [
    Rect { left: 0, right: 14, bottom: -4, top: 0 },
    Rect { left: 24, right: 50, bottom: 3, top: 7 },
    Rect { left: 60, right: 90, bottom: 3, top: 7 },
  ]

  inputs = section.inputs()
  expect inputs[4] == :jump(:full) and inputs[16] == :jump(:hop)
  expect section.replay(inputs) == frog.pose_at(Footing { tick: 30, x: 90, y: 7, arrival_speed: 3 })
  expect course.build([Action.rest(1)]).start == section.end
}

test "extra slack widens a window as far as the arc has room" {
  var course = steady_course()
  section =
    course.build([Action.run(9), Action.jump(20, extra_slack: 2), Action.jump(20, extra_slack: 50)])
  expect section.jumps.map(jump => jump.window()) == [5, 7]
}

test "each jump gets the window for its own tick, even where the curve eases" {
  var course = Course(frog, Curve([
    CurvePoint { tick: 10, difficulty: Difficulty { min_window: 1, beat: 4 } },
    CurvePoint { tick: 50, difficulty: Difficulty { min_window: 7, beat: 4 } },
  ]))

  section = course.build([Action.run(10), Action.jump(20), Action.jump(20), Action.jump(20)])
  expect section.jumps.map(jump => jump.window()) == [1, 4, 7]
}

test "a rhythm that the hero can't follow is refused with the reason, and changes nothing" {
  var course = steady_course()
  run = Action.run(4)
  expect course.build([]) fails :empty
  expect course.build([Action.jump(20)]) fails :misfit(0, :short_run_up(3))
  expect course.build([run, Action.jump(8)]) fails :misfit(1, :still_in_air(1))
  expect course.build([run, Action.jump(11), Action.jump(9)]) fails :misfit(2, :short_run_up(1))
  expect course.build([run, Action.jump(20, rise: 12)]) fails :misfit(1, :window_too_narrow(2))
  expect course.build([run, Action.jump(20, rise: Int.max_value())]) fails :misfit(
    1,
    :no_arc(:too_high),
  )
  expect course.build([run, Action.jump(20, rise: Int.min_value())]) fails :misfit(
    1,
    :no_arc(:too_long),
  )
  expect course.build([run, Action.rest(max_tick)]) fails :misfit(1, :end_of_world)
  expect course == steady_course()

  // This is the tightest rhythm that does fit.
  expect course.build([Action.run(3), Action.jump(12), Action.jump(9)]).jumps.size == 2
}

test "a hero that can't keep to the whole curve is refused at the start" {
  curve = Curve([
    CurvePoint { tick: 0, difficulty: Difficulty { min_window: 7, beat: 4 } },
    CurvePoint { tick: max_tick, difficulty: Difficulty { min_window: 8, beat: 4 } },
  ])

  expect Course(frog, curve) fails :window_too_narrow(1, 7)
  expect Course(Hero { ..frog, jump_speed: 1_000_000 }, curve) fails :no_arc(:too_long)
}

test "a course starts at the curve's speed for tick 0, rounded up" {
  speeds = [1, 33, 34, 100, 101, 1000].map(pace => {
    Course(frog, paced([(5, pace), (9, 100)])).end.arrival_speed
  })

  expect speeds == [1, 1, 2, 3, 4, 30]

  var course = Course(frog, paced([(0, 200)]))
  section = course.build([Action.run(4), Action.jump(10)])
  expect section.platforms().map(platform => (platform.left, platform.right)) == [(0, 30), (62, 84)]
  expect section.replay(section.inputs()) == frog.pose_at(section.end)
}

test "the first point that's too fast is named, once the jump and every window have passed" {
  swift = Hero { ..frog, run_speed: 500_000_000 }
  expect Course(swift, rising()) succeeds
  expect Course(swift, paced([(0, 100), (20, 201)])) fails :too_fast(1)
  expect Course(swift, paced([(0, 100), (20, 201), (30, 1000)])) fails :too_fast(1)

  // The speed would be 10^9 and a fraction, which rounds up.
  expect Course(Hero { ..frog, run_speed: 980_392_157 }, paced([(0, 102)])) fails :too_fast(0)

  curve = Curve([
    CurvePoint { tick: 0, difficulty: Difficulty { min_window: 3, beat: 4, pace: 201 } },
    CurvePoint { tick: 20, difficulty: Difficulty { min_window: 8, beat: 4 } },
  ])

  expect Course(swift, curve) fails :window_too_narrow(1, 7)
  expect Course(Hero { ..swift, jump_speed: 1_000_000 }, curve) fails :no_arc(:too_long)
}

test "a press outside its window misses, among a rhythm's other platforms and ceilings" (
  small: SmallCourse,
  sketches: Sketches,
) {
  var course = small.course()
  expect_only_windows_get_across(course.build(tightest_rhythm(course, sketches, _ => {})))
}

test "it misses in a grown section too" (small: SmallCourse, seed: Int) {
  var course = small.course(), rng = random.new(seed)
  expect_only_windows_get_across(course.grow(edit rng))
}

test "a refusal's message says what to change" {
  refusals: List<BadRhythm> = [
    :empty,
    :misfit(0, :short_run_up(1)),
    :misfit(1, :still_in_air(2)),
    :misfit(2, :window_too_narrow(3)),
    :misfit(3, :no_arc(:too_high)),
    :misfit(4, :gap_too_wide(16)),
  ]

  expect refusals.map(refusal => "{refusal}") == [
    "the rhythm has no actions",
    "action 0 doesn't fit: the run before the jump is 1 tick too short",
    "action 1 doesn't fit: the jump ends 2 ticks before the hero is sure to have landed",
    "action 2 doesn't fit: the difficulty asks for a wider window than this jump's 3 ticks",
    "action 3 doesn't fit: the hero can't jump that high",
    "action 4 doesn't fit: the jump's narrowest gap is 16, which is over the limit",
  ]

  expect "{Unplayable.window_too_narrow(1, 7)}"
    == "the hero's widest window is 7, and point 1 of the curve asks for more"
  expect "{Unplayable.too_fast(1)}" == "point 1 of the curve asks for a speed of over 1000000000"
  expect "{Unplayable.gap_too_wide(1, 224)}"
    == "no jump fits the gap limit at point 1 of the curve, and the whole curve needs a limit of 224"
}

// The words that a call is refused with, or none if it succeeds.
fn refusal_of<E: Shown>(call: fn() fails E) -> Text? {
  call() catch refusal { return "{refusal}" }
  none
}

test "a curve with no points, or with two at one tick, is refused in plain words" {
  expect refusal_of(() => { _ = paced([]) }) == "the curve has no points"
  expect refusal_of(() => { _ = paced([(5, 100), (5, 100)]) })
    == "point 1 of the curve isn't later than the one before it"
}

test "a section that doesn't come next is refused in plain words" {
  var course = steady_course(), section = course.build(short_rhythm)
  expect refusal_of(() => section.append(copy section))
    == "the second section doesn't continue the first"
}

test "a course or a jump that would be too long is refused in plain words" {
  var course = steady_course()
  expect refusal_of(() => {
    _ = course.build([Action.run(4), Action.jump(20, rise: -(10.pow(18)))])
  }) == "action 1 doesn't fit: the hero would be in the air for more than 1000000 ticks"

  _ = course.build(short_rhythm)
  expect refusal_of(() => { _ = course.build([Action.rest(max_tick)]) })
    == "action 0 doesn't fit: the course would leave the range of ticks or heights"

  var slow = Course(frog, Curve.steady(Difficulty { min_window: 3, beat: max_tick }))
  var rng = random.new(1)
  expect refusal_of(() => { _ = slow.grow(edit rng) })
    == "the course would leave the range of ticks or heights"
}

fn digest_of_seeds(curve: Curve) -> Text {
  digest(grown_from_seeds(Course(runner, curve), 30).flat_map(sections => sections))
}

// Games rely on their seeds. The first digest is of the courses from before a difficulty had a
// pace, and the second from before a course had a gap limit.
test "each seed still gives the course that it always has" {
  expect digest_of_seeds(ending_at(100))
    == "3f170aad0683070a66027255ece281e167375a9cd93eb17f67a0f91643e651b7"
  expect digest_of_seeds(ending_at(300))
    == "e3627766413764132448b05fde727d77ad44d2713e168bd7de77876de512f971"
}

test "README.md's course speeds up in its rests, and its earliest and latest presses cross it" {
  section = joined(grown(Course(runner, ending_at(200)), each(1..=20), 100))
  rests = section.cues.filter(cue => cue.action.move == :rest).map(cue => Int(cue.start.tick))
  fastest_from = rests.first_where(tick => tick >= 3600) else panic("the course is long enough")
  expect section.speed_at(0) == 48
  for tick in 1..=section.end.tick {
    (before, speed) = (section.speed_at(tick - 1), section.speed_at(tick))
    expect speed == before or (speed > before and rests.has(tick))
    expect tick < fastest_from or speed == 96
  }

  expect_earliest_and_latest_get_across(section)
}

test "an eight-hour course is replayed whole" {
  var course = Course(runner, Curve.steady(hard)), rng = random.new(1)
  var section = course.grow(edit rng)
  while section.end.tick < 8 * 3600 * 60 { section.append(course.grow(edit rng)) }
  expect section.replay(section.inputs()) == runner.pose_at(section.end)
}

// This runs out of steps if any of the calls goes over the whole section for each tick or piece.
test "a long section is built, furnished and played in time, whatever the order of its pieces" {
  count = 50_000
  action = each(Action.jump(60, has_ceiling: true), Action.rest(60))
  var course = Course(runner, Curve.steady(hard))
  var section = course.build([Action.run(60)] + List.filled(count, action))

  // One piece is beside the hero all the way, and the others aren't placed from left to right.
  sky = Rect { left: section.left(), right: section.right(), bottom: 9000, top: 9001 }
  section.place(Piece { kind: :ceiling, rect: sky })
  for index in 0..count {
    left = section.x_at(60 * (index * 7919 % count))
    section.place(Piece { kind: :decoration, rect: Rect { ..sky, left, right: left + 100 } })
  }

  expect section.replay(section.inputs()) == runner.pose_at(section.end)
}

// This runs out of steps if a call goes over all of the changes for each tick, action or piece.
test "so is one whose speed changes at every rest, with a question on each tick" {
  count = 50_000

  // The pace goes up or down by one for each bar of 70 ticks.
  curve = paced(List.filled_by(60, index => (70 * 900 * index, 100 + index % 2 * 900)))
  var course = Course(Hero { ..runner, run_speed: 100 }, curve)
  bar = [Action.rest(10), Action.jump(60, has_ceiling: true)]
  var section = course.build(List.filled_by(count, index => bar[index % 2]))
  for _ in 0..count / 2 { section.append(course.build(bar)) }
  expect section.speed_changes.size == count - 1

  for index in 0..count {
    left = section.x_at(70 * (index * 7919 % count))
    rect = Rect { left, right: left + 100, bottom: 9000, top: 9001 }
    section.place(Piece { kind: :decoration, rect })
  }

  for tick in 0..section.end.tick {
    expect section.x_at(tick + 1) == section.x_at(tick) + section.speed_at(tick)
  }

  expect section.replay(section.inputs()) == runner.pose_at(section.end)
}

test "a curve with a point on every tick of an hour gives the sections of a steady one" {
  curve = Curve(List.filled_by(216_000, tick => CurvePoint { tick, difficulty: hard }))
  var fine = Course(runner, curve), plain = Course(runner, Curve.steady(hard))
  if each(true, false) {
    var fine_rng = random.new(1), plain_rng = random.new(1)
    for _ in 0..2000 {
      expect fine.grow(edit fine_rng) == plain.grow(edit plain_rng)
    }
  } else {
    bar = [Action.run(30), Action.jump(60), Action.rest(12)]
    for _ in 0..2000 { expect fine.build(bar) == plain.build(bar) }
  }
}
