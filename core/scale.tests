// Tests of long sections and long curves. test/long_curves.stet also times the curves.
import random

import ./course { Course }
import ./difficulty { Curve, CurvePoint }
import ./movement { Hero, Rect }
import ./rhythm { Action }
import ./samples { hard, paced, runner }
import ./section { Piece }

test "an eight-hour course is replayed whole" {
  var course = Course(runner, Curve.steady(hard)), rng = random.new(1)
  var section = course.grow(edit rng)
  while section.end.tick < 8 * 3600 * 60 { section.append(course.grow(edit rng)) }
  expect section.replay(section.inputs()) == runner.pose_at(section.end)
}

// This runs out of steps if any of the calls goes over the whole section for each tick or piece.
test "a long section is built, furnished and played in time, whatever the order of its pieces" {
  count = 50_000
  action = each(Action.jump(60, has_ceiling: true), Action.rest(60))
  var course = Course(runner, Curve.steady(hard))
  var section = course.build([Action.run(60)] + List.filled(count, action))

  // One piece is beside the hero all the way, and the others aren't placed from left to right.
  sky = Rect { left: section.left(), right: section.right(), bottom: 9000, top: 9001 }
  section.place(Piece { kind: :ceiling, rect: sky })
  for index in 0..count {
    left = section.x_at(60 * (index * 7919 % count))
    section.place(Piece { kind: :decoration, rect: Rect { ..sky, left, right: left + 100 } })
  }

  expect section.replay(section.inputs()) == runner.pose_at(section.end)
}

// This runs out of steps if a call goes over all of the changes for each tick, action or piece.
test "a long section whose speed keeps changing is built, asked about and played in time" {
  count = 50_000

  // The pace goes up or down by one for each bar of 70 ticks.
  curve = paced(List.filled_by(60, index => (70 * 900 * index, 100 + index % 2 * 900)))
  var course = Course(Hero { ..runner, run_speed: 100 }, curve)
  bar = [Action.rest(10), Action.jump(60, has_ceiling: true)]
  var section = course.build(List.filled_by(count, index => bar[index % 2]))
  for _ in 0..count / 2 { section.append(course.build(bar)) }
  expect section.speed_changes.size == count - 1

  for index in 0..count {
    left = section.x_at(70 * (index * 7919 % count))
    rect = Rect { left, right: left + 100, bottom: 9000, top: 9001 }
    section.place(Piece { kind: :decoration, rect })
  }

  for tick in 0..section.end.tick {
    expect section.x_at(tick + 1) == section.x_at(tick) + section.speed_at(tick)
  }

  expect section.replay(section.inputs()) == runner.pose_at(section.end)
}

test "a curve with a point on every tick of an hour gives the sections of a steady one" {
  curve = Curve(List.filled_by(216_000, tick => CurvePoint { tick, difficulty: hard }))
  var fine = Course(runner, curve), plain = Course(runner, Curve.steady(hard))
  if each(true, false) {
    var fine_rng = random.new(1), plain_rng = random.new(1)
    for _ in 0..2000 {
      expect fine.grow(edit fine_rng) == plain.grow(edit plain_rng)
    }
  } else {
    bar = [Action.run(30), Action.jump(60), Action.rest(12)]
    for _ in 0..2000 { expect fine.build(bar) == plain.build(bar) }
  }
}
