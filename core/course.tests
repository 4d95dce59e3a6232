// Tests of starting a course, and of the sections that it returns.
import ./helpers { expect_earliest_and_latest_get_across, grown, joined }
import ./movement { Rect }
import ./samples { ending_at, frog, paced, runner, steady_course }

test "a rhythm becomes platforms, and presses on its own ticks" {
  var course = steady_course()
  section = course.build([
    Action.run(4),
    Action.jump(12, rise: 7),
    Action.jump(8, strength: :hop),
    Action.rest(6),
  ])
  expect section.jumps.map(jump => (jump.earliest(), jump.tick, jump.latest))
    == [(3, 4, 5), (15, 16, 17)]
  expect section.platforms() == [
    Rect { left: 0, right: 14, bottom: -4, top: 0 },
    Rect { left: 24, right: 50, bottom: 3, top: 7 },
    Rect { left: 60, right: 90, bottom: 3, top: 7 },
  ]

  inputs = section.inputs()
  expect inputs[4] == :jump(:full) and inputs[16] == :jump(:hop)
  expect section.replay(inputs) == frog.pose_at(Footing { tick: 30, x: 90, y: 7, arrival_speed: 3 })
  expect course.build([Action.rest(1)]).start == section.end
}

test "a course starts at the curve's speed for tick 0, rounded up" {
  speeds = [1, 33, 34, 100, 101, 1000].map(pace => {
    Course(frog, paced([(5, pace), (9, 100)])).end.arrival_speed
  })

  expect speeds == [1, 1, 2, 3, 4, 30]

  var course = Course(frog, paced([(0, 200)]))
  section = course.build([Action.run(4), Action.jump(10)])
  expect section.platforms().map(platform => (platform.left, platform.right)) == [(0, 30), (62, 84)]
  expect section.replay(section.inputs()) == frog.pose_at(section.end)
}

test "README.md's course speeds up in its rests, and its earliest and latest presses cross it" {
  section = joined(grown(Course(runner, ending_at(200)), each(1..=20), 100))
  rests = section.cues.filter(cue => cue.action.move == :rest).map(cue => Int(cue.start.tick))
  fastest_from = rests.first_where(tick => tick >= 3600) else panic("the course is long enough")
  expect section.speed_at(0) == 48
  for tick in 1..=section.end.tick {
    (before, speed) = (section.speed_at(tick - 1), section.speed_at(tick))
    expect speed == before or (speed > before and rests.has(tick))
    expect tick < fastest_from or speed == 96
  }

  expect_earliest_and_latest_get_across(section)
}
