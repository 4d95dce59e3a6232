import hopscotch { Action, Course, Curve, Difficulty, Hero }

test "a picture shows the ground, the arc, the ceiling and the rhythm" {
  hero = Hero {
    run_speed: 192,
    jump_speed: 512,
    hop_speed: 256,
    gravity: 256,
    width: 192,
    height: 256,
  }

  var course = Course(hero, Curve.steady(Difficulty { min_window: 1, beat: 1 }))
  section = course.build([Action.run(4, has_ceiling: true), Action.jump(6), Action.rest(2)])
  expect draw(section).lines() == [
    "     ..",
    "    .  .",
    "===",
    "   .    ..",
    "####     ###",
    "r   J     ~",
  ]
}
