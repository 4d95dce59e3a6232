// Compares `build` with a plain model of README.md and NOTES.md. They share only `Curve.at`.
import ./course { BadRhythm, Course }
import ./movement { Strength, max_tick }
import ./samples { Sketches, Small, SmallCourse, tightest_rhythm }

// The heights that the feet pass, from 0 until they're falling below rise.
fn flight(hero: Hero, first_speed: Int, rise: Int) -> List<Int> {
  var heights: List<Int> = [0]
  var y = 0, speed = first_speed
  while speed >= 0 or y + speed >= rise {
    y += speed
    heights.push(y)
    speed = max(speed - hero.gravity, -hero.max_fall_speed)
  }

  heights
}

// The earliest press has to clear the takeoff, and the latest has to clear the landing. A hero
// that runs off the edge has to be below the landing when it gets there.
fn has_room(hero: Hero, heights: [Int], rise: Int, window: Int) -> Bool {
  fall = flight(hero, -min(hero.gravity, hero.max_fall_speed), rise)
  window + (if rise > 0 { 0 } else { fall.size }) <= heights.size
    and heights.first_items(window).all(height => height >= 0)
    and heights.last_items(window).all(height => height >= rise)
}

data ModelJump { earliest: Int, press: Int, latest: Int, strength: Strength, landing: (Int, Int) }
type Outcome = built(jumps: List<ModelJump>, end: (Int, Int)) | refused(BadRhythm)

fn modeled(course: Course, rhythm: [Action]) -> Outcome {
  hero = course.hero
  var tick: Int = course.end.tick, y: Int = course.end.y
  var landed = tick, jumps = List<ModelJump>()
  for index, action in rhythm {
    if tick + action.ticks > max_tick { return :refused(:misfit(index, :end_of_world)) }
    if action.move is :jump(leap) {
      speed = if leap.strength == :hop { hero.hop_speed } else { hero.jump_speed }
      heights = flight(hero, speed, leap.rise)
      if heights.all(height => height < leap.rise) {
        return :refused(:misfit(index, :no_arc(:too_high)))
      }

      var widest = 0
      while has_room(hero, heights, leap.rise, widest + 1) { widest += 1 }
      narrowest = course.curve.at(tick).min_window
      if widest < narrowest { return :refused(:misfit(index, :window_too_narrow(widest))) }

      window = min(narrowest + leap.extra_slack, widest)
      latest = tick + window / 2
      earliest = latest - window + 1
      var ready = landed
      while (ready - landed) * hero.run_speed < hero.width { ready += 1 }
      if earliest < ready {
        return :refused(:misfit(index, :short_run_up(ready - earliest)))
      }

      landed = latest + heights.size
      if landed > max_tick { return :refused(:misfit(index, :end_of_world)) }
      overrun = landed - tick - action.ticks
      if overrun > 0 { return :refused(:misfit(index, :still_in_air(overrun))) }

      y += leap.rise
      jumps.push(ModelJump {
        earliest,
        press: tick,
        latest,
        strength: leap.strength,
        landing: (landed, y),
      })
    }

    tick += action.ticks
  }

  :built(jumps, (tick, y))
}

fn observed(course: Course, rhythm: [Action]) -> Outcome {
  var after = copy course
  section = after.build(rhythm) catch refusal {
    expect after == course
    return :refused(refusal)
  }

  jumps = section.jumps.map(jump => ModelJump {
    earliest: jump.tick - jump.early_slack(),
    press: jump.tick,
    latest: jump.tick + jump.late_slack(),
    strength: jump.arc.strength,
    landing: (jump.end.tick, jump.end.y),
  })

  :built(jumps, (section.end.tick, section.end.y))
}

fn compare_with_model(course: Course, sketches: Sketches) -> List<Action> {
  tightest_rhythm(course, sketches, rhythm => {
    expect observed(course, rhythm) == modeled(course, rhythm)
  })
}

test "rhythms are built and refused as the model says" (
  small: SmallCourse,
  rhythms: [Sketches; 2],
) {
  var course = small.course()
  for sketches in rhythms { _ = course.build(compare_with_model(course, sketches)) }
}

test "so are rhythms that run into the last tick" (
  small: SmallCourse,
  sketches: Sketches,
  room: Small,
) {
  var course = small.course()
  _ = course.build([Action.rest(max_tick - 5 * room)])
  _ = compare_with_model(course, sketches)
}

test "a rhythm that's refused anywhere names its first misfit" (
  small: SmallCourse,
  sketches: Sketches,
) {
  course = small.course()
  rhythm = [Action.run(20)] + sketches.map(sketch => sketch.action())
  expect observed(course, rhythm) == modeled(course, rhythm)
}
