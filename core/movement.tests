import ./samples { Small, SmallHero, frog }

const ground = Rect { left: -100, right: 100, bottom: -1, top: 0 }

fn heights(hero: Hero, solids: [Rect], inputs: [Input]) -> List<Int>? {
  var pose = standing(0, 0), passed = List<Int>()
  for input in inputs {
    pose = try hero.step(solids, pose, input, hero.run_speed)
    passed.push(pose.y)
  }

  passed
}

test "a jump rises, falls and lands, and a press in the air does nothing" {
  inputs: List<Input> = [:jump(:full), :run, :jump(:full), :run, :run, :run, :run, :run]
  expect heights(frog, [ground], inputs + [:jump(:hop)]) == [6, 10, 12, 12, 10, 6, 0, 0, 4]
}

test "the hero falls once its heels leave the edge, and no faster than its limit" {
  hero = Hero { ..frog, max_fall_speed: 5 }
  ledge = Rect { ..ground, right: 3 }
  expect heights(hero, [ledge], List.filled(6, Input.run)) == [0, 0, -2, -6, -11, -16]
}

test "a hero that sets no limit falls at up to 10^9" {
  expect heights(Hero { ..frog, gravity: 600_000_000 }, [], List.filled(3, Input.run))
    == [-600_000_000, -1_600_000_000, -2_600_000_000]
}

test "a fast hero can't pass through a thin wall" {
  wall = Rect { left: 20, right: 21, bottom: 0, top: 1 }
  expect heights(Hero { ..frog, run_speed: 50 }, [ground, wall], [:run]) is none
}

test "brushing a ceiling is safe, and jumping into it is a crash" {
  ceiling = Rect { ..ground, bottom: 8, top: 9 }
  expect heights(frog, [ground, ceiling], [:run]) == [0]
  expect heights(frog, [ground, ceiling], [:jump(:hop)]) is none
}

// The rules as README.md words them, moving one unit at a time.
fn creep(hero: Hero, solids: [Rect], pose: Pose, input: Input, run_speed: Int) -> Pose? {
  speed = match input {
    :jump(:hop) if pose.is_grounded => hero.hop_speed
    :jump(:full) if pose.is_grounded => hero.jump_speed
    else => max(pose.vertical_speed - hero.gravity, -hero.max_fall_speed)
  }

  for x in pose.x..=pose.x + run_speed {
    if is_stuck(hero, solids, x, pose.y) { return none }
  }

  x = pose.x + run_speed
  var y = pose.y
  for _ in 0..speed.abs() {
    if is_stuck(hero, solids, x, y + speed.sign()) {
      return if speed > 0 { none } else { Pose { x, y, vertical_speed: 0, is_grounded: true } }
    }

    y += speed.sign()
  }

  Pose { x, y, vertical_speed: speed, is_grounded: false }
}

fn is_stuck(hero: Hero, solids: [Rect], x: Int, y: Int) -> Bool {
  solids.any(solid => {
    max(solid.left, x - hero.width) < min(solid.right, x)
      and max(solid.bottom, y) < min(solid.top, y + hero.height)
  })
}

type Near = Int where -20 <= it <= 20

test "a step matches moving one unit at a time" (
  small: SmallHero,
  boxes: [(Near, Near, Small, Small); 3],
  vertical_speed: Near,
  is_grounded: Bool,
  input: Input,
  run_speed: Small,
) {
  solids = boxes.map(((left, top, width, height)) => Rect {
    left,
    right: left + width,
    bottom: top - height,
    top,
  })

  for y in -12..=12 {
    pose = Pose { x: 0, y, vertical_speed, is_grounded }
    expect small.hero().step(solids, pose, input, run_speed)
      == creep(small.hero(), solids, pose, input, run_speed)
  }
}

test "the largest hero can step from each corner of the range of poses" {
  size = max_length
  giant = Hero { ..frog, run_speed: size, gravity: size, width: size, height: size }
  pose = Pose {
    x: each(-max_position, max_position),
    y: each(-max_position, max_position),
    vertical_speed: each(-max_speed, max_speed),
    is_grounded: false,
  }

  expect giant.step([ground], pose, :run, size)?.x == pose.x + size
}
