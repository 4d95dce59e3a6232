import ./movement { Strength, max_tick }
import ./samples { Rise, Small, SmallHero, frog, steady_footing }

fn sample() -> Jump {
  Jump(Arc(frog, :full, 0), steady_footing(frog, 10), 4) else panic("it's in range")
}

test "a jump's slack and gap follow from its window" {
  jump = sample()
  expect (jump.tick, jump.early_slack(), jump.late_slack()) == (11, 1, 2)
  expect (jump.takeoff_edge(), jump.landing_edge()) == (38, 51)
  expect jump.end == steady_footing(frog, 21)
}

test "a block that only the latest press would hit is an obstruction" {
  // The latest press is the only one whose head is at 20 when it gets to 53.
  block = Rect { left: 53, right: 54, bottom: 19, top: 30 }
  expect sample().is_obstructed_by(block)
  expect not sample().is_obstructed_by(Rect { ..block, bottom: 20 })
  expect not sample().is_obstructed_by(Rect { ..block, left: 54, right: 55 })
}

test "a block can be as far to either side as an Int allows" {
  jump = Jump(Arc(frog, :full, 0), Footing { tick: 10, x: 10, y: 0, arrival_speed: 1 }, 4)
    else panic("it's in range")
  (first, last) = (Int.min_value(), Int.max_value())
  expect jump.is_obstructed_by(Rect { left: first, right: last, bottom: 0, top: 1 })
  expect not jump.is_obstructed_by(Rect { left: last - 1, right: last, bottom: 0, top: 1 })
}

expect Jump(Arc(frog, :full, 0), steady_footing(frog, max_tick - 7), 1) is none

fn gets_across(hero: Hero, jump: Jump, press: Int) -> Bool {
  ground = [
    Rect { left: -99, right: jump.takeoff_edge(), bottom: -99, top: jump.start.y },
    Rect { left: jump.landing_edge(), right: 9999, bottom: -99, top: jump.end.y },
  ]

  var pose = hero.pose_at(steady_footing(hero, 0))
  for tick in 0..jump.end.tick {
    pose = hero.step(ground, pose, if tick == press { jump.input() } else { :run }, hero.run_speed)
      else return false
  }

  pose == hero.pose_at(jump.end)
}

test "the presses that get across are those in the window" (
  small: SmallHero,
  strength: Strength,
  rise: Rise,
  window: Small,
) {
  hero = small.hero()
  arc = Arc(hero, strength, min(rise, Arc(hero, strength, 0).peak()))
  jump =
    Jump(arc, steady_footing(hero, 3), min(window, arc.widest_window())) else panic("it's in range")
  expect jump.landing_edge() - jump.takeoff_edge() >= hero.width
  expect jump.landing_edge() - jump.takeoff_edge() == gap_width(arc, hero.run_speed, jump.window())

  for press in 0..=jump.latest + 3 {
    expect gets_across(hero, jump, press) == (jump.earliest() <= press <= jump.latest)
  }
}
