import ./movement { Rect, max_length }
import ./samples { SmallHero, frog, steady_footing }

expect Arc(frog, :hop, 0).heights == [0, 4, 6, 6, 4, 0, 0]
expect Arc(frog, :full, 7).heights == [0, 6, 10, 12, 12, 10, 7]
expect Arc(frog, :full, -9).heights == [0, 6, 10, 12, 12, 10, 6, 0, -8, -9]

test "a jump reaches its peak and no higher" {
  expect Arc(frog, :full, 12).peak() == 12
  expect Arc(frog, :full, 13) fails :too_high
}

test "a step up or down narrows the widest window" {
  expect [0, 7, 12, -50].map(rise => Arc(frog, :full, rise).widest_window()) == [7, 4, 2, 5]
}

test "no window is so wide that the hero could just run over the gap" {
  flea = Hero { ..frog, jump_speed: 2, hop_speed: 1, gravity: 4, max_fall_speed: 5 }
  expect Arc(flea, :hop, 0).widest_window() == 1
  expect Arc(flea, :full, -4).widest_window() == 1
}

test "a fall that would fill the memory is refused" {
  expect Arc(Hero { ..frog, max_fall_speed: 1 }, :full, -max_length) fails :too_long
}

type Drop = Int where 0 <= it <= 40

test "an arc is what the movement rules do" (small: SmallHero, strength: Strength, drop: Drop) {
  hero = small.hero()
  arc = Arc(hero, strength, -drop)
  floor = Rect { left: 0, right: max_length, bottom: -99, top: -drop }
  var pose = hero.pose_at(steady_footing(hero, 0))
  for tick in 1..=arc.ticks() {
    pose = hero.step([floor], pose, :jump(strength), hero.run_speed) else panic("crashed")
    expect pose.y == arc.height_after(tick) and pose.is_grounded == (tick == arc.ticks())
  }
}
