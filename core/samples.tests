// Heroes that the tests share.
import ./movement { Hero }

// Its full jump passes the heights 6, 10, 12, 12, 10, 6 and 0, and its hop 4, 6, 6, 4 and 0.
pub const frog = Hero { run_speed: 3, jump_speed: 6, hop_speed: 4, gravity: 2, width: 4, height: 8 }

pub type Small = Int where 1 <= it <= 12

// A hero to generate. Small numbers make edges meet exactly, which is where mistakes hide.
pub data SmallHero {
  run_speed: Small,
  speeds: (Small, Small),
  gravity: Small,
  max_fall_speed: Small,
  width: Small,
  height: Small,
}

pub fn SmallHero.hero(self) -> Hero {
  Hero {
    run_speed: @run_speed,
    jump_speed: max(@speeds.0, @speeds.1),
    hop_speed: min(@speeds.0, @speeds.1),
    gravity: @gravity,
    max_fall_speed: @max_fall_speed,
    width: @width,
    height: @height,
  }
}
