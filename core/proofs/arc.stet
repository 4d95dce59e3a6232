// Why a jump that has started to fall never comes back up, and why a hop is over before a full
// jump.

part of arc

proof fn keeps_falling(hero: Hero, strength: Strength, from: Size, to: Size) {
  require from <= to and speed_on_tick(hero, strength, from) < 0
  claim free_height(hero, strength, to) <= free_height(hero, strength, from)
  decreases to

  if from < to {
    keeps_falling(hero, strength, from, to - 1)
    prove speed_on_tick(hero, strength, to - 1) <= speed_on_tick(hero, strength, from)
  }
}

proof fn stays_below_full_jump(hero: Hero, strength: Strength, ticks: Size) {
  claim free_height(hero, strength, ticks) <= free_height(hero, :full, ticks)
  decreases ticks

  if ticks > 0 { stays_below_full_jump(hero, strength, ticks - 1) }
}

pub proof fn hop_lands_too(hero: Hero, strength: Strength) {
  require can_land(hero, :full, 0)
  claim can_land(hero, strength, 0)

  stays_below_full_jump(hero, strength, max_air_ticks)
  prove free_height(hero, strength, 0) == 0
}
