// Why a jump that has started to fall never comes back up.

part of arc

proof fn keeps_falling(hero: Hero, strength: Strength, from: Size, to: Size) {
  require from <= to and speed_on_tick(hero, strength, from) < 0
  claim free_height(hero, strength, to) <= free_height(hero, strength, from)
  decreases to

  if from < to {
    keeps_falling(hero, strength, from, to - 1)
    prove speed_on_tick(hero, strength, to - 1) <= speed_on_tick(hero, strength, from)
  }
}
