import sim
import ./arc { Arc }
import ./movement { Strength }
import ./samples { Small, SmallHero, frog }

type Rise = Int where -20 <= it <= 20

// A jump to generate. Its rise and window are cut down to what the hero can do.
data Wish { strength: Strength, rise: Rise, window: Small, run: Small }

fn section_of(hero: Hero, start: Footing, wishes: [Wish], last_run: Int) -> Section {
  var jumps = List<Jump>(), landing = start
  for wish in wishes {
    arc = Arc(hero, wish.strength, min(wish.rise, Arc(hero, wish.strength, 0).peak()))
    opening = Footing { ..landing, tick: landing.tick + run_up_ticks(hero) + wish.run - 1 }
    jump = Jump(arc, opening, min(wish.window, arc.widest_window())) else panic("it's in range")
    landing = jump.end
    jumps.push(jump)
  }

  Section(hero, start, jumps, landing.tick + last_run)
}

const origin = Footing { tick: 0, y: 0 }

fn step_up() -> Section {
  section_of(frog, origin, [Wish { strength: :full, rise: 7, window: 3, run: 2 }], 2)
}

test "a section has a platform on each side of a jump, and an input for each tick" {
  section = step_up()
  expect section.platforms() == [
    Rect { left: 0, right: 14, bottom: -4, top: 0 },
    Rect { left: 24, right: 39, bottom: 3, top: 7 },
  ]

  expect section.inputs()
    == List.filled_by(13, tick => if tick == 4 { Input.jump(:full) } else { :run })
}

test "a hero that never jumps doesn't reach the end" {
  expect step_up().replay(List.filled(13, Input.run))?.is_grounded == false
}

test "the supplied inputs reach the end" (small: SmallHero, wishes: List<Wish>, last_run: Small) {
  section = section_of(small.hero(), Footing { tick: 5, y: -3 }, wishes, last_run)
  expect section.replay(section.inputs()) == section.hero.pose_at(section.end)
}

// Inputs that press each jump this many ticks into its window.
fn Section.delayed_inputs(self, delay: fn(Jump) -> Int) -> List<Input> {
  var inputs = List.filled(@end.tick - @start.tick, Input.run)
  for jump in @jumps {
    inputs[jump.earliest() + delay(jump) - @start.tick] = jump.input()
  }

  inputs
}

test "so do presses anywhere in the windows" (small: SmallHero, wishes: List<Wish>) {
  section = section_of(small.hero(), origin, wishes, 1)
  inputs = section.delayed_inputs(jump => Sim.below(jump.window()))
  expect section.replay(inputs) == section.hero.pose_at(section.end)
}
