// How an arc compares with running off the edge.

part of arc

// A hero that jumps is always higher than one that ran off the edge a tick later.
proof fn jumping_beats_falling(arc: Arc, ticks: Int) {
  require 0 <= ticks < arc.ticks()
  claim fall_height(arc.hero, ticks) < arc.heights[ticks + 1]

  if ticks > 0 { jumping_beats_falling(arc, ticks - 1) }
}

// Once past its peak, it falls at least as fast as one that runs off an edge.
proof fn falls_faster(arc: Arc, from: Int, ticks: Int) {
  require from >= 1 and ticks >= 0 and from + ticks < arc.ticks()
  require speed_on_tick(arc.hero, arc.strength, from - 1) < 0
  claim arc.heights[from + ticks] <= arc.heights[from] + fall_height(arc.hero, ticks)

  if ticks > 0 { falls_faster(arc, from, ticks - 1) }
}

// A drop never dips below its landing, and is below its takeoff for no longer than a fall would be.
proof fn drop_has_room(arc: Arc) {
  spec fall = ticks_to_fall(arc.hero, arc.rise())

  require arc.rise() <= 0

  claim every at in 0..arc.ticks() { arc.heights[at] >= arc.rise() }
  claim every at in 0..arc.ticks() - fall { arc.heights[at] >= 0 }

  prove every at in 0..arc.ticks() { arc.heights[at] >= arc.rise() }

  prove every at in 0..arc.ticks() - fall { arc.heights[at] >= 0 } by {
    if speed_on_tick(arc.hero, arc.strength, at - 1) < 0 { falls_faster(arc, at, fall) }
  }
}
