// Grows a phrase as a tune is written: a short motif is repeated and varied, and then there's a
// rest.

import random { Rng }

import ./arc { Arc, hop_lands_too, max_air_ticks }
import ./climbs { has_no_one_way_climb, is_one_way_climb }
import ./difficulty { Difficulty, Percent, Ticks }
import ./layout { Layout, max_jump_ticks }
import ./movement { Hero, Length, Strength, max_length, max_tick }
import ./rhythm { Action, Leap, Move }
import ./section { run_up_ticks }

// The next phrase would pass the last tick. The message also names heights, but ticks always run
// out first, as Footing.is_in_reach explains.
pub data EndOfWorld {}

EndOfWorld is Shown {
  fn text(self) -> Text { "the course would leave the range of ticks or heights" }
}

// An action before it's fitted to a hero, a beat and the ground so far.
data Note { shape: Shape, beats: Beats, has_ceiling: Bool = false }
  where not (has_ceiling and shape is :rest)

type Beats = Int where 1 <= it <= 3

// A jump's rise, as a percentage of its peak.
type Slope = Int where -100 <= it <= 100

// Leeway is how much extra slack a jump gets.
type Shape = run | jump(strength: Strength, slope: Slope, leeway: Percent) | rest

type Variation = repeat | invert | reverse | contrast

// What came of offering an action to a layout. Only a jump is ever sent back to be mended.
type Verdict =
  | accepted
  | too_hard(Leap)
  | too_brief(missing_ticks: Int)
  | too_soon(missing_ticks: Int)

const slopes: [Slope; 6] = [-60, -30, 0, 0, 30, 60]
const leeways: [Percent; 4] = [0, 0, 25, 50]

pub fn add_phrase(edit layout: Layout, edit rng: Rng) fails EndOfWorld {
  spec before = old layout
  spec beat = before.difficulty().beat
  spec limit =
    before.end.tick + longest_phrase(before.constraints.hero, before.end.arrival_speed, beat)

  claim layout.has_same_start(before)
  claim if succeeds { not layout.cues.is_empty() }
  claim if succeeds { layout.end.tick <= limit } else { limit > max_tick }
  claim if succeeds {
    (layout.jumps.size > before.jumps.size) == (before.difficulty().jump_percent > 0)
  }

  claim adds_no_one_way_climb(before, layout)

  notes = compose(layout.difficulty(), edit rng)
  for index, note in notes {
    invariant (layout.jumps.size > before.jumps.size) == has_jump(notes[..index])
    invariant layout.end.arrival_speed == before.end.arrival_speed
    invariant layout.end.tick
      <= before.end.tick
        + index * longest_note(layout.constraints.hero, before.end.arrival_speed, beat)

    add_note(edit layout, note)
  }

  add_note(edit layout, Note { shape: :rest, beats: rng.between(2, 3) })
}

fn compose(difficulty: Difficulty, edit rng: Rng) -> List<Note> {
  claim result.size <= 12 and every note in result { note.shape != :rest }
  claim has_jump(result) == (difficulty.jump_percent > 0)

  motif = random_motif(difficulty, edit rng)
  var notes = copy motif
  for done in 0..rng.between(1, 2) {
    invariant notes.size <= 4 + 4 * done and every note in notes { note.shape != :rest }

    notes += match Variation.all[rng.below(Variation.all.size)] {
      :repeat => copy motif
      :invert => motif.map(inverted)
      :reverse => motif.reversed()
      :contrast => random_motif(difficulty, edit rng)
    }
  }

  notes
}

fn random_motif(difficulty: Difficulty, edit rng: Rng) -> List<Note> {
  claim result.size <= 4 and every note in result { note.shape != :rest }
  claim has_jump(result) == (difficulty.jump_percent > 0)

  size = rng.between(2, 4)

  // A motif of nothing but runs is dull, so one note is a jump unless the difficulty wants none.
  accent = rng.below(size)
  var notes = List<Note>()
  for index in 0..size {
    invariant if index > accent and difficulty.jump_percent > 0 { has_jump(notes) }

    is_jump = if index == accent {
      difficulty.jump_percent > 0
    } else {
      rng.below(100) < difficulty.jump_percent
    }

    has_ceiling = rng.below(100) < difficulty.ceiling_percent
    if is_jump {
      notes.push(Note { shape: random_jump(edit rng), beats: 1, has_ceiling })
    } else {
      notes.push(Note { shape: :run, beats: rng.between(1, 2), has_ceiling })
    }
  }

  notes
}

fn random_jump(edit rng: Rng) -> Shape {
  strength = Strength.all[rng.below(Strength.all.size)]
  slope = slopes[rng.below(slopes.size)]
  leeway = leeways[rng.below(leeways.size)]
  :jump(strength, slope, leeway)
}

fn inverted(note: Note) -> Note {
  :jump(strength, slope, leeway) = note.shape else return note
  Note { ..note, shape: :jump(strength, -slope, leeway) }
}

// Offers the note to the layout, and mends whatever doesn't fit until it's accepted.
fn add_note(edit layout: Layout, note: Note) fails EndOfWorld {
  spec before = old layout
  spec limit = before.end.tick
    + longest_note(before.constraints.hero, before.end.arrival_speed, before.difficulty().beat)

  claim never panics
  claim terminates
  claim note.shape == :rest or layout.end.arrival_speed == before.end.arrival_speed
  claim layout.has_same_start(before)
  claim if succeeds { not layout.cues.is_empty() }
  claim if succeeds { layout.end.tick <= limit } else { limit > max_tick }
  claim if succeeds {
    layout.jumps.size == before.jumps.size + if note.shape is :jump(_, _, _) { 1 } else { 0 }
  }

  claim adds_no_one_way_climb(before, layout)

  // A phrase keeps the difficulty that it began with.
  difficulty = layout.difficulty()
  beat = difficulty.beat
  var action = Action {
    move: move_for(note.shape, difficulty, layout),
    ticks: in_whole_beats(note.beats * beat, beat),
    has_ceiling: note.has_ceiling,
  }

  loop {
    invariant layout.has_same_start(before) and layout.settled() == before.settled()
    invariant layout.end.arrival_speed == before.end.arrival_speed
    invariant (action.move == :rest) == (note.shape == :rest)
    invariant (action.move is :jump(_)) == (note.shape is :jump(_, _, _))
    invariant layout.jumps == before.jumps and layout.end.y == before.end.y
    invariant if layout.end.y >= 0 and action.move is :jump(leap) { leap.rise <= max_length }
    invariant action.ticks <= max_jump_ticks + 3 * beat
    invariant layout.end.tick
      <= before.end.tick
        + run_up_ticks(layout.constraints.hero, before.end.arrival_speed)
        + max_air_ticks / 2
        + beat
    decreases (ways_to_ease(action.move), max_tick - action.ticks, max_tick - layout.end.tick)

    match offer(edit layout, action) {
      :accepted => return
      :too_hard(leap) => action.move = :jump(easier(leap))
      :too_brief(missing) => action.ticks = in_whole_beats(action.ticks + missing, beat)
      :too_soon(missing) =>
        add_run_or_rest(edit layout, Action.run(in_whole_beats(missing, beat), note.has_ceiling))
    }
  }
}

// Adds the action if a phrase may have it next, or else says what's wrong with it.
fn offer(edit layout: Layout, action: Action) -> Verdict fails EndOfWorld {
  :jump(leap) = action.move else {
    add_run_or_rest(edit layout, action)
    return :accepted
  }

  if is_one_way_climb(layout.constraints, layout.end, leap.rise) { return :too_hard(leap) }
  layout.add(action) catch misfit {
    match misfit {
      :no_arc(_) | :window_too_narrow(_) | :gap_too_wide(_) => return :too_hard(leap)
      :still_in_air(missing) => return :too_brief(missing)
      :short_run_up(missing) => return :too_soon(missing)
      :end_of_world => fail EndOfWorld {}
    }
  }

  :accepted
}

// The end of the world is all that can stop these.
fn add_run_or_rest(edit layout: Layout, action: Action) fails EndOfWorld {
  proved require action.move is not :jump(_)

  layout.add(action) catch _ { fail EndOfWorld {} }
}

fn in_whole_beats(ticks: Int, beat: Ticks) -> Ticks fails EndOfWorld {
  Ticks.of(ticks.round_up(beat)) else fail EndOfWorld {}
}

fn move_for(shape: Shape, difficulty: Difficulty, layout: Layout) -> Move {
  match shape {
    :run => :run
    :rest => :rest
    :jump(wanted, slope, leeway) => {
      hero = layout.constraints.hero
      strength = if hero.hop_speed < hero.jump_speed { wanted } else { Strength.full }
      proof hop_lands_too(hero, strength)
      level = Arc(hero, strength, 0) catch _ { panic("a course's hero can make a level jump") }
      rise = steered(level.peak() * slope / 100, layout.end.y, difficulty.relief)

      // Slack shrinks the gap, so it only takes a share of what the arc has to spare.
      spare = (level.widest_window() - difficulty.min_window).clamp(0, difficulty.min_window)
      :jump(Leap { strength, rise, extra_slack: spare * leeway / 100 })
    }
  }
}

// Cuts a rise short to keep the ground between 0 and relief, or turns it back if it's outside.
fn steered(rise: Int, y: Int, relief: Int) -> Int {
  require relief >= 0
  claim result.abs() <= rise.abs()
  claim min(y, 0) <= y + result <= max(y, relief)

  target = (y + rise).clamp(0, relief)
  (target - y).clamp(-rise.abs(), rise.abs())
}

// Each call comes closer to a full, level jump, which Course.new has checked against the whole
// curve and the gap limit.
fn easier(leap: Leap) -> Leap {
  proved require leap.rise != 0 or leap.strength == :hop
  claim ways_to_ease(:jump(result)) < ways_to_ease(:jump(leap))

  if leap.rise != 0 {
    Leap { ..leap, rise: leap.rise / 2 }
  } else {
    Leap { ..leap, strength: :full }
  }
}

// The terms that claims use.

// The most ticks that a phrase can take. It has up to three motifs of four notes, and a rest.
pub spec fn longest_phrase(hero: Hero, speed: Length, beat: Int) -> Int {
  13 * longest_note(hero, speed, beat)
}

// A note takes a run-up, a window, an arc and its own beats. Rounding up adds one more beat.
spec fn longest_note(hero: Hero, speed: Length, beat: Int) -> Int {
  run_up_ticks(hero, speed) + 2 * max_air_ticks + 4 * beat
}

spec fn adds_no_one_way_climb(before: Layout, after: Layout) -> Bool {
  gap_limit = before.constraints.gap_limit
  if has_no_one_way_climb(before.jumps, gap_limit) { has_no_one_way_climb(after.jumps, gap_limit) }
}

spec fn has_jump(notes: [Note]) -> Bool {
  any note in notes { note.shape is :jump(_, _, _) }
}

spec fn ways_to_ease(move: Move) -> Int {
  :jump(leap) = move else return 0
  max(leap.rise, -leap.rise) + if leap.strength == :hop { 1 } else { 0 }
}
