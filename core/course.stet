// A course that's made a section at a time. It doesn't keep the sections, so it never grows.

import random { Rng }

import ./arc { Arc, NoArc }
import ./climbs { has_no_one_way_climb }
import ./constraints { Constraints }
import ./difficulty { Curve }
import ./fitting { Approach, can_go_on, fits, is_playable, next_approach }
import ./gaps { can_jump_at, keeps_to_limit, level_gap, widens_only_as_needed }
import ./jump { gap_width }
import ./layout { Layout, Misfit, keeps_to_curve }
import ./movement { Footing, Hero, Length, max_length, max_tick }
import ./phrase { EndOfWorld, add_phrase, longest_phrase }
import ./rhythm { Action }
import ./section { Section }
import ./timing { cues_are_on_track, follows_rhythm, keeps_pace }

pub type Course {
  pub readonly hero: Hero,
  pub readonly curve: Curve,
  // The widest that a gap may be, from one platform's right edge to the next one's left edge.
  pub readonly gap_limit: Length?,
  // Where the next section will start, and the speed that it follows.
  pub readonly end: Footing,
}
  claim can_go_on(@constraints(), @end)

// A course keeps these as fields of its own, since games read them and it has to own the curve.
fn Course.constraints(self) -> Constraints {
  claim result.hero == @hero and result.curve == @curve and result.gap_limit == @gap_limit

  Constraints { hero: @hero, curve: @curve, gap_limit: @gap_limit }
}

// Why the hero doesn't suit the curve or the gap limit. `point` is an index into the curve's
// points.
pub type Unplayable =
  | no_arc(NoArc)
  | window_too_narrow(point: Size, widest: Int)
  | too_fast(point: Size)
  // `least_limit` would do for the whole curve, and not just for this point.
  | gap_too_wide(point: Size, least_limit: Int)

Unplayable is Shown {
  fn text(self) -> Text {
    match self {
      :no_arc(reason) => "{reason}"
      :window_too_narrow(point, widest) =>
        "the hero's widest window is {widest}, and point {point} of the curve asks for more"
      :too_fast(point) => "point {point} of the curve asks for a speed of over {max_length}"
      :gap_too_wide(point, least_limit) => "no jump fits the gap limit at point {point} of the curve, and the whole curve needs a limit of {least_limit}"
    }
  }
}

pub type BadRhythm = empty | misfit(index: Size, reason: Misfit)

BadRhythm is Shown {
  fn text(self) -> Text {
    match self {
      :empty => "the rhythm has no actions"
      :misfit(index, reason) => "action {index} doesn't fit: {reason}"
    }
  }
}

// The whole curve is checked now, so that a game doesn't find out in the middle of a run.
pub fn Course.new(hero: Hero, take curve: Curve, gap_limit: Length? = none) -> Course
    fails Unplayable uses nothing {
  spec constraints = Constraints { hero, curve: old curve, gap_limit }

  claim never panics
  claim terminates
  claim succeeds == is_playable(constraints)
  claim if succeeds {
    result.hero == hero
      and result.curve == old curve
      and result.gap_limit == gap_limit
      and result.end
        == Footing { tick: 0, x: 0, y: 0, arrival_speed: result.curve.at(0).speed_for(hero) }
  }

  // A limit is refused last of all, at the first point that it's too small for, and with the least
  // that's enough for every point.
  claim if fails :gap_too_wide(index, least_limit) {
    points = (old curve).points
    is_playable(Constraints { ..constraints, gap_limit: none })
      and index < points.size
      and (every at, point in points {
        at > index or can_jump_at(constraints, point.difficulty.speed_for(hero)) == (at < index)
      })
      and (every point in points {
        level_gap(hero, point.difficulty.speed_for(hero)) <= least_limit
      })
      and any point in points {
        level_gap(hero, point.difficulty.speed_for(hero)) == least_limit
      }
  }

  level = Arc(hero, :full, 0) catch reason { fail :no_arc(reason) }
  widest = level.widest_window()
  if curve.points.find_where(point => point.difficulty.min_window > widest) is some(index) {
    fail :window_too_narrow(index, widest)
  }

  if curve.points.find_where(point => point.difficulty.speed_for(hero) > max_length)
      is some(index) {
    fail :too_fast(index)
  }

  if gap_limit is some(limit) {
    gaps = curve.points.map(point => gap_width(level, point.difficulty.speed_for(hero), widest))
    if gaps.find_where(gap => gap > limit) is some(index) {
      fail :gap_too_wide(index, gaps.max() else panic("a curve has points"))
    }
  }

  arrival_speed = curve.at(0).speed_for(hero)
  Course { hero, curve, gap_limit, end: Footing { tick: 0, x: 0, y: 0, arrival_speed } }
}

// Makes the next section from a random phrase, which ends in a rest.
pub fn Course.grow(edit self, edit rng: Rng) -> Section fails EndOfWorld uses nothing {
  // It never gets stuck: only the last tick can stop it.
  claim never panics
  claim terminates
  claim succeeds
    or old @end.tick + longest_phrase(@hero, old @end.arrival_speed, @curve.at(old @end.tick).beat)
      > max_tick

  claim if succeeds { (old self).is_continued(result, self) } else { self == old self }

  // The jumps never give out, unless the curve asks for none.
  claim if succeeds {
    result.jumps.is_empty() == (@curve.at(old @end.tick).jump_percent == 0)
  }

  // The gap limit never lets the ground go up by more than it could come down.
  claim if succeeds { has_no_one_way_climb(result.jumps, @gap_limit) }

  var layout = Layout(@constraints(), @end)
  add_phrase(edit layout, edit rng)
  section = layout.finish()
  @end = section.end
  section
}

// Makes the next section from a rhythm of your own.
pub fn Course.build(edit self, rhythm: [Action]) -> Section fails BadRhythm uses nothing {
  claim never panics
  claim terminates
  claim if succeeds { (old self).is_continued(result, self) } else { self == old self }

  // It refuses only what doesn't fit, and names the first action that doesn't.
  claim succeeds == (rhythm.size > 0 and (old self).has_room_for(rhythm, rhythm.size))
  claim if fails :misfit(index, _) {
    index < rhythm.size
      and (old self).has_room_for(rhythm, index)
      and not (old self).has_room_for(rhythm, index + 1)
  }

  // The actions follow one another, just as they were written.
  claim if succeeds {
    result.cues.size == rhythm.size and every index, cue in result.cues {
      cue.action == rhythm[index]
        and cue.start.tick == result.start.tick + duration(rhythm[..index])
    }
  }

  if rhythm.is_empty() { fail :empty }
  var layout = Layout(@constraints(), @end)
  for index, action in rhythm {
    invariant layout.cues.size == index and layout.end.tick == @end.tick + duration(rhythm[..index])
    invariant @has_room_for(rhythm, index) and layout.approach() == @approach_to(rhythm, index)
    invariant every at, cue in layout.cues {
      cue.action == rhythm[at] and cue.start.tick == @end.tick + duration(rhythm[..at])
    }

    layout.add(action) catch reason { fail :misfit(index, reason) }
  }

  section = layout.finish()
  @end = section.end
  section
}

// The terms that claims use.

spec fn duration(rhythm: [Action]) -> Int { rhythm.sum(action => action.ticks) }

// Whether each of the rhythm's first `count` actions fits after those before it.
spec fn Course.has_room_for(self, rhythm: [Action], count: Int) -> Bool {
  every index, action in rhythm {
    index >= count or fits(@constraints(), @approach_to(rhythm, index), action)
  }
}

// How the hero would come up to the rhythm's action at this index.
spec fn Course.approach_to(self, rhythm: [Action], index: Int) -> Approach {
  previous = rhythm.get(index - 1)
    else return Approach { tick: @end.tick, speed: @end.arrival_speed, settled: @end.tick }
  next_approach(@constraints(), @approach_to(rhythm, index - 1), previous)
}

// Whether section carries on from this course, within its rules, and leaves it as `after`.
pub spec fn Course.is_continued(self, section: Section, after: Course) -> Bool {
  section.hero == @hero
    and section.start == @end
    and keeps_to_curve(section.jumps, @curve)
    and keeps_to_limit(section.jumps, @gap_limit)
    and widens_only_as_needed(section.jumps, section.cues, @constraints())
    and follows_rhythm(section.start, section.jumps, section.cues, section.end)
    and keeps_pace(@constraints(), section.start, section.speed_changes, section.cues)
    and cues_are_on_track(section.start, section.speed_changes, section.cues)
    and after == Course { ..self, end: section.end }
}
