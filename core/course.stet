// A course that's made a section at a time. It doesn't keep the sections, so it never grows.

import ./difficulty { Curve }
import ./layout { Layout, Misfit, keeps_time, keeps_to_curve }
import ./movement { Footing, Hero }
import ./rhythm { Action }
import ./section { Section }

pub type Course {
  pub readonly hero: Hero,
  pub readonly curve: Curve,
  // Where the next section will start.
  pub readonly end: Footing = Footing { tick: 0, y: 0 },
}

pub type BadRhythm = empty | misfit(index: Size, reason: Misfit)

BadRhythm is Shown {
  fn text(self) -> Text {
    match self {
      :empty => "the rhythm has no actions"
      :misfit(index, reason) => "action {index} doesn't fit: {reason}"
    }
  }
}

pub fn Course.new(hero: Hero, take curve: Curve) -> Course { Course { hero, curve } }

// Makes the next section from a rhythm of your own.
pub fn Course.build(edit self, rhythm: [Action]) -> Section fails BadRhythm {
  claim if succeeds { (old self).is_continued(result, self) } else { self == old self }

  // The actions follow one another, just as they were written.
  claim if succeeds {
    result.cues.size == rhythm.size and every index, cue in result.cues {
      cue.action == rhythm[index]
        and cue.start.tick == result.start.tick + duration(rhythm[..index])
    }
  }

  if rhythm.is_empty() { fail :empty }
  var layout = Layout(@hero, copy @curve, @end)
  for index, action in rhythm {
    invariant layout.hero == @hero and layout.curve == @curve and layout.start == @end
    invariant layout.cues.size == index and layout.end.tick == @end.tick + duration(rhythm[..index])
    invariant every at, cue in layout.cues {
      cue.action == rhythm[at] and cue.start.tick == @end.tick + duration(rhythm[..at])
    }

    layout.add(action) catch reason { fail :misfit(index, reason) }
  }

  @end = layout.end
  layout.finish()
}

// The terms that claims use.

spec fn duration(rhythm: [Action]) -> Int { rhythm.sum(action => action.ticks) }

// Whether section carries on from this course, within its rules, and leaves it as `after`.
pub spec fn Course.is_continued(self, section: Section, after: Course) -> Bool {
  section.hero == @hero
    and section.start == @end
    and keeps_to_curve(section.jumps, @curve)
    and keeps_time(section.jumps, section.cues)
    and after == Course { ..self, end: section.end }
}
