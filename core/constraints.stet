// What every section of a course has to suit.

import ./difficulty { Curve }
import ./movement { Hero, Length }

pub data Constraints {
  hero: Hero,
  // This is borrowed, since a copy would cost each section time in step with the points.
  curve: read Curve,
  gap_limit: Length?,
}
