// Keeps track of which rectangles are beside something that only moves to the right.

import ./movement { Rect }

pub type Sweep {
  // All of them, in the order of their left edges.
  pub readonly rects: List<Rect>,
  // Those that have been reached and aren't yet behind.
  pub readonly nearby: List<Rect> = [],
  // A rectangle is behind if it ends at this x or before.
  pub readonly left: Int = Int.min_value(),
  reached: Size = 0,
}
  claim @rects.sorted((a, b) => a.left < b.left) and @reached <= @rects.size
  claim every rect in @nearby { @rects.has(rect) }
  claim every at, rect in @rects { at >= @reached or rect.right <= @left or @nearby.has(rect) }

pub fn Sweep.new(rects: [Rect]) -> Sweep {
  claim is_permutation(result.rects, rects) and result.left == Int.min_value()

  Sweep { rects: rects.sorted_by(rect => rect.left) }
}

// Brings everything between left and right into `nearby`.
pub fn Sweep.move_to(edit self, left: Int, right: Int) {
  proved require left >= @left
  claim @rects == old @rects and @left == left
  claim every rect in @rects {
    rect.right <= left or rect.left >= right or @nearby.has(rect)
  }

  while @reached < @rects.size and @rects[@reached].left < right {
    decreases @rects.size - @reached

    @nearby.push(@rects[@reached])
    @reached += 1
  }

  @nearby.retain(rect => rect.right > left)
  @left = left
}
