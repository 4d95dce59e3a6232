// Draws a section as text, with its rhythm underneath.
import hopscotch { Move, PieceKind, Rect, Section }

const cell_width = 192
const cell_height = 256

// Marks by row and column.
type Canvas { left: Int, marks: Map<(Int, Int), Char> = Map() }

pub fn draw(section: Section) -> Text {
  hero = section.hero
  var canvas = Canvas { left: section.left() }
  for jump in section.jumps {
    for ticks, height in jump.arc.heights {
      middle = section.x_at(jump.tick + ticks) - hero.width / 2
      canvas.marks[(row_at(jump.start.y + height), canvas.column_at(middle))] = '.'
    }
  }

  for platform in section.platforms() { canvas.fill_row(row_at(platform.top) - 1, platform, '#') }

  for piece in section.pieces {
    bottom = row_at(piece.rect.bottom)
    for row in bottom..max(row_at(piece.rect.top), bottom + 1) {
      canvas.fill_row(row, piece.rect, piece_mark(piece.kind))
    }
  }

  rhythm_row = (canvas.rows().min() else panic("a section has a platform")) - 1
  for cue in section.cues {
    canvas.marks[(rhythm_row, canvas.column_at(cue.start.x))] = move_mark(cue.action.move)
  }

  canvas.lines(canvas.column_at(section.right()) + 1).join("\n")
}

table piece_mark(kind: PieceKind) -> Char {
  :platform   => '#'
  :ceiling    => '='
  :decoration => '|'
}

fn move_mark(move: Move) -> Char {
  match move {
    :run => 'r'
    :jump(leap) => if leap.strength == :hop { 'h' } else { 'J' }
    :rest => '~'
  }
}

fn row_at(y: Int) -> Int { y.floor_div(cell_height) }

fn Canvas.column_at(self, x: Int) -> Int { (x - @left) / cell_width }

fn Canvas.fill_row(edit self, row: Int, rect: Rect, mark: Char) {
  for column in @column_at(rect.left)..=@column_at(rect.right - 1) { @marks[(row, column)] = mark }
}

fn Canvas.rows(self) -> List<Int> { @marks.keys().map(((row, _)) => row) }

fn Canvas.lines(self, width: Int) -> List<Text> {
  rows = @rows()
  (some(lowest), some(highest)) = (rows.min(), rows.max()) else return []
  var lines = List<Text>()
  for row in reverse lowest..highest + 1 {
    var line = ""
    for column in 0..width { line.push_char(@marks.get((row, column)) else ' ') }
    lines.push(line.trim_end())
  }

  lines
}
