// Draws the clock's face: the letters in a border, with the lit ones in reverse video, so that they
// stand out from across a kitchen and on a screen with no colors.
import random
import unicode
import extra/tui { Color, Frame, Style }
import ./grid { Dimensions, Grid, Place }

// The screen's columns and rows for each letter.
data Spacing { across: Int, down: Int }

const tightest = Spacing { across: 2, down: 1 }

const roomiest_first = [
  Spacing { across: 6, down: 3 },
  Spacing { across: 4, down: 2 },
  Spacing { across: 3, down: 1 },
  tightest,
]

// Returns the screen's columns and rows that the face takes, with its border.
fn Spacing.extent(self, size: Dimensions) -> (Int, Int) {
  (size.columns * @across + 4, (size.rows - 1) * @down + 3)
}

pub fn least_extent(size: Dimensions) -> (Int, Int) { tightest.extent(size) }

const word_colors: [Color; 3] = [:numbered(220), :numbered(215), :numbered(229)]

const party_colors: [Color; 5] = [
  :numbered(213),
  :numbered(141),
  :numbered(81),
  :numbered(85),
  :numbered(210),
]

const unlit = Style { dim: true }

fn lit(color: Color) -> Style {
  Style { color, background: :numbered(16), bold: true, reverse: true }
}

fn party_color(step: Int) -> Color { party_colors[step.floor_mod(party_colors.size)] }

// What to show. `beat` counts up, and moves the birthday's colors along.
pub data Face { grid: read Grid, places: [Place], is_birthday: Bool, beat: Int }

// Draws nothing if the frame is smaller than `least_extent`.
pub fn Face.draw(self, edit frame: Frame) {
  spacing = roomiest_first.first_where(candidate => {
    (columns, rows) = candidate.extent(@grid.size)
    columns <= frame.columns and rows <= frame.rows
  }) else return

  (width, height) = spacing.extent(@grid.size)
  (left, top) = ((frame.columns - width) / 2, (frame.rows - height) / 2)
  if @is_birthday { draw_confetti(edit frame, @beat) }

  border = if @is_birthday { Style { color: party_colors[0] } } else { unlit }
  frame.put(left, top, "╭{"─".repeat(width - 2)}╮", border)
  for y in 1..height - 1 {
    frame.put(left, top + y, "│{" ".repeat(width - 2)}│", border)
  }

  frame.put(left, top + height - 1, "╰{"─".repeat(width - 2)}╯", border)

  for y, row in @grid.rows {
    for x, letter in row {
      (shown, style) = @cell(y, x, letter)
      text = unicode.center("{shown}", spacing.across)
      frame.put(left + 2 + x * spacing.across, top + 1 + y * spacing.down, text, style)
    }
  }
}

fn Face.cell(self, row: Int, column: Int, letter: Char) -> (Char, Style) {
  if @is_birthday and column == @grid.name_start.column {
    color = party_color(@beat - row)
    return if letter == grid.ornament { ('✦', Style { color }) } else { (letter, lit(color)) }
  }

  if letter == grid.ornament { return ('·', unlit) }
  if not grid.is_lit(@places, row, column) { return (letter, unlit) }

  // Words on neighboring rows would merge if they had one color.
  (letter, lit(word_colors[row % word_colors.size]))
}

const confetti = ["*", "•", "✦", "~", "°"]
const cells_per_piece = 30

// The same pieces are drawn on each beat, a row lower.
fn draw_confetti(edit frame: Frame, beat: Int) {
  var rng = random.new(0)
  for piece in 0..frame.columns * frame.rows / cells_per_piece {
    (column, row) = (rng.below(frame.columns), (rng.below(frame.rows) + beat).floor_mod(frame.rows))
    frame.put(column, row, confetti[rng.below(confetti.size)], Style { color: party_color(piece) })
  }
}
