// Draws the clock's face: the letters in a border, with the lit ones in reverse video, so that they
// stand out from across a kitchen and on a screen with no colors.
import random
import unicode
import extra/tui { Color, Frame, Style }
import ./grid { Dimensions, Grid, Place }

// The screen's columns and rows for each letter. A wide letter takes two columns.
data Spacing { across: Int, down: Int } where across >= 2 and down >= 1

const tightest = Spacing { across: 2, down: 1 }

const roomiest_first = [
  Spacing { across: 6, down: 3 },
  Spacing { across: 4, down: 2 },
  Spacing { across: 3, down: 1 },
  tightest,
]

// Returns the screen's columns and rows that the face takes, with its border.
fn Spacing.extent(self, size: Dimensions) -> (Int, Int) {
  (size.columns * @across + 4, (size.rows - 1) * @down + 3)
}

pub fn least_extent(size: Dimensions) -> (Int, Int) { tightest.extent(size) }

const word_colors: [Color; 3] = [:numbered(220), :numbered(215), :numbered(229)]

const party_colors: [Color; 5] = [
  :numbered(213),
  :numbered(141),
  :numbered(81),
  :numbered(85),
  :numbered(210),
]

const unlit = Style { dim: true }

fn lit(color: Color) -> Style {
  Style { color, background: :numbered(16), bold: true, reverse: true }
}

fn party_color(step: Int) -> Color { party_colors[step.floor_mod(party_colors.size)] }

// What to show. `beat` counts up, and moves the birthday's colors along.
pub data Face { grid: read Grid, places: [Place], is_birthday: Bool, beat: Int }

// Draws nothing if the frame is smaller than `least_extent`.
pub fn Face.draw(self, edit frame: Frame) {
  spec least = least_extent(@grid.size)

  claim Face.draw_letters.calls.size
    == if least.0 <= old frame.columns and least.1 <= old frame.rows { 1 } else { 0 }
  claim before Face.draw_letters(face) { face == self }

  // Nothing else is lit, and nothing is drawn over the letters.
  claim never uses Frame.put except [draw_confetti, draw_border, Face.draw_letters]
  claim before draw_confetti { not Face.draw_letters called }
  claim before draw_border { not Face.draw_letters called }

  spacing = roomiest_first.first_where(candidate => {
    (columns, rows) = candidate.extent(@grid.size)
    columns <= frame.columns and rows <= frame.rows
  }) else return

  (width, height) = spacing.extent(@grid.size)
  (left, top) = ((frame.columns - width) / 2, (frame.rows - height) / 2)
  if @is_birthday { draw_confetti(edit frame, @beat) }
  draw_border(edit frame, left, top, width, height, @is_birthday)
  @draw_letters(edit frame, left + 2, top + 1, spacing)
}

fn draw_border(edit frame: Frame, left: Int, top: Int, width: Int, height: Int, is_birthday: Bool) {
  claim before Frame.put(_, _, _, _, style) { not style.reverse }

  border = if is_birthday { Style { color: party_colors[0] } } else { unlit }
  frame.put(left, top, "╭{"─".repeat(width - 2)}╮", border)
  for y in 1..height - 1 {
    frame.put(left, top + y, "│{" ".repeat(width - 2)}│", border)
  }

  frame.put(left, top + height - 1, "╰{"─".repeat(width - 2)}╯", border)
}

fn Face.draw_letters(self, edit frame: Frame, left: Int, top: Int, spacing: Spacing) {
  // Every cell is drawn once, in reading order, in its own place and as `cell` says.
  claim Frame.put.calls.size == @grid.size.rows * @grid.size.columns
  claim before Frame.put(_, x, y, text, style) {
    row = Frame.put.calls.size / @grid.size.columns
    column = Frame.put.calls.size % @grid.size.columns
    x == left + column * spacing.across
      and y == top + row * spacing.down
      and row < @grid.size.rows
      and style == @cell(row, column).1
      and text == spacing.pad(@cell(row, column).0)
  }

  for row in 0..@grid.size.rows {
    invariant Frame.put.calls.size == row * @grid.size.columns

    for column in 0..@grid.size.columns {
      invariant Frame.put.calls.size == row * @grid.size.columns + column

      (shown, style) = @cell(row, column)
      frame.put(left + column * spacing.across, top + row * spacing.down, spacing.pad(shown), style)
    }
  }
}

fn Spacing.pad(self, letter: Char) -> Text { unicode.center("{letter}", @across) }

// Returns how to draw one cell. It's lit if it's in reverse video.
fn Face.cell(self, row: Size, column: Size) -> (Char, Style) {
  require row < @grid.size.rows and column < @grid.size.columns

  spec held = @grid.rows[row][column]
  spec is_in_word = any place in @places { place.row == row and place.start <= column < place.end }

  // A letter is shown as itself, and is lit just for a word, or for the name on the birthday.
  claim if held != grid.ornament { result.0 == held }
  claim result.1.reverse
    == (held != grid.ornament
      and (is_in_word or (@is_birthday and column == @grid.name_start.column)))

  letter = @grid.rows[row][column]
  if @is_birthday and column == @grid.name_start.column {
    color = party_color(@beat - row)
    return if letter == grid.ornament { ('✦', Style { color }) } else { (letter, lit(color)) }
  }

  if letter == grid.ornament { return ('·', unlit) }
  if not grid.is_lit(@places, row, column) { return (letter, unlit) }

  // Words on neighboring rows would merge if they had one color.
  (letter, lit(word_colors[row % word_colors.size]))
}

const confetti = ["*", "•", "✦", "~", "°"]
const cells_per_piece = 30

// The same pieces are drawn on each beat, a row lower.
fn draw_confetti(edit frame: Frame, beat: Int) {
  claim before Frame.put(_, _, _, _, style) { not style.reverse }

  var rng = random.new(0)
  for piece in 0..frame.columns * frame.rows / cells_per_piece {
    (column, row) = (rng.below(frame.columns), (rng.below(frame.rows) + beat).floor_mod(frame.rows))
    frame.put(column, row, confetti[rng.below(confetti.size)], Style { color: party_color(piece) })
  }
}
