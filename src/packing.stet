// Writes words into cells in a given order, each at the first place where it fits.
import ./grid { Dimensions, NameStart }
import ./word_order { Slot }
import ./words { Word }

pub const vacant: Char = '\0'

// What the search is free to vary. In `sequence`, each slot comes after its earlier ones.
pub data Plan { sequence: List<Size>, name_start: NameStart }

// Words that don't fit go on in extra rows below the grid, so that the search can tell a near miss
// from a bad one.
pub type Packing {
  // Row after row, including the extra ones.
  pub readonly cells: List<Char>,
  // How far the words run past the grid's last cell.
  pub readonly overflow: Int = 0,
  // The letters that had to be written, which are fewer the more that words share.
  pub readonly letters: Int = 0,
  // The rows in which a word uses a letter of the name.
  pub readonly crossed_rows: Set<Int> = Set(),
  // How many places were tried, as a measure of the time that it took.
  pub readonly work: Int = 0,
  size: Dimensions,
  name_start: NameStart,
}

// `uncrossed` is the position in the name of a letter that no word may cross.
pub fn pack(
  slots: [Slot],
  name: Word,
  size: Dimensions,
  plan: Plan,
  uncrossed: Size? = none,
) -> Packing {
  require slots.all(slot => slot.word.size <= size.columns)

  area = size.columns * size.rows
  var cells = List.filled(area, vacant)
  for row in 0..size.rows {
    cells[row * size.columns + plan.name_start.column] = plan.name_start.letter_in(name, row)
  }

  var packing = Packing { cells, size, name_start: plan.name_start }

  // No word fits over the ornament, so that holds the letter's cell until all have been placed.
  if uncrossed is some(at) { packing.set_name_cell(at, grid.ornament) }

  var next_free = List.filled(slots.size, 0)
  for index in plan.sequence {
    slot = slots[index]
    var from = 0
    for earlier in slot.earlier { from = max(from, next_free[earlier]) }

    end = packing.place(slot, from)
    packing.overflow = max(packing.overflow, end - area)
    next_free[index] = if end % size.columns == 0 { end } else { end + 1 }
  }

  if uncrossed is some(at) { packing.set_name_cell(at, name[at]) }
  packing
}

fn Packing.set_name_cell(edit self, at: Size, letter: Char) {
  @cells[(@name_start.row + at) * @size.columns + @name_start.column] = letter
}

// Writes the word at the first cell that suits it, counting on from `from`, and returns its end.
fn Packing.place(edit self, slot: Slot, from: Int) -> Int {
  var row = from / @size.columns, first = from % @size.columns
  loop {
    @cells.grow_to((row + 1) * @size.columns, vacant)
    for start in first..=(@size.columns - slot.word.size) {
      @work += 1
      if @fits(slot, row, start) { return @write(slot.word, row, start) }
    }

    (row, first) = (row + 1, 0)
  }
}

fn Packing.fits(self, slot: Slot, row: Int, start: Size) -> Bool {
  for offset, letter in slot.word {
    cell = @cells[row * @size.columns + start + offset]
    if cell != vacant and cell != letter { return false }
  }

  if not slot.is_in_greeting or row >= @size.rows { return true }
  @name_start.allows(start, start + slot.word.size, :not_beside_or_within)
}

fn Packing.write(edit self, word: Word, row: Int, start: Int) -> Int {
  at = row * @size.columns + start
  for offset, letter in word {
    if @cells[at + offset] == vacant { @letters += 1 }
    @cells[at + offset] = letter
  }

  if row < @size.rows and start <= @name_start.column < start + word.size { @crossed_rows.add(row) }
  at + word.size
}
