// What the tests of several modules share: sample clocks, keys, and ways to read a screen.
import time
import zone
import extra/tui
import ./app { Setup }
import ./child { Child }
import ./phrase
import ./script { Script }
import ./search
import ./words

pub fn script_of(name: Str, lines: [Str] = []) -> Script {
  Script.new(words.spell_name(name), lines.map(line => phrase.parse(line)))
}

// Keeps tests fast, at the price of looser layouts.
pub const quick = search.Effort { attempts: 3, work_per_attempt: 300_000 }

// The shortest script that covers a whole year: SOON and YAY.
const tiny_phrases = ["1-365 days: soon", "today: yay"]

pub fn tiny_script(name: Str) -> Script { script_of(name, tiny_phrases) }

pub fn moment(text: Str) -> Moment { time.parse(text) else panic("not a time: {text}") }

pub fn date(text: Str) -> time.Date { time.Date.parse(text) else panic("not a date: {text}") }

// The clock is in UTC.
pub fn setup_of(name: Str, lines: [Str] = [], born: Str = "2019-03-14") -> Setup {
  child = Child.new(name, date(born), lines.map(line => Text(line)))
  Setup { ..Setup.new(child, zone.Zone.new_utc()), effort: quick }
}

pub fn tiny_setup(name: Str, born: Str = "2019-03-14") -> Setup {
  setup_of(name, tiny_phrases, born)
}

// What a terminal sends for each arrow key.
pub const up = "\x1b[A"
pub const down = "\x1b[B"
pub const right = "\x1b[C"
pub const left = "\x1b[D"

// Reads the lit letters as a person would. A word ends at a dark cell or at the end of its row.
pub fn lit_words(frame: tui.Frame) -> Text {
  var read = ""
  for row in frame.runs() {
    for run in row {
      read.add(if run.style.reverse { run.text.replace(" ", "") } else { " " })
    }

    read.add(" ")
  }

  read.words().list().join(" ")
}

pub data ShownCell { letter: Char, is_lit: Bool }

// Returns the rows of cells that are inside the face's border.
pub fn cells_on(frame: tui.Frame) -> List<List<ShownCell>> {
  frame.runs().filter_map(runs => {
    row = runs.flat_map(run => run.text.char_list()
      .map(letter => { ShownCell { letter, is_lit: run.style.reverse } }))

    start = try row.find_where(cell => cell.letter == '│')
    end = try row.find_last_where(cell => cell.letter == '│')
    cells = row[start + 1..end].filter(cell => cell.letter != ' ')
    if cells.is_empty() { none } else { cells }
  })
}

// Finds it by its ornament, so the name has to be shorter than the grid.
pub fn name_column(cells: [List<ShownCell>]) -> Size {
  columns = cells.filter_map(row => row.find_where(cell => cell.letter is '·' | '✦'))
  columns.first() else panic("there's no ornament")
}

// Returns the letters of the name that are lit.
pub fn lit_name(frame: tui.Frame) -> Text {
  cells = cells_on(frame)
  column = name_column(cells)
  words.as_text(cells.filter(row => row[column].is_lit).map(row => row[column].letter))
}

// Like `lit_words`, but a letter that's lit by itself in the name's column is taken for the name's.
pub fn lit_words_apart_from_name(frame: tui.Frame) -> Text {
  cells = cells_on(frame)
  column = name_column(cells)
  var read = ""
  for row in cells {
    is_crossed = row.get(column - 1)?.is_lit == true or row.get(column + 1)?.is_lit == true
    for at, cell in row {
      read.push_char(if cell.is_lit and (at != column or is_crossed) { cell.letter } else { ' ' })
    }

    read.add(" ")
  }

  read.words().list().join(" ")
}
